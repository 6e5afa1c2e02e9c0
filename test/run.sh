#!/bin/sh
# Settles one listing with the built program, $PROGRAM, over real pipes. It runs in an empty folder.
set -eu

echo '{"categories":["books","toys"],"supervisors":["sue"]}' > setup
mkfifo listings to_worker from_worker
timeout 60 "$PROGRAM" setup listings --margin 1 < to_worker > from_worker &
worker=$!
exec 3> to_worker 4< from_worker 5> listings

expect_line() {
  read -r line <&4
  [ "$line" = "$1" ] || { echo "expected $1, but got $line"; exit 1; }
}

# A message is answered while the pipe of listings is silent.
echo '{"type":"ready","reviewer":"ann"}' >&3
echo '{"type":"vote","reviewer":"ann","offer":1,"category":"books"}' >&3
expect_line '{"type":"refused","input":"messages","line":2,"reason":"the reviewer doesn'"'"'t hold this offer"}'

echo '{"id":"L1","seller":"sam","text":"Atlas"}' >&5
expect_line '{"type":"accepted","listing":"L1","backlog":1}'
expect_line '{"type":"offer","offer":1,"reviewer":"ann","text":"Atlas"}'
echo '{"type":"vote","reviewer":"ann","offer":1,"category":"books"}' >&3
expect_line '{"type":"settled","listing":"L1","seller":"sam","category":"books","margin":1,"votes":[{"reviewer":"ann","category":"books","weight":1}]}'

exec 5>&-
wait "$worker"
