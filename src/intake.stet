// How quickly new listings are taken in.

const longest_pause = 1s

// Returns how long to leave between two listings, or none if there's no room for another. There's
// no pause until the backlog is half full, and from there it grows evenly.
pub fn pause(backlog: Size, max_backlog: Int) -> Duration? {
  claim (result is none) == (backlog >= max_backlog)

  if backlog >= max_backlog { return none }
  half = max_backlog / 2
  if backlog <= half { 0s } else { longest_pause * (backlog - half) / (max_backlog - half) }
}

expect [0, 5, 6, 9].map(backlog => pause(backlog, 10))
  == [some(0s), some(0s), some(200ms), some(800ms)]

expect pause(10, 10) is none
expect pause(0, 1) == 0s

test "a longer backlog never speeds intake up" (backlog: u16, max_backlog: u16) {
  expect (pause(backlog, max_backlog) else forever)
    <= (pause(Int(backlog) + 1, max_backlog) else forever)
}
