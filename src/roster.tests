fn roster_of(reviewers: [Str]) -> Roster {
  var roster = Roster.new(5m)
  for reviewer in reviewers { roster.join(reviewer) }
  roster
}

test "the suitable reviewer who has waited longest is first" {
  roster = roster_of(["cy", "ann", "bob", "cy"])
  expect roster.first_waiting(_ => true) == "cy"
  expect roster.first_waiting(name => name != "cy") == "ann"
  expect roster.first_waiting(_ => false) is none
}

test "a reviewer who holds an offer can't join the line for a second" {
  var roster = roster_of(["ann"])
  number = roster.offer("ann", :listing("L1"), 0s)
  roster.join("ann")
  expect roster.waiting_after(0).is_empty()
  expect roster.held_by("ann")?.number == number
}

test "removing a reviewer frees their offer or their place in line" {
  var roster = roster_of(["ann", "bob"])
  _ = roster.offer("ann", :listing("L1"), 0s)
  expect roster.remove("ann")?.subject == :listing("L1")
  expect roster.remove("bob") is none and roster.remove("nobody") is none
  expect roster.oldest_offer() is none and roster.waiting_after(0).is_empty()
}

test "the oldest offer has the first deadline" {
  var roster = roster_of(["ann", "bob"])
  _ = roster.offer("bob", :listing("L1"), 1m)
  _ = roster.offer("ann", :listing("L1"), 2m)
  expect roster.oldest_offer()?.deadline == 6m

  _ = roster.remove("bob")
  expect roster.oldest_offer()?.deadline == 7m
}
