// Returns Ann's weight after each answer. A + is a right answer, and a - is a wrong one.
fn weights_after(answers: Str) -> Text {
  var trust = Trust.new(), weights = ""
  for answer in answers.bytes {
    trust.grade("ann", answer == '+')
    weights.add("{trust.weight("ann")}")
  }

  weights
}

test "a newcomer's vote weighs 1" { expect Trust.new().weight("ann") == 1 }

test "right answers raise a weight, and wrong ones lower it" {
  expect weights_after("++++++++") == "11222233"
  expect weights_after("+++-+") == "11212"
}

test "three more wrong answers than right ones disqualify a reviewer for good" {
  expect weights_after("---++++++++++") == "1100000000000"
  expect weights_after("-+--+--") == "1111110"
}

test "a long good record doesn't shelter a reviewer who stops trying" {
  expect weights_after("+".repeat(100) + "-------").ends_with("33221110")
}

test "one reviewer's standing doesn't touch another's" {
  var trust = Trust.new()
  for _ in 0..3 { trust.grade("ann", true) }
  trust.disqualify("bob")
  expect ["ann", "bob", "cy"].map(name => Int(trust.weight(name))) == [2, 0, 1]
}
