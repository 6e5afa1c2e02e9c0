import ./review { Listing }

fn split_review() -> Review {
  var open = Review.new(Listing { id: "L1", seller: "sam", text: "Oak bookcase" })
  for (reviewer, category) in [("ann", "books"), ("bob", "home")] {
    open.offer_to(reviewer)
    open.vote(reviewer, category)
  }

  open
}

test "a tie decides nothing" { expect by_agreement(split_review(), Trust.new(), 1) is none }

test "a decision shows every vote, even one that no longer counts" {
  var records = Trust.new()
  records.disqualify("ann")
  made = by_agreement(split_review(), records, 1) else panic("bob is unopposed")
  expect json.encode(made)
    == `{"listing":"L1","seller":"sam","category":"home","margin":1,"votes":[`
      + `{"reviewer":"ann","category":"books","weight":0},`
      + `{"reviewer":"bob","category":"home","weight":1}]}`
}
