import json
import ./review { Choice, Listing }

// These are the lines that a journal holds, so later versions have to go on reading them.
const saved: List<Text> = [
  `{"type":"accepted","id":"L1","seller":"sam","text":"Oak bookcase"}`,
  `{"type":"accepted","id":"L2","seller":"sam","text":"Red kite"}`,
  `{"type":"placed","reviewer":"ann","next":"Q1","votes_to_go":0,"probation":[]}`,
  `{"type":"offered","offer":1}`,
  `{"type":"graded","reviewer":"ann","question":"Q1","is_right":false}`,
  `{"type":"placed","reviewer":"ann","next":"Q2","votes_to_go":2,"probation":["Q1"]}`,
  `{"type":"offered","offer":2}`,
  `{"type":"voted","listing":"L1","reviewer":"ann","category":"home"}`,
  `{"type":"escalated","listing":"L1","reason":"overdue"}`,
  `{"type":"settled","listing":"L2","event":{"type":"settled","listing":"L2"}}`,
  `{"type":"disqualified","reviewer":"bob"}`,
]

fn work_of(lines: [Text]) -> SavedWork {
  var work = SavedWork.new()
  for line in lines { work.apply(json.decode_saved<Change>(line)) }
  work
}

test "saved changes rebuild the open listings, records and places" {
  work = work_of(saved)
  expect work.open.keys() == ["L1"] and work.settled() == 1 and work.last_offer == 2
  expect work.open["L1"].review.choices == [Choice { reviewer: "ann", category: "home" }]
  expect work.open["L1"].escalation == :overdue
  expect work.records.record("ann").wrong() == 1 and work.records.is_disqualified("bob")
  expect work.progress.places["ann"].next == "Q2" and work.progress.places["ann"].votes_to_go == 1
}

test "a saved answer is graded by the rule of the version that saved it" {
  old_line = `{"type":"graded","reviewer":"ann","question":"Q2","is_right":true}`
  new_line = `{"type":"answered","reviewer":"ann","question":"Q2","is_right":true}`
  lines = saved + List.filled(10, copy old_line)
  expect work_of(lines).records.record("ann").wrong() == 1
  expect work_of(lines + [new_line]).records.record("ann").wrong() == 0
}

const saved_edit = `{"type":"edited","listing":"L1","text":"Doll's bookcase"}`

test "a saved edit replaces a listing's text and votes, and leaves the rest" {
  work = work_of(
    saved + [saved_edit, `{"type":"voted","listing":"L1","reviewer":"cy","category":"toys"}`]
  )
  left = work.open["L1"]
  expect left.review.listing.text == "Doll's bookcase"
  expect left.review.choices == [Choice { reviewer: "cy", category: "toys" }]
  expect left.arrival == 1
    and left.escalation == :overdue
    and work.progress.places["ann"].votes_to_go == 1
  expect work.listings["L1"]
    == Listing { id: "L1", seller: "sam", text: "Oak bookcase" }.fingerprint()
}

test "a second vote isn't believed, though an edit dropped the first" {
  again = `{"type":"voted","listing":"L1","reviewer":"ann","category":"toys"}`
  expect work_of(saved + [saved_edit, again]) fails Impossible {}
}

test "a change that breaks a rule isn't believed" {
  line = each(
    `{"type":"accepted","id":"L1","seller":"sam","text":"Oak bookcase"}`,
    `{"type":"accepted","id":"L2","seller":"sam","text":"Red kite"}`,
    `{"type":"offered","offer":2}`,
    `{"type":"voted","listing":"L1","reviewer":"ann","category":"toys"}`,
    `{"type":"voted","listing":"L1","reviewer":"sam","category":"toys"}`,
    `{"type":"voted","listing":"L2","reviewer":"cy","category":"toys"}`,
    `{"type":"edited","listing":"L1","text":"Oak bookcase"}`,
    `{"type":"edited","listing":"L2","text":"Blue kite"}`,
    `{"type":"escalated","listing":"L2","reason":"overdue"}`,
    `{"type":"settled","listing":"L2","event":{}}`,
  )
  expect work_of(saved + [line]) fails Impossible {}
}
