// Returns Ann's weight after each answer. A + is a right answer, and a - is a wrong one.
// She goes round this many questions.
fn weights_after(answers: Str, questions: Int = 1000) -> Text {
  var trust = Trust.new(), weights = ""
  for i, answer in answers.bytes {
    trust.grade("ann", "Q{i % questions}", answer == '+')
    weights.add("{trust.weight("ann")}")
  }

  weights
}

test "a newcomer's vote weighs 1" { expect Trust.new().weight("ann") == 1 }

test "right answers raise a weight, and wrong ones lower it" {
  expect weights_after("++++++++") == "11222233"
  expect weights_after("+++-+") == "11212"
}

test "three more wrong answers than right ones disqualify a reviewer for good" {
  expect weights_after("---++++++++++") == "1100000000000"
  expect weights_after("-+--+--") == "1111110"
}

test "a long good record doesn't shelter a reviewer who stops trying" {
  expect weights_after("+".repeat(100) + "-------").ends_with("33221110")
}

test "only the latest answer to a question counts" {
  expect weights_after("++++++++------", questions: each(1, 2)) == "11111111111111"
  expect weights_after("++++++---", questions: 3) == "112222110"
}

test "a repeat joins a full record as the latest, and pushes the oldest answer out" {
  var trust = Trust.new()
  for i in [0, 1, 2, 3, 4, 5, 6, 7, 8, 9, 5] { trust.grade("ann", "Q{i}", true) }
  expect trust.record("ann").answers.map(answer => copy answer.question).join(" ")
    == "Q1 Q2 Q3 Q4 Q6 Q7 Q8 Q9 Q5"
}

test "one reviewer's standing doesn't touch another's" {
  var trust = Trust.new()
  for i in 0..3 { trust.grade("ann", "Q{i}", true) }
  trust.disqualify("bob")
  expect ["ann", "bob", "cy"].map(name => Int(trust.weight(name))) == [2, 0, 1]
}

fn Trust.standing(self) -> (Int, Int, Int) {
  record = @record("ann")
  (record.right(), record.wrong(), record.weight())
}

test "right answers to retired questions don't shelter a reviewer for ever" {
  var trust = Trust.new()
  for i in 0..10 { trust.grade("ann", "Old {i}", true) }
  for i in 1..=10 {
    expect not trust.is_disqualified("ann")
    trust.grade("ann", "New {i % 3}", false)
    if i == 4 { expect trust.standing() == (6, 3, 2) }
  }

  expect trust.standing() == (0, 3, 0)
}

test "a right answer that leaves a score of -3 doesn't disqualify, but the next wrong one does" {
  var trust = Trust.new()
  for question in ["A", "B"] { trust.grade("ann", question, true) }
  for i in 0..8 { trust.grade("ann", "Q{i % 4}", false) }
  trust.grade("ann", "B", true)
  expect trust.standing() == (1, 4, 1)

  trust.grade("ann", "Q0", false)
  expect trust.standing() == (1, 4, 0)
}

// Some answers to a few questions, which other stretches may share.
data Stretch {
  first_question: Int where 0 <= it <= 12,
  questions: Int where 1 <= it <= 12,
  are_right: List<Bool> where it.size <= 25,
}

test "whatever was asked, a record has just the latest to each question of the last 10 answers" (
  stretches: [Stretch; 4],
) {
  var trust = Trust.new(), given = List<(Text, Bool)>(), is_out = false
  for stretch in stretches {
    for i, is_right in stretch.are_right {
      question: Text = "Q{stretch.first_question + i % stretch.questions}"
      trust.grade("ann", question, is_right)
      given.push((question, is_right))

      var latest = Map<Text, Bool>()
      for (asked, was_right) in given.last_items(10) { latest[asked] = was_right }
      right = latest.count((_, was_right) => was_right)
      wrong = latest.size - right
      if not is_right and right - wrong <= -3 { is_out = true }
      weight = if is_out { 0 } else { 1 + [3, 7].count(bar => right - wrong >= bar) }
      expect trust.standing() == (right, wrong, weight)
    }
  }
}
