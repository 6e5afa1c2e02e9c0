// How much each reviewer's vote weighs, going by their answers to known questions.

pub const max_weight = 3

// Older answers are forgotten, so that a long good record can't shelter someone who stops trying.
const remembered_answers = 10

// The scores at which a reviewer's standing changes. A score is right answers less wrong ones.
const expert_score = 7
const reliable_score = 3
const disqualifying_score = -3

// Only a disqualified reviewer has a weight of 0.
pub type Weight = Int where 0 <= it <= max_weight

// A question is known by its text, which is all that a reviewer sees of it. `age` is how many
// answers the reviewer has given since, counting repeats.
pub data Answer { question: Text, is_right: Bool, age: Int = 0 }

pub data Record {
  answers: List<Answer> = [],  // the latest, oldest first
  is_disqualified: Bool = false,
}

pub fn Record.right(self) -> Int { @answers.count(answer => answer.is_right) }

pub fn Record.wrong(self) -> Int { @answers.count(answer => not answer.is_right) }

fn Record.score(self) -> Int { @right() - @wrong() }

pub fn Record.weight(self) -> Weight {
  if @is_disqualified { return 0 }

  score = @score()
  if score >= expert_score { 3 } else if score >= reliable_score { 2 } else { 1 }
}

spec fn Record.has_no_repeat(self) -> Bool {
  every j in 0..@answers.size {
    every i in 0..j { @answers[i].question != @answers[j].question }
  }
}

// Each answer is the latest, or else was on the record before and is now one older.
spec fn Record.follows(self, before: Record, latest: Answer) -> Bool {
  every answer in @answers {
    answer == latest or any earlier in before.answers {
      answer.question == earlier.question
        and answer.is_right == earlier.is_right
        and answer.age == earlier.age + 1
    }
  }
}

// The new answer takes the place of any earlier one to the same question.
fn Record.add(edit self, question: Str, is_right: Bool) {
  claim if (old self).has_no_repeat() { @has_no_repeat() }
  claim @follows(old self, Answer { question, is_right })

  @answers.retain(answer => answer.question != question)
  for edit answer in @answers { answer.age += 1 }
  @answers.push(Answer { question, is_right })
}

// A right answer can lower the score, by pushing out another, but it never disqualifies anyone.
fn Record.judge(edit self, was_right: Bool) {
  if not was_right and @score() <= disqualifying_score { @is_disqualified = true }
}

pub type Trust { records: Map<Text, Record> }
  // No question counts twice.
  claim every _, record in @records { record.has_no_repeat() }

  // A disqualification is never undone.
  claim every method {
    every reviewer: Text {
      if (old self).is_disqualified(reviewer) { @is_disqualified(reviewer) }
    }
  }

pub fn Trust.new() -> Trust { Trust { records: Map() } }

pub fn Trust.record(self, reviewer: Str) -> Record { @records.get(reviewer) else Record {} }

pub fn Trust.is_disqualified(self, reviewer: Str) -> Bool {
  @records.get(reviewer) is some(record) and record.is_disqualified
}

pub fn Trust.weight(self, reviewer: Str) -> Weight {
  claim (result == 0) == @is_disqualified(reviewer)

  if @records.get(reviewer) is some(record) { record.weight() } else { Record {}.weight() }
}

pub spec fn Trust.is_same_except(self, reviewer: Str, before: Trust) -> Bool {
  every other: Text {
    other == reviewer or @records.get(other) == before.records.get(other)
  }
}

pub fn Trust.grade(edit self, reviewer: Str, question: Str, is_right: Bool) {
  claim @is_same_except(reviewer, old self)

  // A right answer never disqualifies anyone, and nor do fewer than three wrong ones.
  claim if @is_disqualified(reviewer) and not (old self).is_disqualified(reviewer) {
    not is_right and @record(reviewer).wrong() >= @record(reviewer).right() + 3
  }

  // A wrong answer that leaves so low a score always does.
  claim if not is_right and @record(reviewer).wrong() >= @record(reviewer).right() + 3 {
    @is_disqualified(reviewer)
  }

  // No answer counts after 10 later ones.
  claim @record(reviewer).follows((old self).record(reviewer), Answer { question, is_right })
  claim every answer in @record(reviewer).answers { answer.age < 10 }

  edit record = @records.get_or_insert(reviewer, Record {})
  record.add(question, is_right)
  record.answers.retain(answer => answer.age < remembered_answers)
  record.judge(is_right)
}

// Grades as older versions did, so that their folders give the records that they showed. They kept
// the answers to a reviewer's last 10 different questions, however old those were.
pub fn Trust.grade_by_old_rule(edit self, reviewer: Str, question: Str, is_right: Bool) {
  edit record = @records.get_or_insert(reviewer, Record {})
  record.add(question, is_right)
  if record.answers.size > 10 { _ = record.answers.remove(0) }
  record.judge(is_right)
}

pub fn Trust.disqualify(edit self, reviewer: Str) {
  claim @is_disqualified(reviewer) and @is_same_except(reviewer, old self)

  @records.get_or_insert(reviewer, Record {}).is_disqualified = true
}
