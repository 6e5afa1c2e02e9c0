// How much each reviewer's vote weighs, going by their answers to known questions.

pub const max_weight = 3

// Older answers are forgotten, so that a long good record can't shelter someone who stops trying.
const remembered_answers = 10

// The scores at which a reviewer's standing changes. A score is right answers less wrong ones.
const expert_score = 7
const reliable_score = 3
const disqualifying_score = -3

// Only a disqualified reviewer has a weight of 0.
pub type Weight = Int where 0 <= it <= max_weight

// A question is known by its text, which is all that a reviewer sees of it.
pub data Answer { question: Text, is_right: Bool }

pub data Record {
  answers: List<Answer> = [],  // the latest, oldest first
  is_disqualified: Bool = false,
}

pub fn Record.right(self) -> Int { @answers.count(answer => answer.is_right) }

pub fn Record.wrong(self) -> Int { @answers.count(answer => not answer.is_right) }

fn Record.score(self) -> Int { @right() - @wrong() }

pub fn Record.weight(self) -> Weight {
  if @is_disqualified { return 0 }

  score = @score()
  if score >= expert_score { 3 } else if score >= reliable_score { 2 } else { 1 }
}

// The new answer takes the place of an earlier one to the same question, or else of the oldest.
fn Record.add(edit self, question: Str, is_right: Bool) {
  if @answers.find_where(answer => answer.question == question) is some(earlier) {
    _ = @answers.remove(earlier)
  } else if @answers.size >= remembered_answers {
    _ = @answers.remove(0)
  }

  @answers.push(Answer { question, is_right })
  if @score() <= disqualifying_score { @is_disqualified = true }
}

pub type Trust { records: Map<Text, Record> }
  claim every _, record in @records {
    record.is_disqualified or record.score() > disqualifying_score
  }

  // No question counts twice.
  claim every _, record in @records {
    every j in 0..record.answers.size {
      every i in 0..j { record.answers[i].question != record.answers[j].question }
    }
  }

  // A disqualification is never undone.
  claim every method {
    every reviewer: Text {
      if (old self).is_disqualified(reviewer) { @is_disqualified(reviewer) }
    }
  }

pub fn Trust.new() -> Trust { Trust { records: Map() } }

pub fn Trust.record(self, reviewer: Str) -> Record { @records.get(reviewer) else Record {} }

pub fn Trust.is_disqualified(self, reviewer: Str) -> Bool {
  @records.get(reviewer) is some(record) and record.is_disqualified
}

pub fn Trust.weight(self, reviewer: Str) -> Weight {
  claim (result == 0) == @is_disqualified(reviewer)

  if @records.get(reviewer) is some(record) { record.weight() } else { Record {}.weight() }
}

pub spec fn Trust.is_same_except(self, reviewer: Str, before: Trust) -> Bool {
  every other: Text {
    other == reviewer or @records.get(other) == before.records.get(other)
  }
}

pub fn Trust.grade(edit self, reviewer: Str, question: Str, is_right: Bool) {
  claim @is_same_except(reviewer, old self)

  // A right answer never disqualifies anyone, and nor do fewer than three wrong ones.
  claim if @is_disqualified(reviewer) and not (old self).is_disqualified(reviewer) {
    not is_right and @record(reviewer).wrong() >= @record(reviewer).right() + 3
  }

  @records.get_or_insert(reviewer, Record {}).add(question, is_right)
}

pub fn Trust.disqualify(edit self, reviewer: Str) {
  claim @is_disqualified(reviewer) and @is_same_except(reviewer, old self)

  @records.get_or_insert(reviewer, Record {}).is_disqualified = true
}
