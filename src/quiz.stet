// When each reviewer gets a question whose answer is known, and which one. Both are random, so that
// nobody can save their effort for the questions.
import random { Rng }
import ./setup { Question }

// The average number of listings that a reviewer votes on between two questions.
pub type Interval = u32 where it >= 1

// A newcomer's first few questions come sooner, since nothing is known about them yet. A repeat
// would tell us nothing new so soon, so it always waits for the interval.
const probation_questions = 3
const longest_probation_gap = 2

// A reviewer goes round and round the questions that they don't sell. `first` and `next` are
// indexes, or none for someone who sells them all.
type Progress {
  first: Size?,
  next: Size?,
  is_repeating: Bool = false,
  answered: Int = 0,
  votes_to_go: Int,
}

pub type Quiz {
  questions: List<Question>,
  interval: Interval,
  rng: Rng,
  progress: Map<Text, Progress> = Map(),
}
  claim every reviewer, progress in @progress { may_be_next(progress.next, @questions, reviewer) }

// Nobody is left without a next question while there's one that they don't sell.
spec fn may_be_next(next: Size?, questions: [Question], reviewer: Str) -> Bool {
  index = next else return every question in questions { question.seller == reviewer }
  index < questions.size and questions[index].seller != reviewer
}

// The first question that the reviewer doesn't sell, going round from this index.
fn next_for(reviewer: Str, questions: [Question], from: Size) -> Size? {
  require from <= questions.size
  claim may_be_next(result, questions, reviewer)

  later = questions[from..].find_where(question => question.seller != reviewer)
  if later is some(offset) { return from + offset }
  questions.find_where(question => question.seller != reviewer)
}

pub fn Quiz.new(take questions: List<Question>, interval: Interval, seed: Int) -> Quiz {
  Quiz { questions, interval, rng: random.new(seed) }
}

// The same question stays due until it's answered, so letting it time out doesn't dodge it.
pub fn Quiz.due_question(edit self, reviewer: Str) -> Question? {
  claim if result is some(question) {
    question.seller != reviewer
  } else {
    (@progress.get(reviewer) is some(progress) and progress.votes_to_go > 0)
      or every question in @questions { question.seller == reviewer }
  }

  if @questions.is_empty() { return none }
  edit progress = @progress.get_or_insert_by(reviewer, () => {
    first = next_for(reviewer, @questions, @rng.below(@questions.size))
    Progress { first, next: first, votes_to_go: @rng.between(0, longest_probation_gap) }
  })

  if progress.votes_to_go > 0 { return none }
  @questions[try progress.next]
}

pub fn Quiz.note_vote(edit self, reviewer: Str) {
  if edit @progress.get(reviewer) is some(progress) and progress.votes_to_go > 0 {
    progress.votes_to_go -= 1
  }
}

// Call this when the reviewer has answered the question that was due.
pub fn Quiz.note_answer(edit self, reviewer: Str) {
  edit progress = @progress[reviewer]
  asked = progress.next else panic("only a question that was due is answered")
  progress.next = next_for(reviewer, @questions, asked + 1)
  if progress.next == progress.first { progress.is_repeating = true }
  progress.answered += 1
  progress.votes_to_go = if progress.answered < probation_questions and not progress.is_repeating {
    @rng.between(0, longest_probation_gap)
  } else {
    @rng.between(0, 2 * Int(@interval))
  }
}
