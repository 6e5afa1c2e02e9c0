// When each reviewer gets a question whose answer is known, and which one. Both are random, so that
// nobody can save their effort for the questions.
import random { Rng }
import ./setup { Question }

// The average number of listings that a reviewer votes on between two questions.
pub type Interval = u32 where it >= 1

// A newcomer's first few questions come sooner, since nothing is known about them yet.
const probation_questions = 3
const longest_probation_gap = 2

// A reviewer goes once through the questions, in a circle that begins at `start`. Repeating one
// would give it away, and would count one piece of knowledge twice.
type Progress {
  start: Int,
  passed: Int = 0,  // how many questions they've answered, or skipped as their own
  answered: Int = 0,
  votes_to_go: Int,
}

pub type Quiz {
  questions: List<Question>,
  interval: Interval,
  rng: Rng,
  progress: Map<Text, Progress> = Map(),
}

pub fn Quiz.new(take questions: List<Question>, interval: Interval, seed: Int) -> Quiz {
  Quiz { questions, interval, rng: random.new(seed) }
}

// The same question stays due until it's answered, so letting it time out doesn't dodge it.
pub fn Quiz.due_question(edit self, reviewer: Str) -> Question? {
  claim if result is some(question) { question.seller != reviewer }

  if @questions.is_empty() { return none }
  edit progress = @progress.get_or_insert_by(reviewer, () => Progress {
    start: @rng.below(@questions.size),
    votes_to_go: @rng.between(0, longest_probation_gap),
  })

  if progress.votes_to_go > 0 { return none }
  while progress.passed < @questions.size {
    question = @questions[(progress.start + progress.passed) % @questions.size]
    if question.seller != reviewer { return question }
    progress.passed += 1
  }

  none
}

pub fn Quiz.note_vote(edit self, reviewer: Str) {
  if edit @progress.get(reviewer) is some(progress) and progress.votes_to_go > 0 {
    progress.votes_to_go -= 1
  }
}

// Call this when the reviewer has answered the question that was due.
pub fn Quiz.note_answer(edit self, reviewer: Str) {
  edit progress = @progress[reviewer]
  progress.passed += 1
  progress.answered += 1
  progress.votes_to_go = if progress.answered < probation_questions {
    @rng.between(0, longest_probation_gap)
  } else {
    @rng.between(0, 2 * Int(@interval))
  }
}
