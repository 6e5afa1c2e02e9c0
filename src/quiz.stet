// When each reviewer gets a question whose answer is known, and which one. Both are random, so that
// nobody can save their effort for the questions.
import random { Rng }
import sha256
import ./setup { Question }

// The average number of listings that a reviewer votes on between two questions.
pub type Interval = u32 where it >= 1

// A newcomer's first few questions come sooner, since nothing is known about them yet. A repeat
// would tell us nothing new so soon, so it always waits for the interval.
const probation_questions = 3
const longest_probation_gap = 2

// A reviewer goes round and round the questions that they don't sell.
type Progress {
  next: Size?,  // an index, or none for someone who sells them all
  votes_to_go: Int,
  // the questions that a newcomer has answered, or none after the first few
  probation: List<Text>?,
}

// A reviewer's progress, for a later run. Its questions may be different, so they go by their text.
pub data Place { reviewer: Text, next: Text?, votes_to_go: Int, probation: List<Text>? }

pub fn Place.note_vote(edit self) {
  if @votes_to_go > 0 { @votes_to_go -= 1 }
}

// The questions that each reviewer has answered in their present round. A repeat begins the next.
// With this, a round stays whole even if the order isn't the one that it began in.
pub type Rounds { answered: Map<Text, Set<Text>> }

pub fn Rounds.new() -> Rounds { Rounds { answered: Map() } }

pub fn Rounds.note_answer(edit self, reviewer: Str, question: Str) {
  edit answered = @answered.get_or_insert(reviewer, Set())
  if answered.has(question) { answered.clear() }
  answered.add(question)
}

fn Rounds.has_answered(self, reviewer: Str, question: Str) -> Bool {
  @answered.get(reviewer) is some(answered) and answered.has(question)
}

pub type Quiz {
  questions: List<Question>,  // in the order that they're asked
  interval: Interval,
  rng: Rng,
  earlier: Map<Text, Place>,  // where earlier runs left each reviewer
  rounds: Rounds,
  progress: Map<Text, Progress> = Map(),
}
  claim every reviewer, progress in @progress { may_be_next(progress.next, @questions, reviewer) }

// Nobody is left without a next question while there's one that they don't sell.
spec fn may_be_next(next: Size?, questions: [Question], reviewer: Str) -> Bool {
  index = next else return every question in questions { question.seller == reviewer }
  index < questions.size and questions[index].seller != reviewer
}

// Going round from this index, the first question that the reviewer doesn't sell. It's only one
// that they've answered in this round if there's no other.
fn next_for(reviewer: Str, questions: [Question], rounds: Rounds, from: Size) -> Size? {
  require from <= questions.size
  claim may_be_next(result, questions, reviewer)

  fresh = find_from(questions, from, question => {
    question.seller != reviewer and not rounds.has_answered(reviewer, question.text)
  })

  fresh else find_from(questions, from, question => question.seller != reviewer)
}

fn find_from(questions: [Question], from: Size, is_wanted: fn(Question) -> Bool) -> Size? {
  require from <= questions.size

  if questions[from..].find_where(is_wanted) is some(offset) { return from + offset }
  questions[..from].find_where(is_wanted)
}

pub fn Quiz.new(
  take questions: List<Question>,
  interval: Interval,
  seed: Int,
  take earlier: Map<Text, Place> = Map(),
  take rounds: Rounds = Rounds.new(),
) -> Quiz {
  // This mixes them as well as a shuffle, but the same way in every run, whatever its seed.
  questions.sort_by(question => sha256.sha256(question.text))
  Quiz { questions, interval, rng: random.new(seed), earlier, rounds }
}

// Where a reviewer begins this run.
fn Quiz.starting_point(edit self, reviewer: Str) -> Progress {
  require not @questions.is_empty()

  at_random = next_for(reviewer, @questions, @rounds, @rng.below(@questions.size))
  place = @earlier.get(reviewer) else {
    votes_to_go = @rng.between(0, longest_probation_gap)
    return Progress { next: at_random, votes_to_go, probation: some([]) }
  }

  kept = @questions.find_where(question => {
    question.text == place.next and question.seller != reviewer
  })

  // A wait that was drawn for a longer interval mustn't keep this run's questions away.
  votes_to_go = min(place.votes_to_go, 2 * Int(@interval))
  Progress { next: kept else at_random, votes_to_go, probation: place.probation }
}

// A reviewer has a place in this run once `due_question` has been asked about them, if there are
// any questions.
pub fn Quiz.has_placed(self, reviewer: Str) -> Bool { @progress.has(reviewer) }

pub fn Quiz.place_of(self, reviewer: Str) -> Place? {
  Progress { next, votes_to_go, probation } = try @progress.get(reviewer)
  Place { reviewer, next: next.map(index => copy @questions[index].text), votes_to_go, probation }
}

// The same question stays due until it's answered, so letting it time out doesn't dodge it.
pub fn Quiz.due_question(edit self, reviewer: Str) -> Question? {
  claim if result is some(question) {
    question.seller != reviewer
  } else {
    (@progress.get(reviewer) is some(progress) and progress.votes_to_go > 0)
      or every question in @questions { question.seller == reviewer }
  }

  if @questions.is_empty() { return none }
  if not @has_placed(reviewer) { @progress[reviewer] = @starting_point(reviewer) }

  progress = @progress[reviewer]
  if progress.votes_to_go > 0 { return none }
  @questions[try progress.next]
}

pub fn Quiz.note_vote(edit self, reviewer: Str) {
  if edit @progress.get(reviewer) is some(progress) and progress.votes_to_go > 0 {
    progress.votes_to_go -= 1
  }
}

// Call this when the reviewer has answered the question that was due.
pub fn Quiz.note_answer(edit self, reviewer: Str) {
  edit progress = @progress[reviewer]
  asked = progress.next else panic("only a question that was due is answered")
  @rounds.note_answer(reviewer, @questions[asked].text)
  progress.next = next_for(reviewer, @questions, @rounds, asked + 1)
  if edit progress.probation is some(answered) { answered.push_unique(@questions[asked].text) }
  if progress.probation?.size == probation_questions { progress.probation = none }
  is_hurried = progress.probation is some(answered)
    and progress.next is some(next)
    and not answered.has(@questions[next].text)

  progress.votes_to_go = if is_hurried {
    @rng.between(0, longest_probation_gap)
  } else {
    @rng.between(0, 2 * Int(@interval))
  }
}
