// When each reviewer gets a question whose answer is known, and which one. Both are random, so that
// nobody can save their effort for the questions.
import random { Rng }
import sha256
import ./progress { Place, Progress }
import ./setup { Question }

// The average number of listings that a reviewer votes on between two questions.
pub type Interval = u32 where it >= 1

// A newcomer's first few questions come sooner, since nothing is known about them yet. A repeat
// would tell us nothing new so soon, so it always waits for the interval.
const probation_questions = 3
const longest_probation_gap = 2

// A reviewer goes round and round the questions that they don't sell.
pub type Quiz {
  questions: Map<Text, Question>,  // by text, in the order that they're asked
  interval: Interval,
  rng: Rng,
  progress: Progress,
  // Whose places fit this run's questions. Any other place is as an earlier run left it.
  placed: Set<Text> = Set(),
}
  claim every reviewer in @placed {
    @progress.places.get(reviewer) is some(place) and may_be_next(place.next, @questions, reviewer)
  }

// Nobody is left without a next question while there's one that they don't sell.
spec fn may_be_next(next: Text?, questions: Map<Text, Question>, reviewer: Str) -> Bool {
  text = next else return every _, question in questions { question.seller == reviewer }
  questions.get(text) is some(question) and question.seller != reviewer
}

pub fn Quiz.new(
  take listed: List<Question>,
  interval: Interval,
  seed: Int,
  take so_far: Progress = Progress.new(),
) -> Quiz {
  claim every question in old listed { result.questions.has(question.text) }

  // This mixes them as well as a shuffle, but the same way in every run, whatever its seed.
  listed.sort_by(question => sha256.sha256(question.text))
  var questions = Map<Text, Question>()
  questions.reserve(listed.size)
  for question in take listed { questions.put(copy question.text, question) }
  Quiz { questions, interval, rng: random.new(seed), progress: so_far }
}

// Going round from this position, the first question that the reviewer doesn't sell. It's only one
// that they've answered in this round if there's no other.
fn Quiz.next_for(self, reviewer: Str, from: Size) -> Text? {
  require from <= @questions.size
  claim may_be_next(result, @questions, reviewer)

  fresh = @find_from(from, question => {
    question.seller != reviewer and not @progress.has_answered_in_round(reviewer, question.text)
  })

  fresh else @find_from(from, question => question.seller != reviewer)
}

fn Quiz.find_from(self, from: Size, is_wanted: fn(Question) -> Bool) -> Text? {
  require from <= @questions.size

  for at in from..@questions.size {
    if is_wanted(@questions.value_at(at)) { return @questions.key_at(at) }
  }

  for at in 0..from {
    if is_wanted(@questions.value_at(at)) { return @questions.key_at(at) }
  }

  none
}

// If there are any questions, each reviewer has to be placed before their first offer of a run.
pub fn Quiz.needs_placing(self, reviewer: Str) -> Bool {
  not @questions.is_empty() and not @placed.has(reviewer)
}

// Starts a newcomer at a random question, or fits an earlier run's place to this run's setup.
pub fn Quiz.place(edit self, reviewer: Str) {
  require @needs_placing(reviewer)
  claim not @needs_placing(reviewer)

  from = @rng.below(@questions.size)
  at_random = @next_for(reviewer, from)
  start = if @progress.places.get(reviewer) is some(earlier) {
    is_kept = earlier.next is some(text)
      and @questions.get(text) is some(question)
      and question.seller != reviewer

    // A wait that was drawn for a longer interval mustn't keep this run's questions away.
    votes_to_go = min(earlier.votes_to_go, @longest_gap())
    Place { ..earlier, next: if is_kept { earlier.next } else { at_random }, votes_to_go }
  } else {
    votes_to_go = @rng.between(0, longest_probation_gap)
    Place { reviewer, next: at_random, votes_to_go, probation: some([]) }
  }

  @progress.set_place(start)
  @placed.add(reviewer)
}

fn Quiz.longest_gap(self) -> Int { 2 * Int(@interval) }

pub fn Quiz.place_of(self, reviewer: Str) -> read Place? { @progress.places.get(reviewer) }

// The same question stays due until it's answered, so letting it time out doesn't dodge it.
pub fn Quiz.due_question(self, reviewer: Str) -> read Question? {
  require not @needs_placing(reviewer)
  claim if result is some(question) {
    question.seller != reviewer
  } else {
    (@progress.places.get(reviewer) is some(place) and place.votes_to_go > 0)
      or every _, question in @questions { question.seller == reviewer }
  }

  if @questions.is_empty() { return none }

  place = @progress.places[reviewer]
  if place.votes_to_go > 0 { return none }
  @questions[try place.next]
}

pub fn Quiz.note_vote(edit self, reviewer: Str) { @progress.note_vote(reviewer) }

// Call this when the reviewer has answered the question that was due.
pub fn Quiz.note_answer(edit self, reviewer: Str) {
  place = @progress.places[reviewer]
  due = place.next else panic("only a question that was due is answered")
  position = @questions.position(due) else panic("a question that's due is one of this run's")
  var probation = copy place.probation
  asked = @questions.key_at(position)
  @progress.note_answer(reviewer, asked)
  if edit probation is some(answered) { answered.push_unique(asked) }
  if probation?.size == probation_questions { probation = none }

  next = @next_for(reviewer, position + 1)
  is_hurried = probation is some(answered) and next is some(text) and not answered.has(text)
  longest_gap = if is_hurried { longest_probation_gap } else { @longest_gap() }
  votes_to_go = @rng.between(0, longest_gap)
  @progress.move_on(reviewer, next, votes_to_go, probation)
}
