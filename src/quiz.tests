import ./trust { Trust }

fn questions(count: Int) -> List<Question> {
  List.filled_by(count, i => Question { text: "Q{i}", category: "books" })
}

// Does what the desk does for each offer.
fn Quiz.question_for(edit self, reviewer: Str) -> Question? {
  if @needs_placing(reviewer) { @place(reviewer) }
  @due_question(reviewer)
}

// Has a reviewer take this many offers, and returns the questions among them.
fn asked(edit quiz: Quiz, reviewer: Str, offers: Int) -> List<Text> {
  var texts = List<Text>()
  for _ in 0..offers {
    if quiz.question_for(reviewer) is some(question) {
      texts.push(question.text)
      quiz.note_answer(reviewer)
    } else {
      quiz.note_vote(reviewer)
    }
  }

  texts
}

test "a newcomer gets three questions in their first nine offers" (seed: Int) {
  var quiz = Quiz.new(questions(5), 1000, seed)
  expect asked(edit quiz, "ann", 9).size >= 3
}

test "a reviewer gets each question once in a round, apart from their own" (seed: Int) {
  own = Question { text: "Ann's", category: "toys", seller: "ann" }
  var quiz = Quiz.new(questions(4) + [own], 2, seed)
  expect asked(edit quiz, "ann", 100)[..4].sorted() == ["Q0", "Q1", "Q2", "Q3"]
  expect Set.of(asked(edit quiz, "bob", 100)[..5]).size == 5
}

// For each question, whether Ann sells it.
type Ownership = List<Bool> where it.size <= 6
type ShortInterval = u32 where 1 <= it <= 5

fn questions_sold(by_ann: [Bool]) -> List<Question> {
  List.filled_by(by_ann.size, i => Question {
    text: "Q{i}",
    category: "books",
    seller: if by_ann[i] { "ann" } else { "sam" },
  })
}

test "whoever keeps voting goes round and round the questions that they don't sell" (
  by_ann: Ownership,
  interval: ShortInterval,
  seed: Int,
) {
  listed = questions_sold(by_ann)
  allowed: List<Text> = listed.filter(one => one.seller != "ann").map(one => copy one.text)
  var quiz = Quiz.new(listed, interval, seed), texts = List<Text>()
  for _ in 0..30 {
    latest = asked(edit quiz, "ann", 2 * Int(interval) + 1)
    expect latest.is_empty() == allowed.is_empty()
    texts += latest
  }

  expect texts[..allowed.size].sorted() == allowed
  for i, text in texts { expect text == texts[i % allowed.size] }
}

test "a newcomer is only hurried to questions that they haven't had" (
  by_ann: Ownership,
  seed: Int,
) {
  var quiz = Quiz.new(questions_sold(by_ann), 4_000_000_000, seed)
  expect asked(edit quiz, "ann", 20).size == min(by_ann.count(is_hers => not is_hers), 3)
}

test "questions come at the interval, on average, however few there are" {
  var quiz = Quiz.new(questions(each(2000, 20, 2, 1)), 10, 1)
  expect 950 <= asked(edit quiz, "ann", 11_000).size <= 1050
}

test "a question stays due until it's answered" (seed: Int) {
  var quiz = Quiz.new(questions(5), 10, seed)
  while quiz.question_for("ann") is none { quiz.note_vote("ann") }
  first = quiz.question_for("ann")
  expect first is not none and quiz.question_for("ann") == first
}

test "without questions, none is ever due" {
  var quiz = Quiz.new([], 1, 0)
  expect asked(edit quiz, "ann", 10) == []
}

// The next run's quiz, which knows only the progress so far.
fn Quiz.restarted(self, listed: List<Question>, interval: Interval, seed: Int) -> Quiz {
  Quiz.new(listed, interval, seed, @progress)
}

// Has Ann vote until a question is due, and returns its text and the number of votes.
fn Quiz.reach_question(edit self) -> (Text, Int) {
  var votes = 0
  loop {
    if @question_for("ann") is some(question) { return (question.text, votes) }
    @note_vote("ann")
    votes += 1
  }
}

test "a restart keeps the next question and the wait for it, wherever it has moved" (
  offers: u8,
  seed: Int,
  next_seed: Int,
) {
  var quiz = Quiz.new(questions(5), 10, seed)
  _ = asked(edit quiz, "ann", Int(offers) + 1)
  var later = quiz.restarted(questions(8).reversed(), 10, next_seed)
  expect later.reach_question() == quiz.reach_question()
}

test "if a due question is gone, or is now the reviewer's own, a random one is due" (seed: Int) {
  var quiz = Quiz.new(questions(1), 10, seed)
  _ = quiz.reach_question()
  own = Question { text: "Q0", category: "books", seller: "ann" }
  listed = questions(4)[1..] + if each(true, false) { [own] } else { [] }
  due = List.filled_by(100, next_seed => {
    var later = quiz.restarted(listed, 10, next_seed)
    later.reach_question()
  })

  expect Set.of(due).keys().sorted() == [("Q1", 0), ("Q2", 0), ("Q3", 0)]
}

test "a shorter interval takes effect at a restart" (seed: Int) {
  var quiz = Quiz.new(questions(5), 4_000_000_000, seed)
  _ = asked(edit quiz, "ann", 20)
  var later = quiz.restarted(questions(5), 3, seed)
  expect later.reach_question().1 <= 6
}

test "a newcomer is hurried to three questions in all, however often the worker restarts" (
  seed: Int,
) {
  var quiz = Quiz.new(questions(5), 4_000_000_000, seed), texts = List<Text>()
  for _ in 0..20 {
    texts += asked(edit quiz, "ann", 1)
    quiz = quiz.restarted(questions(5), 4_000_000_000, seed)
  }

  expect texts.size == 3 and Set.of(texts).size == 3
}

const categories: List<Text> = ["books", "home", "toys"]

// Whether Ann reaches the top weight in two rounds, by answering toys to everything.
fn does_guessing_pay(listed: List<Question>, seed: Int) -> Bool {
  var quiz = Quiz.new(listed, 1, seed), records = Trust.new()
  for _ in 0..2 * listed.size {
    (text, _) = quiz.reach_question()
    records.grade("ann", text, quiz.question_for("ann")?.category == "toys")
    quiz.note_answer("ann")
    if records.weight("ann") == 3 { return true }
  }

  false
}

test "listing the questions by category doesn't reward giving one answer to everything" {
  listed = categories.flat_map(category => {
    List.filled_by(50, i => Question { text: "{category} {i}", category })
  })

  expect List.filled_by(100, seed => seed).count(seed => does_guessing_pay(listed, seed)) <= 5
}

// The answers of a list's questions come in runs of this length.
type Run = Int where 1 <= it <= 50

test "however the questions are listed and named, one's answer doesn't give the next away" (
  run: Run,
  prefixes: [Text; 3],
  seed: Int,
) {
  listed = List.filled_by(300, i => Question {
    text: "{prefixes[i / run % 3]} {i.zero_pad(3)}",
    category: categories[i / run % 3],
  })

  var quiz = Quiz.new(listed, 1, seed), steps = [0, 0, 0], last = 0
  for _ in 0..300 {
    _ = quiz.reach_question()
    question = quiz.question_for("ann") else panic("it's due")
    answer = categories.find(question.category) else panic("it's a category")
    steps[(answer - last).floor_mod(3)] += 1
    last = answer
    quiz.note_answer("ann")
  }

  // A shuffle gives about 100 of each, and fewer than one in a billion gives over 155.
  expect steps.all(count => count <= 155)
}
