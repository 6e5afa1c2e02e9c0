fn questions(count: Int) -> List<Question> {
  List.filled_by(count, i => Question { text: "Q{i}", category: "books" })
}

// Has a reviewer take this many offers, and returns the questions among them.
fn asked(edit quiz: Quiz, reviewer: Str, offers: Int) -> List<Text> {
  var texts = List<Text>()
  for _ in 0..offers {
    if quiz.due_question(reviewer) is some(question) {
      texts.push(question.text)
      quiz.note_answer(reviewer)
    } else {
      quiz.note_vote(reviewer)
    }
  }

  texts
}

test "a newcomer gets three questions in their first nine offers" (seed: Int) {
  var quiz = Quiz.new(questions(5), 1000, seed)
  expect asked(edit quiz, "ann", 9).size >= 3
}

test "a reviewer gets each question once in a round, apart from their own" (seed: Int) {
  own = Question { text: "Ann's", category: "toys", seller: "ann" }
  var quiz = Quiz.new(questions(4) + [own], 2, seed)
  expect asked(edit quiz, "ann", 100)[..4].sorted() == ["Q0", "Q1", "Q2", "Q3"]
  expect Set.of(asked(edit quiz, "bob", 100)[..5]).size == 5
}

// For each question, whether Ann sells it.
type Ownership = List<Bool> where it.size <= 6
type ShortInterval = u32 where 1 <= it <= 5

fn questions_sold(by_ann: [Bool]) -> List<Question> {
  List.filled_by(by_ann.size, i => Question {
    text: "Q{i}",
    category: "books",
    seller: if by_ann[i] { "ann" } else { "sam" },
  })
}

test "whoever keeps voting goes round and round the questions that they don't sell" (
  by_ann: Ownership,
  interval: ShortInterval,
  seed: Int,
) {
  listed = questions_sold(by_ann)
  allowed: List<Text> = listed.filter(one => one.seller != "ann").map(one => copy one.text)
  var quiz = Quiz.new(listed, interval, seed), texts = List<Text>()
  for _ in 0..30 {
    latest = asked(edit quiz, "ann", 2 * Int(interval) + 1)
    expect latest.is_empty() == allowed.is_empty()
    texts += latest
  }

  first = texts.first() else return
  start = allowed.find(first) else panic("Ann was asked her own question")
  for i, text in texts { expect text == allowed[(start + i) % allowed.size] }
}

test "a newcomer is only hurried to questions that they haven't had" (
  by_ann: Ownership,
  seed: Int,
) {
  var quiz = Quiz.new(questions_sold(by_ann), 4_000_000_000, seed)
  expect asked(edit quiz, "ann", 20).size == min(by_ann.count(is_hers => not is_hers), 3)
}

test "questions come at the interval, on average, however few there are" {
  var quiz = Quiz.new(questions(each(2000, 20, 2, 1)), 10, 1)
  expect 950 <= asked(edit quiz, "ann", 11_000).size <= 1050
}

test "a question stays due until it's answered" (seed: Int) {
  var quiz = Quiz.new(questions(5), 10, seed)
  while quiz.due_question("ann") is none { quiz.note_vote("ann") }
  first = quiz.due_question("ann")
  expect first is not none and quiz.due_question("ann") == first
}

test "without questions, none is ever due" {
  var quiz = Quiz.new([], 1, 0)
  expect asked(edit quiz, "ann", 10) == []
}
