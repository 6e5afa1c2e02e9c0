fn questions(count: Int) -> List<Question> {
  List.filled_by(count, i => Question { text: "Q{i}", category: "books" })
}

// Has a reviewer take this many offers, and returns the questions among them.
fn asked(edit quiz: Quiz, reviewer: Str, offers: Int) -> List<Text> {
  var texts = List<Text>()
  for _ in 0..offers {
    if quiz.due_question(reviewer) is some(question) {
      texts.push(question.text)
      quiz.note_answer(reviewer)
    } else {
      quiz.note_vote(reviewer)
    }
  }

  texts
}

test "a newcomer gets three questions in their first nine offers" (seed: Int) {
  var quiz = Quiz.new(questions(5), 1000, seed)
  expect asked(edit quiz, "ann", 9).size >= 3
}

test "a reviewer gets each question once, apart from their own" (seed: Int) {
  own = Question { text: "Ann's", category: "toys", seller: "ann" }
  var quiz = Quiz.new(questions(4) + [own], 2, seed)
  expect asked(edit quiz, "ann", 100).sorted() == ["Q0", "Q1", "Q2", "Q3"]
  expect asked(edit quiz, "bob", 100).size == 5
}

test "questions come at the interval, on average" {
  var quiz = Quiz.new(questions(2000), 10, 1)
  expect 950 <= asked(edit quiz, "ann", 11_000).size <= 1050
}

test "a question stays due until it's answered" (seed: Int) {
  var quiz = Quiz.new(questions(5), 10, seed)
  while quiz.due_question("ann") is none { quiz.note_vote("ann") }
  first = quiz.due_question("ann")
  expect first is not none and quiz.due_question("ann") == first
}

test "without questions, none is ever due" {
  var quiz = Quiz.new([], 1, 0)
  expect asked(edit quiz, "ann", 10) == []
}
