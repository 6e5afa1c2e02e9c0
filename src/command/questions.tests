// When known questions come, and what the answers do to a reviewer's record.
import crc
import json
import server/scenarios { run_command, write_file }
import ../main { with_files }
import ./lines {
  Digit, disqualify, known_question, listing_line, listing_lines, marketplace_asking,
  marketplace_with_questions, ready, ruling, text_of, vote,
}
import ./runs { Session, expect_replay, start }

// With this, only a newcomer's first questions come up.
const no_repeats = "--question-interval 4000000000"

// Has Ann give one answer to each of her next offers, and returns all that was printed.
fn Session.work(edit self, offers: Int, category: Str) -> List<Text> {
  var lines = @send(ready("ann"))
  for offer in 1..=offers { lines += @send(vote("ann", offer, category)) }
  lines
}

fn records_in(lines: [Text]) -> List<Text> {
  lines.filter(line => line.starts_with(`{"type":"record"`))
}

fn questions_in(lines: [Text]) -> List<Text> { lines.filter(line => line.contains(`"text":"Q`)) }

test "a question looks like any other offer, and its answer goes on the record" with scenarios {
  with_question = marketplace_asking([known_question("Atlas", "books")])
  with_files(listing_lines(3), with_question, () => {
    var run = start(no_repeats)
    _ = run.wait()
    var lines = run.send(ready("ann"))
    for offer in 1..=4 {
      expect lines.last()
        == `{"type":"offer","offer":` + "{offer}" + `,"reviewer":"ann","text":"Atlas"}`
      lines += run.send(vote("ann", offer, "toys"))
    }

    expect lines.filter(line => not line.contains("offer"))
      == [`{"type":"record","reviewer":"ann","right":0,"wrong":1,"weight":1,"disqualified":false}`]
  })
}

test "a record shows a reviewer's weight as it grows" with scenarios {
  with_files(listing_lines(10), marketplace_with_questions(3), () => {
    var run = start(no_repeats)
    expect records_in(run.work(9, "books")) == [
      `{"type":"record","reviewer":"ann","right":1,"wrong":0,"weight":1,"disqualified":false}`,
      `{"type":"record","reviewer":"ann","right":2,"wrong":0,"weight":1,"disqualified":false}`,
      `{"type":"record","reviewer":"ann","right":3,"wrong":0,"weight":2,"disqualified":false}`,
    ]
  })
}

test "a record shows that wrong answers have disqualified a reviewer" with scenarios {
  with_files(listing_lines(10), marketplace_with_questions(3), () => {
    var run = start("")
    expect records_in(run.work(9, "toys")) == [
      `{"type":"record","reviewer":"ann","right":0,"wrong":1,"weight":1,"disqualified":false}`,
      `{"type":"record","reviewer":"ann","right":0,"wrong":2,"weight":1,"disqualified":false}`,
      `{"type":"record","reviewer":"ann","right":0,"wrong":3,"weight":0,"disqualified":true}`,
    ]
  })
}

test "a lone question keeps coming, and only its latest answer is on the record" with scenarios {
  with_files(listing_lines(30), marketplace_with_questions(1), () => {
    var run = start("--question-interval 1")
    records = records_in(run.work(30, "toys"))
    expect records.size >= 10
    expect records.all(line => line.contains(`"right":0,"wrong":1,"weight":1,`))
  })
}

test "--question-interval sets how often questions come, and is 10 by default" with scenarios {
  (option, least, most) =
    each(("--question-interval 1", 45, 55), ("", 8, 15), ("--question-interval 1000", 3, 4))

  with_files(listing_lines(100), marketplace_with_questions(100), () => {
    var run = start("--seed 1 {option}")
    expect least <= questions_in(run.work(100, "books")).size <= most
  })
}

test "runs ask the same questions only if they're given the same --seed" with scenarios {
  with_files(listing_lines(10), marketplace_with_questions(1000), () => {
    asked = ["--seed 1", "--seed 1", "--seed 2", "", "", ""].map(option => {
      var run = start(option)
      questions_in(run.work(9, "books"))
    })

    expect asked[0] == asked[1]
    expect Set.of(asked[1..]).size == 5
  })
}

// The tests that use this fix what each seed chooses, so that a replay keeps giving the same
// events.
fn with_five_listings_and_four_questions(scene: fn()) {
  questions: List<Text> = [
    known_question("Road atlas", "books"),
    known_question("Table lamp", "home"),
    known_question("Spinning top", "toys"),
    known_question("Rag doll", "toys", seller: "ann"),
  ]
  texts = ["Oak", "Elm", "Pine", "Ash", "Yew"]
  listings = List.filled_by(texts.size, i => listing_line("L{i + 1}", "sam", texts[i]))
  with_files(text_of(listings), marketplace_asking(questions), scene)
}

test "a seed gives the same questions at the same times" with scenarios {
  with_five_listings_and_four_questions(() => {
    messages: List<Text> = [
      ready("ann"),
      vote("ann", 1, "home"),
      vote("ann", 2, "home"),
      vote("ann", 3, "home"),
      vote("ann", 4, "toys"),
      vote("ann", 5, "home"),
      vote("ann", 6, "books"),
      vote("ann", 7, "home"),
      vote("ann", 8, "home"),
    ]
    expect_replay("--margin 2 --seed 1", messages, exit_code: 0, events: [
      `{"type":"accepted","listing":"L1","backlog":1}`,
      `{"type":"accepted","listing":"L2","backlog":2}`,
      `{"type":"accepted","listing":"L3","backlog":3}`,
      `{"type":"accepted","listing":"L4","backlog":4}`,
      `{"type":"accepted","listing":"L5","backlog":5}`,
      `{"type":"offer","offer":1,"reviewer":"ann","text":"Oak"}`,
      `{"type":"offer","offer":2,"reviewer":"ann","text":"Table lamp"}`,
      `{"type":"record","reviewer":"ann","right":1,"wrong":0,"weight":1,"disqualified":false}`,
      `{"type":"offer","offer":3,"reviewer":"ann","text":"Elm"}`,
      `{"type":"offer","offer":4,"reviewer":"ann","text":"Spinning top"}`,
      `{"type":"record","reviewer":"ann","right":2,"wrong":0,"weight":1,"disqualified":false}`,
      `{"type":"offer","offer":5,"reviewer":"ann","text":"Pine"}`,
      `{"type":"offer","offer":6,"reviewer":"ann","text":"Road atlas"}`,
      `{"type":"record","reviewer":"ann","right":3,"wrong":0,"weight":2,"disqualified":false}`,
      `{"type":"settled","listing":"L1","seller":"sam","category":"home","margin":2,"votes":[`
        + `{"reviewer":"ann","category":"home","weight":2}]}`,
      `{"type":"settled","listing":"L2","seller":"sam","category":"home","margin":2,"votes":[`
        + `{"reviewer":"ann","category":"home","weight":2}]}`,
      `{"type":"settled","listing":"L3","seller":"sam","category":"home","margin":2,"votes":[`
        + `{"reviewer":"ann","category":"home","weight":2}]}`,
      `{"type":"offer","offer":7,"reviewer":"ann","text":"Ash"}`,
      `{"type":"settled","listing":"L4","seller":"sam","category":"home","margin":2,"votes":[`
        + `{"reviewer":"ann","category":"home","weight":2}]}`,
      `{"type":"offer","offer":8,"reviewer":"ann","text":"Yew"}`,
      `{"type":"settled","listing":"L5","seller":"sam","category":"home","margin":2,"votes":[`
        + `{"reviewer":"ann","category":"home","weight":2}]}`,
    ])
  })
}

test "seeded runs on one folder carry a record on, and a start with no work takes no message"
    with scenarios {
  with_five_listings_and_four_questions(() => {
    var messages: List<Text> = [
      ready("ann"),
      vote("ann", 1, "home"),
      vote("ann", 2, "home"),
      vote("ann", 3, "home"),
    ]
    expect_replay("--margin 2 --seed 2 --state saved", messages, exit_code: 1, events: [
      `{"type":"resumed","backlog":0,"settled":0}`,
      `{"type":"accepted","listing":"L1","backlog":1}`,
      `{"type":"accepted","listing":"L2","backlog":2}`,
      `{"type":"accepted","listing":"L3","backlog":3}`,
      `{"type":"accepted","listing":"L4","backlog":4}`,
      `{"type":"accepted","listing":"L5","backlog":5}`,
      `{"type":"offer","offer":1,"reviewer":"ann","text":"Oak"}`,
      `{"type":"offer","offer":2,"reviewer":"ann","text":"Elm"}`,
      `{"type":"offer","offer":3,"reviewer":"ann","text":"Spinning top"}`,
      `{"type":"record","reviewer":"ann","right":0,"wrong":1,"weight":1,"disqualified":false}`,
      `{"type":"offer","offer":4,"reviewer":"ann","text":"Road atlas"}`,
      `{"type":"taken_back","offer":4,"reviewer":"ann","reason":"stopped"}`,
      `{"type":"unsettled","id":"L1","seller":"sam","text":"Oak","votes":[`
        + `{"reviewer":"ann","category":"home","weight":1}]}`,
      `{"type":"unsettled","id":"L2","seller":"sam","text":"Elm","votes":[`
        + `{"reviewer":"ann","category":"home","weight":1}]}`,
      `{"type":"unsettled","id":"L3","seller":"sam","text":"Pine","votes":[]}`,
      `{"type":"unsettled","id":"L4","seller":"sam","text":"Ash","votes":[]}`,
      `{"type":"unsettled","id":"L5","seller":"sam","text":"Yew","votes":[]}`,
    ])

    messages = [
      ready("ann"),
      vote("ann", 5, "home"),
      vote("ann", 6, "home"),
      vote("ann", 7, "toys"),
      ruling("sue", "L1", "home"),
      ruling("sue", "L2", "home"),
      ruling("sue", "L3", "home"),
      ruling("sue", "L4", "home"),
      ruling("sue", "L5", "home"),
    ]
    expect_replay("--margin 2 --seed 3 --state saved", messages, exit_code: 0, events: [
      `{"type":"resumed","backlog":5,"settled":0}`,
      `{"type":"skipped","listing":"L1"}`,
      `{"type":"skipped","listing":"L2"}`,
      `{"type":"skipped","listing":"L3"}`,
      `{"type":"skipped","listing":"L4"}`,
      `{"type":"skipped","listing":"L5"}`,
      `{"type":"offer","offer":5,"reviewer":"ann","text":"Road atlas"}`,
      `{"type":"record","reviewer":"ann","right":0,"wrong":2,"weight":1,"disqualified":false}`,
      `{"type":"offer","offer":6,"reviewer":"ann","text":"Pine"}`,
      `{"type":"offer","offer":7,"reviewer":"ann","text":"Table lamp"}`,
      `{"type":"record","reviewer":"ann","right":0,"wrong":3,"weight":0,"disqualified":true}`,
      `{"type":"settled","listing":"L1","seller":"sam","category":"home","margin":2,`
        + `"supervisor":"sue","votes":[{"reviewer":"ann","category":"home","weight":0}]}`,
      `{"type":"settled","listing":"L2","seller":"sam","category":"home","margin":2,`
        + `"supervisor":"sue","votes":[{"reviewer":"ann","category":"home","weight":0}]}`,
      `{"type":"settled","listing":"L3","seller":"sam","category":"home","margin":2,`
        + `"supervisor":"sue","votes":[{"reviewer":"ann","category":"home","weight":0}]}`,
      `{"type":"settled","listing":"L4","seller":"sam","category":"home","margin":2,`
        + `"supervisor":"sue","votes":[]}`,
      `{"type":"settled","listing":"L5","seller":"sam","category":"home","margin":2,`
        + `"supervisor":"sue","votes":[]}`,
    ])

    messages = [disqualify("sue", "bob")]
    expect_replay("--state saved", messages, exit_code: 0, events: [
      `{"type":"resumed","backlog":0,"settled":5}`,
      `{"type":"skipped","listing":"L1"}`,
      `{"type":"skipped","listing":"L2"}`,
      `{"type":"skipped","listing":"L3"}`,
      `{"type":"skipped","listing":"L4"}`,
      `{"type":"skipped","listing":"L5"}`,
    ])
  })
}

// One of a few texts, so that they're often the same.
data DrawnQuestion { text: Int where 0 <= it <= 3, is_book: Bool, has_seller: Bool }
type DrawnQuestions = List<DrawnQuestion> where it.size <= 5

fn DrawnQuestion.to_json(self) -> Text {
  seller: Str? = if @has_seller { "sam" } else { none }
  known_question("Q{@text}", if @is_book { "books" } else { "toys" }, seller)
}

test "no setup has a reviewer asked the same thing twice in a round" (questions: DrawnQuestions)
    with scenarios {
  setup_json = marketplace_asking(questions.map(question => question.to_json()))
  with_files(listing_lines(20), setup_json, () => {
    var run = start("--question-interval 1")
    _ = run.wait()
    if run.process.exit_code() is some(code) {
      expect code == 2 and Set.of(questions.map(question => question.text)).size < questions.size
      return
    }

    lines = run.work(15, "books")
    asked: List<Text> = questions_in(lines).map(line => json.parse(line).at("text").text())
    round = asked.first_items(questions.size)
    expect Set.of(round).size == round.size
    expect round.size == questions.size or lines.any(line => line.contains(`"disqualified":true`))
  })
}

test "a question that's due is asked again after any restart, until it's answered" with scenarios {
  with_files(listing_lines(5), marketplace_with_questions(50), () => {
    var run = start("--state saved")
    var lines = run.send(ready("ann")), offer = 1
    while questions_in(lines).is_empty() {
      lines = run.send(vote("ann", offer, "books"))
      offer += 1
    }

    question = json.parse(questions_in(lines)[0]).at("text").text()
    for seed in 0..3 {
      if seed == 1 { scenarios.power_loss() } else { run.process.signal(each(:kill, :term)) }
      _ = run.wait()
      run = start("--state saved --seed {seed}")
      asked = questions_in(run.send(ready("ann")))
      expect asked.map(line => json.parse(line).at("text").text()) == [question]
    }
  })
}

// Has Ann work in a new run until she has answered this many questions, and returns them.
fn questions_of_run(count: Int, seed: Int) -> List<Text> {
  var run = start("--state saved --question-interval 1 --seed {seed}"), asked = List<Text>()
  var lines = run.send(ready("ann"))
  while asked.size < count {
    offer = json.parse(lines[lines.size - 1])
    if offer.at("text").text() != "Atlas" { asked.push(offer.at("text").text()) }
    lines = run.send(vote("ann", offer.at("offer").int(), "books"))
  }

  run.process.close_input()
  _ = run.wait()
  asked
}

test "a reviewer gets every question before any repeats, whatever each run's seed" (
  runs: [(Digit, Int); 5],
) with scenarios {
  set_time_limit(120s)
  with_files(listing_lines(100), marketplace_with_questions(8), () => {
    asked = runs.flat_map(((count, seed)) => questions_of_run(count, seed))
    for round in asked.chunks(8) { expect Set.of(round).size == round.size }
  })
}

// Makes a folder with these changes in it, as an older version would have.
fn write_journal(changes: [Text]) {
  lines = text_of(changes)
  end = json.object().put("size", lines.size).put("checksum", crc.crc32c(0, lines)).finish()
  write_file("saved/journal.jsonl", lines)
  write_file("saved/journal.end", end)
}

fn old_answer(question: Str, is_right: Bool) -> Text {
  `{"type":"graded","reviewer":"ann","question":"` + question + `","is_right":` + "{is_right}}"
}

test "a round that began in the setup's order is finished before any question repeats" (seed: Int)
    with scenarios {
  with_files(listing_lines(100), marketplace_with_questions(8), () => {
    placed = `{"type":"placed","reviewer":"ann","next":"Q6","votes_to_go":0}`
    write_journal([2, 3, 4, 5].map(number => old_answer("Q{number}", true)) + [placed])
    asked = questions_of_run(2, seed) + questions_of_run(10, seed)
    expect asked[0] == "Q6" and asked[..4].sorted() == ["Q0", "Q1", "Q6", "Q7"]
    expect Set.of(asked[4..]).size == 8
  })
}

test "an older version's records stand until the next answer, which forgets all but the last 10"
    with scenarios {
  with_files(listing_lines(2), marketplace_with_questions(3), () => {
    retired = List.filled_by(10, i => old_answer("Old {i}", true))
    wrong = List.filled_by(200, i => old_answer("Q{i % 3}", false))
    write_journal(
      retired + wrong + [
        `{"type":"accepted","id":"L1","seller":"sam","text":"Atlas"}`,
        `{"type":"voted","listing":"L1","reviewer":"ann","category":"toys"}`,
        `{"type":"placed","reviewer":"ann","next":"Q2","votes_to_go":0}`,
      ]
    )

    command = "setup listings --state saved"
    anns_vote = `{"reviewer":"ann","category":"toys","weight":`
    for _ in 0..2 { expect run_command(command).stdout.contains(anns_vote + "2") }

    (category, record, weight) = each(
      ("toys", `"right":0,"wrong":3,"weight":0,"disqualified":true`, "0"),
      ("books", `"right":1,"wrong":2,"weight":1,"disqualified":false`, "1"),
    )
    messages = text_of([ready("ann"), vote("ann", 1, category)])
    expect run_command(command, input: messages).stdout.contains(record)
    expect run_command(command).stdout.contains(anns_vote + weight)
  })
}
