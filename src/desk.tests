import ./protocol { Disqualification, Presence }
import ./tally { Vote }

const usual = Rules {
  categories: Set.of(["books", "toys"]),
  supervisors: Set.of(["sue"]),
  margin: 2,
  max_votes: 4,
  max_backlog: 100,
  timeout: 5m,
  escalate_after: 1h,
  questions: [],
  question_interval: 1,
}

fn shown(votes: [Vote]) -> Text {
  votes.map(vote => "{vote.reviewer}:{vote.category}:{vote.weight}").join(" ")
}

fn summary(event: Event) -> Text {
  match event {
    :accepted(accepted) => "accepted {accepted.listing}"
    :edited(edited) => "{edited.listing} now says {edited.text}"
    :offer(offered) => "{offered.text} to {offered.reviewer}"
    :taken_back(taken) => "back from {taken.reviewer}: {taken.reason}"
    :record(standing) => "{standing.reviewer} weighs {standing.weight}"
    :escalated(stuck) => "{stuck.listing} escalated: {stuck.reason} ({shown(stuck.votes)})"
    :settled(made) => {
      by = if made.supervisor is some(name) { " by {name}" } else { "" }
      "{made.listing} is {made.category}{by} ({shown(made.votes)})"
    }
    :unsettled(left) => "{left.id} unsettled ({shown(left.votes)})"
    :resumed(_) | :skipped(_) | :refused(_) => panic("only the worker reports this")
  }
}

// Each of these helpers returns what the desk did, in short. A listing's first text is its id.
fn Desk.news(edit self) -> Text { @take_events().map(summary).join(", ") }

fn Desk.send(edit self, message: Message, now: Duration = 0s) -> Text {
  @handle(message, now)
  @news()
}

fn Desk.list(edit self, id: Str, now: Duration = 0s) -> Text {
  @accept(Listing { id, seller: "sam", text: id }, now)
  @news()
}

fn Desk.ready(edit self, reviewer: Str, now: Duration = 0s) -> Text {
  @send(:ready(Presence { reviewer }), now)
}

fn Desk.answer(edit self, reviewer: Str, category: Str) -> Text {
  offer = @roster.held_by(reviewer) else panic("the reviewer holds no offer")
  @send(:vote(Ballot { reviewer, offer: offer.number, category }))
}

fn Desk.overrule(edit self, supervisor: Str, listing: Str, category: Str) -> Text {
  @send(:rule(Ruling { supervisor, listing, category }))
}

fn Desk.ban(edit self, reviewer: Str, supervisor: Str = "sue") -> Text {
  @send(:disqualify(Disqualification { supervisor, reviewer }))
}

fn Desk.send_edit(
  edit self,
  listing: Str,
  text: Str,
  seller: Str = "sam",
  now: Duration = 0s,
) -> Text {
  @send(:edit_text(TextEdit { seller, listing, text }), now)
}

fn Desk.at(edit self, now: Duration) -> Text {
  @advance(now, now)
  @news()
}

fn desk_with(reviewers: [Str], rules: Rules = usual, seed: Int = 0) -> Desk {
  var desk = Desk.new(rules, seed)
  for reviewer in reviewers { _ = desk.ready(reviewer) }
  desk
}

test "clear agreement settles a listing with the fewest opinions" {
  var desk = desk_with(["ann", "bob", "cy"])
  expect desk.list("L1") == "accepted L1, L1 to ann, L1 to bob"
  expect desk.answer("ann", "books") == ""
  expect desk.answer("bob", "books") == "L1 is books (ann:books:1 bob:books:1)"
  expect desk.backlog() == 0
}

test "disagreement draws more reviewers" {
  var desk = desk_with(["ann", "bob", "cy", "di", "ed"])
  _ = desk.list("L1")
  _ = desk.answer("ann", "books")
  expect desk.answer("bob", "toys") == "L1 to cy, L1 to di"
  _ = desk.answer("cy", "toys")
  expect desk.answer("di", "toys") == "L1 is toys (ann:books:1 bob:toys:1 cy:toys:1 di:toys:1)"
}

test "a reviewer gets the oldest listing that they haven't voted on" {
  var desk = desk_with([])
  for id in ["L1", "L2"] { _ = desk.list(id) }
  expect desk.ready("ann") == "L1 to ann"
  expect desk.answer("ann", "books") == "L2 to ann"
  expect desk.answer("ann", "books") == ""
}

test "a seller isn't offered their own listing" {
  var desk = desk_with(["sam", "ann"])
  expect desk.list("L1") == "accepted L1, L1 to ann"
}

test "a vote needs the reviewer's own offer and a real category, and is only taken once" {
  var desk = desk_with(["ann", "bob", "cy"])
  _ = desk.list("L1")
  ballot = Ballot { reviewer: "ann", offer: 1, category: "books" }
  expect desk.send(:vote(Ballot { ..ballot, reviewer: each("bob", "cy", "sam") })) fails :not_held
  expect desk.send(:vote(Ballot { ..ballot, category: "boks" })) fails :unknown_category
  expect desk.send(:vote(ballot)) == ""
  expect desk.send(:vote(ballot)) fails :not_held
}

test "a listing's id is accepted once, even after it's settled" {
  var desk = desk_with(["ann", "bob"])
  _ = desk.list("L1")
  expect desk.list("L1") fails :repeated_listing
  for reviewer in ["ann", "bob"] { _ = desk.answer(reviewer, "books") }
  expect desk.list("L1") fails :repeated_listing
}

test "an offer that times out goes to someone else, and its late vote is refused" {
  var desk = desk_with(["ann", "bob", "cy"])
  _ = desk.list("L1")
  _ = desk.answer("bob", "books")
  expect desk.next_deadline() == 5m
  expect desk.at(5m - 1us) == ""
  expect desk.at(5m) == "back from ann: timed_out, L1 to cy"
  expect desk.send(:vote(Ballot { reviewer: "ann", offer: 1, category: "books" })) fails :not_held
}

test "deadlines after the cutoff have to wait, and a new offer gets its full time" {
  var desk = desk_with(["ann"])
  _ = desk.list("L1")
  for reviewer in ["bob", "cy"] { _ = desk.ready(reviewer, 1m) }
  desk.advance(cutoff: 5m, now: 2h)
  expect desk.news() == "back from ann: timed_out, L1 to cy"
  expect desk.roster.held_by("cy")?.deadline == 2h + 5m
}

test "a reviewer who timed out gets nothing more until they're ready again" {
  var desk = desk_with(["ann"])
  _ = desk.list("L1")
  expect desk.at(5m) == "back from ann: timed_out"
  expect desk.list("L2", 6m) == "accepted L2"
  expect desk.ready("ann", 7m) == "L1 to ann"

  // The old offer stays dead, though the new one is for the same listing.
  expect desk.send(:vote(Ballot { reviewer: "ann", offer: 1, category: "books" })) fails :not_held
}

test "a reviewer who leaves gives their offer up at once" {
  var desk = desk_with(["ann", "bob", "cy"])
  _ = desk.list("L1")
  expect desk.send(:leave(Presence { reviewer: "ann" })) == "back from ann: left, L1 to cy"
  expect desk.send(:leave(Presence { reviewer: "ann" })) == ""
}

test "lasting disagreement goes to a supervisor, once, and no more opinions are bought" {
  var desk = desk_with(["ann", "bob", "cy", "di", "ed"])
  _ = desk.list("L1")
  for (name, category) in [("ann", "books"), ("bob", "toys"), ("cy", "books")] {
    _ = desk.answer(name, category)
  }

  votes = "(ann:books:1 bob:toys:1 cy:books:1 di:toys:1)"
  expect desk.answer("di", "toys") == "L1 escalated: no_agreement {votes}"
  expect desk.next_deadline() is none and desk.at(2h) == ""
  expect desk.overrule("sue", "L1", "toys") == "L1 is toys by sue {votes}"
}

test "a listing with too few reviewers goes to a supervisor in time, and votes can still settle it" {
  var desk = desk_with(["ann"])
  _ = desk.list("L1")
  _ = desk.answer("ann", "books")
  expect desk.next_deadline() == 1h
  expect desk.at(1h) == "L1 escalated: overdue (ann:books:1)"
  expect desk.ready("bob", 1h) == "L1 to bob"
  expect desk.answer("bob", "books") == "L1 is books (ann:books:1 bob:books:1)"
}

test "a ruling frees the listing's holders for other work" {
  var desk = desk_with(["ann"])
  for id in ["L1", "L2"] { _ = desk.list(id) }
  expect desk.overrule("sue", "L1", "toys")
    == "back from ann: settled, L1 is toys by sue (), L2 to ann"
}

test "a ruling needs a supervisor, someone else's open listing and a real category" {
  var desk = desk_with([], Rules { ..usual, supervisors: Set.of(["sue", "sam"]) })
  _ = desk.list("L1")
  expect desk.overrule("ann", "L1", "toys") fails :not_supervisor
  expect desk.overrule("sam", "L1", "toys") fails :own_listing
  expect desk.overrule("sue", "L2", "toys") fails :not_open
  expect desk.overrule("sue", "L1", "tyos") fails :unknown_category
  expect desk.overrule("sue", "L1", "toys") == "L1 is toys by sue ()"
  expect desk.overrule("sue", "L1", "books") fails :not_open
}

test "a supervisor can't review" {
  var desk = desk_with([])
  expect desk.ready("sue") fails :is_supervisor
}

test "a disqualified reviewer's votes are replaced on every open listing" {
  var desk = desk_with(["ann"])
  for id in ["L1", "L2", "L3"] { _ = desk.list(id) }
  for _ in 0..2 { _ = desk.answer("ann", "books") }
  expect desk.ready("bob") + ", " + desk.ready("cy") == "L1 to bob, L2 to cy"
  expect desk.ban("ann") == "ann weighs 0, back from ann: disqualified"
  expect desk.answer("bob", "books") == "L2 to bob"
  expect desk.answer("cy", "books") == "L1 to cy"
  expect desk.answer("bob", "books")
    == "L2 is books (ann:books:0 cy:books:1 bob:books:1), L3 to bob"
  expect desk.ready("ann") fails :disqualified
}

test "disqualifying a dissenter settles what they were holding up" {
  var desk = desk_with(["ann", "bob", "cy", "di"])
  _ = desk.list("L1")
  for (name, category) in [("ann", "toys"), ("bob", "books"), ("cy", "books")] {
    _ = desk.answer(name, category)
  }

  expect desk.ban("ann")
    == "ann weighs 0, back from di: settled, L1 is books (ann:toys:0 bob:books:1 cy:books:1)"
}

test "one disqualification settles all that it frees, oldest first" {
  var desk = desk_with([])
  for id in ["L1", "L2", "L3"] { _ = desk.list(id) }
  for (name, category) in [("ann", "toys"), ("bob", "books"), ("cy", "books")] {
    _ = desk.ready(name)
    for _ in 0..3 { _ = desk.answer(name, category) }
  }

  _ = desk.overrule("sue", "L1", "books")
  votes = "(ann:toys:0 bob:books:1 cy:books:1)"
  expect desk.ban("ann") == "ann weighs 0, L2 is books {votes}, L3 is books {votes}"
}

test "only a supervisor can disqualify, and only a reviewer can be disqualified" {
  var desk = desk_with(["ann", "bob"])
  expect desk.ban("ann", supervisor: "bob") fails :not_supervisor
  expect desk.ban("sue") fails :is_supervisor
}

test "an edit takes its listing's offers back, oldest first, and those reviewers go to the back" {
  var desk = desk_with(["bob", "ann", "cy"])
  _ = desk.list("L1")
  expect desk.send_edit("L1", "Atlas")
    == "L1 now says Atlas, back from bob: edited, back from ann: edited, Atlas to cy, Atlas to bob"
  expect desk.send(:vote(Ballot { reviewer: "bob", offer: 1, category: "books" })) fails :not_held
}

test "an edited listing is settled by fresh votes, and its earlier voters aren't asked again" {
  var desk = desk_with(["ann"])
  _ = desk.list("L1")
  _ = desk.answer("ann", "books")
  expect desk.send_edit("L1", "Kite") == "L1 now says Kite"
  expect desk.send_edit("L1", "L1") == "L1 now says L1"
  expect desk.ready("bob") == "L1 to bob" and desk.answer("bob", "books") == ""
  expect desk.ready("cy") == "L1 to cy"
  expect desk.answer("cy", "books") == "L1 is books (bob:books:1 cy:books:1)"
}

test "an edit to the same text keeps the votes and the offers, and has nothing to save" {
  var desk = saving_desk()
  _ = desk.list("L1")
  desk.gather([("ann", "books")])
  _ = desk.ready("bob")
  _ = desk.take_changes()
  expect desk.send_edit("L1", "L1") == "L1 now says L1" and desk.take_changes().is_empty()
  expect desk.answer("bob", "books") == "L1 is books (ann:books:1 bob:books:1)"
}

test "an edit needs an open listing, and then its seller" {
  var desk = desk_with([])
  for id in ["L1", "L2"] { _ = desk.list(id) }
  _ = desk.overrule("sue", "L2", "toys")
  expect desk.send_edit(each("L2", "L3"), "Kite", each("sam", "tim")) fails :not_open
  expect desk.send_edit("L1", each("L1", "Kite"), each("tim", "sue", "Sam")) fails :not_seller
}

test "an edited listing keeps its place and its deadline" {
  var desk = desk_with([])
  _ = desk.list("L1")
  _ = desk.list("L2", 10m)
  desk.gather([("ann", "books")])
  _ = desk.send_edit("L1", "Kite", now: 59m)
  expect desk.ready("bob", 59m) == "Kite to bob"
  expect desk.at(1h) == "L1 escalated: overdue ()"
}

test "an escalated listing draws waiting reviewers after an edit, and isn't escalated again" {
  var desk = desk_with(["ann", "bob", "cy", "di"], Rules { ..usual, max_votes: 2 })
  _ = desk.list("L1")
  _ = desk.answer("ann", "books")
  expect desk.answer("bob", "toys") == "L1 escalated: no_agreement (ann:books:1 bob:toys:1)"
  expect desk.send_edit("L1", "Kite") == "L1 now says Kite, Kite to cy, Kite to di"
  expect desk.answer("cy", "books") == "" and desk.answer("di", "toys") == ""
  expect desk.next_deadline() is none
}

test "a supervisor may disqualify a reviewer whose vote their own edit dropped" {
  var desk = desk_with([], Rules { ..usual, supervisors: Set.of(["sam"]) })
  _ = desk.list("L1")
  desk.gather([("ann", "books")])
  expect desk.ban("ann", supervisor: "sam") fails :own_voter
  _ = desk.send_edit("L1", "Kite")
  expect desk.ban("ann", supervisor: "sam") == "ann weighs 0"
}

// Ann is alone with 20 listings and three questions, whose answer is books. She gives one answer
// to everything, for as long as she has offers.
fn lone_reviewer(category: Str, seed: Int) -> (Desk, Text) {
  questions = ["Q1", "Q2", "Q3"].map(text => Question { text, category: "books" })
  var desk = desk_with([], Rules { ..usual, questions }, seed)
  for i in 0..20 { _ = desk.list("L{i}") }
  var news = desk.ready("ann")
  while desk.roster.held_by("ann") is not none { news += ", " + desk.answer("ann", category) }
  (desk, news)
}

test "right answers add weight, even to votes that were cast before them" (seed: Int) {
  (desk, news) = lone_reviewer("books", seed)
  asked = news.count("Q")
  expect asked >= 3 and news.count("ann weighs 1") == 2 and news.count("ann weighs 2") == asked - 2
  expect desk.backlog() == 0 and news.count("is books (ann:books:2)") == 20
}

test "wrong answers disqualify a reviewer, and leave their votes with no weight" (seed: Int) {
  var (desk, news) = lone_reviewer("toys", seed)
  expect news.ends_with("ann weighs 0") and desk.backlog() == 20
  expect desk.ready("ann") fails :disqualified
  expect desk.open.all((_, case) => case.review.votes(desk.records).all(vote => vote.weight == 0))
}

test "no question is asked while there's no real work" (seed: Int) {
  var desk =
    desk_with([], Rules { ..usual, questions: [Question { text: "Q", category: "toys" }] }, seed)
  expect desk.ready("ann") == ""
}

test "a reviewer who has had every question is still caught when they stop trying" {
  questions = List.filled_by(20, i => Question { text: "Q{i}", category: "books" })
  rules = Rules { ..usual, margin: 4, max_backlog: 600, questions, question_interval: 10 }
  var desk = desk_with(["ann"], rules)
  for i in 0..600 { _ = desk.list("L{i}") }
  for _ in 0..400 { _ = desk.answer("ann", "books") }
  expect desk.records.weight("ann") == 3

  while desk.roster.held_by("ann") is not none { _ = desk.answer("ann", "toys") }
  expect desk.records.is_disqualified("ann")
}

fn saving_desk(rules: Rules = usual) -> Desk { Desk.resume(rules, 0, SavedWork.new()) }

// The desk of the run after this one, which has to have been the first.
fn Desk.restarted(edit self, rules: Rules = usual) -> Desk {
  var before = SavedWork.new()
  for made in @take_changes() { before.apply(made) }
  Desk.resume(rules, 1, before)
}

// Each reviewer in turn votes on the oldest listing that they can, and then leaves.
fn Desk.gather(edit self, votes: [(Str, Str)]) {
  for (reviewer, category) in votes {
    _ = @ready(reviewer)
    _ = @answer(reviewer, category)
    _ = @send(:leave(Presence { reviewer }))
  }
}

test "a desk that wasn't resumed has nothing to save" {
  var desk = desk_with(["ann"])
  _ = desk.list("L1")
  expect desk.take_changes().is_empty()
}

test "a restart keeps votes and disqualifications, but no offer" {
  var first = saving_desk()
  for id in ["L1", "L2"] { _ = first.list(id) }
  first.gather([("ann", "books")])
  _ = first.ready("bob")
  _ = first.ban("cy")

  var desk = first.restarted()
  expect desk.news() == ""
  expect desk.send(:vote(Ballot { reviewer: "bob", offer: 3, category: "books" })) fails :not_held
  expect desk.ready("cy") fails :disqualified
  expect desk.list("L2") fails :repeated_listing
  expect desk.ready("ann") == "L2 to ann" and desk.roster.held_by("ann")?.number == 4
  expect desk.ready("bob") == "L1 to bob"
  expect desk.answer("bob", "books") == "L1 is books (ann:books:1 bob:books:1), L2 to bob"
}

test "a restart settles or escalates by its own rules, but an escalation keeps its reason" {
  var first = saving_desk()
  _ = first.list("L1")
  _ = first.at(1h)
  first.gather([("ann", "books")])
  (rules, news) = each(
    (Rules { ..usual, margin: 1 }, "L1 is books (ann:books:1)"),
    (Rules { ..usual, max_votes: 1 }, "L1 escalated: overdue (ann:books:1)"),
    (usual, "L1 escalated: overdue (ann:books:1)"),
  )

  var desk = first.restarted(rules)
  expect desk.news() == news and desk.next_deadline() is none
}

test "a restart is refused if its rules don't fit a listing that's open" {
  var first = saving_desk()
  for id in ["L1", "L2"] { _ = first.list(id) }
  first.gather([("ann", "toys")])
  if each(false, true) { _ = first.ban("ann") }
  (rules, expected) = each(
    (Rules { ..usual, max_backlog: 1, margin: 1 }, Conflict.too_many_open(2)),
    (Rules { ..usual, categories: Set.of(["books"]) }, Conflict.category_is_gone("L1", "toys")),
    (Rules { ..usual, supervisors: Set.of(["ann"]) }, Conflict.voter_is_supervisor("L1", "ann")),
  )

  _ = first.restarted(rules) catch Conflict(conflict) {
    expect conflict == expected
    return
  }

  panic("it wasn't refused")
}

test "the votes on a settled listing don't restrict a later setup" {
  var first = saving_desk()
  _ = first.list("L1")
  first.gather([("ann", "toys"), ("bob", "toys")])
  var desk =
    first.restarted(Rules { ..usual, categories: Set.of(["books"]), supervisors: Set.of(["ann"]) })
  expect desk.backlog() == 0 and desk.news() == ""
  expect desk.list("L1") fails :repeated_listing
}

test "a restart keeps an edit, and still asks nobody who voted before it" {
  var first = saving_desk()
  _ = first.list("L1")
  first.gather([("ann", "books")])
  _ = first.send_edit("L1", "Kite")
  first.gather([("bob", "books")])

  var desk = first.restarted()
  expect desk.news() == "" and desk.ready("ann") == "" and desk.ready("cy") == "Kite to cy"
  expect desk.answer("cy", "books") == "L1 is books (bob:books:1 cy:books:1)"
}

test "the votes that an edit dropped don't restrict a later setup" {
  var first = saving_desk()
  _ = first.list("L1")
  first.gather([("ann", "toys")])
  _ = first.send_edit("L1", "Kite")
  var desk =
    first.restarted(Rules { ..usual, categories: Set.of(["books"]), supervisors: Set.of(["ann"]) })
  expect desk.overrule("ann", "L1", "books") == "L1 is books by ann ()"
}
