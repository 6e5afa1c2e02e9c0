// Plays long random days at a desk, and checks everything that comes out against a plain model of
// NOTES.md and README.md. The model calls none of the desk's code.
import json
import random { Rng }
import ./change { Change }
import ./desk { Desk, Rules }
import ./protocol {
  Ballot, Disqualification, Event, Impasse, Message, Offered, Presence, Refusal, Ruling, Standing,
  TakenBack, TextEdit,
}
import ./review { Listing }
import ./saved_work { SavedWork }
import ./setup { Question }
import ./tally { Vote }

const reviewers: List<Text> = ["ann", "bob", "cy", "di", "ed", "flo"]
const supervisors: List<Text> = ["sue", "sam"]
const sellers: List<Text> = reviewers + ["sam", "tim"]
const categories: List<Text> = ["books", "toys", "tools"]

// A listing's text begins with its id, which begins with L. Every question's answer is books.
type Open {
  arrival: Int,
  seller: Text,
  text: Text,
  since: Duration,
  votes: List<(Text, Text)> = [],  // on this text
  voters: List<Text> = [],         // on any text
  is_escalated: Bool = false,      // in this run
  first_reason: Impasse? = none,   // why it was escalated, in any run
}

// `subject` is a listing's id or a question, and `text` is what the reviewer was shown.
type Held { offer: Int, subject: Text, text: Text, since: Duration }

// `points` is 1 for a right answer, and -1 for a wrong one.
type Answer { question: Text, points: Int }

type Model {
  rules: Rules,
  now: Duration = 0s,
  accepted: List<Text> = [],
  open: Map<Text, Open> = Map(),
  held: Map<Text, Held> = Map(),
  last_offer: Int = 0,
  waiting: List<Text> = [],  // whoever has waited longest is first
  answers: Map<Text, List<Answer>> = Map(),
  unchecked_votes: Map<Text, Int> = Map(),  // how many each has cast since their last question
  round: Map<Text, List<Text>> = Map(),  // the questions that each has answered since a repeat
  due_question: Map<Text, Text> = Map(),  // the one that each has seen, and has yet to answer
  may_repeat: Set<Text> = Set(),  // those who have had them all, under this setup or an earlier one
  owe_answers: Set<Text> = Set(),  // those who have seen a question, and have yet to answer one
  banned: Set<Text> = Set(),
  // What the latest input still has to lead to.
  ruling: Ruling? = none,
  unannounced_listing: Text? = none,
  unannounced_record: Text? = none,
  unannounced_edit: TextEdit? = none,
  outdated_offers: List<Int> = [],  // oldest first
  leaver: Text? = none,
  is_stopped: Bool = false,
}

fn Model.latest(self, reviewer: Str) -> List<Int> {
  var points = Map<Text, Int>()
  for answer in (@answers.get(reviewer) else []).last_items(10) {
    points[answer.question] = answer.points
  }

  points.values()
}

fn Model.score(self, reviewer: Str) -> Int { @latest(reviewer).sum() }

fn Model.questions_for(self, reviewer: Str) -> List<Text> {
  @rules.questions.map(question => copy question.text).filter(text => text != "Q of {reviewer}")
}

fn Model.has_had_all(self, reviewer: Str) -> Bool {
  @questions_for(reviewer).all(text => (@round.get(reviewer) else []).has(text))
}

fn Model.weight(self, reviewer: Str) -> Int {
  if @banned.has(reviewer) { return 0 }
  1 + [3, 7].count(bar => @score(reviewer) >= bar)
}

fn Model.total(self, id: Str, category: Str) -> Int {
  @open[id].votes.sum(((reviewer, choice)) => if choice == category {
    @weight(reviewer)
  } else {
    0
  })
}

fn Model.lead_of(self, id: Str, category: Str) -> Int {
  others = categories.filter(other => other != category).map(other => @total(id, other))
  @total(id, category) - max(others[0], others[1])
}

fn Model.lead(self, id: Str) -> Int { categories.map(each => @lead_of(id, each)).sorted()[2] }

fn Model.counted(self, id: Str) -> Int { @open[id].votes.count(vote => not @banned.has(vote.0)) }

fn Model.is_counted_for(self, seller: Str, reviewer: Str) -> Bool {
  @weight(reviewer) > 0 and @open.any((_, listing) => {
    listing.seller == seller and listing.votes.any(vote => vote.0 == reviewer)
  })
}

fn Model.is_worth_asking(self, id: Str, reviewer: Str) -> Bool {
  holders = @held.filter((_, held) => held.subject == id).keys()
  reviewer != @open[id].seller
    and not @open[id].voters.has(reviewer)
    and @lead(id) + holders.sum(holder => @weight(holder)) < @rules.margin
    and @counted(id) + holders.size < @rules.max_votes
}

fn Model.check_votes(self, id: Str, votes: [Vote]) {
  expect votes.map(vote => (copy vote.reviewer, copy vote.category)) == @open[id].votes
  expect votes.all(vote => vote.weight == @weight(vote.reviewer))
}

// This and `tell` return why the desk should refuse the input, or none if it should take it.
fn Model.list(edit self, listing: Listing) -> Refusal? {
  if @accepted.has(listing.id) { return :repeated_listing }

  @accepted.push(listing.id)
  @open[listing.id] = Open {
    arrival: @accepted.size,
    seller: listing.seller,
    text: listing.text,
    since: @now,
  }

  @unannounced_listing = listing.id
  none
}

fn Model.tell(edit self, message: Message) -> Refusal? {
  match message {
    :ready(presence) => {
      if supervisors.has(presence.reviewer) { return :is_supervisor }
      if @banned.has(presence.reviewer) { return :disqualified }
      if not @held.has(presence.reviewer) { @waiting.push_unique(presence.reviewer) }
    }
    :leave(presence) => {
      @waiting.retain(name => name != presence.reviewer)
      if @held.has(presence.reviewer) { @leaver = presence.reviewer }
    }
    :vote(ballot) => return @tell_vote(ballot)
    :rule(ruling) => {
      if not supervisors.has(ruling.supervisor) { return :not_supervisor }
      if not @open.has(ruling.listing) { return :not_open }
      if @open[ruling.listing].seller == ruling.supervisor { return :own_listing }
      if not categories.has(ruling.category) { return :unknown_category }
      if ruling.text is some(seen) and seen != @open[ruling.listing].text { return :different_text }
      @ruling = ruling
    }
    :disqualify(order) => {
      if not supervisors.has(order.supervisor) { return :not_supervisor }
      if supervisors.has(order.reviewer) { return :is_supervisor }
      if @is_counted_for(order.supervisor, order.reviewer) { return :own_voter }
      @ban(order.reviewer)
      @unannounced_record = order.reviewer
    }
    :edit_text(text_edit) => return @tell_edit(text_edit)
  }

  none
}

fn Model.tell_edit(edit self, text_edit: TextEdit) -> Refusal? {
  TextEdit { seller, listing: id, text } = text_edit
  if not @open.has(id) { return :not_open }
  if @open[id].seller != seller { return :not_seller }

  @unannounced_edit = text_edit
  if @open[id].text == text { return none }

  @open[id].text = text
  @open[id].votes.clear()
  @outdated_offers =
    @held.filter((_, held) => held.subject == id).map((_, held) => held.offer).sorted()
  none
}

fn Model.tell_vote(edit self, ballot: Ballot) -> Refusal? {
  Ballot { reviewer, offer, category } = ballot
  if @held.get(reviewer)?.offer != offer { return :not_held }
  if not categories.has(category) { return :unknown_category }

  held = @held.swap_remove(reviewer) else panic("it's held")
  @waiting.push(reviewer)
  if held.subject.starts_with("L") {
    expect held.text == @open[held.subject].text
    @open[held.subject].votes.push((reviewer, category))
    @open[held.subject].voters.push(reviewer)
    @unchecked_votes.increment(reviewer)
  } else {
    edit answers = @answers.get_or_insert(reviewer, [])
    answers.push(Answer {
      question: held.subject,
      points: if category == "books" { 1 } else { -1 },
    })

    @unchecked_votes[reviewer] = 0
    edit round = @round.get_or_insert(reviewer, [])
    if round.has(held.subject) { round.clear() }
    round.push(held.subject)
    if @has_had_all(reviewer) {
      @may_repeat.add(reviewer)
    } else {
      @may_repeat.swap_remove(reviewer)
    }

    _ = @due_question.swap_remove(reviewer)
    _ = @owe_answers.swap_remove(reviewer)
    @unannounced_record = reviewer
    if category != "books" and @score(reviewer) <= -3 { @ban(reviewer) }
  }

  none
}

fn Model.ban(edit self, reviewer: Str) {
  @banned.add(reviewer)
  @waiting.retain(name => name != reviewer)
}

// The oldest listing that anyone waiting should be asked about, and who of them has waited longest.
fn Model.next_offer(self) -> (Text, Text)? {
  for id in @open.keys().sorted_by(id => @open[id].arrival) {
    if @waiting.first_where(name => @is_worth_asking(id, name)) is some(name) { return (id, name) }
  }

  none
}

fn Model.check_offer(edit self, offered: Offered) {
  Offered { offer, reviewer, text } = offered
  (id, next_reviewer) = @next_offer() else panic("no opinion is needed")
  expect reviewer == next_reviewer and offer > @last_offer
  expect not @banned.has(reviewer) and not @held.has(reviewer)
  allowed = @questions_for(reviewer)
  if @has_had_all(reviewer) { @may_repeat.add(reviewer) }
  if text.starts_with("L") {
    expect text == @open[id].text
    expect allowed.is_empty() or not @owe_answers.has(reviewer)
    expect allowed.is_empty()
      or (@unchecked_votes.get(reviewer) else 0) < 2 * Int(@rules.question_interval)
  } else {
    expect allowed.has(text)
    expect @may_repeat.has(reviewer) or not (@round.get(reviewer) else []).has(text)
    if @due_question.get(reviewer) is some(due) and allowed.has(due) { expect text == due }
    @due_question[reviewer] = text
    @owe_answers.add(reviewer)
  }

  // A random question has now taken the place of one that's gone.
  if @due_question.get(reviewer) is some(due) and not allowed.has(due) {
    _ = @due_question.swap_remove(reviewer)
  }

  @last_offer = offer
  @waiting.retain(name => name != reviewer)
  @held[reviewer] = Held {
    offer,
    subject: if text.starts_with("L") { id } else { text },
    text,
    since: @now,
  }
}

fn Model.check_taken_back(edit self, taken: TakenBack) {
  held = @held.swap_remove(taken.reviewer) else panic("nothing was held")
  expect held.offer == taken.offer
  match taken.reason {
    :timed_out => { expect @now - held.since >= @rules.timeout }
    :left => { expect @leaver.take() == taken.reviewer }
    :disqualified => { expect @banned.has(taken.reviewer) }
    :edited => {
      expect @unannounced_edit is none and @outdated_offers.first() == taken.offer
      _ = @outdated_offers.remove(0)
      @waiting.push(taken.reviewer)
    }
    :stopped => { expect @is_stopped }
    :settled => {
      expect @ruling?.listing == held.subject or @lead(held.subject) >= @rules.margin
      @waiting.push(taken.reviewer)
    }
  }
}

fn Model.standing(self, reviewer: Str) -> Standing {
  latest = @latest(reviewer)
  Standing {
    reviewer,
    right: latest.count(answer => answer == 1),
    wrong: latest.count(answer => answer == -1),
    weight: @weight(reviewer),
    disqualified: @banned.has(reviewer),
  }
}

fn Model.check(edit self, event: Event) {
  match event {
    :accepted(accepted) => {
      expect @unannounced_listing.take() == accepted.listing
      expect accepted.backlog == @open.size <= @rules.max_backlog
    }
    :edited(edited) => {
      sent = @unannounced_edit.take() else panic("no edit was sent")
      expect edited.listing == sent.listing and edited.text == sent.text
    }
    :offer(offered) => @check_offer(offered)
    :taken_back(taken) => @check_taken_back(taken)
    :record(standing) => {
      expect @unannounced_record.take() == standing.reviewer
      expect standing == @standing(standing.reviewer)
    }
    :escalated(stuck) => {
      @check_votes(stuck.listing, stuck.votes)
      expect stuck.seller == @open[stuck.listing].seller
      expect stuck.text == @open[stuck.listing].text
      expect not @open[stuck.listing].is_escalated and @is_stuck(stuck.listing)
      if @open[stuck.listing].first_reason is some(reason) {
        expect stuck.reason == reason
      } else {
        expect (stuck.reason is :no_agreement) == (@counted(stuck.listing) >= @rules.max_votes)
      }

      @open[stuck.listing].is_escalated = true
      @open[stuck.listing].first_reason = stuck.reason
    }
    :settled(made) => {
      @check_votes(made.listing, made.votes)
      expect made.seller == @open[made.listing].seller
      if made.supervisor is some(supervisor) {
        sent = @ruling.take() else panic("no ruling was sent")
        expect sent == Ruling { ..sent, supervisor, listing: made.listing, category: made.category }
      } else {
        expect @lead_of(made.listing, made.category) >= @rules.margin
      }

      @open.swap_remove(made.listing)
    }
    :unsettled(left) => {
      @check_votes(left.id, left.votes)
      expect @is_stopped and left.seller == @open[left.id].seller
      expect left.text == @open[left.id].text
      expect @open.all((_, listing) => listing.arrival >= @open[left.id].arrival)
      @open.swap_remove(left.id)
    }
    :resumed(_) | :skipped(_) | :refused(_) => panic("only the worker reports this")
  }
}

fn Model.is_stuck(self, id: Str) -> Bool {
  @counted(id) >= @rules.max_votes
    or @now - @open[id].since >= @rules.escalate_after
    or @open[id].first_reason is not none
}

// Nothing that should have happened by now is still waiting to.
fn Model.check_nothing_is_due(self) {
  expect @ruling is none and @leaver is none
  expect @unannounced_listing is none and @unannounced_record is none
  expect @unannounced_edit is none and @outdated_offers.is_empty()
  for reviewer, held in @held {
    expect not @banned.has(reviewer)
    expect @now - held.since < @rules.timeout
    expect @open.has(held.subject) or held.subject.starts_with("Q")
  }

  expect @next_offer() is none
  for id, listing in @open {
    expect @lead(id) < @rules.margin
    expect listing.is_escalated or not @is_stuck(id)
  }
}

fn Model.next_deadline(self) -> Duration? {
  timeouts = @held.map((_, held) => held.since + @rules.timeout)
  unescalated = @open.filter((_, listing) => not listing.is_escalated)
  (timeouts + unescalated.map((_, listing) => listing.since + @rules.escalate_after)).min()
}

fn pick(edit rng: Rng, names: [Text]) -> Text { copy names[rng.below(names.size)] }

// One listing in ten has the id of an earlier one, which may be open or settled.
fn Model.random_listing(self, edit rng: Rng) -> Listing {
  fresh = "L{@accepted.size}"
  id = if rng.chance(0.1) { pick(edit rng, @accepted.last_items(6) + [fresh]) } else { fresh }
  Listing { id, seller: pick(edit rng, sellers), text: id }
}

// Ann nearly always says books, and each later reviewer guesses more.
fn random_category(edit rng: Rng, who: Int) -> Text {
  if rng.chance(0.05) { return pick(edit rng, ["Books", ""]) }
  if rng.below(6) <= who and rng.chance(0.9) { pick(edit rng, categories) } else { "books" }
}

// A listing has three texts to choose from, so an edit often repeats one or goes back to one.
fn random_text(edit rng: Rng, listing: Str) -> Text {
  listing + pick(edit rng, ["", " in oak", " in elm"])
}

fn Model.random_edit(self, edit rng: Rng, listing: Str) -> TextEdit {
  seller = if @open.has(listing) and rng.chance(0.8) {
    copy @open[listing].seller
  } else {
    pick(edit rng, sellers)
  }

  TextEdit { seller, listing, text: random_text(edit rng, listing) }
}

// Most messages are sound, but any name can turn up in any role.
fn Model.random_message(self, edit rng: Rng) -> Message {
  who = rng.below(reviewers.size)
  reviewer = if rng.chance(0.95) { copy reviewers[who] } else { pick(edit rng, supervisors) }
  supervisor = pick(edit rng, if rng.chance(0.8) { supervisors } else { reviewers })
  category = random_category(edit rng, who)
  listing = pick(edit rng, @open.keys() + ["L0"])
  offer = @held.get(reviewer)?.offer else 1
  match rng.below(200) {
    0 => :disqualify(Disqualification { supervisor, reviewer })
    1..=8 => :rule(Ruling { supervisor, listing, category })
    9..=14 => :leave(Presence { reviewer })
    15..=22 => :vote(Ballot { reviewer, offer: offer - 1, category })
    23..=60 => :ready(Presence { reviewer })
    61..=70 => :edit_text(@random_edit(edit rng, listing))
    71..=76 => :rule(Ruling { supervisor, listing, category, text: random_text(edit rng, listing) })
    else => :vote(Ballot { reviewer, offer, category })
  }
}

fn refusal_of(input: fn() fails Refusal) -> Refusal? {
  input() catch refusal { return refusal }
  none
}

type Small = Int where 1 <= it <= 5

const all_questions: List<Question> = reviewers.map(seller => Question {
  text: "Q of {seller}",
  category: "books",
  seller,
}) + List.filled_by(12, i => Question { text: "Q{i}", category: "books" })

type QuestionCount = Int where 1 <= it <= 18

fn rules_with(margin: Small, max_votes: Small, max_backlog: Small, questions: [Question]) -> Rules {
  Rules {
    categories: Set.of(categories),
    supervisors: Set.of(supervisors),
    margin,
    max_votes,
    max_backlog,
    timeout: 3m,
    escalate_after: 10m,
    questions,
    question_interval: 1,
  }
}

fn Model.play(edit self, edit office: Desk, edit rng: Rng, steps: Int) {
  for _ in 0..steps {
    if rng.chance(0.1) {
      @now += 1m
      office.advance(@now, @now)
    } else if rng.chance(0.2) and office.next_intake() is not none {
      listing = @random_listing(edit rng)
      expect refusal_of(() => office.accept(listing, @now)) == @list(listing)
    } else {
      message = @random_message(edit rng)
      expect refusal_of(() => office.handle(message, @now)) == @tell(message)
    }

    for event in office.take_events() { @check(event) }
    @check_nothing_is_due()
    expect office.next_deadline() == @next_deadline()
    expect (office.next_intake() is none) == (@open.size == @rules.max_backlog)
  }
}

fn Model.check_stop(edit self, edit office: Desk) {
  @is_stopped = true
  office.stop()
  for event in office.take_events() { @check(event) }
  expect @open.is_empty() and @held.is_empty()
}

test "a day at the desk follows every rule" (
  seed: Int,
  margin: Small,
  max_votes: Small,
  max_backlog: Small,
  question_count: QuestionCount,
) {
  set_time_limit(120s)
  rules = rules_with(margin, max_votes, max_backlog, all_questions[..question_count])
  var office = Desk.new(rules, seed), model = Model { rules }, rng = random.new(seed)
  model.play(edit office, edit rng, 500)
  model.check_stop(edit office)
}

// Everyone is away, the clock starts again, and the start's events come oldest first.
fn Model.check_restart(edit self, rules: Rules, events: [Event]) {
  (@rules, @now, @held, @waiting) = (rules, 0s, Map(), [])
  for _, edit listing in @open { (listing.since, listing.is_escalated) = (0s, false) }
  var last_arrival = 0
  for event in events {
    id = match event {
      :settled(made) => made.listing
      :escalated(stuck) => stuck.listing
      else => panic("a start only settles and escalates")
    }

    expect @open[id].arrival > last_arrival
    last_arrival = @open[id].arrival
    @check(event)
  }

  @check_nothing_is_due()
}

test "a day of restarts, each with new options and questions, follows every rule" (seed: Int) {
  set_time_limit(120s)
  var model = Model { rules: rules_with(1, 1, 1, []) }
  var saved = SavedWork.new()
  var rng = random.new(seed)
  for _ in 0..12 {
    rules = rules_with(
      margin: rng.between(1, 5),
      max_votes: rng.between(1, 5),
      max_backlog: rng.between(max(model.open.size, 1), 5),
      questions: rng.sample(all_questions[4..10], rng.between(1, 6)),
    )

    expect saved.open.size == model.open.size
    expect saved.settled() == model.accepted.size - model.open.size
    var office = Desk.resume(rules, seed, saved)
    model.check_restart(rules, office.take_events())
    model.play(edit office, edit rng, rng.below(80))

    // A stop leaves the same listings open as a kill does.
    if rng.chance(0.5) {
      var stopped = copy model
      stopped.check_stop(edit office)
    }

    for made in office.take_changes() { saved.apply(json.decode_saved<Change>(json.encode(made))) }
  }
}
