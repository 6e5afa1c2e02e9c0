// Plays long random days at a desk, and checks everything that comes out against a plain model of
// NOTES.md and README.md. The model calls none of the desk's code.
import random { Rng }
import ./desk { Desk, Rules }
import ./protocol { Ballot, Disqualification, Event, Message, Offered, Presence, Ruling }
import ./review { Listing }
import ./setup { Question }
import ./tally { Vote }

const reviewers: List<Text> = ["ann", "bob", "cy", "di", "ed", "flo"]
const categories: List<Text> = ["books", "toys", "tools"]

// A listing's text is its id, which begins with L. Every question's answer is books.
type Open {
  seller: Text,
  since: Duration,
  votes: List<(Text, Text)> = [],
  is_escalated: Bool = false,
}

type Held { offer: Int, text: Text, since: Duration }

type Model {
  rules: Rules,
  now: Duration = 0s,
  open: Map<Text, Open> = Map(),
  held: Map<Text, Held> = Map(),
  present: Set<Text> = Set(),
  answers: Map<Text, List<Int>> = Map(),  // 1 for each right answer, and -1 for each wrong one
  banned: Set<Text> = Set(),
  ruling: Ruling? = none,
}

fn Model.score(self, reviewer: Str) -> Int { (@answers.get(reviewer) else []).last_items(10).sum() }

fn Model.weight(self, reviewer: Str) -> Int {
  if @banned.has(reviewer) { return 0 }
  1 + [3, 7].count(bar => @score(reviewer) >= bar)
}

fn Model.total(self, id: Str, category: Str) -> Int {
  @open[id].votes.sum(((reviewer, choice)) => if choice == category {
    @weight(reviewer)
  } else {
    0
  })
}

fn Model.lead_of(self, id: Str, category: Str) -> Int {
  others = categories.filter(other => other != category).map(other => @total(id, other))
  @total(id, category) - max(others[0], others[1])
}

fn Model.lead(self, id: Str) -> Int { categories.map(each => @lead_of(id, each)).sorted()[2] }

fn Model.counted(self, id: Str) -> Int { @open[id].votes.count(vote => not @banned.has(vote.0)) }

fn Model.is_worth_asking(self, id: Str, reviewer: Str) -> Bool {
  holders = @held.filter((_, held) => held.text == id).keys()
  reviewer != @open[id].seller
    and not @open[id].votes.any(vote => vote.0 == reviewer)
    and @lead(id) + holders.sum(holder => @weight(holder)) < @rules.margin
    and @counted(id) + holders.size < @rules.max_votes
}

fn Model.check_votes(self, id: Str, votes: [Vote]) {
  expect votes.map(vote => (copy vote.reviewer, copy vote.category)) == @open[id].votes
  expect votes.all(vote => vote.weight == @weight(vote.reviewer))
}

// Returns whether the desk should take the message.
fn Model.tell(edit self, message: Message) -> Bool {
  match message {
    :ready(presence) => {
      if @banned.has(presence.reviewer) { return false }
      @present.add(presence.reviewer)
    }
    :leave(presence) => @present.swap_remove(presence.reviewer)
    :vote(ballot) => return @tell_vote(ballot)
    :rule(ruling) => {
      if ruling.supervisor != "sue" or not @open.has(ruling.listing) { return false }
      @ruling = ruling
    }
    :disqualify(order) => {
      if order.supervisor != "sue" { return false }
      @banned.add(order.reviewer)
    }
  }

  true
}

fn Model.tell_vote(edit self, ballot: Ballot) -> Bool {
  Ballot { reviewer, offer, category } = ballot
  if @held.get(reviewer)?.offer != offer { return false }

  held = @held.swap_remove(reviewer) else panic("it's held")
  if held.text.starts_with("L") {
    @open[held.text].votes.push((reviewer, category))
  } else {
    @answers.get_or_insert(reviewer, []).push(if category == "books" { 1 } else { -1 })
    if @score(reviewer) <= -3 { @banned.add(reviewer) }
  }

  true
}

fn Model.check_offer(edit self, offered: Offered) {
  Offered { offer, reviewer, text } = offered
  expect @present.has(reviewer) and not @banned.has(reviewer) and not @held.has(reviewer)
  if text.starts_with("L") {
    expect @is_worth_asking(text, reviewer)
  } else {
    expect text != "Q of {reviewer}" and @open.any((id, _) => @is_worth_asking(id, reviewer))
  }

  @held[reviewer] = Held { offer, text, since: @now }
}

fn Model.check(edit self, event: Event) {
  match event {
    :accepted(accepted) => { expect accepted.backlog == @open.size <= @rules.max_backlog }
    :offer(offered) => @check_offer(offered)
    :taken_back(taken) => {
      held = @held.swap_remove(taken.reviewer) else panic("nothing was held")
      expect held.offer == taken.offer
      if taken.reason is :timed_out {
        expect @now - held.since >= @rules.timeout
        @present.swap_remove(taken.reviewer)
      }
    }
    :record(standing) => { expect standing.weight == @weight(standing.reviewer) }
    :escalated(stuck) => {
      @check_votes(stuck.listing, stuck.votes)
      expect not @open[stuck.listing].is_escalated and @is_stuck(stuck.listing)
      @open[stuck.listing].is_escalated = true
    }
    :settled(made) => {
      @check_votes(made.listing, made.votes)
      if made.supervisor is some(supervisor) {
        expect @ruling.take()
          == Ruling { supervisor, listing: made.listing, category: made.category }
      } else {
        expect @lead_of(made.listing, made.category) >= @rules.margin
      }

      @open.swap_remove(made.listing)
    }
    :unsettled(left) => {
      @check_votes(left.id, left.votes)
      @open.swap_remove(left.id)
    }
    :refused(_) => panic("only the worker reports a refusal")
  }
}

fn Model.is_stuck(self, id: Str) -> Bool {
  @counted(id) >= @rules.max_votes or @now - @open[id].since >= @rules.escalate_after
}

// Nothing that should have happened by now is still waiting to.
fn Model.check_nothing_is_due(self) {
  expect @ruling is none
  for reviewer, held in @held {
    expect @present.has(reviewer) and not @banned.has(reviewer)
    expect @now - held.since < @rules.timeout
    expect @open.has(held.text) or held.text.starts_with("Q")
  }

  idle = @present.filter(name => not @held.has(name) and not @banned.has(name))
  for id, listing in @open {
    expect @lead(id) < @rules.margin
    expect listing.is_escalated or not @is_stuck(id)
    expect not idle.any(reviewer => @is_worth_asking(id, reviewer))
  }
}

fn pick(edit rng: Rng, names: [Text]) -> Text { copy names[rng.below(names.size)] }

// Most messages are sound. Ann nearly always says books, and each later reviewer guesses more.
fn Model.random_message(self, edit rng: Rng) -> Message {
  who = rng.below(reviewers.size)
  reviewer = reviewers[who]
  supervisor = if rng.chance(0.8) { "sue" } else { reviewer }
  category = if rng.below(6) <= who and rng.chance(0.9) {
    pick(edit rng, categories)
  } else {
    "books"
  }

  offer = @held.get(reviewer)?.offer else 1
  match rng.below(200) {
    0 => :disqualify(Disqualification { supervisor, reviewer })
    1..=8 => :rule(Ruling { supervisor, listing: pick(edit rng, @open.keys() + ["L0"]), category })
    9..=14 => :leave(Presence { reviewer })
    15..=22 => :vote(Ballot { reviewer, offer: offer - 1, category })
    23..=60 => :ready(Presence { reviewer })
    else => :vote(Ballot { reviewer, offer, category })
  }
}

type Small = Int where 1 <= it <= 5

test "a day at the desk follows every rule" (
  seed: Int,
  margin: Small,
  max_votes: Small,
  max_backlog: Small,
) {
  rules = Rules {
    categories: Set.of(categories),
    supervisors: Set.of(["sue"]),
    margin,
    max_votes,
    max_backlog,
    timeout: 3m,
    escalate_after: 10m,
    questions: List.filled_by(12, i => Question { text: "Q{i}", category: "books" })
      + reviewers.map(seller => Question { text: "Q of {seller}", category: "books", seller }),
    question_interval: 1,
  }

  var office = Desk.new(rules, seed), model = Model { rules }, rng = random.new(seed)
  for step in 0..500 {
    if rng.chance(0.1) {
      model.now += 1m
      office.advance(model.now)
    } else if rng.chance(0.2) and office.next_intake() is not none {
      (id, seller) = ("L{step}", pick(edit rng, reviewers + ["sam"]))
      model.open[id] = Open { seller, since: model.now }
      office.accept(Listing { id, seller, text: id }, model.now)
    } else {
      message = model.random_message(edit rng)
      was_taken = {
        office.handle(message, model.now)
        true
      } catch _ {
        false
      }

      expect was_taken == model.tell(message)
    }

    for event in office.take_events() { model.check(event) }
    model.check_nothing_is_due()
  }

  office.stop()
  for event in office.take_events() { model.check(event) }
  expect model.open.is_empty() and model.held.is_empty()
}
