// All of the worker's state, and what each input does to it. Nothing here waits or uses a port:
// callers pass the time since the run began, and then collect the changes to save and the events
// to print.
//
// This file takes the inputs. desk_offers.stet then finds the offers that they lead to.
part desk_offers, desk_resume, desk_terms

// Without --state, a crash would lose every open listing.
must only panic explicitly

import json
import sorted { SortedMap }
import ./change { Change, Changes }
import ./decision { Decision }
import ./intake
import ./ledger { Ledger, closings }
import ./protocol {
  Ballot, Event, Impasse, Message, Offered, Refusal, Ruling, TextEdit, Withdrawal,
}
import ./quiz { Interval, Quiz }
import ./review { Fingerprint, Listing, Review }
import ./roster { Roster, Subject }
import ./saved_work { Leftover, SavedWork }
import ./setup { Question }
import ./tally { Margin, Vote }
import ./trust { Trust }
import ./wanting { Wanting }

pub type Count = Int where it >= 1

pub data Rules {
  categories: Set<Text>,
  supervisors: Set<Text>,
  margin: Margin,
  max_votes: Count,
  max_backlog: Count,
  timeout: Duration,
  escalate_after: Duration,
  questions: List<Question>,
  question_interval: Interval,
}

spec fn Rules.allow(self, made: Decision) -> Bool {
  made.margin == @margin and if made.supervisor is some(name) { @supervisors.has(name) }
}

// `arrival` numbers the listings in the order that they were accepted.
type Case { review: Review, arrival: Size }

type Due { listing: Text, deadline: Duration }

pub type Desk {
  rules: Rules,
  records: Trust = Trust.new(),
  roster: Roster,
  quiz: Quiz,
  earlier: Map<Text, Fingerprint> = Map(),  // by id, the listings that earlier runs accepted
  accepted: Set<Text> = Set(),              // the ids that have been open in this run
  last_accepted_at: Duration = 0s,
  open: Map<Text, Case> = Map(),
  // These two belong to the search for offers, and desk_offers.stet explains them.
  wanting: Wanting = Wanting.new(),
  idle_up_to: Int = 0,
  // By arrival, and so by deadline too, the open listings that haven't gone to a supervisor.
  unescalated: SortedMap<Int, Due> = SortedMap.new(),
  changes: Changes = Changes.new(are_kept: false),
  events: List<Event> = [],
  collected: ProofOnly<List<Event>> = proof_only([]),  // all that `take_events` has returned
  ledger: ProofOnly<Ledger> = proof_only(Ledger { entries: SpecMap() }),
}
  claim @open.size <= @rules.max_backlog
  claim every id, case in @open { case.review.listing.id == id }
  claim every id: Text { @accepted.has(id) == @ledger.entries.has(id) }

  // The two indexes only name open listings.
  claim @unescalated.is_valid()
  claim every entry in @wanting.ids.entries() { @open.get(entry.value)?.arrival == entry.key }
  claim every entry in @unescalated.entries() {
    @open.get(entry.value.listing)?.arrival == entry.key
  }

  // An open listing is as it was accepted or last edited, holds exactly the votes that were taken
  // for that text, and knows who voted before.
  claim every id, case in @open {
    @ledger.entries.get(id) is some(entry) and entry.matches(case.review)
  }

  // A listing that's reported as accepted was, and one that's closed shows exactly its own votes.
  claim every event in @events {
    match event {
      :accepted(accepted) => @accepted.has(accepted.listing)
      :settled(made) => @was_closed_with(made.listing, made.seller, made.votes)
      :unsettled(left) => @was_closed_with(left.id, left.seller, left.votes)
        and @ledger.entries.get(left.id)?.listing.text == left.text
      else => true
    }
  }

  // Over the whole run, an accepted listing is either still open or has been closed exactly once.
  claim every id: Text {
    closings(@collected, id) + closings(@events, id)
      == if @accepted.has(id) and not @open.has(id) { 1 } else { 0 }
  }

  // A listing's holders are exactly the reviewers whose offers are for it.
  claim every id, case in @open {
    every holder in case.review.holders { @listing_held_by(holder) == id }
  }
  claim every reviewer: Text {
    if @listing_held_by(reviewer) is some(id) {
      @open.get(id) is some(case) and case.review.holders.has(reviewer)
    }
  }

  // Whoever holds an offer was sent it.
  claim every reviewer: Text {
    @roster.offer_of(reviewer) is none or any event in @collected + @events {
      event is :offer(offered) and offered.reviewer == reviewer and @is_held(offered)
    }
  }

  // Each decision met this run's margin, or came from one of its supervisors.
  claim every event in @events {
    if event is :settled(made) { @rules.allow(made) }
  }

  claim every method {
    identical(@rules, old @rules) and identical(@earlier, old @earlier) and every reviewer: Text {
      if (old @records).is_disqualified(reviewer) { @records.is_disqualified(reviewer) }
    }
  }

pub fn Desk.new(rules: Rules, seed: Int) -> Desk {
  claim identical(result.rules, rules) and result.accepted.is_empty()
  claim every reviewer: Text { not result.records.is_disqualified(reviewer) }

  Desk {
    rules,
    roster: Roster.new(rules.timeout),
    quiz: Quiz.new(rules.questions, rules.question_interval, seed),
  }
}

pub fn Desk.backlog(self) -> Size { @open.size }

pub fn Desk.take_events(edit self) -> List<Event> {
  claim result == old @events and @collected == old @collected + result
  claim @took_nothing(old self)

  @collected = proof_only(@collected + @events)
  replace(edit @events, [])
}

pub fn Desk.needs_saving(self) -> Bool { not @changes.is_empty() }

// These have to be saved before any event is printed. Only a desk from `resume` has any.
pub fn Desk.take_changes(edit self) -> List<Change> { @changes.take_all() }

// When the next listing may be accepted, or none while the backlog is full.
pub fn Desk.next_intake(self) -> Duration? {
  claim (result is not none) == @has_room()

  @last_accepted_at + try intake.pause(@backlog(), @rules.max_backlog)
}

pub fn Desk.needs_no_pause(self) -> Bool {
  claim if result { @has_room() }

  intake.pause(@backlog(), @rules.max_backlog) == 0s
}

pub fn Desk.accept(edit self, listing: Listing, now: Duration) {
  proved require @has_room()
  claim @is_fair_since(old self, none) and identical(@records, old @records)
  claim @sent_only_held_offers(old self)
  claim fails == ((old @accepted).has(listing.id) or @earlier.has(listing.id))
  claim if fails {
    identical(self, old self)
  } else {
    identical(@ledger, (old @ledger).with_listing(listing))
  }

  if @accepted.has(listing.id) or @earlier.has(listing.id) { fail Refusal.repeated_listing }

  @changes.note(() => :accepted(listing))
  @last_accepted_at = now
  @open_case(Review.new(listing), overdue_at: now + @rules.escalate_after)
  @events.push(:accepted(protocol.Accepted { listing: listing.id, backlog: @backlog() }))
  @recount(listing.id)
  @make_offers(now)
}

pub fn Desk.handle(edit self, message: Message, now: Duration) {
  claim @is_fair_since(old self, if message is :rule(ruling) { ruling } else { none })
  claim succeeds == (old self).should_take(message)
  claim if succeeds and message is :rule(ruling) { not @open.has(ruling.listing) }
  claim if succeeds and message is :disqualify(order) { @records.is_disqualified(order.reviewer) }
  claim if message is :disqualify(order) { @kept_weights_for(order.supervisor, old self) }
  claim @sent_only_held_offers(old self)
  claim if fails { identical(self, old self) }
  claim if succeeds and message is :vote(ballot) {
    identical(@ledger, (old self).ledger_after(ballot))
      and (old self).is_first_vote(ballot.reviewer)
  } else if succeeds and message is :edit_text(text_edit) {
    identical(@ledger, (old @ledger).with_edit(text_edit))
  } else {
    identical(@ledger, old @ledger)
  }

  // A ruling that names a text never settles a different one.
  claim if message is :rule(ruling) and ruling.text is some(seen) {
    every id, case in old @open { case.review.listing.text == seen or @open.has(id) }
  }

  claim every reviewer: Text {
    if @has_disqualified(reviewer, old self) { (old self).could_disqualify(message, reviewer) }
  }

  match message {
    :ready(presence) => @welcome(presence.reviewer)
    :leave(presence) => @take_back(presence.reviewer, :left)
    :vote(ballot) => @vote(ballot)
    :rule(ruling) => @rule(ruling)
    :disqualify(order) => @disqualify(order.supervisor, order.reviewer)
    :edit_text(text_edit) => @edit_text(text_edit)
  }

  @make_offers(now)
}

// When `advance` will next have something to do.
pub fn Desk.next_deadline(self) -> Duration? {
  deadlines = [@roster.oldest_offer()?.deadline, @unescalated.first()?.value.deadline]
  deadlines.filter_map(deadline => deadline).min()
}

// Acts on the deadlines up to `cutoff`, the time by which the caller has passed on every message.
// A reviewer who runs out of time is away until they say that they're ready again. Otherwise
// someone who had walked off would hold up one listing after another.
pub fn Desk.advance(edit self, cutoff: Duration, now: Duration) {
  claim @is_fair_since(old self, none) and @took_nothing(old self)
  claim @sent_only_held_offers(old self)

  while @roster.oldest_offer() is some(offer) and offer.deadline <= cutoff {
    @take_back(offer.reviewer, :timed_out)
  }

  // This rescues a listing that has run out of people who may vote on it.
  while @unescalated.first() is some(entry) and entry.value.deadline <= cutoff {
    invariant @follows(old self)

    @escalate(entry.value.listing, :overdue)
  }

  @make_offers(now)
}

// Ends the run, so that no offer or open listing goes unmentioned.
pub fn Desk.stop(edit self) {
  claim @open.is_empty() and @roster.is_idle()
  claim @took_nothing(old self) and @only_wound_down(old self)

  while @roster.oldest_offer() is some(offer) { _ = @withdraw(offer.reviewer, :stopped) }

  ids = @open.keys().sorted_by(id => @open[id].arrival)
  for done, id in ids {
    invariant every left, _ in @open { ids[done..].has(left) }

    @report_unsettled(id)
  }
}

// A listing that has already gone to a supervisor has no `overdue_at`.
fn Desk.open_case(edit self, take opened: Review, overdue_at: Duration?) {
  proved require @has_room() and not @accepted.has(opened.listing.id) and opened.holders.is_empty()

  id = copy opened.listing.id
  @accepted.add(id)
  @ledger = proof_only(@ledger.with_entry(opened))
  arrival = @accepted.size
  @open[id] = Case { review: opened, arrival }
  if overdue_at is some(deadline) { _ = @unescalated.put(arrival, Due { listing: id, deadline }) }
}

// A listing only leaves the desk along with the event that says what became of it.
fn Desk.close_case(edit self, id: Str, take report: Event) {
  proved require @may_close(id, report)

  case = @open.swap_remove(id) else panic("only an open listing is closed")
  @wanting.remove(case.arrival)
  _ = @unescalated.remove(case.arrival)
  @events.push(report)
}

fn Desk.report_unsettled(edit self, id: Str) {
  proved require @roster.is_idle()
  claim @roster.is_idle() and @took_nothing(old self) and @only_wound_down(old self)
  claim every left, _ in @open { left != id and (old @open).has(left) }

  case = @open.get(id) else panic("only an open listing is left unsettled")
  Listing { seller, text, .. } = case.review.listing
  left = protocol.Unsettled { id, seller, text, votes: case.review.votes(@records) }
  @close_case(id, :unsettled(left))
}

fn Desk.welcome(edit self, reviewer: Str) {
  // A supervisor who voted on a listing and then ruled on it would have had two says.
  if @rules.supervisors.has(reviewer) { fail Refusal.is_supervisor }
  if @records.is_disqualified(reviewer) { fail Refusal.disqualified }

  @roster.join(reviewer)
}

fn Desk.vote(edit self, ballot: Ballot) {
  claim @is_fair_since(old self, none) and @sent_no_offers(old self)
  claim succeeds == (old self).should_take(:vote(ballot))
  claim if fails {
    identical(self, old self)
  } else {
    identical(@ledger, (old self).ledger_after(ballot))
  }

  claim every reviewer: Text {
    if @has_disqualified(reviewer, old self) {
      reviewer == ballot.reviewer and (old self).is_wrong_answer(ballot)
    }
  }

  offer = @roster.held_by(ballot.reviewer) else fail Refusal.not_held
  if offer.number != ballot.offer { fail Refusal.not_held }
  if not @rules.categories.has(ballot.category) { fail Refusal.unknown_category }

  _ = @roster.remove(ballot.reviewer)
  @roster.join(ballot.reviewer)
  match offer.subject {
    :question(text, answer) => @grade(ballot.reviewer, text, ballot.category == answer)
    :listing(id) => {
      prove @open.has(id)
      @open[id].review.vote(ballot.reviewer, ballot.category)
      @ledger = proof_only(@ledger.with_vote(id, ballot))
      @quiz.note_vote(ballot.reviewer)
      Ballot { reviewer, category, .. } = ballot
      @changes.note(() => :voted(change.Voted { listing: id, reviewer, category }))
      @recount(id)
    }
  }
}

fn Desk.grade(edit self, reviewer: Str, question: Str, is_right: Bool) {
  claim @is_fair_since(old self, none) and @sent_no_offers(old self)
  claim identical(@ledger, old @ledger)
  claim every anyone: Text {
    if @has_disqualified(anyone, old self) { anyone == reviewer and not is_right }
  }

  weight_before = @records.weight(reviewer)
  @records.grade(reviewer, question, is_right)
  @changes.note(() => :answered(change.Answered { reviewer, question, is_right }))
  @quiz.note_answer(reviewer)
  note_place(edit @changes, @quiz, reviewer)
  @announce_record(reviewer)
  if @records.is_disqualified(reviewer) { @take_back(reviewer, :disqualified) }
  if @records.weight(reviewer) != weight_before { @recount_votes_of(reviewer) }
}

fn note_place(edit changes: Changes, questions: Quiz, reviewer: Str) {
  if questions.place_of(reviewer) is some(place) { changes.note(() => :placed(place)) }
}

fn Desk.rule(edit self, ruling: Ruling) {
  claim @is_fair_since(old self, ruling) and @took_nothing(old self) and @sent_no_offers(old self)
  claim succeeds == (old self).should_take(:rule(ruling))
  claim if fails { identical(self, old self) } else { not @open.has(ruling.listing) }
  claim @kept_open_except(ruling.listing, old self)

  Ruling { supervisor, listing, category, text } = ruling
  if not @rules.supervisors.has(supervisor) { fail Refusal.not_supervisor }
  case = @open.get(listing) else fail Refusal.not_open
  if supervisor == case.review.listing.seller { fail Refusal.own_listing }
  if not @rules.categories.has(category) { fail Refusal.unknown_category }
  if text is some(seen) and seen != case.review.listing.text { fail Refusal.different_text }

  @settle(decision.by_ruling(case.review, @records, @rules.margin, supervisor, category))
}

// The listing keeps its arrival, its deadline and any escalation.
fn Desk.edit_text(edit self, text_edit: TextEdit) {
  claim @is_fair_since(old self, none) and @sent_no_offers(old self)
  claim identical(@records, old @records)
  claim succeeds == (old self).should_take(:edit_text(text_edit))
  claim if fails {
    identical(self, old self)
  } else {
    identical(@ledger, (old @ledger).with_edit(text_edit))
  }

  TextEdit { seller, listing: id, text } = text_edit
  case = @open.get(id) else fail Refusal.not_open
  if seller != case.review.listing.seller { fail Refusal.not_seller }

  @events.push(:edited(protocol.Edited { listing: id, text }))
  if text == case.review.listing.text { return }

  @free_holders(id, :edited)
  @open[id].review.edit_text(text)
  @ledger = proof_only(@ledger.with_edit(text_edit))
  @changes.note(() => :edited(change.Edited { listing: id, text }))
  @recount(id)
}

fn Desk.disqualify(edit self, supervisor: Str, reviewer: Str) {
  claim @is_fair_since(old self, none) and @sent_no_offers(old self)
  claim identical(@ledger, old @ledger)
  claim succeeds == (old self).may_disqualify(supervisor, reviewer)
  claim if fails { identical(self, old self) } else { @records.is_disqualified(reviewer) }
  claim @records.is_same_except(reviewer, old @records)

  if not @rules.supervisors.has(supervisor) { fail Refusal.not_supervisor }
  if @rules.supervisors.has(reviewer) { fail Refusal.is_supervisor }
  if @counts_vote_for(supervisor, reviewer) { fail Refusal.own_voter }

  @records.disqualify(reviewer)
  @changes.note(() => :disqualified(change.Disqualified { reviewer }))
  @announce_record(reviewer)
  @take_back(reviewer, :disqualified)
  @recount_votes_of(reviewer)
}

// Whether the reviewer has a vote that counts on any of this seller's open listings.
fn Desk.counts_vote_for(self, seller: Str, reviewer: Str) -> Bool {
  not @records.is_disqualified(reviewer) and @open.any((_, case) => {
    case.review.listing.seller == seller and case.review.has_vote_from(reviewer)
  })
}

fn Desk.announce_record(edit self, reviewer: Str) {
  record = @records.record(reviewer)
  @events.push(:record(protocol.Standing {
    reviewer,
    right: record.right(),
    wrong: record.wrong(),
    weight: record.weight(),
    disqualified: record.is_disqualified,
  }))
}

// A change of weight can settle a listing, or leave it needing more opinions.
fn Desk.recount_votes_of(edit self, reviewer: Str) {
  claim @follows(old self)

  voted_on: List<(Int, Text)> = @open.filter_map((id, case) => {
    if case.review.has_vote_from(reviewer) { (case.arrival, copy id) } else { none }
  })

  // No id comes twice, so settling one listing leaves the later ones open.
  prove voted_on.all_distinct(pair => pair.1)
  in_order = voted_on.sorted()
  prove every j in 0..in_order.size {
    every i in 0..j { in_order[i].1 != in_order[j].1 }
  }

  for done, (_, id) in in_order {
    invariant every i in done..in_order.size { @open.has(in_order[i].1) }

    @recount(id)
  }
}

// This has to follow any change to an open listing's votes, holders or weights.
fn Desk.recount(edit self, id: Str) {
  proved require @open.has(id)
  claim @follows(old self) and @kept_open_except(id, old self)

  case = @open[id]
  if decision.by_agreement(case.review, @records, @rules.margin) is some(made) {
    return @settle(made)
  }

  // Reading `case` after the desk has changed would copy it, with all of its past voters.
  has_max_votes = case.review.counted_votes(@records) >= @rules.max_votes
  @consider_offering(id, case.arrival)
  if has_max_votes { @escalate(id, :no_agreement) }
}

// A listing goes to a supervisor once at most. It stays open, so votes may still settle it.
fn Desk.escalate(edit self, id: Str, reason: Impasse) {
  proved require @open.has(id)
  claim @follows(old self)

  if @unescalated.remove(@open[id].arrival) is none { return }

  @changes.note(() => :escalated(change.Escalation { listing: id, reason }))
  @announce_escalation(id, reason)
}

fn Desk.announce_escalation(edit self, id: Str, reason: Impasse) {
  proved require @open.has(id)
  claim @follows(old self)

  case = @open[id]
  Listing { seller, text, .. } = case.review.listing
  votes = case.review.votes(@records)
  @events.push(:escalated(protocol.Escalated { listing: id, seller, text, reason, votes }))
}

fn Desk.settle(edit self, take made: Decision) {
  proved require @rules.allow(made)
  proved require @open.get(made.listing) is some(case)
    and made.is_about(case.review, @records, @rules.margin)
  claim if made.supervisor is none { @follows(old self) }
  claim @kept_open_except(old made.listing, old self)

  id = copy made.listing
  @free_holders(id, :settled)
  report = Event.settled(made)
  @changes.note(() => :settled(change.Settlement { listing: id, event: json.encode_raw(report) }))
  @close_case(id, report)
}

// Puts the holders of a listing that's being settled or edited back in line, oldest offer first.
fn Desk.free_holders(edit self, id: Str, reason: Withdrawal) {
  proved require @open.has(id)
  claim @follows(old self)
  claim @open.get(id) is some(case) and case.review.holders.is_empty()
  claim @kept_open_except(id, old self)

  holders = copy @open[id].review.holders
  for done, holder in holders {
    invariant @open.has(id) and every name: Text {
      if @listing_held_by(name) == id { holders[done..].has(name) }
    }

    _ = @withdraw(holder, reason)
    @roster.join(holder)
  }
}

// Withdraws the reviewer's offer, and lets someone else have its listing.
fn Desk.take_back(edit self, reviewer: Str, reason: Withdrawal) {
  claim @follows(old self)

  if @withdraw(reviewer, reason) is some(:listing(id)) { @recount(id) }
}

// Marks the reviewer as away, and cancels any offer that they held.
fn Desk.withdraw(edit self, reviewer: Str, reason: Withdrawal) -> Subject? {
  claim @follows(old self) and @only_wound_down(old self)
  claim every id: Text { @open.has(id) == (old @open).has(id) }
  claim every anyone: Text {
    @roster.offer_of(anyone)
      == if anyone == reviewer { none } else { (old @roster).offer_of(anyone) }
  }

  offer = try @roster.remove(reviewer)
  if offer.subject is :listing(id) { @open[id].review.take_back(reviewer) }
  @events.push(:taken_back(protocol.TakenBack { offer: offer.number, reviewer, reason }))
  offer.subject
}
