// What earlier runs left, rebuilt from their changes. It doesn't depend on any setup or option.
import ./change { Change }
import ./progress { Progress }
import ./protocol { Impasse }
import ./review { Fingerprint, Review }
import ./trust { Trust }

// A listing that was left open. `arrival` numbers the listings in the order that they were
// accepted.
pub data Leftover { review: Review, arrival: Size, escalation: Impasse? = none }

// A change that no run could have made after those before it.
pub data Impossible {}

pub type SavedWork {
  pub readonly listings: Map<Text, Fingerprint> = Map(),  // all, as first accepted, by id
  pub readonly open: Map<Text, Leftover> = Map(),
  pub readonly records: Trust = Trust.new(),
  pub readonly progress: Progress = Progress.new(),
  pub readonly last_offer: Int = 0,
}
  claim every id, left in @open {
    left.review.listing.id == id and left.review.holders.is_empty() and @listings.has(id)
  }

pub fn SavedWork.new() -> SavedWork { SavedWork {} }

pub fn SavedWork.settled(self) -> Int { @listings.size - @open.size }

pub fn SavedWork.apply(edit self, change: Change) {
  match change {
    :accepted(listing) => {
      if @listings.has(listing.id) { fail Impossible {} }
      @listings[listing.id] = listing.fingerprint()
      @open[listing.id] = Leftover { review: Review.new(listing), arrival: @listings.size }
    }
    :offered(offered) => {
      if offered.offer <= @last_offer { fail Impossible {} }
      @last_offer = offered.offer
    }
    :voted(vote) => {
      edit left = @open.get(vote.listing) else fail Impossible {}
      if not left.review.may_offer_to(vote.reviewer) { fail Impossible {} }
      left.review.offer_to(vote.reviewer)
      left.review.vote(vote.reviewer, vote.category)
      @progress.note_vote(vote.reviewer)
    }
    :edited(edited) => {
      edit left = @open.get(edited.listing) else fail Impossible {}
      if edited.text == left.review.listing.text { fail Impossible {} }
      left.review.edit_text(edited.text)
    }
    :answered_by_old_rule(answer) => {
      @records.grade_by_old_rule(answer.reviewer, answer.question, answer.is_right)
      @progress.note_answer(answer.reviewer, answer.question)
    }
    :answered(answer) => {
      @records.grade(answer.reviewer, answer.question, answer.is_right)
      @progress.note_answer(answer.reviewer, answer.question)
    }
    :disqualified(order) => @records.disqualify(order.reviewer)
    :placed(place) => @progress.set_place(place)
    :escalated(escalation) => {
      edit left = @open.get(escalation.listing) else fail Impossible {}
      left.escalation = escalation.reason
    }
    :settled(settlement) => _ = @open.swap_remove(settlement.listing) else fail Impossible {}
  }
}
