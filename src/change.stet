// What has to outlast a run. The desk notes each change as it makes it, and they're saved as lines
// of JSON.
import json { Json, RawJson }
import ./progress { Place }
import ./protocol { Impasse }
import ./review { Listing }

pub type Change =
  | accepted(Listing)
  | offered(Numbered)
  | voted(Voted)
  | answered_by_old_rule(Answered)  // only from older versions, which forgot answers differently
  | disqualified(Disqualified)
  | placed(Place)
  | escalated(Escalation)
  | settled(Settlement)
  | edited(Edited)
  | answered(Answered)

pub Change is Json {
  tag = :member("type")
  is_saved = true
  answered_by_old_rule as "graded"
}

// Nobody holds an offer after a restart, so only its number matters.
pub data Numbered { offer: Int }

// A vote also brings the reviewer's next question one closer.
pub data Voted { listing: Text, reviewer: Text, category: Text }

pub data Answered { reviewer: Text, question: Text, is_right: Bool }
pub data Disqualified { reviewer: Text }
pub data Escalation { listing: Text, reason: Impasse }

// The event is kept as it was printed, so that no later weight or option can alter it.
pub data Settlement { listing: Text, event: RawJson }

// A listing's new text, which drops its votes so far.
pub data Edited { listing: Text, text: Text }

// The changes that have yet to be saved.
pub type Changes { are_kept: Bool, pending: List<Change> = [] }

pub fn Changes.new(are_kept: Bool) -> Changes { Changes { are_kept } }

// A run that saves nothing doesn't even build the change.
pub fn Changes.note(edit self, change: fn() -> Change) {
  if @are_kept { @pending.push(change()) }
}

pub fn Changes.is_empty(self) -> Bool { @pending.is_empty() }

pub fn Changes.take_all(edit self) -> List<Change> { replace(edit @pending, []) }
