// The JSON lines that the worker reads from standard input, and those that it prints.
import json { Json }
import ./decision { Decision }
import ./review { Id }
import ./tally { Vote }

pub type Message =
  | ready(Presence)
  | leave(Presence)
  | vote(Ballot)
  | rule(Ruling)
  | disqualify(Disqualification)
  | edit_text(TextEdit)

pub Message is Json {
  tag = :member("type")
  edit_text as "edit"  // Stet reserves that word.
}

pub data Presence { reviewer: Id }
pub data Ballot { reviewer: Id, offer: Int, category: Text }
pub data Disqualification { supervisor: Id, reviewer: Id }
pub data TextEdit { seller: Id, listing: Id, text: Text }

// `text` is what the supervisor saw. Without it, the ruling is on whatever the listing now says.
pub data Ruling { supervisor: Id, listing: Id, category: Text, text: Text? = none }

pub type Event =
  | resumed(Resumed)
  | accepted(Accepted)
  | skipped(Skipped)
  | edited(Edited)
  | offer(Offered)
  | taken_back(TakenBack)
  | record(Standing)
  | escalated(Escalated)
  | settled(Decision)
  | unsettled(Unsettled)
  | refused(Refused)

pub Event is Json { tag = :member("type") }

// How many saved listings are open, and how many were ever settled.
pub data Resumed { backlog: Int, settled: Int }

// `backlog` is how many listings are open, including this one.
pub data Accepted { listing: Text, backlog: Int }

// A listing that an earlier run accepted, with the same seller and text as it had then.
pub data Skipped { listing: Text }

pub data Edited { listing: Text, text: Text }

pub data Offered { offer: Int, reviewer: Text, text: Text }

pub data TakenBack { offer: Int, reviewer: Text, reason: Withdrawal }
pub type Withdrawal = timed_out | left | settled | edited | disqualified | stopped

pub data Standing { reviewer: Text, right: Int, wrong: Int, weight: Int, disqualified: Bool }

pub data Escalated { listing: Text, seller: Text, text: Text, reason: Impasse, votes: List<Vote> }
pub type Impasse = no_agreement | overdue

// A listing that was still open when the run stopped.
pub data Unsettled { id: Text, seller: Text, text: Text, votes: List<Vote> }

// A line that wasn't taken. Lines are counted from 1 in each input.
pub data Refused { input: Source, line: Int, reason: Text }
pub type Source = listings | messages

pub table Refusal  | reason: Str {
  repeated_listing | "a listing with this id has already been accepted"
  not_held         | "the reviewer doesn't hold this offer"
  unknown_category | "there's no such category"
  not_open         | "no open listing has this id"
  not_supervisor   | "only a supervisor may do this"
  not_seller       | "only the seller may edit a listing"
  is_supervisor    | "a supervisor can't also be a reviewer"
  own_listing      | "nobody may rule on their own listing"
  different_text   | "the listing has a different text"
  own_voter        | "nobody may disqualify a voter on their own listing"
  disqualified     | "the reviewer is disqualified"
}
