// The JSON lines that the worker reads from standard input, and those that it prints.
import json { Json }
import ./decision { Decision }
import ./review { Id }

pub type Message = ready(Presence) | leave(Presence) | vote(Ballot)

pub Message is Json { tag = :member("type") }

pub data Presence { reviewer: Id }
pub data Ballot { reviewer: Id, offer: Int, category: Text }

pub type Event =
  | accepted(Accepted)
  | offer(Offered)
  | taken_back(TakenBack)
  | settled(Decision)
  | refused(Refused)

pub Event is Json { tag = :member("type") }

// `backlog` is how many listings are open, including this one.
pub data Accepted { listing: Text, backlog: Int }

pub data Offered { offer: Int, reviewer: Text, text: Text }

pub data TakenBack { offer: Int, reviewer: Text, reason: Withdrawal }
pub type Withdrawal = timed_out | left | settled

// A line that was skipped. Lines are counted from 1 in each input.
pub data Refused { input: Source, line: Int, reason: Text }
pub type Source = listings | messages

pub table Refusal  | reason: Str {
  repeated_listing | "a listing with this id has already been accepted"
  not_held         | "the reviewer doesn't hold this offer"
  unknown_category | "there's no such category"
}
