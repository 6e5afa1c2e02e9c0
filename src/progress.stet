// How far each reviewer has got in the known questions. The quiz keeps this up to date during a
// run, and a restart rebuilds it from the saved changes. The next run may have other questions, so
// they go by their text.

// What comes next for a reviewer. It's saved just as it is.
pub data Place {
  reviewer: Text,
  next: Text?,  // none for someone who sells every question
  votes_to_go: Int,
  // the questions that a newcomer has answered, or none after the first few
  probation: List<Text>?,
}

pub type Progress {
  pub readonly places: Map<Text, Place> = Map(),
  // The questions that each reviewer has answered in their present round. A repeat begins the next.
  // With this, a round stays whole even if the order isn't the one that it began in.
  rounds: Map<Text, Set<Text>> = Map(),
}
  claim every reviewer, place in @places { place.reviewer == reviewer }

pub fn Progress.new() -> Progress { Progress {} }

pub fn Progress.set_place(edit self, take place: Place) {
  reviewer = copy place.reviewer
  @places[reviewer] = place
}

pub fn Progress.move_on(
  edit self,
  reviewer: Str,
  take next: Text?,
  votes_to_go: Int,
  take probation: List<Text>?,
) {
  edit place = @places[reviewer]
  (place.next, place.votes_to_go, place.probation) = (next, votes_to_go, probation)
}

pub fn Progress.note_vote(edit self, reviewer: Str) {
  if edit @places.get(reviewer) is some(place) and place.votes_to_go > 0 { place.votes_to_go -= 1 }
}

pub fn Progress.note_answer(edit self, reviewer: Str, question: Str) {
  edit round = @rounds.get_or_insert(reviewer, Set())
  if round.add(question) { return }

  round.clear()
  round.add(question)
}

pub fn Progress.has_answered_in_round(self, reviewer: Str, question: Str) -> Bool {
  @rounds.get(reviewer) is some(round) and round.has(question)
}
