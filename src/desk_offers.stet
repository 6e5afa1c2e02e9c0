// How the desk finds its next offer: the oldest listing that needs an opinion and that anyone in
// line may take, for whoever of them has waited longest.
//
// The search only looks in `wanting`. Each change to a listing puts it there, and the search drops
// those that turn out to need no opinion. It runs after every input, so it can't afford to try each
// listing on each reviewer. Three shortcuts avoid that, in this order, and none changes the answer.
//
// 1. Who to ask. A search ends when nobody in line may take anything, and `idle_up_to` keeps the
//    last of their tickets. Until `wanting` gains a listing, only those who join later are asked.
// 2. The first try. Usually someone near the front may take the very oldest listing, and the rest
//    of the line needn't be asked.
// 3. Where to look. Otherwise each reviewer is asked for the oldest that they may take. `Wanting`
//    keeps bookmarks for them, so they don't go over the same listings again.
part of desk

// Those who were idle may be able to take a listing that's new to `wanting`, so they all have to be
// asked again. That's cheap, since their bookmarks still stand for the other listings.
fn Desk.consider_offering(edit self, id: Str, arrival: Size) {
  proved require @open.get(id)?.arrival == arrival

  if @wanting.add(arrival, id) { @idle_up_to = 0 }
}

// The oldest listing gets all the opinions that it needs before the next one gets any.
fn Desk.make_offers(edit self, now: Duration) {
  claim @is_fair_since(old self, none) and @took_nothing(old self)
  claim @sent_only_held_offers(old self)
  claim every id: Text { @open.has(id) == (old @open).has(id) }

  while @next_pairing() is some((id, reviewer)) {
    invariant @is_fair_since(old self, none) and @sent_only_held_offers(old self)

    case = @open[id]
    if case.review.needs_opinion(@records, @rules.margin, @rules.max_votes) {
      @offer(id, reviewer, now)
    } else {
      @wanting.remove(case.arrival)
    }
  }

  @idle_up_to = @roster.newest_ticket()
}

// The oldest listing in `wanting` that anyone in line may take, and the first of them who may. Its
// steps are the three shortcuts above.
fn Desk.next_pairing(edit self) -> (Text, Text)? {
  if @roster.newest_ticket() <= @idle_up_to { return none }
  if @pairing_for((try @wanting.ids.first()).value) is some(pairing) { return pairing }

  // Nobody in line holds a listing, so what they may not take now, they never may. The bookmarks
  // rely on that.
  arrivals = @roster.waiting_after(@idle_up_to).filter_map(reviewer => {
    @wanting.oldest_for(reviewer, id => @open[id].review.may_offer_to(reviewer))
  })

  @pairing_for(@wanting.ids.get(try arrivals.min()) else panic("it was just found"))
}

fn Desk.pairing_for(self, id: Str) -> (Text, Text)? {
  proved require @open.has(id)

  open = @open[id].review
  (id, try @roster.first_waiting(name => open.may_offer_to(name)))
}

// A question only ever takes the place of real work, and its offer looks just the same.
fn Desk.offer(edit self, id: Str, reviewer: Str, now: Duration) {
  proved require @open.get(id) is some(case) and case.review.may_offer_to(reviewer)
  proved require @open[id].review.lacks_opinions(@records, @rules.margin, @rules.max_votes)
  proved require @roster.is_waiting(reviewer) and @roster.offer_of(reviewer) is none
  claim @is_fair_since(old self, none) and @took_nothing(old self)
  claim @sent_only_held_offers(old self)
  claim every offered: Offered {
    if (old self).is_held(offered) { @is_held(offered) }
  }

  if @quiz.needs_placing(reviewer) {
    @quiz.place(reviewer)
    note_place(edit @changes, @quiz, reviewer)
  }

  var subject = Subject.listing(id), text = @open[id].review.listing.text
  if @quiz.due_question(reviewer) is some(question) {
    subject = :question(question.text, question.category)
    text = question.text
  } else {
    @open[id].review.offer_to(reviewer)
  }

  offer = @roster.offer(reviewer, subject, now)
  @changes.note(() => :offered(change.Numbered { offer }))
  @events.push(:offer(Offered { offer, reviewer, text }))
}
