// Who is waiting for work, and which offer each of the others holds. Nobody holds two at once.
import sorted { SortedMap }

// What an offer asks about, which its reviewer isn't told.
pub type Subject = listing(Text) | question(text: Text, answer: Text)

pub data Offer { number: Int, reviewer: Text, subject: Subject, deadline: Duration }

// A reviewer who's away has no status.
type Status = waiting(ticket: Int) | holding(offer: Int)

pub type Roster {
  time_limit: Duration,
  statuses: Map<Text, Status> = Map(),
  line: SortedMap<Int, Text> = SortedMap.new(),  // by ticket, so whoever waited longest is first
  // By number. All offers have the same time limit, so that's the order of their deadlines too.
  offers: SortedMap<Int, Offer> = SortedMap.new(),
  last_ticket: Int = 0,
  last_offer: Int = 0,
}
  claim @line.is_valid() and @offers.is_valid()

  // The line and the offers agree with the statuses, and no two offers share a number.
  claim every reviewer, status in @statuses {
    match status {
      :waiting(ticket) => @line.get(ticket) == reviewer
      :holding(number) => @offers.get(number) is some(offer) and offer.reviewer == reviewer
    }
  }
  claim every entry in @line.entries() {
    entry.key <= @last_ticket and @statuses.get(entry.value) == :waiting(entry.key)
  }
  claim every entry in @offers.entries() {
    entry.key == entry.value.number <= @last_offer
      and @statuses.get(entry.value.reviewer) == :holding(entry.key)
  }

pub spec fn Roster.offer_of(self, reviewer: Str) -> Offer? {
  opaque
  if @statuses.get(reviewer) is some(:holding(number)) { @offers.get(number) } else { none }
}

// Nobody holds an offer.
pub spec fn Roster.is_idle(self) -> Bool {
  every reviewer: Text { @offer_of(reviewer) is none }
}

pub spec fn Roster.is_waiting(self, reviewer: Str) -> Bool {
  opaque
  @statuses.get(reviewer) is some(:waiting(_))
}

// Offers are numbered on from `last_offer`.
pub fn Roster.new(time_limit: Duration, last_offer: Int = 0) -> Roster {
  claim result.is_idle()

  Roster { time_limit, last_offer }
}

// Puts the reviewer at the end of the line, unless they're already waiting or hold an offer.
pub fn Roster.join(edit self, reviewer: Str) {
  claim every anyone: Text { @offer_of(anyone) == (old self).offer_of(anyone) }
  claim @is_waiting(reviewer) or @offer_of(reviewer) is not none

  if @statuses.has(reviewer) { return }

  @last_ticket += 1
  @statuses[reviewer] = :waiting(@last_ticket)
  _ = @line.put(@last_ticket, reviewer)
}

// Marks the reviewer as away, and returns the offer that they held.
pub fn Roster.remove(edit self, reviewer: Str) -> Offer? {
  claim result == (old self).offer_of(reviewer)
  claim @offer_of(reviewer) is none and not @is_waiting(reviewer)
  claim every other: Text {
    other == reviewer or @offer_of(other) == (old self).offer_of(other)
  }

  match try @statuses.swap_remove(reviewer) {
    :waiting(ticket) => {
      _ = @line.remove(ticket)
      none
    }
    :holding(number) => @offers.remove(number)
  }
}

// The ticket of the last in line, or 0 if nobody's waiting. Whoever joins later gets a higher one.
pub fn Roster.newest_ticket(self) -> Int { @line.last()?.key else 0 }

pub fn Roster.waiting_after(self, ticket: Int) -> List<Text> {
  @line.iter().greater_than(ticket).map((_, reviewer) => copy reviewer)
}

pub fn Roster.first_waiting(self, is_suitable: fn(Str) -> Bool) -> Text? {
  claim if result is some(reviewer) {
    is_suitable(reviewer) and @is_waiting(reviewer) and @offer_of(reviewer) is none
  }

  for (_, reviewer) in @line.pairs() {
    if is_suitable(reviewer) { return reviewer }
  }

  none
}

// Gives a waiting reviewer an offer, and returns its number.
pub fn Roster.offer(edit self, reviewer: Str, take subject: Subject, now: Duration) -> Int {
  proved require @is_waiting(reviewer)
  claim @offer_of(reviewer) is some(held) and held.number == result and held.subject == old subject
  claim every other: Text {
    other == reviewer or @offer_of(other) == (old self).offer_of(other)
  }

  _ = @remove(reviewer)
  @last_offer += 1
  number = @last_offer
  @statuses[reviewer] = :holding(number)
  _ = @offers.put(number, Offer { number, reviewer, subject, deadline: now + @time_limit })
  number
}

pub fn Roster.held_by(self, reviewer: Str) -> Offer? {
  claim result == @offer_of(reviewer)

  :holding(number) = try @statuses.get(reviewer) else return none
  @offers.get(number)
}

pub fn Roster.oldest_offer(self) -> Offer? {
  claim if result is some(offer) { @offer_of(offer.reviewer) == offer }
  claim if result is none { @is_idle() }

  @offers.first()?.value
}
