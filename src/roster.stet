// Who is waiting for work, and which offer each of the others holds. Nobody holds two at once.
import sorted { SortedMap }

// What an offer asks about, which its reviewer isn't told.
pub type Subject = listing(Text) | question(answer: Text)

pub data Offer { number: Int, reviewer: Text, subject: Subject, deadline: Duration }

// A reviewer who's away has no place.
type Place = waiting(ticket: Int) | holding(offer: Int)

pub type Roster {
  time_limit: Duration,
  places: Map<Text, Place> = Map(),
  line: SortedMap<Int, Text> = SortedMap.new(),  // by ticket, so whoever waited longest is first
  // By number. All offers have the same time limit, so that's the order of their deadlines too.
  offers: SortedMap<Int, Offer> = SortedMap.new(),
  last_ticket: Int = 0,
  last_offer: Int = 0,
}

pub fn Roster.new(time_limit: Duration) -> Roster { Roster { time_limit } }

// Puts the reviewer at the end of the line, unless they're already waiting or hold an offer.
pub fn Roster.join(edit self, reviewer: Str) {
  if @places.has(reviewer) { return }

  @last_ticket += 1
  @places[reviewer] = :waiting(@last_ticket)
  _ = @line.put(@last_ticket, reviewer)
}

// Marks the reviewer as away, and returns the offer that they held.
pub fn Roster.remove(edit self, reviewer: Str) -> Offer? {
  match try @places.swap_remove(reviewer) {
    :waiting(ticket) => {
      _ = @line.remove(ticket)
      none
    }
    :holding(number) => @offers.remove(number)
  }
}

pub fn Roster.is_anyone_waiting(self) -> Bool { not @line.is_empty() }

pub fn Roster.first_waiting(self, is_suitable: fn(Str) -> Bool) -> Text? {
  claim if result is some(reviewer) { is_suitable(reviewer) }

  for (_, reviewer) in @line.pairs() {
    if is_suitable(reviewer) { return reviewer }
  }

  none
}

// Gives a waiting reviewer an offer, and returns its number.
pub fn Roster.offer(edit self, reviewer: Str, take subject: Subject, now: Duration) -> Int {
  require @places.get(reviewer) is some(:waiting(_))

  _ = @remove(reviewer)
  @last_offer += 1
  number = @last_offer
  @places[reviewer] = :holding(number)
  _ = @offers.put(number, Offer { number, reviewer, subject, deadline: now + @time_limit })
  number
}

pub fn Roster.held_by(self, reviewer: Str) -> Offer? {
  :holding(number) = try @places.get(reviewer) else return none
  @offers.get(number)
}

pub fn Roster.oldest_offer(self) -> Offer? { @offers.first()?.value }
