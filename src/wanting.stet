// The open listings that may need another opinion, and the oldest that each reviewer may take.
//
// Whoever sells a listing or has voted on it can never take it, so a search leaves a bookmark after
// those that it passed over. But listings come back, as when an offer is given up, and may land
// behind a bookmark. So each is stamped as it's added, and a search only goes back for new stamps.
import sorted { SortedMap }
import ./max_tree { MaxTree }

// Before the arrival `end`, the reviewer may take no listing that has this stamp or an earlier one.
type Bookmark { end: Int, stamp: Int }

const past_the_last = Int.max_value()

pub type Wanting {
  pub readonly ids: SortedMap<Int, Text> = SortedMap.new(),  // by arrival
  stamps: MaxTree = MaxTree.new(),  // by arrival, and 0 for a listing that isn't here
  last_stamp: Int = 0,
  // By reviewer. Each bookmark in a list is newer than the one before it, and ends sooner.
  bookmarks: Map<Text, List<Bookmark>> = Map(),
}
  claim @ids.is_valid()

pub fn Wanting.new() -> Wanting { Wanting {} }

// Returns false if the listing was here already.
pub fn Wanting.add(edit self, arrival: Size, id: Str) -> Bool {
  if @ids.put(arrival, id) is not none { return false }

  @last_stamp += 1
  @stamps.set(arrival, @last_stamp)
  true
}

pub fn Wanting.remove(edit self, arrival: Size) {
  if @ids.remove(arrival) is not none { @stamps.set(arrival, 0) }
}

// The arrival of the oldest listing that the reviewer may take. Once `may_take` has been false for
// a reviewer and an id, it has to stay so.
pub fn Wanting.oldest_for(edit self, reviewer: Str, may_take: fn(Str) -> Bool) -> Int? {
  edit bookmarks = @bookmarks.get_or_insert(reviewer, [])
  var arrival = 0
  while arrival < past_the_last {
    bookmark = bookmarks.last() else Bookmark { end: past_the_last, stamp: 0 }
    if @stamps.first_above(bookmark.stamp, from: arrival) is some(next) and next < bookmark.end {
      arrival = next
      if may_take(@ids.get(arrival) else panic("only a listing that's here has a stamp")) { break }
      arrival += 1
    } else {
      arrival = bookmark.end
      _ = bookmarks.pop()
    }
  }

  bookmarks.push(Bookmark { end: arrival, stamp: @last_stamp })
  if arrival < past_the_last { arrival } else { none }
}
