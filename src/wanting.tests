import random

test "a search finds the oldest that a reviewer may take, and passes each over once per stay" (
  seed: Int,
) {
  var rng = random.new(seed), wanting = Wanting.new()
  var is_here = List.filled(40, false), passed_over = Set<(Int, Text)>()

  // Each reviewer may take fewer than the one before, and the last may take none.
  may_take = [0.8, 0.4, 0.1, 0.0].map(share => List.filled_by(40, _ => rng.chance(share)))
  for _ in 0..500 {
    arrival = rng.below(40)
    is_here[arrival] = rng.chance(0.5)
    if is_here[arrival] {
      _ = wanting.add(arrival, "{arrival}")
    } else {
      wanting.remove(arrival)
      passed_over.retain(((_, id)) => id != "{arrival}")
    }

    who = rng.below(may_take.size)
    found = wanting.oldest_for("r{who}", id => {
      is_allowed = may_take[who][id.to_int() else panic("an id is its arrival")]
      expect is_allowed or passed_over.add((who, id))
      is_allowed
    })

    expect found == List.filled_by(40, i => is_here[i] and may_take[who][i]).find(true)
  }
}
