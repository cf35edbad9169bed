import random
import ./bounds { at_most }
import ./zones { Constraint }

fn interval(low: Int, high: Int) -> Zone {
  var zone = zones.at_zero(2)
  zone.let_time_pass()
  expect zone.constrain(Constraint { left: 0, right: 1, bound: at_most(-low) })
  expect zone.constrain(Constraint { left: 1, right: 0, bound: at_most(high) })
  zone
}

test "a set with several levels of index acts like a plain list" {
  var rng = random.new(each(0..3)), set = ZoneSet(), plain = List<(Int, Int)>()
  for step in 0..1500 {
    low = if rng.chance(0.9) { 4 * step } else { rng.below(4 * step + 1) }
    high = low + rng.below(if rng.chance(0.95) { 7 } else { 40 })
    is_new = not plain.any(((a, b)) => a <= low and high <= b)
    var budget = Budget(1000)
    is_covered = List
      .filled_by(2 * (high - low) + 1, half => 2 * low + half)
      .all(half => plain.any(((a, b)) => 2 * a <= half <= 2 * b))
    expect (set.missing_part(interval(low, high), edit budget) is none) == is_covered
    expect set.add(interval(low, high)) == is_new
    if not is_new { continue }
    plain.retain(((a, b)) => a < low or high < b)
    plain.push((low, high))
  }

  expect set.slots.size > 512
  expect set.slots.filter_map(slot => slot) == plain.map(((low, high)) => interval(low, high))
}

fn ZoneSet.candidate_count(self, query: Query, zone: Zone) -> Int {
  var count = 0
  _ = @index.last_match(query, zone, _ => {
    count += 1
    false
  })

  count
}

// The zones grow in several lanes, so most of them replace an earlier one.
test "the work of a lookup depends on the zones that are left, and not on those that are gone" (
  seed: Int,
) {
  var rng = random.new(seed), set = ZoneSet()
  lanes = 1 + rng.below(4)
  for step in 0..600 {
    low = 1000 * rng.below(lanes)
    _ = set.add(interval(low, low + step - rng.below(min(step, 3) + 1)))
  }

  most = set.slots.count(slot => slot is not none)
  low = 1000 * rng.below(lanes)
  zone = interval(low, low + rng.below(700))
  for query in Query.all { expect set.candidate_count(query, zone) <= most }
}

// The zones advance in many lanes at once, so those that are added together are far apart.
test "the work of a lookup depends on the zones that are near, whatever order they came in" (
  seed: Int,
) {
  var rng = random.new(seed), set = ZoneSet()
  lanes = 1 + rng.below(100)
  for step in 0..1000 {
    low = 10_000 * rng.below(lanes) + 3 * step
    expect set.add(interval(low, low + 2))
  }

  low = 10_000 * rng.below(lanes) + rng.below(3000)
  for query in Query.all {
    expect set.candidate_count(query, interval(low, low + 1)) <= 64
  }
}
