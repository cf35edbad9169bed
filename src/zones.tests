pub fn upper(clock: Size, bound: Bound) -> Constraint {
  Constraint { left: clock, right: 0, bound }
}

pub fn lower(clock: Size, bound: Bound) -> Constraint {
  Constraint { left: 0, right: clock, bound }
}

// Clock 2 was reset when clock 1 was between 2 and 3, and then any time passed.
fn staggered() -> Zone {
  var zone = at_zero(3)
  zone.let_time_pass()
  expect zone.constrain_all([lower(1, at_most(-2)), upper(1, below(3))])
  zone.reset(2)
  zone.let_time_pass()
  zone
}

test "bounds that touch meet only if both are inclusive" {
  is_low_strict = each(false, true)
  is_high_strict = each(false, true)
  var zone = at_zero(2)
  zone.let_time_pass()
  low = lower(1, if is_low_strict { below(-5) } else { at_most(-5) })
  high = upper(1, if is_high_strict { below(5) } else { at_most(5) })
  expect zone.constrain_all([low, high]) == (not is_low_strict and not is_high_strict)
}

test "a bound on one clock carries over to another, and stays strict" {
  var zone = staggered()
  expect zone.constrain(upper(2, at_most(4)))
  expect zone.at(1, 0) == below(7) and zone.at(0, 1) == at_most(-2)
  expect not zone.can_meet(lower(1, at_most(-7))) and zone.can_meet(lower(1, below(-6)))
}

test "a zone includes its parts, and not the other way round" {
  var part = staggered()
  expect part.constrain(lower(2, below(0)))
  expect staggered().includes(part) and not part.includes(staggered())
}

test "widening keeps what's under the ceilings, and forgets the rest" {
  var kept = staggered(), half_kept = staggered(), forgotten = staggered()
  kept.widen([0, 3, 3])
  expect kept == staggered()
  half_kept.widen([0, 2, 3])
  expect half_kept.at(1, 2) == unbounded and half_kept.at(2, 1) == at_most(-2)
  forgotten.widen([0, 1, none])
  expect forgotten.at(0, 1) == below(-1) and forgotten.at(2, 1) == unbounded
}

type Clock = Int where 0 <= it <= 3
type Small = Int where -4 <= it <= 4

type Change =
  | bound(Clock, Clock, Small, Bool)
  | wait
  | rewind
  | reset(Clock)
  | undo_reset(Clock)
  | widen(Small, Small, Small)

fn Zone.apply(edit self, change: Change) {
  match change {
    :bound(left, right, ticks, is_strict) => {
      bound = if is_strict { below(ticks) } else { at_most(ticks) }
      _ = @constrain(Constraint { left, right, bound })
    }
    :wait => @let_time_pass()
    :rewind => @let_time_rewind()
    :undo_reset(clock) => if clock > 0 { _ = @undo_reset(clock) }
    :reset(clock) => if clock > 0 { @reset(clock) }
    :widen(a, b, c) => @widen([0, a, b, c].map(ticks => if ticks < 0 { none } else { some(ticks) }))
  }
}

test "every change leaves the bounds tight, and the zone not empty" (changes: List<Change>) {
  var zone = at_zero(4)
  for change in changes {
    zone.apply(change)
    for left in 0..4 {
      expect zone.at(left, left) == at_most(0)
      for right in 0..4 {
        for middle in 0..4 {
          detour = zone.at(left, middle).plus(zone.at(middle, right))
          expect not detour.is_tighter_than(zone.at(left, right))
        }
      }
    }
  }
}

test "working backward undoes a wait and a reset" {
  var zone = staggered()
  expect zone.constrain(lower(2, at_most(-1)))
  zone.let_time_rewind()
  expect zone == staggered()
  expect zone.undo_reset(2)
  expect zone.at(1, 0) == below(3) and zone.at(0, 1) == at_most(-2) and zone.at(2, 0) == unbounded
  expect not zone.undo_reset(1)
}

fn zone_after(changes: [Change]) -> Zone {
  var zone = at_zero(4)
  zone.let_time_pass()
  for change in changes { zone.apply(change) }
  zone
}

// The values are in quarters of a tick.
fn Zone.has_values(self, values: [Int]) -> Bool {
  @constraints().all(each => {
    gap = values[each.left] - values[each.right]
    gap < 4 * each.bound.ticks() or (gap == 4 * each.bound.ticks() and not each.bound.is_strict())
  })
}

test "a difference, an intersection and a join have the right points" (
  first_changes: List<Change>,
  second_changes: List<Change>,
) {
  first = zone_after(first_changes)
  second = zone_after(second_changes)
  var common = copy first, joined = copy first
  overlaps = common.intersect(second)
  joined.join(second)
  expect joined.includes(first) and joined.includes(second)
  pieces = first.without(second)
  for n in 0..6 * 6 * 6 {
    values = [0] + [n % 6, n / 6 % 6, n / 36].map(at => [0, 1, 4, 6, 8, 13][at])
    (is_in_first, is_in_second) = (first.has_values(values), second.has_values(values))
    expect (overlaps and common.has_values(values)) == (is_in_first and is_in_second)
    expect pieces.count(piece => piece.has_values(values)) == Int(is_in_first and not is_in_second)
  }
}
