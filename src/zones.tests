fn upper(clock: Size, bound: Bound) -> Constraint { Constraint { left: clock, right: 0, bound } }
fn lower(clock: Size, bound: Bound) -> Constraint { Constraint { left: 0, right: clock, bound } }

// Clock 2 was reset when clock 1 was between 2 and 3, and then any time passed.
fn staggered() -> Zone {
  var zone = at_zero(3)
  zone.let_time_pass()
  expect zone.constrain_all([lower(1, at_most(-2)), upper(1, below(3))])
  zone.reset(2)
  zone.let_time_pass()
  zone
}

test "bounds that touch meet only if both are inclusive" {
  is_low_strict = each(false, true)
  is_high_strict = each(false, true)
  var zone = at_zero(2)
  zone.let_time_pass()
  low = lower(1, if is_low_strict { below(-5) } else { at_most(-5) })
  high = upper(1, if is_high_strict { below(5) } else { at_most(5) })
  expect zone.constrain_all([low, high]) == (not is_low_strict and not is_high_strict)
}

test "a bound on one clock carries over to another, and stays strict" {
  var zone = staggered()
  expect zone.constrain(upper(2, at_most(4)))
  expect zone.at(1, 0) == below(7) and zone.at(0, 1) == at_most(-2)
  expect not zone.can_meet(lower(1, at_most(-7))) and zone.can_meet(lower(1, below(-6)))
}

test "a zone includes its parts, and not the other way round" {
  var part = staggered()
  expect part.constrain(lower(2, below(0)))
  expect staggered().includes(part) and not part.includes(staggered())
}

test "widening keeps what's under the ceilings, and forgets the rest" {
  var kept = staggered(), half_kept = staggered(), forgotten = staggered()
  kept.widen([0, 3, 3])
  expect kept == staggered()
  half_kept.widen([0, 2, 3])
  expect half_kept.at(1, 2) == unbounded and half_kept.at(2, 1) == at_most(-2)
  forgotten.widen([0, 1, none])
  expect forgotten.at(0, 1) == below(-1) and forgotten.at(2, 1) == unbounded
}

type Clock = Int where 0 <= it <= 3
type Small = Int where -4 <= it <= 4
type Change = bound(Clock, Clock, Small, Bool) | wait | reset(Clock) | widen(Small, Small, Small)

fn Zone.apply(edit self, change: Change) {
  match change {
    :bound(left, right, ticks, is_strict) => {
      bound = if is_strict { below(ticks) } else { at_most(ticks) }
      _ = @constrain(Constraint { left, right, bound })
    }
    :wait => @let_time_pass()
    :reset(clock) => if clock > 0 { @reset(clock) }
    :widen(a, b, c) => @widen([0, a, b, c].map(ticks => if ticks < 0 { none } else { some(ticks) }))
  }
}

test "every change leaves the bounds tight, and the zone not empty" (changes: List<Change>) {
  var zone = at_zero(4)
  for change in changes {
    zone.apply(change)
    for left in 0..4 {
      expect zone.at(left, left) == at_most(0)
      for right in 0..4 {
        for middle in 0..4 {
          detour = zone.at(left, middle).plus(zone.at(middle, right))
          expect not detour.is_tighter_than(zone.at(left, right))
        }
      }
    }
  }
}
