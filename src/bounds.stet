// Upper bounds on the difference between two clocks, such as "below 5" or "at most 5".

// A bound is a whole number of ticks, but the gap that it bounds needn't be.
//
// The code is twice the ticks, plus one if the bound is inclusive. So a tighter bound has a smaller
// code, and "below 5" comes between "at most 4" and "at most 5".
pub type Bound { code: Int }

const unbounded_code = Int.max_value()

pub const unbounded = Bound { code: unbounded_code }

// Any fraction of ticks: `units / scale`.
pub spec data Gap { units: Int, scale: Int }

// What a bound means.
pub spec fn Bound.allows(self, gap: Gap) -> Bool {
  opaque
  limit = @code.floor_div(2) * gap.scale
  @code == unbounded_code or gap.units < limit or (gap.units == limit and @code.floor_mod(2) == 1)
}

claim every gap: Gap { unbounded.allows(gap) }

pub fn below(ticks: Int) -> Bound {
  claim every gap: Gap { result.allows(gap) == (gap.units < ticks * gap.scale) }

  Bound { code: 2 * ticks }
}

pub fn at_most(ticks: Int) -> Bound {
  require ticks < unbounded_code / 2
  claim every gap: Gap { result.allows(gap) == (gap.units <= ticks * gap.scale) }

  Bound { code: 2 * ticks + 1 }
}

pub fn Bound.is_unbounded(self) -> Bool { @code == unbounded_code }

pub fn Bound.is_strict(self) -> Bool { @code.floor_mod(2) == 0 }

// Bounds that share their high bits are near each other, and so does any bound between them.
pub fn Bound.bits(self) -> u64 { u64.wrap(@code) }

pub fn Bound.ticks(self) -> Int {
  require not @is_unbounded()
  claim every gap: Gap {
    @allows(gap)
      == if @is_strict() { gap.units < result * gap.scale } else { gap.units <= result * gap.scale }
  }

  @code.floor_div(2)
}

pub fn Bound.is_tighter_than(self, other: Bound) -> Bool {
  claim if result {
    every gap: Gap {
      if gap.scale > 0 and @allows(gap) { other.allows(gap) }
    }
  }

  claim if not result {
    every gap: Gap {
      if gap.scale > 0 and other.allows(gap) { @allows(gap) }
    }
  }

  @code < other.code
}

// Whether each bound of `outer` is at least as loose as the one in its position in `inner`.
pub fn is_nowhere_tighter(outer: [Bound], inner: [Bound]) -> Bool {
  require outer.size == inner.size

  for at, bound in outer {
    if bound.is_tighter_than(inner[at]) { return false }
  }

  true
}

// The bound on a sum of two gaps, which is strict if either bound is.
pub fn Bound.plus(self, other: Bound) -> Bound {
  claim every first: Gap, second: Gap {
    if first.scale == second.scale and @allows(first) and other.allows(second) {
      result.allows(Gap { units: first.units + second.units, scale: first.scale })
    }
  }

  if @is_unbounded() or other.is_unbounded() { return unbounded }
  Bound { code: @code + other.code - Int(not @is_strict() or not other.is_strict()) }
}

// The bound that the reversed difference meets just when the difference doesn't meet this one.
pub fn Bound.complement(self) -> Bound {
  require not @is_unbounded(), @code > 1 - unbounded_code
  claim every gap: Gap {
    result.allows(Gap { units: -gap.units, scale: gap.scale }) != @allows(gap)
  }

  Bound { code: 1 - @code }
}

test "a strict bound lies between two inclusive ones" {
  expect at_most(4).is_tighter_than(below(5)) and below(5).is_tighter_than(at_most(5))
  expect at_most(5).is_tighter_than(unbounded)
}

test "a sum is strict if either part is" {
  expect at_most(2).plus(at_most(-3)) == at_most(-1)
  expect at_most(2).plus(below(-3)) == below(-1)
  expect below(-2).plus(at_most(3)) == below(1)
  expect below(2).plus(below(3)) == below(5)
  expect below(-2).plus(unbounded) == unbounded
}

test "a complement swaps strict and inclusive" {
  expect at_most(5).complement() == below(-5)
  expect below(-5).complement() == at_most(5)
  expect below(-5).ticks() == -5 and at_most(-5).ticks() == -5
}
