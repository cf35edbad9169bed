// Zones: convex sets of clock values, described by a bound on the difference of each two clocks.
import ./bounds { Bound, Gap, at_most, below, unbounded }

part zones_backward

// Clocks are numbered from 1. This one is always zero, so that a bound on a single clock is a bound
// on a difference too.
pub const zero_clock: Size = 0

// Says that `left - right` is within the bound.
pub data Constraint { left: Size, right: Size, bound: Bound }

// One value for every clock, which may be any fraction. Each clock is given by the moment when it
// was last zero, in `scale`ths of a tick, so the zero clock's moment is the present.
pub spec data Point { moments: List<Int>, scale: Int }

pub spec fn Point.gap(self, left: Int, right: Int) -> Gap {
  Gap { units: (@moments.get(right) else 0) - (@moments.get(left) else 0), scale: @scale }
}

pub spec fn Constraint.holds_at(self, point: Point) -> Bool {
  @bound.allows(point.gap(@left, @right))
}

pub spec fn all_hold(constraints: [Constraint], point: Point) -> Bool {
  every each in constraints { each.holds_at(point) }
}

pub fn Constraint.negated(self) -> Constraint {
  claim every point: Point { result.holds_at(point) != @holds_at(point) }

  Constraint { left: @right, right: @left, bound: @bound.complement() }
}

// Whether the two bound the same difference, from the same side.
pub fn Constraint.has_gap_of(self, other: Constraint) -> Bool {
  @left == other.left and @right == other.right
}

// A zone is never empty, and each of its bounds is as tight as the others allow. `cells` has a row
// for each left clock.
pub type Zone { pub readonly width: Size, pub readonly cells: List<Bound> }
  claim @cells.size == @width * @width

spec fn Zone.cell(self, left: Int, right: Int) -> Bound {
  opaque
  @cells.get(left * @width + right) else unbounded
}

// What a zone means.
pub spec fn Zone.has(self, point: Point) -> Bool {
  point.scale > 0 and point.moments.size == @width and every left in 0..@width, right in 0..@width {
    @cell(left, right).allows(point.gap(left, right))
  }
}

pub inline fn Zone.at(self, left: Size, right: Size) -> Bound {
  claim if left < @width and right < @width { result == @cell(left, right) }

  @cells[left * @width + right]
}

pub fn Zone.upper_bound(self, clock: Size) -> Bound {
  require clock < @width
  claim every point: Point {
    if @has(point) { result.allows(point.gap(clock, 0)) }
  }

  @at(clock, zero_clock)
}

inline fn Zone.set(edit self, left: Size, right: Size, bound: Bound) {
  proved require left < @width, right < @width
  claim @width == old @width
  claim every i in 0..@width, j in 0..@width {
    @cell(i, j) == if i == left and j == right { bound } else { (old self).cell(i, j) }
  }

  @cells[left * @width + right] = bound
}

// Lowers one bound to `bound`, if that's tighter.
inline fn Zone.tighten(edit self, left: Size, right: Size, bound: Bound) {
  proved require left < @width, right < @width
  claim @width == old @width
  claim every point: Point {
    @has(point) == ((old self).has(point) and bound.allows(point.gap(left, right)))
  }

  if bound.is_tighter_than(@at(left, right)) { @set(left, right, bound) }
}

// The bound on `left - right` that follows from going by way of a third clock.
inline fn Zone.by_way_of(self, left: Size, middle: Size, right: Size) -> Bound {
  proved require left < @width, middle < @width, right < @width
  claim every point: Point {
    if @has(point) { result.allows(point.gap(left, right)) }
  }

  @at(left, middle).plus(@at(middle, right))
}

// Tightens each bound by way of one clock.
fn Zone.tighten_through(edit self, middle: Size) {
  proved require middle < @width
  claim @width == old @width
  claim every point: Point { @has(point) == (old self).has(point) }

  for left in 0..@width {
    if left == middle or @at(left, middle).is_unbounded() { continue }
    for right in 0..@width { @tighten(left, right, @by_way_of(left, middle, right)) }
  }
}

// The zone in which every clock is zero. `width` counts the zero clock too.
pub fn at_zero(width: Size) -> Zone {
  claim result.width == width
  claim every point: Point {
    if point.scale > 0
        and point.moments.size == width
        and point.moments.all(moment => moment == 0) {
      result.has(point)
    }
  }

  Zone { width, cells: List.filled(width * width, at_most(0)) }
}

// Whether any point of the zone meets the constraint.
pub fn Zone.can_meet(self, constraint: Constraint) -> Bool {
  require constraint.left < @width, constraint.right < @width
  claim every point: Point {
    if @has(point) and constraint.holds_at(point) { result }
  }

  round_trip = constraint.bound.plus(@at(constraint.right, constraint.left))
  not round_trip.is_tighter_than(at_most(0))
}

// Keeps the points that meet the constraint. If there are none, returns false and changes nothing.
pub fn Zone.constrain(edit self, constraint: Constraint) -> Bool {
  require constraint.left < @width, constraint.right < @width
  claim @width == old @width
  claim every point: Point {
    (result and @has(point)) == ((old self).has(point) and constraint.holds_at(point))
  }

  if not constraint.bound.is_tighter_than(@at(constraint.left, constraint.right)) { return true }
  if not @can_meet(constraint) { return false }
  @tighten(constraint.left, constraint.right, constraint.bound)
  @tighten_through(constraint.left)
  @tighten_through(constraint.right)
  true
}

// Like `constrain`, for several constraints. After false, the zone is of no use.
pub fn Zone.constrain_all(edit self, constraints: [Constraint]) -> Bool {
  claim @width == old @width
  claim every point: Point {
    (result and @has(point)) == ((old self).has(point) and all_hold(constraints, point))
  }

  for at, constraint in constraints {
    invariant every point: Point {
      @has(point) == ((old self).has(point) and all_hold(constraints[..at], point))
    }

    if not @constrain(constraint) { return false }
  }

  true
}

// Whether any point of the zone meets all the constraints.
pub fn Zone.meets_all(self, constraints: [Constraint]) -> Bool {
  claim every point: Point {
    if @has(point) and all_hold(constraints, point) { result }
  }

  var narrowed = copy self
  narrowed.constrain_all(constraints)
}

// Adds every point that's reached by letting time pass.
pub fn Zone.let_time_pass(edit self) {
  claim @width == old @width
  claim every point: Point, later: Point {
    if (old self).has(point) and later.is_after(point) { @has(later) }
  }

  for clock in 1..@width {
    invariant every i in 0..@width, j in 0..@width {
      @cell(i, j) == if j == 0 and 1 <= i < clock { unbounded } else { (old self).cell(i, j) }
    }

    @set(clock, zero_clock, unbounded)
  }
}

pub spec fn Point.is_after(self, earlier: Point) -> Bool {
  @scale == earlier.scale
    and @moments.size == earlier.moments.size
    and @moments.size > 0
    and @moments[0] >= earlier.moments[0]
    and every clock in 1..@moments.size { @moments[clock] == earlier.moments[clock] }
}

pub spec fn Point.with_reset(self, clock: Int) -> Point {
  if not 0 <= clock < @moments.size { return self }
  Point { moments: @moments.with_item_at(clock, @moments[0]), scale: @scale }
}

pub spec fn Point.with_resets(self, clocks: [Size]) -> Point {
  claim result.scale == @scale, result.moments.size == @moments.size
  claim every clock, moment in @moments {
    result.moments[clock] == if any each in clocks { each == clock } { @moments[0] } else { moment }
  }

  last = clocks.last() else return self
  @with_resets(clocks[..clocks.size - 1]).with_reset(last)
}

pub fn Zone.reset(edit self, clock: Size) {
  require 0 < clock < @width
  claim @width == old @width
  claim every point: Point {
    if (old self).has(point) { @has(point.with_reset(clock)) }
  }

  for other in 0..@width {
    invariant every i in 0..@width, j in 0..@width {
      @cell(i, j)
        == if i == clock and j != clock and j < other {
          (old self).cell(0, j)
        } else if j == clock and i != clock and i < other {
          (old self).cell(i, 0)
        } else {
          (old self).cell(i, j)
        }
    }

    if other == clock { continue }
    @set(clock, other, @at(zero_clock, other))
    @set(other, clock, @at(other, zero_clock))
  }
}

pub fn Zone.includes(self, other: Zone) -> Bool {
  require @width == other.width
  claim if result {
    every point: Point {
      if other.has(point) { @has(point) }
    }
  }

  bounds.is_nowhere_tighter(@cells, other.cells)
}

// Forgets what no later test can tell, which leaves only finitely many zones. A clock's ceiling is
// the largest time that it may be compared with before it's next reset, or none if there's none.
// Each point that's added behaves just like one that was there. This is Extra+M, from "Lower and
// upper bounds in zone-based abstractions of timed automata" (Behrmann and others, 2006).
pub fn Zone.widen(edit self, ceilings: [Int?]) {
  require ceilings.size == @width
  claim @width == old @width
  claim every point: Point {
    if (old self).has(point) { @has(point) }
  }

  var has_changed = false
  for clock in 1..@width { has_changed |= @widen_clock(clock, ceilings[clock]) }

  if not has_changed { return }
  for middle in 0..@width { @tighten_through(middle) }
}

// Returns whether it changed any bound.
fn Zone.widen_clock(edit self, clock: Size, ceiling: Int?) -> Bool {
  proved require 0 < clock < @width
  claim @width == old @width
  claim every point: Point {
    if (old self).has(point) { @has(point) }
  }

  floor = if ceiling is some(ticks) { below(-ticks) } else { at_most(0) }
  is_past_ceiling = not floor.is_tighter_than(@at(zero_clock, clock))
  var has_changed = false
  for other in 0..@width {
    if other == clock { continue }
    if is_past_ceiling {
      has_changed |= @loosen(other, clock, if other == zero_clock { floor } else { unbounded })
    }

    if is_past_ceiling
        or (ceiling is some(ticks) and at_most(ticks).is_tighter_than(@at(clock, other))) {
      has_changed |= @loosen(clock, other, unbounded)
    }
  }

  has_changed
}

// Raises one bound to `bound`, if that's looser, and returns whether it was.
inline fn Zone.loosen(edit self, left: Size, right: Size, bound: Bound) -> Bool {
  proved require left < @width, right < @width
  claim @width == old @width
  claim every point: Point {
    if (old self).has(point) { @has(point) }
  }

  if not @at(left, right).is_tighter_than(bound) { return false }
  @set(left, right, bound)
  true
}
