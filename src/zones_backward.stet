// What it takes to work backward from a zone, and to take one zone away from another.
part of zones

// Adds every point from which time leads into the zone.
pub fn Zone.let_time_rewind(edit self) {
  for clock in 1..@width {
    @set(zero_clock, clock, at_most(0))
    for other in 1..@width { @tighten(zero_clock, clock, @at(other, clock)) }
  }
}

// Becomes the points that a reset of the clock takes into the zone. Returns false if there are
// none.
pub fn Zone.undo_reset(edit self, clock: Size) -> Bool {
  require 0 < clock < @width

  if not @constrain(is_zero(clock)) { return false }
  for other in 0..@width {
    if other == clock { continue }
    @set(clock, other, unbounded)
    @set(other, clock, @at(other, zero_clock))
  }

  true
}

pub fn is_zero(clock: Size) -> Constraint {
  Constraint { left: clock, right: zero_clock, bound: at_most(0) }
}

// Keeps the points that are in both zones. After false, there are none, and the zone is of no use.
pub fn Zone.intersect(edit self, other: Zone) -> Bool {
  require @width == other.width

  for left in 0..@width {
    for right in 0..@width {
      if not @constrain(Constraint { left, right, bound: other.at(left, right) }) { return false }
    }
  }

  true
}

pub fn Zone.overlaps(self, other: Zone) -> Bool {
  var common = copy self
  common.intersect(other)
}

// Becomes the smallest zone that includes both.
pub fn Zone.join(edit self, other: Zone) {
  require @width == other.width

  for left in 0..@width {
    for right in 0..@width { _ = @loosen(left, right, other.at(left, right)) }
  }
}

// The points that aren't in the other zone, as zones that don't overlap.
pub fn Zone.without(self, other: Zone) -> List<Zone> { @outside(other.constraints()) }

// The points that fail any of the constraints, as zones that don't overlap.
pub fn Zone.outside(self, constraints: [Constraint]) -> List<Zone> {
  claim every point: Point {
    if @has(point) and not all_hold(constraints, point) {
      any piece in result { piece.has(point) }
    }
  }

  var inside = copy self, pieces = List<Zone>()
  for at, constraint in constraints {
    invariant every point: Point {
      if @has(point) {
        (inside.has(point) and all_hold(constraints[..at], point))
          or any piece in pieces { piece.has(point) }
      }
    }

    if not inside.can_meet(constraint.negated()) { continue }
    var piece = copy inside
    _ = piece.constrain(constraint.negated())
    pieces.push(piece)
    if not inside.constrain(constraint) { return [self] }
  }

  pieces
}

pub fn Zone.constraints(self) -> List<Constraint> {
  var constraints = List<Constraint>()
  for left in 0..@width {
    for right in 0..@width {
      bound = @at(left, right)
      if left != right and not bound.is_unbounded() {
        constraints.push(Constraint { left, right, bound })
      }
    }
  }

  constraints
}
