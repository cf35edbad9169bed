// Turns a model's conditions into constraints on zones. A zone is convex, so a condition with an
// `or` or a `!=` in it becomes several cases, and holds if all the constraints of any one do.
import ./bounds { at_most, below }
import ./budget { Budget }
import ./model { ClockTest, Condition }
import ./zones { Constraint, Point, zero_clock }

pub type Case = List<Constraint>

// Everything about a moment but the clocks. `is_waiting` says whether a deadline is running.
pub data Situation { states: List<Size>, values: List<Int>, is_waiting: Bool = false }

// The model counts its clocks from 0, and zones count them from 1.
pub fn zone_clock(model_clock: Size) -> Size { model_clock + 1 }

// What a test means, for a clock that may show any fraction of a tick.
pub spec fn passes_at(test: ClockTest, point: Point) -> Bool {
  value = point.gap(test.clock + 1, 0).units
  time = test.time * point.scale
  match test.relation {
    :less => value < time
    :at_most => value <= time
    :equal => value == time
    :unequal => value != time
    :at_least => value >= time
    :more => value > time
  }
}

pub spec fn holds_in_some(cases: [Case], point: Point) -> Bool {
  any case in cases {
    every constraint in case { constraint.holds_at(point) }
  }
}

// The cases in which the test's result is `wanted`.
pub fn of_test(test: ClockTest, wanted: Bool) -> List<Case> {
  claim every point: Point {
    holds_in_some(result, point) == (passes_at(test, point) == wanted)
  }

  clock = zone_clock(test.clock)
  under = Constraint { left: clock, right: zero_clock, bound: below(test.time) }
  up_to = Constraint { left: clock, right: zero_clock, bound: at_most(test.time) }
  match (test.relation, wanted) {
    (:less, true) | (:at_least, false) => [[under]]
    (:at_most, true) | (:more, false) => [[up_to]]
    (:equal, true) | (:unequal, false) => [[up_to, under.negated()]]
    (:unequal, true) | (:equal, false) => [[under], [up_to.negated()]]
    (:at_least, true) | (:less, false) => [[under.negated()]]
    (:more, true) | (:at_most, false) => [[up_to.negated()]]
  }
}

// The cases in which the condition's result is `wanted`.
pub fn Situation.cases(
  self,
  condition: Condition,
  wanted: Bool,
  edit budget: Budget,
) -> List<Case> {
  claim if succeeds { Budget.spend never failed }

  match condition {
    :in_state(machine, state) => always_if((@states[machine] == state) == wanted)
    :clock(test) => of_test(test, wanted)
    :values(left, relation, right) =>
      always_if(relation.holds(left.value(@values), right.value(@values)) == wanted)
    :negation(inner) => @cases(inner, not wanted, edit budget)
    :all(parts) => @combined(parts, wanted, needs_all: wanted, budget: edit budget)
    :any(parts) => @combined(parts, wanted, needs_all: not wanted, budget: edit budget)
  }
}

fn Situation.combined(
  self,
  parts: [Condition],
  wanted: Bool,
  needs_all: Bool,
  edit budget: Budget,
) -> List<Case> {
  claim if succeeds { Budget.spend never failed }

  var found = always_if(needs_all)
  for part in parts {
    more = @cases(part, wanted, edit budget)
    if needs_all { found = both(found, more, edit budget) } else { found.append(more) }
    if not needs_all and found.has([]) { return always_if(true) }
  }

  found
}

pub fn always_if(holds: Bool) -> List<Case> {
  if holds { [[]] } else { [] }
}

// The cases in which one of each list holds. Their number can double with each part of a condition,
// so all but the first are paid for.
pub fn both(firsts: [Case], seconds: [Case], edit budget: Budget) -> List<Case> {
  var found = List<Case>()
  for first in firsts {
    for second in seconds {
      if contradict(first, second) { continue }
      if not found.is_empty() { budget.spend() }
      found.push(first + second)
    }
  }

  found
}

pub fn contradict(first: Case, second: Case) -> Bool {
  first.any(a => second.any(b => {
    a.left == b.right and a.right == b.left and a.bound.plus(b.bound).is_tighter_than(at_most(0))
  }))
}
