// Turns a model's conditions into constraints on zones. A zone is convex, so a condition with an
// `or` or a `!=` in it becomes several cases, and holds if all the constraints of any one do.
import ./bounds { at_most, below }
import ./budget { Budget }
import ./meaning { Instant, reads_first_clocks }
import ./model { ClockTest, Condition }
import ./zones { Constraint, Point, all_hold, zero_clock }

pub type Case = List<Constraint>

// Everything about a moment but the clocks. `is_waiting` says whether a deadline is running.
pub data Situation { states: List<Size>, values: List<Int>, is_waiting: Bool = false }

// The model counts its clocks from 0, and zones count them from 1.
pub fn zone_clock(model_clock: Size) -> Size { model_clock + 1 }

// A point has the zero clock first and the stopwatch last, and the model's clocks between them.
pub spec fn Situation.at(self, point: Point) -> Instant {
  opaque

  claim result.states == @states, result.values == @values, result.scale == point.scale
  claim result.clocks.size == max(point.moments.size - 2, 0)
  claim every clock in 0..result.clocks.size {
    result.clocks[clock] == point.gap(clock + 1, 0).units
  }

  Instant {
    states: @states,
    values: @values,
    clocks: range_list(0, point.moments.size - 2).map(clock => point.gap(clock + 1, 0).units),
    scale: point.scale,
  }
}

// The point has a value for each clock that the condition reads.
pub spec fn can_decide(point: Point, condition: Condition) -> Bool {
  point.scale > 0 and reads_first_clocks(condition, point.moments.size - 2)
}

// What a test means, for a clock that may show any fraction of a tick.
pub spec fn passes_at(test: ClockTest, point: Point) -> Bool {
  value = point.gap(test.clock + 1, 0).units
  time = test.time * point.scale
  match test.relation {
    :less => value < time
    :at_most => value <= time
    :equal => value == time
    :unequal => value != time
    :at_least => value >= time
    :more => value > time
  }
}

pub spec fn holds_in_some(cases: [Case], point: Point) -> Bool {
  any case in cases { all_hold(case, point) }
}

pub spec fn are_bare(cases: [Case]) -> Bool {
  every case in cases { case.is_empty() }
}

// The cases in which the test's result is `wanted`.
pub fn of_test(test: ClockTest, wanted: Bool) -> List<Case> {
  claim every point: Point {
    holds_in_some(result, point) == (passes_at(test, point) == wanted)
  }

  clock = zone_clock(test.clock)
  under = Constraint { left: clock, right: zero_clock, bound: below(test.time) }
  up_to = Constraint { left: clock, right: zero_clock, bound: at_most(test.time) }
  match (test.relation, wanted) {
    (:less, true) | (:at_least, false) => [[under]]
    (:at_most, true) | (:more, false) => [[up_to]]
    (:equal, true) | (:unequal, false) => [[up_to, under.negated()]]
    (:unequal, true) | (:equal, false) => [[under], [up_to.negated()]]
    (:at_least, true) | (:less, false) => [[under.negated()]]
    (:more, true) | (:at_most, false) => [[up_to.negated()]]
  }
}

pub fn of_upper_bound(test: ClockTest) -> Constraint {
  claim if meaning.is_upper_bound(test) { result.left == test.clock + 1 }
  claim every point: Point { result.holds_at(point) == passes_at(test, point) }

  [[only]] = of_test(test, true) else panic("an upper bound is a single constraint")
  only
}

// The cases in which the condition's result is `wanted`.
pub fn Situation.cases(
  self,
  condition: Condition,
  wanted: Bool,
  edit budget: Budget,
) -> List<Case> {
  claim if succeeds { Budget.spend never failed }
  claim if succeeds {
    every point: Point {
      if can_decide(point, condition) {
        holds_in_some(result, point) == (@at(point).holds(condition) == wanted)
      }
    }
  }

  claim if succeeds and reads_first_clocks(condition, 0) { are_bare(result) }

  match condition {
    :in_state(machine, state) => always_if((@states[machine] == state) == wanted)
    :clock(test) => of_test(test, wanted)
    :values(left, relation, right) =>
      always_if(relation.holds(left.value(@values), right.value(@values)) == wanted)
    :negation(inner) => @cases(inner, not wanted, edit budget)
    :all(parts) => @combined(parts, wanted, needs_all: wanted, budget: edit budget)
    :any(parts) => @combined(parts, wanted, needs_all: not wanted, budget: edit budget)
  }
}

fn Situation.combined(
  self,
  parts: [Condition],
  wanted: Bool,
  needs_all: Bool,
  edit budget: Budget,
) -> List<Case> {
  claim if succeeds { Budget.spend never failed }
  claim if succeeds {
    every point: Point {
      if point.scale > 0 and every part in parts { can_decide(point, part) } {
        holds_in_some(result, point) == combines(@at(point), parts, wanted, needs_all)
      }
    }
  }

  claim if succeeds and every part in parts { reads_first_clocks(part, 0) } { are_bare(result) }

  var found = always_if(needs_all)
  for at, part in parts {
    invariant every point: Point {
      if point.scale > 0 and every each in parts { can_decide(point, each) } {
        holds_in_some(found, point) == combines(@at(point), parts[..at], wanted, needs_all)
      }
    }

    more = @cases(part, wanted, edit budget)
    if needs_all { found = both(found, more, edit budget) } else { found.append(more) }
    if not needs_all and found.has([]) { return always_if(true) }
  }

  found
}

spec fn combines(now: Instant, parts: [Condition], wanted: Bool, needs_all: Bool) -> Bool {
  if needs_all {
    every part in parts { now.holds(part) == wanted }
  } else {
    any part in parts { now.holds(part) == wanted }
  }
}

pub fn always_if(holds: Bool) -> List<Case> {
  claim every point: Point { holds_in_some(result, point) == holds }

  if holds { [[]] } else { [] }
}

// The cases in which one of each list holds. Their number can double with each part of a condition,
// so they're paid for. Their order decides which run is shown.
pub fn both(firsts: [Case], seconds: [Case], edit budget: Budget) -> List<Case> {
  claim if succeeds {
    every point: Point {
      if point.scale > 0 {
        holds_in_some(result, point)
          == (holds_in_some(firsts, point) and holds_in_some(seconds, point))
      }
    }
  }

  claim if succeeds and are_bare(firsts) and are_bare(seconds) { are_bare(result) }

  if is_worth_pruning(firsts, seconds) {
    pruned_pairs(firsts, seconds, edit budget)
  } else {
    all_pairs(firsts, seconds, edit budget)
  }
}

// Up to this many cases cost little, and are left as written.
const few_cases = 32

// Past this many, comparing each with the rest takes too long, and the budget doesn't count that.
const many_cases = 4096

// Bounds on different things never make a case needless.
fn is_worth_pruning(firsts: [Case], seconds: [Case]) -> Bool {
  few_cases < firsts.size * seconds.size <= many_cases
    and firsts.any(first => seconds.any(second => share_a_gap(first, second)))
}

// Joins each of the firsts to each of the seconds that it doesn't contradict, in that order.
fn all_pairs(firsts: [Case], seconds: [Case], edit budget: Budget) -> List<Case> {
  claim if succeeds {
    adds_pairs(result, [], firsts, seconds) and Budget.spend never failed
  }

  claim if succeeds and are_bare(firsts) and are_bare(seconds) { are_bare(result) }

  var found = List<Case>()
  for first in firsts {
    spec earlier = found
    for j, second in seconds {
      invariant adds_pairs(found, earlier, [first], seconds[..j])

      if contradict(first, second) { continue }
      add_case(edit found, joined(first, second), edit budget)
    }
  }

  found
}

// Covers the same points as `all_pairs`, but leaves out each pair that's within another case. A
// first that's within one of the seconds stands for all its pairs. Those lead, and cost nothing.
fn pruned_pairs(firsts: [Case], seconds: [Case], edit budget: Budget) -> List<Case> {
  claim if succeeds {
    adds_pairs(result, [], firsts, seconds) and Budget.spend never failed
  }

  claim if succeeds and are_bare(firsts) and are_bare(seconds) { are_bare(result) }

  var found = List<Case>(), to_join = List<Case>()
  for at, first in firsts {
    invariant every case in firsts[..at] { found.has(case) or to_join.has(case) }
    invariant every case in found { firsts.has(case) and is_within_some(case, seconds) }
    invariant every case in to_join { firsts.has(case) }

    if is_within_some(first, seconds) { found.push(first) } else { to_join.push(first) }
  }

  spec unchanged = found
  for i, first in to_join {
    invariant adds_pairs(found, unchanged, to_join[..i], seconds)

    spec earlier = found
    for j, second in seconds {
      invariant adds_pairs(found, earlier, [first], seconds[..j])

      if contradict(first, second) { continue }
      pair = joined(first, second)
      if is_within_some(pair, found) { continue }
      found.retain(known => not is_within(known, pair))
      add_case(edit found, pair, edit budget)
    }
  }

  found
}

// `found` holds just where `earlier` does, or where one of the firsts and one of the seconds do.
spec fn adds_pairs(found: [Case], earlier: [Case], firsts: [Case], seconds: [Case]) -> Bool {
  every point: Point {
    if point.scale > 0 {
      holds_in_some(found, point)
        == (holds_in_some(earlier, point)
          or (holds_in_some(firsts, point) and holds_in_some(seconds, point)))
    }
  }
}

// A case is paid for unless it's the only one.
fn add_case(edit cases: List<Case>, take case: Case, edit budget: Budget) {
  claim if succeeds {
    every point: Point {
      if point.scale > 0 {
        holds_in_some(cases, point)
          == (holds_in_some(old cases, point) or all_hold(old case, point))
      }
    }
  }

  if not cases.is_empty() { budget.spend() }
  cases.push(case)
}

// The constraints of both cases, apart from those that the other's make needless.
fn joined(first: Case, second: Case) -> Case {
  claim every point: Point {
    if point.scale > 0 {
      all_hold(result, point) == (all_hold(first, point) and all_hold(second, point))
    }
  }

  added = second.filter(each => not implies(first, each))
  first.filter(each => not implies(added, each)) + added
}

pub fn is_within_some(inner: Case, cases: [Case]) -> Bool {
  claim every point: Point {
    if result and point.scale > 0 and all_hold(inner, point) { holds_in_some(cases, point) }
  }

  cases.any(outer => is_within(inner, outer))
}

fn is_within(inner: Case, outer: Case) -> Bool { outer.all(each => implies(inner, each)) }

fn implies(case: Case, other: Constraint) -> Bool {
  case.any(each => each.has_gap_of(other) and not other.bound.is_tighter_than(each.bound))
}

fn share_a_gap(first: Case, second: Case) -> Bool {
  first.any(a => second.any(b => a.has_gap_of(b)))
}

pub fn contradict(first: Case, second: Case) -> Bool {
  claim if result {
    every point: Point {
      if point.scale > 0 { not (all_hold(first, point) and all_hold(second, point)) }
    }
  }

  first.any(a => second.any(b => {
    a.left == b.right and a.right == b.left and a.bound.plus(b.bound).is_tighter_than(at_most(0))
  }))
}
