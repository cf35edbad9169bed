// Measures the longest that any run waits for a deadline's response.
//
// A search against the longest limit that there can be forgets nothing about the stopwatch. So if
// no run breaks that limit, the worst time is the loosest bound on the stopwatch in any zone.
import ./bounds { Bound }
import ./budget { Budget, OutOfBudget }
import ./cases
import ./checker { Verdict }
import ./deadlines
import ./endless
import ./meaning
import ./model { Deadline, Goal, Model }
import ./network { Network }
import ./replay { Trace }
import ./runs
import ./search { Node, Place, Stage }
import ./times { max_ticks, ticks_per_millisecond }
import ./zones { Point }

pub type Worst = measured(Measurement) | beyond_any_limit | no_wait | undecided

// The worst time is that of the tightest limit that holds, which is strict if no run reaches it.
pub data Measurement { limit: Deadline, tightest: Deadline, trace: Trace }

// What an answer says of the runs of a model.
pub spec fn Worst.is_true(self, model: Model, deadline: Deadline) -> Bool {
  opaque
  match self {
    :measured(found) => found.limit == deadline
      and runs.has_same_waits(found.tightest, deadline)
      and runs.is_kept(model, :limit(:deadline(found.tightest)))
      and is_never_tighter(model, found.tightest)
      and is_worst_run(model, found)
    // Even a wait that ends at once breaks `before 0s`.
    :no_wait =>
      runs.is_kept(model, :limit(:deadline(Deadline { ..deadline, time: 0, is_strict: true })))
    :beyond_any_limit | :undecided => true
  }
}

spec fn is_never_tighter(model: Model, tightest: Deadline) -> Bool {
  every other: Deadline {
    if runs.is_tighter(other, tightest) { not runs.is_kept(model, :limit(:deadline(other))) }
  }
}

// The trace is a run of the model that ends in a wait of the worst time, or if no run reaches that,
// at most 1ms short of it. If any run breaks the limit, this one does.
spec fn is_worst_run(model: Model, found: Measurement) -> Bool {
  Measurement { limit, tightest, trace } = found
  scale = replay.exact(trace.run).scale
  shortfall = if tightest.is_strict { 1000 } else { 0 }
  trace.finding is :missed(mark, waited)
    and runs.has_same_waits(mark, tightest)
    and trace.is_true(model, :limit(:deadline(mark)))
    and waited >= (tightest.time - shortfall) * scale
    and (runs.is_kept(model, :limit(:deadline(limit))) or meaning.is_too_long(waited, scale, limit))
}

// `soundness` and `verdict` are the verdicts on the model and on the deadline.
pub fn measure(
  model: Model,
  deadline: Deadline,
  soundness: Verdict,
  verdict: Verdict,
  budget_size: Size,
) -> Worst {
  claim result.is_true(model, deadline)
  claim if result is not :undecided {
    soundness is :proved(_) and verdict is :proved(_) | :broken(_)
  }

  claim if result is not :undecided and verdict is :proved(_) { Budget.spend never failed }

  // Whichever search gave the answer didn't run out of its budget.
  claim if result is not :undecided {
    (last find returned answer and result == answer)
      or (result is :beyond_any_limit and is_known_endless returned true)
  }

  if soundness is not :proved(_) or verdict is :out_of_budget | :unfounded { return :undecided }
  if verdict is :broken(_) and is_known_endless(model, deadline, budget_size) {
    return :beyond_any_limit
  }

  var budget = Budget(budget_size)
  find(model, deadline, edit budget) catch OutOfBudget {} { :undecided }
}

// This is only a short cut, and can cost far more than measuring, so it has a budget of its own.
fn is_known_endless(model: Model, deadline: Deadline, budget_size: Size) -> Bool {
  claim if result { Budget.spend never failed }

  var budget = Budget(budget_size)
  endless.has_endless_wait(model, deadline, edit budget) catch OutOfBudget {} { false }
}

fn find(model: Model, deadline: Deadline, edit budget: Budget) -> Worst {
  claim if succeeds {
    result.is_true(model, deadline) and Budget.spend never failed
  }

  goal = Goal.limit(:deadline(Deadline { ..deadline, time: max_ticks, is_strict: false }))
  network = Network(model, goal)
  :exhausted(places) = search.explore(network, edit budget) else return :beyond_any_limit
  (node, bound) = longest_wait(places, network.stopwatch()) else {
    proof search.keeps_limit(network, places, Deadline { ..deadline, time: 0, is_strict: true })
    return :no_wait
  }

  tightest = Deadline { ..deadline, time: bound.ticks(), is_strict: bound.is_strict() }
  proof search.keeps_limit(network, places, tightest)
  confirm_tightest(model, places, node, tightest)
  trace = trace_to(model, places, node, trace_mark(tightest, deadline))
  proof runs.keeps_looser(model, tightest, deadline)
  :measured(Measurement { limit: deadline, tightest, trace })
}

// The first node in which the stopwatch runs for longest, and the bound on it there.
fn longest_wait(places: [Place], stopwatch: Size) -> (Node, Bound)? {
  claim every place in places { is_covered(result, place, place.zones.slots.size, stopwatch) }

  var longest: (Node, Bound)? = none
  for number, place in places {
    if not place.situation.is_waiting { continue }
    for slot, kept in place.zones.slots {
      zone = kept else continue
      bound = zone.upper_bound(stopwatch)
      if longest is some((_, known)) and not known.is_tighter_than(bound) { continue }
      longest = (Node { place: number, slot }, bound)
    }
  }

  longest
}

// The bound holds for every wait in the place's first `count` slots.
spec fn is_covered(longest: (Node, Bound)?, place: Place, count: Int, stopwatch: Size) -> Bool {
  every at, kept in place.zones.slots, point: Point {
    if at < count and place.situation.is_waiting and kept is some(zone) and zone.has(point) {
      longest is some((_, bound)) and bound.allows(point.gap(stopwatch, 0))
    }
  }
}

// Replays a run that breaks the next tighter limit. The trace that's printed may stop short of
// that.
fn confirm_tightest(model: Model, places: [Place], node: Node, tightest: Deadline) {
  claim is_never_tighter(model, tightest)

  tighter = Deadline {
    ..tightest,
    time: tightest.time - Int(tightest.is_strict),
    is_strict: not tightest.is_strict,
  }

  trace = trace_to(model, places, node, tighter)
  proof runs.breaks_tighter(model, tighter, replay.exact(trace.run))
}

// The trace of a worst run goes on until it breaks this limit.
fn trace_mark(tightest: Deadline, deadline: Deadline) -> Deadline {
  if not tightest.is_strict { return Deadline { ..tightest, is_strict: true } }
  nearly = max(tightest.time - ticks_per_millisecond, 0)
  is_narrowly_broken = nearly <= deadline.time < tightest.time
  if is_narrowly_broken { deadline } else { Deadline { ..tightest, time: nearly } }
}

// A run that goes to the node, and waits there until it breaks the limit.
fn trace_to(model: Model, places: [Place], node: Node, limit: Deadline) -> Trace {
  claim result.is_true(model, :limit(:deadline(limit)))

  goal = Goal.limit(:deadline(limit))
  [guard] = cases.of_test(deadlines.in_time(limit, model.clocks.size), false)
    else panic("being late is a single case")
  ending = places[node.place].wait_until(guard)
  checker.trace_of(Network(model, goal), search.path_to(places, node) + [ending])
}
