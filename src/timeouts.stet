// Looks for a run in which a `while` runs out, and only another machine can let time go on.
//
// Clocks run together. So what will hold when one of them reaches its bound is already settled by
// their differences, and can be asked of the zones that a search has found.
import ./bounds { at_most, below }
import ./budget { Budget }
import ./cases { Case, Situation, zone_clock }
import ./meaning { Instant, WaitLength }
import ./model { Action, ClockTest }
import ./network { Network }
import ./runs
import ./search { Node, Place, Stage }
import ./zone_sets { ZoneSet }
import ./zones { Constraint, Point, Zone, all_hold, zero_clock }

part timeouts_proofs

// A bound of a machine's `while`, and one case in which the machine has an edge of its own to take.
data Timeout { bound: Constraint, guard: Case }

// When a clock shows `ticks`, or just before that if `lean` is -1, or just after if it's 1.
data Moment { clock: Size, ticks: Int, lean: Int }

// `places` are those of a finished search. Returns a path to where a timeout is missing, if one is.
pub fn find_missing(network: Network, places: [Place], edit budget: Budget) -> List<Stage>? {
  proved require search.is_exhausted(network, places)
  claim if succeeds { Budget.spend never failed }
  claim if succeeds and result is none { runs.has_timeouts(network.model) }

  for number, place in places {
    invariant every each in places[..number] { is_clear(network, each) }

    if place.zones.slots.is_empty() { continue }
    (slot, guard) = find_in(network, place, edit budget) else continue
    return search.path_to(places, Node { place: number, slot }) + [place.wait_until(guard)]
  }

  proof clears_every_run(network, places)
  none
}

// Returns a slot of the place's zones, and what has to hold at the end of a trace to it.
fn find_in(network: Network, place: Place, edit budget: Budget) -> (Size, Case)? {
  proved require network.is_stay(place.stay, place.situation)
  claim if succeeds and result is none { is_clear(network, place) }

  timeouts = timeouts_in(network, place.situation, edit budget)
  for machine, state in place.situation.states {
    invariant every k in 0..machine {
      every test in meaning.stay_of(network.model, k, place.situation.states[k]) {
        is_ready_for(place.zones, place.stay, last_moment(test), timeouts)
      }
    }

    tests = network.model.machines[machine].states[state].stay
    for at, test in tests {
      invariant every each in tests[..at] {
        is_ready_for(place.zones, place.stay, last_moment(each), timeouts)
      }

      last = last_moment(test)
      (slot, zone) = unready_part(place.zones, place.stay, last, timeouts) else continue
      return (slot, ending_in(zone, place.stay, last, timeouts))
    }
  }

  proof clears_place(network, place, timeouts)
  none
}

fn timeouts_in(network: Network, situation: Situation, edit budget: Budget) -> List<Timeout> {
  claim if succeeds {
    every timeout in result { is_real(network, situation, timeout) }
  }

  var timeouts = List<Timeout>()
  for machine, state in situation.states {
    invariant every timeout in timeouts { is_real(network, situation, timeout) }

    bounds = network.stay_of(machine, state)
    if bounds.is_empty() { continue }
    for action in network.leaving[machine][state] {
      invariant every timeout in timeouts { is_real(network, situation, timeout) }

      edge = network.model.edge(action)
      if edge.receives is not none { continue }
      guards = situation.cases(edge.guard, true, edit budget)
      proof are_real(network, situation, action, guards, bounds)
      timeouts.append(guards.flat_map(guard => bounds.map(bound => Timeout { bound, guard })))
    }
  }

  timeouts
}

// Some points of a place from which the machines may wait until `last`, and no timeout is then due.
fn unready_part(reached: ZoneSet, stay: Case, last: Moment, timeouts: [Timeout]) -> (Size, Zone)? {
  proved require last.lean < 1
  claim if result is none { is_ready_for(reached, stay, last, timeouts) }

  may_wait = last.foresee_all(stay)
  due = timeouts.map(timeout => timeout.is_due_at(last))

  // Most machines have an edge that's sure to be ready, whatever the other clocks show.
  if cases.is_within_some(may_wait, due) { return none }
  for slot, kept in reached.slots {
    invariant every each in reached.slots[..slot], point: Point {
      if each is some(zone) and zone.has(point) and all_hold(may_wait, point) {
        cases.holds_in_some(due, point)
      }
    }

    var zone = copy (kept else continue)
    if not zone.constrain_all(may_wait) { continue }
    if part_outside(zone, due) is some(part) { return (slot, part) }
  }

  none
}

// The case in which the machine's `while` will run out at that moment, with its edge ready.
fn Timeout.is_due_at(self, last: Moment) -> Case {
  claim every point: Point {
    if last.suits(point) and last.lean < 1 and all_hold(result, point) { @is_due(last, point) }
  }

  [last.next().foresee(@bound.negated())] + last.foresee_all(@guard)
}

// Some points of the zone that meet none of the cases, if there are any.
fn part_outside(take zone: Zone, covers: [Case]) -> Zone? {
  claim every point: Point {
    if result is none and (old zone).has(point) { cases.holds_in_some(covers, point) }
  }

  at = covers.find_where(cover => zone.meets_all(cover)) else return zone
  for piece in take zone.outside(covers[at]) {
    if part_outside(piece, covers[at + 1..]) is some(part) { return part }
  }

  none
}

// A widened zone has points that are never reached, though each behaves like one that is. So this
// describes part of the zone only by what will hold at the last moment. A trace stops short of a
// `<` by a tick at most, where the edges that won't be ready already aren't.
fn ending_in(take zone: Zone, stay: Case, last: Moment, timeouts: [Timeout]) -> Case {
  var ending = last.foresee_all(stay)
  ending.push(Constraint {
    left: zero_clock,
    right: last.clock,
    bound: at_most(-(last.ticks + last.lean)),
  })

  for timeout in timeouts {
    may_go_on = last.next().foresee(timeout.bound)
    if zone.constrain(may_go_on) {
      ending.push(may_go_on)
      continue
    }

    unmet = timeout.guard
        .map(each => each.negated())
        .first_where(each => zone.can_meet(last.foresee(each)))
      else panic("no timeout is due from this zone")
    _ = zone.constrain(last.foresee(unmet))
    ending.append([unmet, last.foresee(unmet)])
  }

  ending
}

// The last moment at which a bound of a `while` holds.
fn last_moment(test: ClockTest) -> Moment {
  Moment { clock: zone_clock(test.clock), ticks: test.time, lean: -Int(test.relation is :less) }
}

fn Moment.next(self) -> Moment { Moment { ..self, lean: @lean + 1 } }

// The constraint that holds now, just if the given one will hold at this moment.
fn Moment.foresee(self, constraint: Constraint) -> Constraint {
  claim every point: Point {
    if @suits(point) {
      result.holds_at(point) == constraint.holds_at(@seen_from(point))
    }
  }

  Constraint { left, right, bound } = constraint
  growth = Int(right == zero_clock) - Int(left == zero_clock)  // What time does to the difference.
  ticks = bound.ticks() - growth * @ticks
  is_strict = if growth * @lean == 0 { bound.is_strict() } else { growth * @lean > 0 }
  Constraint {
    left: if left == zero_clock { @clock } else { left },
    right: if right == zero_clock { @clock } else { right },
    bound: if is_strict { below(ticks) } else { at_most(ticks) },
  }
}

fn Moment.foresee_all(self, case: Case) -> Case {
  claim every point: Point {
    if @suits(point) { all_hold(result, point) == all_hold(case, @seen_from(point)) }
  }

  case.map(each => @foresee(each))
}
