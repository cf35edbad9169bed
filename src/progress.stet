// Looks for a reachable point at which time has stopped.
//
// That's a point from which no run lets another tick pass, either because a machine has to leave
// its state and can't, or because it can only go round in circles. If there's none, every run can
// be carried on for ever. This works backward from the points that can simply wait for a tick, with
// the stopwatch showing how much of that tick has passed.
import ./bounds { at_most }
import ./budget { Budget }
import ./cases { Case }
import ./dead_ends
import ./network { Move }
import ./search { Node, Place, Stage }
import ./zone_sets { ZoneSet }
import ./zones { Constraint, Zone, zero_clock }

type Progress {
  hulls: List<Zone?>,     // For each place that was reached, one zone around all of its zones.
  lively: List<ZoneSet>,  // For each place, points from which the stopwatch can reach a tick.
  queue: Deque<Node> = Deque(),
}

// A move into some place.
data Entrance { source: Size, move: read Move }

// `places` are those of a finished search. Returns a path to where time stops, if it does.
pub fn find_stop(places: [Place], stopwatch: Size, edit budget: Budget) -> List<Stage>? {
  claim if succeeds { Budget.spend never failed }

  var progress = Progress {
    hulls: places.map(place => place.zones.hull()),
    lively: List.filled(places.size, ZoneSet()),
  }

  progress.work_backward(places, stopwatch, edit budget)
  for number, place in places {
    hull = progress.hulls[number] else continue
    lively = progress.lively[number]
    if stuck_part(hull, lively, stopwatch, edit budget) is none { continue }
    for slot, kept in place.zones.slots {
      zone = kept else continue
      stuck = stuck_part(zone, lively, stopwatch, edit budget) else continue
      dead_end = dead_ends.find(places, number, stuck, edit budget)
      end = places[dead_end.end.place]
      ending = end.wait_until(look_alikes(dead_end.end.zone, end.ceilings))
      return search.path_to(places, Node { place: number, slot }) + dead_end.path + [ending]
    }
  }

  none
}

fn Progress.work_backward(edit self, places: [Place], stopwatch: Size, edit budget: Budget) {
  claim if succeeds { Budget.spend never failed }

  // At exactly one tick, so that the search can go back by no more than that.
  has_ticked = [
    Constraint { left: zero_clock, right: stopwatch, bound: at_most(-1) },
    Constraint { left: stopwatch, right: zero_clock, bound: at_most(1) },
  ]
  var entrances = List.filled(places.size, List<Entrance>())
  for source, place in places {
    hull = @hulls[source] else continue
    for exit in place.exits() {
      if not hull.meets_all(exit.move.guard) { continue }
      entrances[exit.target].push(Entrance { source, move: exit.move })
    }

    var ticked = copy hull
    if ticked.constrain_all(has_ticked) { @add(source, ticked, edit budget) }
  }

  while @queue.pop_front() is some(node) {
    zone = @lively[node.place].slots[node.slot] else continue
    for entrance in entrances[node.place] {
      earlier = before_move(zone, entrance.move) else continue
      @add(entrance.source, earlier, edit budget)
    }
  }
}

fn before_move(zone: Zone, move: Move) -> Zone? {
  var earlier = copy zone
  for clock in move.resets {
    if not earlier.undo_reset(clock) { return none }
  }

  if earlier.constrain_all(move.guard) { earlier } else { none }
}

// Adds the points of a place that can wait there until they're in the zone. The hull keeps them
// within the place's stay.
fn Progress.add(edit self, place: Size, take zone: Zone, edit budget: Budget) {
  hull = @hulls[place] else panic("a move starts from a place that was reached")
  if not zone.intersect(hull) { return }
  zone.let_time_rewind()
  if not zone.intersect(hull) { panic("rewinding a zone only adds to it") }
  slot = @lively[place].slots.size
  if not @lively[place].add(zone) { return }
  budget.spend()
  @queue.push_back(Node { place, slot })
}

// Some points of the zone that can't let a whole tick pass.
fn stuck_part(zone: Zone, lively: ZoneSet, stopwatch: Size, edit budget: Budget) -> Zone? {
  var start = copy zone
  if not start.constrain(zones.is_zero(stopwatch)) { panic("the search left the stopwatch free") }
  lively.missing_part(start, edit budget)
}

// A widened zone has points that are never reached, though each behaves like one that is. So this
// describes part of the zone in a way that such look-alikes meet too: exactly for the clocks that
// can be under their ceilings, and for the others, only that they're over.
fn look_alikes(take zone: Zone, ceilings: [Int?]) -> Case {
  var exact: List<Size> = [zero_clock], over = Case()
  for clock in 1..zone.width {
    ceiling = ceilings[clock] else continue
    is_under = Constraint { left: clock, right: zero_clock, bound: at_most(ceiling) }
    if zone.constrain(is_under) { exact.push(clock) } else { over.push(is_under.negated()) }
  }

  over + zone.constraints().filter(each => exact.has(each.left) and exact.has(each.right))
}
