// Follows a run in which time has stopped, on to where the cause shows.
//
// Time counts as stopped once it's bound to stop. Healthy machines may still have steps to take
// then, and the one at fault may not yet be in the state that it can't leave.
import graph
import ./budget { Budget }
import ./search { Place, Stage }
import ./zones { Zone }

// A place, and a zone with all the points that waiting there leads to.
pub data Spot { place: Size, zone: Zone }

// The moves that lead on to a spot from which there are none, or they only go in circles.
pub data DeadEnd { path: List<Stage>, end: Spot }

// `places` are those of a finished search, and time has stopped at every point of the zone.
pub fn find(places: [Place], place: Size, take zone: Zone, edit budget: Budget) -> DeadEnd {
  claim if succeeds { Budget.spend never failed }

  start = arrival(places, place, zone)
  var spots: List<Spot> = [start], numbers = Map.of_pairs([(start, 0)])
  var successors = List<List<Int>>(), origins: List<(Int, Stage)?> = [none]
  while successors.size < spots.size {
    from = successors.size
    var targets = List<Int>()
    for (stage, next) in moves_from(places, spots[from]) {
      budget.spend()
      target = numbers.get_or_insert(next, spots.size)
      targets.push(target)
      if target < spots.size { continue }
      spots.push(next)
      origins.push((from, stage))
    }

    successors.push(targets)
  }

  // A healthy machine that's in a circle is pressed for time at only some of its spots.
  last = in_closed_circles(successors).min_by(number => pressing_bounds(places, spots[number]))
    else panic("every walk through a finite graph can end in a closed circle")
  var path = List<Stage>(), at = last
  while origins[at] is some((from, stage)) {
    path.push(stage)
    at = from
  }

  path.reverse()
  DeadEnd { path, end: spots[last] }
}

fn moves_from(places: [Place], spot: Spot) -> List<(Stage, Spot)> {
  place = places[spot.place]
  place.exits().filter_map(exit => {
    zone = try search.after_move(spot.zone, exit.move)
    (place.stage(exit.move), arrival(places, exit.target, zone))
  })
}

fn arrival(places: [Place], place: Size, take zone: Zone) -> Spot {
  zone.let_time_pass()
  if not zone.constrain_all(places[place].stay) { panic("a finished search met no faulty step") }
  zone.widen(places[place].ceilings)
  Spot { place, zone }
}

// The nodes that can be reached again from all that they lead to, in order.
fn in_closed_circles(successors: [List<Int>]) -> List<Int> {
  circles = graph.Graph.of_lists(successors).strongly_connected_components()
  var is_closed = List.filled(circles.count, true)
  for node, targets in successors {
    circle = circles.labels[node]
    if targets.any(target => circles.labels[target] != circle) { is_closed[circle] = false }
  }

  List.filled_by(successors.size, node => node).filter(node => is_closed[circles.labels[node]])
}

// How many bounds of the machines' `while`s a spot reaches, and how many it only comes close to.
fn pressing_bounds(places: [Place], spot: Spot) -> (Int, Int) {
  tight = places[spot.place].stay.filter(each => spot.zone.at(each.left, each.right) == each.bound)
  (tight.count(each => not each.bound.is_strict()), tight.count(each => each.bound.is_strict()))
}
