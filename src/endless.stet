// Looks for a wait that can go on for ever, without following it for 1000h.
//
// Such a wait is in a place that has no `while`, or goes round a circle of zones. Not every circle
// will do, since ever shorter laps could fit in a finite time. But if some delay in it is above
// zero, and it resets every clock that it bounds from above, then each lap can take a fixed part of
// a tick. See "Efficient emptiness check for timed Büchi automata" (Herbreteau and others, 2012).
import graph
import ./budget { Budget }
import ./cases { Case }
import ./model { Deadline, Model }
import ./network { Move, Network }
import ./search { Place }
import ./zones { Zone, zero_clock }

// A place, and a zone that a move lands in there, before any time passes.
data Landing { place: Size, zone: Zone }

// A move that carries a wait on, between two places or between two landings.
data Link { from: Int, to: Int, stay: read Case, move: read Move, may_take_time: Bool = true }

// A depth-first walk through landings. A search lets a zone stand in for those that it includes,
// but here that would close circles that no run can go round.
type Walk {
  places: [Place],
  stopwatch: Size,            // It shows the time since the last move.
  ways_on: List<List<Link>>,  // For each place, the links that are worth following.
  landings: List<Landing> = [],
  numbers: Map<Landing, Int> = Map(),
  is_visited: List<Bool> = [],
  links: List<Link> = [],
  links_checked: Size = 0,
}

pub fn has_endless_wait(model: Model, deadline: Deadline, edit budget: Budget) -> Bool {
  claim if succeeds { Budget.spend never failed }

  network = Network(model, :limit(:deadline(deadline)), is_timed: false)
  :exhausted(places) =
    search.explore(network, edit budget) else panic("a wait that isn't timed is never late")
  if places.any(place => place.has_wait() and place.stay.is_empty()) { return true }

  // A circle of landings is one of places too, so most waits that end need no walk at all.
  stopwatch = network.stopwatch()
  var ways_on = List.filled(places.size, List<Link>())
  for link in in_lasting_circles(places.size, links_of(places, stopwatch)) {
    ways_on[link.from].push(link)
  }

  var walk = Walk { places, stopwatch, ways_on }
  for number, place in places {
    if walk.ways_on[number].is_empty() { continue }

    // The last zones to be found are the likeliest to be on a circle, and not on the way to one.
    for kept in reverse place.zones.slots {
      zone = kept else continue
      if walk.finds_circle_from(Landing { place: number, zone }, edit budget) { return true }
    }
  }

  walk.has_circle()
}

// Looks for a circle each time that the links have doubled, so it may miss one in the latest.
fn Walk.finds_circle_from(edit self, take start: Landing, edit budget: Budget) -> Bool {
  claim if succeeds { Budget.spend never failed }

  var pending: List<Int> = [@number_of(start)]
  while pending.pop() is some(from) {
    if replace(edit @is_visited[from], true) { continue }
    landing = @landings[from]
    for way in copy @ways_on[landing.place] {
      for (next, may_take_time) in take @zones_after(landing.zone, way) {
        budget.spend()
        to = @number_of(Landing { place: way.to, zone: next })
        @links.push(Link { ..way, from, to, may_take_time })
        pending.push(to)
      }
    }

    if @links.size <= 2 * @links_checked { continue }
    if @has_circle() { return true }
    @links_checked = @links.size
  }

  false
}

// Where a link leads after a delay above zero, and after any delay if that's different. Each zone
// comes with whether time may pass on the way to it.
fn Walk.zones_after(self, start: Zone, way: Link) -> List<(Zone, Bool)> {
  var zone = copy start
  zone.reset(@stopwatch)
  zone.let_time_pass()
  if not zone.constrain_all(way.stay) { return [] }
  var whole = search.after_move(zone, way.move) else return []
  var delayed = copy whole
  may_take_time = delayed.constrain(zones.is_zero(@stopwatch).negated())
  whole.widen(@places[way.to].ceilings)
  delayed.widen(@places[way.to].ceilings)
  if delayed == whole { [(whole, may_take_time)] } else { [(delayed, true), (whole, false)] }
}

fn Walk.number_of(edit self, take landing: Landing) -> Int {
  if @numbers.get(landing) is some(known) { return known }
  @numbers[landing] = @landings.size
  @landings.push(landing)
  @is_visited.push(false)
  @landings.size - 1
}

fn Walk.has_circle(self) -> Bool {
  in_lasting_circles(@landings.size, @links).any(link => link.may_take_time)
}

fn links_of(places: [Place], stopwatch: Size) -> List<Link> {
  var links = List<Link>()
  for from, place in places {
    if not place.situation.is_waiting { continue }
    hull = place.zones.hull() else continue
    for exit in place.exits() {
      goes_on = places[exit.target].situation.is_waiting and not exit.move.resets.has(stopwatch)
      if not goes_on or not hull.meets_all(exit.move.guard) { continue }
      links.push(Link { from, to: exit.target, stay: place.stay, move: exit.move })
    }
  }

  links
}

// The links of the circles that reset every clock that they bound from above.
fn in_lasting_circles(node_count: Size, take links: List<Link>) -> List<Link> {
  loop {
    count = links.size
    shape = graph.Graph.from_edges(node_count, links.map(link => (link.from, link.to)))
      else panic("the links join nodes, and no more than a graph can hold")
    circles = shape.strongly_connected_components().labels
    links.retain(link => circles[link.from] == circles[link.to])
    var resets = Set<(u32, Size)>()
    for link in links {
      for clock in link.move.resets { resets.add((circles[link.from], clock)) }
    }

    links.retain(link => (link.stay + link.move.guard).all(each => {
      each.left == zero_clock or resets.has((circles[link.from], each.left))
    }))

    if links.size == count { return links }
  }
}
