// Explores a network's zones breadth first, until it finds an ending or has seen them all.
import ./budget { Budget }
import ./cases { Case, Situation }
import ./ceilings
import ./deadlines
import ./meaning
import ./model { Action, Deadline }
import ./network { Move, Network, Outlook }
import ./runs { Step }
import ./zone_sets { ZoneSet }
import ./zones { Point, Zone, all_hold }

part search_proofs, search_runs

// A move, with the bounds that hold while the machines wait to take it.
pub data Stage { stay: Case, move: Move }

pub type Outcome = found(List<Stage>) | exhausted(List<Place>)

// A situation, and the clock values that it's been reached with.
pub data Place {
  situation: Situation,
  stay: Case,
  ceilings: ceilings.Row,
  survey: Survey? = none,  // This is left until a zone gets here.
  zones: ZoneSet = ZoneSet(),
  origins: List<Origin?> = [],  // One for each slot of `zones`. Only the start has none.
  explored: Size = 0,           // How many of those slots have been explored.
}

// Whether a finished search got here with a deadline running.
pub fn Place.has_wait(self) -> Bool { @situation.is_waiting and @explored > 0 }

fn Place.known_survey(self) -> read Survey {
  @survey else panic("a place is surveyed when it's first explored")
}

// The moves out of a place that a search has explored.
pub fn Place.exits(self) -> [Exit] { @known_survey().exits }

pub fn Place.stage(self, take move: Move) -> Stage { Stage { stay: @stay, move } }

// The last stage of a path, in which the machines only wait here until the guard holds.
pub fn Place.wait_until(self, take guard: Case) -> Stage { @stage(Move { actions: [], guard }) }

pub data Survey { exits: List<Exit>, endings: List<Move> }
pub data Exit { move: Move, target: Size }
pub data Node { place: Size, slot: Size }
pub data Origin { parent: Node, exit: Size }

type Search {
  network: read Network,
  places: List<Place> = [],
  place_numbers: Map<Situation, Size> = Map(),
  queue: Deque<Size> = Deque(),  // Each place is here once for each slot that's still to explore.
}
  claim is_faithful(@network, @places)
  claim every situation, number in @place_numbers {
    number < @places.size and @places[number].situation == situation
  }

// The places hold every point that waiting leads to, from this one in this place.
pub spec fn has_arrived(places: [Place], number: Int, point: Point) -> Bool {
  opaque
  0 <= number < places.size and every later: Point {
    if later.is_after(point) and all_hold(places[number].stay, later) {
      places[number].zones.has(later)
    }
  }
}

// The point is no ending, and the places hold all that any move from it leads to.
pub spec fn is_followed(places: [Place], number: Int, point: Point) -> Bool {
  opaque
  0 <= number < places.size
    and places[number].survey is some(survey)
    and (every ending in survey.endings { not all_hold(ending.guard, point) })
    and every exit in survey.exits { is_taken(places, exit, point) }
}

pub spec fn is_taken(places: [Place], exit: Exit, point: Point) -> Bool {
  if all_hold(exit.move.guard, point) {
    has_arrived(places, exit.target, point.with_resets(exit.move.resets))
  } else {
    true
  }
}

pub spec fn is_start(point: Point, width: Int) -> Bool {
  point.scale > 0 and point.moments.size == width and point.moments.all(moment => moment == 0)
}

// An exhausted search holds every point that any run of moves and delays can reach, and none of
// them is an ending. So no run of the model breaks the goal.
pub fn explore(network: Network, edit budget: Budget) -> Outcome {
  claim if succeeds and result is :exhausted(_) and network.is_timed {
    runs.is_kept(network.model, network.goal)
  }

  claim if succeeds and result is :exhausted(places) { is_exhausted(network, places) }
  claim if succeeds { Budget.spend never failed }

  var search = Search(network, edit budget)
  while search.queue.first() is some(number) {
    invariant identical(search.network, network), search.is_under_way()

    spec before = search
    node = Node { place: number, slot: search.places[number].explored }
    if search.follow(node, edit budget) is some(ending) {
      return :found(path_to(search.places, node) + [search.places[number].stage(ending)])
    }

    proof stays_under_way(before, search)
    prove search.queue.first() == number
    prove search.places[number].explored == node.slot
    search.mark_explored(number)
  }

  proof ends_exhausted(search)
  proof if network.is_timed { keeps_goal(network, search.places) }
  :exhausted(search.places)
}

fn Search.new(network: Network, edit budget: Budget) -> Search {
  claim if succeeds { identical(result.network, network) and result.is_under_way() }

  var search = Search { network }
  start = search.place_number(network.start(edit budget))
  prove start == 0
  search.arrive(start, zones.at_zero(network.width), none, edit budget)
  prove is_settled(search.places) by { unfold is_settled(search.places) }
  search
}

fn Search.mark_explored(edit self, number: Size) {
  proved require @is_under_way(), @queue.first() == number, number < @places.size
  proved require is_slot_followed(@places, number, @places[number].explored)
  claim @is_under_way(), identical(@network, old @network)

  _ = @queue.pop_front()
  @places[number].explored += 1
  proof settles_one_more(old @places, @places, number)
}

// Takes every move from a node's zone, unless it can end a counterexample, which it then returns.
fn Search.follow(edit self, node: Node, edit budget: Budget) -> Move? {
  claim if succeeds { @continues(old self) }
  claim if succeeds and result is none { is_slot_followed(@places, node.place, node.slot) }

  zone = @places[node.place].zones.slots[node.slot] else return none
  @survey(node.place, edit budget)
  endings = @places[node.place].known_survey().endings
  if endings.first_where(ending => zone.meets_all(ending.guard)) is some(ending) { return ending }

  // A step's cases may overlap, so that many in a row lead to the same zone.
  var latest: (Size, Zone)? = none
  spec surveyed = self
  spec exits = @places[node.place].exits()

  // Arriving changes the places, so a loop over the exits themselves would have to copy them all.
  for at in 0..@places[node.place].exits().size {
    invariant @continues(surveyed)
    invariant every k in 0..at, point: Point {
      if zone.has(point) { is_taken(@places, exits[k], point) }
    }

    invariant if latest is some((target, known)) {
      target < @places.size and every point: Point {
        if known.has(point) { has_arrived(@places, target, point) }
      }
    }

    exit = @places[node.place].exits()[at]
    next = after_move(zone, exit.move) else continue
    if latest is some((target, known)) and target == exit.target and known == next { continue }
    latest = (exit.target, next)
    spec before = self
    @arrive(exit.target, next, Origin { parent: node, exit: at }, edit budget)
    proof continues_twice(surveyed, before, self)
    proof keeps_arrivals(before.places, @places)
  }

  proof continues_twice(old self, surveyed, self)
  prove every point: Point {
    if zone.has(point) { is_followed(@places, node.place, point) }
  }

  none
}

fn Search.place_number(edit self, take situation: Situation) -> Size {
  claim @continues(old self)
  claim result < @places.size, @places[result].situation == old situation
  claim if (old @place_numbers).is_empty() { result == (old @places).size }

  if @place_numbers.get(situation) is some(known) { return known }
  @place_numbers[situation] = @places.size
  stay = @network.stay(situation)
  ceilings = @network.ceilings_at(situation)
  @places.push(Place { situation, stay, ceilings })
  @places.size - 1
}

// Gives the place its survey, unless it has one.
fn Search.survey(edit self, place: Size, edit budget: Budget) {
  claim if succeeds {
    @continues(old self) and place < @places.size and @places[place].survey is not none
  }

  if @places[place].survey is not none { return }
  outlook = @network.outlook(@places[place].situation, edit budget)
  var exits = List<Exit>()
  spec listed = outlook
  for at, (move, situation) in take outlook.moves {
    invariant @continues(old self), exits.size == at
    invariant every k, exit in exits {
      exit.move == listed.moves[k].0
        and exit.target < @places.size
        and @places[exit.target].situation == listed.moves[k].1
    }

    spec before = self
    exits.push(Exit { move, target: @place_number(situation) })
    proof continues_twice(old self, before, self)
  }

  survey = Survey { exits, endings: outlook.endings }
  prove records(@places, survey, listed)
  @places[place].survey = survey
}

pub fn after_move(zone: Zone, move: Move) -> Zone? {
  claim every point: Point {
    if zone.has(point) and all_hold(move.guard, point) {
      result is some(next) and next.has(point.with_resets(move.resets))
    }
  }

  if not move.guard.all(constraint => zone.can_meet(constraint)) { return none }
  var next = copy zone
  if not next.constrain_all(move.guard) { return none }
  for clock in move.resets { next.reset(clock) }
  next
}

// Lets time pass in the place, and queues the zone if it has anything new.
fn Search.arrive(edit self, number: Size, take zone: Zone, origin: Origin?, edit budget: Budget) {
  claim if succeeds { @continues(old self) }
  claim if succeeds {
    every point: Point {
      if (old zone).has(point) { has_arrived(@places, number, point) }
    }
  }

  edit place = @places[number]
  zone.let_time_pass()
  if not zone.constrain_all(place.stay) { return }
  zone.widen(place.ceilings)
  if not place.zones.add(zone) { return }
  budget.spend()
  place.origins.push(origin)
  @queue.push_back(number)
}

// The moves that led from the start to this node.
pub fn path_to(places: [Place], last: Node) -> List<Stage> {
  var path = List<Stage>(), node = last
  while places[node.place].origins[node.slot] is some(origin) {
    node = origin.parent
    place = places[node.place]
    path.push(place.stage(place.exits()[origin.exit].move))
  }

  path.reverse()
  path
}
