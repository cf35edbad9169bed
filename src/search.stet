// Explores a network's zones breadth first, until it finds an ending or has seen them all.
import ./budget { Budget }
import ./cases { Case, Situation }
import ./network { Move, Network }
import ./zone_sets { ZoneSet }
import ./zones { Zone }
import ./ceilings

// A move, with the bounds that hold while the machines wait to take it.
pub data Stage { stay: Case, move: Move }

pub type Outcome = found(List<Stage>) | exhausted(List<Place>)

// A situation, and the clock values that it's been reached with.
pub data Place {
  situation: Situation,
  stay: Case,
  ceilings: ceilings.Row,
  survey: Survey? = none,  // This is left until a zone gets here.
  zones: ZoneSet = ZoneSet(),
  origins: List<Origin?> = [],  // One for each slot of `zones`. Only the start has none.
}

pub data Survey { exits: List<Exit>, endings: List<Move> }
pub data Exit { move: Move, target: Size }
pub data Node { place: Size, slot: Size }
pub data Origin { parent: Node, exit: Size }

type Search {
  network: read Network,
  places: List<Place> = [],
  place_numbers: Map<Situation, Size> = Map(),
  queue: Deque<Node> = Deque(),
}

pub fn explore(network: Network, edit budget: Budget) -> Outcome {
  var search = Search { network }
  start = search.place_number(network.start(edit budget))
  search.arrive(start, zones.at_zero(network.width), none, edit budget)
  while search.queue.pop_front() is some(node) {
    zone = search.places[node.place].zones.slots[node.slot] else continue
    survey = search.survey(node.place, edit budget)
    if survey.endings.first_where(ending => zone.meets_all(ending.guard)) is some(ending) {
      return :found(path_to(search.places, node, ending))
    }

    for at, exit in survey.exits {
      next = after_move(zone, exit.move) else continue
      search.arrive(exit.target, next, Origin { parent: node, exit: at }, edit budget)
    }
  }

  :exhausted(search.places)
}

fn Search.place_number(edit self, take situation: Situation) -> Size {
  if @place_numbers.get(situation) is some(known) { return known }
  @place_numbers[situation] = @places.size
  stay = @network.stay(situation)
  ceilings = @network.ceilings_at(situation)
  @places.push(Place { situation, stay, ceilings })
  @places.size - 1
}

fn Search.survey(edit self, place: Size, edit budget: Budget) -> Survey {
  if @places[place].survey is some(known) { return known }
  outlook = @network.outlook(@places[place].situation, edit budget)
  var exits = List<Exit>()
  for (move, situation) in take outlook.moves {
    exits.push(Exit { move, target: @place_number(situation) })
  }

  survey = Survey { exits, endings: outlook.endings }
  @places[place].survey = survey
  survey
}

fn after_move(zone: Zone, move: Move) -> Zone? {
  if not move.guard.all(constraint => zone.can_meet(constraint)) { return none }
  var next = copy zone
  if not next.constrain_all(move.guard) { return none }
  for clock in move.resets { next.reset(clock) }
  next
}

// Lets time pass in the place, and queues the zone if it has anything new.
fn Search.arrive(edit self, number: Size, take zone: Zone, origin: Origin?, edit budget: Budget) {
  edit place = @places[number]
  zone.let_time_pass()
  if not zone.constrain_all(place.stay) { return }
  zone.widen(place.ceilings)
  if not place.zones.add(zone) { return }
  budget.spend()
  @queue.push_back(Node { place: number, slot: place.origins.size })
  place.origins.push(origin)
}

// The moves that led from the start to this node, and then the ending.
pub fn path_to(places: [Place], last: Node, ending: Move) -> List<Stage> {
  var path: List<Stage> = [Stage { stay: places[last.place].stay, move: ending }], node = last
  while places[node.place].origins[node.slot] is some(origin) {
    node = origin.parent
    place = places[node.place]
    survey = place.survey else panic("a place is surveyed before it's left")
    path.push(Stage { stay: place.stay, move: survey.exits[origin.exit].move })
  }

  path.reverse()
  path
}
