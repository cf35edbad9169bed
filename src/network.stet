// What a model's machines can do from each situation, in terms of constraints on clocks.
import ./budget { Budget }
import ./cases { Case, Situation, both, zone_clock }
import ./ceilings { Ceilings }
import ./deadlines
import ./meaning { Instant, edge_of, has_edge }
import ./model { Action, ClockTest, Goal, Model, OutOfRange }
import ./zones { Point, all_hold }

part network_proofs

// A step, and one case in which it can be taken.
pub data Move { actions: List<Action>, guard: Case, resets: List<Size> = [] }

// What can happen in a situation: the moves, with where each leads, and the ways to end a
// counterexample. An ending with no actions is just a moment at which something is wrong.
pub data Outlook { moves: List<(Move, Situation)> = [], endings: List<Move> = [] }

pub type Network {
  pub readonly model: read Model,
  pub readonly width: Size,
  pub readonly goal: read Goal,
  pub readonly is_timed: Bool,  // If not, a deadline's waits start and end, but are never late.
  ceilings: Ceilings,
  // For each machine and state, the edges out of it.
  pub readonly leaving: List<List<List<Action>>>,
}
  claim meaning.is_well_formed(@model), meaning.suits(@goal, @model)
  claim @width == @model.clocks.size + 2
  claim every machine, by_state in @leaving {
    every state, actions in by_state {
      every action: Action {
        actions.has(action) == leaves(@model, action, machine, state)
      }
    }
  }

pub spec fn leaves(model: Model, action: Action, machine: Int, state: Int) -> Bool {
  has_edge(model, action) and action.machine == machine and edge_of(model, action).from == state
}

// The point has a value for each of the network's clocks.
pub spec fn Network.fits(self, point: Point) -> Bool {
  point.scale > 0 and point.moments.size == @width
}

pub fn Network.new(model: Model, goal: Goal, is_timed: Bool = true) -> Network {
  require model.is_fit_for(goal)
  claim result.model == model, result.goal == goal, result.is_timed == is_timed

  leaving = List.filled_by(model.machines.size, machine => edges_by_state(model, machine))
  width = zone_clock(model.clocks.size) + 1
  Network {
    model,
    width,
    goal,
    is_timed,
    ceilings: Ceilings(model, width, tests_of(goal)),
    leaving,
  }
}

fn edges_by_state(model: Model, machine: Size) -> List<List<Action>> {
  claim every state, actions in result {
    every action: Action { actions.has(action) == leaves(model, action, machine, state) }
  }

  var by_state = List.filled(model.machines[machine].states.size, List<Action>())
  for at, edge in model.machines[machine].edges {
    invariant every state, actions in by_state {
      every action: Action {
        actions.has(action) == (leaves(model, action, machine, state) and action.edge < at)
      }
    }

    by_state[edge.from].push(Action { machine, edge: at })
  }

  by_state
}

// The tests that a goal itself makes on the model's clocks.
fn tests_of(goal: Goal) -> List<ClockTest> {
  match goal {
    :soundness | :limit(:deadline(_)) => []
    :limit(:forbid(condition)) => condition.clock_tests()
  }
}

// A clock that comes after the model's own, for the checker to time things by.
pub fn Network.stopwatch(self) -> Size { @width - 1 }

pub spec fn Network.is_start(self, situation: Situation) -> Bool {
  situation.states.size == @model.machines.size
    and (every state in situation.states { state == 0 })
    and situation.values == @model.variables.map(variable => variable.initial)
    and if @goal is :limit(:deadline(deadline)) {
      situation.is_waiting == deadlines.without_clocks(situation).triggers(deadline, none, none)
    }
}

pub fn Network.start(self, edit budget: Budget) -> Situation {
  claim if succeeds { @is_start(result) }

  var start = Situation {
    states: List.filled(@model.machines.size, Size(0)),
    values: @model.variables.map(variable => variable.initial),
  }

  if @goal is :limit(:deadline(deadline)) {
    start.is_waiting = deadlines.wait_after(deadline, none, none, start, edit budget) is :started
  }

  start
}

pub fn Network.ceilings_at(self, situation: Situation) -> ceilings.Row {
  var row = @ceilings.at(situation.states)
  if @is_timed and situation.is_waiting and @goal is :limit(:deadline(deadline)) {
    row[@stopwatch()] = deadline.time
  }

  row
}

pub spec fn Network.is_stay(self, bounds: Case, situation: Situation) -> Bool {
  opaque
  every point: Point {
    if @fits(point) {
      all_hold(bounds, point) == situation.at(point).may_stay(@model)
    }
  }
}

// The bounds that clocks have to keep for the machines to stay as they are.
pub fn Network.stay(self, situation: Situation) -> Case {
  claim @is_stay(result, situation)

  var constraints = Case()
  for machine, state in situation.states {
    invariant every point: Point {
      if @fits(point) {
        all_hold(constraints, point) == every k in 0..machine {
          every test in meaning.stay_of(@model, k, situation.states[k]) {
            cases.passes_at(test, point)
          }
        }
      }
    }

    constraints.append(@stay_of(machine, state))
  }

  constraints
}

pub fn Network.stay_of(self, machine: Size, state: Size) -> Case {
  spec tests = meaning.stay_of(@model, machine, state)
  claim result.size == tests.size
  claim every at, test in tests {
    result[at].left == test.clock + 1
      and every point: Point { result[at].holds_at(point) == cases.passes_at(test, point) }
  }

  @model.machines[machine].states[state].stay.map(test => cases.of_upper_bound(test))
}

// Wherever a limit is broken, the outlook has an ending, and it covers every step of the model.
pub spec fn Network.is_outlook(self, outlook: Outlook, situation: Situation) -> Bool {
  opaque
  (every point: Point {
    if @fits(point) and @is_breach(situation, point) { has_ending(outlook.endings, point) }
  })
    and every point: Point, actions: List<Action> {
      if @fits(point) and situation.at(point).can_take(@model, actions) {
        @covers(outlook, situation, point, actions)
      }
    }
}

pub spec fn has_ending(endings: [Move], point: Point) -> Bool {
  any ending in endings { all_hold(ending.guard, point) }
}

pub spec fn Network.is_breach(self, situation: Situation, point: Point) -> Bool {
  match @goal {
    :soundness => false
    :limit(:forbid(condition)) => situation.at(point).holds(condition)
    :limit(:deadline(deadline)) => @is_timed
      and situation.is_waiting
      and meaning.is_too_long(@timed(point), point.scale, deadline)
  }
}

// What the stopwatch shows.
pub spec fn Network.timed(self, point: Point) -> Int { point.gap(@width - 1, 0).units }

// Some move does what the step does. For a faulty step, the check of soundness has an ending.
pub spec fn Network.covers(
  self,
  outlook: Outlook,
  situation: Situation,
  point: Point,
  actions: [Action],
) -> Bool {
  opaque
  now = situation.at(point)
  if now.after(@model, actions) is none {
    return @goal is not :soundness or not now.may_stay(@model) or has_ending(outlook.endings, point)
  }

  any (move, target) in outlook.moves {
    all_hold(move.guard, point)
      and @leads_to(situation, point, actions, target, point.with_resets(move.resets))
  }
}

// The step leads from one situation and point to another, and the stopwatch times the oldest
// trigger that's unanswered.
pub spec fn Network.leads_to(
  self,
  situation: Situation,
  point: Point,
  actions: [Action],
  target: Situation,
  landing: Point,
) -> Bool {
  opaque
  now = situation.at(point)
  next = target.at(landing)
  sent = meaning.signal_of(@model, actions)
  now.after(@model, actions) == next
    and if @goal is :limit(:deadline(deadline)) {
      goes_on = situation.is_waiting and not next.answers(deadline, sent)
      target.is_waiting == (goes_on or next.triggers(deadline, now, sent))
        and if target.is_waiting {
          @timed(landing) == if goes_on { @timed(point) } else { 0 }
        }
    }
}

pub fn Network.outlook(self, situation: Situation, edit budget: Budget) -> Outlook {
  claim if succeeds { Budget.spend never failed }
  claim if succeeds { @is_outlook(result, situation) }

  var outlook = Outlook {
    endings: @breaches(situation, edit budget).map(guard => Move { actions: [], guard }),
  }

  spec first = outlook
  for machine, state in situation.states {
    invariant extends(first, outlook)
    invariant every point: Point, actions: List<Action> {
      if @fits(point)
          and situation.at(point).can_take(@model, actions)
          and actions[0].machine < machine {
        @covers(outlook, situation, point, actions)
      }
    }

    spec earlier = outlook
    for at, action in @leaving[machine][state] {
      invariant extends(earlier, outlook)
      invariant every point: Point, actions: List<Action> {
        if @fits(point)
            and situation.at(point).can_take(@model, actions)
            and @leaving[machine][state][..at].has(actions[0]) {
          @covers(outlook, situation, point, actions)
        }
      }

      if @model.edge(action).receives is not none { continue }
      spec before = outlook
      @add_steps(edit outlook, situation, action, edit budget)
      proof keeps_covering(self, situation, before, outlook)
    }

    proof keeps_covering(self, situation, earlier, outlook)
  }

  proof keeps_covering(self, situation, first, outlook)
  outlook
}

// Adds the steps that begin with this action.
fn Network.add_steps(
  self,
  edit outlook: Outlook,
  situation: Situation,
  action: Action,
  edit budget: Budget,
) {
  claim if succeeds { extends(old outlook, outlook) }
  claim if succeeds {
    every point: Point, actions: List<Action> {
      if @fits(point) and situation.at(point).can_take(@model, actions) and actions[0] == action {
        @covers(outlook, situation, point, actions)
      }
    }
  }

  moves = @moves_started_by(action, situation, edit budget)
  spec listed = moves
  for at, move in take moves {
    invariant extends(old outlook, outlook)
    invariant every point: Point, actions: List<Action> {
      if @fits(point) and is_listed(@model, listed[..at], actions, point) {
        @covers(outlook, situation, point, actions)
      }
    }

    budget.spend()
    spec before = outlook
    @add_move(edit outlook, situation, move, edit budget)
    proof keeps_covering(self, situation, before, outlook)
  }
}

// A faulty step ends a counterexample to soundness. Other searches just don't take it.
fn Network.add_move(
  self,
  edit outlook: Outlook,
  situation: Situation,
  take move: Move,
  edit budget: Budget,
) {
  claim if succeeds { extends(old outlook, outlook) }
  claim if succeeds and has_right_resets(@model, old move) {
    every point: Point {
      if @fits(point) and all_hold((old move).guard, point) {
        @covers(outlook, situation, point, (old move).actions)
      }
    }
  }

  var target = @after(situation, move.actions) catch OutOfRange { .. } {
    if @goal is :soundness { outlook.endings.push(move) }
    return
  }

  if @goal is :soundness { outlook.endings.append(@late_arrivals(move, target)) }
  if @goal is :limit(:deadline(deadline)) {
    sent = @model.edge(move.actions[0]).sends
    effect = deadlines.wait_after(deadline, situation, sent, target, edit budget)
    target.is_waiting = effect is not :idle
    if effect is :started { move.resets.push(@stopwatch()) }
  }

  spec pushed = move
  spec reached = target
  outlook.moves.push((move, target))
  prove every point: Point {
    if has_right_resets(@model, old move) and @fits(point) and all_hold(pushed.guard, point) {
      @covers(outlook, situation, point, pushed.actions)
    }
  } by {
    landing = point.with_resets(pushed.resets)
    lands(self, situation, point, pushed.actions, pushed.resets, reached)
    if reached.at(landing).may_stay(@model) {
      if @goal is :limit(:deadline(deadline)) {
        deadlines.ignores_clocks(deadline, situation, point)
        deadlines.ignores_clocks(deadline, reached, landing)
      }

      prove @leads_to(situation, point, pushed.actions, reached, landing)
    } else if @goal is :soundness and situation.at(point).may_stay(@model) {
      arrives_late(self, situation.at(point), reached.at(landing), pushed.actions)
      prove has_ending(outlook.endings, point)
    }
  }
}

// The cases in which a limit is broken.
fn Network.breaches(self, situation: Situation, edit budget: Budget) -> List<Case> {
  claim if succeeds {
    every point: Point {
      if @fits(point) {
        cases.holds_in_some(result, point) == @is_breach(situation, point)
      }
    }
  }

  match @goal {
    :soundness => []
    :limit(:forbid(condition)) => situation.cases(condition, true, edit budget)
    :limit(:deadline(_)) if not (@is_timed and situation.is_waiting) => []
    :limit(:deadline(deadline)) =>
      cases.of_test(deadlines.in_time(deadline, @model.clocks.size), false)
  }
}

// The cases in which a move takes a machine to a state whose time is already up.
fn Network.late_arrivals(self, move: Move, target: Situation) -> List<Move> {
  claim every action in move.actions, point: Point {
    every test in meaning.stay_of(@model, action.machine, target.states[action.machine]) {
      if all_hold(move.guard, point)
          and not move.resets.has(test.clock + 1)
          and not cases.passes_at(test, point) {
        has_ending(result, point)
      }
    }
  }

  move.actions
    .flat_map(action => @stay_of(action.machine, target.states[action.machine]))
    .filter(constraint => not move.resets.has(constraint.left))
    .map(constraint => Move { ..move, guard: move.guard + [constraint.negated()] })
}

fn Network.moves_started_by(
  self,
  action: Action,
  situation: Situation,
  edit budget: Budget,
) -> List<Move> {
  claim if succeeds {
    every point: Point, actions: List<Action> {
      if @fits(point) and situation.at(point).can_take(@model, actions) and actions[0] == action {
        is_listed(@model, result, actions, point)
      }
    }
  }

  var moves = @moves_of(action, situation, edit budget)
  signal = @model.edge(action).sends else return moves
  for machine in 0..situation.states.size {
    invariant every point: Point, actions: List<Action> {
      now = situation.at(point)
      if @fits(point)
          and now.is_enabled(@model, action)
          and now.is_broadcast(@model, action, signal, actions, machine) {
        is_listed(@model, moves, actions, point)
      }
    }

    if machine == action.machine { continue }
    spec earlier = moves
    reactions = @reactions(machine, signal, situation, edit budget)
    moves = together(moves, reactions, edit budget)
    prove every point: Point, actions: List<Action> {
      now = situation.at(point)
      if @fits(point)
          and now.is_enabled(@model, action)
          and now.is_broadcast(@model, action, signal, actions, machine + 1) {
        is_listed(@model, moves, actions, point)
      }
    } by {
      if situation.at(point).is_ready(@model, machine, signal) {
        lists_both(
          @model,
          earlier,
          reactions,
          moves,
          actions[..actions.size - 1],
          [actions[actions.size - 1]],
          point,
        )
      } else {
        lists_both(@model, earlier, reactions, moves, actions, [], point)
      }
    }
  }

  moves
}

fn Network.moves_of(self, action: Action, situation: Situation, edit budget: Budget) -> List<Move> {
  claim if succeeds {
    every point: Point {
      if @fits(point) and situation.at(point).is_enabled(@model, action) {
        is_listed(@model, result, [action], point)
      }
    }
  }

  edge = @model.edge(action)
  situation.cases(edge.guard, true, edit budget)
    .map(guard => Move { actions: [action], guard, resets: edge.resets.map(zone_clock) })
}

// A machine takes any one of its edges that receive the signal. It misses the signal only where
// none of their guards holds.
fn Network.reactions(
  self,
  machine: Size,
  signal: Size,
  situation: Situation,
  edit budget: Budget,
) -> List<Move> {
  claim if succeeds {
    every point: Point, action: Action {
      if @fits(point)
          and action.machine == machine
          and situation.at(point).can_receive(@model, action, signal) {
        is_listed(@model, result, [action], point)
      }
    }
  }

  claim if succeeds {
    every point: Point {
      if @fits(point) and not situation.at(point).is_ready(@model, machine, signal) {
        is_listed(@model, result, [], point)
      }
    }
  }

  var moves = List<Move>(), deaf = cases.always_if(true)
  actions = @leaving[machine][situation.states[machine]]
  for at, action in actions {
    invariant every k in 0..at, point: Point {
      if @fits(point) and situation.at(point).can_receive(@model, actions[k], signal) {
        is_listed(@model, moves, [actions[k]], point)
      }
    }

    invariant every point: Point {
      if @fits(point) and not situation.at(point).is_ready(@model, machine, signal) {
        cases.holds_in_some(deaf, point)
      }
    }

    edge = @model.edge(action)
    if edge.receives != signal { continue }
    moves.append(@moves_of(action, situation, edit budget))
    deaf = both(deaf, situation.cases(edge.guard, false, edit budget), edit budget)
  }

  moves + deaf.map(guard => Move { actions: [], guard })
}

// Each move of the first list, at the same moment as each of the second.
fn together(firsts: [Move], seconds: [Move], edit budget: Budget) -> List<Move> {
  claim if succeeds {
    every first in firsts, second in seconds { has_pair(result, first, second) }
  }

  var moves = List<Move>()
  for i, first in firsts {
    invariant every one in firsts[..i], other in seconds { has_pair(moves, one, other) }

    spec earlier = moves
    for j, second in seconds {
      invariant earlier.is_prefix_of(moves)
      invariant every other in seconds[..j] { has_pair(moves, first, other) }

      if cases.contradict(first.guard, second.guard) { continue }
      if not moves.is_empty() { budget.spend() }
      moves.push(Move {
        actions: first.actions + second.actions,
        guard: first.guard + second.guard,
        resets: first.resets + second.resets,
      })
    }
  }

  moves
}

fn Network.after(self, situation: Situation, actions: [Action]) -> Situation {
  spec values = meaning.values_after(@model, situation.values, actions)
  claim if succeeds { values == result.values } else { values is none }
  claim if succeeds {
    result.states == meaning.states_after(@model, situation.states, actions)
  }

  var next = situation
  for action in actions { next.states[action.machine] = @model.edge(action).to }
  @model.update(edit next.values, actions)
  next
}
