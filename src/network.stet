// What a model's machines can do from each situation, in terms of constraints on clocks.
import ./budget { Budget }
import ./cases { Case, Situation, both, zone_clock }
import ./ceilings { Ceilings }
import ./deadlines
import ./meaning { edge_of, has_edge }
import ./model { Action, ClockTest, Goal, Model, OutOfRange }
import ./zones { Point, all_hold }

// A step, and one case in which it can be taken.
pub data Move { actions: List<Action>, guard: Case, resets: List<Size> = [] }

// What can happen in a situation: the moves, with where each leads, and the ways to end a
// counterexample. An ending with no actions is just a moment at which something is wrong.
pub data Outlook { moves: List<(Move, Situation)> = [], endings: List<Move> = [] }

pub type Network {
  pub readonly model: read Model,
  pub readonly width: Size,
  pub readonly goal: read Goal,
  ceilings: Ceilings,
  leaving: List<List<List<Action>>>,  // For each machine and state, the edges out of it.
}
  claim meaning.is_well_formed(@model), meaning.suits(@goal, @model)
  claim @width == @model.clocks.size + 2
  claim every machine, by_state in @leaving {
    every state, actions in by_state {
      every action: Action {
        actions.has(action) == leaves(@model, action, machine, state)
      }
    }
  }

spec fn leaves(model: Model, action: Action, machine: Int, state: Int) -> Bool {
  has_edge(model, action) and action.machine == machine and edge_of(model, action).from == state
}

// The point has a value for each of the network's clocks.
pub spec fn Network.fits(self, point: Point) -> Bool {
  point.scale > 0 and point.moments.size == @width
}

pub fn Network.new(model: Model, goal: Goal) -> Network {
  require model.is_fit_for(goal)
  claim result.model == model, result.goal == goal

  leaving = List.filled_by(model.machines.size, machine => edges_by_state(model, machine))
  width = zone_clock(model.clocks.size) + 1
  Network { model, width, goal, ceilings: Ceilings(model, width, tests_of(goal)), leaving }
}

fn edges_by_state(model: Model, machine: Size) -> List<List<Action>> {
  claim every state, actions in result {
    every action: Action { actions.has(action) == leaves(model, action, machine, state) }
  }

  var by_state = List.filled(model.machines[machine].states.size, List<Action>())
  for at, edge in model.machines[machine].edges {
    invariant every state, actions in by_state {
      every action: Action {
        actions.has(action) == (leaves(model, action, machine, state) and action.edge < at)
      }
    }

    by_state[edge.from].push(Action { machine, edge: at })
  }

  by_state
}

// The tests that a goal itself makes on the model's clocks.
fn tests_of(goal: Goal) -> List<ClockTest> {
  match goal {
    :soundness | :limit(:deadline(_)) => []
    :limit(:forbid(condition)) => condition.clock_tests()
  }
}

// A clock that comes after the model's own, for the checker to time things by.
pub fn Network.stopwatch(self) -> Size { @width - 1 }

pub fn Network.start(self, edit budget: Budget) -> Situation {
  var start = Situation {
    states: List.filled(@model.machines.size, Size(0)),
    values: @model.variables.map(variable => variable.initial),
  }

  if @goal is :limit(:deadline(deadline)) {
    start.is_waiting = deadlines.wait_after(deadline, none, none, start, edit budget) is :started
  }

  start
}

pub fn Network.ceilings_at(self, situation: Situation) -> ceilings.Row {
  var row = @ceilings.at(situation.states)
  if situation.is_waiting and @goal is :limit(:deadline(deadline)) {
    row[@stopwatch()] = deadline.time
  }

  row
}

// The bounds that clocks have to keep for the machines to stay as they are.
pub fn Network.stay(self, situation: Situation) -> Case {
  claim every point: Point {
    if @fits(point) {
      all_hold(result, point) == situation.at(point).may_stay(@model)
    }
  }

  var constraints = Case()
  for machine, state in situation.states {
    invariant every point: Point {
      if @fits(point) {
        all_hold(constraints, point) == every k in 0..machine {
          every test in meaning.stay_of(@model, k, situation.states[k]) {
            cases.passes_at(test, point)
          }
        }
      }
    }

    constraints.append(@stay_of(machine, state))
  }

  constraints
}

fn Network.stay_of(self, machine: Size, state: Size) -> Case {
  spec tests = meaning.stay_of(@model, machine, state)
  claim result.size == tests.size
  claim every at, test in tests {
    result[at].left == test.clock + 1
      and every point: Point { result[at].holds_at(point) == cases.passes_at(test, point) }
  }

  @model.machines[machine].states[state].stay.map(test => cases.of_upper_bound(test))
}

pub fn Network.outlook(self, situation: Situation, edit budget: Budget) -> Outlook {
  claim if succeeds { Budget.spend never failed }

  var outlook = Outlook {}
  for guard in take @breaches(situation, edit budget) {
    outlook.endings.push(Move { actions: [], guard })
  }

  for machine, state in situation.states {
    for action in @leaving[machine][state] {
      if @model.edge(action).receives is not none { continue }
      for move in take @moves_started_by(action, situation, edit budget) {
        budget.spend()
        @add_move(edit outlook, situation, move, edit budget)
      }
    }
  }

  outlook
}

// A faulty step ends a counterexample to soundness. Other searches just don't take it.
fn Network.add_move(
  self,
  edit outlook: Outlook,
  situation: Situation,
  take move: Move,
  edit budget: Budget,
) {
  var target = @after(situation, move.actions) catch OutOfRange { .. } {
    if @goal is :soundness { outlook.endings.push(move) }
    return
  }

  if @goal is :soundness { outlook.endings.append(@late_arrivals(move, target)) }
  if @goal is :limit(:deadline(deadline)) {
    sent = @model.edge(move.actions[0]).sends
    wait = deadlines.wait_after(deadline, situation, sent, target, edit budget)
    target.is_waiting = wait is not :idle
    if wait is :started { move.resets.push(@stopwatch()) }
  }

  outlook.moves.push((move, target))
}

// The cases in which a limit is broken.
fn Network.breaches(self, situation: Situation, edit budget: Budget) -> List<Case> {
  match @goal {
    :soundness => []
    :limit(:forbid(condition)) => situation.cases(condition, true, edit budget)
    :limit(:deadline(_)) if not situation.is_waiting => []
    :limit(:deadline(deadline)) =>
      cases.of_test(deadlines.in_time(deadline, @model.clocks.size), false)
  }
}

// The cases in which a move takes a machine to a state whose time is already up.
fn Network.late_arrivals(self, move: Move, target: Situation) -> List<Move> {
  move.actions
    .flat_map(action => @stay_of(action.machine, target.states[action.machine]))
    .filter(constraint => not move.resets.has(constraint.left))
    .map(constraint => Move { ..move, guard: move.guard + [constraint.negated()] })
}

fn Network.moves_started_by(
  self,
  action: Action,
  situation: Situation,
  edit budget: Budget,
) -> List<Move> {
  var moves = @moves_of(action, situation, edit budget)
  signal = @model.edge(action).sends else return moves
  for machine in 0..situation.states.size {
    if machine == action.machine { continue }
    moves = together(moves, @reactions(machine, signal, situation, edit budget), edit budget)
  }

  moves
}

fn Network.moves_of(self, action: Action, situation: Situation, edit budget: Budget) -> List<Move> {
  edge = @model.edge(action)
  situation.cases(edge.guard, true, edit budget)
    .map(guard => Move { actions: [action], guard, resets: edge.resets.map(zone_clock) })
}

// A machine takes any one of its edges that receive the signal. It misses the signal only where
// none of their guards holds.
fn Network.reactions(
  self,
  machine: Size,
  signal: Size,
  situation: Situation,
  edit budget: Budget,
) -> List<Move> {
  var moves = List<Move>(), deaf = cases.always_if(true)
  for action in @leaving[machine][situation.states[machine]] {
    edge = @model.edge(action)
    if edge.receives != signal { continue }
    moves.append(@moves_of(action, situation, edit budget))
    deaf = both(deaf, situation.cases(edge.guard, false, edit budget), edit budget)
  }

  for guard in take deaf { moves.push(Move { actions: [], guard }) }
  moves
}

// Each move of the first list, at the same moment as each of the second.
fn together(firsts: [Move], seconds: [Move], edit budget: Budget) -> List<Move> {
  var moves = List<Move>()
  for first in firsts {
    for second in seconds {
      if cases.contradict(first.guard, second.guard) { continue }
      if not moves.is_empty() { budget.spend() }
      moves.push(Move {
        actions: first.actions + second.actions,
        guard: first.guard + second.guard,
        resets: first.resets + second.resets,
      })
    }
  }

  moves
}

fn Network.after(self, situation: Situation, actions: [Action]) -> Situation {
  var next = situation
  for action in actions { next.states[action.machine] = @model.edge(action).to }
  @model.update(edit next.values, actions)
  next
}
