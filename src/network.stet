// What a model's machines can do from each situation, in terms of constraints on clocks.
import ./budget { Budget }
import ./cases { Case, Situation, both, zone_clock }
import ./ceilings { Ceilings }
import ./model { Action, Condition, Model, Rule }

// A step, and one case in which it can be taken.
pub data Move { actions: List<Action>, guard: Case, resets: List<Size> = [] }

// What can happen in a situation: the moves, with where each leads, and the ways to end a
// counterexample. An ending with no actions is just a moment at which something is wrong.
pub data Outlook { moves: List<(Move, Situation)> = [], endings: List<Move> = [] }

pub type Network {
  pub readonly model: read Model,
  pub readonly width: Size,
  rule: read Rule,
  ceilings: Ceilings,
  leaving: List<List<List<Action>>>,  // For each machine and state, the edges out of it.
}

pub fn Network.new(model: Model, rule: Rule) -> Network {
  var leaving = model.machines.map(machine => List.filled(machine.states.size, List<Action>()))
  for machine, each in model.machines {
    for at, edge in each.edges {
      leaving[machine][edge.from].push(Action { machine, edge: at })
    }
  }

  :forbid(condition) = rule
  width = zone_clock(model.clocks.size)
  Network { model, width, rule, ceilings: Ceilings(model, width, condition.clock_tests()), leaving }
}

pub fn Network.start(self) -> Situation {
  Situation { states: List.filled(@model.machines.size, Size(0)) }
}

pub fn Network.ceilings_at(self, situation: Situation) -> ceilings.Row {
  @ceilings.at(situation.states)
}

// The bounds that clocks have to keep for the machines to stay as they are.
pub fn Network.stay(self, situation: Situation) -> Case {
  var constraints = Case()
  for machine, state in situation.states {
    for test in @model.machines[machine].states[state].stay {
      [only] = cases.of_test(test, true) else panic("an upper bound is a single case")
      constraints.extend(only)
    }
  }

  constraints
}

pub fn Network.outlook(self, situation: Situation, edit budget: Budget) -> Outlook {
  var outlook = Outlook {}
  :forbid(condition) = @rule
  for guard in situation.cases(condition, true, edit budget) {
    outlook.endings.push(Move { actions: [], guard })
  }

  for machine, state in situation.states {
    for action in @leaving[machine][state] {
      if @model.edge(action).receives is not none { continue }
      for move in take @moves_started_by(action, situation, edit budget) {
        budget.spend()
        target = @after(situation, move.actions)
        outlook.moves.push((move, target))
      }
    }
  }

  outlook
}

fn Network.moves_started_by(
  self,
  action: Action,
  situation: Situation,
  edit budget: Budget,
) -> List<Move> {
  var moves = @moves_of(action, situation, edit budget)
  signal = @model.edge(action).sends else return moves
  for machine in 0..situation.states.size {
    if machine == action.machine { continue }
    moves = together(moves, @reactions(machine, signal, situation, edit budget), edit budget)
  }

  moves
}

fn Network.moves_of(self, action: Action, situation: Situation, edit budget: Budget) -> List<Move> {
  edge = @model.edge(action)
  situation.cases(edge.guard, true, edit budget)
    .map(guard => Move { actions: [action], guard, resets: edge.resets.map(zone_clock) })
}

// A machine takes any one of its edges that receive the signal. It misses the signal only where
// none of their guards holds.
fn Network.reactions(
  self,
  machine: Size,
  signal: Size,
  situation: Situation,
  edit budget: Budget,
) -> List<Move> {
  var moves = List<Move>(), deaf = cases.always_if(true)
  for action in @leaving[machine][situation.states[machine]] {
    edge = @model.edge(action)
    if edge.receives != signal { continue }
    moves.append(@moves_of(action, situation, edit budget))
    deaf = both(deaf, situation.cases(edge.guard, false, edit budget), edit budget)
  }

  for guard in take deaf { moves.push(Move { actions: [], guard }) }
  moves
}

// Each move of the first list, at the same moment as each of the second.
fn together(firsts: [Move], seconds: [Move], edit budget: Budget) -> List<Move> {
  var moves = List<Move>()
  for first in firsts {
    for second in seconds {
      if cases.contradict(first.guard, second.guard) { continue }
      if not moves.is_empty() { budget.spend() }
      moves.push(Move {
        actions: first.actions + second.actions,
        guard: first.guard + second.guard,
        resets: first.resets + second.resets,
      })
    }
  }

  moves
}

fn Network.after(self, situation: Situation, actions: [Action]) -> Situation {
  var next = situation
  for action in actions { next.states[action.machine] = @model.edge(action).to }
  next
}
