// What a model means. Claims about the search and about the replay are both stated in these terms,
// so nothing here knows of zones, or calls any of the program's code.
import ./model {
  Action, ClockTest, Condition, Deadline, Edge, Event, Goal, Model, Operand, Relation, Sum, Update,
}

// Everything about the machines at one moment. Clocks count in `scale`ths of a tick, and a scale
// can be any size, so they can show any fraction.
pub spec data Instant { states: List<Size>, values: List<Int>, clocks: List<Int>, scale: Int }

pub spec fn compares(left: Int, relation: Relation, right: Int) -> Bool {
  match relation {
    :less => left < right
    :at_most => left <= right
    :equal => left == right
    :unequal => left != right
    :at_least => left >= right
    :more => left > right
  }
}

pub spec fn total(sum: Sum, values: [Int]) -> Int {
  sum.added.sum(operand => amount(operand, values))
    - sum.subtracted.sum(operand => amount(operand, values))
}

pub spec fn amount(operand: Operand, values: [Int]) -> Int {
  match operand {
    :number(number) => number
    :variable(variable) => values.get(variable) else 0
  }
}

pub spec fn Instant.passes(self, test: ClockTest) -> Bool {
  compares(@clocks.get(test.clock) else 0, test.relation, test.time * @scale)
}

pub spec fn Instant.holds(self, condition: Condition) -> Bool {
  match condition {
    :in_state(machine, state) => @states.get(machine) == state
    :clock(test) => @passes(test)
    :values(left, relation, right) =>
      compares(total(left, @values), relation, total(right, @values))
    :negation(inner) => not @holds(inner)
    :all(parts) => every part in parts { @holds(part) }
    :any(parts) => any part in parts { @holds(part) }
  }
}

pub spec fn stay_of(model: Model, machine: Int, state: Int) -> [ClockTest] {
  owner = model.machines.get(machine) else return []
  found = owner.states.get(state) else return []
  found.stay
}

// Every machine's `while` holds.
pub spec fn Instant.may_stay(self, model: Model) -> Bool {
  every machine, state in @states {
    every test in stay_of(model, machine, state) { @passes(test) }
  }
}

pub spec fn has_edge(model: Model, action: Action) -> Bool {
  action.machine < model.machines.size and action.edge < model.machines[action.machine].edges.size
}

pub spec fn edge_of(model: Model, action: Action) -> Edge {
  if not has_edge(model, action) { return Edge { line: 0, from: 0, to: 0 } }
  model.machines[action.machine].edges[action.edge]
}

pub spec fn Instant.is_enabled(self, model: Model, action: Action) -> Bool {
  has_edge(model, action)
    and @states.get(action.machine) == edge_of(model, action).from
    and @holds(edge_of(model, action).guard)
}

pub spec fn Instant.can_receive(self, model: Model, action: Action, signal: Size) -> Bool {
  @is_enabled(model, action) and edge_of(model, action).receives == signal
}

pub spec fn Instant.is_ready(self, model: Model, machine: Int, signal: Size) -> Bool {
  opaque
  any action: Action {
    action.machine == machine and @can_receive(model, action, signal)
  }
}

// The actions are a step: an edge that receives nothing, and then, if it sends a signal, one edge
// of each other machine that's ready for that, in the order of the machines.
pub spec fn Instant.can_take(self, model: Model, actions: [Action]) -> Bool {
  first = actions.first() else return false
  @is_enabled(model, first)
    and edge_of(model, first).receives is none
    and match edge_of(model, first).sends {
      none => actions == [first]
      some(signal) => @is_broadcast(model, first, signal, actions, @states.size)
    }
}

// The actions are the sender's, and then what the first `count` machines do about its signal.
pub spec fn Instant.is_broadcast(
  self,
  model: Model,
  sender: Action,
  signal: Size,
  actions: [Action],
  count: Int,
) -> Bool {
  claim if result {
    actions.size <= max(count, 0) + if sender.machine < count { 0 } else { 1 }
  }

  claim if result {
    every action in actions { action == sender or @is_enabled(model, action) }
  }

  if count <= 0 { return actions == [sender] }
  machine = count - 1
  if machine == sender.machine or not @is_ready(model, machine, signal) {
    return @is_broadcast(model, sender, signal, actions, machine)
  }

  last = actions.last() else return false
  last.machine == machine
    and @can_receive(model, last, signal)
    and @is_broadcast(model, sender, signal, actions[..actions.size - 1], machine)
}

// The machines can wait until a `while` runs out, and then none of those whose `while` does has an
// edge of its own to take.
pub spec fn Instant.lacks_timeout(self, model: Model) -> Bool {
  opaque
  any wait: WaitLength { @lacks_timeout_after(model, wait.halves) }
}

// Unlike a bare Int in an `any`, this may be any size.
pub spec data WaitLength { halves: Int }

// The wait is counted in halves of the clocks' unit. So the last moment at which the machines may
// stay is at a `<=`, or is so near to a `<` that no test can tell it from any that's nearer.
pub spec fn Instant.lacks_timeout_after(self, model: Model, halves: Int) -> Bool {
  last = @after_halves(halves)
  next = @after_halves(halves + 1)
  halves >= 0 and last.may_stay(model) and not next.may_stay(model) and every action: Action {
    not (last.can_start(model, action) and next.overstays(model, action.machine))
  }
}

pub proof fn shows_lack(now: Instant, model: Model, wait: WaitLength) {
  require now.lacks_timeout_after(model, wait.halves)
  claim now.lacks_timeout(model)
}

pub spec fn Instant.after_halves(self, halves: Int) -> Instant {
  Instant { ..self, clocks: @clocks.map(clock => 2 * clock + halves), scale: 2 * @scale }
}

pub spec fn Instant.can_start(self, model: Model, action: Action) -> Bool {
  @is_enabled(model, action) and edge_of(model, action).receives is none
}

pub spec fn Instant.overstays(self, model: Model, machine: Int) -> Bool {
  @states.get(machine) is some(state)
    and any test in stay_of(model, machine, state) { not @passes(test) }
}

// Where a step leads. This is none if the step is faulty, by taking a variable out of its range or
// leaving a `while` false.
pub spec fn Instant.after(self, model: Model, actions: [Action]) -> Instant? {
  next = Instant {
    states: states_after(model, @states, actions),
    values: try values_after(model, @values, actions),
    clocks: clocks_after(model, @clocks, actions),
    scale: @scale,
  }

  if next.may_stay(model) { next } else { none }
}

pub spec fn states_after(model: Model, states: [Size], actions: [Action]) -> [Size] {
  claim result.size == states.size
  claim every machine, state in states {
    result[machine] == state or any action in actions { action.machine == machine }
  }

  last = actions.last() else return states
  earlier = states_after(model, states, actions[..actions.size - 1])
  if last.machine >= earlier.size { return earlier }
  earlier.with_item_at(last.machine, edge_of(model, last).to)
}

pub spec fn values_after(model: Model, values: [Int], actions: [Action]) -> List<Int>? {
  first = actions.first() else return values
  values_after(model, try updated(model, values, edge_of(model, first).updates), actions[1..])
}

pub spec fn updated(model: Model, values: [Int], updates: [Update]) -> List<Int>? {
  first = updates.first() else return values
  variable = try model.variables.get(first.variable)
  value = total(first.value, values)
  if first.variable >= values.size or not variable.low <= value <= variable.high { return none }
  updated(model, values.with_item_at(first.variable, value), updates[1..])
}

pub spec fn clocks_after(model: Model, clocks: [Int], actions: [Action]) -> [Int] {
  opaque

  claim result.size == clocks.size
  claim every at, clock in clocks {
    result[at] == if is_reset(model, actions, at) { 0 } else { clock }
  }

  range_list(0, clocks.size).map(at => if is_reset(model, actions, at) { 0 } else { clocks[at] })
}

pub spec fn is_reset(model: Model, actions: [Action], clock: Int) -> Bool {
  any action in actions {
    any each in edge_of(model, action).resets { each == clock }
  }
}

pub spec fn signal_of(model: Model, actions: [Action]) -> Size? {
  edge_of(model, try actions.first()).sends
}

// The step that led to this instant, and sent `sent`, answers all the triggers before it.
pub spec fn Instant.answers(self, deadline: Deadline, sent: Size?) -> Bool {
  match deadline.response {
    :signal(signal) => sent == signal
    :condition(condition) => @holds(condition)
  }
}

// That step is a trigger, and isn't answered at once. At the start of a run, `before` is none.
pub spec fn Instant.triggers(self, deadline: Deadline, before: Instant?, sent: Size?) -> Bool {
  if deadline.response is :condition(response) and @holds(response) { return false }
  match deadline.trigger {
    :signal(signal) => sent == signal
    :condition(condition) =>
      @holds(condition) and not (before is some(earlier) and earlier.holds(condition))
  }
}

pub spec fn is_too_long(waited: Int, scale: Int, deadline: Deadline) -> Bool {
  waited > deadline.time * scale or (waited == deadline.time * scale and deadline.is_strict)
}

// The condition reads none but the first `count` clocks.
pub spec fn reads_first_clocks(condition: Condition, count: Int) -> Bool {
  match condition {
    :in_state(_, _) | :values(_, _, _) => true
    :clock(test) => test.clock < count
    :negation(inner) => reads_first_clocks(inner, count)
    :all(parts) | :any(parts) => every part in parts { reads_first_clocks(part, count) }
  }
}

pub proof fn ignores_clocks(condition: Condition, first: Instant, second: Instant) {
  require reads_first_clocks(condition, 0)
  require first.states == second.states, first.values == second.values
  claim first.holds(condition) == second.holds(condition)
}

// What the parser sees to, of those things that the proofs rely on.
pub spec fn is_well_formed(model: Model) -> Bool {
  every machine in model.machines {
    (every state in machine.states {
      every test in state.stay { is_upper_bound(test) and test.clock < model.clocks.size }
    })
      and every edge in machine.edges {
        reads_first_clocks(edge.guard, model.clocks.size)
          and every clock in edge.resets { clock < model.clocks.size }
      }
  }
}

// A bound from above, which a clock keeps when it's zero.
pub spec fn is_upper_bound(test: ClockTest) -> Bool {
  test.relation is :at_most or (test.relation is :less and test.time > 0)
}

pub spec fn suits(goal: Goal, model: Model) -> Bool {
  match goal {
    :soundness => true
    :limit(:forbid(condition)) => reads_first_clocks(condition, model.clocks.size)
    :limit(:deadline(deadline)) => is_timeless(deadline.trigger) and is_timeless(deadline.response)
  }
}

pub spec fn is_timeless(event: Event) -> Bool {
  if event is :condition(condition) { reads_first_clocks(condition, 0) } else { true }
}
