// Makes small random models. Their times are a few units, so that bounds often touch.
import random
import ./model {
  ClockTest, Condition, Deadline, Edge, Event, Limit, Machine, Model, Operand, Relation, State, Sum,
  Update, Variable,
}
import ./times { Ticks }

pub const longest_time = 3

// From the shortest time that a model may have to a third of the longest.
pub const units = [1, 7, 1000, 1_000_001, 60_000_000, 1_200_000_000_000]

// `owners` has the machine that each clock belongs to.
type Maker { rng: random.Rng, unit: Int, machines: Int, owners: List<Int> }

// `unit` is in ticks. A seed gives the same model for every unit, with all its times in proportion.
pub fn random_model(seed: Int, unit: Int = 1) -> Model {
  var rng = random.new(seed)
  layouts: List<List<Int>> = [[0, 0], [0, 0], [0, 0], [0, 1], [0, 1], [0, 1], [0, 0, 1], [0, 1, 2]]
  owners = layouts[rng.below(layouts.size)]
  var maker = Maker { rng, unit, machines: owners[owners.size - 1] + 1, owners }
  var made = Model {
    signals: ["p", "q"],
    variables: [
      Variable { name: "n", low: 0, high: 2, initial: 0 },
      Variable { name: "m", low: -1, high: 0, initial: -1 },
    ],
  }

  for clock, owner in owners { made.clocks.push("M{owner}.t{clock}") }
  for number in 0..maker.machines { made.machines.push(maker.machine(number)) }
  for signal in 0..made.signals.size { add_idle_sender(edit made, signal) }
  forbidden = Condition.all([maker.state_test(), maker.condition(none)])
  made.limits.push(Limit { name: "forbids", rule: :forbid(forbidden) })
  made.limits.push(Limit { name: "within_time", rule: :deadline(maker.deadline(false)) })
  made.limits.push(Limit { name: "before_time", rule: :deadline(maker.deadline(true)) })
  made
}

// A signal that's waited for has to have a sender. If there's none, this adds one that never sends.
fn add_idle_sender(edit made: Model, signal: Size) {
  if made.machines.any(machine => machine.edges.any(edge => edge.sends == signal)) { return }
  guard = Condition.values(Sum { added: [n] }, :more, number(2))
  made.machines[0].edges.push(Edge { line: 0, from: 0, to: 0, sends: signal, guard })
}

// One machine that has no faulty step, but whose edges have narrow guards. So whether time can stop
// in it turns on fine points.
pub fn cramped_model(seed: Int) -> Model {
  var maker = Maker { rng: random.new(seed), unit: 1, machines: 1, owners: [0, 0] }
  var machine = maker.machine(0)
  machine.edges.clear()
  for at in 0..6 + maker.rng.below(4) {
    var edge = Edge { line: 0, from: at % 3, to: maker.rng.below(3) }
    edge.guard = :all([:clock(maker.clock_test(0)), :clock(maker.clock_test(0))])
    for clock in 0..2 {
      is_bounded = machine.states[edge.to].stay.any(test => test.clock == clock)
      if is_bounded or maker.rng.chance(0.3) { edge.resets.push(clock) }
    }

    machine.edges.push(edge)
  }

  Model { clocks: ["M0.t0", "M0.t1"], signals: ["p"], machines: [machine] }
}

// A cramped model whose every state has a `while`, and a deadline for it to reach its last one. So
// only a circle can make that wait endless.
pub fn circling_model(seed: Int) -> Model {
  var made = cramped_model(seed)
  var maker = Maker { rng: random.new(~seed), unit: 1, machines: 1, owners: [0, 0] }
  for edit state in made.machines[0].states {
    if not state.stay.is_empty() { continue }
    state.stay.push(ClockTest { clock: maker.clock(0), relation: :at_most, time: maker.time(0) })
  }

  for edit edge in made.machines[0].edges {
    if maker.rng.chance(0.6) { edge.guard = :clock(maker.clock_test(0)) }
  }

  (trigger, response) = (Event.condition(:in_state(0, 0)), Event.condition(:in_state(0, 2)))
  deadline = Deadline { trigger, response, time: maker.time(0), is_strict: false }
  made.limits.push(Limit { name: "gets_there", rule: :deadline(deadline) })
  made
}

// Adds a machine that may send all the others to safety at any time, but never has to. So where
// time would have stopped, a timeout is likely to be missing.
pub fn with_rescuer(take made: Model) -> Model {
  help = made.signals.size
  made.signals.push("help")
  for edit machine in made.machines {
    safe = machine.states.size
    machine.states.push(State { name: "safe" })
    for from in 0..safe {
      machine.edges.push(Edge { line: 0, from, to: safe, receives: help })
    }
  }

  made.machines.push(Machine {
    name: "Rescuer",
    states: [State { name: "on" }],
    edges: [Edge { line: 0, from: 0, to: 0, sends: help }],
  })

  made
}

fn Maker.pick<T: Copy>(edit self, choices: [T]) -> T { choices[@rng.below(choices.size)] }

fn Maker.time(edit self, least: Int, most: Int = longest_time) -> Ticks {
  @unit * (least + @rng.below(most + 1 - least))
}

fn Maker.clocks_of(self, machine: Int) -> List<Size> {
  List.filled_by(@owners.size, clock => Size(clock)).filter(clock => @owners[clock] == machine)
}

// Usually one of the machine's own.
fn Maker.clock(edit self, machine: Int?) -> Size {
  if machine is some(owner) and @rng.chance(0.9) { return @pick(@clocks_of(owner)) }
  @rng.below(@owners.size)
}

fn Maker.machine(edit self, number: Int) -> Machine {
  var machine = Machine { name: "M{number}" }
  for name in ["a", "b", "c"] {
    var state = State { name }
    for _ in 0..@pick([0, 0, 0, 1, 1, 1, 2]) {
      relation = @pick([Relation.at_most, :at_most, :less])
      clock = @clock(number)
      state.stay.push(ClockTest { clock, relation, time: @time(Int(relation is :less)) })
    }

    machine.states.push(state)
  }

  // Most machines can go round their states unasked, or time would nearly always stop.
  for from in 0..3 {
    var edge = Edge { line: 0, from, to: (from + 1) % 3, sends: @signal_or_none(0.5) }
    if @rng.chance(0.4) {
      relation = @pick([Relation.more, :at_least])
      edge.guard = :clock(ClockTest { clock: @clock(number), relation, time: @time(0, 2) })
    }

    machine.edges.push(edge)
  }

  for _ in 0..@rng.below(4) {
    var edge = Edge { line: 0, from: @rng.below(3), to: @rng.below(3) }
    edge.receives = @signal_or_none(0.6)
    if edge.receives is none { edge.sends = @signal_or_none(0.5) }
    if @rng.chance(0.5) { edge.guard = @condition(number) }
    machine.edges.push(edge)

    // A rival for the same signal.
    if edge.receives is not none and @rng.chance(0.4) {
      machine.edges.push(Edge { ..edge, to: (edge.to + 1) % 3, guard: @condition(number) })
    }
  }

  for edit edge in machine.edges {
    for clock in @clocks_of(number) {
      is_bounded = machine.states[edge.to].stay.any(test => test.clock == clock)
      if @rng.chance(if is_bounded { 0.9 } else { 0.35 }) { edge.resets.push(clock) }
    }

    for _ in 0..@pick([0, 0, 0, 0, 0, 0, 0, 0, 1, 2]) { edge.updates.push(@update()) }
  }

  machine
}

fn Maker.signal_or_none(edit self, chance: F64) -> Size? {
  if @rng.chance(chance) { @pick([Size(0), 0, 1]) } else { none }
}

const n = Operand.variable(0)
const m = Operand.variable(1)

fn number(value: Int) -> Sum { Sum { added: [:number(value)] } }

// The last two can take a variable out of its range.
fn Maker.update(edit self) -> Update {
  match @rng.below(9) {
    0 | 1 => Update { variable: 0, value: number(@rng.below(3)) }
    2 | 3 => Update { variable: 0, value: Sum { added: [:number(2)], subtracted: [n] } }
    4 => Update { variable: 0, value: Sum { subtracted: [m, m] } }
    5 | 6 => Update { variable: 1, value: Sum { subtracted: [:number(1), m] } }
    7 => Update { variable: 0, value: Sum { added: [n, :number(1)] } }
    else => Update { variable: 1, value: Sum { added: [m], subtracted: [n] } }
  }
}

fn Maker.state_test(edit self) -> Condition { :in_state(@rng.below(@machines), @rng.below(3)) }

fn Maker.value_test(edit self) -> Condition {
  left = if @rng.chance(0.5) { Sum { added: [n] } } else { Sum { added: [n], subtracted: [m] } }
  :values(left, @pick(Relation.all), number(@rng.below(3)))
}

fn Maker.condition(edit self, machine: Int?) -> Condition {
  match @rng.below(10) {
    0 => :all(@parts(machine))
    1 => :any(@parts(machine))
    2 => :negation(@condition(machine))
    3 => @state_test()
    4 => @value_test()
    else => :clock(@clock_test(machine))
  }
}

fn Maker.clock_test(edit self, machine: Int?) -> ClockTest {
  ClockTest { clock: @clock(machine), relation: @pick(Relation.all), time: @time(0) }
}

fn Maker.parts(edit self, machine: Int?) -> List<Condition> {
  var parts = List<Condition>()
  for _ in 0..@pick([2, 2, 3]) { parts.push(@condition(machine)) }
  parts
}

fn Maker.deadline(edit self, is_strict: Bool) -> Deadline {
  Deadline { trigger: @event(), response: @event(), time: @time(Int(is_strict)), is_strict }
}

fn Maker.event(edit self) -> Event {
  match @rng.below(10) {
    0..=2 => :signal(@rng.below(2))
    3 => :condition(@value_test())
    4 => :condition(:any([@state_test(), @value_test()]))
    5 | 6 => :condition(:negation(@state_test()))
    else => :condition(@state_test())
  }
}
