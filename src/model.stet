// A model, as the parser leaves it. Every name has been replaced by a position in one of its lists.
import ./meaning
import ./times { Ticks }

pub data Model {
  clocks: List<Text> = [],  // Each is named in full, as in Vacuum.t.
  signals: List<Text> = [],
  variables: List<Variable> = [],
  machines: List<Machine> = [],
  limits: List<Limit> = [],
}

pub data Variable { name: Text, low: Int, high: Int, initial: Int }

// A machine starts in its first state.
pub data Machine { name: Text, states: List<State> = [], edges: List<Edge> = [] }

// The machine has to leave before any of `stay` turns false. Those only use < and <=.
pub data State { name: Text, stay: List<ClockTest> = [] }

pub data Edge {
  line: Int,
  from: Size,
  to: Size,
  receives: Size? = none,
  sends: Size? = none,
  guard: Condition = :all([]),
  resets: List<Size> = [],
  updates: List<Update> = [],
}

pub data Update { variable: Size, value: Sum }

pub data Sum { added: List<Operand> = [], subtracted: List<Operand> = [] }
pub type Operand = number(Int) | variable(Size)

pub type Condition =
  | in_state(machine: Size, state: Size)
  | clock(ClockTest)
  | values(left: Sum, relation: Relation, right: Sum)
  | negation(Condition)
  | all(List<Condition>)
  | any(List<Condition>)

pub data ClockTest { clock: Size, relation: Relation, time: Ticks }

pub table Relation | symbol: Str {
  less             | "<"
  at_most          | "<="
  equal            | "=="
  unequal          | "!="
  at_least         | ">="
  more             | ">"
}

pub data Limit { name: Text, rule: Rule }

pub type Rule = forbid(Condition) | deadline(Deadline)

// Each trigger has to be followed by the response, in at most `time`, or less if it's strict.
pub data Deadline { trigger: Event, response: Event, time: Ticks, is_strict: Bool }

// A condition here has no clocks. As a trigger, it counts when it turns true or starts out true,
// and as a response, whenever it holds. A signal only answers the triggers of earlier steps.
pub type Event = signal(Size) | condition(Condition)

// What a check sets out to show. A model is sound if no run of it takes a variable out of its
// range, enters a state that the machine should already have left, stops time or lacks a timeout.
pub type Goal = soundness | limit(Rule)

// One machine's part in a step. A step is an edge that receives nothing, followed by the edges
// that receive its signal, in the order of their machines.
pub data Action { machine: Size, edge: Size }

pub fn Model.edge(self, action: Action) -> read Edge {
  @machines[action.machine].edges[action.edge]
}

// True of every model that the parser returns, with each of its limits.
pub fn Model.is_fit_for(self, goal: Goal) -> Bool {
  claim if result { meaning.is_well_formed(self) and meaning.suits(goal, self) }

  count = @clocks.size
  @machines.all(machine => machine.is_well_formed(count)) and match goal {
    :soundness => true
    :limit(:forbid(condition)) => condition.reads_first_clocks(count)
    :limit(:deadline(deadline)) =>
      deadline.trigger.is_timeless() and deadline.response.is_timeless()
  }
}

fn Machine.is_well_formed(self, clock_count: Size) -> Bool {
  @states.all(state => state.stay.all(test => test.is_upper_bound() and test.clock < clock_count))
    and @edges.all(edge => edge.guard.reads_first_clocks(clock_count))
    and @edges.all(edge => edge.resets.all(clock => clock < clock_count))
}

fn ClockTest.is_upper_bound(self) -> Bool {
  @relation is :less | :at_most and @relation.holds(0, @time)
}

fn Event.is_timeless(self) -> Bool {
  if self is :condition(condition) { condition.reads_first_clocks(0) } else { true }
}

fn Condition.reads_first_clocks(self, count: Size) -> Bool {
  claim result == meaning.reads_first_clocks(self, count)

  match self {
    :in_state(_, _) | :values(_, _, _) => true
    :clock(test) => test.clock < count
    :negation(inner) => inner.reads_first_clocks(count)
    :all(parts) | :any(parts) => parts.all(part => part.reads_first_clocks(count))
  }
}

pub fn Relation.holds(self, left: i128, right: i128) -> Bool {
  claim result == meaning.compares(left, self, right)

  match self {
    :less => left < right
    :at_most => left <= right
    :equal => left == right
    :unequal => left != right
    :at_least => left >= right
    :more => left > right
  }
}

pub fn Condition.clock_tests(self) -> List<ClockTest> {
  match self {
    :in_state(_, _) | :values(_, _, _) => []
    :clock(test) => [test]
    :negation(inner) => inner.clock_tests()
    :all(parts) | :any(parts) => parts.flat_map(part => part.clock_tests())
  }
}

pub fn Sum.value(self, values: [Int]) -> i128 {
  claim result == meaning.total(self, values)

  @added.sum(operand => operand.value(values)) - @subtracted.sum(operand => operand.value(values))
}

fn Operand.value(self, values: [Int]) -> i128 {
  claim result == meaning.amount(self, values)

  match self {
    :number(number) => number
    :variable(variable) => values[variable]
  }
}

pub data OutOfRange { variable: Size, value: i128 }

// Makes a step's updates one after another, so each sees those before it.
pub fn Model.update(self, edit values: [Int], actions: [Action]) {
  spec whole = meaning.values_after(self, old values, actions)
  claim if succeeds { whole == values } else { whole is none }

  for i, action in actions {
    invariant whole == meaning.values_after(self, values, actions[i..])

    spec own = meaning.updated(self, values, meaning.edge_of(self, action).updates)
    for j, update in @edge(action).updates {
      invariant own == meaning.updated(self, values, meaning.edge_of(self, action).updates[j..])

      variable = @variables[update.variable]
      value = update.value.value(values)
      if not variable.low <= value <= variable.high {
        fail OutOfRange { variable: update.variable, value }
      }

      values[update.variable] = Int(value)
    }
  }
}
