// Reads a model in two passes, so that a name can be used above the line that declares it.
import ./model {
  ClockTest, Condition, Deadline, Edge, Event, Limit, Machine, Model, Operand, Relation, Rule,
  State, Sum, Update, Variable,
}
import ./times { Ticks }
import ./tokens { Statement, Token }

part parser_conditions

// What a name stands for. States aren't here, since they're only looked for in their own machine.
type Meaning = signal(Size) | time(Ticks) | variable(Size) | machine(Size) | clock(Size)

type Parser {
  model: Model = Model {},
  names: Map<Text, Meaning> = Map(),  // A clock is kept under its full name.
  machine: Size? = none,              // The machine whose braces are open.
  awaited: List<Awaited> = [],
}

// A place in the text where an edge receives a signal, or a limit has it as its trigger.
data Awaited { signal: Size, offset: Size }

// The rest of a statement, which is read once every name is known.
type Postponed { input: Statement, subject: Subject }
type Subject = stay(machine: Size, state: Size) | edge(machine: Size) | limit

pub fn parse(text: Str) -> Model {
  var parser = Parser {}, postponed = List<Postponed>()
  for statement in tokens.split_statements(text) {
    var input = copy statement
    if parser.declare(edit input) is some(subject) {
      postponed.push(Postponed { input, subject })
    } else {
      input.finish()
    }
  }

  end = Token { text: "", offset: text.trim_end().size, line: 0 }
  if parser.machine is not none { fail end.mistake("expected '}' at the end of the machine") }
  if parser.model.machines.is_empty() { fail end.mistake("a model needs a machine") }
  for edit rest in postponed {
    parser.define(edit rest.input, rest.subject)
    rest.input.finish()
  }

  parser.check_senders()
  parser.model
}

// Whatever waits for a signal that nothing sends would never start, and so would keep any limit.
fn Parser.check_senders(self) {
  signals = @model.machines.flat_map(machine => machine.edges.filter_map(edge => edge.sends))
  sent = Set.of(signals)
  unsent = @awaited.filter(each => not sent.has(each.signal))
  first = unsent.min_by(each => each.offset) else return
  message = "no edge sends '{@model.signals[first.signal]}'. Is a 'send' missing?"
  fail tokens.Mistake { offset: first.offset, message }
}

// The first pass. Returns what the rest of the statement is about, if that has to wait.
fn Parser.declare(edit self, edit input: Statement) -> Subject? {
  if @machine is some(machine) { return @declare_in_machine(edit input, machine) }
  if input.eat("limit") { return :limit }

  if input.eat("signal") {
    for name in comma_names(edit input) {
      @add_name(name, name.text, :signal(@model.signals.size))
      @model.signals.push(name.text)
    }
  } else if input.eat("const") {
    name = input.name()
    input.skip("=")
    time = @time(edit input)
    @add_name(name, name.text, :time(time))
  } else if input.eat("var") {
    name = input.name()
    @add_name(name, name.text, :variable(@model.variables.size))
    @model.variables.push(variable(edit input, name))
  } else if input.eat("machine") {
    name = input.name()
    input.skip("\{")
    @add_name(name, name.text, :machine(@model.machines.size))
    @machine = @model.machines.size
    @model.machines.push(Machine { name: name.text })
  } else {
    fail input.expected("signal, const, var, machine or limit")
  }

  none
}

fn Parser.declare_in_machine(edit self, edit input: Statement, machine: Size) -> Subject? {
  if input.is_edge() { return :edge(machine) }
  if input.eat("state") {
    name = input.name()
    edit states = @model.machines[machine].states
    if states.any(state => state.name == name.text) { fail declared_twice(name) }
    states.push(State { name: name.text })
    return :stay(machine, states.size - 1)
  }

  first = input.peek()
  if input.eat("clock") {
    for name in comma_names(edit input) {
      full_name = @full_name(machine, name)
      @add_name(name, full_name, :clock(@model.clocks.size))
      @model.clocks.push(full_name)
    }
  } else if input.eat("}") {
    if @model.machines[machine].states.is_empty() { fail first.mistake("a machine needs a state") }
    @machine = none
  } else {
    fail input.expected("clock, state, an edge or '}'")
  }

  none
}

// Reads the rest of `var cups: 0..4 = 0`.
fn variable(edit input: Statement, name: Token) -> Variable {
  input.skip(":")
  low = number(edit input)
  input.skip("..")
  high = number(edit input)
  input.skip("=")
  start = input.peek()
  initial = number(edit input)
  if not low <= initial <= high { fail start.mistake("{initial} isn't in {low}..{high}") }
  Variable { name: name.text, low, high, initial }
}

fn comma_names(edit input: Statement) -> List<Token> {
  var names: List<Token> = [input.name()]
  while input.eat(",") { names.push(input.name()) }
  names
}

fn declared_twice(name: Token) -> tokens.Mistake { name.mistake("'{name.text}' is declared twice") }

fn Parser.add_name(edit self, name: Token, key: Str, meaning: Meaning) {
  if @names.has(key) { fail declared_twice(name) }
  @names[key] = meaning
}

fn Parser.full_name(self, machine: Size, name: Token) -> Text {
  "{@model.machines[machine].name}.{name.text}"
}

// The second pass.
fn Parser.define(edit self, edit input: Statement, subject: Subject) {
  match subject {
    :stay(machine, state) => if input.eat("while") {
      @machine = machine
      stay = @stay(edit input)
      @model.machines[machine].states[state].stay = stay
    }
    :edge(machine) => {
      @machine = machine
      edge = @edge(edit input, machine)
      @model.machines[machine].edges.push(edge)
    }
    :limit => {
      @machine = none
      name = input.name()
      if @model.limits.any(limit => limit.name == name.text) { fail declared_twice(name) }
      input.skip(":")
      rule = @rule(edit input)
      @model.limits.push(Limit { name: name.text, rule })
    }
  }
}

fn Parser.stay(self, edit input: Statement) -> List<ClockTest> {
  var tests = List<ClockTest>()
  loop {
    first = input.peek()
    :clock(test) = @comparison(edit input) else fail not_a_stay(first)
    if test.relation is not :less | :at_most { fail not_a_stay(first) }
    if not test.relation.holds(0, test.time) { fail first.mistake("no clock is ever below 0s") }
    tests.push(test)
    if not input.eat("and") { return tests }
  }
}

fn not_a_stay(token: Token) -> tokens.Mistake {
  token.mistake("'while' takes upper bounds on clocks, such as t <= 2s")
}

fn Parser.edge(edit self, edit input: Statement, machine: Size) -> Edge {
  line = input.peek().line
  from = @state(machine, input.name())
  input.skip("->")
  var edge = Edge { line, from, to: @state(machine, input.name()) }, clauses = List<Str>()
  while not input.is_finished() {
    word = input.peek()
    if clauses.has(word.text) { fail word.mistake("an edge can only have one '{word.text}'") }
    clauses.push(word.text)
    @clause(edit input, machine, edit edge)
    if edge.sends is not none and edge.receives is not none {
      fail word.mistake("an edge can't both receive and send, so put a state between the two")
    }
  }

  edge
}

fn Parser.clause(edit self, edit input: Statement, machine: Size, edit edge: Edge) {
  if input.eat("when") {
    edge.guard = @condition(edit input)
  } else if input.eat("receive") {
    name = input.name()
    signal = @signal(name)
    edge.receives = signal
    @awaited.push(Awaited { signal, offset: name.offset })
  } else if input.eat("send") {
    edge.sends = @signal(input.name())
  } else if input.eat("reset") {
    for name in comma_names(edit input) {
      some(:clock(clock)) = @names.get(@full_name(machine, name))
        else fail name.mistake("this machine has no clock '{name.text}'")
      edge.resets.push(clock)
    }
  } else if input.eat("set") {
    edge.updates.push(@update(edit input))
    while input.eat(",") { edge.updates.push(@update(edit input)) }
  } else {
    fail input.expected("when, receive, send, reset or set")
  }
}

fn Parser.update(self, edit input: Statement) -> Update {
  variable = @variable(input.name())
  input.skip("=")
  Update { variable, value: @sum(edit input) }
}

fn Parser.rule(edit self, edit input: Statement) -> Rule {
  if input.eat("never") { return :forbid(@condition(edit input)) }
  if not input.eat("after") { fail input.expected("'never' or 'after'") }
  offset = input.peek().offset
  trigger = @event(edit input)
  if trigger is :signal(signal) { @awaited.push(Awaited { signal, offset }) }
  input.skip("expect")
  response = @event(edit input)
  is_strict = input.eat("before")
  if not is_strict and not input.eat("within") { fail input.expected("'within' or 'before'") }
  start = input.peek()
  time = @time(edit input)
  if is_strict and time == 0 { fail start.mistake("nothing can follow before 0s") }
  :deadline(Deadline { trigger, response, time, is_strict })
}

fn Parser.event(self, edit input: Statement) -> Event {
  first = input.peek()
  if @names.get(first.text) is some(:signal(_)) { return :signal(@signal(input.next())) }
  condition = @condition(edit input)
  if not condition.clock_tests().is_empty() {
    fail first.mistake("what starts or meets a deadline can't depend on a clock")
  }

  :condition(condition)
}

fn Parser.state(self, machine: Size, name: Token) -> Size {
  owner = @model.machines[machine]
  owner.states.find_where(state => state.name == name.text)
    else fail name.mistake("{owner.name} has no state '{name.text}'")
}

fn Parser.signal(self, name: Token) -> Size {
  some(:signal(signal)) =
    @names.get(name.text) else fail name.mistake("'{name.text}' isn't declared as a signal")
  signal
}

fn Parser.variable(self, name: Token) -> Size {
  some(:variable(variable)) =
    @names.get(name.text) else fail name.mistake("'{name.text}' isn't declared as a var")
  variable
}

fn Parser.time(self, edit input: Statement) -> Ticks {
  token = input.peek()
  if @names.get(token.text) is some(:time(time)) {
    _ = input.next()
    return time
  }

  if not token.is_number() { fail input.expected("a time, or the name of a const") }
  times.parse(input.next().text) catch problem { fail token.mistake(problem.message) }
}
