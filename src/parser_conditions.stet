// Reads conditions. `not` binds most tightly, then `and`, then `or`.
part of parser

fn Parser.condition(self, edit input: Statement) -> Condition {
  start = input.peek()
  @alternatives(edit input) catch TooDeep {} { fail start.mistake("this is nested too deeply") }
}

fn Parser.alternatives(self, edit input: Statement) -> Condition {
  var parts: List<Condition> = [@conjunction(edit input)]
  while input.eat("or") { parts.push(@conjunction(edit input)) }
  if parts is [only] { only } else { :any(parts) }
}

fn Parser.conjunction(self, edit input: Statement) -> Condition {
  var parts: List<Condition> = [@factor(edit input)]
  while input.eat("and") { parts.push(@factor(edit input)) }
  if parts is [only] { only } else { :all(parts) }
}

fn Parser.factor(self, edit input: Statement) -> Condition {
  max_depth 1000  // This is only here so that the stack can't overflow.

  if input.eat("not") { return :negation(@factor(edit input)) }
  if not input.eat("(") { return @comparison(edit input) }
  inner = @alternatives(edit input)
  input.skip(")")
  inner
}

// Reads `Arm.parked`, `Arm.t < 2s`, or `t < 2s` inside a machine.
fn Parser.comparison(self, edit input: Statement) -> Condition {
  if not input.peek().is_name() { fail input.expected("a condition") }
  name = input.next()
  match @meaning(name) {
    :clock(clock) => @clock_test(edit input, clock)
    :machine(machine) => @member_test(edit input, machine)
    :signal(_) | :time(_) => fail name.mistake("a condition can't start with '{name.text}'")
  }
}

fn Parser.member_test(self, edit input: Statement, machine: Size) -> Condition {
  input.skip(".")
  name = input.name()
  is_compared = input.peek().text == "-" or relation_of(input.peek()) is not none
  if not is_compared { return :in_state(machine, @state(machine, name)) }
  some(:clock(clock)) = @names.get(@full_name(machine, name))
    else fail name.mistake("{@model.machines[machine].name} has no clock '{name.text}'")
  @clock_test(edit input, clock)
}

fn Parser.clock_test(self, edit input: Statement, clock: Size) -> Condition {
  if input.peek().text == "-" {
    fail input.peek().mistake("a clock can only be compared with a fixed time")
  }

  :clock(ClockTest { clock, relation: relation(edit input), time: @time(edit input) })
}

// What a name with no machine before it stands for.
fn Parser.meaning(self, name: Token) -> Meaning {
  global = @names.get(name.text)
  if @machine is some(machine) and @names.get(@full_name(machine, name)) is some(own) {
    if global is not none {
      fail name.mistake("'{name.text}' is a clock, and something else too")
    }

    return own
  }

  global else fail name.mistake("'{name.text}' isn't declared (a state is written Machine.state)")
}

fn relation_of(token: Token) -> Relation? {
  Relation.all.first_where(each => each.symbol == token.text)
}

fn relation(edit input: Statement) -> Relation {
  found = relation_of(input.peek()) else fail input.expected("<, <=, ==, !=, >= or >")
  _ = input.next()
  found
}
