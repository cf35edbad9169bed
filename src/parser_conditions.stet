// Reads conditions. `not` binds most tightly, then `and`, then `or`.
part of parser

fn Parser.condition(self, edit input: Statement) -> Condition {
  start = input.peek()
  @alternatives(edit input) catch TooDeep {} { fail start.mistake("this is nested too deeply") }
}

fn Parser.alternatives(self, edit input: Statement) -> Condition {
  var parts: List<Condition> = [@conjunction(edit input)]
  while input.eat("or") { parts.push(@conjunction(edit input)) }
  if parts is [only] { only } else { :any(parts) }
}

fn Parser.conjunction(self, edit input: Statement) -> Condition {
  var parts: List<Condition> = [@factor(edit input)]
  while input.eat("and") { parts.push(@factor(edit input)) }
  if parts is [only] { only } else { :all(parts) }
}

fn Parser.factor(self, edit input: Statement) -> Condition {
  max_depth 1000  // This is only here so that the stack can't overflow.

  if input.eat("not") { return :negation(@factor(edit input)) }
  if not input.eat("(") { return @comparison(edit input) }
  inner = @alternatives(edit input)
  input.skip(")")
  inner
}

// Reads `Arm.parked`, `cups < 4`, `Arm.t < 2s`, or `t < 2s` inside a machine.
fn Parser.comparison(self, edit input: Statement) -> Condition {
  first = input.peek()
  if first.is_number() or first.text == "-" { return @value_test(edit input) }
  if not first.is_name() { fail input.expected("a condition") }
  match @meaning(first) {
    :variable(_) => @value_test(edit input)
    :clock(clock) => {
      _ = input.next()
      @clock_test(edit input, clock)
    }
    :machine(machine) => {
      _ = input.next()
      @member_test(edit input, machine)
    }
    :signal(_) | :time(_) => fail first.mistake("a condition can't start with '{first.text}'")
  }
}

fn Parser.value_test(self, edit input: Statement) -> Condition {
  :values(@sum(edit input), relation(edit input), @sum(edit input))
}

fn Parser.sum(self, edit input: Statement) -> Sum {
  var sum = Sum {}
  if input.peek().text != "-" { sum.added.push(@operand(edit input)) }
  loop {
    if input.eat("+") {
      sum.added.push(@operand(edit input))
    } else if input.eat("-") {
      sum.subtracted.push(@operand(edit input))
    } else {
      return sum
    }
  }
}

fn Parser.operand(self, edit input: Statement) -> Operand {
  if input.peek().is_name() {
    :variable(@variable(input.next()))
  } else {
    :number(number(edit input))
  }
}

fn number(edit input: Statement) -> Int {
  sign = if input.eat("-") { "-" } else { "" }
  value = "{sign}{input.peek().text}".to_int() else fail input.expected("a whole number of 64 bits")
  _ = input.next()
  value
}

fn Parser.member_test(self, edit input: Statement, machine: Size) -> Condition {
  input.skip(".")
  name = input.name()
  is_compared = input.peek().text == "-" or relation_of(input.peek()) is not none
  if not is_compared { return :in_state(machine, @state(machine, name)) }
  some(:clock(clock)) = @names.get(@full_name(machine, name))
    else fail name.mistake("{@model.machines[machine].name} has no clock '{name.text}'")
  @clock_test(edit input, clock)
}

fn Parser.clock_test(self, edit input: Statement, clock: Size) -> Condition {
  if input.peek().text == "-" {
    fail input.peek().mistake("a clock can only be compared with a fixed time")
  }

  :clock(ClockTest { clock, relation: relation(edit input), time: @time(edit input) })
}

// What a name with no machine before it stands for.
fn Parser.meaning(self, name: Token) -> Meaning {
  global = @names.get(name.text)
  if @machine is some(machine) and @names.get(@full_name(machine, name)) is some(own) {
    if global is not none {
      fail name.mistake("'{name.text}' is a clock, and something else too")
    }

    return own
  }

  global else fail name.mistake("'{name.text}' isn't declared (a state is written Machine.state)")
}

fn relation_of(token: Token) -> Relation? {
  Relation.all.first_where(each => each.symbol == token.text)
}

fn relation(edit input: Statement) -> Relation {
  found = relation_of(input.peek()) else fail input.expected("<, <=, ==, !=, >= or >")
  _ = input.next()
  found
}
