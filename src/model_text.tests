// Writes a model out as a user would, so that tests can tell whether the parser loses any of it.
import ./model { ClockTest, Condition, Edge, Event, Machine, Model, Operand, Relation, Rule, Sum }

pub fn text_of(model: Model) -> Text {
  var text = "signal {model.signals.join(", ")}\n"
  for each in model.variables {
    text += "var {each.name}: {each.low}..{each.high} = {each.initial}\n"
  }

  for machine in model.machines { text += machine_text(model, machine) }
  for limit in model.limits {
    text += "limit {limit.name}: {rule_text(model, limit.rule)}\n"
  }

  text
}

fn machine_text(model: Model, machine: Machine) -> Text {
  clocks = model.clocks.filter_map(name => name.strip_prefix("{machine.name}."))
  var body = "  clock {clocks.join(", ")}\n"
  for state in machine.states {
    bounds = state.stay.map(test => test_text(model, test))
    body += "  state {state.name}{clause("while", bounds, " and ")}\n"
  }

  for edge in machine.edges {
    names = "{machine.states[edge.from].name} -> {machine.states[edge.to].name}"
    body += "  {names}{clauses_text(model, machine, edge)}\n"
  }

  // A machine calls its own clocks by their short names.
  "machine {machine.name} \{\n{body.replace("{machine.name}.t", "t")}}\n"
}

fn clauses_text(model: Model, machine: Machine, edge: Edge) -> Text {
  var text = ""
  if edge.guard != :all([]) { text += " when {condition_text(model, edge.guard)}" }
  if edge.sends is some(signal) { text += " send {model.signals[signal]}" }
  if edge.receives is some(signal) { text += " receive {model.signals[signal]}" }
  resets = edge.resets.map(clock => "{model.clocks[clock].trim_prefix("{machine.name}.")}")
  updates = edge.updates.map(
    update => "{model.variables[update.variable].name} = {sum_text(model, update.value)}"
  )
  text + clause("reset", resets, ", ") + clause("set", updates, ", ")
}

fn clause(word: Str, items: [Text], separator: Str) -> Text {
  if items.is_empty() { "" } else { " {word} {items.join(separator)}" }
}

fn rule_text(model: Model, rule: Rule) -> Text {
  match rule {
    :forbid(condition) => "never {condition_text(model, condition)}"
    :deadline(deadline) => {
      due = "{if deadline.is_strict { "before" } else { "within" }} {time_text(deadline.time)}"
      trigger = event_text(model, deadline.trigger)
      "after {trigger} expect {event_text(model, deadline.response)} {due}"
    }
  }
}

fn event_text(model: Model, event: Event) -> Text {
  match event {
    :signal(signal) => model.signals[signal]
    :condition(condition) => condition_text(model, condition)
  }
}

// This leaves out the parentheses that precedence makes needless.
fn condition_text(model: Model, condition: Condition) -> Text {
  match condition {
    :in_state(machine, state) =>
      "{model.machines[machine].name}.{model.machines[machine].states[state].name}"
    :clock(test) => test_text(model, test)
    :values(left, relation, right) =>
      "{sum_text(model, left)} {symbol(relation)} {sum_text(model, right)}"
    :negation(inner) => "not {part_text(model, inner, inner is :all(_) | :any(_))}"
    :all(parts) =>
      parts.map(part => part_text(model, part, part is :all(_) | :any(_))).join(" and ")
    :any(parts) => parts.map(part => part_text(model, part, part is :any(_))).join(" or ")
  }
}

fn part_text(model: Model, part: Condition, needs_parentheses: Bool) -> Text {
  text = condition_text(model, part)
  if needs_parentheses { "({text})" } else { text }
}

fn test_text(model: Model, test: ClockTest) -> Text {
  "{model.clocks[test.clock]} {symbol(test.relation)} {time_text(test.time)}"
}

table symbol(relation: Relation) -> Str {
  :less     => "<"
  :at_most  => "<="
  :equal    => "=="
  :unequal  => "!="
  :at_least => ">="
  :more     => ">"
}

fn time_text(ticks: Int) -> Text {
  for (unit, size) in [("h", 3_600_000_000), ("min", 60_000_000), ("ms", 1000)] {
    if ticks % size == 0 { return "{ticks / size}{unit}" }
  }

  if ticks < 1000 { "{ticks}us" } else { "{ticks / 1_000_000}.{(ticks % 1_000_000).zero_pad(6)}s" }
}

fn sum_text(model: Model, sum: Sum) -> Text {
  added = sum.added.map(operand => operand_text(model, operand))
  added.join(" + ") + sum.subtracted.map(operand => " - {operand_text(model, operand)}").join("")
}

fn operand_text(model: Model, operand: Operand) -> Text {
  match operand {
    :number(number) => "{number}"
    :variable(variable) => model.variables[variable].name
  }
}
