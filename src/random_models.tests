// Writes small random models. Their times are a few ticks, so that bounds often touch.
import random

pub const longest_time = 3

// `bounded` has the clock that each state of the machine in hand bounds, if it bounds one.
type Writer { rng: random.Rng, machines: Int, bounded: Map<Text, Text> = Map() }

pub fn model_text(seed: Int) -> Text {
  var rng = random.new(seed)
  machines = [1, 1, 1, 2, 2, 2, 2, 3][rng.below(8)]
  var writer = Writer { rng, machines }, text = "signal p, q\nvar n: 0..2 = 0\n"
  for machine in 0..machines { text += writer.machine(machine) }
  text += "limit forbids: never {writer.state()} and {writer.condition("")}\n"
  text += "limit within_time: after {writer.event()} expect {writer.event()} within {writer.time(0)}\n"
  text += "limit before_time: after {writer.event()} expect {writer.event()} before {writer.time(1)}\n"
  text
}

fn Writer.pick(edit self, choices: [Str]) -> Text { choices[@rng.below(choices.size)] }

fn Writer.time(edit self, least: Int) -> Text { "{least + @rng.below(longest_time + 1 - least)}us" }

fn Writer.state(edit self) -> Text { "M{@rng.below(@machines)}.{@pick(["a", "b", "c"])}" }

// A lone machine has two clocks, and others have one each.
fn Writer.own_clock(edit self) -> Text {
  if @machines == 1 { @pick(["t", "u"]) } else { "t" }
}

fn Writer.machine(edit self, number: Int) -> Text {
  var text = "machine M{number} \{\n  clock {if @machines == 1 { "t, u" } else { "t" }}\n"
  @bounded.clear()
  for state in ["a", "b", "c"] {
    clock = @own_clock()
    stay = match @rng.below(5) {
      0 | 1 => " while {clock} <= {@time(0)}"
      2 => " while {clock} < {@time(1)}"
      else => ""
    }

    if not stay.is_empty() { @bounded[state] = clock }
    text += "  state {state}{stay}\n"
  }

  // Most machines can go round their states unasked, or time would nearly always stop.
  for (from, to) in [("a", "b"), ("b", "c"), ("c", "a")] {
    text += "  {from} -> {to}{@clauses(number, to, is_main: true)}\n"
  }

  for _ in 0..@rng.below(4) {
    to = @pick(["a", "b", "c"])
    text += "  {@pick(["a", "b", "c"])} -> {to}{@clauses(number, to, is_main: false)}\n"
  }

  text + "}\n"
}

fn Writer.clauses(edit self, number: Int, to: Str, is_main: Bool) -> Text {
  var text = if is_main {
    @pick(["", "", " send p", " send q"])
  } else {
    @pick(["", " send p", " receive p", " receive p", " receive q"])
  }

  if @rng.chance(0.5) {
    text += if is_main {
      " when {@own_clock()} {@pick([">", ">="])} {@rng.below(3)}us"
    } else {
      " when {@condition("M{number}")}"
    }
  }

  if @bounded.get(to) is some(clock) {
    if @rng.chance(0.9) { text += " reset {clock}" }
  } else if @rng.chance(0.4) {
    text += " reset {@own_clock()}"
  }

  if @rng.chance(0.2) {
    text += " set n = {@pick(["0", "1", "2 - n", "2 - n", "n + 1"])}"
  }

  text
}

fn Writer.condition(edit self, owner: Str) -> Text {
  relation = @pick(["<", "<=", "==", "!=", ">=", ">"])
  match @rng.below(9) {
    0 => "({@condition(owner)} and {@condition(owner)})"
    1 => "({@condition(owner)} or {@condition(owner)})"
    2 => "not {@condition(owner)}"
    3 => @state()
    4 => "n {relation} {@rng.below(3)}"
    5 | 6 if not owner.is_empty() => "{@own_clock()} {relation} {@time(0)}"
    else => "M{@rng.below(@machines)}.{@own_clock()} {relation} {@time(0)}"
  }
}

fn Writer.event(edit self) -> Text {
  if @rng.chance(0.4) { @pick(["p", "q", "n > 0"]) } else { @pick(["", "not "]) + @state() }
}
