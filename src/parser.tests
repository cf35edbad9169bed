import random
import ./model_text
import ./random_models

// The message, after the text from where the mistake was noticed.
fn complaint(text: Str) -> Text {
  _ = parse(text) catch mistake {
    return "{text[mistake.offset..].first_bytes(6)}|{mistake.message}"
  }

  "no mistake"
}

fn in_machine(body: Str) -> Text {
  complaint("signal go var n: 0..1 = 0 machine M \{ clock t state a {body} }")
}

test "a whole model is read, and names may come before their declarations" {
  parsed = parse("""
    limit safe: never Gate.open and not Arm.parked or Arm.t > swing
    machine Arm \{
      parked -> out when Gate.shut receive go reset t
      clock t
      state parked
      state out while t < swing
    }
    machine Gate \{ state shut state open shut -> open send go }
    signal stop, go
    const swing = 1.5s
    """)
  expect parsed.clocks == ["Arm.t"] and parsed.signals == ["stop", "go"]
  expect parsed.machines[0].states[1].stay
    == [ClockTest { clock: 0, relation: :less, time: 1_500_000 }]
  expect parsed.machines[0].edges
    == [Edge { line: 3, from: 0, to: 1, receives: 1, guard: :in_state(1, 0), resets: [0] }]
  expect parsed.machines[1].edges == [Edge { line: 8, from: 0, to: 1, sends: 1 }]
  expect parsed.limits[0].rule == :forbid(:any([
    :all([:in_state(1, 1), :negation(:in_state(0, 0))]),
    :clock(ClockTest { clock: 0, relation: :more, time: 1_500_000 }),
  ]))
}

test "a random model reads back with nothing lost" (seed: Int) {
  for unit in random_models.units {
    written = random_models.random_model(seed, unit)
    var parsed = parse(model_text.text_of(written))
    for edit machine in parsed.machines {
      for edit edge in machine.edges { edge.line = 0 }
    }

    expect parsed == written
  }
}

// A random model with some of its `send`s left out, and its limits at the top or the bottom.
fn forgetful_text(seed: Int) -> Text {
  var rng = random.new(~seed), made = random_models.random_model(seed)
  for edit machine in made.machines {
    for edit edge in machine.edges {
      if rng.chance(0.5) { edge.sends = none }
    }
  }

  whole = model_text.text_of(made)
  start = whole.find_bytes("limit ") else panic("a random model has limits")
  if rng.chance(0.5) { whole } else { whole[start..] + whole[..start] }
}

// Returns whether the model was refused.
fn check_senders_of(seed: Int) -> Bool {
  text = forgetful_text(seed)
  unsent = ["p", "q"].filter(name => not text.contains("send {name}"))
  first = unsent
    .flat_map(name => ["receive {name}", "after {name}"])
    .filter_map(words => (try text.find_bytes(words)) + words.size - 1)
    .min()
  offset = first else {
    expect parse(text) succeeds
    return false
  }

  message = "no edge sends '{text[offset..offset + 1]}'. Is a 'send' missing?"
  expect parse(text) fails mistake and mistake == tokens.Mistake { offset, message }
  true
}

test "a model is refused just if it waits for a signal that isn't sent, and at the first such use" {
  refused = List.filled_by(1000, seed => check_senders_of(seed)).count(is_refused => is_refused)
  expect 300 <= refused <= 700
}

test "a signal needs no sender if it's unused, or only a response" {
  expect in_machine("") == "no mistake"
  expect complaint("signal go machine M \{ state a } limit l: after M.a expect go within 1s")
    == "no mistake"
}

test "any other mistake comes before a missing sender" {
  expect in_machine("a -> a receive go a -> b") == "b }|M has no state 'b'"
  expect in_machine("a -> a receive go } limit l: never M.b machine N \{ state a")
    == "b mach|M has no state 'b'"
}

// These are all the line breaks that Unicode has.
test "however a line with a comment ends, a model is read whole or refused" (seed: Int, at: u8) {
  ending = each("\n", "\r\n", "\r", "\u{b}", "\u{c}", "\u{85}", "\u{2028}", "\u{2029}")
  plain = model_text.text_of(random_models.random_model(seed))
  lines = plain.lines()
  var text = ""
  for number, line in lines {
    text += if number == Int(at) % lines.size { "{line} # à 2 °C{ending}" } else { "{line}\n" }
  }

  parsed = parse(text) catch _ {
    expect not ending.ends_with("\n")
    return
  }

  expect model_text.text_of(parsed) == plain
}

test "each symbol is read as its own relation" {
  (symbol, wanted) = each(
    ("<", Relation.less),
    ("<=", Relation.at_most),
    ("==", Relation.equal),
    ("!=", Relation.unequal),
    (">=", Relation.at_least),
    (">", Relation.more),
  )
  expect parse(
    "machine M \{ clock t state a a -> a when t {symbol} 1us }"
  ).machines[0].edges[0].guard == :clock(ClockTest { clock: 0, relation: wanted, time: 1 })
}

test "mistakes in the outline of a model" {
  expect complaint("") == "|a model needs a machine"
  expect complaint("machine M \{ }") == "}|a machine needs a state"
  expect complaint("machine M \{ state a\n") == "\n|expected '}' at the end of the machine"
  expect complaint("signal a, a") == "a|'a' is declared twice"
  expect complaint("signal a b") == "b|unexpected 'b'"
  expect complaint("const c = 0.1us") == "0.1us|a time has to be a whole number of microseconds"
  expect complaint("machine M \{ state a } limit l: never M.a limit l: never M.a")
    == "l: nev|'l' is declared twice"
  expect complaint("const c = d const d = 1s")
    == "d cons|expected a time, or the name of a const, not 'd'"
  expect in_machine("state a") == "a }|'a' is declared twice"
}

test "mistakes in states and edges" {
  expect in_machine("while t > 1s")
    == "t > 1s|'while' takes upper bounds on clocks, such as t <= 2s"
  expect in_machine("while t < 0s") == "t < 0s|no clock is ever below 0s"
  expect in_machine("while t < 1s or t < 2s") == "or t <|unexpected 'or'"
  expect in_machine("a -> b") == "b }|M has no state 'b'"
  expect in_machine("a -> a reset u") == "u }|this machine has no clock 'u'"
  expect complaint("machine A \{ clock t state a } machine B \{ state a a -> a reset t }")
    == "t }|this machine has no clock 't'"
  expect in_machine("a -> a send t") == "t }|'t' isn't declared as a signal"
  expect in_machine("a -> a when M.a when M.a") == "when M|an edge can only have one 'when'"
  expect in_machine("a -> a receive go send go").starts_with("send g|an edge can't both")
}

test "mistakes in conditions" {
  expect in_machine("a -> a when t - t < 1s")
    == "- t < |a clock can only be compared with a fixed time"
  expect in_machine("a -> a when t < t") == "t }|expected a time, or the name of a const, not 't'"
  expect in_machine("a -> a when a") == "a }|'a' isn't declared (a state is written Machine.state)"
  expect in_machine("a -> a when (M.a") == " }|expected ')'"
  expect in_machine("clock go a -> a when go < 1s")
    == "go < 1|'go' is a clock, and something else too"
  expect in_machine("a -> a when {"(".repeat(100_000)}") == "((((((|this is nested too deeply"
}

test "variables, their sums and their mistakes" {
  parsed = parse("var n: -2..4 = -1 machine M \{ state a a -> a when 3 > n set n = -n + 1, n = n }")
  expect parsed.variables == [Variable { name: "n", low: -2, high: 4, initial: -1 }]
  edge = parsed.machines[0].edges[0]
  expect edge.guard == :values(Sum { added: [:number(3)] }, :more, Sum { added: [:variable(0)] })
  expect edge.updates.map(update => update.value.value([4])) == [-3, 4]

  expect complaint("var n: 1..4 = 0") == "0|0 isn't in 1..4"
  expect complaint("var n: 1..4 = 5") == "5|5 isn't in 1..4"
  expect in_machine("a -> a when n < 1s") == "1s }|expected a whole number of 64 bits, not '1s'"
  expect in_machine("a -> a set n = t") == "t }|'t' isn't declared as a var"
}

test "deadlines and their mistakes" {
  start = "signal go machine M \{ clock t state a a -> a send go } limit l: after"
  expect parse("{start} go expect M.a before 2us").limits[0].rule == :deadline(Deadline {
    trigger: :signal(0),
    response: :condition(:in_state(0, 0)),
    time: 2,
    is_strict: true,
  })

  expect complaint("{start} go expect go") == "|expected 'within' or 'before'"
  expect complaint("{start} go expect go before 0s") == "0s|nothing can follow before 0s"
  expect complaint("{start} M.t > 1s expect go within 1s")
    == "M.t > |what starts or meets a deadline can't depend on a clock"
}
