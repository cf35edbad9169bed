import ./parser

const gate_text = """
  signal go
  machine Timer \{
    clock t
    state waiting while t <= 5us
    state done
    waiting -> done when t > 2us send go
  }
  machine Gate \{
    clock t
    state shut
    state open while t < 1us
    shut -> open receive go when t < 4us reset t
  }
  limit stays_shut: never Gate.open and Gate.t > 0us
  """

const sends = Action { machine: 0, edge: 0 }
const hears = Action { machine: 1, edge: 0 }

// The delays are in tenths of a tick.
fn play(first_delay: Int, actions: [Action], last_delay: Int) -> Trace {
  gate = parser.parse(gate_text)
  steps: List<TimedStep> = [
    TimedStep { delay: first_delay, actions },
    TimedStep { delay: last_delay, actions: [] },
  ]
  confirm(gate, :limit(gate.limits[0].rule), Run { places: 1, steps })
}

test "a run that keeps every bound is confirmed" {
  expect play(21, [sends, hears], 9).end == Snapshot { states: [1, 1], values: [], clocks: [30, 9] }
}

test "a delay that touches a strict bound is refused" {
  expect play(20, [sends, hears], 5) fails Flaw.bad_step
  expect play(40, [sends, hears], 5) fails Flaw.bad_step
  expect play(30, [sends, hears], 10) fails Flaw.bad_delay
  expect play(30, [sends, hears], 0) fails Flaw.nothing_wrong
}

test "a delay may touch an inclusive bound, but can't pass it or be negative" {
  expect play(50, [sends], 0) fails Flaw.nothing_wrong
  expect play(51, [sends], 0) fails Flaw.bad_delay
  expect play(30, [sends, hears], -1) fails Flaw.bad_delay
}

test "a signal is heard once by whoever is ready, and only if it's sent" {
  expect play(30, [sends], 5) fails Flaw.bad_step
  expect play(30, [hears], 5) fails Flaw.bad_step
  expect play(30, [sends, hears, hears], 5) fails Flaw.bad_step
}

// The machine waits for `delay` ticks, and has to leave after five.
fn finding_after(edges: Str, delay: Int, standstill: Standstill?) -> Finding {
  parsed = parser.parse("machine M \{ clock t state a while t <= 5us {edges} }")
  run = Run { places: 0, steps: [TimedStep { delay, actions: [] }] }
  confirm(parsed, :soundness, run, standstill).finding
}

test "a standstill is confirmed only as the kind that was found, and only at its last moment" {
  expect finding_after("", 5, :time_stops) == :time_stops([0])
  expect finding_after("", 5, :missing_timeout) == :missing_timeout([0])
  expect finding_after("", 5, none) fails Flaw.nothing_wrong
  expect finding_after("", 4, each(Standstill.all)) fails Flaw.nothing_wrong
}

test "a machine with an edge of its own may stop time, but lacks no timeout" {
  expect finding_after("a -> a", 5, :time_stops) == :time_stops([0])
  expect finding_after("a -> a", 5, :missing_timeout) fails Flaw.nothing_wrong
}
