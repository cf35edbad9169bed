import ./parser

fn Worst.summary(self) -> Text {
  match self {
    :measured(Measurement { tightest, .. }) =>
      "{if tightest.is_strict { "just under " } else { "" }}{times.seconds_text(tightest.time)}"
    :beyond_any_limit => "over 1000h"
    :no_wait => "no wait"
    :undecided => "undecided"
  }
}

// Measures the first limit.
fn measured(text: Str, budget_size: Size = 100_000) -> Worst {
  parsed = parser.parse(text)
  :deadline(deadline) = parsed.limits[0].rule else panic("the limit has to be a deadline")
  soundness = checker.check_soundness(parsed, budget_size)
  verdict = checker.check_limit(parsed, :deadline(deadline), soundness, budget_size)
  measure(parsed, deadline, soundness, verdict, budget_size)
}

fn worst_of(text: Str, budget_size: Size = 100_000) -> Text {
  measured(text, budget_size).summary()
}

// How long the trace of a worst run has waited at its end.
fn traced_wait(text: Str) -> Text {
  :measured(Measurement { trace, .. }) = measured(text) else panic("there has to be a worst time")
  :missed(_, waited) = trace.finding else panic("the trace has to end in a wait")
  times.seconds_text(waited, trace.run.places)
}

fn valve(stay: Str, limit: Str) -> Text {
  """
    signal go
    machine Valve \{
      clock t
      state open state closing while t {stay} state shut
      open -> closing send go reset t
      closing -> shut
    }
    limit l: after go expect Valve.shut {limit}
    """
}

test "the worst time is the same whatever the limit, and says whether a run reaches it" {
  limit = each("within 0s", "before 2s", "within 2s", "before 1000h")
  expect worst_of(valve("<= 2s", limit)) == "2s"
  expect worst_of(valve("< 2s", limit)) == "just under 2s"
  expect worst_of(valve("<= 0s", limit)) == "0s"
  expect worst_of(valve("< 1us", limit)) == "just under 0.000001s"
  expect worst_of(valve("<= 1000h", limit)) == "3600000s"
}

test "a trace ends at the worst time, or within 1ms of it and late enough to break the limit" {
  (stay, limit, wanted) = each(
    ("<= 2s", "within 1s", "2s"),
    ("<= 2000001us", "within 3s", "2.000001s"),
    ("<= 0s", "within 3s", "0s"),
    ("< 2s", "within 1s", "1.999s"),
    ("< 2s", "before 2s", "1.999s"),
    ("< 2s", "before 1.999s", "1.999s"),
    ("< 2s", "within 1.999s", "1.9991s"),
    ("< 2s", "before 1.9995s", "1.9995s"),
    ("< 2s", "within 1999999us", "1.9999991s"),
    ("< 2.0005s", "within 3s", "2s"),
    ("< 500us", "within 3s", "0s"),
    ("< 500us", "within 0s", "0.0001s"),
  )
  expect traced_wait(valve(stay, limit)) == wanted
}

test "a run that reaches the worst time counts for more than one that only comes near" {
  (first, second) = each(("<", "<="), ("<=", "<"))
  expect worst_of("""
    machine M \{
      clock t
      state a while t <= 0s state b while t {first} 2s state c while t {second} 2s state d
      a -> b a -> c b -> d c -> d
    }
    limit l: after M.a expect M.d within 1s
    """)
    == "2s"
}

test "a wait that ends, but only after more than 1000h, is beyond any limit" {
  (stay, wanted) = each(
    ("< 400h", "just under 3600000s"),
    ("<= 400h", "3600000s"),
    ("< 1440000.000001s", "over 1000h"),
  )
  expect worst_of("""
    machine M \{
      clock t
      state a while t <= 600h state b while t {stay} state c
      a -> b reset t b -> c
    }
    limit l: after M.a expect M.c within 1s
    """)
    == wanted
}

test "a response that starts the next wait ends the last" {
  expect worst_of("""
    signal beat
    machine M \{ clock t state a while t <= 3s a -> a when t >= 1s send beat reset t }
    limit l: after beat expect beat within 1s
    """)
    == "3s"
}

test "a deadline that never starts to run has no wait" {
  expect worst_of("machine M \{ state a state b } limit l: after M.b expect M.a within 1s")
    == "no wait"
}

test "there's no worst time for a model that stops time" {
  expect worst_of("""
    machine M \{ clock t state a while t <= 2s state b }
    limit l: after M.a expect M.b within {each("1s", "3s")}
    """)
    == "undecided"
}

fn retries(limit: Str) -> Text {
  """
    var tries: 0..3 = 0
    machine Scan \{ clock t state on while t <= 1s on -> on when t == 1s reset t }
    machine Arm \{
      clock t
      state seeking while t <= 8s state holding
      seeking -> seeking when t >= 3s and tries < 3 reset t set tries = tries + 1
      seeking -> holding when t >= 3s
    }
    limit l: after Arm.seeking expect Arm.holding {limit}
    """
}

test "a budget that's too small gives no worst time, and never the wrong one" {
  text = retries(each("within 1s", "within 40s"))
  answers = List.filled_by(30, size => worst_of(text, 40 * size))
  expect answers.chunks_by(answer => answer[..]).map(run => run[0]) == ["undecided", "32s"]
}
