import ./model { Limit }
import ./model_text
import ./parser
import ./random_models
import ./regions { Longest }
import ./tallies { tally }

const ample_budget = 100_000

fn Worst.summary(self) -> Text {
  match self {
    :measured(Measurement { tightest, .. }) =>
      "{if tightest.is_strict { "just under " } else { "" }}{times.seconds_text(tightest.time)}"
    :beyond_any_limit => "over 1000h"
    :no_wait => "no wait"
    :undecided => "undecided"
  }
}

fn deadline_of(limit: Limit) -> Deadline {
  :deadline(deadline) = limit.rule else panic("the limit has to be a deadline")
  deadline
}

// Checks a deadline, and then measures it. Unless told otherwise, this takes the model to be sound.
fn measured(
  model: Model,
  deadline: Deadline,
  measure_budget: Size = ample_budget,
  check_budget: Size = ample_budget,
  soundness: Verdict = :proved(false),
) -> Worst {
  verdict = checker.check_limit(model, :deadline(deadline), soundness, check_budget)
  measure(model, deadline, soundness, verdict, measure_budget)
}

// What the command would answer for the first limit.
fn answer_for(text: Str, budget_size: Size = ample_budget) -> Worst {
  parsed = parser.parse(text)
  soundness = checker.check_soundness(parsed, budget_size)
  measured(parsed, deadline_of(parsed.limits[0]), budget_size, budget_size, soundness)
}

fn worst_of(text: Str, budget_size: Size = ample_budget) -> Text {
  answer_for(text, budget_size).summary()
}

// How long the trace of a worst run has waited at its end.
fn traced_wait(text: Str) -> Text {
  :measured(Measurement { trace, .. }) = answer_for(text) else panic("there has to be a worst time")
  :missed(_, waited) = trace.finding else panic("the trace has to end in a wait")
  times.seconds_text(waited, trace.run.places)
}

fn valve(stay: Str, limit: Str) -> Text {
  """
    signal go
    machine Valve \{
      clock t
      state open state closing while t {stay} state shut
      open -> closing send go reset t
      closing -> shut
    }
    limit l: after go expect Valve.shut {limit}
    """
}

test "the worst time is the same whatever the limit, and says whether a run reaches it" {
  limit = each("within 0s", "before 2s", "within 2s", "before 1000h")
  expect worst_of(valve("<= 2s", limit)) == "2s"
  expect worst_of(valve("< 2s", limit)) == "just under 2s"
  expect worst_of(valve("<= 0s", limit)) == "0s"
  expect worst_of(valve("< 1us", limit)) == "just under 0.000001s"
  expect worst_of(valve("<= 1000h", limit)) == "3600000s"
}

test "a trace ends at the worst time, or within 1ms of it and late enough to break the limit" {
  (stay, limit, wanted) = each(
    ("<= 2s", "within 1s", "2s"),
    ("<= 2000001us", "within 3s", "2.000001s"),
    ("<= 0s", "within 3s", "0s"),
    ("< 2s", "within 1s", "1.999s"),
    ("< 2s", "before 2s", "1.999s"),
    ("< 2s", "before 1.999s", "1.999s"),
    ("< 2s", "within 1.999s", "1.9991s"),
    ("< 2s", "before 1.9995s", "1.9995s"),
    ("< 2s", "within 1999999us", "1.9999991s"),
    ("< 2.0005s", "within 3s", "2s"),
    ("< 500us", "within 3s", "0s"),
    ("< 500us", "within 0s", "0.0001s"),
  )
  expect traced_wait(valve(stay, limit)) == wanted
}

test "a run that reaches the worst time counts for more than one that only comes near" {
  (first, second) = each(("<", "<="), ("<=", "<"))
  expect worst_of("""
    machine M \{
      clock t
      state a while t <= 0s state b while t {first} 2s state c while t {second} 2s state d
      a -> b a -> c b -> d c -> d
    }
    limit l: after M.a expect M.d within 1s
    """)
    == "2s"
}

test "a wait that ends, but only after more than 1000h, is beyond any limit" {
  (stay, wanted) = each(
    ("< 400h", "just under 3600000s"),
    ("<= 400h", "3600000s"),
    ("< 1440000.000001s", "over 1000h"),
  )
  expect worst_of("""
    machine M \{
      clock t
      state a while t <= 600h state b while t {stay} state c
      a -> b reset t b -> c
    }
    limit l: after M.a expect M.c within 1s
    """)
    == wanted
}

test "a response that starts the next wait ends the last" {
  expect worst_of("""
    signal beat
    machine M \{ clock t state a while t <= 3s a -> a when t >= 1s send beat reset t }
    limit l: after beat expect beat within 1s
    """)
    == "3s"
}

test "a deadline that never starts to run has no wait" {
  expect worst_of("machine M \{ state a state b } limit l: after M.b expect M.a within 1s")
    == "no wait"
}

test "there's no worst time for a model that stops time" {
  expect worst_of("""
    machine M \{ clock t state a while t <= 2s state b }
    limit l: after M.a expect M.b within {each("1s", "3s")}
    """)
    == "undecided"
}

fn retries(limit: Str) -> Text {
  """
    var tries: 0..3 = 0
    machine Scan \{ clock t state on while t <= 1s on -> on when t == 1s reset t }
    machine Arm \{
      clock t
      state seeking while t <= 8s state holding
      seeking -> seeking when t >= 3s and tries < 3 reset t set tries = tries + 1
      seeking -> holding when t >= 3s
    }
    limit l: after Arm.seeking expect Arm.holding {limit}
    """
}

test "a deadline that's proved on some budget can be measured on it too" {
  for size in 0..200 {
    parsed = parser.parse(retries("within 40s"))
    deadline = deadline_of(parsed.limits[0])
    verdict = checker.check_limit(parsed, :deadline(deadline), :proved(false), 5 * size)
    expect (measure(parsed, deadline, :proved(false), verdict, 5 * size) is :measured(_))
      == (verdict is :proved(_))
    if size == 199 { expect verdict is :proved(_) }
  }
}

test "a budget that's too small gives no worst time, and never the wrong one" {
  text = retries(each("within 1s", "within 40s"))
  answers = List.filled_by(30, size => worst_of(text, 40 * size))
  expect answers.chunks_by(answer => answer[..]).map(run => run[0]) == ["undecided", "32s"]
}

// The wait is for M to get from its first state, `a`, to `done`.
fn wait_in(body: Str, others: Str = "", budget_size: Size = ample_budget) -> Text {
  text = """
    signal scan
    machine M \{ clock t, u {body} state done }
    {others}
    limit l: after M.a expect M.done within 0s
    """
  worst_of(text, budget_size)
}

fn scanner(guard: Str) -> Text {
  "machine Plc \{ clock t state on while t <= 20ms on -> on when t {guard} send scan reset t }"
}

const scan_guards = ["== 20ms", ">= 15ms", "> 0s", ">= 0s"]

test "a response that may never come is found on a small budget, though a scan goes on" {
  body = each(
    "state a a -> done",
    "state a a -> done when t >= 1s",
    "state a a -> done receive scan when t < 10ms",
    "state a while t <= 2s state b a -> b when t >= 1s a -> done",
    "state a while t <= 2s a -> a when t >= 1s reset t a -> done",
    "state a while t <= 1s state b while t < 1s a -> b reset t b -> a reset t b -> done",
  )
  expect wait_in(body, scanner(each(scan_guards)), 5000) == "over 1000h"
}

test "a scan doesn't make a wait endless" {
  guard = each(scan_guards)
  expect wait_in("state a while t <= 2s a -> done", scanner(guard)) == "2s"
  expect wait_in("state a a -> done receive scan when t > 1s", scanner(guard)) == "1.02s"
}

test "a circle that has to end by some time isn't endless" {
  (body, wanted) = each(
    ("state a while t <= 2s a -> a", "2s"),
    ("state a while t < 2s a -> a when u > 0s reset u", "just under 2s"),
    ("state a while u <= 1s a -> a when t <= 2s reset u", "3s"),
    ("state a while t <= 1s a -> a when t <= 0s reset t", "1s"),
    ("state a while t <= 0s state b while t <= 1s a -> a reset t a -> b b -> done", "1s"),
  )
  expect wait_in("{body} a -> done") == wanted
}

test "a circle is endless though each lap is shorter than a tick" {
  expect wait_in("state a while t < 1us a -> a reset t a -> done") == "over 1000h"
}

test "a circle that takes time is found beside one that takes none" {
  edges = each("a -> b when t <= 0s a -> b reset t", "a -> b reset t a -> b when t <= 0s")
  expect wait_in("state a while t <= 1s state b while t <= 0s {edges} b -> a reset t a -> done")
    == "over 1000h"
}

test "a circle isn't endless if its clocks drift apart until it has to be left" {
  expect worst_of("""
    machine M \{
      clock t, u
      state start while t <= 10ms state a while t <= 100ms state b while u <= 99ms state done
      start -> b when t == 10ms reset t
      b -> a when u == 99ms and t < 100ms reset u
      a -> b when t == 100ms and u < 20ms reset t
      a -> done when t == 100ms and u >= 20ms
    }
    limit l: after M.start expect M.done within 0s
    """)
    == "1.01s"
}

test "waits that follow one another for ever aren't one endless wait" {
  expect worst_of("""
    machine M \{ clock t state a while t <= 2s state b while t <= 1s a -> b reset t b -> a reset t }
    limit l: after M.a expect M.b within 1s
    """)
    == "2s"
}

// What should be measured if each of the plain checker's ticks is stretched to `unit`.
fn expected_summary(longest: Longest, unit: Int) -> Text {
  match longest {
    :no_wait => "no wait"
    :endless => "over 1000h"
    :exactly(ticks) | :just_under(ticks) if ticks * unit > 3_600_000_000_000 => "over 1000h"
    :exactly(ticks) => times.seconds_text(ticks * unit)
    :just_under(ticks) => "just under {times.seconds_text(ticks * unit)}"
  }
}

// Measuring doesn't rely on a model's being sound, so this measures faulty ones too.
fn expect_worst(model: Model, deadline: Deadline, longest: Longest, unit: Int) {
  found = measured(model, deadline).summary()
  if found != expected_summary(longest, unit) {
    panic("the plain checker says {longest}, and not '{found}', for\n{model_text.text_of(model)}")
  }
}

fn kind_of(longest: Longest) -> Text { "{longest}".cut('(').0 }

// Returns the kind of each of the model's worst times.
fn compare_random(seed: Int) -> List<Text> {
  plain = random_models.random_model(seed)
  var kinds = List<Text>()
  for at, limit in plain.limits {
    :deadline(deadline) = limit.rule else continue
    longest = regions.longest_wait(plain, deadline)
    kinds.push(kind_of(longest))
    for unit in random_models.units {
      stretched = random_models.random_model(seed, unit)
      expect_worst(stretched, deadline_of(stretched.limits[at]), longest, unit)
    }
  }

  kinds
}

fn compare_circling(seed: Int) -> Text {
  circling = random_models.circling_model(seed)
  deadline = deadline_of(circling.limits[0])
  longest = regions.longest_wait(circling, deadline)
  expect_worst(circling, deadline, longest, 1)
  kind_of(longest)
}

test "worst times match the plain checker's" (seed: Int) {
  set_time_limit(120s)
  expect compare_random(seed) succeeds
  expect compare_circling(seed) succeeds
}

test "worst times match the plain checker's on fixed models, with plenty of each kind" {
  set_time_limit(120s)
  counts = tally(80, compare_random)
  expect counts.size == 4 and counts.values().all(count => count >= 10)
}

test "worst times match the plain checker's where only a circle can make a wait endless" {
  set_time_limit(120s)
  counts = tally(5000, seed => [compare_circling(seed)])
  expect counts.size == 3 and counts.values().all(count => count >= 500)
}

// The verdicts have an ample budget, so that only measuring is short of it.
test "a worst time that's measured under a loose limit is under a tight one, on any budget" (
  seed: Int,
) {
  drawn = each(random_models.circling_model(seed), random_models.random_model(seed))
  deadline = deadline_of(drawn.limits[drawn.limits.size - 1])
  if regions.longest_wait(drawn, deadline) is :endless { return }
  loose = Deadline { ..deadline, time: max_ticks, is_strict: false }
  tight = Deadline { ..deadline, time: 0, is_strict: false }
  var size = 1
  while measured(drawn, loose, size) is :undecided { size += 1 + size / 8 }
  expect measured(drawn, tight, size).summary() == measured(drawn, loose, size).summary()
}
