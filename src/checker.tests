import random
import ./model_text
import ./parser
import ./random_models
import ./regions
import ./times

// A counterexample is given by its delays.
fn Verdict.summary(self) -> Text {
  match self {
    :proved(_) => "proved"
    :unfounded => "unfounded"
    :out_of_budget => "out of budget"
    :broken(trace) =>
      trace.run.steps.map(step => times.seconds_text(step.delay, trace.run.places)).join(" ")
  }
}

// The verdict on the first limit, as if the model were sound.
fn verdict_on(text: Str, budget_size: Size = 100_000) -> Text {
  parsed = parser.parse(text)
  check_limit(parsed, parsed.limits[0].rule, :proved(false), budget_size).summary()
}

fn soundness_of(text: Str) -> Text { check_soundness(parser.parse(text), 100_000).summary() }

fn race(stay: Str, guard: Str) -> Text {
  verdict_on("""
    machine M \{ clock t state a while t {stay} 2s state b a -> b when t {guard} 2s }
    limit l: never M.b
    """)
}

test "bounds that touch allow a step only if both are inclusive" {
  expect race("<=", ">=") == "2s 0s" and race("<=", "==") == "2s 0s"
  expect race("<=", ">") == "proved" and race("<", ">=") == "proved" and race("<", ">") == "proved"
}

// Fischer's protocol, for two machines.
fn fischer(wait: Str) -> Text {
  var text = "var owner: 0..2 = 0 limit exclusive: never P1.inside and P2.inside"
  for n in 1..=2 {
    text += """

      machine P{n} \{
        clock t
        state idle state asking while t <= 2s state waiting state inside
        idle -> asking when owner == 0 reset t
        asking -> waiting set owner = {n} reset t
        waiting -> inside when owner == {n} and t {wait} 2s
        waiting -> idle when owner != {n}
        inside -> idle set owner = 0
      }
      """
  }

  text
}

test "Fischer's protocol needs its strict bound" {
  expect verdict_on(fischer(">")) == "proved"
  expect verdict_on(fischer(">=")) == "0s 0s 0s 2s 0s 2s 0s"
}

test "a budget that's too small gives no verdict, and never the wrong one" {
  for (wait, wanted) in [(">", "proved"), (">=", "0s 0s 0s 2s 0s 2s 0s")] {
    verdicts = List.filled_by(200, size => verdict_on(fischer(wait), size))
    expect verdicts.chunks_by(verdict => verdict[..]).map(run => run[0])
      == ["out of budget", wanted]
  }
}

test "the search ends though a clock runs on for ever" {
  expect verdict_on("""
    machine M \{ clock t, age state a while t <= 1s a -> a when t == 1s reset t }
    limit l: never M.age == 5.5s and M.t == 0s
    """)
    == "proved"
}

test "a step into a state whose time is up is a fault in the model" {
  (first, second, wanted) = each(
    ("<= 2s", "<= 2s", "proved"),
    ("< 2s", "< 2s", "proved"),
    ("<= 2s", "< 2s", "2s"),
    ("< 3s", "<= 2s", "2.001s"),
  )
  expect soundness_of("""
    machine M \{ clock t state a while t {first} state b while t {second} state c a -> b b -> c }
    """)
    == wanted
}

fn soundness_with(body: Str) -> Text { soundness_of("machine M \{ clock t, u {body} }") }

test "time stops if a machine has to leave and can't" {
  expect soundness_with("state a while t <= 2s") == "2s"
  expect soundness_with("state a while t <= 2s state b a -> b when t >= 2s") == "proved"
  expect soundness_with("state a while t <= 2s state b a -> b when t > 2s") == "2s"
  expect soundness_with("state a while t < 2s state b a -> b when t >= 2s") == "1.999999s"
  expect soundness_with("state a while t <= 2s state b a -> b when t < 1s") == "2s"
}

test "time stops once the only way out has closed again" {
  guard = each("t >= 1s and t <= 2s", "t <= 2s and t >= 1s")
  expect soundness_with("state a while t <= 5s state b a -> b when {guard}") == "5s"
}

test "time stops though only one of the ways into a state leads there" {
  (first, second) = each(("0s", "3s"), ("3s", "0s"))
  expect soundness_with("""
    state a state b while t <= 2s state c
    a -> b when u == {first} reset t
    a -> b when u == {second} reset t
    b -> c when u <= 2s
    """)
    == "3s 2s"
}

test "a trace waits for as long as it takes for time to stop" {
  expect soundness_with("state a state b while t <= 0s state c a -> b reset t b -> c when u <= 2s")
    == "2.001s 0s"
}

test "time stops if a machine can only go round in circles" {
  expect soundness_with("state a while t <= 2s a -> a when t == 2s") == "2s 0s"
  expect soundness_with("state a while t <= 2s a -> a when t == 2s reset t") == "proved"
  expect soundness_with("state a while t <= 0s a -> a reset t") == "0s"
  expect soundness_with("state a while t < 1us a -> a reset t") == "proved"
  expect soundness_with("state a while t < 1us a -> a when u > 0s reset u") == "0.0000001s 0s"
}

// A wash that can start at any time, beside a poll that can too. Either way, there are few zones.
fn wash_beside_poll(stay: Str, guard: Str, period: Str) -> Model {
  parser.parse("""
    machine Line \{
      clock t, age
      state idle state washing while t <= {stay} state clean
      idle -> washing reset t
      washing -> clean when age {guard}
    }
    machine Poll \{
      clock t
      state off state on while t <= {period}
      off -> on reset t
      on -> on reset t
    }
    """)
}

test "a model with few zones is found sound, though one timer is far faster than another" {
  expect check_soundness(wash_beside_poll("2h", ">= 1h", "1ms"), 10_000).summary() == "proved"
}

test "the budget that it takes to decide if time stops doesn't grow with a model's times" {
  lengths = [1, 3, 1000, 1_000_000, 3_600_000_000_000]
  (stay, wait, period) = (each(lengths), each(lengths), each(lengths))
  relation = each(">=", ">")
  parsed = wash_beside_poll("{stay}us", "{relation} {wait}us", "{period}us")
  can_always_leave = wait < stay or (wait == stay and relation == ">=")
  verdict = check_soundness(parsed, 200)
  expect if can_always_leave { verdict is :proved(_) } else { verdict is :broken(_) }
}

test "guards see the values from before a step, and the sender's updates come first" {
  expect verdict_on("""
    signal go
    var n: 0..9 = 1
    machine Receiver \{ state a state b a -> b receive go when n == 1 set n = n + n }
    machine Sender \{ state a state b a -> b send go set n = n + 2 }
    limit l: never Sender.b and n != 6
    """)
    == "proved"
}

test "each of a machine's edges that's ready for a signal is a possible run" {
  edges = each("a -> ok receive go a -> bad receive go", "a -> bad receive go a -> ok receive go")
  expect verdict_on("""
    signal go
    machine S \{ state a state b a -> b send go }
    machine R \{ state a state ok state bad {edges} }
    limit l: never R.bad
    """)
    == "0s 0s"
}

test "a table of 24 rows for one signal is decided on a small budget" {
  rows = List.filled_by(24, n => {
    "on -> off receive scan when total >= {n}min and total < {n + 1}min and quiet >= {60 - 2 * n}s"
  })

  text = """
    signal scan
    machine Plc \{ state run run -> run send scan }
    machine Vacuum \{
      clock total, quiet
      state on while quiet <= {each("10s", "14s")} state off
      on -> on reset quiet
      {rows.join(" ")}
    }
    limit l: never Vacuum.off and Vacuum.total < 23min
    """
  expect soundness_of(text) == "proved" and verdict_on(text) == "proved"
}

test "every bound of a 'while' counts" {
  bounds = each("t <= 5s and u <= 2s", "u <= 2s and t <= 5s")
  expect soundness_with("state a while {bounds} state b a -> b when t >= 3s") == "2s"
  expect soundness_with("state a while {bounds} state b a -> b when t >= 2s") == "proved"
  expect soundness_with("state a state b while {bounds} state c a -> b reset t b -> c") == "2.001s"
}

test "every clock of a 'reset' is reset" {
  expect verdict_on("""
    machine M \{
      clock t, u
      state a state b state c
      a -> b when t >= 2s reset {each("t, u", "u, t")}
      b -> c when u < 1s
    }
    limit l: never M.c
    """)
    == "2s 0s 0s"
}

test "every variable of a 'set' is set, and each sees those before it" {
  expect verdict_on("""
    var n: 0..9 = 1
    var m: 0..9 = 0
    machine M \{ state a state b a -> b set n = n + 1, m = n + n }
    limit l: never n == 2 and m == 4
    """)
    == "0s 0s"
}

// The flow may end again and again, and the valve takes up to 2s from the first time.
fn valve(stay: Str, limit: Str) -> Text {
  verdict_on("""
    signal flow_ends, closed
    machine Meter \{ clock t state on on -> on when t >= 1s send flow_ends reset t }
    machine Valve \{
      clock t
      state open state closing while t {stay} 2s state shut
      open -> closing receive flow_ends reset t
      closing -> shut send closed
    }
    limit l: after {limit}
    """)
}

test "'within' allows a response at the very deadline, and 'before' doesn't" {
  trigger = each("flow_ends", "Valve.closing")
  expect valve("<=", "{trigger} expect Valve.shut within 2s") == "proved"
  expect valve("<=", "{trigger} expect Valve.shut before 2s") == "1s 2s"
  expect valve("<", "{trigger} expect Valve.shut before 2s") == "proved"
  expect valve("<", "{trigger} expect Valve.shut within 1999999us") == "1s 1.9999991s"
}

test "a signal answers only the triggers that came before it" {
  expect valve("<=", "Valve.closing expect closed within 2s") == "proved"
  expect valve("<=", "flow_ends expect closed within 2s") == "1s 0s 1s 2.001s"
  expect valve("<=", "closed expect closed within 9s") == "1s 0s 9.001s"
}

test "a condition that holds at the start is a trigger" {
  expect valve("<=", "Valve.open expect flow_ends within 5s") == "5.001s"
}

test "a later trigger doesn't put a deadline off" {
  expect verdict_on("""
    signal beat, reply
    machine M \{ clock t state a while t <= 1s a -> a when t == 1s send beat reset t }
    limit l: after beat expect reply within 2.5s
    """)
    == "1s 1s 1s 0.501s"
}

// Compares every verdict on a random model with the plain checker's, and returns what they were.
// That checker needs times of a few ticks, but stretching them all alike changes no verdict.
fn compare_with_regions(seed: Int) -> List<Text> {
  plain = random_models.random_model(seed)
  is_faulty = regions.has_faulty_step(plain)
  stops = not is_faulty and regions.can_stop_time(plain)
  is_unsound = is_faulty or stops or regions.lacks_timeout(plain)
  answers = plain.limits.map(limit => regions.answer(plain, limit.rule))
  for unit in random_models.units {
    text = model_text.text_of(random_models.random_model(seed, unit))
    parsed = parser.parse(text)
    soundness = check_soundness(parsed, 100_000)
    expect_verdict(soundness, is_unsound, "soundness of\n{text}")
    expect stops == (soundness is :broken(trace) and trace.finding is :time_stops(_))
    if stops and soundness is :broken(trace) {
      expect regions.has_time_stopped(plain, trace.end, i128(unit) * 10.pow(trace.run.places))
    }

    for at, limit in parsed.limits {
      verdict = check_limit(parsed, limit.rule, :proved(false), 100_000)
      expect_verdict(verdict, answers[at] is :broken, "{limit.name} of\n{text}")
      expect (verdict is :proved(true)) == (answers[at] is :idle)
    }
  }

  var outcomes: List<Text> = [if is_faulty { "faulty" } else if stops { "stops" } else { "sound" }]
  for at, limit in plain.limits { outcomes.push("{limit.name} {answers[at] is :broken}") }
  outcomes
}

fn expect_verdict(verdict: Verdict, is_broken: Bool, subject: Str) {
  agrees = if is_broken { verdict is :broken(_) } else { verdict is :proved(_) }
  if not agrees {
    panic("the plain checker disagrees with '{verdict.summary()}' for {subject}")
  }
}

test "verdicts match the plain checker's" (seed: Int) {
  set_time_limit(120s)
  _ = compare_with_regions(seed)
}

test "so do those on a fixed set of models, which has plenty of each outcome" {
  set_time_limit(120s)
  var counts = Map<Text, Int>()
  for seed in 0..120 {
    for outcome in compare_with_regions(seed) { counts.increment(outcome) }
  }

  expect counts.size == 9 and counts.values().all(count => count >= 10)
}

// Returns whether time stops.
fn compare_stopping(seed: Int) -> Bool {
  cramped = random_models.cramped_model(seed)
  stops = regions.can_stop_time(cramped)
  soundness = check_soundness(cramped, 100_000)
  is_unsound = stops or regions.lacks_timeout(cramped)
  expect_verdict(soundness, is_unsound, "soundness of\n{model_text.text_of(cramped)}")
  expect stops == (soundness is :broken(trace) and trace.finding is :time_stops(_))
  if stops and soundness is :broken(trace) {
    expect regions.has_time_stopped(cramped, trace.end, 10.pow(trace.run.places))
  }

  stops
}

test "time stops in a cramped model just when the plain checker says so" (seed: Int) {
  _ = compare_stopping(seed)
}

test "so it does in a fixed set of those, which has plenty of each outcome" {
  set_time_limit(120s)
  stopping = List.filled_by(10_000, seed => compare_stopping(seed)).count(stops => stops)
  expect 3000 <= stopping <= 7000
}

// `stretched` is the plain model, with `unit` ticks for each of its own. Returns what was found.
fn compare_timeouts(plain: Model, stretched: Model, unit: Int) -> Text {
  if regions.has_faulty_step(plain) { return "faulty" }
  is_lacking = regions.lacks_timeout(plain)
  soundness = check_soundness(stretched, 100_000)
  expect_verdict(soundness, is_lacking, "timeouts of\n{model_text.text_of(stretched)}")
  :broken(trace) = soundness else return "sound"
  :missing_timeout(machines) = trace.finding else panic("a rescued model can't stop time")
  scale = i128(unit) * 10.pow(trace.run.places)
  expect regions.without_timeout(plain, trace.end, scale) == machines
  "lacking"
}

fn compare_rescued(seed: Int) -> List<Text> {
  unit = random_models.units[seed.floor_mod(random_models.units.size)]
  plain = random_models.with_rescuer(random_models.random_model(seed))
  stretched = random_models.with_rescuer(random_models.random_model(seed, unit))
  cramped = random_models.with_rescuer(random_models.cramped_model(seed))
  [compare_timeouts(plain, stretched, unit), "cramped {compare_timeouts(cramped, cramped, 1)}"]
}

test "a timeout is missing just when the plain checker says so" (seed: Int) {
  set_time_limit(120s)
  _ = compare_rescued(seed)
}

test "so it is in a fixed set of models, which has plenty of each outcome" {
  set_time_limit(120s)
  var counts = Map<Text, Int>()
  for seed in 0..600 {
    for outcome in compare_rescued(seed) { counts.increment(outcome) }
  }

  expect counts.size == 5 and counts.values().all(count => count >= 50)
}

// The harm, put without the rule: whatever the Plc expects, the valve takes as long as it does.
test "a deadline is never proved if the machine that answers may take longer" {
  (patience, slowest, due) = (each(1..=3), each(1..=3), each(1..=3))
  parsed = parser.parse("""
    signal request, reply
    machine Plc \{
      clock t
      state idle state waiting while t {each("<", "<=")} {patience}s state done
      idle -> waiting send request reset t
      waiting -> done receive reply
      {each("", "waiting -> done when t < 1s", "waiting -> done when t > 500ms")}
    }
    machine Valve \{
      clock t
      state idle state busy while t <= {slowest}s
      idle -> busy receive request reset t
      busy -> idle send reply
    }
    limit l: after request expect reply within {due}s
    """)
  verdict = check_limit(parsed, parsed.limits[0].rule, check_soundness(parsed, 1000), 1000)
  expect slowest <= due or verdict is not :proved(_)
}

// A machine that only listens to the others, and ends up in a state that it can't get out of.
fn culprit_text(seed: Int, unit: Int) -> Text {
  var rng = random.new(seed)
  due = "{unit * rng.below(4)}us"
  is_strict = rng.chance(0.4)
  stay = "{if is_strict { "<" } else { "<=" }} {unit * (rng.below(3) + Int(is_strict))}us"
  """
    machine Culprit \{
      clock t
      state calm while t <= {due}
      state stuck while t {stay}
      calm -> stuck when t == {due} reset t
      {if rng.chance(0.5) { "calm -> stuck receive p reset t" } else { "" }}
      {if rng.chance(0.5) { "stuck -> stuck" } else { "" }}
    }

    """
}

// Returns false if the seed's own model has a fault that could share the blame.
fn check_blame(seed: Int) -> Bool {
  for unit in [1, 1_000_001] {
    others = random_models.random_model(seed, unit)
    verdict = check_soundness(others, 100_000)
    if verdict is :broken(own) and own.finding is not :missing_timeout(_) { return false }
    parsed = parser.parse(model_text.text_of(others) + culprit_text(seed, unit))
    :broken(trace) = check_soundness(parsed, 100_000) else panic("time has to stop")
    expect trace.finding == :time_stops([others.machines.size])
    expect trace.end.states.last() == 1
  }

  true
}

test "a machine that stops time in a sound model is the one that's blamed" {
  set_time_limit(120s)
  expect List.filled_by(600, seed => check_blame(seed)).count(is_sound => is_sound) >= 100
}
