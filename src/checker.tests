import random
import ./model_text
import ./parser
import ./random_models
import ./regions
import ./tallies { tally }
import ./times

// A counterexample is given by its delays.
fn Verdict.summary(self) -> Text {
  match self {
    :proved(_) => "proved"
    :unfounded => "unfounded"
    :out_of_budget => "out of budget"
    :broken(trace) =>
      trace.run.steps.map(step => times.seconds_text(step.delay, trace.run.places)).join(" ")
  }
}

// The verdict on the first limit, as if the model were sound.
fn verdict_on(text: Str, budget_size: Size = 100_000) -> Text {
  parsed = parser.parse(text)
  check_limit(parsed, parsed.limits[0].rule, :proved(false), budget_size).summary()
}

fn soundness_of(text: Str) -> Text { check_soundness(parser.parse(text), 100_000).summary() }

fn race(stay: Str, guard: Str) -> Text {
  verdict_on("""
    machine M \{ clock t state a while t {stay} 2s state b a -> b when t {guard} 2s }
    limit l: never M.b
    """)
}

test "bounds that touch allow a step only if both are inclusive" {
  expect race("<=", ">=") == "2s 0s" and race("<=", "==") == "2s 0s"
  expect race("<=", ">") == "proved" and race("<", ">=") == "proved" and race("<", ">") == "proved"
}

// Fischer's protocol, for two machines.
fn fischer(wait: Str) -> Text {
  var text = "var owner: 0..2 = 0 limit exclusive: never P1.inside and P2.inside"
  for n in 1..=2 {
    text += """

      machine P{n} \{
        clock t
        state idle state asking while t <= 2s state waiting state inside
        idle -> asking when owner == 0 reset t
        asking -> waiting set owner = {n} reset t
        waiting -> inside when owner == {n} and t {wait} 2s
        waiting -> idle when owner != {n}
        inside -> idle set owner = 0
      }
      """
  }

  text
}

test "Fischer's protocol needs its strict bound" {
  expect verdict_on(fischer(">")) == "proved"
  expect verdict_on(fischer(">=")) == "0s 0s 0s 2s 0s 2s 0s"
}

test "a budget that's too small gives no verdict, and never the wrong one" {
  for (wait, wanted) in [(">", "proved"), (">=", "0s 0s 0s 2s 0s 2s 0s")] {
    verdicts = List.filled_by(200, size => verdict_on(fischer(wait), size))
    expect verdicts.chunks_by(verdict => verdict[..]).map(run => run[0])
      == ["out of budget", wanted]
  }
}

test "the search ends though a clock runs on for ever" {
  expect verdict_on("""
    machine M \{ clock t, age state a while t <= 1s a -> a when t == 1s reset t }
    limit l: never M.age == 5.5s and M.t == 0s
    """)
    == "proved"
}

test "a step into a state whose time is up is a fault in the model" {
  (first, second, wanted) = each(
    ("<= 2s", "<= 2s", "proved"),
    ("< 2s", "< 2s", "proved"),
    ("<= 2s", "< 2s", "2s"),
    ("< 3s", "<= 2s", "2.001s"),
  )
  expect soundness_of("""
    machine M \{ clock t state a while t {first} state b while t {second} state c a -> b b -> c }
    """)
    == wanted
}

fn soundness_with(body: Str) -> Text { soundness_of("machine M \{ clock t, u {body} }") }

test "time stops if a machine has to leave and can't" {
  expect soundness_with("state a while t <= 2s") == "2s"
  expect soundness_with("state a while t <= 2s state b a -> b when t >= 2s") == "proved"
  expect soundness_with("state a while t <= 2s state b a -> b when t > 2s") == "2s"
  expect soundness_with("state a while t < 2s state b a -> b when t >= 2s") == "1.999999s"
  expect soundness_with("state a while t <= 2s state b a -> b when t < 1s") == "2s"
}

test "time stops once the only way out has closed again" {
  guard = each("t >= 1s and t <= 2s", "t <= 2s and t >= 1s")
  expect soundness_with("state a while t <= 5s state b a -> b when {guard}") == "5s"
}

test "time stops though only one of the ways into a state leads there" {
  (first, second) = each(("0s", "3s"), ("3s", "0s"))
  expect soundness_with("""
    state a state b while t <= 2s state c
    a -> b when u == {first} reset t
    a -> b when u == {second} reset t
    b -> c when u <= 2s
    """)
    == "3s 2s"
}

test "a trace waits for as long as it takes for time to stop" {
  expect soundness_with("state a state b while t <= 0s state c a -> b reset t b -> c when u <= 2s")
    == "2.001s 0s"
}

test "time stops if a machine can only go round in circles" {
  expect soundness_with("state a while t <= 2s a -> a when t == 2s") == "2s 0s"
  expect soundness_with("state a while t <= 2s a -> a when t == 2s reset t") == "proved"
  expect soundness_with("state a while t <= 0s a -> a reset t") == "0s"
  expect soundness_with("state a while t < 1us a -> a reset t") == "proved"
  expect soundness_with("state a while t < 1us a -> a when u > 0s reset u") == "0.0000001s 0s"
}

// A wash that can start at any time, beside a poll that can too. Either way, there are few zones.
fn wash_beside_poll(stay: Str, guard: Str, period: Str) -> Model {
  parser.parse("""
    machine Line \{
      clock t, age
      state idle state washing while t <= {stay} state clean
      idle -> washing reset t
      washing -> clean when age {guard}
    }
    machine Poll \{
      clock t
      state off state on while t <= {period}
      off -> on reset t
      on -> on reset t
    }
    """)
}

test "a model with few zones is found sound, though one timer is far faster than another" {
  expect check_soundness(wash_beside_poll("2h", ">= 1h", "1ms"), 10_000).summary() == "proved"
}

test "the budget that it takes to decide if time stops doesn't grow with a model's times" {
  lengths = [1, 3, 1000, 1_000_000, 3_600_000_000_000]
  (stay, wait, period) = (each(lengths), each(lengths), each(lengths))
  relation = each(">=", ">")
  parsed = wash_beside_poll("{stay}us", "{relation} {wait}us", "{period}us")
  can_always_leave = wait < stay or (wait == stay and relation == ">=")
  verdict = check_soundness(parsed, 200)
  expect if can_always_leave { verdict is :proved(_) } else { verdict is :broken(_) }
}

test "guards see the values from before a step, and the sender's updates come first" {
  expect verdict_on("""
    signal go
    var n: 0..9 = 1
    machine Receiver \{ state a state b a -> b receive go when n == 1 set n = n + n }
    machine Sender \{ state a state b a -> b send go set n = n + 2 }
    limit l: never Sender.b and n != 6
    """)
    == "proved"
}

test "each of a machine's edges that's ready for a signal is a possible run" {
  edges = each("a -> ok receive go a -> bad receive go", "a -> bad receive go a -> ok receive go")
  expect verdict_on("""
    signal go
    machine S \{ state a state b a -> b send go }
    machine R \{ state a state ok state bad {edges} }
    limit l: never R.bad
    """)
    == "0s 0s"
}

test "a table of 24 rows for one signal is decided on a small budget" {
  rows = List.filled_by(24, n => {
    "on -> off receive scan when total >= {n}min and total < {n + 1}min and quiet >= {60 - 2 * n}s"
  })

  text = """
    signal scan
    machine Plc \{ state run run -> run send scan }
    machine Vacuum \{
      clock total, quiet
      state on while quiet <= {each("10s", "14s")} state off
      on -> on reset quiet
      {rows.join(" ")}
    }
    limit l: never Vacuum.off and Vacuum.total < 23min
    """
  expect soundness_of(text) == "proved" and verdict_on(text) == "proved"
}

test "every bound of a 'while' counts" {
  bounds = each("t <= 5s and u <= 2s", "u <= 2s and t <= 5s")
  expect soundness_with("state a while {bounds} state b a -> b when t >= 3s") == "2s"
  expect soundness_with("state a while {bounds} state b a -> b when t >= 2s") == "proved"
  expect soundness_with("state a state b while {bounds} state c a -> b reset t b -> c") == "2.001s"
}

test "every clock of a 'reset' is reset" {
  expect verdict_on("""
    machine M \{
      clock t, u
      state a state b state c
      a -> b when t >= 2s reset {each("t, u", "u, t")}
      b -> c when u < 1s
    }
    limit l: never M.c
    """)
    == "2s 0s 0s"
}

test "every variable of a 'set' is set, and each sees those before it" {
  expect verdict_on("""
    var n: 0..9 = 1
    var m: 0..9 = 0
    machine M \{ state a state b a -> b set n = n + 1, m = n + n }
    limit l: never n == 2 and m == 4
    """)
    == "0s 0s"
}

// The flow may end again and again, and the valve takes up to 2s from the first time.
fn valve(stay: Str, limit: Str) -> Text {
  verdict_on("""
    signal flow_ends, closed
    machine Meter \{ clock t state on on -> on when t >= 1s send flow_ends reset t }
    machine Valve \{
      clock t
      state open state closing while t {stay} 2s state shut
      open -> closing receive flow_ends reset t
      closing -> shut send closed
    }
    limit l: after {limit}
    """)
}

test "'within' allows a response at the very deadline, and 'before' doesn't" {
  trigger = each("flow_ends", "Valve.closing")
  expect valve("<=", "{trigger} expect Valve.shut within 2s") == "proved"
  expect valve("<=", "{trigger} expect Valve.shut before 2s") == "1s 2s"
  expect valve("<", "{trigger} expect Valve.shut before 2s") == "proved"
  expect valve("<", "{trigger} expect Valve.shut within 1999999us") == "1s 1.9999991s"
}

test "a signal answers only the triggers that came before it" {
  expect valve("<=", "Valve.closing expect closed within 2s") == "proved"
  expect valve("<=", "flow_ends expect closed within 2s") == "1s 0s 1s 2.001s"
  expect valve("<=", "closed expect closed within 9s") == "1s 0s 9.001s"
}

test "a condition that holds at the start is a trigger" {
  expect valve("<=", "Valve.open expect flow_ends within 5s") == "5.001s"
}

test "a later trigger doesn't put a deadline off" {
  expect verdict_on("""
    signal beat, reply
    machine M \{ clock t state a while t <= 1s a -> a when t == 1s send beat reset t }
    limit l: after beat expect reply within 2.5s
    """)
    == "1s 1s 1s 0.501s"
}

fn expect_verdict(verdict: Verdict, is_broken: Bool, subject: Str) {
  agrees = if is_broken { verdict is :broken(_) } else { verdict is :proved(_) }
  if not agrees {
    panic("the plain checker disagrees with '{verdict.summary()}' for {subject}")
  }
}

type Soundness = faulty_step | time_stops | missing_timeout | sound

// The first kind of fault that the plain checker finds, in the order that they're looked for.
// Looking for stopped time is slow, so it can be left out for a model that's built not to stop.
fn plain_soundness(plain: Model, may_stop: Bool = true) -> Soundness {
  if regions.has_faulty_step(plain) { return :faulty_step }
  if may_stop and regions.can_stop_time(plain) { return :time_stops }
  if regions.lacks_timeout(plain) { :missing_timeout } else { :sound }
}

// The plain checker needs times of a few ticks, but stretching them all alike changes no verdict.
// So `stretched` is the plain model, with `unit` ticks for each of its own.
fn expect_soundness(expected: Soundness, plain: Model, stretched: Model, unit: Int) {
  verdict = check_soundness(stretched, 100_000)
  expect_verdict(verdict, expected is not :sound, "soundness of\n{model_text.text_of(stretched)}")
  :broken(trace) = verdict else return
  scale = i128(unit) * 10.pow(trace.run.places)
  match trace.finding {
    :late_arrival(_) | :out_of_range(_) => expect expected == :faulty_step
    :time_stops(_) => {
      expect expected == :time_stops
      expect regions.has_time_stopped(plain, trace.end, scale)
    }
    :missing_timeout(machines) => {
      expect expected == :missing_timeout
      expect regions.without_timeout(plain, trace.end, scale) == machines
    }
    :forbidden | :missed(_, _) => panic("a broken limit is no fault in the model")
  }
}

// Compares every verdict on a random model with the plain checker's, and returns what they were.
fn compare_random(seed: Int) -> List<Text> {
  plain = random_models.random_model(seed)
  soundness = plain_soundness(plain)
  answers = plain.limits.map(limit => regions.answer(plain, limit.rule))
  for unit in random_models.units {
    text = model_text.text_of(random_models.random_model(seed, unit))
    parsed = parser.parse(text)
    expect_soundness(soundness, plain, parsed, unit)
    for at, limit in parsed.limits {
      verdict = check_limit(parsed, limit.rule, :proved(false), 100_000)
      expect_verdict(verdict, answers[at] is :broken, "{limit.name} of\n{text}")
      expect (verdict is :proved(true)) == (answers[at] is :idle)
    }
  }

  var outcomes: List<Text> = [soundness.name]
  for at, limit in plain.limits { outcomes.push("{limit.name} {answers[at] is :broken}") }
  outcomes
}

test "verdicts match the plain checker's" (seed: Int) {
  set_time_limit(120s)
  _ = compare_random(seed)
}

test "verdicts match the plain checker's on fixed models, with plenty of each outcome" {
  set_time_limit(120s)
  counts = tally(120, compare_random)
  expect counts.size == 9 and counts.values().all(count => count >= 10)
  expect not counts.has("missing_timeout")  // The rescued models below have plenty of those.
}

fn compare_cramped(seed: Int) -> Soundness {
  cramped = random_models.cramped_model(seed)
  soundness = plain_soundness(cramped)
  expect soundness != :faulty_step
  expect_soundness(soundness, cramped, cramped, 1)
  soundness
}

test "time stops in a cramped model just when the plain checker says so" (seed: Int) {
  _ = compare_cramped(seed)
}

test "time stops just when the plain checker says so, in about half of the fixed cramped models" {
  set_time_limit(120s)
  stopping = List.filled_by(10_000, compare_cramped).count(soundness => soundness is :time_stops)
  expect 3000 <= stopping <= 7000
}

// Gives both models a rescuer, which keeps time from stopping.
fn compare_rescued(plain: Model, stretched: Model, unit: Int) -> Soundness {
  rescued = random_models.with_rescuer(plain)
  soundness = plain_soundness(rescued, may_stop: false)
  expect_soundness(soundness, rescued, random_models.with_rescuer(stretched), unit)
  soundness
}

// Returns the outcomes for a random model and for a cramped one.
fn compare_both_rescued(seed: Int) -> List<Text> {
  unit = random_models.units[seed.floor_mod(random_models.units.size)]
  plain = random_models.random_model(seed)
  stretched = random_models.random_model(seed, unit)
  cramped = random_models.cramped_model(seed)
  ["{compare_rescued(plain, stretched, unit)}", "cramped {compare_rescued(cramped, cramped, 1)}"]
}

test "a timeout is missing just when the plain checker says so" (seed: Int) {
  set_time_limit(120s)
  _ = compare_both_rescued(seed)
}

test "missing timeouts match the plain checker's on fixed models, with plenty of each outcome" {
  set_time_limit(120s)
  counts = tally(600, compare_both_rescued)
  expect counts.size == 5 and counts.values().all(count => count >= 50)
}

// The harm, put without the rule: whatever the Plc expects, the valve takes as long as it does.
test "a deadline is never proved if the machine that answers may take longer" {
  (patience, slowest, due) = (each(1..=3), each(1..=3), each(1..=3))
  parsed = parser.parse("""
    signal request, reply
    machine Plc \{
      clock t
      state idle state waiting while t {each("<", "<=")} {patience}s state done
      idle -> waiting send request reset t
      waiting -> done receive reply
      {each("", "waiting -> done when t < 1s", "waiting -> done when t > 500ms")}
    }
    machine Valve \{
      clock t
      state idle state busy while t <= {slowest}s
      idle -> busy receive request reset t
      busy -> idle send reply
    }
    limit l: after request expect reply within {due}s
    """)
  verdict = check_limit(parsed, parsed.limits[0].rule, check_soundness(parsed, 1000), 1000)
  expect slowest <= due or verdict is not :proved(_)
}

// A machine that only listens to the others, and ends up in a state that it can't get out of.
fn culprit_text(seed: Int, unit: Int) -> Text {
  var rng = random.new(seed)
  due = "{unit * rng.below(4)}us"
  is_strict = rng.chance(0.4)
  stay = "{if is_strict { "<" } else { "<=" }} {unit * (rng.below(3) + Int(is_strict))}us"
  """
    machine Culprit \{
      clock t
      state calm while t <= {due}
      state stuck while t {stay}
      calm -> stuck when t == {due} reset t
      {if rng.chance(0.5) { "calm -> stuck receive p reset t" } else { "" }}
      {if rng.chance(0.5) { "stuck -> stuck" } else { "" }}
    }

    """
}

// Returns whether the seed's model was tried. It isn't if it has a fault that could share the
// blame. A missing timeout can't, since stopped time is looked for first.
fn check_blame(seed: Int) -> Bool {
  for unit in [1, 1_000_001] {
    others = random_models.random_model(seed, unit)
    verdict = check_soundness(others, 100_000)
    if verdict is :broken(own) and own.finding is not :missing_timeout(_) { return false }
    parsed = parser.parse(model_text.text_of(others) + culprit_text(seed, unit))
    :broken(trace) = check_soundness(parsed, 100_000) else panic("time has to stop")
    expect trace.finding == :time_stops([others.machines.size])
    expect trace.end.states.last() == 1
  }

  true
}

test "the only machine that stops time is the one that's blamed" {
  set_time_limit(120s)
  expect List.filled_by(600, seed => check_blame(seed)).count(was_tried => was_tried) >= 100
}
