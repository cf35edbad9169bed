// These tests run the real main on a simulated machine.
import server/scenarios { CommandResult, run_command, write_file }

fn with_model(text: Str, scene: fn()) {
  scenarios.run(main, autostart: false, () => {
    write_file("model", text)
    scene()
  })
}

// Runs the command on a file named "model" that has this text.
fn run_on(text: Str, options: Str = "") -> CommandResult {
  var outcome: CommandResult? = none
  with_model(text, () => { outcome = run_command("model {options}") })
  outcome else panic("the scene always runs")
}

const gate = """
  signal leave
  machine Arm \{
    clock t
    state under while t <= 1s
    state parking while t <= 3s
    state parked
    under -> parking when t > 0.5s send leave reset t
    parking -> parked when t >= 2s
  }
  machine Gate \{
    clock t
    state shut
    state waiting while t <= 3s
    state open
    shut -> waiting receive leave reset t
    waiting -> open when t >= 3s
  }
  limit arm_is_not_under: never Gate.open and Arm.under
  limit arm_is_parked: never Gate.open and not Arm.parked
  """

test "each limit is proved or given a trace" with scenarios {
  stdout = """
    the model is sound
    proved: arm_is_not_under
    BROKEN: arm_is_parked
      delay    time    step
      +0.501s  0.501s  Arm: under -> parking, sends leave (line 7)
                         Gate: shut -> waiting, receives leave (line 15)
      +3s      3.501s  Gate: waiting -> open (line 16)
      The forbidden condition now holds.
      States: Arm.parking, Gate.open
      Clocks: Arm.t = 3s, Gate.t = 3s


    """
  expect run_on(gate) == CommandResult { exit_code: 1, stdout }
}

const robot: [u8] = embed "../examples/robot.ontime"

test "the example robot keeps every limit but the last" with scenarios {
  result = run_on(robot.utf8_lossy())
  expect result.exit_code == 1
  expect result.stdout.lines().filter(line => not line.starts_with(" ")) == [
    "the model is sound",
    "proved: vacuum_stops",
    "proved: no_pull_under_vacuum",
    "proved: gate_waits_for_arm",
    "proved: cow_is_let_out",
    "BROKEN: vacuum_stops_sooner",
    "",
  ]
  expect result.stdout.contains("There has been no response for 2s, but one was due before 2s.")
}

test "one limit can be chosen" with scenarios {
  expect run_on(gate, "--limit arm_is_not_under")
    == CommandResult { stdout: "the model is sound\nproved: arm_is_not_under\n" }
  expect run_on(gate, "--limit arm")
    == CommandResult { exit_code: 2, stderr: "ontime: the model has no limit 'arm'\n" }
}

test "running out of budget has its own word and exit code" with scenarios {
  stdout = """
    UNDECIDED: whether the model is sound (the budget ran out, so try a larger --budget)
    UNDECIDED: arm_is_not_under (the budget ran out, so try a larger --budget)

    """
  expect run_on(gate, "--limit arm_is_not_under --budget {each(0, 3)}")
    == CommandResult { exit_code: 3, stdout }
}

test "a faulty model gets a trace, and no proofs" with scenarios {
  forgetful = gate.replace("receive leave reset t", "receive leave").replace("t <= 1s", "t <= 4s")
  stdout = """
    FAULT in the model
      delay    time    step
      +3.001s  3.001s  Arm: under -> parking, sends leave (line 7)
                         Gate: shut -> waiting, receives leave (line 15)
      The 'while' of Gate.waiting is already false. Is a reset missing?
      States: Arm.parking, Gate.waiting
      Clocks: Arm.t = 0s, Gate.t = 3.001s

    UNDECIDED: arm_is_not_under (no run breaks it, but the model isn't known to be sound)

    """
  expect run_on(forgetful, "--limit arm_is_not_under") == CommandResult { exit_code: 1, stdout }
}

test "a model that stops time doesn't get its deadline proved" with scenarios {
  text = """
    machine Valve \{
      clock t
      state closing while t <= 1s
      state shut
      closing -> shut when t > 1s
    }
    limit shuts: after Valve.closing expect Valve.shut within 2s
    """
  stdout = """
    FAULT in the model
      delay  time  step
      +1s    1s    (time passes)
      Time stops here: the 'while' of Valve.closing is running out, and no steps let time go on.
      States: Valve.closing
      Clocks: Valve.t = 1s

    UNDECIDED: shuts (no run breaks it, but the model isn't known to be sound)

    """
  expect run_on(text) == CommandResult { exit_code: 1, stdout }
}

test "a deadline that never runs is pointed out" with scenarios {
  text = """
    machine M \{ clock t state a while t <= 1s state b state c a -> b a -> c when t > 1s }
    limit runs: after M.a expect M.b within 1s
    limit idle: after M.c expect M.b within 1s
    """
  stdout = """
    the model is sound
    proved: runs
    proved: idle (but its trigger never comes, or is always answered already)

    """
  expect run_on(text) == CommandResult { stdout }
}

test "a variable that leaves its range is a fault" with scenarios {
  stdout = """
    FAULT in the model
      delay  time  step
      +0s    0s    Arm: a -> a (line 1)
      +0s    0s    Arm: a -> a (line 1)
      This would set cups to 5, outside 0..4.
      States: Arm.a
      Variables: cups = 4


    """
  text = "var cups: 0..4 = 3 machine Arm \{ state a a -> a set cups = cups + 1 }"
  expect run_on(text) == CommandResult { exit_code: 1, stdout }
}

test "delays finer than a microsecond are printed exactly" with scenarios {
  text = """
    signal unused, go, done
    var spare: 0..9 = 7
    var n: 0..1 = 0
    machine M \{
      clock t, u
      state a while t < 1us
      state b while u < 2us
      state c
      a -> b when t > 0s send go reset u set n = 1
      b -> c send done
    }
    machine Ear \{ state deaf state told deaf -> told receive go }
    limit l: after go expect done within 1us
    """
  stdout = """
    the model is sound
    BROKEN: l
      delay        time        step
      +0.0000001s  0.0000001s  M: a -> b, sends go (line 9)
                                 Ear: deaf -> told, receives go (line 12)
      +0.0000011s  0.0000012s  (time passes)
      There has been no response for 0.0000011s, but one was due within 0.000001s.
      States: M.b, Ear.told
      Variables: spare = 7, n = 1
      Clocks: M.t = 0.0000012s, M.u = 0.0000011s


    """
  expect run_on(text) == CommandResult { exit_code: 1, stdout }
}

test "a fault is blamed on the right machine or variable" with scenarios {
  (body, finding) = each(
    ("state a while t <= 1s", "Time stops here: the 'while' of Second.a is running out"),
    ("state a state b while t <= 1s a -> b", "The 'while' of Second.b is already false."),
    ("state a a -> a set n = n - 1", "This would set n to -1, outside 0..1."),
  )
  text = """
    var spare: 0..9 = 7
    var n: 0..1 = 0
    machine First \{ state idle }
    machine Second \{ clock t {body} }
    """
  expect run_on(text).stdout.contains(finding)
}

test "stopped time isn't blamed on a machine that's due to move, and can" with scenarios {
  text = """
    machine Poll \{ clock t state on while t <= 10ms on -> on when t == 10ms reset t }
    machine Valve \{ clock t state closing while t {each("<", "<=")} 30ms }
    """
  expect run_on(text).stdout.contains("the 'while' of Valve.closing is running out")
}

test "machines that run out of time at the very same moment are all named" with scenarios {
  first = each("state a while t < 1us", "state a while t < 1us a -> a reset t")
  text = """
    machine First \{ clock t {first} }
    machine Later \{ clock t state a while t <= 1us }
    machine Second \{ clock t state a while t < 1us }
    """
  expect run_on(text).stdout.contains("'while' of First.a and of Second.a is running out")
}

test "a trace to stopped time goes on to the state that can't be left" with scenarios {
  text = """
    signal go
    machine Meter \{ clock t state on while t <= 1s state off on -> off when t >= 1s send go }
    machine Relay \{ clock t state idle state hurry while t <= 0s idle -> hurry receive go reset t }
    """
  stdout = """
    FAULT in the model
      delay  time  step
      +1s    1s    Meter: on -> off, sends go (line 2)
                     Relay: idle -> hurry, receives go (line 3)
      Time stops here: the 'while' of Relay.hurry is running out, and no steps let time go on.
      States: Meter.off, Relay.hurry
      Clocks: Meter.t = 1s, Relay.t = 0s


    """
  expect run_on(text) == CommandResult { exit_code: 1, stdout }
}

// The Plc waits for the valve's reply, and has no other way out.
fn request(plc_stay: Str, valve_stay: Str, due: Str) -> Text {
  """
    signal request, reply
    machine Plc \{
      clock t
      state idle
      state waiting while t {plc_stay}
      idle -> waiting send request reset t
      waiting -> idle receive reply
    }
    machine Valve \{
      clock t
      state idle
      state busy while t {valve_stay}
      idle -> busy receive request reset t
      busy -> idle when t >= 1s send reply
    }
    limit answers: after request expect reply {due}
    """
}

const timeout_hint =
  "is running out, and only another machine can let time go on. Is a timeout missing?"

test "a forgotten timeout is a fault, and earns no proof" with scenarios {
  stdout = """
    FAULT in the model
      delay  time  step
      +0s    0s    Plc: idle -> waiting, sends request (line 6)
                     Valve: idle -> busy, receives request (line 13)
      +2s    2s    (time passes)
      The 'while' of Plc.waiting {timeout_hint}
      States: Plc.waiting, Valve.busy
      Clocks: Plc.t = 2s, Valve.t = 2s

    UNDECIDED: answers (no run breaks it, but the model isn't known to be sound)

    """
  expect run_on(request("<= 2s", "<= 10s", "within 2s")) == CommandResult { exit_code: 1, stdout }
}

test "no timeout is needed if the machine that answers runs out at the same moment" with scenarios {
  expect run_on(request("<= 2s", "<= 2s", "within 2s"))
    == CommandResult { stdout: "the model is sound\nproved: answers\n" }
}

test "a strict 'while' runs out before an inclusive one, and so needs a timeout" with scenarios {
  stdout = """
    FAULT in the model
      delay       time       step
      +0s         0s         Plc: idle -> waiting, sends request (line 6)
                               Valve: idle -> busy, receives request (line 13)
      +1.999999s  1.999999s  (time passes)
      The 'while' of Plc.waiting {timeout_hint}
      States: Plc.waiting, Valve.busy
      Clocks: Plc.t = 1.999999s, Valve.t = 1.999999s

    UNDECIDED: answers (no run breaks it, but the model isn't known to be sound)
      worst: undecided

    """
  expect run_on(request("< 2s", "<= 2s", "before 2s"), "--worst")
    == CommandResult { exit_code: 1, stdout }
}

test "an edge that waits for another machine's state is no timeout" with scenarios {
  text = """
    machine Cow \{
      clock t
      state flowing while t <= 12min
      state dry
      flowing -> dry when t >= 3min
    }
    machine Vacuum \{
      clock t
      state on while t <= 5min
      state off
      on -> off when Cow.dry
    }
    limit short_milking: never Vacuum.on and Vacuum.t > 6min
    """
  stdout = """
    FAULT in the model
      delay  time  step
      +300s  300s  (time passes)
      The 'while' of Vacuum.on {timeout_hint}
      States: Cow.flowing, Vacuum.on
      Clocks: Cow.t = 300s, Vacuum.t = 300s

    UNDECIDED: short_milking (no run breaks it, but the model isn't known to be sound)

    """
  expect run_on(text) == CommandResult { exit_code: 1, stdout }
}

// Boss may free the others at any time, but never has to.
fn bossed(bodies: [Str]) -> Text {
  var text = "signal go machine Boss \{ state a a -> a send go }"
  for at, body in bodies {
    text += " machine M{at} \{ clock t {body} state b a -> b receive go }"
  }

  text
}

test "machines that run out together with no timeout are all named" with scenarios {
  text = bossed(["state a while t < 2s", "state a while t <= 2s a -> b", "state a while t < 2s"])
  expect run_on(text).stdout.contains("The 'while' of M0.a and of M2.a {timeout_hint}")
}

test "a timeout has to be ready at the last moment, and the trace ends where it isn't"
    with scenarios {
  (stay, guard, end) = each(
    ("<= 2s", "t < 2s", "2s"),
    ("<= 2s", "t > 2s", "2s"),
    ("< 2s", "t >= 2s", "1.999999s"),
    ("< 2s", "t == 2s", "1.999999s"),
    ("< 2s", "t < 1999999us", "1.999999s"),
    ("< 2s", "t <= 1999999us", "1.9999991s"),
  )
  text = bossed(["state a while t {stay} a -> b when {guard}"])
  stdout = run_on(text).stdout
  expect stdout.contains(timeout_hint) and stdout.contains("Clocks: M0.t = {end}\n")
}

test "an edge that's ready counts as a timeout, even if it doesn't free its machine"
    with scenarios {
  body = each(
    "state a while t <= 2s a -> b when t == 2s",
    "state a while t < 2s a -> b when t < 2s",
    "state a while t < 2s a -> b when t > 1999999us",
    "state a while t <= 2s a -> a",
  )
  expect run_on(bossed([body])) == CommandResult { stdout: "the model is sound\n" }
}

test "any other fault is reported before a missing timeout, even if it comes later" with scenarios {
  (other, finding) = each(
    ("state a while t <= 1h", "Time stops here: the 'while' of Late.a"),
    ("state a state b while t <= 1h a -> b", "The 'while' of Late.b is already false."),
  )
  text = "{bossed(["state a while t <= 2s"])} machine Late \{ clock t {other} }"
  expect run_on(text).stdout.contains(finding)
}

test "a counterexample is printed for a faulty model too, but takes no faulty step" with scenarios {
  text = """
    var n: 0..0 = 0
    machine M \{ state a state b a -> b set n = 1 }
    limit at_once: never M.a
    limit by_a_fault: never M.b
    """
  ending = """
    BROKEN: at_once
      delay  time  step
      +0s    0s    (the machines start)
      The forbidden condition now holds.
      States: M.a
      Variables: n = 0

    UNDECIDED: by_a_fault (no run breaks it, but the model isn't known to be sound)

    """
  result = run_on(text)
  expect result.exit_code == 1 and result.stdout.starts_with("FAULT in the model")
  expect result.stdout.ends_with(ending)
}

// The vacuum takes up to 1.2s to filter, and then vents for as long as `venting` lets it.
fn stall(venting: Str, limits: [Str]) -> Text {
  """
    signal flow_ends
    machine Meter \{
      clock t
      state flowing
      state dry
      flowing -> dry when t >= 3min send flow_ends
    }
    machine Vacuum \{
      clock t
      state on
      state filtering while t <= 1.2s
      state venting while t {venting}
      state off
      on -> filtering receive flow_ends reset t
      filtering -> venting when t >= 1s reset t
      venting -> off
    }
    {limits.map(limit => "limit {limit}\n").join("")}
    """
}

test "a worst time that's reached comes with its run, under a proved limit too" with scenarios {
  text = stall("<= 800ms", [
    "not_early: never Meter.flowing and Vacuum.off",
    "stops: after flow_ends expect Vacuum.off within 2.5s",
    "stops_sooner: after flow_ends expect Vacuum.off before 2s",
  ])
  stdout = """
    the model is sound
    proved: not_early
    proved: stops
      worst: 2s, 0.5s to spare
      delay  time    step
      +180s  180s    Meter: flowing -> dry, sends flow_ends (line 6)
                       Vacuum: on -> filtering, receives flow_ends (line 14)
      +1.2s  181.2s  Vacuum: filtering -> venting (line 15)
      +0.8s  182s    (time passes)
      There has been no response for 2s.
      States: Meter.dry, Vacuum.venting
      Clocks: Meter.t = 182s, Vacuum.t = 0.8s

    BROKEN: stops_sooner
      worst: 2s, 0s too long
      delay  time    step
      +180s  180s    Meter: flowing -> dry, sends flow_ends (line 6)
                       Vacuum: on -> filtering, receives flow_ends (line 14)
      +1.2s  181.2s  Vacuum: filtering -> venting (line 15)
      +0.8s  182s    (time passes)
      There has been no response for 2s, but one was due before 2s.
      States: Meter.dry, Vacuum.venting
      Clocks: Meter.t = 182s, Vacuum.t = 0.8s


    """
  expect run_on(text, "--worst") == CommandResult { exit_code: 1, stdout }
}

test "a worst time that's never reached is 'just under', and its run ends 1ms short"
    with scenarios {
  text = stall("< 900ms", [
    "stops: after flow_ends expect Vacuum.off within 2s",
    "stops_later: after flow_ends expect Vacuum.off before 2.1s",
  ])
  stdout = """
    the model is sound
    BROKEN: stops
      worst: just under 2.1s, 0.1s too long
      delay    time      step
      +180s    180s      Meter: flowing -> dry, sends flow_ends (line 6)
                           Vacuum: on -> filtering, receives flow_ends (line 14)
      +1.2s    181.2s    Vacuum: filtering -> venting (line 15)
      +0.899s  182.099s  (time passes)
      There has been no response for 2.099s, but one was due within 2s.
      States: Meter.dry, Vacuum.venting
      Clocks: Meter.t = 182.099s, Vacuum.t = 0.899s

    proved: stops_later
      worst: just under 2.1s, 0s to spare
      delay    time      step
      +180s    180s      Meter: flowing -> dry, sends flow_ends (line 6)
                           Vacuum: on -> filtering, receives flow_ends (line 14)
      +1.2s    181.2s    Vacuum: filtering -> venting (line 15)
      +0.899s  182.099s  (time passes)
      There has been no response for 2.099s.
      States: Meter.dry, Vacuum.venting
      Clocks: Meter.t = 182.099s, Vacuum.t = 0.899s


    """
  expect run_on(text, "--worst") == CommandResult { exit_code: 1, stdout }
}

test "a run that ends short of the worst time still breaks a broken limit" with scenarios {
  text = stall("< 900ms", ["stops: after flow_ends expect Vacuum.off within 2.099s"])
  stdout = """
    the model is sound
    BROKEN: stops
      worst: just under 2.1s, 0.001s too long
      delay     time       step
      +180s     180s       Meter: flowing -> dry, sends flow_ends (line 6)
                             Vacuum: on -> filtering, receives flow_ends (line 14)
      +1.1992s  181.1992s  Vacuum: filtering -> venting (line 15)
      +0.8999s  182.0991s  (time passes)
      There has been no response for 2.0991s, but one was due within 2.099s.
      States: Meter.dry, Vacuum.venting
      Clocks: Meter.t = 182.0991s, Vacuum.t = 0.8999s


    """
  expect run_on(text, "--worst") == CommandResult { exit_code: 1, stdout }
}

test "a second trigger doesn't restart the wait that's measured" with scenarios {
  text = """
    signal seek, attached
    var tries: 0..3 = 0
    machine Arm \{
      clock t
      state parked
      state seeking while t <= 8s
      state holding
      parked -> seeking send seek reset t set tries = 1
      seeking -> seeking when t >= 3s and tries < 3 send seek reset t set tries = tries + 1
      seeking -> holding when t >= 3s send attached
    }
    limit attaches: after seek expect attached within 10s
    """
  stdout = """
    the model is sound
    BROKEN: attaches
      worst: 24s, 14s too long
      delay  time  step
      +0s    0s    Arm: parked -> seeking, sends seek (line 8)
      +8s    8s    Arm: seeking -> seeking, sends seek (line 9)
      +8s    16s   Arm: seeking -> seeking, sends seek (line 9)
      +8s    24s   (time passes)
      There has been no response for 24s, but one was due within 10s.
      States: Arm.seeking
      Variables: tries = 3
      Clocks: Arm.t = 8s


    """
  expect run_on(text, "--worst") == CommandResult { exit_code: 1, stdout }
}

test "a response that may never come is over 1000h, though a scan goes on" with scenarios {
  text = """
    signal flow_ends, scan
    machine Meter \{
      state flowing
      state dry
      flowing -> dry send flow_ends
    }
    machine Plc \{
      clock t
      state run while t <= 20ms
      run -> run when t >= 20ms send scan reset t
    }
    machine Vacuum \{
      state starting
      state on
      state seen
      state off
      starting -> on receive scan
      on -> seen receive flow_ends
      seen -> off receive scan
    }
    limit stops: after flow_ends expect Vacuum.off within 10ms
    """
  stdout = """
    the model is sound
    BROKEN: stops
      worst: over 1000h
      delay    time    step
      +0s      0s      Meter: flowing -> dry, sends flow_ends (line 5)
      +0.011s  0.011s  (time passes)
      There has been no response for 0.011s, but one was due within 0.01s.
      States: Meter.dry, Plc.run, Vacuum.starting
      Clocks: Plc.t = 0.011s


    """
  expect run_on(text, "--worst") == CommandResult { exit_code: 1, stdout }
}

test "only a chosen limit is measured, and an idle one has no wait" with scenarios {
  text = stall("<= 800ms", [
    "stops: after flow_ends expect Vacuum.off within 1s",
    "is_dry: after flow_ends expect Meter.dry within 1s",
  ])
  stdout = """
    the model is sound
    proved: is_dry (but its trigger never comes, or is always answered already)
      worst: no wait

    """
  expect run_on(text, "--worst --limit is_dry") == CommandResult { stdout }
}

test "a faulty model has no worst times, and a broken limit keeps its trace" with scenarios {
  text = """
    signal flow_ends
    machine Vacuum \{
      clock t
      state on
      state venting while t <= 800ms
      state off
      on -> venting send flow_ends reset t
      venting -> off when t >= 1s
    }
    limit stops: after flow_ends expect Vacuum.off within 2s
    limit stops_fast: after flow_ends expect Vacuum.off within 500ms
    """
  stdout = """
    FAULT in the model
      delay  time  step
      +0s    0s    Vacuum: on -> venting, sends flow_ends (line 7)
      +0.8s  0.8s  (time passes)
      Time stops here: the 'while' of Vacuum.venting is running out, and no steps let time go on.
      States: Vacuum.venting
      Clocks: Vacuum.t = 0.8s

    UNDECIDED: stops (no run breaks it, but the model isn't known to be sound)
      worst: undecided
    BROKEN: stops_fast
      worst: undecided
      delay    time    step
      +0s      0s      Vacuum: on -> venting, sends flow_ends (line 7)
      +0.501s  0.501s  (time passes)
      There has been no response for 0.501s, but one was due within 0.5s.
      States: Vacuum.venting
      Clocks: Vacuum.t = 0.501s


    """
  expect run_on(text, "--worst") == CommandResult { exit_code: 1, stdout }
}

test "an undecided limit has no worst time" with scenarios {
  text = stall("<= 800ms", ["stops: after flow_ends expect Vacuum.off within 2s"])
  stdout = """
    UNDECIDED: whether the model is sound (the budget ran out, so try a larger --budget)
    UNDECIDED: stops (the budget ran out, so try a larger --budget)
      worst: undecided

    """
  expect run_on(text, "--worst --budget 0") == CommandResult { exit_code: 3, stdout }
}

test "a wait that's always answered at once has a worst time of 0s" with scenarios {
  text = """
    machine M \{ clock t state a while t <= 0s state b a -> b }
    limit l: after M.a expect M.b within 1s
    """
  stdout = """
    the model is sound
    proved: l
      worst: 0s, 1s to spare
      delay  time  step
      +0s    0s    (the machines start)
      There has been no response for 0s.
      States: M.a
      Clocks: M.t = 0s


    """
  expect run_on(text, "--worst") == CommandResult { stdout }
}

test "--worst leaves 'never' limits alone" with scenarios {
  expect run_on(gate, "--worst") == run_on(gate)
}

test "an undecided worst time turns only exit code 0 into 3" {
  expect Standing.all.map(standing => standing.with_worst(Worst.undecided).exit_code) == [3, 3, 1]
  longest = each(none, some(Worst.no_wait), some(Worst.beyond_any_limit))
  expect Standing.all.map(standing => standing.with_worst(longest).exit_code) == [0, 3, 1]
}

test "a long scan is folded into one row" with scenarios {
  text = """
    machine Plc \{
      clock t
      state run while t <= 20ms
      run -> run when t == 20ms reset t
    }
    machine Valve \{
      clock t
      state shut
    }
    limit opens: never Valve.shut and Valve.t >= 24.01s
    """
  stdout = """
    the model is sound
    BROKEN: opens
      delay   time    step
      +0.02s  24s     Plc: run -> run (line 4), 1200 times
      +0.01s  24.01s  (time passes)
      The forbidden condition now holds.
      States: Plc.run, Valve.shut
      Clocks: Plc.t = 0.01s, Valve.t = 24.01s


    """
  expect run_on(text) == CommandResult { exit_code: 1, stdout }
}

test "a step is folded from its third repeat on, and the columns fit what's printed"
    with scenarios {
  text = """
    var cups: 0..4 = 0
    machine Arm \{
      clock t
      state attaching
      attaching -> attaching when t >= 2.125s and cups < 4 set cups = cups + 1 reset t
    }
    limit two: never cups == 2
    limit three: never cups == 3
    limit four: never cups == 4
    """
  stdout = """
    the model is sound
    BROKEN: two
      delay    time    step
      +2.125s  2.125s  Arm: attaching -> attaching (line 5)
      +2.125s  4.25s   Arm: attaching -> attaching (line 5)
      The forbidden condition now holds.
      States: Arm.attaching
      Variables: cups = 2
      Clocks: Arm.t = 0s

    BROKEN: three
      delay    time    step
      +2.125s  6.375s  Arm: attaching -> attaching (line 5), 3 times
      The forbidden condition now holds.
      States: Arm.attaching
      Variables: cups = 3
      Clocks: Arm.t = 0s

    BROKEN: four
      delay    time  step
      +2.125s  8.5s  Arm: attaching -> attaching (line 5), 4 times
      The forbidden condition now holds.
      States: Arm.attaching
      Variables: cups = 4
      Clocks: Arm.t = 0s


    """
  expect run_on(text) == CommandResult { exit_code: 1, stdout }
}

test "a scan that's heard is folded apart from one that isn't, and its receiver is printed once"
    with scenarios {
  text = """
    signal scan
    var scans: 0..7 = 0
    var heard: 0..4 = 0
    machine Plc \{
      clock t
      state run
      run -> run when t >= 20ms and scans < 7 send scan set scans = scans + 1 reset t
    }
    machine Filter \{
      state counting
      counting -> counting receive scan when heard < 4 set heard = heard + 1
    }
    limit few_scans: never scans == 7
    """
  stdout = """
    the model is sound
    BROKEN: few_scans
      delay   time   step
      +0.02s  0.08s  Plc: run -> run, sends scan (line 7), 4 times
                       Filter: counting -> counting, receives scan (line 11)
      +0.02s  0.14s  Plc: run -> run, sends scan (line 7), 3 times
      The forbidden condition now holds.
      States: Plc.run, Filter.counting
      Variables: scans = 7, heard = 4
      Clocks: Plc.t = 0s


    """
  expect run_on(text) == CommandResult { exit_code: 1, stdout }
}

test "a faulty step is folded like any other" with scenarios {
  text = """
    var cups: 0..4 = 0
    machine Arm \{
      clock t
      state attaching while t <= 8s
      attaching -> attaching when t >= 3s set cups = cups + 1 reset t
    }
    """
  stdout = """
    FAULT in the model
      delay  time  step
      +3s    15s   Arm: attaching -> attaching (line 5), 5 times
      This would set cups to 5, outside 0..4.
      States: Arm.attaching
      Variables: cups = 4
      Clocks: Arm.t = 0s


    """
  expect run_on(text) == CommandResult { exit_code: 1, stdout }
}

test "the trace of a worst run is folded too" with scenarios {
  text = """
    signal start, found
    var tries: 0..5 = 0
    machine Arm \{
      clock t
      state parked
      state seeking while t <= 8s
      state holding
      parked -> seeking send start reset t
      seeking -> seeking when t == 8s and tries < 5 set tries = tries + 1 reset t
      seeking -> holding send found
    }
    limit attaches: after start expect found within 1min
    """
  stdout = """
    the model is sound
    proved: attaches
      worst: 48s, 12s to spare
      delay  time  step
      +0s    0s    Arm: parked -> seeking, sends start (line 8)
      +8s    40s   Arm: seeking -> seeking (line 9), 5 times
      +8s    48s   (time passes)
      There has been no response for 48s.
      States: Arm.seeking
      Variables: tries = 5
      Clocks: Arm.t = 8s


    """
  expect run_on(text, "--worst") == CommandResult { stdout }
}

test "a cycle of several steps isn't folded" with scenarios {
  text = """
    var pulses: 0..3 = 0
    machine Pulsator \{
      clock t
      state suck
      state rest
      suck -> rest when t >= 600ms reset t
      rest -> suck when t >= 400ms and pulses < 3 set pulses = pulses + 1 reset t
    }
    limit few_pulses: never pulses == 3
    """
  stdout = """
    the model is sound
    BROKEN: few_pulses
      delay  time  step
      +0.6s  0.6s  Pulsator: suck -> rest (line 6)
      +0.4s  1s    Pulsator: rest -> suck (line 7)
      +0.6s  1.6s  Pulsator: suck -> rest (line 6)
      +0.4s  2s    Pulsator: rest -> suck (line 7)
      +0.6s  2.6s  Pulsator: suck -> rest (line 6)
      +0.4s  3s    Pulsator: rest -> suck (line 7)
      The forbidden condition now holds.
      States: Pulsator.suck
      Variables: pulses = 3
      Clocks: Pulsator.t = 0s


    """
  expect run_on(text) == CommandResult { exit_code: 1, stdout }
}

test "two edges between the same states are folded apart" with scenarios {
  text = """
    var n: 0..8 = 0
    machine Wash \{
      state dosing
      dosing -> dosing when n < 3 set n = n + 1
      dosing -> dosing when n >= 3 and n < 8 set n = n + 1
    }
    limit small_dose: never n == 8
    """
  stdout = """
    the model is sound
    BROKEN: small_dose
      delay  time  step
      +0s    0s    Wash: dosing -> dosing (line 4), 3 times
      +0s    0s    Wash: dosing -> dosing (line 5), 5 times
      The forbidden condition now holds.
      States: Wash.dosing
      Variables: n = 8


    """
  expect run_on(text) == CommandResult { exit_code: 1, stdout }
}

test "a fold ends where the delay changes, so that every delay is still exact" with scenarios {
  text = """
    var n: 0..9 = 0
    machine M \{
      clock t
      state a
      a -> a when (n != 3 and n != 4 and t >= 1s or t >= 2s) and n < 9 set n = n + 1 reset t
    }
    limit l: never n == 9
    """
  stdout = """
    the model is sound
    BROKEN: l
      delay  time  step
      +1s    3s    M: a -> a (line 5), 3 times
      +2s    5s    M: a -> a (line 5)
      +2s    7s    M: a -> a (line 5)
      +1s    11s   M: a -> a (line 5), 4 times
      The forbidden condition now holds.
      States: M.a
      Variables: n = 9
      Clocks: M.t = 0s


    """
  expect run_on(text) == CommandResult { exit_code: 1, stdout }
}

test "a first step with a longer delay is left out of the fold that follows" with scenarios {
  text = """
    var n: 0..4 = 0
    machine Doser \{
      clock t, u
      state dosing
      dosing -> dosing when t >= 20ms and u >= 50ms and n < 4 set n = n + 1 reset t
    }
    limit small_dose: never n == 4
    """
  stdout = """
    the model is sound
    BROKEN: small_dose
      delay   time   step
      +0.05s  0.05s  Doser: dosing -> dosing (line 5)
      +0.02s  0.11s  Doser: dosing -> dosing (line 5), 3 times
      The forbidden condition now holds.
      States: Doser.dosing
      Variables: n = 4
      Clocks: Doser.t = 0s, Doser.u = 0.11s


    """
  expect run_on(text) == CommandResult { exit_code: 1, stdout }
}

test "steps that print alike are folded apart if a receiver takes another edge" with scenarios {
  text = """
    signal go
    var n: 0..6 = 0
    machine M \{ state a a -> a when n < 6 send go set n = n + 1 }
    machine Ear \{ state a a -> a receive go when n < 3 a -> a receive go when n >= 3 }
    limit l: never n == 6
    """
  stdout = """
    the model is sound
    BROKEN: l
      delay  time  step
      +0s    0s    M: a -> a, sends go (line 3), 3 times
                     Ear: a -> a, receives go (line 4)
      +0s    0s    M: a -> a, sends go (line 3), 3 times
                     Ear: a -> a, receives go (line 4)
      The forbidden condition now holds.
      States: M.a, Ear.a
      Variables: n = 6


    """
  expect run_on(text) == CommandResult { exit_code: 1, stdout }
}

test "a trace to stopped time is folded, but not with the wait at its end" with scenarios {
  text = """
    machine Poll \{ clock t state on while t <= 10ms on -> on when t == 10ms reset t }
    machine Valve \{ clock t state closing while t < 50ms }
    """
  stdout = """
    FAULT in the model
      delay       time       step
      +0.01s      0.04s      Poll: on -> on (line 1), 4 times
      +0.009999s  0.049999s  (time passes)
      Time stops here: the 'while' of Valve.closing is running out, and no steps let time go on.
      States: Poll.on, Valve.closing
      Clocks: Poll.t = 0.009999s, Valve.t = 0.049999s


    """
  expect run_on(text) == CommandResult { exit_code: 1, stdout }
}

test "a limit after a comment isn't lost in a file whose lines end in CR" with scenarios {
  text = "machine M \{ state a }\r# This is broken.\rlimit l: never M.a\r"
  stderr = "ontime: model:1:40: a comment has to end in LF or CR LF, and not in this line break\n"
  expect run_on(text) == CommandResult { exit_code: 2, stderr }
}

test "a model that receives a signal that nothing sends is refused" with scenarios {
  text = """
    signal attached
    machine Arm \{
      clock t
      state attaching while t <= 8s
      state holding
      state retracting
      attaching -> holding when t >= 3s
      holding -> retracting
    }
    machine Vacuum \{
      state off
      state on
      off -> on receive attached
    }
    limit no_pull_under_vacuum: never Arm.retracting and Vacuum.on
    """
  stderr = "ontime: model:13:21: no edge sends 'attached'. Is a 'send' missing?\n"
  expect run_on(text) == CommandResult { exit_code: 2, stderr }
}

test "the example robot is refused without its 'send attached'" with scenarios {
  stderr = "ontime: model:18:30: no edge sends 'attached'. Is a 'send' missing?\n"
  text = robot.utf8_lossy().replace(" send attached", "")
  expect run_on(text) == CommandResult { exit_code: 2, stderr }
}

test "a trigger that nothing sends is refused, though its limit isn't chosen" with scenarios {
  text = """
    signal go
    machine M \{ state a state b }
    limit chosen: never M.b
    limit other: after go expect M.b within 1s
    """
  stderr = "ontime: model:4:20: no edge sends 'go'. Is a 'send' missing?\n"
  expect run_on(text, "--limit chosen") == CommandResult { exit_code: 2, stderr }
}

test "a bad model or command line exits with 2" with scenarios {
  with_model("machine Arm \{\n  state a while t < 2s\n}", () => {
    stderr = "ontime: model:2:17: 't' isn't declared (a state is written Machine.state)\n"
    expect run_command("model") == CommandResult { exit_code: 2, stderr }
    expect run_command("x")
      == CommandResult { exit_code: 2, stderr: "ontime: x: no such file or folder\n" }
    expect run_command("model --budget -1").stderr.contains("--budget")
    expect run_command("model --budget -1").exit_code == 2
    expect run_command("--help").stdout.contains("usage")
  })
}

// Replaces one byte of a valid model, or cuts the model off there.
test "a damaged model is refused or checked, without a panic" (position: u16, new_byte: u8?) {
  var bytes = copy gate.bytes
  index = Int(position) % bytes.size
  if new_byte is some(byte) { bytes[index] = byte } else { bytes.truncate(index) }
  text = bytes.utf8_lossy()
  damaged = parser.parse(text) catch mistake {
    expect mistake.offset <= text.size
    return
  }

  soundness = checker.check_soundness(damaged, 1000)
  _ = report.soundness_text(damaged, soundness)
  for limit in damaged.limits {
    verdict = checker.check_limit(damaged, limit.rule, soundness, 1000)
    _ = report.verdict_text(damaged, limit.name, verdict)
  }
}
