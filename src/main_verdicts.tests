// What the command prints for a limit that's proved, broken or undecided.
import server/scenarios { CommandResult }
import ./main { gate, robot, run_on }

with scenarios

const readme: [u8] = embed "../README.md"
const vacuum: [u8] = embed "../examples/vacuum.ontime"

test "each limit is proved or given a trace" {
  stdout = """
    the model is sound
    proved: arm_is_not_under
    BROKEN: arm_is_parked
      delay    time    step
      +0.501s  0.501s  Arm: under -> parking, sends leave (line 7)
                         Gate: shut -> waiting, receives leave (line 15)
      +3s      3.501s  Gate: waiting -> open (line 16)
      The forbidden condition now holds.
      States: Arm.parking, Gate.open
      Clocks: Arm.t = 3s, Gate.t = 3s


    """
  expect run_on(gate) == CommandResult { exit_code: 1, stdout }
}

test "the example robot keeps every limit but the last" {
  result = run_on(robot.utf8_lossy())
  expect result.exit_code == 1
  expect result.stdout.lines().filter(line => not line.starts_with(" ")) == [
    "the model is sound",
    "proved: vacuum_stops",
    "proved: no_pull_under_vacuum",
    "proved: gate_waits_for_arm",
    "proved: cow_is_let_out",
    "BROKEN: vacuum_stops_sooner",
    "",
  ]
  expect result.stdout.contains("There has been no response for 2s, but one was due before 2s.")
}

test "one limit can be chosen" {
  expect run_on(gate, "--limit arm_is_not_under")
    == CommandResult { stdout: "the model is sound\nproved: arm_is_not_under\n" }
  expect run_on(gate, "--limit arm")
    == CommandResult { exit_code: 2, stderr: "ontime: the model has no limit 'arm'\n" }
}

test "running out of budget has its own word and exit code" {
  stdout = """
    UNDECIDED: whether the model is sound (the budget ran out, so try a larger --budget)
    UNDECIDED: arm_is_not_under (the budget ran out, so try a larger --budget)

    """
  expect run_on(gate, "--limit arm_is_not_under --budget {each(0, 3)}")
    == CommandResult { exit_code: 3, stdout }
}

test "a deadline that never runs is pointed out" {
  text = """
    machine M \{ clock t state a while t <= 1s state b state c a -> b a -> c when t > 1s }
    limit runs: after M.a expect M.b within 1s
    limit idle: after M.c expect M.b within 1s
    """
  stdout = """
    the model is sound
    proved: runs
    proved: idle (but its trigger never comes, or is always answered already)

    """
  expect run_on(text) == CommandResult { stdout }
}

test "delays finer than a microsecond are printed exactly" {
  text = """
    signal unused, go, done
    var spare: 0..9 = 7
    var n: 0..1 = 0
    machine M \{
      clock t, u
      state a while t < 1us
      state b while u < 2us
      state c
      a -> b when t > 0s send go reset u set n = 1
      b -> c send done
    }
    machine Ear \{ state deaf state told deaf -> told receive go }
    limit l: after go expect done within 1us
    """
  stdout = """
    the model is sound
    BROKEN: l
      delay        time        step
      +0.0000001s  0.0000001s  M: a -> b, sends go (line 9)
                                 Ear: deaf -> told, receives go (line 12)
      +0.0000011s  0.0000012s  (time passes)
      There has been no response for 0.0000011s, but one was due within 0.000001s.
      States: M.b, Ear.told
      Variables: spare = 7, n = 1
      Clocks: M.t = 0.0000012s, M.u = 0.0000011s


    """
  expect run_on(text) == CommandResult { exit_code: 1, stdout }
}

test "several limits can be chosen, and they're printed in the model's order" {
  text = """
    signal leave
    machine Arm \{
      clock t
      state under while t <= 4s
      state parked
      under -> parked when t >= 1s send leave
    }
    machine Gate \{
      clock t
      state shut
      state opening while t <= 3s
      state open
      shut -> opening receive leave
      opening -> open
    }
    limit arm_is_clear: never Gate.open and Arm.under
    limit stays_shut: never Gate.open
    limit opens: after leave expect Gate.open within 3s
    """
  stdout = """
    FAULT in the model
      delay    time    step
      +3.001s  3.001s  Arm: under -> parked, sends leave (line 6)
                         Gate: shut -> opening, receives leave (line 13)
      The 'while' of Gate.opening is already false. Is a reset missing?
      States: Arm.parked, Gate.opening
      Clocks: Arm.t = 3.001s, Gate.t = 3.001s

    UNDECIDED: arm_is_clear (no run breaks it, but the model isn't known to be sound)
    UNDECIDED: opens (no run breaks it, but the model isn't known to be sound)

    """
  expect run_on(text, "--limit opens --limit arm_is_clear")
    == CommandResult { exit_code: 1, stdout }
}

test "a step is taken between two strict bounds that are a microsecond apart" {
  text = """
    machine Probe \{
      clock t
      state low
      state high
      low -> high when t > 1s and t < 1.000001s
    }
    limit stays_low: never Probe.high
    """
  stdout = """
    the model is sound
    BROKEN: stays_low
      delay        time        step
      +1.0000001s  1.0000001s  Probe: low -> high (line 5)
      The forbidden condition now holds.
      States: Probe.high
      Clocks: Probe.t = 1.0000001s


    """
  expect run_on(text) == CommandResult { exit_code: 1, stdout }
}

test "the sender's updates come first, and then the receivers' in the order of their machines" {
  text = """
    signal dose
    var ml: 0..20 = 1
    machine Doubler \{
      state ready
      state done
      ready -> done receive dose when ml == 1 set ml = ml + ml
    }
    machine Pump \{
      state ready
      state done
      ready -> done send dose set ml = ml + 2
    }
    machine Trimmer \{
      state ready
      state done
      ready -> done receive dose when ml == 1 set ml = ml - 1
    }
    limit exact: never Pump.done and ml != 5
    limit idle: never Pump.done
    """
  stdout = """
    the model is sound
    proved: exact
    BROKEN: idle
      delay  time  step
      +0s    0s    Pump: ready -> done, sends dose (line 11)
                     Doubler: ready -> done, receives dose (line 6)
                     Trimmer: ready -> done, receives dose (line 16)
      The forbidden condition now holds.
      States: Doubler.done, Pump.done, Trimmer.done
      Variables: ml = 5


    """
  expect run_on(text) == CommandResult { exit_code: 1, stdout }
}

test "the example in README.md runs as it's shown" {
  result = run_on(vacuum.utf8_lossy())
  expect readme.contains("```\n{vacuum.utf8_lossy()}```")
  expect readme.contains("```\n{result.stdout.trim_end()}\n```") and result.exit_code == 1
}
