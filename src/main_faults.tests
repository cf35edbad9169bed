// What the command prints for a model that takes a faulty step, or stops time.
import server/scenarios { CommandResult }
import ./main { gate, run_on }

with scenarios

test "a faulty model gets a trace, and no proofs" {
  forgetful = gate.replace("receive leave reset t", "receive leave").replace("t <= 1s", "t <= 4s")
  stdout = """
    FAULT in the model
      delay    time    step
      +3.001s  3.001s  Arm: under -> parking, sends leave (line 7)
                         Gate: shut -> waiting, receives leave (line 15)
      The 'while' of Gate.waiting is already false. Is a reset missing?
      States: Arm.parking, Gate.waiting
      Clocks: Arm.t = 0s, Gate.t = 3.001s

    UNDECIDED: arm_is_not_under (no run breaks it, but the model isn't known to be sound)

    """
  expect run_on(forgetful, "--limit arm_is_not_under") == CommandResult { exit_code: 1, stdout }
}

test "a model that stops time doesn't get its deadline proved" {
  text = """
    machine Valve \{
      clock t
      state closing while t <= 1s
      state shut
      closing -> shut when t > 1s
    }
    limit shuts: after Valve.closing expect Valve.shut within 2s
    """
  stdout = """
    FAULT in the model
      delay  time  step
      +1s    1s    (time passes)
      Time stops here: the 'while' of Valve.closing is running out, and no steps let time go on.
      States: Valve.closing
      Clocks: Valve.t = 1s

    UNDECIDED: shuts (no run breaks it, but the model isn't known to be sound)

    """
  expect run_on(text) == CommandResult { exit_code: 1, stdout }
}

test "a variable that leaves its range is a fault" {
  stdout = """
    FAULT in the model
      delay  time  step
      +0s    0s    Arm: a -> a (line 1)
      +0s    0s    Arm: a -> a (line 1)
      This would set cups to 5, outside 0..4.
      States: Arm.a
      Variables: cups = 4


    """
  text = "var cups: 0..4 = 3 machine Arm \{ state a a -> a set cups = cups + 1 }"
  expect run_on(text) == CommandResult { exit_code: 1, stdout }
}

test "a fault is blamed on the right machine or variable" {
  (body, finding) = each(
    ("state a while t <= 1s", "Time stops here: the 'while' of Second.a is running out"),
    ("state a state b while t <= 1s a -> b", "The 'while' of Second.b is already false."),
    ("state a a -> a set n = n - 1", "This would set n to -1, outside 0..1."),
  )
  text = """
    var spare: 0..9 = 7
    var n: 0..1 = 0
    machine First \{ state idle }
    machine Second \{ clock t {body} }
    """
  expect run_on(text).stdout.contains(finding)
}

test "stopped time isn't blamed on a machine that's due to move, and can" {
  text = """
    machine Poll \{ clock t state on while t <= 10ms on -> on when t == 10ms reset t }
    machine Valve \{ clock t state closing while t {each("<", "<=")} 30ms }
    """
  expect run_on(text).stdout.contains("the 'while' of Valve.closing is running out")
}

test "machines that run out of time at the very same moment are all named" {
  first = each("state a while t < 1us", "state a while t < 1us a -> a reset t")
  text = """
    machine First \{ clock t {first} }
    machine Later \{ clock t state a while t <= 1us }
    machine Second \{ clock t state a while t < 1us }
    """
  expect run_on(text).stdout.contains("'while' of First.a and of Second.a is running out")
}

test "a trace to stopped time goes on to the state that can't be left" {
  text = """
    signal go
    machine Meter \{ clock t state on while t <= 1s state off on -> off when t >= 1s send go }
    machine Relay \{ clock t state idle state hurry while t <= 0s idle -> hurry receive go reset t }
    """
  stdout = """
    FAULT in the model
      delay  time  step
      +1s    1s    Meter: on -> off, sends go (line 2)
                     Relay: idle -> hurry, receives go (line 3)
      Time stops here: the 'while' of Relay.hurry is running out, and no steps let time go on.
      States: Meter.off, Relay.hurry
      Clocks: Meter.t = 1s, Relay.t = 0s


    """
  expect run_on(text) == CommandResult { exit_code: 1, stdout }
}

test "a counterexample is printed for a faulty model too, but takes no faulty step" {
  text = """
    var n: 0..0 = 0
    machine M \{ state a state b a -> b set n = 1 }
    limit at_once: never M.a
    limit by_a_fault: never M.b
    """
  ending = """
    BROKEN: at_once
      delay  time  step
      +0s    0s    (the machines start)
      The forbidden condition now holds.
      States: M.a
      Variables: n = 0

    UNDECIDED: by_a_fault (no run breaks it, but the model isn't known to be sound)

    """
  result = run_on(text)
  expect result.exit_code == 1 and result.stdout.starts_with("FAULT in the model")
  expect result.stdout.ends_with(ending)
}

test "two machines that one signal leaves stuck are both named" {
  text = """
    signal flow_ends
    machine Meter \{
      clock t
      state flowing while t <= 1s
      state dry
      flowing -> dry when t >= 1s send flow_ends
    }
    machine Left \{
      clock t
      state open
      state closing while t <= 500ms
      open -> closing receive flow_ends reset t
    }
    machine Right \{
      clock t
      state open
      state closing while t <= 500ms
      open -> closing receive flow_ends reset t
    }
    """
  stdout = """
    FAULT in the model
      delay  time  step
      +1s    1s    Meter: flowing -> dry, sends flow_ends (line 6)
                     Left: open -> closing, receives flow_ends (line 12)
                     Right: open -> closing, receives flow_ends (line 18)
      +0.5s  1.5s  (time passes)
      Time stops here: the 'while' of Left.closing and of Right.closing is running out, and no steps let time go on.
      States: Meter.dry, Left.closing, Right.closing
      Clocks: Meter.t = 1.5s, Left.t = 0.5s, Right.t = 0.5s


    """
  expect run_on(text) == CommandResult { exit_code: 1, stdout }
}
