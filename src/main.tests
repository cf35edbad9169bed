// These tests run the real main on a simulated machine.
import server/scenarios { CommandResult, run_command, write_file }

fn with_model(text: Str, scene: fn()) {
  scenarios.run(main, autostart: false, () => {
    write_file("model", text)
    scene()
  })
}

const gate = """
  signal leave
  machine Arm \{
    clock t
    state under while t <= 1s
    state parking while t <= 3s
    state parked
    under -> parking when t > 0.5s send leave reset t
    parking -> parked when t >= 2s
  }
  machine Gate \{
    clock t
    state shut
    state waiting while t <= 3s
    state open
    shut -> waiting receive leave reset t
    waiting -> open when t >= 3s
  }
  limit arm_is_not_under: never Gate.open and Arm.under
  limit arm_is_parked: never Gate.open and not Arm.parked
  """

test "each limit is proved or given a trace" with scenarios {
  stdout = """
    the model is sound
    proved: arm_is_not_under
    BROKEN: arm_is_parked
      delay    time    step
      +0.501s  0.501s  Arm: under -> parking, sends leave (line 7)
                         Gate: shut -> waiting, receives leave (line 15)
      +3s      3.501s  Gate: waiting -> open (line 16)
      The forbidden condition now holds.
      States: Arm.parking, Gate.open
      Clocks: Arm.t = 3s, Gate.t = 3s


    """
  with_model(gate, () => {
    expect run_command("model") == CommandResult { exit_code: 1, stdout }
  })
}

const robot: [u8] = embed "../examples/robot.ontime"

test "the example robot keeps every limit but the last" with scenarios {
  with_model(robot.utf8_lossy(), () => {
    result = run_command("model")
    expect result.exit_code == 1
    expect result.stdout.lines().filter(line => not line.starts_with(" ")) == [
      "the model is sound",
      "proved: vacuum_stops",
      "proved: no_pull_under_vacuum",
      "proved: gate_waits_for_arm",
      "proved: cow_is_let_out",
      "BROKEN: vacuum_stops_sooner",
      "",
    ]
    expect result.stdout.contains("There has been no response for 2s, but one was due before 2s.")
  })
}

test "one limit can be chosen" with scenarios {
  with_model(gate, () => {
    expect run_command("model --limit arm_is_not_under")
      == CommandResult { stdout: "the model is sound\nproved: arm_is_not_under\n" }
    expect run_command("model --limit arm")
      == CommandResult { exit_code: 2, stderr: "ontime: the model has no limit 'arm'\n" }
  })
}

test "running out of budget has its own word and exit code" with scenarios {
  stdout = """
    UNDECIDED: whether the model is sound (the budget ran out, so try a larger --budget)
    UNDECIDED: arm_is_not_under (the budget ran out, so try a larger --budget)

    """
  with_model(gate, () => {
    expect run_command("model --limit arm_is_not_under --budget {each(0, 3)}")
      == CommandResult { exit_code: 3, stdout }
  })
}

test "a faulty model gets a trace, and no proofs" with scenarios {
  forgetful = gate.replace("receive leave reset t", "receive leave").replace("t <= 1s", "t <= 4s")
  stdout = """
    FAULT in the model
      delay    time    step
      +3.001s  3.001s  Arm: under -> parking, sends leave (line 7)
                         Gate: shut -> waiting, receives leave (line 15)
      The 'while' of Gate.waiting is already false. Is a reset missing?
      States: Arm.parking, Gate.waiting
      Clocks: Arm.t = 0s, Gate.t = 3.001s

    UNDECIDED: arm_is_not_under (no run breaks it, but the model isn't known to be sound)

    """
  with_model(forgetful, () => {
    expect run_command("model --limit arm_is_not_under") == CommandResult { exit_code: 1, stdout }
  })
}

test "a model that stops time doesn't get its deadline proved" with scenarios {
  text = """
    machine Valve \{
      clock t
      state closing while t <= 1s
      state shut
      closing -> shut when t > 1s
    }
    limit shuts: after Valve.closing expect Valve.shut within 2s
    """
  stdout = """
    FAULT in the model
      delay  time  step
      +1s    1s    (time passes)
      Time stops here: the 'while' of Valve.closing is running out, and no steps let time go on.
      States: Valve.closing
      Clocks: Valve.t = 1s

    UNDECIDED: shuts (no run breaks it, but the model isn't known to be sound)

    """
  with_model(text, () => {
    expect run_command("model") == CommandResult { exit_code: 1, stdout }
  })
}

test "a deadline that never runs is pointed out" with scenarios {
  text = """
    machine M \{ clock t state a while t <= 1s state b state c a -> b a -> c when t > 1s }
    limit runs: after M.a expect M.b within 1s
    limit idle: after M.c expect M.b within 1s
    """
  stdout = """
    the model is sound
    proved: runs
    proved: idle (but its trigger never comes, or is always answered already)

    """
  with_model(text, () => { expect run_command("model") == CommandResult { stdout } })
}

test "a variable that leaves its range is a fault" with scenarios {
  stdout = """
    FAULT in the model
      delay  time  step
      +0s    0s    Arm: a -> a (line 1)
      +0s    0s    Arm: a -> a (line 1)
      This would set cups to 5, outside 0..4.
      States: Arm.a
      Variables: cups = 4


    """
  with_model("var cups: 0..4 = 3 machine Arm \{ state a a -> a set cups = cups + 1 }", () => {
    expect run_command("model") == CommandResult { exit_code: 1, stdout }
  })
}

test "delays finer than a microsecond are printed exactly" with scenarios {
  text = """
    signal unused, go, done
    var spare: 0..9 = 7
    var n: 0..1 = 0
    machine M \{
      clock t, u
      state a while t < 1us
      state b while u < 2us
      state c
      a -> b when t > 0s send go reset u set n = 1
      b -> c send done
    }
    machine Ear \{ state deaf state told deaf -> told receive go }
    limit l: after go expect done within 1us
    """
  stdout = """
    the model is sound
    BROKEN: l
      delay        time        step
      +0.0000001s  0.0000001s  M: a -> b, sends go (line 9)
                                 Ear: deaf -> told, receives go (line 12)
      +0.0000011s  0.0000012s  (time passes)
      There has been no response for 0.0000011s, but one was due within 0.000001s.
      States: M.b, Ear.told
      Variables: spare = 7, n = 1
      Clocks: M.t = 0.0000012s, M.u = 0.0000011s


    """
  with_model(text, () => {
    expect run_command("model") == CommandResult { exit_code: 1, stdout }
  })
}

test "a fault is blamed on the right machine or variable" with scenarios {
  (body, finding) = each(
    ("state a while t <= 1s", "Time stops here: the 'while' of Second.a is running out"),
    ("state a state b while t <= 1s a -> b", "The 'while' of Second.b is already false."),
    ("state a a -> a set n = n - 1", "This would set n to -1, outside 0..1."),
  )
  text = """
    var spare: 0..9 = 7
    var n: 0..1 = 0
    machine First \{ state idle }
    machine Second \{ clock t {body} }
    """
  with_model(text, () => { expect run_command("model").stdout.contains(finding) })
}

test "stopped time isn't blamed on a machine that's due to move, and can" with scenarios {
  text = """
    machine Poll \{ clock t state on while t <= 10ms on -> on when t == 10ms reset t }
    machine Valve \{ clock t state closing while t {each("<", "<=")} 30ms }
    """
  with_model(text, () => {
    expect run_command("model").stdout.contains("the 'while' of Valve.closing is running out")
  })
}

test "machines that run out of time at the very same moment are all named" with scenarios {
  first = each("state a while t < 1us", "state a while t < 1us a -> a reset t")
  text = """
    machine First \{ clock t {first} }
    machine Later \{ clock t state a while t <= 1us }
    machine Second \{ clock t state a while t < 1us }
    """
  with_model(text, () => {
    expect run_command("model").stdout.contains("'while' of First.a and of Second.a is running out")
  })
}

test "a trace to stopped time goes on to the state that can't be left" with scenarios {
  text = """
    signal go
    machine Meter \{ clock t state on while t <= 1s state off on -> off when t >= 1s send go }
    machine Relay \{ clock t state idle state hurry while t <= 0s idle -> hurry receive go reset t }
    """
  stdout = """
    FAULT in the model
      delay  time  step
      +1s    1s    Meter: on -> off, sends go (line 2)
                     Relay: idle -> hurry, receives go (line 3)
      Time stops here: the 'while' of Relay.hurry is running out, and no steps let time go on.
      States: Meter.off, Relay.hurry
      Clocks: Meter.t = 1s, Relay.t = 0s


    """
  with_model(text, () => {
    expect run_command("model") == CommandResult { exit_code: 1, stdout }
  })
}

test "a counterexample is printed for a faulty model too, but takes no faulty step" with scenarios {
  text = """
    var n: 0..0 = 0
    machine M \{ state a state b a -> b set n = 1 }
    limit at_once: never M.a
    limit by_a_fault: never M.b
    """
  ending = """
    BROKEN: at_once
      delay  time  step
      +0s    0s    (the machines start)
      The forbidden condition now holds.
      States: M.a
      Variables: n = 0

    UNDECIDED: by_a_fault (no run breaks it, but the model isn't known to be sound)

    """
  with_model(text, () => {
    result = run_command("model")
    expect result.exit_code == 1 and result.stdout.starts_with("FAULT in the model")
    expect result.stdout.ends_with(ending)
  })
}

test "a limit after a comment isn't lost in a file whose lines end in CR" with scenarios {
  with_model("machine M \{ state a }\r# This is broken.\rlimit l: never M.a\r", () => {
    stderr = "ontime: model:1:40: a comment has to end in LF or CR LF, and not in this line break\n"
    expect run_command("model") == CommandResult { exit_code: 2, stderr }
  })
}

test "a bad model or command line exits with 2" with scenarios {
  with_model("machine Arm \{\n  state a while t < 2s\n}", () => {
    stderr = "ontime: model:2:17: 't' isn't declared (a state is written Machine.state)\n"
    expect run_command("model") == CommandResult { exit_code: 2, stderr }
    expect run_command("x")
      == CommandResult { exit_code: 2, stderr: "ontime: x: no such file or folder\n" }
    expect run_command("model --budget -1").stderr.contains("--budget")
    expect run_command("model --budget -1").exit_code == 2
    expect run_command("--help").stdout.contains("usage")
  })
}

// Replaces one byte of a valid model, or cuts the model off there.
test "a damaged model is refused or checked, without a panic" (position: u16, new_byte: u8?) {
  var bytes = copy gate.bytes
  index = Int(position) % bytes.size
  if new_byte is some(byte) { bytes[index] = byte } else { bytes.truncate(index) }
  text = bytes.utf8_lossy()
  damaged = parser.parse(text) catch mistake {
    expect mistake.offset <= text.size
    return
  }

  soundness = checker.check_soundness(damaged, 1000)
  _ = report.soundness_text(damaged, soundness)
  for limit in damaged.limits {
    verdict = checker.check_limit(damaged, limit.rule, soundness, 1000)
    _ = report.verdict_text(damaged, limit.name, verdict)
  }
}
