// The models and command lines that the command refuses.
import server/scenarios { CommandResult, run_command }
import ./checker
import ./main { gate, robot, run_on, with_model }
import ./parser
import ./report

with scenarios

test "a limit after a comment isn't lost in a file whose lines end in CR" {
  text = "machine M \{ state a }\r# This is broken.\rlimit l: never M.a\r"
  stderr = "ontime: model:1:40: a comment has to end in LF or CR LF, and not in this line break\n"
  expect run_on(text) == CommandResult { exit_code: 2, stderr }
}

test "a model that receives a signal that nothing sends is refused" {
  text = """
    signal attached
    machine Arm \{
      clock t
      state attaching while t <= 8s
      state holding
      state retracting
      attaching -> holding when t >= 3s
      holding -> retracting
    }
    machine Vacuum \{
      state off
      state on
      off -> on receive attached
    }
    limit no_pull_under_vacuum: never Arm.retracting and Vacuum.on
    """
  stderr = "ontime: model:13:21: no edge sends 'attached'. Is a 'send' missing?\n"
  expect run_on(text) == CommandResult { exit_code: 2, stderr }
}

test "the example robot is refused without its 'send attached'" {
  stderr = "ontime: model:18:30: no edge sends 'attached'. Is a 'send' missing?\n"
  text = robot.utf8_lossy().replace(" send attached", "")
  expect run_on(text) == CommandResult { exit_code: 2, stderr }
}

test "a trigger that nothing sends is refused, though its limit isn't chosen" {
  text = """
    signal go
    machine M \{ state a state b }
    limit chosen: never M.b
    limit other: after go expect M.b within 1s
    """
  stderr = "ontime: model:4:20: no edge sends 'go'. Is a 'send' missing?\n"
  expect run_on(text, "--limit chosen") == CommandResult { exit_code: 2, stderr }
}

test "a bad model or command line exits with 2" {
  with_model("machine Arm \{\n  state a while t < 2s\n}", () => {
    stderr = "ontime: model:2:17: 't' isn't declared (a state is written Machine.state)\n"
    expect run_command("model") == CommandResult { exit_code: 2, stderr }
    expect run_command("x")
      == CommandResult { exit_code: 2, stderr: "ontime: x: no such file or folder\n" }
    expect run_command("model --budget -1").stderr.contains("--budget")
    expect run_command("model --budget -1").exit_code == 2
    expect run_command("--help").stdout.contains("usage")
  })
}

// Replaces one byte of a valid model, or cuts the model off there.
test "a damaged model is refused or checked, without a panic" (position: u16, new_byte: u8?) {
  var bytes = copy gate.bytes
  index = Int(position) % bytes.size
  if new_byte is some(byte) { bytes[index] = byte } else { bytes.truncate(index) }
  text = bytes.utf8_lossy()
  damaged = parser.parse(text) catch mistake {
    expect mistake.offset <= text.size
    return
  }

  soundness = checker.check_soundness(damaged, 1000)
  _ = report.soundness_text(damaged, soundness)
  for limit in damaged.limits {
    verdict = checker.check_limit(damaged, limit.rule, soundness, 1000)
    _ = report.verdict_text(damaged, limit.name, verdict)
  }
}

test "of two signals that nothing sends, the one that's waited for first is reported" {
  text = """
    signal attached, flow_ends
    limit stops: after flow_ends expect Vacuum.off within 2s
    limit stays_off: never Vacuum.on
    machine Vacuum \{
      state off
      state on
      off -> on receive attached
      on -> off receive flow_ends
    }
    """
  stderr = "ontime: model:2:20: no edge sends 'flow_ends'. Is a 'send' missing?\n"
  expect run_on(text, "--limit stays_off") == CommandResult { exit_code: 2, stderr }
}
