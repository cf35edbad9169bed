// When the command says that a timeout is missing, and the trace that it prints.
import server/scenarios { CommandResult }
import ./main { run_on }

with scenarios

// The Plc waits for the valve's reply, and has no other way out.
fn request(plc_stay: Str, valve_stay: Str, due: Str) -> Text {
  """
    signal request, reply
    machine Plc \{
      clock t
      state idle
      state waiting while t {plc_stay}
      idle -> waiting send request reset t
      waiting -> idle receive reply
    }
    machine Valve \{
      clock t
      state idle
      state busy while t {valve_stay}
      idle -> busy receive request reset t
      busy -> idle when t >= 1s send reply
    }
    limit answers: after request expect reply {due}
    """
}

const timeout_hint =
  "is running out, and only another machine can let time go on. Is a timeout missing?"

// Boss may free the others at any time, but never has to.
fn bossed(bodies: [Str]) -> Text {
  var text = "signal go machine Boss \{ state a a -> a send go }"
  for at, body in bodies {
    text += " machine M{at} \{ clock t {body} state b a -> b receive go }"
  }

  text
}

test "a forgotten timeout is a fault, and earns no proof" {
  stdout = """
    FAULT in the model
      delay  time  step
      +0s    0s    Plc: idle -> waiting, sends request (line 6)
                     Valve: idle -> busy, receives request (line 13)
      +2s    2s    (time passes)
      The 'while' of Plc.waiting {timeout_hint}
      States: Plc.waiting, Valve.busy
      Clocks: Plc.t = 2s, Valve.t = 2s

    UNDECIDED: answers (no run breaks it, but the model isn't known to be sound)

    """
  expect run_on(request("<= 2s", "<= 10s", "within 2s")) == CommandResult { exit_code: 1, stdout }
}

test "no timeout is needed if the machine that answers runs out at the same moment" {
  expect run_on(request("<= 2s", "<= 2s", "within 2s"))
    == CommandResult { stdout: "the model is sound\nproved: answers\n" }
}

test "a strict 'while' runs out before an inclusive one, and so needs a timeout" {
  stdout = """
    FAULT in the model
      delay       time       step
      +0s         0s         Plc: idle -> waiting, sends request (line 6)
                               Valve: idle -> busy, receives request (line 13)
      +1.999999s  1.999999s  (time passes)
      The 'while' of Plc.waiting {timeout_hint}
      States: Plc.waiting, Valve.busy
      Clocks: Plc.t = 1.999999s, Valve.t = 1.999999s

    UNDECIDED: answers (no run breaks it, but the model isn't known to be sound)
      worst: undecided

    """
  expect run_on(request("< 2s", "<= 2s", "before 2s"), "--worst")
    == CommandResult { exit_code: 1, stdout }
}

test "an edge that waits for another machine's state is no timeout" {
  text = """
    machine Cow \{
      clock t
      state flowing while t <= 12min
      state dry
      flowing -> dry when t >= 3min
    }
    machine Vacuum \{
      clock t
      state on while t <= 5min
      state off
      on -> off when Cow.dry
    }
    limit short_milking: never Vacuum.on and Vacuum.t > 6min
    """
  stdout = """
    FAULT in the model
      delay  time  step
      +300s  300s  (time passes)
      The 'while' of Vacuum.on {timeout_hint}
      States: Cow.flowing, Vacuum.on
      Clocks: Cow.t = 300s, Vacuum.t = 300s

    UNDECIDED: short_milking (no run breaks it, but the model isn't known to be sound)

    """
  expect run_on(text) == CommandResult { exit_code: 1, stdout }
}

test "machines that run out together with no timeout are all named" {
  text = bossed(["state a while t < 2s", "state a while t <= 2s a -> b", "state a while t < 2s"])
  expect run_on(text).stdout.contains("The 'while' of M0.a and of M2.a {timeout_hint}")
}

test "a timeout has to be ready at the last moment, and the trace ends where it isn't" {
  (stay, guard, end) = each(
    ("<= 2s", "t < 2s", "2s"),
    ("<= 2s", "t > 2s", "2s"),
    ("< 2s", "t >= 2s", "1.999999s"),
    ("< 2s", "t == 2s", "1.999999s"),
    ("< 2s", "t < 1999999us", "1.999999s"),
    ("< 2s", "t <= 1999999us", "1.9999991s"),
  )
  text = bossed(["state a while t {stay} a -> b when {guard}"])
  stdout = run_on(text).stdout
  expect stdout.contains(timeout_hint) and stdout.contains("Clocks: M0.t = {end}\n")
}

test "an edge that's ready counts as a timeout, even if it doesn't free its machine" {
  body = each(
    "state a while t <= 2s a -> b when t == 2s",
    "state a while t < 2s a -> b when t < 2s",
    "state a while t < 2s a -> b when t > 1999999us",
    "state a while t <= 2s a -> a",
  )
  expect run_on(bossed([body])) == CommandResult { stdout: "the model is sound\n" }
}

test "any other fault is reported before a missing timeout, even if it comes later" {
  (other, finding) = each(
    ("state a while t <= 1h", "Time stops here: the 'while' of Late.a"),
    ("state a state b while t <= 1h a -> b", "The 'while' of Late.b is already false."),
  )
  text = "{bossed(["state a while t <= 2s"])} machine Late \{ clock t {other} }"
  expect run_on(text).stdout.contains(finding)
}

test "a machine with no timeout is named with one whose timeout comes too late" {
  text = """
    signal reply
    machine Gate \{
      clock t
      state waiting while t < 2s
      state done
      waiting -> done receive reply
    }
    machine Valve \{
      clock t
      state busy while t <= 2s
      state idle
      busy -> idle when t >= 1s send reply
    }
    machine Arm \{
      clock t
      state waiting while t < 2s
      state done
      waiting -> done receive reply
      waiting -> done when t >= 2s
    }
    """
  stdout = """
    FAULT in the model
      delay       time       step
      +1.999999s  1.999999s  (time passes)
      The 'while' of Gate.waiting and of Arm.waiting is running out, and only another machine can let time go on. Is a timeout missing?
      States: Gate.waiting, Valve.busy, Arm.waiting
      Clocks: Gate.t = 1.999999s, Valve.t = 1.999999s, Arm.t = 1.999999s


    """
  expect run_on(text) == CommandResult { exit_code: 1, stdout }
}
