// What the command prints with --worst.
import server/scenarios { CommandResult }
import ./main { gate, run_on }

with scenarios

// The vacuum takes up to 1.2s to filter, and then vents for as long as `venting` lets it.
fn stall(venting: Str, limits: [Str]) -> Text {
  """
    signal flow_ends
    machine Meter \{
      clock t
      state flowing
      state dry
      flowing -> dry when t >= 3min send flow_ends
    }
    machine Vacuum \{
      clock t
      state on
      state filtering while t <= 1.2s
      state venting while t {venting}
      state off
      on -> filtering receive flow_ends reset t
      filtering -> venting when t >= 1s reset t
      venting -> off
    }
    {limits.map(limit => "limit {limit}\n").join("")}
    """
}

test "a worst time that's reached comes with its run, under a proved limit too" {
  text = stall("<= 800ms", [
    "not_early: never Meter.flowing and Vacuum.off",
    "stops: after flow_ends expect Vacuum.off within 2.5s",
    "stops_sooner: after flow_ends expect Vacuum.off before 2s",
  ])
  stdout = """
    the model is sound
    proved: not_early
    proved: stops
      worst: 2s, 0.5s to spare
      delay  time    step
      +180s  180s    Meter: flowing -> dry, sends flow_ends (line 6)
                       Vacuum: on -> filtering, receives flow_ends (line 14)
      +1.2s  181.2s  Vacuum: filtering -> venting (line 15)
      +0.8s  182s    (time passes)
      There has been no response for 2s.
      States: Meter.dry, Vacuum.venting
      Clocks: Meter.t = 182s, Vacuum.t = 0.8s

    BROKEN: stops_sooner
      worst: 2s, 0s too long
      delay  time    step
      +180s  180s    Meter: flowing -> dry, sends flow_ends (line 6)
                       Vacuum: on -> filtering, receives flow_ends (line 14)
      +1.2s  181.2s  Vacuum: filtering -> venting (line 15)
      +0.8s  182s    (time passes)
      There has been no response for 2s, but one was due before 2s.
      States: Meter.dry, Vacuum.venting
      Clocks: Meter.t = 182s, Vacuum.t = 0.8s


    """
  expect run_on(text, "--worst") == CommandResult { exit_code: 1, stdout }
}

test "a worst time that's never reached is 'just under', and its run ends 1ms short" {
  text = stall("< 900ms", [
    "stops: after flow_ends expect Vacuum.off within 2s",
    "stops_later: after flow_ends expect Vacuum.off before 2.1s",
  ])
  stdout = """
    the model is sound
    BROKEN: stops
      worst: just under 2.1s, 0.1s too long
      delay    time      step
      +180s    180s      Meter: flowing -> dry, sends flow_ends (line 6)
                           Vacuum: on -> filtering, receives flow_ends (line 14)
      +1.2s    181.2s    Vacuum: filtering -> venting (line 15)
      +0.899s  182.099s  (time passes)
      There has been no response for 2.099s, but one was due within 2s.
      States: Meter.dry, Vacuum.venting
      Clocks: Meter.t = 182.099s, Vacuum.t = 0.899s

    proved: stops_later
      worst: just under 2.1s, 0s to spare
      delay    time      step
      +180s    180s      Meter: flowing -> dry, sends flow_ends (line 6)
                           Vacuum: on -> filtering, receives flow_ends (line 14)
      +1.2s    181.2s    Vacuum: filtering -> venting (line 15)
      +0.899s  182.099s  (time passes)
      There has been no response for 2.099s.
      States: Meter.dry, Vacuum.venting
      Clocks: Meter.t = 182.099s, Vacuum.t = 0.899s


    """
  expect run_on(text, "--worst") == CommandResult { exit_code: 1, stdout }
}

test "a run that ends short of the worst time still breaks a broken limit" {
  text = stall("< 900ms", ["stops: after flow_ends expect Vacuum.off within 2.099s"])
  stdout = """
    the model is sound
    BROKEN: stops
      worst: just under 2.1s, 0.001s too long
      delay     time       step
      +180s     180s       Meter: flowing -> dry, sends flow_ends (line 6)
                             Vacuum: on -> filtering, receives flow_ends (line 14)
      +1.1992s  181.1992s  Vacuum: filtering -> venting (line 15)
      +0.8999s  182.0991s  (time passes)
      There has been no response for 2.0991s, but one was due within 2.099s.
      States: Meter.dry, Vacuum.venting
      Clocks: Meter.t = 182.0991s, Vacuum.t = 0.8999s


    """
  expect run_on(text, "--worst") == CommandResult { exit_code: 1, stdout }
}

test "a second trigger doesn't restart the wait that's measured" {
  text = """
    signal seek, attached
    var tries: 0..3 = 0
    machine Arm \{
      clock t
      state parked
      state seeking while t <= 8s
      state holding
      parked -> seeking send seek reset t set tries = 1
      seeking -> seeking when t >= 3s and tries < 3 send seek reset t set tries = tries + 1
      seeking -> holding when t >= 3s send attached
    }
    limit attaches: after seek expect attached within 10s
    """
  stdout = """
    the model is sound
    BROKEN: attaches
      worst: 24s, 14s too long
      delay  time  step
      +0s    0s    Arm: parked -> seeking, sends seek (line 8)
      +8s    8s    Arm: seeking -> seeking, sends seek (line 9)
      +8s    16s   Arm: seeking -> seeking, sends seek (line 9)
      +8s    24s   (time passes)
      There has been no response for 24s, but one was due within 10s.
      States: Arm.seeking
      Variables: tries = 3
      Clocks: Arm.t = 8s


    """
  expect run_on(text, "--worst") == CommandResult { exit_code: 1, stdout }
}

test "a response that may never come is over 1000h, though a scan goes on" {
  text = """
    signal flow_ends, scan
    machine Meter \{
      state flowing
      state dry
      flowing -> dry send flow_ends
    }
    machine Plc \{
      clock t
      state run while t <= 20ms
      run -> run when t >= 20ms send scan reset t
    }
    machine Vacuum \{
      state starting
      state on
      state seen
      state off
      starting -> on receive scan
      on -> seen receive flow_ends
      seen -> off receive scan
    }
    limit stops: after flow_ends expect Vacuum.off within 10ms
    """
  stdout = """
    the model is sound
    BROKEN: stops
      worst: over 1000h
      delay    time    step
      +0s      0s      Meter: flowing -> dry, sends flow_ends (line 5)
      +0.011s  0.011s  (time passes)
      There has been no response for 0.011s, but one was due within 0.01s.
      States: Meter.dry, Plc.run, Vacuum.starting
      Clocks: Plc.t = 0.011s


    """
  expect run_on(text, "--worst") == CommandResult { exit_code: 1, stdout }
}

test "only a chosen limit is measured, and an idle one has no wait" {
  text = stall("<= 800ms", [
    "stops: after flow_ends expect Vacuum.off within 1s",
    "is_dry: after flow_ends expect Meter.dry within 1s",
  ])
  stdout = """
    the model is sound
    proved: is_dry (but its trigger never comes, or is always answered already)
      worst: no wait

    """
  expect run_on(text, "--worst --limit is_dry") == CommandResult { stdout }
}

test "a faulty model has no worst times, and a broken limit keeps its trace" {
  text = """
    signal flow_ends
    machine Vacuum \{
      clock t
      state on
      state venting while t <= 800ms
      state off
      on -> venting send flow_ends reset t
      venting -> off when t >= 1s
    }
    limit stops: after flow_ends expect Vacuum.off within 2s
    limit stops_fast: after flow_ends expect Vacuum.off within 500ms
    """
  stdout = """
    FAULT in the model
      delay  time  step
      +0s    0s    Vacuum: on -> venting, sends flow_ends (line 7)
      +0.8s  0.8s  (time passes)
      Time stops here: the 'while' of Vacuum.venting is running out, and no steps let time go on.
      States: Vacuum.venting
      Clocks: Vacuum.t = 0.8s

    UNDECIDED: stops (no run breaks it, but the model isn't known to be sound)
      worst: undecided
    BROKEN: stops_fast
      worst: undecided
      delay    time    step
      +0s      0s      Vacuum: on -> venting, sends flow_ends (line 7)
      +0.501s  0.501s  (time passes)
      There has been no response for 0.501s, but one was due within 0.5s.
      States: Vacuum.venting
      Clocks: Vacuum.t = 0.501s


    """
  expect run_on(text, "--worst") == CommandResult { exit_code: 1, stdout }
}

test "an undecided limit has no worst time" {
  text = stall("<= 800ms", ["stops: after flow_ends expect Vacuum.off within 2s"])
  stdout = """
    UNDECIDED: whether the model is sound (the budget ran out, so try a larger --budget)
    UNDECIDED: stops (the budget ran out, so try a larger --budget)
      worst: undecided

    """
  expect run_on(text, "--worst --budget 0") == CommandResult { exit_code: 3, stdout }
}

test "a wait that's always answered at once has a worst time of 0s" {
  text = """
    machine M \{ clock t state a while t <= 0s state b a -> b }
    limit l: after M.a expect M.b within 1s
    """
  stdout = """
    the model is sound
    proved: l
      worst: 0s, 1s to spare
      delay  time  step
      +0s    0s    (the machines start)
      There has been no response for 0s.
      States: M.a
      Clocks: M.t = 0s


    """
  expect run_on(text, "--worst") == CommandResult { stdout }
}

test "--worst leaves 'never' limits alone" { expect run_on(gate, "--worst") == run_on(gate) }

test "a response that retries can put off for ever is over 1000h" {
  text = """
    signal seek, attached
    machine Arm \{
      clock t
      state parked
      state seeking while t <= 8s
      state holding
      parked -> seeking send seek reset t
      seeking -> seeking when t >= 3s reset t
      seeking -> holding send attached
    }
    limit attaches: after seek expect attached within 5s
    """
  stdout = """
    the model is sound
    BROKEN: attaches
      worst: over 1000h
      delay    time    step
      +0s      0s      Arm: parked -> seeking, sends seek (line 7)
      +5.001s  5.001s  (time passes)
      There has been no response for 5.001s, but one was due within 5s.
      States: Arm.seeking
      Clocks: Arm.t = 5.001s


    """
  expect run_on(text, "--worst") == CommandResult { exit_code: 1, stdout }
}
