// How the command folds a trace's repeated steps.
import server/scenarios { CommandResult }
import ./main { run_on }

with scenarios

test "a long scan is folded into one row" {
  text = """
    machine Plc \{
      clock t
      state run while t <= 20ms
      run -> run when t == 20ms reset t
    }
    machine Valve \{
      clock t
      state shut
    }
    limit opens: never Valve.shut and Valve.t >= 24.01s
    """
  stdout = """
    the model is sound
    BROKEN: opens
      delay   time    step
      +0.02s  24s     Plc: run -> run (line 4), 1200 times
      +0.01s  24.01s  (time passes)
      The forbidden condition now holds.
      States: Plc.run, Valve.shut
      Clocks: Plc.t = 0.01s, Valve.t = 24.01s


    """
  expect run_on(text) == CommandResult { exit_code: 1, stdout }
}

test "a step is folded from its third repeat on, and the columns fit what's printed" {
  text = """
    var cups: 0..4 = 0
    machine Arm \{
      clock t
      state attaching
      attaching -> attaching when t >= 2.125s and cups < 4 set cups = cups + 1 reset t
    }
    limit two: never cups == 2
    limit three: never cups == 3
    limit four: never cups == 4
    """
  stdout = """
    the model is sound
    BROKEN: two
      delay    time    step
      +2.125s  2.125s  Arm: attaching -> attaching (line 5)
      +2.125s  4.25s   Arm: attaching -> attaching (line 5)
      The forbidden condition now holds.
      States: Arm.attaching
      Variables: cups = 2
      Clocks: Arm.t = 0s

    BROKEN: three
      delay    time    step
      +2.125s  6.375s  Arm: attaching -> attaching (line 5), 3 times
      The forbidden condition now holds.
      States: Arm.attaching
      Variables: cups = 3
      Clocks: Arm.t = 0s

    BROKEN: four
      delay    time  step
      +2.125s  8.5s  Arm: attaching -> attaching (line 5), 4 times
      The forbidden condition now holds.
      States: Arm.attaching
      Variables: cups = 4
      Clocks: Arm.t = 0s


    """
  expect run_on(text) == CommandResult { exit_code: 1, stdout }
}

test "a scan that's heard is folded apart from one that isn't, and its receiver is printed once" {
  text = """
    signal scan
    var scans: 0..7 = 0
    var heard: 0..4 = 0
    machine Plc \{
      clock t
      state run
      run -> run when t >= 20ms and scans < 7 send scan set scans = scans + 1 reset t
    }
    machine Filter \{
      state counting
      counting -> counting receive scan when heard < 4 set heard = heard + 1
    }
    limit few_scans: never scans == 7
    """
  stdout = """
    the model is sound
    BROKEN: few_scans
      delay   time   step
      +0.02s  0.08s  Plc: run -> run, sends scan (line 7), 4 times
                       Filter: counting -> counting, receives scan (line 11)
      +0.02s  0.14s  Plc: run -> run, sends scan (line 7), 3 times
      The forbidden condition now holds.
      States: Plc.run, Filter.counting
      Variables: scans = 7, heard = 4
      Clocks: Plc.t = 0s


    """
  expect run_on(text) == CommandResult { exit_code: 1, stdout }
}

test "a faulty step is folded like any other" {
  text = """
    var cups: 0..4 = 0
    machine Arm \{
      clock t
      state attaching while t <= 8s
      attaching -> attaching when t >= 3s set cups = cups + 1 reset t
    }
    """
  stdout = """
    FAULT in the model
      delay  time  step
      +3s    15s   Arm: attaching -> attaching (line 5), 5 times
      This would set cups to 5, outside 0..4.
      States: Arm.attaching
      Variables: cups = 4
      Clocks: Arm.t = 0s


    """
  expect run_on(text) == CommandResult { exit_code: 1, stdout }
}

test "the trace of a worst run is folded too" {
  text = """
    signal start, found
    var tries: 0..5 = 0
    machine Arm \{
      clock t
      state parked
      state seeking while t <= 8s
      state holding
      parked -> seeking send start reset t
      seeking -> seeking when t == 8s and tries < 5 set tries = tries + 1 reset t
      seeking -> holding send found
    }
    limit attaches: after start expect found within 1min
    """
  stdout = """
    the model is sound
    proved: attaches
      worst: 48s, 12s to spare
      delay  time  step
      +0s    0s    Arm: parked -> seeking, sends start (line 8)
      +8s    40s   Arm: seeking -> seeking (line 9), 5 times
      +8s    48s   (time passes)
      There has been no response for 48s.
      States: Arm.seeking
      Variables: tries = 5
      Clocks: Arm.t = 8s


    """
  expect run_on(text, "--worst") == CommandResult { stdout }
}

test "a cycle of several steps isn't folded" {
  text = """
    var pulses: 0..3 = 0
    machine Pulsator \{
      clock t
      state suck
      state rest
      suck -> rest when t >= 600ms reset t
      rest -> suck when t >= 400ms and pulses < 3 set pulses = pulses + 1 reset t
    }
    limit few_pulses: never pulses == 3
    """
  stdout = """
    the model is sound
    BROKEN: few_pulses
      delay  time  step
      +0.6s  0.6s  Pulsator: suck -> rest (line 6)
      +0.4s  1s    Pulsator: rest -> suck (line 7)
      +0.6s  1.6s  Pulsator: suck -> rest (line 6)
      +0.4s  2s    Pulsator: rest -> suck (line 7)
      +0.6s  2.6s  Pulsator: suck -> rest (line 6)
      +0.4s  3s    Pulsator: rest -> suck (line 7)
      The forbidden condition now holds.
      States: Pulsator.suck
      Variables: pulses = 3
      Clocks: Pulsator.t = 0s


    """
  expect run_on(text) == CommandResult { exit_code: 1, stdout }
}

test "two edges between the same states are folded apart" {
  text = """
    var n: 0..8 = 0
    machine Wash \{
      state dosing
      dosing -> dosing when n < 3 set n = n + 1
      dosing -> dosing when n >= 3 and n < 8 set n = n + 1
    }
    limit small_dose: never n == 8
    """
  stdout = """
    the model is sound
    BROKEN: small_dose
      delay  time  step
      +0s    0s    Wash: dosing -> dosing (line 4), 3 times
      +0s    0s    Wash: dosing -> dosing (line 5), 5 times
      The forbidden condition now holds.
      States: Wash.dosing
      Variables: n = 8


    """
  expect run_on(text) == CommandResult { exit_code: 1, stdout }
}

test "a fold ends where the delay changes, so that every delay is still exact" {
  text = """
    var n: 0..9 = 0
    machine M \{
      clock t
      state a
      a -> a when (n != 3 and n != 4 and t >= 1s or t >= 2s) and n < 9 set n = n + 1 reset t
    }
    limit l: never n == 9
    """
  stdout = """
    the model is sound
    BROKEN: l
      delay  time  step
      +1s    3s    M: a -> a (line 5), 3 times
      +2s    5s    M: a -> a (line 5)
      +2s    7s    M: a -> a (line 5)
      +1s    11s   M: a -> a (line 5), 4 times
      The forbidden condition now holds.
      States: M.a
      Variables: n = 9
      Clocks: M.t = 0s


    """
  expect run_on(text) == CommandResult { exit_code: 1, stdout }
}

test "a first step with a longer delay is left out of the fold that follows" {
  text = """
    var n: 0..4 = 0
    machine Doser \{
      clock t, u
      state dosing
      dosing -> dosing when t >= 20ms and u >= 50ms and n < 4 set n = n + 1 reset t
    }
    limit small_dose: never n == 4
    """
  stdout = """
    the model is sound
    BROKEN: small_dose
      delay   time   step
      +0.05s  0.05s  Doser: dosing -> dosing (line 5)
      +0.02s  0.11s  Doser: dosing -> dosing (line 5), 3 times
      The forbidden condition now holds.
      States: Doser.dosing
      Variables: n = 4
      Clocks: Doser.t = 0s, Doser.u = 0.11s


    """
  expect run_on(text) == CommandResult { exit_code: 1, stdout }
}

test "steps that print alike are folded apart if a receiver takes another edge" {
  text = """
    signal go
    var n: 0..6 = 0
    machine M \{ state a a -> a when n < 6 send go set n = n + 1 }
    machine Ear \{ state a a -> a receive go when n < 3 a -> a receive go when n >= 3 }
    limit l: never n == 6
    """
  stdout = """
    the model is sound
    BROKEN: l
      delay  time  step
      +0s    0s    M: a -> a, sends go (line 3), 3 times
                     Ear: a -> a, receives go (line 4)
      +0s    0s    M: a -> a, sends go (line 3), 3 times
                     Ear: a -> a, receives go (line 4)
      The forbidden condition now holds.
      States: M.a, Ear.a
      Variables: n = 6


    """
  expect run_on(text) == CommandResult { exit_code: 1, stdout }
}

test "a trace to stopped time is folded, but not with the wait at its end" {
  text = """
    machine Poll \{ clock t state on while t <= 10ms on -> on when t == 10ms reset t }
    machine Valve \{ clock t state closing while t < 50ms }
    """
  stdout = """
    FAULT in the model
      delay       time       step
      +0.01s      0.04s      Poll: on -> on (line 1), 4 times
      +0.009999s  0.049999s  (time passes)
      Time stops here: the 'while' of Valve.closing is running out, and no steps let time go on.
      States: Poll.on, Valve.closing
      Clocks: Poll.t = 0.009999s, Valve.t = 0.049999s


    """
  expect run_on(text) == CommandResult { exit_code: 1, stdout }
}

test "the scans of a table are folded until one of its rows is taken" {
  text = """
    signal flow, scan
    machine Meter \{
      clock t
      state flowing while t <= 25.5s
      state dry
      flowing -> dry when t == 25.5s send flow
    }
    machine Plc \{
      clock t
      state run while t <= 1s
      run -> run when t == 1s send scan reset t
    }
    machine Vacuum \{
      clock total, quiet
      state on
      state off
      on -> on receive flow reset quiet
      on -> off receive scan when total >= 0s and total < 10s and quiet >= 40s
      on -> off receive scan when total >= 10s and total < 20s and quiet >= 36s
      on -> off receive scan when total >= 20s and total < 30s and quiet >= 32s
      on -> off receive scan when total >= 30s and total < 40s and quiet >= 28s
      on -> off receive scan when total >= 40s and total < 50s and quiet >= 24s
      on -> off receive scan when total >= 50s and total < 60s and quiet >= 20s
      on -> off receive scan when total >= 60s and total < 70s and quiet >= 16s
      on -> off receive scan when total >= 70s and total < 80s and quiet >= 12s
    }
    limit not_early: never Vacuum.off and Vacuum.total < 50s
    limit stays_on: never Vacuum.off
    """
  stdout = """
    the model is sound
    proved: not_early
    BROKEN: stays_on
      delay  time   step
      +1s    25s    Plc: run -> run, sends scan (line 11), 25 times
      +0.5s  25.5s  Meter: flowing -> dry, sends flow (line 6)
                      Vacuum: on -> on, receives flow (line 17)
      +0.5s  26s    Plc: run -> run, sends scan (line 11)
      +1s    49s    Plc: run -> run, sends scan (line 11), 23 times
      +1s    50s    Plc: run -> run, sends scan (line 11)
                      Vacuum: on -> off, receives scan (line 23)
      The forbidden condition now holds.
      States: Meter.dry, Plc.run, Vacuum.off
      Clocks: Meter.t = 50s, Plc.t = 0s, Vacuum.total = 50s, Vacuum.quiet = 24.5s


    """
  expect run_on(text) == CommandResult { exit_code: 1, stdout }
}
