# ontime

`ontime` checks the timing of a milking robot's controllers, or of any other state machines with
clocks. You describe the machines in a text file, called a *model*, and state *limits*, such as how
soon the vacuum must stop after the milk flow ends. The command either proves each limit for all
possible delays, or prints a *trace* of the steps and exact delays that break it. It can cover every
delay because it explores *zones*, which are whole ranges of clock values.

The checker's own code has a proof that no run breaks a limit that it calls proved, and it replays
each trace before printing it. Other parts are only tested, such as reading a model and finding where
time stops. [The last section](#whats-proved-and-what-isnt) has the whole list.

## An example

This model is in examples/vacuum.ontime. When the flow ends, the vacuum controller filters the signal
for 1s to 1.2s, and then takes less than 900ms to vent.

```
signal flow_ends
const filter = 1.2s

machine Meter {
  clock t
  state flowing                      # A machine starts in its first state.
  state dry
  flowing -> dry when t > 3min send flow_ends
}

machine Vacuum {
  clock t
  state on
  state filtering while t <= filter  # It has to leave before this turns false.
  state venting while t < 900ms
  state off
  on -> filtering receive flow_ends reset t
  filtering -> venting when t >= 1s reset t
  venting -> off
}

limit not_early: never Meter.flowing and Vacuum.off
limit stops: after flow_ends expect Vacuum.off within 2s
```

Build the command from the top of this repository, which takes a few minutes with its proofs and
tests, and then check the model:

```sh
stet release -o out/ontime
out/ontime examples/vacuum.ontime
```

It prints this, and exits with 1:

```
the model is sound
proved: not_early
BROKEN: stops
  delay      time      step
  +180.001s  180.001s  Meter: flowing -> dry, sends flow_ends (line 8)
                         Vacuum: on -> filtering, receives flow_ends (line 17)
  +1.102s    181.103s  Vacuum: filtering -> venting (line 18)
  +0.899s    182.002s  (time passes)
  There has been no response for 2.001s, but one was due within 2s.
  States: Meter.dry, Vacuum.venting
  Clocks: Meter.t = 182.002s, Vacuum.t = 0.899s
```

The model itself has no fault, and no run breaks its first limit. The second is broken, because
filtering and venting can take more than 2s between them. Each row of the trace gives a delay, the
time since the start, and the step that's taken then.

## Options and exit codes

| Option | Meaning |
|-|-|
| `--limit NAME` | Only this limit is checked. The option can be repeated. |
| `--budget N` | Each check may keep this many zones and moves. See [The budget](#the-budget). |
| `--worst` | Each deadline is measured too. See [The worst response time](#the-worst-response-time). |

| Exit code | Meaning |
|-|-|
| 0 | The model is sound, and every limit that was checked is proved, and no worst time is undecided. |
| 1 | A limit is broken, or the model has a fault. A trace is printed. |
| 2 | The model or the command line was refused or couldn't be read, or the output couldn't be written. |
| 3 | Nothing was found broken, but the budget ran out, so something is undecided. |

## Writing a model

There's a larger model, of a whole stall, in examples/robot.ontime.

- **Times** are in `us`, `ms`, `s`, `min` or `h`, in whole microseconds up to 1000h. Clocks start at
  zero, run together, and take every real value, including those between two microseconds.
- **An edge** takes no time, and may have `when CONDITION`, `send` or `receive SIGNAL`, `reset t, u`
  and `set cups = cups + 1`. `when` only permits an edge. It takes a `while` to force one.
- **A signal** goes at once to every other machine that has an edge ready for it, and is lost to
  the rest. A sender never waits. A model is refused if an edge receives a signal, or any limit has
  it as its trigger, and no edge sends it. A `send` that's written but never reached isn't caught.
- **A variable** is a whole number that all machines share, declared as `var cups: 0..4 = 0`.
- **A condition** joins these with `not`, `and`, `or` and parentheses: a state (`Arm.parked`), a
  clock and a time (`t < 2s`, or `Arm.t < 2s` from outside the machine), or two sums (`cups + 1 > 3`).
  The comparisons are `<`, `<=`, `==`, `!=`, `>=` and `>`.
- **A limit** is `never CONDITION`, or the *deadline* `after TRIGGER expect RESPONSE within TIME`.
  `within` allows a response at exactly that time, and `before`, in its place, doesn't. A trigger or a
  response is a signal, or a condition with no clocks. For any other rule, write a machine that
  listens to signals and has a bad state, and say that it's `never` there.

## Faults in a model

The model itself is checked first, and is called *sound* if no run of it has any of these four faults.
A fault would hide runs, so no limit is proved until the model is sound.

- **A variable leaves its range,** because a `set` gives it a value that's too high or too low.
- **A machine arrives late,** in a state whose `while` is already false.
- **Time stops,** because a machine has to leave a state and can't, or can only go in circles.
- **A timeout is missing.** A `while` runs out, and no machine whose `while` runs out then has an edge
  of its own to take.

Only the first fault that's found is printed, with its trace. The first two kinds, the *faulty steps*,
are looked for first, then stopped time, and then a missing timeout.

A timeout matters because a `while` can force another machine to hurry. A Plc that waits
`while t <= 2s` for a reply, with no other way out, would hide every run in which the reply takes
longer. An edge of its own is one with no `receive`, whose `when` is true as the `while` runs out, or
just before that for `<`. `t < 2s` runs out before `t <= 2s`. The rule has a limit: an edge that's
ready, but doesn't free its machine, hides the mistake.

## The budget

The budget is how many zones and moves each check may keep, 2,000,000 by default. It isn't a
limit on memory or time. Using it all can take a few gigabytes, and about ten with 30 clocks. The
work grows steeply with the clocks that run independently: five free-running two-state machines take
seconds, and six take minutes at least. A 20ms scan beside a pulsator and a one-minute timer takes a
few seconds for each check, and a table of 24 guarded edges that's read on each scan about one.
Four stalls like examples/robot.ontime in one file are undecided on the default budget.

## Repeated steps

In every trace, a step that's taken three or more times in a row, each time after the same delay, is
folded into one row. It has that delay, the time of the last repeat, and the count:

```
  delay   time    step
  +0.02s  24s     Plc: run -> run (line 4), 1200 times
  +0.01s  24.01s  (time passes)
```

Steps are the same if the same machines take the same edges, receivers included. The receivers' rows
are printed once, under the sender's. A change of delay ends a fold, so that every delay can still be
read from the table. A cycle of several steps isn't folded. So two scans with different periods make a
trace long again: with a 20ms and a 50ms scan added, examples/robot.ontime prints over 13,000 lines.

## The worst response time

`--worst` adds a line under each deadline's verdict, with the longest that any run waits for the
response. The limit's own time doesn't cap it. For examples/vacuum.ontime, `stops` becomes:

```
BROKEN: stops
  worst: just under 2.1s, 0.1s too long
  delay      time      step
  +180.001s  180.001s  Meter: flowing -> dry, sends flow_ends (line 8)
                         Vacuum: on -> filtering, receives flow_ends (line 17)
  +1.2s      181.201s  Vacuum: filtering -> venting (line 18)
  +0.899s    182.1s    (time passes)
  There has been no response for 2.099s, but one was due within 2s.
  States: Meter.dry, Vacuum.venting
  Clocks: Meter.t = 182.1s, Vacuum.t = 0.899s
```

| Line | Meaning |
|-|-|
| `worst: 2s, 0.5s to spare` | Some run waits exactly 2s, and none longer. `within 2s` is the tightest limit that holds. |
| `worst: just under 2.1s, 0.1s too long` | Runs come as near as you like, but none reaches it. `before 2.1s` is the tightest. |
| `worst: over 1000h` | No limit would hold, as when the response may never come. |
| `worst: no wait` | The deadline never starts to run. |
| `worst: undecided` | The model isn't known to be sound, the limit is undecided, or the budget ran out while measuring. |

The first two come with the trace of a worst run, under a proved limit too. For `just under`, it ends
at most 1ms short. With the other three, a broken limit keeps its usual trace.

Each deadline is measured on a budget of its own, of the size that `--budget` gives. A proved deadline
takes as much to measure as it did to prove, and a broken one takes what proving its worst time would.
So a wait that does end can be undecided though its limit is soon broken, as with two stages of up to
a minute each beside a 20ms scan. Under a broken limit, a search for a wait that never ends comes
first. It has another such budget, so a tight limit gets any worst time that a loose one does.

## What's proved, and what isn't

src/meaning.stet and src/runs.stet say what a step and a run of a model are, with no zones, and with
delays that may be any fractions. The proofs are only as right as those two files. They cover the
answers that the checker works out from a model. Reading the model and printing the answers are only
tested, apart from when the words "proved" and "the model is sound" are used.

**These rules are proved:**

- If a limit is called proved, no run of the model breaks it. That covers `and`, `or` and `not`,
  strict and inclusive bounds, signals, resets, variables, and when a deadline starts and ends.
  The same goes for a limit that's undecided only because the model isn't known to be sound.
- If the model is called sound, no run takes a variable out of its range, enters a state whose
  `while` is false, or lacks a timeout by the rule above. No run stops time either, but that part is
  only tested (see below).
- A limit is called proved only if the model was called sound. Neither is said if the budget ran out
  during that check.
- No run waits longer than a measured worst time, or reaches one that's `just under`. With `no wait`,
  no trigger is ever left unanswered. These answers are given only if the model was called sound, and
  the search that gave them didn't run out of its budget.
- A check exits with 0 only if the model was called sound, no run breaks any chosen limit, and no
  worst time is undecided. If all the verdicts are printed, it exits with 1 just when it found a
  broken limit or a fault.
- Folding loses no step, adds none, and keeps their order and delays. Three or more repeats in a row
  with the same delay become one fold, and two don't.

**These rules are checked on every call,** by replaying a run on exact numbers. The command panics if
a check fails.

- A counterexample can really happen, with every `when` and `while` met along the way. It ends by
  breaking the limit, or in a faulty step.
- A trace to where time stops can really happen, and the machines can't wait another microsecond at
  its end. That no step would free them is only tested.
- A trace to a missing timeout can really happen. A `while` runs out within a microsecond of its end,
  and no machine whose `while` runs out then has an edge of its own to take.
- The trace of a worst run can really happen. It ends in a wait of the worst time, or at most 1ms
  less for `just under`, and it breaks the limit if any run does.
- A measured worst time isn't overstated: some run breaks every tighter limit.

The replay is proved to confirm just these things, and never to refuse a run that breaks a limit or
ends in a faulty step. Each call also checks that the model has the form that the proofs rely on, such
as only upper bounds in a `while`.

**The rest is only tested:**

- Finding where time stops is only tested. It's proved that this search is given all that the model
  can reach, and that a model is called sound only if it finds nothing. If it missed a stop, a
  deadline could be called proved just because time never gets that far.
- Reading a model is tested on random models, which are written out as text, and have to read back
  unchanged. With some `send`s left out, they have to be refused just when a signal that's waited for
  has none.
- The printed text is only tested. That includes a trace's rows, times and counts, the figure and the
  `just under` of a worst time, the time to spare, and the reason that's given for `UNDECIDED`.
- Only tests show that a check comes to a verdict, and doesn't panic or use up its budget for no
  reason. That includes finding delays for every counterexample, and measuring a worst time.
- Only tests show that `over 1000h` isn't said unless some run waits that long.
- The remark that a deadline never starts to run is only tested, and so is which machine or variable
  a fault is blamed on.

Verdicts, missing timeouts and worst times on random models are compared with those of a separate,
plain checker that uses no zones. Those models have up to three clocks, and up to three machines
besides one that can free the others. Their times are up to three units, and the units go
from a microsecond to 333h, but no model mixes very short and very long times. Only a few models
that were written by hand do that.
