# ontime

A model checker for the timing of a milking robot's controllers, or any other state machines with
real-valued clocks. It explores zones of clock values, and either proves each limit for all
possible delays, or prints steps and exact delays that break it.

    stet release -o out/ontime
    out/ontime examples/robot.ontime
    out/ontime examples/robot.ontime --limit vacuum_stops --budget 10000

| Exit code | Meaning |
|-|-|
| 0 | The model is sound, and every limit that was checked is proved. |
| 1 | A limit is broken, or the model has a fault. A trace is printed. |
| 2 | The model or the command line couldn't be read, or the output couldn't be written. |
| 3 | Nothing was found broken, but the budget ran out, so something is undecided. |

## A model

```
signal flow_ends
const filter = 1.2s

machine Meter {
  clock t
  state flowing                      # A machine starts in its first state.
  state dry
  flowing -> dry when t > 3min send flow_ends
}

machine Vacuum {
  clock t
  state on
  state filtering while t <= filter  # It has to leave before this turns false.
  state venting while t < 900ms
  state off
  on -> filtering receive flow_ends reset t
  filtering -> venting when t >= 1s reset t
  venting -> off
}

limit not_early: never Meter.flowing and Vacuum.off
limit stops: after flow_ends expect Vacuum.off within 2s
```

For that model it prints:

```
the model is sound
proved: not_early
BROKEN: stops
  delay      time      step
  +180.001s  180.001s  Meter: flowing -> dry, sends flow_ends (line 8)
                         Vacuum: on -> filtering, receives flow_ends (line 17)
  +1.102s    181.103s  Vacuum: filtering -> venting (line 18)
  +0.899s    182.002s  (time passes)
  There has been no response for 2.001s, but one was due within 2s.
  States: Meter.dry, Vacuum.venting
  Clocks: Meter.t = 182.002s, Vacuum.t = 0.899s
```

- **Times** are in `us`, `ms`, `s`, `min` or `h`, in whole microseconds up to 1000h. Clocks start at
  zero, run together, and take every real value, including those between two microseconds.
- **An edge** takes no time, and may have `when CONDITION`, `send` or `receive SIGNAL`, `reset t, u`
  and `set cups = cups + 1`. `when` only permits an edge. It takes a `while` to force one.
- **A signal** goes at once to every other machine that has an edge ready for it, and is lost to
  the rest. A sender never waits.
- **A variable** is a whole number that all machines share, declared as `var cups: 0..4 = 0`.
- **A condition** joins these with `not`, `and`, `or` and parentheses: a state (`Arm.parked`), a
  clock and a time (`t < 2s`, or `Arm.t < 2s` from outside the machine), or two sums (`cups + 1 > 3`).
  The comparisons are `<`, `<=`, `==`, `!=`, `>=` and `>`.
- **A limit** is `never CONDITION`, or `after TRIGGER expect RESPONSE within TIME`. `within` allows a
  response at exactly that time, and `before`, in its place, doesn't. A trigger or a response is a
  signal, or a condition with no clocks. For any other rule, write a machine that listens to
  signals and has a bad state, and say that it's `never` there.

**The model itself is checked first.** It has a fault if some run stops time (a machine has to leave
a state and can't, or can only go in circles), enters a state whose `while` is already false, or takes
a variable out of its range. A fault would hide runs, so no limit is proved until the model is sound.

**The budget** is how many zones and moves each check may keep, 2,000,000 by default, which can take
a few gigabytes. The work grows steeply with the clocks that run independently: five free-running
two-state machines take seconds, and six take minutes at least.

## What's proved, and what isn't

Proved, for clocks with any fractional values:

- A comparison of a clock with a time, its negation, and a deadline's `within` or `before` become
  bounds that allow exactly the same values, and narrowing a zone by a bound keeps exactly the
  values that meet it. So none of those confuses a strict bound with an inclusive one.
- A search that finishes holds every clock value that the listed moves and any delays can reach, and
  none of those is among the values listed as wrong. Making those lists from the model is only
  tested.
- A check says "proved" only if its search finished, and the budget never ran out at any point in it.
- A limit is proved only if the model's own check was, too.

Checked on every run: each counterexample is replayed on exact numbers, straight from the model and
with no zones, before it's printed. Where time stops, the replay confirms the steps and that a `while`
is running out, but not that there's no way on.

Only tested: reading a model, listing its moves (signals, variables, `and` and `or`, and when a
deadline starts and ends), finding where time stops, that delays are found for every counterexample,
and the printed text and exit codes. Verdicts on random models are compared with those of a separate,
plain checker that uses no zones.
