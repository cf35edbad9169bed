# Reviews

## 2027-01-07, at dcfcfbe

One bug, which costs time. I saw no wrong verdict, worst time, trace or fold, and no panic.

### What I tried

- About 9,500 random models against a region checker written for this review. It compared soundness,
  verdicts, worst times, `over 1000h` and the remark on idle deadlines, and that time has really
  stopped where a trace says so. It also unfolded each printed trace and replayed it on fractions.
- About 2,400 models that mix times from 1us to 1.2s, with their traces replayed in the same way.
- About 2,000 models with times up to a minute, with and without an unrelated 20ms scan. About 50
  became slow or undecided with the scan. No answer changed otherwise.
- The example robot with scans and pulsators added, the edges at 1us and 1000h, odd text and options,
  the example cut short at every byte or given twice, a link, a pipe and a full disk.

### Bug: three plain timers take eight minutes

```
machine Plc { clock t state run while t <= 20ms  run -> run when t == 20ms reset t }
machine Pulsator { clock t state on while t <= 1.2s  on -> on when t >= 600ms reset t }
machine Meter { clock t state on while t <= 1min  on -> on when t >= 30s reset t }
```

**Right answer:** `the model is sound`, in seconds. A scan, a pulsator and a meter are what this tool
is for, and README.md says that five free-running machines take seconds. This model fits in
`--budget 400000`, and other models with three or four clocks use up 2,000,000 in about 8s.

**What it did:** the release build printed nothing for 470s in one run and 540s in another, and then
gave that answer. It used 80 MB, and the budget never stopped it. Any two of the machines take under
0.1s (tried with the meter at 15s to 30s). Doubling the meter's times takes four times as long:

| The meter's period | 4s to 8s | 7.5s to 15s | 15s to 30s | 30s to 1min | 29s to 31s, pulsator 0.9s to 1.1s |
|-|-|-|-|-|-|
| Time taken | 6s | 26s | 108s | 470s | 25s |

On random models of this kind, a limit then took about as long again.

### For the owner to decide

README.md or NOTES.md names each of these gaps. I tried them, and each could hurt a user.

1. **A model that never gets going passes with exit code 0.** Delete `send attached` from
   examples/robot.ontime, so that milking never starts. All five limits are proved, even the one that
   was broken. The three deadlines carry a remark, but the `never` limits don't, and a script sees
   only success. Rule 5 in NOTES.md reads as if it ruled this out. A file that has lost its limits, as
   when it's cut short after a machine, also exits with 0. Should either get another exit code?
2. **A 20ms scan leaves small models undecided on the default budget.** It says so, and proves nothing
   falsely. Is that acceptable for models of this size?
   - The example robot, with the scan above and a pulsator that sucks for 600ms and rests for 400ms:
     soundness and four of the five limits are undecided.
   - The scan and an arm that seeks for 3s to 8s, backs off for 2s to 4s, and retries five times:
     `within 90s` is undecided. Without the scan it's proved at once, with a worst time of 68s.
   - The scan, a watchdog (`state on while t < 8s  on -> on reset t`) and a machine that's plainly
     stuck (`state on while t < 1min`, with no edge): undecided, where a larger budget shows the fault.
3. **Repeats whose delays differ aren't folded,** though the ticket's words would fold them (the open
   question in NOTES.md). `a -> a when t >= 20ms and u >= 50ms reset t`, taken three times, prints
   three rows. It cost little here: with a scan of 19ms to 21ms the robot's output has 45 lines,
   and 36 with an exact one.
4. **Two scans bring the long traces back,** since the ticket folds only single steps. The robot with
   a 20ms and a 50ms scan prints 13,709 lines, and 41,542 with `--worst`.

## 2027-01-07, at d4d9a69

One more bug that costs time, and one way to a misleading proof, which is the first question for the
owner. I saw no panic, and no verdict or worst time that's wrong for the model as it's written.

### What I tried

The program is the same as in the review above, so I didn't try its bug or its four gaps again.

- About 1,200 random models with two to five machines, times up to nine units and inclusive bounds,
  against a whole-tick checker written for this review. Soundness, verdicts and worst times agreed.
- About 900 more with strict bounds too: with their edges reversed, on three small budgets, and with
  each worst time copied into a limit, and into the next tighter one. Three took 20s to 65s.
- Who's blamed for stopped time, in about 12,000 models of one stuck machine among healthy ones. The
  stuck one was always named. A healthy one was named with it only where times were a few microseconds.
  One model took 25s.
- About 400 retry loops with endless waits beside a 20ms scan, which all gave `over 1000h`, and about
  150 finite waits, each measured under a loose and a tight limit.
- The example with each clause or edge left out in turn, two to six copies of it in one file, tables
  of edges for one signal, a chain of 5,000 states, odd numerals, and files that aren't UTF-8.

### Bug: a table of twelve rows that's read on each scan takes minutes

Vacuum goes off once the flow has been quiet for long enough, and each minute of a 12-minute milking
has its own threshold. This prints the model:

```sh
cat <<'END'
signal flow, scan
machine Meter { clock t state on while t <= 10s  on -> on when t == 10s send flow reset t }
machine Plc { clock t state run while t <= 20ms  run -> run when t == 20ms send scan reset t }
machine Vacuum {
  clock total, quiet
  state on state off
  on -> on receive flow reset quiet
END
for i in $(seq 0 11); do
  echo "  on -> off receive scan when total >= ${i}min and total < $((i + 1))min and quiet >= $((60 - 4 * i))s"
done
echo '}'
echo 'limit stays_on: never Vacuum.off'
```

**Right answer:** `the model is sound` and `proved: stays_on`, in a second or so. The model has just
one run, and `quiet` never passes 10s, so none of the twelve edges is ever taken. With `receive scan`
deleted from them, it goes through the same run and gives both answers in 0.3s.

**What it did:** the release build gave the first answer after 178s and the second after 351s, in
`--budget 200000`, so the budget doesn't stop it. Each further row more than doubles the time:

| Rows | 6 | 8 | 10 | 12 |
|-|-|-|-|-|
| Time to `the model is sound` | 1s | 6s | 36s | 173s |

It needs no scan to hurt. A two-state machine with 24 such rows for one signal, beside a sender with
no clock, is undecided on the default budget.

### For the owner to decide

1. **A forgotten timeout edge turns a broken limit into a proved one, with no warning.** The valve
   here may take 10s, and the Plc has no way out of `waiting` but the reply:

   ```
   signal request, reply
   machine Plc {
     clock t state idle state waiting while t <= 2s
     idle -> waiting send request reset t
     waiting -> idle receive reply
   }
   machine Valve {
     clock t state idle state busy while t <= 10s
     idle -> busy receive request reset t
     busy -> idle when t >= 1s send reply
   }
   limit answers: after request expect reply within 2s
   ```

   It prints `the model is sound`, `proved: answers` and `worst: 2s, 0s to spare`, and exits with 0.
   Add the missing `waiting -> idle when t == 2s`, and it's `BROKEN`, with `worst: 10s`. The Plc's
   `while` makes the valve hurry, so the slow runs are never looked at. In the example, a
   `while t <= 5min` on `Vacuum.on` likewise makes the cow finish in 5 minutes, where she may take 12.

   That's the usual meaning of such machines, so I don't count it as a bug. But rule 5 in NOTES.md
   says that a mistake which cuts a run short never earns a proof, and neither that file nor README.md
   says that one machine's `while` can force another's edge. Should it be a fault, or get a remark?
2. **A tight limit can lose a worst time that a loose one gives.** README.md mentions the search for
   an endless wait that comes first, but not that it can cost far more than the measuring.

   ```
   signal stop, scan
   machine Meter { state flowing state dry  flowing -> dry send stop }
   machine Pulsator {
     clock t state suck while t <= 1200ms state rest while t <= 400ms
     suck -> rest when t >= 1200ms reset t
     rest -> suck when t >= 360ms reset t
   }
   machine Plc { clock t state run while t <= 20ms  run -> run when t >= 10ms send scan reset t }
   machine Vacuum { state on state off  on -> off receive scan when Meter.dry and Pulsator.rest }
   machine Beat { clock t state on while t <= 500ms  on -> on reset t }
   limit stops: after stop expect Vacuum.off within 100ms
   ```

   `--worst` says `worst: undecided`, even with `--budget 5000000`. With `within 2s` it finds 1.24s in
   `--budget 300000`. This was one model of about 150. Is loosening the limit an acceptable way round?
3. **A few stalls in one file use gigabytes and get no answer.** README.md says that the budget doesn't
   limit memory. Three independent copies of the example take about a second for soundness and one
   limit. Four take a minute and 4.8 GB to say undecided. Six had taken 9.2 GB when I ended the run, at
   150s. Should the default budget be smaller for a model with many clocks?
