# Reviews

## 2027-01-07, at dcfcfbe

One bug, which costs time. I saw no wrong verdict, worst time, trace or fold, and no panic.

### What I tried

- About 9,500 random models against a region checker written for this review. It compared soundness,
  verdicts, worst times, `over 1000h` and the remark on idle deadlines, and that time has really
  stopped where a trace says so. It also unfolded each printed trace and replayed it on fractions.
- About 2,400 models that mix times from 1us to 1.2s, with their traces replayed in the same way.
- About 2,000 models with times up to a minute, with and without an unrelated 20ms scan. About 50
  became slow or undecided with the scan. No answer changed otherwise.
- The example robot with scans and pulsators added, the edges at 1us and 1000h, odd text and options,
  the example cut short at every byte or given twice, a link, a pipe and a full disk.

### Bug: three plain timers take eight minutes

```
machine Plc { clock t state run while t <= 20ms  run -> run when t == 20ms reset t }
machine Pulsator { clock t state on while t <= 1.2s  on -> on when t >= 600ms reset t }
machine Meter { clock t state on while t <= 1min  on -> on when t >= 30s reset t }
```

**Right answer:** `the model is sound`, in seconds. A scan, a pulsator and a meter are what this tool
is for, and README.md says that five free-running machines take seconds. This model fits in
`--budget 400000`, and other models with three or four clocks use up 2,000,000 in about 8s.

**What it did:** the release build printed nothing for 470s in one run and 540s in another, and then
gave that answer. It used 80 MB, and the budget never stopped it. Any two of the machines take under
0.1s (tried with the meter at 15s to 30s). Doubling the meter's times takes four times as long:

| The meter's period | 4s to 8s | 7.5s to 15s | 15s to 30s | 30s to 1min | 29s to 31s, pulsator 0.9s to 1.1s |
|-|-|-|-|-|-|
| Time taken | 6s | 26s | 108s | 470s | 25s |

On random models of this kind, a limit then took about as long again.

### For the owner to decide

README.md or NOTES.md names each of these gaps. I tried them, and each could hurt a user.

1. **A model that never gets going passes with exit code 0.** Delete `send attached` from
   examples/robot.ontime, so that milking never starts. All five limits are proved, even the one that
   was broken. The three deadlines carry a remark, but the `never` limits don't, and a script sees
   only success. Rule 5 in NOTES.md reads as if it ruled this out. A file that has lost its limits, as
   when it's cut short after a machine, also exits with 0. Should either get another exit code?
2. **A 20ms scan leaves small models undecided on the default budget.** It says so, and proves nothing
   falsely. Is that acceptable for models of this size?
   - The example robot, with the scan above and a pulsator that sucks for 600ms and rests for 400ms:
     soundness and four of the five limits are undecided.
   - The scan and an arm that seeks for 3s to 8s, backs off for 2s to 4s, and retries five times:
     `within 90s` is undecided. Without the scan it's proved at once, with a worst time of 68s.
   - The scan, a watchdog (`state on while t < 8s  on -> on reset t`) and a machine that's plainly
     stuck (`state on while t < 1min`, with no edge): undecided, where a larger budget shows the fault.
3. **Repeats whose delays differ aren't folded,** though the ticket's words would fold them (the open
   question in NOTES.md). `a -> a when t >= 20ms and u >= 50ms reset t`, taken three times, prints
   three rows. It cost little here: with a scan of 19ms to 21ms the robot's output has 45 lines,
   and 36 with an exact one.
4. **Two scans bring the long traces back,** since the ticket folds only single steps. The robot with
   a 20ms and a 50ms scan prints 13,709 lines, and 41,542 with `--worst`.
