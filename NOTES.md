# Notes

## Open questions about the spec

None.

## Rules that must always hold

1. If a limit is called proved, no run of my machines breaks it, whatever the delays are.
2. A counterexample can really happen: its delays are exact, they satisfy every clock condition
   along the way, and the limit is broken at its end.
3. `<` is never taken for `<=`, nor `>` for `>=`.
4. Running out of budget is never reported as a proof.
5. These mistakes in my model never earn me a proof: stopping time, entering a state whose `while` is
   already false, taking a variable out of its range, a `while` that runs out when no machine whose
   `while` runs out then has an edge of its own to take, and receiving a signal that no edge sends,
   or making it a trigger.
6. No run waits longer than a worst time that's printed, and none reaches one that's printed with
   `just under`. So I can copy it into my limit, after `within` or `before`, and no run breaks that.
7. A worst time is never overstated: no tighter limit would hold.
8. The trace of a worst run can really happen, with exactly those delays.
9. `--worst` never changes a verdict.
10. A fold's count is just the number of steps that it stands for, so no step is lost or added.
11. Folding never changes a verdict, a worst time or the exit code.
12. A fold ends where the delay changes, so each step that it stands for has the delay that it shows.

## Other rules

- Signals are broadcast. A sender never waits, and a signal that nobody is ready for is lost.
- A model that can stop time earns no proof, for any of its limits.
- A model compares a clock only with a fixed time, and never with another clock.
- The budget counts only zones and moves, and limits neither memory nor time.
- A sound model with no limits passes, with exit code 0.
- Every `when` in a step sees the values from before it. Then the sender's `set`s are made in
  order, and then the receivers', in the order of their machines.
- If several of a machine's edges are ready for a signal, each is a possible run. A machine never
  hears its own signal, and one edge can't both receive and send.
- Steps at the same moment may come in any order, and a `never` applies between them too.
- A condition is a trigger when it turns true, or is true at the start. A condition is a response
  whenever it holds, even as the trigger comes. A signal answers only the triggers of earlier steps.
- A signal is a trigger or a response when it's sent, whether or not anyone receives it.
- A signal that no edge sends is reported at its name, where it's first received or made a trigger,
  and only if the text has no other error. One that's unused, or only a response, is allowed.
- A second trigger doesn't put off a deadline that's running, and one response answers both.
- A deadline that never starts to run is proved, with a remark that says so.
- Machines that can go no further, but may wait for ever, are no fault.
- A limit's counterexample is printed even if the model has a fault, and uses no faulty step.
- Only the first fault that's found is printed. Faulty steps are looked for first, then stopped
  time, and then a missing timeout.
- A trace to where time stops goes on until no step is left, or the steps only go in circles. It
  names the machine whose `while` runs out first there, or all of them if there's a tie.
- A trace to a missing timeout ends where the `while` runs out, or at most 1us short of a `<`, and
  names the machines in the same way. None of them has an edge of its own ready at that end.
- Looking for a missing timeout takes nothing from the budget that's left for the rest.
- A trace takes each step as early as it can in whole milliseconds, or in finer steps if it has to.
- `while` takes only upper bounds, joined by `and`. `while t < 0s` and `before 0s` are refused.
- Only its own machine can reset a clock. A `const` is a time, and is declared before any `const`
  that's set to it. Other names may be used before they're declared.
- A comment runs from `#` to the next LF. One that goes on past another kind of line break, such as
  a lone CR, is refused.
- A condition may be nested 999 deep, counting each `not` and each pair of parentheses.
- A worst time is that of the same waits as the deadline's, and the limit's own time doesn't cap it.
  A wait of exactly 1000h is printed as a time, and any longer one as `over 1000h`.
- A deadline that starts, and is always answered at that same moment, has a worst time of `0s`.
- A worst time is undecided if the model isn't known to be sound, even under a broken limit.
- Each deadline is measured on a budget of its own. An undecided worst time turns exit code 0 into 3.
- A worst time that's found under a loose limit is found under a tight one, on the same budget.
- On a small model, a wait that may never end is found promptly, even beside a 20ms scan.
- The trace of a worst run ends, still waiting, at the worst time. For `just under`, it ends as early
  as it can while it's at most 1ms short, and late enough to break the limit if that's broken.
- Two edges are different steps even if they're written on one line, and so print alike.
- A faulty step is folded like any other. A `(time passes)` row never is.
