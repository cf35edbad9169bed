# Notes

## Rules that must always hold

1. If a limit is called proved, no run of my machines breaks it, whatever the delays are.
2. Every trace can really happen, whether it's a counterexample or a worst run: its delays are exact,
   and they satisfy every clock condition along the way. A counterexample ends with its limit broken.
3. `<` is never taken for `<=`, nor `>` for `>=`.
4. Running out of budget is never reported as a proof.
5. These mistakes in my model never earn me a proof: stopping time, entering a state whose `while` is
   already false, taking a variable out of its range, a `while` that runs out when no machine whose
   `while` runs out then has an edge of its own to take, and receiving a signal that no edge sends,
   or making it a trigger.
6. A worst time is exact. No run waits longer, none reaches one that's printed with `just under`, and
   no tighter limit would hold. So I can copy it into my limit, after `within` or `before`, and no
   run breaks that.
7. A verdict is the same with and without `--worst`.
8. A fold stands for just as many steps as its count says, and each has the delay that it shows.

## Other rules

These are the rules that neither SPEC.md nor README.md gives.

### Writing a model

- A model compares a clock only with a fixed time, and never with another clock.
- `while` takes only upper bounds, joined by `and`. `while t < 0s` and `before 0s` are refused.
- Only its own machine can reset a clock, and one edge can't both receive and send.
- A `const` is a time, and is declared before any `const` that's set to it. Other names may be used
  before they're declared.
- A comment runs from `#` to the next LF. One that goes on past another kind of line break, such as
  a lone CR, is refused.
- A condition may be nested 999 deep, counting each `not` and each pair of parentheses.
- A signal that no edge sends is reported at its name, where it's first received or made a trigger,
  and only if the text has no other error. One that's unused, or only a response, is allowed.

### Steps

- Every `when` in a step sees the values from before it. Then the sender's `set`s are made in
  order, and then the receivers', in the order of their machines.
- If several of a machine's edges are ready for a signal, each is a possible run.
- Steps at the same moment may come in any order, and a `never` applies between them too.
- Machines that can go no further, but may wait for ever, are no fault.

### Deadlines and worst times

- A condition is a trigger when it turns true, or is true at the start. It's a response whenever it
  holds, even as the trigger comes.
- A signal is a trigger or a response when it's sent, whether or not anyone receives it. It answers
  only the triggers of earlier steps.
- A second trigger doesn't restart a wait, for a verdict or a worst time. One response answers both.
- A deadline that never starts to run is proved, with a remark that says so. One that starts, and is
  always answered at that same moment, has a worst time of `0s`.
- A wait of exactly 1000h is printed as a time, and any longer one as `over 1000h`.
- On a small model, a wait that may never end is found promptly, even beside a 20ms scan.

### Verdicts and traces

- A sound model with no limits passes, with exit code 0.
- The search for a missing timeout has a budget of its own, of the size that `--budget` gives.
- A limit's counterexample is printed even if the model has a fault, and uses no faulty step.
- A trace takes each step as early as it can in whole milliseconds, or in finer steps if it has to.
- A trace to where time stops goes on until no step is left, or the steps only go in circles. It
  names the machine whose `while` runs out first there, or all of them if there's a tie.
- A trace to a missing timeout ends where the `while` runs out, or at most 1us short of a `<`, and
  names the machines in the same way. None of them has an edge of its own ready at that end.
- For `just under`, a worst run ends as early as it can while it's at most 1ms short, and late enough
  to break the limit if that's broken.
- Two edges aren't folded together even if they're written on one line, and so print alike.
- A faulty step is folded like any other. A `(time passes)` row never is.
