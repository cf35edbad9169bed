# Notes

## Open questions about the spec

SPEC.md is a brief, so these were decided without the owner.

- **How do machines communicate?** By broadcast signals and by shared whole-number variables. A
  sender never waits, and a signal that nobody is ready for is lost, as on a wire. A handshake
  would hide just that bug, by holding the sender back.
- **Is a deadline met if the model stops time?** Taken as no. A model that can stop time meets any
  deadline without saying anything about the robot, so none of its limits is called proved.
- **May a model compare two clocks?** No. Zones bound the differences between clocks, but a model
  compares a clock only with a fixed time, which is what keeps the search finite and exact.
- **Should the budget limit memory or time?** It only counts zones and moves. So a model with many
  clocks can run out of memory, or take hours, before it's called undecided. A limit in seconds
  would make a verdict depend on the machine.
- **Should a model with no limits pass?** It does, with exit code 0, if it's sound. So a file that
  has lost its limits passes too, unless they're named with `--limit`.

## Rules that must always hold

1. If a limit is called proved, no run of my machines breaks it, whatever the delays are.
2. A counterexample can really happen: its delays are exact, they satisfy every clock condition
   along the way, and the limit is broken at its end.
3. `<` is never taken for `<=`, nor `>` for `>=`.
4. Running out of budget is never reported as a proof.
5. A mistake in my model that stops time, or cuts a run short, never earns me a proof.

## Other rules

- Every `when` in a step sees the values from before it. Then the sender's `set`s are made in
  order, and then the receivers', in the order of their machines.
- If several of a machine's edges are ready for a signal, each is a possible run. A machine never
  hears its own signal, and one edge can't both receive and send.
- Steps at the same moment may come in any order, and a `never` applies between them too.
- A condition is a trigger when it turns true, or is true at the start. A condition is a response
  whenever it holds, even as the trigger comes. A signal answers only the triggers of earlier steps.
- A signal is a trigger or a response when it's sent, whether or not anyone receives it.
- A second trigger doesn't put off a deadline that's running, and one response answers both.
- A deadline that never starts to run is proved, with a remark that says so.
- Machines that can go no further, but may wait for ever, are no fault.
- A limit's counterexample is printed even if the model has a fault, and uses no faulty step.
- Only the first fault that's found is printed. Time stopping is looked for last.
- A trace to where time stops goes on until no step is left, or the steps only go in circles. It
  names the machine whose `while` runs out first there, or all of them if there's a tie.
- A trace takes each step as early as it can in whole milliseconds, or in finer steps if it has to.
- `while` takes only upper bounds, joined by `and`. `while t < 0s` and `before 0s` are refused.
- Only its own machine can reset a clock. A `const` is a time, and is declared before any `const`
  that's set to it. Other names may be used before they're declared.
- A comment runs from `#` to the next LF. One that goes on past another kind of line break, such as
  a lone CR, is refused.
- A condition may be nested 999 deep, counting each `not` and each pair of parentheses.
