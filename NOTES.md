# Notes

## Open questions about the spec

SPEC.md is a brief, so these were decided without the owner.

- **How do machines communicate?** By broadcast signals and by shared whole-number variables. A
  sender never waits, and a signal that nobody is ready for is lost, as on a wire. A handshake
  would hide just that bug, by holding the sender back.
- **Is a deadline met if the model stops time?** Taken as no. A model that can stop time meets any
  deadline without saying anything about the robot, so none of its limits is called proved.
- **May a model compare two clocks?** No. Zones bound the differences between clocks, but a model
  compares a clock only with a fixed time, which is what keeps the search finite and exact.

## Rules that must always hold

1. If a limit is called proved, no run of my machines breaks it, whatever the delays are.
2. A counterexample can really happen: its delays are exact, they satisfy every clock condition
   along the way, and the limit is broken at its end.
3. `<` is never taken for `<=`, nor `>` for `>=`.
4. Running out of budget is never reported as a proof.
5. A mistake in my model that stops time, or cuts a run short, never earns me a proof.
