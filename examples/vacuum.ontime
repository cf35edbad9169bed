signal flow_ends
const filter = 1.2s

machine Meter {
  clock t
  state flowing                      # A machine starts in its first state.
  state dry
  flowing -> dry when t > 3min send flow_ends
}

machine Vacuum {
  clock t
  state on
  state filtering while t <= filter  # It has to leave before this turns false.
  state venting while t < 900ms
  state off
  on -> filtering receive flow_ends reset t
  filtering -> venting when t >= 1s reset t
  venting -> off
}

limit not_early: never Meter.flowing and Vacuum.off
limit stops: after flow_ends expect Vacuum.off within 2s
