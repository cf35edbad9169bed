# One stall of a milking robot. The cow is a machine too, and does as she pleases.

signal enters, leaves, attached, flow_ends, vacuum_off, arm_parked

const flow_filter = 1.2s   # how long the meter may take to be sure that the flow has ended
const valve_travel = 800ms

var cups: 0..4 = 0         # how many teat cups are on

machine Cow {
  clock t
  state away
  state waiting
  state flowing while t <= 12min
  state dry

  away -> waiting    when Gate.entry send enters
  waiting -> flowing receive attached reset t
  flowing -> dry     when t >= 3min send flow_ends
  dry -> away        when Gate.exit send leaves
}

machine Gate {
  clock t
  state entry
  state closing while t <= 2s
  state shut
  state opening while t <= 2s
  state exit

  entry -> closing receive enters reset t
  closing -> shut  when t >= 1.5s
  shut -> opening  receive arm_parked reset t
  opening -> exit  when t >= 1.5s
  exit -> entry    receive leaves
}

machine Arm {
  clock t
  state parked
  state attaching while t <= 8s
  state holding
  state retracting while t < 4s

  parked -> attaching    when Gate.shut and Cow.waiting reset t
  attaching -> attaching when t >= 3s and cups < 3 set cups = cups + 1 reset t
  attaching -> holding   when t >= 3s and cups == 3 set cups = 4 send attached
  holding -> retracting  receive vacuum_off set cups = 0 reset t
  retracting -> parked   when t > 2s send arm_parked
}

machine Vacuum {
  clock t
  state off
  state on
  state filtering while t <= flow_filter
  state venting while t <= valve_travel

  off -> on            receive attached
  on -> filtering      receive flow_ends reset t
  filtering -> venting when t >= 1s reset t
  venting -> off       when t >= 300ms send vacuum_off
}

limit vacuum_stops: after flow_ends expect Vacuum.off within 2s
limit no_pull_under_vacuum: never Arm.retracting and not Vacuum.off
limit gate_waits_for_arm: never not Gate.shut and not Arm.parked
limit cow_is_let_out: after flow_ends expect Gate.exit before 8s

# This one is broken, but only just: the filter and the valve can take exactly 2s between them.
limit vacuum_stops_sooner: after flow_ends expect Vacuum.off before 2s
