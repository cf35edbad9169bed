// Plays a run on exact clock values, straight from the model. It knows nothing of zones or bounds,
// so it's a second opinion on every counterexample, and it's the only way to make a Trace.
import ./model { Action, ClockTest, Condition, Deadline, Edge, Goal, Model, OutOfRange }

// Times in a run are in ticks with `places` decimal places. Only the last step may have no actions.
pub data Run { places: Size, steps: List<TimedStep> }
pub data TimedStep { delay: i128, actions: List<Action> }

// Everything about the machines at one moment.
pub data Snapshot { states: List<Size>, values: List<Int>, clocks: List<i128> }

// A run that the model allows, and that ends with something wrong.
pub type Trace { pub readonly run: Run, pub readonly end: Snapshot, pub readonly finding: Finding }

pub type Finding =
  | forbidden
  | missed(Deadline, waited: i128)
  | late_arrival(machine: Size)
  | out_of_range(OutOfRange)
  | time_stops(machine: Size)

pub type Flaw = bad_delay | bad_step | nothing_wrong

type Player {
  model: read Model,
  scale: i128,
  now: Snapshot,
  time: i128 = 0,
  bad_update: OutOfRange? = none,
  unanswered: List<i128> = [],  // When each trigger came that has had no response.
  trigger_held: Bool = false,
}

pub fn confirm(model: Model, goal: Goal, take run: Run) -> Trace {
  var player = Player.new(model, run.places)
  player.watch(goal, sent: none)
  for step in run.steps {
    if player.fault() is not none { fail Flaw.bad_step }
    player.wait(step.delay)
    [first, ..] = step.actions else continue
    player.act(step.actions)
    player.watch(goal, sent: model.edge(first).sends)
  }

  finding = player.finding(goal) else fail Flaw.nothing_wrong
  Trace { run, end: player.now, finding }
}

fn Player.finding(self, goal: Goal) -> Finding? {
  :limit(rule) = goal else return (@fault() else @standstill())
  if @fault() is not none { fail Flaw.bad_step }
  match rule {
    :forbid(condition) => if @holds(condition) { :forbidden } else { none }
    :deadline(deadline) => {
      waited = @time - (try @unanswered.first())
      allowed = @scale * deadline.time
      is_late = waited > allowed or (waited == allowed and deadline.is_strict)
      if is_late { :missed(deadline, waited) } else { none }
    }
  }
}

// Notes what the last step, or the start, did about a deadline.
fn Player.watch(edit self, goal: Goal, sent: Size?) {
  :limit(:deadline(deadline)) = goal else return
  if deadline.response is :signal(signal) and sent == signal { @unanswered.clear() }
  match deadline.trigger {
    :signal(signal) => if sent == signal { @unanswered.push(@time) }
    :condition(condition) => {
      if @holds(condition) and not @trigger_held { @unanswered.push(@time) }
      @trigger_held = @holds(condition)
    }
  }

  if deadline.response is :condition(condition) and @holds(condition) { @unanswered.clear() }
}

// A machine that can't wait for another tick. It takes a search to show that no steps would free
// it, so a replay confirms only this much of a claim that time stops.
fn Player.standstill(self) -> Finding? {
  var later = copy self
  for edit clock in later.now.clocks { clock += @scale }
  :time_stops(try later.overstayer())
}

// What's wrong with the model, if the last step showed anything.
fn Player.fault(self) -> Finding? {
  if @bad_update is some(update) { return :out_of_range(update) }
  :late_arrival(try @overstayer())
}

fn Player.new(model: Model, places: Size) -> Player {
  Player {
    model,
    scale: 10.pow(places),
    now: Snapshot {
      states: List.filled(model.machines.size, Size(0)),
      values: model.variables.map(variable => variable.initial),
      clocks: List.filled(model.clocks.size, i128(0)),
    },
  }
}

// A stay only has upper bounds, so one that holds after a delay has held throughout.
fn Player.wait(edit self, delay: i128) {
  @time += delay
  for edit clock in @now.clocks { clock += delay }
  if delay < 0 or @overstayer() is not none { fail Flaw.bad_delay }
}

fn Player.act(edit self, actions: [Action]) {
  if not @is_possible(actions) { fail Flaw.bad_step }
  for action in actions {
    edge = @model.edge(action)
    @now.states[action.machine] = edge.to
    for clock in edge.resets { @now.clocks[clock] = 0 }
  }

  @model.update(edit @now.values, actions) catch update { @bad_update = update }
}

// Every machine that's ready for the signal has to take one edge that receives it.
fn Player.is_possible(self, actions: [Action]) -> Bool {
  [first, ..] = actions else return false
  if not actions.all(action => @is_enabled(action.machine, @model.edge(action))) { return false }
  if @model.edge(first).receives is not none { return false }
  signal = @model.edge(first).sends else return actions.size == 1

  var ready = List<Size>()
  for index, machine in @model.machines {
    is_ready = machine.edges.any(edge => edge.receives == signal and @is_enabled(index, edge))
    if is_ready and index != first.machine { ready.push(index) }
  }

  receivers = actions[1..]
  receivers.map(action => action.machine) == ready
    and receivers.all(action => @model.edge(action).receives == signal)
}

fn Player.is_enabled(self, machine: Size, edge: Edge) -> Bool {
  @now.states[machine] == edge.from and @holds(edge.guard)
}

// A machine that's in a state for longer than it may be.
fn Player.overstayer(self) -> Size? {
  for index, machine in @model.machines {
    if not machine.states[@now.states[index]].stay.all(test => @passes(test)) { return index }
  }

  none
}

fn Player.holds(self, condition: Condition) -> Bool {
  match condition {
    :in_state(machine, state) => @now.states[machine] == state
    :clock(test) => @passes(test)
    :values(left, relation, right) =>
      relation.holds(left.value(@now.values), right.value(@now.values))
    :negation(inner) => not @holds(inner)
    :all(parts) => parts.all(part => @holds(part))
    :any(parts) => parts.any(part => @holds(part))
  }
}

fn Player.passes(self, test: ClockTest) -> Bool {
  test.relation.holds(@now.clocks[test.clock], @scale * test.time)
}
