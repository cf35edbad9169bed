// Plays a run on exact clock values, straight from the model. It knows nothing of zones or bounds,
// so it's a second opinion on every counterexample, and it's the only way to make a Trace.
import ./meaning { Instant }
import ./model { Action, ClockTest, Condition, Deadline, Edge, Goal, Model, OutOfRange }
import ./runs { Step }

part replay_proofs

// Times in a run are in ticks with `places` decimal places. Only the last step may have no actions.
pub data Run { places: Size, steps: List<TimedStep> }
pub data TimedStep { delay: i128, actions: List<Action> }

// Everything about the machines at one moment.
pub data Snapshot { states: List<Size>, values: List<Int>, clocks: List<i128> }

// A run that the model allows, and that ends with something wrong.
pub type Trace { pub readonly run: Run, pub readonly end: Snapshot, pub readonly finding: Finding }

pub type Finding =
  | forbidden
  | missed(Deadline, waited: i128)
  | late_arrival(machine: Size)
  | out_of_range(OutOfRange)
  | time_stops(machines: List<Size>)
  | missing_timeout(machines: List<Size>)

// Why a run ends where the machines can't wait for another tick. A replay can't tell these apart,
// since a machine that stops time may lack a timeout too, so the search that found the run says.
pub type Standstill = time_stops | missing_timeout

pub type Flaw = bad_delay | bad_step | nothing_wrong

type Player {
  model: read Model,
  scale: i128,
  now: Snapshot,
  time: i128 = 0,
  bad_update: OutOfRange? = none,
  unanswered: List<i128> = [],  // When each trigger came that has had no response.
  trigger_held: Bool = false,
}
  claim @scale > 0, @now.states.size == @model.machines.size

pub spec fn exact(run: Run) -> runs.Run {
  runs.Run {
    scale: 10.power(run.places),
    steps: run.steps.map(step => Step { delay: step.delay, actions: step.actions }),
  }
}

pub spec fn instant_of(snapshot: Snapshot, scale: Int) -> Instant {
  Instant {
    states: snapshot.states,
    values: snapshot.values,
    clocks: snapshot.clocks.map(clock => Int(clock)),
    scale,
  }
}

// The trace is a run of the model that breaks the goal, and it ends as it says. Where time stops,
// or a timeout is missing, it's a run after which the machines can't wait for another tick.
pub spec fn Trace.is_true(self, model: Model, goal: Goal) -> Bool {
  opaque
  run = exact(@run)
  end = instant_of(@end, run.scale)
  is_there = runs.reached(model, run.scale, run.steps) == end
  is_broken = runs.breaks(model, goal, run)
  is_at_standstill = not runs.later(end, run.scale).may_stay(model)
  match @finding {
    :forbidden => is_broken and goal is :limit(:forbid(_)) and is_there
    :missed(deadline, waited) => is_broken
      and goal == :limit(:deadline(deadline))
      and is_there
      and runs.waits(model, deadline, run.scale, run.steps).first() == waited
    :late_arrival(_) | :out_of_range(_) => is_broken and goal is :soundness
    :time_stops(_) => goal is :soundness and is_there and is_at_standstill
    :missing_timeout(_) =>
      goal is :soundness and is_there and is_at_standstill and end.lacks_timeout(model)
  }
}

// The run has to break the goal, or else end in the standstill that's given.
pub fn confirm(model: Model, goal: Goal, take run: Run, standstill: Standstill? = none) -> Trace {
  proved require meaning.is_well_formed(model), meaning.suits(goal, model)
  claim if succeeds { result.run == old run and result.is_true(model, goal) }
  claim if runs.breaks(model, goal, exact(old run)) { succeeds }

  spec steps = exact(run).steps
  var player = Player.new(model, run.places)
  player.watch(goal, sent: none)
  for at, step in run.steps {
    invariant identical(player.model, model), player.scale == exact(run).scale
    invariant player.has_played(goal, steps[..at])

    proof runs.begins_possibly(model, player.scale, steps, at + 1)
    player.play(goal, step, proof_only(steps[..=at]))
  }

  prove player.has_played(goal, steps)
  finding = player.finding(goal, standstill) else fail Flaw.nothing_wrong
  Trace { run, end: player.now, finding }
}

fn Player.play(edit self, goal: Goal, step: TimedStep, steps: ProofOnly<List<Step>>) {
  proved require meaning.suits(goal, @model)
  proved require steps.last() is some(last)
    and last.delay == step.delay
    and last.actions == step.actions
  proved require @has_played(goal, steps[..steps.size - 1])
  claim identical(@model, old @model), @scale == old @scale
  claim succeeds == runs.is_possible(@model, @scale, steps)
  claim if succeeds { @has_played(goal, steps) }

  if @fault() is not none { fail Flaw.bad_step }
  @wait(step.delay)
  proof if goal is :limit(:deadline(deadline)) and deadline.trigger is :condition(condition) {
    meaning.ignores_clocks(condition, (old self).instant(), @instant())
  }

  [first, ..] = step.actions else return
  @act(step.actions)
  @watch(goal, sent: @model.edge(first).sends)
}

fn Player.finding(self, goal: Goal, standstill: Standstill?) -> Finding? {
  :limit(rule) = goal else return (@fault() else @standstill_finding(try standstill))
  if @fault() is not none { fail Flaw.bad_step }
  match rule {
    :forbid(condition) => if @holds(condition) { :forbidden } else { none }
    :deadline(deadline) => {
      waited = @time - (try @unanswered.first())
      allowed = @scale * deadline.time
      is_late = waited > allowed or (waited == allowed and deadline.is_strict)
      if is_late { :missed(deadline, waited) } else { none }
    }
  }
}

// Notes what the last step, or the start, did about a deadline.
fn Player.watch(edit self, goal: Goal, sent: Size?) {
  claim identical(self, Player { ..old self, unanswered: @unanswered, trigger_held: @trigger_held })
  claim if goal is :limit(:deadline(deadline)) {
    now = @instant()
    is_old_news = deadline.trigger is :condition(_) and old @trigger_held
    @remembers(deadline)
      and @waits()
        == (if now.answers(deadline, sent) { [] } else { (old self).waits() })
          + if now.triggers(deadline, none, sent) and not is_old_news { [0] } else { [] }
  }

  :limit(:deadline(deadline)) = goal else return
  if deadline.response is :signal(signal) and sent == signal { @unanswered.clear() }
  match deadline.trigger {
    :signal(signal) => if sent == signal { @unanswered.push(@time) }
    :condition(condition) => {
      if @holds(condition) and not @trigger_held { @unanswered.push(@time) }
      @trigger_held = @holds(condition)
    }
  }

  if deadline.response is :condition(condition) and @holds(condition) { @unanswered.clear() }
}

// Confirms that the machines can't wait for another tick, and names those that run out first. It
// takes a search to show that no steps would free them, so that's all it confirms of stopped time.
fn Player.standstill_finding(self, standstill: Standstill) -> Finding? {
  spec may_wait = runs.later(@instant(), @scale).may_stay(@model)
  claim match standstill {
    :time_stops => (result is none) == may_wait and result is none | some(:time_stops(_))
    :missing_timeout => result is none
      or (result is some(:missing_timeout(_)) and not may_wait and @instant().lacks_timeout(@model))
  }

  var later = copy self
  for edit clock in later.now.clocks { clock += @scale }
  if later.overstayer() is none { return none }
  machines = @first_to_run_out()
  match standstill {
    :time_stops => :time_stops(machines)
    :missing_timeout => {
      (time_left, is_inclusive) = try @end_of_stay(machines[0])
      halves_left = 2 * time_left - Int(not is_inclusive)
      if @lacks_timeout_after(halves_left) { :missing_timeout(machines) } else { none }
    }
  }
}

// The machines whose `while` will be the first to turn false.
fn Player.first_to_run_out(self) -> List<Size> {
  ends = List.filled_by(@model.machines.size, machine => @end_of_stay(machine))
  first = ends.filter_map(end => end).min() else panic("only a 'while' can stop time")
  List.filled_by(ends.size, machine => Size(machine)).filter(machine => ends[machine] == first)
}

// How much longer a machine may stay in its state, and whether it may stay for just that long.
fn Player.end_of_stay(self, machine: Size) -> (i128, Bool)? {
  @model.machines[machine].states[@now.states[machine]].stay
    .map(test => (@scale * test.time - @now.clocks[test.clock], test.relation is :at_most))
    .min()
}

fn Player.lacks_timeout_after(self, halves: i128) -> Bool {
  claim if result { @instant().lacks_timeout(@model) }

  last = @after_halves(halves)
  next = @after_halves(halves + 1)
  if halves < 0 or last.overstayer() is not none or next.overstayer() is none { return false }
  for index, machine in @model.machines {
    if machine.states[@now.states[index]].stay.all(test => next.passes(test)) { continue }
    if machine.edges.any(edge => edge.receives is none and last.is_enabled(index, edge)) {
      return false
    }
  }

  proof meaning.shows_lack(@instant(), @model, meaning.WaitLength { halves })
  true
}

fn Player.after_halves(self, halves: i128) -> Player {
  claim identical(result.model, @model), result.instant() == @instant().after_halves(halves)

  clocks = @now.clocks.map(clock => 2 * clock + halves)
  Player { model: @model, scale: 2 * @scale, now: Snapshot { ..@now, clocks } }
}

// What's wrong with the model, if the last step showed anything.
fn Player.fault(self) -> Finding? {
  claim (result is not none) == @is_faulty()

  if @bad_update is some(update) { return :out_of_range(update) }
  :late_arrival(try @overstayer())
}

fn Player.new(model: Model, places: Size) -> Player {
  claim result.instant() == runs.start(model, 10.power(places))

  Player {
    model,
    scale: 10.pow(places),
    now: Snapshot {
      states: List.filled(model.machines.size, Size(0)),
      values: model.variables.map(variable => variable.initial),
      clocks: List.filled(model.clocks.size, i128(0)),
    },
  }
}

// A stay only has upper bounds, so one that holds after a delay has held throughout.
fn Player.wait(edit self, delay: i128) {
  claim identical(self, Player { ..old self, now: @now, time: @time })
  claim @instant() == runs.later((old self).instant(), delay)
  claim @waits() == (old self).waits().map(waited => waited + delay)
  claim succeeds == (delay >= 0 and @instant().may_stay(@model))

  @time += delay
  for edit clock in @now.clocks { clock += delay }
  if delay < 0 or @overstayer() is not none { fail Flaw.bad_delay }
}

fn Player.act(edit self, actions: [Action]) {
  claim identical(self, Player { ..old self, now: @now, bad_update: @bad_update })
  claim succeeds == (old self).instant().can_take(@model, actions)
  claim if succeeds and old @bad_update is none {
    (old self).instant().after(@model, actions)
      == if @is_faulty() { none } else { some(@instant()) }
  }

  if not @is_possible(actions) { fail Flaw.bad_step }
  for at, action in actions {
    invariant @now.states == meaning.states_after(@model, old @now.states, actions[..at])
    invariant every clock, was in old @now.clocks {
      @now.clocks[clock] == if meaning.is_reset(@model, actions[..at], clock) { 0 } else { was }
    }

    edge = @model.edge(action)
    @now.states[action.machine] = edge.to
    reset(edit @now.clocks, edge.resets)
  }

  prove @instant().clocks == meaning.clocks_after(@model, (old self).instant().clocks, actions)

  @model.update(edit @now.values, actions) catch update { @bad_update = update }
}

fn reset(edit clocks: [i128], resets: [Size]) {
  claim every at, was in old clocks {
    clocks[at] == if resets.has(at) { 0 } else { was }
  }

  for clock in resets { clocks[clock] = 0 }
}

// Every machine that's ready for the signal has to take one edge that receives it.
fn Player.is_possible(self, actions: [Action]) -> Bool {
  claim result == @instant().can_take(@model, actions)

  [first, ..] = actions else return false
  if not actions.all(action => @is_enabled(action.machine, @model.edge(action))) { return false }
  if @model.edge(first).receives is not none { return false }
  signal = @model.edge(first).sends else return actions.size == 1

  var ready = List<Size>()
  for index in 0..@model.machines.size {
    invariant ready == listeners(@instant(), @model, first.machine, signal, index)

    if @is_ready(index, signal) and index != first.machine { ready.push(index) }
  }

  proof is_heard(@instant(), @model, first, signal, actions, @model.machines.size)

  receivers = actions[1..]
  receivers.map(action => action.machine) == ready
    and receivers.all(action => @model.edge(action).receives == signal)
}

fn Player.is_ready(self, machine: Size, signal: Size) -> Bool {
  claim result == @instant().is_ready(@model, machine, signal)

  edges = @model.machines[machine].edges
  prove every at, edge in edges {
    @instant().can_receive(@model, Action { machine, edge: at }, signal)
      == (edge.receives == signal
        and @now.states[machine] == edge.from
        and @instant().holds(edge.guard))
  }

  edges.any(edge => edge.receives == signal and @is_enabled(machine, edge))
}

fn Player.is_enabled(self, machine: Size, edge: Edge) -> Bool {
  @now.states[machine] == edge.from and @holds(edge.guard)
}

// A machine that's in a state for longer than it may be.
fn Player.overstayer(self) -> Size? {
  claim (result is none) == @instant().may_stay(@model)

  for index, machine in @model.machines {
    if not machine.states[@now.states[index]].stay.all(test => @passes(test)) { return index }
  }

  none
}

fn Player.holds(self, condition: Condition) -> Bool {
  claim result == @instant().holds(condition)

  match condition {
    :in_state(machine, state) => @now.states[machine] == state
    :clock(test) => @passes(test)
    :values(left, relation, right) =>
      relation.holds(left.value(@now.values), right.value(@now.values))
    :negation(inner) => not @holds(inner)
    :all(parts) => parts.all(part => @holds(part))
    :any(parts) => parts.any(part => @holds(part))
  }
}

fn Player.passes(self, test: ClockTest) -> Bool {
  claim result == @instant().passes(test)

  test.relation.holds(@now.clocks[test.clock], @scale * test.time)
}
