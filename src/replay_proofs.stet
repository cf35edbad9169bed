// Why the player does just what a run of the model does.
part of replay

spec fn Player.instant(self) -> Instant { instant_of(@now, @scale) }

spec fn Player.is_faulty(self) -> Bool {
  @bad_update is not none or not @instant().may_stay(@model)
}

spec fn Player.waits(self) -> [Int] { @unanswered.map(since => @time - since) }

// The player has taken these steps.
spec fn Player.has_played(self, goal: Goal, steps: [Step]) -> Bool {
  opaque
  end = runs.reached(@model, @scale, steps)
  if @is_faulty() {
    return end is none and runs.is_possible(@model, @scale, steps)
  }

  end == @instant()
    and if goal is :limit(:deadline(deadline)) {
      @waits() == runs.waits(@model, deadline, @scale, steps) and @remembers(deadline)
    }
}

spec fn Player.remembers(self, deadline: Deadline) -> Bool {
  if deadline.trigger is :condition(condition) {
    @trigger_held == @instant().holds(condition)
  } else {
    true
  }
}

// Those of the first `count` machines that hear a signal.
spec fn listeners(now: Instant, model: Model, sender: Size, signal: Size, count: Int) -> [Int] {
  if count <= 0 { return [] }
  machine = count - 1
  listeners(now, model, sender, signal, machine)
    + if machine != sender and now.is_ready(model, machine, signal) { [machine] } else { [] }
}

proof fn is_heard(
  now: Instant,
  model: Model,
  sender: Action,
  signal: Size,
  actions: [Action],
  count: Int,
) {
  spec heard = listeners(now, model, sender.machine, signal, count)
  claim now.is_broadcast(model, sender, signal, actions, count)
    == (actions.size == heard.size + 1 and actions[0] == sender and every at in 1..actions.size {
      actions[at].machine == heard[at - 1] and now.can_receive(model, actions[at], signal)
    })

  decreases count

  if count > 0 {
    is_heard(now, model, sender, signal, actions, count - 1)
    if actions.size > 0 {
      is_heard(now, model, sender, signal, actions[..actions.size - 1], count - 1)
    }
  }
}
