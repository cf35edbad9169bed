// Why no run of the model gets outside the places of an exhausted search, or breaks its goal.
part of search

// Each place's bounds and survey are those that the model gives its situation.
spec fn is_faithful(network: Network, places: [Place]) -> Bool {
  every place in places {
    network.is_stay(place.stay, place.situation)
      and if place.survey is some(survey) {
        any outlook: Outlook {
          network.is_outlook(outlook, place.situation) and records(places, survey, outlook)
        }
      }
  }
}

spec fn records(places: [Place], survey: Survey, outlook: Outlook) -> Bool {
  survey.endings == outlook.endings
    and survey.exits.size == outlook.moves.size
    and every at, exit in survey.exits {
      exit.move == outlook.moves[at].0
        and exit.target < places.size
        and places[exit.target].situation == outlook.moves[at].1
    }
}

pub spec fn is_exhausted(network: Network, places: [Place]) -> Bool {
  opaque
  is_faithful(network, places)
    and places.size > 0
    and network.is_start(places[0].situation)
    and (every point: Point {
      if is_start(point, network.width) { has_arrived(places, 0, point) }
    })
    and every number in 0..places.size, point: Point {
      if places[number].zones.has(point) { is_followed(places, number, point) }
    }
}

// A point that the search has arrived at, in one of its places.
spec data Position { number: Int, point: Point }

spec fn is_reached(network: Network, places: [Place], position: Position) -> Bool {
  0 <= position.number < places.size
    and network.fits(position.point)
    and has_arrived(places, position.number, position.point)
    and places[position.number].situation.at(position.point).may_stay(network.model)
}

// The steps end at the position.
spec fn is_end_of(
  network: Network,
  places: [Place],
  position: Position,
  scale: Int,
  steps: [Step],
) -> Bool {
  opaque
  is_reached(network, places, position)
    and position.point.scale == scale
    and runs.reached(network.model, scale, steps)
      == places[position.number].situation.at(position.point)
    and tracks_waits(
      network,
      places[position.number].situation,
      network.timed(position.point),
      scale,
      steps,
    )
}

// A deadline is running just when a trigger is unanswered, and none has waited longer than `timed`.
spec fn tracks_waits(
  network: Network,
  situation: Situation,
  timed: Int,
  scale: Int,
  steps: [Step],
) -> Bool {
  :limit(:deadline(deadline)) = network.goal else return true
  waits = runs.waits(network.model, deadline, scale, steps)
  situation.is_waiting == not waits.is_empty() and every waited in waits { 0 <= waited <= timed }
}

spec fn delayed(position: Position, delay: Int) -> Position {
  now = position.point.moments.first() else return position
  moments = position.point.moments.with_item_at(0, now + delay)
  Position { number: position.number, point: Point { moments, scale: position.point.scale } }
}

proof fn has_start(network: Network, places: [Place], scale: Int) {
  require is_exhausted(network, places), scale > 0
  claim any position: Position { is_end_of(network, places, position, scale, []) }

  point = Point { moments: range_list(0, network.width).map(_ => 0), scale }
  if network.goal is :limit(:deadline(deadline)) {
    deadlines.ignores_clocks(deadline, places[0].situation, point)
  }

  prove is_end_of(network, places, Position { number: 0, point }, scale, [])
}

proof fn has_delay(network: Network, places: [Place], position: Position, delay: Int) {
  require is_reached(network, places, position), delay >= 0

  spec situation = places[position.number].situation
  spec next = delayed(position, delay)

  require runs.later(situation.at(position.point), delay).may_stay(network.model)

  claim situation.at(next.point) == runs.later(situation.at(position.point), delay)
  claim network.timed(next.point) == network.timed(position.point) + delay
  claim is_reached(network, places, next)
}

// A position breaks no limit, and the search has followed each step from it.
proof fn is_surveyed(network: Network, places: [Place], position: Position) {
  require is_exhausted(network, places), is_reached(network, places, position)
  claim not network.is_breach(places[position.number].situation, position.point)
  claim is_followed(places, position.number, position.point)
  claim places[position.number].zones.has(position.point)
}

proof fn has_step(network: Network, places: [Place], position: Position, actions: [Action]) {
  require is_exhausted(network, places), is_reached(network, places, position)

  spec situation = places[position.number].situation

  require situation.at(position.point).can_take(network.model, actions)

  claim if situation.at(position.point).after(network.model, actions) is none {
    network.goal is not :soundness
  } else {
    any next: Position {
      is_reached(network, places, next)
        and network.leads_to(
          situation,
          position.point,
          actions,
          places[next.number].situation,
          next.point,
        )
    }
  }

  is_surveyed(network, places, position)

  // An outlook covers the lists of actions that code can hold, and a step is never longer.
  prove actions.size <= situation.states.size
  survey = places[position.number].survey else return
  prove every outlook: Outlook {
    if network.is_outlook(outlook, situation) {
      network.covers(outlook, situation, position.point, actions)
    }
  }

  prove every exit in survey.exits {
    next = Position { number: exit.target, point: position.point.with_resets(exit.move.resets) }
    if all_hold(exit.move.guard, position.point)
        and exit.target < places.size
        and network.leads_to(
          situation,
          position.point,
          actions,
          places[exit.target].situation,
          next.point,
        ) {
      is_reached(network, places, next)
    }
  }
}

// The stopwatch keeps up with the oldest unanswered trigger across a step.
proof fn keeps_time(
  network: Network,
  situation: Situation,
  point: Point,
  target: Situation,
  landing: Point,
  steps: [Step],
) {
  require steps.size > 0

  spec last = steps[steps.size - 1]
  spec earlier = steps[..steps.size - 1]

  require not last.actions.is_empty(), last.delay >= 0
  require runs.reached(network.model, point.scale, earlier) is some(before)
    and runs.later(before, last.delay) == situation.at(point)
  require runs.reached(network.model, point.scale, steps) == target.at(landing)
  require network.leads_to(situation, point, last.actions, target, landing)
  require tracks_waits(network, situation, network.timed(point) - last.delay, point.scale, earlier)

  claim tracks_waits(network, target, network.timed(landing), point.scale, steps)
}

proof fn has_one_more(
  network: Network,
  places: [Place],
  position: Position,
  scale: Int,
  steps: [Step],
) {
  require is_exhausted(network, places), steps.size > 0
  require is_end_of(network, places, position, scale, steps[..steps.size - 1])
  require runs.is_possible(network.model, scale, steps)
  claim if runs.reached(network.model, scale, steps) is none {
    network.goal is not :soundness
  } else {
    any next: Position { is_end_of(network, places, next, scale, steps) }
  }

  last = steps[steps.size - 1]
  waited = delayed(position, last.delay)
  has_delay(network, places, position, last.delay)
  if last.actions.is_empty() {
    prove is_end_of(network, places, waited, scale, steps)
  } else {
    has_step(network, places, waited, last.actions)
    prove every next: Position {
      if is_reached(network, places, next)
          and network.leads_to(
            places[position.number].situation,
            waited.point,
            last.actions,
            places[next.number].situation,
            next.point,
          ) {
        is_end_of(network, places, next, scale, steps)
      }
    } by {
      keeps_time(
        network,
        places[position.number].situation,
        waited.point,
        places[next.number].situation,
        next.point,
        steps,
      )
    }
  }
}

// By induction on its steps, a run that's possible ends at a position, unless its last step is
// faulty.
proof fn has_run(network: Network, places: [Place], scale: Int, steps: [Step]) {
  require is_exhausted(network, places), scale > 0, runs.is_possible(network.model, scale, steps)
  claim if runs.reached(network.model, scale, steps) is none {
    network.goal is not :soundness
  } else {
    any position: Position { is_end_of(network, places, position, scale, steps) }
  }

  decreases steps.size

  if steps.is_empty() {
    has_start(network, places, scale)
  } else {
    earlier = steps[..steps.size - 1]
    has_run(network, places, scale, earlier)
    prove every position: Position {
      if is_end_of(network, places, position, scale, earlier) {
        if runs.reached(network.model, scale, steps) is none {
          network.goal is not :soundness
        } else {
          any next: Position { is_end_of(network, places, next, scale, steps) }
        }
      }
    } by {
      has_one_more(network, places, position, scale, steps)
    }
  }
}

proof fn keeps_goal(network: Network, places: [Place]) {
  require is_exhausted(network, places), network.is_timed
  claim runs.is_kept(network.model, network.goal)

  prove every run: runs.Run { not runs.breaks(network.model, network.goal, run) } by {
    if run.scale > 0 and runs.is_possible(network.model, run.scale, run.steps) {
      has_run(network, places, run.scale, run.steps)

      // The run ends at a position that was surveyed, and a survey would have shown a breach.
      prove every position: Position {
        if is_end_of(network, places, position, run.scale, run.steps) {
          not runs.breaks(network.model, network.goal, run)
        }
      } by {
        is_surveyed(network, places, position)
      }
    }
  }
}

// No point of the places has waited too long for the limit.
pub spec fn are_in_time(network: Network, places: [Place], limit: Deadline) -> Bool {
  every place in places, point: Point {
    if place.situation.is_waiting and place.zones.has(point) {
      not meaning.is_too_long(network.timed(point), point.scale, limit)
    }
  }
}

// A search for one deadline also settles any other with the same waits.
pub proof fn keeps_limit(network: Network, places: [Place], limit: Deadline) {
  require is_exhausted(network, places), are_in_time(network, places, limit)
  require network.goal is :limit(:deadline(searched)) and runs.has_same_waits(searched, limit)
  claim runs.is_kept(network.model, :limit(:deadline(limit)))

  prove every run: runs.Run {
    not runs.breaks(network.model, :limit(:deadline(limit)), run)
  } by {
    if run.scale > 0 and runs.is_possible(network.model, run.scale, run.steps) {
      has_run(network, places, run.scale, run.steps)
    }
  }
}

// The instant is at some point of a place's zones.
pub spec fn holds_instant(network: Network, places: [Place], now: meaning.Instant) -> Bool {
  any place in places, point: Point {
    network.fits(point) and place.zones.has(point) and place.situation.at(point) == now
  }
}

pub proof fn holds_every_end(network: Network, places: [Place], run: runs.Run) {
  require is_exhausted(network, places), run.scale > 0
  claim if runs.reached(network.model, run.scale, run.steps) is some(now) {
    holds_instant(network, places, now)
  }

  if runs.reached(network.model, run.scale, run.steps) is not none {
    has_run(network, places, run.scale, run.steps)
  }
}
