// Why a situation's outlook leaves out no step that the model allows.
part of network

// One of the moves is these actions, and can be taken at the point.
spec fn is_listed(model: Model, moves: [Move], actions: [Action], point: Point) -> Bool {
  opaque
  any move in moves {
    move.actions == actions and all_hold(move.guard, point) and has_right_resets(model, move)
  }
}

spec fn has_right_resets(model: Model, move: Move) -> Bool {
  opaque
  every clock in 0..=model.clocks.size {
    move.resets.has(clock + 1) == meaning.is_reset(model, move.actions, clock)
  }
}

spec fn extends(earlier: Outlook, later: Outlook) -> Bool {
  earlier.moves.is_prefix_of(later.moves) and earlier.endings.is_prefix_of(later.endings)
}

proof fn keeps_covering(network: Network, situation: Situation, earlier: Outlook, later: Outlook) {
  require extends(earlier, later)
  claim every point: Point, actions: List<Action> {
    if network.covers(earlier, situation, point, actions) {
      network.covers(later, situation, point, actions)
    }
  }

  claim every point: Point {
    if has_ending(earlier.endings, point) { has_ending(later.endings, point) }
  }
}

// The moves have the two at once, unless no point allows that.
spec fn has_pair(moves: [Move], first: Move, second: Move) -> Bool {
  (every point: Point {
    not (point.scale > 0 and all_hold(first.guard, point) and all_hold(second.guard, point))
  })
    or any move in moves {
      move.actions == first.actions + second.actions
        and move.guard == first.guard + second.guard
        and move.resets == first.resets + second.resets
    }
}

proof fn lists_both(
  model: Model,
  firsts: [Move],
  seconds: [Move],
  moves: [Move],
  head: [Action],
  tail: [Action],
  point: Point,
) {
  require point.scale > 0,
    is_listed(model, firsts, head, point),
    is_listed(model, seconds, tail, point)
  require every first in firsts, second in seconds { has_pair(moves, first, second) }
  claim is_listed(model, moves, head + tail, point)
}

// Resetting a point's clocks does just what the step does to the model's.
proof fn lands(
  network: Network,
  situation: Situation,
  point: Point,
  actions: [Action],
  resets: [Size],
  target: Situation,
) {
  spec model = network.model

  require network.fits(point)
  require target.states == meaning.states_after(model, situation.states, actions)
  require meaning.values_after(model, situation.values, actions) == target.values
  require every clock in 0..model.clocks.size {
    resets.has(clock + 1) == meaning.is_reset(model, actions, clock)
  }

  spec next = target.at(point.with_resets(resets))
  claim next.clocks == meaning.clocks_after(model, situation.at(point).clocks, actions)
  claim situation.at(point).after(model, actions)
    == if next.may_stay(model) { some(next) } else { none }
  claim network.timed(point.with_resets(resets))
    == if resets.has(network.width - 1) { 0 } else { network.timed(point) }
  claim not meaning.is_reset(model, actions, model.clocks.size)
}

// Only a machine that moves can be late, and only by a clock that isn't reset.
proof fn arrives_late(network: Network, now: Instant, next: Instant, actions: [Action]) {
  spec model = network.model

  require now.may_stay(model), not next.may_stay(model), now.scale > 0, next.scale == now.scale
  require now.clocks.size == model.clocks.size
  require next.states == meaning.states_after(model, now.states, actions)
  require next.clocks == meaning.clocks_after(model, now.clocks, actions)

  claim any action in actions {
    action.machine < next.states.size
      and any test in meaning.stay_of(model, action.machine, next.states[action.machine]) {
        test.clock < model.clocks.size
          and not meaning.is_reset(model, actions, test.clock)
          and not now.passes(test)
      }
  }
}
