// Why no run lacks a timeout if none is found missing.
part of timeouts

spec fn Moment.suits(self, point: Point) -> Bool {
  point.scale > 0 and @clock < point.moments.size and -1 <= @lean <= 1
}

// How long it is until the moment, in halves of the point's unit.
spec fn Moment.halves_from(self, point: Point) -> Int {
  2 * (@ticks * point.scale - point.gap(@clock, 0).units) + @lean
}

// Where waiting for the moment leads.
spec fn Moment.seen_from(self, point: Point) -> Point { after_halves(point, @halves_from(point)) }

spec fn after_halves(point: Point, halves: Int) -> Point {
  opaque

  claim result.scale == 2 * point.scale, result.moments.size == point.moments.size
  claim every at, moment in point.moments {
    result.moments[at] == 2 * moment + if at == 0 { halves } else { 0 }
  }

  moments = range_list(0, point.moments.size)
    .map(at => 2 * point.moments[at] + if at == 0 { halves } else { 0 })
  Point { moments, scale: 2 * point.scale }
}

// Wherever the guard holds, some machine has an edge of its own, and the bound is in its `while`.
spec fn is_real(network: Network, situation: Situation, timeout: Timeout) -> Bool {
  opaque
  any action: Action { is_timeout_of(network, situation, timeout, action) }
}

spec fn is_timeout_of(
  network: Network,
  situation: Situation,
  timeout: Timeout,
  action: Action,
) -> Bool {
  every point: Point {
    if network.fits(point) {
      (if all_hold(timeout.guard, point) { situation.at(point).can_start(network.model, action) })
        and (timeout.bound.holds_at(point)
          or situation.at(point).overstays(network.model, action.machine))
    }
  }
}

proof fn are_real(
  network: Network,
  situation: Situation,
  action: Action,
  guards: [Case],
  bounds: Case,
) {
  require every guard in guards, point: Point {
    if network.fits(point) and all_hold(guard, point) {
      situation.at(point).can_start(network.model, action)
    }
  }

  require every bound in bounds, point: Point {
    if network.fits(point) {
      bound.holds_at(point) or situation.at(point).overstays(network.model, action.machine)
    }
  }

  claim every guard in guards, bound in bounds {
    is_real(network, situation, Timeout { bound, guard })
  }
}

spec fn Timeout.is_due(self, last: Moment, point: Point) -> Bool {
  halves = last.halves_from(point)
  all_hold(@guard, after_halves(point, halves))
    and not @bound.holds_at(after_halves(point, halves + 1))
}

// From each point, either the machines can't wait for the moment, or a timeout is due then.
spec fn is_ready_for(reached: ZoneSet, stay: Case, last: Moment, timeouts: [Timeout]) -> Bool {
  opaque
  every point: Point {
    if reached.has(point) and last.suits(point) and all_hold(stay, last.seen_from(point)) {
      any timeout in timeouts { timeout.is_due(last, point) }
    }
  }
}

spec fn is_clear(network: Network, place: Place) -> Bool {
  opaque
  every point: Point {
    if network.fits(point) and place.zones.has(point) {
      not place.situation.at(point).lacks_timeout(network.model)
    }
  }
}

proof fn waits_alike(situation: Situation, point: Point, halves: Int) {
  require point.moments.size > 0
  claim situation.at(after_halves(point, halves)) == situation.at(point).after_halves(halves)
}

// A wait that's the longest that a bound allows ends at that bound's last moment.
proof fn ends_at_last_moment(situation: Situation, point: Point, test: ClockTest, halves: Int) {
  spec now = situation.at(point)

  require test.clock < now.clocks.size, meaning.is_upper_bound(test)
  require now.after_halves(halves).passes(test), not now.after_halves(halves + 1).passes(test)

  claim last_moment(test).halves_from(point) == halves
}

proof fn clears_place(network: Network, place: Place, timeouts: [Timeout]) {
  require network.is_stay(place.stay, place.situation)
  require every timeout in timeouts { is_real(network, place.situation, timeout) }
  require every machine, state in place.situation.states {
    every test in meaning.stay_of(network.model, machine, state) {
      is_ready_for(place.zones, place.stay, last_moment(test), timeouts)
    }
  }

  claim is_clear(network, place)

  prove every point: Point, wait: WaitLength {
    if network.fits(point) and place.zones.has(point) {
      not place.situation.at(point).lacks_timeout_after(network.model, wait.halves)
    }
  } by {
    now = place.situation.at(point)
    waits_alike(place.situation, point, wait.halves)
    waits_alike(place.situation, point, wait.halves + 1)
    prove every machine, state in place.situation.states {
      every test in meaning.stay_of(network.model, machine, state) {
        if now.after_halves(wait.halves).may_stay(network.model)
            and not now.after_halves(wait.halves + 1).passes(test) {
          not now.lacks_timeout_after(network.model, wait.halves)
        }
      }
    } by {
      ends_at_last_moment(place.situation, point, test, wait.halves)
      prove all_hold(place.stay, after_halves(point, wait.halves))
      prove any timeout in timeouts { timeout.is_due(last_moment(test), point) }
    }
  }
}

proof fn clears_every_run(network: Network, places: [Place]) {
  require search.is_exhausted(network, places), every place in places { is_clear(network, place) }
  claim runs.has_timeouts(network.model)

  prove every run: runs.Run {
    if run.scale > 0 and runs.reached(network.model, run.scale, run.steps) is some(now) {
      not now.lacks_timeout(network.model)
    }
  } by {
    search.holds_every_end(network, places, run)
  }
}
