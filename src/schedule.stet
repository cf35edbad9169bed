// Chooses exact delays for a path.
//
// Each clock is the time since some earlier leg ended, so each constraint bounds the difference
// between two legs' ends. Those are solved on a grid, on which a strict bound is an inclusive one
// that's a step tighter. The grid is made finer until there's a solution.
import ./bounds { Bound }
import ./times { ticks_per_millisecond }
import ./zones { Constraint, zero_clock }

// A delay, after which the constraints have to hold, and then some clocks are reset.
pub data Leg { constraints: List<Constraint>, resets: List<Size> }

// One delay for each leg, in ticks with `places` decimal places.
pub data Schedule { places: Size, delays: List<i128> }

// The times that are a multiple of `step`, in ticks with `places` decimal places.
data Grid { step: Int, places: Size }

// Returns the earliest times on the coarsest grid that has any, or none if no delays would do.
pub fn solve(legs: [Leg], width: Size) -> Schedule? {
  var grid = Grid { step: ticks_per_millisecond, places: 0 }
  loop {
    if solve_on(grid, legs, width) is some(delays) {
      return Schedule { places: grid.places, delays }
    }

    // A cycle of bounds has at most one for each moment. If it leaves any slack, that's at least
    // a tick, so a grid this fine has a step to spare for every strict bound in it.
    if 10.pow(grid.places) > legs.size + 1 { return none }
    if grid.step > 1 { grid.step /= 10 } else { grid.places += 1 }
  }
}

// The largest difference on the grid that the bound allows.
fn Grid.largest(self, bound: Bound) -> i128 {
  units = i128(bound.ticks()) * 10.pow(@places) - Int(bound.is_strict())
  units.floor_div(@step) * @step
}

fn solve_on(grid: Grid, legs: [Leg], width: Size) -> List<i128>? {
  var system = System { moments: List.filled(legs.size + 1, Ties {}) }
  var last_reset = List.filled(width, Size(0))
  for at, leg in legs {
    last_reset[zero_clock] = at + 1
    system.require_gap(at, at + 1, 0)
    for each in leg.constraints {
      system.require_gap(last_reset[each.right], last_reset[each.left], grid.largest(each.bound))
    }

    for clock in leg.resets { last_reset[clock] = at + 1 }
  }

  times = try system.earliest_times()
  List.filled_by(legs.size, at => times[at + 1] - times[at])
}

// Moment 0 is the start, and each leg ends at the next.
type System { moments: List<Ties>, is_contradictory: Bool = false }

// How a moment is tied to earlier ones: it's at most so long after some, and some are at most so
// long after it.
data Ties { ceilings: List<Tie> = [], floors: List<Tie> = [] }
data Tie { earlier: Size, gap: i128 }

// Requires that the time of moment `left`, less that of `right`, is at most `gap`.
fn System.require_gap(edit self, left: Size, right: Size, gap: i128) {
  if left > right {
    add_tie(edit @moments[left].ceilings, Tie { earlier: right, gap })
  } else if left < right {
    add_tie(edit @moments[right].floors, Tie { earlier: left, gap })
  } else if gap < 0 {
    @is_contradictory = true
  }
}

fn add_tie(edit ties: List<Tie>, tie: Tie) {
  edit known = ties.first_where(each => each.earlier == tie.earlier) else return ties.push(tie)
  known.gap = min(known.gap, tie.gap)
}

// Going backward, hands what each moment needs on to the earlier ones. Going forward, there's then
// always room to put each at its highest floor. A moment is tied to at most one other for each
// clock, so the work grows only in step with the path.
fn System.earliest_times(edit self) -> List<i128>? {
  for moment in reverse 1..@moments.size {
    ties = copy @moments[moment]
    for floor in ties.floors {
      for ceiling in ties.ceilings {
        @require_gap(floor.earlier, ceiling.earlier, floor.gap + ceiling.gap)
      }
    }
  }

  if @is_contradictory { return none }
  var times = List<i128>()
  for ties in @moments {
    var time: i128 = 0
    for floor in ties.floors { time = max(time, times[floor.earlier] - floor.gap) }
    times.push(time)
  }

  times
}
