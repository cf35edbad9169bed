// Follows a deadline through a search. One clock is enough, since the oldest trigger that's still
// unanswered is the first to be late, and a response answers them all.
import ./budget { Budget }
import ./cases { Situation }
import ./meaning { Instant, is_timeless }
import ./model { ClockTest, Condition, Deadline }
import ./zones { Point }

pub type WaitEffect = idle | started | continuing

// What a step does to the wait. At the start of a run, `before` is none.
pub fn wait_after(
  deadline: Deadline,
  before: Situation?,
  sent: Size?,
  after: Situation,
  edit budget: Budget,
) -> WaitEffect {
  proved require is_timeless(deadline.trigger), is_timeless(deadline.response)
  claim if succeeds { Budget.spend never failed }
  claim if succeeds {
    now = without_clocks(after)
    was = if before is some(earlier) { some(without_clocks(earlier)) } else { none }
    goes_on = before is some(earlier) and earlier.is_waiting and not now.answers(deadline, sent)
    (result is :continuing) == goes_on
      and (result is :started) == (not goes_on and now.triggers(deadline, was, sent))
  }

  if deadline.response is :condition(wanted) and holds(wanted, after, edit budget) { return :idle }
  is_answered = deadline.response is :signal(signal) and sent == signal
  if before is some(earlier) and earlier.is_waiting and not is_answered { return :continuing }

  is_triggered = match deadline.trigger {
    :signal(signal) => sent == signal
    :condition(condition) => {
      has_held = before is some(earlier) and holds(condition, earlier, edit budget)
      not has_held and holds(condition, after, edit budget)
    }
  }

  if is_triggered { :started } else { :idle }
}

pub spec fn without_clocks(situation: Situation) -> Instant {
  situation.at(Point { moments: [0, 0], scale: 1 })
}

pub proof fn ignores_clocks(deadline: Deadline, situation: Situation, point: Point) {
  require is_timeless(deadline.trigger), is_timeless(deadline.response)
  claim if deadline.trigger is :condition(condition) {
    situation.at(point).holds(condition) == without_clocks(situation).holds(condition)
  }

  claim if deadline.response is :condition(condition) {
    situation.at(point).holds(condition) == without_clocks(situation).holds(condition)
  }

  if deadline.trigger is :condition(condition) {
    meaning.ignores_clocks(condition, situation.at(point), without_clocks(situation))
  }

  if deadline.response is :condition(condition) {
    meaning.ignores_clocks(condition, situation.at(point), without_clocks(situation))
  }
}

fn holds(condition: Condition, situation: Situation, edit budget: Budget) -> Bool {
  proved require meaning.reads_first_clocks(condition, 0)
  claim if succeeds { result == without_clocks(situation).holds(condition) }

  not situation.cases(condition, true, edit budget).is_empty()
}

// The test that a clock passes while a response would still be in time.
pub fn in_time(deadline: Deadline, clock: Size) -> ClockTest {
  claim result.clock == clock
  claim every point: Point {
    waited = point.gap(clock + 1, 0).units
    allowed = deadline.time * point.scale
    cases.passes_at(result, point)
      == if deadline.is_strict { waited < allowed } else { waited <= allowed }
  }

  ClockTest {
    clock,
    relation: if deadline.is_strict { :less } else { :at_most },
    time: deadline.time,
  }
}
