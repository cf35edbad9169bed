import ./bounds { at_most, below }
import ./zones { lower, upper }

test "a strict bound is passed by a millisecond if there's room" {
  legs = [Leg { constraints: [lower(1, below(-2_000_000))], resets: [] }]
  expect solve(legs, 2) == Schedule { places: 0, delays: [2_001_000] }
}

test "a later bound can hold an earlier step back" {
  legs = [
    Leg { constraints: [], resets: [2] },
    Leg { constraints: [lower(1, at_most(-11)), upper(2, at_most(3))], resets: [] },
  ]
  expect solve(legs, 3) == Schedule { places: 0, delays: [1000, 0] }
  pinned = [legs[0], legs[1], Leg { constraints: [upper(1, at_most(11))], resets: [] }]
  expect solve(pinned, 3) == Schedule { places: 0, delays: [8, 3, 0] }
}

test "many delays above zero fit inside one tick" {
  leg = Leg { constraints: [lower(2, below(0)), upper(1, below(1))], resets: [2] }
  expect solve(List.filled(9, leg), 3) == Schedule { places: 1, delays: List.filled(9, i128(1)) }
  expect solve(List.filled(10, leg), 3) == Schedule { places: 2, delays: List.filled(10, i128(1)) }
}

type Clock = Int where 0 <= it <= 2
type Small = Int where -3 <= it <= 3
data Draft { left: Clock, right: Clock, ticks: Small, is_strict: Bool }
data LegDraft { first: Draft, second: Draft?, reset: Clock }

fn Draft.constraint(self) -> Constraint {
  bound = if @is_strict { below(@ticks) } else { at_most(@ticks) }
  Constraint { left: @left, right: @right, bound }
}

fn LegDraft.drafts(self) -> List<Draft> {
  if @second is some(second) { [@first, second] } else { [@first] }
}

test "delays are found just when zones say that there are some, and they keep every bound" (
  drafts: List<LegDraft>,
) {
  // A leg that zones find impossible is tried at the end of the path, and then left out.
  var zone = zones.at_zero(3), legs = List<Leg>(), kept = List<LegDraft>()
  for draft in drafts {
    leg = Leg {
      constraints: draft.drafts().map(each => each.constraint()),
      resets: if draft.reset == 0 { [] } else { [draft.reset] },
    }

    var next = copy zone
    next.let_time_pass()
    if not next.constrain_all(leg.constraints) {
      expect solve(legs + [leg], 3) is none
      continue
    }

    for clock in leg.resets { next.reset(clock) }
    zone = next
    legs.push(leg)
    kept.push(draft)
  }

  schedule = solve(legs, 3) else panic("no delays were found")
  var clocks = [i128(0); 3]
  for at, draft in kept {
    expect schedule.delays[at] >= 0
    for clock in 1..3 { clocks[clock] += schedule.delays[at] }
    for each in draft.drafts() {
      gap = clocks[each.left] - clocks[each.right]
      limit = each.ticks * 10.pow(schedule.places)
      expect gap < limit or (gap == limit and not each.is_strict)
    }

    clocks[draft.reset] = 0
  }
}
