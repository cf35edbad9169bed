import ./budget { OutOfBudget }
import ./parser
import ./zones { upper }

fn count_cases(condition: Str, wanted: Bool, size: Size = 100) -> Int {
  parsed = parser.parse("machine M \{ clock t, u state a state b a -> b when {condition} }")
  var budget = Budget(size)
  Situation { states: [0], values: [] }.cases(
    parsed.machines[0].edges[0].guard,
    wanted,
    edit budget,
  ).size
}

test "states are settled at once, and clocks are left as cases" {
  expect count_cases("M.b and t < 1s", true) == 0
  expect count_cases("M.a or t < 1s or u < 1s", true) == 1
  expect count_cases("M.a and t < 1s and u < 1s", false) == 2
  expect count_cases("t != 1s and u != 1s", true) == 4
}

test "bounds that touch contradict each other unless both are inclusive" {
  expect count_cases("t <= 1s and t >= 1s", true) == 1
  expect count_cases("t < 1s and t >= 1s", true) == 0
  expect count_cases("t <= 1s and not t <= 1s", true) == 0
}

expect count_cases("t != 1s and u != 1s", true, size: 2) fails OutOfBudget {}

fn up_to(clock: Size, ticks: Int) -> Case { [upper(clock, at_most(ticks))] }

test "a few pairs of cases are all kept in order, and more than a few are pruned" {
  var budget = Budget(100)
  firsts = [9, 8, 7, 6, 5, 1].map(ticks => up_to(1, ticks))
  seconds = [1, 2, 3, 4, 5].map(ticks => up_to(2, ticks))
  expect both(firsts, seconds, edit budget)
    == firsts.flat_map(first => seconds.map(second => first + second))
  expect both(firsts, seconds + [up_to(1, 1)], edit budget)
    == [up_to(1, 1), up_to(1, 9) + up_to(2, 5)]
}
