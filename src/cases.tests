import ./budget { OutOfBudget }
import ./parser

fn count_cases(condition: Str, wanted: Bool, size: Size = 100) -> Int {
  parsed = parser.parse("machine M \{ clock t, u state a state b a -> b when {condition} }")
  var budget = Budget(size)
  Situation { states: [0], values: [] }.cases(
    parsed.machines[0].edges[0].guard,
    wanted,
    edit budget,
  ).size
}

test "states are settled at once, and clocks are left as cases" {
  expect count_cases("M.b and t < 1s", true) == 0
  expect count_cases("M.a or t < 1s or u < 1s", true) == 1
  expect count_cases("M.a and t < 1s and u < 1s", false) == 2
  expect count_cases("t != 1s and u != 1s", true) == 4
}

test "bounds that touch contradict each other unless both are inclusive" {
  expect count_cases("t <= 1s and t >= 1s", true) == 1
  expect count_cases("t < 1s and t >= 1s", true) == 0
  expect count_cases("t <= 1s and not t <= 1s", true) == 0
}

expect count_cases("t != 1s and u != 1s", true, size: 2) fails OutOfBudget {}
