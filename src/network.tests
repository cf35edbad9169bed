import ./bounds { at_most, below }
import ./parser
import ./zones { Constraint }

test "a signal reaches whoever is ready, and is lost just where they aren't" {
  parsed = parser.parse("""
    signal go
    machine Sender \{ state a state b a -> b send go a -> a receive go }
    machine Early \{ clock t state a state b a -> b receive go when t < 4us reset t }
    machine Busy \{ state a state b b -> a receive go }
    limit any: never Busy.b
    """)
  goal = Goal.limit(parsed.limits[0].rule)
  network = Network(parsed, goal)
  var budget = Budget(100)
  sends = Action { machine: 0, edge: 0 }
  heard = Move {
    actions: [sends, Action { machine: 1, edge: 0 }],
    guard: [Constraint { left: 1, right: 0, bound: below(4) }],
    resets: [1],
  }

  lost = Move { actions: [sends], guard: [Constraint { left: 0, right: 1, bound: at_most(-4) }] }
  start = network.start(edit budget)
  outlook = network.outlook(start, edit budget)
  expect outlook.moves.map(((move, _)) => move) == [heard, lost]
  expect outlook.moves.map(((_, target)) => target.states) == [[1, 1, 0], [1, 0, 0]]
  expect outlook.endings.is_empty()
}
