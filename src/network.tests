import random
import ./bounds { at_most, below }
import ./parser
import ./zones { Constraint }

test "a signal reaches whoever is ready, and is lost just where they aren't" {
  parsed = parser.parse("""
    signal go
    machine Sender \{ state a state b a -> b send go a -> a receive go }
    machine Early \{ clock t state a state b a -> b receive go when t < 4us reset t }
    machine Busy \{ state a state b b -> a receive go }
    limit any: never Busy.b
    """)
  goal = Goal.limit(parsed.limits[0].rule)
  network = Network(parsed, goal)
  var budget = Budget(100)
  sends = Action { machine: 0, edge: 0 }
  heard = Move {
    actions: [sends, Action { machine: 1, edge: 0 }],
    guard: [Constraint { left: 1, right: 0, bound: below(4) }],
    resets: [1],
  }

  lost = Move { actions: [sends], guard: [Constraint { left: 0, right: 1, bound: at_most(-4) }] }
  start = network.start(edit budget)
  outlook = network.outlook(start, edit budget)
  expect outlook.moves.map(((move, _)) => move) == [heard, lost]
  expect outlook.moves.map(((_, target)) => target.states) == [[1, 1, 0], [1, 0, 0]]
  expect outlook.endings.is_empty()
}

// Each row has a minute of its own and any threshold, and they come in any order.
fn table_rows(seed: Int, count: Int) -> List<Text> {
  var rng = random.new(seed), rows = List<Text>()
  for n in 0..count {
    quiet = "quiet {if rng.chance(0.5) { ">" } else { ">=" }} {1 + rng.below(60)}s"
    var parts: List<Text> = ["total >= {n}min", "total < {n + 1}min", quiet]
    rng.shuffle(edit parts)
    rows.push(parts.join(" and "))
  }

  rng.shuffle(edit rows)
  rows
}

type RowCount = Int where 1 <= it <= 24

// What a table leaves out is at most a box for each row, and one before and one after them all.
// Up to 32 more may be left over from its first few rows.
test "the moves of a table grow only in step with its rows, however it's written" (
  seed: Int,
  count: RowCount,
) {
  rows = table_rows(seed, count)
  edges = each(
    rows.map(row => "a -> a receive go when {row}").join(" "),
    "a -> a receive go when {rows.join(" or ")}",
    "a -> a when not ({rows.join(" or ")})",
  )
  parsed = parser.parse("""
    signal go
    machine Sender \{ state a a -> a send go }
    machine Table \{ clock total, quiet state a {edges} }
    """)
  goal = Goal.soundness
  network = Network(parsed, goal)
  var budget = Budget(5000)
  moves = network.outlook(network.start(edit budget), edit budget).moves
  expect moves.size <= 2 * count + 3 + 32
  expect moves.all(((move, _)) => move.guard.size <= 4)
}
