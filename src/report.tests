import ./parser
import ./replay { Run, TimedStep }

// It may take its steps in any order and after any delays, and every run breaks its limit.
const anything_goes = """
  signal go
  machine M \{ state a
    a -> a
    a -> a
    a -> a send go }
  machine Ear \{ state a
    a -> a receive go
    a -> a receive go }
  limit l: never M.a
  """

table Choice     | edge: Size | receiver_edge: Size? {
  first          | 0          | none
  second         | 1          | none
  heard          | 2          | 0
  heard_by_rival | 2          | 1
}

type Delay = Int where 0 <= it <= 2
type Repeats = Int where 1 <= it <= 4
data Burst { choice: Choice, delay: Delay, repeats: Repeats }

// The rows of a trace, folded plainly, with one space between columns. Delays are in seconds.
fn plain_rows(taken: [(Choice, Int)]) -> List<Text> {
  var rows: List<Text> = ["delay time step"], time = 0
  for alike in taken.chunks_by(step => step) {
    for at, (choice, delay) in alike {
      time += delay
      if alike.size >= 3 and at < alike.size - 1 { continue }
      sends = if choice.receiver_edge is none { "" } else { ", sends go" }
      repeats = if alike.size >= 3 { ", {alike.size} times" } else { "" }
      rows.push("+{delay}s {time}s M: a -> a{sends} (line {3 + choice.edge}){repeats}")
      edge = choice.receiver_edge else continue
      rows.push("Ear: a -> a, receives go (line {7 + edge})")
    }
  }

  if taken.is_empty() { rows.push("+0s 0s (the machines start)") }
  rows
}

test "any run is printed as a plain version folds it" (bursts: List<Burst>) {
  taken = bursts.flat_map(burst => List.filled(burst.repeats, (burst.choice, Int(burst.delay))))
  steps = taken.map(((choice, delay)) => {
    var actions: List<Action> = [Action { machine: 0, edge: choice.edge }]
    if choice.receiver_edge is some(edge) { actions.push(Action { machine: 1, edge }) }
    TimedStep { delay: delay * 1_000_000, actions }
  })

  parsed = parser.parse(anything_goes)
  trace = replay.confirm(parsed, :limit(parsed.limits[0].rule), Run { places: 0, steps })
  printed = steps_text(parsed, trace)
  expect printed.lines().map(line => line.words().list().join(" ")) == plain_rows(taken)
}
