// Works out the largest time that each clock may yet be compared with. Past that, its exact value
// makes no difference, and a search can forget it.
import ./cases { zone_clock }
import ./model { ClockTest, Machine, Model }

// One ceiling for each of a zone's clocks, which is none if the clock will be reset unread.
pub type Row = List<Int?>

pub type Ceilings { everywhere: Row, by_machine_and_state: List<List<Row>> }

// `watched` are tests that may be made in any state.
pub fn Ceilings.new(model: Model, width: Size, watched: [ClockTest]) -> Ceilings {
  Ceilings {
    everywhere: row_of(watched, width),
    by_machine_and_state: model.machines.map(machine => rows_of(machine, width)),
  }
}

// A machine may read another's clock, so each clock takes the highest ceiling that any has for it.
pub fn Ceilings.at(self, states: [Size]) -> Row {
  var row = copy @everywhere
  for machine, state in states {
    _ = raise_row(edit row, @by_machine_and_state[machine][state], except: [])
  }

  row
}

fn rows_of(machine: Machine, width: Size) -> List<Row> {
  var rows = machine.states.map(state => row_of(state.stay, width))
  for edge in machine.edges {
    _ = raise_row(edit rows[edge.from], row_of(edge.guard.clock_tests(), width), except: [])
  }

  // What's needed after an edge is needed before it too, unless the edge resets that clock.
  var has_changed = true
  while has_changed {
    has_changed = false
    for edge in reverse machine.edges {
      later = copy rows[edge.to]
      has_changed |= raise_row(edit rows[edge.from], later, except: edge.resets.map(zone_clock))
    }
  }

  rows
}

fn row_of(tests: [ClockTest], width: Size) -> Row {
  var row: Row = List.filled(width, none)
  for test in tests { _ = raise(edit row[zone_clock(test.clock)], test.time) }
  row
}

// These return whether anything rose.
fn raise_row(edit row: Row, other: Row, except: [Size]) -> Bool {
  var has_risen = false
  for clock, ceiling in other {
    if ceiling is some(time) and not except.has(clock) { has_risen |= raise(edit row[clock], time) }
  }

  has_risen
}

fn raise(edit ceiling: Int?, time: Int) -> Bool {
  if ceiling is some(known) and known >= time { return false }
  ceiling = time
  true
}
