// What a model means. Claims about the search and about the replay are both stated in these terms,
// so nothing here knows of zones, or calls any of the program's code.
import ./model { ClockTest, Condition, Operand, Relation, Sum }

// Everything about the machines at one moment. Clocks count in `scale`ths of a tick, and a scale
// can be any size, so they can show any fraction.
pub spec data Instant { states: List<Size>, values: List<Int>, clocks: List<Int>, scale: Int }

pub spec fn compares(left: Int, relation: Relation, right: Int) -> Bool {
  match relation {
    :less => left < right
    :at_most => left <= right
    :equal => left == right
    :unequal => left != right
    :at_least => left >= right
    :more => left > right
  }
}

pub spec fn total(sum: Sum, values: [Int]) -> Int {
  sum.added.sum(operand => amount(operand, values))
    - sum.subtracted.sum(operand => amount(operand, values))
}

pub spec fn amount(operand: Operand, values: [Int]) -> Int {
  match operand {
    :number(number) => number
    :variable(variable) => values.get(variable) else 0
  }
}

pub spec fn Instant.passes(self, test: ClockTest) -> Bool {
  compares(@clocks.get(test.clock) else 0, test.relation, test.time * @scale)
}

pub spec fn Instant.holds(self, condition: Condition) -> Bool {
  match condition {
    :in_state(machine, state) => @states.get(machine) == state
    :clock(test) => @passes(test)
    :values(left, relation, right) =>
      compares(total(left, @values), relation, total(right, @values))
    :negation(inner) => not @holds(inner)
    :all(parts) => every part in parts { @holds(part) }
    :any(parts) => any part in parts { @holds(part) }
  }
}

// The condition reads none but the first `count` clocks.
pub spec fn reads_first_clocks(condition: Condition, count: Int) -> Bool {
  match condition {
    :in_state(_, _) | :values(_, _, _) => true
    :clock(test) => test.clock < count
    :negation(inner) => reads_first_clocks(inner, count)
    :all(parts) | :any(parts) => every part in parts { reads_first_clocks(part, count) }
  }
}
