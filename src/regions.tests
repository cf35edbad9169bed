// A slow and plain checker to compare with, which uses no zones, and none of the program's logic.
//
// It visits regions one at a time. Clock values behave alike if they have the same whole ticks, and
// their fractions are in the same order (Alur and Dill, 1994).
import graph
import ./model { Condition, Deadline, Edge, Event, Model, Relation, Rule, Sum }
import ./random_models { longest_time }
import ./replay { Snapshot }

// `rank` is 0 for a whole number of ticks, and otherwise its fraction's place among the clocks'.
data Reading { whole: Int = 0, rank: Int = 0 }

const too_long = Reading { whole: longest_time + 1 }

// The last clock is this checker's own. A run may pick any one trigger to time with it.
data Region { states: List<Size>, values: List<Int>, clocks: List<Reading>, is_timing: Bool }

// A deadline is idle if it never starts to run.
pub type Answer = broken | kept | idle

pub fn answer(model: Model, rule: Rule) -> Answer {
  found = reachable(model, rule).keys()
  if found.any(region => region.breaks(model, rule)) { return :broken }
  if rule is :deadline(_) and not found.any(region => region.is_timing) { :idle } else { :kept }
}

fn Region.breaks(self, model: Model, rule: Rule) -> Bool {
  match rule {
    :forbid(condition) => @holds(condition)
    :deadline(deadline) => {
      too_late: Relation = if deadline.is_strict { :at_least } else { :more }
      @is_timing and @compare(model.clocks.size, too_late, deadline.time)
    }
  }
}

// The longest wait is `ticks` long, or comes as near to that as you like.
pub type Longest = no_wait | exactly(ticks: Int) | just_under(ticks: Int) | endless

// This lets the checker's clock tick for as long as a trigger is unanswered, and counts the ticks.
pub fn longest_wait(model: Model, deadline: Deadline) -> Longest {
  ticker = model.clocks.size
  var waiting = reachable(model, :deadline(deadline))
    .keys()
    .filter(region => region.is_timing and region.clocks[ticker] == Reading {})
  var numbers = Map.of_pairs(List.filled_by(waiting.size, at => (waiting[at], at)))
  var links = List<(Int, Int, Bool)>(), from = 0
  while from < waiting.size {
    for (next, ticks) in waiting[from].still_waiting(model, deadline) {
      to = numbers.get_or_insert(next, waiting.size)
      if to == waiting.size { waiting.push(next) }
      links.push((from, to, ticks))
    }

    from += 1
  }

  shape = graph.Graph.from_edges(waiting.size, links.map(link => (link.0, link.1)))
    else panic("links join regions")
  circles = shape.strongly_connected_components().labels
  if links.any(link => link.2 and circles[link.0] == circles[link.1]) { return :endless }

  var counts = List.filled(waiting.size, 0), has_changed = true
  while has_changed {
    has_changed = false
    for (source, target, ticks) in links {
      has_changed |= counts[source] + Int(ticks) > counts[target]
      counts[target] = max(counts[target], counts[source] + Int(ticks))
    }
  }

  waits = List.filled_by(waiting.size, at => (counts[at], waiting[at].clocks[ticker].rank > 0))
  (whole, has_fraction) = waits.max() else return :no_wait
  if has_fraction { :just_under(whole + 1) } else { :exactly(whole) }
}

// The regions that come next without a response, and whether the checker's clock ticks on the way.
fn Region.still_waiting(self, model: Model, deadline: Deadline) -> List<(Region, Bool)> {
  var found = List<(Region, Bool)>(), later = @later()
  ticks = replace(edit later.clocks[model.clocks.size].whole, 0) == 1
  if later.may_stay(model) { found.push((later, ticks)) }
  for step in @steps(model) {
    next = @after(model, step) else continue
    if not next.shows(deadline.response, step[0].1.sends) { found.push((next, false)) }
  }

  found
}

pub fn has_faulty_step(model: Model) -> Bool {
  reachable(model, none).keys().any(region => {
    region.steps(model).any(step => region.after(model, step) is none)
  })
}

pub fn lacks_timeout(model: Model) -> Bool {
  reachable(model, none).keys().any(region => {
    late = region.running_out(model)
    not late.is_empty() and not region.can_move_any(model, late)
  })
}

// The machines whose `while` runs out first from this moment, unless one has an edge of its own to
// take, now or then. The moment's clocks count `scale` to a tick.
pub fn without_timeout(model: Model, moment: Snapshot, scale: i128) -> List<Size>? {
  start = region_at(moment, scale)
  var last = copy start
  while last.running_out(model).is_empty() {
    if last.later() == last { return none }
    last = last.later()
  }

  late = last.running_out(model)
  if start.can_move_any(model, late) or last.can_move_any(model, late) { none } else { late }
}

// The machines that may not stay for the next region.
fn Region.running_out(self, model: Model) -> List<Size> {
  later = @later()
  List.filled_by(model.machines.size, machine => Size(machine)).filter(machine => {
    not model.machines[machine].states[@states[machine]].stay.all(test => later.holds(:clock(test)))
  })
}

fn Region.can_move_any(self, model: Model, machines: [Size]) -> Bool {
  @steps(model).any(step => machines.has(step[0].0))
}

pub fn can_stop_time(model: Model) -> Bool {
  not stuck_regions(model, first_region(model)).is_empty()
}

// Whether no run from this moment lets a tick pass. Its clocks count `scale` to a tick.
pub fn has_time_stopped(model: Model, moment: Snapshot, scale: i128) -> Bool {
  start = region_at(moment, scale)
  stuck_regions(model, start).has(start)
}

fn region_at(moment: Snapshot, scale: i128) -> Region {
  readings = moment.clocks.map(clock => {
    rank = moment.clocks.count(other => 0 < other % scale <= clock % scale)
    if clock > longest_time * scale {
      too_long
    } else {
      Reading { whole: Int(clock / scale), rank }
    }
  })

  var start = Region {
    states: moment.states,
    values: moment.values,
    clocks: readings + [Reading {}],
    is_timing: false,
  }

  start.renumber()
  start
}

// This lets the checker's clock tick for ever, and works back from the regions where it does.
fn stuck_regions(model: Model, take start: Region) -> List<Region> {
  ticker = model.clocks.size
  start.clocks[ticker] = Reading {}
  var sources = Map.of_pairs([(start, List<Region>())])
  var pending: List<Region> = [start], ticking = List<Region>()
  while pending.pop() is some(region) {
    var successors = region.steps(model).filter_map(step => region.after(model, step))
    var later = region.later()
    if later.may_stay(model) {
      if later.clocks[ticker].whole == 1 { ticking.push(region) }
      later.clocks[ticker].whole = 0
      successors.push(later)
    }

    for next in successors {
      if not sources.has(next) { pending.push(next) }
      sources.get_or_insert(next, []).push(region)
    }
  }

  while ticking.pop() is some(region) {
    if sources.swap_remove(region) is some(earlier) { ticking.append(earlier) }
  }

  sources.keys()
}

fn first_region(model: Model) -> Region {
  Region {
    states: model.machines.map(_ => Size(0)),
    values: model.variables.map(variable => variable.initial),
    clocks: List.filled(model.clocks.size, Reading {}) + [too_long],
    is_timing: false,
  }
}

fn reachable(model: Model, rule: Rule?) -> Set<Region> {
  var seen = Set<Region>(), pending = observed(rule, none, none, first_region(model))
  while pending.pop() is some(region) {
    if seen.has(region) { continue }
    seen.add(region)
    if region.later().may_stay(model) { pending.push(region.later()) }
    for step in region.steps(model) {
      next = region.after(model, step) else continue
      pending.append(observed(rule, region, step[0].1.sends, next))
    }
  }

  seen
}

// The region after a step, both with and without timing its trigger, if it has one.
fn observed(rule: Rule?, before: Region?, sent: Size?, take next: Region) -> List<Region> {
  some(:deadline(deadline)) = rule else return [next]
  if next.shows(deadline.response, sent) {
    next.is_timing = false
    next.clocks[next.clocks.size - 1] = too_long
    next.renumber()
  }

  is_old_news = deadline.trigger is :condition(condition)
    and before is some(earlier)
    and earlier.holds(condition)
  is_met = deadline.response is :condition(condition) and next.holds(condition)
  if next.is_timing or is_old_news or is_met or not next.shows(deadline.trigger, sent) {
    return [next]
  }

  var timing = Region { ..next, is_timing: true }
  timing.clocks[timing.clocks.size - 1] = Reading {}
  [next, timing]
}

fn Region.shows(self, event: Event, sent: Size?) -> Bool {
  match event {
    :signal(signal) => sent == signal
    :condition(condition) => @holds(condition)
  }
}

// Each step is a list of machines and their edges.
fn Region.steps(self, model: Model) -> List<List<(Int, Edge)>> {
  enabled = List.filled_by(model.machines.size, machine => {
    model.machines[machine].edges.filter(
      edge => edge.from == @states[machine] and @holds(edge.guard)
    )
  })

  var steps = List<List<(Int, Edge)>>()
  for machine, edges in enabled {
    for edge in edges.filter(each => each.receives is none) {
      var variants: List<List<(Int, Edge)>> = [[(machine, edge)]]
      for other, choices in enabled {
        ready = choices.filter(choice => choice.receives == edge.sends)
        if edge.sends is none or other == machine or ready.is_empty() { continue }
        variants = variants.flat_map(step => ready.map(choice => step + [(other, choice)]))
      }

      steps.append(variants)
    }
  }

  steps
}

// This is none if the step is faulty.
fn Region.after(self, model: Model, step: [(Int, Edge)]) -> Region? {
  var next = copy self
  for (machine, edge) in step {
    next.states[machine] = edge.to
    for clock in edge.resets { next.clocks[clock] = Reading {} }
    for update in edge.updates {
      value = next.total(update.value)
      variable = model.variables[update.variable]
      if value < variable.low or value > variable.high { return none }
      next.values[update.variable] = value
    }
  }

  next.renumber()
  if next.may_stay(model) { next } else { none }
}

// The next region that time leads to.
fn Region.later(self) -> Region {
  has_whole = @clocks.any(clock => clock != too_long and clock.rank == 0)
  highest = @clocks.map(clock => clock.rank).max()
  var next = copy self
  for edit clock in next.clocks {
    if clock == too_long { continue }
    if has_whole {
      clock.rank += 1
    } else if clock.rank == highest {
      clock = Reading { whole: clock.whole + 1 }
    }

    if clock.whole == longest_time and clock.rank > 0 { clock = too_long }
  }

  next.renumber()
  next
}

fn Region.renumber(edit self) {
  var ranks = @clocks.map(clock => clock.rank) + [0]
  ranks.sort()
  ranks.dedup()
  for edit clock in @clocks { clock.rank = ranks.count(rank => rank < clock.rank) }
}

fn Region.may_stay(self, model: Model) -> Bool {
  for at, machine in model.machines {
    if not machine.states[@states[at]].stay.all(test => @holds(:clock(test))) { return false }
  }

  true
}

fn Region.holds(self, condition: Condition) -> Bool {
  match condition {
    :in_state(machine, state) => @states[machine] == state
    :clock(test) => @compare(test.clock, test.relation, test.time)
    :values(left, relation, right) => allows(relation, @total(left) - @total(right))
    :negation(inner) => not @holds(inner)
    :all(parts) => parts.all(part => @holds(part))
    :any(parts) => parts.any(part => @holds(part))
  }
}

fn Region.compare(self, clock: Size, relation: Relation, time: Int) -> Bool {
  allows(relation, 2 * (@clocks[clock].whole - time) + Int(@clocks[clock].rank > 0))
}

fn allows(relation: Relation, difference: Int) -> Bool {
  if difference < 0 { return relation is :less | :at_most | :unequal }
  if difference > 0 { return relation is :more | :at_least | :unequal }
  relation is :at_most | :equal | :at_least
}

fn Region.total(self, sum: Sum) -> Int {
  var total = 0
  for (operands, sign) in [(sum.added, 1), (sum.subtracted, -1)] {
    for operand in operands {
      total += sign * match operand {
        :number(number) => number
        :variable(at) => @values[at]
      }
    }
  }

  total
}
