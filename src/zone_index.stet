// Lets a search through a list of zones skip those that are far from a given one.
//
// The zones are kept in a tree. Each fork parts its zones by the highest bit in which any of their
// bounds differ, so near ones stay together, whatever order they come in. A fork also has an
// envelope: the loosest and the tightest of each bound, among the zones that are still in it.
import ./bounds { Bound, at_most, is_nowhere_tighter }
import ./zones { Zone }

const leaf_size = 12

// How a zone in the list is to be related to a given one.
pub type Query = includes | is_included | overlaps

pub type ZoneIndex { root: Tree = :leaf([]) }

// A leaf has its zones' slots, in order. Only the root may be empty.
type Tree = leaf(List<Size>) | fork(Fork)

data Fork { split: Split, envelope: Envelope, last_slot: Size, halves: List<Tree> }
data Split { cell: Size, bit: Int }
data Envelope { loosest: List<Bound>, tightest: List<Bound> }

pub fn ZoneIndex.new() -> ZoneIndex { ZoneIndex {} }

// Call this after a zone is added to the end of the list. It has to differ from all the others.
pub fn ZoneIndex.add_last(edit self, slots: [Zone?]) {
  slot = slots.size - 1
  cells = cells_of(slots, slot)
  nearest = @root.nearest(cells) else slot
  @root.add(slots, slot, split_between(cells, cells_of(slots, nearest)))
}

// Call this before a slot is emptied.
pub fn ZoneIndex.remove(edit self, slots: [Zone?], slot: Size) { @root.remove(slots, slot) }

// The last slot that's a match. Those that are plainly not related as the query asks aren't tried.
pub fn ZoneIndex.last_match(self, query: Query, zone: Zone, is_match: fn(Size) -> Bool) -> Size? {
  claim if result is some(slot) { is_match(slot) }

  @root.last_match(0, query, zone, is_match)
}

// This only looks at the slots from `first` on.
fn Tree.last_match(
  self,
  first: Size,
  query: Query,
  zone: Zone,
  is_match: fn(Size) -> Bool,
) -> Size? {
  claim if result is some(slot) { is_match(slot) }

  match self {
    :leaf(members) => members.last_where(slot => slot >= first and is_match(slot))
    :fork(fork) => {
      if fork.last_slot < first or not fork.envelope.may_match(query, zone) { return none }
      newer = Int(fork.halves[1].last_slot() == fork.last_slot)
      found = fork.halves[newer].last_match(first, query, zone, is_match)
      fork.halves[1 - newer].last_match(found else first, query, zone, is_match) else found
    }
  }
}

fn Tree.last_slot(self) -> Size {
  match self {
    :leaf(members) => members.last() else panic("a half is never empty")
    :fork(fork) => fork.last_slot
  }
}

// A slot in the leaf that these bounds lead to. No zone shares more of their high bits.
fn Tree.nearest(self, cells: [Bound]) -> Size? {
  match self {
    :leaf(members) => members.last()
    :fork(fork) => fork.halves[fork.split.side(cells)].nearest(cells)
  }
}

// `parting` is where the new zone first differs from the nearest.
fn Tree.add(edit self, slots: [Zone?], slot: Size, parting: Split) {
  cells = cells_of(slots, slot)
  match edit self {
    :leaf(members) => {
      members.push(slot)
      if members.size <= leaf_size { return }
      envelope = envelope_of(slots, members)
      split = split_between(envelope.loosest, envelope.tightest)
      self = fork_of(slots, split, List.filled_by(2, side => {
        Tree.leaf(members.filter(member => split.side(cells_of(slots, member)) == side))
      }))
    }
    :fork(fork) if not parting.comes_before(fork.split) => {
      fork.envelope.enclose(cells, cells)
      fork.last_slot = slot
      fork.halves[fork.split.side(cells)].add(slots, slot, parting)
    }
    :fork(_) => {
      var halves: List<Tree> = [replace(edit self, :leaf([]))]
      halves.insert(parting.side(cells), :leaf([slot]))
      self = fork_of(slots, parting, halves)
    }
  }
}

fn Tree.remove(edit self, slots: [Zone?], slot: Size) {
  match edit self {
    :leaf(members) => members.retain(member => member != slot)
    :fork(fork) => {
      var halves = replace(edit fork.halves, [])
      side = fork.split.side(cells_of(slots, slot))
      halves[side].remove(slots, slot)
      is_emptied = halves[side] is :leaf([])
      self = if is_emptied { halves.remove(1 - side) } else { fork_of(slots, fork.split, halves) }
    }
  }
}

fn fork_of(slots: [Zone?], split: Split, take halves: List<Tree>) -> Tree {
  var envelope = halves[0].envelope(slots)
  other = halves[1].envelope(slots)
  envelope.enclose(other.loosest, other.tightest)
  last_slot = max(halves[0].last_slot(), halves[1].last_slot())
  :fork(Fork { split, envelope, last_slot, halves })
}

fn Tree.envelope(self, slots: [Zone?]) -> Envelope {
  match self {
    :fork(fork) => fork.envelope
    :leaf(members) => envelope_of(slots, members)
  }
}

fn envelope_of(slots: [Zone?], members: [Size]) -> Envelope {
  first = cells_of(slots, members[0])
  var envelope = Envelope { loosest: first, tightest: first }
  for member in members[1..] {
    cells = cells_of(slots, member)
    envelope.enclose(cells, cells)
  }

  envelope
}

fn cells_of(slots: [Zone?], slot: Size) -> [Bound] {
  zone = slots[slot] else panic("an empty slot isn't in the tree")
  zone.cells
}

// The highest bit in which any bound differs, in the first cell where it does.
fn split_between(first: [Bound], second: [Bound]) -> Split {
  var widest = Split { cell: 0, bit: -1 }
  for cell, bound in first {
    bit = (bound.bits() ^ second[cell].bits()).bit_width() - 1
    if bit > widest.bit { widest = Split { cell, bit } }
  }

  widest
}

fn Split.comes_before(self, other: Split) -> Bool {
  @bit > other.bit or (@bit == other.bit and @cell < other.cell)
}

fn Split.side(self, cells: [Bound]) -> Int { Int((cells[@cell].bits() >> @bit) & 1) }

fn Envelope.enclose(edit self, loosest: [Bound], tightest: [Bound]) {
  for at in 0..loosest.size {
    if @loosest[at].is_tighter_than(loosest[at]) { @loosest[at] = loosest[at] }
    if tightest[at].is_tighter_than(@tightest[at]) { @tightest[at] = tightest[at] }
  }
}

fn Envelope.may_match(self, query: Query, zone: Zone) -> Bool {
  match query {
    :includes => is_nowhere_tighter(@loosest, zone.cells)
    :is_included => is_nowhere_tighter(zone.cells, @tightest)
    :overlaps => {
      for at, bound in @loosest {
        opposite = zone.at(at % zone.width, at / zone.width)
        if bound.plus(opposite).is_tighter_than(at_most(0)) { return false }
      }

      true
    }
  }
}
