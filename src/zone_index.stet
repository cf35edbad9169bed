// Lets a search through a list of zones skip whole blocks of them.
//
// Zones that are found one after another tend to be alike. So each block of 8, 64, 512 and so on
// has an envelope: the loosest and the tightest of each bound, among the zones that are still in
// it. A block that has been emptied has none.
import ./bounds { Bound, at_most }
import ./zones { Zone }

const fan_out = 8

// How a zone in the list is to be related to a given one.
pub type Query = includes | is_included | overlaps

pub type ZoneIndex { levels: List<List<Envelope?>> = [] }

data Envelope { loosest: List<Bound>, tightest: List<Bound> }

pub fn ZoneIndex.new() -> ZoneIndex { ZoneIndex {} }

// Call this after a slot is added to the end of the list, or emptied.
pub fn ZoneIndex.note_change(edit self, slots: [Zone?], slot: Size) {
  var level = 0, span = fan_out
  while slot / span < slots.size / span {
    block = slot / span
    var envelope: Envelope? = none
    for at in block * fan_out..(block + 1) * fan_out {
      if level == 0 {
        if slots[at] is some(zone) { enclose(edit envelope, zone.cells, zone.cells) }
      } else if @levels[level - 1][at] is some(inner) {
        enclose(edit envelope, inner.loosest, inner.tightest)
      }
    }

    if level == @levels.size { @levels.push([]) }
    @levels[level].grow_to(block + 1, none)
    @levels[level][block] = envelope
    level += 1
    span *= fan_out
  }
}

fn enclose(edit envelope: Envelope?, loosest: [Bound], tightest: [Bound]) {
  edit outer = envelope else {
    envelope = Envelope { loosest, tightest }
    return
  }

  for at in 0..loosest.size {
    if outer.loosest[at].is_tighter_than(loosest[at]) { outer.loosest[at] = loosest[at] }
    if tightest[at].is_tighter_than(outer.tightest[at]) { outer.tightest[at] = tightest[at] }
  }
}

// The last slot before `before` that can't be ruled out.
pub fn ZoneIndex.last_candidate(self, before: Size, query: Query, zone: Zone) -> Size? {
  claim if result is some(slot) { slot < before }

  var end = before
  while end > 0 { end -= @skippable(end, query, zone) else return end - 1 }

  none
}

// The size of the largest block that ends here and has no match, if there is one.
fn ZoneIndex.skippable(self, end: Size, query: Query, zone: Zone) -> Size? {
  var levels = 0, span: Size = 1
  while end % (span * fan_out) == 0 {
    levels += 1
    span *= fan_out
  }

  for level in reverse 0..levels {
    envelope = @levels[level][end / span - 1] else return span
    if not envelope.may_match(query, zone) { return span }
    span /= fan_out
  }

  none
}

fn Envelope.may_match(self, query: Query, zone: Zone) -> Bool {
  match query {
    :includes => is_nowhere_tighter(@loosest, zone.cells)
    :is_included => is_nowhere_tighter(zone.cells, @tightest)
    :overlaps => {
      for at, bound in @loosest {
        opposite = zone.at(at % zone.width, at / zone.width)
        if bound.plus(opposite).is_tighter_than(at_most(0)) { return false }
      }

      true
    }
  }
}

fn is_nowhere_tighter(outer: [Bound], inner: [Bound]) -> Bool {
  for at, bound in outer {
    if bound.is_tighter_than(inner[at]) { return false }
  }

  true
}
