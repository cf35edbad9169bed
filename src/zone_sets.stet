// A union of zones, none of which includes another.
import ./budget { Budget }
import ./zones { Point, Zone }

// Each zone keeps the slot that it was added at. A slot is emptied when a later zone includes it.
pub type ZoneSet { pub readonly slots: List<Zone?> = [] }

pub fn ZoneSet.new() -> ZoneSet { ZoneSet {} }

pub spec fn ZoneSet.has(self, point: Point) -> Bool {
  any slot in @slots { slot is some(zone) and zone.has(point) }
}

// Adds the zone in a new slot, unless one that's there includes it. Returns whether it did.
pub fn ZoneSet.add(edit self, take zone: Zone) -> Bool {
  claim every point: Point {
    if (old self).has(point) or (old zone).has(point) { @has(point) }
  }

  if @slots.any(slot => slot is some(kept) and kept.includes(zone)) { return false }
  for edit slot in @slots {
    if slot is some(kept) and zone.includes(kept) { slot = none }
  }

  @slots.push(zone)
  true
}

// The smallest zone that includes the set, unless that's empty.
pub fn ZoneSet.hull(self) -> Zone? {
  var hull: Zone? = none
  for slot in @slots {
    zone = slot else continue
    if edit hull is some(joined) { joined.join(zone) } else { hull = zone }
  }

  hull
}

// Some points of the zone that aren't in the set, if there are any.
pub fn ZoneSet.missing_part(self, take zone: Zone, edit budget: Budget) -> Zone? {
  // Each piece comes with the first slot that's still to be taken away from it.
  var pieces: List<(Zone, Size)> = [(zone, 0)]
  while pieces.pop() is some((piece, first)) {
    if @slots[first..].any(slot => slot is some(kept) and kept.includes(piece)) { continue }
    (at, cover) = @first_overlap(piece, first) else return piece
    for rest in take piece.without(cover) {
      budget.spend()
      pieces.push((rest, at + 1))
    }
  }

  none
}

fn ZoneSet.first_overlap(self, zone: Zone, first: Size) -> (Size, read Zone)? {
  for at in first..@slots.size {
    if @slots[at] is some(kept) and kept.overlaps(zone) { return (at, kept) }
  }

  none
}
