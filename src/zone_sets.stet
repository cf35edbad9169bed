// A union of zones, none of which includes another.
import ./zones { Point, Zone }

// Each zone keeps the slot that it was added at. A slot is emptied when a later zone includes it.
pub type ZoneSet { pub readonly slots: List<Zone?> = [] }

pub fn ZoneSet.new() -> ZoneSet { ZoneSet {} }

pub spec fn ZoneSet.has(self, point: Point) -> Bool {
  any slot in @slots { slot is some(zone) and zone.has(point) }
}

// Adds the zone in a new slot, unless one that's there includes it. Returns whether it did.
pub fn ZoneSet.add(edit self, take zone: Zone) -> Bool {
  claim every point: Point {
    if (old self).has(point) or (old zone).has(point) { @has(point) }
  }

  if @slots.any(slot => slot is some(kept) and kept.includes(zone)) { return false }
  for edit slot in @slots {
    if slot is some(kept) and zone.includes(kept) { slot = none }
  }

  @slots.push(zone)
  true
}
