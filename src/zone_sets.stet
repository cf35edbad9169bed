// A union of zones, none of which includes another.
import ./budget { Budget }
import ./zone_index { Query, ZoneIndex }
import ./zones { Point, Zone }

// Each zone keeps the slot that it was added at. A slot is emptied when a later zone includes it.
pub type ZoneSet { pub readonly slots: List<Zone?> = [], index: ZoneIndex = ZoneIndex() }

pub fn ZoneSet.new() -> ZoneSet { ZoneSet {} }

pub spec fn ZoneSet.has(self, point: Point) -> Bool {
  any slot in @slots { slot is some(zone) and zone.has(point) }
}

// What adding zones does: no point is lost, and no slot gets another zone.
pub spec fn ZoneSet.follows(self, earlier: ZoneSet) -> Bool {
  @slots.size >= earlier.slots.size
    and (every at, slot in earlier.slots { @slots[at] is none or @slots[at] == slot })
    and every point: Point {
      if earlier.has(point) { @has(point) }
    }
}

// Adds the zone in a new slot, unless one that's there includes it. Returns whether it did.
pub fn ZoneSet.add(edit self, take zone: Zone) -> Bool {
  claim every point: Point {
    if (old zone).has(point) { @has(point) }
  }

  claim @slots.size == (old @slots).size + Int(result), @follows(old self)

  if @last_match(@slots.size, :includes, zone) is not none { return false }
  var end = @slots.size
  while @last_match(end, :is_included, zone) is some(slot) {
    @index.remove(@slots, slot)
    @slots[slot] = none
    end = slot
  }

  @slots.push(zone)
  @index.add_last(@slots)
  true
}

// The last slot before `before` whose zone is related to this one as the query asks.
fn ZoneSet.last_match(self, before: Size, query: Query, zone: Zone) -> Size? {
  claim if result is some(slot) { slot < before and @is_match(slot, query, zone) }

  @index.last_match(query, zone, slot => slot < before and @is_match(slot, query, zone))
}

fn ZoneSet.is_match(self, slot: Size, query: Query, zone: Zone) -> Bool {
  kept = @slots[slot] else return false
  match query {
    :includes => kept.includes(zone)
    :is_included => zone.includes(kept)
    :overlaps => kept.overlaps(zone)
  }
}

// The smallest zone that includes the set, unless that's empty.
pub fn ZoneSet.hull(self) -> Zone? {
  var hull: Zone? = none
  for slot in @slots {
    zone = slot else continue
    if edit hull is some(joined) { joined.join(zone) } else { hull = zone }
  }

  hull
}

// Some points of the zone that aren't in the set, if there are any.
pub fn ZoneSet.missing_part(self, take zone: Zone, edit budget: Budget) -> Zone? {
  claim if succeeds { Budget.spend never failed }

  // Each piece comes with the number of slots that are still to be taken away from it.
  var pieces: List<(Zone, Size)> = [(zone, @slots.size)]
  while pieces.pop() is some((piece, end)) {
    if @last_match(end, :includes, piece) is not none { continue }
    slot = @last_match(end, :overlaps, piece) else return piece
    cover = @slots[slot] else panic("an empty slot matches nothing")
    for rest in take piece.without(cover) {
      budget.spend()
      pieces.push((rest, slot))
    }
  }

  none
}
