// Why an exhausted search has missed nothing.
part of search

// Every slot that has been explored has had all of its points followed.
spec fn is_settled(places: [Place]) -> Bool {
  opaque
  every number in 0..places.size {
    every slot in 0..places[number].explored { is_slot_followed(places, number, slot) }
  }
}

spec fn is_slot_followed(places: [Place], number: Int, slot: Int) -> Bool {
  0 <= number < places.size
    and 0 <= slot < places[number].zones.slots.size
    and if places[number].zones.slots[slot] is some(zone) {
      every point: Point {
        if zone.has(point) { is_followed(places, number, point) }
      }
    }
}

// A place with slots still to explore is in the queue for each.
spec fn Search.is_queue_right(self) -> Bool {
  every number in 0..@places.size {
    @places[number].explored + @queue.count(each => each == number)
      >= @places[number].zones.slots.size
  }
}

// Places are only added to, and new ones have nothing explored.
spec fn grows(earlier: [Place], later: [Place]) -> Bool {
  earlier.size <= later.size
    and (every number in earlier.size..later.size { later[number].explored == 0 })
    and every number in 0..earlier.size {
      later[number].situation == earlier[number].situation
        and later[number].stay == earlier[number].stay
        and later[number].explored == earlier[number].explored
        and later[number].zones.follows(earlier[number].zones)
        and (earlier[number].survey is none or later[number].survey == earlier[number].survey)
    }
}

spec fn Search.continues(self, earlier: Search) -> Bool {
  grows(earlier.places, @places)
    and identical(@network, earlier.network)
    and (if earlier.is_queue_right() { @is_queue_right() })
    and (if earlier.queue.first() is some(first) { @queue.first() == first })
}

// What holds each time that a node has been explored.
spec fn Search.is_under_way(self) -> Bool {
  opaque
  @places.size > 0
    and @network.is_start(@places[0].situation)
    and @is_queue_right()
    and is_settled(@places)
    and every point: Point {
      if is_start(point, @network.width) { has_arrived(@places, 0, point) }
    }
}

proof fn stays_under_way(earlier: Search, later: Search) {
  require earlier.is_under_way(), later.continues(earlier)
  claim later.is_under_way()

  stays_settled(earlier.places, later.places)
}

proof fn ends_exhausted(search: Search) {
  require search.is_under_way(), search.queue.is_empty()
  claim is_exhausted(search.network, search.places)
}

proof fn continues_twice(first: Search, second: Search, third: Search) {
  require second.continues(first), third.continues(second)
  claim third.continues(first)
}

proof fn keeps_arrivals(earlier: [Place], later: [Place]) {
  require grows(earlier, later)
  claim every number in 0..earlier.size, point: Point {
    if has_arrived(earlier, number, point) { has_arrived(later, number, point) }
  }
}

proof fn stays_settled(earlier: [Place], later: [Place]) {
  require grows(earlier, later), is_settled(earlier)
  claim is_settled(later)
  claim every point: Point {
    if has_arrived(earlier, 0, point) { has_arrived(later, 0, point) }
  }
}

proof fn settles_one_more(earlier: [Place], later: [Place], number: Int) {
  require 0 <= number < earlier.size, later.size == earlier.size
  require is_settled(earlier), is_slot_followed(earlier, number, earlier[number].explored)
  require every at in 0..earlier.size {
    later[at].stay == earlier[at].stay
      and later[at].survey == earlier[at].survey
      and identical(later[at].zones, earlier[at].zones)
      and later[at].explored == earlier[at].explored + if at == number { 1 } else { 0 }
  }

  claim is_settled(later)
  claim every point: Point {
    if has_arrived(earlier, 0, point) { has_arrived(later, 0, point) }
  }
}
