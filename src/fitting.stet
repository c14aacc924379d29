// Finds a place for each item whose level or offset is left out.
import ./geometry { Span, Volume, opening_width }
import ./inventory { Item, Listing }
import ./rack { Cabinet, Device }

// The line leaves out the level, or the offset of a device that's narrower than the rack.
pub spec fn is_open(item: Item) -> Bool {
  item.level is none or (item.offset is none and item.width < opening_width)
}

// The device has all that its line gave, and is starred if the line left its place open.
pub spec fn is_as_listed(device: Device, item: Item) -> Bool {
  device.name == item.name
    and device.line == item.line
    and device.side == item.side
    and device.depth == item.depth
    and device.units.end - device.units.start == item.height
    and device.across.end - device.across.start == item.width
    and (item.level is none or item.level == device.units.start)
    and (item.offset is none or item.offset == device.across.start)
    and (item.offset is not none or 0 <= device.across.start <= max(opening_width - item.width, 0))
    and device.is_place_chosen == is_open(item)
}

// The sockets are left out until every device has its place, since many places may be tried.
fn device_at(item: Item, level: Int, offset: Int) -> Device {
  Device {
    name: item.name,
    line: item.line,
    side: item.side,
    units: Span { start: level, end: level + item.height },
    across: Span { start: offset, end: offset + item.width },
    depth: item.depth,
    is_place_chosen: has_open_place(item),
  }
}

fn has_open_place(item: Item) -> Bool {
  item.level is none or (item.offset is none and item.width < opening_width)
}

// The item's own settings allow this level and offset, and there it's inside and clear of the rest.
spec fn has_room(cabinet: Cabinet, taken: [Volume], item: Item, level: Int, offset: Int) -> Bool {
  front = if item.side is :front { 0 } else { cabinet.depth - item.depth }
  (item.level is none or item.level == level)
    and (item.offset is none or item.offset == offset)
    and 1 <= level
    and level + item.height - 1 <= cabinet.height
    and 0 <= offset
    and offset + item.width <= opening_width
    and item.depth <= cabinet.depth
    and every body in taken {
      level + item.height <= body.units.start
        or body.units.end <= level
        or offset + item.width <= body.across.start
        or body.across.end <= offset
        or front + item.depth <= body.along.start
        or body.along.end <= front
    }
}

// The greatest edge that's no more than `limit`, or else `floor`.
spec fn edge_before(edges: [Int], floor: Int, limit: Int) -> Int {
  claim floor <= result and (result == floor or (result <= limit and edges.has(result)))
  claim every edge in edges {
    if edge <= limit { edge <= result }
  }

  last = edges.last() else return floor
  rest = edge_before(edges[..edges.size - 1], floor, limit)
  if rest < last <= limit { last } else { rest }
}

// The leftmost place with room at this level. It always touches the cabinet or another device on
// the left, so only those are tried.
fn leftmost_fit(cabinet: Cabinet, taken: [Volume], item: Item, level: Int) -> Device? {
  proved require item.level is none or item.level == level
  claim if result is some(device) {
    is_as_listed(device, item)
      and device.units.start == level
      and has_room(cabinet, taken, item, level, device.across.start)
  }

  claim every offset: Int {
    if has_room(cabinet, taken, item, level, offset) {
      result is some(device) and device.across.start <= offset
    }
  }

  units = Span { start: level, end: level + item.height }
  neighbours = taken.filter(body => body.units.overlaps(units))
  offsets = if item.offset is some(offset) {
    [Int(offset)].list()
  } else {
    ascending([0] + neighbours.map(body => body.across.end))
  }

  prove every offset: Int {
    if has_room(cabinet, taken, item, level, offset) {
      any tried in offsets {
        tried <= offset and has_room(cabinet, taken, item, level, tried)
      }
    }
  } by {
    if item.offset is none {
      spec slid = edge_before(neighbours.map(body => body.across.end), 0, offset)
      prove has_room(cabinet, taken, item, level, slid)
    }
  }

  for offset in offsets {
    device = device_at(item, level, offset)
    body = device.body(cabinet)
    if cabinet.holds(body) and not neighbours.any(other => other.overlaps(body)) { return device }
  }

  none
}

// The lowest place that the item's own settings allow, and the leftmost at that level. It always
// rests on the cabinet's floor or on another device, so only those levels are tried.
fn first_fit(cabinet: Cabinet, taken: [Volume], item: Item) -> Device? {
  claim if result is some(device) {
    is_as_listed(device, item)
      and has_room(cabinet, taken, item, device.units.start, device.across.start)
  }

  claim every level: Int {
    every offset: Int {
      if has_room(cabinet, taken, item, level, offset) {
        result is some(device)
          and (device.units.start < level
            or (device.units.start == level and device.across.start <= offset))
      }
    }
  }

  levels = if item.level is some(level) {
    [Int(level)].list()
  } else {
    ascending([1] + taken.map(body => body.units.end))
  }

  prove every level: Int {
    every offset: Int {
      if has_room(cabinet, taken, item, level, offset) {
        any tried in levels {
          tried <= level and has_room(cabinet, taken, item, tried, offset)
        }
      }
    }
  } by {
    if item.level is none {
      spec slid = edge_before(taken.map(body => body.units.end), 1, level)
      prove has_room(cabinet, taken, item, slid, offset)
    }
  }

  for at, level in levels {
    invariant every tried in levels[..at] {
      every offset: Int { not has_room(cabinet, taken, item, tried, offset) }
    }

    if leftmost_fit(cabinet, taken, item, level) is some(device) { return device }
  }

  none
}

fn ascending(numbers: [Int]) -> List<Int> {
  claim every number in numbers { result.has(number) }
  claim every later in 0..result.size {
    every earlier in 0..later { result[earlier] <= result[later] }
  }

  Set.of(numbers).keys().sorted()
}

// The item at its own level, as far left or right as its line allows, whatever else is there.
pub fn furthest_left(item: Item) -> Device? { device_at(item, try item.level, item.offset else 0) }

pub fn furthest_right(item: Item) -> Device? {
  device_at(item, try item.level, item.offset else max(opening_width - item.width, 0))
}

// The place of each item whose line gives all of it, and none for the others.
pub fn given_places(items: [Item]) -> List<Device?> {
  claim result.size == items.size
  claim every at, item in items {
    if result[at] is some(device) {
      is_as_listed(device, item) and not is_open(item)
    } else {
      is_open(item)
    }
  }

  items.map(item => if has_open_place(item) { none } else { furthest_left(item) })
}

// None of these places sticks out, and no two overlap.
pub spec fn all_fit(cabinet: Cabinet, places: [Device?]) -> Bool {
  every at, place in places {
    if place is some(device) {
      cabinet.holds(device.body(cabinet)) and not is_in_the_way(cabinet, places, at, device)
    }
  }
}

// Something other than the item at `own` has some of the space that this device would need.
spec fn is_in_the_way(cabinet: Cabinet, places: [Device?], own: Int, device: Device) -> Bool {
  any at, place in places {
    at != own and place is some(other) and other.body(cabinet).overlaps(device.body(cabinet))
  }
}

// The place of some item was left open, and there's no room for it among the others' places.
pub spec fn is_one_crowded_out(listing: Listing, places: [Device?]) -> Bool {
  any at, item in listing.items {
    is_open(item) and is_crowded_out(listing.cabinet, places, at, item)
  }
}

spec fn is_crowded_out(cabinet: Cabinet, places: [Device?], own: Int, item: Item) -> Bool {
  every device: Device {
    if is_as_listed(device, item) and cabinet.holds(device.body(cabinet)) {
      is_in_the_way(cabinet, places, own, device)
    }
  }
}

// The first fit for the item at `own`, which has no place yet.
fn fit_among(cabinet: Cabinet, places: [Device?], own: Int, item: Item) -> Device? {
  proved require 0 <= own < places.size and places[own] is none
  claim if result is some(device) {
    is_as_listed(device, item)
      and cabinet.holds(device.body(cabinet))
      and not is_in_the_way(cabinet, places, own, device)
  } else {
    is_crowded_out(cabinet, places, own, item)
  }

  taken = places.filter_map(place => place?.body(cabinet))
  prove every device: Device {
    if is_as_listed(device, item)
        and cabinet.holds(device.body(cabinet))
        and not is_in_the_way(cabinet, places, own, device) {
      has_room(cabinet, taken, item, device.units.start, device.across.start)
    }
  }

  first_fit(cabinet, taken, item)
}

// Each item's place, or none if that was left open and it finds no room. Those with less freedom go
// first.
pub fn choose_places(listing: Listing) -> List<Device?> {
  claim result.size == listing.items.size
  claim every at, item in listing.items {
    if result[at] is some(device) {
      is_as_listed(device, item)
    } else {
      is_open(item) and is_crowded_out(listing.cabinet, result, at, item)
    }
  }

  claim if all_fit(listing.cabinet, given_places(listing.items)) {
    all_fit(listing.cabinet, result)
  }

  Listing { cabinet, items, .. } = listing
  var places = given_places(items)
  order = items.sorted_indexes((a, b) => a.level is not none and b.level is none)
  for turn, at in order {
    invariant every index in 0..items.size {
      if places[index] is some(device) { is_as_listed(device, items[index]) }
    }

    invariant every later in turn..order.size {
      is_open(items[order[later]]) == (places[order[later]] is none)
    }

    invariant every earlier in 0..turn {
      if places[order[earlier]] is none {
        is_open(items[order[earlier]])
          and is_crowded_out(cabinet, places, order[earlier], items[order[earlier]])
      }
    }

    item = items[at]
    if not has_open_place(item) { continue }
    places[at] = fit_among(cabinet, places, at, item)
  }

  places
}
