// Puts the items of an inventory in their rack, and explains why if they don't fit.
import ./geometry { Span, Volume, opening_width }
import ./inventory { Item, Listing, Problem }
import ./panel { Panels }
import ./rack { Cabinet, Device, Rack }
import ./wording { file_stem, units_text }

pub data Refusal { problems: List<Problem> }

// The device has all that its line gave, and is starred if the line left its place open.
spec fn is_as_listed(device: Device, item: Item) -> Bool {
  device.name == item.name
    and device.line == item.line
    and device.side == item.side
    and device.depth == item.depth
    and device.units.end - device.units.start == item.height
    and device.across.end - device.across.start == item.width
    and (item.level is none or item.level == device.units.start)
    and (item.offset is none or item.offset == device.across.start)
    and device.is_place_chosen
      == (item.level is none or (item.offset is none and item.width < opening_width))
}

spec fn has_listed_sockets(device: Device, item: Item) -> Bool {
  panel.are_as_listed(device.panels.face, item.face, item.order)
    and panel.are_as_listed(device.panels.back, item.back, item.order)
}

// There's one device for each item, in the same order, and no other.
spec fn are_the_items(devices: [Device], items: [Item]) -> Bool {
  devices.size == items.size and every at, item in items {
    is_as_listed(devices[at], item) and has_listed_sockets(devices[at], item)
  }
}

pub spec fn is_built_from(rack: Rack, listing: Listing) -> Bool {
  rack.cabinet == listing.cabinet and are_the_items(rack.devices, listing.items)
}

// The sockets are left out until every device has its place, since many places may be tried.
fn device_at(item: Item, level: Int, offset: Int) -> Device {
  Device {
    name: item.name,
    line: item.line,
    side: item.side,
    units: Span { start: level, end: level + item.height },
    across: Span { start: offset, end: offset + item.width },
    depth: item.depth,
    is_place_chosen: has_open_place(item),
  }
}

fn has_open_place(item: Item) -> Bool {
  item.level is none or (item.offset is none and item.width < opening_width)
}

// The item's own settings allow this level and offset, and there it's inside and clear of the rest.
spec fn has_room(cabinet: Cabinet, taken: [Volume], item: Item, level: Int, offset: Int) -> Bool {
  front = if item.side is :front { 0 } else { cabinet.depth - item.depth }
  (item.level is none or item.level == level)
    and (item.offset is none or item.offset == offset)
    and 1 <= level
    and level + item.height - 1 <= cabinet.height
    and 0 <= offset
    and offset + item.width <= opening_width
    and item.depth <= cabinet.depth
    and every body in taken {
      level + item.height <= body.units.start
        or body.units.end <= level
        or offset + item.width <= body.across.start
        or body.across.end <= offset
        or front + item.depth <= body.along.start
        or body.along.end <= front
    }
}

// The greatest edge that's no more than `limit`, or else `floor`.
spec fn edge_before(edges: [Int], floor: Int, limit: Int) -> Int {
  claim floor <= result and (result == floor or (result <= limit and edges.has(result)))
  claim every edge in edges {
    if edge <= limit { edge <= result }
  }

  last = edges.last() else return floor
  rest = edge_before(edges[..edges.size - 1], floor, limit)
  if rest < last <= limit { last } else { rest }
}

// The leftmost place with room at this level. It always touches the cabinet or another device on
// the left, so only those are tried.
fn leftmost_fit(cabinet: Cabinet, taken: [Volume], item: Item, level: Int) -> Device? {
  proved require item.level is none or item.level == level
  claim if result is some(device) {
    is_as_listed(device, item)
      and device.units.start == level
      and has_room(cabinet, taken, item, level, device.across.start)
  }

  claim every offset: Int {
    if has_room(cabinet, taken, item, level, offset) {
      result is some(device) and device.across.start <= offset
    }
  }

  units = Span { start: level, end: level + item.height }
  neighbours = taken.filter(body => body.units.overlaps(units))
  offsets = if item.offset is some(offset) {
    [Int(offset)].list()
  } else {
    ascending([0] + neighbours.map(body => body.across.end))
  }

  prove every offset: Int {
    if has_room(cabinet, taken, item, level, offset) {
      any tried in offsets {
        tried <= offset and has_room(cabinet, taken, item, level, tried)
      }
    }
  } by {
    if item.offset is none {
      spec slid = edge_before(neighbours.map(body => body.across.end), 0, offset)
      prove has_room(cabinet, taken, item, level, slid)
    }
  }

  for offset in offsets {
    device = device_at(item, level, offset)
    body = device.body(cabinet)
    if cabinet.holds(body) and not neighbours.any(other => other.overlaps(body)) { return device }
  }

  none
}

// The lowest place that the item's own settings allow, and the leftmost at that level. It always
// rests on the cabinet's floor or on another device, so only those levels are tried.
fn first_fit(cabinet: Cabinet, taken: [Volume], item: Item) -> Device? {
  claim if result is some(device) {
    is_as_listed(device, item)
      and has_room(cabinet, taken, item, device.units.start, device.across.start)
  }

  claim every level: Int {
    every offset: Int {
      if has_room(cabinet, taken, item, level, offset) {
        result is some(device)
          and (device.units.start < level
            or (device.units.start == level and device.across.start <= offset))
      }
    }
  }

  levels = if item.level is some(level) {
    [Int(level)].list()
  } else {
    ascending([1] + taken.map(body => body.units.end))
  }

  prove every level: Int {
    every offset: Int {
      if has_room(cabinet, taken, item, level, offset) {
        any tried in levels {
          tried <= level and has_room(cabinet, taken, item, tried, offset)
        }
      }
    }
  } by {
    if item.level is none {
      spec slid = edge_before(taken.map(body => body.units.end), 1, level)
      prove has_room(cabinet, taken, item, slid, offset)
    }
  }

  for at, level in levels {
    invariant every tried in levels[..at] {
      every offset: Int { not has_room(cabinet, taken, item, tried, offset) }
    }

    if leftmost_fit(cabinet, taken, item, level) is some(device) { return device }
  }

  none
}

fn ascending(numbers: [Int]) -> List<Int> {
  claim every number in numbers { result.has(number) }
  claim every later in 0..result.size {
    every earlier in 0..later { result[earlier] <= result[later] }
  }

  Set.of(numbers).keys().sorted()
}

// The item at its own level, whether or not it fits there, so that what it clashes with can be
// named.
fn at_given_level(item: Item) -> Device? { device_at(item, try item.level, item.offset else 0) }

// The place of each item whose line gives all of it, and none for the others.
fn given_places(items: [Item]) -> List<Device?> {
  items.map(item => if has_open_place(item) { none } else { at_given_level(item) })
}

// Each item's place, or none if it has no level and finds no room. Those with less freedom go
// first.
fn choose_places(listing: Listing) -> List<Device?> {
  claim result.size == listing.items.size
  claim every at, item in listing.items {
    if result[at] is some(device) { is_as_listed(device, item) }
  }

  var places = given_places(listing.items)
  for has_level in [true, false] {
    for at, item in listing.items {
      if not has_open_place(item) or (item.level is not none) != has_level { continue }
      taken = places.filter_map(place => place?.body(listing.cabinet))
      places[at] = first_fit(listing.cabinet, taken, item) else at_given_level(item)
    }
  }

  places
}

data Arrangement { devices: List<Device>, left_over: List<Item> }

fn arrange(listing: Listing) -> Arrangement {
  claim if result.left_over.is_empty() { are_the_items(result.devices, listing.items) }

  var devices = List<Device>(), left_over = List<Item>()
  for at, place in choose_places(listing) {
    invariant if left_over.is_empty() { are_the_items(devices, listing.items[..at]) }

    item = listing.items[at]
    if place is some(device) {
      devices.push(Device { ..device, panels: Panels(item.face, item.back, item.order) })
    } else {
      left_over.push(item)
    }
  }

  Arrangement { devices, left_over }
}

fn no_room_problem(cabinet: Cabinet, item: Item) -> Problem {
  size = "{item.height}U, {item.width} mm wide, {item.depth} mm deep"
  message = "'{item.name}' ({size}) finds no room at the {item.side} of rack '{cabinet.name}'"
  Problem { line: item.line, message }
}

// Widths and offsets are checked as they're read, so only the depth or the height can be at fault.
fn sticking_out_problem(cabinet: Cabinet, device: Device) -> Problem {
  message = if device.depth > cabinet.depth {
    "'{device.name}' is {device.depth} mm deep, but rack '{cabinet.name}' has {cabinet.depth} mm"
  } else {
    "'{device.name}' needs {units_text(device.units)}, but rack '{cabinet.name}' ends at U{cabinet.height}"
  }

  Problem { line: device.line, message }
}

fn clash_problem(cabinet: Cabinet, first: Device, second: Device) -> Problem {
  units = units_text(first.units.shared_with(second.units))
  width = first.across.shared_with(second.across).length()
  depths = if first.side == second.side {
    "both are mounted at the {first.side}"
  } else {
    "their depths add up to {first.depth + second.depth} mm in a rack of {cabinet.depth} mm"
  }

  pair = "'{second.name}' clashes with '{first.name}' (line {first.line}) at {units}"
  Problem { line: second.line, message: "{pair}: their widths overlap by {width} mm, and {depths}" }
}

// Fails with every problem that the rack has, in the order of the inventory's lines.
pub fn build(listing: Listing) -> Rack {
  claim if succeeds { is_built_from(result, listing) }
  claim if fails refusal { not refusal.problems.is_empty() }

  cabinet = listing.cabinet
  Arrangement { devices, left_over } = arrange(listing)
  var problems = left_over.map(item => no_room_problem(cabinet, item))
  {
    rack = Rack(cabinet, devices)
    if problems.is_empty() { return rack }
  } catch misfit {
    for device in misfit.sticking_out { problems.push(sticking_out_problem(cabinet, device)) }
    for clash in misfit.clashes {
      problems.push(clash_problem(cabinet, devices[clash.first], devices[clash.second]))
    }
  }

  fail Refusal { problems: problems.sorted_by(problem => problem.line) }
}

// One rack's sheets must never be saved over another's.
fn naming_problems(listings: [Listing]) -> List<Problem> {
  var first_lines = Map<Text, Int>(), problems = List<Problem>()
  for listing in listings {
    name = listing.cabinet.name
    first_line = first_lines.get_or_insert(file_stem(name), listing.line)
    if first_line == listing.line { continue }
    message = "rack '{name}' would have the same file names as the rack on line {first_line}"
    problems.push(Problem { line: listing.line, message })
  }

  problems
}

// Reads an inventory. Fails with its first mistake of form, or else with all that doesn't fit.
pub fn racks_in(text: Str) -> List<Rack> {
  // No rack is left out, and each has just the devices that were listed for it.
  claim if succeeds {
    inventory.parse(text) returns listings
      and result.size == listings.size
      and every at, listing in listings { is_built_from(result[at], listing) }
  }

  listings = inventory.parse(text) catch problem { fail Refusal { problems: [problem] } }
  if listings.is_empty() {
    fail Refusal { problems: [Problem { line: 1, message: "the inventory has no rack" }] }
  }

  var racks = List<Rack>(), problems = naming_problems(listings)
  for at, listing in listings {
    invariant if problems.is_empty() {
      racks.size == at and every done in 0..at { is_built_from(racks[done], listings[done]) }
    }

    racks.push(build(listing)) catch refusal { problems.extend(refusal.problems) }
  }

  if not problems.is_empty() { fail Refusal { problems } }
  racks
}
