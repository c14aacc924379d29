// Puts the items of an inventory in their rack, and explains why if they don't fit.
import ./geometry { Span, Volume, opening_width }
import ./inventory { Item, Listing, Problem }
import ./panel { Panels }
import ./rack { Cabinet, Device, DoesNotFit, Rack }
import ./wording { file_stem, units_text }

pub data Refusal { problems: List<Problem> }

// The line leaves out the level, or the offset of a device that's narrower than the rack.
spec fn is_open(item: Item) -> Bool {
  item.level is none or (item.offset is none and item.width < opening_width)
}

// The device has all that its line gave, and is starred if the line left its place open.
spec fn is_as_listed(device: Device, item: Item) -> Bool {
  device.name == item.name
    and device.line == item.line
    and device.side == item.side
    and device.depth == item.depth
    and device.units.end - device.units.start == item.height
    and device.across.end - device.across.start == item.width
    and (item.level is none or item.level == device.units.start)
    and (item.offset is none or item.offset == device.across.start)
    and device.is_place_chosen == is_open(item)
}

spec fn has_listed_sockets(device: Device, item: Item) -> Bool {
  panel.are_as_listed(device.panels.face, item.face, item.order)
    and panel.are_as_listed(device.panels.back, item.back, item.order)
}

// There's one device for each item, in the same order, and no other.
spec fn are_the_items(devices: [Device], items: [Item]) -> Bool {
  devices.size == items.size and every at, item in items {
    is_as_listed(devices[at], item) and has_listed_sockets(devices[at], item)
  }
}

pub spec fn is_built_from(rack: Rack, listing: Listing) -> Bool {
  rack.cabinet == listing.cabinet and are_the_items(rack.devices, listing.items)
}

// The sockets are left out until every device has its place, since many places may be tried.
fn device_at(item: Item, level: Int, offset: Int) -> Device {
  Device {
    name: item.name,
    line: item.line,
    side: item.side,
    units: Span { start: level, end: level + item.height },
    across: Span { start: offset, end: offset + item.width },
    depth: item.depth,
    is_place_chosen: has_open_place(item),
  }
}

fn has_open_place(item: Item) -> Bool {
  item.level is none or (item.offset is none and item.width < opening_width)
}

// The item's own settings allow this level and offset, and there it's inside and clear of the rest.
spec fn has_room(cabinet: Cabinet, taken: [Volume], item: Item, level: Int, offset: Int) -> Bool {
  front = if item.side is :front { 0 } else { cabinet.depth - item.depth }
  (item.level is none or item.level == level)
    and (item.offset is none or item.offset == offset)
    and 1 <= level
    and level + item.height - 1 <= cabinet.height
    and 0 <= offset
    and offset + item.width <= opening_width
    and item.depth <= cabinet.depth
    and every body in taken {
      level + item.height <= body.units.start
        or body.units.end <= level
        or offset + item.width <= body.across.start
        or body.across.end <= offset
        or front + item.depth <= body.along.start
        or body.along.end <= front
    }
}

// The greatest edge that's no more than `limit`, or else `floor`.
spec fn edge_before(edges: [Int], floor: Int, limit: Int) -> Int {
  claim floor <= result and (result == floor or (result <= limit and edges.has(result)))
  claim every edge in edges {
    if edge <= limit { edge <= result }
  }

  last = edges.last() else return floor
  rest = edge_before(edges[..edges.size - 1], floor, limit)
  if rest < last <= limit { last } else { rest }
}

// The leftmost place with room at this level. It always touches the cabinet or another device on
// the left, so only those are tried.
fn leftmost_fit(cabinet: Cabinet, taken: [Volume], item: Item, level: Int) -> Device? {
  proved require item.level is none or item.level == level
  claim if result is some(device) {
    is_as_listed(device, item)
      and device.units.start == level
      and has_room(cabinet, taken, item, level, device.across.start)
  }

  claim every offset: Int {
    if has_room(cabinet, taken, item, level, offset) {
      result is some(device) and device.across.start <= offset
    }
  }

  units = Span { start: level, end: level + item.height }
  neighbours = taken.filter(body => body.units.overlaps(units))
  offsets = if item.offset is some(offset) {
    [Int(offset)].list()
  } else {
    ascending([0] + neighbours.map(body => body.across.end))
  }

  prove every offset: Int {
    if has_room(cabinet, taken, item, level, offset) {
      any tried in offsets {
        tried <= offset and has_room(cabinet, taken, item, level, tried)
      }
    }
  } by {
    if item.offset is none {
      spec slid = edge_before(neighbours.map(body => body.across.end), 0, offset)
      prove has_room(cabinet, taken, item, level, slid)
    }
  }

  for offset in offsets {
    device = device_at(item, level, offset)
    body = device.body(cabinet)
    if cabinet.holds(body) and not neighbours.any(other => other.overlaps(body)) { return device }
  }

  none
}

// The lowest place that the item's own settings allow, and the leftmost at that level. It always
// rests on the cabinet's floor or on another device, so only those levels are tried.
fn first_fit(cabinet: Cabinet, taken: [Volume], item: Item) -> Device? {
  claim if result is some(device) {
    is_as_listed(device, item)
      and has_room(cabinet, taken, item, device.units.start, device.across.start)
  }

  claim every level: Int {
    every offset: Int {
      if has_room(cabinet, taken, item, level, offset) {
        result is some(device)
          and (device.units.start < level
            or (device.units.start == level and device.across.start <= offset))
      }
    }
  }

  levels = if item.level is some(level) {
    [Int(level)].list()
  } else {
    ascending([1] + taken.map(body => body.units.end))
  }

  prove every level: Int {
    every offset: Int {
      if has_room(cabinet, taken, item, level, offset) {
        any tried in levels {
          tried <= level and has_room(cabinet, taken, item, tried, offset)
        }
      }
    }
  } by {
    if item.level is none {
      spec slid = edge_before(taken.map(body => body.units.end), 1, level)
      prove has_room(cabinet, taken, item, slid, offset)
    }
  }

  for at, level in levels {
    invariant every tried in levels[..at] {
      every offset: Int { not has_room(cabinet, taken, item, tried, offset) }
    }

    if leftmost_fit(cabinet, taken, item, level) is some(device) { return device }
  }

  none
}

fn ascending(numbers: [Int]) -> List<Int> {
  claim every number in numbers { result.has(number) }
  claim every later in 0..result.size {
    every earlier in 0..later { result[earlier] <= result[later] }
  }

  Set.of(numbers).keys().sorted()
}

// The item at its own level, whether or not it fits there, so that what it clashes with can be
// named.
fn at_given_level(item: Item) -> Device? { device_at(item, try item.level, item.offset else 0) }

// The place of each item whose line gives all of it, and none for the others.
fn given_places(items: [Item]) -> List<Device?> {
  claim result.size == items.size
  claim every at, item in items {
    if result[at] is some(device) {
      is_as_listed(device, item) and not is_open(item)
    } else {
      is_open(item)
    }
  }

  items.map(item => if has_open_place(item) { none } else { at_given_level(item) })
}

// None of these places sticks out, and no two overlap.
spec fn all_fit(cabinet: Cabinet, places: [Device?]) -> Bool {
  every at, place in places {
    if place is some(device) {
      cabinet.holds(device.body(cabinet)) and not is_in_the_way(cabinet, places, at, device)
    }
  }
}

// Something other than the item at `own` has some of the space that this device would need.
spec fn is_in_the_way(cabinet: Cabinet, places: [Device?], own: Int, device: Device) -> Bool {
  any at, place in places {
    at != own and place is some(other) and other.body(cabinet).overlaps(device.body(cabinet))
  }
}

// The place of some item was left open, and there's no room for it among the others' places.
spec fn is_one_crowded_out(listing: Listing, places: [Device?]) -> Bool {
  any at, item in listing.items {
    is_open(item) and is_crowded_out(listing.cabinet, places, at, item)
  }
}

spec fn is_crowded_out(cabinet: Cabinet, places: [Device?], own: Int, item: Item) -> Bool {
  every device: Device {
    if is_as_listed(device, item) and cabinet.holds(device.body(cabinet)) {
      is_in_the_way(cabinet, places, own, device)
    }
  }
}

// The first fit for the item at `own`, which has no place yet.
fn fit_among(cabinet: Cabinet, places: [Device?], own: Int, item: Item) -> Device? {
  proved require 0 <= own < places.size and places[own] is none
  claim if result is some(device) {
    is_as_listed(device, item)
      and cabinet.holds(device.body(cabinet))
      and not is_in_the_way(cabinet, places, own, device)
  } else {
    is_crowded_out(cabinet, places, own, item)
  }

  taken = places.filter_map(place => place?.body(cabinet))
  prove every device: Device {
    if is_as_listed(device, item)
        and cabinet.holds(device.body(cabinet))
        and not is_in_the_way(cabinet, places, own, device) {
      has_room(cabinet, taken, item, device.units.start, device.across.start)
    }
  }

  first_fit(cabinet, taken, item)
}

// Each item's place, or none if it has no level and finds no room. Those with less freedom go
// first.
fn choose_places(listing: Listing) -> List<Device?> {
  claim result.size == listing.items.size
  claim every at, item in listing.items {
    if result[at] is some(device) { is_as_listed(device, item) } else { item.level is none }
  }

  claim if all_fit(listing.cabinet, given_places(listing.items))
      and not is_one_crowded_out(listing, result) {
    all_fit(listing.cabinet, result) and every place in result { place is not none }
  }

  Listing { cabinet, items, .. } = listing
  var places = given_places(items)
  spec did_fit = all_fit(cabinet, places)
  order = items.sorted_indexes((a, b) => a.level is not none and b.level is none)
  for turn, at in order {
    invariant every index in 0..items.size {
      if places[index] is some(device) { is_as_listed(device, items[index]) }
    }

    invariant every later in turn..order.size {
      is_open(items[order[later]]) == (places[order[later]] is none)
    }

    invariant every earlier in 0..turn {
      places[order[earlier]] is not none or items[order[earlier]].level is none
    }

    invariant if did_fit and not is_one_crowded_out(listing, places) {
      all_fit(cabinet, places) and every earlier in 0..turn { places[order[earlier]] is not none }
    }

    item = items[at]
    if not has_open_place(item) { continue }
    places[at] = fit_among(cabinet, places, at, item) else at_given_level(item)
  }

  places
}

spec fn is_placed_as(device: Device, place: Device?) -> Bool {
  place is some(other) and device == Device { ..other, panels: device.panels }
}

// Every two of these places are among the devices, in the same order.
spec fn keeps_pairs(devices: [Device], places: [Device?]) -> Bool {
  every second in 0..places.size {
    every first in 0..second {
      if places[first] is not none and places[second] is not none {
        any later in 0..devices.size {
          any earlier in 0..later {
            is_placed_as(devices[earlier], places[first])
              and is_placed_as(devices[later], places[second])
          }
        }
      }
    }
  }
}

data Arrangement { devices: List<Device>, left_over: List<Item> }

fn arrange(listing: Listing) -> Arrangement {
  claim if result.left_over.is_empty() { are_the_items(result.devices, listing.items) }
  claim keeps_pairs(result.devices, choose_places(listing))
  claim if all_fit(listing.cabinet, choose_places(listing))
      and every place in choose_places(listing) { place is not none } {
    result.left_over.is_empty()
      and rack.are_inside(listing.cabinet, result.devices)
      and rack.are_apart(listing.cabinet, result.devices)
  }

  var devices = List<Device>(), left_over = List<Item>()
  places = choose_places(listing)
  for at, place in places {
    invariant keeps_pairs(devices, places[..at])
    invariant every done in places[..at] {
      done is none or any device in devices { is_placed_as(device, done) }
    }

    invariant if left_over.is_empty() { are_the_items(devices, listing.items[..at]) }
    invariant if left_over.is_empty() {
      every done in 0..at {
        places[done] is some(device)
          and devices[done].body(listing.cabinet) == device.body(listing.cabinet)
      }
    }

    item = listing.items[at]
    if place is some(device) {
      devices.push(Device { ..device, panels: Panels(item.face, item.back, item.order) })
    } else {
      left_over.push(item)
    }
  }

  Arrangement { devices, left_over }
}

fn no_room_problem(cabinet: Cabinet, item: Item) -> Problem {
  size = "{item.height}U, {item.width} mm wide, {item.depth} mm deep"
  message = "'{item.name}' ({size}) finds no room at the {item.side} of rack '{cabinet.name}'"
  Problem { line: item.line, message }
}

// Widths and offsets are checked as they're read, so only the depth or the height can be at fault.
fn sticking_out_problem(cabinet: Cabinet, device: Device) -> Problem {
  message = if device.depth > cabinet.depth {
    "'{device.name}' is {device.depth} mm deep, but rack '{cabinet.name}' has {cabinet.depth} mm"
  } else {
    "'{device.name}' needs {units_text(device.units)}, but rack '{cabinet.name}' ends at U{cabinet.height}"
  }

  Problem { line: device.line, message }
}

spec fn names_both(problem: Problem, first: Device, second: Device) -> Bool {
  problem.line == second.line
    and problem.message.contains(first.name)
    and problem.message.contains(second.name)
}

spec fn names_every_clash(problems: [Problem], cabinet: Cabinet, places: [Device?]) -> Bool {
  every second in 0..places.size {
    every first in 0..second {
      if places[first] is some(a)
          and places[second] is some(b)
          and a.body(cabinet).overlaps(b.body(cabinet)) {
        any problem in problems { names_both(problem, a, b) }
      }
    }
  }
}

spec fn names_clashes_of(problems: [Problem], cabinet: Cabinet, devices: [Device]) -> Bool {
  every second in 0..devices.size {
    every first in 0..second {
      if devices[first].body(cabinet).overlaps(devices[second].body(cabinet)) {
        any problem in problems { names_both(problem, devices[first], devices[second]) }
      }
    }
  }
}

proof fn clashes_are_named(
  problems: [Problem],
  cabinet: Cabinet,
  devices: [Device],
  places: [Device?],
) {
  require keeps_pairs(devices, places), names_clashes_of(problems, cabinet, devices)
  claim names_every_clash(problems, cabinet, places)
}

fn clash_problem(cabinet: Cabinet, first: Device, second: Device) -> Problem {
  claim names_both(result, first, second)

  units = units_text(first.units.shared_with(second.units))
  width = first.across.shared_with(second.across).length()
  depths = if first.side == second.side {
    "both are mounted at the {first.side}"
  } else {
    "their depths add up to {first.depth + second.depth} mm in a rack of {cabinet.depth} mm"
  }

  pair = "'{second.name}' clashes with '{first.name}' (line {first.line}) at {units}"
  Problem { line: second.line, message: "{pair}: their widths overlap by {width} mm, and {depths}" }
}

fn misfit_problems(cabinet: Cabinet, devices: [Device], misfit: DoesNotFit) -> List<Problem> {
  proved require rack.are_the_clashes(misfit.clashes, cabinet, devices)
  claim result.size == misfit.sticking_out.size + misfit.clashes.size
  claim names_clashes_of(result, cabinet, devices)

  var problems = misfit.sticking_out.map(device => sticking_out_problem(cabinet, device))
  for clash in misfit.clashes {
    problems.push(clash_problem(cabinet, devices[clash.first], devices[clash.second]))
  }

  problems
}

// Every given position fits, and each device that was left open has room among the others.
spec fn can_be_built(listing: Listing) -> Bool {
  all_fit(listing.cabinet, given_places(listing.items))
    and not is_one_crowded_out(listing, choose_places(listing))
}

// Fails with every problem that the rack has, in the order of the inventory's lines.
pub fn build(listing: Listing) -> Rack {
  claim if succeeds { is_built_from(result, listing) }
  claim if can_be_built(listing) { succeeds }
  claim if every item in listing.items { not is_open(item) } {
    succeeds == all_fit(listing.cabinet, given_places(listing.items))
  }

  claim if fails refusal { not refusal.problems.is_empty() }
  claim if fails refusal {
    names_every_clash(refusal.problems, listing.cabinet, choose_places(listing))
  }

  cabinet = listing.cabinet
  Arrangement { devices, left_over } = arrange(listing)
  var problems = left_over.map(item => no_room_problem(cabinet, item))
  {
    rack = Rack(cabinet, devices)
    if problems.is_empty() { return rack }
  } catch misfit {
    problems.extend(misfit_problems(cabinet, devices, misfit))
  }

  prove names_every_clash(problems, cabinet, choose_places(listing)) by {
    clashes_are_named(problems, cabinet, devices, choose_places(listing))
  }

  fail Refusal { problems: problems.sorted_by(problem => problem.line) }
}

spec fn have_own_files(listings: [Listing]) -> Bool {
  every later in 0..listings.size {
    every earlier in 0..later {
      file_stem(listings[earlier].cabinet.name) != file_stem(listings[later].cabinet.name)
    }
  }
}

// One rack's sheets must never be saved over another's.
fn naming_problems(listings: [Listing]) -> List<Problem> {
  claim result.is_empty() == have_own_files(listings)

  var first_lines = Map<Text, Int>(), problems = List<Problem>()
  for at, listing in listings {
    invariant every stem: Text {
      first_lines.has(stem) == any done in listings[..at] { file_stem(done.cabinet.name) == stem }
    }

    name = listing.cabinet.name
    stem = file_stem(name)
    if first_lines.get(stem) is some(first_line) {
      message = "rack '{name}' would have the same file names as the rack on line {first_line}"
      problems.push(Problem { line: listing.line, message })
    } else {
      first_lines[stem] = listing.line
    }
  }

  problems
}

// Reads an inventory. Fails with its first mistake of form, or else with all that doesn't fit.
pub fn racks_in(text: Str) -> List<Rack> {
  // No rack is left out, and each has just the devices that were listed for it.
  claim if succeeds {
    inventory.parse(text) returns listings
      and result.size == listings.size
      and every at, listing in listings { is_built_from(result[at], listing) }
  }

  claim if inventory.parse(text) returns listings
      and not listings.is_empty()
      and every listing in listings { can_be_built(listing) } {
    succeeds == have_own_files(listings)
  }

  claim if fails refusal and inventory.parse(text) returns listings {
    every listing in listings {
      if build(listing) fails own {
        every problem in own.problems { refusal.problems.has(problem) }
      }
    }
  }

  listings = inventory.parse(text) catch problem { fail Refusal { problems: [problem] } }
  if listings.is_empty() {
    fail Refusal { problems: [Problem { line: 1, message: "the inventory has no rack" }] }
  }

  var racks = List<Rack>(), problems = naming_problems(listings)
  for at, listing in listings {
    invariant every done in listings[..at] {
      if build(done) fails own {
        every problem in own.problems { problems.has(problem) }
      }
    }

    invariant if problems.is_empty() {
      racks.size == at and every done in 0..at { is_built_from(racks[done], listings[done]) }
    }

    invariant if every each in listings { can_be_built(each) } {
      problems.is_empty() == have_own_files(listings)
    }

    racks.push(build(listing)) catch refusal { problems.extend(refusal.problems) }
  }

  if not problems.is_empty() { fail Refusal { problems } }
  racks
}
