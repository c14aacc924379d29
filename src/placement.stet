// Puts the items of an inventory in their rack, and explains why if they don't fit.
import ./geometry { Span, opening_width }
import ./inventory { Item, Listing, Problem }
import ./panel { Panels }
import ./rack { Cabinet, Device, Rack, is_clash }
import ./wording { file_stem, units_text }

pub data Refusal { problems: List<Problem> }

// The sockets are left out until the device is known to fit, since many places may be tried.
fn device_at(item: Item, level: Int, offset: Int) -> Device {
  Device {
    name: item.name,
    line: item.line,
    side: item.side,
    units: Span { start: level, end: level + item.height },
    across: Span { start: offset, end: offset + item.width },
    depth: item.depth,
    is_place_chosen: has_open_place(item),
  }
}

fn has_open_place(item: Item) -> Bool {
  item.level is none or (item.offset is none and item.width < opening_width)
}

// The lowest place that the item's own settings allow, and the leftmost at that level. Such a place
// always touches the cabinet or another device, below and on the left, so only those are tried.
fn first_fit(cabinet: Cabinet, placed: [Device], item: Item) -> Device? {
  levels = if item.level is some(level) {
    [Int(level)].list()
  } else {
    ascending([1] + placed.map(device => device.units.end))
  }

  for level in levels {
    units = Span { start: level, end: level + item.height }
    neighbours = placed.filter(device => device.units.overlaps(units))
    offsets = if item.offset is some(offset) {
      [Int(offset)].list()
    } else {
      ascending([0] + neighbours.map(device => device.across.end))
    }

    for offset in offsets {
      device = device_at(item, level, offset)
      is_clear = not neighbours.any(other => is_clash(cabinet, device, other))
      if is_clear and cabinet.holds(device.body(cabinet)) { return device }
    }
  }

  none
}

fn ascending(numbers: [Int]) -> List<Int> { Set.of(numbers).keys().sorted() }

data Arrangement { devices: List<Device>, left_over: List<Item> }

// Items with less freedom go first. One whose level is given goes there even if it doesn't fit, so
// that what it clashes with can be named.
fn arrange(listing: Listing) -> Arrangement {
  var devices = List<Device>(), left_over = List<Item>()
  for item in listing.items.sorted_by(item => (item.level is none, has_open_place(item))) {
    if first_fit(listing.cabinet, devices, item) is some(device) {
      devices.push(Device { ..device, panels: Panels(item.face, item.back, item.order) })
    } else if item.level is some(level) {
      devices.push(device_at(item, level, item.offset else 0))
    } else {
      left_over.push(item)
    }
  }

  Arrangement { devices: devices.sorted_by(device => device.line), left_over }
}

fn no_room_problem(cabinet: Cabinet, item: Item) -> Problem {
  size = "{item.height}U, {item.width} mm wide, {item.depth} mm deep"
  message = "'{item.name}' ({size}) finds no room at the {item.side} of rack '{cabinet.name}'"
  Problem { line: item.line, message }
}

// Widths and offsets are checked as they're read, so only the depth or the height can be at fault.
fn sticking_out_problem(cabinet: Cabinet, device: Device) -> Problem {
  message = if device.depth > cabinet.depth {
    "'{device.name}' is {device.depth} mm deep, but rack '{cabinet.name}' has {cabinet.depth} mm"
  } else {
    "'{device.name}' needs {units_text(device.units)}, but rack '{cabinet.name}' ends at U{cabinet.height}"
  }

  Problem { line: device.line, message }
}

fn clash_problem(cabinet: Cabinet, first: Device, second: Device) -> Problem {
  units = units_text(first.units.shared_with(second.units))
  width = first.across.shared_with(second.across).length()
  depths = if first.side == second.side {
    "both are mounted at the {first.side}"
  } else {
    "their depths add up to {first.depth + second.depth} mm in a rack of {cabinet.depth} mm"
  }

  pair = "'{second.name}' clashes with '{first.name}' (line {first.line}) at {units}"
  Problem { line: second.line, message: "{pair}: their widths overlap by {width} mm, and {depths}" }
}

// Fails with every problem that the rack has, in the order of the inventory's lines.
pub fn build(listing: Listing) -> Rack {
  cabinet = listing.cabinet
  Arrangement { devices, left_over } = arrange(listing)
  var problems = left_over.map(item => no_room_problem(cabinet, item))
  {
    rack = Rack(cabinet, devices)
    if problems.is_empty() { return rack }
  } catch misfit {
    for device in misfit.sticking_out { problems.push(sticking_out_problem(cabinet, device)) }
    for clash in misfit.clashes {
      problems.push(clash_problem(cabinet, devices[clash.first], devices[clash.second]))
    }
  }

  fail Refusal { problems: problems.sorted_by(problem => problem.line) }
}

// One rack's sheets must never be saved over another's.
fn naming_problems(listings: [Listing]) -> List<Problem> {
  var first_lines = Map<Text, Int>(), problems = List<Problem>()
  for listing in listings {
    name = listing.cabinet.name
    first_line = first_lines.get_or_insert(file_stem(name), listing.line)
    if first_line == listing.line { continue }
    message = "rack '{name}' would have the same file names as the rack on line {first_line}"
    problems.push(Problem { line: listing.line, message })
  }

  problems
}

// Reads an inventory. Fails with its first mistake of form, or else with all that doesn't fit.
pub fn racks_in(text: Str) -> List<Rack> {
  listings = inventory.parse(text) catch problem { fail Refusal { problems: [problem] } }
  if listings.is_empty() {
    fail Refusal { problems: [Problem { line: 1, message: "the inventory has no rack" }] }
  }

  var racks = List<Rack>(), problems = naming_problems(listings)
  for listing in listings {
    racks.push(build(listing)) catch refusal { problems.extend(refusal.problems) }
  }

  if not problems.is_empty() { fail Refusal { problems } }
  racks
}
