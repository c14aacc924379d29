// What is still free in a rack.
import ./geometry { Span, Volume, opening_width }
import ./rack { Cabinet, Rack }

pub data Tally { occupied: Int, free: Int }

// A unit is occupied if any device is in it, however narrow or shallow.
pub fn is_occupied(rack: Rack, unit: Int) -> Bool {
  claim result == any device in rack.devices { device.units.start <= unit < device.units.end }

  rack.devices.any(device => device.units.has(unit))
}

pub fn tally(rack: Rack) -> Tally {
  claim result.occupied + result.free == rack.cabinet.height
  claim result.occupied
    == range_list(1, rack.cabinet.height + 1).count(unit => is_occupied(rack, unit))

  var counts = Tally { occupied: 0, free: 0 }
  for unit in 1..rack.cabinet.height + 1 {
    if is_occupied(rack, unit) { counts.occupied += 1 } else { counts.free += 1 }
  }

  counts
}

spec fn is_free(rack: Rack, space: Volume) -> Bool {
  rack.cabinet.holds(space)
    and every device in rack.devices { not device.body(rack.cabinet).overlaps(space) }
}

// The free stretches, from front to rear, of one part of a level. A gap between two devices is left
// out, since there are no rails there to mount anything on.
fn spaces_through(rack: Rack, units: Span, across: Span) -> List<Volume> {
  require units.is_within(1, rack.cabinet.height + 1), across.is_within(0, opening_width)
  claim every space in result { is_free(rack, space) }

  depth: Int = rack.cabinet.depth
  var first_taken = depth, last_taken = 0
  for device in rack.devices {
    if device.units.overlaps(units) and device.across.overlaps(across) {
      along = device.body(rack.cabinet).along
      first_taken = min(first_taken, along.start)
      last_taken = max(last_taken, along.end)
    }
  }

  var spaces = List<Volume>()
  if first_taken > 0 {
    spaces.push(Volume { units, across, along: Span { start: 0, end: first_taken } })
  }

  if 0 < last_taken < depth {
    spaces.push(Volume { units, across, along: Span { start: last_taken, end: depth } })
  }

  spaces
}

// The nearest edge to the right of `left`, of a device in this unit or of the opening.
fn next_edge(rack: Rack, unit: Int, left: Int) -> Int {
  var nearest = opening_width
  for device in rack.devices {
    if not device.units.has(unit) { continue }
    if left < device.across.start < nearest { nearest = device.across.start }
    if left < device.across.end < nearest { nearest = device.across.end }
  }

  nearest
}

// The one volume that two make, if `next` continues `space` to the right or upward.
fn joined(space: Volume, next: Volume) -> Volume? {
  if space.along != next.along { return none }
  if space.units == next.units and space.across.end == next.across.start {
    return Volume { ..space, across: Span { start: space.across.start, end: next.across.end } }
  }

  if space.across == next.across and space.units.end == next.units.start {
    return Volume { ..space, units: Span { start: space.units.start, end: next.units.end } }
  }

  none
}

fn add_joining(edit spaces: List<Volume>, next: Volume) {
  for at in reverse 0..spaces.size {
    if joined(spaces[at], next) is some(larger) {
      spaces[at] = larger
      return
    }
  }

  spaces.push(next)
}

fn spaces_in_unit(rack: Rack, unit: Int) -> List<Volume> {
  require 1 <= unit <= rack.cabinet.height
  claim every space in result { is_free(rack, space) }

  units = Span { start: unit, end: unit + 1 }
  var spaces = List<Volume>(), left = 0
  while left < opening_width {
    right = next_edge(rack, unit, left)
    for space in spaces_through(rack, units, Span { start: left, end: right }) {
      add_joining(edit spaces, space)
    }

    left = right
  }

  spaces
}

// The spaces where something could still be mounted: the deepest first, and then from the top down.
// They don't overlap each other.
pub fn free_spaces(rack: Rack) -> List<Volume> {
  claim every space in result { is_free(rack, space) }
  claim every at in 1..result.size { result[at - 1].along.length() >= result[at].along.length() }

  var spaces = List<Volume>()
  for unit in 1..rack.cabinet.height + 1 {
    for space in spaces_in_unit(rack, unit) { add_joining(edit spaces, space) }
  }

  spaces.sorted_by(space => (-space.along.length(), -space.units.end))
}

// The rails from which a free space can be used.
pub table Access | text: Str {
  front          | "front"
  rear           | "rear"
  either         | "either side"
}

pub fn access(cabinet: Cabinet, space: Volume) -> Access {
  if space.along.start > 0 {
    :rear
  } else if space.along.end < cabinet.depth {
    :front
  } else {
    :either
  }
}
