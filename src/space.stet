// What is still free in a rack.
import ./geometry { Span, Volume, opening_width }
import ./rack { Cabinet, Rack }

pub data Tally { occupied: Int, free: Int }

// A unit is occupied if any device is in it, however narrow or shallow.
pub fn is_occupied(rack: Rack, unit: Int) -> Bool {
  claim result == any device in rack.devices { device.units.start <= unit < device.units.end }

  rack.devices.any(device => device.units.has(unit))
}

pub fn tally(rack: Rack) -> Tally {
  claim result.occupied + result.free == rack.cabinet.height
  claim result.occupied
    == range_list(1, rack.cabinet.height + 1).count(unit => is_occupied(rack, unit))

  var counts = Tally { occupied: 0, free: 0 }
  for unit in 1..rack.cabinet.height + 1 {
    if is_occupied(rack, unit) { counts.occupied += 1 } else { counts.free += 1 }
  }

  counts
}

spec fn is_free(rack: Rack, space: Volume) -> Bool {
  rack.cabinet.holds(space)
    and every device in rack.devices { not device.body(rack.cabinet).overlaps(space) }
}

spec fn is_taken(rack: Rack, unit: Int, x: Int, along: Int) -> Bool {
  any device in rack.devices { device.body(rack.cabinet).has(unit, x, along) }
}

// At this millimetre across this unit, the stretch ends only at a device or at the rack's edge.
spec fn is_stopped(rack: Rack, unit: Int, x: Int, along: Span) -> Bool {
  (along.start == 0 or is_taken(rack, unit, x, along.start - 1))
    and (along.end == rack.cabinet.depth or is_taken(rack, unit, x, along.end))
}

// The space is empty, it starts at the front or the rear rails, and no part of it could be deeper.
spec fn is_free_in_full(rack: Rack, space: Volume) -> Bool {
  is_free(rack, space)
    and (space.along.start == 0 or space.along.end == rack.cabinet.depth)
    and every unit in space.units.start..space.units.end {
      every x in space.across.start..space.across.end { is_stopped(rack, unit, x, space.along) }
    }
}

// Something could still be mounted at this millimetre across this unit.
spec fn has_free_rail(rack: Rack, unit: Int, x: Int) -> Bool {
  not is_taken(rack, unit, x, 0) or not is_taken(rack, unit, x, rack.cabinet.depth - 1)
}

spec fn covers(space: Volume, unit: Int, x: Int) -> Bool {
  space.units.start <= unit < space.units.end and space.across.start <= x < space.across.end
}

spec fn times_listed(spaces: [Volume], unit: Int, x: Int) -> Int {
  spaces.count(space => covers(space, unit, x))
}

// No device in this unit starts or ends strictly between `left` and `right`.
spec fn has_no_edge(rack: Rack, unit: Int, left: Int, right: Int) -> Bool {
  every device in rack.devices {
    if device.units.has(unit) {
      not left < device.across.start < right and not left < device.across.end < right
    }
  }
}

// The free stretches, from front to rear, of one part of a unit. A gap between two devices is left
// out, since there are no rails there to mount anything on.
fn spaces_through(rack: Rack, unit: Int, across: Span) -> List<Volume> {
  require 1 <= unit <= rack.cabinet.height, across.is_within(0, opening_width)
  proved require has_no_edge(rack, unit, across.start, across.end)
  claim every space in result { is_free_in_full(rack, space) }
  claim every space in result {
    space.units.start == unit and space.units.end == unit + 1 and space.across == across
  }

  claim every x in across.start..across.end { result.size == Int(has_free_rail(rack, unit, x)) }

  units = Span { start: unit, end: unit + 1 }
  depth: Int = rack.cabinet.depth
  var first_taken = depth, last_taken = 0
  for at, device in rack.devices {
    invariant every other in rack.devices[..at] {
      if other.units.overlaps(units) and other.across.overlaps(across) {
        first_taken <= other.body(rack.cabinet).along.start
          and other.body(rack.cabinet).along.end <= last_taken
      }
    }

    invariant every x in across.start..across.end {
      first_taken == depth or is_taken(rack, unit, x, first_taken)
    }

    invariant every x in across.start..across.end {
      last_taken == 0 or is_taken(rack, unit, x, last_taken - 1)
    }

    if device.units.overlaps(units) and device.across.overlaps(across) {
      along = device.body(rack.cabinet).along
      first_taken = min(first_taken, along.start)
      last_taken = max(last_taken, along.end)
    }
  }

  var spaces = List<Volume>()
  if first_taken > 0 {
    spaces.push(Volume { units, across, along: Span { start: 0, end: first_taken } })
  }

  if 0 < last_taken < depth {
    spaces.push(Volume { units, across, along: Span { start: last_taken, end: depth } })
  }

  spaces
}

// The nearest edge to the right of `left`, of a device in this unit or of the opening.
fn next_edge(rack: Rack, unit: Int, left: Int) -> Int {
  claim has_no_edge(rack, unit, left, result)
  claim result <= opening_width and (left < result or result == opening_width)

  var nearest = opening_width
  for device in rack.devices {
    if not device.units.has(unit) { continue }
    if left < device.across.start < nearest { nearest = device.across.start }
    if left < device.across.end < nearest { nearest = device.across.end }
  }

  nearest
}

// The one volume that two make, if `next` continues `space` to the right or upward.
fn joined(space: Volume, next: Volume) -> Volume? {
  if space.along != next.along { return none }
  if space.units == next.units and space.across.end == next.across.start {
    return Volume { ..space, across: Span { start: space.across.start, end: next.across.end } }
  }

  if space.across == next.across and space.units.end == next.units.start {
    return Volume { ..space, units: Span { start: space.units.start, end: next.units.end } }
  }

  none
}

fn add_joining(edit spaces: List<Volume>, next: Volume) {
  for at in reverse 0..spaces.size {
    if joined(spaces[at], next) is some(larger) {
      spaces[at] = larger
      return
    }
  }

  spaces.push(next)
}

// Joining changes neither what is covered, nor how deep it is.
fn add_all(edit spaces: List<Volume>, more: [Volume]) {
  claim every unit: Int {
    every x: Int {
      times_listed(spaces, unit, x)
        == times_listed(old spaces, unit, x) + times_listed(more, unit, x)
    }
  }

  claim every rack: Rack {
    if every space in old spaces + more { is_free_in_full(rack, space) } {
      every space in spaces { is_free_in_full(rack, space) }
    }
  }

  for at, next in more {
    invariant every unit: Int {
      every x: Int {
        times_listed(spaces, unit, x)
          == times_listed(old spaces, unit, x) + times_listed(more[..at], unit, x)
      }
    }

    add_joining(edit spaces, next)
  }
}

fn spaces_in_unit(rack: Rack, unit: Int) -> List<Volume> {
  require 1 <= unit <= rack.cabinet.height
  claim every space in result { is_free_in_full(rack, space) }
  claim every other: Int {
    every x in 0..opening_width {
      times_listed(result, other, x) == Int(other == unit and has_free_rail(rack, unit, x))
    }
  }

  var spaces = List<Volume>(), left = 0
  while left < opening_width {
    invariant every other: Int {
      every x in 0..opening_width {
        times_listed(spaces, other, x)
          == Int(other == unit and x < left and has_free_rail(rack, unit, x))
      }
    }

    right = next_edge(rack, unit, left)
    add_all(edit spaces, spaces_through(rack, unit, Span { start: left, end: right }))
    left = right
  }

  spaces
}

// The spaces where something could still be mounted: the deepest first, and then from the top down.
pub fn free_spaces(rack: Rack) -> List<Volume> {
  claim every space in result { is_free_in_full(rack, space) }

  // No room is missed, and no two spaces overlap.
  claim every unit in 1..rack.cabinet.height + 1 {
    every x in 0..opening_width {
      times_listed(result, unit, x) == if has_free_rail(rack, unit, x) { 1 } else { 0 }
    }
  }

  claim every at in 1..result.size { result[at - 1].along.length() >= result[at].along.length() }

  var spaces = List<Volume>()
  for unit in 1..rack.cabinet.height + 1 {
    invariant every other in 1..rack.cabinet.height + 1 {
      every x in 0..opening_width {
        times_listed(spaces, other, x) == Int(other < unit and has_free_rail(rack, other, x))
      }
    }

    add_all(edit spaces, spaces_in_unit(rack, unit))
  }

  spaces.sorted_by(space => (-space.along.length(), -space.units.end))
}

// The rails from which a free space can be used.
pub table Access | text: Str {
  front          | "front"
  rear           | "rear"
  either         | "either side"
}

pub fn access(cabinet: Cabinet, space: Volume) -> Access {
  // The rails that are named for a listed space are those that it touches.
  claim if cabinet.holds(space) and (space.along.start == 0 or space.along.end == cabinet.depth) {
    (result is :front | :either) == (space.along.start == 0)
      and (result is :rear | :either) == (space.along.end == cabinet.depth)
  }

  if space.along.start > 0 {
    :rear
  } else if space.along.end < cabinet.depth {
    :front
  } else {
    :either
  }
}
