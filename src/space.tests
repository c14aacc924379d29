import ./samples { Sketches, cell_depth, cell_width, grid_size, is_filled }

test "a cell is in one free space if it can be reached from either end, and else in none" (
  sketches: Sketches,
) {
  rack = samples.rack_of(sketches)
  spaces = free_spaces(rack)
  for unit in 1..=grid_size {
    for column in 0..grid_size {
      filled = List.filled_by(grid_size, layer => is_filled(rack, unit, column, layer))
      for layer in 0..grid_size {
        can_be_reached = not filled[..layer + 1].has(true) or not filled[layer..].has(true)
        listed = spaces.count(
          space => space.units.has(unit)
            and space.across.has(column * cell_width)
            and space.along.has(layer * cell_depth)
        )
        expect listed == if can_be_reached { 1 } else { 0 }
      }
    }
  }
}

test "a unit is counted once, however many devices share it" (sketches: Sketches) {
  rack = samples.rack_of(sketches)
  var used = Set<Int>()
  for device in rack.devices {
    for unit in device.units.start..device.units.end { _ = used.add(unit) }
  }

  expect tally(rack) == Tally { occupied: used.size, free: grid_size - used.size }
}

test "an empty rack is one free space" {
  rack = samples.rack_of([])
  whole = Volume {
    units: Span { start: 1, end: 7 },
    across: Span { start: 0, end: 450 },
    along: Span { start: 0, end: 600 },
  }

  expect free_spaces(rack) == [whole]
  expect access(rack.cabinet, whole) == :either
}
