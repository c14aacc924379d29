import ./acceptance
import ./samples { Sketches, cell_depth, cell_width, fills, grid_size }

// Follows a line of sight into the grid. Returns the first device that it meets, and how many cells
// in that is.
fn first_met(rack: Rack, from: Viewpoint, unit: Int, from_left: Int) -> (Device, Int)? {
  last = grid_size - 1
  for step in 0..grid_size {
    (column, layer) = match from {
      :front => (from_left, step)
      :rear => (last - from_left, last - step)
      :side => (last - step, from_left)
    }

    for device in rack.devices {
      if fills(device, unit, column, layer) { return (device, step) }
    }
  }

  none
}

test "each spot shows what a line of sight meets first, ghosted if it's far in" (
  sketches: Sketches,
  from: Viewpoint,
) {
  rack = samples.rack_of(sketches)
  sightings = look(rack, from)
  expect sightings.size == rack.devices.size

  (cell_across, cell_in) = if from is :side {
    (cell_depth, cell_width)
  } else {
    (cell_width, cell_depth)
  }

  for unit in 1..=grid_size {
    for from_left in 0..grid_size {
      x = from_left * cell_across
      shown =
        sightings.filter(seen => seen.visible.any(part => part.run.has(x) and part.units.has(unit)))
      painted_last =
        sightings.last_where(seen => seen.outline.run.has(x) and seen.outline.units.has(unit))
      if first_met(rack, from, unit, from_left) is some((device, steps)) {
        expect shown.size == 1 and shown[0].device == device
        expect shown[0].is_ghost == (steps * cell_in > 150)
        expect painted_last is some(top) and top.device == device
      } else {
        expect shown.is_empty() and painted_last is none
      }
    }
  }
}

test "each end of the rack shows the panel that points to it" {
  text = "rack A height=1 depth=600\ndevice a height=1 depth=50 side=rear\nface 2 c13\nback 1 c14"
  racks = acceptance.site_in(text).racks
  device = racks[0].devices[0]
  expect sockets_toward(device, :rear).map(socket => socket.number) == [1, 2]
  expect sockets_toward(device, :front).map(socket => socket.number) == [3]
}
