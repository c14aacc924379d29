// Small racks for generated tests. Sizes come in coarse steps, so that devices often touch or
// overlap, and so that a model can treat the rack as a grid of cells.
import ./geometry { Span }
import ./rack { Cabinet, Device, Rack, Side }

pub const cell_width = 75
pub const cell_depth = 100
pub const grid_size = 6  // In units, in cells across and in cells along.

type Offset = Int where 0 <= it < grid_size
type Extent = Int where 1 <= it <= grid_size

pub data Sketch {
  side: Side,
  low: Offset,
  high: Offset,
  left: Offset,
  right: Offset,
  depth: Extent,
}

pub type Sketches = List<Sketch> where it.size <= 8

pub fn cabinet() -> Cabinet {
  Cabinet { name: "A", height: grid_size, depth: grid_size * cell_depth }
}

pub fn Sketch.device(self) -> Device {
  Device {
    name: "device",
    line: 1,
    side: @side,
    units: Span { start: min(@low, @high) + 1, end: max(@low, @high) + 2 },
    across: Span {
      start: min(@left, @right) * cell_width,
      end: (max(@left, @right) + 1) * cell_width,
    },
    depth: @depth * cell_depth,
  }
}

// Says whether a device fills a cell, without any of the program's geometry.
pub fn fills(device: Device, unit: Int, column: Int, layer: Int) -> Bool {
  layers_from_rails = if device.side is :front { layer } else { grid_size - 1 - layer }
  device.units.start <= unit < device.units.end
    and device.across.start <= column * cell_width < device.across.end
    and layers_from_rails * cell_depth < device.depth
}

pub fn share_a_cell(a: Device, b: Device) -> Bool {
  for unit in 1..=grid_size {
    for column in 0..grid_size {
      for layer in 0..grid_size {
        if fills(a, unit, column, layer) and fills(b, unit, column, layer) { return true }
      }
    }
  }

  false
}

// A rack of the sketched devices, without each one that clashes with an earlier one.
pub fn rack_of(sketches: [Sketch]) -> Rack {
  var devices = List<Device>()
  for sketch in sketches {
    device = sketch.device()
    if not devices.any(other => share_a_cell(device, other)) { devices.push(device) }
  }

  Rack(cabinet(), devices)
}

pub fn is_filled(rack: Rack, unit: Int, column: Int, layer: Int) -> Bool {
  rack.devices.any(device => fills(device, unit, column, layer))
}
