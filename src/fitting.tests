import ./samples

test "the first fit is what trying every cell would find" (
  sketches: samples.Sketches,
  wanted: samples.Sketch,
) {
  rack = samples.rack_of(sketches)
  shape = wanted.device()
  item = Item {
    name: "new",
    line: 1,
    height: shape.units.length(),
    width: shape.across.length(),
    depth: shape.depth,
    side: shape.side,
    level: none,
    offset: none,
  }

  var fits = List<Device>()
  for level in 1..=samples.grid_size + 1 - item.height {
    for offset in 0..=450 - item.width by samples.cell_width {
      device = device_at(item, level, offset)
      if not rack.devices.any(other => samples.share_a_cell(device, other)) { fits.push(device) }
    }
  }

  taken = rack.devices.map(device => device.body(rack.cabinet))
  expect first_fit(rack.cabinet, taken, item) == fits.first()
}
