import ./samples { Sketches }

fn device(side: Side, unit: Int, left: Int, right: Int, depth: Measure) -> Device {
  units = Span { start: unit, end: unit + 1 }
  Device { name: "device", line: 1, side, units, across: Span { start: left, end: right }, depth }
}

test "devices share a level if their widths leave room, to the millimetre" {
  left = device(:front, 1, 0, 225, 600)
  expect not is_clash(samples.cabinet(), left, device(:front, 1, 225, 450, 600))
  expect is_clash(samples.cabinet(), left, device(:front, 1, 224, 450, 600))
}

test "devices share a level if their depths leave room, to the millimetre" {
  front = device(:front, 1, 0, 450, 400)
  expect not is_clash(samples.cabinet(), front, device(:rear, 1, 0, 450, 200))
  expect is_clash(samples.cabinet(), front, device(:rear, 1, 0, 450, 201))
}

test "shallow devices on the same rails still clash" {
  shallow = device(each(Side.all), 1, 0, 450, 50)
  expect is_clash(samples.cabinet(), shallow, shallow)
}

test "a device that sticks out is refused" {
  outside = each(
    device(:front, 7, 0, 450, 100),
    device(:front, 0, 0, 450, 100),
    device(:front, 1, 1, 451, 100),
    device(:front, 1, 0, 450, 601),
    device(:rear, 1, 0, 450, 601),
  )
  expect Rack(samples.cabinet(), [outside]) fails DoesNotFit {}
  expect Rack(samples.cabinet(), [device(:rear, 6, 0, 450, 600)]) succeeds
}

test "the clashes are the pairs that share a cell of a grid" (sketches: Sketches) {
  devices = sketches.map(sketch => sketch.device())
  var are_all_apart = true
  for second, b in devices {
    for a in devices[..second] {
      expect is_clash(samples.cabinet(), a, b) == samples.share_a_cell(a, b)
      if samples.share_a_cell(a, b) { are_all_apart = false }
    }
  }

  if are_all_apart {
    expect Rack(samples.cabinet(), devices) succeeds
  } else {
    expect Rack(samples.cabinet(), devices) fails DoesNotFit {}
  }
}
