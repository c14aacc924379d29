import ./acceptance { site_in }
import ./geometry { Span }
import ./samples { Sketch, cell_width }
import ./wording { across_text, units_text }

// Where each device of a 3U rack ends up, or else the problems.
pub fn outcome(devices: [Str]) -> Text {
  text = "rack A height=3 depth=600\n" + devices.map(device => "device {device}").join("\n")
  accepted = site_in(text) catch refusal {
    return refusal.problems.map(problem => problem.message).join("; ")
  }

  accepted.racks[0].devices
    .map(device => "{units_text(device.units)} {across_text(device.across)}")
    .join("; ")
}

test "half-width devices at one level go side by side" {
  half = "h at=2 height=1 width=half depth=100"
  expect outcome([half, half]) == "U2 left half; U2 right half"
  expect outcome([half, "{half} align=left"]) == "U2 right half; U2 left half"
  expect outcome([half, half, half])
    == "'h' (1U, 225 mm wide, 100 mm deep) finds no room at U2 beside 'h' (line 2), 'h' (line 3). If they can all fit, give each an align"
}

test "a device with no level takes the lowest room, around those that have one" {
  expect outcome([
    "a height=2 depth=400",
    "b at=1 height=1 depth=400",
    "c height=1 depth=200 side=rear",
  ]) == "U2-3 full width; U1 full width; U1 full width"
}

test "a device with a level is placed before one without, wherever it's listed" {
  expect outcome(["a height=1 width=half depth=100", "b at=1 height=1 width=half depth=100"])
    == "U1 right half; U1 left half"
}

// The first rack is refused, though it would fit if 'a' were on the right.
test "a chosen place isn't moved for a later device" {
  a = "a at=1 height=1 width=half depth=100"
  b = "b at=1 height=2 width=half depth=100"
  c = "c at=2 height=1 width=half depth=100 align=right"
  expect outcome([a, b, c])
    == "'b' (2U, 225 mm wide, 100 mm deep) finds no room at U1-2 beside 'a' (line 2), 'c' (line 4). If they can all fit, give each an align"
  expect outcome([b, a, c]) == "U1-2 left half; U1 right half; U2 right half"
}

test "a device that finds no room is named, along with any clash" {
  fixed = "b at=2 height=1 depth=400"
  no_room = "'a' (2U, 450 mm wide, 400 mm deep) finds no room at the front of rack 'A'"
  expect outcome(["a height=2 depth=400", fixed]) == no_room
  expect outcome(["a height=2 depth=400", fixed, fixed]).starts_with("{no_room}; 'b' clashes")
}

test "a device that could stand beside another isn't said to clash with it" {
  half = "a at=3 height=1 width=half depth=100"
  expect outcome([half, "b at=3 height=2 width=half depth=100"])
    == "'b' needs U3-4, but rack 'A' ends at U3"
  expect outcome([half, "b at=3 height=1 width=half depth=700"])
    == "'b' is 700 mm deep, but rack 'A' has 600 mm"

  full = "b at=2 height=1 depth=100"
  expect outcome(["{half} align=left", full, "c at=2 height=2 width=half depth=100"])
    == "'c' clashes with 'b' (line 3) at U2: their widths overlap by 225 mm, and both are mounted at the front"
}

test "a clash gives the least overlap that the two lines allow" {
  wide = "w at=1 height=1 width=300 depth=100"
  expect outcome([wide, wide]).contains("their widths overlap by 150 mm")
}

test "a device that finds no room takes none from the others" {
  full = "a at=1 height=1 depth=100"
  tall = "b at=1 height=2 width=half depth=100"
  expect outcome([full, tall, "c height=2 depth=100"])
    == "'b' clashes with 'a' (line 2) at U1: their widths overlap by 225 mm, and both are mounted at the front"
}

test "a placed device has its sockets" {
  text = "rack A height=3 depth=600\ndevice a height=1 depth=50\nback 1 c14\nface 2 lc"
  panels = site_in(text).racks[0].devices[0].panels
  expect panels.face.map(socket => socket.number) == [1, 2]
  expect panels.back.map(socket => socket.number) == [3]
}

// Every place on the grid that the device could have, at its own level.
fn choices(sketch: Sketch, has_align: Bool) -> List<Device> {
  device = sketch.device()
  if has_align { return [device] }
  width = device.across.length()
  List.filled_by(1 + (450 - width) / cell_width, step => Device {
    ..device,
    across: Span { start: step * cell_width, end: step * cell_width + width },
  })
}

// Each is a device, and whether its line gives its align.
type Drafts = List<(Sketch, Bool)> where it.size <= 6

// The rack is a unit lower than the grid, so some devices stick out.
test "two devices are said to clash exactly if they can't be put apart" (drafts: Drafts) {
  var text = "rack A height=5 depth=600\n", expected = List<Text>()
  for at, (sketch, has_align) in drafts {
    Device { units, across, depth, side, .. } = sketch.device()
    text.add("device d{at} at={units.start} height={units.length()} width={across.length()} ")
    text.add("depth={depth} side={side.name}")
    text.add(if has_align { " align={across.start}\n" } else { "\n" })
    for earlier, (other, other_has_align) in drafts[..at] {
      is_certain = choices(sketch, has_align)
        .all(a => choices(other, other_has_align).all(b => samples.share_a_cell(a, b)))
      if is_certain { expected.push("'d{at}' clashes with 'd{earlier}'") }
    }
  }

  var named = List<Text>()
  _ = site_in(text) catch refusal {
    for problem in refusal.problems {
      (pair, _) = problem.message.cut_text(" (line")
      if pair.contains("clashes") { named.push(pair) }
    }
  }

  expect named == expected
}

// The rack is a unit lower and a cell shallower than the grid, so devices stick out either way or
// both, among others that clash.
test "each way that a device sticks out is named at its line, with its depth first" (
  drafts: Drafts,
  lacks_level: Bool,
) {
  var text = "rack A height=5 depth=500\n", expected = List<(Int, Text)>()
  for at, (sketch, has_align) in drafts {
    Device { units, across, depth, side, .. } = sketch.device()
    has_level = at > 0 or not lacks_level
    text.add(
      "device d{at} height={units.length()} width={across.length()} depth={depth} side={side.name}"
    )
    if has_level { text.add(" at={units.start}") }
    text.add(if has_align { " align={across.start}\n" } else { "\n" })
    if has_level and depth == 600 {
      expected.push((at + 2, "'d{at}' is 600 mm deep, but rack 'A' has 500 mm"))
    }

    if has_level and units.has(6) {
      expected.push((at + 2, "'d{at}' needs {units_text(units)}, but rack 'A' ends at U5"))
    }
  }

  var named = List<(Int, Text)>()
  _ = site_in(text) catch refusal {
    for problem in refusal.problems {
      if problem.message.contains("but rack") { named.push((problem.line, problem.message)) }
    }
  }

  expect named == expected
}

test "a device with no level that's too deep and too high only finds no room" {
  expect outcome(["s height=4 depth=700"])
    == "'s' (4U, 450 mm wide, 700 mm deep) finds no room at the front of rack 'A'"
}
