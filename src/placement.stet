// Puts the items of an inventory in their rack, and explains why if they don't fit.
import ./geometry { Span }
import ./inventory { Item, Listing, Problem }
import ./rack { Cabinet, Device, Rack }
import ./wording { units_text }

pub data Refusal { problems: List<Problem> }

fn device_at(item: Item, level: Int, offset: Int) -> Device {
  Device {
    name: item.name,
    line: item.line,
    side: item.side,
    units: Span { start: level, end: level + item.height },
    across: Span { start: offset, end: offset + item.width },
    depth: item.depth,
  }
}

// Widths and offsets are checked as they're read, so only the depth or the height can be at fault.
fn sticking_out_problem(cabinet: Cabinet, device: Device) -> Problem {
  message = if device.depth > cabinet.depth {
    "'{device.name}' is {device.depth} mm deep, but rack '{cabinet.name}' has {cabinet.depth} mm"
  } else {
    "'{device.name}' needs {units_text(device.units)}, but rack '{cabinet.name}' ends at U{cabinet.height}"
  }

  Problem { line: device.line, message }
}

fn clash_problem(cabinet: Cabinet, first: Device, second: Device) -> Problem {
  units = units_text(first.units.shared_with(second.units))
  width = first.across.shared_with(second.across).length()
  depths = if first.side == second.side {
    "both are mounted at the {first.side}"
  } else {
    "their depths add up to {first.depth + second.depth} mm in a rack of {cabinet.depth} mm"
  }

  pair = "'{second.name}' clashes with '{first.name}' (line {first.line}) at {units}"
  Problem { line: second.line, message: "{pair}: their widths overlap by {width} mm, and {depths}" }
}

// Fails with every problem that the rack has, in the order of the inventory's lines.
pub fn build(listing: Listing) -> Rack {
  cabinet = listing.cabinet
  devices = listing.items.map(item => device_at(item, item.level, item.offset))
  Rack(cabinet, devices) catch misfit {
    problems = misfit.sticking_out.map(device => sticking_out_problem(cabinet, device))
      + misfit.clashes.map(
        clash => clash_problem(cabinet, devices[clash.first], devices[clash.second])
      )
    fail Refusal { problems: problems.sorted_by(problem => problem.line) }
  }
}

// Reads an inventory. Fails with its first mistake of form, or else with all that doesn't fit.
pub fn racks_in(text: Str) -> List<Rack> {
  listings = inventory.parse(text) catch problem { fail Refusal { problems: [problem] } }
  if listings.is_empty() {
    fail Refusal { problems: [Problem { line: 1, message: "the inventory has no rack" }] }
  }

  var racks = List<Rack>(), problems = List<Problem>()
  for listing in listings {
    racks.push(build(listing)) catch refusal { problems.extend(refusal.problems) }
  }

  if not problems.is_empty() { fail Refusal { problems } }
  racks
}
