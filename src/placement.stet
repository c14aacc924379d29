// Puts the items of an inventory in their rack, and explains why if they don't fit.
import ./fitting { all_fit, choose_places, given_places, is_as_listed, is_one_crowded_out, is_open }
import ./inventory { Item, Listing, Problem }
import ./panel { Panels }
import ./rack { Cabinet, Device, DoesNotFit, Rack }
import ./wording { file_stem, units_text }

pub data Refusal { problems: List<Problem> }

spec fn has_listed_sockets(device: Device, item: Item) -> Bool {
  panel.are_as_listed(device.panels.face, item.face, item.order)
    and panel.are_as_listed(device.panels.back, item.back, item.order)
}

// There's one device for each item, in the same order, and no other.
spec fn are_the_items(devices: [Device], items: [Item]) -> Bool {
  devices.size == items.size and every at, item in items {
    is_as_listed(devices[at], item) and has_listed_sockets(devices[at], item)
  }
}

pub spec fn is_built_from(rack: Rack, listing: Listing) -> Bool {
  rack.cabinet == listing.cabinet and are_the_items(rack.devices, listing.items)
}

spec fn is_placed_as(device: Device, place: Device?) -> Bool {
  place is some(other) and device == Device { ..other, panels: device.panels }
}

// Every two of these places are among the devices, in the same order.
spec fn keeps_pairs(devices: [Device], places: [Device?]) -> Bool {
  every second in 0..places.size {
    every first in 0..second {
      if places[first] is not none and places[second] is not none {
        any later in 0..devices.size {
          any earlier in 0..later {
            is_placed_as(devices[earlier], places[first])
              and is_placed_as(devices[later], places[second])
          }
        }
      }
    }
  }
}

data Arrangement { devices: List<Device>, left_over: List<Item> }

fn arrange(listing: Listing) -> Arrangement {
  claim if result.left_over.is_empty() { are_the_items(result.devices, listing.items) }
  claim keeps_pairs(result.devices, choose_places(listing))
  claim if all_fit(listing.cabinet, choose_places(listing))
      and every place in choose_places(listing) { place is not none } {
    result.left_over.is_empty()
      and rack.are_inside(listing.cabinet, result.devices)
      and rack.are_apart(listing.cabinet, result.devices)
  }

  var devices = List<Device>(), left_over = List<Item>()
  places = choose_places(listing)
  for at, place in places {
    invariant keeps_pairs(devices, places[..at])
    invariant every done in places[..at] {
      done is none or any device in devices { is_placed_as(device, done) }
    }

    invariant if left_over.is_empty() { are_the_items(devices, listing.items[..at]) }
    invariant if left_over.is_empty() {
      every done in 0..at {
        places[done] is some(device)
          and devices[done].body(listing.cabinet) == device.body(listing.cabinet)
      }
    }

    item = listing.items[at]
    if place is some(device) {
      devices.push(Device { ..device, panels: Panels(item.face, item.back, item.order) })
    } else {
      left_over.push(item)
    }
  }

  Arrangement { devices, left_over }
}

fn no_room_problem(cabinet: Cabinet, item: Item) -> Problem {
  size = "{item.height}U, {item.width} mm wide, {item.depth} mm deep"
  message = "'{item.name}' ({size}) finds no room at the {item.side} of rack '{cabinet.name}'"
  Problem { line: item.line, message }
}

// Widths and offsets are checked as they're read, so only the depth or the height can be at fault.
fn sticking_out_problem(cabinet: Cabinet, device: Device) -> Problem {
  message = if device.depth > cabinet.depth {
    "'{device.name}' is {device.depth} mm deep, but rack '{cabinet.name}' has {cabinet.depth} mm"
  } else {
    "'{device.name}' needs {units_text(device.units)}, but rack '{cabinet.name}' ends at U{cabinet.height}"
  }

  Problem { line: device.line, message }
}

spec fn names_both(problem: Problem, first: Device, second: Device) -> Bool {
  problem.line == second.line
    and problem.message.contains(first.name)
    and problem.message.contains(second.name)
}

spec fn names_every_clash(problems: [Problem], cabinet: Cabinet, places: [Device?]) -> Bool {
  every second in 0..places.size {
    every first in 0..second {
      if places[first] is some(a)
          and places[second] is some(b)
          and a.body(cabinet).overlaps(b.body(cabinet)) {
        any problem in problems { names_both(problem, a, b) }
      }
    }
  }
}

spec fn names_clashes_of(problems: [Problem], cabinet: Cabinet, devices: [Device]) -> Bool {
  every second in 0..devices.size {
    every first in 0..second {
      if devices[first].body(cabinet).overlaps(devices[second].body(cabinet)) {
        any problem in problems { names_both(problem, devices[first], devices[second]) }
      }
    }
  }
}

proof fn clashes_are_named(
  problems: [Problem],
  cabinet: Cabinet,
  devices: [Device],
  places: [Device?],
) {
  require keeps_pairs(devices, places), names_clashes_of(problems, cabinet, devices)
  claim names_every_clash(problems, cabinet, places)
}

fn clash_problem(cabinet: Cabinet, first: Device, second: Device) -> Problem {
  claim names_both(result, first, second)

  units = units_text(first.units.shared_with(second.units))
  width = first.across.shared_with(second.across).length()
  depths = if first.side == second.side {
    "both are mounted at the {first.side}"
  } else {
    "their depths add up to {first.depth + second.depth} mm in a rack of {cabinet.depth} mm"
  }

  pair = "'{second.name}' clashes with '{first.name}' (line {first.line}) at {units}"
  Problem { line: second.line, message: "{pair}: their widths overlap by {width} mm, and {depths}" }
}

fn misfit_problems(cabinet: Cabinet, devices: [Device], misfit: DoesNotFit) -> List<Problem> {
  proved require rack.are_the_clashes(misfit.clashes, cabinet, devices)
  claim result.size == misfit.sticking_out.size + misfit.clashes.size
  claim names_clashes_of(result, cabinet, devices)

  var problems = misfit.sticking_out.map(device => sticking_out_problem(cabinet, device))
  for clash in misfit.clashes {
    problems.push(clash_problem(cabinet, devices[clash.first], devices[clash.second]))
  }

  problems
}

// Every given position fits, and each device that was left open has room among the others.
spec fn can_be_built(listing: Listing) -> Bool {
  all_fit(listing.cabinet, given_places(listing.items))
    and not is_one_crowded_out(listing, choose_places(listing))
}

// Fails with every problem that the rack has, in the order of the inventory's lines.
pub fn build(listing: Listing) -> Rack {
  claim if succeeds { is_built_from(result, listing) }
  claim if can_be_built(listing) { succeeds }
  claim if every item in listing.items { not is_open(item) } {
    succeeds == all_fit(listing.cabinet, given_places(listing.items))
  }

  claim if fails refusal { not refusal.problems.is_empty() }
  claim if fails refusal {
    names_every_clash(refusal.problems, listing.cabinet, choose_places(listing))
  }

  cabinet = listing.cabinet
  Arrangement { devices, left_over } = arrange(listing)
  var problems = left_over.map(item => no_room_problem(cabinet, item))
  {
    rack = Rack(cabinet, devices)
    if problems.is_empty() { return rack }
  } catch misfit {
    problems.extend(misfit_problems(cabinet, devices, misfit))
  }

  prove names_every_clash(problems, cabinet, choose_places(listing)) by {
    clashes_are_named(problems, cabinet, devices, choose_places(listing))
  }

  fail Refusal { problems: problems.sorted_by(problem => problem.line) }
}

spec fn have_own_files(listings: [Listing]) -> Bool {
  every later in 0..listings.size {
    every earlier in 0..later {
      file_stem(listings[earlier].cabinet.name) != file_stem(listings[later].cabinet.name)
    }
  }
}

// One rack's sheets must never be saved over another's.
fn naming_problems(listings: [Listing]) -> List<Problem> {
  claim result.is_empty() == have_own_files(listings)

  var first_lines = Map<Text, Int>(), problems = List<Problem>()
  for at, listing in listings {
    invariant every stem: Text {
      first_lines.has(stem) == any done in listings[..at] { file_stem(done.cabinet.name) == stem }
    }

    name = listing.cabinet.name
    stem = file_stem(name)
    if first_lines.get(stem) is some(first_line) {
      message = "rack '{name}' would have the same file names as the rack on line {first_line}"
      problems.push(Problem { line: listing.line, message })
    } else {
      first_lines[stem] = listing.line
    }
  }

  problems
}

// Reads an inventory. Fails with its first mistake of form, or else with all that doesn't fit.
pub fn racks_in(text: Str) -> List<Rack> {
  // No rack is left out, and each has just the devices that were listed for it.
  claim if succeeds {
    inventory.parse(text) returns listings
      and result.size == listings.size
      and every at, listing in listings { is_built_from(result[at], listing) }
  }

  claim if inventory.parse(text) returns listings
      and not listings.is_empty()
      and every listing in listings { can_be_built(listing) } {
    succeeds == have_own_files(listings)
  }

  claim if fails refusal and inventory.parse(text) returns listings {
    every listing in listings {
      if build(listing) fails own {
        every problem in own.problems { refusal.problems.has(problem) }
      }
    }
  }

  listings = inventory.parse(text) catch problem { fail Refusal { problems: [problem] } }
  if listings.is_empty() {
    fail Refusal { problems: [Problem { line: 1, message: "the inventory has no rack" }] }
  }

  var racks = List<Rack>(), problems = naming_problems(listings)
  for at, listing in listings {
    invariant every done in listings[..at] {
      if build(done) fails own {
        every problem in own.problems { problems.has(problem) }
      }
    }

    invariant if problems.is_empty() {
      racks.size == at and every done in 0..at { is_built_from(racks[done], listings[done]) }
    }

    invariant if every each in listings { can_be_built(each) } {
      problems.is_empty() == have_own_files(listings)
    }

    racks.push(build(listing)) catch refusal { problems.extend(refusal.problems) }
  }

  if not problems.is_empty() { fail Refusal { problems } }
  racks
}
