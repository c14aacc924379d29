// Puts the items of an inventory in their racks, or refuses it.
import ./cabling
import ./fitting { all_fit, choose_places, given_places, is_as_listed, is_one_crowded_out, is_open }
import ./inventory { Item, Listing, Problem }
import ./misfits { names_every_clash }
import ./panel { socket_count }
import ./rack { Device, Rack }
import ./site { Site }
import ./wording { file_stem, numbers_text }

pub data Refusal { problems: List<Problem> }

spec fn has_listed_sockets(device: Device, item: Item) -> Bool {
  panel.are_as_listed(device.panels.face, item.face, item.order)
    and panel.are_as_listed(device.panels.back, item.back, item.order)
    and device.panels.face_from == item.face_from
    and device.panels.back_from == item.first_on_back()
}

// There's one device for each item, in the same order, and no other.
spec fn are_the_items(devices: [Device], items: [Item]) -> Bool {
  devices.size == items.size and every at, item in items {
    is_as_listed(devices[at], item) and has_listed_sockets(devices[at], item)
  }
}

pub spec fn is_built_from(rack: Rack, listing: Listing) -> Bool {
  rack.cabinet == listing.cabinet and are_the_items(rack.devices, listing.items)
}

data Arrangement { devices: List<Device>, left_over: List<Item> }

fn arrange(listing: Listing) -> Arrangement {
  claim if result.left_over.is_empty() { are_the_items(result.devices, listing.items) }
  claim result.left_over.is_empty() == every place in choose_places(listing) { place is not none }
  claim if result.left_over.is_empty() and all_fit(listing.cabinet, choose_places(listing)) {
    rack.are_inside(listing.cabinet, result.devices)
      and rack.are_apart(listing.cabinet, result.devices)
  }

  var devices = List<Device>(), left_over = List<Item>()
  places = choose_places(listing)
  for at, place in places {
    invariant if left_over.is_empty() { are_the_items(devices, listing.items[..at]) }
    invariant if left_over.is_empty() {
      every done in 0..at {
        places[done] is some(device)
          and devices[done].body(listing.cabinet) == device.body(listing.cabinet)
      }
    }

    item = listing.items[at]
    if place is some(device) {
      devices.push(Device { ..device, panels: item.panels() })
    } else {
      left_over.push(item)
    }
  }

  Arrangement { devices, left_over }
}

// Every given position fits, and each device that was left open has room among the others.
spec fn can_be_built(listing: Listing) -> Bool {
  all_fit(listing.cabinet, given_places(listing.items))
    and not is_one_crowded_out(listing, choose_places(listing))
}

// Fails with every problem that the rack has, in the order of the inventory's lines.
pub fn build(listing: Listing) -> Rack {
  claim if succeeds { is_built_from(result, listing) }
  claim if can_be_built(listing) { succeeds }
  claim if every item in listing.items { not is_open(item) } {
    succeeds == all_fit(listing.cabinet, given_places(listing.items))
  }

  claim if fails refusal { not refusal.problems.is_empty() }
  claim if fails refusal {
    names_every_clash(refusal.problems, listing.cabinet, listing.items)
  }

  Arrangement { devices, left_over } = arrange(listing)
  if left_over.is_empty() {
    { return Rack(listing.cabinet, devices) } catch _ {}
  }

  fail Refusal { problems: misfits.explain(listing, left_over) }
}

spec fn have_own_files(listings: [Listing]) -> Bool {
  every later in 0..listings.size {
    every earlier in 0..later {
      file_stem(listings[earlier].cabinet.name) != file_stem(listings[later].cabinet.name)
    }
  }
}

// One rack's sheets must never be saved over another's.
fn naming_problems(listings: [Listing]) -> List<Problem> {
  claim result.is_empty() == have_own_files(listings)

  var first_lines = Map<Text, Int>(), problems = List<Problem>()
  for at, listing in listings {
    invariant every stem: Text {
      first_lines.has(stem) == any done in listings[..at] { file_stem(done.cabinet.name) == stem }
    }

    name = listing.cabinet.name
    stem = file_stem(name)
    if first_lines.get(stem) is some(first_line) {
      message = "rack '{name}' would have the same file names as the rack on line {first_line}"
      problems.push(Problem { line: listing.line, message })
    } else {
      first_lines[stem] = listing.line
    }
  }

  problems
}

// The line gives a back-from, and some number would then be on both panels.
spec fn repeats_a_number(item: Item) -> Bool {
  item.back_from is some(back_from)
    and max(item.face_from, back_from)
      < min(item.face_from + socket_count(item.face), back_from + socket_count(item.back))
}

spec fn repeat_no_number(listings: [Listing]) -> Bool {
  every listing in listings {
    every item in listing.items { not repeats_a_number(item) }
  }
}

// A number has to say which socket is meant, on the sheets and in a cable line.
fn numbering_problem(item: Item) -> Problem? {
  claim (result is not none) == repeats_a_number(item)

  if item.back_from is none { return none }
  panels = item.panels()
  doubled = panels.doubled()
  if doubled.is_empty() { return none }
  fault = "'{item.name}' would have {numbers_text(doubled)} on both its face and its back"
  Problem { line: item.line, message: "{fault}. Change face-from or back-from" }
}

fn numbering_problems(listings: [Listing]) -> List<Problem> {
  claim result.is_empty() == repeat_no_number(listings)

  listings.flat_map(listing => listing.items.filter_map(item => numbering_problem(item)))
}

// Reads an inventory. Fails with its first mistake of form, or else with all that doesn't fit,
// every device that repeats a number and every faulty cable.
pub fn site_in(text: Str) -> Site {
  // No rack is left out, and each has just the devices that were listed for it.
  claim if succeeds {
    inventory.parse(text) returns listings
      and result.racks.size == listings.size
      and every at, listing in listings { is_built_from(result.racks[at], listing) }
  }

  claim if succeeds {
    inventory.parse(text) returns listings and cabling.are_the_cables(result.cables, listings)
  }

  claim if inventory.parse(text) returns listings
      and not listings.is_empty()
      and every listing in listings { can_be_built(listing) } {
    succeeds
      == (have_own_files(listings)
        and repeat_no_number(listings)
        and cabling.connect(listings).problems.is_empty())
  }

  claim if fails refusal and inventory.parse(text) returns listings {
    every listing in listings {
      if build(listing) fails own {
        every problem in own.problems { refusal.problems.has(problem) }
      }
    }
  }

  listings = inventory.parse(text) catch problem { fail Refusal { problems: [problem] } }
  if listings.is_empty() {
    fail Refusal { problems: [Problem { line: 1, message: "the inventory has no rack" }] }
  }

  var racks = List<Rack>(), problems = naming_problems(listings)
  for at, listing in listings {
    invariant every done in listings[..at] {
      if build(done) fails own {
        every problem in own.problems { problems.has(problem) }
      }
    }

    invariant if problems.is_empty() {
      racks.size == at and every done in 0..at { is_built_from(racks[done], listings[done]) }
    }

    invariant if every each in listings { can_be_built(each) } {
      problems.is_empty() == have_own_files(listings)
    }

    racks.push(build(listing)) catch refusal { problems.extend(refusal.problems) }
  }

  problems.extend(numbering_problems(listings))
  wiring = cabling.connect(listings)
  problems.extend(wiring.problems)
  if not problems.is_empty() { fail Refusal { problems } }
  Site(racks, wiring.cables)
}
