// Accepts a whole inventory as a Site, or refuses it with all that's wrong.
import ./cabling
import ./inventory { Item, Listing, Problem, Refusal }
import ./panel { socket_count }
import ./placement { build, can_be_built, is_built_from }
import ./rack { Rack }
import ./site { Site }
import ./wording { file_stem, numbers_text }

spec fn have_own_files(listings: [Listing]) -> Bool {
  every later in 0..listings.size {
    every earlier in 0..later {
      file_stem(listings[earlier].cabinet.name) != file_stem(listings[later].cabinet.name)
    }
  }
}

// One rack's sheets must never be saved over another's.
fn naming_problems(listings: [Listing]) -> List<Problem> {
  claim result.is_empty() == have_own_files(listings)

  var first_lines = Map<Text, Int>(), problems = List<Problem>()
  for at, listing in listings {
    invariant every stem: Text {
      first_lines.has(stem) == any done in listings[..at] { file_stem(done.cabinet.name) == stem }
    }

    name = listing.cabinet.name
    stem = file_stem(name)
    if first_lines.get(stem) is some(first_line) {
      message = "rack '{name}' would have the same file names as the rack on line {first_line}"
      problems.push(Problem { line: listing.line, message })
    } else {
      first_lines[stem] = listing.line
    }
  }

  problems
}

// The line gives a back-from, and some number would then be on both panels.
spec fn repeats_a_number(item: Item) -> Bool {
  item.back_from is some(back_from)
    and max(item.face_from, back_from)
      < min(item.face_from + socket_count(item.face), back_from + socket_count(item.back))
}

spec fn repeat_no_number(listings: [Listing]) -> Bool {
  every listing in listings {
    every item in listing.items { not repeats_a_number(item) }
  }
}

// A number has to say which socket is meant, on the sheets and in a cable line.
fn numbering_problem(item: Item) -> Problem? {
  claim (result is not none) == repeats_a_number(item)

  if item.back_from is none { return none }
  panels = item.panels()
  doubled = panels.doubled()
  if doubled.is_empty() { return none }
  fault = "'{item.name}' would have {numbers_text(doubled)} on both its face and its back"
  Problem { line: item.line, message: "{fault}. Change face-from or back-from" }
}

fn numbering_problems(listings: [Listing]) -> List<Problem> {
  claim result.is_empty() == repeat_no_number(listings)

  listings.flat_map(listing => listing.items.filter_map(item => numbering_problem(item)))
}

// Reads an inventory. Fails with its first mistake of form, or else with all that doesn't fit,
// every device that repeats a number and every faulty cable.
pub fn site_in(text: Str) -> Site {
  // No rack is left out, and each has just the devices that were listed for it.
  claim if succeeds {
    inventory.parse(text) returns listings
      and result.racks.size == listings.size
      and every at, listing in listings { is_built_from(result.racks[at], listing) }
  }

  claim if succeeds {
    inventory.parse(text) returns listings and cabling.are_the_cables(result.cables, listings)
  }

  claim if inventory.parse(text) returns listings
      and not listings.is_empty()
      and every listing in listings { can_be_built(listing) } {
    succeeds
      == (have_own_files(listings)
        and repeat_no_number(listings)
        and cabling.connect(listings).problems.is_empty())
  }

  claim if fails refusal and inventory.parse(text) returns listings {
    every listing in listings {
      if build(listing) fails own {
        every problem in own.problems { refusal.problems.has(problem) }
      }
    }
  }

  listings = inventory.parse(text) catch problem { fail Refusal { problems: [problem] } }
  if listings.is_empty() {
    fail Refusal { problems: [Problem { line: 1, message: "the inventory has no rack" }] }
  }

  var racks = List<Rack>(), problems = naming_problems(listings)
  for at, listing in listings {
    invariant every done in listings[..at] {
      if build(done) fails own {
        every problem in own.problems { problems.has(problem) }
      }
    }

    invariant if problems.is_empty() {
      racks.size == at and every done in 0..at { is_built_from(racks[done], listings[done]) }
    }

    invariant if every each in listings { can_be_built(each) } {
      problems.is_empty() == have_own_files(listings)
    }

    racks.push(build(listing)) catch refusal { problems.extend(refusal.problems) }
  }

  problems.extend(numbering_problems(listings))
  wiring = cabling.connect(listings)
  problems.extend(wiring.problems)
  if not problems.is_empty() { fail Refusal { problems } }
  Site(racks, wiring.cables)
}
