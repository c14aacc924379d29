// Says why the items of a rack don't fit. It goes by what their lines say, so that nothing is
// blamed for being in a place that the program chose.
import ./fitting { all_fit, furthest_left, furthest_right, given_places, is_as_listed }
import ./geometry { Span }
import ./inventory { Item, Listing, Problem }
import ./rack { Cabinet, Device }
import ./wording { units_text }

// Both have a level, and they overlap wherever their lines let them go.
spec fn must_clash(cabinet: Cabinet, first: Item, second: Item) -> Bool {
  first.level is not none and second.level is not none and every a: Device {
    every b: Device {
      if is_as_listed(a, first) and is_as_listed(b, second) {
        a.body(cabinet).overlaps(b.body(cabinet))
      }
    }
  }
}

spec fn names_both(problem: Problem, first: Item, second: Item) -> Bool {
  problem.line == second.line
    and problem.message.contains(first.name)
    and problem.message.contains(second.name)
}

pub spec fn names_every_clash(problems: [Problem], cabinet: Cabinet, items: [Item]) -> Bool {
  every second in 0..items.size {
    every first in 0..second {
      if must_clash(cabinet, items[first], items[second]) {
        any problem in problems { names_both(problem, items[first], items[second]) }
      }
    }
  }
}

fn units_of(item: Item) -> Span? {
  level = try item.level
  Span { start: level, end: level + item.height }
}

// The units in which the two need to be side by side, since their depths don't leave room.
fn contested_units(cabinet: Cabinet, first: Item, second: Item) -> Span? {
  (own, others) = (try units_of(first), try units_of(second))
  depths_leave_room = first.side != second.side and first.depth + second.depth <= cabinet.depth
  if own.overlaps(others) and not depths_leave_room { own.shared_with(others) } else { none }
}

// How far their widths overlap with one as far left as it may go and the other as far right, or
// none if they don't.
fn overlap(left: Item, right: Item) -> Int? {
  (a, b) = ((try furthest_left(left)).across, (try furthest_right(right)).across)
  if a.overlaps(b) { a.shared_with(b).length() } else { none }
}

fn clash_problem(cabinet: Cabinet, first: Item, second: Item) -> Problem? {
  claim (result is not none) == must_clash(cabinet, first, second)
  claim if result is some(problem) { names_both(problem, first, second) }

  units = units_text(try contested_units(cabinet, first, second))
  width = min(try overlap(first, second), try overlap(second, first))
  depths = if first.side == second.side {
    "both are mounted at the {first.side}"
  } else {
    "their depths add up to {first.depth + second.depth} mm in a rack of {cabinet.depth} mm"
  }

  pair = "'{second.name}' clashes with '{first.name}' (line {first.line}) at {units}"
  Problem { line: second.line, message: "{pair}: their widths overlap by {width} mm, and {depths}" }
}

fn sticking_out_problems(cabinet: Cabinet, item: Item) -> List<Problem> {
  device = furthest_left(item) else return []
  if cabinet.holds(device.body(cabinet)) { return [] }
  var faults = List<Text>()
  if device.depth > cabinet.depth {
    faults.push("is {device.depth} mm deep, but rack '{cabinet.name}' has {cabinet.depth} mm")
  }

  // Widths and offsets are checked as they're read, so a device that sticks out and isn't too deep
  // is too high anyway. But an Item's type doesn't say so, and `explain` claims that any misfit
  // gets a message. `faults.is_empty()` is here for that proof.
  if faults.is_empty() or device.units.end - 1 > cabinet.height {
    faults.push(
      "needs {units_text(device.units)}, but rack '{cabinet.name}' ends at U{cabinet.height}"
    )
  }

  faults.map(fault => Problem { line: device.line, message: "'{device.name}' {fault}" })
}

fn no_room_problem(listing: Listing, item: Item) -> Problem {
  Listing { cabinet, items, .. } = listing
  size = "{item.height}U, {item.width} mm wide, {item.depth} mm deep"
  place = if units_of(item) is some(units) {
    neighbours = items
      .filter(
        other => other.line != item.line and contested_units(cabinet, item, other) is not none
      )
      .map(other => "'{other.name}' (line {other.line})")
    "{units_text(units)} beside {neighbours.join(", ")}. If they can all fit, give each an align"
  } else {
    "the {item.side} of rack '{cabinet.name}'"
  }

  Problem { line: item.line, message: "'{item.name}' ({size}) finds no room at {place}" }
}

// Every problem, in the order of the inventory's lines. `left_over` are the items that found no
// room.
pub fn explain(listing: Listing, left_over: [Item]) -> List<Problem> {
  claim names_every_clash(result, listing.cabinet, listing.items)
  claim if result.is_empty() {
    left_over.is_empty() and all_fit(listing.cabinet, given_places(listing.items))
  }

  Listing { cabinet, items, .. } = listing
  var problems = List<Problem>(), explained = Set<Int>()
  for at, item in items {
    invariant names_every_clash(problems, cabinet, items[..at])
    invariant if problems.is_empty() {
      explained.is_empty() and all_fit(cabinet, given_places(items)[..at])
    }

    sticking_out = sticking_out_problems(cabinet, item)
    if not sticking_out.is_empty() {
      problems.extend(sticking_out)
      _ = explained.add(item.line)
    }

    for done, earlier in items[..at] {
      invariant every other in items[..done] {
        if must_clash(cabinet, other, item) {
          any problem in problems { names_both(problem, other, item) }
        }
      }

      problems.push(clash_problem(cabinet, earlier, item) else continue)
      explained.extend([earlier.line, item.line])
    }
  }

  for item in left_over {
    if not explained.has(item.line) { problems.push(no_room_problem(listing, item)) }
  }

  problems.sorted_by(problem => problem.line)
}
