// Finds the sockets that the cable lines name, or says what's wrong with them. It goes by the
// inventory's lines, so it can do that for a rack that has a clash too.
import ./inventory { Bundle, Listing, Problem }
import ./panel { Kind, Panels, socket_count }
import ./site { Cable, Plug, share_no_label, share_no_socket }
import ./wording { all_numbers_text }

type Role = outlet | inlet | signal | either

table role(kind: Kind) -> Role {
  :c13 or :c19 or :mains => :outlet
  :c14 or :c20           => :inlet
  :other                 => :either
  else                   => :signal
}

table may_join(a: Role, b: Role) -> Bool {
  :either | _       => true
  _       | :either => true
  :outlet | :inlet  => true
  :inlet  | :outlet => true
  :signal | :signal => true
  _       | _       => false
}

// A device, by its rack's position in the inventory and its own.
data Spot { rack: Int, device: Int }

spec fn is_named(listings: [Listing], home: Int, name: Str, rack: Int, device: Int) -> Bool {
  if not (0 <= rack < listings.size and 0 <= device < listings[rack].items.size) { return false }
  own = listings[rack].items[device].name
  (rack == home and name == own)
    or name.bytes == listings[rack].cabinet.name.bytes + ['/'] + own.bytes
}

spec fn are_all_named(spots: [Spot], listings: [Listing], home: Int, name: Str) -> Bool {
  every spot: Spot {
    spots.has(spot) == is_named(listings, home, name, spot.rack, spot.device)
  }
}

// Every device that this name fits, for a line of the rack at `home`.
fn devices_named(listings: [Listing], home: Int, name: Str) -> List<Spot> {
  claim are_all_named(result, listings, home, name)

  var spots = List<Spot>()
  for rack, listing in listings {
    rest = name.strip_prefix(listing.cabinet.name)?.strip_prefix("/")
    if rack != home and rest is none { continue }
    for device, item in listing.items {
      invariant every spot: Spot {
        spots.has(spot)
          == ((spot.rack < rack or (spot.rack == rack and spot.device < device))
            and is_named(listings, home, name, spot.rack, spot.device))
      }

      if (rack == home and item.name == name) or rest == item.name {
        spots.push(Spot { rack, device })
      }
    }
  }

  spots
}

// One end of one cable, with every device that its name fits.
data NamedEnd { name: Str, spots: [Spot], socket: Int }

// A socket that was found, and how its line spelled it.
data Found { plug: Plug, kind: Kind, text: Text }

// The devices of the inventory, and each one's sockets.
data Stock { listings: [Listing], panels: List<List<Panels>> }

spec fn Stock.has(self, plug: Plug) -> Bool {
  if not (0 <= plug.rack < @panels.size and 0 <= plug.device < @panels[plug.rack].size) {
    return false
  }

  @panels[plug.rack][plug.device].has(plug.socket)
}

spec fn NamedEnd.is_at(self, plug: Plug) -> Bool {
  @spots.size == 1
    and @spots[0].rack == plug.rack
    and @spots[0].device == plug.device
    and @socket == plug.socket
}

fn Stock.find(self, end: NamedEnd) -> Found? {
  claim if result is some(found) { end.is_at(found.plug) and @has(found.plug) }

  [Spot { rack, device }] = end.spots else return none
  panels = @panels[rack][device]
  if panels.is_on_both(end.socket) { return none }
  socket = try panels.socket(end.socket)
  Found {
    plug: Plug { rack, device, socket: end.socket },
    kind: socket.position.kind,
    text: "{end.name}:{end.socket}",
  }
}

fn Stock.why_missing(self, end: NamedEnd) -> Text {
  match end.spots {
    [] => "'{end.name}' is neither a device in this rack nor RACK/DEVICE for one in any rack"
    [spot] if @panels[spot.rack][spot.device].is_on_both(end.socket) =>
      "'{end.name}' has a socket {end.socket} on both its face and its back"
    [spot] => {
      numbers = all_numbers_text(@panels[spot.rack][spot.device])
      others = if numbers.is_empty() { "nor any other" } else { "only {numbers}" }
      "'{end.name}' has no socket {end.socket}, {others}"
    }
    else => {
      lines = end.spots.map(spot => "{@listings[spot.rack].items[spot.device].line}")
      "'{end.name}' fits more than one device, on lines {lines.join(", ")}"
    }
  }
}

// The cable that had a socket first.
data Booking { label: Text, line: Int }

// The cables are only of use if there are no problems.
pub type Wiring {
  pub readonly cables: List<Cable> = [],
  pub readonly problems: List<Problem> = [],
  label_lines: Map<Text, Int> = Map(),
  bookings: Map<Plug, Booking> = Map(),
}
  claim share_no_socket(@cables) and share_no_label(@cables)
  claim every cable in @cables {
    @label_lines.has(cable.label) and @bookings.has(cable.from) and @bookings.has(cable.to)
  }

// A faulty cable still takes its label and its sockets, so that mending it uncovers nothing new.
// Returns whether both sockets were found.
fn Wiring.add(
  edit self,
  stock: Stock,
  label: Str,
  line: Int,
  from: NamedEnd,
  to: NamedEnd,
) -> Bool {
  // The cable is either added as it was wanted, or reported.
  claim if @problems.is_empty() {
    result
      and (old @problems).is_empty()
      and @cables.last() is some(cable)
      and @cables == old @cables + [cable]
      and cable.label == label
      and from.is_at(cable.from)
      and to.is_at(cable.to)
      and stock.has(cable.from)
      and stock.has(cable.to)
  }

  var faults = List<Text>()
  if @label_lines.get(label) is some(earlier) {
    faults.push("this label is already used on line {earlier}")
  }

  (first, second) = (stock.find(from), stock.find(to))
  if @end_fault(stock, from, first) is some(fault) { faults.push(fault) }
  if @end_fault(stock, to, second) is some(fault) { faults.push_unique(fault) }
  if first is some(a) and second is some(b) {
    if a.plug == b.plug {
      faults.push("both of its ends are {a.text}")
    } else if not may_join(role(a.kind), role(b.kind)) {
      pair = "{a.text} ({a.kind.name}) can't join {b.text} ({b.kind.name})"
      faults.push("{pair}, since power goes from an outlet to an inlet")
    }

    if faults.is_empty() { @cables.push(Cable { label, from: a.plug, to: b.plug }) }
  }

  _ = @label_lines.get_or_insert(label, line)
  if first is some(a) { _ = @bookings.get_or_insert(a.plug, Booking { label, line }) }
  if second is some(b) { _ = @bookings.get_or_insert(b.plug, Booking { label, line }) }
  @problems.extend(faults.map(fault => Problem { line, message: "cable '{label}': {fault}" }))
  first is not none and second is not none
}

fn Wiring.end_fault(self, stock: Stock, end: NamedEnd, found: Found?) -> Text? {
  socket = found else return stock.why_missing(end)
  booking = try @bookings.get(socket.plug)
  "{socket.text} already has cable '{booking.label}' (line {booking.line})"
}

fn label_at(bundle: Bundle, step: Int) -> Text {
  if bundle.count == 1 { bundle.label } else { "{bundle.label}-{bundle.from.socket + step}" }
}

// The plug is on the only device that this name fits.
spec fn is_only_one_named(listings: [Listing], home: Int, name: Str, plug: Plug) -> Bool {
  every spot: Spot {
    is_named(listings, home, name, spot.rack, spot.device)
      == (spot.rack == plug.rack and spot.device == plug.device)
  }
}

spec fn is_as_written(
  cable: Cable,
  listings: [Listing],
  home: Int,
  bundle: Bundle,
  step: Int,
) -> Bool {
  is_only_one_named(listings, home, bundle.from.name, cable.from)
    and is_only_one_named(listings, home, bundle.to.name, cable.to)
    and cable.from.socket == bundle.from.socket + step
    and cable.to.socket == bundle.to.socket + step
}

spec fn has_bundle(cables: [Cable], listings: [Listing], home: Int, bundle: Bundle) -> Bool {
  every step in 0..bundle.count {
    any cable in cables { is_as_written(cable, listings, home, bundle, step) }
  }
}

// Every cable that's written is there, and there are no more.
pub spec fn are_the_cables(cables: [Cable], listings: [Listing]) -> Bool {
  cables.size == listings.sum(listing => listing.bundles.sum(bundle => bundle.count))
    and every home, listing in listings {
      every bundle in listing.bundles { has_bundle(cables, listings, home, bundle) }
    }
}

// A slip such as 1-99999999999 would otherwise fill memory with messages.
const always_checked = 9999

fn Wiring.add_bundle(edit self, stock: Stock, home: Int, bundle: Bundle) {
  claim if @problems.is_empty() {
    (old @problems).is_empty()
      and @cables.size == (old @cables).size + bundle.count
      and every at, cable in @cables {
        if at < (old @cables).size {
          cable == (old @cables)[at]
        } else {
          stock.has(cable.from)
            and stock.has(cable.to)
            and is_as_written(cable, stock.listings, home, bundle, at - (old @cables).size)
        }
      }
  }

  Bundle { from, to, line, .. } = bundle
  from_spots = devices_named(stock.listings, home, from.name)
  to_spots = devices_named(stock.listings, home, to.name)
  for step in 0..bundle.count {
    invariant if @problems.is_empty() {
      (old @problems).is_empty()
        and @cables.size == (old @cables).size + step
        and every at, cable in @cables {
          if at < (old @cables).size {
            cable == (old @cables)[at]
          } else {
            stock.has(cable.from)
              and stock.has(cable.to)
              and is_as_written(cable, stock.listings, home, bundle, at - (old @cables).size)
          }
        }
    }

    first = NamedEnd { name: from.name, spots: from_spots, socket: from.socket + step }
    second = NamedEnd { name: to.name, spots: to_spots, socket: to.socket + step }
    are_found = @add(stock, label_at(bundle, step), line, first, second)
    if not are_found and step >= always_checked { return }
  }
}

pub spec fn is_listed(plug: Plug, listings: [Listing]) -> Bool {
  if not (0 <= plug.rack < listings.size and 0 <= plug.device < listings[plug.rack].items.size) {
    return false
  }

  item = listings[plug.rack].items[plug.device]
  0 <= plug.socket - item.face_from < socket_count(item.face)
    or 0 <= plug.socket - item.first_on_back() < socket_count(item.back)
}

pub fn connect(listings: [Listing]) -> Wiring {
  claim if result.problems.is_empty() { are_the_cables(result.cables, listings) }
  claim if result.problems.is_empty() {
    every cable in result.cables {
      is_listed(cable.from, listings) and is_listed(cable.to, listings)
    }
  }

  claim if every listing in listings { listing.bundles.is_empty() } { result.problems.is_empty() }

  var wiring = Wiring {}
  if listings.all(listing => listing.bundles.is_empty()) { return wiring }

  panels = listings.map(listing => listing.items.map(item => item.panels()))
  stock = Stock { listings, panels }
  for home, listing in listings {
    invariant if wiring.problems.is_empty() {
      wiring.cables.size == listings[..home].sum(done => done.bundles.sum(bundle => bundle.count))
    }

    for at, bundle in listing.bundles {
      invariant if wiring.problems.is_empty() {
        wiring.cables.size
          == listings[..home].sum(done => done.bundles.sum(each => each.count))
            + listing.bundles[..at].sum(each => each.count)
      }

      invariant if wiring.problems.is_empty() {
        every cable in wiring.cables { stock.has(cable.from) and stock.has(cable.to) }
          and every rack in 0..home {
            every done in listings[rack].bundles { has_bundle(wiring.cables, listings, rack, done) }
          }
          and every done in listing.bundles[..at] {
            has_bundle(wiring.cables, listings, home, done)
          }
      }

      wiring.add_bundle(stock, home, bundle)
    }
  }

  wiring
}
