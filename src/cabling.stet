// Finds the sockets that the cable lines name, or says what's wrong with them. It goes by the
// inventory's lines, so it can do that for a rack that has a clash too.
import ./inventory { Bundle, Listing, Problem }
import ./panel { Kind, Panels }
import ./site { Cable, Plug }
import ./wording { numbers_text }

type Role = outlet | inlet | signal | either

table role(kind: Kind) -> Role {
  :c13 or :c19 or :mains => :outlet
  :c14 or :c20           => :inlet
  :other                 => :either
  else                   => :signal
}

table may_join(a: Role, b: Role) -> Bool {
  :either | _       => true
  _       | :either => true
  :outlet | :inlet  => true
  :inlet  | :outlet => true
  :signal | :signal => true
  _       | _       => false
}

// A device, by its rack's position in the inventory and its own.
data Spot { rack: Int, device: Int }

// Every device that this name fits, for a line of the rack at `home`.
fn devices_named(listings: [Listing], home: Int, name: Str) -> List<Spot> {
  var spots = List<Spot>()
  for rack, listing in listings {
    rest = name.strip_prefix(listing.cabinet.name)?.strip_prefix("/")
    if rack != home and rest is none { continue }
    for device, item in listing.items {
      if (rack == home and item.name == name) or rest == item.name {
        spots.push(Spot { rack, device })
      }
    }
  }

  spots
}

// One end of one cable, with every device that its name fits.
data Wanted { name: Str, spots: [Spot], socket: Int }

// A socket that was found, and how its line spelled it.
data Found { plug: Plug, kind: Kind, text: Text }

// The devices of the inventory, and each one's sockets.
data Stock { listings: [Listing], panels: List<List<Panels>> }

fn Stock.find(self, end: Wanted) -> Found? {
  [Spot { rack, device }] = end.spots else return none
  socket = try @panels[rack][device].socket(end.socket)
  Found {
    plug: Plug { rack, device, socket: end.socket },
    kind: socket.position.kind,
    text: "{end.name}:{end.socket}",
  }
}

fn Stock.why_missing(self, end: Wanted) -> Text {
  match end.spots {
    [] => "'{end.name}' is neither a device in this rack nor RACK/DEVICE for one in any rack"
    [spot] => {
      panels = @panels[spot.rack][spot.device]
      numbers = numbers_text(panels.face + panels.back)
      others = if numbers.is_empty() { "nor any other" } else { "only {numbers}" }
      "'{end.name}' has no socket {end.socket}, {others}"
    }
    else => {
      lines = end.spots.map(spot => "{@listings[spot.rack].items[spot.device].line}")
      "'{end.name}' fits more than one device, on lines {lines.join(", ")}"
    }
  }
}

// The cable that had a socket first.
data Booking { label: Text, line: Int }

// The cables are only of use if there are no problems.
pub type Wiring {
  pub readonly cables: List<Cable> = [],
  pub readonly problems: List<Problem> = [],
  label_lines: Map<Text, Int> = Map(),
  bookings: Map<Plug, Booking> = Map(),
}

// A faulty cable still takes its label and its sockets, so that mending it uncovers nothing new.
// Returns whether both sockets were found.
fn Wiring.add(edit self, stock: Stock, label: Str, line: Int, from: Wanted, to: Wanted) -> Bool {
  var faults = List<Text>()
  if @label_lines.get(label) is some(earlier) {
    faults.push("this label is already used on line {earlier}")
  }

  (first, second) = (stock.find(from), stock.find(to))
  faults.extend(@end_fault(stock, from, first))
  for fault in @end_fault(stock, to, second) { faults.push_unique(fault) }
  if first is some(a) and second is some(b) {
    if a.plug == b.plug {
      faults.push("both of its ends are {a.text}")
    } else if not may_join(role(a.kind), role(b.kind)) {
      pair = "{a.text} ({a.kind.name}) can't join {b.text} ({b.kind.name})"
      faults.push("{pair}, since power goes from an outlet to an inlet")
    }

    if faults.is_empty() { @cables.push(Cable { label, from: a.plug, to: b.plug }) }
  }

  _ = @label_lines.get_or_insert(label, line)
  if first is some(a) { _ = @bookings.get_or_insert(a.plug, Booking { label, line }) }
  if second is some(b) { _ = @bookings.get_or_insert(b.plug, Booking { label, line }) }
  @problems.extend(faults.map(fault => Problem { line, message: "cable '{label}': {fault}" }))
  first is not none and second is not none
}

fn Wiring.end_fault(self, stock: Stock, end: Wanted, found: Found?) -> List<Text> {
  socket = found else return [stock.why_missing(end)]
  booking = @bookings.get(socket.plug) else return []
  ["{socket.text} already has cable '{booking.label}' (line {booking.line})"]
}

fn label_at(bundle: Bundle, step: Int) -> Text {
  if bundle.count == 1 { bundle.label } else { "{bundle.label}-{bundle.from.socket + step}" }
}

// A slip such as 1-99999999999 would otherwise fill memory with messages.
const always_checked = 9999

fn Wiring.add_bundle(edit self, stock: Stock, home: Int, bundle: Bundle) {
  Bundle { from, to, line, .. } = bundle
  from_spots = devices_named(stock.listings, home, from.name)
  to_spots = devices_named(stock.listings, home, to.name)
  for step in 0..bundle.count {
    first = Wanted { name: from.name, spots: from_spots, socket: from.socket + step }
    second = Wanted { name: to.name, spots: to_spots, socket: to.socket + step }
    are_found = @add(stock, label_at(bundle, step), line, first, second)
    if not are_found and step >= always_checked { return }
  }
}

pub fn connect(listings: [Listing]) -> Wiring {
  var wiring = Wiring {}
  if listings.all(listing => listing.bundles.is_empty()) { return wiring }

  panels =
    listings.map(listing => listing.items.map(item => Panels(item.face, item.back, item.order)))
  stock = Stock { listings, panels }
  for home, listing in listings {
    for bundle in listing.bundles { wiring.add_bundle(stock, home, bundle) }
  }

  wiring
}
