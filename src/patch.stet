// The patch list of a rack: each cable end that's in it, and how long a cable to pack.
import ./lettering { Phrase }
import ./rack { Side }
import ./report
import ./site { Cable, Plug, Site }
import ./wording { units_text }

// The cables that have an end in this rack, each turned so that it's from that end. One that stays
// in the rack is there both ways round.
fn ends_in(site: Site, rack: Int) -> List<Cable> {
  claim every cable in site.cables {
    (cable.from.rack != rack or result.has(cable))
      and (cable.to.rack != rack or result.has(cable.reversed()))
  }

  claim every end in result {
    end.from.rack == rack and any cable in site.cables {
      end.label == cable.label
        and ((end.from == cable.from and end.to == cable.to)
          or (end.from == cable.to and end.to == cable.from))
    }
  }

  claim result.size
    == site.cables.count(cable => cable.from.rack == rack)
      + site.cables.count(cable => cable.to.rack == rack)

  starting = site.cables.filter(cable => cable.from.rack == rack)
  ending = site.cables.filter(cable => cable.to.rack == rack).map(cable => cable.reversed())
  (starting + ending).sorted_by(
    cable => (report.list_order(site.device(cable.from)), cable.from.socket)
  )
}

spec fn is_at(site: Site, plug: Plug, rack: Int, line: Int, number: Int) -> Bool {
  plug.rack == rack and site.device(plug).line == line and plug.socket == number
}

// The sockets of this rack that have a cable, each as its device's line and its own number.
pub fn cabled_sockets(site: Site, rack: Int) -> Set<(Int, Int)> {
  claim every line: Int {
    every number: Int {
      result.has((line, number)) == any cable in site.cables {
        is_at(site, cable.from, rack, line, number) or is_at(site, cable.to, rack, line, number)
      }
    }
  }

  Set.of(ends_in(site, rack).map(cable => (site.device(cable.from).line, cable.from.socket)))
}

// The end of the rack whose view shows the socket.
fn facing(site: Site, plug: Plug) -> Side {
  device = site.device(plug)
  if device.panels.is_on_face(plug.socket) == (device.side is :front) { :front } else { :rear }
}

// Millimetres from the front rails to the socket's panel.
fn panel_depth(site: Site, plug: Plug) -> Int {
  along = site.device(plug).body(site.racks[plug.rack].cabinet).along
  if facing(site, plug) is :front { along.start } else { along.end }
}

// A face is at the rails that hold its device, and a back is the device's depth in from those.
spec fn from_front(site: Site, plug: Plug) -> Int {
  device = site.device(plug)
  is_on_face = any socket in device.panels.face { socket.number == plug.socket }
  inward = if is_on_face { 0 } else { device.depth }
  if device.side is :front { inward } else { site.racks[plug.rack].cabinet.depth - inward }
}

spec fn needed_millimetres(site: Site, a: Plug, b: Plug) -> Int {
  lowest = min(site.device(a).units.start, site.device(b).units.start)
  highest = max(site.device(a).units.end - 1, site.device(b).units.end - 1)
  (near, far) = (from_front(site, a), from_front(site, b))
  45 * (highest - lowest + 1) + max(near - far, far - near) + 450
}

const unit_length = 45
const side_length = 450

// In half metres, or none for a cable that leaves its rack.
fn length(site: Site, cable: Cable) -> Int? {
  claim (result is none) == (cable.from.rack != cable.to.rack)

  // It's never too short, and a half metre less would be.
  claim if result is some(halves) {
    500 * (halves - 1) < needed_millimetres(site, cable.from, cable.to) <= 500 * halves
  }

  Cable { from, to, .. } = cable
  if from.rack != to.rack { return none }
  (a, b) = (site.device(from).units, site.device(to).units)
  units = max(a.end, b.end) - min(a.start, b.start)
  between = (panel_depth(site, from) - panel_depth(site, to)).abs()
  (units * unit_length + between + side_length).ceil_div(500)
}

pub proof fn is_as_long_from_either_end(site: Site, cable: Cable) {
  claim length(site, cable) == length(site, cable.reversed())
}

fn length_text(halves: Int?) -> Text {
  count = halves else return "between racks"
  "{count / 2}.{count % 2 * 5} m"
}

// As it's written in the list of the rack at `home`.
fn end_phrase(site: Site, home: Int, plug: Plug) -> Phrase {
  device = site.device(plug)
  rack = if plug.rack == home { "" } else { "{site.racks[plug.rack].cabinet.name}/" }
  star = if device.is_place_chosen { "*" } else { "" }
  Phrase {
    name: "{rack}{device.name}",
    facts: ":{plug.socket} ({units_text(device.units)}{star} {facing(site, plug).name})",
  }
}

// The labels of a range end in the number of a socket, as P-48 does.
fn label_phrase(cable: Cable) -> Phrase {
  for plug in [cable.from, cable.to] {
    facts = "-{plug.socket}"
    if cable.label.strip_suffix(facts) is some(name) { return Phrase { name, facts } }
  }

  Phrase { name: cable.label }
}

pub data Line { label: Phrase, near: Phrase, far: Phrase, length: Text }

pub fn lines(site: Site, rack: Int) -> List<Line> {
  ends_in(site, rack).map(cable => Line {
    label: label_phrase(cable),
    near: end_phrase(site, rack, cable.from),
    far: end_phrase(site, rack, cable.to),
    length: length_text(length(site, cable)),
  })
}

fn rack_text(site: Site, rack: Int) -> Text {
  listed = lines(site, rack)
    .map(line => "{line.label.text()}  {line.near.text()} -> {line.far.text()}  {line.length}")
  body = if listed.is_empty() { "No cables." } else { listed.join("\n") }
  "Rack {site.racks[rack].cabinet.name}\n{body}"
}

// What the patch command prints.
pub fn text(site: Site) -> Text {
  List.filled_by(site.racks.size, rack => rack_text(site, rack)).join("\n\n")
}
