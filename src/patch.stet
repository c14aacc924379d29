// The patch list of a rack: each cable end that's in it, and how long a cable to pack.
import ./rack { Side }
import ./report
import ./site { Cable, Plug, Site }
import ./wording { units_text }

// The cables that have an end in this rack, each turned so that it's from that end. One that stays
// in the rack is there both ways round.
fn ends_in(site: Site, rack: Int) -> List<Cable> {
  starting = site.cables.filter(cable => cable.from.rack == rack)
  ending = site.cables.filter(cable => cable.to.rack == rack).map(cable => cable.reversed())
  (starting + ending).sorted_by(
    cable => (report.list_order(site.device(cable.from)), cable.from.socket)
  )
}

// The sockets of this rack that have a cable, each as its device's line and its own number.
pub fn cabled_sockets(site: Site, rack: Int) -> Set<(Int, Int)> {
  Set.of(ends_in(site, rack).map(cable => (site.device(cable.from).line, cable.from.socket)))
}

// The end of the rack whose view shows the socket.
fn facing(site: Site, plug: Plug) -> Side {
  device = site.device(plug)
  is_on_face = plug.socket <= device.panels.face.size
  if is_on_face == (device.side is :front) { :front } else { :rear }
}

// Millimetres from the front rails to the socket's panel.
fn panel_depth(site: Site, plug: Plug) -> Int {
  along = site.device(plug).body(site.racks[plug.rack].cabinet).along
  if facing(site, plug) is :front { along.start } else { along.end }
}

const unit_length = 45
const side_length = 450

// In half metres, or none for a cable that leaves its rack.
fn length(site: Site, cable: Cable) -> Int? {
  Cable { from, to, .. } = cable
  if from.rack != to.rack { return none }
  (a, b) = (site.device(from).units, site.device(to).units)
  units = max(a.end, b.end) - min(a.start, b.start)
  between = (panel_depth(site, from) - panel_depth(site, to)).abs()
  (units * unit_length + between + side_length).ceil_div(500)
}

fn length_text(halves: Int?) -> Text {
  count = halves else return "between racks"
  "{count / 2}.{count % 2 * 5} m"
}

// As it's written in the list of the rack at `home`.
fn end_text(site: Site, home: Int, plug: Plug) -> Text {
  device = site.device(plug)
  rack = if plug.rack == home { "" } else { "{site.racks[plug.rack].cabinet.name}/" }
  star = if device.is_place_chosen { "*" } else { "" }
  "{rack}{device.name}:{plug.socket} ({units_text(device.units)}{star} {facing(site, plug).name})"
}

pub data Line { label: Text, near: Text, far: Text, length: Text }

pub fn lines(site: Site, rack: Int) -> List<Line> {
  ends_in(site, rack).map(cable => Line {
    label: cable.label,
    near: end_text(site, rack, cable.from),
    far: end_text(site, rack, cable.to),
    length: length_text(length(site, cable)),
  })
}

fn rack_text(site: Site, rack: Int) -> Text {
  listed = lines(site, rack).map(line => "{line.label}  {line.near} -> {line.far}  {line.length}")
  body = if listed.is_empty() { "No cables." } else { listed.join("\n") }
  "Rack {site.racks[rack].cabinet.name}\n{body}"
}

// What the patch command prints.
pub fn text(site: Site) -> Text {
  List.filled_by(site.racks.size, rack => rack_text(site, rack)).join("\n\n")
}
