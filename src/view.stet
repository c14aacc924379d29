// What someone sees of a rack from its front, its rear or its side.
import ./geometry { Span, Volume, opening_width }
import ./panel { Socket }
import ./rack { Cabinet, Device, Rack, Side }

// The side is the right-hand one, so the rack's front is on the viewer's left.
pub type Viewpoint = front | rear | side

// A rectangle in a view. `run` is in millimetres from the viewer's left.
pub data Patch { run: Span, units: Span }

pub fn Patch.overlaps(self, other: Patch) -> Bool {
  @run.overlaps(other.run) and @units.overlaps(other.units)
}

spec fn Patch.has(self, x: Int, unit: Int) -> Bool {
  @run.start <= x < @run.end and @units.start <= unit < @units.end
}

pub fn width_seen(cabinet: Cabinet, from: Viewpoint) -> Int {
  if from is :side { cabinet.depth } else { opening_width }
}

pub fn project(volume: Volume, from: Viewpoint) -> Patch {
  run = match from {
    :front => volume.across
    :rear => Span {
      start: opening_width - volume.across.end,
      end: opening_width - volume.across.start,
    }
    :side => volume.along
  }

  Patch { run, units: volume.units }
}

// A millimetre that's so far from the left at the front is as far from the right at the rear.
pub proof fn the_rear_mirrors_the_front(volume: Volume, x: Int, unit: Int) {
  claim project(volume, :front).has(x, unit)
    == project(volume, :rear).has(opening_width - 1 - x, unit)
}

// How far in from the viewer's edge of the rack the volume starts.
fn distance(cabinet: Cabinet, volume: Volume, from: Viewpoint) -> Int {
  match from {
    :front => volume.along.start
    :rear => cabinet.depth - volume.along.end
    :side => opening_width - volume.across.end
  }
}

// The parts of `patch` that are above, below, left and right of `cover`.
fn without(patch: Patch, cover: Patch) -> List<Patch> {
  if not patch.overlaps(cover) { return [patch] }

  Patch { run, units } = patch
  level = units.shared_with(cover.units)
  var parts = List<Patch>()
  if level.end < units.end {
    parts.push(Patch { run, units: Span { start: level.end, end: units.end } })
  }

  if units.start < level.start {
    parts.push(Patch { run, units: Span { start: units.start, end: level.start } })
  }

  if run.start < cover.run.start {
    parts.push(Patch { run: Span { start: run.start, end: cover.run.start }, units: level })
  }

  if cover.run.end < run.end {
    parts.push(Patch { run: Span { start: cover.run.end, end: run.end }, units: level })
  }

  parts
}

pub proof fn only_the_cover_is_removed(patch: Patch, cover: Patch, x: Int, unit: Int) {
  claim without(patch, cover).any(part => part.has(x, unit))
    == (patch.has(x, unit) and not cover.has(x, unit))
}

// Equipment that's further in than this can't be reached from the viewer's side, and is ghosted.
const reach = 150

// One device in a view.
pub data Sighting {
  device: read Device,
  outline: Patch,
  is_ghost: Bool,
  covers: List<Patch>,   // The outlines of the nearer devices that hide some of it.
  visible: List<Patch>,  // What they leave of it.
}

// Every device, hidden or not, with the furthest first. That's the order to paint them in.
pub fn look(rack: Rack, from: Viewpoint) -> List<Sighting> {
  cabinet = rack.cabinet
  distances = rack.devices.map(device => distance(cabinet, device.body(cabinet), from))
  var sightings = List<Sighting>()
  for at in distances.sorted_indexes((a, b) => a < b) {
    device = rack.devices[at]
    outline = project(device.body(cabinet), from)
    covers = sightings.map(nearer => nearer.outline).filter(cover => cover.overlaps(outline))
    var visible: List<Patch> = [outline]
    for cover in covers { visible = visible.flat_map(part => without(part, cover)) }
    sightings.push(Sighting { device, outline, is_ghost: distances[at] > reach, covers, visible })
  }

  sightings.reverse()
  sightings
}

// The sockets at that end of the rack. A panel is always seen head-on, so it's never mirrored.
pub fn sockets_toward(device: Device, end: Side) -> [Socket] {
  if device.side == end { device.panels.face } else { device.panels.back }
}
