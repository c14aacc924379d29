// What someone sees of a rack from its front, its rear or its side.
import ./geometry { Span, Volume, opening_width }
import ./panel { Socket }
import ./rack { Cabinet, Device, Rack, Side }

// The side is the right-hand one, so the rack's front is on the viewer's left.
pub type Viewpoint = front | rear | side

// A rectangle in a view. `run` is in millimetres from the viewer's left.
pub data Region { run: Span, units: Span }

pub fn Region.overlaps(self, other: Region) -> Bool {
  @run.overlaps(other.run) and @units.overlaps(other.units)
}

pub fn Region.area_shared_with(self, other: Region) -> Int {
  if not @overlaps(other) { return 0 }
  @run.shared_with(other.run).length() * @units.shared_with(other.units).length()
}

spec fn Region.has(self, x: Int, unit: Int) -> Bool {
  @run.start <= x < @run.end and @units.start <= unit < @units.end
}

pub fn width_seen(cabinet: Cabinet, from: Viewpoint) -> Int {
  if from is :side { cabinet.depth } else { opening_width }
}

pub fn project(volume: Volume, from: Viewpoint) -> Region {
  run = match from {
    :front => volume.across
    :rear => Span {
      start: opening_width - volume.across.end,
      end: opening_width - volume.across.start,
    }
    :side => volume.along
  }

  Region { run, units: volume.units }
}

// A millimetre that's so far from the left at the front is as far from the right at the rear.
pub proof fn the_rear_mirrors_the_front(volume: Volume, x: Int, unit: Int) {
  claim project(volume, :front).has(x, unit)
    == project(volume, :rear).has(opening_width - 1 - x, unit)
}

// How far in from the viewer's edge of the rack the volume starts.
fn distance(cabinet: Cabinet, volume: Volume, from: Viewpoint) -> Int {
  match from {
    :front => volume.along.start
    :rear => cabinet.depth - volume.along.end
    :side => opening_width - volume.across.end
  }
}

// The parts of `region` that are above, below, left and right of `cover`.
fn without(region: Region, cover: Region) -> List<Region> {
  claim every x: Int {
    every unit: Int {
      shows(result, x, unit) == (region.has(x, unit) and not cover.has(x, unit))
    }
  }

  if not region.overlaps(cover) { return [region] }

  Region { run, units } = region
  level = units.shared_with(cover.units)
  var parts = List<Region>()
  if level.end < units.end {
    parts.push(Region { run, units: Span { start: level.end, end: units.end } })
  }

  if units.start < level.start {
    parts.push(Region { run, units: Span { start: units.start, end: level.start } })
  }

  if run.start < cover.run.start {
    parts.push(Region { run: Span { start: run.start, end: cover.run.start }, units: level })
  }

  if cover.run.end < run.end {
    parts.push(Region { run: Span { start: cover.run.end, end: run.end }, units: level })
  }

  parts
}

// Equipment that's further in than this can't be reached from the viewer's side, and is ghosted.
const reach = 150

// One device in a view.
pub data Sighting {
  device: read Device,
  outline: Region,
  is_ghost: Bool,
  covers: List<Region>,   // The outlines of the nearer devices that hide some of it.
  visible: List<Region>,  // What they leave of it.
}

// The device's own units, and its own width or depth, measured from the viewer's left.
spec fn is_outline(region: Region, cabinet: Cabinet, device: Device, from: Viewpoint) -> Bool {
  Span { start, end } = region.run
  region.units == device.units and match from {
    :front => start == device.across.start and end == device.across.end
    :rear =>
      opening_width - start == device.across.end and opening_width - end == device.across.start
    :side => end - start == device.depth
      and if device.side is :front { start == 0 } else { end == cabinet.depth }
  }
}

// The millimetres between the viewer's edge of the rack and the device.
spec fn how_far(cabinet: Cabinet, device: Device, from: Viewpoint) -> Int {
  match (from, device.side) {
    (:front, :front) | (:rear, :rear) => 0
    (:front, :rear) | (:rear, :front) => cabinet.depth - device.depth
    (:side, _) => opening_width - device.across.end
  }
}

// Nothing that's nearer to the viewer is at this spot.
spec fn is_unobstructed(
  sightings: [Sighting],
  cabinet: Cabinet,
  from: Viewpoint,
  device: Device,
  x: Int,
  unit: Int,
) -> Bool {
  every other in sightings {
    if other.outline.has(x, unit) {
      how_far(cabinet, device, from) <= how_far(cabinet, other.device, from)
    }
  }
}

spec fn shows(parts: [Region], x: Int, unit: Int) -> Bool {
  any part in parts { part.has(x, unit) }
}

fn uncovered(outline: Region, covers: [Region]) -> List<Region> {
  claim every x: Int {
    every unit: Int {
      shows(result, x, unit) == (outline.has(x, unit) and not shows(covers, x, unit))
    }
  }

  var visible: List<Region> = [outline]
  for cover in covers { visible = visible.flat_map(part => without(part, cover)) }

  visible
}

// Every device, hidden or not, with the furthest first. That's the order to paint them in.
pub fn look(rack: Rack, from: Viewpoint) -> List<Sighting> {
  claim result.size == rack.devices.size
  claim every device in rack.devices {
    any seen in result { seen.device == device }
  }

  claim every seen in result { is_outline(seen.outline, rack.cabinet, seen.device, from) }
  claim every seen in result {
    seen.is_ghost == (how_far(rack.cabinet, seen.device, from) > 150)
  }

  claim every at in 1..result.size {
    how_far(rack.cabinet, result[at - 1].device, from)
      >= how_far(rack.cabinet, result[at].device, from)
  }

  // A spot of a device is visible exactly if nothing is in front of it.
  claim every seen in result {
    every x: Int {
      every unit: Int {
        shows(seen.visible, x, unit)
          == (seen.outline.has(x, unit)
            and is_unobstructed(result, rack.cabinet, from, seen.device, x, unit))
      }
    }
  }

  cabinet = rack.cabinet
  distances = rack.devices.map(device => distance(cabinet, device.body(cabinet), from))
  order = distances.sorted_indexes((a, b) => a < b)
  var sightings = List<Sighting>()
  for turn, at in order {
    invariant sightings.size == turn
    invariant every done, seen in sightings {
      seen.device == rack.devices[order[done]]
        and is_outline(seen.outline, cabinet, seen.device, from)
        and seen.is_ghost == (how_far(cabinet, seen.device, from) > 150)
    }

    invariant every done, seen in sightings {
      every x: Int {
        every unit: Int {
          shows(seen.visible, x, unit)
            == (seen.outline.has(x, unit)
              and every nearer in 0..done { not sightings[nearer].outline.has(x, unit) })
        }
      }
    }

    device = rack.devices[at]
    outline = project(device.body(cabinet), from)
    covers = sightings.map(nearer => nearer.outline).filter(cover => cover.overlaps(outline))
    visible = uncovered(outline, covers)
    prove every x: Int {
      every unit: Int {
        if outline.has(x, unit) {
          shows(covers, x, unit) == any nearer in sightings { nearer.outline.has(x, unit) }
        }
      }
    }

    sightings.push(Sighting { device, outline, is_ghost: distances[at] > reach, covers, visible })
  }

  prove every later, seen in sightings {
    every earlier in 0..later {
      how_far(cabinet, sightings[earlier].device, from) <= how_far(cabinet, seen.device, from)
        and if sightings[earlier].outline.overlaps(seen.outline) {
          how_far(cabinet, sightings[earlier].device, from) < how_far(cabinet, seen.device, from)
        }
    }
  }

  prove every seen in sightings {
    every x: Int {
      every unit: Int {
        shows(seen.visible, x, unit)
          == (seen.outline.has(x, unit)
            and is_unobstructed(sightings, rack.cabinet, from, seen.device, x, unit))
      }
    }
  }

  sightings.reverse()
  sightings
}

// The sockets at that end of the rack. A panel is always seen head-on, so it's never mirrored.
pub fn sockets_toward(device: Device, end: Side) -> [Socket] {
  if device.side == end { device.panels.face } else { device.panels.back }
}
