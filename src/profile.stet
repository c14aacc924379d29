// The devices in the side view, which shows how deep each one goes.
import ./drawing { Label, Mark, Point, Rect, Style, faint_ink, ink }
import ./elevation { Frame, cap_height, device_style, name_label, widest_visible }
import ./lettering { fitted, smallest_size, width_of }
import ./rack { Cabinet, Side }
import ./view { Patch, Sighting }
import ./wording { numbers_text }

// Millimetres from the front rails, along the bottom of the frame.
fn ruler(frame: Frame, cabinet: Cabinet) -> List<Mark> {
  step =
    [50, 100, 200, 500, 1000].first_where(step => F64(step) * frame.scale_across >= 9.0) else 2000
  var marks = List<Mark>()
  for depth in 0..=cabinet.depth by step {
    top = Point { x: frame.opening.x + F64(depth) * frame.scale_across, y: frame.opening.bottom() }
    at = Point { ..top, y: top.y + cap_height * 0.6 }
    marks.push(:line([top, Point { ..top, y: top.y + 1.2 }], Style { stroke: ink }))
    marks.push(:label(Label { text: "{depth}", at, size: 2.2, anchor: :middle, color: faint_ink }))
  }

  marks
}

// A bar at each end that has sockets.
fn socket_bars(rect: Rect, seen: Sighting) -> List<Mark> {
  bar = Rect { ..rect.inset(0.9), width: min(0.9, rect.width / 5.0) }
  style = Style { fill: if seen.is_ghost { "#98a1ad" } else { ink } }
  var marks = List<Mark>()
  for (end, x) in [(Side.front, rect.x), (Side.rear, rect.right() - bar.width)] {
    if not view.sockets_toward(seen.device, end).is_empty() {
      marks.push(:box(Rect { ..bar, x }, style))
    }
  }

  marks
}

// The empty stretch next to a device's back. If another device faces it, they get half each.
fn gap_behind(frame: Frame, seen: Sighting, all: [Sighting]) -> Rect {
  own = frame.rect(seen.outline)
  is_front = seen.device.side is :front
  var width = frame.opening.width - own.width
  for other in all {
    if not other.outline.units.overlaps(seen.outline.units) { continue }
    theirs = frame.rect(other.outline)
    if other.device.side != seen.device.side {
      width = min(width, (frame.opening.width - own.width - theirs.width) / 2.0)
    } else if other.device.depth > seen.device.depth {
      width = 0.0
    }
  }

  Rect { ..own, x: if is_front { own.right() } else { own.x - width }, width: max(width, 0.0) }
}

// The numbers of the sockets at each end, where that end shows and there's room. Returns the room
// that they leave between them.
fn add_numbers(edit marks: List<Mark>, seen: Sighting, part: Patch, room: Rect, kept: F64) -> Rect {
  var rest = room
  for end in Side.all {
    is_front = end is :front
    shows = if is_front {
      part.run.start == seen.outline.run.start
    } else {
      part.run.end == seen.outline.run.end
    }

    text = numbers_text(view.sockets_toward(seen.device, end))
    width = width_of(text, smallest_size) + 1.0
    if not shows or text.is_empty() or rest.width - width + 1.0 < kept { continue }
    marks.push(:label(Label {
      text,
      at: room.at(if is_front { 0.0 } else { 1.0 }, 0.5),
      size: smallest_size,
      anchor: if is_front { :start } else { :end },
      color: faint_ink,
    }))

    rest = Rect {
      ..rest,
      x: if is_front { rest.x + width } else { rest.x },
      width: max(rest.width - width, 0.0),
    }
  }

  rest
}

// The name goes inside the device, or beside it if it's too shallow.
fn labels(frame: Frame, seen: Sighting, all: [Sighting]) -> List<Mark> {
  part = widest_visible(seen) else return []
  inside = frame.rect(part).inset(1.5)
  beside = gap_behind(frame, seen, all).inset(1.0)

  var name = name_label(seen, inside, frame.name_size())
  hidden = all.filter(other => other.visible.is_empty() and other.covers.first() == seen.outline)
  if seen.covers.is_empty() and not hidden.is_empty() {
    name.text.add(" (hides {hidden.map(other => other.device.name).join(", ")})")
  }

  var marks = List<Mark>()
  width = width_of(name.text, name.size)
  if width > inside.width and beside.width > inside.width {
    _ = add_numbers(edit marks, seen, part, inside, 0.0)
    placed = if seen.device.side is :front {
      Label { ..name, at: beside.at(0.0, 0.5), anchor: :start }
    } else {
      Label { ..name, at: beside.at(1.0, 0.5), anchor: :end }
    }

    marks.push(:label(fitted(placed, beside.width)))
  } else {
    rest = add_numbers(edit marks, seen, part, inside, width + 1.0)
    marks.push(:label(fitted(Label { ..name, at: rest.center() }, rest.width)))
  }

  marks
}

pub fn draw(frame: Frame, cabinet: Cabinet, sightings: [Sighting]) -> List<Mark> {
  var marks = ruler(frame, cabinet)
  for seen in sightings {
    rect = frame.rect(seen.outline).inset(0.15)
    marks.push(:box(rect, device_style(seen.device.side, seen.is_ghost)))
    marks.extend(socket_bars(rect, seen))
  }

  marks + sightings.flat_map(seen => labels(frame, seen, sightings))
}
