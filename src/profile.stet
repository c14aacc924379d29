// The devices in the side view, which shows how deep each one goes.
import ./drawing { Label, Mark, Point, Rect, Style, faint_ink, ink }
import ./elevation { Frame, cap_height, device_style, name_label, widest_visible }
import ./geometry { Span }
import ./lettering { Phrase, fitted, smallest_size, width_of, wrapped }
import ./rack { Cabinet, Side }
import ./view { Region, Sighting }
import ./wording { name_text, numbers_text }

// Millimetres from the front rails, along the bottom of the frame.
fn ruler(frame: Frame, cabinet: Cabinet) -> List<Mark> {
  step =
    [50, 100, 200, 500, 1000].first_where(step => F64(step) * frame.scale_across >= 9.0) else 2000
  var marks = List<Mark>()
  for depth in 0..=cabinet.depth by step {
    top = Point { x: frame.opening.x + F64(depth) * frame.scale_across, y: frame.opening.bottom() }
    at = Point { ..top, y: top.y + cap_height * 0.6 }
    marks.push(:line([top, Point { ..top, y: top.y + 1.2 }], Style { stroke: ink }))
    marks.push(:label(Label { text: "{depth}", at, size: 2.2, anchor: :middle, color: faint_ink }))
  }

  marks
}

// A bar at each end that has sockets.
fn socket_bars(rect: Rect, seen: Sighting) -> List<Mark> {
  bar = Rect { ..rect.inset(0.9), width: min(0.9, rect.width / 5.0) }
  style = Style { fill: if seen.is_ghost { "#98a1ad" } else { ink } }
  var marks = List<Mark>()
  for (end, x) in [(Side.front, rect.x), (Side.rear, rect.right() - bar.width)] {
    if not view.sockets_toward(seen.device, end).is_empty() {
      marks.push(:box(Rect { ..bar, x }, style))
    }
  }

  marks
}

// The empty stretch of one unit that's next to a device's back. If another device faces it there,
// they get half each.
fn gap_behind(frame: Frame, seen: Sighting, unit: Int, all: [Sighting]) -> Rect {
  own = frame.rect(Region { ..seen.outline, units: Span { start: unit, end: unit + 1 } })
  var width = frame.opening.width - own.width
  for other in all {
    if not other.outline.units.has(unit) { continue }
    if other.device.side != seen.device.side {
      width = min(width, (frame.opening.width - own.width - frame.rect(other.outline).width) / 2.0)
    } else if other.device.depth > seen.device.depth {
      width = 0.0
    }
  }

  x = if seen.device.side is :front { own.right() } else { own.x - width }
  Rect { ..own, x, width: max(width, 0.0) }
}

// The socket numbers at one end of a device, or no text if that end has none or is hidden.
fn numbers_label(seen: Sighting, part: Region, end: Side, room: Rect) -> Label {
  is_front = end is :front
  shows = if is_front {
    part.run.start == seen.outline.run.start
  } else {
    part.run.end == seen.outline.run.end
  }

  Label {
    text: if shows { numbers_text(view.sockets_toward(seen.device, end)) } else { "" },
    at: room.at(if is_front { 0.0 } else { 1.0 }, 0.5),
    size: smallest_size,
    anchor: if is_front { :start } else { :end },
    color: faint_ink,
  }
}

// The name, with a second line for the devices that are wholly hidden behind this one. Without
// those, a name that's too wide can use both lines.
fn name_lines(name: Label, hidden: [Text], room: F64) -> List<Mark> {
  small = Label { ..name, size: smallest_size }
  halves = wrapped(Phrase { name: name.text }, smallest_size, room + width_of(" ", smallest_size))
  (first, second) = if not hidden.is_empty() {
    (small, Label { ..small, text: "hides {hidden.join(", ")}", color: faint_ink, is_bold: false })
  } else if halves.size == 2 and halves[0].ends_with(" ") {
    (Label { ..small, text: halves[0].trim_end() }, Label { ..small, text: halves[1] })
  } else {
    return [:label(fitted(name, room))]
  }

  [
    :label(fitted(Label { ..first, at: Point { ..name.at, y: name.at.y - 1.05 } }, room)),
    :label(fitted(Label { ..second, at: Point { ..name.at, y: name.at.y + 1.05 } }, room)),
  ]
}

// The names of the wholly hidden devices that each sighting is said to hide. Each goes to the
// device in sight that covers the most of it, and on a tie to the nearest, which is the latest.
fn hidden_names(sightings: [Sighting]) -> List<List<Text>> {
  var names = List.filled(sightings.size, List<Text>())
  for at, hidden in sightings {
    if not hidden.visible.is_empty() { continue }
    var hider = at, most = 0
    for nearer in at + 1..sightings.size {
      area = sightings[nearer].outline.area_shared_with(hidden.outline)
      if area >= most and not sightings[nearer].visible.is_empty() {
        hider = nearer
        most = area
      }
    }

    names[hider].push(name_text(hidden.device))
  }

  names
}

// The name goes inside the device, or beside it if it's too shallow. The socket numbers go at its
// ends, if there's room for both.
fn labels(frame: Frame, seen: Sighting, hidden: [Text], all: [Sighting]) -> List<Mark> {
  part = widest_visible(seen) else return []
  inside = frame.rect(part).inset(1.4)
  beside = gap_behind(frame, seen, part.units.end - 1, all).inset(1.0)
  name = name_label(seen, inside, frame.name_size())
  name_width =
    max(width_of(name.text, name.size), width_of("hides {hidden.join(", ")}", smallest_size))
  is_beside = name_width > inside.width and beside.width > inside.width

  ends = Side.all.map(end => numbers_label(seen, part, end, inside))
  widths = ends.map(label => width_of(label.text, label.size))
  between = Rect { ..inside, x: inside.x + widths[0], width: inside.width - widths[0] - widths[1] }
  has_numbers = between.width >= if is_beside { 1.0 } else { name_width + 2.0 }
  marks =
    ends.filter(label => has_numbers and not label.text.is_empty()).map(label => Mark.label(label))

  if not is_beside {
    room = if has_numbers { between } else { inside }
    return marks + name_lines(Label { ..name, at: room.center() }, hidden, room.width)
  }

  is_front = seen.device.side is :front
  at = beside.at(if is_front { 0.0 } else { 1.0 }, 0.5)
  marks + name_lines(
    Label { ..name, at, anchor: if is_front { :start } else { :end } },
    hidden,
    beside.width,
  )
}

pub fn draw(frame: Frame, cabinet: Cabinet, sightings: [Sighting]) -> List<Mark> {
  var marks = ruler(frame, cabinet)
  for seen in sightings {
    rect = frame.rect(seen.outline).inset(0.15)
    marks.push(:box(rect, device_style(seen.device.side, seen.is_ghost)))
    marks.extend(socket_bars(rect, seen))
  }

  for at, hidden in hidden_names(sightings) {
    marks.extend(labels(frame, sightings[at], hidden, sightings))
  }

  marks
}
