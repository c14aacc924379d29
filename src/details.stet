// Detail boxes, which enlarge the panels that are crowded or hidden in an elevation.
import ./drawing { Label, Mark, Point, Rect, Style, faint_ink, ink, rounded }
import ./elevation { device_style }
import ./head_on { Obstacle }
import ./lettering { fitted, smallest_size, width_of }
import ./panel { Socket }
import ./plate
import ./rack { Device }
import ./wording { name_text, place_text }

// A panel that needs a detail box.
pub data Subject {
  device: read Device,
  sockets: [Socket],
  cabled: Set<Int>,  // The numbers of those that have a cable.
  obstacle: Obstacle,
  left: Int,       // Orders the panels of one level.
  pointer: Point,  // Where its leader line starts, at the edge of the rack.
}

// Given the room, a panel is drawn at this scale, or larger if its numbers need that to be ample.
const least_roomy_scale = 0.34
const ample_number = 3.3

const cut_number = 2.5  // For a panel that's cut up, where larger numbers would mean more parts.

const padding = 2.0
const title_height = 6.5
const spacing = 3.0
const accent = "#b4321e"

// One box. A panel takes several if it's too large for one at a size that can be read.
data Part { subject: read Subject, tag: Text, sockets: List<Socket>, scale: F64 }

fn Part.height(self) -> F64 {
  title_height + plate.bounds(@sockets).height * @scale + 3.0 * padding
}

// A, B, ... Z, AA, AB and so on.
fn tag_of(index: Int) -> Text {
  letter = "{Char(u8('A' + index % 26))}"
  if index < 26 { letter } else { tag_of(index / 26 - 1) + letter }
}

// Cuts a panel into equal tiles that fit `room`. Each socket goes in the tile that has its top left
// corner, so the tiles are smaller than the room by the size of the largest socket.
fn tiles(sockets: [Socket], scale: F64, room: Rect) -> List<List<Socket>> {
  around = plate.bounds(sockets)
  largest = F64(
    sockets.map(socket => max(socket.position.kind.width, socket.position.kind.height)).max()
      else panic("a subject has sockets")
  )
  var groups = sockets
    .group_by(
      socket => (
        tile_index(socket.position.top, around.height, room.height / scale, largest),
        tile_index(socket.position.left, around.width, room.width / scale, largest),
      )
    )
    .values()
  groups.sort_by(group => group[0].number)
  groups
}

fn tile_index(start: Int, whole: F64, room: F64, largest: F64) -> Int {
  if whole <= room + 0.001 { return 0 }
  count = (whole / (room - largest)).ceil()
  (F64(start) / whole * count).floor().to_int() else panic("a box has room for a socket")
}

// A panel is squeezed to stay in one piece, as long as its numbers can be read, and is otherwise
// cut up. `full_size` is the size of its numbers at full scale.
fn compact_scale(sockets: [Socket], full_size: F64, room: Rect) -> F64 {
  roomy = max(least_roomy_scale, ample_number / full_size)
  in_one_piece = min(roomy, plate.scale_to_fit(sockets, room))
  if in_one_piece * full_size >= smallest_size { in_one_piece } else { cut_number / full_size }
}

// Whether a box would say "enlarged" of numbers that are no larger than the view's. The sizes are
// compared as the SVG rounds them, since two that differ by less would be printed the same.
fn fails_to_enlarge(obstacle: Obstacle, size_in_box: F64) -> Bool {
  obstacle is :crowded(some(size_in_view)) and rounded(size_in_box) <= rounded(size_in_view)
}

// Ample numbers are larger than any crowded panel's, though they may take more parts.
fn scale_in(subject: Subject, room: Rect) -> F64 {
  full_size = plate.full_scale_number_size(subject.sockets)
  compact = compact_scale(subject.sockets, full_size, room)
  if fails_to_enlarge(subject.obstacle, compact * full_size) {
    ample_number / full_size
  } else {
    compact
  }
}

fn parts_of(subject: Subject, index: Int, column: Rect) -> List<Part> {
  room = Rect {
    ..column,
    width: column.width - 4.0 * padding,
    height: column.height - title_height - 3.0 * padding,
  }

  scale = scale_in(subject, room)
  tag = tag_of(index)
  groups = tiles(subject.sockets, scale, room)
  List.filled_by(groups.size, at => Part {
    subject,
    tag: if groups.size == 1 { "{tag}" } else { "{tag} {at + 1}/{groups.size}" },
    sockets: groups[at],
    scale,
  })
}

table caption(obstacle: Obstacle) -> Str {
  :crowded(_)    => "enlarged"
  :partly_hidden => "partly hidden"
  :hidden        => "hidden behind other equipment"
}

fn title(part: Part, bar: Rect) -> List<Mark> {
  device = part.subject.device
  badge = Rect {
    x: bar.x,
    y: bar.center().y - 2.1,
    width: max(width_of(part.tag, 2.8) + 2.0, 4.2),
    height: 4.2,
  }

  tag = Label {
    text: part.tag,
    at: badge.center(),
    size: 2.8,
    anchor: :middle,
    color: "#ffffff",
    is_bold: true,
  }

  room = bar.right() - badge.right() - 4.0
  text = "{place_text(device.units, device.across)} · {caption(part.subject.obstacle)}"
  note = fitted(
    Label { text, at: bar.at(1.0, 0.5), size: 2.5, anchor: :end, color: faint_ink },
    room * 0.65,
  )
  name = Label {
    text: name_text(device),
    at: Point { x: badge.right() + 1.8, y: bar.center().y },
    size: 3.2,
    is_bold: true,
  }

  [
    :box(badge, Style { fill: accent, corner: 2.1 }),
    :label(tag),
    :label(fitted(name, room - width_of(note.text, note.size))),
    :label(note),
  ]
}

// A box that's below the rack has no leader line, which would have to cross the elevation.
fn leader(from: Point, to: Point) -> List<Mark> {
  if to.x < from.x { return [] }
  points = [from, Point { ..from, x: from.x + 2.0 }, Point { ..to, x: to.x - 2.0 }, to]
  dot = Rect { x: from.x - 0.7, y: from.y - 0.7, width: 1.4, height: 1.4 }
  [
    :line(points, Style { stroke: accent, line_width: 0.2 }),
    :box(dot, Style { fill: accent, corner: 0.7 }),
  ]
}

fn draw(part: Part, box: Rect) -> List<Mark> {
  Subject { device, pointer, .. } = part.subject
  bar = Rect {
    x: box.x + padding,
    y: box.y,
    width: box.width - 2.0 * padding,
    height: title_height,
  }

  surface = Rect { ..bar, y: bar.bottom(), height: box.height - title_height - padding }
  var marks = leader(pointer, Point { x: box.x, y: bar.center().y })
  marks.push(:box(box, Style { stroke: accent, line_width: 0.3, corner: 1.5 }))
  marks.push(:box(surface, device_style(device.side, false)))
  layout = plate.centered(part.sockets, part.scale, surface.center())
  marks.extend(plate.draw(device.name, part.sockets, part.subject.cabled, layout, false, []).marks)
  marks + title(part, bar)
}

// Puts each box level with its device, as far as the boxes above and below it allow.
fn draw_page(parts: [Part], column: Rect) -> List<Mark> {
  var marks = List<Mark>(), highest = column.y
  var still_needed = parts.sum(part => part.height() + spacing) - spacing
  for part in parts {
    level = part.subject.pointer.y - title_height / 2.0
    y = max(highest, min(level, column.bottom() - still_needed))
    marks.extend(draw(part, Rect { ..column, y, height: part.height() }))
    highest = y + part.height() + spacing
    still_needed -= part.height() + spacing
  }

  marks
}

// The marks for `column` on each sheet that the boxes need. There's always at least one sheet.
pub fn pages(subjects: [Subject], column: Rect) -> List<List<Mark>> {
  var parts = List<Part>()
  for index, at in subjects.sorted_indexes(
    (a, b) => (a.pointer.y, a.left) < (b.pointer.y, b.left)
  ) {
    parts.extend(parts_of(subjects[at], index, column))
  }

  var drawn = List<List<Mark>>(), first = 0, used = 0.0
  for at, part in parts {
    if at > first and used + part.height() > column.height {
      drawn.push(draw_page(parts[first..at], column))
      first = at
      used = 0.0
    }

    used += part.height() + spacing
  }

  drawn.push(draw_page(parts[first..], column))
  drawn
}

test tag_of {
  0   => "A"
  25  => "Z"
  26  => "AA"
  702 => "AAA"
}
