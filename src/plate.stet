// Draws a panel's sockets at any scale. Elevations and detail boxes both draw them through here.
import ./drawing { Label, Mark, Point, Rect, Style, faint_ink, ink }
import ./lettering { smallest_size, width_of }
import ./panel { Kind, Socket }

// In the panel's own millimetres.
fn real_rect(socket: Socket) -> Rect {
  place = socket.position
  Rect {
    x: F64(place.left),
    y: F64(place.top),
    width: F64(place.kind.width),
    height: F64(place.kind.height),
  }
}

// The rectangle around these sockets, in the panel's own millimetres.
pub fn bounds(sockets: [Socket]) -> Rect {
  require not sockets.is_empty()

  var around = real_rect(sockets[0])
  for socket in sockets { around = around.joined_with(real_rect(socket)) }
  around
}

// The size of type at which every number fits inside its socket, at full scale.
pub fn full_scale_number_size(sockets: [Socket]) -> F64 {
  require not sockets.is_empty()

  var size = F64.infinity()
  for socket in sockets {
    rect = real_rect(socket)
    size = min(size, min(0.78 * rect.height, 0.84 * rect.width / width_of("{socket.number}", 1.0)))
  }

  size
}

pub fn scale_to_fit(sockets: [Socket], room: Rect) -> F64 {
  around = bounds(sockets)
  min(room.width / around.width, room.height / around.height)
}

// Takes a panel's own millimetres to the sheet's.
pub data Layout { origin: Point, scale: F64 }

pub fn centered(sockets: [Socket], scale: F64, center: Point) -> Layout {
  middle = bounds(sockets).center()
  Layout { origin: Point { x: center.x - middle.x * scale, y: center.y - middle.y * scale }, scale }
}

fn Layout.place(self, real: Rect) -> Rect {
  Rect {
    x: @origin.x + real.x * @scale,
    y: @origin.y + real.y * @scale,
    width: real.width * @scale,
    height: real.height * @scale,
  }
}

// A socket that has a cable is filled in, which shows without colour. Its pale outline keeps it
// apart from its neighbours.
pub fn symbol(kind: Kind, rect: Rect, is_ghost: Bool, has_cable: Bool = false) -> Mark {
  style = Style {
    fill: if has_cable { ink } else { kind.tint },
    stroke: if has_cable { kind.tint } else if is_ghost { "#98a1ad" } else { ink },
    line_width: min(rect.height / 16.0, 0.2),
  }

  // The right half of a symmetrical outline, from the top down, in fractions of the rectangle.
  half: List<(F64, F64)> = match kind.outline {
    :slot => return :box(rect, style)
    :round => return :box(rect, Style { ..style, corner: rect.height / 2.0 })
    :jack => [(1.0, 0.0), (1.0, 0.87), (0.7, 0.87), (0.7, 1.0)]
    :shell => [(1.0, 0.0), (1.0, 0.3), (0.88, 1.0)]
    :inlet => [(0.78, 0.0), (1.0, 0.3), (1.0, 1.0)]
  }

  right = half.map(((across, down)) => rect.at(across, down))
  left = half.reversed().map(((across, down)) => rect.at(1.0 - across, down))
  :polygon(right + left, style)
}

const largest_number = 3.4

// Below this scale, outlines would run together in print, so one band stands for all the sockets.
const smallest_scale = 0.03

pub data Plate {
  marks: List<Mark>,
  is_covered: Bool,           // Something is in front of a socket, which has no number.
  printed_size: F64? = none,  // Of the numbers on paper, or none if they're left out.
}

// The numbers are left out if they'd be too small to read.
// `owner` is the device's name, `cabled` has the numbers of its sockets that have a cable, and
// `covers` are the places that will be painted over.
pub fn draw(
  owner: Str,
  sockets: [Socket],
  cabled: Set<Int>,
  layout: Layout,
  is_ghost: Bool,
  covers: [Rect],
) -> Plate {
  if layout.scale < smallest_scale {
    band = Mark.box(layout.place(bounds(sockets)), Style { fill: faint_ink })
    return Plate { marks: [band], is_covered: false }
  }

  size = min(full_scale_number_size(sockets) * layout.scale, largest_number)
  is_legible = size >= smallest_size
  var plate = Plate {
    marks: [],
    is_covered: false,
    printed_size: if is_legible { size } else { none },
  }

  for socket in sockets {
    kind = socket.position.kind
    rect = layout.place(real_rect(socket))
    has_cable = cabled.has(socket.number)
    plate.marks.push(symbol(kind, rect, is_ghost, has_cable))
    if covers.any(cover => cover.overlaps(rect)) {
      plate.is_covered = true
    } else if is_legible {
      plate.marks.push(:label(Label {
        text: "{socket.number}",
        at: rect.at(0.5, if kind.outline is :jack { 0.45 } else { 0.5 }),
        size,
        anchor: :middle,
        color: if has_cable { kind.tint } else if is_ghost { faint_ink } else { ink },
        is_bold: has_cable,
        tooltip: "{owner}: {kind.label} {socket.number}",
      }))
    }
  }

  plate
}
