// The devices in a front or a rear view, where one panel of each is seen head-on: its face or its
// back.
import ./drawing { Label, Mark, Rect, Style }
import ./elevation { Frame, device_style, name_label, widest_visible }
import ./lettering { fitted, width_of }
import ./panel { Socket }
import ./plate
import ./view { Sighting }

// Why some of a panel's numbers are missing from the elevation, or hard to read there.
pub type Obstacle =
  | crowded(printed_size: F64?)  // The size of its numbers there, or none if they're left out.
  | partly_hidden
  | hidden

pub data DrawnPanel { marks: List<Mark>, obstacle: Obstacle? = none }

// Sockets are drawn larger than life, if there's room, until their numbers are this big. A panel
// that has no room for that is crowded.
const comfortable_number = 2.5

const padding = 0.55

// How a panel is shared between its name and its sockets.
data Rooms { name: Rect, sockets: Rect }

fn name_above(surface: Rect, name_size: F64) -> Rooms {
  height = name_size * 1.05
  Rooms {
    name: Rect { ..surface, height },
    sockets: Rect { ..surface, y: surface.y + height, height: surface.height - height },
  }
}

fn name_beside(surface: Rect, name: Label) -> Rooms? {
  width = width_of(name.text, name.size) + 2.0
  if width > surface.width * 0.7 { return none }
  Rooms {
    name: Rect { ..surface, width },
    sockets: Rect { ..surface, x: surface.x + width, width: surface.width - width },
  }
}

fn comfortable_scale(sockets: [Socket]) -> F64 {
  comfortable_number / plate.full_scale_number_size(sockets)
}

fn scale_in(frame: Frame, sockets: [Socket], room: Rect) -> F64 {
  wanted = max(frame.scale_across, comfortable_scale(sockets))
  min(wanted, plate.scale_to_fit(sockets, room))
}

// Picks whichever arrangement draws the sockets larger. The name of a device that's partly hidden
// goes in the part that shows, even if that puts it over some sockets.
fn share_panel(frame: Frame, seen: Sighting, sockets: [Socket], showing: Rect) -> Rooms {
  surface = frame.rect(seen.outline).inset(padding)
  name = name_label(seen, surface, frame.name_size())
  above = name_above(surface, name.size)
  if not seen.covers.is_empty() {
    return Rooms { ..above, name: name_above(showing, name.size).name }
  }

  beside = name_beside(surface, name) else return above
  is_larger = scale_in(frame, sockets, beside.sockets) >= scale_in(frame, sockets, above.sockets)
  if is_larger { beside } else { above }
}

// Nearer devices have to be painted after this, since it draws the covered parts too.
pub fn draw(frame: Frame, seen: Sighting, sockets: [Socket], cabled: Set<Int>) -> DrawnPanel {
  part = widest_visible(seen)
    else return DrawnPanel { marks: [], obstacle: if sockets.is_empty() { none } else { :hidden } }

  showing = frame.rect(part).inset(padding)
  style = device_style(seen.device.side, seen.is_ghost)
  var marks: List<Mark> = [:box(frame.rect(seen.outline).inset(0.15), style)]
  if sockets.is_empty() {
    marks.push(:label(fitted(name_label(seen, showing, frame.name_size() * 1.15), showing.width)))
    return DrawnPanel { marks }
  }

  rooms = share_panel(frame, seen, sockets, showing)
  centered_name = name_label(seen, rooms.name, frame.name_size())
  left_name = Label { ..centered_name, at: rooms.name.inset(0.4).at(0.0, 0.5), anchor: :start }
  name = fitted(left_name, rooms.name.inset(0.4).width)
  name_rect = Rect { ..rooms.name, width: width_of(name.text, name.size) + 0.4 }.inset(0.05)

  layout = plate.centered(sockets, scale_in(frame, sockets, rooms.sockets), rooms.sockets.center())
  covers = seen.covers.map(cover => frame.rect(cover)) + [name_rect]
  drawn = plate.draw(seen.device.name, sockets, cabled, layout, seen.is_ghost, covers)
  marks.extend(drawn.marks)
  if drawn.is_covered { marks.push(:box(name_rect, Style { fill: style.fill })) }
  marks.push(:label(name))

  if drawn.is_covered { return DrawnPanel { marks, obstacle: :partly_hidden } }
  if layout.scale >= comfortable_scale(sockets) { return DrawnPanel { marks } }
  DrawnPanel { marks, obstacle: :crowded(drawn.printed_size) }
}
