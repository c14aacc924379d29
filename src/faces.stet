// The devices in a front or a rear view.
import ./drawing { Mark }
import ./elevation { Frame, device_style, name_label, widest_visible }
import ./lettering { fitted }
import ./view { Sighting }

// Nearer devices have to be painted after this, since it draws the covered parts too.
pub fn draw(frame: Frame, seen: Sighting) -> List<Mark> {
  part = widest_visible(seen) else return []
  room = frame.rect(part).inset(0.8)
  [
    :box(frame.rect(seen.outline).inset(0.15), device_style(seen.device.side, seen.is_ghost)),
    :label(fitted(name_label(seen, room, frame.name_size() * 1.15), room.width)),
  ]
}
