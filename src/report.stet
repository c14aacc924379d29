// The lists about a rack, which go on its side sheet, and what the check command prints.
import unicode
import ./lettering { Phrase }
import ./rack { Device, Rack }
import ./space
import ./view
import ./wording { across_text, name_text, numbers_text, units_text }

pub fn tally_text(rack: Rack) -> Text {
  counts = space.tally(rack)
  "{counts.occupied}U occupied + {counts.free}U free = {rack.cabinet.height}U"
}

pub const space_headings: List<Text> = ["Usable depth", "Units", "Height", "Width", "Mount from"]

// The free spaces, with a cell for each of `space_headings`.
pub fn space_rows(rack: Rack) -> List<List<Text>> {
  space.free_spaces(rack).map(free => [
    "{free.along.length()} mm",
    units_text(free.units),
    "{free.units.length()}U",
    across_text(free.across),
    "{space.access(rack.cabinet, free).text}",
  ])
}

pub const device_headings: List<Text> = [
  "Units", "Device", "Width", "Depth", "Mounted", "Front", "Rear",
]

// Lists go from the top down, then from front to rear, and then from left to right.
pub fn list_order(device: Device) -> (Int, Int, Int) {
  (-device.units.end, Int(device.side), device.across.start)
}

// The devices from the top down, with the numbers of the sockets at each end of the rack.
pub fn device_rows(rack: Rack) -> List<List<Phrase>> {
  ordered = rack.devices.sorted_by(device => list_order(device))
  ordered.map(device => [
    Phrase { facts: units_text(device.units) },
    Phrase { name: name_text(device) },
    Phrase { facts: across_text(device.across) },
    Phrase { facts: "{device.depth} mm" },
    Phrase { facts: device.side.name },
    Phrase { facts: numbers_text(view.sockets_toward(device, :front)) },
    Phrase { facts: numbers_text(view.sockets_toward(device, :rear)) },
  ])
}

pub fn text(rack: Rack) -> Text {
  rows = space_rows(rack)
  spaces = if rows.is_empty() {
    "No free space.\n"
  } else {
    unicode.format_table([space_headings] + rows, [:right, :left, :right, :left, :left])
  }

  var chosen = ""
  for device in rack.devices {
    if not device.is_place_chosen { continue }
    chosen.add(
      "Placed '{device.name}' at {units_text(device.units)}, {across_text(device.across)}\n"
    )
  }

  "Rack {rack.cabinet.name}: {tally_text(rack)}\n{chosen}{spaces}"
}
