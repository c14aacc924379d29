// Devices, and the rule for which of them fit in one rack together.
import ./geometry { Span, Volume, opening_width }
import ./panel { Panels }

// A height, a width, a depth, a level or a count of sockets, as an inventory gives it. Four digits
// are far more than a real rack needs.
pub type Measure = Int where 1 <= it <= 9999

pub type Side = front | rear

pub data Cabinet { name: Text, height: Measure, depth: Measure }

pub data Device {
  name: Text,
  line: Int,   // Its line in the inventory, which tells apart two devices of the same name.
  side: Side,  // The rails that it's screwed to.
  units: Span,
  across: Span,
  depth: Measure,
  panels: Panels = Panels.blank(),
  is_place_chosen: Bool = false,  // The inventory left its level or its offset to the program.
}

// The space that the device takes up, starting from the rails that hold it.
pub fn Device.body(self, cabinet: Cabinet) -> Volume {
  along = match @side {
    :front => Span { start: 0, end: @depth }
    :rear => Span { start: cabinet.depth - @depth, end: cabinet.depth }
  }

  Volume { units: @units, across: @across, along }
}

pub fn Cabinet.holds(self, volume: Volume) -> Bool {
  volume.units.is_within(1, @height + 1)
    and volume.across.is_within(0, opening_width)
    and volume.along.is_within(0, @depth)
}

pub fn is_clash(cabinet: Cabinet, a: Device, b: Device) -> Bool {
  claim result == a.body(cabinet).overlaps(b.body(cabinet))

  widths_leave_room = not a.across.overlaps(b.across)
  depths_leave_room = a.side != b.side and a.depth + b.depth <= cabinet.depth
  a.units.overlaps(b.units) and not widths_leave_room and not depths_leave_room
}

pub spec fn are_inside(cabinet: Cabinet, devices: [Device]) -> Bool {
  every device in devices { cabinet.holds(device.body(cabinet)) }
}

pub spec fn are_apart(cabinet: Cabinet, devices: [Device]) -> Bool {
  every second in 0..devices.size {
    every first in 0..second {
      not devices[first].body(cabinet).overlaps(devices[second].body(cabinet))
    }
  }
}

// A cabinet whose devices all fit. Only a Rack can be drawn.
pub type Rack { pub readonly cabinet: Cabinet, pub readonly devices: List<Device> }
  claim are_inside(@cabinet, @devices)
  claim are_apart(@cabinet, @devices)

pub data DoesNotFit {}

pub fn Rack.new(cabinet: Cabinet, devices: [Device]) -> Rack {
  claim succeeds == (are_inside(cabinet, devices) and are_apart(cabinet, devices))
  claim if succeeds { result.cabinet == cabinet and result.devices == devices }

  for at, device in devices {
    has_clash = devices[..at].any(earlier => is_clash(cabinet, earlier, device))
    if has_clash or not cabinet.holds(device.body(cabinet)) { fail DoesNotFit {} }
  }

  Rack { cabinet, devices: devices.list() }
}
