// The racks of an accepted inventory, and the cables that join them.
import ./rack { Device, Rack }

// A socket, by its rack's and its device's positions in the inventory, and its own number.
pub data Plug { rack: Int, device: Int, socket: Int }

pub data Cable { label: Text, from: Plug, to: Plug }

pub fn Cable.reversed(self) -> Cable { Cable { label: @label, from: @to, to: @from } }

spec fn has_socket(racks: [Rack], plug: Plug) -> Bool {
  if not 0 <= plug.rack < racks.size { return false }
  devices = racks[plug.rack].devices
  if not 0 <= plug.device < devices.size { return false }
  devices[plug.device].panels.has(plug.socket)
}

spec fn join_real_sockets(racks: [Rack], cables: [Cable]) -> Bool {
  every cable in cables {
    has_socket(racks, cable.from) and has_socket(racks, cable.to)
  }
}

// No number is on both the face and the back of a device.
spec fn have_distinct_numbers(racks: [Rack]) -> Bool {
  every rack in racks {
    every device in rack.devices { device.panels.are_distinct() }
  }
}

// No socket is at two ends, whether of two cables or of one.
pub spec fn share_no_socket(cables: [Cable]) -> Bool {
  every at, cable in cables {
    cable.from != cable.to and every earlier in 0..at {
      cables[earlier].from != cable.from
        and cables[earlier].from != cable.to
        and cables[earlier].to != cable.from
        and cables[earlier].to != cable.to
    }
  }
}

pub spec fn share_no_label(cables: [Cable]) -> Bool {
  every at, cable in cables {
    every earlier in 0..at { cables[earlier].label != cable.label }
  }
}

// Only a Site's cables can be listed or drawn.
pub type Site { pub readonly racks: List<Rack>, pub readonly cables: List<Cable> }
  claim have_distinct_numbers(@racks)
  claim join_real_sockets(@racks, @cables)
  claim share_no_socket(@cables)
  claim share_no_label(@cables)

pub fn Site.new(take racks: List<Rack>, take cables: List<Cable>) -> Site {
  proved require have_distinct_numbers(racks) and join_real_sockets(racks, cables)
  proved require share_no_socket(cables) and share_no_label(cables)

  Site { racks, cables }
}

pub fn Site.device(self, plug: Plug) -> read Device { @racks[plug.rack].devices[plug.device] }
