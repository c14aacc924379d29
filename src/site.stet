// The racks of an accepted inventory, and the cables that join them.
import ./rack { Device, Rack }

// A socket, by its rack's and its device's positions in the inventory, and its own number.
pub data Plug { rack: Int, device: Int, socket: Int }

pub data Cable { label: Text, from: Plug, to: Plug }

pub fn Cable.reversed(self) -> Cable { Cable { label: @label, from: @to, to: @from } }

pub type Site { pub readonly racks: List<Rack>, pub readonly cables: List<Cable> }

pub fn Site.new(take racks: List<Rack>, take cables: List<Cable>) -> Site { Site { racks, cables } }

pub fn Site.device(self, plug: Plug) -> read Device { @racks[plug.rack].devices[plug.device] }
