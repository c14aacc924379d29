// The racks of an accepted inventory, and the cables that join them.
import ./rack { Rack }

// A socket, by its rack's and its device's positions in the inventory, and its own number.
pub data Plug { rack: Int, device: Int, socket: Int }

pub data Cable { label: Text, from: Plug, to: Plug }

pub type Site { pub readonly racks: List<Rack>, pub readonly cables: List<Cable> }

pub fn Site.new(take racks: List<Rack>, take cables: List<Cable>) -> Site { Site { racks, cables } }
