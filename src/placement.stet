// Puts the items of one rack's listing in their places, or refuses it.
import ./fitting { all_fit, choose_places, given_places, is_as_listed, is_one_crowded_out, is_open }
import ./inventory { Item, Listing, Refusal }
import ./misfits { names_every_clash }
import ./panel
import ./rack { Device, DoesNotFit, Rack }

spec fn has_listed_sockets(device: Device, item: Item) -> Bool {
  panel.are_as_listed(device.panels.face, item.face, item.order)
    and panel.are_as_listed(device.panels.back, item.back, item.order)
    and device.panels.face_from == item.face_from
    and device.panels.back_from == item.first_on_back()
}

// There's one device for each item, in the same order, and no other.
spec fn are_the_items(devices: [Device], items: [Item]) -> Bool {
  devices.size == items.size and every at, item in items {
    is_as_listed(devices[at], item) and has_listed_sockets(devices[at], item)
  }
}

pub spec fn is_built_from(rack: Rack, listing: Listing) -> Bool {
  rack.cabinet == listing.cabinet and are_the_items(rack.devices, listing.items)
}

data Placement { devices: List<Device>, left_over: List<Item> }

fn place_items(listing: Listing) -> Placement {
  claim if result.left_over.is_empty() { are_the_items(result.devices, listing.items) }
  claim result.left_over.is_empty() == every place in choose_places(listing) { place is not none }
  claim if result.left_over.is_empty() and all_fit(listing.cabinet, choose_places(listing)) {
    rack.are_inside(listing.cabinet, result.devices)
      and rack.are_apart(listing.cabinet, result.devices)
  }

  var devices = List<Device>(), left_over = List<Item>()
  places = choose_places(listing)
  for at, place in places {
    invariant if left_over.is_empty() { are_the_items(devices, listing.items[..at]) }
    invariant if left_over.is_empty() {
      every done in 0..at {
        places[done] is some(device)
          and devices[done].body(listing.cabinet) == device.body(listing.cabinet)
      }
    }

    item = listing.items[at]
    if place is some(device) {
      devices.push(Device { ..device, panels: item.panels() })
    } else {
      left_over.push(item)
    }
  }

  Placement { devices, left_over }
}

// Every given position fits, and each device that was left open has room among the others.
pub spec fn can_be_built(listing: Listing) -> Bool {
  all_fit(listing.cabinet, given_places(listing.items))
    and not is_one_crowded_out(listing, choose_places(listing))
}

// Fails with every problem that the rack has, in the order of the inventory's lines.
pub fn build(listing: Listing) -> Rack {
  claim if succeeds { is_built_from(result, listing) }
  claim if can_be_built(listing) { succeeds }
  claim if every item in listing.items { not is_open(item) } {
    succeeds == all_fit(listing.cabinet, given_places(listing.items))
  }

  claim if fails refusal { not refusal.problems.is_empty() }
  claim if fails refusal {
    names_every_clash(refusal.problems, listing.cabinet, listing.items)
  }

  Placement { devices, left_over } = place_items(listing)

  // The places that were given haven't been checked yet. If they don't fit, Rack says no more than
  // that, so the reasons are worked out below.
  if left_over.is_empty() {
    { return Rack(listing.cabinet, devices) } catch DoesNotFit {} {}
  }

  fail Refusal { problems: misfits.explain(listing, left_over) }
}
