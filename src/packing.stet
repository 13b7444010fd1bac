// Turns an order for the buses and controllers into a layout with no needless space in it.
//
// A link is a controller on several buses, and a leaf is on just one. Only a link's tap can cross a
// bar, so only links are ordered. Leaves fill the room that's left under their bus.
import ./car { BusId, Car, ControllerId }
import ./layout { Layout, Place }

pub data Wiring {
  links_on: List<List<ControllerId>>,   // for each bus
  leaves_on: List<List<ControllerId>>,  // for each bus
  unwired: List<ControllerId>,
}

pub data Order {
  buses: List<BusId>,  // from top to bottom
  links: List<ControllerId>,  // from left to right, wherever two share a row
  leading: List<Size>,  // for each bus, how many of its leaves go before its first link
  gaps: List<Size>,  // for each controller, how many columns it's moved right, if it's a link
}

pub fn Wiring.new(car: Car) -> Wiring {
  var wiring = Wiring {
    links_on: List.filled(car.buses.size, []),
    leaves_on: List.filled(car.buses.size, []),
    unwired: [],
  }

  for id, controller in car.controllers {
    match controller.buses {
      [] => wiring.unwired.push(id)
      [bus] => wiring.leaves_on[bus].push(id)
      else => for bus in controller.buses { wiring.links_on[bus].push(id) }
    }
  }

  // Leaves that few trims have come last and end up outermost, so the other trims' bars are
  // shorter.
  for edit leaves in wiring.leaves_on { leaves.sort_by(leaf => -car.controllers[leaf].trims.size) }

  wiring
}

type Stop = bus(BusId) | link(ControllerId)

// Walks the network depth first from the modem. Each branch then has rows of its own, to the right
// of the taps that pass it, so a network without loops has no crossings.
pub fn first_order(car: Car, wiring: Wiring) -> Order {
  var buses = Set<BusId>(), links = Set<ControllerId>()
  var stops = List<Stop>.filled_by(car.buses.size, bus => :bus(bus)).reversed()
  if car.controllers[car.modem].buses.first() is some(bus) { stops.push(:bus(bus)) }
  while stops.pop() is some(stop) {
    match stop {
      :bus(bus) => if buses.add(bus) {
        for link in reverse wiring.links_on[bus] { stops.push(:link(link)) }
      }
      :link(link) => if links.add(link) {
        for bus in reverse car.controllers[link].buses { stops.push(:bus(bus)) }
      }
    }
  }

  Order {
    buses: buses.keys(),
    links: links.keys(),
    leading: List.filled(car.buses.size, 0),
    gaps: List.filled(car.controllers.size, 0),
  }
}

// How far the packing of one bus's row has got.
data Shelf { row: Size = 0, free_column: Size = 0, links_placed: Size = 0, leaves_placed: Size = 0 }

// Places up to `room` more of the bus's leaves, starting in the first free column.
fn Shelf.place_leaves(edit self, leaves: [ControllerId], room: Size, edit places: [Place]) {
  for leaf in leaves[@leaves_placed..].first_items(room) {
    places[leaf] = Place { column: @free_column, top: @row, bottom: @row }
    @free_column += 1
    @leaves_placed += 1
  }
}

// Places the leaves that go before the bus's first link, working outward from that link's column.
fn Shelf.place_leading(edit self, leaves: [ControllerId], link_column: Size, edit places: [Place]) {
  for index, leaf in leaves {
    places[leaf] = Place { column: link_column - 1 - index, top: @row, bottom: @row }
  }

  @leaves_placed = leaves.size
}

pub fn pack(car: Car, wiring: Wiring, order: Order) -> Layout {
  var shelves = List.filled(car.buses.size, Shelf {})
  for row, bus in order.buses { shelves[bus].row = row }

  extra_row = car.buses.size
  var places =
    List.filled(car.controllers.size, Place { column: 0, top: extra_row, bottom: extra_row })
  for column, id in wiring.unwired { places[id].column = column }
  for bus, leaves in wiring.leaves_on {
    if wiring.links_on[bus].is_empty() {
      shelves[bus].place_leaves(leaves, leaves.size, edit places)
    }
  }

  for link in order.links {
    joined = car.controllers[link].buses
    place = first_fit(joined, order, shelves, order.gaps[link])
    places[link] = place

    for bus in order.buses[place.top..place.bottom + 1] {
      edit shelf = shelves[bus]
      leaves = wiring.leaves_on[bus]
      is_joined = joined.has(bus)
      if shelf.links_placed > 0 {
        shelf.place_leaves(leaves, place.column - shelf.free_column, edit places)
      } else if is_joined {
        shelf.place_leading(leaves[..order.leading[bus]], place.column, edit places)
      }

      shelf.free_column = place.column + 1
      if is_joined { shelf.links_placed += 1 }
      if shelf.links_placed == wiring.links_on[bus].size {
        shelf.place_leaves(leaves, leaves.size, edit places)
      }
    }
  }

  Layout { bus_rows: shelves.map(shelf => shelf.row), places }
}

// The place for a link on these buses: `gap` columns right of the first one that's free in all of
// its rows, and that leaves room for the leaves which go before it.
fn first_fit(joined: [BusId], order: Order, shelves: [Shelf], gap: Size) -> Place {
  var top: Size = shelves.size, bottom: Size = 0, column: Size = 0
  for bus in joined {
    shelf = shelves[bus]
    top = min(top, shelf.row)
    bottom = max(bottom, shelf.row)
    if shelf.links_placed == 0 { column = max(column, shelf.free_column + order.leading[bus]) }
  }

  for bus in order.buses[top..bottom + 1] { column = max(column, shelves[bus].free_column) }

  Place { column: column + gap, top, bottom }
}
