// Finds the route that an update takes from the modem to each controller.
import ./car { BusId, Car, ControllerId, TrimId }

// One leg of a route, on which the sender puts the update on the bus.
pub data Hop { sender: ControllerId, bus: BusId }

// The modem sends the first hop and a gateway each of the others. The modem's own route is empty.
pub type Route = List<Hop>

// One trim's routes, with none for whatever can't be reached.
pub data Routes { to_controller: List<Route?>, to_bus: List<Route?> }

pub fn gateways_on(route: [Hop]) -> List<ControllerId> {
  if route.is_empty() { [] } else { route[1..].map(hop => hop.sender) }
}

pub fn can_send(car: Car, controller: ControllerId) -> Bool {
  controller == car.modem or car.controllers[controller].forwards
}

// The update spreads in rounds of one hop each, so the first route to arrive is a shortest one.
pub fn find(car: Car, trim: TrimId) -> Routes {
  var routes = Routes {
    to_controller: List.filled(car.controllers.size, none),
    to_bus: List.filled(car.buses.size, none),
  }

  if not car.is_fitted(car.modem, trim) { return routes }

  routes.to_controller[car.modem] = some([])
  loop {
    send(car, routes.to_controller, edit routes.to_bus)
    if not receive(car, trim, routes.to_bus, edit routes.to_controller) { return routes }
  }
}

// Each controller that has the update and can send it puts it on those of its buses that lack it.
fn send(car: Car, to_controller: [Route?], edit to_bus: [Route?]) {
  for sender in 0..car.controllers.size {
    route = to_controller[sender] else continue
    if not can_send(car, sender) { continue }
    for bus in car.controllers[sender].buses {
      if to_bus[bus] is none { to_bus[bus] = route + [Hop { sender, bus }] }
    }
  }
}

// Each controller that lacks the update takes it from a bus that has it. Returns whether any did.
fn receive(car: Car, trim: TrimId, to_bus: [Route?], edit to_controller: [Route?]) -> Bool {
  var has_spread = false
  for receiver in 0..car.controllers.size {
    if to_controller[receiver] is not none or not car.is_fitted(receiver, trim) { continue }
    bus = car.controllers[receiver].buses.first_where(bus => to_bus[bus] is not none) else continue
    to_controller[receiver] = to_bus[bus]
    has_spread = true
  }

  has_spread
}
