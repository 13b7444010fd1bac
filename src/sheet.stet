// Decides what one trim's sheet shows, apart from how it looks.
part sheet_proofs

import ./car { BusId, Car, ControllerId, TrimId }
import ./gateways { Dependents }
import ./layout { Crossing, Layout, Span }
import ./routes { Route, Routes }

// The part that a controller plays in a trim's updates.
pub type Role =
  | absent  // The trim doesn't have it.
  | unreachable
  | modem
  | sole_gateway   // Some controller has no other way.
  | gateway        // Routes cross it, but each has another way.
  | spare_gateway  // It links buses that other controllers are on, but no route crosses it.
  | endpoint

// Which way an update passes through a connection.
pub type Flow = from_bus | onto_bus | unused

pub data Dot { controller: ControllerId, bus: BusId, flow: Flow }

pub data Sheet {
  trim: TrimId,
  routes: Routes,
  dependents: List<Dependents>,
  roles: List<Role>,
  dots: List<Dot>,
  spans: List<Span?>,
  crossings: List<Crossing>,
}

// Some route has the controller put the update on the bus.
pub spec fn sends_on(to_controller: [Route?], controller: Int, bus: Int) -> Bool {
  any found in to_controller {
    found is some(route) and any hop in route { hop.sender == controller and hop.bus == bus }
  }
}

// The controller's own route ends on the bus.
pub spec fn receives_on(to_controller: [Route?], controller: Int, bus: Int) -> Bool {
  0 <= controller < to_controller.size
    and to_controller[controller] is some(route)
    and route.size > 0
    and route[route.size - 1].bus == bus
}

pub spec fn is_flow(to_controller: [Route?], controller: Int, bus: Int, flow: Flow) -> Bool {
  (flow == :onto_bus) == sends_on(to_controller, controller, bus)
    and (flow == :from_bus) == receives_on(to_controller, controller, bus)
}

// The trim has another controller on the bus.
pub spec fn has_neighbor(car: Car, trim: TrimId, id: ControllerId, bus: BusId) -> Bool {
  any other, controller in car.controllers {
    other != id and controller.trims.has(trim) and controller.buses.has(bus)
  }
}

pub spec fn shares_two_buses(car: Car, trim: TrimId, id: ControllerId) -> Bool {
  opaque
  any first in car.controllers[id].buses {
    any second in car.controllers[id].buses {
      first != second and has_neighbor(car, trim, id, first) and has_neighbor(car, trim, id, second)
    }
  }
}

pub fn Sheet.new(car: Car, layout: Layout, trim: TrimId) -> Sheet {
  // A dot is only where one of the trim's controllers joins a bus, and each such place has one.
  claim every dot in result.dots {
    dot.controller < car.controllers.size
      and car.controllers[dot.controller].trims.has(trim)
      and car.controllers[dot.controller].buses.has(dot.bus)
  }

  claim every id, controller in car.controllers {
    if controller.trims.has(trim) {
      every bus in controller.buses {
        any dot in result.dots { dot.controller == id and dot.bus == bus }
      }
    }
  }

  // Each dot's arrow shows which way the routes pass through it, if any do.
  claim every dot in result.dots {
    is_flow(result.routes.to_controller, dot.controller, dot.bus, dot.flow)
  }

  // Each of the trim's controllers is either marked unreachable, and then no route leads to it, or
  // has a real route that no other beats.
  claim result.roles.size == car.controllers.size
    and result.routes.to_controller.size == car.controllers.size
  claim every id, role in result.roles {
    match role {
      :absent => not car.controllers[id].trims.has(trim)
      :unreachable => car.controllers[id].trims.has(trim)
        and every other: Route { not routes.leads_to(car, trim, other, id) }
      else => result.routes.to_controller[id] is some(route)
        and routes.leads_to(car, trim, route, id)
        and every other: Route {
          if routes.leads_to(car, trim, other, id) { route.size <= other.size }
        }
    }
  }

  // The captions, the colors and the footer come from this trim's routes and dependents.
  claim result.trim == trim and result.routes == routes.find(car, trim)
  claim result.dependents.size == car.controllers.size
  claim every id, of_id in result.dependents {
    gateways.is_carried_by(result.routes.to_controller, id, of_id.carried)
      and gateways.is_cut_off_by(car, trim, id, of_id.cut_off)
  }

  // A controller is marked as the only way exactly when losing it would cut another off, and as a
  // gateway of either kind exactly when a route crosses it.
  claim every id, role in result.roles {
    (role == :sole_gateway) == gateways.is_needed(car, trim, id)
      and (role is :sole_gateway | :gateway) == gateways.is_crossed(result.routes.to_controller, id)
  }

  // Of the others that have a route, the modem and the spare gateways are marked as such. A spare
  // forwards, and has two buses that each join another of the trim's controllers.
  claim every id, role in result.roles {
    could_forward = car.controllers[id].forwards and shares_two_buses(car, trim, id)
    match role {
      :absent | :unreachable => true
      :modem => id == car.modem
      :sole_gateway | :gateway => id != car.modem
      :spare_gateway => id != car.modem and could_forward
      :endpoint => id != car.modem and not could_forward
    }
  }

  found = routes.find(car, trim)
  dependents = gateways.dependents(car, trim, found)
  prove every id, of_id in dependents {
    gateways.lists_tell_role(car, trim, found.to_controller, id, of_id)
  } by {
    gateways.read_lists(car, trim, found.to_controller, id, of_id)
  }

  links_others = links_others_of_each(car, trim)
  fitted = car.all_controllers().filter(id => car.is_fitted(id, trim))
  spans = layout.spans(car, fitted)
  Sheet {
    trim,
    roles: List.filled_by(
      car.controllers.size,
      id => role_of(car, trim, id, found.to_controller[id], dependents[id], links_others[id]),
    ),
    dots: dots_of(car, trim, found),
    crossings: layout.crossings(car, fitted, spans),
    routes: found,
    dependents,
    spans,
  }
}

// For each controller, whether at least two of its buses each join another that the trim has.
fn links_others_of_each(car: Car, trim: TrimId) -> List<Bool> {
  claim result.size == car.controllers.size
  claim every id, links in result { links == shares_two_buses(car, trim, id) }

  members = gateways.members_of_buses(car, trim)
  var links = List<Bool>()
  for id, controller in car.controllers {
    invariant links.size == id

    // The answers so far are right.
    invariant every done in 0..id { links[done] == shares_two_buses(car, trim, done) }

    shared = controller.buses.filter(bus => members[bus].any(other => other != id))
    prove every bus in shared {
      controller.buses.has(bus) and has_neighbor(car, trim, id, bus)
    }

    prove every bus in controller.buses {
      if has_neighbor(car, trim, id, bus) { shared.has(bus) }
    }

    has_two = shared.any(bus => bus != shared[0])

    // Two of the shared buses differ exactly when one differs from the first.
    prove has_two == shares_two_buses(car, trim, id)
    links.push(has_two)
  }

  links
}

fn role_of(
  car: Car,
  trim: TrimId,
  id: ControllerId,
  route: Route?,
  dependents: Dependents,
  links_others: Bool,
) -> Role {
  if not car.is_fitted(id, trim) { return :absent }
  if route is none { return :unreachable }
  if id == car.modem { return :modem }
  if not dependents.cut_off.is_empty() { return :sole_gateway }
  if not dependents.carried.is_empty() { return :gateway }
  if car.controllers[id].forwards and links_others { :spare_gateway } else { :endpoint }
}

// Every connection that a route uses is at one end of some route's last hop.
fn used_connections(found: Routes) -> Map<(ControllerId, BusId), Flow> {
  proved require routes.form_tree(found)
  claim every controller: ControllerId {
    every bus: BusId {
      is_flow(found.to_controller, controller, bus, result.get((controller, bus)) else :unused)
    }
  }

  var flows = Map<(ControllerId, BusId), Flow>()
  for receiver, route in found.to_controller {
    invariant has_last_hops(found.to_controller, flows, receiver)

    hop = route?.last() else continue

    // No controller sends on the bus that it got the update from, so no flow is overwritten.
    prove every other in 0..found.to_controller.size {
      not ends_with(found.to_controller[other], receiver, hop.bus)
    }

    flows[(hop.sender, hop.bus)] = :onto_bus
    flows[(receiver, hop.bus)] = :from_bus
  }

  prove every controller: ControllerId {
    every bus: BusId {
      sends_on(found.to_controller, controller, bus)
        == is_last_hop(found.to_controller, found.to_controller.size, controller, bus)
    }
  } by {
    each_hop_is_last(found, controller, bus)
  }

  flows
}

fn dots_of(car: Car, trim: TrimId, found: Routes) -> List<Dot> {
  proved require routes.form_tree(found)
  claim every dot in result {
    is_flow(found.to_controller, dot.controller, dot.bus, dot.flow)
  }

  flows = used_connections(found)
  var dots = List<Dot>()
  for controller in 0..car.controllers.size {
    if not car.is_fitted(controller, trim) { continue }
    for bus in car.controllers[controller].buses {
      dots.push(Dot { controller, bus, flow: flows.get((controller, bus)) else :unused })
    }
  }

  dots
}
