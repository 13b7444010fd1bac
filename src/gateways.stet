// Works out which controllers depend on each gateway.
part gateway_proofs

import ./car { Car, ControllerId, TrimId }
import ./routes { Hop, Route, Routes }

pub data Dependents {
  carried: List<ControllerId> = [],  // Their routes cross this gateway.
  cut_off: List<ControllerId> = [],  // They'd have no route at all without it.
}

// Any hops at all, of any length.
pub spec data Chain { hops: List<Hop> }

// The modem sends the first hop, and that doesn't count.
pub spec fn crosses(hops: [Hop], gateway: Int) -> Bool {
  any i in 1..hops.size { hops[i].sender == gateway }
}

pub spec fn carries(found: Route?, gateway: Int) -> Bool {
  found is some(route) and crosses(route, gateway)
}

pub spec fn has_way_around(car: Car, trim: TrimId, gateway: Int, target: Int) -> Bool {
  any way: Chain {
    routes.leads_to(car, trim, way.hops, target) and not crosses(way.hops, gateway)
  }
}

// The update can get to the target, but couldn't if the gateway were lost.
pub spec fn is_only_way(car: Car, trim: TrimId, gateway: Int, target: Int) -> Bool {
  (any route: Route { routes.leads_to(car, trim, route, target) })
    and not has_way_around(car, trim, gateway, target)
}

pub spec fn is_needed(car: Car, trim: TrimId, gateway: Int) -> Bool {
  opaque
  any target: ControllerId { is_only_way(car, trim, gateway, target) }
}

pub spec fn is_crossed(to_controller: [Route?], gateway: Int) -> Bool {
  opaque
  any found in to_controller { carries(found, gateway) }
}

pub spec fn is_rising(ids: [ControllerId]) -> Bool {
  every j in 0..ids.size {
    every i in 0..j { ids[i] < ids[j] }
  }
}

// Each of these two lists has just the right controllers, and each once, so its size is right too.
pub spec fn is_carried_by(to_controller: [Route?], gateway: Int, ids: [ControllerId]) -> Bool {
  is_rising(ids) and every target: ControllerId {
    ids.has(target) == (target < to_controller.size and carries(to_controller[target], gateway))
  }
}

pub spec fn is_cut_off_by(car: Car, trim: TrimId, gateway: Int, ids: [ControllerId]) -> Bool {
  is_rising(ids)
    and every target: ControllerId { ids.has(target) == is_only_way(car, trim, gateway, target) }
}

// Returns each controller's dependents. The modem isn't a gateway, so it has none.
pub fn dependents(car: Car, trim: TrimId, found: Routes) -> List<Dependents> {
  proved require routes.are_shortest(car, trim, found.to_controller)
  claim result.size == car.controllers.size
  claim every gateway, of_gateway in result {
    is_carried_by(found.to_controller, gateway, of_gateway.carried)
      and is_cut_off_by(car, trim, gateway, of_gateway.cut_off)
  }

  members = members_of_buses(car, trim)
  carried = carried_by_each(car, trim, found.to_controller)
  List.filled_by(car.controllers.size, gateway => Dependents {
    carried: carried[gateway],
    cut_off: cut_off_by(car, trim, found.to_controller, members, gateway, carried[gateway]),
  })
}

// A gateway that's on every route to a controller is on the one that was found, so only those that
// it carries need be tried.
fn cut_off_by(
  car: Car,
  trim: TrimId,
  to_controller: [Route?],
  members: [List<ControllerId>],
  gateway: ControllerId,
  carried: [ControllerId],
) -> List<ControllerId> {
  proved require routes.are_shortest(car, trim, to_controller)
  proved require lists_members(car, trim, members, car.controllers.size, 0)
  proved require is_carried_by(to_controller, gateway, carried)
  claim is_cut_off_by(car, trim, gateway, result)

  // For any other controller, the route that was found is a way around.
  prove every target in 0..car.controllers.size {
    if to_controller[target] is some(route) and not crosses(route, gateway) {
      has_way_around(car, trim, gateway, target)
    }
  } by {
    if to_controller[target] is some(route) {
      // The route itself is the chain that avoids the gateway.
      is_way_around(car, trim, gateway, Chain { hops: route }, target)
    }
  }

  if carried.is_empty() { return [] }
  proof is_not_modem(car, trim, to_controller, gateway, carried[0])
  is_reached = reached_without(car, trim, members, gateway)
  carried.filter(target => not is_reached[target])
}

fn carried_by_each(car: Car, trim: TrimId, to_controller: [Route?]) -> List<List<ControllerId>> {
  proved require routes.are_shortest(car, trim, to_controller)
  claim result.size == car.controllers.size
  claim every gateway, carried in result { is_carried_by(to_controller, gateway, carried) }

  var carried = List<List<ControllerId>>.filled(car.controllers.size, [])
  for target, found in to_controller {
    invariant lists_carried(to_controller, carried, target, 0)

    route = found else continue
    for at in 1..route.size {
      invariant lists_carried(to_controller, carried, target, at)

      proof crosses_once(car, trim, to_controller, target, at)
      carried[route[at].sender].push(target)
    }
  }

  carried
}

// For each bus, the trim's controllers that join it.
pub fn members_of_buses(car: Car, trim: TrimId) -> List<List<ControllerId>> {
  claim lists_members(car, trim, result, car.controllers.size, 0)

  var members = List<List<ControllerId>>.filled(car.buses.size, [])
  for id, controller in car.controllers {
    if not car.is_fitted(id, trim) { continue }
    for at, bus in controller.buses {
      invariant lists_members(car, trim, members, id, at)

      members[bus].push(id)
    }
  }

  members
}

// Which controllers would still get the update if this gateway stopped forwarding. It looks at each
// connection at most twice, which is much less work than finding the routes again.
fn reached_without(
  car: Car,
  trim: TrimId,
  members: [List<ControllerId>],
  gateway: ControllerId,
) -> List<Bool> {
  proved require lists_members(car, trim, members, car.controllers.size, 0)
  proved require gateway != car.modem and car.controllers[car.modem].trims.has(trim)
  claim result.size == car.controllers.size
  claim every id, is_reached in result { is_reached == has_way_around(car, trim, gateway, id) }

  var is_reached = List.filled(car.controllers.size, false)
  var is_fed = List.filled(car.buses.size, false)
  var waiting: List<ControllerId> = [car.modem]
  is_reached[car.modem] = true
  proof modem_is_reached(car, trim, gateway)
  while waiting.pop() is some(sender) {
    invariant is_sound(car, trim, gateway, is_reached, waiting)
    invariant has_spread(car, gateway, is_reached, is_fed, waiting, none)
    invariant has_delivered(members, is_fed, is_reached)

    if sender == gateway or not routes.can_send(car, sender) { continue }
    for at, bus in car.controllers[sender].buses {
      invariant has_spread(car, gateway, is_reached, is_fed, waiting, sender)
      invariant every i in 0..at { is_fed[car.controllers[sender].buses[i]] }

      if is_fed[bus] { continue }
      is_fed[bus] = true
      prove every id in members[bus] { has_way_around(car, trim, gateway, id) } by {
        one_hop_further(car, trim, gateway, sender, bus, id)
      }

      deliver(members[bus], edit is_reached, edit waiting)
    }
  }

  // With nobody waiting, no hop leads anywhere new, and so no chain of hops does.
  prove is_closed(car, trim, gateway, is_reached)
  prove every id in 0..car.controllers.size {
    every way: Chain {
      if routes.leads_to(car, trim, way.hops, id) and not crosses(way.hops, gateway) {
        is_reached[id]
      }
    }
  } by {
    none_is_missed(car, trim, gateway, is_reached, way.hops, id)
  }

  is_reached
}

// Marks these controllers as reached, and queues those that weren't yet.
fn deliver(receivers: [ControllerId], edit is_reached: [Bool], edit waiting: List<ControllerId>) {
  proved require every id in receivers { id < is_reached.size }
  claim is_reached.size == (old is_reached).size
  claim every id in 0..is_reached.size {
    is_reached[id] == ((old is_reached)[id] or receivers.has(id))
  }

  claim every id: ControllerId {
    waiting.has(id) == ((old waiting).has(id) or (receivers.has(id) and not (old is_reached)[id]))
  }

  for id in receivers {
    if is_reached[id] { continue }
    is_reached[id] = true
    waiting.push(id)
  }
}
