// The terms and lemmas that show why `dependents` lists just the right controllers.
part of gateways

// The lists are right for the controllers before `next`, and for the first hops of that one's
// route.
spec fn lists_carried(
  to_controller: [Route?],
  carried: [List<ControllerId>],
  next: Int,
  hops_done: Int,
) -> Bool {
  carried.size == to_controller.size and every gateway, targets in carried {
    is_rising(targets) and every target: ControllerId {
      targets.has(target)
        == (target <= next
          and target < to_controller.size
          and to_controller[target] is some(route)
          and any i in 1..route.size {
            route[i].sender == gateway and (target < next or i < hops_done)
          })
    }
  }
}

// If a controller sent two of a route's hops, leaving out what's between would shorten it.
proof fn crosses_once(car: Car, trim: TrimId, to_controller: [Route?], target: Int, at: Int) {
  require routes.are_shortest(car, trim, to_controller), 0 <= target < to_controller.size
  claim if to_controller[target] is some(route) and at < route.size {
    every i in 0..at { route[i].sender != route[at].sender }
  }

  if to_controller[target] is some(route) and at < route.size {
    prove every i in 0..at { route[i].sender != route[at].sender } by {
      prove if route[i].sender == route[at].sender {
        routes.leads_to(car, trim, route[..i] + route[at..], target)
      }
    }
  }
}

proof fn is_not_modem(car: Car, trim: TrimId, to_controller: [Route?], gateway: Int, target: Int) {
  require routes.are_shortest(car, trim, to_controller), 0 <= target < to_controller.size
  require carries(to_controller[target], gateway)
  claim gateway != car.modem and car.controllers[car.modem].trims.has(trim)

  if to_controller[target] is some(route) {
    prove every at in 1..route.size { route[at].sender != route[0].sender } by {
      crosses_once(car, trim, to_controller, target, at)
    }
  }
}

// The lists are right for the controllers before `next`, and for the first buses of that one.
spec fn lists_members(
  car: Car,
  trim: TrimId,
  members: [List<ControllerId>],
  next: Int,
  buses_done: Int,
) -> Bool {
  members.size == car.buses.size and every bus, ids in members {
    every id: ControllerId {
      ids.has(id)
        == (id <= next
          and id < car.controllers.size
          and car.controllers[id].trims.has(trim)
          and any i, joined in car.controllers[id].buses {
            joined == bus and (id < next or i < buses_done)
          })
    }
  }
}

spec fn still_sends(car: Car, gateway: Int, id: Int) -> Bool {
  0 <= id < car.controllers.size
    and id != gateway
    and (id == car.modem or car.controllers[id].forwards)
}

// Each controller that's been reached has a way around the gateway.
spec fn is_sound(
  car: Car,
  trim: TrimId,
  gateway: Int,
  is_reached: [Bool],
  waiting: [ControllerId],
) -> Bool {
  is_reached.size == car.controllers.size
    and is_reached[car.modem]
    and (every id in waiting { id < is_reached.size and is_reached[id] })
    and every id in 0..is_reached.size {
      if is_reached[id] { has_way_around(car, trim, gateway, id) }
    }
}

// Each sender that's been reached has fed its buses, unless it's waiting or is doing that now.
spec fn has_spread(
  car: Car,
  gateway: Int,
  is_reached: [Bool],
  is_fed: [Bool],
  waiting: [ControllerId],
  current: ControllerId?,
) -> Bool {
  is_fed.size == car.buses.size and every id in 0..is_reached.size {
    if is_reached[id] and still_sends(car, gateway, id) and not waiting.has(id) and current != id {
      every bus in car.controllers[id].buses { is_fed[bus] }
    }
  }
}

spec fn has_delivered(members: [List<ControllerId>], is_fed: [Bool], is_reached: [Bool]) -> Bool {
  every bus, ids in members {
    if bus < is_fed.size and is_fed[bus] {
      every id in ids { id < is_reached.size and is_reached[id] }
    }
  }
}

// No hop leads from a controller that's been reached to one that hasn't.
spec fn is_closed(car: Car, trim: TrimId, gateway: Int, is_reached: [Bool]) -> Bool {
  is_reached.size == car.controllers.size
    and is_reached[car.modem]
    and every sender in 0..car.controllers.size {
      if is_reached[sender] and still_sends(car, gateway, sender) {
        every id in 0..car.controllers.size {
          every bus in car.controllers[sender].buses {
            if car.controllers[id].trims.has(trim) and car.controllers[id].buses.has(bus) {
              is_reached[id]
            }
          }
        }
      }
    }
}

proof fn is_way_around(car: Car, trim: TrimId, gateway: Int, way: Chain, target: Int) {
  require routes.leads_to(car, trim, way.hops, target), not crosses(way.hops, gateway)
  claim has_way_around(car, trim, gateway, target)
}

proof fn modem_is_reached(car: Car, trim: TrimId, gateway: Int) {
  require car.controllers[car.modem].trims.has(trim)
  claim has_way_around(car, trim, gateway, car.modem)

  is_way_around(car, trim, gateway, Chain { hops: [] }, car.modem)
}

proof fn one_hop_further(
  car: Car,
  trim: TrimId,
  gateway: Int,
  sender: ControllerId,
  bus: Size,
  id: Int,
) {
  require still_sends(car, gateway, sender), has_way_around(car, trim, gateway, sender)
  require 0 <= id < car.controllers.size, car.controllers[id].trims.has(trim)
  require car.controllers[sender].buses.has(bus), car.controllers[id].buses.has(bus)
  claim has_way_around(car, trim, gateway, id)

  hop = Hop { sender, bus }
  prove every way: Chain {
    if routes.leads_to(car, trim, way.hops, sender) and not crosses(way.hops, gateway) {
      has_way_around(car, trim, gateway, id)
    }
  } by {
    if sender == car.modem {
      is_way_around(car, trim, gateway, Chain { hops: [hop] }, id)
    } else {
      is_way_around(car, trim, gateway, Chain { hops: way.hops + [hop] }, id)
    }
  }
}

proof fn none_is_missed(
  car: Car,
  trim: TrimId,
  gateway: Int,
  is_reached: [Bool],
  hops: [Hop],
  target: Int,
) {
  require is_closed(car, trim, gateway, is_reached), gateway != car.modem
  claim if routes.leads_to(car, trim, hops, target) and not crosses(hops, gateway) {
    is_reached[target]
  }

  if hops.size > 0 and routes.leads_to(car, trim, hops, target) {
    last = hops[hops.size - 1]
    none_is_missed(car, trim, gateway, is_reached, hops[..hops.size - 1], last.sender)
  }
}

// What follows from whether each of a controller's two lists is empty.
pub spec fn lists_tell_role(
  car: Car,
  trim: TrimId,
  to_controller: [Route?],
  id: ControllerId,
  lists: Dependents,
) -> Bool {
  (lists.cut_off.size > 0) == is_needed(car, trim, id)
    and (lists.carried.size > 0) == is_crossed(to_controller, id)
    and if lists.carried.size == 0 {
      lists.cut_off.size == 0
    } else {
      id != car.modem and id < to_controller.size and to_controller[id] is not none
    }
}

pub proof fn read_lists(
  car: Car,
  trim: TrimId,
  to_controller: [Route?],
  id: ControllerId,
  lists: Dependents,
) {
  require routes.are_shortest(car, trim, to_controller)
  require is_carried_by(to_controller, id, lists.carried),
    is_cut_off_by(car, trim, id, lists.cut_off)
  claim lists_tell_role(car, trim, to_controller, id, lists)

  if lists.cut_off.size > 0 {
    target = lists.cut_off[0]
    prove is_only_way(car, trim, id, target)
    prove to_controller[target] is not none
    if to_controller[target] is some(route) and not crosses(route, id) {
      is_way_around(car, trim, id, Chain { hops: route }, target)
    }

    prove lists.carried.has(target)
  }

  prove (lists.cut_off.size > 0) == is_needed(car, trim, id)
  if lists.carried.size > 0 {
    target = lists.carried[0]
    prove carries(to_controller[target], id)
    is_not_modem(car, trim, to_controller, id, target)
    if to_controller[target] is some(route) {
      prove every at in 1..route.size { to_controller[route[at].sender] is not none } by {
        prove routes.leads_to(car, trim, route[..at], route[at].sender)
      }
    }
  } else {
    prove every target in 0..to_controller.size { not carries(to_controller[target], id) } by {
      prove not lists.carried.has(target)
    }
  }
}
