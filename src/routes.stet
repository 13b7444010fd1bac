// Finds the route that an update takes from the modem to each controller.
part route_proofs

import ./car { BusId, Car, ControllerId, Speed, TrimId, bus_speed }
import ./input { max_amount }

// One leg of a route, on which the sender puts the update on the bus.
pub data Hop { sender: ControllerId, bus: BusId }

// The modem sends the first hop and a gateway each of the others. The modem's own route is empty.
pub type Route = List<Hop>

// One trim's routes, with none for whatever can't be reached.
pub data Routes { to_controller: List<Route?>, to_bus: List<Route?> }

pub fn gateways_on(route: [Hop]) -> List<ControllerId> {
  if route.is_empty() { [] } else { route[1..].map(hop => hop.sender) }
}

// A route is as fast as its slowest bus.
pub fn speed(car: Car, route: [Hop]) -> Speed {
  claim result == speed_of(car, route)

  var slowest: Speed = max_amount
  for hop in route { slowest = min(slowest, car.speed(hop.bus)) }
  slowest
}

pub spec fn speed_of(car: Car, hops: [Hop]) -> Int {
  claim every hop in hops { result <= bus_speed(car, hop.bus) }
  claim hops.size == 0 or any hop in hops { result == bus_speed(car, hop.bus) }

  last = hops.last() else return max_amount
  min(speed_of(car, hops[..hops.size - 1]), bus_speed(car, last.bus))
}

pub fn can_send(car: Car, controller: ControllerId) -> Bool {
  controller == car.modem or car.controllers[controller].forwards
}

// Whether these hops bring an update from the modem to the last one's bus, in this trim.
pub spec fn is_way(car: Car, trim: TrimId, hops: [Hop]) -> Bool {
  every i, hop in hops {
    hop.sender < car.controllers.size
      and car.controllers[hop.sender].trims.has(trim)
      and car.controllers[hop.sender].buses.has(hop.bus)
      and if i == 0 {
        hop.sender == car.modem
      } else {
        car.controllers[hop.sender].forwards
          and car.controllers[hop.sender].buses.has(hops[i - 1].bus)
      }
  }
}

pub spec fn leads_to(car: Car, trim: TrimId, hops: [Hop], target: Int) -> Bool {
  0 <= target < car.controllers.size
    and car.controllers[target].trims.has(trim)
    and is_way(car, trim, hops)
    and if hops.size == 0 {
      target == car.modem
    } else {
      car.controllers[target].buses.has(hops[hops.size - 1].bus)
    }
}

// Each controller's route is a real one. And if there's any way to a controller, it has a route,
// and one that's no longer.
pub spec fn are_shortest(car: Car, trim: TrimId, to_controller: [Route?]) -> Bool {
  to_controller.size == car.controllers.size and every target, found in to_controller {
    (if found is some(route) { leads_to(car, trim, route, target) }) and every other: Route {
      if leads_to(car, trim, other, target) { found is some(route) and route.size <= other.size }
    }
  }
}

pub spec fn leads_onto(car: Car, trim: TrimId, hops: [Hop], bus: Int) -> Bool {
  hops.size > 0 and hops[hops.size - 1].bus == bus and is_way(car, trim, hops)
}

// There's a route, and it has fewer hops than this, or as many and at least this speed.
pub spec fn is_as_good(car: Car, found: Route?, hops: Int, pace: Int) -> Bool {
  found is some(route)
    and (route.size < hops or (route.size == hops and speed_of(car, route) >= pace))
}

pub spec fn follows_buses(to_bus: [Route?], hops: [Hop]) -> Bool {
  every i, hop in hops {
    hop.bus < to_bus.size and to_bus[hop.bus] is some(route) and route == hops[..i + 1]
  }
}

pub spec fn follows_senders(to_controller: [Route?], hops: [Hop]) -> Bool {
  every i, hop in hops {
    hop.sender < to_controller.size
      and to_controller[hop.sender] is some(route)
      and route == hops[..i]
  }
}

// Up to each of its hops, a controller's route is the sender's route, and then it's the bus's. So
// routes that meet have come the same way, and one color and one arrow will do for them all.
pub spec fn form_tree(found: Routes) -> Bool {
  every to_target in found.to_controller {
    if to_target is some(route) {
      follows_senders(found.to_controller, route) and follows_buses(found.to_bus, route)
    }
  }
}

// The update spreads in rounds of one hop each, so the first route to arrive is a shortest one. Of
// those that arrive in the same round, the fastest is kept.
pub fn find(car: Car, trim: TrimId) -> Routes {
  claim are_shortest(car, trim, result.to_controller)

  // Each bus's route, which gives it its color and its caption, is a real one too.
  claim result.to_bus.size == car.buses.size
  claim every bus, found in result.to_bus {
    if found is some(route) { leads_onto(car, trim, route, bus) }
  }

  // If there's any way to a controller or a bus, it has a route. No other way is shorter, and of
  // those that are just as short, none is faster.
  claim every target, found in result.to_controller {
    every other: Route {
      if leads_to(car, trim, other, target) {
        is_as_good(car, found, other.size, speed_of(car, other))
      }
    }
  }

  claim every bus, found in result.to_bus {
    every other: Route {
      if leads_onto(car, trim, other, bus) {
        is_as_good(car, found, other.size, speed_of(car, other))
      }
    }
  }

  claim form_tree(result)

  var to_controller = List<Route?>.filled(car.controllers.size, none)
  var to_bus = List<Route?>.filled(car.buses.size, none)
  if car.is_fitted(car.modem, trim) {
    to_controller[car.modem] = some([])
    var round = 0
    loop {
      invariant has_sent(car, to_controller, to_bus, round)
      invariant has_received(car, trim, to_bus, to_controller)
      invariant all_follow(to_controller, to_bus)

      send(car, trim, round, to_controller, edit to_bus)
      round += 1
      if not receive(car, trim, to_bus, edit to_controller) { break }
    }

    // Once a round changes nothing, no hop leads anywhere sooner, and so no chain of hops does.
    prove is_settled(car, trim, to_controller)

    // So each controller's route is the fastest of the shortest.
    prove every target in 0..car.controllers.size {
      every other: Route {
        if leads_to(car, trim, other, target) {
          is_as_good(car, to_controller[target], other.size, speed_of(car, other))
        }
      }
    } by {
      none_is_better(car, trim, to_controller, other, target)
    }

    // And so is each bus's, which is one hop longer than its nearest sender's.
    prove buses_are_settled(car, to_controller, to_bus)
    prove every bus in 0..car.buses.size {
      every other: Route {
        if leads_onto(car, trim, other, bus) {
          is_as_good(car, to_bus[bus], other.size, speed_of(car, other))
        }
      }
    } by {
      none_is_better_to_bus(car, trim, to_controller, to_bus, other, bus)
    }
  }

  Routes { to_controller, to_bus }
}

// Each controller that just got the update, and can send it, puts it on its buses that lack it. It
// also takes over a bus that was fed more slowly in this round.
fn send(car: Car, trim: TrimId, round: Int, to_controller: [Route?], edit to_bus: [Route?]) {
  proved require to_controller.size == car.controllers.size and to_bus.size == car.buses.size
  proved require to_controller[car.modem] is some([])
  proved require controllers_are_sound(car, trim, to_controller, round)
  proved require buses_are_sound(car, trim, to_bus, round)
  proved require all_follow(to_controller, to_bus)
  claim all_follow(to_controller, to_bus)
  claim only_gains(old to_bus, to_bus, round + 1) and buses_are_sound(car, trim, to_bus, round + 1)
  claim every sender in 0..car.controllers.size {
    has_filled(car, to_controller, to_bus, round, sender)
  }

  for sender in 0..car.controllers.size {
    route = to_controller[sender] else continue
    if route.size != round or not can_send(car, sender) { continue }
    route_speed = speed(car, route)
    for at, bus in car.controllers[sender].buses {
      invariant every done in 0..sender { has_filled(car, to_controller, to_bus, round, done) }
      invariant every done in car.controllers[sender].buses[..at] {
        keeps_up(car, to_bus[done], route, done)
      }

      invariant only_gains(old to_bus, to_bus, round + 1)
      invariant buses_are_sound(car, trim, to_bus, round + 1)
      invariant all_follow(to_controller, to_bus)

      if is_beaten(car, to_bus[bus], round + 1, min(route_speed, car.speed(bus))) {
        to_bus[bus] = route + [Hop { sender, bus }]
      }
    }
  }
}

// Whether a bus's route so far, if it has one, gives way to one with this many hops and this speed.
fn is_beaten(car: Car, found: Route?, hops: Int, offered: Speed) -> Bool {
  route = found else return true
  route.size == hops and speed(car, route) < offered
}

// Of these buses, the one that has the fastest route so far, or the first such in a tie.
fn fastest_bus(car: Car, to_bus: [Route?], buses: [BusId]) -> BusId? {
  proved require every bus in buses { bus < to_bus.size }
  claim match result {
    none => every bus in buses { to_bus[bus] is none }
    some(best) => buses.has(best) and to_bus[best] is some(taken) and every bus in buses {
      if to_bus[bus] is some(route) { speed_of(car, route) <= speed_of(car, taken) }
    }
  }

  var fastest: BusId? = none, best_speed = 0
  for bus in buses {
    invariant if fastest is some(best) {
      buses.has(best) and to_bus[best] is some(taken) and best_speed == speed_of(car, taken)
    } else {
      best_speed == 0
    }

    route = to_bus[bus] else continue
    route_speed = speed(car, route)
    if route_speed > best_speed {
      fastest = bus
      best_speed = route_speed
    }
  }

  fastest
}

// Each controller that lacks the update takes it from a bus that has it. Returns whether any did.
fn receive(car: Car, trim: TrimId, to_bus: [Route?], edit to_controller: [Route?]) -> Bool {
  proved require to_controller.size == car.controllers.size and to_bus.size == car.buses.size
  claim to_controller.size == car.controllers.size
  claim every id in 0..car.controllers.size {
    has_taken(car, trim, to_bus, id, (old to_controller)[id], to_controller[id])
  }

  claim if not result { to_controller == old to_controller }

  var has_spread = false
  for receiver in 0..car.controllers.size {
    if to_controller[receiver] is not none or not car.is_fitted(receiver, trim) { continue }
    bus = fastest_bus(car, to_bus, car.controllers[receiver].buses) else continue
    to_controller[receiver] = to_bus[bus]
    has_spread = true
  }

  has_spread
}
