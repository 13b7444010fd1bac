// The terms and lemmas that show why `find` returns the fastest of the shortest routes.
part of routes

// What's been found is as good as this route would be with one more hop, on this bus.
spec fn keeps_up(car: Car, found: Route?, route: [Hop], bus: Int) -> Bool {
  is_as_good(car, found, route.size + 1, min(speed_of(car, route), bus_speed(car, bus)))
}

// Each controller's route so far is real, and has no more hops than there have been rounds.
spec fn controllers_are_sound(car: Car, trim: TrimId, to_controller: [Route?], round: Int) -> Bool {
  every id, found in to_controller {
    if found is some(route) { route.size <= round and leads_to(car, trim, route, id) }
  }
}

spec fn buses_are_sound(car: Car, trim: TrimId, to_bus: [Route?], round: Int) -> Bool {
  every bus, found in to_bus {
    if found is some(route) {
      1 <= route.size <= round and route[route.size - 1].bus == bus and is_way(car, trim, route)
    }
  }
}

spec fn follows(to_controller: [Route?], to_bus: [Route?], found: Route?) -> Bool {
  if found is some(route) {
    follows_senders(to_controller, route) and follows_buses(to_bus, route)
  }
}

// The routes so far form a tree.
spec fn all_follow(to_controller: [Route?], to_bus: [Route?]) -> Bool {
  (every found in to_controller { follows(to_controller, to_bus, found) })
    and every found in to_bus { follows(to_controller, to_bus, found) }
}

// No route has changed, and each new one has this many hops.
spec fn only_gains(before: [Route?], after: [Route?], hops: Int) -> Bool {
  after.size == before.size and every i in 0..after.size {
    after[i] == before[i] or (before[i] is none and after[i] is some(route) and route.size == hops)
  }
}

spec fn is_sender(car: Car, id: Int) -> Bool {
  0 <= id < car.controllers.size and (id == car.modem or car.controllers[id].forwards)
}

// If this sender got the update in this round, all of its buses have it, at least as fast.
spec fn has_filled(
  car: Car,
  to_controller: [Route?],
  to_bus: [Route?],
  round: Int,
  sender: Int,
) -> Bool {
  if is_sender(car, sender)
      and sender < to_controller.size
      and to_controller[sender] is some(route)
      and route.size == round {
    every bus in car.controllers[sender].buses {
      bus < to_bus.size and keeps_up(car, to_bus[bus], route, bus)
    }
  }
}

// A bus is at most one hop behind each sender on it that got the update before this round.
spec fn has_sent(car: Car, to_controller: [Route?], to_bus: [Route?], round: Int) -> Bool {
  every sender, found in to_controller {
    if is_sender(car, sender) and found is some(route) and route.size < round {
      every bus in car.controllers[sender].buses {
        bus < to_bus.size and keeps_up(car, to_bus[bus], route, bus)
      }
    }
  }
}

// No controller is behind any of its buses.
spec fn has_received(car: Car, trim: TrimId, to_bus: [Route?], to_controller: [Route?]) -> Bool {
  every id, found in to_controller {
    if id < car.controllers.size and car.controllers[id].trims.has(trim) {
      every bus in car.controllers[id].buses {
        if bus < to_bus.size and to_bus[bus] is some(route) {
          is_as_good(car, found, route.size, speed_of(car, route))
        }
      }
    }
  }
}

// What one round does to one controller's route.
spec fn has_taken(
  car: Car,
  trim: TrimId,
  to_bus: [Route?],
  id: Int,
  before: Route?,
  after: Route?,
) -> Bool {
  if not 0 <= id < car.controllers.size or to_bus.size != car.buses.size { return false }
  if before is not none or not car.controllers[id].trims.has(trim) { return after == before }
  buses = car.controllers[id].buses
  taken = after else return every bus in buses { to_bus[bus] is none }
  (any bus in buses { after == to_bus[bus] }) and every bus in buses {
    if to_bus[bus] is some(route) { speed_of(car, route) <= speed_of(car, taken) }
  }
}

// No controller is more than one hop behind a sender with which it shares a bus.
spec fn is_settled(car: Car, trim: TrimId, to_controller: [Route?]) -> Bool {
  to_controller.size == car.controllers.size
    and to_controller[car.modem] is some([])
    and every sender in 0..car.controllers.size {
      if is_sender(car, sender) and to_controller[sender] is some(route) {
        every id in 0..car.controllers.size {
          every bus in car.controllers[sender].buses {
            if car.controllers[id].trims.has(trim) and car.controllers[id].buses.has(bus) {
              keeps_up(car, to_controller[id], route, bus)
            }
          }
        }
      }
    }
}

proof fn none_is_better(
  car: Car,
  trim: TrimId,
  to_controller: [Route?],
  other: [Hop],
  target: Int,
) {
  require is_settled(car, trim, to_controller)
  claim if leads_to(car, trim, other, target) {
    is_as_good(car, to_controller[target], other.size, speed_of(car, other))
  }

  if other.size > 0 and leads_to(car, trim, other, target) {
    last = other[other.size - 1]
    none_is_better(car, trim, to_controller, other[..other.size - 1], last.sender)
  }
}

// No bus is more than one hop behind a sender on it.
spec fn buses_are_settled(car: Car, to_controller: [Route?], to_bus: [Route?]) -> Bool {
  to_bus.size == car.buses.size and every sender, found in to_controller {
    if is_sender(car, sender) and found is some(route) {
      every bus in car.controllers[sender].buses { keeps_up(car, to_bus[bus], route, bus) }
    }
  }
}

proof fn none_is_better_to_bus(
  car: Car,
  trim: TrimId,
  to_controller: [Route?],
  to_bus: [Route?],
  other: [Hop],
  bus: Int,
) {
  require is_settled(car, trim, to_controller), buses_are_settled(car, to_controller, to_bus)
  claim if leads_onto(car, trim, other, bus) {
    is_as_good(car, to_bus[bus], other.size, speed_of(car, other))
  }

  if leads_onto(car, trim, other, bus) {
    last = other[other.size - 1]
    none_is_better(car, trim, to_controller, other[..other.size - 1], last.sender)
  }
}
