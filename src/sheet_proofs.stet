// The terms and lemmas that show why the routes' last hops are enough to give each dot its flow.
part of sheet

spec fn ends_with(found: Route?, sender: Int, bus: Int) -> Bool {
  found is some(route)
    and route.size > 0
    and route[route.size - 1].sender == sender
    and route[route.size - 1].bus == bus
}

// It's the last hop to one of the first `count` controllers.
spec fn is_last_hop(to_controller: [Route?], count: Int, sender: Int, bus: Int) -> Bool {
  any id in 0..min(count, to_controller.size) { ends_with(to_controller[id], sender, bus) }
}

spec fn has_last_hops(
  to_controller: [Route?],
  flows: Map<(ControllerId, BusId), Flow>,
  count: Int,
) -> Bool {
  every controller: ControllerId {
    every bus: BusId {
      flow = flows.get((controller, bus)) else :unused
      (flow == :onto_bus) == is_last_hop(to_controller, count, controller, bus)
        and (flow == :from_bus)
          == (controller < count and receives_on(to_controller, controller, bus))
    }
  }
}

// No controller sends on the bus that it got the update from, since that bus has only one route.
proof fn goes_one_way(found: Routes, target: Int, sender: Int, bus: Int) {
  require routes.form_tree(found), 0 <= target < found.to_controller.size
  claim if ends_with(found.to_controller[target], sender, bus) {
    not receives_on(found.to_controller, sender, bus)
  }
}

// A hop that isn't a route's last is the last on the route to the next sender.
proof fn each_hop_is_last(found: Routes, sender: Int, bus: Int) {
  require routes.form_tree(found)
  claim sends_on(found.to_controller, sender, bus)
    == is_last_hop(found.to_controller, found.to_controller.size, sender, bus)

  prove every target, to_target in found.to_controller {
    if to_target is some(route) {
      every at, hop in route {
        next = if at + 1 < route.size { route[at + 1].sender } else { target }
        next < found.to_controller.size
          and ends_with(found.to_controller[next], hop.sender, hop.bus)
      }
    }
  }
}
