// The terms and lemmas that show why the routes' last hops are enough to give each dot its flow.
part of sheet

spec fn ends_with(found: Route?, sender: Int, bus: Int) -> Bool {
  found is some(route)
    and route.size > 0
    and route[route.size - 1].sender == sender
    and route[route.size - 1].bus == bus
}

// It's the last hop to one of the first `count` controllers.
spec fn is_last_hop(to_controller: [Route?], count: Int, sender: Int, bus: Int) -> Bool {
  any id in 0..min(count, to_controller.size) { ends_with(to_controller[id], sender, bus) }
}

spec fn has_last_hops(
  to_controller: [Route?],
  flows: Map<(ControllerId, BusId), Flow>,
  count: Int,
) -> Bool {
  every controller: ControllerId {
    every bus: BusId {
      flow = flows.get((controller, bus)) else :unused
      (flow == :onto_bus) == is_last_hop(to_controller, count, controller, bus)
        and (flow == :from_bus)
          == (controller < count and receives_on(to_controller, controller, bus))
    }
  }
}

// A hop that isn't a route's last is the last on the route to the next sender.
proof fn each_hop_is_last(found: Routes, sender: Int, bus: Int) {
  require routes.form_tree(found)
  claim sends_on(found.to_controller, sender, bus)
    == is_last_hop(found.to_controller, found.to_controller.size, sender, bus)
}
