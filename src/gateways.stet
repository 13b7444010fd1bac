// Works out which controllers depend on each gateway.
import graph
import ./car { Car, ControllerId, TrimId }
import ./routes { Routes }

pub data Dependents {
  carried: List<ControllerId> = [],  // Their routes cross this gateway.
  cut_off: List<ControllerId> = [],  // They'd have no route at all without it.
}

// Has a node for each controller and then one for each bus, and an edge for each step that an
// update could take.
fn flow_graph(car: Car, trim: TrimId) -> graph.Graph {
  first_bus = car.controllers.size
  var successors = List<List<Int>>.filled(first_bus + car.buses.size, [])
  for id, controller in car.controllers {
    if not car.is_fitted(id, trim) { continue }
    for bus in controller.buses {
      successors[first_bus + bus].push(id)
      if routes.can_send(car, id) { successors[id].push(first_bus + bus) }
    }
  }

  graph.Graph.of_lists(successors)
}

// Returns each controller's dependents. The modem isn't a gateway, so it has none.
pub fn dependents(car: Car, trim: TrimId, found: Routes) -> List<Dependents> {
  dominators = flow_graph(car, trim).dominators(car.modem)
  var result = List.filled(car.controllers.size, Dependents {})
  for target, to_target in found.to_controller {
    // A gateway that's on every route is on this one, so no others need be tried.
    for gateway in routes.gateways_on(to_target else continue) {
      result[gateway].carried.push(target)
      if dominators.dominates(gateway, target) { result[gateway].cut_off.push(target) }
    }
  }

  result
}
