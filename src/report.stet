// Writes a trim's routes, and the gateways that others depend on, as plain text.
import unicode
import ./car { Car, TrimId }
import ./gateways
import ./routes { Hop }

// Names each sender and, in brackets, each bus, as in "Modem > [Backbone] > Gateway > [Body CAN]".
pub fn describe(car: Car, route: [Hop]) -> Text {
  route.map(hop => "{car.controllers[hop.sender].name} > [{car.buses[hop.bus]}]").join(" > ")
}

pub fn write(car: Car, trim: TrimId) -> Text {
  found = routes.find(car, trim)
  var rows = List<List<Text>>()
  for id, controller in car.controllers {
    if not car.is_fitted(id, trim) { continue }
    rows.push(match found.to_controller[id] {
      none => [controller.name, "unreachable"]
      some(_) if id == car.modem => [controller.name, "modem"]
      some(route) => [
        controller.name,
        routes.gateways_on(route).size.with_noun("gateway", "gateways"),
        describe(car, route),
      ]
    })
  }

  var report = "{car.title(trim)}\n{unicode.format_table(rows, [])}"
  for gateway, dependents in gateways.dependents(car, trim, found) {
    if dependents.cut_off.is_empty() { continue }
    names = car.names_of(dependents.cut_off)
    report.add("{car.controllers[gateway].name} is the only way to {names}\n")
  }

  report
}
