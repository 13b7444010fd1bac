// Writes a trim's routes and the gateways that others depend on, or its plan, as plain text.
import unicode
import ./car { Car, TrimId }
import ./gateways
import ./plan { Plan }
import ./routes
import ./wording { clock }

// Lines up the columns as `unicode.format_table` would, but keeps the left-to-right marks.
fn aligned(rows: [List<Text>]) -> Text {
  var widths = List<Int>()
  for row in rows {
    widths.grow_to(row.size, 0)
    for at, cell in row { widths[at] = max(widths[at], unicode.display_width(cell)) }
  }

  var text = ""
  for row in rows {
    for at, cell in row {
      text.add(if at < row.size - 1 { unicode.pad_end(cell, widths[at] + 2) } else { "{cell}\n" })
    }
  }

  text
}

pub fn write(car: Car, trim: TrimId) -> Text {
  found = routes.find(car, trim)
  var rows = List<List<Text>>()
  for id in car.all_controllers() {
    if not car.is_fitted(id, trim) { continue }
    name = wording.name(car, id)
    rows.push(match found.to_controller[id] {
      none => [name, "unreachable"]
      some(_) if id == car.modem => [name, "modem"]
      some(route) => [
        name,
        routes.gateways_on(route).size.with_noun("gateway", "gateways"),
        wording.route(car, route).text(),
      ]
    })
  }

  var report = "{car.title(trim)}\n{aligned(rows)}"
  for gateway, dependents in gateways.dependents(car, trim, found) {
    if dependents.cut_off.is_empty() { continue }
    names = wording.list(car, dependents.cut_off).text()
    report.add("{wording.name(car, gateway)} is the only way to {names}\n")
  }

  report
}

pub fn write_plan(car: Car, trim: TrimId, plan: Plan) -> Text {
  var rows: List<List<Text>> = [["Controller", "Start", "Sent", "Done", "Slowest bus"]]
  for row in plan.rows {
    // In a tie, this is the one nearest the modem.
    slowest = row.job.route.min_by(hop => car.speed(hop.bus))
    rows.push([
      wording.name(car, row.job.update.controller),
      clock(row.times.start),
      clock(row.times.sent),
      clock(row.times.done),
      if slowest is some(hop) { wording.bus(car, hop.bus) } else { "modem" },
    ])
  }

  var report = "{car.title(trim)}\n{aligned(rows)}"
  outcome = wording.outcome(car, plan)
  for warning in outcome.warnings { report.add("{warning.text()}\n") }

  "{report}{outcome.total}\n"
}
