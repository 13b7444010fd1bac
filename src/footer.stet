// Draws what's below the network: the key to its colors, and the routes in words.
import markup
import ./car { Car, ControllerId }
import ./drawing
import ./geometry { Frame, margin }
import ./pen
import ./routes { Route }
import ./sheet { Role, Sheet }
import ./tables { above_heading, font_size, row_padding, swatch_width }
import ./wording { Phrase }

const key_gap = 28      // between a label and the next swatch
const max_width = 1400  // So both of a table's columns fit on one screen, however wide the map is.

const role_labels: List<(Role, Text)> = [
  (:modem, "modem"),
  (:sole_gateway, "only way to others"),
  (:gateway, "gateway with backup"),
  (:spare_gateway, "spare gateway"),
  (:unreachable, "unreachable"),
]

// Grows down the page as things are added to it.
pub type Footer {
  pub readonly parts: List<Html> = [],
  pub readonly bottom: Int,
  pub readonly width: Int,
}

pub fn Footer.new(car: Car, sheet: Sheet, top: Int, page_width: Int) -> Footer {
  var footer = Footer { bottom: top, width: min(page_width, max_width) }
  footer.add_key()
  footer.add_table("Unreachable", unreachable_rows(car, sheet))
  footer.add_table("Routes", route_rows(car, sheet))
  footer.add_table("Cut off if a gateway fails", gateway_rows(car, sheet))
  footer
}

// Labels the swatch that starts at x, and moves x on to the next one.
fn Footer.add_label(edit self, edit x: Int, label: Str) {
  @parts.push(tables.key_label(edit x, @bottom + 4, label))
  x += key_gap
}

fn Footer.add_key(edit self) {
  @bottom += 30
  var x = margin
  for (role, label) in role_labels {
    swatch = Frame { left: x, top: @bottom - 8, width: swatch_width, height: 16 }
    @parts.push(drawing.outline(swatch, drawing.look_of(role)))
    @add_label(edit x, label)
  }

  @bottom += 26
  x = margin
  for count, color in pen.route_colors {
    @parts.push(pen.bar(x + 3, x + swatch_width - 3, @bottom, color))
    more = if count == pen.route_colors.size - 1 { " or more" } else { "" }
    @add_label(edit x, "{drawing.distance(count)}{more}")
  }

  @parts.push(pen.bar(x + 3, x + swatch_width - 3, @bottom, pen.faint))
  @add_label(edit x, "on no route")
  @bottom += 10
}

// A row of a table, with a subject on the left and the controllers that it's about on the right.
data Row { subject: Phrase, color: Text, controllers: Phrase }

fn Footer.add_table(edit self, heading: Str, rows: [Row]) {
  if rows.is_empty() { return }
  @bottom += above_heading
  @parts.push(tables.heading(@bottom, heading))
  @bottom += row_padding

  column_width = (@width - 3 * margin) / 2
  for row in rows {
    @parts.push(pen.rule(margin, @width - margin, @bottom))
    subject = @add_lines(margin, column_width, row.subject, row.color)
    names = @add_lines(2 * margin + column_width, column_width, row.controllers, pen.ink)
    @bottom += tables.row_height(max(subject, names))
  }
}

// Returns how many lines the phrase took.
fn Footer.add_lines(edit self, x: Int, width: Int, phrase: Phrase, color: Str) -> Int {
  lines = phrase.lines(font_size, width)
  @parts.append(tables.cell(x, @bottom, width, lines, color))
  lines.size
}

fn unreachable_rows(car: Car, sheet: Sheet) -> List<Row> {
  lost = car.all_controllers().filter(id => sheet.roles[id] == :unreachable)
  if lost.is_empty() { return [] }
  subject = if sheet.roles[car.modem] == :absent {
    Phrase { lead: ["This trim has no modem"] }
  } else {
    Phrase { lead: ["No route from"], items: [wording.name(car, car.modem)] }
  }

  [Row { subject, color: pen.alarm, controllers: wording.list(car, lost) }]
}

// Controllers that get the update from the same bus have the same route, and share a row.
fn route_rows(car: Car, sheet: Sheet) -> List<Row> {
  var receivers = Map<Route, List<ControllerId>>()
  for id, found in sheet.routes.to_controller {
    if found is some(route) and not route.is_empty() { receivers.get_or_insert(route, []).push(id) }
  }

  receivers.entry_list().sorted_by(entry => entry.key.size).map(entry => Row {
    subject: wording.route(car, entry.key),
    color: pen.route_color(routes.gateways_on(entry.key).size),
    controllers: wording.list(car, entry.value),
  })
}

fn gateway_rows(car: Car, sheet: Sheet) -> List<Row> {
  car.all_controllers()
    .filter(id => sheet.roles[id] == :sole_gateway)
    .sorted_by(id => -sheet.dependents[id].cut_off.size)
    .map(id => Row {
      subject: Phrase { items: [wording.name(car, id)] },
      color: drawing.look_of(:sole_gateway).outline,
      controllers: wording.list(car, sheet.dependents[id].cut_off),
    })
}
