// These tests use a quick layout, which has more crossings than the one that the command draws.
import ./proofread
import ./readback { Twins }
import ./samples
import ./svg { box_corners, captions, elements, groups, unwrapped }

fn sheets_of(car: Car) -> List<Text> {
  svg.sheets(draw(car, samples.quick_layout(car), List.filled_by(car.trims.size, trim => trim)))
}

test "a controller is in the same place on every sheet, and on one that's drawn alone" (seed: Int) {
  car = samples.random_car(seed)
  sheets = sheets_of(car)
  expect sheets.size == 2 and box_corners(sheets[0]).size == car.controllers.size
  expect box_corners(sheets[0]) == box_corners(sheets[1])
  expect box_corners(sheets[0]) == box_corners(draw(car, samples.quick_layout(car), [1]))
}

test "every sheet of any car is right, and none covers another" (seed: Int) {
  for car in [samples.random_car(seed), samples.random_lineup(seed)] {
    trims = List<TrimId>.filled_by(car.trims.size, trim => trim)
    proofread.page(car, trims, draw(car, samples.quick_layout(car), trims))
  }
}

test "a sheet is right when its routes are chosen by speed" (seed: Int) {
  car = samples.with_speeds(samples.random_car(seed), seed)
  proofread.page(car, [0], draw(car, samples.quick_layout(car), [0]))
}

// Random cars seldom have routes this long, or all of these roles at once.
test "a sheet is right with every kind of box, and more gateways in a row than there are colors" {
  var car = samples.sketch("0 01* 01* 12* 23* 34* 45* 5 6 0")
  car.controllers[9].trims = []
  proofread.page(car, [0], draw(car, samples.quick_layout(car), [0]))
  expect captions(sheets_of(car)[0]) == [
    "modem", "forwards to 5", "spare gateway", "only way to 4", "only way to 3", "only way to 2",
    "only way to 1", "via 5 gateways", "UNREACHABLE", "not fitted",
  ]
}

test "each box says what part its controller plays" {
  sheets = sheets_of(samples.small())
  expect captions(sheets[0])
    == ["modem", "direct", "only way to 1", "via 1 gateway", "not fitted", "UNREACHABLE"]
  expect captions(sheets[1])
    == ["modem", "direct", "only way to 3", "via 1 gateway", "only way to 1", "via 2 gateways"]
  expect captions(sheets_of(samples.sketch("0 01* 01* 1"))[0])[1..3]
    == ["forwards to 1", "spare gateway"]
}

test "a bar that carries updates is colored by the gateways before it" {
  colors = groups(sheets_of(samples.small())[0], "bus")
    .map(bus => elements(bus, "line").map(bar => bar.attributes["stroke"]))
  expect colors == [[pen.faint, pen.route_colors[0]], [pen.faint, pen.route_colors[1]], [pen.faint]]
}

test "a controller's tooltip has its whole route" {
  expect sheets_of(samples.small())[0]
    .contains("<title>Modem &gt; [Backbone] &gt; Gateway &gt; [Body CAN] &gt; Lights</title>")
}

fn footer_text(sheet: Str) -> Text {
  elements(groups(sheet, "footer")[0], "text").map(line => line.text).join("|")
}

test "the footer names who's unreachable, each route, and who's behind each gateway" {
  expect footer_text(sheets_of(samples.small())[0]).ends_with(
    [
      "Unreachable|No route from Modem|Mirror",
      "Routes|Modem > [Backbone]|Radio, Gateway",
      "Modem > [Backbone] > Gateway > [Body CAN]|Lights",
      "Cut off if a gateway fails|Gateway|Lights",
    ].join("|")
  )
}

test "the footer says when a trim has no modem" {
  var car = samples.small()
  car.controllers[0].trims = [1]
  expect footer_text(sheets_of(car)[0])
    .ends_with("Unreachable|This trim has no modem|Radio, Gateway, Lights, Mirror")
}

test "no text runs off its sheet" {
  sheet = sheets_of(each(samples.small(), samples.kestrel()))[1]
  paper = elements(sheet, "rect")[0]
  for line in elements(sheet, "text") {
    expect 0 < line.at("y") < paper.at("height") and line.text_end() < F64(paper.at("width"))
  }
}

test "names can't add markup" {
  var car = samples.sketch("0 01* 1")
  car.model = "<b>"
  car.trims[0] = "<b>"
  car.buses[0] = "<b>"
  car.controllers[1].name = "<b>&"
  picture = draw(car, samples.quick_layout(car), [0])
  expect not picture.contains("<b>") and picture.contains("&lt;b&gt;&amp;")
}

test "a gateway that's alone on its other bus isn't spare" {
  var car = samples.kestrel()
  (head_unit, tuner) = (3, 7)
  car.controllers[tuner].trims = [1, 2]
  expect sheets_of(car).map(sheet => captions(sheet)[head_unit])
    == ["direct", "only way to 2", "only way to 4"]
}

test "names are quoted in the tables and the tooltips, but not in the boxes or on the buses" {
  var car = samples.sketch("0 01* 1 2")
  car.buses[1] = "CAN, rear"
  for id, name in ["Modem [5G]", "ETH>CAN", "Door, left", "Door, right"] {
    car.controllers[id].name = name
  }

  sheet = sheets_of(car)[0]
  route = `"Modem [5G]" > [B0] > "ETH>CAN" > ["CAN, rear"]`
  expect footer_text(sheet).ends_with(
    [
      `Unreachable|No route from "Modem [5G]"|"Door, right"`,
      `Routes|"Modem [5G]" > [B0]|"ETH>CAN"|` + route + `|"Door, left"`,
      `Cut off if a gateway fails|"ETH>CAN"|"Door, left"`,
    ].join("|")
  )
  expect groups(sheet, "controller")[2..].map(group => svg.tooltip(group))
    == [route + ` > "Door, left"`, `"Door, right": UNREACHABLE`]
  expect groups(sheet, "controller").map(group => svg.name(group))
    == car.controllers.map(controller => controller.name)
  expect groups(sheet, "bus").map(bus => elements(bus, "text")[0].text) == car.buses
}

test "a sheet is right whatever punctuation and spaces are in its names" (seed: Int) {
  car = samples.with_odd_names(samples.random_lineup(seed), seed, max_parts: each(4, 60))
  proofread.page(car, [0], draw(car, samples.quick_layout(car), [0]))
}

test "every list and route on a sheet reads back into the names that it was made from" (seed: Int) {
  plain = samples.random_lineup(seed)
  twins = Twins { plain, odd: samples.with_odd_names(plain, seed, max_parts: each(4, 60)) }
  (plain_sheet, odd_sheet) = (sheets_of(plain)[0], sheets_of(twins.odd)[0])

  (plain_rows, odd_rows) = (svg.footer_rows(plain_sheet), svg.footer_rows(odd_sheet))
  expect odd_rows.size == plain_rows.size
  for at, row in plain_rows {
    twins.check(unwrapped(row.names), unwrapped(odd_rows[at].names), ",")
    (subject, odd_subject) = (unwrapped(row.subject), unwrapped(odd_rows[at].subject))
    if subject == "This trim has no modem" { continue }
    lead = "No route from "
    twins.check(subject.trim_prefix(lead), odd_subject.trim_prefix(lead), ">")
  }

  odd_groups = groups(odd_sheet, "controller")
  for id, group in groups(plain_sheet, "controller") {
    twins.check(svg.tooltip(group).cut(':').0, svg.tooltip(odd_groups[id]).cut(':').0, ">")
  }
}

test "a name that's too wide for its column is broken, but not before a comma" {
  var car = samples.sketch("0 0")
  car.controllers[1].name = "i".repeat(each(1..12)) + " , door".repeat(20)
  lines = footer_text(sheets_of(car)[0]).split('|').list()
  expect not lines.any(line => line.contains(car.controllers[1].name))
  expect lines.filter(line => line.starts_with(",")) == []
}

test "with 40 controllers on the modem's bus, the tables keep to the left of the sheet" {
  sheet = sheets_of(samples.sketch("0 ".repeat(41)))[0]
  expect elements(sheet, "rect")[0].at("width") == 6174
  [row] = svg.footer_rows(sheet) else panic("they all have the same route")
  expect row.names.all(line => line.text_end() <= 1400.0)
  expect svg.rules(sheet)[0].right() <= 1400
}

test "just a word that's too wide for its column is set smaller" {
  var car = samples.sketch("0 0 0")
  car.controllers[1].name = "W".repeat(80)
  proofread.page(car, [0], draw(car, samples.quick_layout(car), [0]))
  expect svg.footer_rows(sheets_of(car)[0])[0].names
      .map(line => line.attributes["font-size"] == "12")
    == [false, true]
}

test "the key's longest label stops well short of the next swatch" {
  footer = groups(sheets_of(samples.small())[0], "footer")[0]
  label = elements(footer, "text").first_where(line => line.text == "via 3 gateways or more")
    else panic("it's in the key")
  next = elements(footer, "line")[4]
  expect F64(next.at("x1")) - label.text_end() >= 20.0
}
