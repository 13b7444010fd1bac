// Checks a finished sheet or report against the car that it shows, whatever the layout.
import ./appearance
import ./car { Car, TrimId }
import ./lettering
import ./model { Leg, Model }
import ./readback { as_seen }
import ./routes
import ./svg { Element, arrow_buses, bus_at, captions, elements, groups, wires }

// Makes every check of the picture, on a page that should have these trims' sheets.
pub fn page(car: Car, trims: [TrimId], source: Str) {
  stacking(source)
  sheets = svg.sheets(source)
  expect sheets.size == trims.size
  for at, sheet in sheets {
    trim = trims[at]
    expect elements(sheet, "text")[0].text == "{car.model}: {car.trims[trim]}"
    expect svg.box_corners(sheet) == svg.box_corners(sheets[0])
    fit(sheet)
    clearance(sheet)
    dots(car, trim, sheet)
    taps(car, sheet)
    unreachable_captions(car, trim, sheet)
    arrows(car, trim, sheet)
    model = Model(car, trim)
    tables(model, sheet)
    appearance.check(model, sheet)
  }
}

// The sheets are one below another, with the same left edge, and they just fill the page.
pub fn stacking(source: Str) {
  root = elements(source, "svg")[0]
  expect root.attributes["viewBox"] == "0 0 {root.at("width")} {root.at("height")}"
  tags = elements(source, "g").filter(tag => tag.attributes.get("class") == "sheet")
  var bottom = 0
  for at, sheet in svg.sheets(source) {
    offset = tags[at].attributes["transform"].strip_prefix("translate(0 ")?.strip_suffix(")")
    top = offset?.to_int() else panic("a sheet is only moved down")
    expect if at == 0 { top == 0 } else { top > bottom }
    paper = elements(sheet, "rect")[0]
    expect paper.at("width") == root.at("width") and not paper.attributes.has("y")
    bottom = top + paper.at("height")

    // The other checks take coordinates as they're written, so nothing else may move a shape.
    expect not sheet.split('<').any(tag => tag.cut('>').0.contains("transform"))
  }

  expect bottom == root.at("height")
}

// The heading, the map and the footer are on the paper in that order, clear of each other.
fn fit(sheet: Str) {
  paper = elements(sheet, "rect")[0]
  footer_ys = elements(groups(sheet, "footer")[0], "text").map(line => line.at("y"))
  heading_y = elements(sheet, "text")[1].at("y")
  map_end = (footer_ys.min() else panic("there's a key")) - 12
  expect footer_ys.all(y => y < paper.at("height"))
  for box in svg.boxes(sheet) {
    expect 0 < box.at("x") and box.right() < paper.at("width")
    expect heading_y < box.at("y") and box.bottom() < map_end
  }

  for bar in groups(sheet, "bus").flat_map(bus => elements(bus, "line")) {
    expect 0 < bar.at("x1") and bar.at("x2") < paper.at("width")
    expect heading_y < bar.at("y1") < map_end and bar.at("y2") == bar.at("y1")
  }
}

// No box or tap touches another controller's box or tap, and no box is level with a bar.
fn clearance(sheet: Str) {
  boxes = svg.boxes(sheet)
  taps_of = groups(sheet, "controller").map(group => wires(group))
  bar_ys = groups(sheet, "bus").flat_map(bus => elements(bus, "line")).map(bar => bar.at("y1"))
  for id, box in boxes {
    (left, right, top, bottom) = (box.at("x"), box.right(), box.at("y"), box.bottom())
    expect not bar_ys.any(y => top <= y <= bottom)
    for other, other_box in boxes {
      if other == id { continue }
      expect right < other_box.at("x")
        or other_box.right() < left
        or bottom < other_box.at("y")
        or other_box.bottom() < top
      for wire in taps_of[other] {
        expect not left <= wire.x <= right or wire.bottom < top or bottom < wire.top
        expect taps_of[id].all(
          own => own.x != wire.x or own.bottom < wire.top or wire.bottom < own.top
        )
      }
    }
  }
}

// A controller's tap has a dot on each bus that it joins, and there are no others.
fn dots(car: Car, trim: TrimId, sheet: Str) {
  circles = elements(sheet, "circle")
  var dot_count = 0
  for id, group in groups(sheet, "controller") {
    controller = car.controllers[id]
    expect svg.name(group) == controller.name.words().list().join(" ")
    own = wires(group)
    touched = circles
      .filter(
        dot => own.any(tap => tap.x == dot.at("cx") and tap.top <= dot.at("cy") <= tap.bottom)
      )
      .map(dot => bus_at(sheet, dot.at("cx"), dot.at("cy")) else "no bus")
    joined = if controller.trims.has(trim) {
      controller.buses.map(bus => car.buses[bus])
    } else {
      []
    }

    expect touched.sorted() == joined.sorted()
    dot_count += joined.size
  }

  expect circles.size == dot_count
}

// A tap starts at its box, and hops over just the bars that it doesn't join.
fn taps(car: Car, sheet: Str) {
  bars = groups(sheet, "bus").flat_map(bus => elements(bus, "line"))
  for id, group in groups(sheet, "controller") {
    box = elements(group, "rect")[0]
    joined = car.controllers[id].buses.map(bus => car.buses[bus])
    for wire in wires(group) {
      expect wire.x == box.at("x") + box.at("width") / 2
      expect wire.bottom == box.at("y") or wire.top == box.at("y") + box.at("height")
      passed = bars.map(bar => bar.at("y1")).filter(y => {
        wire.top <= y <= wire.bottom
          and bus_at(sheet, wire.x, y) is some(bus)
          and not joined.has(bus)
      })

      expect Set.of(wire.hops) == Set.of(passed)
    }
  }
}

// Just the controllers that have no route are marked unreachable.
fn unreachable_captions(car: Car, trim: TrimId, sheet: Str) {
  found = routes.find(car, trim).to_controller
  for id, caption in captions(sheet) {
    expect (caption == "UNREACHABLE") == (car.is_fitted(id, trim) and found[id] is none)
  }
}

// Following the arrows back from a controller retraces its route.
fn arrows(car: Car, trim: TrimId, sheet: Str) {
  controllers = groups(sheet, "controller")
  for target, found in routes.find(car, trim).to_controller {
    var at = target
    for hop in reverse (found else []) {
      bus = car.buses[hop.bus]
      expect arrow_buses(sheet, controllers[at], points_out: false) == [bus]
      expect car.all_controllers()
          .filter(id => arrow_buses(sheet, controllers[id], points_out: true).has(bus))
        == [hop.sender]
      at = hop.sender
    }

    expect arrow_buses(sheet, controllers[at], points_out: false).is_empty()
  }
}

// What a row of a table should say. The subject's parts have the separator between them.
data Entry { table: Text, subject: List<Text>, separator: Text = " ", controllers: List<Size> }

// The footer names who's unreachable, each route and who takes it, and each gateway that's the only
// way to others, with those that matter most first.
fn entries(model: Model) -> List<Entry> {
  modem = model.car.modem
  var found = List<Entry>()
  if not model.unreachable().is_empty() {
    subject: List<Text> = if model.has(modem) {
      ["No route from", model.name(modem)]
    } else {
      ["This trim has no modem"]
    }

    found.push(Entry { table: "Unreachable", subject, controllers: model.unreachable() })
  }

  var taken = List<List<Leg>>()
  for route in model.fitted().filter_map(id => model.route(id)) {
    if not route.is_empty() { taken.push_unique(route) }
  }

  for route in taken.sorted_by(route => route.size) {
    controllers = model.fitted().filter(id => model.route(id) == route)
    found.push(Entry {
      table: "Routes",
      subject: model.stops(route),
      separator: " > ",
      controllers,
    })
  }

  losses = model.fitted().map(gateway => (model.name(gateway), model.cut_off(gateway)))
  for (name, lost) in losses.sorted_by(loss => -loss.1.size) {
    if lost.is_empty() { continue }
    found.push(Entry { table: "Cut off if a gateway fails", subject: [name], controllers: lost })
  }

  found
}

fn tables(model: Model, sheet: Str) {
  (rows, rules, expected) = (svg.footer_rows(sheet), svg.rules(sheet), entries(model))
  expect rows.size == expected.size == rules.size
  limit = min(elements(sheet, "rect")[0].at("width"), 1400)
  for at, entry in expected {
    row = rows[at]
    expect row.table == entry.table

    // The row keeps to the left of the sheet, and its columns are clear of each other.
    expect rules[at].right() <= limit and row.names.all(line => line.text_end() <= F64(limit))
    expect row.subject.all(line => line.text_end() + 12.0 <= F64(row.names[0].at("x")))

    // The two columns are equally wide.
    width = rules[at].right() - row.names[0].at("x")
    cell(row.subject, entry.subject, entry.separator, width)
    cell(row.names, entry.controllers.map(id => model.name(id)), ", ", width)
  }
}

// The lines have these names, and break only between them, or inside one that's too wide for the
// column. No line is blank, begins with a comma, or is set smaller though it would fit.
pub fn cell(lines: [Element], names: [Text], separator: Str, width: Int) {
  expect svg.unwrapped(lines) == as_seen(names.join(separator))
  expect lines.map(line => as_seen(line.text)).all(seen => seen != "" and not seen.starts_with(","))
  expect lines.all(
    line => line.attributes["font-size"] == "12" or lettering.width(line.text, 12) > width
  )

  var line_ends = List<Int>()
  for line in lines { line_ends.push((line_ends.last() else 0) + ink(line.text)) }

  var start = 0
  for name in names {
    name_end = start + ink(name)
    if lettering.width(name, 12) <= width {
      expect not line_ends.any(end => start < end < name_end)
    }

    start = name_end + ink(separator)
  }
}

// Counts what's visible, which is the same wherever the lines break.
fn ink(text: Str) -> Int { as_seen(text).replace(" ", "").size }

// What --routes prints for a trim, apart from the spaces that line up its columns.
pub fn report(car: Car, trim: TrimId, text: Str) {
  model = Model(car, trim)
  var lines: List<Text> = ["{car.model}: {car.trims[trim]}"]
  for id in model.fitted() {
    outcome: Text = match model.route(id) {
      none => "unreachable"
      some(_) if id == car.modem => "modem"
      some(route) => "{(route.size - 1).with_noun("gateway", "gateways")} {model.words(route)}"
    }

    lines.push("{model.name(id)} {outcome}")
  }

  for gateway in model.fitted() {
    lost = model.cut_off(gateway)
    if not lost.is_empty() {
      lines.push("{model.name(gateway)} is the only way to {model.names(lost)}")
    }
  }

  expect text.lines().map(line => line.words().list()) == lines.map(line => line.words().list())
}
