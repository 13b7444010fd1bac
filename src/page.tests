// These tests read the finished SVG as a person would, by where its shapes are.
import ./lettering
import ./routes
import ./samples

// An XML element, with the text that follows its opening tag.
data Element { attributes: Map<Text, Text>, text: Text }

fn Element.at(self, name: Str) -> Int { @attributes[name].to_int() else panic("not a number") }

fn elements(svg: Str, tag: Str) -> List<Element> {
  svg.split_text("<{tag} ").list()[1..].map(rest => {
    (inside, after) = rest.cut('>')
    parts = inside.split('"').list()
    var attributes = Map<Text, Text>()
    for i in 0..parts.size - 1 by 2 { attributes[parts[i].trim().trim_suffix("=")] = parts[i + 1] }
    Element { attributes, text: (after else "").cut('<').0 }
  })
}

fn groups(svg: Str, class: Str) -> List<Text> {
  svg.split_text("<g class='{class}'>").list()[1..].map(rest => copy rest.cut_text("</g>").0)
}

fn sheets_of(car: Car) -> List<Text> {
  svg = draw(car, samples.quick_layout(car), List.filled_by(car.trims.size, trim => trim))
  svg.split_text(`<g class="sheet"`).list()[1..].map(sheet => copy sheet)
}

// The name of the bus whose bar is at this point, if any.
fn bus_at(sheet: Str, x: Int, y: Int) -> Text? {
  group = try groups(sheet, "bus").first_where(bus => {
    elements(bus, "line").any(bar => bar.at("y1") == y and bar.at("x1") < x < bar.at("x2"))
  })

  elements(group, "text")[0].text
}

// A wire's x, the y of each end, and the y of each bar that it hops over.
data Wire { x: Int, top: Int, bottom: Int, hops: List<Int> }

fn wires(group: Str) -> List<Wire> {
  elements(group, "path").map(path => {
    words = path.attributes["d"].words().list()
    numbers = words.map(word => word.to_int() else 0)
    var hops = List<Int>()
    for i, word in words {
      if word == "a" { hops.push(numbers[i - 1] + numbers[i + 1]) }
    }

    Wire { x: numbers[1], top: numbers[2], bottom: numbers[numbers.size - 1], hops }
  })
}

test "a controller's tap has a dot on each bus that it joins, and there are no others" (seed: Int) {
  car = samples.random_car(seed)
  for trim, sheet in sheets_of(car) {
    dots = elements(sheet, "circle")
    var dot_count = 0
    for id, group in groups(sheet, "controller") {
      controller = car.controllers[id]
      expect elements(group, "text")[0].text == controller.name
      taps = wires(group)
      touched = dots
        .filter(
          dot => taps.any(tap => tap.x == dot.at("cx") and tap.top <= dot.at("cy") <= tap.bottom)
        )
        .map(dot => bus_at(sheet, dot.at("cx"), dot.at("cy")) else "no bus")
      joined = if controller.trims.has(trim) {
        controller.buses.map(bus => car.buses[bus])
      } else {
        []
      }

      expect touched.sorted() == joined.sorted()
      dot_count += joined.size
    }

    expect dots.size == dot_count
  }
}

test "a tap starts at its box, and hops over just the bars that it doesn't join" (seed: Int) {
  car = samples.random_car(seed)
  for sheet in sheets_of(car) {
    bars = groups(sheet, "bus").flat_map(bus => elements(bus, "line"))
    for id, group in groups(sheet, "controller") {
      box = elements(group, "rect")[0]
      joined = car.controllers[id].buses.map(bus => car.buses[bus])
      for wire in wires(group) {
        expect wire.x == box.at("x") + box.at("width") / 2
        expect wire.bottom == box.at("y") or wire.top == box.at("y") + box.at("height")
        passed = bars.map(bar => bar.at("y1")).filter(y => {
          wire.top <= y <= wire.bottom
            and bus_at(sheet, wire.x, y) is some(bus)
            and not joined.has(bus)
        })

        expect Set.of(wire.hops) == Set.of(passed)
      }
    }
  }
}

fn box_corners(sheet: Str) -> List<(Int, Int)> {
  groups(sheet, "controller")
    .map(group => elements(group, "rect")[0])
    .map(box => (box.at("x"), box.at("y")))
}

test "a controller is in the same place on every sheet, and on one that's drawn alone" (seed: Int) {
  car = samples.random_car(seed)
  sheets = sheets_of(car)
  expect sheets.size == 2 and box_corners(sheets[0]).size == car.controllers.size
  expect box_corners(sheets[0]) == box_corners(sheets[1])
  expect box_corners(sheets[0]) == box_corners(draw(car, samples.quick_layout(car), [1]))
}

fn captions(sheet: Str) -> List<Text> {
  groups(sheet, "controller").map(group => elements(group, "text")[1].text)
}

test "each box says what part its controller plays" {
  sheets = sheets_of(samples.small())
  expect captions(sheets[0])
    == ["modem", "direct", "only way to 1", "via 1 gateway", "not fitted", "UNREACHABLE"]
  expect captions(sheets[1])
    == ["modem", "direct", "only way to 3", "via 1 gateway", "only way to 1", "via 2 gateways"]
  expect captions(sheets_of(samples.sketch("0 01* 01* 1"))[0])[1..3]
    == ["forwards to 1", "spare gateway"]
}

test "just the controllers that have no route are marked unreachable" (seed: Int) {
  car = samples.random_car(seed)
  for trim, sheet in sheets_of(car) {
    found = routes.find(car, trim).to_controller
    for id, caption in captions(sheet) {
      expect (caption == "UNREACHABLE") == (car.is_fitted(id, trim) and found[id] is none)
    }
  }
}

// The buses at which this controller's arrows point out of its box, or else into it.
fn arrow_buses(sheet: Str, group: Str, points_out: Bool) -> List<Text> {
  box_y = elements(group, "rect")[0].at("y")
  elements(group, "polygon").filter_map(arrow => {
    ys = arrow.attributes["points"].words().map(point => point.split(',').get(1)?.to_int() else 0)
    if ((ys[2] - box_y).abs() > (ys[0] - box_y).abs()) != points_out { return none }
    dot = try elements(group, "circle").min_by(dot => (dot.at("cy") - ys[0]).abs())
    bus_at(sheet, dot.at("cx"), dot.at("cy"))
  })
}

test "following the arrows back from a controller retraces its route" (seed: Int) {
  car = samples.random_car(seed)
  for trim, sheet in sheets_of(car) {
    controllers = groups(sheet, "controller")
    for target, found in routes.find(car, trim).to_controller {
      var at = target
      for hop in reverse (found else []) {
        bus = car.buses[hop.bus]
        expect arrow_buses(sheet, controllers[at], points_out: false) == [bus]
        expect car.all_controllers()
            .filter(id => arrow_buses(sheet, controllers[id], points_out: true).has(bus))
          == [hop.sender]
        at = hop.sender
      }

      expect arrow_buses(sheet, controllers[at], points_out: false).is_empty()
    }
  }
}

test "a bar that carries updates is colored by the gateways before it" {
  colors = groups(sheets_of(samples.small())[0], "bus")
    .map(bus => elements(bus, "line").map(bar => bar.attributes["stroke"]))
  expect colors == [[pen.faint, pen.route_colors[0]], [pen.faint, pen.route_colors[1]], [pen.faint]]
}

test "a controller's tooltip has its whole route" {
  expect sheets_of(samples.small())[0]
    .contains("<title>Modem &gt; [Backbone] &gt; Gateway &gt; [Body CAN] &gt; Lights</title>")
}

fn footer_text(sheet: Str) -> Text {
  elements(groups(sheet, "footer")[0], "text").map(line => line.text.replace("&gt;", ">")).join("|")
}

test "the footer names who's unreachable, each route, and who's behind each gateway" {
  expect footer_text(sheets_of(samples.small())[0]).ends_with(
    [
      "Unreachable|No route from Modem|Mirror",
      "Routes|Modem > [Backbone]|Radio, Gateway",
      "Modem > [Backbone] > Gateway > [Body CAN]|Lights",
      "Cut off if a gateway fails|Gateway|Lights",
    ].join("|")
  )
}

test "the footer says when a trim has no modem" {
  var car = samples.small()
  car.controllers[0].trims = [1]
  expect footer_text(sheets_of(car)[0])
    .ends_with("Unreachable|This trim has no modem|Radio, Gateway, Lights, Mirror")
}

test "no text runs off its sheet" {
  sheet = sheets_of(each(samples.small(), samples.kestrel()))[1]
  paper = elements(sheet, "rect")[0]
  for line in elements(sheet, "text") {
    size =
      lettering.width(line.text.replace("&gt;", ">").replace("&#39;", "'"), line.at("font-size"))
    right = line.at("x") + if line.attributes["text-anchor"] == "middle" { size / 2 } else { size }
    expect 0 < line.at("y") < paper.at("height") and right < paper.at("width")
  }
}

test "names can't add markup" {
  var car = samples.sketch("0 01* 1")
  car.model = "<b>"
  car.trims[0] = "<b>"
  car.buses[0] = "<b>"
  car.controllers[1].name = "<b>&"
  svg = draw(car, samples.quick_layout(car), [0])
  expect not svg.contains("<b>") and svg.contains("&lt;b&gt;&amp;")
}
