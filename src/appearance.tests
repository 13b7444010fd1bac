// Checks what a finished sheet's colors and captions say, against the model. The colors are written
// out here, so that a slip in the program's own tables can't change what's expected too.
import ./model { Model }
import ./svg { Element, elements, groups }

const red = "#c81e1e"
const gray_bar = "#b4bcc8"
const gray_wire = "#8b95a5"
const gray_text = "#566173"

// Blue, green, violet, and then pink for three gateways or more.
const route_colors: List<Text> = ["#1d63d8", "#0b8f72", "#7c4dd6", "#c2308f"]

fn route_color(legs: Size) -> Text { route_colors[min(legs - 1, 3)] }

table Look       | fill: Str | outline: Str | dashes: Str {
  dotted         | "none"    | "#b4bcc8"    | "2 4"
  red_and_dashed | "#fde8e8" | "#c81e1e"    | "7 3"
  dark           | "#1f2937" | "#1f2937"    | "none"
  orange         | "#fbb040" | "#9a5200"    | "none"
  pale_yellow    | "#fef0c7" | "#d98a0b"    | "none"
  yellow_outline | "#ffffff" | "#d98a0b"    | "none"
  plain          | "#ffffff" | "#8b95a5"    | "none"
}

fn look_of(box: Element) -> Look? {
  Look.all.first_where(look => {
    box.attributes["fill"] == look.fill
      and box.attributes["stroke"] == look.outline
      and box.attributes["stroke-dasharray"] == look.dashes
  })
}

fn distance(legs: Size) -> Text {
  match legs {
    1 => "direct"
    2 => "via 1 gateway"
    else => "via {legs - 1} gateways"
  }
}

pub fn check(model: Model, sheet: Str) {
  check_summary(model, sheet)
  check_key(sheet)
  for id, group in groups(sheet, "controller") {
    check_box(model, id, group)
    check_tap(model, id, sheet, group)
  }

  for bus, group in groups(sheet, "bus") { check_bus(model, bus, sheet, group) }
}

// The line under the title counts the trim's controllers, and in red, those that are unreachable.
fn check_summary(model: Model, sheet: Str) {
  line = elements(sheet, "text")[1]
  lost = model.unreachable().size
  outcome = if lost == 0 { "all reachable" } else { "{lost} unreachable" }
  fitted = model.fitted().size.with_noun("controller", "controllers")
  expect line.text == "Update routes for {fitted}: {outcome}"
  expect line.attributes["fill"] == if lost == 0 { gray_text } else { red }
}

// Each swatch in the key looks like the thing that its label names.
fn check_key(sheet: Str) {
  footer = groups(sheet, "footer")[0]
  boxes = elements(footer, "rect").filter(rect => rect.attributes.has("stroke"))
  expect boxes.map(box => (look_of(box), label_at(footer, box.right(), box.at("y") + 8))) == [
    (some(:dark), "modem"),
    (some(:orange), "only way to others"),
    (some(:pale_yellow), "gateway with backup"),
    (some(:yellow_outline), "spare gateway"),
    (some(:red_and_dashed), "unreachable"),
  ]

  bars = elements(footer, "line")
  expect bars.map(bar => bar.attributes["stroke"]) == route_colors + [gray_bar]
  expect bars.map(bar => label_at(footer, bar.at("x2"), bar.at("y2")))
    == ["direct", "via 1 gateway", "via 2 gateways", "via 3 gateways or more", "on no route"]

  // A label is at least twice as far from the next swatch, or the paper's edge, as from its own.
  swatches = boxes.map(box => (box.at("x"), box.right(), box.at("y") + 8))
    + bars.map(bar => (bar.at("x1"), bar.at("x2"), bar.at("y1")))
  for at, label in elements(footer, "text")[..swatches.size] {
    (_, right, y) = swatches[at]
    next = swatches.filter(other => other.2 == y and other.0 > right).map(other => other.0).min()
      else elements(sheet, "rect")[0].at("width")
    expect F64(next) - label.text_end() >= F64(2 * (label.at("x") - right))
  }
}

// The text that starts just right of this point.
fn label_at(footer: Str, x: Int, y: Int) -> Text {
  found = elements(footer, "text")
    .first_where(text => 0 < text.at("x") - x < 20 and 0 < text.at("y") - y < 8)
  found?.text else "no label"
}

fn expected_box(model: Model, id: Size) -> (Look, Text) {
  if not model.has(id) { return (:dotted, "not fitted") }
  route = model.route(id) else return (:red_and_dashed, "UNREACHABLE")
  if id == model.car.modem { return (:dark, "modem") }
  (lost, carried) = (model.cut_off(id).size, model.carried(id).size)
  if lost > 0 { return (:orange, "only way to {lost}") }
  if carried > 0 { return (:pale_yellow, "forwards to {carried}") }
  controller = model.car.controllers[id]
  shared_buses = controller.buses.count(bus => model.members(bus) != [id])
  if controller.forwards and shared_buses >= 2 { return (:yellow_outline, "spare gateway") }
  (:plain, distance(route.size))
}

fn check_box(model: Model, id: Size, group: Str) {
  (look, caption) = expected_box(model, id)
  expect look_of(elements(group, "rect")[0]) == look
  expect svg.caption(group) == caption
  texts = elements(group, "text")
  expect texts.all(text => text.attributes["fill"] != look.fill)
  expect (texts[texts.size - 1].attributes["fill"] == red) == (look == :red_and_dashed)

  name = model.name(id)
  route = model.route(id) else []
  tooltip = if route.is_empty() { "{name}: {caption}" } else { "{model.words(route)} > {name}" }
  expect svg.tooltip(group) == tooltip
}

// The color of the routes that pass between this controller and this bus, if any do.
fn connection_color(model: Model, id: Size, bus: Size) -> Text? {
  for target in model.fitted() {
    route = model.route(target) else continue
    for at, leg in route {
      receiver = route.get(at + 1)?.sender else target
      if leg.bus == bus and (leg.sender == id or receiver == id) { return route_color(at + 1) }
    }
  }

  none
}

// A dot, its wire and its arrow have their route's color. Without a route they're gray, with no
// arrow. Where wires overlap, neither a gray one nor a longer one hides a route.
fn check_tap(model: Model, id: Size, sheet: Str, group: Str) {
  wires = svg.wires(group)
  arrows = elements(group, "polygon")
  var used_count = 0
  for dot in elements(group, "circle") {
    y = dot.at("cy")
    name = svg.bus_at(sheet, dot.at("cx"), y) else panic("a dot is on a bar")
    bus = model.car.buses.find(name) else panic("a bar has a bus's name")
    used = connection_color(model, id, bus)
    color = used else gray_wire
    expect dot.attributes["fill"] == color
    expect wires.filter(wire => wire.top == y or wire.bottom == y).map(wire => wire.color)
      == [color]
    if used is none { continue }

    used_count += 1
    expect wires.last_where(wire => wire.top <= y <= wire.bottom)?.color == color
    beside = arrows.filter(arrow => svg.corner_ys(arrow).all(corner => (corner - y).abs() < 30))
    expect beside.map(arrow => arrow.attributes["fill"]) == [color]
  }

  expect arrows.size == used_count and wires.size == elements(group, "circle").size
}

// A gray bar ends just past the trim's outermost taps. The stretch between those that routes use is
// drawn over it in their color.
fn check_bus(model: Model, bus: Size, sheet: Str, group: Str) {
  [name, caption] = elements(group, "text") else panic("a bus has a name and a caption")
  expect name.text == model.car.buses[bus]
  members = model.members(bus)
  used = members.filter(id => connection_color(model, id, bus) is not none)
  route = model.bus_route(bus)
  expected: Text = match route {
    _ if members.is_empty() => "not fitted"
    none => "out of reach"
    some(_) if used.is_empty() => "on no route"
    some(legs) => distance(legs.size)
  }

  expect caption.text == expected

  bars = elements(group, "line")
  colors: List<Text> = if members.is_empty() {
    []
  } else if route is some(legs) and not used.is_empty() {
    [gray_bar, route_color(legs.size)]
  } else {
    [gray_bar]
  }

  expect bars.map(bar => bar.attributes["stroke"]) == colors
  expect name.attributes["fill"] == (colors.get(1) else gray_text)
  expect bars.all(bar => 0 < name.at("y") - bar.at("y1") < 10)

  boxes = svg.boxes(sheet)
  tap_xs = boxes.map(box => box.at("x") + box.at("width") / 2)
  if bars.get(0) is some(bar) {
    (left, right) = ends(members.map(id => tap_xs[id]))
    half_box = boxes[0].at("width") / 2
    expect 0 < left - bar.at("x1") < half_box and 0 < bar.at("x2") - right < half_box
  }

  if bars.get(1) is some(bar) {
    expect (bar.at("x1"), bar.at("x2")) == ends(used.map(id => tap_xs[id]))
  }
}

fn ends(xs: [Int]) -> (Int, Int) {
  sorted = xs.sorted()
  (sorted[0], sorted[sorted.size - 1])
}
