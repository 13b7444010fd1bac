// Draws one trim's network: its bars, taps, dots and boxes.
import markup
import ./car { BusId, Car, ControllerId }
import ./geometry {
  Frame, Geometry, bus_name_size, caption_size, margin, name_line_height, name_size,
}
import ./pen { Font }
import ./routes
import ./sheet { Dot, Role, Sheet }
import ./wording

const bar_overhang = 36

pub data Look {
  fill: Str,
  outline: Str,
  name_color: Str = pen.ink,
  caption_color: Str = pen.soft_ink,
  dashes: Str = "none",
}

pub table look_of(role: Role) -> Look {
  :absent        => Look { fill: "none", outline: pen.faint, name_color: pen.idle, caption_color: pen.idle, dashes: "2 4" }
  :unreachable   => Look { fill: "#fde8e8", outline: pen.alarm, caption_color: pen.alarm, dashes: "7 3" }
  :modem         => Look { fill: pen.ink, outline: pen.ink, name_color: pen.paper, caption_color: pen.paper }
  :sole_gateway  => Look { fill: "#fbb040", outline: "#9a5200", caption_color: pen.ink }
  :gateway       => Look { fill: "#fef0c7", outline: "#d98a0b" }
  :spare_gateway => Look { fill: pen.paper, outline: "#d98a0b" }
  :endpoint      => Look { fill: pen.paper, outline: pen.idle }
}

pub fn outline(frame: Frame, look: Look) -> Html {
  """
    <rect x="{frame.left}" y="{frame.top}" width="{frame.width}" height="{frame.height}" rx="6" fill="{look.fill}" stroke="{look.outline}" stroke-width="1.5" stroke-dasharray="{look.dashes}"/>

    """
}

pub data Drawing { car: read Car, geometry: read Geometry, sheet: read Sheet }

pub fn Drawing.network(self) -> Html {
  // Each box is drawn by `box`, for this sheet.
  claim never uses outline except [Drawing.box]
  claim before Drawing.box(drawn, _) { drawn.geometry == @geometry }

  buses = List.filled_by(@car.buses.size, bus => @bus(bus))
  controllers = List.filled_by(@car.controllers.size, id => @controller(id))
  "{@bands()}{buses}{controllers}"
}

// Shades every other row, to lead the eye from a bus's name to its bar.
fn Drawing.bands(self) -> List<Html> {
  var parts = List<Html>()
  row_count = @geometry.layout.row_count()
  for row in 0..row_count by 2 {
    top = @geometry.row_top(row)
    height = @geometry.row_top(row + 1) - top
    parts.push(
      "<rect y='{top}' width='{@geometry.page_width}' height='{height}' fill='{pen.band}'/>\n"
    )
  }

  if row_count > @car.buses.size {
    y = @geometry.row_y(@car.buses.size) + 5
    parts.push(pen.text(margin, y, "On no bus", Font { size: bus_name_size, color: pen.soft_ink }))
  }

  parts
}

// The color of the routes that use this bus.
fn Drawing.route_color(self, bus: BusId) -> Text {
  route = @sheet.routes.to_bus[bus] else panic("a bus that a route uses has a route")
  pen.route_color(routes.gateways_on(route).size)
}

// The bar is gray, apart from the stretch that updates travel along.
fn Drawing.bus(self, bus: BusId) -> Html {
  y = @geometry.bar_y(bus)
  used_xs = @sheet.dots
    .filter(dot => dot.bus == bus and dot.flow != :unused)
    .map(dot => @geometry.tap_x(dot.controller))
  color: Text = if used_xs.is_empty() { pen.soft_ink } else { @route_color(bus) }

  var parts: List<Html> = [
    pen.text(margin, y + 5, @car.buses[bus], Font { size: bus_name_size, color, is_bold: true }),
    pen.text(margin, y + 22, @bus_caption(bus), Font { size: caption_size, color: pen.soft_ink }),
  ]
  if @sheet.spans[bus] is some(span) {
    left = @geometry.column_x(span.first) - bar_overhang
    parts.push(pen.bar(left, @geometry.column_x(span.last) + bar_overhang, y, pen.faint))
  }

  if used_xs.min() is some(left) and used_xs.max() is some(right) {
    parts.push(pen.bar(left, right, y, color))
  }

  "<g class='bus'>\n{parts}</g>\n"
}

fn Drawing.bus_caption(self, bus: BusId) -> Text {
  if @sheet.spans[bus] is none { return "not fitted" }
  route = @sheet.routes.to_bus[bus] else return "out of reach"
  is_used = @sheet.dots.any(dot => dot.bus == bus and dot.flow != :unused)
  if is_used { distance(routes.gateways_on(route).size) } else { "on no route" }
}

// The title is shown when the pointer rests on the controller.
fn Drawing.controller(self, id: ControllerId) -> Html {
  route = @sheet.routes.to_controller[id] else []
  name = wording.name(@car, id)
  title = if route.is_empty() {
    "{name}: {@caption(id)}"
  } else {
    "{wording.route(@car, route).text()} > {name}"
  }

  "<g class='controller'>\n<title>{title}</title>\n{@tap(id)}{@box(id)}</g>\n"
}

// Each of the controller's dots has a wire from its box. Those that run down look like one, with
// the routes on top, and the shorter ones above the longer.
fn Drawing.tap(self, id: ControllerId) -> List<Html> {
  crossed_ys = @sheet.crossings
    .filter(crossing => crossing.controller == id)
    .map(crossing => @geometry.bar_y(crossing.bus))
  dots = @sheet.dots
    .filter(dot => dot.controller == id)
    .sorted_by(dot => (dot.flow != :unused, -@geometry.bar_y(dot.bus)))

  dots.map(dot => @wire(dot, crossed_ys)) + dots.map(dot => @connection(dot))
}

fn Drawing.dot_color(self, dot: Dot) -> Text {
  if dot.flow == :unused { pen.idle } else { @route_color(dot.bus) }
}

fn Drawing.wire(self, dot: Dot, crossed_ys: [Int]) -> Html {
  frame = @geometry.frame(dot.controller)
  y = @geometry.bar_y(dot.bus)
  (top, bottom) = if y < frame.top { (y, frame.top) } else { (frame.bottom(), y) }
  width = if dot.flow == :unused { 2 } else { 3 }
  pen.wire(@geometry.tap_x(dot.controller), top, bottom, crossed_ys, @dot_color(dot), width)
}

// Draws the dot and, on the box's side of it, an arrowhead that shows which way the update goes.
fn Drawing.connection(self, dot: Dot) -> Html {
  x = @geometry.tap_x(dot.controller)
  y = @geometry.bar_y(dot.bus)
  color = @dot_color(dot)
  toward_box = (@geometry.frame(dot.controller).top - y).sign()
  arrow: Html = match dot.flow {
    :from_bus => pen.arrow(x, y + 13 * toward_box, y + 26 * toward_box, color)
    :onto_bus => pen.arrow(x, y + 20 * toward_box, y + 7 * toward_box, color)
    :unused => ""
  }

  "{arrow}{pen.dot(x, y, color)}"
}

fn Drawing.box(self, id: ControllerId) -> List<Html> {
  // The geometry alone says where the box goes, and the controller's role how it looks.
  claim before outline(drawn, style) {
    drawn == @geometry.frame(id) and style == look_of(@sheet.roles[id])
  }

  claim outline.calls.size == 1

  x = @geometry.tap_x(id)
  frame = @geometry.frame(id)
  look = look_of(@sheet.roles[id])
  lines = @geometry.name_lines[id]
  var parts: List<Html> = [outline(frame, look)]

  // The name and the caption below it are centered together.
  var y = frame.top + (frame.height - (lines.size + 1) * name_line_height) / 2 + name_size - 2
  for line in lines {
    parts.push(pen.text(x, y, line, Font {
      size: name_size,
      color: look.name_color,
      is_bold: true,
      is_centered: true,
    }))

    y += name_line_height
  }

  font = Font { size: caption_size, color: look.caption_color, is_centered: true }
  parts.push(pen.text(x, y + 1, @caption(id), font))
  parts
}

fn Drawing.caption(self, id: ControllerId) -> Text {
  dependents = @sheet.dependents[id]
  match @sheet.roles[id] {
    :absent => "not fitted"
    :unreachable => "UNREACHABLE"
    :modem => "modem"
    :sole_gateway => "only way to {dependents.cut_off.size}"
    :gateway => "forwards to {dependents.carried.size}"
    :spare_gateway => "spare gateway"
    :endpoint => {
      route = @sheet.routes.to_controller[id] else panic("an endpoint has a route")
      distance(routes.gateways_on(route).size)
    }
  }
}

pub fn distance(gateway_count: Size) -> Text {
  if gateway_count == 0 { "direct" } else { "via {gateway_count.with_noun("gateway", "gateways")}" }
}
