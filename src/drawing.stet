// Draws one trim's network: its bars, taps, dots and boxes.
import markup
import ./car { BusId, Car, ControllerId }
import ./geometry {
  Frame, Geometry, bus_name_size, caption_size, margin, name_line_height, name_size,
}
import ./pen { Font }
import ./routes { Hop }
import ./sheet { Role, Sheet }

const bar_overhang = 36

pub data Look {
  fill: Str,
  outline: Str,
  name_color: Str = pen.ink,
  caption_color: Str = pen.soft_ink,
  dashes: Str = "none",
}

pub table look_of(role: Role) -> Look {
  :absent        => Look { fill: "none", outline: pen.faint, name_color: pen.idle, caption_color: pen.idle, dashes: "2 4" }
  :unreachable   => Look { fill: "#fde8e8", outline: pen.alarm, caption_color: pen.alarm, dashes: "7 3" }
  :modem         => Look { fill: pen.ink, outline: pen.ink, name_color: pen.paper, caption_color: pen.paper }
  :sole_gateway  => Look { fill: "#fbb040", outline: "#9a5200", caption_color: pen.ink }
  :gateway       => Look { fill: "#fef0c7", outline: "#d98a0b" }
  :spare_gateway => Look { fill: pen.paper, outline: "#d98a0b" }
  :endpoint      => Look { fill: pen.paper, outline: pen.idle }
}

pub fn outline(frame: Frame, look: Look) -> Html {
  """
    <rect x="{frame.left}" y="{frame.top}" width="{frame.width}" height="{frame.height}" rx="6" fill="{look.fill}" stroke="{look.outline}" stroke-width="1.5" stroke-dasharray="{look.dashes}"/>

    """
}

pub data Drawing { car: read Car, geometry: read Geometry, sheet: read Sheet }

pub fn Drawing.network(self) -> Html {
  buses = List.filled_by(@car.buses.size, bus => @bus(bus))
  controllers = List.filled_by(@car.controllers.size, id => @controller(id))
  "{@bands()}{buses}{controllers}"
}

// Shades every other row, to lead the eye from a bus's name to its bar.
fn Drawing.bands(self) -> List<Html> {
  var parts = List<Html>()
  row_count = @geometry.layout.row_count()
  for row in 0..row_count by 2 {
    top = @geometry.row_top(row)
    height = @geometry.row_top(row + 1) - top
    parts.push(
      "<rect y='{top}' width='{@geometry.page_width}' height='{height}' fill='{pen.band}'/>\n"
    )
  }

  if row_count > @car.buses.size {
    y = @geometry.row_y(@car.buses.size) + 5
    parts.push(pen.text(margin, y, "On no bus", Font { size: bus_name_size, color: pen.soft_ink }))
  }

  parts
}

fn Drawing.bus(self, bus: BusId) -> Html {
  y = @geometry.bar_y(bus)
  var parts: List<Html> = [
    pen.text(margin, y + 5, @car.buses[bus], Font { size: bus_name_size, is_bold: true }),
  ]
  if @sheet.spans[bus] is some(span) {
    left = @geometry.column_x(span.first) - bar_overhang
    parts.push(pen.bar(left, @geometry.column_x(span.last) + bar_overhang, y, pen.idle))
  }

  "<g class='bus'>\n{parts}</g>\n"
}

fn Drawing.controller(self, id: ControllerId) -> Html {
  "<g class='controller'>\n{@tap(id)}{@box(id)}</g>\n"
}

// Each of the controller's dots has a wire from its box. Those that run down lie on top of each
// other, and look like one.
fn Drawing.tap(self, id: ControllerId) -> List<Html> {
  x = @geometry.tap_x(id)
  frame = @geometry.frame(id)
  crossed_ys = @sheet.crossings
    .filter(crossing => crossing.controller == id)
    .map(crossing => @geometry.bar_y(crossing.bus))

  var wires = List<Html>(), marks = List<Html>()
  for dot in @sheet.dots.filter(dot => dot.controller == id) {
    y = @geometry.bar_y(dot.bus)
    (top, bottom) = if y < frame.top { (y, frame.top) } else { (frame.bottom(), y) }
    wires.push(pen.wire(x, top, bottom, crossed_ys, pen.idle, 2))
    marks.push(pen.dot(x, y, pen.idle))
  }

  wires + marks
}

fn Drawing.box(self, id: ControllerId) -> List<Html> {
  x = @geometry.tap_x(id)
  frame = @geometry.frame(id)
  look = look_of(@sheet.roles[id])
  lines = @geometry.name_lines[id]
  var parts: List<Html> = [outline(frame, look)]

  // The name and the caption below it are centered together.
  var y = frame.top + (frame.height - (lines.size + 1) * name_line_height) / 2 + name_size - 2
  for line in lines {
    parts.push(pen.text(x, y, line, Font {
      size: name_size,
      color: look.name_color,
      is_bold: true,
      is_centered: true,
    }))

    y += name_line_height
  }

  font = Font { size: caption_size, color: look.caption_color, is_centered: true }
  parts.push(pen.text(x, y + 1, @caption(id), font))
  parts
}

fn Drawing.caption(self, id: ControllerId) -> Text {
  dependents = @sheet.dependents[id]
  match @sheet.roles[id] {
    :absent => "not fitted"
    :unreachable => "UNREACHABLE"
    :modem => "modem"
    :sole_gateway => "only way to {dependents.cut_off.size}"
    :gateway => "forwards to {dependents.carried.size}"
    :spare_gateway => "spare gateway"
    :endpoint => distance(@sheet.routes.to_controller[id] else panic("an endpoint has a route"))
  }
}

fn distance(route: [Hop]) -> Text {
  count = routes.gateways_on(route).size
  if count == 0 { "direct" } else { "via {count.with_noun("gateway", "gateways")}" }
}
