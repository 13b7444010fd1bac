// The colors and the basic shapes that a sheet is drawn with.
import markup

pub const ink = "#1f2937"
pub const soft_ink = "#566173"
pub const faint = "#b4bcc8"
pub const idle = "#8b95a5"
pub const paper = "#ffffff"
pub const band = "#f3f5f9"
pub const hairline = "#e3e7ee"
pub const alarm = "#c81e1e"

// A route's color says how many gateways it has crossed so far. The last is for that many or more.
pub const route_colors: List<Text> = ["#1d63d8", "#0b8f72", "#7c4dd6", "#c2308f"]

pub fn route_color(gateway_count: Size) -> Text {
  route_colors[min(gateway_count, route_colors.size - 1)]
}

pub data Font {
  size: Int,
  color: Str = ink,
  is_bold: Bool = false,
  is_centered: Bool = false,
  scale: F64 = 1.0,
}

pub fn text(x: Int, y: Int, words: Str, font: Font) -> Html {
  weight = if font.is_bold { "bold" } else { "normal" }
  anchor = if font.is_centered { "middle" } else { "start" }
  """
    <text x="{x}" y="{y}" font-size="{F64(font.size) * font.scale}" font-weight="{weight}" text-anchor="{anchor}" fill="{font.color}">{words}</text>

    """
}

pub fn bar(left: Int, right: Int, y: Int, color: Str) -> Html {
  """
    <line x1="{left}" y1="{y}" x2="{right}" y2="{y}" stroke="{color}" stroke-width="6" stroke-linecap="round"/>

    """
}

// A hairline between the rows of a table.
pub fn rule(left: Int, right: Int, y: Int) -> Html {
  "<rect x='{left}' y='{y}' width='{right - left}' height='1' fill='{hairline}'/>\n"
}

pub fn upright_rule(x: Int, top: Int, height: Int, color: Str) -> Html {
  "<rect x='{x}' y='{top}' width='1' height='{height}' fill='{color}'/>\n"
}

pub fn dot(x: Int, y: Int, color: Str) -> Html {
  """
    <circle cx="{x}" cy="{y}" r="7" fill="{color}" stroke="{paper}" stroke-width="1.5"/>

    """
}

// An arrowhead on a vertical wire.
pub fn arrow(x: Int, base_y: Int, tip_y: Int, color: Str) -> Html {
  """
    <polygon points="{x - 6},{base_y} {x + 6},{base_y} {x},{tip_y}" fill="{color}"/>

    """
}

const hop_radius = 9

// A vertical wire, which hops over a bar at each of `bar_ys` that's between its ends. Those have to
// be in order.
pub fn wire(x: Int, top: Int, bottom: Int, bar_ys: [Int], color: Str, width: Int) -> Html {
  var path = "M {x} {top}"
  for y in bar_ys {
    if top < y < bottom {
      path.add(" V {y - hop_radius} a {hop_radius} {hop_radius} 0 0 1 0 {2 * hop_radius}")
    }
  }

  """
    <path d="{path} V {bottom}" fill="none" stroke="{color}" stroke-width="{width}"/>

    """
}
