// Turns the layout's rows and columns into pixels. All trims share one Geometry, which is what
// keeps a controller in the same place on every sheet.
import ./car { BusId, Car, ControllerId }
import ./layout { Layout }
import ./lettering

pub const margin = 32
pub const header_height = 92
pub const title_size = 24
pub const name_size = 13
pub const name_line_height = 15
pub const caption_size = 11
pub const bus_name_size = 14

const name_width = 116  // A longer name is wrapped.
const box_padding = 8
const column_gap = 14
const above_bar = 28
const bar_to_box = 30
const below_box = 12
const bare_row_height = 62  // for a row that has no boxes
const min_page_width = 900
const min_label_width = 110

// The box that stands for a controller.
pub data Frame { left: Int, top: Int, width: Int, height: Int }

pub fn Frame.bottom(self) -> Int { @top + @height }

pub type Geometry {
  pub readonly layout: Layout,
  pub readonly name_lines: List<List<Text>>,  // for each controller
  pub readonly page_width: Int,
  box_width: Int,
  box_height: Int,
  grid_left: Int,
  row_tops: List<Int>,  // and then the bottom of the last row
}
  claim @box_width > 0 and @box_height > 0
  claim @row_tops.size == @layout.row_count() + 1 and has_room(@layout, @box_height, @row_tops)

// Each row ends below its bar, and below the boxes that hang from that.
spec fn has_room(layout: Layout, box_height: Int, row_tops: [Int]) -> Bool {
  every row in 0..row_tops.size - 1 {
    has_boxes = any place in layout.places { place.top == row }
    end = row_tops[row] + above_bar + if has_boxes { bar_to_box + box_height } else { 0 }
    every later in row + 1..row_tops.size { end < row_tops[later] }
  }
}

pub fn Geometry.new(car: Car, take layout: Layout) -> Geometry {
  name_lines =
    car.controllers.map(controller => lettering.wrap(controller.name, name_size, name_width))
  var text_width = name_width, line_count = 1
  for lines in name_lines {
    line_count = max(line_count, lines.size)
    for line in lines {
      text_width = max(text_width, lettering.width(line, name_size))
    }
  }

  box_width = text_width + 2 * box_padding
  box_height = (line_count + 1) * name_line_height + 2 * box_padding

  var row_tops: List<Int> = [header_height]
  for row in 0..layout.row_count() {
    invariant row_tops.size == row + 1 and has_room(layout, box_height, row_tops)

    has_boxes = layout.places.any(place => place.top == row)
    height = if has_boxes {
      above_bar + bar_to_box + box_height + below_box
    } else {
      bare_row_height
    }

    row_tops.push(row_tops[row] + height)
  }

  var label_width = min_label_width
  for name in car.buses {
    label_width = max(label_width, lettering.width(name, bus_name_size))
  }

  grid_left = margin + label_width + column_gap
  grid_right = grid_left + layout.column_count() * (box_width + column_gap)
  var page_width = max(grid_right + margin, min_page_width)
  for trim in 0..car.trims.size {
    page_width = max(page_width, lettering.width(car.title(trim), title_size) + 2 * margin)
  }

  Geometry { layout, name_lines, page_width, box_width, box_height, grid_left, row_tops }
}

// The middle of a column, where its taps run.
pub fn Geometry.column_x(self, column: Int) -> Int {
  @grid_left + column * (@box_width + column_gap) + (@box_width + column_gap) / 2
}

pub fn Geometry.tap_x(self, id: ControllerId) -> Int { @column_x(@layout.places[id].column) }
pub fn Geometry.row_top(self, row: Size) -> Int { @row_tops[row] }
pub fn Geometry.map_bottom(self) -> Int { @row_tops[@row_tops.size - 1] }
pub fn Geometry.row_y(self, row: Size) -> Int { @row_tops[row] + above_bar }
pub fn Geometry.bar_y(self, bus: BusId) -> Int { @row_y(@layout.bus_rows[bus]) }

pub fn Geometry.frame(self, id: ControllerId) -> Frame {
  Frame {
    left: @tap_x(id) - @box_width / 2,
    top: @row_y(@layout.places[id].top) + bar_to_box,
    width: @box_width,
    height: @box_height,
  }
}

// The rectangle around a controller's box and its tap, which runs down the middle of the box from
// its highest bar to its lowest.
fn Geometry.territory(self, id: ControllerId) -> Frame {
  frame = @frame(id)
  place = @layout.places[id]
  top = @row_y(place.top)
  Frame { ..frame, top, height: max(frame.bottom(), @row_y(place.bottom)) - top }
}

spec fn are_apart(a: Frame, b: Frame) -> Bool {
  a.left + a.width < b.left
    or b.left + b.width < a.left
    or a.top + a.height < b.top
    or b.top + b.height < a.top
}

// In pixels too, no box or tap touches another controller's.
pub proof fn controllers_are_apart(car: Car, geometry: Geometry, a: ControllerId, b: ControllerId) {
  require geometry.layout.is_valid(car), a < b < car.controllers.size
  claim if geometry.territory(a) returns first and geometry.territory(b) returns second {
    are_apart(first, second)
  }
}
