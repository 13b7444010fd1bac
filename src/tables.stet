// The sizes and the pieces that the footer's tables and the timeline share, so that they look
// alike.
import markup
import ./geometry { margin }
import ./lettering
import ./pen { Font }

pub const font_size = 12
pub const line_height = 17
pub const row_padding = 8     // below a row's last line, or a heading
pub const above_heading = 36  // from what's above a heading to its baseline
pub const swatch_width = 28
const swatch_gap = 8  // between a swatch and its label
const heading_size = 15

pub fn heading(y: Int, words: Str) -> Html {
  pen.text(margin, y, words, Font { size: heading_size, is_bold: true })
}

// Labels the key's swatch that starts at x, and moves x on to the end of the label.
pub fn key_label(edit x: Int, y: Int, label: Str) -> Html {
  start = x + swatch_width + swatch_gap
  x = start + lettering.width(label, font_size)
  pen.text(start, y, label, Font { size: font_size, color: pen.soft_ink })
}

pub fn row_height(line_count: Int) -> Int { line_count * line_height + row_padding }

// Draws these lines one below another, in a column of this width.
pub fn cell(x: Int, top: Int, width: Int, lines: [Text], color: Str) -> List<Html> {
  var parts = List<Html>()
  for index, line in lines {
    y = top + (index + 1) * line_height

    // A line may hang halfway across the gap after its column. One that can't be broken to fit in
    // that is set smaller.
    scale = min(F64(width + margin / 2) / F64(lettering.width(line, font_size)), 1.0)
    parts.push(pen.text(x, y, line, Font { size: font_size, color, scale }))
  }

  parts
}
