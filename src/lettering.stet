// Estimates the width of text, since an SVG's viewer chooses the font. The estimates are generous
// for bold Helvetica and Arial.
import unicode
import unicode/wrapping

// In hundredths of the font's size.
fn char_width(char: Char) -> Int {
  match char {
    ' ' | 'i' | 'j' | 'l' | 'I' | '.' | ',' | 'f' | 't' | '-' => 34
    'r' => 40
    'm' | 'w' | 'M' | 'W' | '@' | '%' => 98
    'A'..='Z' | '&' => 78
    '!'..='~' => 62
    else => [0, 90, 125][unicode.char_width(char)]
  }
}

pub fn width(text: Str, font_size: Int) -> Int {
  (text.char_list().sum(char => char_width(char)) * font_size).ceil_div(100)
}

// Breaks text at its spaces. A word that's wider than a line has one to itself.
pub fn wrap(text: Str, font_size: Int, line_width: Int) -> List<Text> {
  wrapping.at_spaces(text, F64(line_width), word => F64(width(word, font_size)))
}

expect width("WWW", 10) > width("nnn", 10) > width("iii", 10)
expect width("网关", 10) > width("ab", 10)
expect wrap("Left rear door module", 13, 100) == ["Left rear door", "module"]
