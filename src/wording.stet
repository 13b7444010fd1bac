// Writes names, and lists and routes of them, so that a reader can tell where each name ends.
import unicode
import ./car { BusId, Car, ControllerId }
import ./lettering
import ./plan { DroppedWait }
import ./routes { Hop }

const punctuation = ascii_set(",>[]")
const left_to_right_mark = "\u{200e}"

// A viewer shows nothing for the spaces and invisible characters that come before this one.
fn first_visible(text: Str) -> Char? {
  text.chars.first_where(char => not char.is_space() and not unicode.is_default_ignorable(char))
}

// Puts a name in quotes if it could be taken for several, or for one that's in quotes already.
fn quoted(name: Str) -> Text {
  if name.find_in(punctuation) is none and first_visible(name) != '"' { return name }
  `"` + name.replace(`"`, `""`) + `"`
}

// Arabic shares some of its signs with other scripts, so Unicode doesn't count those as its own.
fn is_hebrew_or_arabic(char: Char) -> Bool {
  unicode.script(char) is :hebrew | :arabic
    or char is '\u{600}'..='\u{6ff}' | '\u{8e2}' | '\u{fd3e}' | '\u{fd3f}'
}

// The marks stop a viewer from reversing the names and numbers beside this one along with it.
fn written(name: Str) -> Text {
  if not name.chars.any(is_hebrew_or_arabic) { return quoted(name) }
  "{left_to_right_mark}{quoted(name)}{left_to_right_mark}"
}

pub fn name(car: Car, id: ControllerId) -> Text { written(car.controllers[id].name) }
pub fn bus(car: Car, id: BusId) -> Text { "[{written(car.buses[id])}]" }

// A list or a route, and any words that lead up to it. Each item but the last is followed by the
// separator.
pub data Phrase { lead: List<Text> = [], items: List<Text>, separator: Text = "" }

pub fn list(car: Car, ids: [ControllerId]) -> Phrase {
  Phrase { items: ids.map(id => name(car, id)), separator: "," }
}

// Names each sender and, in brackets, each bus, as in "Modem > [Backbone] > Gateway > [Body CAN]".
pub fn route(car: Car, hops: [Hop]) -> Phrase {
  items = hops.flat_map(hop => [name(car, hop.sender), bus(car, hop.bus)])
  Phrase { items, separator: " >" }
}

pub fn dropped_wait(car: Car, wait: DroppedWait) -> Phrase {
  Phrase { ..list(car, wait.left_out), lead: [name(car, wait.controller), "goes ahead without"] }
}

pub fn Phrase.text(self) -> Text { (@lead + [@items.join("{@separator} ")]).join(" ") }

// Breaks the text between items, and inside one only if it's too wide by itself. A separator stays
// with the item before it, even if that takes it past the end of the line.
pub fn Phrase.lines(self, font_size: Int, line_width: Int) -> List<Text> {
  space = lettering.width(" ", font_size)
  var lines = List<Text>(), used = 0
  parts = @lead + @items
  for index, item in parts {
    var pieces = if lettering.width(item, font_size) <= line_width { [item] } else { words(item) }
    if @lead.size <= index < parts.size - 1 { pieces[pieces.size - 1].add(@separator) }
    for piece in pieces {
      width = lettering.width(piece, font_size)
      if edit lines.last() is some(line) and used + space + width <= line_width {
        line.add(" {piece}")
        used += space + width
      } else {
        lines.push(piece)
        used = width
      }
    }
  }

  lines
}

// Splits an item at its spaces, but not so as to leave a word that's blank or begins with a comma.
// A break anywhere else would be read as a space that the name doesn't have.
fn words(item: Str) -> List<Text> {
  var found = List<Text>()
  for part in item.split(' ') {
    if edit found.last() is some(word)
        and (first_visible(part) is none | some(',') or first_visible(word) is none) {
      word.add(" {part}")
    } else {
      found.push(part)
    }
  }

  found
}

expect written(`15" display`) == `15" display`
expect written(`Display, 15"`) == `"Display, 15"""`
expect written(`"Eco" switch`) == `"""Eco"" switch"`
expect written(` "Eco"`) == `" ""Eco"""`
expect words(" a  b , c ") == [" a ", "b ,", "c "]
