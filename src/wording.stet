// The words that the pictures and the text reports share. Names, and lists and routes of them, are
// written so that a reader can tell where each name ends.
import unicode
import ./car { BusId, Car, ControllerId }
import ./lettering
import ./plan { DroppedWait, Plan }
import ./routes { Hop }

const punctuation = ascii_set(",>[]")
const left_to_right_mark = "\u{200e}"

// A viewer shows nothing for the spaces and invisible characters that come before this one.
fn first_visible(text: Str) -> Char? {
  text.chars.first_where(char => not char.is_space() and not unicode.is_default_ignorable(char))
}

// Puts a name in quotes if it could be taken for several, or for one that's in quotes already.
fn quoted(name: Str) -> Text {
  if name.find_in(punctuation) is none and first_visible(name) != '"' { return name }
  `"` + name.replace(`"`, `""`) + `"`
}

// Arabic shares some of its signs with other scripts, so Unicode doesn't count those as its own.
fn is_hebrew_or_arabic(char: Char) -> Bool {
  unicode.script(char) is :hebrew | :arabic
    or char is '\u{600}'..='\u{6ff}' | '\u{8e2}' | '\u{fd3e}' | '\u{fd3f}'
}

// The marks stop a viewer from reversing the names and numbers beside this one along with it.
fn written(name: Str) -> Text {
  if not name.chars.any(is_hebrew_or_arabic) { return quoted(name) }
  "{left_to_right_mark}{quoted(name)}{left_to_right_mark}"
}

pub fn name(car: Car, id: ControllerId) -> Text { written(car.controllers[id].name) }
pub fn bus(car: Car, id: BusId) -> Text { "[{written(car.buses[id])}]" }

// A list or a route, and any words that lead up to it. Each item but the last is followed by the
// separator.
pub data Phrase {
  lead: List<Text> = [],
  lead_is_label: Bool = false,  // whether the lead has to be on the same line as the first item
  items: List<Text> = [],
  separator: Text = "",
}

pub fn list(car: Car, ids: [ControllerId]) -> Phrase {
  Phrase { items: ids.map(id => name(car, id)), separator: "," }
}

// Names each sender and, in brackets, each bus, as in "Modem > [Backbone] > Gateway > [Body CAN]".
pub fn route(car: Car, hops: [Hop]) -> Phrase {
  items = hops.flat_map(hop => [name(car, hop.sender), bus(car, hop.bus)])
  Phrase { items, separator: " >" }
}

// The lines that end a plan, as text or in a timeline.
pub data Outcome { warnings: List<Phrase>, total: Text }

// Says who's unreachable, which waits were dropped, and then the total.
pub fn outcome(car: Car, plan: Plan) -> Outcome {
  var warnings = List<Phrase>()
  if not plan.unreachable.is_empty() {
    warnings.push(Phrase {
      ..list(car, plan.unreachable),
      lead: ["Unreachable:"],
      lead_is_label: true,
    })
  }

  for wait in plan.dropped_waits { warnings.push(dropped_wait(car, wait)) }

  Outcome { warnings, total: "Total {clock(plan.total())}" }
}

fn dropped_wait(car: Car, wait: DroppedWait) -> Phrase {
  Phrase { ..list(car, wait.left_out), lead: [name(car, wait.controller), "goes ahead without"] }
}

// Writes a time as in 0:01:33. The hours may pass 24.
pub fn clock(seconds: Int) -> Text {
  "{seconds / 3600}:{(seconds / 60 % 60).zero_pad(2)}:{(seconds % 60).zero_pad(2)}"
}

pub fn Phrase.text(self) -> Text {
  if @items.is_empty() { return @lead.join(" ") }
  (@lead + [@items.join("{@separator} ")]).join(" ")
}

// A label's width is taken from every line, and not just from the one that it's on.
pub fn Phrase.lines(self, font_size: Int, line_width: Int) -> List<Text> {
  if not @lead_is_label { return @wrapped(font_size, line_width) }
  label = "{@lead.join(" ")} "
  rest = Phrase { items: @items, separator: @separator }
  var lines = rest.wrapped(font_size, line_width - lettering.width(label, font_size))
  lines[0].insert(0, label)
  lines
}

// Breaks the text between its parts, and inside one only if it's too wide by itself. A separator
// stays with the item before it, even if that takes it past the end of the line.
fn Phrase.wrapped(self, font_size: Int, line_width: Int) -> List<Text> {
  space = lettering.width(" ", font_size)
  var lines = List<Text>(), used = 0
  parts = @lead + @items
  last = parts.size - 1
  for index, item in take parts {
    var pieces = if lettering.width(item, font_size) <= line_width { [item] } else { words(item) }
    if @lead.size <= index < last { pieces[pieces.size - 1].add(@separator) }
    for piece in pieces {
      width = lettering.width(piece, font_size)
      if edit lines.last() is some(line) and used + space + width <= line_width {
        line.add(" {piece}")
        used += space + width
      } else {
        lines.push(piece)
        used = width
      }
    }
  }

  lines
}

// Splits an item at its spaces, but not so as to leave a word that's blank or begins with a comma.
// A break anywhere else would be read as a space that the name doesn't have.
fn words(item: Str) -> List<Text> {
  var found = List<Text>()
  for part in item.split(' ') {
    if edit found.last() is some(word)
        and (first_visible(part) is none | some(',') or first_visible(word) is none) {
      word.add(" {part}")
    } else {
      found.push(part)
    }
  }

  found
}

expect written(`15" display`) == `15" display`
expect written(`Display, 15"`) == `"Display, 15"""`
expect written(`"Eco" switch`) == `"""Eco"" switch"`
expect written(` "Eco"`) == `" ""Eco"""`
expect words(" a  b , c ") == [" a ", "b ,", "c "]

expect [0, 59, 3599, 3600, 90061].map(clock)
  == ["0:00:00", "0:00:59", "0:59:59", "1:00:00", "25:01:01"]
