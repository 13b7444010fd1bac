// Writes names, and lists and routes of them, so that a reader can tell where each name ends.
import unicode
import ./car { Car, ControllerId }
import ./routes { Hop }

const marks = ascii_set(",>[]")

// A viewer shows nothing for the spaces and invisible characters that come before this one.
fn first_visible(text: Str) -> Char? {
  text.chars.first_where(char => not char.is_space() and not unicode.is_default_ignorable(char))
}

// Puts a name in quotes if it could be taken for several, or for one that's in quotes already.
fn written(name: Str) -> Text {
  if name.find_in(marks) is none and first_visible(name) != '"' { return name }
  `"` + name.replace(`"`, `""`) + `"`
}

pub fn name(car: Car, id: ControllerId) -> Text { written(car.controllers[id].name) }

pub fn list(car: Car, ids: [ControllerId]) -> Text { ids.map(id => name(car, id)).join(", ") }

// Names each sender and, in brackets, each bus, as in "Modem > [Backbone] > Gateway > [Body CAN]".
pub fn route(car: Car, hops: [Hop]) -> Text {
  hops.map(hop => "{name(car, hop.sender)} > [{written(car.buses[hop.bus])}]").join(" > ")
}

expect written(`15" display`) == `15" display`
expect written(`Display, 15"`) == `"Display, 15"""`
expect written(`"Eco" switch`) == `"""Eco"" switch"`
expect written(` "Eco"`) == `" ""Eco"""`
