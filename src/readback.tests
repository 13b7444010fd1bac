// Reads a written list or route back into its names, by what a person can see of it. It knows how
// quotes are read, but not when they're written.
import unicode
import ./car { Car }

// A viewer shows no invisible characters, and doesn't let a reader count spaces.
pub fn as_seen(text: Str) -> Text {
  var visible = ""
  for char in text.chars {
    if not unicode.is_default_ignorable(char) { visible.push_char(char) }
  }

  unicode.words(visible).join(" ")
}

pub data Mention { name: Text, is_bus: Bool }

const punctuation = ascii_set(",>[]")

// The separator is a comma in a list, and > in a route. Returns none if the text makes no sense.
pub fn mentions(text: Str, separator: Str) -> List<Mention>? {
  seen = as_seen(text)
  var rest = seen[..], found = List<Mention>()
  loop {
    is_bus = rest.starts_with("[")
    rest = rest.trim_prefix("[").trim_start()
    (name, after) = try first_name(rest)
    found.push(Mention { name: as_seen(name), is_bus })
    rest = after.trim_start()
    if is_bus { rest = (try rest.strip_prefix("]")).trim_start() }
    if rest.is_empty() { return found }
    rest = (try rest.strip_prefix(separator)).trim_start()
  }
}

// The name that the text starts with, and what follows it.
fn first_name(text: Str) -> (Text, Str)? {
  if not text.starts_with(`"`) {
    end = text.find_in(punctuation) else text.size
    return (copy text[..end], text[end..])
  }

  var name = "", rest = text
  loop {
    (part, after) = rest[1..].cut('"')
    name.add(part)
    rest = try after
    if not rest.starts_with(`"`) { return (name, rest) }
    name.push('"')
  }
}

// Two cars differ only in their names, and the first one's have no punctuation in them.
pub data Twins { plain: Car, odd: Car }

// The text that's written for the odd car has to name the twins of what the plain car's text does.
pub fn Twins.check(self, plain_text: Str, odd_text: Str, separator: Str) {
  expected = plain_text.split_text(separator).map(item => {
    name = item.trim().trim_chars(punctuation)
    match @plain.buses.find_where(bus => bus == name) {
      some(bus) => Mention { name: as_seen(@odd.buses[bus]), is_bus: true }
      none => {
        id = @plain.controllers.find_where(listed => listed.name == name)
          else panic("it's in the car")
        Mention { name: as_seen(@odd.controllers[id].name), is_bus: false }
      }
    }
  })

  expect mentions(odd_text, separator) == expected
}

test "the reader follows quotes, and refuses what it can't follow" {
  expect mentions(`"a, ""b""" > [ c"]`, ">")
    == [Mention { name: `a, "b"`, is_bus: false }, Mention { name: `c"`, is_bus: true }]
  expect mentions(each(`"a`, `"a" b`, "a > b", "[a", "a]"), ",") is none
}
