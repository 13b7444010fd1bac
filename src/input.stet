// What a listing and a campaign have in common: their mistakes, their largest number and their
// names.
import unicode

// Something that's wrong with what a listing or a campaign says.
pub data Mistake { message: Text }

// The most that a speed, an update's bytes or its restart can be.
pub const max_amount = 1_000_000_000_000

pub type Name = Text
  where not name_key(it).is_empty(), "can't be blank",
    not it.chars.any(char => char.is_unsafe_to_print()), "can't contain control characters"

// Names are compared by this key. It leaves out case, invisible characters, and the kind and number
// of spaces, since a reader of the sheet couldn't tell two things apart by those.
pub fn name_key(name: Str) -> Text {
  var visible = ""
  for char in name.chars {
    if not unicode.is_default_ignorable(char) { visible.push_char(char) }
  }

  unicode.name_key(unicode.words(visible).join(" "))
}

// The names of one kind of thing, with the position of each.
pub type Names { kind: Text, positions: Map<Text, Size> }

pub fn Names.new(kind: Str, names: [Name]) -> Names {
  var positions = Map<Text, Size>()
  for position, name in names {
    key = name_key(name)
    if positions.has(key) {
      fail Mistake { message: "the {kind} \"{name}\" is listed twice" }
    }

    positions[key] = position
  }

  Names { kind, positions }
}

// `user` is whatever mentions the name, for the message.
pub fn Names.find(self, name: Str, user: Str) -> Size {
  @positions.get(name_key(name))
    else fail Mistake { message: "{user} names the {@kind} \"{name}\", which isn't listed" }
}

pub fn Names.find_each(self, names: [Name], user: Str) -> List<Size> {
  var found = Set<Size>()
  for name in names {
    if not found.add(@find(name, user)) {
      fail Mistake { message: "{user} names the {@kind} \"{name}\" twice" }
    }
  }

  found.keys()
}
