// Reads the JSON file in which the update group lists a model's buses and controllers.
import json { Json }
import ./car { Car, Controller, Speed, name_key }
import ./json_errors

pub type Name = Text
  where not name_key(it).is_empty(), "can't be blank",
    not it.chars.any(char => char.is_unsafe_to_print()), "can't contain control characters"

type TrimNames = List<Name> where it.size > 0, "needs at least one trim, or else leave it out"

data Listing is Json {
  model: Name,
  modem: Name,
  trims: TrimNames = ["Standard"],
  buses: List<Name>,
  speeds: Map<Name, Speed>? = none,
  controllers: List<ListedController>,
}

data ListedController is Json {
  name: Name,
  buses: List<Name>,
  forwards: Bool = false,
  trims: TrimNames? = none,  // Every trim has a controller that names none.
}

pub data Mistake { message: Text }

// The names of one kind of thing, with the position of each.
pub type Names { kind: Text, positions: Map<Text, Size> }

pub fn Names.new(kind: Str, names: [Name]) -> Names {
  var positions = Map<Text, Size>()
  for position, name in names {
    key = name_key(name)
    if positions.has(key) {
      fail Mistake { message: "the {kind} \"{name}\" is listed twice" }
    }

    positions[key] = position
  }

  Names { kind, positions }
}

// `user` is whatever mentions the name, for the message.
fn Names.find(self, name: Str, user: Str) -> Size {
  @positions.get(name_key(name))
    else fail Mistake { message: "{user} names the {@kind} \"{name}\", which isn't listed" }
}

pub fn Names.find_each(self, names: [Name], user: Str) -> List<Size> {
  var found = Set<Size>()
  for name in names {
    if not found.add(@find(name, user)) {
      fail Mistake { message: "{user} names the {@kind} \"{name}\" twice" }
    }
  }

  found.keys()
}

// Puts the speeds in the order of the buses.
fn speeds_of(listing: Listing, buses: Names) -> List<Speed>? {
  listed = try listing.speeds
  named = buses.find_each(listed.keys(), "\"speeds\"")
  var speeds = List<Speed?>.filled(listing.buses.size, none)
  for at, speed in listed.values() { speeds[named[at]] = speed }

  List<Speed>.filled_by(speeds.size, bus => {
    speeds[bus] else fail Mistake { message: "\"speeds\" lacks the bus \"{listing.buses[bus]}\"" }
  })
}

pub fn parse(source: [u8]) -> Car {
  listing = json.decode_strict<Listing>(source) catch e {
    // The logged path doesn't say which bus a bad speed is for.
    full = json_errors.full_path(e, source)
    path = if full.starts_with("speeds.") { full } else { json_errors.unescaped(e.logged_path()) }
    fail Mistake { message: json_errors.message(path, e) }
  }

  trims = Names("trim", listing.trims)
  buses = Names("bus", listing.buses)
  controllers = Names("controller", listing.controllers.map(listed => listed.name))

  Car {
    model: listing.model,
    trims: listing.trims.map(name => copy name[..]),
    buses: listing.buses.map(name => copy name[..]),
    controllers: listing.controllers.map(listed => Controller {
      name: listed.name,
      buses: buses.find_each(listed.buses, "\"{listed.name}\""),
      forwards: listed.forwards,
      trims: trims.find_each(listed.trims else listing.trims, "\"{listed.name}\""),
    }),
    modem: controllers.find(listing.modem, "\"modem\""),
    speeds: speeds_of(listing, buses),
  }
}
