// Reads the JSON file in which the update group lists a model's buses and controllers.
import json { Json }
import ./car { Car, Controller, Speed }
import ./input { Mistake, Name, Names }
import ./json_errors

type TrimNames = List<Name> where it.size > 0, "needs at least one trim, or else leave it out"

data Listing is Json {
  model: Name,
  modem: Name,
  trims: TrimNames = ["Standard"],
  buses: List<Name>,
  speeds: Map<Name, Speed>? = none,
  controllers: List<ListedController>,
}

data ListedController is Json {
  name: Name,
  buses: List<Name>,
  forwards: Bool = false,
  trims: TrimNames? = none,  // Every trim has a controller that names none.
}

// Puts the speeds in the order of the buses.
fn speeds_of(listing: Listing, buses: Names) -> List<Speed>? {
  listed = try listing.speeds
  named = buses.find_each(listed.keys(), "\"speeds\"")
  var speeds = List<Speed?>.filled(listing.buses.size, none)
  for at, speed in listed.values() { speeds[named[at]] = speed }

  List<Speed>.filled_by(speeds.size, bus => {
    speeds[bus] else fail Mistake { message: "\"speeds\" lacks the bus \"{listing.buses[bus]}\"" }
  })
}

pub fn parse(source: [u8]) -> Car {
  listing = json.decode_strict<Listing>(source) catch e {
    fail json_errors.mistake(:listing, e, source)
  }

  trims = Names("trim", listing.trims)
  buses = Names("bus", listing.buses)
  controllers = Names("controller", listing.controllers.map(listed => listed.name))

  Car {
    model: listing.model,
    trims: listing.trims.map(name => copy name[..]),
    buses: listing.buses.map(name => copy name[..]),
    controllers: listing.controllers.map(listed => Controller {
      name: listed.name,
      buses: buses.find_each(listed.buses, "\"{listed.name}\""),
      forwards: listed.forwards,
      trims: trims.find_each(listed.trims else listing.trims, "\"{listed.name}\""),
    }),
    modem: controllers.find(listing.modem, "\"modem\""),
    speeds: speeds_of(listing, buses),
  }
}
