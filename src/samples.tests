// Cars and campaigns for the other modules' tests.
import json { Json }
import random
import ./car { Car, Controller, Speed }
import ./layout { Layout }
import ./listing
import ./model { Model }
import ./packing
import ./update { Update }

pub const small_listing: Str = embed "../examples/small.json"
pub const wren_listing: Str = embed "../examples/wren.json"
pub const spring_campaign: Str = embed "../examples/spring.json"
const kestrel_listing: Str = embed "../examples/kestrel.json"

pub fn small() -> Car { listing.parse(small_listing) }
pub fn kestrel() -> Car { listing.parse(kestrel_listing) }

// Builds a car with one trim from words such as "0 01* 1". Each is a controller, with a digit for
// each bus that it joins and a star if it forwards. The first is the modem.
pub fn sketch(words: Str) -> Car {
  var controllers = List<Controller>(), bus_count = 0
  for word in words.words() {
    var buses = List<Size>()
    for byte in word.bytes {
      bus = byte.to_digit(10) else continue
      buses.push(bus)
      bus_count = max(bus_count, bus + 1)
    }

    controllers.push(Controller {
      name: "C{controllers.size}",
      buses,
      forwards: word.has('*'),
      trims: [0],
    })
  }

  Car { model: "Sketch", trims: ["T0"], buses: bus_names(bus_count), controllers, modem: 0 }
}

// A car with two trims and any shape of network, which may have loops, islands and empty buses.
pub fn random_car(seed: Int, max_buses: Int = 7, max_controllers: Int = 14) -> Car {
  var rng = random.new(seed)
  buses = List<Size>.filled_by(rng.between(0, max_buses), bus => bus)
  var controllers = List<Controller>()
  for id in 0..rng.between(1, max_controllers) {
    bus_count = [0, 1, 1, 1, 2, 2, 2, 2, 3][rng.below(9)]
    controllers.push(Controller {
      name: "C{id}",
      buses: rng.sample(buses, bus_count),
      forwards: rng.chance(0.7),
      trims: if rng.chance(0.8) { [0, 1] } else { [rng.below(2)] },
    })
  }

  modem = rng.below(controllers.size)
  Car { model: "Random", trims: ["T0", "T1"], buses: bus_names(buses.size), controllers, modem }
}

// A car with up to five trims, whose buses mostly hang together in long chains. So its routes cross
// more gateways than random_car's, and some of its names are long enough to change the boxes' size.
pub fn random_lineup(seed: Int, max_buses: Int = 8, max_extras: Int = 9) -> Car {
  var rng = random.new(seed)
  trims = List<Size>.filled_by(rng.between(1, 5), trim => trim)
  buses = List<Size>.filled_by(rng.between(1, max_buses), bus => bus)
  var wiring: List<List<Size>> = [[0]]
  for bus in 1..buses.size {
    wiring.push([if rng.chance(0.7) { bus - 1 } else { rng.below(bus) }, bus])
  }

  for _ in 0..rng.between(0, max_extras) {
    wiring.push(rng.sample(buses, [0, 1, 1, 1, 1, 2, 2, 3][rng.below(8)]))
  }

  rng.shuffle(edit wiring)
  var controllers = List<Controller>()
  for id, joined in wiring {
    ending = if rng.chance(0.9) { "" } else { [" left rear door module", "W".repeat(12)][id % 2] }
    controllers.push(Controller {
      name: "C{id}{ending}",
      buses: joined,
      forwards: rng.chance(0.85),
      trims: if rng.chance(0.8) { trims } else { rng.sample(trims, rng.between(1, trims.size)) },
    })
  }

  Car {
    model: "Lineup",
    trims: trims.map(trim => "T{trim}"),
    buses: bus_names(buses.size),
    controllers,
    modem: wiring.find_where(joined => joined.has(0)) else panic("one was put on bus 0"),
  }
}

const few_speeds: List<Speed> = [1, 2, 3, 7, 7, 10, 25]

// The same car, with speeds that are small and often tie.
pub fn with_speeds(car: Car, seed: Int) -> Car {
  var rng = random.new(seed)
  Car { ..car, speeds: car.buses.map(_ => few_speeds[rng.below(few_speeds.size)]) }
}

// Updates for some of the car's controllers, small enough to follow a second at a time.
pub fn random_campaign(car: Car, seed: Int) -> List<Update> {
  var rng = random.new(seed), ids = car.all_controllers()
  rng.shuffle(edit ids)
  if rng.chance(0.5) { ids.truncate(rng.between(1, ids.size)) }
  ids.map(controller => Update {
    controller,
    bytes: rng.between(1, [5, 30, 100][rng.below(3)]),
    restart: if rng.chance(0.4) { 0 } else { rng.between(1, 15) },
  })
}

// The same updates, with some put after others. The lists never go round in a circle by themselves,
// but may put an update after a gateway on its route.
pub fn with_after(updates: [Update], seed: Int) -> List<Update> {
  var rng = random.new(seed), earlier = List<Size>(), ordered = copy updates
  share = [0.15, 0.4, 0.9][rng.below(3)]
  for edit update in ordered {
    if rng.chance(share) { update.after = rng.sample(earlier, rng.between(1, 3)) }
    earlier.push(update.controller)
  }

  rng.shuffle(edit ordered)
  ordered
}

// Its updates wait only for those that the first trim leaves out. Such waits can't make a circle,
// so that trim always has a plan.
pub fn campaign_with_dropped_waits(car: Car, seed: Int) -> List<Update> {
  model = Model(car, 0)
  var updates = with_after(random_campaign(car, seed), seed)
  for edit update in updates { update.after.retain(id => model.route(id) is none) }
  updates
}

const name_parts: List<Text> = [
  ",",
  ", ",
  " , ",
  ">",
  " > ",
  "[",
  "]",
  `"`,
  `"`,
  " ",
  " ",
  "\u{a0}",
  "\u{200b}",
  "&",
  "Door",
  " left rear door module",
  "网关",
  "שער",
  " ناقل ",
  "车身网关".repeat(12),  // A word that's too wide for any column
]

// The same car, with names that are full of the punctuation and spaces that lists and routes are
// written with. A number somewhere in each keeps them distinct.
pub fn with_odd_names(take car: Car, seed: Int, max_parts: Int = 4) -> Car {
  var rng = random.new(seed), renamed = car
  for bus, edit name in renamed.buses { name = odd_name(bus, max_parts, edit rng) }
  for id, edit controller in renamed.controllers {
    controller.name = odd_name(id, max_parts, edit rng)
  }

  renamed
}

fn odd_name(number: Int, max_parts: Int, edit rng: random.Rng) -> Text {
  var parts: List<Text> = ["{number}"]
  for _ in 0..rng.between(0, max_parts) { parts.push(name_parts[rng.below(name_parts.size)]) }
  rng.shuffle(edit parts)
  parts.join("")
}

// A random lineup that has odd names, and the speeds that a campaign needs.
pub fn odd_car(seed: Int, max_parts: Int = 4) -> Car {
  with_speeds(with_odd_names(random_lineup(seed), seed, max_parts), seed)
}

fn bus_names(count: Size) -> List<Text> { List.filled_by(count, bus => "B{bus}") }

// A car whose network has no loops: each controller joins one of the buses so far, and perhaps some
// new ones.
pub fn random_tree(seed: Int, controller_count: Size) -> Car {
  var rng = random.new(seed), controllers = List<Controller>(), bus_count = 1
  for id in 0..controller_count {
    var buses: List<Size> = [rng.below(bus_count)]
    for _ in 0..[0, 0, 0, 1, 1, 3][rng.below(6)] {
      buses.push(bus_count)
      bus_count += 1
    }

    rng.shuffle(edit buses)
    controllers.push(Controller { name: "C{id}", buses, forwards: true, trims: [0] })
  }

  rng.shuffle(edit controllers)
  Car { model: "Tree", trims: ["T0"], buses: bus_names(bus_count), controllers, modem: 0 }
}

// A layout that's quick to make, and that usually has crossings if the network has loops.
pub fn quick_layout(car: Car) -> Layout {
  wiring = packing.Wiring(car)
  packing.pack(car, wiring, packing.first_order(car, wiring))
}

data Listing is Json {
  model: Text,
  modem: Text,
  trims: List<Text>,
  buses: List<Text>,
  speeds: Map<Text, Speed>?,
  controllers: List<Listed>,
}

data Listed is Json { name: Text, buses: List<Text>, forwards: Bool, trims: List<Text> }

// The JSON that a user would write for this car.
pub fn listing_of(car: Car) -> Text {
  json.encode(Listing {
    model: car.model,
    modem: car.controllers[car.modem].name,
    trims: car.trims,
    buses: car.buses,
    speeds: car.speeds.map(
      speeds => Map.of_pairs(List.filled_by(speeds.size, bus => (car.buses[bus], speeds[bus])))
    ),
    controllers: car.controllers.map(controller => Listed {
      name: controller.name,
      buses: controller.buses.map(bus => car.buses[bus]),
      forwards: controller.forwards,
      trims: controller.trims.map(trim => car.trims[trim]),
    }),
  })
}

data Campaign is Json { updates: List<ListedUpdate> }
data ListedUpdate is Json { controller: Text, bytes: Int, restart: Int, after: List<Text> }

// The JSON that a user would write for these updates.
pub fn campaign_of(car: Car, updates: [Update]) -> Text {
  json.encode(Campaign {
    updates: updates.map(update => ListedUpdate {
      controller: car.controllers[update.controller].name,
      bytes: update.bytes,
      restart: update.restart,
      after: update.after.map(id => car.controllers[id].name),
    }),
  })
}
