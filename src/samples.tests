// Cars for the other modules' tests.
import random
import ./car { Car, Controller }
import ./layout { Layout }
import ./listing
import ./packing

const small_listing: Str = embed "../examples/small.json"
const kestrel_listing: Str = embed "../examples/kestrel.json"

pub fn small() -> Car { listing.parse(small_listing) }
pub fn kestrel() -> Car { listing.parse(kestrel_listing) }

// Builds a car with one trim from words such as "0 01* 1". Each is a controller, with a digit for
// each bus that it joins and a star if it forwards. The first is the modem.
pub fn sketch(words: Str) -> Car {
  var controllers = List<Controller>(), bus_count = 0
  for word in words.words() {
    var buses = List<Size>()
    for byte in word.bytes {
      bus = byte.to_digit(10) else continue
      buses.push(bus)
      bus_count = max(bus_count, bus + 1)
    }

    controllers.push(Controller {
      name: "C{controllers.size}",
      buses,
      forwards: word.has('*'),
      trims: [0],
    })
  }

  Car { model: "Sketch", trims: ["T0"], buses: bus_names(bus_count), controllers, modem: 0 }
}

// A car with two trims and any shape of network, which may have loops, islands and empty buses.
pub fn random_car(seed: Int, max_buses: Int = 7, max_controllers: Int = 14) -> Car {
  var rng = random.new(seed)
  buses = List<Size>.filled_by(rng.between(0, max_buses), bus => bus)
  var controllers = List<Controller>()
  for id in 0..rng.between(1, max_controllers) {
    bus_count = [0, 1, 1, 1, 2, 2, 2, 2, 3][rng.below(9)]
    controllers.push(Controller {
      name: "C{id}",
      buses: rng.sample(buses, bus_count),
      forwards: rng.chance(0.7),
      trims: if rng.chance(0.8) { [0, 1] } else { [rng.below(2)] },
    })
  }

  modem = rng.below(controllers.size)
  Car { model: "Random", trims: ["T0", "T1"], buses: bus_names(buses.size), controllers, modem }
}

fn bus_names(count: Size) -> List<Text> { List.filled_by(count, bus => "B{bus}") }

// A car whose network has no loops: each controller joins one of the buses so far, and perhaps some
// new ones.
pub fn random_tree(seed: Int, controller_count: Size) -> Car {
  var rng = random.new(seed), controllers = List<Controller>(), bus_count = 1
  for id in 0..controller_count {
    var buses: List<Size> = [rng.below(bus_count)]
    for _ in 0..[0, 0, 0, 1, 1, 3][rng.below(6)] {
      buses.push(bus_count)
      bus_count += 1
    }

    rng.shuffle(edit buses)
    controllers.push(Controller { name: "C{id}", buses, forwards: true, trims: [0] })
  }

  rng.shuffle(edit controllers)
  Car { model: "Tree", trims: ["T0"], buses: bus_names(bus_count), controllers, modem: 0 }
}

// A layout that's quick to make, and that usually has crossings if the network has loops.
pub fn quick_layout(car: Car) -> Layout {
  wiring = packing.Wiring(car)
  packing.pack(car, wiring, packing.first_order(car, wiring))
}
