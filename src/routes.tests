import ./samples

// The gateways on the route to each controller.
fn gateways_in(words: Str, speeds: List<Speed>? = none) -> List<List<Size>?> {
  car = Car { ..samples.sketch(words), speeds }
  find(car, 0).to_controller.map(found => found.map(route => gateways_on(route)))
}

test "a route lists each sender and each bus" {
  expect find(samples.small(), 1).to_controller[5]
    == some([Hop { sender: 0, bus: 0 }, Hop { sender: 2, bus: 1 }, Hop { sender: 4, bus: 2 }])
}

test "a trim that lacks a gateway can't use it" {
  expect find(samples.small(), 0).to_controller[5] is none
}

test "a controller that doesn't forward is reached, but nothing is reached through it" {
  expect gateways_in("0 01 1") == [some([]), some([]), none]
}

test "the modem sends on all of its buses" {
  expect gateways_in("01 0 1") == [some([]), some([]), some([])]
}

test "a short way wins over one that's listed first" {
  expect gateways_in("0 01* 12* 02* 2")[4] == some([3])
}

test "in a tie, a bus is fed by the gateway that's listed first" {
  expect gateways_in("0 01* 01* 1")[3] == some([1])
}

test "with speeds, it's fed by the fastest route, and a controller takes its fastest bus" {
  expect gateways_in("01 02* 12* 2", speeds: some([5, 9, 9]))[3] == some([2])
  expect gateways_in("0 01* 02* 12", speeds: some([9, 5, 6]))[3] == some([2])
}

test "routes that are held to the same speed by one bus still tie" {
  expect gateways_in("01 02* 12* 2", speeds: some([5, 9, 5]))[3] == some([1])
  expect gateways_in("0 01* 02* 12", speeds: some([5, 6, 9]))[3] == some([1])
}

test "a short route wins over a faster one" {
  expect gateways_in("01 12* 20", speeds: some([1, 9, 9]))[2] == some([])
}

// A slow model: tries every chain of distinct controllers from the modem, in which each shares a
// bus with the next, and notes the fewest steps to each.
fn explore(car: Car, trim: TrimId, chain: [Size], edit fewest: List<Int?>) {
  last = chain[chain.size - 1]
  if not car.controllers[last].trims.has(trim) { return }
  fewest[last] = min(fewest[last] else chain.size, chain.size - 1)
  if chain.size > 1 and not car.controllers[last].forwards { return }
  for next, controller in car.controllers {
    if not chain.has(next) and controller.buses.any(bus => car.controllers[last].buses.has(bus)) {
      explore(car, trim, chain + [next], edit fewest)
    }
  }
}

test "routes are as short as a search of every chain finds" (seed: Int) {
  car = samples.random_car(seed, max_controllers: 8)
  for trim in 0..2 {
    var fewest = List<Int?>.filled(car.controllers.size, none)
    explore(car, trim, [car.modem], edit fewest)
    expect find(car, trim).to_controller.map(found => found.map(route => Int(route.size))) == fewest
  }
}
