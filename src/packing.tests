import random
import ./samples

test "controllers in different rows share a column" {
  expect samples.quick_layout(samples.sketch("0 01* 1 1")).places.map(place => place.column)
    == [1, 0, 1, 2]
}

test "leaves go before the first link as asked, and then between the links" {
  car = samples.sketch("0 0 0 01 02")
  order = Order { buses: [0, 1, 2], links: [3, 4], leading: [1, 0, 0], gaps: [0, 0, 0, 0, 1] }
  expect pack(car, Wiring(car), order).places.map(place => place.column) == [0, 2, 4, 1, 3]
}

test "a leaf that fewer trims have is farther from the link, on either side" {
  var car = samples.sketch("01 0 0 1 1")
  car.controllers[1].trims = []
  car.controllers[3].trims = []
  order = Order { buses: [0, 1], links: [0], leading: [2, 0], gaps: [0, 0, 0, 0, 0] }
  expect pack(car, Wiring(car), order).places.map(place => place.column) == [2, 0, 1, 4, 3]
}

test "controllers on no bus get a row of their own" {
  layout = samples.quick_layout(samples.sketch("0 - -"))
  expect layout.row_count() == 2 and layout.places[2] == Place { column: 1, top: 1, bottom: 1 }
}

test "every order packs into a valid layout" (seed: Int) {
  car = samples.random_car(seed)
  wiring = Wiring(car)
  var order = first_order(car, wiring), rng = random.stream(seed, 1)
  rng.shuffle(edit order.buses)
  rng.shuffle(edit order.links)
  order.leading = wiring.leaves_on.map(leaves => rng.below(leaves.size + 1))
  for edit gap in order.gaps { gap = rng.below(3) }
  expect pack(car, wiring, order).is_valid(car)
}

test "a network without loops has no crossings" (seed: Int) {
  car = samples.random_tree(seed, 60)
  layout = samples.quick_layout(car)
  everyone = car.all_controllers()
  expect layout.is_valid(car)
  expect layout.crossings(car, everyone, layout.spans(car, everyone)).is_empty()
}
