import ./samples

// Counts crossings and columns of bar straight from the places.
fn flaws(car: Car, layout: Layout) -> (Int, Int) {
  var crossings = 0, bar_columns = 0
  for bus, row in layout.bus_rows {
    columns =
      car.all_controllers().filter(id => car.joins(id, bus)).map(id => layout.places[id].column)
    (some(first), some(last)) = (columns.min(), columns.max()) else continue
    bar_columns += last - first
    for id, place in layout.places {
      passes = place.top < row < place.bottom and not car.joins(id, bus)
      if passes and first < place.column < last { crossings += 1 }
    }
  }

  (crossings, bar_columns)
}

fn permutations(items: [Size]) -> List<List<Size>> {
  if items.is_empty() { return [[]] }
  items.flat_map(
    first => permutations(items.filter(item => item != first)).map(rest => [first] + rest)
  )
}

// A slow model: gives each controller a column of its own, and tries every order of rows and
// columns.
fn fewest_crossings(car: Car) -> Int {
  var fewest = Int.max_value()
  for bus_rows in permutations(List.filled_by(car.buses.size, row => row)) {
    for columns in permutations(car.all_controllers()) {
      places = car.all_controllers().map(id => {
        rows = car.controllers[id].buses.map(bus => bus_rows[bus])
        layout.Place { column: columns[id], top: rows.min() else 0, bottom: rows.max() else 0 }
      })

      fewest = min(fewest, flaws(car, Layout { bus_rows, places }).0)
      if fewest == 0 { return 0 }
    }
  }

  fewest
}

test "a tangled network gets the fewest crossings possible" {
  car = samples.sketch(
    each("01 02 03 12 13 23", "012 013 023 123 01", "012 03 13 23 01", "01 12 23 30 02 0")
  )
  expect flaws(car, arrange(car)).0 == fewest_crossings(car)
}

test "any small network gets the fewest crossings possible" {
  car = samples.random_car(each(0..40), max_buses: 4, max_controllers: 6)
  expect flaws(car, arrange(car)).0 == fewest_crossings(car)
}

test "the bars of a small network without loops have no slack" {
  car = samples.sketch("0 0123* 0 1 1 14* 2 2 2 3 35* 4 4 5")
  taps = car.controllers.sum(controller => controller.buses.size)
  expect flaws(car, arrange(car)) == (0, taps - car.buses.size)
}

test "the search keeps a network without loops free of crossings, even with islands" (seed: Int) {
  set_time_limit(120s)
  var car = samples.random_tree(seed, 10)
  car.controllers[seed.floor_mod(10)].buses = []
  expect flaws(car, arrange(car)).0 == 0
}

test "the modem's bus goes at the top" {
  expect arrange(samples.sketch("2 21* 10* 0")).bus_rows == [2, 1, 0]
}

test "a real car has no crossings, and its bars have no slack" {
  car = samples.kestrel()
  taps = car.controllers.sum(controller => controller.buses.size)
  expect flaws(car, arrange(car)) == (0, taps - car.buses.size)
}
