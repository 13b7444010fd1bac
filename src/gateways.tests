import ./samples

fn dependents_in(words: Str) -> List<Dependents> {
  car = samples.sketch(words)
  dependents(car, 0, routes.find(car, 0))
}

test "everything behind a lone gateway depends on it" {
  expect dependents_in("0 01* 12* 2") == [
    Dependents {},
    Dependents { carried: [2, 3], cut_off: [2, 3] },
    Dependents { carried: [3], cut_off: [3] },
    Dependents {},
  ]
}

test "a longer way around means that nobody is cut off" {
  expect dependents_in("0 01* 02* 21* 1")[1] == Dependents { carried: [4] }
}

test "a way around that doesn't forward is no help" {
  expect dependents_in("0 01* 01 1")[1] == Dependents { carried: [3], cut_off: [3] }
}

test "a gateway cuts off just those that are lost when it's taken out" (seed: Int) {
  car = samples.random_car(seed)
  for trim in 0..2 {
    before = routes.find(car, trim)
    for gateway, found in dependents(car, trim, before) {
      if gateway == car.modem { continue }
      var without = copy car
      without.controllers[gateway].trims = []
      var lost = List<Size>()
      for id, route in routes.find(without, trim).to_controller {
        if id != gateway and route is none and before.to_controller[id] is not none {
          lost.push(id)
        }
      }

      expect found.cut_off == lost
    }
  }
}
