import ./samples

fn sheet_of(car: Car, trim: TrimId) -> Sheet { Sheet(car, samples.quick_layout(car), trim) }

test "roles differ from trim to trim" {
  expect sheet_of(samples.small(), 0).roles
    == [:modem, :endpoint, :sole_gateway, :endpoint, :absent, :unreachable]
  expect sheet_of(samples.small(), 1).roles
    == [:modem, :endpoint, :sole_gateway, :endpoint, :sole_gateway, :endpoint]
}

test "of two gateways side by side, one is used and one is spare" {
  sheet = sheet_of(samples.sketch("0 01* 01* 1"), 0)
  expect sheet.roles == [:modem, :gateway, :spare_gateway, :endpoint]
  expect sheet.dots.map(dot => dot.flow)
    == [:onto_bus, :from_bus, :onto_bus, :from_bus, :unused, :from_bus]
}

test "a controller on one bus isn't a spare gateway, even if it can forward" {
  expect sheet_of(samples.sketch("0 0*"), 0).roles == [:modem, :endpoint]
}

test "without the modem, everything is unreachable" {
  var car = samples.sketch("0 01* 1")
  car.controllers[0].trims = []
  expect sheet_of(car, 0).roles == [:absent, :unreachable, :unreachable]
}

test "the connections that are marked as used are those that the routes take" (seed: Int) {
  sheet = sheet_of(samples.random_car(seed), 0)
  var taken = Set<Dot>()
  for target, found in sheet.routes.to_controller {
    route = found else continue
    for at, hop in route {
      receiver = if at + 1 < route.size { route[at + 1].sender } else { target }
      taken.add(Dot { controller: hop.sender, bus: hop.bus, flow: :onto_bus })
      taken.add(Dot { controller: receiver, bus: hop.bus, flow: :from_bus })
    }
  }

  expect Set.of(sheet.dots.filter(dot => dot.flow != :unused)) == taken
}

// Each of a spare's buses needs a neighbor, which may be the modem, and may be the same on both.
test "a spare gateway has company on at least two buses" {
  expect sheet_of(samples.sketch("01 01*"), 0).roles[1] == :spare_gateway
  expect sheet_of(samples.sketch("0 012* 02"), 0).roles[1] == :spare_gateway
  expect sheet_of(samples.sketch("0 012* 0 0"), 0).roles[1] == :endpoint
}

test "a spare's tap leads along two bars to other controllers' dots" (seed: Int) {
  car = samples.random_lineup(seed)
  for trim in 0..car.trims.size {
    sheet = sheet_of(car, trim)
    for id, role in sheet.roles {
      if role != :spare_gateway { continue }
      others = sheet.dots.filter(dot => dot.controller != id and car.joins(id, dot.bus))
      expect Set.of(others.map(dot => dot.bus)).size >= 2
    }
  }
}
