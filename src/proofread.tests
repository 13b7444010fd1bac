// Checks a finished sheet against the car that it shows, whichever layout it was drawn with.
import ./car { Car, TrimId }
import ./routes
import ./svg { arrow_buses, bus_at, captions, elements, groups, wires }

// A controller's tap has a dot on each bus that it joins, and there are no others.
pub fn dots(car: Car, trim: TrimId, sheet: Str) {
  circles = elements(sheet, "circle")
  var dot_count = 0
  for id, group in groups(sheet, "controller") {
    controller = car.controllers[id]
    expect elements(group, "text")[0].text == controller.name
    own = wires(group)
    touched = circles
      .filter(
        dot => own.any(tap => tap.x == dot.at("cx") and tap.top <= dot.at("cy") <= tap.bottom)
      )
      .map(dot => bus_at(sheet, dot.at("cx"), dot.at("cy")) else "no bus")
    joined = if controller.trims.has(trim) {
      controller.buses.map(bus => car.buses[bus])
    } else {
      []
    }

    expect touched.sorted() == joined.sorted()
    dot_count += joined.size
  }

  expect circles.size == dot_count
}

// A tap starts at its box, and hops over just the bars that it doesn't join.
pub fn taps(car: Car, sheet: Str) {
  bars = groups(sheet, "bus").flat_map(bus => elements(bus, "line"))
  for id, group in groups(sheet, "controller") {
    box = elements(group, "rect")[0]
    joined = car.controllers[id].buses.map(bus => car.buses[bus])
    for wire in wires(group) {
      expect wire.x == box.at("x") + box.at("width") / 2
      expect wire.bottom == box.at("y") or wire.top == box.at("y") + box.at("height")
      passed = bars.map(bar => bar.at("y1")).filter(y => {
        wire.top <= y <= wire.bottom
          and bus_at(sheet, wire.x, y) is some(bus)
          and not joined.has(bus)
      })

      expect Set.of(wire.hops) == Set.of(passed)
    }
  }
}

// Just the controllers that have no route are marked unreachable.
pub fn unreachable_marks(car: Car, trim: TrimId, sheet: Str) {
  found = routes.find(car, trim).to_controller
  for id, caption in captions(sheet) {
    expect (caption == "UNREACHABLE") == (car.is_fitted(id, trim) and found[id] is none)
  }
}

// Following the arrows back from a controller retraces its route.
pub fn arrows(car: Car, trim: TrimId, sheet: Str) {
  controllers = groups(sheet, "controller")
  for target, found in routes.find(car, trim).to_controller {
    var at = target
    for hop in reverse (found else []) {
      bus = car.buses[hop.bus]
      expect arrow_buses(sheet, controllers[at], points_out: false) == [bus]
      expect car.all_controllers()
          .filter(id => arrow_buses(sheet, controllers[id], points_out: true).has(bus))
        == [hop.sender]
      at = hop.sender
    }

    expect arrow_buses(sheet, controllers[at], points_out: false).is_empty()
  }
}
