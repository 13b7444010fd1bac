import ./samples

test "a long name is wrapped, and a long word widens the boxes" {
  var car = samples.sketch("0 0")
  short = Geometry(car, samples.quick_layout(car)).frame(0)
  car.controllers[1].name = "Rear Hochvoltbatteriemanagement unit"
  geometry = Geometry(car, samples.quick_layout(car))
  expect geometry.name_lines[1] == ["Rear", "Hochvoltbatteriemanagement", "unit"]
  expect geometry.frame(0).width > lettering.width("Hochvoltbatteriemanagement", name_size)
  expect geometry.frame(0).height == short.height + 2 * name_line_height
}

test "boxes are on the page, and clear of each other and of the bars" (seed: Int) {
  car = samples.random_car(seed)
  geometry = Geometry(car, samples.quick_layout(car))
  frames = car.all_controllers().map(id => geometry.frame(id))
  for id, frame in frames {
    expect margin < frame.left and frame.left + frame.width < geometry.page_width
    expect header_height < frame.top and frame.bottom() < geometry.map_bottom()

    // The proof that controllers are apart is about this rectangle, so it has to hold all of one.
    territory = geometry.territory(id)
    expect territory.left == frame.left < geometry.tap_x(id) < frame.left + territory.width
    expect territory.width == frame.width
    expect territory.top < frame.top and frame.bottom() <= territory.bottom()
    for bus in 0..car.buses.size {
      expect not frame.top <= geometry.bar_y(bus) <= frame.bottom()
      if car.joins(id, bus) {
        expect territory.top <= geometry.bar_y(bus) <= territory.bottom()
      }
    }

    for other in frames[..id] {
      expect (frame.left - other.left).abs() > frame.width
        or (frame.top - other.top).abs() > frame.height
    }
  }
}
