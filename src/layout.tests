import ./samples

// Controller 1 joins the top and bottom buses, and passes between the two on the middle one.
const three_buses = samples.sketch("1 02 1")

fn layout_with(link: Place, bus_rows: [Size] = [0, 1, 2]) -> Layout {
  places = [Place { column: 0, top: 1, bottom: 1 }, link, Place { column: 2, top: 1, bottom: 1 }]
  Layout { bus_rows, places }
}

test "a tap crosses a bar only between the ends that are drawn" {
  layout = layout_with(Place { column: 1, top: 0, bottom: 2 })
  expect layout.spans(three_buses, [0, 1, 2])[1] == Span { first: 0, last: 2 }
  expect layout.crossings(three_buses, [0, 1, 2], layout.spans(three_buses, [0, 1, 2]))
    == [Crossing { controller: 1, bus: 1 }]
  expect layout.crossings(three_buses, [0, 1], layout.spans(three_buses, [0, 1])).is_empty()
}

test "the check refuses a tap through a box, a short tap and a shared row" {
  expect layout_with(Place { column: 1, top: 0, bottom: 2 }).is_valid(three_buses)
  expect not layout_with(Place { column: 2, top: 0, bottom: 2 }).is_valid(three_buses)
  expect not layout_with(Place { column: 1, top: 0, bottom: 1 }).is_valid(three_buses)
  expect not layout_with(Place { column: 1, top: 1, bottom: 2 }).is_valid(three_buses)
  expect not layout_with(Place { column: 1, top: 0, bottom: 0 }, [0, 1, 0]).is_valid(three_buses)
}
