// Where everything is on the grid that all of a model's sheets share. Each bus has a row. A
// controller hangs below its highest bus, and its tap runs down its column to its lowest.
import ./car { BusId, Car, ControllerId }

// A controller and its tap take up this column in every row from top to bottom.
pub data Place { column: Size, top: Size, bottom: Size }

// Controllers that join no bus go in an extra row, below the last bus.
pub data Layout { bus_rows: List<Size>, places: List<Place> }

// The columns of the first and the last tap on a bus.
pub data Span { first: Size, last: Size }

// A tap that passes over the bar of a bus which it doesn't join.
pub data Crossing { controller: ControllerId, bus: BusId }

pub fn Layout.column_count(self) -> Int { @places.map(place => place.column + 1).max() else 0 }

pub fn Layout.row_count(self) -> Int {
  @bus_rows.size + if @places.any(place => place.top == @bus_rows.size) { 1 } else { 0 }
}

// The span of each bus's bar when these controllers are drawn, or none if it has none of them.
pub fn Layout.spans(self, car: Car, drawn: [ControllerId]) -> List<Span?> {
  var spans = List<Span?>.filled(car.buses.size, none)
  for id in drawn {
    column = @places[id].column
    for bus in car.controllers[id].buses {
      span = spans[bus] else Span { first: column, last: column }
      spans[bus] = Span { first: min(span.first, column), last: max(span.last, column) }
    }
  }

  spans
}

// Lists the crossings by controller, and then from top to bottom.
pub fn Layout.crossings(self, car: Car, drawn: [ControllerId], spans: [Span?]) -> List<Crossing> {
  var bus_in_row = List<BusId>.filled(@bus_rows.size, 0)
  for bus, row in @bus_rows { bus_in_row[row] = bus }

  var crossings = List<Crossing>()
  for controller in drawn {
    place = @places[controller]
    for row in place.top + 1..place.bottom {
      bus = bus_in_row[row]
      span = spans[bus] else continue
      if span.first < place.column < span.last and not car.joins(controller, bus) {
        crossings.push(Crossing { controller, bus })
      }
    }
  }

  crossings
}

pub spec fn share_a_cell(a: Place, b: Place) -> Bool {
  a.column == b.column and a.top <= b.bottom and b.top <= a.bottom
}

// It's within the rows that the sheet has, and covers those of all the controller's buses.
pub spec fn Layout.reaches_buses(self, car: Car, id: ControllerId) -> Bool {
  place = @places[id]
  place.top <= place.bottom <= @bus_rows.size
    and (place.bottom < @bus_rows.size or place.top == place.bottom)
    and every bus in car.controllers[id].buses { place.top <= @bus_rows[bus] <= place.bottom }
}

// Checks that each bus has a row to itself, that each tap reaches all of its buses, and that no two
// controllers share a cell.
pub fn Layout.is_valid(self, car: Car) -> Bool {
  claim if result {
    @places.size == car.controllers.size
      and @bus_rows.size == car.buses.size
      and every id, place in @places {
        @reaches_buses(car, id) and every other in @places[..id] { not share_a_cell(place, other) }
      }
  }

  // If two bars shared a row, a dot on one would look like a connection to the other.
  claim if result {
    every bus, row in @bus_rows { row < car.buses.size and not @bus_rows[..bus].has(row) }
  }

  if @places.size != car.controllers.size { return false }
  if @bus_rows.sorted() != List<Size>.filled_by(car.buses.size, row => row) { return false }

  var taken = Set<(Int, Int)>()
  for id, place in @places {
    invariant every done in 0..id {
      @reaches_buses(car, done)
        and (every other in @places[..done] { not share_a_cell(@places[done], other) })
        and every row in @places[done].top..=@places[done].bottom {
          taken.has((row, @places[done].column))
        }
    }

    rows = car.controllers[id].buses.map(bus => @bus_rows[bus])
    if place.top != (rows.min() else car.buses.size) { return false }
    if place.bottom != (rows.max() else car.buses.size) { return false }
    prove @reaches_buses(car, id)
    spec before = taken
    for row in place.top..place.bottom + 1 {
      invariant every cell in before { taken.has(cell) }
      invariant every done in place.top..row {
        taken.has((done, place.column)) and not before.has((done, place.column))
      }

      if not taken.add((row, place.column)) { return false }
    }

    prove every other in @places[..id] { not share_a_cell(place, other) } by {
      prove if share_a_cell(place, other) { before.has((max(place.top, other.top), place.column)) }
    }
  }

  true
}
