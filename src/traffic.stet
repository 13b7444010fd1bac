// Shares out one second of the buses' room among the updates that want it.
import ./campaign { Update }
import ./car { Car }
import ./routes { Hop, Route }

// An update, with the route that it follows in one trim.
pub data Job { update: Update, route: Route }

// Returns how many of its wanted bytes each job sends, when they take turns in this order.
pub fn share(car: Car, jobs: [Job], wanted: [Size]) -> List<Size> {
  var room = List<Size>.filled_by(car.buses.size, bus => car.speed(bus))
  var rates = List<Size>()
  for at, job in jobs { rates.push(take_turn(edit room, job.route, wanted[at])) }
  rates
}

// Sends as much as every bus on the route has room for, and uses that room on all of them.
fn take_turn(edit room: [Size], route: [Hop], wanted: Size) -> Size {
  var rate = wanted
  for hop in route {
    if rate == 0 { return 0 }  // Most jobs are waiting or finished, and their routes may be long.
    rate = min(rate, room[hop.bus])
  }

  for hop in route { room[hop.bus] -= rate }
  rate
}
