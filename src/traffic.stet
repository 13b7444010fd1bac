// Shares out one second of the buses' room among the updates that want it.
import ./car { Car, bus_speed }
import ./routes { Hop, Route }
import ./update { Update }

// An update, with the route that it follows in one trim.
pub data Job { update: Update, route: Route }

pub spec fn uses_bus(route: [Hop], bus: Int) -> Bool {
  any hop in route { hop.bus == bus }
}

pub spec fn repeats_no_bus(route: [Hop]) -> Bool {
  every j in 0..route.size {
    every i in 0..j { route[i].bus != route[j].bus }
  }
}

// The bytes that a bus carries in a second in which the first few jobs send at these rates.
pub spec fn load(jobs: [Job], rates: [Size], bus: Int) -> Int {
  rate = rates.last() else return 0
  at = rates.size - 1
  own = if jobs.get(at) is some(job) and uses_bus(job.route, bus) { rate } else { 0 }
  load(jobs, rates[..at], bus) + own
}

pub spec fn overloads_no_bus(car: Car, jobs: [Job], rates: [Size]) -> Bool {
  every bus in 0..car.buses.size { load(jobs, rates, bus) <= bus_speed(car, bus) }
}

// After this job's turn, some bus on its route is full.
pub spec fn is_out_of_room(car: Car, jobs: [Job], rates: [Size], at: Int) -> Bool {
  0 <= at < jobs.size and at < rates.size and any hop in jobs[at].route {
    load(jobs, rates[..at + 1], hop.bus) == bus_speed(car, hop.bus)
  }
}

// Returns how many of its wanted bytes each job sends, when they take turns in this order.
pub fn share(car: Car, jobs: [Job], wanted: [Size]) -> List<Size> {
  proved require every job in jobs { repeats_no_bus(job.route) }
  proved require wanted.size == jobs.size
  claim result.size == jobs.size and overloads_no_bus(car, jobs, result)
  claim every at, rate in result {
    rate == wanted[at] or (rate < wanted[at] and is_out_of_room(car, jobs, result, at))
  }

  var room = List<Size>.filled_by(car.buses.size, bus => car.speed(bus))
  var rates = List<Size>()
  for at, job in jobs {
    invariant rates.size == at and room.size == car.buses.size
    invariant every bus in 0..room.size {
      room[bus] == bus_speed(car, bus) - load(jobs, rates, bus)
    }

    rates.push(take_turn(edit room, job.route, wanted[at]))
  }

  rates
}

// Sends as much as every bus on the route has room for, and uses that room on all of them.
fn take_turn(edit room: [Size], route: [Hop], wanted: Size) -> Size {
  proved require repeats_no_bus(route)
  claim room.size == (old room).size
  claim every bus in 0..room.size {
    room[bus] == (old room)[bus] - if uses_bus(route, bus) { result } else { 0 }
  }

  claim result == wanted or (result < wanted and any hop in route { room.get(hop.bus) == 0 })

  var rate = wanted
  for hop in route {
    invariant rate == wanted or (rate < wanted and any full in route { room.get(full.bus) == rate })

    if rate == 0 { return 0 }  // Most jobs are waiting or finished, and their routes may be long.
    rate = min(rate, room[hop.bus])
  }

  for hop in route { room[hop.bus] -= rate }
  rate
}
