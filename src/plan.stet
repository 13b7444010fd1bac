// Plans a campaign for one trim.
import ./car { Car, ControllerId, TrimId }
import ./circles
import ./routes { Route }
import ./schedule { Times }
import ./traffic { Job }
import ./update { Update }

// An update that this trim plans, before it has any times. The position is its own in the campaign.
data Turn { job: Job, position: Size }

// A turn, with the times that it got.
pub data Row { job: Job, position: Size, times: Times }

// A planned update, and those in its `after` that the trim leaves out, in campaign order.
pub data DroppedWait { controller: ControllerId, left_out: List<ControllerId> }

pub data Plan {
  rows: List<Row>,                   // by start, and then in campaign order
  unreachable: List<ControllerId>,   // in campaign order
  dropped_waits: List<DroppedWait>,  // in campaign order
}

// In this order, the rows go slowest route first, with ties in campaign order, and have the times
// that come of taking turns that way.
pub spec fn take_turns(car: Car, rows: [Row]) -> Bool {
  schedule.follows_rules(car, rows.map(row => row.job), rows.map(row => row.times))
    and every at in 1..rows.size {
      (first, second) = (rows[at - 1], rows[at])
      gain = routes.speed_of(car, second.job.route) - routes.speed_of(car, first.job.route)
      gain > 0 or (gain == 0 and first.position < second.position)
    }
}

pub spec fn is_planned(job: Job, updates: [Update], to_controller: [Route?]) -> Bool {
  updates.has(job.update)
    and to_controller.get(job.update.controller) is some(some(route))
    and route == job.route
}

pub spec fn reports(waits: [DroppedWait], controller: Int, awaited: Int) -> Bool {
  any wait in waits {
    wait.controller == controller and any id in wait.left_out { id == awaited }
  }
}

// Fails if `after` has a gateway go before an update that passes through it, even indirectly.
pub fn Plan.new(car: Car, trim: TrimId, updates: [Update]) -> Plan {
  // The rows are for just those updates that have a route on this trim's map, and follow it.
  claim if succeeds {
    every row in result.rows {
      updates.get(row.position) == row.job.update
        and routes.find(car, trim).to_controller.get(row.job.update.controller) is some(some(route))
        and route == row.job.route
    }
  }

  claim if succeeds {
    every position, update in updates {
      if routes.find(car, trim).to_controller.get(update.controller) is some(some(_)) {
        any row in result.rows { row.position == position }
      }
    }
  }

  // The times are those of a second-by-second run in which the updates take turns, slowest route
  // first. No bus is overloaded, each sends exactly its bytes, and none holds any back without
  // cause.
  claim if succeeds {
    any turns: List<Row> {
      is_permutation(turns, result.rows) and take_turns(car, turns)
    }
  }

  // No gateway, nor the modem, starts its update while another still depends on it.
  claim if succeeds {
    every gateway in result.rows {
      every row in result.rows {
        if schedule.passes_through(row.job, gateway.job.update.controller) {
          row.times.done <= gateway.times.start
        }
      }
    }
  }

  // No update starts until every planned update that its `after` names is done.
  claim if succeeds {
    every row in result.rows {
      every other in result.rows {
        if row.job.update.after.has(other.job.update.controller) {
          other.times.done <= row.times.start
        }
      }
    }
  }

  // For each update that a planned one is after, the plan waits for it or says that it doesn't.
  claim if succeeds {
    every row in result.rows {
      every awaited in updates {
        if row.job.update.after.has(awaited.controller) {
          reports(result.dropped_waits, row.job.update.controller, awaited.controller)
            or any other in result.rows {
              other.job.update == awaited and other.times.done <= row.times.start
            }
        }
      }
    }
  }

  // And it never says that of an update that it carries out.
  claim if succeeds {
    every wait in result.dropped_waits {
      every row in result.rows { not wait.left_out.has(row.job.update.controller) }
    }
  }

  // It only fails if some of the updates that this trim plans could never start.
  claim if fails {
    any stuck: List<Job> {
      schedule.is_deadlock(stuck) and every job in stuck {
        is_planned(job, updates, routes.find(car, trim).to_controller)
      }
    }
  }

  found = routes.find(car, trim).to_controller
  turns = in_turn_order(car, updates, found)
  rows = with_times(car, turns) catch deadlock {
    fail circles.mistake_in_trim(car, trim, deadlock.circle)
  }

  Plan {
    rows: rows.sorted_by(row => (row.times.start, row.position)),
    unreachable: unreachable(car, trim, updates, found),
    dropped_waits: dropped_waits(updates, found),
  }
}

// The turns are for just those updates that have a route, and follow it.
spec fn are_routed(turns: [Turn], updates: [Update], to_controller: [Route?]) -> Bool {
  follow_routes = every turn in turns {
    updates.get(turn.position) == turn.job.update
      and to_controller.get(turn.job.update.controller) is some(some(route))
      and route == turn.job.route
  }

  follow_routes and every position, update in updates {
    if to_controller.get(update.controller) is some(some(_)) {
      any turn in turns { turn.position == position }
    }
  }
}

fn routed(updates: [Update], to_controller: [Route?]) -> List<Turn> {
  claim are_routed(result, updates, to_controller)

  // No update has two turns.
  claim every j in 0..result.size {
    every i in 0..j { result[i].position != result[j].position }
  }

  var turns = List<Turn>()
  for position, update in updates {
    if to_controller[update.controller] is some(route) {
      turns.push(Turn { job: Job { update, route }, position })
    }
  }

  turns
}

// The slowest route goes first, with ties in campaign order.
fn in_turn_order(car: Car, updates: [Update], to_controller: [Route?]) -> List<Turn> {
  claim are_routed(result, updates, to_controller)
  claim every at in 1..result.size {
    (first, second) = (result[at - 1], result[at])
    gain = routes.speed_of(car, second.job.route) - routes.speed_of(car, first.job.route)
    gain > 0 or (gain == 0 and first.position < second.position)
  }

  var turns = routed(updates, to_controller)
  turns.sort_by(turn => (routes.speed(car, turn.job.route), turn.position))
  turns
}

// Gives each turn its times. The claims restate those of `schedule.run`, in terms of rows.
fn with_times(car: Car, turns: [Turn]) -> List<Row> {
  proved require every turn in turns {
    traffic.repeats_no_bus(turn.job.route) and schedule.leaves_modem(car, turn.job)
  }

  claim if succeeds {
    result.size == turns.size and every at, turn in turns {
      result[at].job == turn.job and result[at].position == turn.position
    }
  }

  claim if succeeds {
    schedule.follows_rules(car, result.map(row => row.job), result.map(row => row.times))
  }

  claim if succeeds {
    every first in result {
      every second in result {
        if schedule.awaits(second.job, first.job) { first.times.done <= second.times.start }
      }
    }
  }

  claim if fails {
    any stuck: List<Job> {
      schedule.is_deadlock(stuck) and every job in stuck {
        any turn in turns { turn.job == job }
      }
    }
  }

  jobs = turns.map(turn => turn.job)
  times = schedule.run(car, jobs)
  List.filled_by(turns.size, at => Row {
    job: jobs[at],
    position: turns[at].position,
    times: times[at],
  })
}

fn unreachable(
  car: Car,
  trim: TrimId,
  updates: [Update],
  to_controller: [Route?],
) -> List<ControllerId> {
  updates
    .map(update => update.controller)
    .filter(id => to_controller[id] is none and car.is_fitted(id, trim))
}

spec fn is_dropped(update: Update, awaited: ControllerId, to_controller: [Route?]) -> Bool {
  update.after.has(awaited)
    and to_controller.get(update.controller) is some(some(_))
    and to_controller.get(awaited) is some(none)
}

fn dropped_waits(updates: [Update], to_controller: [Route?]) -> List<DroppedWait> {
  claim every update in updates {
    every awaited in updates {
      if is_dropped(update, awaited.controller, to_controller) {
        reports(result, update.controller, awaited.controller)
      }
    }
  }

  claim every wait in result {
    every id in wait.left_out { to_controller.get(id) is some(none) }
  }

  unplanned = updates.map(update => update.controller).filter(id => to_controller[id] is none)
  var waits = List<DroppedWait>()
  for update in updates {
    if to_controller[update.controller] is none { continue }
    left_out = unplanned.filter(id => update.after.has(id))
    if not left_out.is_empty() {
      waits.push(DroppedWait { controller: update.controller, left_out })
    }
  }

  waits
}

pub fn Plan.total(self) -> Int { @rows.map(row => row.times.done).max() else 0 }
