// Plans a campaign for one trim.
import ./car { Car, ControllerId, TrimId }
import ./circles
import ./routes { Route }
import ./schedule { Times }
import ./traffic { Job }
import ./update { Update }

// The position is the update's in the campaign.
pub data Row { job: Job, position: Size, times: Times = Times {} }

// A planned update, and those in its `after` that the trim leaves out, in campaign order.
pub data DroppedWait { controller: ControllerId, left_out: List<ControllerId> }

pub data Plan {
  rows: List<Row>,                   // by start, and then in campaign order
  unreachable: List<ControllerId>,   // in campaign order
  dropped_waits: List<DroppedWait>,  // in campaign order
}

// In this order, the rows go slowest route first, with ties in campaign order, and have the times
// that come of taking turns that way.
pub spec fn take_turns(car: Car, rows: [Row]) -> Bool {
  schedule.follows_rules(car, rows.map(row => row.job), rows.map(row => row.times))
    and every at in 1..rows.size {
      (first, second) = (rows[at - 1], rows[at])
      gain = routes.speed_of(car, second.job.route) - routes.speed_of(car, first.job.route)
      gain > 0 or (gain == 0 and first.position < second.position)
    }
}

pub spec fn is_planned(job: Job, updates: [Update], to_controller: [Route?]) -> Bool {
  updates.has(job.update)
    and to_controller.get(job.update.controller) is some(some(route))
    and route == job.route
}

pub spec fn reports(waits: [DroppedWait], controller: Int, awaited: Int) -> Bool {
  any wait in waits {
    wait.controller == controller and any id in wait.left_out { id == awaited }
  }
}

// Fails if `after` has a gateway go before an update that passes through it, even indirectly.
pub fn Plan.new(car: Car, trim: TrimId, updates: [Update]) -> Plan {
  // The rows are for just those updates that have a route on this trim's map, and follow it.
  claim if succeeds {
    every row in result.rows {
      updates.get(row.position) == row.job.update
        and routes.find(car, trim).to_controller.get(row.job.update.controller) is some(some(route))
        and route == row.job.route
    }
  }

  claim if succeeds {
    every position, update in updates {
      if routes.find(car, trim).to_controller.get(update.controller) is some(some(_)) {
        any row in result.rows { row.position == position }
      }
    }
  }

  claim if succeeds {
    any turns: List<Row> {
      is_permutation(turns, result.rows) and take_turns(car, turns)
    }
  }

  // No gateway, nor the modem, starts its update while another still depends on it.
  claim if succeeds {
    every gateway in result.rows {
      every row in result.rows {
        if schedule.passes_through(row.job, gateway.job.update.controller) {
          row.times.done <= gateway.times.start
        }
      }
    }
  }

  // No update starts until every planned update that its `after` names is done.
  claim if succeeds {
    every row in result.rows {
      every other in result.rows {
        if row.job.update.after.has(other.job.update.controller) {
          other.times.done <= row.times.start
        }
      }
    }
  }

  // For each update that a planned one is after, the plan waits for it or says that it doesn't.
  claim if succeeds {
    every row in result.rows {
      every awaited in updates {
        if row.job.update.after.has(awaited.controller) {
          reports(result.dropped_waits, row.job.update.controller, awaited.controller)
            or any other in result.rows {
              other.job.update == awaited and other.times.done <= row.times.start
            }
        }
      }
    }
  }

  // And it never says that of an update that it carries out.
  claim if succeeds {
    every wait in result.dropped_waits {
      every row in result.rows { not wait.left_out.has(row.job.update.controller) }
    }
  }

  // It only fails if some of the updates that this trim plans could never start.
  claim if fails {
    any stuck: List<Job> {
      schedule.is_deadlock(stuck) and every job in stuck {
        is_planned(job, updates, routes.find(car, trim).to_controller)
      }
    }
  }

  found = routes.find(car, trim).to_controller
  var rows = List<Row>(), unreachable = List<ControllerId>()
  for position, update in updates {
    invariant every row in rows {
      row.position < position
        and updates[row.position] == row.job.update
        and found.get(row.job.update.controller) is some(some(route))
        and route == row.job.route
    }

    invariant every j in 0..rows.size {
      every i in 0..j { rows[i].position != rows[j].position }
    }

    invariant every seen in 0..position {
      if found.get(updates[seen].controller) is some(some(_)) {
        any row in rows { row.position == seen }
      }
    }

    if found[update.controller] is some(route) {
      rows.push(Row { job: Job { update, route }, position })
    } else if car.is_fitted(update.controller, trim) {
      unreachable.push(update.controller)
    }
  }

  rows.sort_by(row => (routes.speed(car, row.job.route), row.position))
  prove every at in 1..rows.size { rows[at - 1].position != rows[at].position }
  prove every at in 1..rows.size {
    gain = routes.speed_of(car, rows[at].job.route) - routes.speed_of(car, rows[at - 1].job.route)
    gain > 0 or (gain == 0 and rows[at - 1].position < rows[at].position)
  }

  prove every position, update in updates {
    if found.get(update.controller) is some(some(_)) {
      any row in rows { row.position == position }
    }
  }

  jobs = rows.map(row => row.job)
  times = schedule.run(car, jobs) catch deadlock {
    prove every job in jobs { is_planned(job, updates, found) }
    fail circles.mistake_in_trim(car, trim, deadlock.circle)
  }

  timed = List.filled_by(rows.size, at => Row { ..rows[at], times: times[at] })
  prove timed.map(row => row.job) == jobs and timed.map(row => row.times) == times
  prove take_turns(car, timed)
  prove every at, row in rows { timed[at].position == row.position }
  prove every first in timed {
    every second in timed {
      if schedule.awaits(second.job, first.job) { first.times.done <= second.times.start }
    }
  }

  prove every position, update in updates {
    if found.get(update.controller) is some(some(_)) {
      any row in timed { row.position == position }
    }
  }

  spec turns = timed
  by_start = timed.sorted_by(row => (row.times.start, row.position))
  prove every row in by_start { turns.has(row) }
  prove every row in turns { by_start.has(row) }
  prove every row in by_start { updates.get(row.position) == row.job.update }

  // So an update that a row is after has a row too, unless it has no route.
  prove every update in updates {
    found.get(update.controller) is some(none) or any row in by_start { row.job.update == update }
  }

  Plan { rows: by_start, unreachable, dropped_waits: dropped_waits(updates, found) }
}

spec fn is_dropped(update: Update, awaited: ControllerId, to_controller: [Route?]) -> Bool {
  update.after.has(awaited)
    and to_controller.get(update.controller) is some(some(_))
    and to_controller.get(awaited) is some(none)
}

fn dropped_waits(updates: [Update], to_controller: [Route?]) -> List<DroppedWait> {
  claim every update in updates {
    every awaited in updates {
      if is_dropped(update, awaited.controller, to_controller) {
        reports(result, update.controller, awaited.controller)
      }
    }
  }

  claim every wait in result {
    every id in wait.left_out { to_controller.get(id) is some(none) }
  }

  unplanned = updates.map(update => update.controller).filter(id => to_controller[id] is none)
  var waits = List<DroppedWait>()
  for update in updates {
    if to_controller[update.controller] is none { continue }
    left_out = unplanned.filter(id => update.after.has(id))
    if not left_out.is_empty() {
      waits.push(DroppedWait { controller: update.controller, left_out })
    }
  }

  waits
}

pub fn Plan.total(self) -> Int { @rows.map(row => row.times.done).max() else 0 }
