// Plans a campaign for one trim.
import ./campaign { Update }
import ./car { Car, ControllerId, TrimId }
import ./routes
import ./schedule { Times }
import ./traffic { Job }

pub data Row { job: Job, times: Times }

pub data Plan {
  rows: List<Row>,                  // by start, and then in campaign order
  unreachable: List<ControllerId>,  // in campaign order
}

// A job, with its update's position in the campaign.
data Turn { job: Job, position: Int }

pub fn Plan.new(car: Car, trim: TrimId, updates: [Update]) -> Plan {
  found = routes.find(car, trim).to_controller
  var turns = List<Turn>(), unreachable = List<ControllerId>()
  for position, update in updates {
    if found[update.controller] is some(route) {
      turns.push(Turn { job: Job { update, route }, position })
    } else if car.is_fitted(update.controller, trim) {
      unreachable.push(update.controller)
    }
  }

  // The sort is stable, so equally slow routes take their turns in campaign order.
  turns.sort_by(turn => routes.speed(car, turn.job.route))
  times = schedule.run(car, turns.map(turn => turn.job))
  rows = List<Size>
    .filled_by(turns.size, at => at)
    .sorted_by(at => (times[at].start, turns[at].position))
    .map(at => Row { job: turns[at].job, times: times[at] })
  Plan { rows, unreachable }
}

pub fn Plan.total(self) -> Int { @rows.map(row => row.times.done).max() else 0 }

// Writes a time as in 0:01:33. The hours may pass 24.
pub fn clock(seconds: Int) -> Text {
  "{seconds / 3600}:{(seconds / 60 % 60).zero_pad(2)}:{(seconds % 60).zero_pad(2)}"
}

expect [0, 59, 3599, 3600, 90061].map(clock)
  == ["0:00:00", "0:00:59", "0:59:59", "1:00:00", "25:01:01"]
