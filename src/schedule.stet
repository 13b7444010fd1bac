// Works out when each update starts, is sent and is done.
part schedule_proofs

import ./car { Car }
import ./circles
import ./traffic { Job, is_out_of_room, overloads_no_bus, repeats_no_bus }
import ./update { Update }

// In seconds from the start of the campaign.
pub data Times { start: Int = 0, sent: Int = 0, done: Int = 0 }

// Each of these awaits the next, and the last awaits the first, so none of them can start.
pub data Deadlock { circle: List<Update> }

// The times are those of the bytes so far, and so are final once there are none left.
data Progress { left: Size, times: Times = Times {} }

fn Progress.is_done(self, now: Int) -> Bool { @left == 0 and @times.done <= now }

// For each second of the campaign, the bytes that each job sends in it.
pub spec data History { seconds: List<List<Size>> }

pub spec fn sent_in(history: History, second: Int, at: Int) -> Int {
  history.seconds.get(second)?.get(at) else 0
}

pub spec fn sent_in_all(history: History, at: Int) -> Int {
  history.seconds.sum(rates => rates.get(at) else 0)
}

pub spec fn passes_through(job: Job, controller: Int) -> Bool {
  any hop in job.route { hop.sender == controller }
}

pub spec fn leaves_modem(car: Car, job: Job) -> Bool {
  car.modem == if job.route.size == 0 { job.update.controller } else { job.route[0].sender }
}

// The job isn't ready until the other is done.
pub spec fn awaits(job: Job, other: Job) -> Bool {
  passes_through(other, job.update.controller) or job.update.after.has(other.update.controller)
}

// Each of these jobs awaits one of them, so none can be the first to start.
pub spec fn is_deadlock(stuck: [Job]) -> Bool {
  stuck.size > 0 and every job in stuck {
    any other in stuck { awaits(job, other) }
  }
}

// The modem's own update takes no time, and is counted in the second that it starts.
pub spec fn last_second(job: Job, times: Times) -> Int {
  if job.route.size == 0 { times.start } else { times.sent - 1 }
}

// A job starts with the first second in which it sends, and is sent at the end of the last.
pub spec fn has_times(job: Job, times: Times, history: History, at: Int) -> Bool {
  last = last_second(job, times)
  (job.route.size > 0 or times.sent == times.start)
    and times.done == times.sent + job.update.restart
    and sent_in(history, times.start, at) > 0
    and sent_in(history, last, at) > 0
    and every second in 0..history.seconds.size {
      if sent_in(history, second, at) > 0 { times.start <= second <= last }
    }
}

pub spec fn is_waiting(jobs: [Job], times: [Times], at: Int, second: Int) -> Bool {
  0 <= at < jobs.size
    and times.size == jobs.size
    and any other in 0..jobs.size { awaits(jobs[at], jobs[other]) and times[other].done > second }
}

// No bus is ever overloaded. Each job sends exactly its bytes, and none while it should be waiting.
// And it only holds any back because it's waiting, or because its route has no more room.
pub spec fn is_fair_run(car: Car, jobs: [Job], times: [Times], history: History) -> Bool {
  times.size == jobs.size
    and (every rates in history.seconds { overloads_no_bus(car, jobs, rates) })
    and every at, job in jobs {
      sent_in_all(history, at) == job.update.bytes
        and has_times(job, times[at], history, at)
        and not is_waiting(jobs, times, at, times[at].start)
        and every second, rates in history.seconds {
          last_second(job, times[at]) <= second
            or is_waiting(jobs, times, at, second)
            or is_out_of_room(car, jobs, rates, at)
        }
    }
}

pub spec fn follows_rules(car: Car, jobs: [Job], times: [Times]) -> Bool {
  opaque
  any history: History { is_fair_run(car, jobs, times, history) }
}

// The jobs take their turns in the order given. Each pass covers a whole run of seconds that are
// shared out alike, so there are at most three passes for each job, however long it takes.
pub fn run(car: Car, jobs: [Job]) -> List<Times> {
  proved require every job in jobs { repeats_no_bus(job.route) and leaves_modem(car, job) }
  claim if succeeds {
    result.size == jobs.size and follows_rules(car, jobs, result)
  }

  // No job starts until all those that it awaits are done.
  claim if succeeds {
    every at, job in jobs {
      every other in 0..jobs.size {
        if awaits(job, jobs[other]) { result[other].done <= result[at].start }
      }
    }
  }

  claim if fails {
    any stuck: List<Job> {
      is_deadlock(stuck) and every job in stuck { jobs.has(job) }
    }
  }

  awaited = jobs.map(job => awaited_by(jobs, job.update))
  var progress = jobs.map(job => Progress { left: job.update.bytes }), now = 0
  spec var history = History { seconds: [] }

  // Before the first second, no rule can have been broken.
  proof starts_fair(car, jobs, progress, history)
  while progress.any(of_job => of_job.left > 0) {
    invariant progress.size == jobs.size and history.seconds.size == now

    // The seconds so far follow the rules, and each pass adds some more that do.
    invariant is_fair_so_far(car, jobs, progress, history)

    wanted = ready_bytes(awaited, progress, now)
    prove every at, bytes in wanted {
      bytes == if is_held(jobs, progress, at, now) { 0 } else { progress[at].left }
    }

    rates = traffic.share(car, jobs, wanted)
    seconds = steady_seconds(progress, rates, now) else {
      proof is_stuck(car, jobs, progress, rates, now)
      circle = circles.find(awaited) else panic("each unsent job awaits another")
      fail Deadlock { circle: circle.map(at => jobs[at].update) }
    }

    next = List.filled_by(
      jobs.size,
      at => after_sending(jobs[at], progress[at], rates[at], now, seconds),
    )

    spec pass = Pass { before: progress, after: next, rates, now, seconds }
    proof stays_fair(car, jobs, history, pass)
    spec history = extended(history, rates, seconds)
    progress = next
    now += seconds
  }

  times = progress.map(of_job => of_job.times)
  proof ends_fair(car, jobs, progress, times, history)
  times
}

// The positions of the jobs that this update is after, or that its controller passes on. The modem
// sends each route's first hop, so for it that's all but its own.
fn awaited_by(jobs: [Job], update: Update) -> List<Size> {
  List<Size>.filled_by(jobs.size, at => at).filter(at => {
    update.after.has(jobs[at].update.controller)
      or jobs[at].route.any(hop => hop.sender == update.controller)
  })
}

// What each job has left to send, or 0 if it still awaits another.
fn ready_bytes(awaited: [List<Size>], progress: [Progress], now: Int) -> List<Size> {
  List<Size>.filled_by(progress.size, at => {
    if awaited[at].all(other => progress[other].is_done(now)) { progress[at].left } else { 0 }
  })
}

// The rates hold until a job has too few bytes left to keep up its own, or a restart ends. Returns
// none if they'd hold forever, since nothing is being sent or restarting.
fn steady_seconds(progress: [Progress], rates: [Size], now: Int) -> Int? {
  proved require rates.size == progress.size
  proved require every at, rate in rates { rate <= progress[at].left }
  claim if result is some(seconds) {
    seconds >= 1 and every at, of_job in progress { is_steady(of_job, rates[at], now, seconds) }
  }

  claim if result is none {
    every at, of_job in progress { is_idle(of_job, rates[at], now) }
  }

  var changes = List<Int>()
  for at, of_job in progress {
    invariant every seconds: Int {
      if every change in changes { seconds <= change } {
        every seen in 0..at { is_steady(progress[seen], rates[seen], now, seconds) }
      }
    }

    if rates[at] > 0 {
      changes.push(of_job.left / rates[at])
    } else if of_job.left == 0 and of_job.times.done > now {
      changes.push(of_job.times.done - now)
    }
  }

  changes.min()
}

fn after_sending(job: Job, before: Progress, rate: Size, now: Int, seconds: Int) -> Progress {
  claim has_advanced(job, before, result, rate, now, seconds)

  if rate == 0 { return before }
  start = if before.left == job.update.bytes { now } else { before.times.start }

  // The modem's own update crosses no bus, and takes no time.
  sent = if job.route.is_empty() { now } else { now + seconds }
  Progress {
    left: before.left - rate * seconds,
    times: Times { start, sent, done: sent + job.update.restart },
  }
}
