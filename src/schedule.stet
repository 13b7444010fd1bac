// Works out when each update starts, is sent and is done.
import ./car { Car, ControllerId }
import ./traffic { Job }

// In seconds from the start of the campaign.
pub data Times { start: Int = 0, sent: Int = 0, done: Int = 0 }

// The times are those of the bytes so far, and so are final once there are none left.
data Progress { left: Size, times: Times = Times {} }

fn Progress.is_done(self, now: Int) -> Bool { @left == 0 and @times.done <= now }

// The jobs take their turns in the order given. Each pass covers a whole run of seconds that are
// shared out alike, so there are at most three passes for each job, however long it takes.
pub fn run(car: Car, jobs: [Job]) -> List<Times> {
  awaited = jobs.map(job => passing_through(jobs, job.update.controller))
  var progress = jobs.map(job => Progress { left: job.update.bytes }), now = 0
  while progress.any(of_job => of_job.left > 0) {
    rates = traffic.share(car, jobs, ready_bytes(awaited, progress, now))
    seconds = steady_seconds(progress, rates, now)
    progress = List.filled_by(
      jobs.size,
      at => after_sending(jobs[at], progress[at], rates[at], now, seconds),
    )
    now += seconds
  }

  progress.map(of_job => of_job.times)
}

// The positions of the jobs that this controller passes on. The modem sends each route's first hop,
// so for it that's all but its own.
fn passing_through(jobs: [Job], controller: ControllerId) -> List<Size> {
  List<Size>
    .filled_by(jobs.size, at => at)
    .filter(at => jobs[at].route.any(hop => hop.sender == controller))
}

// What each job has left to send, or 0 if it still awaits another.
fn ready_bytes(awaited: [List<Size>], progress: [Progress], now: Int) -> List<Size> {
  List<Size>.filled_by(progress.size, at => {
    if awaited[at].all(other => progress[other].is_done(now)) { progress[at].left } else { 0 }
  })
}

// The rates hold until a job has too few bytes left to keep up its own, or a restart ends.
fn steady_seconds(progress: [Progress], rates: [Size], now: Int) -> Int {
  var changes = List<Int>()
  for at, of_job in progress {
    if rates[at] > 0 {
      changes.push(of_job.left / rates[at])
    } else if of_job.left == 0 and of_job.times.done > now {
      changes.push(of_job.times.done - now)
    }
  }

  changes.min() else panic("routes form a tree, so some job awaits no unsent one")
}

fn after_sending(job: Job, before: Progress, rate: Size, now: Int, seconds: Int) -> Progress {
  if rate == 0 { return before }
  start = if before.left == job.update.bytes { now } else { before.times.start }

  // The modem's own update crosses no bus, and takes no time.
  sent = if job.route.is_empty() { now } else { now + seconds }
  Progress {
    left: before.left - rate * seconds,
    times: Times { start, sent, done: sent + job.update.restart },
  }
}
