// The terms and lemmas that show why `run` can cover many seconds in one pass, and still follow the
// rules in each of them.
part of schedule

// The history with some more seconds that all have these rates.
spec fn extended(history: History, rates: List<Size>, seconds: Int) -> History {
  claim result.seconds.size == history.seconds.size + max(seconds, 0)
  claim every second, of_second in result.seconds {
    of_second == if second < history.seconds.size { history.seconds[second] } else { rates }
  }

  if seconds <= 0 { return history }
  History { seconds: extended(history, rates, seconds - 1).seconds + [rates] }
}

proof fn bytes_add_up(history: History, rates: List<Size>, seconds: Int, at: Int) {
  require seconds >= 0, 0 <= at < rates.size
  claim sent_in_all(extended(history, rates, seconds), at)
    == sent_in_all(history, at) + rates[at] * seconds

  if seconds > 0 { bytes_add_up(history, rates, seconds - 1, at) }
}

// In this second, some job that this one awaits isn't done.
spec fn is_held(jobs: [Job], progress: [Progress], at: Int, second: Int) -> Bool {
  0 <= at < jobs.size and progress.size == jobs.size and any other in 0..jobs.size {
    awaits(jobs[at], jobs[other])
      and (progress[other].left > 0 or progress[other].times.done > second)
  }
}

spec fn has_times_so_far(job: Job, progress: Progress, history: History, at: Int) -> Bool {
  if progress.left == job.update.bytes {
    every second in 0..history.seconds.size { sent_in(history, second, at) == 0 }
  } else {
    progress.left < job.update.bytes
      and (job.route.size > 0 or progress.left == 0)
      and has_times(job, progress.times, history, at)
  }
}

spec fn has_waited(jobs: [Job], progress: [Progress], at: Int) -> Bool {
  0 <= at < jobs.size
    and progress.size == jobs.size
    and (progress[at].left == jobs[at].update.bytes
      or not is_held(jobs, progress, at, progress[at].times.start))
}

// The job couldn't have sent any more in this second.
spec fn did_its_most(
  car: Car,
  jobs: [Job],
  progress: [Progress],
  at: Int,
  second: Int,
  rates: [Size],
) -> Bool {
  0 <= at < jobs.size
    and progress.size == jobs.size
    and ((progress[at].left == 0 and last_second(jobs[at], progress[at].times) <= second)
      or is_held(jobs, progress, at, second)
      or is_out_of_room(car, jobs, rates, at))
}

spec fn is_fair_to(car: Car, jobs: [Job], progress: [Progress], history: History, at: Int) -> Bool {
  has_waited(jobs, progress, at)
    and sent_in_all(history, at) + progress[at].left == jobs[at].update.bytes
    and has_times_so_far(jobs[at], progress[at], history, at)
    and every second, rates in history.seconds {
      did_its_most(car, jobs, progress, at, second, rates)
    }
}

spec fn is_fair_so_far(car: Car, jobs: [Job], progress: [Progress], history: History) -> Bool {
  opaque
  (every rates in history.seconds { overloads_no_bus(car, jobs, rates) })
    and every at in 0..jobs.size { is_fair_to(car, jobs, progress, history, at) }
}

// In these seconds, the job neither runs short of bytes nor ends a restart.
spec fn is_steady(progress: Progress, rate: Int, now: Int, seconds: Int) -> Bool {
  rate * seconds <= progress.left
    and not (progress.left == 0 and now < progress.times.done < now + seconds)
}

spec fn is_idle(progress: Progress, rate: Int, now: Int) -> Bool {
  rate == 0 and (progress.left > 0 or progress.times.done <= now)
}

spec fn has_advanced(
  job: Job,
  before: Progress,
  after: Progress,
  rate: Int,
  now: Int,
  seconds: Int,
) -> Bool {
  if rate == 0 { return after == before }
  after.left == before.left - rate * seconds
    and after.times.start
      == (if before.left == job.update.bytes { now } else { before.times.start })
    and after.times.sent == (if job.route.size == 0 { now } else { now + seconds })
    and after.times.done == after.times.sent + job.update.restart
}

// One pass of `run`'s loop.
spec data Pass {
  before: List<Progress>,
  after: List<Progress>,
  rates: List<Size>,
  now: Int,
  seconds: Int,
}

spec fn is_pass(car: Car, jobs: [Job], pass: Pass) -> Bool {
  Pass { before, after, rates, now, seconds } = pass
  before.size == after.size == rates.size == jobs.size and seconds >= 1 and every at, job in jobs {
    wanted = if is_held(jobs, before, at, now) { 0 } else { before[at].left }
    leaves_modem(car, job)
      and (rates[at] == wanted or (rates[at] < wanted and is_out_of_room(car, jobs, rates, at)))
      and is_steady(before[at], rates[at], now, seconds)
      and has_advanced(job, before[at], after[at], rates[at], now, seconds)
  }
}

proof fn starts_fair(car: Car, jobs: [Job], progress: [Progress], history: History) {
  require history.seconds.size == 0, progress.size == jobs.size
  require every at, job in jobs { progress[at].left == job.update.bytes }
  claim is_fair_so_far(car, jobs, progress, history)
}

// A pass ends before it could release a job, so it doesn't change who's held in any second so far.
// The modem's own update may be done the moment it starts, but by then no other is left to release.
proof fn holds_stay(car: Car, jobs: [Job], pass: Pass, at: Int, second: Int) {
  require is_pass(car, jobs, pass), second < pass.now + pass.seconds
  require 0 <= at < jobs.size, second < pass.now or pass.before[at].left > 0
  claim is_held(jobs, pass.after, at, second)
    == is_held(jobs, pass.before, at, min(second, pass.now))
}

proof fn times_stay(
  job: Job,
  before: Progress,
  after: Progress,
  history: History,
  rates: List<Size>,
  seconds: Int,
  at: Int,
) {
  require 0 <= at < rates.size, seconds >= 1, has_times_so_far(job, before, history, at)
  require has_advanced(job, before, after, rates[at], history.seconds.size, seconds)
  require job.route.size > 0 or rates[at] == 0 or rates[at] == before.left
  claim has_times_so_far(job, after, extended(history, rates, seconds), at)
}

// A job that's neither held nor out of room sends all that it has left, so the pass lasts a second.
proof fn does_its_most(car: Car, jobs: [Job], pass: Pass, at: Int, second: Int) {
  require is_pass(car, jobs, pass),
    0 <= at < jobs.size,
    pass.now <= second < pass.now + pass.seconds
  require pass.before[at].left == jobs[at].update.bytes
    or last_second(jobs[at], pass.before[at].times) < pass.now
  claim did_its_most(car, jobs, pass.after, at, second, pass.rates)

  if pass.before[at].left > 0 { holds_stay(car, jobs, pass, at, second) }
}

proof fn stays_fair_to(car: Car, jobs: [Job], history: History, pass: Pass, at: Int) {
  require is_pass(car, jobs, pass), pass.now == history.seconds.size
  require is_fair_to(car, jobs, pass.before, history, at)
  claim is_fair_to(car, jobs, pass.after, extended(history, pass.rates, pass.seconds), at)

  longer = extended(history, pass.rates, pass.seconds)
  prove has_waited(jobs, pass.after, at) by {
    if pass.after[at].left != jobs[at].update.bytes {
      // A job that has started wasn't held then, and this pass doesn't change that.
      holds_stay(car, jobs, pass, at, pass.after[at].times.start)
    }
  }

  prove sent_in_all(longer, at) + pass.after[at].left == jobs[at].update.bytes by {
    bytes_add_up(history, pass.rates, pass.seconds, at)
  }

  // The rates that were right for the pass's first second are right for the rest of them.
  prove every second in pass.now..pass.now + pass.seconds {
    did_its_most(car, jobs, pass.after, at, second, pass.rates)
  } by {
    // Nothing that holds the job back changes during the pass.
    does_its_most(car, jobs, pass, at, second)
  }

  times_stay(jobs[at], pass.before[at], pass.after[at], history, pass.rates, pass.seconds, at)
}

proof fn stays_fair(car: Car, jobs: [Job], history: History, pass: Pass) {
  require is_pass(car, jobs, pass), pass.now == history.seconds.size
  require overloads_no_bus(car, jobs, pass.rates), is_fair_so_far(car, jobs, pass.before, history)
  claim is_fair_so_far(car, jobs, pass.after, extended(history, pass.rates, pass.seconds))

  prove every at in 0..jobs.size {
    is_fair_to(car, jobs, pass.after, extended(history, pass.rates, pass.seconds), at)
  } by {
    stays_fair_to(car, jobs, history, pass, at)
  }
}

proof fn ends_fair(car: Car, jobs: [Job], progress: [Progress], times: [Times], history: History) {
  require is_fair_so_far(car, jobs, progress, history), times.size == progress.size == jobs.size
  require every at, of_job in progress { of_job.left == 0 and of_job.times == times[at] }
  claim follows_rules(car, jobs, times)
  claim every at in 0..jobs.size { not is_waiting(jobs, times, at, times[at].start) }
}

// If nothing is being sent or restarting, then no bus is full, so each unsent job awaits another.
proof fn is_stuck(car: Car, jobs: [Job], progress: [Progress], rates: [Size], now: Int) {
  require progress.size == rates.size == jobs.size, any of_job in progress { of_job.left > 0 }
  require every at, of_job in progress {
    is_idle(of_job, rates[at], now)
      and (of_job.left == 0
        or is_held(jobs, progress, at, now)
        or is_out_of_room(car, jobs, rates, at))
  }

  claim any stuck: List<Job> {
    is_deadlock(stuck) and every job in stuck { jobs.has(job) }
  }

  prove every at in 0..jobs.size {
    every hop in jobs[at].route { traffic.load(jobs, rates[..at + 1], hop.bus) == 0 }
  }

  unsent = range_list(0, jobs.size).filter(at => progress[at].left > 0)
  stuck = unsent.map(at => jobs[at])

  prove every at in unsent {
    any other in stuck { awaits(jobs[at], other) }
  }

  prove is_deadlock(stuck) and every job in stuck { jobs.has(job) }
}
