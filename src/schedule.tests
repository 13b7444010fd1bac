import ./car { Speed }
import ./routes
import ./samples

// Takes each job's controller, bytes and restart, and returns when it starts, is sent and is done.
fn times_of(words: Str, speeds: List<Speed>, updates: [(Int, Int, Int)]) -> List<(Int, Int, Int)> {
  car = Car { ..samples.sketch(words), speeds }
  found = routes.find(car, 0).to_controller
  jobs = updates.map(((controller, bytes, restart)) => Job {
    update: Update { controller, bytes, restart },
    route: found[controller] else panic("it's reachable"),
  })

  run(car, jobs).map(times => (times.start, times.sent, times.done))
}

test "a second that's partly used counts in full, and the next job gets the rest of it" {
  expect times_of("0 0 0", [10], [(1, 21, 5), (2, 9, 0)]) == [(0, 3, 8), (2, 3, 3)]
  expect times_of("0 0 0", [10], [(1, 20, 5), (2, 9, 0)]) == [(0, 2, 7), (2, 3, 3)]
}

test "a gateway waits for the restarts behind it, even beyond one that isn't updated" {
  expect times_of("0 01* 12* 2", [10, 10, 10], [(1, 10, 0), (3, 10, 60)])
    == [(61, 62, 62), (0, 1, 61)]
}

test "the modem waits for all the others, and is sent at once" {
  expect times_of("0 0", [10], [(0, 999, 7), (1, 10, 2)]) == [(3, 3, 10), (0, 1, 3)]
  expect times_of("0 0", [10], [(0, 999, 0)]) == [(0, 0, 0)]
}

test "a job pauses while one with an earlier turn fills its bus" {
  expect times_of("0 01* 1 0", [10, 5], [(2, 5, 1), (1, 30, 0), (3, 25, 0)])
    == [(0, 1, 2), (2, 5, 5), (0, 6, 6)]
}

test "a trillion seconds aren't counted one by one" {
  most = 1_000_000_000_000
  expect times_of("0 01* 1", [1, 1], [(1, most, most), (2, most, most)])
    == [(2 * most, 3 * most, 4 * most), (0, most, 2 * most)]
}
