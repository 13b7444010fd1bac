import ./model { Model }
import ./samples
import ./stopwatch { Timed }

fn timed(plan: Plan) -> List<Timed> {
  plan.rows.map(row => {
    Times { start, sent, done } = row.times
    Timed { controller: row.job.update.controller, start, sent, done }
  })
}

fn check_plans(plain: Car, seed: Int) {
  car = samples.with_speeds(plain, seed)
  updates = samples.random_campaign(car, seed)
  for trim in 0..car.trims.size {
    check_plan(car, trim, updates)
    check_plan(car, trim, samples.with_after(updates, seed))
  }
}

fn check_plan(car: Car, trim: TrimId, updates: [Update]) {
  model = Model(car, trim)
  expected = stopwatch.time(model, updates) else {
    expect updates.any(update => not update.after.is_empty())
    return
  }

  plan = Plan(car, trim, updates)
  expect timed(plan) == expected and plan.total() == stopwatch.total(expected)
  expect plan.unreachable == stopwatch.unreachable(model, updates)
}

test "any plan is the one that comes of following every second" (seed: Int) {
  check_plans(samples.random_car(seed), seed)
  check_plans(samples.random_lineup(seed), seed)
  check_plans(samples.random_tree(seed, 12), seed)
}

test "so is a real car's" { check_plans(samples.kestrel(), each(0..5)) }

fn ten_bytes(controller: Size, after: List<Size> = []) -> Update {
  Update { controller, bytes: 10, restart: 0, after }
}

test "the slowest route has the first turn, but rows that start together are in campaign order" {
  car = Car { ..samples.sketch("0 01* 1 0"), speeds: some([10, 5]) }
  expect timed(Plan(car, 0, [ten_bytes(3), ten_bytes(2)])) == [
    Timed { controller: 3, start: 0, sent: 2, done: 2 },
    Timed { controller: 2, start: 0, sent: 2, done: 2 },
  ]
}

test "an update that's unreachable or not fitted holds up nothing" {
  car = Car { ..samples.small(), speeds: some([10, 10, 10]) }
  (gateway, door, mirror) = (2, 4, 5)
  plan = Plan(car, 0, [ten_bytes(mirror), ten_bytes(door), ten_bytes(gateway)])
  expect timed(plan) == [Timed { controller: gateway, start: 0, sent: 1, done: 1 }]
  expect plan.unreachable == [mirror]
}

test "an update waits out the restart of one that it's after, and leaves the bus to others" {
  car = Car { ..samples.sketch("0 0 0 0"), speeds: some([10]) }
  updates = [ten_bytes(1, after: [2]), Update { ..ten_bytes(2), restart: 5 }, ten_bytes(3)]
  expect timed(Plan(car, 0, updates)) == [
    Timed { controller: 2, start: 0, sent: 1, done: 6 },
    Timed { controller: 3, start: 1, sent: 2, done: 2 },
    Timed { controller: 1, start: 6, sent: 7, done: 7 },
  ]
}

test "one that's after an update that's left out waits neither for it nor for what it's after" {
  car = Car { ..samples.small(), speeds: some([10, 10, 10]) }
  (radio, lights, door, mirror) = (1, 3, 4, 5)
  left_out = each(door, mirror)
  updates = [
    ten_bytes(radio, after: [left_out]),
    ten_bytes(left_out, after: [lights]),
    ten_bytes(lights),
  ]
  expect timed(Plan(car, 0, updates)) == [
    Timed { controller: radio, start: 0, sent: 1, done: 1 },
    Timed { controller: lights, start: 1, sent: 2, done: 2 },
  ]
}
