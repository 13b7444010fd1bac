import ./model { Model }
import ./samples
import ./stopwatch { Timed }

fn timed(plan: Plan) -> List<Timed> {
  plan.rows.map(row => {
    Times { start, sent, done } = row.times
    Timed { controller: row.job.update.controller, start, sent, done }
  })
}

fn check_plans(plain: Car, seed: Int) {
  car = samples.with_speeds(plain, seed)
  updates = samples.random_campaign(car, seed)
  for trim in 0..car.trims.size {
    check_plan(car, trim, updates)
    check_plan(car, trim, samples.with_after(updates, seed))
  }
}

fn check_plan(car: Car, trim: TrimId, updates: [Update]) {
  model = Model(car, trim)
  expected = stopwatch.time(model, updates) else {
    expect updates.any(update => not update.after.is_empty())
    check_refusal(model, updates, refusal(car, trim, updates))
    return
  }

  plan = Plan(car, trim, updates)
  expect timed(plan) == expected and plan.total() == stopwatch.total(expected)
  expect plan.unreachable == stopwatch.unreachable(model, updates)
}

fn refusal(car: Car, trim: TrimId, updates: [Update]) -> Text {
  _ = Plan(car, trim, updates) catch mistake { return mistake.message }
  "no mistake"
}

// The message goes once round a circle of planned updates, and each wait that it gives is real.
fn check_refusal(model: Model, updates: [Update], message: Str) {
  (_, some(words)) = message.cut_text("in a circle: ") else panic("it's refused")
  parts = words.split('"').list()
  circle = List.filled_by(parts.size / 2, at => {
    updates.first_where(update => model.name(update.controller) == parts[2 * at + 1])
      else panic("it has an update")
  })

  expect circle.size > 2 and circle.first() == circle.last()
  expect Set.of(circle.map(update => update.controller)).size == circle.size - 1
  for at in 1..circle.size {
    (waiting, next) = (circle[at - 1], circle[at].controller)
    route = model.route(next) else panic("it's planned")
    if parts[2 * at].ends_with(" is after ") {
      expect waiting.after.has(next)
    } else {
      expect route.any(leg => leg.sender == waiting.controller)
    }
  }
}

test "any plan is the one that comes of following every second" (seed: Int) {
  check_plans(samples.random_car(seed), seed)
  check_plans(samples.random_lineup(seed), seed)
  check_plans(samples.random_tree(seed, 12), seed)
}

test "a real car's plan is the one that comes of following every second" {
  check_plans(samples.kestrel(), each(0..5))
}

fn ten_bytes(controller: Size, after: List<Size> = []) -> Update {
  Update { controller, bytes: 10, restart: 0, after }
}

test "the slowest route has the first turn, but rows that start together are in campaign order" {
  car = Car { ..samples.sketch("0 01* 1 0"), speeds: some([10, 5]) }
  expect timed(Plan(car, 0, [ten_bytes(3), ten_bytes(2)])) == [
    Timed { controller: 3, start: 0, sent: 2, done: 2 },
    Timed { controller: 2, start: 0, sent: 2, done: 2 },
  ]
}

test "an update that's unreachable or not fitted holds up nothing" {
  car = Car { ..samples.small(), speeds: some([10, 10, 10]) }
  (gateway, door, mirror) = (2, 4, 5)
  plan = Plan(car, 0, [ten_bytes(mirror), ten_bytes(door), ten_bytes(gateway)])
  expect timed(plan) == [Timed { controller: gateway, start: 0, sent: 1, done: 1 }]
  expect plan.unreachable == [mirror]
}

test "an update waits out the restart of one that it's after, and leaves the bus to others" {
  car = Car { ..samples.sketch("0 0 0 0"), speeds: some([10]) }
  updates = [ten_bytes(1, after: [2]), Update { ..ten_bytes(2), restart: 5 }, ten_bytes(3)]
  expect timed(Plan(car, 0, updates)) == [
    Timed { controller: 2, start: 0, sent: 1, done: 6 },
    Timed { controller: 3, start: 1, sent: 2, done: 2 },
    Timed { controller: 1, start: 6, sent: 7, done: 7 },
  ]
}

test "an update that's after one that's left out waits neither for it nor for what it's after" {
  car = Car { ..samples.small(), speeds: some([10, 10, 10]) }
  (radio, lights, door, mirror) = (1, 3, 4, 5)
  left_out = each(door, mirror)
  updates = [
    ten_bytes(radio, after: [left_out]),
    ten_bytes(left_out, after: [lights]),
    ten_bytes(lights),
  ]
  expect timed(Plan(car, 0, updates)) == [
    Timed { controller: radio, start: 0, sent: 1, done: 1 },
    Timed { controller: lights, start: 1, sent: 2, done: 2 },
  ]
}

test "an update can't be after a gateway on its route, or after the modem" {
  car = Car { ..samples.sketch("0 01* 12* 2"), speeds: some([10, 10, 10]) }
  sender = each(0, 1, 2)
  expect refusal(car, 0, [ten_bytes(3, after: [sender]), ten_bytes(sender)])
    == `in the trim "T0", updates wait in a circle: `
      + "\"C3\" is after \"C{sender}\", which passes on the update for \"C3\""
}

test "two updates can't each be after the other's gateway" {
  car = Car { ..samples.sketch("0 01* 02* 1 2 0"), speeds: some([10, 10, 10]) }
  updates = [
    ten_bytes(5, after: [3]),
    ten_bytes(3, after: [2]),
    ten_bytes(4, after: [1]),
    ten_bytes(1),
    ten_bytes(2),
  ]
  expect refusal(car, 0, updates)
    == `in the trim "T0", updates wait in a circle: "C3" is after "C2", which passes on the update `
      + `for "C4", which is after "C1", which passes on the update for "C3"`
}

test "an update can be after a gateway that its route doesn't cross" {
  car = Car { ..samples.sketch("0 01* 01* 1"), speeds: some([10, 10]) }
  (backup, lights) = (2, 3)
  expect timed(Plan(car, 0, [ten_bytes(lights, after: [backup]), ten_bytes(backup)])) == [
    Timed { controller: backup, start: 0, sent: 1, done: 1 },
    Timed { controller: lights, start: 1, sent: 2, done: 2 },
  ]
}
