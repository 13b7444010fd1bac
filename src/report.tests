import random
import ./input { Mistake }
import ./model { Model }
import ./proofread
import ./readback { Twins }
import ./samples
import ./stopwatch

test "the report has each route, and just the gateways that are the only way" (seed: Int) {
  for car in [samples.random_car(seed), samples.random_lineup(seed)] {
    for trim in 0..car.trims.size { proofread.report(car, trim, write(car, trim)) }
  }
}

test "the report is right whatever punctuation and spaces are in its names" (seed: Int) {
  car = samples.with_odd_names(samples.random_lineup(seed), seed)
  proofread.report(car, 0, write(car, 0))
}

test "with speeds, each route is the fastest of the shortest" (seed: Int) {
  for plain in [samples.random_car(seed), samples.random_lineup(seed)] {
    car = samples.with_speeds(plain, seed)
    for trim in 0..car.trims.size { proofread.report(car, trim, write(car, trim)) }
  }
}

test "every list and route in a report reads back into the names that it was made from" (
  seed: Int,
) {
  plain = samples.random_lineup(seed)
  twins = Twins { plain, odd: samples.with_odd_names(plain, seed) }
  (plain_report, odd_report) = (write(plain, 0), write(twins.odd, 0))
  odd_lines = odd_report.lines()
  for at, line in plain_report.lines() {
    if line.cut_text(" is the only way to ") is (gateway, some(lost)) {
      (odd_gateway, odd_lost) = odd_lines[at].cut_text(" is the only way to ")
      twins.check(gateway, odd_gateway, ",")
      twins.check(lost, odd_lost else "", ",")
    } else if route_column(line) is some(route) {
      twins.check(route, route_column(odd_lines[at]) else "", ">")
    }
  }
}

fn route_column(line: Str) -> Str? { line.cut_text(" gateway").1?.trim_prefix("s") }

test "a plan's text has each row, with its slowest bus, whatever is in the names" (seed: Int) {
  car = samples.odd_car(seed)
  (model, plain) = (Model(car, 0), samples.random_campaign(car, seed))
  updates = each(plain, samples.with_after(plain, seed))
  timed = stopwatch.time(model, updates) else {
    expect updates != plain
    expect Plan(car, 0, updates) fails Mistake { .. }
    return
  }

  var lines: List<Text> = ["Lineup: T0", "Controller Start Sent Done Slowest bus"]
  for row in timed {
    route = model.route(row.controller) else panic("it was sent")
    slowest = route.first_where(leg => model.bus_speed(leg.bus) == model.speed(route))
    bus = slowest.map(leg => model.bus_name(leg.bus)) else "modem"
    lines.push("{model.name(row.controller)} {row.clocks().join(" ")} {bus}")
  }

  lost = stopwatch.unreachable(model, updates)
  if not lost.is_empty() { lines.push("Unreachable: {model.names(lost)}") }
  for (id, missing) in stopwatch.unmet(model, updates) {
    lines.push("{model.name(id)} goes ahead without {model.names(missing)}")
  }

  lines.push("Total {stopwatch.clock(stopwatch.total(timed))}")
  text = write_plan(car, 0, Plan(car, 0, updates))
  expect text.lines().map(line => line.words().list()) == lines.map(line => line.words().list())
}

// The start, sent and done of this controller's row, if it has one.
fn times_in(text: Str, name: Str) -> List<Int>? {
  row = try text.lines().first_where(line => line.starts_with("{name}  "))
  row.words().filter(word => word.has(':')).map(word => stopwatch.seconds_in(word))
}

test "a reader sees either that each wait is kept or that it isn't, and never both" (seed: Int) {
  car = samples.with_speeds(each(samples.random_car(seed), samples.random_lineup(seed)), seed)
  updates = samples.with_after(samples.random_campaign(car, seed), seed)
  for trim in 0..car.trims.size {
    text = write_plan(car, trim, Plan(car, trim, updates) catch _ { continue })
    for update in updates {
      name = car.controllers[update.controller].name
      own = times_in(text, name) else continue
      warned = text.lines()
        .filter_map(line => line.strip_prefix("{name} goes ahead without "))
        .flat_map(names => names.split_text(", ").list())
      for awaited in update.after.map(id => car.controllers[id].name) {
        is_kept = times_in(text, awaited) is some(other) and other[2] <= own[0]
        expect is_kept != warned.has(awaited)
      }
    }
  }
}

test "columns line up as the library's do, whatever is in the cells" (seed: Int) {
  car = samples.with_odd_names(samples.random_lineup(seed), seed)
  var cells = car.controllers.map(controller => controller.name)
  cells.extend(["e\u{301}", "\u{2764}\u{fe0f}", "\u{1f468}\u{200d}\u{1f527}"])
  var rng = random.new(seed)
  rows = List.filled_by(rng.below(6), _ => rng.sample(cells, rng.between(2, 5)))
  expect aligned(rows) == unicode.format_table(rows, [])
}
