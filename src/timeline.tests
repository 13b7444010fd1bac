import ./model { Model }
import ./proofread
import ./samples
import ./stopwatch { seconds_in }
import ./svg { Element, elements, groups, texts }
import ./update { Update }

fn bars_in(group: Str) -> List<Element> {
  elements(group, "rect").filter(rect => rect.attributes.has("class"))
}

fn look_of(bar: Element) -> (Text, Int) { (bar.attributes["fill"], bar.at("height")) }

// Whether x is where the axis's labels put this time, or else at `least` if that's further right.
fn is_at(labels: [Element], x: Int, seconds: Int, least: Int = 0) -> Bool {
  (first, last) = (labels[0], labels[labels.size - 1])
  offset = F64(last.at("x") - first.at("x")) * F64(seconds) / F64(seconds_in(last.text))
  (F64(x) - max(F64(first.at("x")) + offset, F64(least))).abs() < 0.51
}

// Draws the first trim's timeline, and reads it back.
fn check(car: Car, updates: [Update], width: Int) {
  (plan, model) = (Plan(car, 0, updates), Model(car, 0))
  timeline = Timeline(car, plan, 0, width)
  picture: Html = "{timeline.parts}"
  source = picture.xml()
  check_room(source, width, timeline.bottom)
  expect texts(groups(source, "headings")[0]) == ["Controller", "Start", "Sent", "Done"]

  title = groups(source, "title")[0]
  key = bars_in(title).map(look_of)
  expect texts(title) == ["Update campaign", "sending", "restarting"]
  expect key[0].0 != key[1].0 and key[0].1 != key[1].1

  labels = elements(groups(source, "axis")[0], "text")
  expect labels.all(label => is_at(labels, label.at("x"), seconds_in(label.text)))
  expect labels.any(label => seconds_in(label.text) >= plan.total())

  drawn = groups(source, "update")
  expect drawn.size == plan.rows.size
  for at, row in plan.rows {
    check_row(drawn[at], model.name(row.job.update.controller), row.times, labels)
    expect bars_in(drawn[at]).map(look_of) == key[..if row.job.update.restart > 0 { 2 } else { 1 }]
  }

  check_outcome(
    groups(source, "outcome")[0],
    plan.unreachable.map(id => model.name(id)),
    stopwatch.unmet(model, updates).map(((id, missing)) => warning(model, id, missing)),
    plan.total(),
  )
}

fn check_row(group: Str, name: Text, times: Times, labels: [Element]) {
  var lines = elements(group, "text")
  clocks = lines.split_off(lines.size - 3)
  expect clocks.map(cell => seconds_in(cell.text)) == [times.start, times.sent, times.done]
  proofread.cell(lines, [name], " ", clocks[0].at("x") - 2 * margin)

  bars = bars_in(group)
  expect is_at(labels, bars[0].at("x"), times.start) and clocks[2].text_end() < F64(bars[0].at("x"))
  for at, bar in bars {
    expect is_at(labels, bar.right(), [times.sent, times.done][at], least: bar.at("x") + 3)
    expect at == 0 or bar.at("x") == bars[0].right()
    expect bar.at("y") < clocks[0].at("y") <= bar.bottom()
  }
}

// The parts of a dropped wait's line, which may break between them.
fn warning(model: Model, id: Size, missing: [Size]) -> List<Text> {
  var parts: List<Text> = [model.name(id), "goes ahead without"]
  for at, other in missing {
    parts.push(model.name(other) + if at < missing.size - 1 { "," } else { "" })
  }

  parts
}

// Takes off the last lines that have no extra room between them.
fn pop_paragraph(edit lines: List<Element>) -> List<Element> {
  expect not lines.is_empty()
  var first = lines.size - 1
  while first > 0 and lines[first].at("y") - lines[first - 1].at("y") == line_height { first -= 1 }
  lines.split_off(first)
}

fn check_outcome(group: Str, unreachable: [Text], warnings: [List<Text>], total: Int) {
  var lines = elements(group, "text")
  expect lines.pop()?.text == "Total {stopwatch.clock(total)}"
  full_width = elements(group, "rect")[0].at("width")
  for parts in reverse warnings {
    proofread.cell(pop_paragraph(edit lines), parts, " ", full_width)
  }

  expect lines.is_empty() == unreachable.is_empty()
  if lines.is_empty() { return }

  label = "Unreachable: "
  lines[0].text = lines[0].text.strip_prefix(label) else panic("it has its label")
  proofread.cell(lines, unreachable, ", ", full_width - lettering.width(label, 12))
}

// Everything is inside the timeline's bounds, and no text touches another.
fn check_room(source: Str, width: Int, bottom: Int) {
  expect elements(source, "rect").all(rect => 0 < rect.at("x") and rect.right() < width)
  spans = elements(source, "text").map(line => (line.at("y"), line.text_start(), line.text_end()))
  for at, (y, start, end) in spans {
    expect 12 < y <= bottom and 0.0 < start and end < F64(width)
    for (other_y, other_start, other_end) in spans[..at] {
      expect (y - other_y).abs() > 12 or end + 4.0 < other_start or other_end + 4.0 < start
    }
  }
}

test "a timeline has the plan's rows, with bars to scale, whatever is in the names" (seed: Int) {
  car = samples.odd_car(seed, max_parts: each(0, 4, 60))
  check(car, samples.random_campaign(car, seed), each(900, 1400))
}

test "a timeline names each dropped wait, however long the names are" (seed: Int) {
  car = samples.odd_car(seed, max_parts: each(0, 4, 60))
  check(car, samples.campaign_with_dropped_waits(car, seed), each(900, 1400))
}

test "a long list of dropped waits breaks only after its commas" {
  var car = samples.with_speeds(samples.sketch("0 ".repeat(42)), 0)
  left_out = List<Size>.filled_by(40, at => at + 2)
  for id in left_out {
    car.controllers[id].name = "Door module {id}"
    car.controllers[id].trims = []
  }

  var updates = left_out.map(controller => Update { controller, bytes: 1, restart: 0 })
  updates.push(Update { controller: 1, bytes: 1, restart: 0, after: left_out.reversed() })
  check(car, updates, 900)

  picture: Html = "{Timeline(car, Plan(car, 0, updates), 0, 900).parts}"
  lines = texts(groups(picture.xml(), "outcome")[0])
  expect lines.size > 3 and lines[0].starts_with("C1 goes ahead without Door module 2, ")
  expect lines[..lines.size - 2].all(line => line.ends_with(","))
}

test "the briefest bars are visible beside the longest" (seed: Int) {
  car = samples.odd_car(seed)
  var updates = samples.random_campaign(car, seed)
  for at, edit update in updates {
    if at % 3 == 0 { update.bytes = 1_000_000_000_000 }
    if at % 4 == 1 { update.restart = 1_000_000_000_000 }
  }

  check(car, updates, each(900, 1400))
}

test "a plan that has no rows, or takes no time, still has its headings, axis and total" {
  car = samples.with_speeds(samples.small(), 0)
  (modem, not_fitted, unreachable) = (0, 4, 5)
  check(
    car,
    [Update { controller: each(modem, not_fitted, unreachable), bytes: 1, restart: 0 }],
    900,
  )
}
