import ./model
import ./page
import ./plan { Plan }
import ./readback { as_seen }
import ./report
import ./samples
import ./svg
import ./update { Update }

const mark = "\u{200e}"

// All that's written about the first trim, apart from the titles and the map's own labels.
fn passages(car: Car, updates: List<Update>) -> List<Text> {
  sheet = page.draw(car, samples.quick_layout(car), [0], updates)
  below_map = sheet.cut_text("<g class='footer'>").1 else panic("it has a footer")
  var found = svg.groups(sheet, "controller").map(group => svg.tooltip(group))
  found.push(svg.texts(below_map).join("\n"))
  found.push(report.write(car, 0))
  found.push(report.write_plan(car, 0, Plan(car, 0, updates)))
  found
}

// A viewer only reorders what's between one left-to-right character and the next.
test "wherever text runs from right to left, marks fence it in with just its own name" (seed: Int) {
  car = samples.odd_car(seed, max_parts: each(4, 60))
  names = (car.buses + car.controllers.map(controller => controller.name)).map(as_seen)
  for passage in passages(car, samples.campaign_with_dropped_waits(car, seed)) {
    parts = passage.split_text(mark).list()
    expect parts.size % 2 == 1
    for at, part in parts {
      is_fenced = at % 2 == 1
      expect part.chars.any(model.is_hebrew_or_arabic) == is_fenced
      if is_fenced {
        expect readback.mentions(part, ",") is some([only]) and names.has(only.name)
      }
    }
  }
}

fn in_greek(text: Str) -> Text {
  text.chars.map(char => if model.is_hebrew_or_arabic(char) { "λ" } else { "{char}" }).join("")
}

test "left-to-right marks take up no width, so they move no column or line break" (seed: Int) {
  car = samples.odd_car(seed, max_parts: each(4, 60))
  var twin = copy car
  for edit bus in twin.buses { bus = in_greek(bus) }
  for edit controller in twin.controllers { controller.name = in_greek(controller.name) }

  updates = samples.campaign_with_dropped_waits(car, seed)
  expect passages(car, updates).map(passage => in_greek(passage.replace(mark, "")))
    == passages(twin, updates)
}

test "any Hebrew or Arabic character calls for left-to-right marks, and no other does" {
  for code in 0x20..0x20000 {
    char = Char.of(u32(code)) else continue
    if unicode.script(char) == :unknown or char.is_unsafe_to_print() { continue }
    expect (code, written("A{char}").contains(mark)) == (code, model.is_hebrew_or_arabic(char))
  }
}

test "a line may break after a lead, but a label stays with the first name and narrows each line" {
  phrase = Phrase { lead: ["Lost:"], items: ["Door", "Horn", "Roof"], separator: "," }
  labeled = Phrase { ..phrase, lead_is_label: true }
  expect phrase.lines(12, 40) == ["Lost:", "Door,", "Horn,", "Roof"]
  expect labeled.lines(12, 40) == ["Lost: Door,", "Horn,", "Roof"]
  expect phrase.lines(12, 80) == ["Lost: Door,", "Horn, Roof"]
  expect labeled.lines(12, 80) == ["Lost: Door,", "Horn,", "Roof"]
}
