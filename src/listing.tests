import ./samples { small_listing }

// The message for the small example with one piece of it replaced.
fn mistake_with(piece: Str, replacement: Str) -> Text {
  expect small_listing.contains(piece)
  _ = parse(small_listing.replace(piece, replacement)) catch mistake { return mistake.message }
  "no mistake"
}

test "names become positions" {
  car = parse(small_listing)
  expect car.model == "Wren" and car.trims == ["Base", "Plus"] and car.modem == 0
  expect car.buses == ["Backbone", "Body CAN", "Door LIN"]
  expect car.controllers[4]
    == Controller { name: "Door", buses: [1, 2], forwards: true, trims: [1] }
}

test "a controller is in every trim and doesn't forward, unless it says otherwise" {
  expect parse(small_listing).controllers[3]
    == Controller { name: "Lights", buses: [1, 2], forwards: false, trims: [0, 1] }
}

test "a model that lists no trims has one" {
  car = parse(`{"model":"M","modem":"A","buses":[],"controllers":[{"name":"A","buses":[]}]}`)
  expect car.trims == ["Standard"] and car.is_fitted(0, 0)
}

test "names match whatever their case" {
  expect parse(small_listing.replace(`"modem": "Modem"`, `"modem": "RADIO "`)).modem == 1
}

test "a name that isn't listed is refused" {
  expect mistake_with(`["Door LIN"]`, `["Dor LIN"]`)
    == `"Mirror" names the bus "Dor LIN", which isn't listed`
  expect mistake_with(`["Plus"]`, `["Max"]`) == `"Door" names the trim "Max", which isn't listed`
  expect mistake_with(`"modem": "Modem"`, `"modem": "TCU"`)
    == `"modem" names the controller "TCU", which isn't listed`
}

test "a repeated name is refused" {
  expect mistake_with(`"Radio"`, `"mirror"`) == `the controller "Mirror" is listed twice`
  expect mistake_with(`"Base"`, `"Plus"`) == `the trim "Plus" is listed twice`
  expect mistake_with(`"Backbone", "Body CAN", `, `"Backbone", "Backbone", `)
    == `the bus "Backbone" is listed twice`
  expect mistake_with(`["Door LIN"]`, `["Door LIN", "Door LIN"]`)
    == `"Mirror" names the bus "Door LIN" twice`
}

test "a name that's repeated with a difference that can't be seen is refused" {
  twin = each("Body  CAN", "Body\u{a0}CAN", "Body CAN\u{200b}")
  expect mistake_with(`"Backbone", "Body CAN", `, "\"Backbone\", \"Body CAN\", \"{twin}\", ")
    == "the bus \"{twin}\" is listed twice"
}

test "a name with nothing to see in it is blank" {
  expect mistake_with("Radio", "\u{200b}") == `"controllers[1].name": can't be blank`
}

test "a mistake in the JSON says where it is" {
  expect mistake_with(`"forwards": true}`, `"forward": true}`)
    == `"controllers[2]": line 9: forward isn't allowed here. Did you mean forwards?`
  expect mistake_with(`"Radio"`, `" "`) == `"controllers[1].name": can't be blank`
  expect mistake_with(`"Radio"`, `"Ra\ndio"`)
    == `"controllers[1].name": can't contain control characters`
  expect mistake_with(`["Plus"]`, `[]`)
    == `"controllers[4].trims": needs at least one trim, or else leave it out`
  expect mistake_with(`"Wren",`, `"Wren"`)
    == `must be JSON, but has a syntax error at line 3, column 3`
}

test "damaged input is read or refused, and never panics" (position: u16, new_byte: u8?) {
  var source = copy small_listing.bytes
  index = Int(position) % source.size
  if new_byte is some(byte) { source[index] = byte } else { source.truncate(index) }
  _ = parse(source) catch mistake {
    expect not mistake.message.is_empty()
    return
  }
}

fn with_speeds(speeds: Str) -> Text { `"speeds": {` + speeds + `}, "modem":` }
fn mistake_in_speeds(speeds: Str) -> Text { mistake_with(`"modem":`, with_speeds(speeds)) }

test "speeds are optional, and may name the buses in any order and any case" {
  expect parse(small_listing).speeds is none
  speeds = with_speeds(`"door  lin": 1, "Backbone": 1000000000000, "Body CAN": 50`)
  expect parse(small_listing.replace(`"modem":`, speeds)).speeds == some([1_000_000_000_000, 50, 1])
}

test "speeds have to name every bus once" {
  expect mistake_in_speeds("") == `"speeds" lacks the bus "Backbone"`
  expect mistake_in_speeds(`"Backbone": 1, "Door LIN": 1`) == `"speeds" lacks the bus "Body CAN"`
  expect mistake_in_speeds(`"Roof": 1`) == `"speeds" names the bus "Roof", which isn't listed`
  expect mistake_in_speeds(`"Backbone": 1, "backbone": 1`)
    == `"speeds" names the bus "backbone" twice`
  expect mistake_in_speeds(`"Backbone": 1, "Backbone": 1`) == `"speeds.Backbone": appears twice`
}

test "a long name isn't cut short in a message, even if another begins in the same way" {
  start = each("Ж", "a.", "...").repeat(60)
  spelling = start.replace("Ж", `\u0416`)
  expect mistake_in_speeds("\"{spelling}1\": 1, \"{spelling}2\": 0, \"{spelling}3\": 1")
    == "\"speeds.{start}2\": must be 1 to 1000000000000"
}

test "a speed is a whole number from 1 to a trillion" {
  expect mistake_in_speeds(`"Body CAN": ` + each("0", "-1", "1000000000001"))
    == `"speeds.Body CAN": must be 1 to 1000000000000`
  expect mistake_in_speeds(`"Backbone": ` + each("1.5", `"5"`))
    == `"speeds.Backbone": must be a whole number`
  expect mistake_in_speeds(`"Backbone": ` + each("1e3", "1000.0", "null", "99999999999999999999"))
    .starts_with(`"speeds.Backbone": `)
}
