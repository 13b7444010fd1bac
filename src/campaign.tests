import ./samples

const spring: Str = `{"updates": [{"controller": "Gateway", "bytes": 25, "restart": 30}, {"controller": "Lights", "bytes": 60}]}`

// Reads that campaign with one piece of it replaced.
fn parse_with(piece: Str, replacement: Str) -> List<Update> {
  expect spring.contains(piece)
  parse(samples.with_speeds(samples.small(), 0), spring.replace(piece, replacement))
}

fn mistake_with(piece: Str, replacement: Str) -> Text {
  _ = parse_with(piece, replacement) catch mistake { return mistake.message }
  "no mistake"
}

test "updates keep their order, names match as in a listing, and a restart may be left out" {
  expect parse_with("Lights", each("Lights", " LIGHTS\u{200b}")) == [
    Update { controller: 2, bytes: 25, restart: 30 },
    Update { controller: 3, bytes: 60, restart: 0 },
  ]
}

test "numbers may be at either end of their ranges" {
  bytes = each(1, 1_000_000_000_000)
  restart = each(0, 1_000_000_000_000)
  expect parse_with("25", "{bytes}")[0].bytes == bytes
  expect parse_with("30", "{restart}")[0].restart == restart
}

test "bytes or a restart that's out of range, or isn't a whole number, is refused" {
  expect mistake_with("60", each("0", "1000000000001"))
    == `in the campaign: "updates[1].bytes": must be 1 to 1000000000000`
  expect mistake_with("30", each("-1", "1000000000001"))
    == `in the campaign: "updates[0].restart": must be 0 to 1000000000000`
  expect mistake_with("60", each("1.5", `"60"`))
    == `in the campaign: "updates[1].bytes": must be a whole number`
}

test "an unknown or repeated controller is refused" {
  expect mistake_with("Lights", "Horn")
    == `the campaign names the controller "Horn", which isn't listed`
  expect mistake_with("Lights", "gateway") == `the campaign names the controller "gateway" twice`
}

test "an unknown field is named, even if it's nothing like a known one" {
  expect mistake_with("restart", "color").starts_with(`in the campaign: "updates[0].color": `)
  expect mistake_with(`"updates"`, `"year": 1, "updates"`).starts_with(`in the campaign: "year": `)
}

test "an unknown field is named in full, even if escapes make the whole path long" {
  field = `\u0416`.repeat(each(15, 20))
  escaped = each(0..=7)
  list = "updates"[..escaped].char_list().map(char => `\u` + Int(char).hex(4)).join("")
  expect mistake_with(spring, "\{\"{list}{"updates"[escaped..]}\": [\{\"{field}\": 1}]}")
    .starts_with("in the campaign: \"updates[0].{field.replace(`\u0416`, "Ж")}\": ")
}

test "a campaign needs an update, and a listing that has speeds" {
  expect mistake_with(spring, `{"updates": []}`)
    == `in the campaign: "updates": needs at least one update`
  expect mistake_with(spring, `{}`) == `in the campaign: "updates": is needed`
  expect parse(samples.small(), spring) fails Mistake {
    message: `the listing has no "speeds", which a campaign needs`,
  }
}

// Reads that campaign with an `after` for the first update, or the second.
fn gateway_after(list: Str) -> List<Update> { parse_with("30", "30, \"after\": {list}") }
fn lights_after(list: Str) -> List<Update> { parse_with("60", "60, \"after\": {list}") }

test "`after` may name an earlier or a later update, or none, and its names match as in a listing" {
  expect gateway_after(`[" LIGHTS"]`).map(update => update.after) == [[3], []]
  expect lights_after(`["gateway"]`).map(update => update.after) == [[], [2]]
  expect lights_after("[]") == parse_with("60", "60")
}

test "a name in `after` can't be unknown, without an update, repeated or the update's own" {
  (list, problem) = each(
    (`["Gateway", "Horn"]`, `names the controller "Horn", which isn't listed`),
    (`["Gateway", "Door"]`, `names the controller "Door", which has no update`),
    (`["Gateway", "gateway"]`, `names the controller "gateway" twice`),
    (`["Gateway", "LIGHTS"]`, "names its own controller"),
  )
  expect lights_after(list) fails Mistake { message: `the "after" of "Lights" ` + problem }
}

test "`after` has to be a list of names" {
  expect mistake_with("60", "60, \"after\": {each(`"Gateway"`, "null", "[2]", `[" "]`)}")
    .starts_with(`in the campaign: "updates[1].after`)
}

// Takes the list of each controller's update, in a car whose controllers are C0, C1 and so on.
fn parse_lists(lists: [List<Size>]) -> List<Update> {
  car = samples.with_speeds(samples.sketch("0 ".repeat(lists.size)), 0)
  updates = List.filled_by(lists.size, id => {
    after = json.encode(lists[id].map(other => "C{other}"))
    "\{\"controller\": \"C{id}\", \"bytes\": 1, \"after\": {after}}"
  })

  parse(car, "\{\"updates\": [{updates.join(", ")}]}")
}

test "a circle is refused, and named without the updates that lead into it or out of it" {
  expect parse_lists([[2], [], [1, 3], [2]]) fails Mistake {
    message: `the "after" lists go round in a circle: "C2" is after "C3", which is after "C2"`,
  }
}

test "lists that part and meet again aren't a circle" {
  lists: List<List<Size>> = [[1, 2], [3], [3, 1], []]
  expect parse_lists(lists).map(update => update.after) == lists
}
