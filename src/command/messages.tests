// How a message spells the names and the fields that it gives.
import json
import random { Rng }
import server/scenarios { CommandResult, run_command, write_file }
import ../main { check_failure, check_mistake, with_tool }
import ../samples { spring_campaign, wren_listing }

test "a message spells a bus's name plainly, though the JSON has escapes in it" with scenarios {
  (spelling, name) = each((`T\u00fcr-CAN`, "Tür-CAN"), (`15\" LVDS`, `15" LVDS`))
  source = wren_listing.replace(`"Body CAN": 10000`, `"Body CAN": 0`).replace("Body CAN", spelling)
  with_tool(() => {
    expect run_command("- --routes", input: source) == CommandResult {
      exit_code: 1,
      stderr: "busmap: \"speeds.{name}\": must be 1 to 1000000000000\n",
    }
  })
}

test "a message spells a campaign's unknown field plainly, though it has escapes in it"
    with scenarios {
  check_mistake(
    wren_listing,
    spring_campaign.replace("restart", `d\u00e9lai`),
    "--plan",
    `in the campaign: "updates[0].délai": line 3: the name at column 48 isn't allowed here`,
  )
}

test "a message has all of an unknown field that its escapes make long" with scenarios {
  field = "задержка перед перезапуском блока"
  spelling = field.chars.map(char => if char == ' ' { " " } else { `\u` + Int(char).hex(4) })
  check_mistake(
    wren_listing,
    spring_campaign.replace("restart", spelling.join("")),
    "--plan",
    "in the campaign: \"updates[0].{field}\": line 3: the name at column 48 isn't allowed here",
  )
}

test "a tab in a message is shown by its code, as other control characters are" with scenarios {
  with_tool(wren_listing, spring_campaign.replace("restart", `a\tb\nc`), () => {
    check_failure("car.json --trim 'a\tb'", 2, `there's no trim "a\x09b", only Standard`)
    expect run_command("car.json --campaign spring.json").stderr.contains(`.a\x09b\x0ac": `)
  })
}

// One of the ways to write this name in JSON, with its quotes.
fn spell(name: Str, edit rng: Rng) -> Text {
  share = [0.0, 0.3, 1.0][rng.below(3)]
  letters = name.char_list().map(char => {
    if rng.chance(share) {
      "{char}".to_utf16().map(unit => `\u` + Int(unit).hex(4)).join("")
    } else {
      quoted = json.quote("{char}")
      copy quoted[1..quoted.size - 1]
    }
  })

  "\"{letters.join("")}\""
}

test "a message spells a known field plainly, however the JSON spells it" (seed: Int)
    with scenarios {
  var rng = random.new(seed), source = wren_listing.replace("true", "1")
  for field in ["controllers", "forwards"] {
    source = source.replace("\"{field}\"", spell(field, edit rng))
  }

  check_mistake(source, spring_campaign, "", `"controllers[1].forwards": must be true or false`)
}

// What the command says of each kind of mistake that involves this name, however it's spelled.
fn messages_about(name: Str, edit rng: Rng) -> List<Text> {
  (first, second) = (spell(name, edit rng), spell(name, edit rng))
  source = wren_listing.replace(`"speeds"`, spell("speeds", edit rng))
  updates = spring_campaign.replace(`"updates"`, spell("updates", edit rng))
  speed = `"Body CAN": 10000`
  inputs: List<(Text, Text)> = [
    (source.replace(speed, "{first} :\n0"), updates),
    (source.replace(speed, "{first}: \"fast\""), updates),
    (source.replace(speed, "{first}: 1, {second}: 1"), updates),
    (source.replace(speed, "{first}: 1"), updates),
    (source, updates.replace(`"restart"`, first)),
    (source, "\{{first}: [], {updates[1..]}"),
    (source, updates.replace(`"Lights"`, first)),
  ]
  inputs.map(((listed, planned)) => {
    write_file("car.json", listed)
    write_file("spring.json", planned)
    result = run_command("car.json --campaign spring.json --plan")
    expect result.exit_code == 1 and result.stdout == ""
    result.stderr
  })
}

test "any message has the whole name in it, however the JSON spells it" (seed: Int) with scenarios {
  set_time_limit(120s)
  var rng = random.new(seed), name = "X"
  parts = ["ü", `"`, `\`, `\u00fc`, "/", ".", "...", " ", `": `, "[0]", "车身", "שער", "\u{1f697}"]
  for _ in 0..rng.below([3, 10, 80][rng.below(3)]) { name.add(parts[rng.below(parts.size)]) }
  with_tool(() => {
    for message in messages_about(name, edit rng) { expect message.contains("{name}\"") }
  })
}

test "a message is one line with no control characters, whatever name it gives" (
  name: Text,
  seed: Int,
) with scenarios {
  set_time_limit(120s)
  var rng = random.new(seed)
  controls = ["", "\n", "\r", "\u{1b}[2J", "\u{7f}", "\u{85}", "\u{2028}", "\u{202e}"]
  with_tool(() => {
    for message in messages_about("X{name}{controls[rng.below(controls.size)]}", edit rng) {
      expect message.strip_suffix("\n") is some(line)
        and not line.chars.any(char => char.is_unsafe_to_print())
    }
  })
}
