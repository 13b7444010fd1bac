// Which names are accepted, and which count as the same.
import random { Rng }
import server/scenarios { CommandResult, run_command }
import ../car { Car }
import ../input { Mistake }
import ../listing
import ../main { check_failure, output_for, with_tool }
import ../proofread
import ../samples { wren_listing }
import ../svg

test "any name is either refused or drawn" (name: Text) with scenarios {
  var car = samples.sketch("0 01* 1")
  car.model = name
  car.trims[0] = name
  car.buses[1] = name
  car.controllers[1].name = name
  with_tool(() => {
    result = run_command("-", input: samples.listing_of(car))
    if result.exit_code == 1 {
      expect result.stdout == "" and result.stderr.starts_with("busmap: ")
    } else {
      expect result.exit_code == 0
      proofread.stacking(result.stdout)
      expect svg.captions(result.stdout) == ["modem", "only way to 1", "via 1 gateway"]
    }
  })
}

// Another spelling of this ASCII name that a reader of the sheet would take for the same one.
fn disguise(name: Str, edit rng: Rng) -> Text {
  spaces = [" ", "  ", "\u{a0}", "\u{2009}", "\u{3000}", " \u{200b} "]
  unseen = ["\u{200b}", "\u{200d}", "\u{2060}", "\u{feff}", "\u{ad}", "\u{fe0f}"]
  var spelling = ""
  for char in " {name} ".chars {
    if rng.chance(0.2) { spelling.add(unseen[rng.below(unseen.size)]) }
    if char == ' ' {
      spelling.add(spaces[rng.below(spaces.size)])
    } else {
      spelling.push_char(if rng.chance(0.2) { char.lower_ascii() } else { char })
    }
  }

  spelling
}

// The names of each kind differ only by a space that can be seen.
fn spaced_car() -> Car {
  var car = samples.sketch("0 01* 1")
  car.trims = ["Top Line", "TopLine"]
  car.buses = ["Body CAN", "BodyCAN"]
  car.controllers[0].name = "Head Unit"
  car.controllers[1].name = "HeadUnit"
  car
}

test "names that look the same are one name, wherever they're mentioned" (seed: Int)
    with scenarios {
  var rng = random.new(seed)
  car = spaced_car()
  source = samples.listing_of(car)
  (definitions, some(mentions)) = source.cut_text(`"controllers"`) else panic("it has controllers")
  respelled = [
    definitions.replace("Head Unit", disguise("Head Unit", edit rng)),
    mentions
      .replace("Body CAN", disguise("Body CAN", edit rng))
      .replace("Top Line", disguise("Top Line", edit rng)),
  ].join(`"controllers"`)
  with_tool(() => {
    expect run_command("- -r -t '{disguise("Top Line", edit rng)}'", input: respelled)
      == CommandResult { stdout: output_for(car, "-r -t 'Top Line'") }
  })
}

test "no two buses, controllers or trims look the same, and none looks blank" (seed: Int) {
  var rng = random.new(seed)
  source = samples.listing_of(spaced_car())
  name = each("Body CAN", "Head Unit", "Top Line")
  other = name.replace(" ", "")
  twin = source.replace(other, disguise(name, edit rng))
  expect listing.parse(twin) fails Mistake { .. }
  blank = source.replace(other, disguise("", edit rng))
  expect listing.parse(blank) fails Mistake { .. }
}

test "a controller that looks the same as another is refused as a repeat" with scenarios {
  source =
    wren_listing.replace("Gateway", "Rain sensor").replace("Lights", `rain\u00a0sensor\u200b`)
  with_tool(source, () => {
    check_failure(
      "car.json --routes",
      1,
      "the controller \"rain\u{a0}sensor\u{200b}\" is listed twice",
    )
  })
}
