// What --out may replace, and what it has to spare.
import random { Rng }
import server/scenarios { CommandResult, read_file, read_file_bytes, run_command, write_file }
import ../main { check_failure, output_for, with_tool }
import ../samples { small_listing, spring_campaign, wren_listing }
import ./routes { base_routes }

const refusal = "--out would overwrite a file that may be a listing or a campaign"

test "--out doesn't replace the listing that's being read" with scenarios {
  with_tool(small_listing, () => {
    expect run_command("car.json -o car.json")
      == CommandResult { exit_code: 2, stderr: "busmap: {refusal}\n" }
    expect read_file("car.json") == small_listing
  })
}

test "--out doesn't replace the listing when that's piped in" with scenarios {
  with_tool(small_listing, () => {
    result = run_command("- -o car.json", input: small_listing)
    expect read_file("car.json") == small_listing and result.exit_code == 2
  })
}

test "no campaign is replaced, whether or not it's the one that's read" with scenarios {
  with_tool(() => {
    check_failure("car.json --campaign spring.json --plan --out spring.json", 2, refusal)
    expect read_file("spring.json") == spring_campaign

    for saved in [
      spring_campaign,
      "\u{feff}{spring_campaign}",
      "// A comment\n{spring_campaign}",
      `{"updates": null}`,
    ] {
      write_file("fall.json", saved)
      for options in ["", "--routes", "--campaign spring.json"] {
        check_failure("car.json {options} --out fall.json", 2, refusal)
        expect read_file("fall.json") == saved
      }
    }
  })
}

test "--out doesn't replace a campaign that lacks a comma" with scenarios {
  with_tool(() => {
    fall = spring_campaign.replace("30},", "30}")
    write_file("fall.json", fall)
    result = run_command("car.json --campaign spring.json --out fall.json")
    expect read_file("fall.json") == fall
    expect result.exit_code == 2 and result.stdout == "" and result.stderr.contains("campaign")
  })
}

test "--out doesn't replace a listing that has a # comment and is cut short" with scenarios {
  with_tool(() => {
    draft = "# next year's car\n" + wren_listing.cut_text(`"speeds"`).0
    write_file("draft.txt", draft)
    result = run_command("- --routes --out draft.txt", input: wren_listing)
    expect read_file("draft.txt") == draft
    expect result.exit_code == 2 and result.stdout == "" and result.stderr.contains("listing")
  })
}

// What a file that holds this listing may look like on someone's disk.
fn saved_forms(source: Str) -> List<Text> {
  [
    source,
    "\u{feff}\r\n{source}\r\n",
    source.replace(`"modem"`, `"modme"`),
    source.replace(`"modem"`, `"model"`),
    "// A comment that's stripped on the way in\n{source}",
  ]
}

test "no listing is ever replaced, whatever the command reads and writes" (seed: Int)
    with scenarios {
  set_time_limit(120s)
  source = samples.listing_of(samples.random_car(seed, max_buses: 2, max_controllers: 3))
  with_tool(small_listing, () => {
    for saved in saved_forms(source) {
      write_file("saved.json", saved)
      for arguments in ["-", "- --routes", "saved.json", "car.json --routes"] {
        result = run_command("{arguments} -o saved.json", input: source)
        expect read_file("saved.json") == saved
        expect result.exit_code != 0 and result.stdout == ""
      }
    }
  })
}

// The source with a character dropped, mistyped or added anywhere, or cut short, or below a
// comment.
fn with_typo(source: Str, edit rng: Rng) -> Text {
  var chars = source.char_list()
  at = rng.below(chars.size)
  stray = if rng.chance(0.8) { Char(u8(rng.below(128))) } else { 'ü' }
  match rng.below(5) {
    0 => _ = chars.remove(at)
    1 => chars[at] = stray
    2 => chars.insert(at, stray)
    3 => chars.truncate(at + 1)
    else => chars = "{["#", "//", "<!--"][at % 3]} for the <svg> map\n".char_list() + chars
  }

  chars.map(char => "{char}").join("")
}

// In UTF-8, UTF-16 and UTF-32, with and without a byte-order mark, and in Latin-1.
fn encodings(source: Str) -> List<List<u8>> {
  var found: List<List<u8>> = [source.char_list().map(char => u8(Int(char)))]
  for text in [copy source, "\u{feff}{source}"] {
    found.push(copy text.bytes)
    found.push(text.to_utf16().flat_map(unit => copy unit.le_bytes()[..]))
    found.push(text.to_utf16().flat_map(unit => copy unit.be_bytes()[..]))
    found.push(text.char_list().flat_map(char => copy u32(Int(char)).le_bytes()[..]))
  }

  found
}

test "--out spares a listing or a campaign that has a typo, in any common encoding" (seed: Int)
    with scenarios {
  set_time_limit(120s)
  var rng = random.new(seed), car = samples.random_car(seed, max_buses: 2, max_controllers: 3)
  car.controllers[0].name = "Tür"
  with_tool(small_listing, () => {
    updates = samples.random_campaign(car, seed)
    for source in [samples.listing_of(car), samples.campaign_of(car, updates)] {
      for saved in encodings(with_typo(source, edit rng)) {
        write_file("input", saved)
        result = run_command("car.json --routes -o input")
        expect read_file_bytes("input") == saved
        expect result.exit_code == 2 and result.stdout == ""
      }
    }
  })
}

test "--out replaces an old picture, even if it has a brace in it" with scenarios {
  with_tool(() => {
    title = "<title>Wren \{draft}: update routes</title>"
    write_file("car.svg", "<svg xmlns=\"http://www.w3.org/2000/svg\">\n{title}\n</svg>\n")
    expect run_command("car.json --out car.svg") == CommandResult {}
    expect read_file("car.svg") == run_command("car.json").stdout
  })
}

test "--out replaces any picture and any file that has no brace, but no other file" (seed: Int)
    with scenarios {
  set_time_limit(120s)
  var car = samples.random_car(seed, max_buses: 2, max_controllers: 3)
  car.model = `{"controllers": []}`
  with_tool(small_listing, () => {
    routes = output_for(car, "--routes")
    for old_contents in [output_for(car), base_routes, "", "controllers", `"updates": []}`] {
      write_file("out", old_contents)
      expect output_for(car, "--routes -o out") == "" and read_file("out") == routes
    }

    for old_contents in [routes, `{"name": "other"}`, " <svg>\{", "x".repeat(100_000) + "\{"] {
      write_file("out", old_contents)
      check_failure("car.json --routes -o out", 2, refusal)
      expect read_file("out") == old_contents
    }
  })
}
