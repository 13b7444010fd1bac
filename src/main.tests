// Runs the real main on a simulated machine. The tests here are of its arguments and exit codes,
// and each other subject has a file in command/, which uses these helpers.
import server/scenarios { CommandResult, run_command, write_file }
import ./samples { small_listing, spring_campaign, wren_listing }

// The machine starts with the listing in car.json, and the campaign in spring.json.
pub fn with_tool(source: Str = wren_listing, updates: Str = spring_campaign, scene: fn()) {
  files = [("car.json", source.bytes), ("spring.json", updates.bytes)]
  scenarios.run(main, autostart: false, files: files, scene)
}

// What the command prints for this car, when nothing goes wrong. Call it inside `with_tool`.
pub fn output_for(car: Car, options: Str = "") -> Text {
  result = run_command("- {options}", input: samples.listing_of(car))
  expect result.exit_code == 0 and result.stderr == ""
  result.stdout
}

// The command prints nothing but this message. Call it inside `with_tool`.
pub fn check_failure(arguments: Str, exit_code: u8, message: Str) {
  expect run_command(arguments) == CommandResult { exit_code, stderr: "busmap: {message}\n" }
}

// The checks from here on each start a machine of their own.

pub fn check_routes(source: Str, expected: Str) {
  with_tool(() => {
    expect run_command("- --routes", input: source) == CommandResult { stdout: expected }
  })
}

pub fn check_plan(source: Str, updates: Str, expected: Str) {
  with_tool(source, updates, () => {
    expect run_command("car.json --campaign spring.json --plan")
      == CommandResult { stdout: expected }
  })
}

pub fn check_mistake(source: Str, updates: Str, options: Str, message: Str) {
  with_tool(source, updates, () => {
    check_failure("car.json --campaign spring.json {options}", 1, message)
  })
}

test "reads a file or standard input" with scenarios {
  with_tool(small_listing, () => {
    expect run_command("-", input: small_listing) == run_command("car.json")
  })
}

test "a mistake in the listing exits with 1, and a missing file with 2" with scenarios {
  with_tool(() => {
    expect run_command("-", input: small_listing.replace("Radio", "Door"))
      == CommandResult { exit_code: 1, stderr: "busmap: the controller \"Door\" is listed twice\n" }
    expect run_command("x")
      == CommandResult { exit_code: 2, stderr: "busmap: \"x\": no such file or folder\n" }
  })
}

test "a mistake in a campaign or its speeds exits with 1, and an unreadable one with 2"
    with scenarios {
  command = "car.json --campaign spring.json {each("--plan", "")}"
  with_tool(wren_listing, spring_campaign.replace("Lights", "Horn"), () => {
    check_failure(command, 1, `the campaign names the controller "Horn", which isn't listed`)
    check_failure(command.replace("spring", "fall"), 2, `"fall.json": no such file or folder`)

    write_file("spring.json", spring_campaign)
    write_file("car.json", wren_listing.replace(`"Backbone": 100000, `, ""))
    check_failure(command, 1, `"speeds" lacks the bus "Backbone"`)
    write_file("car.json", small_listing)
    check_failure(command, 1, `the listing has no "speeds", which a campaign needs`)
  })
}

test "--trim has to name one of the listing's trims" with scenarios {
  name = each("Max", "Sport")
  with_tool(small_listing, () => {
    check_failure("car.json --trim {name}", 2, "there's no trim \"{name}\", only Base, Plus")
  })
}

test "--plan needs --campaign, and neither goes with --routes" with scenarios {
  (options, message) = each(
    ("--plan", "--plan needs --campaign"),
    ("--routes --plan", "--routes can't be used"),
    ("--routes --campaign spring.json", "--routes can't be used"),
    ("--routes --campaign spring.json --plan", "--routes can't be used"),
  )
  with_tool(() => {
    result = run_command("car.json {options}")
    expect result.exit_code == 2 and result.stdout == "" and result.stderr.contains(message)
  })
}
