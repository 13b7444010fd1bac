// These tests run the real main on a simulated machine.
import server/scenarios { CommandResult, run_command }

const small: Str = embed "../examples/small.json"

fn with_tool(scene: fn()) {
  scenarios.run(main, autostart: false, files: [("small.json", small)], scene)
}

const base_routes = """
  Wren: Base
  Modem    modem
  Radio    0 gateways   Modem > [Backbone]
  Gateway  0 gateways   Modem > [Backbone]
  Lights   1 gateway    Modem > [Backbone] > Gateway > [Body CAN]
  Mirror   unreachable
  Gateway is the only way to Lights
  """

const plus_routes = """
  Wren: Plus
  Modem    modem
  Radio    0 gateways  Modem > [Backbone]
  Gateway  0 gateways  Modem > [Backbone]
  Lights   1 gateway   Modem > [Backbone] > Gateway > [Body CAN]
  Door     1 gateway   Modem > [Backbone] > Gateway > [Body CAN]
  Mirror   2 gateways  Modem > [Backbone] > Gateway > [Body CAN] > Door > [Door LIN]
  Gateway is the only way to Lights, Door, Mirror
  Door is the only way to Mirror
  """

test "prints the routes of every trim, or of one" with scenarios {
  with_tool(() => {
    expect run_command("small.json") == CommandResult { stdout: "{base_routes}\n\n{plus_routes}\n" }
    expect run_command("small.json --trim plus") == CommandResult { stdout: "{plus_routes}\n" }
    expect run_command("small.json --trim Max") == CommandResult {
      exit_code: 2,
      stderr: "busmap: there's no trim \"Max\", only Base, Plus\n",
    }
  })
}

test "reads a file or standard input" with scenarios {
  with_tool(() => {
    expect run_command("-", input: small) == run_command("small.json")
  })
}

test "a mistake in the listing exits with 1, and a missing file with 2" with scenarios {
  with_tool(() => {
    expect run_command("-", input: small.replace("Radio", "Door"))
      == CommandResult { exit_code: 1, stderr: "busmap: the controller \"Door\" is listed twice\n" }
    expect run_command("x")
      == CommandResult { exit_code: 2, stderr: "busmap: \"x\": no such file or folder\n" }
  })
}
