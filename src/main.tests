// These tests run the real main on a simulated machine.
import server/scenarios { CommandResult, run_command }

const small: Str = embed "../examples/small.json"

fn with_tool(scene: fn()) {
  scenarios.run(main, autostart: false, files: [("small.json", small)], scene)
}

test "reads a file or standard input" with scenarios {
  with_tool(() => {
    expect run_command("small.json") == CommandResult { stdout: "Wren: 6 controllers on 3 buses\n" }
    expect run_command("-", input: small) == run_command("small.json")
  })
}

test "a mistake in the listing exits with 1, and a missing file with 2" with scenarios {
  with_tool(() => {
    expect run_command("-", input: small.replace("Radio", "Door"))
      == CommandResult { exit_code: 1, stderr: "busmap: the controller \"Door\" is listed twice\n" }
    expect run_command("x")
      == CommandResult { exit_code: 2, stderr: "busmap: \"x\": no such file or folder\n" }
  })
}
