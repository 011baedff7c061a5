// These tests run the real main on a simulated machine.
import server/scenarios { CommandResult, run_command }

fn with_tool(scene: fn()) {
  scenarios.run(main, autostart: false, files: [("in", "insert 1 2\n")], scene)
}

test "the operations come from a file or from standard input" with scenarios {
  with_tool(() => {
    expect run_command("-c 3 in").stdout.contains("2 drops in.")
    expect run_command("-c 3", input: "insert 1 2") == run_command("-c 3 in")
  })
}

test "a mistake in the list exits with 1, and a missing file with 2" with scenarios {
  with_tool(() => {
    expect run_command("-c 3", input: "delete") == CommandResult {
      exit_code: 1,
      stderr: "rebalance: line 1: delete needs at least one key after it\n",
    }

    expect run_command("-c 3 x")
      == CommandResult { exit_code: 2, stderr: "rebalance: \"x\": no such file or folder\n" }
  })
}
