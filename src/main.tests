// These tests run the real main on a simulated machine.
import server/scenarios { CommandResult, read_file, run_command }

fn with_tool(scene: fn()) {
  scenarios.run(main, autostart: false, files: [("in", "insert 1 2\n")], scene)
}

test "the operations come from a file or from standard input" with scenarios {
  with_tool(() => {
    expect run_command("-c 3 in").stdout.contains("2 drops in.")
    expect run_command("-c 3", input: "insert 1 2") == run_command("-c 3 in")
  })
}

test "a mistake in the list exits with 1, and a missing file with 2" with scenarios {
  with_tool(() => {
    expect run_command("-c 3", input: "delete") == CommandResult {
      exit_code: 1,
      stderr: "rebalance: line 1: delete needs at least one key after it\n",
    }

    expect run_command("-c 3 x")
      == CommandResult { exit_code: 2, stderr: "rebalance: \"x\": no such file or folder\n" }
  })
}

test "--out saves the SVG, but never over the list of operations" with scenarios {
  with_tool(() => {
    expect run_command("-c 3 in -o tree.svg").exit_code == 0
    expect read_file("tree.svg") == run_command("-c 3 in").stdout

    expect run_command("-c 3 in -o ./in") == CommandResult {
      exit_code: 2,
      stderr: "rebalance: --out would overwrite the list of operations\n",
    }

    expect read_file("in") == "insert 1 2\n"
    expect run_command("-c 3 in -o missing/tree.svg").exit_code == 3
  })
}

test "the handout is printed only if the SVG is saved" with scenarios {
  with_tool(() => {
    handout = run_command("-c 2 -o tree.svg", input: "insert 1 2 3").stdout
    expect handout.ends_with("Answers\n1. 2 moved up. 1 node split, and the tree got taller.\n")
    expect run_command("-c 2", input: "insert 1 2 3").stdout.ends_with("</svg>\n")
    expect run_command("-c 2 -o tree.svg --questions 0", input: "insert 1 2 3").stdout
      .ends_with("It has no questions.\n")
  })
}

test "a capacity is required, and numbers are checked" with scenarios {
  with_tool(() => {
    for options in ["", "-c 1", "-c x", "-c 3 --speed 0", "-c 3 --pause 0", "-c 3 --questions -1"] {
      expect run_command("in {options}").exit_code == 2
    }
  })
}
