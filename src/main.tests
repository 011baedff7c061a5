// These tests run the real main on a simulated machine.
import server/scenarios { CommandResult, read_file, run_command, write_file }
import ./picture
import ./player { Movie }
import ./script { Operation }

fn with_tool(scene: fn()) {
  scenarios.run(main, autostart: false, files: [("in", "insert 1 2\n")], scene)
}

test "the operations come from a file or from standard input" with scenarios {
  with_tool(() => {
    expect run_command("-c 3 in").stdout.contains("2 drops in.")
    expect run_command("-c 3", input: "insert 1 2") == run_command("-c 3 in")
  })
}

test "a mistake in the list exits with 1, and a missing file with 2" with scenarios {
  with_tool(() => {
    expect run_command("-c 3", input: "delete") == CommandResult {
      exit_code: 1,
      stderr: "rebalance: line 1: delete needs at least one key after it\n",
    }

    expect run_command("-c 3 x")
      == CommandResult { exit_code: 2, stderr: "rebalance: \"x\": no such file or folder\n" }
  })
}

test "--out saves the SVG, but never over the list of operations" with scenarios {
  with_tool(() => {
    expect run_command("-c 3 in -o tree.svg").exit_code == 0
    expect read_file("tree.svg") == run_command("-c 3 in").stdout

    expect run_command("-c 3 in -o ./in") == CommandResult {
      exit_code: 2,
      stderr: "rebalance: --out would overwrite the list of operations\n",
    }

    expect read_file("in") == "insert 1 2\n"
    expect run_command("-c 3 in -o missing/tree.svg").exit_code == 3
  })
}

test "--out doesn't overwrite a list that's piped in" with scenarios {
  with_tool(() => {
    exit_code = run_command("-c 3 -o in", input: "insert 1 2\n").exit_code
    expect read_file("in") == "insert 1 2\n" and exit_code == 2
  })
}

// What a lecturer's file may have around its operations. It may even have a mistake.
table Dressing | before: Str              | after: Str {
  bare         | ""                       | ""
  commented    | "# Week 3\n\n"           | "# the end\n"
  from_windows | "\u{feff}START 1, 2\r\n" | "\r\n"
  unfinished   | ""                       | "insert ???"
}

test "a file of operations survives --out, whatever the program is given to read" (
  first: Operation,
  rest: List<Operation>,
  dressing: Dressing,
) with scenarios {
  lines = ([first] + rest).map(operation => "{operation.verb.name} {operation.key}\n")
  list = "{dressing.before}{lines.join("")}{dressing.after}"
  with_tool(() => {
    write_file("list", list)
    for (file, piped) in [("list", ""), ("in", ""), ("", list[..]), ("", lines[0][..]), ("", "")] {
      exit_code = run_command("-c 2 -o list {file}", input: piped).exit_code
      is_misread = dressing == :unfinished and (file == "list" or piped == list)
      expect read_file("list") == list and exit_code == if is_misread { 1 } else { 2 }
    }
  })
}

test "--out replaces an earlier SVG, an empty file or some other text" with scenarios {
  with_tool(() => {
    for earlier in [run_command("-c 2", input: "insert 9").stdout, "", "# To do\nPlease insert 1"] {
      write_file("tree.svg", earlier)
      expect run_command("-c 3 in -o tree.svg").exit_code == 0
      expect read_file("tree.svg") == run_command("-c 3 in").stdout
    }
  })
}

test "the handout is printed only if the SVG is saved" with scenarios {
  with_tool(() => {
    handout = run_command("-c 2 -o tree.svg", input: "insert 1 2 3").stdout
    expect handout.ends_with("Answers\n1. 2 moved up. 1 node split, and the tree got taller.\n")
    expect run_command("-c 2", input: "insert 1 2 3").stdout.ends_with("</svg>\n")
    expect run_command("-c 2 -o tree.svg --questions 0", input: "insert 1 2 3").stdout
      .ends_with("It has no questions.\n")
  })
}

test "a capacity is required, and numbers are checked" with scenarios {
  with_tool(() => {
    for options in ["", "-c 1", "-c x", "-c 3 --speed 0", "-c 3 --pause 0", "-c 3 --questions -1"] {
      expect run_command("in {options}").exit_code == 2
    }
  })
}

test "a list that isn't text is a mistake" with scenarios {
  with_tool(() => {
    write_file("in", [u8(0xff)])
    expect run_command("-c 3 in") == CommandResult {
      exit_code: 1,
      stderr: "rebalance: the list of operations isn't UTF-8 text\n",
    }
  })
}

fn words_at(options: Str, time: Int) -> Text {
  svg = run_command("-c 2 {options}", input: "start 1 2 insert 3").stdout
  picture.words_on(Movie.read(svg).at(time)).join(" ")
}

fn expect_question_between(options: Str, begin: Int, end: Int) {
  times = [begin - 1, begin, end - 1, end]
  expect times.map(time => words_at(options, time).contains("QUESTION 1"))
    == [false, true, true, false]
}

test "--speed scales the scenes, and --pause alone sets a question's wait" with scenarios {
  with_tool(() => {
    // Three scenes come before the question. Each takes 1.5 s, and 30 ms for each letter.
    lead_up = 3 * 1500 + 30 * (28 + 53 + 46)
    expect_question_between("", lead_up, lead_up + 12_000)
    expect_question_between("--pause 5", lead_up, lead_up + 5000)
    expect_question_between("--speed 200", lead_up / 2, lead_up / 2 + 12_000)
    expect_question_between("--speed 10 --pause 1", lead_up * 10, lead_up * 10 + 1000)
    expect_question_between("--speed 1000 --pause 3600", lead_up / 10, lead_up / 10 + 3_600_000)
    for options in ["--speed 9", "--speed 1001", "--pause 3601"] {
      expect run_command("-c 2 in {options}").exit_code == 2
    }
  })
}

test "--questions and --capacity reach the slide" with scenarios {
  with_tool(() => {
    lesson = "insert 1 2 3 4 5 6 7 8 9 10 11"  // With capacity 2, five of these split.
    expect run_command("-c 2", input: lesson).stdout.count("PAUSE AND PREDICT") == 3
    expect run_command("-c 2 --questions 4", input: lesson).stdout.count("PAUSE AND PREDICT") == 4

    movie = Movie.read(run_command("-c 5", input: lesson).stdout)
    expect picture.Picture.of(movie, 3_600_000).root.shown() == "((1 2) 3 (4 5) 6 (7 8 9 10 11))"
  })
}
