// What the whole program replaces with --out, and what it refuses to. test/run.sh tries pipes and
// devices.
import file_details
import server/scenarios {
  CommandResult, main_host, read_file, read_file_bytes, run_command, write_file,
}
import ./handouts { insertion_question }
import ./main { with_tool }
import ./script { Operation }

test "--out saves the SVG, but never over the list of operations" with scenarios {
  with_tool(() => {
    expect run_command("-c 3 in -o tree.svg").exit_code == 0
    expect read_file("tree.svg") == run_command("-c 3 in").stdout

    expect run_command("-c 3 in -o ./in") == CommandResult {
      exit_code: 2,
      stderr: "rebalance: --out would overwrite what doesn't begin with <svg: ./in\n",
    }

    expect read_file("in") == "insert 1 2\n"
    expect run_command("-c 3 in -o missing/tree.svg").exit_code == 3
  })
}

test "--out doesn't overwrite a list that's piped in" with scenarios {
  with_tool(() => {
    exit_code = run_command("-c 3 -o in", input: "insert 1 2\n").exit_code
    expect read_file("in") == "insert 1 2\n" and exit_code == 2
  })
}

// What a lecturer's file may have around its operations. It may even have a mistake.
table Dressing | before: Str              | after: Str {
  bare         | ""                       | ""
  commented    | "# Week 3\n\n"           | "# the end\n"
  from_windows | "\u{feff}START 1, 2\r\n" | "\r\n"
  unfinished   | ""                       | "insert ???"
}

test "a file of operations survives --out, whatever the program is given to read" (
  first: Operation,
  rest: List<Operation>,
  dressing: Dressing,
) with scenarios {
  lines = ([first] + rest).map(operation => "{operation.verb.name} {operation.key}\n")
  list = "{dressing.before}{lines.join("")}{dressing.after}"
  with_tool(() => {
    write_file("list", list)
    for (file, piped) in [("list", ""), ("in", ""), ("", list[..]), ("", lines[0][..]), ("", "")] {
      exit_code = run_command("-c 2 -o list {file}", input: piped).exit_code
      is_misread = dressing == :unfinished and (file == "list" or piped == list)
      is_empty = file == "" and piped == ""
      expect read_file("list") == list and exit_code == if is_misread or is_empty { 1 } else { 2 }
    }
  })
}

test "--out replaces an earlier SVG or an empty file, but no other text" with scenarios {
  with_tool(() => {
    for earlier in [run_command("-c 2", input: "insert 9").stdout, ""] {
      write_file("tree.svg", earlier)
      expect run_command("-c 3 in -o tree.svg").exit_code == 0
      expect read_file("tree.svg") == run_command("-c 3 in").stdout
    }

    write_file("tree.svg", "# To do\nPlease insert 1")
    expect run_command("-c 3 in -o tree.svg").exit_code == 2
    expect read_file("tree.svg") == "# To do\nPlease insert 1"
  })
}

test "--out replaces another program's SVG, unless it can't be read" with scenarios {
  drawing = "<svg xmlns='http://www.w3.org/2000/svg'><title>Last week</title></svg>\n"
  handout = """
    The animation takes 0:45. A node holds 1 to 2 keys, and * marks the one to repair.

    1. Insert 3 (at 0:20)

         [1 2 3]*

       {insertion_question}

    Answers
    1. 2 moved up. 1 node split, and the tree got taller.

    """

  with_tool(() => {
    write_file("old.svg", drawing)
    main_host().run_function(() => file_details.chmod("old.svg", 0o200))
    unread = run_command("-c 2 --out old.svg", input: "insert 1 2 3\n")
    expect unread.exit_code == 2 and unread.stderr.contains("old.svg")
    main_host().run_function(() => file_details.chmod("old.svg", 0o644))
    expect read_file("old.svg") == drawing

    expect run_command("-c 2 --out old.svg", input: "insert 1 2 3\n")
      == CommandResult { stdout: handout }
    expect read_file("old.svg") == run_command("-c 2", input: "insert 1 2 3\n").stdout
  })
}

test "--out leaves a list that has a title, a mistyped first word or another encoding"
    with scenarios {
  with_tool(() => {
    utf16 = concat([[u8(0xff), 0xfe], "i\0n\0s\0e\0r\0t\0 \01\0"])
    for list in [concat(["Week 3\ninsert 1 2 3\n"]), concat(["insret 1 2 3\n"]), utf16] {
      write_file("week3.txt", list)
      refused = run_command("-c 2 --out week3.txt", input: "insert 4 5 6\n")
      expect read_file_bytes("week3.txt") == list
      expect refused.exit_code == 2
        and refused.stdout == ""
        and refused.stderr.contains("week3.txt")
    }

    write_file("week3.txt", "Week 3\ninsert 1 2 3\n")
    misread = run_command("-c 2 week3.txt")
    expect misread.exit_code == 1 and misread.stdout == "" and misread.stderr.contains("Week")
  })
}

table Opening | text: Str {
  nothing     | ""
  svg         | "<svg"
  cut_short   | "<sv"
  capitals    | "<SVG"
  indented    | " <svg"
  marked      | "\u{feff}<svg"
  declared    | "<?xml version='1.0'?><svg"
}

test "--out replaces a file just when it's empty or begins with <svg, even through a link" (
  opening: Opening,
  rest: List<u8>,
  is_linked: Bool,
) with scenarios {
  earlier = concat([opening.text, rest])
  name: Str = if is_linked { "shortcut" } else { "hers" }
  with_tool(() => {
    write_file("hers", earlier)
    main_host().run_function(() => file_details.make_symlink("hers", "shortcut"))
    expect run_command("-c 2 -o {name}", input: "insert x").exit_code == 1

    outcome = run_command("-c 2 in -o {name}")
    if earlier.is_empty() or earlier.starts_with("<svg") {
      expect outcome.exit_code == 0 and read_file("hers") == run_command("-c 2 in").stdout
    } else {
      expect outcome.exit_code == 2 and outcome.stdout == "" and outcome.stderr.contains(name)
      expect read_file_bytes("hers") == earlier
    }
  })
}
