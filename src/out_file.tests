// What the whole program replaces with --out, and what it refuses to. test/run.sh tries pipes and
// devices.
import file_details
import server/scenarios {
  CommandResult, main_host, read_file, read_file_bytes, run_command, write_file,
}
import ./handouts { insertion_question }
import ./main { with_tool }
import ./script { Operation }

test "--out saves the SVG as a new file, over an earlier one or over an empty file" with scenarios {
  with_tool(() => {
    earlier: Text? = each(none, some(run_command("-c 2", input: "insert 9").stdout), some(""))
    if earlier is some(contents) { write_file("tree.svg", contents) }
    expect run_command("-c 3 in -o tree.svg").exit_code == 0
    expect read_file("tree.svg") == run_command("-c 3 in").stdout
  })
}

test "--out exits with 3 if its folder is missing" with scenarios {
  with_tool(() => {
    expect run_command("-c 3 in -o missing/tree.svg").exit_code == 3
  })
}

test "--out replaces another program's SVG, unless it can't be read" with scenarios {
  drawing = "<svg xmlns='http://www.w3.org/2000/svg'><title>Last week</title></svg>\n"
  handout = """
    The animation takes 0:45. A node holds 1 to 2 keys, and * marks the one to repair.

    1. Insert 3 (at 0:20)

         [1 2 3]*

       {insertion_question}

    Answers
    1. 2 moved up. 1 node split, and the tree got taller.

    """

  with_tool(() => {
    write_file("old.svg", drawing)
    main_host().run_function(() => file_details.chmod("old.svg", 0o200))
    unread = run_command("-c 2 --out old.svg", input: "insert 1 2 3\n")
    expect unread.exit_code == 2 and unread.stderr.contains("old.svg")
    main_host().run_function(() => file_details.chmod("old.svg", 0o644))
    expect read_file("old.svg") == drawing

    expect run_command("-c 2 --out old.svg", input: "insert 1 2 3\n")
      == CommandResult { stdout: handout }
    expect read_file("old.svg") == run_command("-c 2", input: "insert 1 2 3\n").stdout
  })
}

table FirstBytes        | text: Str {
  nothing               | ""
  svg                   | "<svg"
  cut_short             | "<sv"
  capitals              | "<SVG"
  indented              | " <svg"
  after_byte_order_mark | "\u{feff}<svg"
  after_declaration     | "<?xml version='1.0'?><svg"
}

test "--out replaces a file just when it's empty or begins with <svg, even through a link" (
  first_bytes: FirstBytes,
  rest: List<u8>,
  is_linked: Bool,
) with scenarios {
  earlier = concat([first_bytes.text, rest])
  name: Str = if is_linked { "shortcut" } else { "hers" }
  with_tool(() => {
    write_file("hers", earlier)
    main_host().run_function(() => file_details.make_symlink("hers", "shortcut"))
    expect run_command("-c 2 -o {name}", input: "insert x").exit_code == 1

    outcome = run_command("-c 2 in -o {name}")
    if earlier.is_empty() or earlier.starts_with("<svg") {
      expect outcome.exit_code == 0 and read_file("hers") == run_command("-c 2 in").stdout
    } else {
      expect outcome.exit_code == 2 and outcome.stdout == "" and outcome.stderr.contains(name)
      expect read_file_bytes("hers") == earlier
    }
  })
}

fn refused(path: Str) -> CommandResult {
  CommandResult {
    exit_code: 2,
    stderr: "rebalance: --out would overwrite what doesn't begin with <svg: {path}\n",
  }
}

test "--out names a file that doesn't begin with <svg, and leaves it as it was" with scenarios {
  earlier = each(
    concat(["insert 1 2\n"]),
    concat(["insret 1 2 3\n"]),
    concat(["Week 3\ninsert 1 2 3\n"]),
    concat(["# To do\nPlease insert 1"]),
    concat([[u8(0xff), 0xfe], "i\0n\0s\0e\0r\0t\0 \01\0"]),  // This is UTF-16.
  )

  with_tool(() => {
    write_file("hers", earlier)
    expect run_command("-c 3 in -o hers") == refused("hers")
    expect run_command("-c 3 --out hers", input: "insert 1 2\n") == refused("hers")
    expect read_file_bytes("hers") == earlier
  })
}

table TextAroundList | before: Str              | after: Str {
  nothing            | ""                       | ""
  comments           | "# Week 3\n\n"           | "# the end\n"
  from_windows       | "\u{feff}START 1, 2\r\n" | "\r\n"
  mistake            | ""                       | "insert ???"
}

test "wherever the list comes from, a mistake in it is reported before --out is refused" (
  first: Operation,
  rest: List<Operation>,
  around: TextAroundList,
) with scenarios {
  lines = ([first] + rest).map(operation => "{operation.verb.name} {operation.key}\n")
  list = "{around.before}{lines.join("")}{around.after}"
  with_tool(() => {
    write_file("list", list)
    for (file, piped) in [("list", ""), ("in", ""), ("", list[..]), ("", lines[0][..]), ("", "")] {
      outcome = run_command("-c 2 -o ./list {file}", input: piped)
      is_misread = around == :mistake and (file == "list" or piped == list)
      is_empty = file == "" and piped == ""
      expect if is_misread or is_empty {
        outcome.exit_code == 1
      } else {
        outcome == refused("./list")
      }

      expect read_file("list") == list
    }
  })
}
