// How the whole program gets its list, and refuses one that's empty or has a mistake.
import server/scenarios { CommandResult, read_file, run_command, write_file }
import ./folders { files_in, has_folder, names_in }
import ./handouts { insertion_question }
import ./main { with_tool }
import ./samples { one_split }

test "the operations come from a file or from standard input" with scenarios {
  with_tool(() => {
    expect run_command("-c 3 in").stdout.contains("2 drops in.")
    expect run_command("-c 3", input: "insert 1 2") == run_command("-c 3 in")
  })
}

test "a list may have signs, capitals, semicolons and operations that change nothing"
    with scenarios {
  list = "START -5, +7; 1,000\nInsert 7 -20 # 7 is stored\ndelete 99\ninsert 8 9\n"
  handout = """
    The lesson has 18 steps. A node holds 1 to 3 keys, and * marks the one to repair.

    1. Insert 9 (step 15)

                 [0]
         [-20 -5] [1 7 8 9]*

       {insertion_question}
       (Of two middle keys, the lower one goes.)

    Answers
    1. 7 moved up. 1 node split, and the tree kept its height.

    """

  with_tool(() => {
    expect run_command("-c 3 --steps talk", input: list) == CommandResult { stdout: handout }
  })
}

test "a pasted list may have any kind of space, and an invisible stray is named" with scenarios {
  handout = """
    The lesson has 7 steps. A node holds 1 to 2 keys, and * marks the one to repair.

    1. Insert 6 (step 4)

         [4 5 6]*

       {insertion_question}

    Answers
    1. 5 moved up. 1 node split, and the tree got taller.

    """

  with_tool(() => {
    pasted = "start\u{a0}4\u{202f}5\u{3000}\ninsert\u{2009}6\u{a0}\n"
    expect run_command("-c 2 --steps talk", input: pasted) == CommandResult { stdout: handout }

    refused = run_command("-c 2 --steps talk", input: "start 4\ninsert 5\u{200b} 6\n")
    expect refused.exit_code == 1 and refused.stdout == "" and refused.stderr.contains("U+200B")
  })
}

test "a mistake in the list exits with 1, and a missing file with 2" with scenarios {
  with_tool(() => {
    expect run_command("-c 3", input: "delete") == CommandResult {
      exit_code: 1,
      stderr: "rebalance: line 1: delete needs at least one key after it\n",
    }

    write_file("week3.txt", "Week 3\ninsert 1 2 3\n")
    misread = run_command("-c 2 week3.txt")
    expect misread.exit_code == 1 and misread.stdout == "" and misread.stderr.contains("Week")

    expect run_command("-c 3 x")
      == CommandResult { exit_code: 2, stderr: "rebalance: \"x\": no such file or folder\n" }
  })
}

test "a late start, a key that's too large or a fraction is named, and nothing changes"
    with scenarios {
  with_tool(() => {
    write_file("notes.txt", "Week 3\n")
    for (target, list, named) in [
      ("--steps talk", "insert 1\nstart 2\n", "start"),
      ("--out talk.svg", "insert 9223372036854775807 9223372036854775808\n", "9223372036854775808"),
      ("--out notes.txt", "insert 2.5\n", "2.5"),
    ] {
      refused = run_command("-c 2 {target}", input: list)
      expect refused.exit_code == 1 and refused.stdout == "" and refused.stderr.contains(named)
    }

    expect not has_folder("talk") and read_file("talk.svg") is none
    expect read_file("notes.txt") == "Week 3\n"
  })
}

test "a list that isn't text is a mistake" with scenarios {
  with_tool(() => {
    write_file("in", [u8(0xff)])
    expect run_command("-c 3 in") == CommandResult {
      exit_code: 1,
      stderr: "rebalance: the list of operations isn't UTF-8 text\n",
    }
  })
}

test "an empty pipe leaves the saved lesson as it was, and makes no folder" with scenarios {
  with_tool(() => {
    _ = run_command("-c 2 --steps talk", input: one_split)
    _ = run_command("-c 2 --out talk/whole.svg", input: one_split)
    before = files_in("talk")
    for target in ["--steps talk", "--out talk/whole.svg", "--steps new"] {
      refused = run_command("-c 2 {target}", input: "")
      expect names_in("talk") == before.keys().sorted() and files_in("talk") == before
      expect refused
        == CommandResult { exit_code: 1, stderr: "rebalance: the list of operations is empty\n" }
    }

    expect not has_folder("new")
  })
}

table Output    | options: Str {
  printed       | ""
  new_animation | "--out talk/new.svg"
  old_animation | "--out talk/whole.svg"
  other_file    | "--out talk/notes.txt"
  new_slides    | "--steps new"
  old_slides    | "--steps talk"
}

test "a list with nothing to see in it changes nothing, and one with a comment is a lesson" (
  picks: List<u8>,
  output: Output,
  is_piped: Bool,
) with scenarios {
  blank = samples.spell(picks, "{samples.spaces}{samples.line_ends}\u{feff}")
  with_tool(() => {
    _ = run_command("-c 2 --steps talk", input: "start 5")
    _ = run_command("-c 2 --out talk/whole.svg", input: "start 5")
    write_file("talk/notes.txt", "hers")
    write_file("blank", blank)
    before = files_in("talk")

    refused = if is_piped {
      run_command("-c 2 {output.options}", input: blank)
    } else {
      run_command("-c 2 {output.options} blank")
    }

    expect refused.exit_code == 1 and refused.stdout == "" and refused.stderr.contains("is empty")
    expect files_in("talk") == before and not has_folder("new")

    expect run_command("-c 2 {output.options}", input: "\u{feff} \n#\n").exit_code
      == if output == :other_file { 2 } else { 0 }
  })
}
