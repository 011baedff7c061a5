// These tests run the real main on a simulated machine, to try its options and its handout. So do
// those in input.tests, out_file.tests, steps_folder.tests and neighbor.tests, for their own rules.
import server/scenarios { CommandResult, read_file, run_command }
import ./folders { files_in, has_folder }
import ./handouts { deletion_question, insertion_question }
import ./picture
import ./player { Movie }
import ./samples { one_split }

// The machine starts with a short list in the file "in".
pub fn with_tool(scene: fn()) {
  scenarios.run(main, autostart: false, files: [("in", "insert 1 2\n")], scene)
}

test "the handout is printed only if the SVG is saved" with scenarios {
  with_tool(() => {
    handout = run_command("-c 2 -o tree.svg", input: "insert 1 2 3").stdout
    expect handout.ends_with("Answers\n1. 2 moved up. 1 node split, and the tree got taller.\n")
    expect run_command("-c 2", input: "insert 1 2 3").stdout.ends_with("</svg>\n")
    expect run_command("-c 2 -o tree.svg --questions 0", input: "insert 1 2 3").stdout
      .ends_with("It has no questions.\n")
  })
}

test "a capacity is required, and numbers are checked" with scenarios {
  with_tool(() => {
    for options in ["", "-c 1", "-c x", "-c 3 --speed 0", "-c 3 --pause 0", "-c 3 --questions -1"] {
      expect run_command("in {options}").exit_code == 2
    }
  })
}

fn words_at(options: Str, time: Int) -> Text {
  svg = run_command("-c 2 {options}", input: "start 1 2 insert 3").stdout
  picture.words_on(Movie.read(svg).at(time)).join(" ")
}

fn expect_question_between(options: Str, begin: Int, end: Int) {
  times = [begin - 1, begin, end - 1, end]
  expect times.map(time => words_at(options, time).contains("QUESTION 1"))
    == [false, true, true, false]
}

test "--speed scales the scenes, and --pause alone sets a question's wait" with scenarios {
  with_tool(() => {
    // Three scenes come before the question. Each takes 1.5 s, and 30 ms for each letter.
    lead_up = 3 * 1500 + 30 * (28 + 53 + 46)
    expect_question_between("", lead_up, lead_up + 12_000)
    expect_question_between("--pause 5", lead_up, lead_up + 5000)
    expect_question_between("--speed 200", lead_up / 2, lead_up / 2 + 12_000)
    expect_question_between("--speed 10 --pause 1", lead_up * 10, lead_up * 10 + 1000)
    expect_question_between("--speed 1000 --pause 3600", lead_up / 10, lead_up / 10 + 3_600_000)
    for options in ["--speed 9", "--speed 1001", "--pause 3601"] {
      expect run_command("-c 2 in {options}").exit_code == 2
    }
  })
}

test "--questions and --capacity reach the slide" with scenarios {
  with_tool(() => {
    lesson = "insert 1 2 3 4 5 6 7 8 9 10 11"  // With capacity 2, five of these split.
    expect run_command("-c 2", input: lesson).stdout.count("PAUSE AND PREDICT") == 3
    expect run_command("-c 2 --questions 4", input: lesson).stdout.count("PAUSE AND PREDICT") == 4

    movie = Movie.read(run_command("-c 5", input: lesson).stdout)
    expect picture.Picture.of(movie, 3_600_000).root.shown() == "((1 2) 3 (4 5) 6 (7 8 9 10 11))"
  })
}

test "--steps with --out, or with a mistake in the list, creates nothing" with scenarios {
  with_tool(() => {
    for list in [one_split, "insert x"] {
      refused = run_command("-c 2 --steps talk --out talk.svg", input: list)
      expect refused.exit_code == 2 and refused.stdout == "" and refused.stderr.contains("--steps")
    }

    expect run_command("-c 2 --steps talk", input: "insert x").exit_code == 1
    expect not has_folder("talk") and read_file("talk.svg") is none
  })
}

test "--speed paces a step's move, and --pause changes nothing" with scenarios {
  with_tool(() => {
    plain = run_command("-c 2 --steps plain", input: one_split)
    expect run_command("-c 2 --steps paused --pause 99", input: one_split) == plain
    expect files_in("paused") == files_in("plain")

    expect run_command("-c 2 --steps quick --speed 300", input: one_split) == plain
    expect Movie.read(read_file("plain/step-005.svg") else "").end() == 1500
    expect Movie.read(read_file("quick/step-005.svg") else "").end() == 500
  })
}

test "--questions 2 keeps the two most eventful of three splits" with scenarios {
  handout = """
    The lesson has 31 steps. A node holds 1 to 2 keys, and * marks the one to repair.

    1. Insert 3 (step 8)

         [1 2 3]*

       {insertion_question}

    2. Insert 7 (step 26)

             [2 4]
         [1] [3] [5 6 7]*

       {insertion_question}

    Answers
    1. 2 moved up. 1 node split, and the tree got taller.
    2. 6 moved up. 2 nodes split, and the tree got taller.

    """

  with_tool(() => {
    expect run_command("-c 2 --questions 2 --steps talk", input: "insert 1 2 3 4 5 6 7\n")
      == CommandResult { stdout: handout }
  })
}

test "a lesson may empty the tree, and go on" with scenarios {
  list = "start 1 2 3\ndelete 2 1 3\nsearch 2\ninsert 2\n"
  handout = """
    The lesson has 18 steps. A node holds 1 to 2 keys, and * marks the one to repair.

    1. Delete 2 (step 6)

           [1]
         []* [3]

       {deletion_question("left")}

    Answers
    1. It merged with its right neighbor, and 1 came down. 1 level needed repair, and the tree got shorter.

    """

  with_tool(() => {
    expect run_command("-c 2 --steps talk", input: list) == CommandResult { stdout: handout }
  })
}

test "a question's time on the handout goes by --speed, and the whole length by --pause too"
    with scenarios {
  handout = """
    The animation takes 1:10. A node holds 1 to 2 keys, and * marks the one to repair.

    1. Insert 3 (at 0:04)

         [1 2 3]*

       {insertion_question}

    Answers
    1. 2 moved up. 1 node split, and the tree got taller.

    """

  with_tool(() => {
    expect run_command("-c 2 --speed 200 --pause 60 --out talk.svg", input: one_split)
      == CommandResult { stdout: handout }
  })
}
