// These tests run the real main on a simulated machine.
import server/scenarios {
  CommandResult, main_host, read_file, read_file_bytes, run_command, write_file,
}
import sim
import ./folders { files_in, has_folder, names_in }
import ./handouts { deletion_question, insertion_question }
import ./picture
import ./player { Movie }
import ./samples { one_split }

pub fn with_tool(scene: fn()) {
  scenarios.run(main, autostart: false, files: [("in", "insert 1 2\n")], scene)
}

test "the handout is printed only if the SVG is saved" with scenarios {
  with_tool(() => {
    handout = run_command("-c 2 -o tree.svg", input: "insert 1 2 3").stdout
    expect handout.ends_with("Answers\n1. 2 moved up. 1 node split, and the tree got taller.\n")
    expect run_command("-c 2", input: "insert 1 2 3").stdout.ends_with("</svg>\n")
    expect run_command("-c 2 -o tree.svg --questions 0", input: "insert 1 2 3").stdout
      .ends_with("It has no questions.\n")
  })
}

test "a capacity is required, and numbers are checked" with scenarios {
  with_tool(() => {
    for options in ["", "-c 1", "-c x", "-c 3 --speed 0", "-c 3 --pause 0", "-c 3 --questions -1"] {
      expect run_command("in {options}").exit_code == 2
    }
  })
}

fn words_at(options: Str, time: Int) -> Text {
  svg = run_command("-c 2 {options}", input: "start 1 2 insert 3").stdout
  picture.words_on(Movie.read(svg).at(time)).join(" ")
}

fn expect_question_between(options: Str, begin: Int, end: Int) {
  times = [begin - 1, begin, end - 1, end]
  expect times.map(time => words_at(options, time).contains("QUESTION 1"))
    == [false, true, true, false]
}

test "--speed scales the scenes, and --pause alone sets a question's wait" with scenarios {
  with_tool(() => {
    // Three scenes come before the question. Each takes 1.5 s, and 30 ms for each letter.
    lead_up = 3 * 1500 + 30 * (28 + 53 + 46)
    expect_question_between("", lead_up, lead_up + 12_000)
    expect_question_between("--pause 5", lead_up, lead_up + 5000)
    expect_question_between("--speed 200", lead_up / 2, lead_up / 2 + 12_000)
    expect_question_between("--speed 10 --pause 1", lead_up * 10, lead_up * 10 + 1000)
    expect_question_between("--speed 1000 --pause 3600", lead_up / 10, lead_up / 10 + 3_600_000)
    for options in ["--speed 9", "--speed 1001", "--pause 3601"] {
      expect run_command("-c 2 in {options}").exit_code == 2
    }
  })
}

test "--questions and --capacity reach the slide" with scenarios {
  with_tool(() => {
    lesson = "insert 1 2 3 4 5 6 7 8 9 10 11"  // With capacity 2, five of these split.
    expect run_command("-c 2", input: lesson).stdout.count("PAUSE AND PREDICT") == 3
    expect run_command("-c 2 --questions 4", input: lesson).stdout.count("PAUSE AND PREDICT") == 4

    movie = Movie.read(run_command("-c 5", input: lesson).stdout)
    expect picture.Picture.of(movie, 3_600_000).root.shown() == "((1 2) 3 (4 5) 6 (7 8 9 10 11))"
  })
}

test "--steps with --out, or with a mistake in the list, creates nothing" with scenarios {
  with_tool(() => {
    for list in [one_split, "insert x"] {
      refused = run_command("-c 2 --steps talk --out talk.svg", input: list)
      expect refused.exit_code == 2 and refused.stdout == "" and refused.stderr.contains("--steps")
    }

    expect run_command("-c 2 --steps talk", input: "insert x").exit_code == 1
    expect not has_folder("talk") and read_file("talk.svg") is none
  })
}

test "--speed paces a step's move, and --pause changes nothing" with scenarios {
  with_tool(() => {
    plain = run_command("-c 2 --steps plain", input: one_split)
    expect run_command("-c 2 --steps paused --pause 99", input: one_split) == plain
    expect files_in("paused") == files_in("plain")

    expect run_command("-c 2 --steps quick --speed 300", input: one_split) == plain
    expect Movie.read(read_file("plain/step-005.svg") else "").end() == 1500
    expect Movie.read(read_file("quick/step-005.svg") else "").end() == 500
  })
}

fn final_tree_in(path: Str) -> Text {
  movie = Movie.read(read_file(path) else panic("it wasn't saved"))
  picture.Picture.of(movie, movie.end()).root.shown()
}

test "--neighbor picks the lender if both can spare a key" with scenarios {
  list = "start 10 20 30 40 50 60 15\ndelete 30\n"
  handout = """
    The lesson has 9 steps. A node holds 1 to 2 keys, and * marks the one to repair.

    1. Delete 30 (step 5)

               [20 40]
         [10 15] []* [50 60]

       {deletion_question("right")}

    Answers
    1. It borrowed from its right neighbor, and 40 came down. 1 level needed repair, and the tree kept its height.

    """

  with_tool(() => {
    expect run_command("-c 2 --neighbor right --steps talk", input: list)
      == CommandResult { stdout: handout }
    expect final_tree_in("talk/step-009.svg") == "((10 15) 20 (40) 50 (60))"
    expect picture.words_on(Movie.read(read_file("talk/step-005.svg") else "").at(0))
      .has("(If either neighbor would do, it uses the right one.)")

    expect run_command("-c 2 --neighbor left --steps talk", input: list)
      == CommandResult { stdout: handout.replace("right", "left").replace("40 came", "20 came") }
    expect final_tree_in("talk/step-009.svg") == "((10) 15 (20) 40 (50 60))"
  })
}

test "--neighbor right merges to the right, in a saved or printed animation" with scenarios {
  list = "start 10 20 30 40 50\ndelete 30\n"
  handout = """
    The animation takes 0:42. A node holds 1 to 2 keys, and * marks the one to repair.

    1. Delete 30 (at 0:11)

            [20 40]
         [10] []* [50]

       {deletion_question("right")}

    Answers
    1. It merged with its right neighbor, and 40 came down. 1 level needed repair, and the tree kept its height.

    """

  with_tool(() => {
    expect run_command("-c 2 --neighbor right --out talk.svg", input: list)
      == CommandResult { stdout: handout }
    expect final_tree_in("talk.svg") == "((10) 20 (40 50))"
    expect read_file("talk.svg") == run_command("-c 2 --neighbor right", input: list).stdout
  })
}

test "with --neighbor right, the last leaf still turns to its left" with scenarios {
  list = "start 10 20 30 40 50 35\ndelete 50\ndelete 40\n"
  handout = """
    The lesson has 17 steps. A node holds 1 to 2 keys, and * marks the one to repair.

    1. Delete 50 (step 5)

              [20 40]
         [10] [30 35] []*

       {deletion_question("right")}

    2. Delete 40 (step 13)

            [20 35]
         [10] [30] []*

       {deletion_question("right")}

    Answers
    1. It borrowed from its left neighbor, and 40 came down. 1 level needed repair, and the tree kept its height.
    2. It merged with its left neighbor, and 35 came down. 1 level needed repair, and the tree kept its height.

    """

  with_tool(() => {
    expect run_command("-c 2 --neighbor right --steps talk", input: list)
      == CommandResult { stdout: handout }
  })
}

test "with --neighbor right, a node borrows from its left if only that one can spare a key"
    with scenarios {
  list = "start 10 20 30 40 50 15\ndelete 30\n"
  handout = """
    The lesson has 9 steps. A node holds 1 to 2 keys, and * marks the one to repair.

    1. Delete 30 (step 5)

              [20 40]
         [10 15] []* [50]

       {deletion_question("right")}

    Answers
    1. It borrowed from its left neighbor, and 20 came down. 1 level needed repair, and the tree kept its height.

    """

  with_tool(() => {
    expect run_command("-c 2 --neighbor right --steps talk", input: list)
      == CommandResult { stdout: handout }
    expect final_tree_in("talk/step-009.svg") == "((10) 15 (20) 40 (50))"
  })
}

test "--neighbor right holds above the leaves" with scenarios {
  list = "start 1 2 3 4 5 6 7 8 9 10 11\ndelete 5\ndelete 11\n"
  handout = """
    The lesson has 22 steps. A node holds 1 to 2 keys, and * marks the one to repair.

    1. Delete 5 (step 6)

                  [4 8]
           [2]     [6]    [10]
         [1] [3] []* [7] [9] [11]

       {deletion_question("right")}

    2. Delete 11 (step 18)

                [4]
           [2]      [8 10]
         [1] [3] [6 7] [9] []*

       {deletion_question("right")}

    Answers
    1. It merged with its right neighbor, and 6 came down. 2 levels needed repair, and the tree kept its height.
    2. It merged with its left neighbor, and 10 came down. 1 level needed repair, and the tree kept its height.

    """

  with_tool(() => {
    expect run_command("-c 2 --neighbor right --steps talk", input: list)
      == CommandResult { stdout: handout }
  })
}

test "--neighbor right holds for larger nodes" with scenarios {
  list = "start 10 20 30 40 50 60 70 80 90 15\ndelete 60\n"
  handout = """
    The lesson has 10 steps. A node holds 2 to 4 keys, and * marks the one to repair.

    1. Delete 60 (step 6)

                   [30 50]
         [10 15 20] [40]* [70 80 90]

       {deletion_question("right")}

    Answers
    1. It borrowed from its right neighbor, and 50 came down. 1 level needed repair, and the tree kept its height.

    """

  with_tool(() => {
    expect run_command("-c 4 --neighbor right --steps talk", input: list)
      == CommandResult { stdout: handout }
  })
}

test "--neighbor left is the default" with scenarios {
  list = "start 10 20 30 40 50 60 15 delete 30"
  with_tool(() => {
    expect run_command("-c 2", input: list) == run_command("-c 2 --neighbor left", input: list)
    expect run_command("-c 2 --steps plain", input: list)
      == run_command("-c 2 --neighbor left --steps left", input: list)
    expect files_in("plain") == files_in("left")
  })
}

test "any other --neighbor is refused, and nothing is created or changed" with scenarios {
  with_tool(() => {
    _ = run_command("-c 2 --steps old in")
    before = files_in("old")
    for value in ["both", "Right", "r", "1", "''"] {
      for target in ["", "--steps talk", "--out talk.svg", "--steps old", "-o old/contents.svg"] {
        refused = run_command("-c 2 --neighbor {value} {target}", input: "start 1 2 3\ndelete 1\n")
        expect refused.exit_code == 2 and refused.stdout == ""
        expect refused.stderr.contains("--neighbor")
      }
    }

    expect not has_folder("talk") and read_file("talk.svg") is none and files_in("old") == before
  })
}

test "--help lists --neighbor" with scenarios {
  with_tool(() => { expect run_command("--help").stdout.contains("--neighbor") })
}

test "--questions 2 keeps the two most eventful of three splits" with scenarios {
  handout = """
    The lesson has 31 steps. A node holds 1 to 2 keys, and * marks the one to repair.

    1. Insert 3 (step 8)

         [1 2 3]*

       {insertion_question}

    2. Insert 7 (step 26)

             [2 4]
         [1] [3] [5 6 7]*

       {insertion_question}

    Answers
    1. 2 moved up. 1 node split, and the tree got taller.
    2. 6 moved up. 2 nodes split, and the tree got taller.

    """

  with_tool(() => {
    expect run_command("-c 2 --questions 2 --steps talk", input: "insert 1 2 3 4 5 6 7\n")
      == CommandResult { stdout: handout }
  })
}

test "a lesson may empty the tree, and go on" with scenarios {
  list = "start 1 2 3\ndelete 2 1 3\nsearch 2\ninsert 2\n"
  handout = """
    The lesson has 18 steps. A node holds 1 to 2 keys, and * marks the one to repair.

    1. Delete 2 (step 6)

           [1]
         []* [3]

       {deletion_question("left")}

    Answers
    1. It merged with its right neighbor, and 1 came down. 1 level needed repair, and the tree got shorter.

    """

  with_tool(() => {
    expect run_command("-c 2 --steps talk", input: list) == CommandResult { stdout: handout }
  })
}

test "a question's time on the handout goes by --speed, and the whole length by --pause too"
    with scenarios {
  handout = """
    The animation takes 1:10. A node holds 1 to 2 keys, and * marks the one to repair.

    1. Insert 3 (at 0:04)

         [1 2 3]*

       {insertion_question}

    Answers
    1. 2 moved up. 1 node split, and the tree got taller.

    """

  with_tool(() => {
    expect run_command("-c 2 --speed 200 --pause 60 --out talk.svg", input: one_split)
      == CommandResult { stdout: handout }
  })
}
