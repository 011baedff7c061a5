// What --neighbor does, in the whole program.
import server/scenarios { CommandResult, read_file, run_command }
import ./folders { files_in, has_folder }
import ./handouts { deletion_question }
import ./main { with_tool }
import ./picture
import ./player { Movie }

fn final_tree_in(path: Str) -> Text {
  movie = Movie.read(read_file(path) else panic("it wasn't saved"))
  picture.Picture.of(movie, movie.end()).root.shown()
}

test "--neighbor picks the lender if both can spare a key" with scenarios {
  list = "start 10 20 30 40 50 60 15\ndelete 30\n"
  handout = """
    The lesson has 9 steps. A node holds 1 to 2 keys, and * marks the one to repair.

    1. Delete 30 (step 5)

               [20 40]
         [10 15] []* [50 60]

       {deletion_question("right")}

    Answers
    1. It borrowed from its right neighbor, and 40 came down. 1 level needed repair, and the tree kept its height.

    """

  with_tool(() => {
    expect run_command("-c 2 --neighbor right --steps talk", input: list)
      == CommandResult { stdout: handout }
    expect final_tree_in("talk/step-009.svg") == "((10 15) 20 (40) 50 (60))"
    expect picture.words_on(Movie.read(read_file("talk/step-005.svg") else "").at(0))
      .has("(If either neighbor would do, it uses the right one.)")

    expect run_command("-c 2 --neighbor left --steps talk", input: list)
      == CommandResult { stdout: handout.replace("right", "left").replace("40 came", "20 came") }
    expect final_tree_in("talk/step-009.svg") == "((10) 15 (20) 40 (50 60))"
  })
}

test "--neighbor right merges to the right, in a saved or printed animation" with scenarios {
  list = "start 10 20 30 40 50\ndelete 30\n"
  handout = """
    The animation takes 0:42. A node holds 1 to 2 keys, and * marks the one to repair.

    1. Delete 30 (at 0:11)

            [20 40]
         [10] []* [50]

       {deletion_question("right")}

    Answers
    1. It merged with its right neighbor, and 40 came down. 1 level needed repair, and the tree kept its height.

    """

  with_tool(() => {
    expect run_command("-c 2 --neighbor right --out talk.svg", input: list)
      == CommandResult { stdout: handout }
    expect final_tree_in("talk.svg") == "((10) 20 (40 50))"
    expect read_file("talk.svg") == run_command("-c 2 --neighbor right", input: list).stdout
  })
}

test "with --neighbor right, the last leaf still turns to its left" with scenarios {
  list = "start 10 20 30 40 50 35\ndelete 50\ndelete 40\n"
  handout = """
    The lesson has 17 steps. A node holds 1 to 2 keys, and * marks the one to repair.

    1. Delete 50 (step 5)

              [20 40]
         [10] [30 35] []*

       {deletion_question("right")}

    2. Delete 40 (step 13)

            [20 35]
         [10] [30] []*

       {deletion_question("right")}

    Answers
    1. It borrowed from its left neighbor, and 40 came down. 1 level needed repair, and the tree kept its height.
    2. It merged with its left neighbor, and 35 came down. 1 level needed repair, and the tree kept its height.

    """

  with_tool(() => {
    expect run_command("-c 2 --neighbor right --steps talk", input: list)
      == CommandResult { stdout: handout }
  })
}

test "with --neighbor right, a node borrows from its left if only that one can spare a key"
    with scenarios {
  list = "start 10 20 30 40 50 15\ndelete 30\n"
  handout = """
    The lesson has 9 steps. A node holds 1 to 2 keys, and * marks the one to repair.

    1. Delete 30 (step 5)

              [20 40]
         [10 15] []* [50]

       {deletion_question("right")}

    Answers
    1. It borrowed from its left neighbor, and 20 came down. 1 level needed repair, and the tree kept its height.

    """

  with_tool(() => {
    expect run_command("-c 2 --neighbor right --steps talk", input: list)
      == CommandResult { stdout: handout }
    expect final_tree_in("talk/step-009.svg") == "((10) 15 (20) 40 (50))"
  })
}

test "--neighbor right holds above the leaves" with scenarios {
  list = "start 1 2 3 4 5 6 7 8 9 10 11\ndelete 5\ndelete 11\n"
  handout = """
    The lesson has 22 steps. A node holds 1 to 2 keys, and * marks the one to repair.

    1. Delete 5 (step 6)

                  [4 8]
           [2]     [6]    [10]
         [1] [3] []* [7] [9] [11]

       {deletion_question("right")}

    2. Delete 11 (step 18)

                [4]
           [2]      [8 10]
         [1] [3] [6 7] [9] []*

       {deletion_question("right")}

    Answers
    1. It merged with its right neighbor, and 6 came down. 2 levels needed repair, and the tree kept its height.
    2. It merged with its left neighbor, and 10 came down. 1 level needed repair, and the tree kept its height.

    """

  with_tool(() => {
    expect run_command("-c 2 --neighbor right --steps talk", input: list)
      == CommandResult { stdout: handout }
  })
}

test "--neighbor right holds for larger nodes" with scenarios {
  list = "start 10 20 30 40 50 60 70 80 90 15\ndelete 60\n"
  handout = """
    The lesson has 10 steps. A node holds 2 to 4 keys, and * marks the one to repair.

    1. Delete 60 (step 6)

                   [30 50]
         [10 15 20] [40]* [70 80 90]

       {deletion_question("right")}

    Answers
    1. It borrowed from its right neighbor, and 50 came down. 1 level needed repair, and the tree kept its height.

    """

  with_tool(() => {
    expect run_command("-c 4 --neighbor right --steps talk", input: list)
      == CommandResult { stdout: handout }
  })
}

test "--neighbor left is the default" with scenarios {
  list = "start 10 20 30 40 50 60 15 delete 30"
  with_tool(() => {
    expect run_command("-c 2", input: list) == run_command("-c 2 --neighbor left", input: list)
    expect run_command("-c 2 --steps plain", input: list)
      == run_command("-c 2 --neighbor left --steps left", input: list)
    expect files_in("plain") == files_in("left")
  })
}

test "any other --neighbor is refused, and nothing is created or changed" with scenarios {
  with_tool(() => {
    _ = run_command("-c 2 --steps old in")
    before = files_in("old")
    for value in ["both", "Right", "r", "1", "''"] {
      for target in ["", "--steps talk", "--out talk.svg", "--steps old", "-o old/contents.svg"] {
        refused = run_command("-c 2 --neighbor {value} {target}", input: "start 1 2 3\ndelete 1\n")
        expect refused.exit_code == 2 and refused.stdout == ""
        expect refused.stderr.contains("--neighbor")
      }
    }

    expect not has_folder("talk") and read_file("talk.svg") is none and files_in("old") == before
  })
}

test "--help lists --neighbor" with scenarios {
  with_tool(() => { expect run_command("--help").stdout.contains("--neighbor") })
}
