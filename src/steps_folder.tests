// What the whole program does to the folder that --steps names. test/steps.sh tries a real disk.
import file_details
import sim
import server/scenarios { CommandResult, main_host, read_file, run_command, write_file }
import ./folders { files_in, has_folder, names_in }
import ./handouts { deletion_question, insertion_question }
import ./main { with_tool }
import ./samples { one_split }

fn step_names(count: Size) -> List<Text> {
  List.filled_by(count, index => "step-{(index + 1).zero_pad(3)}.svg")
}

const tour = "start 10 20 30 40 50 60\ninsert 70 80 90\nsearch 50\ndelete 10 50 60\n"

const tour_handout = """
  The lesson has 56 steps. A node holds 1 to 2 keys, and * marks the one to repair.

  1. Insert 70 (step 5)

            [20 40]
       [10] [30] [50 60 70]*

     {insertion_question}

  2. Delete 10 (step 28)

              [40]
        [20]        [60 80]
       []* [30] [50] [70] [90]

     {deletion_question("left")}

  3. Delete 60 (step 48)

             [40]
         [30]     [80]
       [20] []* [70] [90]

     {deletion_question("left")}

  Answers
  1. 60 moved up. 2 nodes split, and the tree got taller.
  2. It merged with its right neighbor, and 20 came down. 2 levels needed repair, and the tree kept its height.
  3. It merged with its left neighbor, and 30 came down. 2 levels needed repair, and the tree got shorter.

  """

const one_split_handout = """
  The lesson has 7 steps. A node holds 1 to 2 keys, and * marks the one to repair.

  1. Insert 3 (step 4)

       [1 2 3]*

     {insertion_question}

  Answers
  1. 2 moved up. 1 node split, and the tree got taller.

  """

test "--steps saves a lesson's slides, and a shorter lesson then takes their place" with scenarios {
  with_tool(() => {
    write_file("talk/lesson.txt", tour)
    expect run_command("-c 2 --steps talk talk/lesson.txt")
      == CommandResult { stdout: tour_handout }
    expect names_in("talk") == ["contents.svg", "lesson.txt"] + step_names(56)

    expect run_command("-c 2 --steps talk", input: one_split)
      == CommandResult { stdout: one_split_handout }
    expect names_in("talk") == ["contents.svg", "lesson.txt"] + step_names(7)
    expect read_file("talk/lesson.txt") == tour
    expect step_names(7).all(name => (read_file("talk/{name}") else "").contains(" of 7<"))

    expect run_command("-c 2 talk/step-008.svg") == CommandResult {
      exit_code: 2,
      stderr: "rebalance: \"talk/step-008.svg\": no such file or folder\n",
    }
  })
}

test "--steps makes a missing folder, but not its parent" with scenarios {
  with_tool(() => {
    options = "-c 2 --steps new --questions 0 --speed 300 --pause 60"
    expect run_command(options, input: "start 10 20 30 40\ndelete 10\nsearch 25\n")
      == CommandResult { stdout: "The lesson has 9 steps. It has no questions.\n" }
    expect run_command("-c 3 --steps new", input: "# nothing yet\n")
      == CommandResult { stdout: "The lesson has 1 step. It has no questions.\n" }
    expect names_in("new") == ["contents.svg", "step-001.svg"]

    failed = run_command("-c 2 --steps missing/talk", input: one_split)
    expect failed.exit_code == 3 and failed.stdout == "" and failed.stderr.contains("missing")
    expect not has_folder("missing")
    expect run_command("-c 2 --steps in", input: one_split).exit_code == 3
    expect read_file("in") == "insert 1 2\n"
  })
}

test "--steps can be the working folder" with scenarios {
  with_tool(() => {
    expect run_command("-c 2 --steps .", input: one_split)
      == CommandResult { stdout: one_split_handout }
    expect read_file("step-007.svg") is not none and read_file("in") == "insert 1 2\n"
  })
}

test "--steps names a drawing that has a slide's name, and changes nothing" with scenarios {
  with_tool(() => {
    drawing = "<svg xmlns='http://www.w3.org/2000/svg'><title>My own drawing</title></svg>\n"
    write_file("talk/step-40.svg", drawing)
    expect run_command("-c 2 --steps talk", input: one_split) == CommandResult {
      exit_code: 2,
      stderr: "rebalance: --steps would replace or remove what it didn't make: talk/step-40.svg\n",
    }

    expect names_in("talk") == ["step-40.svg"] and read_file("talk/step-40.svg") == drawing
  })
}

test "--steps names her marked copy of a slide, and changes nothing" with scenarios {
  (name, list) = each(("step-5.svg", one_split), ("step-000.svg", "insert 1\n"))
  with_tool(() => {
    hers = """
      <svg xmlns='http://www.w3.org/2000/svg'><title>My copy</title>
      <!-- rebalance: generated slide -->
      </svg>

      """

    write_file("talk/{name}", hers)
    refused = run_command("-c 2 --steps talk", input: list)
    expect names_in("talk") == [name] and read_file("talk/{name}") == hers
    expect refused == CommandResult {
      exit_code: 2,
      stderr: "rebalance: --steps would replace or remove what it didn't make: talk/{name}\n",
    }
  })
}

// A lesson of two steps uses the first two, and a longer one the third.
table FileName | path: Str          | is_slide: Bool | is_own: Bool {
  contents     | "contents.svg"     | true           | true
  reused       | "step-002.svg"     | true           | true
  later        | "step-003.svg"     | true           | true
  unpadded     | "step-2.svg"       | true           | false
  zero         | "step-000.svg"     | true           | false
  backup       | "step-002.svg.bak" | false          | false
  lettered     | "step-002a.svg"    | false          | false
  capital      | "Contents.svg"     | false          | false
  below        | "old/step-003.svg" | false          | false
}

table FileContents | has_mark: Bool {
  slide            | true
  edited           | true
  unmarked         | false
  animation        | false
  empty            | false
  binary           | false
}

fn bytes_for(contents: FileContents, slide: Str) -> List<u8> {
  match contents {
    :slide => copy slide.bytes
    :edited => concat(["<?xml version='1.0'?>\r\n", slide.replace("'", "\"").replace("\n", "\r\n")])
    :unmarked => copy slide.lines().filter(line => not line.starts_with("<!--")).join("\n").bytes
    :animation => copy run_command("-c 2 in").stdout.bytes
    :empty => []
    :binary => [0xff, 0, 0xfe]
  }
}

test "a run leaves its own slides and all that has another name, or else changes nothing" (
  planted: Map<FileName, FileContents>,
) with scenarios {
  with_tool(() => {
    _ = run_command("-c 2 --steps old", input: "start 5")
    _ = run_command("-c 2 --steps fresh", input: "search 1")
    var expected = files_in("fresh"), strangers = List<Str>()
    for file_name, contents in planted {
      bytes = bytes_for(contents, read_file("old/step-001.svg") else panic("it was just saved"))
      write_file("talk/{file_name.path}", bytes)
      if not file_name.is_slide { expected[file_name.path] = bytes }
      if file_name.is_slide and not (file_name.is_own and contents.has_mark) {
        strangers.push(file_name.path)
      }
    }

    before = files_in("talk")
    outcome = run_command("-c 2 --steps talk", input: "search 1")
    if strangers.is_empty() {
      expect outcome.exit_code == 0 and files_in("talk") == expected
    } else {
      expect outcome.exit_code == 2 and outcome.stdout == "" and files_in("talk") == before
      expect strangers.all(name => outcome.stderr.contains("talk/{name}"))
    }
  })
}

type StepNumber = Int where 0 <= it <= 1200
type Width = Int where 1 <= it <= 5

// A lesson numbers its steps from 1, and pads them to three digits, or to as many as its last has.
fn could_be_written(digits: Str) -> Bool {
  [999, 9999, 99_999].any(last => {
    (digits.to_int() is some(number) and 1 <= number <= last) and digits.size == "{last}".size
  })
}

test "a marked file is changed or removed only if some lesson has a step of that name" (
  numbers: List<(StepNumber, Width)>,
) with scenarios {
  with_tool(() => {
    _ = run_command("-c 2 --steps talk", input: "start 5")
    marked = read_file("talk/step-001.svg") else panic("it was just saved")
    planted = numbers.map(((number, width)) => number.zero_pad(width))
    for digits in planted { write_file("talk/step-{digits}.svg", marked) }

    before = files_in("talk")
    outcome = run_command("-c 2 --steps talk", input: "search 1")
    hers = planted.filter(digits => not could_be_written(digits))
    if hers.is_empty() {
      expect outcome.exit_code == 0 and names_in("talk") == ["contents.svg"] + step_names(2)
    } else {
      expect outcome.exit_code == 2 and outcome.stdout == "" and files_in("talk") == before
      expect hers.all(digits => outcome.stderr.contains("talk/step-{digits}.svg"))
    }
  })
}

test "on a disk that ignores case, her Contents.svg isn't replaced" with scenarios {
  with_tool(() => {
    main_host().edit_disk(disk => disk.ignores_case = true)
    write_file("talk/Contents.svg", "hers")
    expect run_command("-c 2 --steps talk in").exit_code == 2
    expect names_in("talk") == ["Contents.svg"] and read_file("talk/Contents.svg") == "hers"
  })
}

test "a slide that can't be read gives 2, and a folder that can't be written gives 3"
    with scenarios {
  with_tool(() => {
    _ = run_command("-c 2 --steps talk", input: one_split)
    before = files_in("talk")
    main_host().run_function(() => file_details.chmod("talk/step-007.svg", 0o200))
    unread = run_command("-c 2 --steps talk in")
    expect unread.exit_code == 2 and unread.stderr.contains("step-007.svg")
    main_host().run_function(() => file_details.chmod("talk/step-007.svg", 0o644))

    // This refuses even to look the name up, as a folder that she may not enter would.
    main_host().edit_disk(disk => disk.denied = ["talk/step-007.svg"])
    expect run_command("-c 2 --steps talk in").exit_code == 3

    main_host().edit_disk(disk => {
      disk.denied = []
      disk.free_bytes = 0
    })

    unwritten = run_command("-c 2 --steps talk in")
    expect unwritten.exit_code == 3 and unwritten.stdout == "" and files_in("talk") == before
  })
}

const unfinished =
  "rebalance: The slides are unfinished, and may be mixed with an earlier lesson's. Run it again.\n"

test "a run that fails partway says that the slides are unfinished" with scenarios {
  with_tool(() => {
    _ = run_command("-c 2 --steps fresh", input: one_split)
    _ = run_command("-c 2 --steps talk", input: tour)
    sixth = read_file("fresh/step-006.svg") else panic("it was just saved")
    main_host().edit_disk(disk => disk.max_file_size = sixth.size - 1)
    expect run_command("-c 2 --steps talk", input: one_split) == CommandResult {
      exit_code: 3,
      stderr: "rebalance: \"talk/step-006.svg\": it's too large\n{unfinished}",
    }

    before = files_in("talk")
    main_host().edit_disk(disk => disk.max_file_size = 100)
    expect run_command("-c 2 --steps talk", input: tour) == CommandResult {
      exit_code: 3,
      stderr: "rebalance: \"talk/step-001.svg\": it's too large\n",
    }

    expect files_in("talk") == before
  })
}

// A failed save may leave a hidden file, which isn't a slide.
fn slides_in(folder: Str) -> Map<Text, List<u8>> {
  var files = files_in(folder)
  files.retain((name, _) => not name.starts_with("."))
  files
}

test "whichever call to the disk fails, the slides are called unfinished just if any changed"
    with scenarios {
  has_earlier_lesson = each(true, false)
  burst = each(1, 2, 1000)  // This many calls fail in a row.
  with_tool(() => {
    for working_calls in 0..1000 {
      folder = "talk{working_calls}"
      if has_earlier_lesson {
        _ = run_command("-c 2 --steps {folder}", input: "search 1 2 3")
      }

      before = slides_in(folder)

      faults = [working_calls] + List.filled(burst - 1, 0)
      main_host().edit_disk(disk => disk.failing_calls = faults)
      outcome = run_command("-c 3 --steps {folder}", input: "search 1")
      unused = main_host().edit_disk(disk => replace(edit disk.failing_calls, []))

      is_spoiled = outcome.exit_code != 0 and slides_in(folder) != before
      is_warned = outcome.stderr.ends_with(unfinished)

      // A disk that goes on failing may not say whether the first slide was saved.
      expect is_warned == is_spoiled or (is_warned and burst > 1)
      if unused.size == burst { return }
    }

    panic("the run never got to its end")
  })
}

test "a run that meets a new file of hers keeps its 2, and says if it had changed any slide"
    with scenarios {
  with_tool(() => {
    var warnings = Set<Bool>()
    for operation in 1..1000 {
      folder = "talk{operation}"
      _ = run_command("-c 2 --steps {folder}", input: "search 1 2 3")
      var before = slides_in(folder)
      before["step-004.svg"] = copy "hers".bytes

      (outcome, planted) = sim.pause_at_file_operation(
        operation,
        1m,
        () => run_command("-c 3 --steps {folder}", input: "search 1"),
        _ => write_file("{folder}/step-004.svg", "hers"),
      )

      if planted is none { break }
      if outcome.exit_code == 0 { continue }  // It came after the last look at that name.
      is_spoiled = slides_in(folder) != before
      refusal =
        "rebalance: --steps would replace or remove what it didn't make: {folder}/step-004.svg\n"
      expect outcome == CommandResult {
        exit_code: 2,
        stderr: if is_spoiled { refusal + unfinished } else { refusal },
      }

      warnings.add(is_spoiled)
    }

    expect warnings.size == 2
  })
}

test "two runs on one folder leave the slides of one lesson" with scenarios {
  with_tool(() => {
    scenarios.check_concurrent(
      "-c 2 --steps talk",
      "-c 3 --steps talk",
      first_input: "search 1",
      second_input: "start 5",
    )
  })
}

test "a run that's cut short loses nothing of hers, and the next one puts the slides right"
    with scenarios {
  with_tool(() => {
    write_file("talk/notes.txt", "hers")
    _ = run_command("-c 2 --steps talk", input: "search 1")
    _ = run_command("-c 3 --steps fresh", input: "start 5")
    var expected = files_in("fresh")
    expected["notes.txt"] = copy "hers".bytes

    if simulate(() => run_command("-c 3 --steps talk", input: "start 5")).exit_code != 0 {
      expect run_command("-c 3 --steps talk", input: "start 5").exit_code == 0
    }

    expect files_in("talk") == expected
  })
}
