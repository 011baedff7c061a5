import ./handouts { deletion_question, insertion_question }
import ./samples { Prepared, Sample, prepare, prepare_list }

fn sheet_for(text: Str, medium: Medium = :animation) -> Text {
  prepared = prepare_list(text)
  write(prepared.board, prepared.lesson, medium)
}

test "the sheet has each question with its tree and time, and then the answers" {
  expect sheet_for("start 1 2 3 4 5 6 insert 7 delete 1") == """
    The animation takes 1:35. A node holds 1 to 2 keys, and * marks the one to repair.

    1. Insert 7 (at 0:11)

             [2 4]
         [1] [3] [5 6 7]*

       {insertion_question}

    2. Delete 1 (at 0:53)

               [4]
           [2]     [6]
         []* [3] [5] [7]

       {deletion_question("left")}

    Answers
    1. 6 moved up. 2 nodes split, and the tree got taller.
    2. It merged with its right neighbor, and 2 came down. 2 levels needed repair, and the tree got shorter.

    """
}

expect sheet_for("insert 1") == "The animation takes 0:08. It has no questions.\n"
expect sheet_for("", :steps) == "The lesson has 1 step. It has no questions.\n"

expect sheet_for("search {"1 ".repeat(999)}", :steps)
  == "The lesson has 1000 steps. It has no questions.\n"

expect clock(3_725_999) == "62:05"

// The nodes at each depth, from left to right. One that's overfull or short has a star.
fn labels_of(root: Figure, capacity: Int) -> List<Text> {
  var labels = List<Text>(), row: List<Figure> = [root]
  while not row.is_empty() {
    labels.push(
      row
        .map(node => {
          is_sound =
            node.cells.size <= capacity and (node.id == root.id or node.cells.size >= capacity / 2)
          "[{node.own_keys().map(key => "{key}").join(" ")}]{if is_sound { "" } else { "*" }}"
        })
        .join(" ")
    )
    row = row.flat_map(node => node.branches.filter_map(branch => branch?.into_owned()))
  }

  labels
}

test "the sheet has the same questions, trees and answers as the animation" (sample: Sample) {
  Prepared { board, quiz, lesson } = prepare(sample.board(30), question_count: 5)
  pauses = lesson.cues.filter(cue => cue.voice is :question(_))

  var expected = List<Text>()
  for index, question in quiz {
    title = board.acts[question.act_index].operation.title()
    expected.push("{index + 1}. {title} (at {clock(pauses[index].span.begin)})")
    expected.extend(labels_of(pauses[index].scene.figure, sample.capacity))
    expected.push(question.prompt)
  }

  if not quiz.is_empty() { expected.push("Answers") }
  for index, question in quiz { expected.push("{index + 1}. {question.answer}") }

  (_, body) = write(board, lesson, :animation).cut('\n')
  expect (body else "").words().list().join(" ") == expected.join(" ")
}

test "the sheet for steps differs only in giving steps for times" {
  list = "start 1 2 3 4 5 6 insert 7 delete 1"
  expect sheet_for(list, :steps)
    == sheet_for(list)
      .replace("The animation takes 1:35.", "The lesson has 23 steps.")
      .replace("(at 0:11)", "(step 5)")
      .replace("(at 0:53)", "(step 15)")
}
