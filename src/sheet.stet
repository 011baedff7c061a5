// Writes the questions as a handout, with the answers at the end so that they can be cut off.
import ./captions
import ./figure { Figure }
import ./storyboard { Scene, Storyboard }
import ./timeline { Timeline }

// What the handout goes with.
pub type Medium = animation | steps

pub fn write(board: Storyboard, lesson: Timeline, medium: Medium) -> Text {
  var asked = "", answers = ""
  for index, cue in lesson.cues {
    match cue.voice {
      :narration => {}
      :question(number) => {
        place = match medium {
          :animation => "at {clock(cue.span.begin)}"
          :steps => "step {index + 1}"
        }

        asked.add("\n{number}. {lesson.chapter_of(cue).title} ({place})\n\n")
        for row in rows(cue.scene) { asked.add("     {row}\n") }
        asked.add("\n   {cue.text.replace("? ", "?\n   ")}\n")
      }
      :answer(number) => answers.add("{number}. {cue.text}\n")
    }
  }

  length: Text = match medium {
    :animation => "The animation takes {clock(lesson.length())}."
    :steps if lesson.cues.size == 1 => "The lesson has 1 step."
    :steps => "The lesson has {lesson.cues.size} steps."
  }

  if asked.is_empty() { return "{length} It has no questions.\n" }
  "{length} {captions.rules(board.capacity)}, and * marks the one to repair.\n"
    + "{asked}\nAnswers\n{answers}"
}

fn clock(milliseconds: Int) -> Text {
  seconds = milliseconds / 1000
  "{seconds / 60}:{(seconds % 60).zero_pad(2)}"
}

// Draws the tree in text, with a row for each level and each node centered over its children.
fn rows(scene: Scene) -> List<Text> {
  var lines = List.filled(scene.figure.height() + 1, Text(""))
  _ = draw_node(scene.figure, scene, 0, edit lines)
  lines
}

// Adds a subtree to `lines`, and returns the column of its middle.
fn draw_node(node: Figure, scene: Scene, depth: Int, edit lines: List<Text>) -> Int {
  mark = if scene.focus.tones.get(node.id) == :troubled { "*" } else { "" }
  label = "[{node.own_keys().map(key => "{key}").join(" ")}]{mark}"

  var middles = List<Int>()
  for index in 0..node.branches.size {
    middles.push(draw_node(node.child(index), scene, depth + 1, edit lines))
  }

  edit line = lines[depth]
  var column = if line.is_empty() { 0 } else { line.size + 1 }
  if not node.is_leaf() {
    column = max(column, (middles[0] + middles[middles.size - 1]) / 2 - label.size / 2)
  }

  line.add(" ".repeat(column - line.size) + label)
  column + label.size / 2
}
