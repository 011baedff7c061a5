import ./samples { Sample, prepare }
import ./storyboard

expect wrapped("One. Two.") == ["One. Two."]

test "a long caption breaks between sentences, or else between words" {
  expect wrapped("{"word ".repeat(16)}end. Next.") == ["word ".repeat(16).trim(), "end.", "Next."]
}

test "every caption fits in three lines, even with the longest keys" (sample: Sample) {
  var lesson = sample.script(30)
  for edit key in lesson.start { key += Int.min_value() }
  for edit operation in lesson.operations { operation.key += Int.min_value() }

  board = storyboard.stage(lesson, sample.capacity, sample.preferred)
  for cue in prepare(board, question_count: 30).lesson.cues { expect wrapped(cue.text).size <= 3 }
}
