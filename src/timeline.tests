import ./samples { Sample }
import ./script

test "cues follow each other, and each outlasts its motion" (sample: Sample, speed: Speed) {
  board = sample.board(10)
  timeline = schedule(board, [], speed, 10)
  expect timeline.cues.map(cue => cue.scene) == board.scenes()

  var time = 0
  for cue in timeline.cues {
    expect cue.span.begin == time and 100 < timeline.motion(cue).length < cue.span.length
    time = cue.span.end()
  }

  expect timeline.chapters.size == 11 and timeline.chapters[10].span.end() == time
}

test "a question pauses on the overfull leaf, and its answer follows the last repair" {
  board = storyboard.stage(script.parse("start 1 2 insert 3 search 1"), 2, :left)
  cues = schedule(board, questions.pose(board, 1), 200, 7).cues
  expect cues[2].text.ends_with("one key too many.") and cues[5].text.ends_with("level taller.")
  expect cues[3].voice == :question(1) and cues[3].scene.figure == cues[2].scene.figure
  expect cues[3].span.length == 7000
  expect cues[6].voice == :answer(1) and cues[6].scene.figure == cues[5].scene.figure
  expect cues[3].scene.focus.key is none and cues[6].scene.focus.key == 2
  expect cues.count(cue => cue.voice != :narration) == 2
}
