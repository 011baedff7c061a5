import ./samples { Sample }

test "cues follow each other, and each outlasts its motion" (sample: Sample, speed: Speed) {
  board = storyboard.stage(sample.script(10), sample.capacity)
  timeline = schedule(board, speed)
  expect timeline.cues.map(cue => cue.scene) == board.scenes()

  var time = 0
  for cue in timeline.cues {
    expect cue.span.begin == time and 100 < timeline.motion(cue).length < cue.span.length
    time = cue.span.end()
  }

  expect timeline.chapters.size == 11 and timeline.chapters[10].span.end() == time
}
