// Decides when each scene is shown, and for how long.
import ./questions { Question }
import ./storyboard { Scene, Storyboard }
import ./tracks { Span }

// A percentage of the normal speed.
pub type Speed = Int where 10 <= it <= 1000, "has to be from 10 to 1000"

// How long a question waits for the class, whatever the speed.
pub type PauseSeconds = Int where 1 <= it <= 3600, "has to be from 1 to 3600"

// A question or an answer holds the scene before it still, under different words.
pub type Voice = narration | question(number: Int) | answer(number: Int)

pub data Cue { scene: Scene, voice: Voice, text: Text, span: Span }

// The time that one operation takes, or the opening does.
pub data Chapter { title: Text, counter: Text, span: Span }

pub data Timeline { speed: Speed, cues: List<Cue> = [], chapters: List<Chapter> = [] }

// These are in milliseconds, at the normal speed.
const motion_time = 1500
const reading_time_per_letter = 30

pub fn Timeline.length(self) -> Int { @cues.last()?.span.end() else 0 }

// The first part of a cue, when things move. They're still for the rest of it.
pub fn Timeline.motion(self, cue: Cue) -> Span { Span { ..cue.span, length: @scaled(motion_time) } }

pub fn Timeline.chapter_of(self, cue: Cue) -> Chapter {
  @chapters[@chapters.partition_point(chapter => chapter.span.end() <= cue.span.begin)]
}

// How many cues have begun before `time`.
pub fn Timeline.cues_before(self, time: Int) -> Int {
  @cues.partition_point(cue => cue.span.begin < time)
}

fn Timeline.scaled(self, time: Int) -> Int { time * 100 / @speed }

fn Timeline.time_to_show(self, text: Str) -> Int {
  @scaled(motion_time + reading_time_per_letter * text.size)
}

fn Timeline.show(edit self, scene: Scene) {
  span = Span { begin: @length(), length: @time_to_show(scene.caption) }
  @cues.push(Cue { scene, voice: :narration, text: scene.caption, span })
}

fn Timeline.hold(edit self, voice: Voice, text: Str, length: Int, starred: Int?) {
  var scene = @cues[@cues.size - 1].scene
  scene.focus.key = starred
  @cues.push(Cue { scene, voice, text, span: Span { begin: @length(), length } })
}

fn Timeline.end_chapter(edit self, take title: Text, take counter: Text) {
  begin = @chapters.last()?.span.end() else 0
  @chapters.push(Chapter { title, counter, span: Span { begin, length: @length() - begin } })
}

pub fn schedule(
  board: Storyboard,
  quiz: [Question],
  speed: Speed,
  pause: PauseSeconds,
) -> Timeline {
  var timeline = Timeline { speed }
  timeline.show(board.opening)
  timeline.end_chapter("A B-tree rebalances", "")

  for index, act in board.acts {
    asked = quiz.find_where(question => question.act_index == index)
    for scene in act.lead_up { timeline.show(scene) }
    if asked is some(at) {
      timeline.hold(:question(at + 1), quiz[at].prompt, pause * 1000, none)
    }

    for scene in act.repair_scenes { timeline.show(scene) }
    if asked is some(at) {
      length = 2 * timeline.time_to_show(quiz[at].answer)
      timeline.hold(:answer(at + 1), quiz[at].answer, length, act.events[0].moved_key)
    }

    timeline.end_chapter(act.operation.title(), "{index + 1} of {board.acts.size}")
  }

  timeline
}
