// Decides when each scene is shown, and for how long.
import ./animation { Span }
import ./storyboard { Scene, Storyboard }

// A percentage of the normal speed.
pub type Speed = Int where 10 <= it <= 1000, "has to be from 10 to 1000"

pub data Cue { scene: Scene, span: Span }

// The time that one operation takes, or the opening does.
pub data Chapter { title: Text, counter: Text, span: Span }

pub data Timeline { speed: Speed, cues: List<Cue> = [], chapters: List<Chapter> = [] }

// These are in milliseconds, at the normal speed.
const motion_time = 1500
const reading_time_per_letter = 30

pub fn Timeline.length(self) -> Int { @cues.last()?.span.end() else 0 }

// The first part of a cue, when things move. They're still for the rest of it.
pub fn Timeline.motion(self, cue: Cue) -> Span { Span { ..cue.span, length: @scaled(motion_time) } }

fn Timeline.scaled(self, time: Int) -> Int { time * 100 / @speed }

fn Timeline.show(edit self, scene: Scene) {
  length = @scaled(motion_time + reading_time_per_letter * scene.caption.size)
  @cues.push(Cue { scene, span: Span { begin: @length(), length } })
}

fn Timeline.end_chapter(edit self, take title: Text, take counter: Text) {
  begin = @chapters.last()?.span.end() else 0
  @chapters.push(Chapter { title, counter, span: Span { begin, length: @length() - begin } })
}

pub fn schedule(board: Storyboard, speed: Speed) -> Timeline {
  var timeline = Timeline { speed }
  timeline.show(board.opening)
  timeline.end_chapter("A B-tree rebalances", "")

  for index, act in board.acts {
    for scene in act.lead_up + act.repair_scenes { timeline.show(scene) }
    timeline.end_chapter(act.operation.title(), "{index + 1} of {board.acts.size}")
  }

  timeline
}
