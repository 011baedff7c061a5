// Writes a run of frames as SVG. Each sprite is one element for the whole lesson, with a SMIL
// animation for each change to its pose, so whatever stays still costs nothing. A Flipbook writes
// the same moves, each by itself.
//
// This builds plain text because Html takes no values in SMIL's attributes. Only numbers and fixed
// names go into it.
import ./frame { Frame, Point, Pose, Sprite, View, clearance, node_height, tile_height }

// A stretch of time, in milliseconds from the start of the lesson.
pub data Span { begin: Int, length: Int }

pub fn Span.end(self) -> Int { @begin + @length }

fn Span.part(self, from_percent: Int, to_percent: Int) -> Span {
  Span {
    begin: @begin + @length * from_percent / 100,
    length: @length * (to_percent - from_percent) / 100,
  }
}

type Track {
  first: Pose,
  last: Pose,  // This is kept while the sprite is hidden.
  is_shown_at_first: Bool,
  changes: Text = "",    // These animate the sprite's group.
  stretches: Text = "",  // These animate the shape inside it.
}

pub type Animation { tracks: Map<Sprite, Track>, current: Frame }

pub fn Animation.new(take opening: Frame) -> Animation {
  var tracks = Map<Sprite, Track>()
  for sprite, pose in opening {
    tracks[sprite] = Track { first: pose, last: pose, is_shown_at_first: true }
  }

  Animation { tracks, current: opening }
}

fn changes_rows(from: Pose, to: Pose) -> Bool { to.is_in_node and from.at.y != to.at.y }

// A key that changes rows is in its lane, above the lower row, for this part of its move.
const lane_begin_percent = 25
const lane_end_percent = 70

// If a key changes rows, the rest wait until it's out of their way, and stop before it lands.
fn time_to_shift(current: Frame, next: Frame, span: Span) -> Span {
  has_traveler =
    next.any((sprite, to) => current.get(sprite) is some(from) and changes_rows(from, to))
  if has_traveler { span.part(lane_begin_percent, lane_end_percent) } else { span.part(0, 50) }
}

// Moves everything to its pose in the next frame, within `span`.
pub fn Animation.advance(edit self, take next: Frame, span: Span) {
  shift = time_to_shift(@current, next, span)
  for sprite, _ in @current {
    if not next.has(sprite) { @tracks[sprite].leave(sprite, shift) }
  }

  for sprite, to in next {
    from = @current.get(sprite)
    if from == to { continue }

    edit track =
      @tracks.get_or_insert(sprite, Track { first: to, last: to, is_shown_at_first: false })

    // Colors change with the caption, even on what waits before it moves.
    if track.last.paint != to.paint { track.changes.add(repaint(to.paint, span.begin)) }
    if from is none {
      // One that's been shown before gets to its new place while it can't be seen.
      track.move(sprite, to, Span { begin: span.begin - 1, length: 1 })
      track.changes.add(fade(0, 1, shift))
    } else {
      track.move(sprite, to, if changes_rows(track.last, to) { span } else { shift })
    }
  }

  @current = next
}

// A deleted key sinks as it fades, so that it can't be mistaken for one that's being covered.
fn Track.leave(edit self, sprite: Sprite, span: Span) {
  @changes.add(fade(1, 0, span))
  if sprite is :key(_) {
    sunk = Point { ..@last.at, y: @last.at.y + clearance }
    @changes.add(move_straight(@last.at, sunk, span))
    @last.at = sunk
  }
}

fn Track.move(edit self, sprite: Sprite, to: Pose, span: Span) {
  from = replace(edit @last, to)
  if changes_rows(from, to) {
    @changes.add(travel(from.at, to.at, span))
  } else if from.at != to.at {
    @changes.add(move_straight(from.at, to.at, span))
  }

  if from.reach != to.reach { @stretches.add(stretch(sprite, from.reach, to.reach, span)) }
}

pub fn Span.timing(self) -> Text { "begin='{@begin}ms' dur='{@length}ms' fill='freeze'" }

const easing = ".4 0 .2 1"
const one_leg = "calcMode='spline' keyTimes='0;1' keySplines='{easing}'"

const three_legs = "calcMode='spline' "
  + "keyTimes='0;{fraction(lane_begin_percent)};{fraction(lane_end_percent)};1' "
  + "keySplines='{easing};{easing};{easing}'"

// Writes 70 percent as .7.
fn fraction(percent: Int) -> Text {
  require 0 <= percent < 100

  ".{percent.zero_pad(2).trim_suffix("0")}"
}

fn fade(from: Int, to: Int, span: Span) -> Text {
  "<animate attributeName='opacity' values='{from};{to}' {span.timing()}/>\n"
}

fn translate(stops: [Point], pacing: Str, span: Span) -> Text {
  values = stops.map(stop => "{stop.x} {stop.y}").join(";")
  "<animateTransform attributeName='transform' type='translate' values='{values}' "
    + "{span.timing()} {pacing}/>\n"
}

fn move_straight(from: Point, to: Point, span: Span) -> Text {
  translate([from, to], one_leg, span)
}

// Goes up or down, along the space above the lower row, and up or down again, so that the key
// doesn't pass over the other keys of either row.
fn travel(from: Point, to: Point, span: Span) -> Text {
  lane = max(from.y, to.y) - clearance
  translate([from, Point { ..from, y: lane }, Point { ..to, y: lane }, to], three_legs, span)
}

fn stretch(sprite: Sprite, from: Int, to: Int, span: Span) -> Text {
  attribute = if sprite is :edge(_) { "x2" } else { "width" }
  "<animate attributeName='{attribute}' values='{from};{to}' {span.timing()} {one_leg}/>\n"
}

fn repaint(paint: frame.Paint, time: Int) -> Text {
  """
    <set attributeName='fill' to='{paint.fill}' begin='{time}ms'/>
    <set attributeName='stroke' to='{paint.stroke}' begin='{time}ms'/>

    """
}

// Later layers are drawn over earlier ones.
table layer(sprite: Sprite) -> Int {
  :edge(_) => 0
  :node(_) => 1
  :pointer => 2
  :key(_)  => 3
}

pub fn Animation.svg(self, view: View) -> Text {
  var groups = ""
  for sprite in @tracks.keys().sorted_by(sprite => layer(sprite)) {
    groups.add(group(sprite, @tracks[sprite], view))
  }

  groups
}

pub type Flipbook {
  current: Frame? = none,
  // Within a layer, the animation stacks sprites in the order that they first appear.
  arrivals: Map<Sprite, Int> = Map(),
}

pub fn Flipbook.new() -> Flipbook { Flipbook {} }

// Writes just the move to the next frame, which begins at time 0 and takes `length` milliseconds.
// A viewer that can't animate shows where it ends. The first frame is still.
pub fn Flipbook.turn(edit self, take next: Frame, length: Int, view: View) -> Text {
  for sprite, _ in next {
    if not @arrivals.has(sprite) { @arrivals[sprite] = @arrivals.size }
  }

  var move = Animation(@current.take() else next), groups = ""
  span = Span { begin: 0, length }
  wait = Span { begin: 0, length: time_to_shift(move.current, next, span).begin }
  move.advance(next, span)
  for sprite in move.tracks.keys().sorted_by(sprite => (layer(sprite), @arrivals[sprite])) {
    edit track = move.tracks[sprite]
    track.rest_at_end(sprite, next.has(sprite), wait)
    groups.add(group(sprite, track, view))
  }

  @current = next
  groups
}

// Makes the last pose the one that shows when nothing animates it. So a sprite that waits before it
// changes has to be held in its old pose until then.
fn Track.rest_at_end(edit self, sprite: Sprite, is_shown: Bool, wait: Span) {
  from = replace(edit @first, @last)
  was_shown = replace(edit @is_shown_at_first, is_shown)
  is_traveler = is_shown and changes_rows(from, @last)
  if wait.length == 0 or is_traveler { return }

  if from.at != @last.at { @changes.add(move_straight(from.at, from.at, wait)) }
  if from.reach != @last.reach {
    @stretches.add(stretch(sprite, from.reach, from.reach, wait))
  }

  if was_shown != is_shown {
    opacity = if was_shown { 1 } else { 0 }
    @changes.add(fade(opacity, opacity, wait))
  }
}

fn group(sprite: Sprite, track: Track, view: View) -> Text {
  pose = track.first
  opacity = if track.is_shown_at_first { 1 } else { 0 }
  """
    <g transform='translate({pose.at.x} {pose.at.y})' opacity='{opacity}' fill='{pose.paint.fill}' stroke='{pose.paint.stroke}'>
    {shape(sprite, track, view)}
    {track.changes}</g>

    """
}

fn shape(sprite: Sprite, track: Track, view: View) -> Text {
  reach = track.first.reach
  match sprite {
    :edge(_) => "<line x2='{reach}' y2='{node_height - view.row_pitch}' stroke-width='2'>\n{track.stretches}</line>"
    :node(_) => "<rect y='{-node_height / 2}' width='{reach}' height='{node_height}' rx='8' stroke-width='2'>\n{track.stretches}</rect>"
    :pointer => "<path d='M0 -2l-8 -13h16z' stroke-linejoin='round'/>"
    :key(key) => {
      width = view.stage.cell_width - 4
      """
        <rect x='{-width / 2}' y='{-tile_height / 2}' width='{width}' height='{tile_height}' rx='5'/>
        <text class='key' y='7' fill='#16202e' stroke='none'>{key}</text>
        """
    }
  }
}
