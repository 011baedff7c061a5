// Follows each sprite through a run of frames, and writes it as one SVG element, with a SMIL
// animation for each change to its pose. So whatever stays still costs nothing.
//
// This builds plain text because Html takes no values in SMIL's attributes. Only numbers and fixed
// names go into it.
import ./frame { Frame, Point, Pose, Sprite, View, clearance, node_height, tile_height }
import ./theme

// A stretch of time, in milliseconds from the start of the lesson.
pub data Span { begin: Int, length: Int }

pub fn Span.end(self) -> Int { @begin + @length }

fn Span.part(self, from_percent: Int, to_percent: Int) -> Span {
  Span {
    begin: @begin + @length * from_percent / 100,
    length: @length * (to_percent - from_percent) / 100,
  }
}

// A hidden sprite still has a pose: the one that it left in, or will first appear in.
pub data Appearance { pose: Pose, is_shown: Bool }

fn Appearance.opacity(self) -> Int {
  if @is_shown { 1 } else { 0 }
}

pub type Track {
  first: Appearance,
  pub readonly last: Appearance,
  changes: Text = "",    // These animate the sprite's group.
  stretches: Text = "",  // These animate the shape inside it.
}

fn Track.new(pose: Pose, is_shown: Bool) -> Track {
  first = Appearance { pose, is_shown }
  Track { first, last: first }
}

pub type Tracks { by_sprite: Map<Sprite, Track>, current: Frame }

pub fn Tracks.new(take opening: Frame) -> Tracks {
  var by_sprite = Map<Sprite, Track>()
  for sprite, pose in opening { by_sprite[sprite] = Track(pose, is_shown: true) }
  Tracks { by_sprite, current: opening }
}

fn changes_rows(from: Pose, to: Pose) -> Bool { to.is_in_node and from.at.y != to.at.y }

// A key that changes rows is in its lane, above the lower row, for this part of its move.
const lane_begin_percent = 25
const lane_end_percent = 70

// If a key changes rows, the rest wait until it's out of their way, and stop before it lands.
pub fn time_to_shift(current: Frame, next: Frame, span: Span) -> Span {
  has_traveler =
    next.any((sprite, to) => current.get(sprite) is some(from) and changes_rows(from, to))
  if has_traveler { span.part(lane_begin_percent, lane_end_percent) } else { span.part(0, 50) }
}

// Moves everything to its pose in the next frame, within `span`.
pub fn Tracks.advance(edit self, take next: Frame, span: Span) {
  shift = time_to_shift(@current, next, span)
  for sprite, _ in @current {
    if not next.has(sprite) { @by_sprite[sprite].leave(sprite, shift) }
  }

  for sprite, to in next {
    from = @current.get(sprite)
    if from == to { continue }

    edit track = @by_sprite.get_or_insert(sprite, Track(to, is_shown: false))

    // Colors change with the caption, even on what waits before it moves.
    if track.last.pose.paint != to.paint { track.changes.add(repaint(to.paint, span.begin)) }
    if from is none {
      // One that's been shown before gets to its new place while it can't be seen.
      track.move(sprite, to, Span { begin: span.begin - 1, length: 1 })
      track.changes.add(fade(0, 1, shift))
      track.last.is_shown = true
    } else {
      track.move(sprite, to, if changes_rows(track.last.pose, to) { span } else { shift })
    }
  }

  @current = next
}

// A deleted key sinks as it fades, so that it can't be mistaken for one that's being covered.
fn Track.leave(edit self, sprite: Sprite, span: Span) {
  @changes.add(fade(1, 0, span))
  @last.is_shown = false
  if sprite is :key(_) {
    sunk = Point { ..@last.pose.at, y: @last.pose.at.y + clearance }
    @changes.add(move_straight(@last.pose.at, sunk, span))
    @last.pose.at = sunk
  }
}

fn Track.move(edit self, sprite: Sprite, to: Pose, span: Span) {
  from = replace(edit @last.pose, to)
  if changes_rows(from, to) {
    @changes.add(travel(from.at, to.at, span))
  } else if from.at != to.at {
    @changes.add(move_straight(from.at, to.at, span))
  }

  if from.reach != to.reach { @stretches.add(stretch(sprite, from.reach, to.reach, span)) }
}

pub fn Span.timing(self) -> Text { "begin='{@begin}ms' dur='{@length}ms' fill='freeze'" }

const easing = ".4 0 .2 1"
const one_leg = "calcMode='spline' keyTimes='0;1' keySplines='{easing}'"

const three_legs = "calcMode='spline' "
  + "keyTimes='0;{fraction(lane_begin_percent)};{fraction(lane_end_percent)};1' "
  + "keySplines='{easing};{easing};{easing}'"

// Writes 70 percent as .7.
fn fraction(percent: Int) -> Text {
  require 0 <= percent < 100

  ".{percent.zero_pad(2).trim_suffix("0")}"
}

fn fade(from: Int, to: Int, span: Span) -> Text {
  "<animate attributeName='opacity' values='{from};{to}' {span.timing()}/>\n"
}

fn translate(stops: [Point], pacing: Str, span: Span) -> Text {
  values = stops.map(stop => "{stop.x} {stop.y}").join(";")
  "<animateTransform attributeName='transform' type='translate' values='{values}' "
    + "{span.timing()} {pacing}/>\n"
}

fn move_straight(from: Point, to: Point, span: Span) -> Text {
  translate([from, to], one_leg, span)
}

// Goes up or down, along the space above the lower row, and up or down again, so that the key
// doesn't pass over the other keys of either row.
fn travel(from: Point, to: Point, span: Span) -> Text {
  lane = max(from.y, to.y) - clearance
  translate([from, Point { ..from, y: lane }, Point { ..to, y: lane }, to], three_legs, span)
}

fn stretch(sprite: Sprite, from: Int, to: Int, span: Span) -> Text {
  attribute = if sprite is :edge(_) { "x2" } else { "width" }
  "<animate attributeName='{attribute}' values='{from};{to}' {span.timing()} {one_leg}/>\n"
}

fn repaint(paint: frame.Paint, time: Int) -> Text {
  """
    <set attributeName='fill' to='{paint.fill}' begin='{time}ms'/>
    <set attributeName='stroke' to='{paint.stroke}' begin='{time}ms'/>

    """
}

// Later layers are drawn over earlier ones.
pub table layer(sprite: Sprite) -> Int {
  :edge(_) => 0
  :node(_) => 1
  :pointer => 2
  :key(_)  => 3
}

pub fn Tracks.into_map(take self) -> Map<Sprite, Track> { @by_sprite }

// A viewer that can't animate shows the opening frame.
pub fn Tracks.svg(self, view: View) -> Text {
  var groups = ""
  for sprite in @by_sprite.keys().sorted_by(sprite => layer(sprite)) {
    track = @by_sprite[sprite]
    groups.add(track.svg(sprite, still: track.first, view: view))
  }

  groups
}

// With `last` as its still, a sprite that waits before it changes would look as if it already had.
// This keeps it as it was at first, until the wait is over.
pub fn Track.hold_first(edit self, sprite: Sprite, wait: Span) {
  (from, to) = (@first.pose, @last.pose)
  is_traveler = @last.is_shown and changes_rows(from, to)
  if wait.length == 0 or is_traveler { return }

  if from.at != to.at { @changes.add(move_straight(from.at, from.at, wait)) }
  if from.reach != to.reach {
    @stretches.add(stretch(sprite, from.reach, from.reach, wait))
  }

  if @first.is_shown != @last.is_shown {
    @changes.add(fade(@first.opacity(), @first.opacity(), wait))
  }
}

// `still` is how the sprite looks while nothing animates it, and in a viewer that can't animate.
pub fn Track.svg(self, sprite: Sprite, still: Appearance, view: View) -> Text {
  pose = still.pose
  """
    <g transform='translate({pose.at.x} {pose.at.y})' opacity='{still.opacity()}' fill='{pose.paint.fill}' stroke='{pose.paint.stroke}'>
    {@shape(sprite, pose.reach, view)}
    {@changes}</g>

    """
}

fn Track.shape(self, sprite: Sprite, reach: Int, view: View) -> Text {
  match sprite {
    :edge(_) => "<line x2='{reach}' y2='{node_height - view.row_pitch}' stroke-width='2'>\n{@stretches}</line>"
    :node(_) => "<rect y='{-node_height / 2}' width='{reach}' height='{node_height}' rx='8' stroke-width='2'>\n{@stretches}</rect>"
    :pointer => "<path d='M0 -2l-8 -13h16z' stroke-linejoin='round'/>"
    :key(key) => {
      width = view.stage.cell_width - 4
      """
        <rect x='{-width / 2}' y='{-tile_height / 2}' width='{width}' height='{tile_height}' rx='5'/>
        <text class='key' y='7' fill='{theme.ink}' stroke='none'>{key}</text>
        """
    }
  }
}
