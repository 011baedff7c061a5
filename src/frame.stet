// Turns a scene into a frame: where each thing that's drawn comes to rest, and in what colors.
import ./figure { NodeId }
import ./layout { Layout, Place, Stage }
import ./storyboard { Scene, Tone }
import ./theme

// The part of the page that the tree is scaled to fit.
pub const area_width = theme.inner_width
const area_height = 470

pub const tile_height = 36
pub const node_height = tile_height + 2 * layout.padding
pub const clearance = 58  // A key that's this far above a row can pass along it.

const min_row_pitch = 112
const headroom = clearance + tile_height / 2 + 2
const footroom = node_height / 2 + 8

// An edge belongs to the node at its lower end, so it follows that node to a new parent. A frame
// has one pose for each sprite, so no key can be drawn twice.
pub type Sprite = edge(NodeId) | node(NodeId) | key(Int) | pointer

pub table Paint | fill: Str | stroke: Str {
  plain         | "#d9e0ea" | "#94a0b2"
  visited       | "#b5d0ff" | "#2563eb"
  troubled      | "#ffb3ab" | "#d92d20"
  helping       | "#a3e6bb" | "#12874a"
  tile          | "#ffffff" | "#ffffff"
  starred       | "#ffd54a" | "#9a6b00"
  ink           | "#2563eb" | "#2563eb"
}

table paint_of(tone: Tone) -> Paint {
  :plain    => :plain
  :visited  => :visited
  :troubled => :troubled
  :helping  => :helping
}

pub data Point { x: Int, y: Int }

pub data Pose {
  // A key's center, the middle of a node's left side, an edge's foot or a pointer's tip.
  at: Point,
  paint: Paint,
  reach: Int = 0,  // A node's width, or how far to the right an edge's top is from its foot.
  is_in_node: Bool = false,
}

pub type Frame = Map<Sprite, Pose>

// The coordinates that a whole lesson is drawn in.
pub data View { stage: Stage, width: Int, height: Int, leaf_y: Int, row_pitch: Int }

pub fn View.fit(scenes: [Scene]) -> View {
  var top_level = 0, longest_key = 2
  for scene in scenes {
    top_level = max(top_level, scene.figure.height())
    keys = scene.figure.keys()
    for key in [keys.min(), keys.max(), scene.focus.carried] {
      if key is some(shown) { longest_key = max(longest_key, "{shown}".size) }
    }
  }

  // The stage is as wide as it can be without making a low tree's keys smaller.
  min_height = headroom + top_level * min_row_pitch + footroom
  min_width = max(900, (min_height * area_width).ceil_div(area_height))
  stage = layout.plan(scenes.map(scene => scene.figure), 16 + 12 * longest_key, min_width)

  width = stage.width else panic("a planned stage has walls")
  height = width * area_height / area_width
  spare_height = height - headroom - footroom
  row_pitch = max(min_row_pitch, min(spare_height / max(top_level, 1), width / 6))
  leaf_y = headroom + (spare_height + top_level * row_pitch) / 2
  View { stage, width, height, leaf_y, row_pitch }
}

// Frames a lesson's scenes, which have to come in order, since each is arranged to move as little
// as it can from the one before.
pub type Framer { view: View, layout: Layout = Layout {} }

pub fn Framer.new(view: View) -> Framer { Framer { view } }

pub fn Framer.next(edit self, scene: Scene) -> Frame {
  @layout = @view.stage.arrange(scene.figure, @layout)
  @view.frame(scene, @layout)
}

fn View.row_y(self, place: Place) -> Int { @leaf_y - place.level * @row_pitch }

fn View.cell_x(self, place: Place, slot: Int) -> Int {
  @stage.boundary(place, slot) + @stage.cell_width / 2
}

fn View.frame(self, scene: Scene, layout: Layout) -> Frame {
  var frame = Frame()
  focus = scene.focus
  for id, place in layout.places {
    y = @row_y(place)
    paint = paint_of(focus.tones.get(id) else :plain)
    frame[:node(id)] = Pose { at: Point { x: place.left, y }, paint, reach: place.width }

    for slot, cell in place.cells {
      key = cell else continue
      frame[:key(key)] = Pose {
        at: Point { x: @cell_x(place, slot), y },
        paint: if focus.key == key { :starred } else { :tile },
        is_in_node: true,
      }
    }

    for slot, branch in place.children {
      child_id = branch else continue
      child = layout.places[child_id]
      top_x = if place.cells.is_empty() { place.center() } else { @stage.boundary(place, slot) }
      frame[:edge(child_id)] = Pose {
        at: Point { x: child.center(), y: @row_y(child) - node_height / 2 },
        paint: paint_of(focus.tones.get(child_id) else :plain),
        reach: top_x - child.center(),
      }
    }
  }

  if focus.pointer is some(pointer) {
    place = layout.places[pointer.node]
    is_on_cell = pointer.is_on_key or place.cells.is_empty()
    x = if is_on_cell { @cell_x(place, pointer.slot) } else { @stage.boundary(place, pointer.slot) }
    frame[:pointer] = Pose { at: Point { x, y: @row_y(place) - node_height / 2 }, paint: :ink }
    if focus.carried is some(key) {
      // Above an outermost boundary, half of the key would otherwise hang off the stage.
      margin = @stage.cell_width / 2
      at = Point { x: x.clamp(margin, @width - margin), y: @row_y(place) - clearance }
      frame[:key(key)] = Pose { at, paint: :starred }
    }
  }

  frame
}
