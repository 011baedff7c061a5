// Reads what's painted at one time as the class would: a box is a node, a line joins it to its
// parent, and a number belongs to the box that it's in. A picture that isn't one tree fails.
import ./player { Mark, Movie }

pub type Part = key(Int) | gap | branch(DrawnNode)

pub type Color = gray | blue | green | red | gold | white

pub data DrawnNode {
  box: Mark,
  color: Color,
  parts: List<Part>,  // From left to right.
}

pub data Picture {
  root: DrawnNode,
  loose_keys: List<Int>,  // These aren't in any node.
  gold_keys: List<Int>,
}

pub fn DrawnNode.keys(self) -> List<Int> {
  @parts.filter_map(part => if part is :key(key) { key } else { none })
}

pub fn DrawnNode.children(self) -> List<DrawnNode> {
  @parts.filter_map(part => if part is :branch(child) { child } else { none })
}

// This node and all below it, each before its children.
pub fn DrawnNode.nodes(self) -> List<DrawnNode> {
  [self] + @children().flat_map(child => child.nodes())
}

pub fn Picture.painted(self, color: Color) -> List<DrawnNode> {
  @root.nodes().filter(node => node.color == color)
}

// Writes a tree as, for example, "((1 _ 3) 2 4 (5))".
pub fn DrawnNode.shown(self) -> Text {
  parts = @parts.map(part => match part {
    :key(key) => "{key}"
    :gap => "_"
    :branch(child) => child.shown()
  })

  "({parts.join(" ")})"
}

// The scale isn't a whole number, so places that coincide differ by rounding.
const rounding = 0.001

fn is_near(one: F64, other: F64) -> Bool { (one - other).abs() < rounding }

fn middle_x(mark: Mark) -> F64 { (mark.from.x + mark.to.x) / 2.0 }

fn encloses(outer: Mark, inner: Mark) -> Bool {
  outer.from.x <= inner.from.x
    and inner.to.x <= outer.to.x
    and outer.from.y <= inner.from.y
    and inner.to.y <= outer.to.y
}

pub fn overlaps(one: Mark, other: Mark) -> Bool {
  one.from.x < other.to.x
    and other.from.x < one.to.x
    and one.from.y < other.to.y
    and other.from.y < one.to.y
}

fn stands_on(edge: Mark, box: Mark) -> Bool {
  is_near(edge.from.y, box.from.y) and is_near(edge.from.x, middle_x(box))
}

fn hangs_from(edge: Mark, box: Mark) -> Bool {
  is_near(edge.to.y, box.to.y) and box.from.x < edge.to.x < box.to.x
}

fn channels(color: Str) -> List<Int> {
  List.filled_by(3, index => {
    Int(color[1 + 2 * index..3 + 2 * index].parse_digits(16) else panic("{color} isn't a color"))
  })
}

// The name that a person would give a color, whatever its exact shade.
fn name_of(color: Str) -> Color {
  [red, green, blue] = channels(color) else panic("a color has three channels")
  strongest = max(red, max(green, blue))
  weakest = min(red, min(green, blue))
  if weakest > 245 { return :white }
  if strongest - weakest < 40 { return :gray }
  if blue == strongest { return :blue }
  if green == strongest { return :green }
  if green - blue > (red - blue) / 2 { :gold } else { :red }
}

// A shape's outline has to agree with its inside.
fn color_of(mark: Mark) -> Color {
  expect name_of(mark.pen.stroke) == name_of(mark.pen.fill)
  name_of(mark.pen.fill)
}

// Text has to be on the slide, in front of all that it touches, and to stand out from what's
// behind.
fn expect_legible(marks: [Mark], index: Size) {
  text = marks[index]
  expect encloses(marks[0], text) and text.pen.opacity == 1.0
  expect not marks[index + 1..].any(later => overlaps(later, text))

  behind = marks[..index].last_where(earlier => overlaps(earlier, text)) else panic("no backdrop")
  expect behind.shape == :rect and encloses(behind, text)
  expect (channels(behind.pen.fill).sum() - channels(text.pen.fill).sum()).abs() > 3 * 128
}

// A key, and the rectangle behind it.
pub data Tile { key: Int, mark: Mark }

// What hasn't been given a place in the tree yet.
data Pieces { boxes: List<Mark> = [], edges: List<Mark> = [], tiles: List<Tile> = [] }

fn sort_out(marks: [Mark]) -> Pieces {
  var pieces = Pieces {}
  for index, mark in marks {
    match mark.shape {
      :rect => if mark.pen.stroke != "none" { pieces.boxes.push(mark) }
      :line => pieces.edges.push(mark)
      :key(key) => {
        expect_legible(marks, index)
        pieces.tiles.push(Tile { key, mark: pieces.boxes.remove(pieces.boxes.size - 1) })
      }
      :arrow | :label(_) => {}
    }
  }

  pieces
}

// Every key that's painted, from least to greatest. Each has to be in plain view.
pub fn tiles_on(marks: [Mark]) -> List<Tile> { sort_out(marks).tiles.sorted_by(tile => tile.key) }

pub fn keys_on(marks: [Mark]) -> List<Int> { tiles_on(marks).map(tile => tile.key) }

// A cell is a little wider than a tile. A node that has only one is written without its gap.
fn gaps_in(box: Mark, tiles: [Tile], cell_width: F64) -> List<F64> {
  count = ((box.to.x - box.from.x) / cell_width).to_int_clamped(0, 1000)
  first = middle_x(box) - cell_width * F64(count - 1) / 2.0
  cells = List.filled_by(count, slot => first + cell_width * F64(slot))
  gaps = cells.filter(x => not tiles.any(tile => is_near(middle_x(tile.mark), x)))
  expect gaps.size + tiles.size == count
  if count > 1 { gaps } else { [] }
}

fn Pieces.take_node(edit self, box: Mark, cell_width: F64) -> DrawnNode {
  tiles = @tiles.filter(tile => encloses(box, tile.mark))
  edges = @edges.filter(edge => hangs_from(edge, box))
  @tiles.retain(tile => not encloses(box, tile.mark))
  @edges.retain(edge => not hangs_from(edge, box))

  var parts = tiles.map(tile => (middle_x(tile.mark), Part.key(tile.key)))
  for x in gaps_in(box, tiles, cell_width) { parts.push((x, :gap)) }
  for edge in edges {
    below = @boxes.find_where(other => stands_on(edge, other)) else panic("an edge leads nowhere")
    child = @boxes.remove(below)
    expect color_of(edge) == color_of(child)
    parts.push((edge.to.x, :branch(@take_node(child, cell_width))))
  }

  DrawnNode {
    box,
    color: color_of(box),
    parts: parts.sorted_by(part => part.0).map(part => part.1),
  }
}

pub fn Picture.of(movie: Movie, time: Int) -> Picture {
  marks = movie.at(time)
  var pieces = sort_out(marks)
  expect (pieces.boxes + pieces.edges).all(mark => {
    encloses(marks[0], mark) and mark.pen.opacity == 1.0
  })

  // With no key to measure by, the only node is an empty root.
  top = pieces.boxes.find_min_by(box => box.from.y) else panic("there's no root")
  box = pieces.boxes.remove(top)
  sample = pieces.tiles.first()?.mark
  cell_width =
    sample.map(tile => tile.to.x - tile.from.x + 4.0 * tile.pen.scale) else (box.to.x - box.from.x)

  expect pieces.tiles.all(tile => color_of(tile.mark) is :white | :gold)
  gold_keys = pieces.tiles.filter(tile => color_of(tile.mark) == :gold).map(tile => tile.key)

  root = pieces.take_node(box, cell_width)
  expect pieces.boxes == [] and pieces.edges == []
  Picture { root, loose_keys: pieces.tiles.map(tile => tile.key), gold_keys }
}

// This holds even while things move.
pub fn is_every_edge_on_a_node(marks: [Mark]) -> Bool {
  edges = marks.filter(mark => mark.shape == :line)
  edges.all(edge => marks.any(box => box.shape == :rect and stands_on(edge, box)))
}

pub fn color_of_key(marks: [Mark], key: Int) -> Color {
  label = marks.find_where(mark => mark.shape == :key(key)) else panic("{key} isn't showing")
  color_of(marks[label - 1])
}

// The one arrow has to touch the top of the node. For each key there, this gives -1 if it's to the
// arrow's left, 0 if it's under it, and 1 if it's to its right.
pub fn sides_of_arrow(marks: [Mark], node: DrawnNode) -> List<Int> {
  [arrow] = marks.filter(mark => mark.shape == :arrow) else panic("there isn't just one arrow")
  tip = arrow.from
  expect is_near(tip.y, node.box.from.y) and node.box.from.x < tip.x < node.box.to.x
  labels = marks.filter(mark => mark.shape is :key(_) and encloses(node.box, mark))
  labels.map(label => middle_x(label)).sorted_by(x => x).map(x => {
    if is_near(x, tip.x) { 0 } else if x < tip.x { -1 } else { 1 }
  })
}

// All the text but the keys, from the top of the slide down.
pub fn words_on(marks: [Mark]) -> List<Text> {
  var lines = List<(F64, Text)>()
  for index, mark in marks {
    :label(words) = mark.shape else continue
    expect_legible(marks, index)
    lines.push((mark.from.y, words))
  }

  lines.sorted_by(line => line.0).map(line => line.1)
}

// The animation's progress bar, or a question's countdown.
pub fn is_bar(mark: Mark) -> Bool {
  mark.shape == :rect and mark.pen.stroke == "none" and mark.to.y - mark.from.y < 10.0
}
