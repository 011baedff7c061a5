// Plays a finished SVG as a browser would, using none of the code that wrote it. It knows just the
// part of SVG that the program needs, and panics at any other element or kind of animation.

data Element {
  name: Text,
  attributes: Map<Text, Text> = Map(),
  text: Text = "",
  children: List<Element> = [],
  changes: List<Change> = [],
}

// One SMIL element. A <set> is a change that has one value and takes no time.
data Change {
  attribute: Text,
  begin: Int,
  end: Int,
  values: List<Text>,
  key_times: List<F64> = [],
  is_kept: Bool = true,  // Otherwise it's undone when it ends.
}

pub type Movie { root: Element }

fn whole(text: Str) -> Int { text.to_int() else panic("{text} isn't a whole number") }

fn number(text: Str) -> F64 { text.to_float() else panic("{text} isn't a number") }

fn numbers(text: Str) -> List<F64> { text.words().map(word => number(word)) }

fn milliseconds(text: Str) -> Int {
  whole(text.strip_suffix("ms") else panic("{text} isn't in ms"))
}

// Reads what's between < and >, such as "rect x='1' y='2'".
fn read_tag(tag: Str) -> Element {
  (name, rest) = tag.cut(' ')
  var element = Element { name }
  parts = (rest else "").split('\'').list()
  for index in 1..parts.size by 2 {
    element.attributes[parts[index - 1].trim().trim_suffix("=")] = parts[index]
  }

  element
}

fn read_change(element: Element) -> Change {
  given = element.attributes
  attribute = given["attributeName"]
  begin = milliseconds(given["begin"])
  if element.name == "set" {
    expect given.size == 3
    return Change { attribute, begin, end: begin, values: [given["to"]] }
  }

  known = "attributeName type values begin dur fill calcMode keyTimes keySplines"
  expect given.all((name, _) => known.contains(name))
  expect (given.get("type") == "translate") == (attribute == "transform")
  expect (element.name == "animateTransform") == (attribute == "transform")

  // A browser ignores an animation whose lists don't match, or that takes no time.
  values = given["values"].split(';').map(value => Text(value))
  key_times = numbers((given.get("keyTimes") else "0;1").replace(";", " "))
  end = begin + milliseconds(given["dur"])
  expect key_times.size == values.size and key_times.is_sorted() and end > begin
  expect key_times.first() == 0.0 and key_times.last() == 1.0
  if given.get("calcMode") == "spline" { expect given["keySplines"].count(";") == values.size - 2 }
  Change { attribute, begin, end, values, key_times, is_kept: given.get("fill") == "freeze" }
}

pub fn Movie.read(svg: Str, height: Int = 720) -> Movie {
  var open: List<Element> = [Element { name: "document" }]
  for piece in svg.split('<') {
    (tag, some(text)) = piece.cut('>') else continue
    if tag.starts_with("!--") and tag.ends_with("--") { continue }
    if not tag.starts_with("/") { open.push(read_tag(tag.trim_suffix("/"))) }
    if tag.starts_with("/") or tag.ends_with("/") {
      element = open.remove(open.size - 1)
      expect tag.ends_with("/") or tag == "/{element.name}"
      edit parent = open[open.size - 1]
      if element.name is "set" | "animate" | "animateTransform" {
        parent.changes.push(read_change(element))
      } else {
        parent.children.push(element)
      }
    }

    open[open.size - 1].text.add(text.trim())
  }

  expect open.size == 1 and open[0].children.size == 1
  root = open[0].children[0]
  expect root.attributes.get("xmlns") == "http://www.w3.org/2000/svg"
  expect root.attributes.get("viewBox") == "0 0 1280 {height}"
  Movie { root }
}

// This leaves out easing, so things take the right path but at an even pace.
fn Change.value(self, time: Int) -> Text {
  if time >= @end { return @values[@values.size - 1] }
  progress = F64(time - @begin) / F64(@end - @begin)
  leg = @key_times.count(key_time => key_time <= progress) - 1
  share = (progress - @key_times[leg]) / (@key_times[leg + 1] - @key_times[leg])
  from = numbers(@values[leg])
  to = numbers(@values[leg + 1])
  List.filled_by(from.size, axis => "{from[axis] + share * (to[axis] - from[axis])}").join(" ")
}

// Of the changes that are in force, the one that began last wins.
fn Element.get(self, attribute: Str, time: Int) -> Text? {
  var latest: Int? = none
  for index, change in @changes {
    if change.begin > time or (time >= change.end and not change.is_kept) { continue }
    if change.attribute != attribute { continue }
    if latest is some(other) and @changes[other].begin > change.begin { continue }
    latest = index
  }

  value = @changes[latest else return @attributes.get(attribute)].value(time)
  if attribute == "transform" { "translate({value})" } else { value }
}

fn Element.number(self, attribute: Str, time: Int, otherwise: F64 = 0.0) -> F64 {
  number(@get(attribute, time) else return otherwise)
}

// A place on the slide, which is 1280 by 720.
pub data Point { x: F64, y: F64 }

// What an element passes down to the ones inside it.
pub data Pen {
  origin: Point = Point { x: 0.0, y: 0.0 },
  scale: F64 = 1.0,
  opacity: F64 = 1.0,
  fill: Text = "#000000",
  stroke: Text = "none",
  font_size: F64 = 16.0,
  anchor: Text = "start",
  link: Text? = none,
}

fn Pen.point(self, x: F64, y: F64) -> Point {
  Point { x: @origin.x + x * @scale, y: @origin.y + y * @scale }
}

fn Pen.inside(self, element: Element, time: Int) -> Pen {
  var pen = Pen {
    ..self,
    opacity: @opacity * element.number("opacity", time, 1.0),
    fill: element.get("fill", time) else @fill,
    stroke: element.get("stroke", time) else @stroke,
    font_size: element.number("font-size", time, @font_size),
    anchor: element.get("text-anchor", time) else @anchor,
    link: if element.name == "a" { element.attributes["href"] } else { @link },
  }

  for step in (element.get("transform", time) else "").split(')') {
    (name, some(arguments)) = step.trim().cut('(') else continue
    match (name, numbers(arguments)) {
      ("translate", [x, y]) => pen.origin = pen.point(x, y)
      ("scale", [factor]) => pen.scale *= factor
      else => panic("{step} isn't a transform that the player knows")
    }
  }

  pen
}

pub type Shape = rect | line | arrow | label(Text) | key(Int)

// Something that's painted. `from` and `to` are a line's ends, or an arrow's tip twice, or else the
// top left and bottom right corners.
pub data Mark { shape: Shape, from: Point, to: Point, pen: Pen }

// A digit is less than 0.6 of the font's size across, and so is the average letter.
fn text_mark(element: Element, pen: Pen, time: Int) -> Mark {
  words = ([element.text] + element.children.map(span => span.text)).join(" ").trim()
  width = 0.6 * pen.font_size * F64(words.size)
  share_on_left = match pen.anchor {
    "middle" => 0.5
    "end" => 1.0
    else => 0.0
  }

  left = element.number("x", time) - share_on_left * width
  baseline = element.number("y", time)
  shape: Shape = if element.get("class", time) == "key" {
    :key(whole(words))
  } else {
    :label(words)
  }

  from = pen.point(left, baseline - 0.75 * pen.font_size)
  Mark { shape, from, to: pen.point(left + width, baseline), pen }
}

fn Element.paint(self, outer: Pen, time: Int, edit marks: List<Mark>) {
  if @get("display", time) == "none" or @get("opacity", time) == "0" { return }
  pen = outer.inside(self, time)
  match @name {
    "svg" | "g" | "a" => for child in @children { child.paint(pen, time, edit marks) }
    "title" | "script" => {}
    "text" => marks.push(text_mark(self, pen, time))
    "path" => marks.push(Mark { shape: :arrow, from: pen.origin, to: pen.origin, pen })
    "line" => {
      from = pen.point(@number("x1", time), @number("y1", time))
      to = pen.point(@number("x2", time), @number("y2", time))
      marks.push(Mark { shape: :line, from, to, pen })
    }
    "rect" => {
      if pen.fill == "none" {
        expect pen.stroke == "none" and @get("pointer-events", time) == "all"
      }

      (x, y) = (@number("x", time), @number("y", time))
      to = pen.point(x + @number("width", time), y + @number("height", time))
      marks.push(Mark { shape: :rect, from: pen.point(x, y), to, pen })
    }
    else => panic("<{@name}> isn't an element that the player knows")
  }
}

// This includes a rectangle that has no paint, and is only there to be clicked.
fn Movie.marks(self, time: Int) -> List<Mark> {
  var marks = List<Mark>()
  @root.paint(Pen {}, time, edit marks)
  marks
}

// What's painted at one time, from back to front. Before time 0, nothing has been animated.
pub fn Movie.at(self, time: Int) -> List<Mark> {
  var marks = @marks(time)
  marks.retain(mark => mark.shape != :rect or mark.pen.fill != "none")
  marks
}

// Where a click leads once all is at rest. It goes to whatever is in front.
pub fn Movie.click(self, point: Point) -> Text? {
  hit = try @marks(@end()).last_where(mark => {
    mark.from.x <= point.x <= mark.to.x and mark.from.y <= point.y <= mark.to.y
  })

  hit.pen.link
}

fn Element.every_element(self) -> List<Element> {
  [Element { ..self, children: [] }] + @children.flat_map(child => child.every_element())
}

// When the last animation ends.
pub fn Movie.end(self) -> Int {
  @root.every_element().flat_map(element => element.changes.map(change => change.end)).max() else 0
}

// All the text in the file, whether or not it's ever painted.
pub fn Movie.all_text(self) -> List<Text> {
  texts = @root.every_element().filter(element => element.name is "text" | "tspan")
  texts.map(element => element.text).filter(text => not text.is_empty())
}

fn Element.is_smooth(self) -> Bool {
  @children.all(child => child.is_smooth()) and @changes.all(change => {
    if change.begin == change.end { return true }
    others = Element { ..self, children: [], changes: @changes.filter(other => other != change) }
    first = change.values[0]
    start = if change.attribute == "transform" { "translate({first})" } else { first }
    [change.begin, change.end].all(time => others.get(change.attribute, time) == start)
  })
}

// Whether each animation starts from the value that it finds, and has no other running beside it.
pub fn Movie.is_smooth(self) -> Bool { @root.is_smooth() }

// One animation of a key's position.
pub data Move {
  key: Int,
  begin: Int,
  end: Int,
  changes_height: Bool,
  is_seen: Bool,  // Whether the key is showing as it sets off.
}

fn Element.key_moves(self) -> List<Move> {
  label = @children.first_where(child => child.attributes.get("class") == "key")
    else return @children.flat_map(child => child.key_moves())

  @changes.filter(change => change.attribute == "transform").map(change => Move {
    key: whole(label.text),
    begin: change.begin,
    end: change.end,
    changes_height: numbers(change.values[0])[1] != numbers(change.value(change.end))[1],
    is_seen: @get("opacity", change.begin) != "0",
  })
}

// Every move of every key, in the order that they're written.
pub fn Movie.key_moves(self) -> List<Move> { @root.key_moves() }

test "the player moves, stretches, fades and repaints as SMIL does" {
  movie = Movie.read("""
    <svg xmlns='http://www.w3.org/2000/svg' viewBox='0 0 1280 720'>
    <g transform='translate(100 0) scale(2)'><g transform='translate(0 0)' fill='#111111'>
    <rect width='10' height='5'>
    <animate attributeName='width' values='10;30' begin='0ms' dur='100ms'/>
    </rect>
    <animateTransform attributeName='transform' type='translate' values='0 0;8 4' begin='0ms' dur='100ms' fill='freeze'/>
    <set attributeName='fill' to='#333333' begin='200ms'/>
    <set attributeName='fill' to='#222222' begin='100ms'/>
    <animate attributeName='opacity' values='1;0' begin='300ms' dur='100ms' fill='freeze'/>
    </g></g></svg>
    """)

  expect movie.at(50)[0].to == Point { x: 148.0, y: 14.0 }
  expect movie.at(100)[0].to == Point { x: 136.0, y: 18.0 }  // The stretch wasn't frozen.
  expect [99, 100, 200].map(time => movie.at(time)[0].pen.fill) == ["#111111", "#222222", "#333333"]
  expect movie.at(350)[0].pen.opacity == 0.5 and movie.at(400).is_empty()
}

test "the player lists a key's moves, and knows which can be seen" {
  movie = Movie.read("""
    <svg xmlns='http://www.w3.org/2000/svg' viewBox='0 0 1280 720'>
    <g transform='translate(0 0)' opacity='0'><text class='key'>7</text>
    <animateTransform attributeName='transform' type='translate' values='0 0;8 0' begin='0ms' dur='1ms' fill='freeze'/>
    <set attributeName='opacity' to='1' begin='1ms'/>
    <animateTransform attributeName='transform' type='translate' values='8 0;8 4' begin='5ms' dur='9ms' fill='freeze'/>
    </g></svg>
    """)

  expect movie.key_moves() == [
    Move { key: 7, begin: 0, end: 1, changes_height: false, is_seen: false },
    Move { key: 7, begin: 5, end: 14, changes_height: true, is_seen: true },
  ]
}
