// Reads the keys back out of a finished SVG and plays them, using none of the code that wrote it.

pub data Spot { x: Int, y: Int }

pub data Move { begin: Int, end: Int, from: Spot, to: Spot }

data Fade { end: Int, is_in: Bool }

pub data DrawnKey {
  key: Int,
  width: Int,
  height: Int,
  start: Spot,
  starts_visible: Bool,
  moves: List<Move> = [],
  fades: List<Fade> = [],
}

fn between(text: Str, opening: Str, closing: Str) -> Text {
  (_, some(rest)) = text.cut_text(opening) else panic("{opening} is missing")
  rest.cut_text(closing).0
}

fn number(text: Str) -> Int { text.to_int() else panic("{text} isn't a number") }

fn spot(text: Str) -> Spot {
  [x, y] = text.words().list() else panic("{text} isn't a point")
  Spot { x: number(x), y: number(y) }
}

fn read_key(group: Str) -> DrawnKey {
  var drawn = DrawnKey {
    key: number(between(between(group, "<text", "/text>"), ">", "<")),
    width: number(between(group, "width='", "'")),
    height: number(between(group, "height='", "'")),
    start: spot(between(group, "translate(", ")")),
    starts_visible: between(group, "opacity='", "'") == "1",
  }

  for line in group.lines().filter(each => each.starts_with("<animate")) {
    begin = number(between(line, "begin='", "ms'"))
    end = begin + number(between(line, "dur='", "ms'"))
    values = between(line, "values='", "'").split(';').map(value => Text(value))
    if line.contains("'opacity'") {
      drawn.fades.push(Fade { end, is_in: values[1] == "1" })
    } else {
      drawn.moves.push(Move {
        begin,
        end,
        from: spot(values[0]),
        to: spot(values[values.size - 1]),
      })
    }
  }

  drawn
}

pub fn read_keys(svg: Str) -> List<DrawnKey> {
  groups = svg.split_text("<g ").map(group => Text(group.cut_text("</g>").0))
  groups.filter(group => group.contains("class='key'")).map(group => read_key(group))
}

// These two go by the changes that have finished.
pub fn DrawnKey.is_visible(self, time: Int) -> Bool {
  @fades.last_where(fade => fade.end <= time)?.is_in else @starts_visible
}

pub fn DrawnKey.spot(self, time: Int) -> Spot {
  @moves.last_where(move => move.end <= time)?.to else @start
}
