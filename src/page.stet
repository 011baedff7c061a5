// The page that the animation and each step are drawn on: a heading, the tree and a caption.
import codec
import ./btree { Capacity }
import ./captions
import ./frame { View, area_width }
import ./timeline { Chapter, Cue }

// Each Text is a piece of SVG.
pub data Page {
  capacity: Capacity,
  view: View,
  headings: Text,
  sprites: Text,  // These are in the view's coordinates.
  words: Text,
  extras: Text,  // These are drawn over the rest.
}

pub fn Page.svg(self) -> Text {
  scale = F64(area_width) / F64(@view.width)
  """
    <svg xmlns='http://www.w3.org/2000/svg' viewBox='0 0 1280 720' font-family='Helvetica, Arial, sans-serif' fill='#16202e'>
    <title>A B-tree rebalances</title>
    <rect width='1280' height='720' fill='#fcfcfa'/>
    <text x='1240' y='52' font-size='22' text-anchor='end' fill='#566173'>{captions.rules(@capacity)}</text>
    {@headings}
    <g transform='translate(40 88) scale({scale.to_fixed(9)})' font-size='20' font-weight='bold' text-anchor='middle'>
    {@sprites}</g>
    <rect y='580' width='1280' height='140' fill='#16202e'/>
    {@words}
    {@extras}
    </svg>

    """
}

pub fn escaped(text: Str) -> Text { codec.escape_markup(text, ascii_set("&<>")) }

pub fn heading(chapter: Chapter) -> Text {
  """
    <text x='40' y='54' font-size='34' font-weight='bold'>{escaped(chapter.title)}<tspan dx='18' font-size='22' font-weight='normal' fill='#566173'>{chapter.counter}</tspan></text>

    """
}

// This many letters fit across the slide, even in a wide typeface.
const line_length = 80
const line_height = 31

// Starts a line for each sentence if the text needs more than one line, and then wraps at words.
fn wrapped(text: Str) -> List<Text> {
  if text.size <= line_length { return [text] }

  var lines: List<Text> = [""]
  for word in text.words() {
    edit line = lines[lines.size - 1]
    if line.is_empty() {
      line.add(word)
    } else if line.ends_with(".")
        or line.ends_with("?")
        or line.size + 1 + word.size > line_length {
      lines.push(word)
    } else {
      line.add(" {word}")
    }
  }

  lines
}

pub fn caption(cue: Cue) -> Text {
  match cue.voice {
    :narration => centered(cue.text, 657, "#ffffff")
    :question(number) => card("QUESTION {number}: PAUSE AND PREDICT", cue.text, "#ffe58a")
    :answer(number) => card("ANSWER {number}", cue.text, "#c4f0d4")
  }
}

fn card(label: Str, text: Str, color: Str) -> Text {
  """
    <rect y='580' width='1280' height='140' fill='{color}'/>
    <text x='640' y='606' font-size='16' font-weight='bold' letter-spacing='2' text-anchor='middle'>{label}</text>
    {centered(text, 668, "#16202e")}
    """
}

fn centered(text: Str, middle_y: Int, color: Str) -> Text {
  lines = wrapped(text)
  top = middle_y - (lines.size - 1) * line_height / 2
  var svg = ""
  for index, line in lines {
    svg.add("<text class='caption' x='640' y='{top + index * line_height}' font-size='26' ")
    svg.add("text-anchor='middle' fill='{color}'>{escaped(line)}</text>\n")
  }

  svg
}
