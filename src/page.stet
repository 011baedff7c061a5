// The page that the animation and each step are drawn on: a heading, the tree and a caption.
import codec
import ./btree { Capacity }
import ./captions
import ./frame { View, area_width }
import ./theme { margin, page_height, page_width }
import ./timeline { Chapter, Cue }

// Each Text is a piece of SVG.
pub data Page {
  capacity: Capacity,
  view: View,
  headings: Text,
  sprites: Text,  // These are in the view's coordinates.
  words: Text,
  extras: Text,  // These are drawn over the rest.
}

pub fn Page.svg(self) -> Text {
  scale = F64(area_width) / F64(@view.width)
  """
    {opening("A B-tree rebalances")}
    <text x='{page_width - margin}' y='52' font-size='22' text-anchor='end' fill='{theme.faint_ink}'>{captions.rules(@capacity)}</text>
    {@headings}
    <g transform='translate({margin} 88) scale({scale.to_fixed(9)})' font-size='20' font-weight='bold' text-anchor='middle'>
    {@sprites}</g>
    {band(theme.ink)}
    {@words}
    {@extras}
    </svg>

    """
}

// Opens the <svg> element, and paints its background.
pub fn opening(title: Str, height: Int = page_height, font_size: Int? = none) -> Text {
  var attributes = "viewBox='0 0 {page_width} {height}'"
  if height > page_height {
    // Without a height, a browser would shrink a tall page to fit its window, and not scroll it.
    attributes.add(" width='100%' height='{height}' preserveAspectRatio='xMidYMin'")
  }

  attributes.add(" font-family='Helvetica, Arial, sans-serif'")
  if font_size is some(size) { attributes.add(" font-size='{size}'") }
  """
    <svg xmlns='http://www.w3.org/2000/svg' {attributes} fill='{theme.ink}'>
    <title>{title}</title>
    <rect width='{page_width}' height='{height}' fill='{theme.paper}'/>
    """
}

// The captions are in a band across the foot of the page.
const band_height = 140
pub const band_top = page_height - band_height

fn band(color: Str) -> Text {
  "<rect y='{band_top}' width='{page_width}' height='{band_height}' fill='{color}'/>"
}

pub fn escaped(text: Str) -> Text { codec.escape_markup(text, ascii_set("&<>")) }

pub fn heading(chapter: Chapter) -> Text {
  """
    <text x='{margin}' y='54' font-size='34' font-weight='bold'>{escaped(chapter.title)}<tspan dx='18' font-size='22' font-weight='normal' fill='{theme.faint_ink}'>{chapter.counter}</tspan></text>

    """
}

// This many letters fit across the page, even in a wide typeface.
const line_length = 80
const line_height = 31

// Starts a line for each sentence if the text needs more than one line, and then wraps at words.
fn wrapped(text: Str) -> List<Text> {
  if text.size <= line_length { return [text] }

  var lines: List<Text> = [""]
  for word in text.words() {
    edit line = lines[lines.size - 1]
    if line.is_empty() {
      line.add(word)
    } else if line.ends_with(".")
        or line.ends_with("?")
        or line.size + 1 + word.size > line_length {
      lines.push(word)
    } else {
      line.add(" {word}")
    }
  }

  lines
}

pub fn caption(cue: Cue) -> Text {
  match cue.voice {
    :narration => centered(cue.text, band_top + 77, theme.caption_ink)
    :question(number) => card("QUESTION {number}: PAUSE AND PREDICT", cue.text, theme.question_fill)
    :answer(number) => card("ANSWER {number}", cue.text, theme.answer_fill)
  }
}

fn card(label: Str, text: Str, color: Str) -> Text {
  """
    {band(color)}
    <text x='{page_width / 2}' y='{band_top + 26}' font-size='16' font-weight='bold' letter-spacing='2' text-anchor='middle'>{label}</text>
    {centered(text, band_top + 88, theme.ink)}
    """
}

fn centered(text: Str, middle_y: Int, color: Str) -> Text {
  lines = wrapped(text)
  top = middle_y - (lines.size - 1) * line_height / 2
  var svg = ""
  for index, line in lines {
    svg.add(
      "<text class='caption' x='{page_width / 2}' y='{top + index * line_height}' font-size='26' "
    )
    svg.add("text-anchor='middle' fill='{color}'>{escaped(line)}</text>\n")
  }

  svg
}
