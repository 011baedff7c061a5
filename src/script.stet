// Reads the lecturer's list of operations, such as "start 10 20, insert 30 40, delete 20".
import unicode

pub table Verb | title: Str {
  insert       | "Insert"
  delete       | "Delete"
  search       | "Search for"
}

pub data Operation { verb: Verb, key: Int }

pub fn Operation.title(self) -> Text { "{@verb.title} {@key}" }

pub data Script {
  start: List<Int> = [],  // These are inserted before the animation begins.
  operations: List<Operation> = [],
}

pub type Problem =
  | unknown_word(Text)
  | key_too_large(Text)
  | key_without_verb(Int)
  | verb_without_key(Text)
  | late_start

pub data Mistake { line: Int, problem: Problem }

// A character outside printable ASCII may be invisible, or look just like another.
fn quoted(word: Str) -> Text {
  odd = word.chars.first_where(char => char is not ' '..='~') else return "\"{word}\""
  "\"{word}\", which has U+{Int(odd).hex(4).upper_ascii()}"
}

pub fn Mistake.message(self) -> Text {
  reason: Text = match @problem {
    :unknown_word(word) =>
      "expected insert, delete, search, start or a whole number, but found {quoted(word)}"
    :key_too_large(word) => "{word} doesn't fit in a 64-bit key"
    :key_without_verb(key) => "{key} needs insert, delete, search or start before it"
    :verb_without_key(word) => "{word} needs at least one key after it"
    :late_start => "start has to come before the first operation"
  }

  "line {@line}: {reason}"
}

type Word { text: Str, line: Int }

// A comment would hide the rest of the list if one of these were missed. Text that's pasted from a
// slide or a word processor has some of them.
const rarer_line_ends: List<Text> = ["\r", "\u{b}", "\u{c}", "\u{85}", "\u{2028}", "\u{2029}"]

fn lines_of(text: Str) -> List<Str> {
  var lines = text.lines()
  for end in rarer_line_ends { lines = lines.flat_map(line => line.split_text(end)) }
  lines
}

fn is_separator(char: Char) -> Bool { char.is_space() or char is ',' | ';' }

fn words_on(line: Str) -> List<Str> {
  (code, _) = line.cut('#')
  unicode.split_where(code, is_separator).filter(part => not part.is_empty())
}

fn words_of(text: Str) -> List<Word> {
  var words = List<Word>()
  for index, line in lines_of(text) {
    for word in words_on(line) { words.push(Word { text: word, line: index + 1 }) }
  }

  words
}

fn Word.mistake(self, take problem: Problem) -> Mistake { Mistake { line: @line, problem } }

// Returns none for a word that isn't written as a number.
fn Word.key(self) -> Int? {
  if @text.to_int() is some(key) { return key }
  digits = @text.strip_prefix("-") else @text.trim_prefix("+")
  if not digits.is_empty() and digits.bytes.all(byte => byte.is_digit()) {
    fail @mistake(:key_too_large(@text))
  }

  none
}

// A heading says what to do with the keys that follow it.
type Heading = start | perform(Verb)

fn heading_named(word: Str) -> Heading? {
  name = word.lower_ascii()
  if name == "start" { return :start }
  :perform(try Verb.from_name(name))
}

fn Word.heading(self) -> Heading {
  heading_named(@text) else fail @mistake(:unknown_word(@text))
}

// Whether there's nothing but white space and byte order marks. A comment is something.
pub fn is_blank(text: Str) -> Bool {
  text.chars.all(char => char.is_space() or char == '\u{feff}')
}

pub fn parse(text: Str) -> Script {
  words = words_of(text)
  var script = Script {}, heading: Heading? = none
  for index, word in words {
    if word.key() is some(key) {
      match heading else fail word.mistake(:key_without_verb(key)) {
        :start => script.start.push(key)
        :perform(verb) => script.operations.push(Operation { verb, key })
      }

      continue
    }

    heading = word.heading()
    if heading == :start and not script.operations.is_empty() { fail word.mistake(:late_start) }

    next = words.get(index + 1) else fail word.mistake(:verb_without_key(word.text))
    if next.key() is none {
      _ = next.heading()  // A mistyped key is the likelier mistake, so report that first.
      fail word.mistake(:verb_without_key(word.text))
    }
  }

  script
}
