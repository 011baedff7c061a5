import ./samples

fn complaint(text: Str) -> Text {
  _ = parse(text) catch mistake { return mistake.message() }
  "accepted"
}

test "a verb applies to every key after it, across commas, lines and comments" {
  script = parse("start 1, 2 # the first tree\r\nInsert 30\n  -4; search +7")
  expect script.start == [1, 2]
  expect script.operations.map(operation => operation.title())
    == ["Insert 30", "Insert -4", "Search for 7"]
}

expect parse("# nothing\n") == Script {}
expect parse("\u{feff}start 1").start == [1]

test "a comment ends at a carriage return" {
  expect parse("# Week 3\rinsert 1 # a leaf\rdelete 1\r") == parse("insert 1 delete 1")
}

test "any list of operations reads back as it was written" (operations: List<Operation>) {
  lines = operations.map(operation => "{operation.verb.name} {operation.key}")
  expect parse(lines.join("\n")) == Script { operations }
}

// All that Unicode says must end a line.
table LineEnd         | characters: Str {
  line_feed           | "\n"
  carriage_return     | "\r"
  both                | "\r\n"
  vertical_tab        | "\u{b}"
  form_feed           | "\u{c}"
  next_line           | "\u{85}"
  line_separator      | "\u{2028}"
  paragraph_separator | "\u{2029}"
}

data Line { operation: Operation, has_comment: Bool, end: LineEnd }

test "however lines end, a comment hides only its own, and each is counted once" (
  lines: List<Line>,
) {
  var text = ""
  for line in lines {
    comment = if line.has_comment { " # Å… don't delete 5" } else { "" }
    text.add("{line.operation.verb.name} {line.operation.key}{comment}{line.end.characters}")
  }

  expect parse(text) == Script { operations: lines.map(line => line.operation) }
  expect complaint("{text}oops").starts_with("line {lines.size + 1}: ")
  expect parse("# Week 3{each(LineEnd.all).characters}{text}") == parse(text)
}

test "any white space separates words as a space does, and ends no line or comment" (
  operations: List<Operation>,
  more: List<u8>,
) {
  gap = "{each(samples.spaces.char_list())}{samples.spell(more, samples.spaces)}"
  words = operations.map(operation => "{operation.verb.name}{gap}{operation.key}{gap}")
  text = "{gap}{words.join("")}"
  expect parse("{text}#{gap}delete{gap}5") == Script { operations }
  expect complaint("{text}oops{gap}") == complaint("oops")
}

// Each would end the word, or begin a comment.
fn is_break(char: Char) -> Bool { "{samples.spaces}{samples.line_ends},;#".chars.has(char) }

test "an unknown word's message has the code of its first character outside printable ASCII" (
  chars: List<Char>,
) {
  inside = chars.filter(char => not is_break(char))
  word = "x" + inside.map(char => "{char}").join("")
  message = complaint("insert 1 {word} 2")
  plain = "line 1: expected insert, delete, search, start or a whole number, but found \"{word}\""
  if inside.first_where(char => not (32 <= Int(char) <= 126)) is some(odd) {
    digits = message.strip_prefix("{plain}, which has U+") else ""
    expect digits.parse_digits(16) == Int(odd)
    expect digits.size >= 4 and digits == digits.upper_ascii()
  } else {
    expect message == plain
  }
}

test "each mistake is reported with its line" {
  expect complaint("insert 1\n\ninsert 2.5")
    == "line 3: expected insert, delete, search, start or a whole number, but found \"2.5\""
  expect complaint("insert \u{2212}5\u{200b}").ends_with("\"\u{2212}5\u{200b}\", which has U+2212")
  expect complaint("insert 5\u{7f}").ends_with("U+007F")
  expect complaint("\u{1f333}").ends_with("U+1F333")
  expect complaint("insert 9223372036854775808")
    == "line 1: 9223372036854775808 doesn't fit in a 64-bit key"
  expect complaint("5") == "line 1: 5 needs insert, delete, search or start before it"
  expect complaint("insert\ndelete 1") == "line 1: insert needs at least one key after it"
  expect complaint("insert 1 delete") == "line 1: delete needs at least one key after it"
  expect complaint("insert 1\nstart 2") == "line 2: start has to come before the first operation"
}

test "no text makes the reader panic" (text: Text) { _ = complaint(text) }
