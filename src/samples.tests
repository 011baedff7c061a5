// Lessons, mostly generated, for the tests of several modules.
import random
import ./btree { Side }
import ./questions { Question }
import ./script { Operation, Script, Verb }
import ./storyboard { Storyboard }
import ./timeline { Speed, Timeline }

pub const one_split = "start 1 2\ninsert 3\n"

type SmallCapacity = Int where 2 <= it <= 6

pub data Sample { capacity: SmallCapacity, preferred: Side, seed: u64 }

// The keys are few enough that operations often meet one that's stored. A tree mostly grows or
// mostly shrinks, so that its height changes.
pub fn Sample.script(self, length: Size) -> Script {
  var rng = random.new(@seed), script = Script {}
  key_count = 8 + rng.below(50)
  for _ in 0..rng.below(key_count) { script.start.push(rng.below(key_count)) }

  insert_percent = 10 + rng.below(80)
  for _ in 0..length {
    verb: Verb = match rng.below(110) {
      roll if roll < insert_percent => :insert
      roll if roll < 100 => :delete
      else => :search
    }

    script.operations.push(Operation { verb, key: rng.below(key_count) })
  }

  script
}

pub fn Sample.board(self, length: Size) -> Storyboard {
  storyboard.stage(@script(length), @capacity, @preferred)
}

// The keys that should be stored at the opening and after each operation, in order. This uses no
// tree.
pub fn Sample.stored_keys(self, length: Size) -> List<List<Int>> {
  script = @script(length)
  var stored = Set.of(script.start)
  var states: List<List<Int>> = [stored.keys().sorted()]
  for operation in script.operations {
    if operation.verb == :insert { stored.add(operation.key) }
    if operation.verb == :delete { _ = stored.swap_remove(operation.key) }
    states.push(stored.keys().sorted())
  }

  states
}

// A lesson that's ready to draw.
pub data Prepared { board: Storyboard, quiz: List<Question>, lesson: Timeline }

pub fn prepare(take board: Storyboard, speed: Speed = 100, question_count: Size = 3) -> Prepared {
  quiz = questions.pose(board, question_count)
  lesson = timeline.schedule(board, quiz, speed, pause: 10)
  Prepared { board, quiz, lesson }
}

// The tree has a capacity of 2.
pub fn prepare_list(list: Str) -> Prepared {
  prepare(storyboard.stage(script.parse(list), 2, :left))
}

// Unicode's White_Space, from its PropList.txt, apart from the characters that end a line.
pub const spaces = "\t \u{a0}\u{1680}\u{2000}\u{2001}\u{2002}\u{2003}\u{2004}\u{2005}\u{2006}"
  + "\u{2007}\u{2008}\u{2009}\u{200a}\u{202f}\u{205f}\u{3000}"

pub const line_ends = "\n\u{b}\u{c}\r\u{85}\u{2028}\u{2029}"

// Makes a text with one of the characters for each pick.
pub fn spell(picks: [u8], characters: Str) -> Text {
  choices = characters.char_list()
  picks.map(pick => "{choices[Int(pick) % choices.size]}").join("")
}
