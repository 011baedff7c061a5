import cli
import io
import ./btree
import ./failure { Failure }
import ./questions
import ./script
import ./sheet
import ./slide
import ./steps_folder
import ./storyboard { Storyboard }
import ./timeline { Timeline }

// Makes an animated SVG of the B-tree operations that are listed in FILE, or on standard input.
// A list looks like this: start 10 20 30, insert 40 50, delete 20, search 30
data Options {
  file: cli.File?,
  capacity: btree.Capacity,           // the most keys that a node may hold
  out: cli.File?,                     // save the SVG here, and print the questions as a handout
  steps: cli.File?,                   // save slides to click through here, and print the handout
  neighbor: btree.Side = :left,       // the neighbor that a short node uses if either would do
  questions: questions.Count = 3,     // the most questions to ask
  pause: timeline.PauseSeconds = 12,  // how many seconds each question waits
  speed: timeline.Speed = 100,        // a percentage of the normal speed
} where out is none or steps is none, "--steps can't be used with --out"

Options is cli.Cli {
  file as "FILE",
  capacity as "-c --capacity",
  out as "-o --out",
  steps as "--steps DIR",
  neighbor as "--neighbor SIDE"
}

// --out changes no plain file that has something in it and doesn't begin as an SVG.
claim before io.save_or_print(out) {
  if out is some(path) { has_nothing_to_lose(path) }
}

claim never uses files except [files.read, io.save_or_print, steps_folder.save]

spec fn has_nothing_to_lose(path: Path) -> Bool {
  io.stat(path) returned none
    or any io.stat(seen) returned some(found) { seen == path and found.kind != :file }
    or every contents: List<u8> {
      if io.holds(path.display(), contents) { contents.is_empty() or contents.starts_with("<svg") }
    }
}

// The list of operations, and the file that holds it, unless it was piped in.
data Input { bytes: List<u8>, source: io.Stat? }

fn read_input(file: cli.File?) -> Input {
  if file is some(named) {
    return Input { bytes: io.reader(named.path()).read_all(), source: io.stat(named.path()) }
  }

  redirected = io.open_stdin() else return Input { bytes: io.read_stdin(), source: none }
  Input { bytes: redirected.read_all(), source: redirected.stat() }
}

fn is_empty_or_svg(path: Path) -> Bool {
  file = io.open(path)
  opening = file.read_exact(0, 4) else return file.size() == 0
  opening == "<svg".bytes
}

// A device or a pipe holds nothing to lose, unless it's where the list came from.
fn may_overwrite(out: Path, input: Input) -> Bool {
  existing = io.stat(out) else return true
  if input.source is some(source) and source.is_same_file(existing) { return false }
  if existing.kind != :file { return true }
  is_empty_or_svg(out) catch e { fail Failure.read_failed("{e}") }
}

fn Input.parse(self) -> script.Script {
  text = @bytes.utf8() else fail Failure.bad_script("the list of operations isn't UTF-8 text")
  if script.is_blank(text) { fail Failure.bad_script("the list of operations is empty") }
  script.parse(text) catch mistake { fail Failure.bad_script(mistake.message()) }
}

fn save_animation(out: cli.File?, input: Input, board: Storyboard, lesson: Timeline) {
  svg = slide.draw(board, lesson)
  if out is some(file) and not may_overwrite(file.path(), input) {
    fail Failure.not_svg(file.path().display())
  }

  io.save_or_print(out?.path(), add => add(svg))
  if out is not none { io.write_stdout(sheet.write(board, lesson, :animation)) }
}

fn run(options: Options) {
  claim before steps_folder.save(_, _, _) { Input.parse returned _ and options.out is none }

  input = read_input(options.file) catch e { fail Failure.read_failed("{e}") }
  board = storyboard.stage(input.parse(), options.capacity, options.neighbor)
  quiz = questions.pose(board, options.questions)
  lesson = timeline.schedule(board, quiz, options.speed, options.pause)

  {
    if options.steps is some(folder) {
      steps_folder.save(folder.path(), board, lesson)
      io.write_stdout(sheet.write(board, lesson, :steps))
    } else {
      save_animation(options.out, input, board, lesson)
    }
  } catch io.Error(e) {
    fail Failure.write_failed("{e}")
  }
}

fn main() -> u8 {
  options = cli.read<Options>("rebalance") catch e { return cli.report(e) }
  run(options) catch failure { return failure.report() }
  0
}
