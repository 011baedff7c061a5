import cli
import io
import system
import ./btree
import ./questions
import ./script
import ./sheet
import ./slide
import ./storyboard
import ./timeline

// Makes an animated SVG of the B-tree operations that are listed in FILE, or on standard input.
// A list looks like this: start 10 20 30, insert 40 50, delete 20, search 30
data Options {
  file: cli.File?,
  capacity: btree.Capacity,           // the most keys that a node may hold
  out: cli.File?,                     // save the SVG here, and print the questions as a handout
  questions: questions.Count = 3,     // the most questions to ask
  pause: timeline.PauseSeconds = 12,  // how many seconds each question waits
  speed: timeline.Speed = 100,        // a percentage of the normal speed
}

Options is cli.Cli {
  file as "FILE", capacity as "-c --capacity", out as "-o --out"
}

type Failure = bad_script(Text) | out_is_list | read_failed(Text) | write_failed(Text)

// The list of operations, and the file that holds it, unless it was piped in.
data Input { bytes: List<u8>, source: io.Stat? }

fn read_input(file: cli.File?) -> Input {
  if file is some(named) {
    return Input { bytes: io.reader(named.path()).read_all(), source: io.stat(named.path()) }
  }

  redirected = io.open_stdin() else return Input { bytes: io.read_stdin(), source: none }
  Input { bytes: redirected.read_all(), source: redirected.stat() }
}

// A pipe doesn't say which file it's from, so this looks at what the file holds too.
fn would_overwrite_list(out: Path, input: Input) -> Bool {
  existing = io.stat(out) else return false
  if input.source is some(source) and source.is_same_file(existing) { return true }
  existing.kind == :file and script.looks_like_list(io.read(out).utf8_lossy())
}

fn Input.parse(self) -> script.Script {
  text = @bytes.utf8() else fail Failure.bad_script("the list of operations isn't UTF-8 text")
  script.parse(text) catch mistake { fail Failure.bad_script(mistake.message()) }
}

fn run(options: Options) {
  input = read_input(options.file) catch e { fail Failure.read_failed("{e}") }
  board = storyboard.stage(input.parse(), options.capacity)
  quiz = questions.pose(board, options.questions)
  lesson = timeline.schedule(board, quiz, options.speed, options.pause)
  svg = slide.draw(board, lesson)

  {
    if options.out is some(out) and would_overwrite_list(out.path(), input) {
      fail Failure.out_is_list
    }

    io.save_or_print(options.out?.path(), add => add(svg))
    if options.out is not none { io.write_stdout(sheet.write(board, lesson, :animation)) }
  } catch io.Error(e) {
    fail Failure.write_failed("{e}")
  }
}

fn report(exit_code: u8, message: Str) -> u8 {
  io.report(exit_code, "rebalance: {system.unquoted_line(message)}")
}

fn main() -> u8 {
  options = cli.read<Options>("rebalance") catch e { return cli.report(e) }
  run(options) catch failure {
    return match failure {
      :bad_script(message) => report(1, message)
      :out_is_list => report(2, "--out would overwrite the list of operations")
      :read_failed(message) => report(2, message)
      :write_failed(message) => report(3, message)
    }
  }

  0
}
