import cli
import io
import ./animation
import ./btree
import ./failure { Failure }
import ./input { Input }
import ./out_file
import ./questions
import ./sheet
import ./steps_folder
import ./storyboard
import ./timeline

// Makes an animated SVG of the B-tree operations that are listed in FILE, or on standard input.
// A list looks like this: start 10 20 30, insert 40 50, delete 20, search 30
data Options {
  file: cli.File?,
  capacity: btree.Capacity,           // the most keys that a node may hold
  out: cli.File?,                     // save the SVG here, and print the questions as a handout
  steps: cli.File?,                   // save slides to click through here, and print the handout
  neighbor: btree.Side = :left,       // the neighbor that a short node uses if either would do
  questions: questions.Count = 3,     // the most questions to ask
  pause: timeline.PauseSeconds = 12,  // how many seconds each question waits
  speed: timeline.Speed = 100,        // a percentage of the normal speed
} where out is none or steps is none, "--steps can't be used with --out"

Options is cli.Cli {
  file as "FILE",
  capacity as "-c --capacity",
  out as "-o --out",
  steps as "--steps DIR",
  neighbor as "--neighbor SIDE"
}

// --out changes no plain file that has something in it and doesn't begin as an SVG.
claim before io.save_or_print(out) {
  if out is some(path) { out_file.has_nothing_to_lose(path) }
}

claim never uses files except [files.read, io.save_or_print, steps_folder.save]

// There's no handout if the animation itself is printed.
fn Options.handout_medium(self) -> sheet.Medium? {
  if @steps is not none { :steps } else if @out is not none { :animation } else { none }
}

fn run(options: Options) {
  claim before steps_folder.save(_, _, _) { Input.parse returned _ and options.out is none }

  input = Input.read(options.file?.path())
  board = storyboard.stage(input.parse(), options.capacity, options.neighbor)
  quiz = questions.pose(board, options.questions)
  lesson = timeline.schedule(board, quiz, options.speed, options.pause)

  {
    if options.steps is some(folder) {
      steps_folder.save(folder.path(), board, lesson)
    } else {
      out_file.save_or_print(options.out?.path(), animation.draw(board, lesson), input.source)
    }

    if options.handout_medium() is some(medium) {
      io.write_stdout(sheet.write(board, lesson, medium))
    }
  } catch io.Error(e) {
    fail Failure.write_failed("{e}")
  }
}

fn main() -> u8 {
  options = cli.read<Options>("rebalance") catch e { return cli.report(e) }
  run(options) catch failure { return failure.report() }
  0
}
