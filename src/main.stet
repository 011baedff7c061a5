import cli
import io
import system
import ./btree
import ./script
import ./storyboard

// Narrates the B-tree operations that are listed in FILE, or on standard input.
data Options {
  file: cli.File?,
  capacity: btree.Capacity,  // the most keys that a node may hold, 2 or more
}

Options is cli.Cli { file as "FILE", capacity as "-c --capacity" }

type Failure = bad_script(Text) | read_failed(Text) | write_failed(Text)

fn read_script(file: cli.File?) -> script.Script {
  bytes = io.reader_or_stdin(file?.path()).read_all() catch e { fail Failure.read_failed("{e}") }
  text = bytes.utf8() else fail Failure.bad_script("the list of operations isn't UTF-8 text")
  script.parse(text) catch mistake { fail Failure.bad_script(mistake.message()) }
}

fn run(options: Options) {
  board = storyboard.stage(read_script(options.file), options.capacity)
  for scene in board.scenes() { Console.print(scene.caption) }
}

fn report(exit_code: u8, message: Str) -> u8 {
  io.report(exit_code, "rebalance: {system.unquoted_line(message)}")
}

fn main() -> u8 {
  options = cli.read<Options>("rebalance") catch e { return cli.report(e) }
  run(options) catch failure {
    return match failure {
      :bad_script(message) => report(1, message)
      :read_failed(message) => report(2, message)
      :write_failed(message) => report(3, message)
    }
  }

  0
}
