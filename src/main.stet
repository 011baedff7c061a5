import cli
import io
import system
import ./script

// Lists the operations in FILE, or on standard input.
data Options { file: cli.File? }

Options is cli.Cli { file as "FILE" }

type Failure = bad_script(Text) | read_failed(Text) | write_failed(Text)

fn read_script(file: cli.File?) -> script.Script {
  bytes = io.reader_or_stdin(file?.path()).read_all() catch e { fail Failure.read_failed("{e}") }
  text = bytes.utf8() else fail Failure.bad_script("the list of operations isn't UTF-8 text")
  script.parse(text) catch mistake { fail Failure.bad_script(mistake.message()) }
}

fn run(options: Options) {
  for operation in read_script(options.file).operations { Console.print(operation.title()) }
}

fn report(exit_code: u8, message: Str) -> u8 {
  io.report(exit_code, "rebalance: {system.unquoted_line(message)}")
}

fn main() -> u8 {
  options = cli.read<Options>("rebalance") catch e { return cli.report(e) }
  run(options) catch failure {
    return match failure {
      :bad_script(message) => report(1, message)
      :read_failed(message) => report(2, message)
      :write_failed(message) => report(3, message)
    }
  }

  0
}
