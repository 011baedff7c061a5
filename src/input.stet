// Gets the list of operations from a file, or from standard input.
import io
import ./failure { Failure }
import ./script { Script }

pub data Input {
  bytes: List<u8>,
  source: io.Stat?,  // What they were read from, unless they were piped in.
}

pub fn Input.read(file: Path?) -> Input {
  read_file_or_stdin(file) catch e { fail Failure.read_failed("{e}") }
}

fn read_file_or_stdin(file: Path?) -> Input {
  if file is some(path) {
    return Input { bytes: io.reader(path).read_all(), source: io.stat(path) }
  }

  redirected = io.open_stdin() else return Input { bytes: io.read_stdin(), source: none }
  Input { bytes: redirected.read_all(), source: redirected.stat() }
}

pub fn Input.parse(self) -> Script {
  text = @bytes.utf8() else fail Failure.bad_script("the list of operations isn't UTF-8 text")
  if script.is_blank(text) { fail Failure.bad_script("the list of operations is empty") }
  script.parse(text) catch mistake { fail Failure.bad_script(mistake.message()) }
}
