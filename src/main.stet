import cli
import file_details
import io
import system
import ./btree
import ./questions
import ./script
import ./sheet
import ./slide
import ./steps
import ./storyboard { Storyboard }
import ./timeline { Timeline }

// Makes an animated SVG of the B-tree operations that are listed in FILE, or on standard input.
// A list looks like this: start 10 20 30, insert 40 50, delete 20, search 30
data Options {
  file: cli.File?,
  capacity: btree.Capacity,           // the most keys that a node may hold
  out: cli.File?,                     // save the SVG here, and print the questions as a handout
  steps: cli.File?,                   // save slides to click through here, and print the handout
  neighbor: btree.Side = :left,       // the neighbor that a short node uses if either would do
  questions: questions.Count = 3,     // the most questions to ask
  pause: timeline.PauseSeconds = 12,  // how many seconds each question waits
  speed: timeline.Speed = 100,        // a percentage of the normal speed
} where out is none or steps is none, "--steps can't be used with --out"

Options is cli.Cli {
  file as "FILE",
  capacity as "-c --capacity",
  out as "-o --out",
  steps as "--steps DIR",
  neighbor as "--neighbor SIDE"
}

type Failure =
  | bad_script(Text)
  | not_svg(path: Text)
  | not_slides(paths: List<Text>)
  | read_failed(Text)
  | write_failed(Text)
  | unfinished(cause: Failure)  // Some slides had been changed by then.

// --out changes no plain file that has something in it and doesn't begin as an SVG.
claim before io.save_or_print(out) {
  if out is some(path) { has_nothing_to_lose(path) }
}

claim never uses files except [files.read, io.save_or_print, save_steps]

spec fn has_nothing_to_lose(path: Path) -> Bool {
  io.stat(path) returned none
    or any io.stat(seen) returned some(found) { seen == path and found.kind != :file }
    or every contents: List<u8> {
      if io.holds(path.display(), contents) { contents.is_empty() or contents.starts_with("<svg") }
    }
}

// The list of operations, and the file that holds it, unless it was piped in.
data Input { bytes: List<u8>, source: io.Stat? }

fn read_input(file: cli.File?) -> Input {
  if file is some(named) {
    return Input { bytes: io.reader(named.path()).read_all(), source: io.stat(named.path()) }
  }

  redirected = io.open_stdin() else return Input { bytes: io.read_stdin(), source: none }
  Input { bytes: redirected.read_all(), source: redirected.stat() }
}

fn is_empty_or_svg(path: Path) -> Bool {
  file = io.open(path)
  opening = file.read_exact(0, 4) else return file.size() == 0
  opening == "<svg".bytes
}

// A device or a pipe holds nothing to lose, unless it's where the list came from.
fn may_overwrite(out: Path, input: Input) -> Bool {
  existing = io.stat(out) else return true
  if input.source is some(source) and source.is_same_file(existing) { return false }
  if existing.kind != :file { return true }
  is_empty_or_svg(out) catch e { fail Failure.read_failed("{e}") }
}

fn Input.parse(self) -> script.Script {
  text = @bytes.utf8() else fail Failure.bad_script("the list of operations isn't UTF-8 text")
  if script.is_blank(text) { fail Failure.bad_script("the list of operations is empty") }
  script.parse(text) catch mistake { fail Failure.bad_script(mistake.message()) }
}

fn save_animation(out: cli.File?, input: Input, board: Storyboard, lesson: Timeline) {
  svg = slide.draw(board, lesson)
  if out is some(file) and not may_overwrite(file.path(), input) {
    fail Failure.not_svg(file.path().display())
  }

  io.save_or_print(out?.path(), add => add(svg))
  if out is not none { io.write_stdout(sheet.write(board, lesson, :animation)) }
}

// Whether it's one of the program's own names, and is free or is that of a plain file with the
// mark. This follows no link.
fn is_replaceable(folder: io.Folder, name: Str) -> Bool {
  claim if succeeds and result {
    io.Folder.stat(_, name) returned none
      or (any io.Folder.stat(_, seen) returned some(found) { seen == name and found.kind == :file }
        and any io.Folder.read(_, seen) returned bytes { seen == name and steps.has_mark(bytes) })
  }

  if not steps.is_own_name(name) { return false }
  existing = folder.stat(name) else return true
  if existing.kind != :file { return false }
  steps.has_mark(folder.read(name) catch e { fail Failure.read_failed("{e}") })
}

fn refuse_others_files(folder: io.Folder, names: [Text]) {
  others = names.filter(name => not is_replaceable(folder, name))
  if not others.is_empty() {
    fail Failure.not_slides(others.map(name => folder.name_of(name)))
  }
}

// A long lesson takes a while to write, so each name is checked again when its turn comes.
fn replace_slides(
  folder: io.Folder,
  board: Storyboard,
  lesson: Timeline,
  left_over: [Text],
  edit has_changed: Bool,
) {
  steps.draw(board, lesson, (name, svg) => {
    earlier = folder.stat(name)
    if not is_replaceable(folder, name) { fail Failure.not_slides([folder.name_of(name)]) }
    folder.save(name, svg) catch e {
      // A save can fail with its file already in place. If there's no telling, assume that it is.
      if (folder.stat(name) != earlier) catch _ { true } { has_changed = true }
      fail e
    }

    has_changed = true
  })

  for name in left_over {
    if not is_replaceable(folder, name) { fail Failure.not_slides([folder.name_of(name)]) }
    has_changed = true
    folder.remove(name)
  }
}

fn save_steps(path: Path, board: Storyboard, lesson: Timeline) {
  // Nothing is replaced or removed until the whole folder has passed, and then that very name has.
  claim before io.Folder.save(_, name) {
    refuse_others_files returned _ and last is_replaceable(_, name) returned true
  }

  claim before io.Folder.remove(_, name) {
    refuse_others_files returned _ and last is_replaceable(_, name) returned true
  }

  claim before io.Folder.save(_, name) { steps.is_own_name(name) }
  claim before io.Folder.remove(_, name) { steps.is_own_name(name) }

  // A run that fails once it has saved or removed a slide says so.
  claim if fails and (io.Folder.save returned _ or io.Folder.remove called) {
    fails Failure.unfinished(_)
  }

  claim never uses files except [
    files.read,
    file_details.make_folder,
    io.Folder.open_to_edit,
    io.Folder.lock,
    io.Folder.save,
    io.Folder.remove,
  ]

  if not io.exists(path) {
    // Another run may get there first.
    file_details.make_folder(path, 0o777) catch io.Error { reason: :exists, .. } {}
  }

  folder = io.Folder.open_to_edit(path)
  _lock = folder.lock()

  // The new names are looked up too, since on some disks contents.svg would replace Contents.svg.
  names = steps.file_names(lesson)
  wanted = Set.of(names)
  left_over = folder.list_names().filter(name => steps.is_slide_name(name) and not wanted.has(name))
  refuse_others_files(folder, names + left_over)

  var has_changed = false
  replace_slides(folder, board, lesson, left_over, edit has_changed) catch e {
    cause: Failure = match e {
      Failure(failure) => failure
      io.Error(error) => :write_failed("{error}")
    }

    fail if has_changed { Failure.unfinished(cause) } else { cause }
  }
}

fn run(options: Options) {
  claim before save_steps(_, _, _) { Input.parse returned _ and options.out is none }

  input = read_input(options.file) catch e { fail Failure.read_failed("{e}") }
  board = storyboard.stage(input.parse(), options.capacity, options.neighbor)
  quiz = questions.pose(board, options.questions)
  lesson = timeline.schedule(board, quiz, options.speed, options.pause)

  {
    if options.steps is some(folder) {
      save_steps(folder.path(), board, lesson)
      io.write_stdout(sheet.write(board, lesson, :steps))
    } else {
      save_animation(options.out, input, board, lesson)
    }
  } catch io.Error(e) {
    fail Failure.write_failed("{e}")
  }
}

fn report(exit_code: u8, message: Str) -> u8 {
  io.report(exit_code, "rebalance: {system.unquoted_line(message)}")
}

fn Failure.report(self) -> u8 {
  match self {
    :bad_script(message) => report(1, message)
    :not_svg(path) => report(2, "--out would overwrite what doesn't begin with <svg: {path}")
    :not_slides(paths) =>
      report(2, "--steps would replace or remove what it didn't make: {paths.join(", ")}")
    :read_failed(message) => report(2, message)
    :write_failed(message) => report(3, message)
    :unfinished(cause) => {
      exit_code = cause.report()
      report(
        exit_code,
        "The slides are unfinished, and may be mixed with an earlier lesson's. Run it again.",
      )
    }
  }
}

fn main() -> u8 {
  options = cli.read<Options>("rebalance") catch e { return cli.report(e) }
  run(options) catch failure { return failure.report() }
  0
}
