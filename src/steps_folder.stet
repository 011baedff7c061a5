// Puts a lesson's slides in the folder that --steps names, in place of an earlier lesson's.
import file_details
import io
import ./failure { Failure }
import ./steps
import ./storyboard { Storyboard }
import ./timeline { Timeline }

// Whether it's one of the program's own names, and is free or is that of a plain file with the
// mark. This follows no link.
fn is_replaceable(folder: io.Folder, name: Str) -> Bool {
  claim if succeeds and result {
    io.Folder.stat(_, name) returned none
      or (any io.Folder.stat(_, seen) returned some(found) { seen == name and found.kind == :file }
        and any io.Folder.read(_, seen) returned bytes { seen == name and steps.has_mark(bytes) })
  }

  if not steps.is_own_name(name) { return false }
  existing = folder.stat(name) else return true
  if existing.kind != :file { return false }
  steps.has_mark(folder.read(name) catch e { fail Failure.read_failed("{e}") })
}

fn refuse_others_files(folder: io.Folder, names: [Text]) {
  others = names.filter(name => not is_replaceable(folder, name))
  if not others.is_empty() {
    fail Failure.not_slides(others.map(name => folder.name_of(name)))
  }
}

// A long lesson takes a while to write, so each name is checked again when its turn comes.
fn replace_slides(
  folder: io.Folder,
  board: Storyboard,
  lesson: Timeline,
  left_over: [Text],
  edit has_changed: Bool,
) {
  steps.draw(board, lesson, (name, svg) => {
    earlier = folder.stat(name)
    if not is_replaceable(folder, name) { fail Failure.not_slides([folder.name_of(name)]) }
    folder.save(name, svg) catch e {
      // A save can fail with its file already in place. If there's no telling, assume that it is.
      if (folder.stat(name) != earlier) catch _ { true } { has_changed = true }
      fail e
    }

    has_changed = true
  })

  for name in left_over {
    if not is_replaceable(folder, name) { fail Failure.not_slides([folder.name_of(name)]) }
    has_changed = true
    folder.remove(name)
  }
}

pub fn save(path: Path, board: Storyboard, lesson: Timeline) {
  // Nothing is replaced or removed until the whole folder has passed, and then that very name has.
  claim before io.Folder.save(_, name) {
    refuse_others_files returned _ and last is_replaceable(_, name) returned true
  }

  claim before io.Folder.remove(_, name) {
    refuse_others_files returned _ and last is_replaceable(_, name) returned true
  }

  claim before io.Folder.save(_, name) { steps.is_own_name(name) }
  claim before io.Folder.remove(_, name) { steps.is_own_name(name) }

  // A run that fails once it has saved or removed a slide says so.
  claim if fails and (io.Folder.save returned _ or io.Folder.remove called) {
    fails Failure.unfinished(_)
  }

  claim never uses files except [
    files.read,
    file_details.make_folder,
    io.Folder.open_to_edit,
    io.Folder.lock,
    io.Folder.save,
    io.Folder.remove,
  ]

  if not io.exists(path) {
    // Another run may get there first.
    file_details.make_folder(path, 0o777) catch io.Error { reason: :exists, .. } {}
  }

  folder = io.Folder.open_to_edit(path)
  _lock = folder.lock()

  // The new names are looked up too, since on some disks contents.svg would replace Contents.svg.
  names = steps.file_names(lesson)
  wanted = Set.of(names)
  left_over = folder.list_names().filter(name => steps.is_slide_name(name) and not wanted.has(name))
  refuse_others_files(folder, names + left_over)

  var has_changed = false
  replace_slides(folder, board, lesson, left_over, edit has_changed) catch e {
    cause: Failure = match e {
      Failure(failure) => failure
      io.Error(error) => :write_failed("{error}")
    }

    fail if has_changed { Failure.unfinished(cause) } else { cause }
  }
}
