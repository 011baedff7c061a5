// Puts a lesson's slides in the folder that --steps names, in place of an earlier lesson's.
import file_details
import io
import ./failure { Failure }
import ./steps
import ./storyboard { Storyboard }
import ./timeline { Timeline }

pub fn save(path: Path, board: Storyboard, lesson: Timeline) {
  // Nothing is replaced or removed until the whole folder has passed, and then that very name has.
  claim before io.Folder.save(_, name) {
    check_whole_folder returned _ and last is_replaceable(_, name) returned true
  }

  claim before io.Folder.remove(_, name) {
    check_whole_folder returned _ and last is_replaceable(_, name) returned true
  }

  claim before io.Folder.save(_, name) { steps.is_own_name(name) }
  claim before io.Folder.remove(_, name) { steps.is_own_name(name) }

  // A run that fails once it has saved or removed a slide says so.
  claim if fails and (io.Folder.save returned _ or io.Folder.remove called) {
    fails Failure.unfinished(_)
  }

  claim never uses files except [
    files.read,
    file_details.make_folder,
    io.Folder.open_to_edit,
    io.Folder.lock,
    io.Folder.save,
    io.Folder.remove,
  ]

  if not io.exists(path) {
    // Another run may get there first.
    file_details.make_folder(path, 0o777) catch io.Error { reason: :exists, .. } {}
  }

  folder = io.Folder.open_to_edit(path)
  _lock = folder.lock()

  left_over = check_whole_folder(folder, steps.file_names(lesson))

  // A long lesson takes a while to write, so these check each name again when its turn comes.
  save_slides(folder, board, lesson)
  for name in left_over {
    remove_slide(folder, name) catch cause { fail Failure.unfinished(cause) }
  }
}

// Refuses the folder if the run would touch a file that isn't the program's. Returns the earlier
// slides that no new one replaces.
fn check_whole_folder(folder: io.Folder, new_names: [Text]) -> List<Text> {
  claim if succeeds { refuse_others_files(_, new_names + result) returned _ }

  wanted = Set.of(new_names)
  left_over = folder.list_names().filter(name => steps.is_slide_name(name) and not wanted.has(name))

  // The new names are looked up too, since on some disks contents.svg would replace Contents.svg.
  refuse_others_files(folder, new_names + left_over)
  left_over
}

fn save_slides(folder: io.Folder, board: Storyboard, lesson: Timeline) {
  claim if fails and io.Folder.save returned _ { fails Failure.unfinished(_) }

  var has_saved_any = false
  steps.draw(board, lesson, (name, svg) => {
    save_slide(folder, name, svg)
    has_saved_any = true
  }) catch cause {
    fail if has_saved_any { cause.marked_unfinished() } else { cause }
  }
}

fn save_slide(folder: io.Folder, name: Str, svg: Str) {
  {
    earlier = folder.stat(name)
    refuse_others_files(folder, [name])
    folder.save(name, svg) catch e {
      // A save can fail with its file already in place. If there's no telling, assume that it is.
      is_in_place = (folder.stat(name) != earlier) catch _ { true }
      if is_in_place { fail Failure.unfinished(:write_failed("{e}")) }
      fail e
    }
  } catch io.Error(e) {
    fail Failure.write_failed("{e}")
  }
}

fn remove_slide(folder: io.Folder, name: Str) {
  {
    refuse_others_files(folder, [name])
    folder.remove(name)
  } catch io.Error(e) {
    fail Failure.write_failed("{e}")
  }
}

fn refuse_others_files(folder: io.Folder, names: [Text]) {
  var others = List<Text>()
  for name in names {
    if not is_replaceable(folder, name) { others.push(folder.name_of(name)) }
  }

  if not others.is_empty() { fail Failure.not_slides(others) }
}

// Whether it's one of the program's own names, and is free or is that of a plain file with the
// mark. This follows no link.
fn is_replaceable(folder: io.Folder, name: Str) -> Bool {
  claim if succeeds and result { steps.is_own_name(name) }
  claim if succeeds and result {
    io.Folder.stat(_, name) returned none
      or (any io.Folder.stat(_, seen) returned some(found) { seen == name and found.kind == :file }
        and any io.Folder.read(_, seen) returned bytes { seen == name and steps.has_mark(bytes) })
  }

  if not steps.is_own_name(name) { return false }
  existing = folder.stat(name) else return true
  if existing.kind != :file { return false }
  steps.has_mark(folder.read(name) catch e { fail Failure.read_failed("{e}") })
}
