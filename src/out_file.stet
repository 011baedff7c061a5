// Saves the animation where --out says, unless that would lose something of hers.
import io
import ./failure { Failure }

// What the run has seen of a path: that it's free, isn't a plain file, or is empty or an SVG.
pub spec fn has_nothing_to_lose(path: Path) -> Bool {
  io.stat(path) returned none
    or any io.stat(seen) returned some(found) { seen == path and found.kind != :file }
    or every contents: List<u8> {
      if io.holds(path.display(), contents) { contents.is_empty() or contents.starts_with("<svg") }
    }
}

pub fn save_or_print(out: Path?, svg: Str, list_source: io.Stat?) {
  if out is some(path) and refusal(path, list_source) is some(reason) { fail reason }
  io.save_or_print(out, add => add(svg))
}

fn refusal(out: Path, list_source: io.Stat?) -> Failure? {
  existing = try io.stat(out)

  // A pipe or a device holds nothing to lose, so this is the only reason to refuse one.
  if list_source is some(source) and source.is_same_file(existing) {
    return :out_is_list_source(out.display())
  }

  if existing.kind != :file { return none }
  may_replace = is_empty_or_svg(out) catch e { return :read_failed("{e}") }
  if may_replace { none } else { :out_is_not_svg(out.display()) }
}

fn is_empty_or_svg(path: Path) -> Bool {
  file = io.open(path)
  opening = file.read_exact(0, 4) else return file.size() == 0
  opening == "<svg".bytes
}
