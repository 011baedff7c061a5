// The ways that a run can fail, with the message and the exit code for each.
import io
import system

pub type Failure =
  | bad_script(Text)
  | out_is_not_svg(path: Text)
  | out_is_list_source(path: Text)
  | not_slides(paths: List<Text>)
  | read_failed(Text)
  | write_failed(Text)
  | unfinished(cause: Failure)  // Some slides had been changed by then.

// The warning is given once, however many times a failure is marked.
pub fn Failure.marked_unfinished(take self) -> Failure {
  if self is :unfinished(_) { self } else { :unfinished(self) }
}

fn report(exit_code: u8, message: Str) -> u8 {
  io.report(exit_code, "rebalance: {system.unquoted_line(message)}")
}

pub fn Failure.report(self) -> u8 {
  match self {
    :bad_script(message) => report(1, message)
    // A list doesn't begin with <svg, so one message serves for both.
    :out_is_not_svg(path) | :out_is_list_source(path) =>
      report(2, "--out would overwrite what doesn't begin with <svg: {path}")
    :not_slides(paths) =>
      report(2, "--steps would replace or remove what it didn't make: {paths.join(", ")}")
    :read_failed(message) => report(2, message)
    :write_failed(message) => report(3, message)
    :unfinished(cause) => {
      exit_code = cause.report()
      report(
        exit_code,
        "The slides are unfinished, and may be mixed with an earlier lesson's. Run it again.",
      )
    }
  }
}
