// Checks a folded script from its text alone. unroller.py answers the port, and shares no code with
// the parser or the search, so that one mistake can't fool both.
import glue

pub type Verdict =
  | same
  | calls_differ  // The script might not run exactly the recording's statements.
  | text_differs  // It would, but its comments or its unfolded lines aren't as recorded.

pub port Unroller {
  // Unrolls the script's new loops, and compares the result with the recording. The loops may only
  // do what --names allows if it was given. With --mark, each outermost one has to be right below a
  // comment that gives its recorded lines.
  compare(script: Str, recording: Str, with_names: Bool, with_marks: Bool) readonly -> Verdict
    fails glue.LibraryError
}
