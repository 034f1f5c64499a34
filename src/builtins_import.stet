// The line that imports `range` and `enumerate` again, since an `import *` may have replaced them.
import ./change { Change }
import ./loops { Loop }
import ./recording { Recording }
import ./render

pub spec fn adds_the_import(change: Change, parsed: Recording) -> Bool {
  parsed.import_at == change.start
    and change.end == change.start
    and any names in ["enumerate, range", "enumerate", "range"] {
      change.text == "from builtins import " + names + parsed.line_break
    }
}

// Returns none if the recording has no place for the line, or no loop below that needs it.
pub fn needed_by(loops: [Loop], parsed: Recording) -> Change? {
  claim if result is some(change) { adds_the_import(change, parsed) }

  at = try parsed.import_at
  below = loops[loops.count(each => each.change.start < at)..]
  names = match (any_calls(below, "enumerate"), any_calls(below, "range")) {
    (true, true) => "enumerate, range"
    (true, false) => "enumerate"
    (false, true) => "range"
    (false, false) => return none
  }

  Change { start: at, end: at, text: "from builtins import " + names + parsed.line_break }
}

fn any_calls(loops: [Loop], builtin: Str) -> Bool {
  loops.any(each => render.calls(each.code, builtin))
}
