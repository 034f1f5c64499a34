// Checks a folded script from its text alone. unroller.py answers the port, and shares no code with
// the parser or the search, so that one mistake can't fool both.
import glue

pub port Unroller {
  // Whether unrolling the script's new loops gives exactly the recording's statements.
  unrolls_to(script: Str, recording: Str) readonly -> Bool fails glue.LibraryError
}
