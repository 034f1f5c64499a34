// macrofold RECORDING [-o FILE]
import cli
import glue
import io
import system
import ./recording { InvalidPython }
import ./script

// Folds the repetition in a recorded Python script into loops over counters and tables.
data Options {
  recording: cli.File,
  out: cli.File?,  // write the script here, and not to standard output
}

Options is cli.Cli { recording as "RECORDING", out as "-o --out FILE" }

data WouldOverwrite {}

fn run(options: Options) {
  path = options.recording.path()
  if options.out is some(out) and io.is_same_file(path, out.path()) { fail WouldOverwrite {} }
  folded = script.fold(io.read_text(path))
  io.save_or_print(options.out?.path(), add => add(folded))
}

fn main() -> u8 {
  options = cli.read<Options>("macrofold") catch e { return cli.report(e) }
  run(options) catch e {
    return match e {
      InvalidPython(problem) => {
        place = if problem.line_number is some(number) { "line {number}: " } else { "" }
        io.report(
          1,
          "macrofold: {options.recording}: {system.unquoted_line(place + problem.message)}",
        )
      }
      WouldOverwrite(_) => io.report(2, "macrofold: --out would overwrite the recording")
      io.Error(problem) => io.report(2, "macrofold: {problem}")
      glue.LibraryError(problem) => io.report(3, "macrofold: Python failed: {problem.message}")
      script.UnrollsDifferently(_) => {
        io.report(
          3,
          "macrofold: a bug made the loops differ from the recording, so nothing was written",
        )
      }
    }
  }

  0
}
