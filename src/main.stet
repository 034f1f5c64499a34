// macrofold RECORDING [--names] [--mark] [-o FILE]
import cli
import glue
import io
import system
import ./recording { InvalidPython, MisleadingEncoding }
import ./script

// Folds the repetition in a recorded Python script into loops over counters and tables.
data Options {
  recording: cli.File,
  out: cli.File?,  // write the script here, and not to standard output
  names: Bool,     // let rounds differ in numbered text, named constants and numbered variables
  mark: Bool,      // say above each new loop which recorded lines it replaces
}

Options is cli.Cli { recording as "RECORDING", out as "-o --out FILE" }

data WouldOverwrite {}

// Only `write` changes a file, and only `run` calls it.
claim never uses files except [files.read, write]
claim never uses write except [run]

fn write(out: Path?, folded: Str) { io.save_or_print(out, add => add(folded)) }

fn destination(out: Path?) -> Path { out else "/dev/stdout" }

fn run(options: Options) {
  // What's written is what folding made of the text that was read.
  claim before write(_, text) {
    any io.read_text(_, _) returned source {
      script.fold(source, options.names, options.mark) returned text
    }
  }

  // It never goes to the file that was read, unless that's the terminal.
  claim before write(out, _) {
    every io.read_text(path, _) returned _ {
      io.is_same_file(path, destination(out)) returned false
        or (out is none and Terminal.is_terminal(:output) returned true)
    }
  }

  path = options.recording.path()
  out = options.out?.path()
  is_shown = out is none and Terminal.is_terminal(:output)
  if not is_shown and io.is_same_file(path, destination(out)) { fail WouldOverwrite {} }
  write(out, script.fold(io.read_text(path), options.names, options.mark))
}

fn main() -> u8 {
  options = cli.read<Options>("macrofold") catch e { return cli.report(e) }
  run(options) catch e {
    return match e {
      InvalidPython(problem) => {
        place = if problem.line_number is some(number) { "line {number}: " } else { "" }
        io.report(
          1,
          "macrofold: {options.recording}: {system.unquoted_line(place + problem.message)}",
        )
      }
      MisleadingEncoding(encoding) => {
        reason =
          "its coding line names {encoding.name}, in which ASCII text doesn't always mean itself"
        io.report(2, "macrofold: {options.recording}: {system.unquoted_line(reason)}")
      }
      WouldOverwrite(_) if options.out is none => {
        io.report(2, "macrofold: the script would overwrite the recording")
      }
      WouldOverwrite(_) => io.report(2, "macrofold: --out would overwrite the recording")
      io.Error(problem) => io.report(2, "macrofold: {problem}")
      glue.LibraryError(problem) => io.report(3, "macrofold: Python failed: {problem.message}")
      script.UnrollsDifferently(_) => {
        io.report(
          3,
          "macrofold: a bug made the loops differ from the recording, so nothing was written",
        )
      }
    }
  }

  0
}
