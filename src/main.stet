// macrofold RECORDING [--names] [--mark] [-o FILE]
import cli
import glue
import io
import system
import ./recording { InvalidPython, MisleadingEncoding }
import ./script

// Folds the repetition in a recorded Python script into loops over counters and tables.
data Options {
  recording: cli.File,
  out: cli.File?,  // write the script here, and not to standard output
  names: Bool,     // let rounds differ in numbered text, named constants and numbered variables
  mark: Bool,      // say above each new loop which recorded lines it replaces
}

Options is cli.Cli { recording as "RECORDING", out as "-o --out FILE" }

data WouldOverwrite {}

// The recording as it was read. Its file stays open, so that no other can take on its identity.
type Original { path: Path, file: io.File, text: Text }

fn Original.read(path: Path) -> Original {
  // It keeps the path that it was given, and the file that it opened there and read.
  claim if succeeds {
    identical(result.path, path)
      and (any io.open(opened) returned file {
        identical(opened, path) and identical(file, result.file)
      })
      and any io.File.read_all(file) returned bytes {
        identical(file, result.file) and bytes == result.text.bytes
      }
  }

  file = io.open(path)
  text = file.read_all().into_text() else fail file.error(:not_utf8)
  Original { path, file, text }
}

// Whether `place` leads to the recording now, whatever that's called.
fn Original.is_at(self, place: Path) -> Bool {
  // It only says no if nothing is there, or if what's there was compared with both the file that
  // was read and the one that has the recording's name now, and was neither.
  claim if succeeds and not result {
    io.stat(place) returned none
      or (is_other_than(@file, place) and io.is_same_file(@path, place) returned false)
  }

  there = io.stat(place) else return false
  if there.is_same_file(@file.stat()) or io.is_same_file(@path, place) { return true }

  // A move to another disk leaves only a copy.
  there.kind is :file
    and there.size == @text.size
    and not io.exists(@path)
    and io.read(place) == @text.bytes
}

// What was found at `place` isn't the open file.
spec fn is_other_than(file: io.File, place: Path) -> Bool {
  any io.stat(looked_at) returned some(there) {
    any io.File.stat(asked) returned own {
      identical(looked_at, place) and identical(asked, file) and not there.is_same_file(own)
    }
  }
}

// Only `write` changes a file, and only `run` calls it.
claim never uses files except [files.read, write]
claim never uses write except [run]

fn write(out: Path?, folded: Str, original: Original) {
  // The script takes a name that's free, or else goes where the recording isn't, or to the
  // terminal.
  claim never uses files except [files.read, io.save_new, io.save_or_print]
  claim before io.save_or_print(to, _) {
    Original.is_at(original, destination(to)) returned false
      or (to is none and Terminal.is_terminal(:output) returned true)
  }

  if out is some(path) and try_to_save_new(path, folded) { return }
  if not is_shown(out) and original.is_at(destination(out)) { fail WouldOverwrite {} }
  io.save_or_print(out, add => add(folded))
}

// Saves the script if the name is free, and returns whether it did. This replaces nothing, even if
// a file takes the name during the save.
fn try_to_save_new(path: Path, folded: Str) -> Bool {
  if io.stat_no_follow(path) is not none { return false }
  io.save_new(path, folded) catch io.Error { reason: :exists, .. } { return false }
  true
}

fn destination(out: Path?) -> Path { out else "/dev/stdout" }

fn is_shown(out: Path?) -> Bool { out is none and Terminal.is_terminal(:output) }

fn run(options: Options) {
  // What's written is what folding made of the recording that `write` is told to spare.
  claim before write(_, text, spared) {
    any Original.read(_) returned original {
      identical(spared, original)
        and script.fold(original.text, options.names, options.mark) returned text
    }
  }

  // Before that, the output was compared with the path that's read, unless it's the terminal.
  claim before write(out, _, _) {
    every Original.read(path) returned _ {
      io.is_same_file(path, destination(out)) returned false
        or (out is none and Terminal.is_terminal(:output) returned true)
    }
  }

  path = options.recording.path()
  out = options.out?.path()

  // `write` would refuse this too, but only after the wait.
  if not is_shown(out) and io.is_same_file(path, destination(out)) { fail WouldOverwrite {} }
  original = Original.read(path)
  write(out, script.fold(original.text, options.names, options.mark), original)
}

fn main() -> u8 {
  options = cli.read<Options>("macrofold") catch e { return cli.report(e) }
  run(options) catch e {
    return match e {
      InvalidPython(problem) => {
        place = if problem.line_number is some(number) { "line {number}: " } else { "" }
        io.report(
          1,
          "macrofold: {options.recording}: {system.unquoted_line(place + problem.message)}",
        )
      }
      MisleadingEncoding(encoding) => {
        reason =
          "its coding line names {encoding.name}, in which ASCII text doesn't always mean itself"
        io.report(2, "macrofold: {options.recording}: {system.unquoted_line(reason)}")
      }
      WouldOverwrite(_) if options.out is none => {
        io.report(2, "macrofold: the script would overwrite the recording")
      }
      WouldOverwrite(_) => io.report(2, "macrofold: --out would overwrite the recording")
      io.Error(problem) => io.report(2, "macrofold: {problem}")
      glue.LibraryError(problem) => io.report(3, "macrofold: Python failed: {problem.message}")
      script.UnrollsDifferently(_) => {
        io.report(
          3,
          "macrofold: a bug made the loops differ from the recording, so nothing was written",
        )
      }
    }
  }

  0
}
