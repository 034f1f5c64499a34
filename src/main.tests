import file_details
import io
import sim
import server/scenarios { CommandResult, main_host, read_file, run_command, write_file }
import ./unroller { Unroller }

const blurs = "layer.blur(2)\nlayer.blur(2)\nlayer.blur(2)\n"
const blur_loop = "for _ in range(3):\n    layer.blur(2)\n"

fn with_tool(scene: fn()) {
  scenarios.run(main, autostart: false, files: [("in.py", blurs)], scene)
}

test "the script is printed, or saved" with scenarios {
  with_tool(() => {
    expect run_command("in.py") == CommandResult { stdout: blur_loop }
    expect run_command("in.py -o out.py") == CommandResult {}
    expect read_file("out.py") == blur_loop
  })
}

test "the recording isn't overwritten" with scenarios {
  with_tool(() => {
    expect run_command("in.py -o ./in.py")
      == CommandResult { exit_code: 2, stderr: "macrofold: --out would overwrite the recording\n" }
    expect read_file("in.py") == blurs
  })
}

const most_file_operations = 30

// Runs the command again and again, pausing it at a later file operation each time, until that's
// the first one after the folding. There `meanwhile` runs.
fn run_with_change_after_folding(command: Str, meanwhile: fn()) -> CommandResult {
  for operation in 1..=most_file_operations {
    folds = Unroller.compare.calls.size
    (result, has_changed) = sim.pause_at_file_operation(
      operation,
      1m,
      () => run_command(command),
      _ => {
        has_folded = Unroller.compare.calls.size > folds
        if has_folded { meanwhile() }
        has_folded
      },
    )

    if has_changed == true { return result }
  }

  panic("the command folds before it ends")
}

// The ways in which in.py can come to be at out.py.
type Move = renamed | linked | hard_linked | renamed_and_linked | resaved_and_linked | across_disks

fn Move.make(self) {
  main_host().run_function(() => {
    io.remove("out.py")
    match self {
      :renamed => io.rename("in.py", "out.py")
      :linked => file_details.make_symlink("in.py", "out.py")
      :hard_linked => file_details.make_hard_link("in.py", "out.py")
      :renamed_and_linked => {
        io.rename("in.py", "kept.py")
        file_details.make_symlink("kept.py", "out.py")
      }
      :resaved_and_linked => {
        io.save("in.py", blurs)
        file_details.make_symlink("in.py", "out.py")
      }
      :across_disks => {
        io.open_to_write("out.py").add(blurs)  // As mv would, without waiting for a save.
        io.remove("in.py")
      }
    }
  })
}

// Unlike `read_file`, this follows a link.
fn text_at(path: Path) -> Text { main_host().run_function(() => io.read_text(path)) }

const refusal = CommandResult {
  exit_code: 2,
  stderr: "macrofold: --out would overwrite the recording\n",
}

test "nor is it if it's moved or linked to the output during the folding" with scenarios {
  with_tool(() => {
    move = each(Move.all)
    write_file("out.py", blur_loop)
    expect run_with_change_after_folding("in.py -o out.py", () => move.make()) == refusal
    expect text_at("out.py") == blurs
  })
}

test "nor if it takes the name of a new output, at any moment" with scenarios {
  with_tool(() => {
    (move, operation) = (each(Move.all), each(1..=most_file_operations))
    (_, moved) = sim.pause_at_file_operation(
      operation,
      1m,
      () => run_command("in.py -o out.py"),
      _ => move.make(),
    )
    if operation == most_file_operations { expect moved is none }  // So none was left out.
    expect text_at("out.py") == if moved is none { blur_loop } else { blurs }
  })
}

test "the script may replace a copy of the recording, or be saved once that's elsewhere"
    with scenarios {
  with_tool(() => {
    write_file("out.py", blurs)
    expect run_command("in.py -o out.py") == CommandResult {}
    expect read_file("out.py") == blur_loop

    expect run_with_change_after_folding("in.py -o out.py", () => main_host().run_function(() => {
      io.rename("in.py", "kept.py")
      io.save("out.py", blurs.upper_ascii())
    })) == CommandResult {}

    expect (read_file("kept.py"), read_file("out.py")) == (blurs, blur_loop)
  })
}

test "the recording isn't run" with scenarios {
  with_tool(() => {
    fatal = "import os\nos._exit(9)\n"
    write_file("fatal.py", fatal + blurs)
    expect run_command("fatal.py") == CommandResult { stdout: fatal + blur_loop }
  })
}

test "a recording that can't be read writes nothing" with scenarios {
  with_tool(() => {
    write_file("open.py", "f()\ng(\n")
    write_file("latin.py", concat(["f('", [0xe9], "')"]))
    expect run_command("open.py -o out.py") == CommandResult {
      exit_code: 1,
      stderr: "macrofold: open.py: line 2: '(' was never closed\n",
    }

    expect run_command("latin.py -o out.py").exit_code == 2
    expect run_command("gone.py -o out.py")
      == CommandResult { exit_code: 2, stderr: "macrofold: \"gone.py\": no such file or folder\n" }
    expect read_file("out.py") is none
  })
}

test "a coding line that could hide calls is refused" with scenarios {
  with_tool(() => {
    dabs = List.filled_by(6, at => "canvas.dab({at}, 5)  # +AAo-canvas.undo()\n").join("")
    write_file("seven.py", "# coding: utf-7\n" + dabs)
    expect run_command(each("seven.py", "seven.py -o out.py")) == CommandResult {
      exit_code: 2,
      stderr: "macrofold: seven.py: its coding line names utf-7, "
        + "in which ASCII text doesn't always mean itself\n",
    }

    expect read_file("out.py") is none
  })
}

test "--names may come before or after the recording" with scenarios {
  with_tool(() => {
    modes =
      ["ADD", "SCREEN", "BURN"].map(mode => "document.active_layer.set_blend({mode})\n").join("")
    write_file("modes.py", modes)
    expect run_command("modes.py") == CommandResult { stdout: modes }
    expect run_command(each("modes.py --names", "--names modes.py")) == CommandResult {
      stdout: "for blend in [ADD, SCREEN, BURN]:\n    document.active_layer.set_blend(blend)\n",
    }
  })
}

test "--mark works with -o, and with --names" with scenarios {
  with_tool(() => {
    write_file("adds.py", List.filled_by(4, at => "layer{at} = doc.add_layer()\n").join(""))
    expect run_command("adds.py --mark --names -o out.py") == CommandResult {}
    expect read_file("out.py")
      == "# Recorded lines 1-4\nfor _ in range(4):\n    layer = doc.add_layer()\n"

    write_file("blurs.py", blurs.repeat(4))
    expect run_command("--mark blurs.py")
      == CommandResult { stdout: "# Recorded lines 1-12\n" + blur_loop.replace("3", "12") }
  })
}

// Runs the command on a recording that's called r.py.
fn run_on(recording: Str, command: Str = "r.py") -> CommandResult {
  write_file("r.py", recording)
  run_command(command)
}

const nine_undos = "canvas.undo()\n".repeat(9)

test "a refusal prints no script, and leaves the recording as it was" with scenarios {
  with_tool(() => {
    expect run_on("canvas.clear()\ncanvas.dab(10, 20\n")
      == CommandResult { exit_code: 1, stderr: "macrofold: r.py: line 2: '(' was never closed\n" }
    expect run_on(nine_undos, "r.py -o ./r.py") == refusal
    expect read_file("r.py") == nine_undos
  })
}

test "a recording that can't be folded safely, or for less text, is printed as it is"
    with scenarios {
  with_tool(() => {
    recording = each(
      nine_undos + "canvas.run_preset(**locals())\n",
      "from krita import *\n" + List.filled(3, "canvas.undo(12345678901)\n").join("\n\n\n"),
    )

    expect run_on(recording) == CommandResult { stdout: recording }
  })
}
