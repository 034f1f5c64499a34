// Numbers inside strings, with --names.
import ./samples { named, rounds }

test "numbers inside text become counters and columns" {
  frames = rounds(
    "doc.setCurrentTime(?0)\ndoc.exportImage(\"shot_010/frame_?1.png\", info)",
    "8 0008|9 0009|10 0010|11 0011|12 0012|13 0013",
  )
  expect named(frames) == """
    for i in range(6):
        doc.setCurrentTime(8 + i)
        doc.exportImage(f"shot_010/frame_\{8 + i:04d}.png", info)

    """
  expect named(rounds(`doc.export(r'C:\art\key{final}_?0.png')`, "003|017|042|108|111"))
    == "for a in [3, 17, 42, 108, 111]:\n"
      + `    doc.export(fr'C:\art\key{{final}}_{a:03d}.png')`
      + "\n"
}

test "numbers inside text count in nests too" {
  tiles = List.filled_by(12, at => {
    "canvas.save_tile(\"tile_{at / 4}_{at % 4}.png\", {256 * (at % 4)}, {256 * (at / 4)})\n"
  })

  expect named(tiles.join("")) == """
    for i in range(3):
        for j in range(4):
            canvas.save_tile(f"tile_\{i}_\{j}.png", 256 * j, 256 * i)

    """
}

test "an inner loop is padded if any of the outer rounds needs it" {
  source =
    List.filled_by(12, at => "export('frame_{(8 + at).zero_pad(2)}.png', {at / 4})\n").join("")
  expect named(source).ends_with(`export(f'frame_{8 + 4 * i + j:02d}.png', i)` + "\n")
}

// The argument of the loop's one call, or none if there's no loop with an f-string.
fn f_string_for(string: Str, rows: Str = "1|2|3|4") -> Text? {
  call = try named(rounds("doc.export_image({string})", rows)).lines().last()
  argument = call.trim_prefix("    doc.export_image(").trim_suffix(")")
  if argument.starts_with("f") { argument } else { none }
}

test "zeros are only added where some round needs them, and the same for every round" {
  expect f_string_for("'frame ?0'", "10|11|12") == `f'frame {10 + i}'`
  expect f_string_for("'frame ?0'", "0|5|10") == `f'frame {5 * i}'`
  expect f_string_for("'frame ?0'", "00|50|100") == `f'frame {50 * i:02d}'`
  expect f_string_for("'frame ?0'", each("7|07|007", "08|9|10", "10|09|8")) is none
}

test "the rest of a string keeps its spelling" {
  (recorded, written) = each(
    (`"""a "b" {?0}"""`, `f"""a "b" {{{1 + i}}}"""`),
    (`R"\N{?0}\x4?0"`, `fR"\N{{{1 + i}}}\x{41 + i}"`),
    (`'at -?0.50'`, `f'at -{1 + i}.50'`),
    (`'\x41?0\u0041\101?0'`, `f'\x41{1 + i}\u0041\101{1 + i}'`),
    (`'\N{BRAILLE PATTERN DOTS-12}\\?0\{'`, `f'\N{BRAILLE PATTERN DOTS-12}\\{1 + i}\{{'`),
    (`'#?0 of ٣'`, `f'#{1 + i} of ٣'`),
  )
  expect f_string_for(recorded) == written
}

test "colors, escapes and other kinds of string stay whole" {
  string = each(
    `'#a0b0c?0'`,
    `'color \x4?0'`,
    `'color \u004?0'`,
    `'color \10?0'`,
    `b'frame ?0'`,
    `u'frame ?0'`,
    `f'frame ?0'`,
    `'frame ' '?0'`,
    `'' "frame ?0"`,
  )
  expect f_string_for(string) is none
}

test "a number that's too long to count goes in a table, unless Python couldn't read it" {
  expect f_string_for("'a long file name, {"9".repeat(30)}?0'") == `f'a long file name, {a}'`
  expect f_string_for("'a long file name, {"9".repeat(4300)}?0'") is none
}

test "a number shares its column with the same one outside the string" {
  expect named(rounds("doc.export(?0, 'frame_0?0.png')", "3|7|4"))
    == "for a in [3, 7, 4]:\n    doc.export(a, f'frame_\{a:02d}.png')\n"
}

const blend = "document.active_layer.set_blend(?0, ?1, ?2, opacity=0.5)"

test "a table of whole strings is used if it's as short" {
  call = rounds(blend, "a b 0")
  expect named(rounds(blend, "X 'a1' 0|Y 'a7' 0"))
    == "for a, b in [(X, 'a1'), (Y, 'a7')]:\n    {call}"
  expect named(rounds(blend, "X '1' 0|Y '7' 0|Z '2' 0"))
    == "for a, b in [(X, 1), (Y, 7), (Z, 2)]:\n    " + rounds(blend, `a f'{b}' 0`)
  expect named(rounds(blend, "X '1' 0|Y '7' 0")) == "for a, b in [(X, '1'), (Y, '7')]:\n    {call}"
}

test "each string is judged by itself" {
  expect named(rounds(blend, "X '1' 'Cloud1'|Y '7' 'Cloud5'"))
    == "for a, b, c in [(X, '1', 1), (Y, '7', 5)]:\n    " + rounds(blend, `a b f'Cloud{c}'`)
}

test "a run folds with whole strings where an f-string would lengthen it" {
  source = rounds("canvas.path(?0, '?1,?1,?1,?2,?2,?2', closed=True, z=1)", "X 1 2|Y 7 5")
  expect named(source).starts_with("for a, b in [(X, '1,1,1,2,2,2'), (Y, '7,7,7,5,5,5')]:")
}

fn exports(name_for: fn(Int) -> Str) -> Text {
  List.filled_by(40, at => "export('art/{name_for(at)}_{at * at % 97}.png')\n").join("")
}

fn calls_in(script: Str) -> List<Text> {
  script.lines().filter(line => line.contains("export")).map(line => copy line.trim())
}

test "a long run is cut or grouped by its strings' wording, though their numbers wander" {
  (tree, rock) = (`export(f'art/tree_{a}.png')`, `export(f'art/rock_{a}.png')`)
  expect calls_in(named(exports(at => if at < 25 { "tree" } else { "rock" }))) == [tree, rock]
  expect calls_in(named(exports(at => if at == 20 { "rock" } else { "tree" })))
    == [tree, "export('art/rock_12.png')", tree]
  expect calls_in(named(exports(at => if at % 2 == 0 { "tree" } else { "rock" })))
    == [tree, rock.replace("\{a}", "\{b}")]
}

test "a loop with many f-strings still keeps just those that pay" {
  words = List.filled_by(40, at => "{Char(u8(97 + at / 26))}{Char(u8(97 + at % 26))}")
  calls = words.map(word => "layer.set_{word}('{word} layer ?0')").join("\n")
  expect named(rounds("document.select_layer('?1')\n{calls}", "1 2|7 5")).starts_with(
    "for a, b in [('2', 1), ('5', 7)]:\n    document.select_layer(a)\n    layer.set_aa(f'aa"
  )
}
