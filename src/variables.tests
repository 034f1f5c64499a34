// Numbered variables, with --names.
import ./samples { guide, named, new_layer, rounds }

test "numbered variables become one, though their digits aren't steady" {
  source = rounds(
    """
      desc?0 = ActionDescriptor()
      desc?1 = ActionDescriptor()
      desc?1.putInteger(cid("Opct"), ?2)
      desc?0.putObject(cid("T   "), cid("Lyr "), desc?1)
      app.executeAction(cid("setd"), desc?0, DialogModes.NO)
      """,
    "8 9 20|10 11 40|15 16 60|21 22 80",
  )
  expect named(source) == """
    for i in range(4):
        desc = ActionDescriptor()
        desc_2 = ActionDescriptor()
        desc_2.putInteger(cid("Opct"), 20 + 20 * i)
        desc.putObject(cid("T   "), cid("Lyr "), desc_2)
        app.executeAction(cid("setd"), desc, DialogModes.NO)

    """
}

const cloud = "layer?0 = doc.add_layer(\"Cloud ?0\")\nlayer?0.move(?1, 0)"

test "a round whose variable is used later stays out of the loop" {
  last = rounds(cloud, "5 75") + "doc.select(layer5)\n"
  expect named(rounds(cloud, "1 15|2 30|3 45|4 60") + last)
    == """
      for i in range(4):
          layer = doc.add_layer(f"Cloud \{1 + i}")
          layer.move(15 + 15 * i, 0)

      """
      + last
}

fn thumbs(group: Int) -> Text {
  "group{group} = doc.add_group(\"Row {group}\")\n" + rounds(
    "layer?0 = doc.add_layer(\"Thumb ?0\")\ngroup{group}.add(layer?0)",
    [3, 2, 1, 0].map(left => "{4 * group - left}").join("|"),
  )
}

test "an inner loop may use its outer round's variable" {
  expect named([1, 2, 3].map(group => thumbs(group)).join("")) == """
    for i in range(3):
        group = doc.add_group(f"Row \{1 + i}")
        for j in range(4):
            layer = doc.add_layer(f"Thumb \{1 + 4 * i + j}")
            group.add(layer)

    """
}

test "variables that lead from round to round, or are set in capitals, don't fold" {
  source = "layer1 = doc.active_layer()\n"
    + rounds("layer?1 = doc.duplicate_above(layer?0, linked=True)", "1 2|2 3|3 4|4 5")
    + rounds("?0 = canvas.?1()", "TOP top|LEFT left|BASE base")
    + rounds(guide.replace("'", "\""), "TOP|LEFT|BASE|canvas.width|canvas.height")
  expect named(source) == source
}

test "a variable keeps its name unless it's assigned first, and read at once" {
  round = each(
    "x?0.clear(); x?0 = NEW",
    "x?0 = NEW + x?0",
    "x?0 += NEW",
    "x?0: Layer = NEW",
    "f(x?0 := NEW)",
    "x?0 = NEW; f(lambda: x?0)",
    "x?0 = NEW; f(x?0 for y in ys)",
    `x?0 = NEW; f(f'{x?0=}')`,
    "x?0 = NEW; y: x?0 = 1",
    "doc.x?0 = NEW",
    "x?0y = NEW",
  )
  source = rounds(round.replace("NEW", new_layer), "1|2|3")
  expect named(source) == source
}

test "once it's assigned, it may be changed, deleted or used in a comprehension" {
  round = each("x?0, *y?0 = NEW; x?0 += y?0; del x?0", "x?0 = y?0 = NEW; f([p for p in x?0])")
    .replace("NEW", new_layer)
  expect named(rounds(round, "1|2|3")) == "for _ in range(3):\n    {round.replace("?0", "")}\n"
}

test "any mention of a variable elsewhere keeps it out" {
  other = each("del x1", "def m(): return x1", "def m(x1): pass", "import x1", `f'{x1}'`, "x1 = 0")
  (first, rest) = (rounds("x?0 = {new_layer}", "1"), rounds("x?0 = {new_layer}", "2|3|4"))
  folded = "for _ in range(3):\n    x = {new_layer}\n"
  expect named("{other}\n{first}{rest}") == "{other}\n{first}{folded}"
  expect named("{first}{rest}{other}\n") == "{first}{folded}{other}\n"
}

test "rounds have to use their variables in the same places" {
  source =
    rounds("x?0 = {new_layer}; x?1 = g(); f(x?2, x?3)", each("1 2 1 2|3 4 4 3", "1 2 1 1|3 4 3 4"))
  expect named(source) == source
}

test "a merged variable takes the first free name, ahead of counters and columns" {
  (stem, other, name) = each(
    ("x", "f(x)", "x_2"),
    ("x", "f(x, x_2)", "x_3"),
    ("x_", "f()", "x_"),
    ("max", "f()", "max_2"),
    ("in", "f()", "in_2"),
  )
  expect named("{other}\n" + rounds("{stem}?0 = {new_layer}", "1|2|3"))
    == "{other}\nfor _ in range(3):\n    {name} = {new_layer}\n"
  expect named(rounds("size?0 = ?1; i?0 = document.add_layer(size?0, ?0)", "1 5|2 9|3 2"))
    == "for j, size4 in enumerate([5, 9, 2]):\n    size = size4; i = document.add_layer(size, 1 + j)\n"
}

test "the loops of a nest name their variables in order of assignment" {
  var source = ""
  for group in 1..=3 {
    source.add(rounds("x{group}?0 = {new_layer}", "1|2|3|4") + "x{group}4.show()\n")
    source.add(rounds("x{group}?0 = x{group}4.duplicate(linked=True)", "5|6|7"))
  }

  expect named(source) == """
    for _ in range(3):
        for _2 in range(3):
            x = {new_layer}
        x_2 = {new_layer}
        x_2.show()
        for _2 in range(3):
            x = x_2.duplicate(linked=True)

    """
}

fn numbers(first: Int, last: Int) -> Text {
  List.filled_by(last - first + 1, at => "{first + at}").join("|")
}

test "a long run is cut around a round whose variable is used later" {
  form = "layer?0 = doc.add_layer(?0)\nlayer?0.hide()"
  expect named(rounds(form, numbers(1, 30)) + "doc.select(layer12)\n") == """
    for i in range(11):
        layer = doc.add_layer(1 + i)
        layer.hide()
    layer12 = doc.add_layer(12)
    layer12.hide()
    for i in range(18):
        layer = doc.add_layer(13 + i)
        layer.hide()
    doc.select(layer12)

    """
}

test "a round begins with its variable, though the rounds on both sides are partly like it" {
  (uses, more) = ("abcde".chars.map(call => "x?0.{call}()").join("\n"), "x?0.f()\nx?0.g()")
  source = rounds("x?0 = old()\n{uses}\n{more}", "1")
    + rounds("x?0 = new()\n{uses}\n{more}", numbers(2, 7))
    + rounds("x?0 = new()\n{uses}\nx?0.h()\nx?0.i()", "8")
  expect named(source).contains("x1.g()\nfor _ in range(6):\n    x = new()\n")
}

test "variables that aren't merged may take turns, beside ones that are" {
  round = "layer?0 = doc.add_layer('Wing ?0')\nside?1.add(layer?0)"
  turns = List.filled_by(12, at => "{at} {1 + at % 2}").join("|")
  expect named("side1 = g()\nside2 = h()\n" + rounds(round, turns)).ends_with("""
    for i in range(6):
        layer = doc.add_layer(f'Wing \{2 * i}')
        side1.add(layer)
        layer_2 = doc.add_layer(f'Wing \{1 + 2 * i}')
        side2.add(layer_2)

    """)
}

test "an inner loop that only pays in its nest may use a merged variable" {
  var source = ""
  for at in 0..4 {
    source.add("g{at} = doc.add_group()\n")
    for step in 0..3 { source.add("g{at}.f({7 * at + 3 * step})\n") }
  }

  expect named(source) == """
    for i in range(4):
        g = doc.add_group()
        for j in range(3):
            g.f(7 * i + 3 * j)

    """
}
