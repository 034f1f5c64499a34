// Numbered variables that a class can spell in two ways, with --names.
import ./samples { named, new_layer, rounds }

fn in_method(body: Str) -> Text {
  "class A:\n    def paint(self):\n" + body.lines().map(line => "        {line}\n").join("")
}

test "a mention of a private variable by its other spelling keeps it out of the loop" {
  (stem, other) = each(("__l", "_A__l"), ("_A__l", "__l"))
  form = "{stem}?0 = new_layer(\"L ?0\")\n{stem}?0.fill(?0)"
  loop_text = """
    for i in range(4):
        {stem} = new_layer(f"L \{3 + i}")
        {stem}.fill(3 + i)

    """
  expect named(in_method(rounds(form, "1|2|3|4|5|6") + "show({other}2)"))
    == in_method(rounds(form, "1|2") + loop_text + "show({other}2)")
}

test "a name in another class, or outside any, is another variable" {
  other = each("class B:\n def m(): f(__x1)\n", "f(__A__x1, _B__x1)\n", "class B(_B__x1): pass\n")
  expect named(in_method(rounds("_A__x?0 = {new_layer}", "1|2|3")) + other)
    == in_method("for _ in range(3):\n    _A__x = {new_layer}") + other
}

test "two classes may spell one variable in two short ways" {
  reader = "class A_:\n def m(): f(__x1)\n"
  first = rounds("___x?0 = {new_layer}", "1")
  expect named(in_method(first + rounds("___x?0 = {new_layer}", "2|3|4")) + reader)
    == in_method("{first}for _ in range(3):\n    ___x = {new_layer}") + reader
}

test "a class's own code can read a variable that's set outside it" {
  (first, reader) = (rounds("_A__x?0 = {new_layer}", "1"), in_method("f(__x1)"))
  expect named(first + rounds("_A__x?0 = {new_layer}", "2|3|4") + reader)
    == "{first}for _ in range(3):\n    _A__x = {new_layer}\n{reader}"
}

test "a merged variable takes no name that's in use by its other spelling" {
  (stem, other) = each(("__x", "_A__x"), ("_A__x", "__x"))
  expect named(in_method("f({other})\n" + rounds("{stem}?0 = {new_layer}", "1|2|3")))
    == in_method("f({other})\nfor _ in range(3):\n    {stem}_2 = {new_layer}")
  expect named(in_method(rounds("{stem}?0 = {other}?1 = {new_layer}", "1 2|3 4|5 6")))
    == in_method("for _ in range(3):\n    {stem} = {other}_2 = {new_layer}")
}
