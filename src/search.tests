import random
import ./helpers { lines_of, searched, text_of }

fn folded(lines: [Text]) -> Text { text_of(searched(lines_of(lines.join("\n")))) }

fn dabs(values: [Int]) -> List<Text> { values.map(value => "canvas.dab({value})") }

test "a run folds only once that shortens it" {
  expect folded(List.filled(6, "f()")) == "f()\n".repeat(6).trim()
  expect folded(List.filled(7, "f()")) == "for _ in range(7):\n    f()"
}

test "a stray value is left out of a counter" {
  expect folded(dabs([100, 200, 300, 400, 500, 600, 700, 801])) == """
    for i in range(7):
        canvas.dab(100 + 100 * i)
    canvas.dab(801)
    """
}

test "inner runs of different lengths fold into one outer loop" {
  var lines = List<Text>()
  for (color, count) in [("red", 5), ("tan", 5), ("blue", 8), ("gray", 4)] {
    lines.push("brush.set_color('{color}')")
    lines.append(dabs(List.filled_by(count, at => 10 * at)))
  }

  expect folded(lines) == """
    for color, count in [('red', 5), ('tan', 5), ('blue', 8), ('gray', 4)]:
        brush.set_color(color)
        for i in range(count):
            canvas.dab(10 * i)
    """
}

test "a long run is cut where its values change their ways" {
  values = List.filled_by(30, at => 5 * at) + [71, 3, 98, 12] + List.filled_by(40, at => 900 - at)
  expect folded(dabs(values)) == """
    for i in range(30):
        canvas.dab(5 * i)
    for a in [71, 3, 98, 12]:
        canvas.dab(a)
    for i in range(40):
        canvas.dab(900 - i)
    """
}

test "a round begins where its values say, despite similar lines on both sides" {
  rounds = List.filled_by(20, at => "move({at})\nline({2 * at})")
  expect folded(["line(77)", rounds.join("\n"), "move(77)"]) == """
    line(77)
    for i in range(20):
        move(i)
        line(2 * i)
    move(77)
    """
}

test "a loop's body is folded before the loop is judged" {
  var lines = List<Text>()
  for round in 0..4 {
    lines.push("canvas.new_layer()")
    lines.append(List.filled_by(6, at => "f({at + 100_000 * round})"))
  }

  // The first round's calls are too short to fold by themselves.
  expect folded(lines) == """
    for i in range(4):
        canvas.new_layer()
        for j in range(6):
            f(100000 * i + j)
    """
}

fn grid(rows: Size, columns: Size, arguments: fn(Int, Int) -> Text) -> List<Text> {
  List.filled_by(rows * columns, at => "canvas.dab({arguments(at / columns, at % columns)})")
}

test "a grid of one call becomes nested loops" {
  (rows, columns) = (each(3, 4, 20), each(3, 5, 17))
  expect folded(grid(rows, columns, (row, column) => "{10 * column}, {7 * row}")) == """
    for i in range({rows}):
        for j in range({columns}):
            canvas.dab(10 * j, 7 * i)
    """
}

test "a grid is found even if no value comes twice" {
  expect folded(grid(9, 3, (row, column) => "{100 * row + column}")) == """
    for i in range(9):
        for j in range(3):
            canvas.dab(100 * i + j)
    """

  starts = [40, 7, 93, 21, 60]
  expect folded(grid(5, 4, (row, column) => "{starts[row] + column}")) == """
    for start in [40, 7, 93, 21, 60]:
        for i in range(4):
            canvas.dab(start + i)
    """
}

test "every pairing of two tables needs only those two" {
  (colors, sizes) = (["red", "tan", "blue"], [1, 2, 4, 8])
  expect folded(grid(3, 4, (row, column) => "color='{colors[row]}', size={sizes[column]}")) == """
    for color in ['red', 'tan', 'blue']:
        for size in [1, 2, 4, 8]:
            canvas.dab(color=color, size=size)
    """
}

test "three levels are found between irregular values" {
  cube = List.filled_by(64, at => 100 * (at / 16) + 10 * (at / 4 % 4) + at % 4)
  expect folded(dabs([71, 3, 98, 15] + cube + [8, 64, 5, 33])) == """
    for a in [71, 3, 98, 15]:
        canvas.dab(a)
    for i in range(4):
        for j in range(4):
            for k in range(4):
                canvas.dab(100 * i + 10 * j + k)
    for a in [8, 64, 5, 33]:
        canvas.dab(a)
    """
}

test "a grid of irregular values gets a table for each row, and not a variable for each column" {
  var rng = random.new(1)
  colors = List.filled_by(900, _ => ["red", "tan", "blue"][rng.below(3)])
  lines =
    folded(grid(30, 30, (row, column) => "{column}, {row}, '{colors[30 * row + column]}'")).lines()
  expect lines[0] == "for i, rows in enumerate(["
  expect lines.last_items(2) == ["    for j, a in enumerate(rows):", "        canvas.dab(j, i, a)"]
  expect lines.all(line => line.size <= 88)
}

test "counters that take turns in one call are found, as in mirrored strokes" {
  expect folded(dabs(List.filled_by(40, at => if at % 2 == 0 { 499 - at } else { 500 + at })))
    == """
      for i in range(20):
          canvas.dab(499 - 2 * i)
          canvas.dab(501 + 2 * i)
      """
}

test "an inner loop is unfolded again once an outer table has taken its long text" {
  // With forty other loops, the nest is too large to measure whole for each of them.
  others = List.filled_by(each(0, 40), at => "layer.filter_{at}()\n".repeat(5))
  var lines = List<Text>()
  for (paper, count) in [("rough", 5), ("smooth", 9), ("toned", 6)] {
    lines.extend(others)
    lines.append(List.filled(2, "tint('textures/watercolor/paper/{paper}.png')"))
    lines.append(dabs(List.filled_by(count, at => 10 * at)))
  }

  expect folded(lines).lines().last_items(4)
    == ["    tint(a)", "    tint(a)", "    for i in range(count):", "        canvas.dab(10 * i)"]
}

test "rows of different lengths are found, as in a triangle" {
  rows = List.filled_by(9, row => grid(1, 3 + row, (_, column) => "{10 * column}, {7 * row}"))
  expect folded(rows.flat_map(row => row)) == """
    for i in range(9):
        for j in range(3 + i):
            canvas.dab(10 * j, 7 * i)
    """
}

test "an inner run that's too short to fold by itself doesn't break up the outer loop" {
  var lines = List<Text>()
  for round, count in [9, 3, 8, 4, 7, 9, 3] {
    lines.push("layer.select({round})\n" + "undo()\n".repeat(count))
  }

  expect folded(lines) == """
    for i, count in enumerate([9, 3, 8, 4, 7, 9, 3]):
        layer.select(i)
        for _ in range(count):
            undo()
    """
}

test "values with cycles of different lengths repeat together" {
  (colors, sizes) = (["red", "tan", "blue"], [2, 9, 4, 30])
  lines = List.filled_by(240, at => "canvas.dab('{colors[at % 3]}', {sizes[at % 4]})")
  expect folded(lines).starts_with("for _ in range(20):\n")
}

test "a grid of grids gets all four loops" {
  lines = List.filled_by(256, at => {
    (x, y) = (200 * (at / 16 % 4) + 40 * (at % 4), 300 * (at / 64) + 60 * (at / 4 % 4))
    "tool.rect({x}, {y}, 30, 50)"
  })

  expect folded(lines) == """
    for i in range(4):
        for j in range(4):
            for k in range(4):
                for i2 in range(4):
                    tool.rect(200 * j + 40 * i2, 300 * i + 60 * k, 30, 50)
    """
}

test "towers of different heights fold, though floors and towers end with the same call" {
  var lines = List<Text>()
  for tower, height in [7, 4, 9, 5, 8] {
    lines.push("tool.new_layer()")
    for floor in 0..height {
      lines.append(List.filled_by(5, at => "tool.dab({200 * tower + 30 * at}, {60 * floor})"))
      lines.push("tool.merge_down()")
    }

    lines.push("tool.merge_down()")
  }

  expect folded(lines) == """
    for i, count in enumerate([7, 4, 9, 5, 8]):
        tool.new_layer()
        for j in range(count):
            for k in range(5):
                tool.dab(200 * i + 30 * k, 60 * j)
            tool.merge_down()
        tool.merge_down()
    """
}

test "so do trees, which end with that call many times over" {
  var lines = List<Text>()
  for tree, height in [5, 7, 3, 6, 8, 5] {
    for bough in 0..height {
      (x, y) = (100 * tree, 30 * bough)
      lines.push("tool.stroke({x}, {y}, length=40)")
      lines.append(List.filled_by(5, at => "tool.stroke({x + 8 * at}, {y}, length=6)"))
      lines.push("tool.smooth()")
    }

    lines.push("tool.smooth()\n".repeat(6))
  }

  expect folded(lines) == """
    for i, count in enumerate([5, 7, 3, 6, 8, 5]):
        for j in range(count):
            tool.stroke(100 * i, 30 * j, length=40)
            for k in range(5):
                tool.stroke(100 * i + 8 * k, 30 * j, length=6)
            tool.smooth()
        for _ in range(6):
            tool.smooth()
    """
}

test "a few towers of one height aren't folded without the next" {
  var lines = List<Text>()
  for tower, height in [3, 3, 3, 3, 4] {
    lines.push("tool.smooth()")
    for floor in 0..height {
      lines.push("tool.smooth()")
      lines.append(
        List.filled_by(5, at => "tool.stroke({224 * tower + 15 * at}, {26 * floor}, length=6)")
      )
    }
  }

  expect folded(lines).starts_with("for i, count in enumerate([3, 3, 3, 3, 4]):\n")
}

test "a cycle gets a table, though one of its values grows with the outer loop" {
  var lines = List<Text>()
  for layer, count in [8, 5, 6] {
    lines.push("tool.add_layer({22 * layer})")
    cycle = [40, 7, 19, 3, 25, 30 * layer].map(size => "tool.set_size({size})\n")
    lines.push(cycle.join("").repeat(5))
    lines.append(List.filled_by(count, at => "tool.dab({28 * layer + 40 * at})"))
  }

  expect folded(lines) == """
    for i, count in enumerate([8, 5, 6]):
        tool.add_layer(22 * i)
        for _ in range(5):
            for size in [40, 7, 19, 3, 25, 30 * i]:
                tool.set_size(size)
        for j in range(count):
            tool.dab(28 * i + 40 * j)
    """
}
