import ./helpers { lines_of, searched_with, text_of }
import ./samples { named }
import ./script { fold }

fn dashes(count: Size, period: Int, slope: Int) -> Text {
  List
    .filled_by(count, at => {
      "canvas.{if at % period < period / 2 { "pixel" } else { "erase" }}({at}, {at * slope / 1000})\n"
    })
    .join("")
}

type Period = Int where 2 <= it <= 14
type Slope = Int where 0 <= it <= 2000

test "the search stops soon after its effort is gone, with the run folded" (
  period: Period,
  slope: Slope,
) {
  set_time_limit(120s)
  source = dashes(280, period, slope)
  var effort = Effort(20_000_000, 10_000_000)
  expect text_of(searched_with(lines_of(source), edit effort)).size < source.size * 3 / 4
  expect effort.spent < 60_000_000
}

test "with no effort at all, lines that repeat are still folded" {
  var effort = Effort(0, 0)
  expect text_of(searched_with(lines_of(dashes(60, 2, 0)), edit effort))
    == "for i in range(30):\n    canvas.pixel(2 * i, 0)\n    canvas.erase(1 + 2 * i, 0)"
}

test "a short nest gets its share, though a long dashed line comes first" {
  nest = List
    .filled_by(8, at => {
      "brush.set({at * at})\n"
        + List.filled_by(3, dab => "canvas.stroke({dab}, {at}, size=45)\n").join("")
    })
    .join("")

  var ample = Effort(1_000_000_000, 0), scant = Effort(100_000_000, 0)
  alone = text_of(searched_with(lines_of(nest), edit ample))
  expect text_of(searched_with(lines_of(dashes(400, 7, 382) + nest), edit scant)).ends_with(alone)
  expect scant.is_exhausted() and ample.affords(lookahead: 1)
}

test "a dashed line that's quick to fold gets its nest" {
  source =
    List.filled_by(280, at => "canvas.{if at % 7 < 4 { "pixel" } else { "erase" }}({at}, 50)\n")
  expect fold(source.join("")) == """
    for i in range(40):
        for j in range(4):
            canvas.pixel(7 * i + j, 50)
        for j in range(3):
            canvas.erase(4 + 7 * i + j, 50)

    """
}

test "a steadily dragged path gets its counters" {
  source = List.filled_by(100, at => {
    (x, y) = (3 * at, 5 * at)
    `layer.add_path("M ` + "{10 + x},{20 + y} L {60 + x},{25 + y} L {35 + x},{70 + y} Z\")\n"
  })

  expect named(source.join(""))
    == "for i in range(100):\n    layer.add_path("
      + `f"M {10 + 3 * i},{20 + 5 * i} L {60 + 3 * i},{25 + 5 * i} L {35 + 3 * i},{70 + 5 * i} Z")`
      + "\n"
}
