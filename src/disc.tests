import ./helpers { Sample, dots_of, log_of, survey_of }
import ./page { Page }

// Returns the disc's dots, as offsets from its center.
fn carve(voyage: Survey, radius: F64) -> Set<(Int, Int)> {
  var canvas = Canvas(64, 32), page = Page.new(80)
  draw(edit canvas, voyage, Disc { x: 64.0, y: 64.0, radius })
  canvas.write(0, 0, "+", :chalk)  // This keeps the blank rows at the top.
  canvas.show(edit page)
  text = page.render(:plain)
  Set.of(dots_of(text.lines()).map(((x, y)) => (x - 2 - 64, y - 64)))
}

// Counts the dots that the outline encloses.
fn area(dots: Set<(Int, Int)>) -> Int {
  var area = 0
  for y in -64..64 {
    row = dots.filter_map(((x, row)) => if row == y { some(x) } else { none })
    if row.min() is some(left) and row.max() is some(right) { area += right - left + 1 }
  }

  area
}

test "the outline's area follows the total, whatever the history" (
  samples: List<Sample>,
  quarters: u8,
) {
  share = Int(quarters) % 4 + 1
  dots = carve(survey_of(log_of(samples)), radius_for(Amount(share), 4, 40))

  // A circle with a radius of 40 has an area of 5,027, and whole dots come within 2% of that.
  expect (area(dots) * 4 - 5027 * share).abs() <= 5027 * share / 50
}

// Returns how many empty dots there are in a row, going inward from just inside the rim.
fn cut_depth(dots: Set<(Int, Int)>, voyage: Survey, day: Int) -> Int {
  turn = (F64(day) + 0.5) / F64(voyage.span.weeks() * 7)
  center = Disc { x: 0.0, y: 0.0, radius: 56.0 }
  var depth = 0
  while not dots.has(center.point(turn, 52.0 - F64(depth))) and depth < 39 { depth += 1 }
  depth
}

test "the worst storm is cut deepest, then a lesser one, then a calm" {
  voyage = survey_of([(0, 90), (10, -10), (14, 9), (42, 9), (52, -40), (56, 9), (69, 33)])
  dots = carve(voyage, 56.0)
  expect [52, 10, 30, 60].map(day => (cut_depth(dots, voyage, day) + 2) / 4) == [10, 5, 2, 0]
}

test "equal totals make different stones, even with no storm or calm" {
  rising = carve(survey_of([(0, 10), (7, 20), (14, 70)]), 30.0)
  falling = carve(survey_of([(0, 70), (7, 20), (14, 10)]), 30.0)
  expect area(rising) == area(falling)
  expect rising.difference(falling).size > 100
}
