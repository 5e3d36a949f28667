import ./helpers { Sample, dots_of, log_of, survey_of }
import ./page { Page }

// Returns the disc's dots, as offsets from its center.
fn carve(voyage: Survey, radius: F64) -> Set<(Int, Int)> {
  var canvas = Canvas(64, 32), page = Page.new(80)
  draw(edit canvas, voyage, Disc { x: 64.0, y: 64.0, radius })
  canvas.write(0, 0, "+", :chalk)  // This keeps the blank rows at the top.
  canvas.show(edit page)
  text = page.render(:plain)
  Set.of(dots_of(text.lines()).map(((x, y)) => (x - 2 - 64, y - 64)))
}

// Counts the dots that the outline encloses.
fn area(dots: Set<(Int, Int)>) -> Int {
  var area = 0
  for y in -64..64 {
    row = dots.filter_map(((x, row)) => if row == y { some(x) } else { none })
    if row.min() is some(left) and row.max() is some(right) { area += right - left + 1 }
  }

  area
}

test "the outline's area follows the total, whatever the history" (
  samples: List<Sample>,
  quarters: u8,
) {
  share = Int(quarters) % 4 + 1
  dots = carve(survey_of(log_of(samples)), radius_for(Amount(share), 4, 40))

  // A circle with a radius of 40 has an area of 5,027, and whole dots come within 2% of that.
  expect (area(dots) * 4 - 5027 * share).abs() <= 5027 * share / 50
}

// Returns how many empty dots there are in a row, going inward from just inside the rim.
fn cut_depth(dots: Set<(Int, Int)>, voyage: Survey, day: Int) -> Int {
  turn = (F64(day) + 0.5) / F64(voyage.span.weeks() * 7)
  center = Disc { x: 0.0, y: 0.0, radius: 56.0 }
  var depth = 0
  while not dots.has(center.point(turn, 52.0 - F64(depth))) and depth < 39 { depth += 1 }
  depth
}

test "the worst storm is cut deepest, then a lesser one, then a calm" {
  voyage = survey_of([(0, 90), (10, -10), (14, 9), (42, 9), (52, -40), (56, 9), (69, 33)])
  dots = carve(voyage, 56.0)
  expect [52, 10, 30, 60].map(day => (cut_depth(dots, voyage, day) + 2) / 4) == [10, 5, 2, 0]
}

test "equal totals make different stones, even with no storm or calm" {
  rising = carve(survey_of([(0, 10), (7, 20), (14, 70)]), 30.0)
  falling = carve(survey_of([(0, 70), (7, 20), (14, 10)]), 30.0)
  expect area(rising) == area(falling)
  expect rising.difference(falling).size > 100
}

test "a storm of many small setbacks is cut deeper than one of a single larger one" {
  voyage = survey_of([(0, 90), (10, -20), (14, 9), (51, -15), (52, -16), (53, -9), (69, 61)])
  dots = carve(voyage, 56.0)
  expect [52, 10].map(day => (cut_depth(dots, voyage, day) + 2) / 4) == [10, 6]
}

test "a lone storm is cut by its share of a tenth of the total" {
  (loss, tenths) = each((1, 3), (50, 6), (100, 10), (900, 10))
  voyage = survey_of([(0, 1000), (10, Amount(-loss)), (69, Amount(loss))], goal: 1000)
  expect (cut_depth(carve(voyage, 56.0), voyage, 10) + 2) / 4 == tenths
}

// Returns where the dot is, as a turn clockwise from the top and a distance from the center.
fn polar(x: Int, y: Int) -> (F64, F64) {
  (right, up) = (F64(x) + 0.5, -(F64(y) + 0.5))
  turn = 0.25 - up.atan2(right) / tau
  (turn - turn.floor(), (right * right + up * up).sqrt())
}

// Returns the turn and the distance of each dot that's left bare, in a disc with a radius of 33.
fn gaps(voyage: Survey) -> List<(F64, F64)> {
  dots = carve(voyage, 33.0)
  var found = List<(F64, F64)>()
  for y in -33..33 {
    for x in -33..33 {
      if not dots.has((x, y)) { found.push(polar(x, y)) }
    }
  }

  found
}

// Returns how high the hatching reaches at this turn, as a share of the room that waves have. They
// rise from 7.6 dots to at most 24.4, a bare line of 1.2 lies on them, and calms end above that.
fn wave_at(bare: [(F64, F64)], turn: F64) -> F64 {
  on_ray = bare.filter(((at, far)) => far < 26.5 and (at - turn).abs() * tau * far < 1.0)
  top = on_ray.map(((_, far)) => far).max() else panic("the hole is bare")
  (top - 1.2 - 7.6) / (24.4 - 7.6)
}

// A wave is read to within a dot, of the 16.8 that the tallest has.
const one_dot = 1.0 / 16.8

test "each wave is as tall as its gains, whatever was lost that week" (
  gains: [u8; 4],
  loss: u8,
  stormy_week: u8,
) {
  log = List.filled_by(4, week => (week * 7, Amount(Int(gains[week]))))
  setback = (Int(stormy_week) % 4 * 7, Amount(-Int(loss)))
  bare = gaps(survey_of(log + [setback], goal: 5000, today: 27))
  tallest = F64(max(gains.max() else 0, 1))
  for week, gain in gains {
    expect (wave_at(bare, (F64(week) + 0.5) / 4.0) - F64(gain) / tallest).abs() <= one_dot
  }
}

// A stone's caption gives this share, for when a gash has taken that wave.
test "the tallest wave reaches about two thirds of the way from the hole to the rim" {
  bare = gaps(survey_of([(0, 10), (7, 70), (14, 10), (21, 10)], today: 27)).map(((_, far)) => far)
  hole_edge = bare.filter(far => far < 7.5).max() else panic("there's a hole")

  // A bare line of 1.2 dots lies on the wave.
  crest = (bare.filter(far => far < 33.0).max() else panic("there's a wave")) - 1.2
  expect ((crest - hole_edge) / (33.0 - hole_edge) - 2.0 / 3.0).abs() <= 0.03
}

test "merged waves keep their place on the rim, and so does a shorter last one" {
  // These 35 weeks make 17 waves of two weeks, and one of a single week.
  bare = gaps(survey_of([(0, 1), (140, 30), (147, 30), (244, 30)]))
  expect (wave_at(bare, 21.0 / 35.0) - 1.0).abs() <= one_dot
  expect (wave_at(bare, 34.5 / 35.0) - 0.5).abs() <= one_dot
  expect wave_at(bare, 14.0 / 35.0).abs() <= one_dot
}

test "a calm's notch covers its own weeks, and no others" {
  bare = gaps(survey_of([(0, 1), (7, 1), (14, 1), (21, 1), (28, 1), (49, 95)]))
  notch = bare.filter(((_, far)) => 28.0 < far < 31.0).map(((turn, _)) => turn * 56.0)
  expect notch.min()?.round() == 35.0 and notch.max()?.round() == 49.0
}
