import ./helpers { Sample, dots_of, fits, log_of, survey_of, words_of }

test "at any width, the worst storm is marked on the rim" (samples: List<Sample>, extra: u8) {
  log = log_of(samples)
  voyage = survey_of(log + [(100, 100 - log.sum(((_, amount)) => amount))])
  var page = Page.new(20 + Int(extra) / 3)
  draw(edit page, voyage, 100)
  expect fits(page)

  // The caption has the mark too.
  expect words_of(page).count("▲") == if voyage.storms.is_empty() { 0 } else { 2 }
}

test "a small stone is enlarged, and says so" {
  var page = Page.new(80)
  draw(edit page, survey_of([(0, 100)]), 10_000)
  expect words_of(page)
    .contains("10,000 pages would be 54 columns across. This one is enlarged to 4 times its width.")
}

// Returns the number that follows these words.
fn number_after(text: Str, words: Str) -> Int? {
  rest = try text.cut_text(words).1
  rest.cut(' ').0.replace(",", "").to_int()
}

type Total = Int where 1 <= it <= 1_000_000_000

test "a stone is as wide as its caption says" (a: Total, b: Total, extra: u8) {
  (total, largest) = (min(a, b), max(a, b))
  var page = Page.new(20 + Int(extra) / 3)
  draw(edit page, helpers.landed("Novel", [(0, Amount(total))]), Amount(largest))

  caption = words_of(page)
  columns = number_after(caption, "{largest.with_commas()} pages would be ")
    else panic("the caption gives the scale")
  times = number_after(caption, "enlarged to ") else 1
  across = Set.of(dots_of(page.render(:plain).lines()).map(((x, _)) => x)).size

  // Each column is two dots, and each edge is within a dot.
  promised = F64(2 * columns * times) * (F64(total) / F64(largest)).sqrt()
  expect (F64(across) - promised).abs() <= 2.0
}

// Returns the turn, clockwise from the top, at which these words come nearest to the stone.
fn turn_of(page: Page, words: Str) -> F64? {
  text = page.render(:plain)
  lines = text.cut_text("Landed on").0.lines()
  dots = dots_of(lines)
  (center_x, center_y) = (middle(dots.map(dot => dot.0)), middle(dots.map(dot => dot.1)))
  row = try lines.find_where(line => line.contains(" {words}"))
  first = lines[row].cut_text(" {words}").0.char_count() + 1
  right = (center_x.clamp(F64(first * 2), F64((first + words.char_count()) * 2))) - center_x
  turn = right.atan2(center_y - F64(row * 4 + 2)) / tau
  turn - turn.floor()
}

fn middle(places: [Int]) -> F64 {
  (some(low), some(high)) = (places.min(), places.max()) else panic("there's a stone")
  F64(low + high + 1) / 2.0
}

// Says whether the turn falls on that day, or near enough for a label, on a rim of so many weeks.
fn is_on_day(turn: F64, offset: Int, weeks: Int) -> Bool {
  day = 1.0 / F64(weeks * 7)
  apart = turn - (F64(offset) + 0.5) * day
  (apart - apart.round()).abs() <= day / 2.0 + 0.02
}

test "each date on the rim stands where the carving puts that day" {
  (first, last) = (each(0..7), each(6, 20, 53, 300))
  var page = Page.new(80), labeled = 0
  draw(edit page, helpers.landed("Novel", [(first, 1), (last, 99)]), 100)
  for offset in 0..=last {
    turn = turn_of(page, calendar.day_and_month(helpers.day(offset).day_number())) else continue
    expect is_on_day(turn, offset, weeks: last / 7 + 1)
    labeled += 1
  }

  expect labeled >= 1 and (labeled == 8 or last < 300)
}

test "each storm's label stands at its eye" {
  log: List<(Int, Amount)> = [(0, 90), (9, -5), (45, -2), (50, -30), (55, -1), (76, 48)]
  var page = Page.new(80)
  draw(edit page, helpers.landed("Novel", log), 100)
  expect turn_of(page, "△ 1: -5") is some(turn) and is_on_day(turn, 9, weeks: 11)
  expect turn_of(page, "▲ 2: -33") is some(turn) and is_on_day(turn, 50, weeks: 11)
}

const uncut = "A gash cuts away any wave in its path. Uncut, the tallest reaches about two thirds of the way from the hole to the rim."

test "a stone whose gash has taken its tallest wave says how far that would reach" {
  var page = Page.new(80)
  draw(edit page, helpers.landed("Novel", [(0, 50), (282, -100), (283, 300), (1092, 50)]), 300)
  expect words_of(page).contains("the tallest is 300 pages.")
  expect page.render(:plain).lines().last_items(3) == [
    " 100 pages.",
    " A gash cuts away any wave in its path. Uncut, the tallest reaches about two",
    " thirds of the way from the hole to the rim.",
  ]
}

test "at any width, just the stones that have a storm give the waves' scale by the rim" (
  samples: List<Sample>,
  extra: u8,
) {
  log = log_of(samples)
  whole = log + [(100, 100 - log.sum(((_, amount)) => amount))]
  var page = Page.new(20 + Int(extra) / 3)
  draw(edit page, survey_of(whole), 100)
  expect words_of(page).ends_with(uncut) == whole.any(((_, amount)) => amount < 0)
}

test "the caption gives the scales of the waves and the cuts" {
  var page = Page.new(80)
  draw(edit page, helpers.landed("Novel", helpers.eventful), 112)
  expect words_of(page).ends_with(
    [
      "through the weeks of 2026-01-07 to 2026-03-12.",
      "The waves curl around the hole, one to each week, and the tallest is 40 pages.",
      "Each calm is a flat notch, 20% of the way to the hole.",
      "Each storm is a gash, 30% of the way for the least loss, and all the way for 17 pages.",
      uncut,
    ].join(" ")
  )
}

test "the caption says when the disc's weeks are merged" {
  // A radius of 14 dots has room for 14 waves, and this voyage lasts 15 weeks.
  var page = Page.new(20)
  draw(edit page, helpers.landed("Novel", [(0, 30), (7, 30), (98, 40)]), 100)
  expect words_of(page)
    .contains("one to each 2 weeks, apart from a shorter last one, and the tallest is 60 pages.")
}

test "at any width, the caption's waves account for every week" (last: u8, extra: u8) {
  var page = Page.new(20 + Int(extra) / 8)
  draw(edit page, helpers.landed("Novel", [(0, 1), (Int(last) * 2, 99)]), 100)

  caption = words_of(page)
  (weeks, in_each) = (Int(last) * 2 / 7 + 1, number_after(caption, "one to each ") else 1)
  expect caption.contains("a shorter last one") == (weeks % in_each != 0)
}
