// These tests read the printed picture back, as a person would.
import ./amounts
import ./helpers { Sample, fits, log_of, read_sea, survey_of, words_of }
import ./page { Columns }

fn chart(voyage: Survey, columns: Columns) -> Page {
  var page = Page.new(columns)
  draw(edit page, voyage)
  page
}

test "at any width, the worst setback is drawn, marked and told" (
  samples: List<Sample>,
  extra: u8,
) {
  voyage = survey_of(log_of(samples))
  worst = voyage.worst() else return
  page = chart(voyage, 20 + Int(extra) / 2)
  expect fits(page)
  expect words_of(page).contains("which took {amounts.exact(worst.loss)} pages")
  expect words_of(page).contains("{amounts.exact(voyage.total)} of 100 pages")

  picture = read_sea(page.render(:plain))
  column = picture.worst_column else panic("the worst storm has no mark")
  depth = -(picture.dots.filter(((x, _)) => x / 2 == column).map(((_, up)) => up).min() else 0)
  expect picture.step * depth >= worst.eye.loss() * 4
}

test "a tiny setback shows beside a huge gain in the same week" {
  picture = read_sea(
    chart(survey_of([(0, 90_000), (1, -0.001), (900, 1)]), each(20, 21, 80)).render(:plain)
  )
  expect picture.worst_column is not none
  expect picture.dots.any(((_, up)) => up < 0)
}

test "waves are as tall as the axis says, and an idle week is flat" {
  // Each of the four weeks gets 10 columns, after the margin and the gutter.
  picture = read_sea(chart(survey_of([(0, 50), (7, 10), (9, 10), (21, 40)]), 49).render(:plain))
  expect picture.step == 10
  for week, height in [20, 8, 0, 16] {
    expect picture.dots.filter(((x, _)) => (x - 16) / 20 == week).map(((_, up)) => up).max()
      == height
  }
}

test "the raft stands at the total" {
  text = chart(survey_of([(0, 75), (1, -25)]), 32).render(:plain)
  expect text.contains("┬≈≈≈≈≈≈≈≈≈◆×××××····┬")
}

test "the story is the same at every width" {
  voyage = survey_of([(0, 1234.5), (30, -77), (33, -1), (200, 9)], goal: 5000, today: 300)
  var narrow = Page.new(each(20..60)), wide = Page.new(1000)
  tell(edit narrow, voyage)
  tell(edit wide, voyage)
  expect words_of(narrow) == words_of(wide)
}

test "a voyage with nothing to show is still charted" {
  expect words_of(chart(survey_of([]), 80)).contains("the sea is unwritten")
  expect words_of(chart(survey_of([(0, 0)]), 80)).contains("0 pages won and 0 lost")
}

test "the heaviest entry is told even if it's outside the worst storm" {
  text = words_of(chart(survey_of([(0, -9), (30, -6), (31, -6)]), 20))
  expect text.contains("storm 2, which took 12 pages")
  expect text.contains("single blow was 9 pages on 2026-01-05, in storm 1.")
}

test "merged weeks are labeled, and so is a shorter last wave" {
  expect words_of(chart(survey_of([(0, 1)], today: 83), 20)).contains("Each wave is 2 weeks:")
  expect words_of(chart(survey_of([(0, 1)], today: 84), 20))
    .contains("2 weeks, apart from a shorter")
}

test "a loss of millions has an axis in millions" {
  picture = read_sea(chart(survey_of([(35, -8_000_001)]), 20).render(:plain))
  expect picture.step == 1_000_000 and picture.dots.map(((_, up)) => up).min() == -33
}

test "the story gives each sum its own name" {
  var page = Page.new(80)
  tell(edit page, survey_of(helpers.eventful, goal: 150))
  expect words_of(page)
    == [
      "Out of harbor 10 weeks, with 140 pages won and 28 lost. Yap lies 38 ahead.",
      "▲ The worst setback was storm 2, which took 17 pages (2026-02-11 to 2026-02-18).",
      "The heaviest single blow was 9 pages on 2026-01-13, in storm 1.",
      "The water lay flat for 3 weeks in all. The longest calm was 2026-02-23 to 2026-03-08.",
    ].join(" ")
}

test "a storm's label gives its whole loss, and only the first of two equals is the worst" {
  expect words_of(chart(survey_of(helpers.eventful), 80)).contains("△ storm 1: -11 ▲ storm 2: -17")
  expect words_of(chart(survey_of([(0, -5), (30, -5)], today: 60), 80))
    .contains("▲ storm 1: -5 △ storm 2: -5")
}

test "a cloud stands over each week that lost anything, and no other" {
  // Each of the four weeks gets 10 columns, as above.
  text = chart(survey_of([(0, 50), (7, 30), (8, -1), (21, -9)]), 49).render(:plain)
  lines = text.lines()
  top = lines.find_where(line => line.contains("┤")) else panic("there's an axis")
  clouds = helpers.dots_of(lines[top - 2..top])
  expect Set.of(clouds.map(((x, _)) => (x - 16) / 20)) == Set.of([1, 3])
}

test "the narrowest sea still has a date under it" {
  expect words_of(chart(survey_of([(20, 1)], today: 69), 20)).contains("╵2026-01-25")
}
