import ./helpers { Sample, fits, log_of, survey_of, voyage_of, words_of }
import ./logbook { Voyage }

fn compared(first: Survey, second: Survey, columns: Int = 80) -> Page {
  var page = Page.new(columns)
  draw(edit page, first, second)
  page
}

test "voyages in one unit share an axis, and others don't" {
  (large, small) = (survey_of([(0, 300)]), survey_of([(0, 30)]))
  expect words_of(compared(large, small)).count("100┤") == 2

  text = words_of(
    compared(large, survey.of(Voyage { ..voyage_of([(0, 30)]), unit: "km" }, small.span.last))
  )
  expect text.count("100┤") == 1 and text.contains("heights can't be compared")
}

test "at any width, both worst setbacks are given" (a: List<Sample>, b: List<Sample>, extra: u8) {
  (first, second) = (survey_of(log_of(a)), survey_of(log_of(b)))
  page = compared(first, second, 20 + Int(extra) / 3)
  expect fits(page)
  for voyage in [first, second] {
    worst = voyage.worst() else continue
    row = words_of(page).cut_text("Worst setback").1 else panic("that row is missing")
    expect row.cut_text("Idle").0.words().has(amounts.exact(worst.loss))
  }
}

test "a shorter last wave is owned up to, in whichever sea it is" {
  (even, odd) = (survey_of([(0, 1)], today: 83), survey_of([(0, 1)], today: 90))
  expect words_of(compared(even, even, 20)).contains("Each wave is 2 weeks:")
  expect words_of(compared(odd, even, 20)).contains("2 weeks, apart from a shorter last one")
  expect words_of(compared(even, odd, 20)).contains("2 weeks, apart from a shorter last one")
}

test "the table gives each voyage its own sums, at any width" {
  (first, second) = (survey_of(helpers.eventful, goal: 150), survey_of([(0, 60)], goal: 150))
  expect words_of(compared(first, second)).ends_with(
    [
      "Total 112 of 150 pages 60 of 150 pages Now at sea at sea Weeks 10 1 Won 140 60 Lost 28 0",
      "Storms 2 0 Worst setback 17 none Idle weeks 3 0",
    ].join(" ")
  )
  expect words_of(compared(first, second, 20))
    .contains("Won Novel 140 · Novel 60 Lost Novel 28 · Novel 0")
}

test "stones are only set side by side, or called equal, in one unit" {
  (small, large) = (helpers.landed("Tale", [(0, 30)]), helpers.landed("Epic", helpers.eventful))
  text = words_of(compared(small, large))
  expect text.contains("112 pages is 36 columns across") and not text.contains("are equal")
  expect words_of(compared(survey_of([(0, 112)]), large)).contains("The totals are equal.")

  apart = words_of(compared(helpers.landed("Walk", [(0, 112)], "km"), large))
  expect not apart.contains("columns across") and not apart.contains("are equal")
}
