import ./helpers { days, survey_of, words_of }

fn zoomed(target: Target) -> Text {
  var page = Page.new(80)
  voyage =
    survey_of([(0, 30), (20, 10), (20, -15), (22, 1), (23, -5), (28, 25), (60, -2)], today: 70)
  draw(edit page, voyage, target)
  words_of(page)
}

test "the worst storm is shown by the day, with its entries and its recovery" {
  text = zoomed(:worst)
  expect text.contains("STORM 1 OF 2") and text.contains("Each wave is one day")
  expect text.contains("Note #2 2026-01-25 +10 40 #3 2026-01-25 -15 25 #4")
  expect text.ends_with(
    "found the raft at 40, and took 20 pages in 4 days. That ground was regained on 2 Feb 2026."
  )
}

test "a storm may not be over" { expect zoomed(:storm(2)).ends_with("has not been regained.") }

test "any days can be shown, as far as the voyage has them" {
  expect zoomed(:days(days(-9, 3))).contains("2026-01-05 to 2026-01-08")
  expect zoomed(:days(days(1, 3))).contains("Nothing is logged")
  expect zoomed(:days(days(80, 90))) fails Refusal { .. }
  expect zoomed(:storm(each(0, 3))) fails Refusal { .. }
}

test "merged days are labeled, and so is a shorter last wave" {
  var even = Page.new(20), odd = Page.new(20)
  voyage = survey_of([(0, 1)], today: 70)
  draw(edit even, voyage, :days(days(0, 29)))
  draw(edit odd, voyage, :days(days(0, 30)))
  expect words_of(even).contains("Each wave is 3 days:")
  expect words_of(odd).contains("Each wave is 3 days, apart from a shorter last one")
}

test "a long storm is shown whole, with a week on each side" {
  var page = Page.new(80)
  draw(
    edit page,
    survey_of([(2, 1), (3, 1), (10, -1), (17, -1), (24, -1), (31, 1), (32, 1)]),
    :worst,
  )
  numbers = words_of(page).words().filter(word => word.starts_with("#")).join(" ")
  expect numbers == "#2 #3 #4 #5 #6"
}
