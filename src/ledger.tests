import ./crossing
import ./helpers { eventful, survey_of, words_of }

test "the storms are listed with their whole losses, and only the worst is marked" {
  var page = Page.new(80)
  list_storms(edit page, survey_of(eventful))
  expect words_of(page).ends_with(
    "28 pages lost Storm Days Lost Heaviest △ 1 2026-01-13 to 2026-01-15 11 #2 ▲ 2 2026-02-11 to 2026-02-18 17 #7"
  )
}

test "merged waves are listed with their days, their sums and their entries" {
  var page = Page.new(20)
  voyage = survey_of(eventful, goal: 150, today: 160)
  list_waves(edit page, voyage, crossing.waves(page, voyage))
  expect words_of(page).contains(
    [
      "Days 2026-01-07 to 2026-01-25 Won 65 · Lost 11 · Total 54 · Entries #1-4",
      "Days 2026-01-26 to 2026-02-15 Won 30 · Lost 13 · Total 71 · Entries #5-7",
      "Days 2026-02-16 to 2026-03-08 Won 12 · Lost 4 · Total 79 · Entries #8-9",
      "Days 2026-03-09 to 2026-03-29 Won 33 · Lost 0 · Total 112 · Entries #10",
    ].join(" ")
  )
}
