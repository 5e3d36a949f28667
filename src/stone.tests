import ./helpers { Sample, fits, log_of, survey_of, words_of }

test "at any width, the worst storm is marked on the rim" (samples: List<Sample>, extra: u8) {
  log = log_of(samples)
  voyage = survey_of(log + [(100, 100 - log.sum(((_, amount)) => amount))])
  var page = Page.new(20 + Int(extra) / 3)
  draw(edit page, voyage, 100)
  expect fits(page)

  // The caption has the mark too.
  expect words_of(page).count("▲") == if voyage.storms.is_empty() { 0 } else { 2 }
}

test "a small stone is enlarged, and says so" {
  var page = Page.new(80)
  draw(edit page, survey_of([(0, 100)]), 10_000)
  expect words_of(page)
    .contains("10,000 pages would be 54 columns across. This one is enlarged to 4 times its width.")
}
