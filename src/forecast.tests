import ./helpers { Sample, fits, log_of, survey_of, words_of }

fn forecast(voyage: Survey) -> Text {
  var page = Page.new(80)
  draw(edit page, voyage)
  words_of(page)
}

test "each pace gives its own landfall, and idle days count against it" {
  text = forecast(survey_of([(0, 40), (10, -10), (41, 20)], today: 69))
  expect text.contains("A the whole voyage 5 24 May 2026, in 70 days")
  expect text.contains("B the last 4 weeks 0 never, at this pace")
  expect text.contains("C with no more storms 6 13 May 2026, in 59 days")
}

test "a young voyage's forecast admits that it's a guess" {
  expect forecast(survey_of([(0, 1)])).contains("With 1 day to go by")
}

test "only a voyage that's under way has a forecast" {
  expect forecast(survey_of([])) fails Refusal { .. }
  expect forecast(survey_of([(0, 100)])) fails Refusal { .. }
}

test "any voyage at sea has a forecast that fits" (samples: List<Sample>, extra: u8) {
  voyage = survey_of(log_of(samples), goal: 50_000)
  if voyage.entries.is_empty() or voyage.fate is not :at_sea { return }
  var page = Page.new(20 + Int(extra))
  draw(edit page, voyage)
  expect fits(page)
}
