import ./helpers { Sample, dots_of, fits, log_of, survey_of, words_of }

test "at any width, the worst storm is marked on the rim" (samples: List<Sample>, extra: u8) {
  log = log_of(samples)
  voyage = survey_of(log + [(100, 100 - log.sum(((_, amount)) => amount))])
  var page = Page.new(20 + Int(extra) / 3)
  draw(edit page, voyage, 100)
  expect fits(page)

  // The caption has the mark too.
  expect words_of(page).count("▲") == if voyage.storms.is_empty() { 0 } else { 2 }
}

test "a small stone is enlarged, and says so" {
  var page = Page.new(80)
  draw(edit page, survey_of([(0, 100)]), 10_000)
  expect words_of(page)
    .contains("10,000 pages would be 54 columns across. This one is enlarged to 4 times its width.")
}

// Returns the number that follows these words.
fn number_after(text: Str, words: Str) -> Int? {
  rest = try text.cut_text(words).1
  rest.cut(' ').0.replace(",", "").to_int()
}

type Total = Int where 1 <= it <= 1_000_000_000

test "a stone is as wide as its caption says" (a: Total, b: Total, extra: u8) {
  (total, largest) = (min(a, b), max(a, b))
  var page = Page.new(20 + Int(extra) / 3)
  draw(edit page, helpers.landed("Novel", [(0, Amount(total))]), Amount(largest))

  caption = words_of(page)
  columns = number_after(caption, "{largest.with_commas()} pages would be ")
    else panic("the caption gives the scale")
  times = number_after(caption, "enlarged to ") else 1
  across = Set.of(dots_of(page.render(:plain).lines()).map(((x, _)) => x)).size

  // Each column is two dots, and each edge is within a dot.
  promised = F64(2 * columns * times) * (F64(total) / F64(largest)).sqrt()
  expect (F64(across) - promised).abs() <= 2.0
}
