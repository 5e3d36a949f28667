import ./helpers { Sample, fits, log_of, read_sea, survey_of, words_of }

fn forecast(voyage: Survey) -> Text {
  var page = Page.new(80)
  draw(edit page, voyage)
  words_of(page)
}

test "each pace gives its own landfall, and idle days count against it" {
  text = forecast(survey_of([(0, 40), (10, -10), (41, 20)], today: 69))
  expect text.contains("A the whole voyage 5 24 May 2026, in 70 days")
  expect text.contains("B the last 4 weeks 0 never, at this pace")
  expect text.contains("C with no more storms 6 13 May 2026, in 59 days")
}

test "a young voyage's forecast admits that it's a guess" {
  expect forecast(survey_of([(0, 1)])).contains("With 1 day to go by")
}

test "only a voyage that's under way has a forecast" {
  expect forecast(survey_of([])) fails Refusal { .. }
  expect forecast(survey_of([(0, 100)])) fails Refusal { .. }
}

test "any voyage at sea has a forecast that fits" (samples: List<Sample>, extra: u8) {
  voyage = survey_of(log_of(samples), goal: 50_000, today: 0)
  if voyage.entries.is_empty() or voyage.fate is not :at_sea { return }
  var page = Page.new(20 + Int(extra))
  draw(edit page, voyage)
  expect fits(page)
}

// It falls from 80 to -20 on day 14, climbs to 50 on day 28, and is still there on day 49. At its
// whole pace, it lands on day 149.
fn wayward() -> Survey {
  survey_of([(0, 80), (14, -70), (14, -30), (28, 70)], goal: 150, today: 49)
}

test "the forecast's lines are true to its axis, at any width" {
  var page = Page.new(each(50, 80, 200))
  draw(edit page, wayward())
  text = page.render(:plain)
  picture = read_sea(text)
  expect picture.step == 20

  // Each dot upward is then 5 pages, and 149 days take up all but a margin.
  xs = [7, 14, 21, 40, 49, 119].map(day => 16 + day * (page.width * 2 - 21) / 149)
  totals = xs.map(x => picture.dots.filter(dot => dot.0 == x).map(dot => dot.1 * 5).sorted())
  wake = totals.map(column => column.filter(total => total != 150))
  expect wake[0] == [80]
  expect wake[1] == List.filled_by(21, index => index * 5 - 20)
  expect wake[2] == [-20] and wake[3] == [50]
  expect picture.dots.count(dot => dot.1 * 5 == 150) >= page.width / 2

  raft = text.lines().first_where(line => line.contains("◆")) else panic("the raft is marked")
  expect raft.contains(" 60┤") and raft.char_list().find('◆') == xs[4] / 2

  // By day 119 the other paces have landed, and the whole voyage's has made 70 more.
  ahead = picture.dots.filter(dot => (dot.0 - xs[5]).abs() <= 1 and dot.1 * 5 != 150)
  expect not ahead.is_empty() and ahead.all(dot => (dot.1 * 5 - 120).abs() <= 5)
}

test "the forecast gives its dates, and what remains" {
  text = forecast(wayward())
  expect text.contains("╵5 Jan 2026 ╵now 3 Jun 2026╵")
  expect text.contains("From 23 Feb 2026, there are 100 pages to go.")
}

test "a pace isn't written as slower than the one that gave its date" {
  // At 23.33 a week, the 39,990 pages that are left would take 11,999 days.
  expect forecast(survey_of([(0, 10)], goal: 40_000, today: 2))
    .contains("23.34 12 Nov 2058, in 11,997 days")

  // At 0 a week, they would take for ever.
  expect forecast(survey_of([(0, 0.001)], goal: 1, today: 27)).contains("the whole voyage 0.001 ")
}

test "the narrowest forecast has a date at each end" {
  var page = Page.new(20)
  draw(edit page, survey_of([(20, 50)], today: 69))
  expect words_of(page).contains("╵2026-01-25 4 May 2026╵")
}

// Returns a voyage that's at sea and has an entry, with its forecast at a drawn width.
fn drawn(samples: [Sample], short_by: u8, today: u8, extra: u8) -> (Survey, Page) {
  log = log_of(samples) + [(Int(today) / 2, 1)]
  goal = max(log.sum(((_, amount)) => amount), 0) + Amount(Int(short_by) + 1)
  voyage = survey_of(log, goal, today)
  var page = Page.new(20 + Int(extra) / 4)
  draw(edit page, voyage)
  (voyage, page)
}

test "at any width, both ends of the forecast's time scale are dated" (
  samples: List<Sample>,
  short_by: u8,
  today: u8,
  extra: u8,
) {
  (voyage, page) = drawn(samples, short_by, today, extra)
  (text, first) = (words_of(page), voyage.span.first)
  expect text.contains("╵{calendar.in_words(first)}") or text.contains("╵{calendar.iso(first)}")
  expect text.contains("{calendar.in_words(first + plot_for(voyage, reckon(voyage), 2).days)}╵")
}

test "the narrowest forecast doesn't hide the worst setback" {
  // Its fall is just where the goal's label goes.
  var page = Page.new(20)
  draw(edit page, survey_of([(0, 99), (7, -5), (8, 5)], today: 94))
  expect read_sea(page.render(:plain)).worst_column is not none
  expect words_of(page).contains("which took 5 pages")
}

test "at any width, the forecast marks the worst setback on its day, and tells it" (
  samples: List<Sample>,
  short_by: u8,
  today: u8,
  extra: u8,
) {
  (voyage, page) = drawn(samples, short_by, today, extra)
  worst = voyage.worst() else {
    expect not words_of(page).contains("▲")
    return
  }

  expect words_of(page).contains("which took {amounts.exact(worst.loss)} pages")
  expect read_sea(page.render(:plain)).worst_column == column_of(worst.eye.day(), voyage, page)
}

// Returns the printed column of a day, going by the ticks at the two ends of the time scale.
fn column_of(day: Day, voyage: Survey, page: Page) -> Int {
  lines =
    page.render(:plain).lines().filter(line => line.contains("╵")).map(line => line.char_list())
  right = lines.filter_map(line => line.find_last_where(char => char == '╵')).max()
    else panic("the time scale has ticks")
  days = plot_for(voyage, reckon(voyage), 2).days
  8 + (day - voyage.span.first) * ((right - 8) * 2 + 1) / days / 2
}

test "three paces that land at once each keep their letter" {
  var page = Page.new(30)
  draw(edit page, survey_of([(0, 99), (28, -5), (29, 5)], today: 94))
  expect words_of(page).contains("◆ABC")
}

test "at any width, the raft and each pace's letter are in the picture" (
  samples: List<Sample>,
  short_by: u8,
  today: u8,
  extra: u8,
) {
  (voyage, page) = drawn(samples, short_by, today, extra)
  plotted = page.render(:plain).lines().filter_map(line => line.cut_text("┤").1).join("")
  expect plotted.count("◆") == 1
  for outlook in reckon(voyage) { expect plotted.count(outlook.letter) == 1 }
}

test "an entry that's dated ahead doesn't move today" {
  // Today is 5 Jan, and the pace lands on 23 Apr, a day after the last entry.
  text = forecast(survey_of([(0, 49), (107, 50.5)], today: 0))
  expect text.contains("23 Apr 2026, in 108 days")
}

test "whatever the entries' dates, the forecast counts from today" (
  samples: List<Sample>,
  short_by: u8,
  offset: u8,
  extra: u8,
) {
  (voyage, page) = drawn(samples, short_by, offset, extra)
  today = helpers.day(offset).day_number()
  for outlook in reckon(voyage) {
    :on(day) = outlook.landfall else continue
    expect words_of(page).contains("{calendar.in_words(day)}, in {(day - today).with_commas()} day")
  }

  before_now = page.render(:plain).lines().filter_map(line => match line.cut_text("╵now") {
    (before, some(_)) => some(before.char_count())
    else => none
  })

  for column in before_now { expect column == column_of(today, voyage, page) }
}

test "the recent pace covers four times the rhythm, once the voyage is longer than that" {
  log: List<(Int, Amount)> = [(0, 30), (1, 12)]
  expect not forecast(survey_of(log, today: 83, rhythm: 3)).contains("the last")
  expect forecast(survey_of(log, today: 84, rhythm: 3)).contains("B the last 12 weeks 1 ")
  expect forecast(survey_of(log, today: 85, rhythm: 3)).contains("B the last 12 weeks 0 never")
}
