import ./helpers { Sample, day, days, log_of, survey_of }

test "setbacks within a week of each other are one storm, whatever order they were logged in" {
  found = survey_of([(17, -9), (0, 50), (9, -4), (2, -3), (5, 20)])
  expect found.storms.map(storm => (storm.number, storm.span, storm.loss, storm.eye.amount))
    == [(1, days(2, 9), 7, -4), (2, days(17, 17), 9, -9)]
  expect found.worst()?.number == 2
}

test "of two equal storms, the earlier is the worst" {
  expect survey_of([(0, -5), (30, -5)]).worst()?.number == 1
}

test "a calm is made of whole weeks, and runs on to today" {
  expect survey_of([(6, 1), (15, 0), (21, 1)], today: 40).calms == [days(7, 20), days(28, 34)]
  expect survey_of([(0, 1), (13, 1)], today: 19).calms == []
  expect survey_of([(0, 1)], today: 13).calms == [days(7, 13)]
}

test "a voyage arrives on the day that it last reached its goal" {
  expect survey_of([(0, 99.999)]).fate == :at_sea
  expect survey_of([(0, 100), (3, -1)]).fate == :at_sea

  found = survey_of([(0, 100), (3, -1), (4, 1), (9, 5)], today: 300)
  expect found.fate == :arrived(day(4).day_number())
  expect found.span == days(0, 9)
}

test "an empty voyage, or one that's dated ahead, still has a span" {
  expect survey_of([], today: 3).span == days(3, 3)
  expect survey_of([(50, 1)], today: 3).span == days(50, 50)
}

test "storms and calms match the entries, day by day" (samples: List<Sample>, earlier: u8) {
  today = each(260, Int(earlier))
  found = survey_of(log_of(samples), today: today)
  for storm in found.storms {
    expect storm.loss == found.entries.filter(e => storm.span.has(e.day())).sum(e => e.loss())
  }

  for week in 0..38 {
    span = days(week * 7, week * 7 + 6)
    is_inside = found.span.has(span.first) and found.span.has(span.last) and week * 7 + 6 <= today
    has_moved = found.entries.any(entry => span.has(entry.day()) and entry.amount != 0)
    expect found.calms.any(calm => calm.has(span.first)) == (is_inside and not has_moved)
  }
}

test "the lowest and the farthest are running totals, from zero" {
  found = survey_of([(0, 30), (1, -50), (2, 65), (3, -4)])
  expect found.lowest() == -20 and found.farthest() == 45
  expect survey_of([(0, -3)]).farthest() == 0 and survey_of([(0, 3)]).lowest() == 0
}

test "a calm stops at the last week that's over, however late the voyage ends" {
  today = each(-9, 12, 13, 19)
  calms: List<Span> = if today >= 13 { [days(7, 13)] } else { [] }
  sunk_ahead = Voyage { ..helpers.voyage_of([(0, 1)]), abandoned: day(900) }
  expect of(sunk_ahead, day(today).day_number()).calms == calms
  expect survey_of([(0, 1), (50, 1), (90, each(1, 98))], today: today).calms == calms
}

test "the calms are just the runs of idle weeks that are as long as the rhythm" (
  samples: List<Sample>,
  drawn: Rhythm,
) {
  rhythm: Rhythm = each(1, 2, 3, drawn)
  found = survey_of([(0, 1)] + log_of(samples), goal: amounts.most, today: 38 * 7, rhythm: rhythm)

  // Week 38 has only begun, so it ends the last run.
  var calms = List<Span>(), idle = 0
  for week in 1..=38 {
    if week < 38 and samples.all(sample => sample.offset / 7 != week or sample.amount == 0) {
      idle += 1
      continue
    }

    if idle >= rhythm { calms.push(days((week - idle) * 7, week * 7 - 1)) }
    idle = 0
  }

  expect found.calms == calms
}
