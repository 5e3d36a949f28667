import ./helpers { Sample, days, log_of, survey_of }

test "a week's gains and losses stand side by side" {
  voyage = survey_of([(2, 30), (6, -4), (7, 5), (21, 1)], today: 22)
  swell = of(voyage.entries, voyage.span, :weekly, 7)
  expect swell.waves == [Wave { gain: 30, loss: 4 }, Wave { gain: 5 }, Wave {}, Wave { gain: 1 }]
  expect swell.span_of(0) == days(2, 6) and swell.span_of(3) == days(21, 22)
}

test "weeks are only merged when they don't fit" {
  expect Grain.weekly.stride(days(6, 69), 10) == 7
  expect Grain.weekly.stride(days(6, 70), 10) == 14
}

test "at any width, the waves fit and add up" (samples: List<Sample>, spare: u8, grain: Grain) {
  voyage = survey_of(log_of(samples))
  room = Int(spare) + 1
  swell = of(voyage.entries, voyage.span, grain, grain.stride(voyage.span, room))
  expect swell.waves.size <= room
  expect swell.waves.sum(wave => wave.gain - wave.loss) == voyage.total
  for index, wave in swell.waves {
    entries = voyage.entries.filter(entry => swell.span_of(index).has(entry.day()))
    expect wave.gain - wave.loss == entries.sum(entry => entry.amount)
  }
}
