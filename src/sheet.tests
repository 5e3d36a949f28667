import ./helpers { day }

test "a sheet may have a header, quotes, notes and blank rows" {
  expect parse(
    "\u{feff}Date,Pages,Note\r\n2026-01-05,\"1,200\"\r\n,,\r\n2026-01-06, -3 ,\"a,\nb\"\r\n"
  ) == [Draft { date: day(0), amount: 1200 }, Draft { date: day(1), amount: -3, note: "a, b" }]
  expect parse("2026-01-05\t2.5\n") == [Draft { date: day(0), amount: 2.5 }]
}

test "a doubtful row refuses the sheet, and is named by its line" {
  row = each(
    "2026-01-05",
    "2026-13-01,1",
    "2026-01-05,x",
    "2026-01-05,1,200",
    "2026-01-05,1,a,b",
    "a,b",
  )
  drafts = parse("2026-01-04,1\n{row}\n") catch refusal {
    expect refusal.reason.contains("line 2")
    return
  }

  panic("it was read as {drafts}")
}

test "an amount isn't cut at its comma, or taken for a thousand times more or less" {
  text = each(
    "2026-01-05,1,200 car repair",
    "date,amount,note\n2026-01-04,5\n2026-01-05,1,200",
    "Datum;km\n2026-01-05;42,195",
    "Datum;Euro\n2026-01-05;1.500",
  )
  expect parse(text) fails Refusal { .. }
}
