import ./amounts { Amount }
import ./helpers { day, draft }

test "a sheet may have a header, quotes, notes and blank rows" {
  expect parse(
    "\u{feff}Date,Pages,Note\r\n2026-01-05,\"1,200\"\r\n,,\r\n2026-01-06, -3 ,\"a,\nb\"\r\n"
  ) == [draft(0, 1200, line: 2), draft(1, -3, "a, b", line: 4)]
  expect parse("2026-01-05\t2.5\n") == [draft(0, 2.5, line: 1)]
}

test "a doubtful row refuses the sheet, and is named by its line" {
  row = each(
    "2026-01-05",
    "2026-13-01,1",
    "2026-01-05,x",
    "2026-01-05,1,200",
    "2026-01-05,1,a,b",
    "a,b",
  )
  drafts = parse("2026-01-04,1\n{row}\n") catch refusal {
    expect refusal.reason.contains("line 2")
    return
  }

  panic("it was read as {drafts}")
}

test "an amount isn't cut at its comma, or taken for a thousand times more or less" {
  text = each(
    "2026-01-05,1,200 car repair",
    "date,amount,note\n2026-01-04,5\n2026-01-05,1,200",
    "Datum;km\n2026-01-05;42,195",
    "Datum;Euro\n2026-01-05;1.500",
  )
  expect parse(text) fails Refusal { .. }
}

// The ways in which people and their spreadsheets write a row.
type Dialect = quoted | tabs | unquoted | decimal_comma
type Header = absent | two_columns | three_columns
type Thousandths = Int where -2_000_000_000 <= it <= 2_000_000_000

fn Dialect.row(self, cells: [Text]) -> Text {
  match self {
    :quoted => cells.map(cell => "\"{cell}\"").join(",")
    :tabs => cells.join("\t")
    :unquoted => cells.join(",")
    :decimal_comma => cells.join(";")
  }
}

test "however it's written, an amount is read as it was meant or else refused" (
  size: Thousandths,
  is_whole: Bool,
  is_grouped: Bool,
  note: Bool,
) {
  (dialect, header) = (each(Dialect.all), each(Header.all))
  meant = Amount.units(if is_whole { size / 1000 * 1000 } else { size })
  var written = amounts.exact(meant)
  if not is_grouped { written = written.replace(",", "") }
  if dialect is :decimal_comma {
    written = written.replace(",", "_").replace(".", ",").replace("_", ".")
  }

  var rows: List<List<Text>> = [["2026-01-04", "5"], ["2026-01-05", written]]
  if note { rows[1].push("car repair") }
  if note and dialect is :unquoted { rows[1] = ["2026-01-05", "{written} car repair"] }
  if header is :two_columns { rows.insert(0, ["date", "amount"]) }
  if header is :three_columns { rows.insert(0, ["date", "amount", "note"]) }

  drafts = parse(rows.map(row => dialect.row(row)).join("\n")) catch _ {
    // Only a sheet that leaves room for doubt may be refused.
    expect match dialect {
      :quoted | :tabs => false
      :unquoted => note or written.has(',')
      :decimal_comma => written.has(',') or written.has('.')
    }

    return
  }

  expect drafts.map(each => each.row.figure) == [5, meant]
}

test "a note may hold another sheet's separator" {
  note = each("cut a; kept b", "a|b")
  expect parse("2026-01-05,4,{note}") == [draft(0, 4, note, line: 1)]
}

type Mark = Int where 0 <= it <= 5
type Marks = List<Mark> where it.size <= 6

test "whatever its notes hold, a well-formed sheet is read in full" (
  first: Marks,
  others: List<Marks>,
  has_header: Bool,
) {
  var sheet = csv.Writer.for_programs(each(',', ';', '\t', '|')), meant = List<Draft>()
  if has_header { sheet.write_row(["date", "amount", "note"]) }

  var line = 1 + Int(has_header)
  for index, marks in [first] + others {
    note = "a{marks.map(mark => [",", ";", "\t", "|", "\"", "\n"][mark]).join("b")}c"
    sheet.write_row(["{day(index)}", "{index}", note])
    meant.push(draft(index, Amount(index), helpers.squeeze(note), line: line))
    line += 1 + note.count("\n")
  }

  expect parse(sheet.take_text()) == meant
}
