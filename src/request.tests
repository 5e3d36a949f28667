import ./amounts { Amount }
import ./helpers { day, days, draft }

fn meaning_of(line: Str) -> Meaning { parse(line, day(9), _ => false) }

fn typed(line: Str) -> Request {
  request = meaning_of(line).request
  if request is :refused(refusal) { fail refusal }
  request
}

fn logged(name: Str, offset: Int, amount: Bounded, note: Str = "", line: Int? = none) -> Request {
  :change(name, :log([draft(offset, amount, note, line)], none))
}

test "an entry can be typed in several ways" {
  expect typed("log 12") == logged("", 9, 12)
  expect typed("2026-01-05 -3 cut Ann's scene") == logged("", 0, -3, "cut Ann's scene")
  expect typed("LOG my novel 1,200 2026-01-06") == logged("my novel", 1, 1200)
  expect typed("2026-01-06,4,a note") == logged("", 1, 4, "a note", line: 1)
  expect typed("add 5k yesterday 2.5 wet") == logged("5k", 8, 2.5, "wet")
}

test "a name is the words before the goal" {
  sign = Sign { currency: :dollars, written: "$9,000" }
  expect typed("new \"Car loan\" $9,000") == :launch("Car loan", 9000, sign, "dollars")
  expect typed("new Walk 80 nautical miles") == :launch("Walk", 80, none, "nautical miles")
}

test "the other commands are read" {
  expect typed("  # a comment") == :nothing
  expect typed("strike novel #3-5") == :change("novel", :strike(3, 5))
  expect typed("quit") == :quit and typed("quit smok") == :other("quit smok")
  expect typed("goal 9") == :change("", :goal(9, none))
  expect typed("zoom Novel storm 2") == :view("Novel", :zoom(:storm(2)))
  expect typed("zoom today to 2026-01-05") == :view("", :zoom(:days(days(0, 9))))
  expect typed("width 40") == :width(40)
  expect typed("width auto") == :width(none)
}

test "a doubtful line is refused" {
  line = each(
    "log",
    "log 2026-01-05",
    "log 2026-02-30 1",
    "log 1 5/1/2026",
    "log 1,5",
    "new 400",
    "new X 0",
    "new Run 2027 500 km",
    "strike",
    "strike 1.5",
    "amend -1 5",
    "amend +9 2",
    "amend 1.5 5",
    "amend #1-2 5",
    "amend today 5",
    "amend 99999999999999999999 5",
    "goal -1",
    "raise today Walk",
    "erase Novel 2",
    "width 19",
  )
  expect typed(line) fails Refusal { .. }
}

test "no line makes the reader panic" (line: Text) { _ = meaning_of(line) }

test "only a line that may name a voyage leaves the open one" {
  leaving = each("new", "show 2027", "zoom Walk storm 9", "goal Walk", "Wlak", "lgo 5")
  expect meaning_of(leaving).leaves_voyage

  staying =
    each("", "# Walk", "1,5", "2026-01-05,x", "log 1,5", "show", "zoom storm 9", "compare Walk")
  expect not meaning_of(staying).leaves_voyage
}

type Cents = Int where -2_000_000_000 <= it <= 2_000_000_000

test "an amount with spaces between its thousands is refused, and never cut short" (
  cents: Cents,
  is_whole: Bool,
) {
  (start, end) = (each("log ", "", "log Novel ", "today "), each("", " car repair", " today"))
  meant = Amount.units(if is_whole { cents / 100 * 1000 } else { cents * 10 })
  written = amounts.exact(meant).replace(",", each(" ", "\u{a0}", "\u{202f}"))
  if meant.abs() >= 1000 {
    expect typed("{start}{written.replace(".", each(".", ","))}{end}") fails Refusal { .. }
  } else {
    expect typed("{start}{written}{end}") is :change(_, :log(drafts, none))
      and drafts[0].row.figure == meant
  }
}

test "a date in words is refused, and its day is never logged as the amount" (
  date: Date,
  amount: u16,
) {
  month = time.month_names[date.month - 1]
  written = each(
    calendar.in_words(date.day_number()),
    calendar.day_and_month(date.day_number()),
    "{date.day.zero_pad(2)} {month.upper_ascii()}",
    "{date.day} {month.lower_ascii()} {date.year}",
  )
  expect typed("{each("log ", "", "log Novel ")}{written} {amount}") fails Refusal { .. }
}

test "any other note is kept, though it has a number or a month" {
  (amount, note) = each(
    ("1", "3rd"),
    ("1", "#200"),
    ("1", "-200"),
    ("1", "$200"),
    ("1", "10:30"),
    ("1", "... 200"),
    ("1", "of 200"),
    ("3", "Jan"),
    ("3", "Jan 5th"),
    ("3", "Sept 2026"),
    ("3", "Janet 2026"),
    ("0", "Jan 2026"),
    ("32", "Jan 2026"),
    ("+3", "Jan 2026"),
    ("-3", "Jan 2026"),
    ("$3", "Jan 2026"),
    ("3.0", "Jan 2026"),
  )
  :change("", :log(drafts, none)) =
    typed(each("log {amount} {note}", "today {amount} {note}")) else panic("it's an entry")
  expect drafts.map(each => (each.row.figure, each.row.note[..])) == [(parse_amount(amount), note)]
}

test "a date after the amount sets it apart from any note" {
  note = each("200", "Jan 2026")
  expect typed("log 3 yesterday {note}") == logged("", 8, 3, note)
}

test "a reading is read and refused just as an entry is" {
  kind = each(ReadingKind.all)
  rest = each(
    "0",
    "my novel -1,200 2026-01-06 a note",
    "yesterday $2.5 wet",
    "3 today 200 words",
    "",
    "Novel",
    "2026-01-05",
    "2026-02-30 1",
    "1,5",
    "8 000",
    "3 Jan 2026 40",
  )
  line = "{each(kind.name, kind.name.upper_ascii())} {rest}"
  expect meaning_of(line).leaves_voyage == meaning_of("log {rest}").leaves_voyage

  plain = typed("log {rest}") catch refusal {
    _ = typed(line) catch own {
      expect own.reason == refusal.reason.replace("`log ", "`{kind.name} ")
      return
    }

    panic("only the entry was refused")
  }

  :change(name, :log(drafts, none)) = plain else panic("it's an entry")
  expect typed(line) == :change(name, :log(drafts, kind))
}

test "an import is of readings only if a file's name follows the word" {
  expect typed("import left out.csv") == :import_file("out.csv", :left)
  expect typed("Import  TOTALS\t'my  counts.csv'") == :import_file("my  counts.csv", :total)
  expect typed("import totals left") == :import_file("left", :total)
  expect typed("import \"left out.csv\"") == :import_file("left out.csv", none)
  expect typed("import left \"\"") fails Refusal { .. }

  file = each("totals", "left", "left.csv", "leftover days.csv", "total pages.csv")
  expect typed("import {file}") == :import_file(file, none)
}

test "an amendment has just the date and the note that were typed" {
  (rest, given) = each(
    ("9", Given { figure: 9 }),
    ("200 a note", Given { figure: 200, note: "a note" }),
    ("today -9", Given { date: day(9), figure: -9 }),
    ("3 yesterday 200 words", Given { date: day(8), figure: 3, note: "200 words" }),
  )
  expect typed("Amend my novel {each("1", "#1")} {rest}") == :change("my novel", :amend(1, given))
  expect typed("amend 1 {each("3 Jan 2026 40", "1,5", "2026-02-30 1")}") fails Refusal { .. }
}

test "no view ignores a number or a date, however it's spelled" {
  word = each(
    "show",
    "open",
    "chart",
    "crossing",
    "stone",
    "disc",
    "forecast",
    "landfall",
    "storms",
    "waves",
    "weeks",
    "entries",
    "Chart",
    "WEEKS",
  )
  start = "{word}{each("", " my novel")}"
  expect typed(start) is :view(_, _)

  value = each("3", "#3", "-1,5", "$5", "2026-01-05 2026-01-09", "Today", "yesterday", "2 weeks")
  _ = typed("{start} {value}") catch refusal {
    expect refusal.reason == "`{word}` takes no number or date. To look closer, use `zoom`."
    return
  }

  panic("`{value}` was ignored")
}

test "a command's other spellings mean the same" {
  (spelling, command) = each(
    ("?", "help"),
    ("exit", "quit"),
    ("q", "quit"),
    ("voyages", "list"),
    ("example", "examples"),
    ("demo", "examples"),
    ("shore examples", "examples"),
    ("seabed", "shore"),
    ("stones", "shore"),
    ("add 1", "log 1"),
    ("resume", "raise"),
    ("storm", "zoom"),
    ("open", "show"),
    ("crossing", "chart"),
    ("disc", "stone"),
    ("landfall", "forecast"),
    ("weeks", "waves"),
  )
  expect typed(spelling) == typed(command)
}
