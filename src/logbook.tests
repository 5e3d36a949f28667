import ./helpers { day, draft }

fn today() -> Date { day(9) }

fn novel() -> Voyage { Voyage { name: "Novel", goal: 100, unit: "pages" } }

test "entries are numbered as they're logged, whatever their dates" {
  var voyage = novel()
  voyage.log([draft(5, 10), draft(1, -2.5)], none, today())
  expect voyage.entries.map(entry => entry.number) == [1, 2]
  expect voyage.total() == 7.5
}

test "a name can't be used twice, however it's capitalized" {
  var book = Logbook { voyages: [novel()] }
  expect book.launch("NOVEL", 5, none, "km") fails Refusal { .. }
  expect book.voyages == [novel()]
}

test "amounts that cancel out still count toward the limit" {
  var book = Logbook { voyages: [novel()] }
  book.voyages[0].log([draft(0, amounts.most)], none, today())
  book.check_size()
  book.voyages[0].log([draft(0, -0.001)], none, today())
  expect book.check_size() fails Refusal { .. }
}

test "striking entries leaves the others and their numbers alone" {
  var voyage = novel()
  voyage.apply(:log(List.filled(4, draft(0, 1)), none), today())
  voyage.apply(:strike(2, 3), today())
  expect voyage.entries.map(entry => entry.number) == [1, 4]
  expect voyage.apply(:strike(2, 3), today()) fails Refusal { .. }
}

test "an import skips what's there, but keeps a true repeat" {
  var voyage = novel()
  same = draft(0, 5)
  voyage.apply(:import_sheet([same, same], none), today())
  voyage.apply(:import_sheet([same, same], none), today())
  expect voyage.total() == 10
  voyage.apply(:import_sheet([same, same, same, draft(0, 5, "again")], none), today())
  expect voyage.total() == 20
}

// There are few figures, so that entries often vie for a row.
type Figure = Int where 0 <= it <= 4
type Figures = List<Figure> where it.size <= 6
type History = List<Figure> where 1 <= it.size <= 3

test "an import skips as many rows as can be paired with entries, and the earliest that can" (
  histories: [History; 5],
  rows: Figures,
) {
  var voyage = novel()
  for index, history in histories {
    voyage.apply(:log([draft(0, Amount(history[0]))], none), today())
    for figure in history[1..] {
      voyage.apply(:amend(index + 1, Given { figure: Amount(figure) }), today())
    }
  }

  var wanted = List<Amount>()
  for index, is_skipped in helpers.are_skipped(rows, histories) {
    if not is_skipped { wanted.push(Amount(rows[index])) }
  }

  voyage.apply(:import_sheet(rows.map(figure => draft(0, Amount(figure))), none), today())
  expect voyage.entries[histories.size..].map(entry => Amount(entry.figure)) == wanted
}

data Balance { offset: Figure, figure: Figure }

fn Balance.draft(self) -> Draft { draft(@offset, Amount(@figure)) }

test "readings over several days give the same entries, newest first or oldest first" (
  logged: List<Balance>,
  amended: Figures,
  balances: List<Balance>,
  kind: ReadingKind,
) {
  var before = novel()
  before.apply(:log(logged.map(each => each.draft()), kind), today())
  for index, figure in amended.first_items(logged.size) {
    before.apply(:amend(index + 1, Given { figure: Amount(figure) }), today())
  }

  // The two rows that are added make sure of several days.
  rows = [Balance { offset: 0, figure: 0 }] + balances + [Balance { offset: 1, figure: 0 }]
  sheet = rows.sorted_by(row => row.offset).map(row => row.draft())
  var oldest_first = copy before, newest_first = copy before
  oldest_first.apply(:import_sheet(sheet, kind), today())
  newest_first.apply(:import_sheet(sheet.reversed(), kind), today())
  expect newest_first == oldest_first
}

test "only a sheet of readings that ends before it begins is taken from the bottom up" (
  first: Balance,
  between: List<Balance>,
  last: Balance,
  kind: ReadingKind?,
) {
  sheet = ([first] + between + [last]).map(row => row.draft())
  var imported = novel(), typed = novel()
  imported.apply(:import_sheet(sheet, kind), today())
  typed.apply(
    :log(
      if kind is not none and last.offset < first.offset { sheet.reversed() } else { sheet },
      kind,
    ),
    today(),
  )
  expect imported == typed
}

test "room is made for a row along a chain of any length" {
  // Each entry was moved back a day, so each has to move on to let the first day's row in.
  var voyage = novel()
  for index in 0..100_000 {
    earlier: List<Row> = [Row { date: day(index + 1), figure: 1, note: "" }]
    voyage.entries.push(Record { number: index + 1, date: day(index), figure: 1, earlier })
  }

  offsets = List.filled_by(99_999, index => index + 1) + [0, 100_000]
  voyage.apply(:import_sheet(offsets.map(offset => draft(offset, 1)), none), today())
  expect voyage.entries[100_000..].map(entry => entry.date) == [day(100_000)]
}

test "a day that's too early is refused for the latest entry that isn't dated ahead" {
  var voyage = helpers.voyage_of([(3, 1), (30, 1), (9, 0), (5, -1)])
  expect voyage.apply(:abandon(day(1)), day(each(9, 29))) fails Refusal {
    reason: "Novel has an entry on 2026-01-14, and can't be abandoned before then.",
  }
}

test "amounts that would overflow before a reading are refused, and never added up" {
  var book = Logbook { voyages: [novel()] }
  book.apply("Novel", :log([draft(1, 0)], each(ReadingKind.all)), today())
  book.apply("Novel", :import_sheet(List.filled(20, draft(0, amounts.most)), none), today())
  expect book.check_size() fails Refusal { .. }
}
