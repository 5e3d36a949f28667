// The plain tables that stand behind the pictures.
import ./amounts
import ./calendar { Span, iso }
import ./page { Column, Page }
import ./survey { Survey }
import ./swell { Swell }
import ./tally { Entry }

pub fn standing(voyage: Survey) -> Text {
  match voyage.fate {
    :at_sea => "at sea"
    :arrived(day) => "ashore {iso(day)}"
    :abandoned(day) => "abandoned {iso(day)}"
  }
}

pub fn progress(voyage: Survey) -> Text {
  "{amounts.exact(voyage.total)} of {voyage.measure(voyage.goal)}"
}

pub fn list_voyages(edit page: Page, voyages: [Survey]) {
  page.tabulate(
    [
      Column { title: "Voyage" },
      Column { title: "Total", align: :right },
      Column { title: "Goal" },
      Column { title: "Weeks", align: :right },
      Column { title: "Storms", align: :right },
      Column { title: "Now" },
    ],
    voyages.map(voyage => [
      voyage.name,
      amounts.exact(voyage.total),
      voyage.measure(voyage.goal),
      "{voyage.span.weeks()}",
      "{voyage.storms.size}",
      standing(voyage),
    ]),
  )
}

// Lists the entries of these days, each with the total that it left. The column of readings is
// only there if one is listed.
pub fn list_entries(edit page: Page, voyage: Survey, span: Span) {
  has_reading = voyage.entries.any(entry => entry.reading is not none and span.has(entry.day()))
  var total = voyage.total_before(span.first), rows = List<List<Text>>()
  for entry in voyage.entries {
    if not span.has(entry.day()) { continue }
    total += entry.amount
    var row: List<Text> = [
      "#{entry.number}",
      "{entry.date}",
      amounts.signed(entry.amount),
      amounts.exact(total),
      entry.note,
    ]
    if has_reading { row.insert(row.size - 1, reading_as_given(entry)) }
    rows.push(row)
  }

  if rows.is_empty() {
    page.say("Nothing is logged for {span.text()}.")
    return
  }

  var columns: List<Column> = [
    Column { title: "Entry", align: :right },
    Column { title: "Date" },
    Column { title: "Amount", align: :right },
    Column { title: "Total", align: :right },
    Column { title: "Note" },
  ]
  if has_reading {
    columns.insert(columns.size - 1, Column { title: "Reading" })
  }

  page.tabulate(columns, rows)
}

fn reading_as_given(entry: Entry) -> Text {
  reading = entry.reading else return ""
  "{reading.kind.name} {amounts.exact(entry.figure)}"
}

pub fn list_storms(edit page: Page, voyage: Survey) {
  page.heading("The storms of {voyage.name}", "{voyage.measure(voyage.lost())} lost")
  worst = voyage.worst() else {
    page.say("No storm has touched it.")
    return
  }

  page.tabulate(
    [
      Column { title: "Storm" },
      Column { title: "Days" },
      Column { title: "Lost", align: :right },
      Column { title: "Heaviest" },
    ],
    voyage.storms.map(storm => [
      "{if storm.number == worst.number { "▲" } else { "△" }} {storm.number}",
      storm.span.text(),
      amounts.exact(storm.loss),
      "#{storm.eye.number} {storm.eye.note}".trim(),
    ]),
  )
}

// Lists each wave of the chart, with the numbers of the entries that made it.
pub fn list_waves(edit page: Page, voyage: Survey, swell: Swell) {
  var numbers = List.filled(swell.waves.size, List<Int>())
  for entry in voyage.entries { numbers[swell.index_of(entry.day())].push(entry.number) }

  var total: amounts.Amount = 0, rows = List<List<Text>>()
  for index, wave in swell.waves {
    total += wave.gain - wave.loss
    rows.push([
      swell.span_of(index).text(),
      amounts.exact(wave.gain),
      amounts.exact(wave.loss),
      amounts.exact(total),
      ranges(numbers[index].sorted()),
    ])
  }

  page.heading("The waves of {voyage.name}", progress(voyage))
  page.tabulate(
    [
      Column { title: "Days" },
      Column { title: "Won", align: :right },
      Column { title: "Lost", align: :right },
      Column { title: "Total", align: :right },
      Column { title: "Entries" },
    ],
    rows,
  )
}

// Writes rising numbers briefly, as in "#1-3 #7".
fn ranges(numbers: [Int]) -> Text {
  var parts = List<Text>(), start = 0
  for index, number in numbers {
    if numbers.get(index + 1) == number + 1 { continue }
    parts.push(if start == index { "#{number}" } else { "#{numbers[start]}-{number}" })
    start = index + 1
  }

  parts.join(" ")
}

expect ranges([1, 2, 3, 7, 9, 10]) == "#1-3 #7 #9-10"
