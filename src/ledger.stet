// The plain tables that stand behind the pictures.
import ./amounts
import ./calendar { Span, iso }
import ./page { Column, Page }
import ./survey { Survey }

pub fn standing(voyage: Survey) -> Text {
  match voyage.fate {
    :at_sea => "at sea"
    :arrived(day) => "ashore {iso(day)}"
    :abandoned(day) => "abandoned {iso(day)}"
  }
}

pub fn progress(voyage: Survey) -> Text {
  "{amounts.exact(voyage.total)} of {voyage.measure(voyage.goal)}"
}

pub fn list_voyages(edit page: Page, voyages: [Survey]) {
  page.tabulate(
    [
      Column { title: "Voyage" },
      Column { title: "Total", align: :right },
      Column { title: "Goal" },
      Column { title: "Weeks", align: :right },
      Column { title: "Storms", align: :right },
      Column { title: "Now" },
    ],
    voyages.map(voyage => [
      voyage.name,
      amounts.exact(voyage.total),
      voyage.measure(voyage.goal),
      "{voyage.span.weeks()}",
      "{voyage.storms.size}",
      standing(voyage),
    ]),
  )
}

// Lists the entries of these days, each with the total that it left.
pub fn list_entries(edit page: Page, voyage: Survey, span: Span) {
  var total = voyage.total_before(span.first), rows = List<List<Text>>()
  for entry in voyage.entries {
    if not span.has(entry.day()) { continue }
    total += entry.amount
    rows.push([
      "#{entry.number}",
      "{entry.date}",
      amounts.signed(entry.amount),
      amounts.exact(total),
      entry.note,
    ])
  }

  if rows.is_empty() {
    page.say("Nothing is logged for {span.text()}.")
    return
  }

  page.tabulate(
    [
      Column { title: "Entry", align: :right },
      Column { title: "Date" },
      Column { title: "Amount", align: :right },
      Column { title: "Total", align: :right },
      Column { title: "Note" },
    ],
    rows,
  )
}
