// Sets two voyages side by side, on the same scales wherever that's honest.
import ./amounts
import ./ledger
import ./logbook
import ./page { Column, Page }
import ./scale { Axis }
import ./sea { Frame }
import ./shore { Gauge }
import ./survey { Survey }
import ./swell

const wave_rows = 3

pub fn draw(edit page: Page, first: Survey, second: Survey) {
  pair = [first, second]
  is_one_unit = logbook.is_same_name(first.unit, second.unit)
  page.heading("{first.name} and {second.name}", "")
  draw_seas(edit page, pair, is_one_unit)

  if is_one_unit and pair.all(voyage => voyage.has_stone()) {
    gauge = Gauge(pair, (page.width / 2 - 3).clamp(12, 40))
    page.blank()
    shore.line_up(edit page, pair, gauge, :faint)
    gauge.explain(edit page, pair)
  }

  page.blank()
  page.tabulate(
    [Column { title: "" }, Column { title: first.name }, Column { title: second.name }],
    Fact.all.map(fact => [Text(fact.title), fact.about(first), fact.about(second)]),
  )

  if is_one_unit and first.total == second.total {
    page.blank()
    page.say("The totals are equal. What they cost is all that tells them apart.", :bright)
  }
}

// Both seas start at the left, and a week is as wide in one as in the other.
fn draw_seas(edit page: Page, pair: [Survey], is_one_unit: Bool) {
  (first, second) = swell.of_pair(pair[0], pair[1], sea.room(page))
  swells = [first, second]
  shared = Frame(page, swells, wave_rows)
  for index, voyage in pair {
    own = swells[index]
    axis = if is_one_unit {
      Axis.with_step(shared.axis.step, own.highest(), own.deepest())
    } else {
      Frame(page, [own], wave_rows).axis
    }

    page.blank()
    page.say("{voyage.name}, in {voyage.unit}", :bright)
    sea.draw(edit page, voyage, own, Frame { ..shared, axis })
  }

  page.blank()
  page.say(
    if is_one_unit {
      "Both seas have the same scales. {sea.legend(swells, pair[0].unit)}"
    } else {
      "Time has the same scale in both seas, but the units differ, so heights can't be compared. {sea.legend(swells, "amounts")}"
    },
    :faint,
  )
}

table Fact | title: Str {
  total    | "Total"
  fate     | "Now"
  weeks    | "Weeks"
  won      | "Won"
  lost     | "Lost"
  storms   | "Storms"
  worst    | "Worst setback"
  idle     | "Idle weeks"
}

fn Fact.about(self, voyage: Survey) -> Text {
  match self {
    :total => ledger.progress(voyage)
    :fate => ledger.standing(voyage)
    :weeks => voyage.span.weeks().with_commas()
    :won => amounts.exact(voyage.gained())
    :lost => amounts.exact(voyage.lost())
    :storms => voyage.storms.size.with_commas()
    :worst => voyage.worst().map(worst => amounts.exact(worst.loss)) else "none"
    :idle => voyage.idle_weeks().with_commas()
  }
}
