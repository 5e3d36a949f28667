// A close look at one storm, or at any run of days, down to the entries.
import ./amounts { Amount }
import ./calendar { Day, Span, iso }
import ./ledger
import ./logbook { Refusal }
import ./page { Page }
import ./sea { Frame }
import ./survey { Storm, Survey }
import ./swell

pub type Target = worst | storm(Int) | days(Span)

const margin_days = 7  // This much is shown on each side of a storm.

pub fn draw(edit page: Page, voyage: Survey, target: Target) {
  match target {
    :worst => {
      worst = voyage.worst() else fail Refusal {
        reason: "No storm has touched {voyage.name}. To see any days up close, give two dates.",
      }

      draw_storm(edit page, voyage, worst)
    }
    :storm(number) => {
      storm = voyage.storms.first_where(storm => storm.number == number) else fail Refusal {
        reason: "{voyage.name} has no storm {number}. Type `storms` to list them.",
      }

      draw_storm(edit page, voyage, storm)
    }
    :days(span) => {
      shown = overlap(span.first, span.last, voyage.span)
        else fail Refusal { reason: "{voyage.name} only runs {voyage.span.text()}." }
      page.heading(voyage.name, shown.text())
      draw_days(edit page, voyage, shown)
    }
  }
}

fn overlap(first: Int, last: Int, span: Span) -> Span? {
  (from, to) = (max(first, span.first), min(last, span.last))
  if from <= to { Span { first: from, last: to } } else { none }
}

fn draw_storm(edit page: Page, voyage: Survey, storm: Storm) {
  shown = overlap(storm.span.first - margin_days, storm.span.last + margin_days, voyage.span)
    else panic("a storm is inside its voyage")
  page.heading("{voyage.name}, storm {storm.number} of {voyage.storms.size}", storm.span.text())
  draw_days(edit page, voyage, shown)

  before = total_at_onset(voyage, storm)
  ending = match regained(voyage, storm) {
    some(day) => "That ground was regained on {calendar.in_words(day)}."
    none => "That ground has not been regained."
  }

  page.blank()
  page.say(
    "The storm found the raft at {amounts.exact(before)}, and took {voyage.measure(storm.loss)} in {storm.span.days().with_noun("day", "days")}. {ending}",
    :storm,
  )
}

fn draw_days(edit page: Page, voyage: Survey, span: Span) {
  days = swell.of_days(voyage.entries, span, sea.room(page))
  sea.draw(edit page, voyage, days, Frame(page, [days], rows_up: 6))
  page.say(sea.legend([days], voyage.unit), :faint)
  page.blank()
  ledger.list_entries(edit page, voyage, span)
}

// Returns the total just before the storm's first setback.
fn total_at_onset(voyage: Survey, storm: Storm) -> Amount {
  onset = voyage.entries.find_where(entry => entry.amount < 0 and storm.span.has(entry.day()))
    else panic("a storm has a setback")
  voyage.entries[..onset].sum(entry => entry.amount)
}

// Returns the first day, after the storm's last setback, when the total was back where it had been.
fn regained(voyage: Survey, storm: Storm) -> Day? {
  wanted = total_at_onset(voyage, storm)
  end = voyage.entries.find_last_where(entry => entry.amount < 0 and storm.span.has(entry.day()))
    else panic("a storm has a setback")

  var total: Amount = 0
  for index, entry in voyage.entries {
    total += entry.amount
    if index >= end and total >= wanted { return entry.day() }
  }

  none
}
