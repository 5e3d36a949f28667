// The chart of a whole voyage, and its captions.
import ./amounts
import ./calendar
import ./horizon
import ./ledger
import ./page { Page }
import ./sea { Frame }
import ./survey { Storm, Survey }
import ./swell { Swell }

// Returns the waves that the chart shows on this page.
pub fn waves(page: Page, voyage: Survey) -> Swell {
  claim result.shows_all(voyage), sea.gutter + result.waves.size <= page.width

  swell.of_voyage(voyage, sea.room(page))
}

// The story can be left out, for a stone that follows to tell.
pub fn draw(edit page: Page, voyage: Survey, is_told: Bool = true) {
  page.heading(voyage.name, "{ledger.progress(voyage)} · {ledger.standing(voyage)}")
  horizon.draw(edit page, voyage)
  page.blank()
  if voyage.entries.is_empty() {
    page.say("The stone is lashed down and the sea is unwritten. `log 12` makes the first wave.")
    return
  }

  weeks = waves(page, voyage)
  sea.draw(edit page, voyage, weeks, Frame(page, [weeks]))
  page.blank()
  if is_told { tell(edit page, voyage) }
  ground = if voyage.total < min(voyage.farthest(), voyage.goal) {
    " × is distance that a storm took back."
  } else {
    ""
  }

  page.say("{sea.legend([weeks], voyage.unit)}{ground}", :faint)
}

// Tells the voyage's story. The words don't depend on the page's width.
pub fn tell(edit page: Page, voyage: Survey) {
  sums = "{voyage.measure(voyage.gained())} won and {amounts.exact(voyage.lost())} lost"
  weeks = voyage.span.weeks().with_noun("week", "weeks")
  left = amounts.exact(voyage.goal - voyage.total)
  page.say(match voyage.fate {
    :at_sea => "Out of harbor {weeks}, with {sums}. Yap lies {left} ahead."
    :arrived(day) => "Landed on {calendar.in_words(day)}. In {weeks} there were {sums}."
    :abandoned(_) => "Given to the sea after {weeks}, with {sums}. It is counted still."
  })

  if voyage.worst() is some(worst) {
    tell_worst(edit page, voyage, worst)

    // Many small setbacks can make a worse storm than one large one, which is then told too.
    heaviest = voyage.storms.min_by(storm => storm.eye.amount.units) else worst
    if heaviest.eye.amount < worst.eye.amount {
      blow = "{voyage.measure(heaviest.eye.loss())} on {heaviest.eye.date}"
      page.say("The heaviest single blow was {blow}, in storm {heaviest.number}.", :storm)
    }
  } else {
    page.say("No storm has touched it.")
  }

  if voyage.longest_calm() is some(calm) {
    idle = voyage.idle_weeks().with_noun("week", "weeks")
    page.say("The water lay flat for {idle} in all. The longest calm was {calm.text()}.", :water)
  }

  if voyage.rhythm > 1 {
    page.say("Its rhythm is {voyage.rhythm} weeks, so shorter lulls aren't calms.", :water)
  }
}

pub fn tell_worst(edit page: Page, voyage: Survey, worst: Storm) {
  note = if worst.eye.note.is_empty() { "" } else { ": “{worst.eye.note}”" }
  page.say(
    "▲ The worst setback was storm {worst.number}, which took {voyage.measure(worst.loss)} ({worst.span.text()}){note}.",
    :storm,
  )
}
