// Helpers that the tests share.
import time { Date }
import unicode
import ./amounts { Amount }
import ./calendar { Span }
import ./logbook { Entry, Goal, Voyage }
import ./page { Page }
import ./survey { Survey }

// Returns the date this many days after Monday, January 5, 2026.
pub fn day(offset: Int) -> Date {
  Date.of(2026, 1, 5)?.plus_days(offset) else panic("the tests stay inside the calendar")
}

pub fn days(first: Int, last: Int) -> Span {
  Span { first: day(first).day_number(), last: day(last).day_number() }
}

// Returns a voyage with an entry for each pair of a day and an amount.
pub fn voyage_of(log: [(Int, Amount)], goal: Goal = 100) -> Voyage {
  var voyage = Voyage { name: "Novel", goal, unit: "pages" }
  for index, (offset, amount) in log {
    voyage.entries.push(Entry { number: index + 1, date: day(offset), amount })
  }

  voyage
}

pub fn survey_of(log: [(Int, Amount)], goal: Goal = 100, today: Int = 0) -> Survey {
  survey.of(voyage_of(log, goal), day(today).day_number())
}

// Returns a voyage that ended with its last entry, whatever its total above zero.
pub fn landed(name: Str, log: [(Int, Amount)], unit: Str = "pages") -> Survey {
  goal = Goal.of(log.sum(((_, amount)) => amount)) else panic("a stone's total is above zero")
  survey.of(Voyage { ..voyage_of(log, goal), name, unit }, day(0).day_number())
}

// A generated entry. Its days are few enough for entries to share a week.
pub data Sample { offset: u8, amount: i16 }

pub fn log_of(samples: [Sample]) -> List<(Int, Amount)> {
  samples.map(sample => (Int(sample.offset), Amount(Int(sample.amount))))
}

// Returns the page's words, with one space between each and the next.
pub fn words_of(page: Page) -> Text { page.render(:plain).words().list().join(" ") }

pub fn fits(page: Page) -> Bool {
  page.render(:plain).lines().all(line => unicode.display_width(line) <= page.width + 1)
}

// Reads the Braille dots back from printed lines, as (x, y).
pub fn dots_of(lines: [Str]) -> List<(Int, Int)> {
  places = [(0, 0), (0, 1), (0, 2), (1, 0), (1, 1), (1, 2), (0, 3), (1, 3)]
  var dots = List<(Int, Int)>()
  for row, line in lines {
    for column, char in line.char_list() {
      if not (0x2800 <= Int(char) <= 0x28ff) { continue }
      for bit, (x, y) in places {
        if ((Int(char) >> bit) & 1) == 1 { dots.push((column * 2 + x, row * 4 + y)) }
      }
    }
  }

  dots
}
