// Helpers that the tests share.
import time { Date }
import unicode
import ./amounts { Amount }
import ./calendar { Span }
import ./logbook { Draft, Goal, Record, Rhythm, Row, Voyage }
import ./page { Page }
import ./survey { Survey }

// Returns the date this many days after Monday, January 5, 2026.
pub fn day(offset: Int) -> Date {
  Date.of(2026, 1, 5)?.plus_days(offset) else panic("the tests stay inside the calendar")
}

pub fn days(first: Int, last: Int) -> Span {
  Span { first: day(first).day_number(), last: day(last).day_number() }
}

pub fn draft(offset: Int, figure: Amount, note: Str = "", line: Int? = none) -> Draft {
  Draft { row: Row { date: day(offset), figure, note }, line }
}

// Returns a voyage with an entry for each pair of a day and an amount.
pub fn voyage_of(log: [(Int, Amount)], goal: Goal = 100) -> Voyage {
  var voyage = Voyage { name: "Novel", goal, unit: "pages" }
  for index, (offset, amount) in log {
    voyage.entries.push(Record { number: index + 1, date: day(offset), figure: amount })
  }

  voyage
}

fn last_day(log: [(Int, Amount)]) -> Int { log.map(((offset, _)) => offset).max() else 0 }

// Unless it's given, today is the day of the last entry.
pub fn survey_of(
  log: [(Int, Amount)],
  goal: Goal = 100,
  today: Int? = none,
  rhythm: Rhythm? = none,
) -> Survey {
  survey.of(Voyage { ..voyage_of(log, goal), rhythm }, day(today else last_day(log)).day_number())
}

// Returns a voyage that ended with its last entry, whatever its total above zero.
pub fn landed(name: Str, log: [(Int, Amount)], unit: Str = "pages") -> Survey {
  goal = Goal.of(log.sum(((_, amount)) => amount)) else panic("a stone's total is above zero")
  survey.of(Voyage { ..voyage_of(log, goal), name, unit }, day(last_day(log)).day_number())
}

// A log in which no two sums agree, so that a caption can't give the wrong one unnoticed. In 10
// weeks it wins 140 and loses 28. Its storms take 11 and 17, though the first has the heavier
// blow, and its calms last one week and two.
pub const eventful: List<(Int, Amount)> = [
  (2, 40),
  (8, -9),
  (10, -2),
  (15, 25),
  (30, 30),
  (37, -6),
  (38, -7),
  (44, -4),
  (46, 12),
  (66, 33),
]

// A generated entry. Its days are few enough for entries to share a week.
pub data Sample { offset: u8, amount: i16 }

pub fn log_of(samples: [Sample]) -> List<(Int, Amount)> {
  samples.map(sample => (Int(sample.offset), Amount(Int(sample.amount))))
}

// Says which rows an import skips, given all that each entry has ever held. It tries every way to
// pair them, and goes by the one with the most pairs, and then by the one with the earliest rows.
pub fn are_skipped<T: Equal + Copy>(rows: [T], entries: [List<T>]) -> List<Bool> {
  row = rows.first() else return []
  var ways: List<List<Bool>> = [[false] + are_skipped(rows[1..], entries)]
  for index, held in entries {
    if held.has(row) {
      ways.push([true] + are_skipped(rows[1..], entries[..index] + entries[index + 1..]))
    }
  }

  ways.max_by(way => (way.count(is_paired => is_paired), way[..])) else panic("there's always one")
}

// Returns the text's words, with one space between each and the next.
pub fn squeeze(text: Str) -> Text { text.words().list().join(" ") }

pub fn words_of(page: Page) -> Text { squeeze(page.render(:plain)) }

pub fn fits(page: Page) -> Bool {
  page.render(:plain).lines().all(line => unicode.display_width(line) <= page.width + 1)
}

// Reads the Braille dots back from printed lines, as (x, y).
pub fn dots_of(lines: [Str]) -> List<(Int, Int)> {
  places = [(0, 0), (0, 1), (0, 2), (1, 0), (1, 1), (1, 2), (0, 3), (1, 3)]
  var dots = List<(Int, Int)>()
  for row, line in lines {
    for column, char in line.char_list() {
      if not (0x2800 <= Int(char) <= 0x28ff) { continue }
      for bit, (x, y) in places {
        if ((Int(char) >> bit) & 1) == 1 { dots.push((column * 2 + x, row * 4 + y)) }
      }
    }
  }

  dots
}

// The sea's dots, as (x, height above the waterline), and the column of the worst storm's mark.
pub data SeaPicture { dots: List<(Int, Int)>, step: Amount, worst_column: Int? }

pub fn read_sea(text: Str) -> SeaPicture {
  lines = text.lines().filter(line => line.contains("┤"))
  zero = lines.find_where(line => line.contains(" 0┤")) else panic("the axis has a zero")

  // A flat sea may have no tick but its zero, and then any step reads it the same.
  tick = lines.get(if zero > 0 { zero - 1 } else { 1 }) else "1┤"
  label = tick.cut_text("┤").0.trim()
  digits = label.trim_suffix("k").trim_suffix("M")
  times = if label.ends_with("M") { 1_000_000 } else if label.ends_with("k") { 1000 } else { 1 }
  below = text.cut_text(lines[lines.size - 1]).1 else panic("that line came from the text")
  SeaPicture {
    dots: dots_of(lines).map(((x, y)) => (x, zero * 4 + 1 - y)),
    step: (amounts.read(digits) else panic("a label is a number")).abs() * times,
    worst_column: below.lines()[1].char_list().find('▲'),
  }
}
