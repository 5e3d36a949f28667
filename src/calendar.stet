// Days as numbers, weeks from Monday to Sunday, and dates as captions write them.
import time { Date }

pub type Day = time.DayNumber

// A run of days, including both ends.
pub data Span { first: Day, last: Day } where first <= last

pub fn Span.days(self) -> Int { @last - @first + 1 }
pub fn Span.has(self, day: Int) -> Bool { @first <= day <= @last }

// The claims about storms, calms and waves rest on `has`, so this pins it to the span's ends.
claim every span: Span {
  span.has(span.first)
    and span.has(span.last)
    and not span.has(span.first - 1)
    and not span.has(span.last + 1)
}

// Counts every week that the span touches.
pub fn Span.weeks(self) -> Int { (monday(@last) - monday(@first)) / 7 + 1 }

pub fn Span.text(self) -> Text {
  if @first == @last { iso(@first) } else { "{iso(@first)} to {iso(@last)}" }
}

// Returns the Monday on or before the day. Day 0 was a Thursday.
pub fn monday(day: Day) -> Int {
  claim day - 7 < result <= day, (result - 4) % 7 == 0

  day - (day + 3).floor_mod(7)
}

pub fn iso(day: Day) -> Text { "{Date.from_day_number(day)}" }

// Writes a day as in "5 Mar".
pub fn day_and_month(day: Day) -> Text {
  date = Date.from_day_number(day)
  "{date.day} {time.month_names[date.month - 1].first_bytes(3)}"
}

// Writes a day as in "5 Mar 2026".
pub fn in_words(day: Day) -> Text { "{day_and_month(day)} {Date.from_day_number(day).year}" }

expect in_words(0) == "1 Jan 1970"

test "a week starts on Monday" (day: Day) {
  if Day.of(monday(day)) is some(start) { expect Date.from_day_number(start).weekday() == 1 }
}
