// Puts a voyage's records in order, and works out the amount that each one counts as.
import time { Date }
import ./amounts { Amount, Bounded }
import ./logbook { EntryNumber, Reading, Record }

// A record, with the amount by which it moved the total.
pub data Entry {
  number: EntryNumber,
  date: Date,
  amount: Bounded,
  note: Text,
  figure: Bounded,
  reading: Reading?,
}

pub spec fn Entry.record(self) -> Record {
  Record { number: @number, date: @date, figure: @figure, note: @note, reading: @reading }
}

pub fn Entry.gain(self) -> Amount { max(@amount, 0) }
pub fn Entry.loss(self) -> Amount { max(-@amount, 0) }

// The other claims speak of gains and losses, so this ties those to the entry's amount.
claim every entry: Entry {
  entry.gain() - entry.loss() == entry.amount and min(entry.gain(), entry.loss()) == 0
}

pub fn Entry.day(self) -> time.DayNumber { @date.day_number() }

// A day's records stay in the order that they were logged, which is that of their numbers.
fn by_date(records: [Record]) -> List<Record> { records.sorted_by(record => record.day()) }

// Returns what the record counts as, if the entries before it come to `total`.
fn amount_after(total: Amount, record: Record) -> Amount {
  reading = record.reading else return record.figure
  match reading.kind {
    :total => record.figure - total
    :left => reading.goal - record.figure - total
  }
}

// The total that a reading sets, in thousandths.
spec fn total_set(reading: Reading, figure: Bounded) -> Int {
  if reading.kind is :left { reading.goal.units - figure.units } else { figure.units }
}

// The total after these records, taken in this order, in thousandths.
spec fn running_total(records: [Record]) -> Int {
  last = records.last() else return 0
  if last.reading is some(reading) { return total_set(reading, last.figure) }
  running_total(records[..records.size - 1]) + last.figure.units
}

// How far the total moves along these records, up and down together, in thousandths.
spec fn distance(records: [Record]) -> Int {
  claim result >= 0

  if records.is_empty() { return 0 }
  earlier = records[..records.size - 1]
  distance(earlier) + (running_total(records) - running_total(earlier)).abs()
}

pub spec fn total_of(records: [Record]) -> Int { running_total(by_date(records)) }

// The entries' amounts in thousandths, with their signs ignored.
pub spec fn bulk(records: [Record]) -> Int {
  claim result >= 0

  distance(by_date(records))
}

// The records have to be from a logbook whose size was checked.
pub fn entries_of(records: [Record]) -> List<Entry> {
  var entries = List<Entry>(), total: Amount = 0
  entries.reserve(records.size)
  for record in take by_date(records) {
    amount = amount_after(total, record)
    total += amount
    Record { number, date, figure, note, reading } = take record
    entries.push(Entry { number, date, amount, note, figure, reading })
  }

  entries
}

// Takes the records' amounts out of `room`, with their signs ignored, or returns none if they don't
// fit. It stops before any sum could overflow.
pub fn room_after(records: [Record], room: Amount) -> Amount? {
  var left = room
  for record in records {
    // Only a reading's amount depends on the order, so nothing is sorted until there is one.
    if record.reading is not none { return room_along(by_date(records), room) }
    left -= record.figure.abs()
    if left < 0 { return none }
  }

  left
}

fn room_along(records: [Record], room: Amount) -> Amount? {
  var left = room, total: Amount = 0
  for record in records {
    amount = amount_after(total, record)
    total += amount
    left -= amount.abs()
    if left < 0 { return none }
  }

  left
}
