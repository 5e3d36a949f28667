// Puts a voyage's records in order, and works out the amount that each one counts as.
import time { Date }
import ./amounts { Amount, Bounded }
import ./logbook { EntryNumber, Reading, Record, Row }

// A record, with the amount by which it moved the total.
pub data Entry {
  number: EntryNumber,
  date: Date,
  amount: Bounded,
  note: Text,
  figure: Bounded,
  reading: Reading?,
  earlier: List<Row>?,
}

pub spec fn Entry.record(self) -> Record {
  Record {
    number: @number,
    date: @date,
    figure: @figure,
    note: @note,
    reading: @reading,
    earlier: @earlier,
  }
}

pub fn Entry.gain(self) -> Amount { max(@amount, 0) }
pub fn Entry.loss(self) -> Amount { max(-@amount, 0) }

// The other claims speak of gains and losses, so this ties those to the entry's amount.
claim every entry: Entry {
  entry.gain() - entry.loss() == entry.amount and min(entry.gain(), entry.loss()) == 0
}

pub fn Entry.day(self) -> time.DayNumber { @date.day_number() }

// A day's records stay in the order that they were logged, which is that of their numbers.
fn by_date(records: [Record]) -> List<Record> {
  claim is_ordering(result, records)

  records.sorted_by(record => record.day())
}

// Says that these are the same records, by date, and within a day by number. Only a logbook that
// was edited by hand can have numbers that don't rise.
pub spec fn is_ordering(ordered: [Record], logged: [Record]) -> Bool {
  numbers_rise = every later in 0..logged.size {
    every earlier in 0..later { logged[earlier].number < logged[later].number }
  }

  is_permutation(ordered, logged) and every later in 0..ordered.size {
    every earlier in 0..later {
      (first, second) = (ordered[earlier], ordered[later])
      first.day() <= second.day()
        and if numbers_rise and first.day() == second.day() { first.number < second.number }
    }
  }
}

// Returns what the record counts as, if the entries before it come to `total`.
fn amount_after(total: Amount, record: Record) -> Amount {
  reading = record.reading else return record.figure
  match reading.kind {
    :total => record.figure - total
    :left => reading.goal - record.figure - total
  }
}

// The total that a reading sets, in thousandths.
spec fn total_set(reading: Reading, figure: Bounded) -> Int {
  if reading.kind is :left { reading.goal.units - figure.units } else { figure.units }
}

pub spec fn are_plain(records: [Record]) -> Bool {
  every record in records { record.reading is none }
}

// The total after these records, taken in this order, in thousandths.
spec fn running_total(records: [Record]) -> Int {
  claim if are_plain(records) { result == records.sum(record => record.figure.units) }

  last = records.last() else return 0
  if last.reading is some(reading) { return total_set(reading, last.figure) }
  running_total(records[..records.size - 1]) + last.figure.units
}

spec fn plain_bulk(records: [Record]) -> Int {
  claim result >= 0

  records.sum(record => if record.reading is none { record.figure.units.abs() } else { 0 })
}

// How far the total moves along these records, up and down together, in thousandths.
spec fn distance(records: [Record]) -> Int {
  claim result >= plain_bulk(records)
  claim if are_plain(records) { result == plain_bulk(records) }

  if records.is_empty() { return 0 }
  earlier = records[..records.size - 1]
  distance(earlier) + (running_total(records) - running_total(earlier)).abs()
}

pub spec fn total_of(records: [Record]) -> Int { running_total(by_date(records)) }

// The entries' amounts in thousandths, with their signs ignored.
pub spec fn bulk(records: [Record]) -> Int {
  claim result >= plain_bulk(records)
  claim if are_plain(records) { result == plain_bulk(records) }

  distance(by_date(records))
}

// Says that each plain entry counts as it was given, and that the running total at each reading is
// the one that it set.
pub spec fn are_true_to_figures(entries: [Entry]) -> Bool {
  every index, entry in entries {
    match entry.reading {
      none => entry.amount == entry.figure
      some(reading) =>
        entries[..index + 1].sum(each => each.amount.units) == total_set(reading, entry.figure)
    }
  }
}

// The records have to be from a logbook whose size was checked.
pub fn entries_of(records: [Record]) -> List<Entry> {
  claim is_ordering(result.map(entry => entry.record()), records)
  claim are_true_to_figures(result)
  claim result.sum(entry => entry.amount.units) == total_of(records)
  claim result.sum(entry => entry.amount.units.abs()) == bulk(records)

  spec ordered = by_date(records)
  var entries = List<Entry>(), total: Amount = 0
  entries.reserve(records.size)
  for done, record in take by_date(records) {
    invariant entries.map(entry => entry.record()) == ordered[..done]
    invariant total.units
      == entries.sum(entry => entry.amount.units)
      == running_total(ordered[..done])
    invariant entries.sum(entry => entry.amount.units.abs()) == distance(ordered[..done])
    invariant are_true_to_figures(entries)

    amount = amount_after(total, record)
    total += amount
    Record { number, date, figure, note, reading, earlier } = take record
    entries.push(Entry { number, date, amount, note, figure, reading, earlier })
  }

  entries
}

// Takes the records' amounts out of `room`, with their signs ignored, or returns none if they don't
// fit. It stops before any sum could overflow.
pub fn room_after(records: [Record], room: Amount) -> Amount? {
  require room >= 0
  claim if result is some(rest) {
    0 <= rest.units == room.units - bulk(records)
  } else {
    bulk(records) > room.units
  }

  var left = room
  for done, record in records {
    invariant are_plain(records[..done])
    invariant 0 <= left.units == room.units - plain_bulk(records[..done])

    // Only a reading's amount depends on the order, so nothing is sorted until there is one.
    if record.reading is not none { return room_along(by_date(records), room) }
    left -= record.figure.abs()
    if left < 0 { return none }
  }

  left
}

fn room_along(records: [Record], room: Amount) -> Amount? {
  require room >= 0
  claim if result is some(rest) {
    0 <= rest.units == room.units - distance(records)
  } else {
    distance(records) > room.units
  }

  var left = room, total: Amount = 0
  for done, record in records {
    invariant total.units == running_total(records[..done])
    invariant 0 <= left.units == room.units - distance(records[..done])

    amount = amount_after(total, record)
    total += amount
    left -= amount.abs()
    if left < 0 { return none }
  }

  left
}
