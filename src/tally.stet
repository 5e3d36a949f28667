// Puts a voyage's records in order, and works out the amount that each one counts as.
import time { Date }
import ./amounts { Amount, Bounded }
import ./logbook { EntryNumber, Record }

// A record, with the amount by which it moved the total.
pub data Entry { number: EntryNumber, date: Date, amount: Bounded, note: Text }

pub spec fn Entry.record(self) -> Record {
  Record { number: @number, date: @date, figure: @amount, note: @note }
}

pub fn Entry.gain(self) -> Amount { max(@amount, 0) }
pub fn Entry.loss(self) -> Amount { max(-@amount, 0) }

// The other claims speak of gains and losses, so this ties those to the entry's amount.
claim every entry: Entry {
  entry.gain() - entry.loss() == entry.amount and min(entry.gain(), entry.loss()) == 0
}

pub fn Entry.day(self) -> time.DayNumber { @date.day_number() }

// A day's records stay in the order that they were logged, which is that of their numbers.
pub fn by_date(records: [Record]) -> List<Record> { records.sorted_by(record => record.day()) }

pub fn entries_of(records: [Record]) -> List<Entry> {
  var entries = List<Entry>()
  for record in take by_date(records) {
    Record { number, date, figure, note } = take record
    entries.push(Entry { number, date, amount: figure, note })
  }

  entries
}
