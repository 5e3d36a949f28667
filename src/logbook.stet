// The record of every voyage, and the changes that can be made to it.
import json { Json }
import time { Date }
import unicode
import ./amounts { Amount, Bounded, Currency, Sign }
import ./pairing
import ./tally

pub type Goal = Amount where 0 < it <= amounts.most
pub type EntryNumber = Int where 1 <= it <= 1 << 48

// About how many weeks pass between a voyage's entries.
pub type Rhythm = Int where 1 <= it <= 52

// A reading's figure says where the total stood, or how much was left.
pub type ReadingKind = total | left

// What an entry holds, and what a sheet's line says. A figure is a number as it was given: the
// change itself for a plain entry, where one below zero is a setback, or a balance for a reading.
// What it moved the total by is its amount, which tally works out.
pub data Row { date: Date, figure: Bounded, note: Text }

pub Row is Json { figure as "amount" }

// A row that's yet to be logged. The rest is for checking it, and isn't saved.
pub data Draft {
  row: Row,
  sign: Sign? = none,
  line: Int? = none,  // If it came from a sheet, a refusal names this line.
}

// What a typed line says of an entry. A date or a note that was left out is none.
pub data Given { date: Date? = none, figure: Bounded, note: Text? = none, sign: Sign? = none }

// Returns the row, with this date and this note in place of any that were left out.
pub fn Given.row(self, date: Date, note: Str) -> Row {
  Row { date: @date else date, figure: @figure, note: @note else note }
}

pub data Reading {
  kind: ReadingKind,
  goal: Goal,  // This is the goal as it stood when the reading was logged.
}

// An entry as it's saved. Its row's fields stand beside the others, as they do in the file.
pub data Record {
  number: EntryNumber,
  date: Date,
  figure: Bounded,
  note: Text = "",
  reading: Reading? = none,
  earlier: List<Row>? = none,  // It held these before amendments. Until then, this isn't saved.
}

pub Record is Json { figure as "amount" }

pub data Voyage {
  name: Text,
  goal: Goal,
  unit: Text,
  abandoned: Date? = none,
  rhythm: Rhythm? = none,      // Until it's set, it counts as 1 and isn't saved.
  entries: List<Record> = [],  // These are in the order that they were logged.
}

pub data Logbook {
  voyages: List<Voyage> = [],
  last_changed: Text? = none,  // This names the voyage that was last begun or changed.
}

pub Logbook is Json { is_saved = true }

// Why a command wasn't carried out, as a sentence for the person who typed it.
pub data Refusal { reason: Text }

// One bad line refuses a whole sheet, so that it's never half logged.
pub fn refusal_of_sheet(line: Int, problem: Str) -> Refusal {
  Refusal { reason: "Nothing was logged: line {line} {problem}" }
}

pub fn Record.day(self) -> time.DayNumber { @date.day_number() }

pub fn Voyage.total(self) -> Amount { tally.entries_of(@entries).sum(entry => entry.amount) }

fn Record.row(self) -> Row { Row { date: @date, figure: @figure, note: @note } }

// The claims about logging and importing compare rows, so this says when an entry holds one.
claim every entry: Record, row: Row {
  (entry.row() == row)
    == (entry.date == row.date and entry.figure == row.figure and entry.note == row.note)
}

// Returns the rows that the entry matches in a sheet of this kind.
pub fn Record.rows(self, kind: ReadingKind?) -> List<Row> {
  claim every row: Row { result.has(row) == @matches(row, kind) }

  if @reading?.kind != kind { return [] }
  earlier = @earlier else return [@row()]
  earlier + [@row()]
}

// Says that the entry holds this row now, or held it before one of its amendments.
spec fn Record.has_held(self, row: Row) -> Bool {
  row == @row() or any was in @earlier else [] { was == row }
}

// A plain row only matches a plain entry, and a row of readings only a reading of its own kind.
pub spec fn Record.matches(self, row: Row, kind: ReadingKind?) -> Bool {
  @reading?.kind == kind and @has_held(row)
}

// Says that `after` is `before`, untouched, and then an entry for each draft.
spec fn is_logged(before: [Record], drafts: [Draft], after: [Record]) -> Bool {
  after.size == before.size + drafts.size
    and after[..before.size] == before
    and every index, draft in drafts { after[before.size + index].row() == draft.row }
}

// Says that these entries are all of this kind, and have held nothing else. Each reading keeps this
// goal, so that a later one can't move its total.
spec fn are_new(entries: [Record], kind: ReadingKind?, goal: Goal) -> Bool {
  every entry in entries {
    entry.reading?.kind == kind
      and entry.earlier is none
      and if entry.reading is some(reading) { reading.goal == goal }
  }
}

// Drafts with a kind are readings, and those with none are plain entries.
pub type Change =
  | log(List<Draft>, ReadingKind?)
  | import_sheet(List<Draft>, ReadingKind?)
  | amend(number: Int, given: Given)
  | strike(first: Int, last: Int)
  | goal(Goal, Sign?)
  | rhythm(Rhythm)
  | abandon(Date)
  | raise

// Says that the change, and nothing else, makes `after` of `before`.
spec fn is_changed(before: Voyage, change: Change, after: Voyage) -> Bool {
  (had, has) = (before.entries, after.entries)
  match change {
    :log(drafts, kind) => {
      after == Voyage { ..before, entries: has }
        and is_logged(had, drafts, has)
        and are_new(has[had.size..], kind, before.goal)
    }
    :import_sheet(drafts, kind) => {
      after == Voyage { ..before, entries: has }
        and is_imported(had, drafts, kind, has)
        and are_new(has[had.size..], kind, before.goal)
    }
    :amend(number, given) => {
      after == Voyage { ..before, entries: has }
        and before.find(number) is some(index)
        and has.size == had.size
        and has == had.with_item_at(index, has[index])
        and is_amended(had[index], given, has[index])
    }
    :strike(first, last) => {
      after == Voyage { ..before, entries: has }
        and has == had.filter(entry => entry.number < first or entry.number > last)
    }
    :goal(goal, _) => after == Voyage { ..before, goal }
    :rhythm(rhythm) => after == Voyage { ..before, rhythm }
    :abandon(date) => after == Voyage { ..before, abandoned: date }
    :raise => after == Voyage { ..before, abandoned: none }
  }
}

// Says that `after` is `before`, untouched, and then the drafts that are left over once as many as
// can be are paired with its entries.
spec fn is_imported(
  before: [Record],
  drafts: [Draft],
  kind: ReadingKind?,
  after: [Record],
) -> Bool {
  before.is_prefix_of(after) and any skipped: List<Row?> {
    pairing.is_largest(skipped, before, drafts, kind) and every row: Row {
      after.count(entry => entry.row() == row)
        == before.count(entry => entry.row() == row)
          + drafts.count(draft => draft.row == row)
          - skipped.count(each => each == row)
    }
  }
}

// Says that the entry has what was given, and is otherwise as it was. Its `reading` holds both its
// kind and the goal that it was first logged under. It still matches every row that it did.
spec fn is_amended(before: Record, given: Given, after: Record) -> Bool {
  after.number == before.number
    and after.reading == before.reading
    and after.figure == given.figure
    and after.date == (given.date else before.date)
    and after.note == (given.note else before.note)
    and every row: Row {
      after.has_held(row) == (before.has_held(row) or row == after.row())
    }
}

// Says whether the voyage has to accept the change. Only entry numbers running out can stop it
// then.
spec fn is_allowed(voyage: Voyage, change: Change, today: Date) -> Bool {
  match change {
    :log(drafts, kind) | :import_sheet(drafts, kind) => {
      voyage.abandoned is none and every draft in drafts {
        not is_foreign(draft.sign, voyage.unit) and not is_read_ahead(draft, kind, today)
      }
    }
    :amend(number, given) => {
      voyage.abandoned is none
        and not is_foreign(given.sign, voyage.unit)
        and voyage.find(number) is some(index)
        and not moves_reading_ahead(voyage.entries[index], given, today)
    }
    :strike(first, last) => any entry in voyage.entries { first <= entry.number <= last }
    :goal(_, sign) => not is_foreign(sign, voyage.unit)
    :rhythm(_) => true
    :abandon(date) => {
      voyage.abandoned is none
        and tally.total_of(voyage.entries) < voyage.goal.units
        and could_end_on(voyage, date.day_number(), today.day_number())
    }
    :raise => voyage.abandoned is not none
  }
}

// Says that the day has come, and that nothing has happened since. An entry that's dated after
// today hasn't happened.
spec fn could_end_on(voyage: Voyage, day: Int, today: Int) -> Bool {
  day <= today and every entry in voyage.entries { entry.day() <= day or entry.day() > today }
}

// Says that the sign is one currency's, and the unit is another.
spec fn is_foreign(sign: Sign?, unit: Str) -> Bool {
  sign is some(written) and any other in Currency.all {
    other != written.currency and other.name == unit.lower_ascii()
  }
}

spec fn is_read_ahead(draft: Draft, kind: ReadingKind?, today: Date) -> Bool {
  kind is not none and draft.row.date.day_number() > today.day_number()
}

spec fn moves_reading_ahead(entry: Record, given: Given, today: Date) -> Bool {
  entry.reading is not none
    and given.date is some(date)
    and date != entry.date
    and date.day_number() > today.day_number()
}

spec fn has_numbers_for(voyage: Voyage, change: Change) -> Bool {
  :log(drafts, _) | :import_sheet(drafts, _) = change else return true
  drafts.size <= 1 << 48 and every entry in voyage.entries { entry.number + drafts.size <= 1 << 48 }
}

fn Voyage.apply(edit self, change: Change, today: Date) {
  claim if succeeds {
    is_allowed(old self, change, today) and is_changed(old self, change, self)
  }

  claim if is_allowed(old self, change, today) and has_numbers_for(old self, change) { succeeds }
  claim if fails { self == old self }

  // Whatever the dates of its entries, a voyage that's at sea can be given up today.
  claim if change is :abandon(date) and date == today {
    succeeds == (old @abandoned is none and tally.total_of(old @entries) < (old @goal).units)
  }

  // Amending touches only the entry that's named, and no entry changes its number or its kind.
  claim if change is :amend(number, _) {
    @entries.size == (old @entries).size and every index, entry in old @entries {
      @entries[index].number == entry.number
        and @entries[index].reading == entry.reading
        and if entry.number != number { @entries[index] == entry }
    }
  }

  // Abandoning a voyage loses none of its entries.
  claim if change is :goal(_, _) | :rhythm(_) | :abandon(_) | :raise { @entries == old @entries }

  match change {
    :log(drafts, kind) => @log(drafts, kind, today)
    :import_sheet(drafts, kind) => @import_sheet(drafts, kind, today)
    :amend(number, given) => @amend(number, given, today)
    :strike(first, last) => @strike(first, last)
    :goal(goal, sign) => {
      @check_sign(sign)
      @goal = goal
    }
    :rhythm(rhythm) => @rhythm = rhythm
    :abandon(date) => @abandon(date, today)
    :raise => {
      if @abandoned is none { fail Refusal { reason: "{@name} isn't on the seabed." } }
      @abandoned = none
    }
  }
}

fn Voyage.check_afloat(self) {
  if @abandoned is not none {
    fail Refusal { reason: "{@name} rests on the seabed. Type `raise` to sail it again." }
  }
}

// Nothing is ever converted, so a voyage that's in one currency can't take another.
fn Voyage.check_sign(self, sign: Sign?, line: Int? = none) {
  claim fails == is_foreign(sign, @unit)

  given = sign else return
  if Currency.from_name(@unit.lower_ascii()) is some(own) and own != given.currency {
    problem = "is in {given.currency.name}, but {@name} is in {@unit}."
    if line is some(number) { fail refusal_of_sheet(number, problem) }
    fail Refusal { reason: "`{given.written}` {problem}" }
  }
}

fn check_reading_date(date: Date, today: Date, line: Int? = none) {
  claim fails == (date.day_number() > today.day_number())

  if date <= today { return }
  if line is some(number) { fail refusal_of_sheet(number, "is dated after today.") }
  fail Refusal { reason: "A reading can't be dated after today." }
}

// A foreign sign is named before a date, and of several the first.
fn Voyage.check_drafts(self, drafts: [Draft], kind: ReadingKind?, today: Date) {
  claim fails == any draft in drafts {
    is_foreign(draft.sign, @unit) or is_read_ahead(draft, kind, today)
  }

  for draft in drafts { @check_sign(draft.sign, draft.line) }
  if kind is none { return }
  for draft in drafts { check_reading_date(draft.row.date, today, draft.line) }
}

fn Voyage.log(edit self, drafts: [Draft], kind: ReadingKind?, today: Date) {
  @check_drafts(drafts, kind, today)
  @append(drafts, kind)
}

// Logs the rows that no entry stands for yet. Even a row that would be skipped is checked.
fn Voyage.import_sheet(edit self, sheet: [Draft], kind: ReadingKind?, today: Date) {
  @check_drafts(sheet, kind, today)

  // A day's readings go by their numbers, so a newest-first sheet is taken from the bottom up.
  fresh = if kind is not none and is_newest_first(sheet) {
    pairing.not_yet_logged(@entries, sheet.reversed(), kind)
  } else {
    pairing.not_yet_logged(@entries, sheet, kind)
  }

  @append(fresh, kind)
}

fn is_newest_first(sheet: [Draft]) -> Bool {
  sheet is [first, .., last] and first.row.date > last.row.date
}

// Adds the drafts as new entries, numbered on from the highest.
fn Voyage.append(edit self, drafts: [Draft], kind: ReadingKind?) {
  claim if succeeds { is_logged(old @entries, drafts, @entries) }
  claim if succeeds { are_new(@entries[(old @entries).size..], kind, @goal) }
  claim if succeeds {
    every row: Row {
      @entries.count(entry => entry.row() == row)
        == (old @entries).count(entry => entry.row() == row)
          + drafts.count(draft => draft.row == row)
    }
  }

  claim self == Voyage { ..old self, entries: @entries }
  claim if fails { self == old self }
  claim fails == (@abandoned is not none or (old self).last_number() + drafts.size > 1 << 48)

  // A new entry never shares a number with another, so `strike` can't take the wrong one.
  claim every later in (old @entries).size..@entries.size {
    every earlier in 0..later { @entries[earlier].number < @entries[later].number }
  }

  @check_afloat()
  last = @last_number()
  if last + drafts.size > 1 << 48 {
    fail Refusal { reason: "{@name} has run out of entry numbers." }
  }

  reading = kind.map(given => Reading { kind: given, goal: @goal })
  for index, draft in drafts {
    Row { date, figure, note } = draft.row
    @entries.push(Record { number: last + index + 1, date, figure, note, reading })
  }
}

fn Voyage.last_number(self) -> Int {
  claim every entry in @entries { entry.number <= result }
  claim result == 0 or any entry in @entries { entry.number == result }

  @entries.map(entry => Int(entry.number)).max() else 0
}

fn Voyage.abandon(edit self, date: Date, today: Date) {
  if @abandoned is not none { fail Refusal { reason: "{@name} is on the seabed already." } }
  if @total() >= @goal {
    fail Refusal { reason: "{@name} has arrived, and can't be lost now." }
  }

  if date > today {
    fail Refusal { reason: "{@name} can't be abandoned on a day that hasn't come." }
  }

  since = @entries.filter(entry => date < entry.date <= today)
  if since.max_by(entry => entry.day()) is some(latest) {
    fail Refusal {
      reason: "{@name} has an entry on {latest.date}, and can't be abandoned before then.",
    }
  }

  @abandoned = date
}

pub fn Voyage.find(self, number: Int) -> Size? {
  claim (result is none) == every entry in @entries { entry.number != number }
  claim if result is some(index) { index < @entries.size and @entries[index].number == number }

  @entries.find_where(entry => entry.number == number)
}

fn Voyage.no_such_entry(self) -> Refusal {
  Refusal { reason: "{@name} has no such entry. Type `entries` to see their numbers." }
}

// Corrects an entry where it stands in the list, so that a day's entries still go by number.
fn Voyage.amend(edit self, number: Int, given: Given, today: Date) {
  index = @find(number) else fail @no_such_entry()
  entry = @entries[index]
  Row { date, figure, note } = given.row(entry.date, entry.note)

  @check_sign(given.sign)
  if entry.reading is not none and date != entry.date { check_reading_date(date, today) }
  @check_afloat()

  var amended = Record { ..entry, date, figure, note }
  if amended != entry { amended.earlier = (entry.earlier else []) + [entry.row()] }
  @entries[index] = amended
}

// Takes out the entries with these numbers, as if they had never been logged.
fn Voyage.strike(edit self, first: Int, last: Int) {
  claim @entries == (old @entries).filter(entry => entry.number < first or entry.number > last)
  claim self == Voyage { ..old self, entries: @entries }
  claim fails == every entry in old @entries { entry.number < first or entry.number > last }

  if not @entries.any(entry => first <= entry.number <= last) { fail @no_such_entry() }
  @entries.retain(entry => not (first <= entry.number <= last))
}

pub fn is_same_name(a: Str, b: Str) -> Bool { unicode.name_key(a) == unicode.name_key(b) }

pub fn Logbook.find(self, name: Str) -> Size? {
  claim (result is none) == every voyage in @voyages { not is_same_name(voyage.name, name) }
  claim if result is some(index) {
    index < @voyages.size and is_same_name(@voyages[index].name, name)
  }

  @voyages.find_where(voyage => is_same_name(voyage.name, name))
}

pub fn Logbook.voyage(self, name: Str) -> Voyage { @voyages[@find(name) else fail no_voyage(name)] }

pub fn Logbook.launch(edit self, name: Str, goal: Goal, sign: Sign?, unit: Str) {
  claim fails
    == (is_foreign(sign, unit) or any voyage in old @voyages { is_same_name(voyage.name, name) })
  claim @voyages == if fails { old @voyages } else { old @voyages + [Voyage { name, goal, unit }] }
  claim if fails { self == old self } else { @last_changed == name }

  if @find(name) is not none {
    fail Refusal { reason: "There's already a voyage called {name}." }
  }

  voyage = Voyage { name, goal, unit }
  voyage.check_sign(sign)
  @voyages.push(voyage)
  @last_changed = name
}

pub fn Logbook.apply(edit self, name: Str, change: Change, today: Date) {
  claim if fails { self == old self } else { @last_changed == name }
  claim if (old self).find(name) is some(index) {
    before = (old @voyages)[index]
    @voyages.size == (old @voyages).size
      and @voyages == (old @voyages).with_item_at(index, @voyages[index])
      and if succeeds {
        is_allowed(before, change, today) and is_changed(before, change, @voyages[index])
      } else {
        not (is_allowed(before, change, today) and has_numbers_for(before, change))
      }
  } else {
    fails
  }

  index = @find(name) else fail no_voyage(name)
  @voyages[index].apply(change, today)
  @last_changed = name
}

// Removes a voyage that was begun by mistake. One with entries can only be abandoned.
pub fn Logbook.erase(edit self, name: Str) {
  claim if (old self).find(name) is some(index) and (old @voyages)[index].entries.is_empty() {
    succeeds and @voyages == (old @voyages).without(index)
  } else {
    fails and self == old self
  }

  claim if succeeds {
    is_gone = old @last_changed is some(last) and is_same_name(last, name)
    @last_changed == if is_gone { none } else { old @last_changed }
  }

  index = @find(name) else fail Refusal { reason: "You have no voyage called exactly {name}." }
  if not @voyages[index].entries.is_empty() {
    fail Refusal { reason: "{name} has entries, so it can't be erased. It can be abandoned." }
  }

  _ = @voyages.remove(index)
  if @last_changed is some(last) and is_same_name(last, name) { @last_changed = none }
}

pub fn no_voyage(name: Str) -> Refusal {
  Refusal { reason: "There's no voyage called {name}. Type `list` to see them all." }
}

// Refuses a logbook whose sums could overflow. Every sum in the program is of some of these
// entries, so this one check keeps them all exact.
pub fn Logbook.check_size(self) {
  claim fails == (@voyages.sum(voyage => tally.bulk(voyage.entries)) > amounts.most.units)

  var room = amounts.most
  for done, voyage in @voyages {
    invariant 0
      <= room.units
      == amounts.most.units - @voyages[..done].sum(v => tally.bulk(v.entries))

    room = tally.room_after(voyage.entries, room)
      else fail Refusal { reason: "A logbook's amounts can't come to more than a quadrillion." }
  }
}
