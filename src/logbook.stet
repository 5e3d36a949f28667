// The record of every voyage, and the changes that can be made to it.
import json { Json }
import time { Date }
import unicode
import ./amounts { Amount, Bounded }

pub type Goal = Amount where 0 < it <= amounts.most
pub type EntryNumber = Int where 1 <= it <= 1 << 48

// A dated amount. One below zero is a setback.
pub data Draft { date: Date, amount: Bounded, note: Text = "" }

pub data Entry { number: EntryNumber, date: Date, amount: Bounded, note: Text = "" }

pub data Voyage {
  name: Text,
  goal: Goal,
  unit: Text,
  abandoned: Date? = none,
  entries: List<Entry> = [],  // These are in the order that they were logged.
}

pub data Logbook { voyages: List<Voyage> = [] }
pub Logbook is Json { is_saved = true }

// Why a command wasn't carried out, as a sentence for the person who typed it.
pub data Refusal { reason: Text }

pub fn Entry.gain(self) -> Amount { max(@amount, 0) }
pub fn Entry.loss(self) -> Amount { max(-@amount, 0) }

// The other claims speak of gains and losses, so this ties those to the amount that was logged.
claim every entry: Entry {
  entry.gain() - entry.loss() == entry.amount and min(entry.gain(), entry.loss()) == 0
}

pub fn Entry.day(self) -> time.DayNumber { @date.day_number() }

pub fn Voyage.total(self) -> Amount { @entries.sum(entry => entry.amount) }

// Adds the drafts as new entries, numbered on from the highest.
fn Voyage.log(edit self, drafts: [Draft]) {
  claim if succeeds {
    @entries.sum(entry => entry.amount)
      == (old @entries).sum(entry => entry.amount) + drafts.sum(draft => draft.amount)
  }

  if @abandoned is not none {
    fail Refusal { reason: "{@name} rests on the seabed. Type `raise` to sail it again." }
  }

  var number = @entries.map(entry => Int(entry.number)).max() else 0
  for draft in drafts {
    number = EntryNumber.of(number + 1)
      else fail Refusal { reason: "{@name} has run out of entry numbers." }
    @entries.push(Entry { number, date: draft.date, amount: draft.amount, note: draft.note })
  }
}

pub type Change =
  | log(List<Draft>)
  | merge(List<Draft>)
  | strike(first: Int, last: Int)
  | goal(Goal)
  | abandon(Date)
  | raise

fn Voyage.apply(edit self, change: Change) {
  // Abandoning a voyage loses none of its entries.
  claim if change is :goal(_) | :abandon(_) | :raise { @entries == old @entries }

  match change {
    :log(drafts) => @log(drafts)
    :merge(drafts) => @log(@not_yet_logged(drafts))
    :strike(first, last) => @strike(first, last)
    :goal(goal) => @goal = goal
    :abandon(date) => @abandon(date)
    :raise => {
      if @abandoned is none { fail Refusal { reason: "{@name} isn't on the seabed." } }
      @abandoned = none
    }
  }
}

// Leaves out one draft for each entry that's just like it, so that a file can be imported again
// after it has grown.
fn Voyage.not_yet_logged(self, drafts: [Draft]) -> List<Draft> {
  var logged = Map<(Int, Int, Text), Int>(), fresh = List<Draft>()
  for entry in @entries {
    logged.increment((entry.day(), entry.amount.units, entry.note))
  }

  for draft in drafts {
    edit left = logged.get_or_insert((draft.date.day_number(), draft.amount.units, draft.note), 0)
    if left > 0 { left -= 1 } else { fresh.push(draft) }
  }

  fresh
}

fn Voyage.abandon(edit self, date: Date) {
  if @abandoned is not none { fail Refusal { reason: "{@name} is on the seabed already." } }
  if @total() >= @goal {
    fail Refusal { reason: "{@name} has arrived, and can't be lost now." }
  }

  @abandoned = date
}

// Takes out the entries with these numbers, as if they had never been logged.
fn Voyage.strike(edit self, first: Int, last: Int) {
  if not @entries.any(entry => first <= entry.number <= last) {
    fail Refusal { reason: "{@name} has no such entry. Type `entries` to see their numbers." }
  }

  @entries.retain(entry => not (first <= entry.number <= last))
}

pub fn is_same_name(a: Str, b: Str) -> Bool { unicode.name_key(a) == unicode.name_key(b) }

pub fn Logbook.find(self, name: Str) -> Size? {
  @voyages.find_where(voyage => is_same_name(voyage.name, name))
}

pub fn Logbook.voyage(self, name: Str) -> Voyage { @voyages[@find(name) else fail no_voyage(name)] }

pub fn Logbook.launch(edit self, name: Str, goal: Goal, unit: Str) {
  if @find(name) is not none {
    fail Refusal { reason: "There's already a voyage called {name}." }
  }

  @voyages.push(Voyage { name, goal, unit })
}

pub fn Logbook.apply(edit self, name: Str, change: Change) {
  index = @find(name) else fail no_voyage(name)
  @voyages[index].apply(change)
}

// Removes a voyage that was begun by mistake. One with entries can only be abandoned.
pub fn Logbook.erase(edit self, name: Str) {
  index = @find(name) else fail Refusal { reason: "You have no voyage called exactly {name}." }
  if not @voyages[index].entries.is_empty() {
    fail Refusal { reason: "{name} has entries, so it can't be erased. It can be abandoned." }
  }

  _ = @voyages.remove(index)
}

pub fn no_voyage(name: Str) -> Refusal {
  Refusal { reason: "There's no voyage called {name}. Type `list` to see them all." }
}

// Refuses a logbook whose sums could overflow. Every sum in the program is of some of these
// entries, so this one check keeps them all exact.
pub fn Logbook.check_size(self) {
  var room = amounts.most
  for voyage in @voyages {
    for entry in voyage.entries {
      room -= entry.amount.abs()
      if room < 0 {
        fail Refusal { reason: "A logbook's amounts can't come to more than a quadrillion." }
      }
    }
  }
}
