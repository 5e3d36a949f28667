// Words the answer to a change that a voyage has accepted.
import ./amounts
import ./ledger
import ./logbook { Change, Record, Voyage }
import ./page { Page }
import ./survey { Survey }
import ./tally

// `voyage` is the survey of `after`.
pub fn write(
  edit page: Page,
  change: Change,
  before: Voyage,
  after: Voyage,
  voyage: Survey,
  is_example: Bool,
) {
  written = written_by(change, before, after)
  page.say(
    "{headline(change, written, before, voyage)} {voyage.name} stands at {ledger.progress(voyage)}."
  )
  if recount(change, before, voyage) is some(line) { page.say(line) }
  if is_example {
    page.say("{voyage.name} is made up, so this isn't saved. `new` begins your own.", :storm)
  }

  if written.first_where(entry => entry.reading is none and entry.day() > voyage.today)
      is some(entry) {
    page.say("Entry #{entry.number} is dated after today. If it's a slip, `strike` it out.", :storm)
  }
}

// Returns the records that the change added or amended.
fn written_by(change: Change, before: Voyage, after: Voyage) -> [Record] {
  if change is :amend(number, _) and after.find(number) is some(index) {
    return after.entries[index..index + 1]
  }

  after.entries.last_items(max(after.entries.size - before.entries.size, 0))
}

fn headline(change: Change, written: [Record], before: Voyage, after: Survey) -> Text {
  match change {
    :log(_, _) => describe_last(written, ":", after)
    :amend(_, _) => describe_last(written, " is now", after)
    :import_sheet(drafts, _) => {
      skipped = (drafts.size - written.size).with_commas()
      "Imported {written.size.with_noun("entry", "entries")}, and skipped {skipped} that the log already had."
    }
    :strike(_, _) => {
      struck = before.entries.size - after.entries.size
      "Struck {struck.with_noun("entry", "entries")} from the log."
    }
    :goal(_, _) => "The goal has moved."
    :rhythm(weeks) => "The rhythm is now {weeks.with_noun("week", "weeks")}."
    :abandon(_) => "The lashings are cut, and the stone goes down. On Yap, it would still count."
    :raise => "The stone is raised, and the raft sails on."
  }
}

// A record only has its figure, so its amount comes from the survey.
fn describe_last(written: [Record], link: Str, voyage: Survey) -> Text {
  number = written.last()?.number
  entry = voyage.entries.first_where(each => each.number == number)
    else panic("an entry was just logged or amended")
  title = if entry.reading is none { "Entry" } else { "Reading" }
  "{title} #{entry.number}{link} {amounts.signed(entry.amount)} on {entry.date}."
}

// Tells of the readings that were already there, and whose amounts have changed. One that was
// amended is left to the headline.
fn recount(change: Change, before: Voyage, after: Survey) -> Text? {
  if before.entries.all(entry => entry.reading is none) { return none }

  readings = tally.entries_of(before.entries).filter(entry => entry.reading is not none)
  var had = Map.of(readings, entry => (Int(entry.number), entry.amount))
  if change is :amend(number, _) { _ = had.swap_remove(number) }

  changed =
    after.entries.filter(entry => had.get(entry.number) is some(amount) and amount != entry.amount)
  match changed[..] {
    [] => none
    [entry] => "Reading #{entry.number} now counts as {amounts.signed(entry.amount)}."
    else => "{changed.size.with_noun("reading", "readings")} now count differently."
  }
}
