// Carries out requests, and remembers which voyage is open.
import time { Date }
import unicode
import ./amounts
import ./help
import ./ledger
import ./logbook { Change, Goal, Logbook, Refusal, Voyage }
import ./page { Columns, Page }
import ./request { Request, View }
import ./storage
import ./survey { Survey }

pub data Session {
  path: Path,
  today: Date,
  columns: Columns?,  // This is none to follow the terminal.
  open: Text? = none,
}

pub fn Session.greet(edit self, edit page: Page) {
  book = storage.load(@path)
  page.heading("What the Stone Cost", "{@today}")
  page.say("On Yap, a stone is worth the story of its crossing. Type `help` for the commands.")

  // The voyage that moved last is the likeliest to be wanted.
  latest = book.voyages.max_by(voyage => {
    (
      voyage.abandoned is none,
      voyage.entries.map(entry => Int(entry.day())).max() else Int.min_value(),
    )
  })

  if latest is some(voyage) { @open = voyage.name }
}

pub fn Session.obey(edit self, request: Request, edit page: Page) {
  match request {
    :nothing | :quit => {}
    :help => help.write(edit page)
    :list => @list(edit page)
    :width(columns) => @columns = columns
    :launch(name, goal, unit) => @launch(name, goal, unit, edit page)
    :change(name, change) => @change(name, change, edit page)
    :view(name, view) => @view(name, view, edit page)
  }
}

fn Session.survey(self, voyage: Voyage) -> Survey { survey.of(voyage, @today.day_number()) }

// Finds a voyage by its name or the start of it. No name means the voyage that's open.
fn Session.find(self, book: Logbook, name: Str) -> Voyage {
  wanted = if name.is_empty() {
    @open else fail Refusal { reason: "No voyage is open. Begin one, as in `new Novel 400 pages`." }
  } else {
    Text(name)
  }

  if book.find(wanted) is some(index) { return book.voyages[index] }

  start = unicode.name_key(name)
  matches = book.voyages.filter(voyage => unicode.name_key(voyage.name).starts_with(start))
  if start.is_empty() or matches.is_empty() { fail logbook.no_voyage(wanted) }
  [only] = matches else fail Refusal {
    reason: "`{name}` could be {matches.map(voyage => voyage.name).join(" or ")}.",
  }

  only
}

fn Session.list(self, edit page: Page) {
  book = storage.load(@path)
  if book.voyages.is_empty() {
    page.say("You have no voyages yet. Begin one, as in `new Novel 400 pages`.")
    return
  }

  page.heading("Your voyages", "")
  ledger.list_voyages(edit page, book.voyages.map(voyage => @survey(voyage)))
}

fn Session.launch(edit self, name: Str, goal: Goal, unit: Str, edit page: Page) {
  _ = storage.update(@path, (edit book) => book.launch(name, goal, unit))
  @open = name
  page.say("{name} puts to sea, with {amounts.exact(goal)} {unit} to go.", :bright)
  page.say("Log its entries as in `log 12` or `log {@today} -3 a bad day`.", :faint)
}

fn Session.change(edit self, name: Str, change: Change, edit page: Page) {
  before = @find(storage.load(@path), name)
  book = storage.update(@path, (edit book) => book.apply(before.name, change))
  after = @find(book, before.name)
  @open = after.name

  voyage = @survey(after)
  page.say("{receipt(change, after)} {voyage.name} stands at {ledger.progress(voyage)}.")
  if change is :log(drafts) and drafts.any(draft => draft.date > @today) {
    page.say("That's dated after today, {@today}. If it's a slip, `strike` takes it out.", :storm)
  }
}

fn receipt(change: Change, after: Voyage) -> Text {
  match change {
    :log(_) => {
      entry = after.entries.last() else panic("an entry was just logged")
      "Entry #{entry.number}: {amounts.signed(entry.amount)} on {entry.date}."
    }
    :strike(_, _) => "Struck from the log."
    :goal(_) => "The goal has moved."
  }
}

fn Session.view(edit self, name: Str, view: View, edit page: Page) {
  voyage = @survey(@find(storage.load(@path), name))
  match view {
    :entries => {
      page.heading(voyage.name, ledger.progress(voyage))
      ledger.list_entries(edit page, voyage, voyage.span)
    }
  }

  @open = voyage.name
}
