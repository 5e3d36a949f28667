// Carries out requests, and remembers which voyage is open.
import time { Date }
import ./amounts { Sign }
import ./compare
import ./crossing
import ./examples
import ./forecast
import ./help
import ./ledger
import ./logbook { Change, Goal, Logbook, Refusal, Voyage }
import ./names { Found, Scope }
import ./page { Columns, Page }
import ./receipt
import ./request { Request, View }
import ./sheet
import ./shore
import ./stone
import ./storage
import ./survey { Survey }
import ./zoom

pub data Session {
  path: Path,
  today: Date,
  columns: Columns?,  // This is none to follow the terminal.
  examples: Logbook,  // These can be changed, but aren't saved.
  open: Text? = examples.first_shown,
}

pub fn Session.greet(edit self, edit page: Page) {
  claim storage.update never called

  book = storage.load(@path)
  page.heading("What the Stone Cost", "{@today}")
  page.say("On Yap, a stone is worth the story of its crossing. Type `help` for the commands.")

  own = names.first_open(book)
  if own is not none { @open = own }

  page.blank()
  @view("", :chart, edit page)
  if own is none {
    page.blank()
    page.say(
      "That voyage is made up, and `examples` lists more. To begin your own, type something like `new Novel 400 pages`."
    )
  }
}

// Carries out a typed line, and returns false if it asks to quit.
pub fn Session.answer(edit self, line: [u8], edit page: Page) -> Bool {
  claim storage.update.calls.size <= 1

  meaning = request.parse(line, @today, name => storage.load(@path).find(name) is not none)
  if meaning.leaves_voyage { @open = none }

  @obey(meaning.request, edit page)
  meaning.request is not :quit
}

fn Session.obey(edit self, asked: Request, edit page: Page) {
  // A command never saves twice, and one that only looks never saves.
  claim storage.update.calls.size <= 1
  claim if asked is not :launch(_, _, _, _) | :import_file(_, _) | :erase(_) | :change(_, _) {
    storage.update never called
  }

  match asked {
    :nothing | :quit => {}
    :refused(refusal) => fail refusal
    :other(words) => @open_by_name(words, edit page)
    :help => help.write(edit page)
    :list => @list(edit page)
    :examples => @show_examples(edit page)
    :compare(words) => @compare(words, edit page)
    :shore => @show_shore(edit page)
    :width(columns) => @columns = columns
    :launch(name, goal, sign, unit) => @launch(name, goal, sign, unit, edit page)
    :import_file(file, kind) => @change("", :import_sheet(sheet.read_file(file), kind), edit page)
    :erase(name) => @erase(name, edit page)
    :change(name, change) => @change(name, change, edit page)
    :view(name, view) => @view(name, view, edit page)
  }
}

fn Session.survey(self, voyage: Voyage) -> Survey { survey.of(voyage, @today.day_number()) }

fn Session.surveys(self, book: Logbook) -> List<Survey> {
  book.voyages.map(voyage => @survey(voyage))
}

fn Session.scope(self, own: Logbook) -> Scope { Scope { own, examples: @examples, open: @open } }

fn Session.list(self, edit page: Page) {
  book = storage.load(@path)
  if book.voyages.is_empty() {
    @list_examples(edit page)
    page.say("You have none of your own yet. Begin one, as in `new Novel 400 pages`.", :faint)
    return
  }

  page.heading("Your voyages", "")
  ledger.list_voyages(edit page, @surveys(book))
}

fn Session.list_examples(self, edit page: Page) {
  page.heading("Made-up voyages", "")
  ledger.list_voyages(edit page, @surveys(@examples))
}

fn Session.show_examples(self, edit page: Page) {
  shore.draw(edit page, @surveys(@examples))
  page.blank()
  @list_examples(edit page)
  page.say("Type a name to see its story, or try `compare Almanac Odyssey`.", :faint)
}

// Made-up stones only stand on the shore until the user has a voyage, so the sums are never mixed.
fn Session.show_shore(self, edit page: Page) {
  own = storage.load(@path)
  if own.voyages.is_empty() {
    shore.draw(edit page, @surveys(@examples))
    page.say("These are all made up. Your own will take their place.", :faint)
  } else {
    shore.draw(edit page, @surveys(own))
  }
}

fn Session.compare(self, words: [Text], edit page: Page) {
  own = storage.load(@path)
  (first, second) = @scope(own).find_pair(words) else fail Refusal {
    reason: "Name two different voyages, as in `compare Almanac Odyssey`. `list` shows yours.",
  }

  compare.draw(edit page, @survey(first), @survey(second))
}

fn Session.launch(edit self, name: Str, goal: Goal, sign: Sign?, unit: Str, edit page: Page) {
  _ = storage.update(@path, (edit book) => book.launch(name, goal, sign, unit))
  @open = name
  page.say("{name} puts to sea, with {amounts.exact(goal)} {unit} to go.", :bright)
  page.say("Log its entries as in `log 12` or `log {@today} -3 a bad day`.", :faint)
}

fn Session.erase(edit self, name: Str, edit page: Page) {
  _ = storage.update(@path, (edit book) => book.erase(name))
  if @open is some(open) and logbook.is_same_name(open, name) { @open = none }
  page.say("{name} never sailed, and is forgotten.")
}

fn Session.change(edit self, name: Str, change: Change, edit page: Page) {
  claim before storage.update(_, _) { last Scope.find returned found and not found.is_example }

  own = storage.load(@path)
  found = @scope(own).find(name)
  if found.is_example and name.is_empty() and not own.voyages.is_empty() {
    fail Refusal {
      reason: "The open voyage, {found.voyage.name}, is made up. Open one of your own first, as in `show {own.voyages[0].name}`.",
    }
  }

  (before, after) = @apply(found, change)
  @open = after.name

  voyage = @survey(after)
  receipt.write(edit page, change, before, after, voyage, found.is_example)
  if voyage.fate is :arrived(_) and @survey(before).fate is not :arrived(_) {
    page.blank()
    @view("", :whole, edit page)
  }
}

// Returns the voyage as it was just before the change, and just after.
fn Session.apply(edit self, found: Found, change: Change) -> (Voyage, Voyage) {
  claim if found.is_example { storage.update never called }
  claim if succeeds and not found.is_example { storage.update returned _ }

  name = found.voyage.name
  if not found.is_example {
    (before, after) = storage.update(@path, (edit book) => book.apply(name, change, @today))
    return (before.voyage(name), after.voyage(name))
  }

  var changed = @examples
  changed.apply(name, change, @today)
  changed.check_size()
  @examples = changed
  (found.voyage, @examples.voyage(name))
}

fn Session.open_by_name(edit self, words: Str, edit page: Page) {
  own = storage.load(@path)
  _ = @scope(own).find(words) catch _ {
    fail Refusal {
      reason: "`{words}` isn't a command, or one voyage's name. Try `help` or `list`.",
    }
  }

  @view(words, :whole, edit page)
}

fn Session.view(edit self, name: Str, view: View, edit page: Page) {
  own = storage.load(@path)
  found = @scope(own).find(name)
  voyage = @survey(found.voyage)
  book = if found.is_example { @examples } else { own }
  match view {
    :whole => @show_whole(voyage, book, edit page)
    :chart => crossing.draw(edit page, voyage)
    :stone => @show_stone(voyage, book, edit page)
    :zoom(target) => zoom.draw(edit page, voyage, target)
    :forecast => forecast.draw(edit page, voyage)
    :storms => ledger.list_storms(edit page, voyage)
    :waves => ledger.list_waves(edit page, voyage, crossing.waves(page, voyage))
    :entries => {
      page.heading(voyage.name, ledger.progress(voyage))
      ledger.list_entries(edit page, voyage, voyage.span)
    }
  }

  @open = voyage.name
}

fn Session.show_whole(self, voyage: Survey, book: Logbook, edit page: Page) {
  crossing.draw(edit page, voyage, is_told: not voyage.has_stone())
  if not voyage.has_stone() { return }

  page.blank()
  page.say("The crossing is over. Its record curls, end to beginning, and hardens.", :bright)
  page.blank()
  @show_stone(voyage, book, edit page)
}

// A stone is drawn to the scale of the others in its book that have the same unit.
fn Session.show_stone(self, voyage: Survey, book: Logbook, edit page: Page) {
  if not voyage.has_stone() {
    fail Refusal {
      reason: "{voyage.name} has no stone yet: it stands at {ledger.progress(voyage)}. For a made-up one, try `stone Odyssey`.",
    }
  }

  stone.draw(edit page, voyage, survey.largest_stone(@surveys(book), voyage.unit))
}
