// A plain model of the logbook, and the tests that compare the tool with it. It's written from the
// rules, and has to stay apart from the code that it checks.
import json
import time { Date }
import server/scenarios { read_file, write_file }
import /src/amounts
import /src/helpers { squeeze }
import /src/logbook { Logbook, ReadingKind }
import /src/main { options, run, with_tool }

// There are few names, days and amounts, so that steps often meet.
type Name = ant | bee
type Few = Int where 0 <= it <= 2
const model_today = 1  // So an offset is yesterday, today or tomorrow.
fn date_of(offset: Few) -> Date { helpers.day(146 + offset) }
expect options == "--today {date_of(model_today)}"

// This stands for a `logbook.Row`.
data SmallRow { offset: Few, size: Few, has_note: Bool }
type SmallRows = List<SmallRow> where 1 <= it.size <= 4

type Command =
  | launch(Name)
  | show(Name)
  | erase(Name)
  | import_rows(SmallRows, ReadingKind?)
  | log(Name?, SmallRow, ReadingKind?)
  | amend(Name?, Few, SmallRow, has_date: Bool)
  | strike(Name?, Few, Few)
  | goal(Name?, Few)
  | rhythm(Name?, Few)
  | abandon(Name?, Few)
  | raise(Name?)
  | name_alone(Name)
  | stone(Name?)
  | bad_amount(Name?)
  | mistyped

type Commands = List<Command> where it.size <= 20

fn SmallRow.figure(self) -> Int { [-2, 3, 7][@size] }

fn SmallRow.note(self) -> Str {
  if @has_note { "a note" } else { "" }
}

fn SmallRow.saved(self) -> logbook.Row {
  logbook.Row { date: date_of(@offset), figure: amounts.Amount(@figure()), note: @note() }
}

// The goal is the one that stood when the row was logged.
data Line {
  number: Int,
  row: SmallRow,
  kind: ReadingKind?,
  goal: Int,
  earlier: List<SmallRow> = [],
}

fn Line.place(self) -> (Int, Int) { (@row.offset, @number) }

data Ship {
  name: Name,
  goal: Int,
  sunk_on: Few? = none,
  rhythm: logbook.Rhythm? = none,
  log: List<Line> = [],
}

data Fleet { ships: List<Ship> = [], open: Name? = none, last_changed: Name? = none }

// Opens the voyage that a new run does. Without one that was changed last, that's the one with the
// latest entry, with abandoned ones last.
fn Fleet.restart(edit self) {
  likeliest = @ships.max_by(ship => {
    (ship.sunk_on is none, ship.log.map(line => Int(line.row.offset)).max() else -1)
  })

  @open = @last_changed else likeliest?.name
}

// Returns false if the command has to be refused.
fn Fleet.obey(edit self, command: Command) -> Bool {
  named = match command {
    :launch(name) | :show(name) | :erase(name) | :name_alone(name) => some(name)
    :log(name, _, _) | :strike(name, _, _) | :goal(name, _) | :rhythm(name, _) => name
    :abandon(name, _) | :raise(name) | :stone(name) | :bad_amount(name) => name
    :amend(name, _, _, _) => name
    :import_rows(_, _) => none
    :mistyped => {
      @open = none
      return false
    }
  }

  // Whoever names a voyage has left the one before, whether or not they get to the new one.
  name = named else @open else return false
  if named is not none and command is not :erase(_) { @open = none }
  if @ships.find_where(ship => ship.name == name) is some(index) {
    if not @ships[index].obey(command) { return false }
    if command is :erase(_) {
      _ = @ships.remove(index)
      if @open == name { @open = none }
      if @last_changed == name { @last_changed = none }
      return true
    }
  } else {
    if command is not :launch(_) { return false }
    @ships.push(Ship { name, goal: 10 })
  }

  @open = name
  if command is not :show(_) | :name_alone(_) | :stone(_) { @last_changed = name }
  true
}

fn Ship.obey(edit self, command: Command) -> Bool {
  is_sunk = @sunk_on is not none
  match command {
    :launch(_) | :bad_amount(_) | :mistyped => return false
    :show(_) | :name_alone(_) => {}
    :stone(_) => return if is_sunk { @total() > 0 } else { @total() >= @goal }
    :erase(_) => return @log.is_empty()
    :log(_, row, kind) => if @takes(row, kind) { @add(row, kind) } else { return false }
    :import_rows(rows, kind) => {
      if not rows.all(row => @takes(row, kind)) { return false }
      held = @log.filter(line => line.kind == kind).map(line => line.earlier + [line.row])
      is_newest_first = kind is not none and rows[0].offset > rows[rows.size - 1].offset
      taken = if is_newest_first { rows.reversed() } else { rows }
      for index, is_skipped in helpers.are_skipped(taken, held) {
        if not is_skipped { @add(taken[index], kind) }
      }
    }
    :amend(_, which, row, has_date) => {
      edit line = @log.first_where(each => each.number == which + 1) else return false
      offset = if has_date { row.offset } else { line.row.offset }
      if is_sunk or (line.kind is not none and offset > model_today) { return false }
      amended = SmallRow { offset, size: row.size, has_note: row.has_note or line.row.has_note }
      if amended != line.row { line.earlier.push(line.row) }
      line.row = amended
    }
    :strike(_, from, to) => {
      kept = @log.filter(line => line.number < from + 1 or line.number > to + 1)
      if kept.size == @log.size { return false }
      @log = kept
    }
    :goal(_, tens) => if tens == 0 { return false } else { @goal = tens * 10 }
    :rhythm(_, weeks) => if weeks == 0 { return false } else { @rhythm = weeks }
    :abandon(_, offset) => {
      if is_sunk or @total() >= @goal or offset > model_today { return false }
      if @log.any(line => offset < line.row.offset <= model_today) { return false }
      @sunk_on = offset
    }
    :raise(_) => if is_sunk { @sunk_on = none } else { return false }
  }

  true
}

fn Ship.total(self) -> Int { total_of(@log) }

// That's what the latest reading set, and the plain entries since.
fn total_of(log: [Line]) -> Int {
  latest = log.filter(line => line.kind is not none).max_by(line => line.place())
    else return log.sum(line => line.row.figure())
  figure = latest.row.figure()
  since = log.filter(line => line.place() > latest.place()).sum(line => line.row.figure())
  since + if latest.kind is some(:left) { latest.goal - figure } else { figure }
}

fn Ship.takes(self, row: SmallRow, kind: ReadingKind?) -> Bool {
  @sunk_on is none and (kind is none or row.offset <= model_today)
}

fn Ship.add(edit self, row: SmallRow, kind: ReadingKind?) {
  @log.push(Line { number: (@log.last()?.number else 0) + 1, row, kind, goal: @goal })
}

// Returns the words of the rows that `entries` lists.
fn Ship.listed(self) -> Text {
  rows = @log.sorted_by(line => line.place()).map(line => {
    before = total_of(@log.filter(other => other.place() < line.place()))
    total = total_of(@log.filter(other => other.place() <= line.place()))
    amount = amounts.signed(amounts.Amount(total - before))
    given = if line.kind is some(kind) { "{kind.name} {line.row.figure()}" } else { "" }
    "#{line.number} {date_of(line.row.offset)} {amount} {total} {given} {line.row.note()}"
  })

  squeeze(rows.join(" "))
}

fn Ship.saved(self) -> logbook.Voyage {
  logbook.Voyage {
    name: @name.name,
    goal: amounts.Amount(@goal),
    unit: "km",
    abandoned: @sunk_on.map(offset => date_of(offset)),
    rhythm: @rhythm,
    entries: @log.map(line => logbook.Record {
      number: line.number,
      date: date_of(line.row.offset),
      figure: amounts.Amount(line.row.figure()),
      note: line.row.note(),
      reading: line.kind.map(kind => logbook.Reading { kind, goal: amounts.Amount(line.goal) }),
      earlier: if line.earlier.is_empty() { none } else { line.earlier.map(row => row.saved()) },
    }),
  }
}

fn typed(name: Name?) -> Str {
  if name is some(named) { named.name } else { "" }
}

// An import's rows are first written to this file.
fn Command.line(self, file: Str) -> Text {
  match self {
    :launch(name) => "new {name.name} 10 km"
    :show(name) => "show {name.name}"
    :erase(name) => "erase {name.name}"
    :import_rows(rows, kind) => {
      lines = rows.map(row => "{date_of(row.offset)},{row.figure()},{row.note()}")
      write_file(file, lines.join("\n"))
      match kind {
        none => "import {file}"
        some(:total) => "import totals {file}"
        some(:left) => "import left {file}"
      }
    }
    :log(name, row, kind) => {
      verb = kind?.name else "log"
      "{verb} {typed(name)} {date_of(row.offset)} {row.figure()} {row.note()}"
    }
    :amend(name, which, row, has_date) => {
      date = if has_date { "{date_of(row.offset)}" } else { "" }
      "amend {typed(name)} {which + 1} {date} {row.figure()} {row.note()}"
    }
    :strike(name, from, to) => "strike {typed(name)} {from + 1}-{to + 1}"
    :goal(name, tens) => "goal {typed(name)} {tens * 10}"
    :rhythm(name, weeks) => "rhythm {typed(name)} {weeks}"
    :abandon(name, offset) => "abandon {typed(name)} {date_of(offset)}"
    :raise(name) => "raise {typed(name)}"
    :name_alone(name) => name.name
    :stone(name) => "stone {typed(name)}"
    :bad_amount(name) => "log {typed(name)} 1,5"
    :mistyped => "atn"
  }
}

// Gives the commands to one run and to the model, and compares what they leave open and saved.
fn Fleet.check_run(edit self, commands: [Command]) {
  var lines = List<Text>(), exit_code = 0
  for index, command in commands {
    lines.push(command.line("{index}.csv"))
    if not @obey(command) { exit_code = 1 }
  }

  // The last line shows which voyage was left open.
  if @open is none { exit_code = 1 }
  result = run("{lines.join("\n")}\nwidth 80\nentries", "{options} --width 20")
  expect result.exit_code == exit_code
  expect result.stdout.contains(
    "> entries\n {@open.map(name => name.name.upper_ascii()) else "No voyage is open"}"
  )
  if @ships.first_where(ship => ship.name == @open) is some(open) {
    expect result.answer.ends_with(open.listed())
  }

  saved = read_file("stone-logbook.json") else panic("the logbook was saved")
  expect json.decode_saved<Logbook>(saved).voyages == @ships.map(ship => ship.saved())
}

test "after any commands, in any runs, every saved entry matches a plain model" (
  first: Commands,
  second: Commands,
) with scenarios {
  set_time_limit(120s)
  with_tool(() => {
    var fleet = Fleet {}
    fleet.check_run([Command.launch(:ant), :launch(:bee)] + first)
    for commands in [second, []] {
      // With no voyages left, a run opens on an example, which the model doesn't have.
      if fleet.ships.is_empty() { return }
      fleet.restart()
      fleet.check_run(commands)
    }
  })
}

data Logged { row: SmallRow, kind: ReadingKind? }
data Amended { which: Few, row: SmallRow, has_date: Bool }

// Among any commands, an amendment seldom finds its entry. Here it mostly does, under a new goal.
test "after any amendments, every saved entry matches the plain model" (
  log: [Logged; 3],
  amendments: [Amended; 4],
) with scenarios {
  var commands: List<Command> = [:launch(:ant)]
  for entry in log { commands.push(:log(none, entry.row, entry.kind)) }
  commands.push(:goal(none, 2))
  for change in amendments {
    commands.push(:amend(none, change.which, change.row, change.has_date))
  }

  with_tool(() => {
    var fleet = Fleet {}
    fleet.check_run(commands)
  })
}

test "after any amendments, importing a sheet again adds nothing, even in a later run" (
  rows: SmallRows,
  kind: ReadingKind?,
  amendments: [Amended; 4],
) with scenarios {
  var commands: List<Command> = [:launch(:ant), :import_rows(rows, kind)]
  for change in amendments {
    commands.push(:amend(none, change.which, change.row, change.has_date))
  }

  with_tool(() => {
    var fleet = Fleet {}
    fleet.check_run(commands)
    saved = read_file("stone-logbook.json")
    fleet.check_run([:import_rows(rows, kind)])
    expect read_file("stone-logbook.json") == saved
  })
}

type Step = log(offset: u8, amount: i8) | strike_newest | abandon | raise | narrow(u8) | nonsense
type Steps = List<Step> where it.size <= 12

test "after any commands, the next run's total matches a plain model" (steps: Steps)
    with scenarios {
  var lines: List<Text> = ["new Novel 100 pages"], logged = List<Int>(), is_sunk = false
  for step in steps {
    match step {
      :log(offset, amount) => {
        lines.push("log {helpers.day(offset)} {amount}")
        if not is_sunk { logged.push(amount) }
      }
      :strike_newest => {
        lines.push("strike {logged.size}")
        _ = logged.pop()
      }
      :abandon => {
        lines.push("abandon")
        if logged.sum() < 100 { is_sunk = true }
      }
      :raise => {
        lines.push("raise")
        is_sunk = false
      }
      :narrow(extra) => lines.push("width {20 + Int(extra) / 4}\nshow")
      :nonsense => lines.push("log 1,5")
    }
  }

  with_tool(() => {
    _ = run(lines.join("\n"))
    total = logged.sum().with_commas()
    expect run("shore").answer.contains("+ {if is_sunk { total[..] } else { "0" }} on the seabed")
    expect run("shore").answer.contains("= {total} pages.")
  })
}
