// Reads a typed line. Most have the form COMMAND [NAME] [VALUES], where the name is all the words
// before the first number or date, and an empty name means the voyage that's open.
//
// `classify` alone splits a line and decides what kind it is. Both what it asks for, and whether it
// leaves the open voyage, follow from that.
import time { Date }
import unicode
import ./amounts { Bounded, Sign, is_bare_number, sign_of }
import ./calendar { Span }
import ./logbook { Change, Draft, Given, Goal, ReadingKind, Refusal, Rhythm }
import ./page { Columns }
import ./sheet
import ./zoom { Target }

const quotes = ascii_set("\"'")

pub type View = whole | chart | stone | entries | storms | waves | forecast | zoom(Target)

pub type Request =
  | nothing
  | refused(Refusal)
  | other(Text)  // This isn't a command, but it may be a voyage's name.
  | help
  | quit
  | list
  | examples
  | shore
  | compare(words: List<Text>)  // Only the logbook can tell where one name ends.
  | width(Columns?)
  | launch(name: Text, goal: Goal, sign: Sign?, unit: Text)
  | import_file(Text, ReadingKind?)
  | erase(name: Text)
  | change(name: Text, change: Change)
  | view(name: Text, view: View)

pub data Meaning {
  request: Request,

  // The line may mean to open another voyage. So if it's refused, none is left open, and the
  // entries that follow can't land in the wrong one. After any other refusal, the open one stays.
  leaves_voyage: Bool,
}

// A line whose kind is known, but whose numbers and dates haven't been read.
type Line =
  | silent            // It's blank, or a remark.
  | whole_name(Text)  // It's one of the user's voyages, though it may look like another kind.
  | pasted_row(Str)
  | other(Text)
  | command(Command)

data Command {
  verb: Verb,
  word: Str,  // This is the verb as it was typed.
  rest: Str,  // This is all that follows it, which makes up the name and the values.
  name: Text,
  values: List<Str>,
}

// The commands that act on the open voyage, or open the one that's named right after them.
type VoyageVerb =
  | log
  | reading(ReadingKind)
  | amend
  | strike
  | goal
  | rhythm
  | abandon
  | raise
  | zoom
  | view(View)

type Verb =
  | help
  | quit
  | list
  | examples
  | shore
  | compare
  | width
  | launch
  | import_file
  | erase
  | on_voyage(VoyageVerb)

fn verb_of(word: Str) -> Verb? {
  match word.lower_ascii() {
    "help" | "?" => :help
    "quit" | "exit" | "q" => :quit
    "list" | "voyages" => :list
    "examples" | "example" | "demo" => :examples
    "shore" | "seabed" | "stones" => :shore
    "compare" => :compare
    "width" => :width
    "new" => :launch
    "import" => :import_file
    "erase" => :erase
    "log" | "add" => :on_voyage(:log)
    "total" => :on_voyage(:reading(:total))
    "left" => :on_voyage(:reading(:left))
    "amend" => :on_voyage(:amend)
    "strike" => :on_voyage(:strike)
    "goal" => :on_voyage(:goal)
    "rhythm" => :on_voyage(:rhythm)
    "abandon" => :on_voyage(:abandon)
    "raise" | "resume" => :on_voyage(:raise)
    "zoom" | "storm" => :on_voyage(:zoom)
    "show" | "open" => :on_voyage(:view(:whole))
    "chart" | "crossing" => :on_voyage(:view(:chart))
    "stone" | "disc" => :on_voyage(:view(:stone))
    "forecast" | "landfall" => :on_voyage(:view(:forecast))
    "storms" => :on_voyage(:view(:storms))
    "waves" | "weeks" => :on_voyage(:view(:waves))
    "entries" => :on_voyage(:view(:entries))
    else => none
  }
}

// `is_name` says whether some words are the whole name of one of the user's voyages. It's only
// asked if that matters, and fails if the logbook can't be read.
pub fn parse(typed: [u8], today: Date, is_name: fn(Str) -> Bool fails Refusal) -> Meaning {
  // Even a line that isn't UTF-8 shows whether it was meant for another voyage.
  is_utf8 = typed.utf8() is not none
  text = typed.utf8_lossy()
  line = classify(unicode.trim(text), name => is_utf8 and is_name(name)) catch refusal {
    // For all that can be told, the line named a voyage.
    return Meaning { request: :refused(refusal), leaves_voyage: true }
  }

  request: Request = if is_utf8 {
    line.request(today) catch refusal { :refused(refusal) }
  } else {
    :refused(Refusal { reason: "That line isn't UTF-8." })
  }

  Meaning { request, leaves_voyage: line.leaves_voyage() }
}

// The first kind that fits is the one that's meant.
fn classify(text: Str, is_name: fn(Str) -> Bool fails Refusal) -> Line {
  words = unicode.words(text)
  [first, ..] = words else return :silent
  spaced = words.join(" ")

  // A whole name, such as `#100DaysOfCode` or `Quit smoking`, isn't a remark or a command.
  is_remark = first.starts_with("#")
  is_phrase = words.size > 1 and not words.any(word => is_value(word))
  if (is_remark or is_phrase) and is_name(spaced) { return :whole_name(spaced) }
  if is_remark { return :silent }
  if is_pasted_row(text) { return :pasted_row(text) }

  // A bare amount is an entry, as if `log` came before it.
  if is_value(first) {
    return :command(Command {
      verb: :on_voyage(:log),
      word: "",
      rest: text,
      name: "",
      values: words,
    })
  }

  verb = verb_of(first) else return :other(spaced)
  if verb is :quit and words.size > 1 { return :other(spaced) }

  name_end = words.find_where(word => is_value(word)) else words.size
  var name = words[1..name_end].join(" ").replace("\"", "")

  // `zoom Novel storm 2` means `zoom Novel 2`, unless a voyage is called Novel storm.
  if verb is :on_voyage(:zoom) and before_storm(name) is some(start) and not is_name(name) {
    name = start
  }

  rest = unicode.trim(text[first.size..])
  :command(Command { verb, word: first, rest, name, values: words[name_end..] })
}

fn is_pasted_row(text: Str) -> Bool {
  text.cut(',') is (first, some(_)) and Date.parse(first) is not none
}

// Returns what comes before the last word, if that's "storm".
fn before_storm(name: Str) -> Text? {
  if name == "storm" { "" } else { name.strip_suffix(" storm") }
}

fn Line.leaves_voyage(self) -> Bool {
  match self {
    :silent | :pasted_row(_) => false
    :whole_name(_) | :other(_) => true  // A line that's no command may be a mistyped name.
    :command(command) => match command.verb {
      :launch => true
      :on_voyage(:view(:whole)) => not command.rest.is_empty()
      :on_voyage(_) => not command.name.is_empty()
      :help | :quit | :list | :examples | :shore | :compare | :width | :import_file | :erase =>
        false
    }
  }
}

fn Line.request(self, today: Date) -> Request {
  match self {
    :silent => :nothing
    :whole_name(name) => :view(name, :whole)
    :pasted_row(row) => :change("", :log(sheet.parse(row), none))
    :other(words) => :other(words)
    :command(command) => parse_command(command, today)
  }
}

fn parse_command(command: Command, today: Date) -> Request {
  (name, values) = (command.name[..], command.values[..])
  match command.verb {
    :help => :help
    :quit => :quit
    :list => :list
    :examples => :examples
    :shore => if name.lower_ascii() == "examples" { :examples } else { :shore }
    :compare => :compare(name.words().map(word => Text(word)))
    :width => :width(parse_width(command.rest))
    :launch => parse_launch(name, values)
    :import_file => parse_import(command.rest)
    :erase => {
      if name.is_empty() or not values.is_empty() { fail usage("erase Novel") }
      :erase(name)
    }
    :on_voyage(:view(_)) if not values.is_empty() => fail Refusal {
      reason: "`{command.word}` takes no number or date. To look closer, use `zoom`.",
    }
    :on_voyage(verb) => parse_on_voyage(verb, name, values, today)
  }
}

// With nothing after it, `totals` or `left` is a file's name.
fn parse_import(rest: Str) -> Request {
  words = unicode.words(rest)
  kind: ReadingKind? = match words[..] {
    [first, _, ..] if first.equals_no_case_ascii("totals") => :total
    [first, _, ..] if first.equals_no_case_ascii("left") => :left
    else => none
  }

  start = if kind is none { 0 } else { words[0].size }
  file = unicode.trim(rest[start..]).trim_chars(quotes)
  if file.is_empty() { fail usage("import pages.csv") }
  :import_file(file, kind)
}

fn parse_on_voyage(verb: VoyageVerb, name: Str, values: [Str], today: Date) -> Request {
  match verb {
    :log => :change(name, parse_log(values, today, none))
    :reading(kind) => :change(name, parse_log(values, today, kind))
    :amend => :change(name, parse_amend(values, today))
    :strike => :change(name, parse_strike(values))
    :goal => {
      [goal] = values else fail usage("goal 500")
      :change(name, :goal(parse_goal(goal), sign_of(goal)))
    }
    :rhythm => :change(name, :rhythm(parse_rhythm(values)))
    :abandon => match values {
      [] => :change(name, :abandon(today))
      [date] => :change(name, :abandon(parse_date(date, today)))
      else => fail usage("abandon Novel {today}")
    }
    :raise => if values.is_empty() { :change(name, :raise) } else { fail usage("raise Novel") }
    :zoom => :view(name, :zoom(parse_target(values, today)))
    :view(view) => :view(name, view)
  }
}

fn usage(example: Str) -> Refusal { Refusal { reason: "Write that as in `{example}`." } }

// A word is a value if it's meant as a number or a date, even a malformed one.
fn is_value(word: Str) -> Bool {
  if word.lower_ascii() is "today" | "yesterday" { return true }

  word.chars.any(char => char.is_digit()) and not word.chars.any(char => unicode.is_letter(char))
}

fn is_date(word: Str) -> Bool {
  is_value(word)
    and (unicode.is_letter(word.char_list()[0]) or word.count("-") + word.count("/") >= 2)
}

pub fn parse_date(word: Str, today: Date) -> Date {
  date = match word.lower_ascii() {
    "today" => some(today)
    "yesterday" => today.plus_days(-1)
    else => Date.parse(word)
  }

  date else fail Refusal { reason: "`{word}` isn't a date. Write one as in {today}." }
}

pub fn parse_amount(word: Str) -> Bounded {
  amounts.read(word) else fail Refusal {
    reason: "`{word}` isn't an amount. Write one as in 12, -3.5 or 1,200, with up to three places.",
  }
}

fn parse_goal(word: Str) -> Goal {
  Goal.of(parse_amount(word)) else fail Refusal { reason: "A goal has to be above zero." }
}

fn parse_log(words: [Str], today: Date, kind: ReadingKind?) -> Change {
  given = parse_given(words, today, kind?.name else "log")
  :log([Draft { row: given.row(today, ""), sign: given.sign }], kind)
}

// The date may come before the amount or after it. A refusal's example begins with `command`.
fn parse_given(words: [Str], today: Date, command: Str) -> Given {
  (date, figure_at, note_at) = match words {
    [first, _, ..] if is_date(first) => (some(parse_date(first, today)), 1, 2)
    [_, second, ..] if is_date(second) => (some(parse_date(second, today)), 0, 2)
    [first, ..] if not is_date(first) => (none, 0, 1)
    else => fail usage("{command} {today} 12 a note")
  }

  figure = parse_amount(words[figure_at])
  if is_ambiguous(words[figure_at..]) {
    fail Refusal {
      reason: "That could be read in two ways. Write it as in `{command} {today} 1,200 a note`.",
    }
  }

  Given {
    date,
    figure,
    note: if note_at < words.size { words[note_at..].join(" ") } else { none },
    sign: sign_of(words[figure_at]),
  }
}

// Says whether the first word could be just the start of an amount, as in `1 200`, or of a date, as
// in `3 Jan 2026`.
fn is_ambiguous(words: [Str]) -> Bool {
  match words {
    [_, next, ..] if is_bare_number(next) => true
    [day, month, next, ..] => {
      day.parse_digits(10) is some(1..=31) and is_month(month) and is_bare_number(next)
    }
    else => false
  }
}

fn is_month(word: Str) -> Bool {
  time.month_names.any(name => {
    word.equals_no_case_ascii(name) or word.equals_no_case_ascii(name.first_bytes(3))
  })
}

fn parse_launch(name: Str, values: [Str]) -> Request {
  if name.is_blank() or values.is_empty() { fail usage("new Novel 400 pages") }
  if values[1..].any(word => is_value(word)) {
    fail Refusal {
      reason: "Only the goal can be a number. Join one to the name, as in `new Run-2027 500 km`.",
    }
  }

  sign = sign_of(values[0])
  unit = if values.size > 1 {
    values[1..].join(" ")
  } else {
    Text(sign?.currency.name else "units")
  }

  :launch(name.trim(), parse_goal(values[0]), sign, unit)
}

fn parse_amend(values: [Str], today: Date) -> Change {
  if values is [word, ..] and word.trim_prefix("#").parse_digits(10) is some(number) {
    return :amend(number, parse_given(values[1..], today, "amend 7"))
  }

  fail usage("amend 7 {today} 12 a note")
}

fn parse_strike(values: [Str]) -> Change {
  [range] = values else fail usage("strike 7")
  (from, to) = range.trim_prefix("#").cut('-')
  first = from.to_int() else fail usage("strike 7")
  last = (to else from).to_int() else fail usage("strike 7-12")
  :strike(first, last)
}

fn parse_rhythm(values: [Str]) -> Rhythm {
  if values is [word] and word.to_int() is some(weeks) and Rhythm.of(weeks) is some(rhythm) {
    return rhythm
  }

  fail Refusal { reason: "Give a rhythm from 1 to 52 weeks, as in `rhythm 5`." }
}

fn parse_target(values: [Str], today: Date) -> Target {
  match values.filter(word => word != "to")[..] {
    [] => :worst
    [word] if word.to_int() is some(number) => :storm(number)
    [first, last] => {
      (from, to) = (parse_date(first, today).day_number(), parse_date(last, today).day_number())
      :days(Span { first: min(from, to), last: max(from, to) })
    }
    else => fail Refusal { reason: "Give a storm's number, as in `zoom 2`, or two dates." }
  }
}

fn parse_width(rest: Str) -> Columns? {
  if rest == "auto" { return none }
  if rest.to_int() is some(number) and Columns.of(number) is some(columns) { return columns }

  fail Refusal { reason: "Give a width from 20 to 1000, or `auto` to follow the terminal." }
}
