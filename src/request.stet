// Reads a typed line. Most have the form COMMAND [NAME] [VALUES], where the name is all the words
// before the first number or date, and an empty name means the voyage that's open.
import time { Date }
import unicode
import ./amounts { Bounded }
import ./calendar { Span }
import ./logbook { Change, Draft, Goal, Refusal }
import ./page { Columns }
import ./sheet
import ./zoom { Target }

const quotes = ascii_set("\"'")

pub type View = whole | chart | stone | entries | storms | waves | forecast | zoom(Target)

pub type Request =
  | nothing
  | other(Text)  // This isn't a command, but it may be a voyage's name.
  | help
  | quit
  | list
  | examples
  | shore
  | compare(words: List<Text>)  // Only the logbook can tell where one name ends.
  | width(Columns?)
  | launch(name: Text, goal: Goal, unit: Text)
  | import_file(Text)
  | erase(name: Text)
  | change(name: Text, change: Change)
  | view(name: Text, view: View)

pub fn parse(line: Str, today: Date) -> Request {
  text = unicode.trim(line)
  if text.is_empty() or text.starts_with("#") { return :nothing }

  // A row that's pasted from a sheet is an entry too.
  if text.cut(',') is (first, some(_)) and Date.parse(first) is not none {
    return :change("", :log(sheet.parse(text)))
  }

  words = unicode.words(text)
  if is_value(words[0]) { return :change("", :log([parse_draft(words, today)])) }

  name_end = 1 + (words[1..].find_where(word => is_value(word)) else (words.size - 1))
  name = words[1..name_end].join(" ").replace("\"", "")
  values = words[name_end..]
  match words[0].lower_ascii() {
    "help" | "?" => :help
    "quit" | "exit" | "q" => :quit
    "list" | "voyages" => :list
    "examples" | "example" | "demo" => :examples
    "shore" | "seabed" | "stones" => if name.lower_ascii() == "examples" {
      :examples
    } else {
      :shore
    }
    "compare" => :compare(name.words().map(word => Text(word)))
    "width" => :width(parse_width(words[1..]))
    "new" => parse_launch(name, values)
    "log" | "add" => :change(name, :log([parse_draft(values, today)]))
    "import" => {
      file = unicode.trim(text[words[0].size..]).trim_chars(quotes)
      if file.is_empty() { fail usage("import pages.csv") }
      :import_file(file)
    }
    "strike" => :change(name, parse_strike(values))
    "goal" => {
      [goal] = values else fail usage("goal 500")
      :change(name, :goal(parse_goal(goal)))
    }
    "abandon" => match values {
      [] => :change(name, :abandon(today))
      [date] => :change(name, :abandon(parse_date(date, today)))
      else => fail usage("abandon Novel {today}")
    }
    "raise" | "resume" => :change(name, :raise)
    "erase" => if name.is_empty() { fail usage("erase Novel") } else { :erase(name) }
    "show" | "open" => :view(name, :whole)
    "chart" | "crossing" => :view(name, :chart)
    "stone" | "disc" => :view(name, :stone)
    "forecast" | "landfall" => :view(name, :forecast)
    "storms" => :view(name, :storms)
    "waves" | "weeks" => :view(name, :waves)
    "zoom" | "storm" => :view(without_storm(name), :zoom(parse_target(values, today)))
    "entries" => :view(name, :entries)
    else => :other(words.join(" "))
  }
}

// Says whether the line means to open another voyage, even if it's malformed.
pub fn switches_voyage(line: Str) -> Bool {
  unicode.words(line) is [verb, _, ..] and verb.lower_ascii() is "new" | "show" | "open"
}

fn usage(example: Str) -> Refusal { Refusal { reason: "Write that as in `{example}`." } }

// A word is a value if it's meant as a number or a date, even a malformed one.
fn is_value(word: Str) -> Bool {
  if word.lower_ascii() is "today" | "yesterday" { return true }

  word.chars.any(char => char.is_digit()) and not word.chars.any(char => unicode.is_letter(char))
}

fn is_date(word: Str) -> Bool {
  is_value(word)
    and (unicode.is_letter(word.char_list()[0]) or word.count("-") + word.count("/") >= 2)
}

pub fn parse_date(word: Str, today: Date) -> Date {
  date = match word.lower_ascii() {
    "today" => some(today)
    "yesterday" => today.plus_days(-1)
    else => Date.parse(word)
  }

  date else fail Refusal { reason: "`{word}` isn't a date. Write one as in {today}." }
}

pub fn parse_amount(word: Str) -> Bounded {
  amounts.read(word) else fail Refusal {
    reason: "`{word}` isn't an amount. Write one as in 12, -3.5 or 1,200, with up to three places.",
  }
}

fn parse_goal(word: Str) -> Goal {
  Goal.of(parse_amount(word)) else fail Refusal { reason: "A goal has to be above zero." }
}

// The date may come before the amount or after it, and is today if it's left out.
fn parse_draft(words: [Str], today: Date) -> Draft {
  (date, amount, used) = match words {
    [first, second, ..] if is_date(first) => (parse_date(first, today), second, 2)
    [first, second, ..] if is_date(second) => (parse_date(second, today), first, 2)
    [first, ..] if not is_date(first) => (today, first, 1)
    else => fail usage("log {today} 12 a note")
  }

  Draft { date, amount: parse_amount(amount), note: words[used..].join(" ") }
}

fn parse_launch(name: Str, values: [Str]) -> Request {
  if name.is_blank() or values.is_empty() { fail usage("new Novel 400 pages") }
  if values[1..].any(word => is_value(word)) {
    fail Refusal {
      reason: "Only the goal can be a number. Join one to the name, as in `new Run-2027 500 km`.",
    }
  }

  unit = if values.size > 1 { values[1..].join(" ") } else { Text(implied_unit(values[0])) }
  :launch(name.trim(), parse_goal(values[0]), unit)
}

fn implied_unit(goal: Str) -> Str {
  match goal.char_list().first() {
    some('$') => "dollars"
    some('€') => "euros"
    some('£') => "pounds"
    else => "units"
  }
}

fn parse_strike(values: [Str]) -> Change {
  [range] = values else fail usage("strike 7")
  (from, to) = range.trim_prefix("#").cut('-')
  first = from.to_int() else fail usage("strike 7")
  last = (to else from).to_int() else fail usage("strike 7-12")
  :strike(first, last)
}

// `zoom Novel storm 2` means the same as `zoom Novel 2`.
fn without_storm(name: Str) -> Str {
  if name == "storm" { "" } else { name.trim_suffix(" storm") }
}

fn parse_target(values: [Str], today: Date) -> Target {
  match values.filter(word => word != "to")[..] {
    [] => :worst
    [word] if word.to_int() is some(number) => :storm(number)
    [first, last] => {
      (from, to) = (parse_date(first, today).day_number(), parse_date(last, today).day_number())
      :days(Span { first: min(from, to), last: max(from, to) })
    }
    else => fail Refusal { reason: "Give a storm's number, as in `zoom 2`, or two dates." }
  }
}

fn parse_width(words: [Str]) -> Columns? {
  if words is ["auto"] { return none }
  if words is [word] and word.to_int() is some(number) and Columns.of(number) is some(columns) {
    return columns
  }

  fail Refusal { reason: "Give a width from 20 to 1000, or `auto` to follow the terminal." }
}
