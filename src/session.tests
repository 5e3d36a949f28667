import system { FakeDisk }
import ./helpers { day, words_of }

with Fs, Disk, FileInfo, FileControl = FakeDisk.new()

// Each of these words means something else to some command, or is the start of another.
table Word | typed: Str {
  roof     | "Roof"
  roofer   | "Roofer"
  listed   | "Roof,"
  storm    | "storm"
  joiner   | "and"
  tag      | "#Roof"
  hash     | "#"
}

type Name = List<Word> where 1 <= it.size <= 3

fn text_of(name: Name) -> Text { name.map(word => word.typed).join(" ") }

fn Session.reply(edit self, line: Str) -> Text {
  var page = Page.new(80)
  _ = @answer(line, edit page)
  words_of(page)
}

// Begins a voyage of each name, and then one called Other, which is left open.
fn session_with(names: [Name]) -> Session {
  var session = Session { path: "book", today: day(9), columns: none, examples: Logbook {} }
  for name in Set.of(names.map(each => text_of(each))) { _ = session.reply("new {name} 99 km") }
  _ = session.reply("new Other 99 km")
  session
}

test "a whole name, typed alone, opens its voyage, unless it's just a command's word" (
  names: [Name; 4],
) {
  var session = session_with(names)
  for name in names {
    if name == [:storm] { continue }
    _ = session.reply("Other")
    _ = session.reply(" {text_of(name).upper_ascii().replace(" ", "  ")}")
    expect session.reply("log 1").contains(". {text_of(name)} stands at")
  }
}

test "a line that begins with # and is no whole name is passed over" (
  names: [Name; 4],
  rest: Name,
) {
  var session = session_with(names)
  line = "#{each("", " ")}{text_of(rest)}"
  if names.any(name => text_of(name) == line) { return }
  expect session.reply(line) == "" and session.open == "Other"
}

test "if the logbook can't say whether a line is a name, no voyage is left open" {
  var session = session_with([[:tag]])
  Fs.files["book"] = concat(["damaged"])
  expect session.reply("#Roof") fails Refusal { .. }
  expect session.open is none
}

test "a line that isn't UTF-8 is refused before the logbook is asked about it" {
  (start, stays_open) = each(("# Roof", true), ("compare Roof", true), ("show Roof", false))
  var session = session_with([[:roof]]), page = Page.new(80)
  Fs.files["book"] = concat(["damaged"])
  expect session.answer(concat([start, [u8(0xe9)]]), edit page) fails Refusal {
    reason: "That line isn't UTF-8.",
  }

  expect (session.open == "Other") == stays_open
}

// Each _ is where the name goes. In this order, a new voyage accepts them all.
const commands_with_a_name: List<Text> = [
  "log _ -1",
  "total _ 5",
  "left _ 90",
  "amend _ 1 -2",
  "goal _ 50",
  "rhythm _ 2",
  "show _",
  "chart _",
  "forecast _",
  "storms _",
  "waves _",
  "entries _",
  "zoom _",
  "zoom _ 1",
  "storm _ 1",
  "zoom _ yesterday today",
  "abandon _",
  "stone _",
  "raise _",
  "strike _ 1-3",
]

test "wherever a command takes a name, a whole name means its voyage" (names: [Name; 4]) {
  var session = session_with(names)
  name = text_of(names[0])
  for command in commands_with_a_name {
    session.open = "Other"
    _ = session.reply(command.replace("_", name))
    expect session.open == name
  }

  _ = session.reply("erase {name}")
  expect storage.load("book").find(name) is none
}

test "a refused `zoom` leaves no voyage open just when it names one" {
  word = each(Word.storm, Word.roof)
  var session = session_with([[word]])
  expect session.reply(each("zoom storm 9", "zoom storm 1 2 3")) fails Refusal { .. }
  expect (session.open is none) == (word is :storm)
}

// Several pairs can have the same words, so this asks for one that reads back as what was typed.
test "whole names are compared as they're typed, and never as the starts of others" (
  names: [Name; 6],
) {
  (first, second) = (text_of(names[0]), text_of(names[1]))
  if first == second { return }

  session = session_with(names)
  own = storage.load("book")
  joiners = [" ", ", ", " and ", ", and "]

  // A joiner can turn one name into the other, as in the next test.
  doubles = names.flat_map(name => joiners.map(joiner => "{text_of(name)}{joiner}{text_of(name)}"))
  joined =
    joiners[1..].map(joiner => "{first}{joiner}{second}").filter(line => not doubles.has(line))
  for typed in joined + ["{first} {second}", second] {
    (one, other) = session.scope(own).find_pair(typed.words().map(word => Text(word)))
      else panic("`compare {typed}` was refused")
    expect joiners.any(joiner => "{one.name}{joiner}{other.name}" == typed)
      or (one.name == "Other" and typed.trim_prefix("and ") == other.name)
      or (one.name == "Other" and typed == other.name)
  }
}

test "a comma that makes a whole name is part of it, even if that names one voyage twice" {
  var session = session_with([[:roof], [:listed]])
  expect session.reply("compare Roof, Roof,") fails Refusal { .. }
  expect session.reply("compare Roof Roof,").starts_with("ROOF AND ROOF, ")
}
