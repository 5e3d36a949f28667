import system { FakeDisk }
import ./helpers { day, words_of }

with Fs, Disk, FileInfo, FileControl = FakeDisk.new()

// Each of these words means something else to some command, or is the start of another.
table Word | typed: Str {
  roof     | "Roof"
  roofer   | "Roofer"
  listed   | "Roof,"
  storm    | "storm"
  joiner   | "and"
  tag      | "#Roof"
  hash     | "#"
}

type Name = List<Word> where 1 <= it.size <= 3

fn text_of(name: Name) -> Text { name.map(word => word.typed).join(" ") }

fn Session.reply(edit self, line: Str) -> Text {
  var page = Page.new(80)
  _ = @answer(line, edit page)
  words_of(page)
}

// Begins a voyage of each name, and then one called Other, which is left open.
fn session_with(names: [Name]) -> Session {
  var session = Session { path: "book", today: day(9), columns: none, examples: Logbook {} }
  for name in Set.of(names.map(each => text_of(each))) { _ = session.reply("new {name} 99 km") }
  _ = session.reply("new Other 99 km")
  session
}

test "a whole name, typed alone, opens its voyage, unless it's just a command's word" (
  names: [Name; 4],
) {
  var session = session_with(names)
  for name in names {
    if name == [:storm] { continue }
    _ = session.reply("Other")
    _ = session.reply(" {text_of(name).upper_ascii().replace(" ", "  ")}")
    expect session.reply("log 1").contains(". {text_of(name)} stands at")
  }
}

test "a line that begins with # and is no whole name is passed over" (
  names: [Name; 4],
  rest: Name,
) {
  var session = session_with(names)
  line = "#{each("", " ")}{text_of(rest)}"
  if names.any(name => text_of(name) == line) { return }
  expect session.reply(line) == "" and session.open == "Other"
}

test "if the logbook can't say whether a line is a name, no voyage is left open" {
  var session = session_with([[:tag]])
  Fs.files["book"] = concat(["damaged"])
  expect session.reply("#Roof") fails Refusal { .. }
  expect session.open is none
}
