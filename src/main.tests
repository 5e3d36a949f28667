// These tests run the real main on a simulated machine.
import server/scenarios {
  CommandResult, check_all_or_nothing, check_concurrent, read_file, run_command, start_command,
  wait, write_file,
}
import ./helpers { squeeze }

// Today is a Monday. A test that needs another day says why.
pub const options = "--today 2026-06-01"

pub fn with_tool(scene: fn()) { scenarios.run(main, autostart: false, scene) }

// All that came of one run. Its greeting and its answers are squeezed, and have no rules in their
// headings, so that it doesn't matter where their lines break.
pub data Transcript {
  exit_code: Int,
  stdout: Text,
  stderr: Text,
  greeting: Text,
  turns: List<(Text, Text)>,  // These are the lines as they were echoed, each with its answer.
  answer: Text,               // This is the last line's.
}

// Starts the tool, pipes these lines in, and waits for it to end.
pub fn run(input: [u8], arguments: Str = options) -> Transcript {
  CommandResult { exit_code, stdout, stderr } = run_command(arguments, input: input)
  parts = stdout.split_text("\n > ").map(part => part.replace("─", ""))
  turns = parts[1..].map(part => {
    (line, answer) = part.cut('\n')
    (Text(line), squeeze(answer else ""))
  })

  answer = if turns.last() is some((_, last)) { last } else { "" }
  Transcript { exit_code, stdout, stderr, greeting: squeeze(parts[0]), turns, answer }
}

// Says whether these lines were printed together, space for space.
pub fn Transcript.has_lines(self, lines: [Str]) -> Bool {
  @stdout.contains("\n {lines.join("\n ")}\n")
}

// Runs the lines of these turns, and expects just their answers.
pub fn expect_turns(exit_code: Int, turns: [(Text, Text)]) {
  transcript = run(turns.map(((line, _)) => line).join("\n"))
  expect transcript.turns == turns
  expect transcript.exit_code == exit_code
}

// Writes a logbook of one voyage, with no word of which was changed last, as older ones have none.
pub fn write_logbook(name: Str, goal: Int, unit: Str, log: [(Str, Int)] = []) {
  var entries = List<Text>()
  for index, (date, amount) in log {
    entries.push(
      "\{\"number\": {index + 1}, \"date\": \"{date}\", \"amount\": {amount}, \"note\": \"\"}"
    )
  }

  write_file(
    "stone-logbook.json",
    "\{\"voyages\": [\{\"name\": \"{name}\", \"goal\": {goal}, \"unit\": \"{unit}\", \"entries\": [{entries.join(", ")}]}]}\n",
  )
}

test "entries are kept from one run to the next" with scenarios {
  with_tool(() => {
    expect run("new Novel 400 pages\nlog 2026-05-11 12.5 a start").answer
      == "Entry #1: +12.50 on 2026-05-11. Novel stands at 12.50 of 400 pages."
    expect run("log 2026-05-10 -2").answer
      == "Entry #2: -2 on 2026-05-10. Novel stands at 10.50 of 400 pages."
    expect run("entries nov").answer
      .ends_with("#2 2026-05-10 -2 -2 #1 2026-05-11 +12.50 10.50 a start")
    expect run("strike 2").answer
      == "Struck 1 entry from the log. Novel stands at 12.50 of 400 pages."
    expect run("goal 50\nlist").answer.ends_with("Novel 12.50 50 pages 4 0 at sea")
  })
}

test "a refused command changes nothing, and a script learns of it" with scenarios {
  line = each(
    "log 1,5",
    "log Nobody 3",
    "log No 3",
    "new novel 5",
    "strike 9",
    "log 1000000000000000",
    "fly 3",
  )
  with_tool(() => {
    expect run("new Notes 9\nnew Novel 400 pages\nlog 5").exit_code == 0
    saved = read_file("stone-logbook.json")
    expect run(line).exit_code == 1
    expect read_file("stone-logbook.json") == saved
  })
}

test "a damaged logbook is reported and left alone" with scenarios {
  with_tool(() => {
    write_file("stone-logbook.json", "\{\"voyages\": [")
    result = run("new Novel 400 pages")
    expect result.exit_code == 2 and result.stderr.contains("damaged")
    expect read_file("stone-logbook.json") == "\{\"voyages\": ["
  })
}

test "an entry that's dated ahead is logged with a warning" with scenarios {
  with_tool(() => {
    expect run("new Novel 9\nlog 2062-03-01 1").answer.contains("after today")
  })
}

test "two terminals can log at once" with scenarios {
  with_tool(() => {
    _ = run("new Novel 400 pages")
    check_concurrent(options, options, first_input: "log 1", second_input: "log 2")
  })
}

test "two terminals can change different voyages at once" with scenarios {
  with_tool(() => {
    _ = run("new Ant 9\nnew Bee 9\nnew Cat 9")
    check_concurrent(options, options, first_input: "log Ant 1", second_input: "log Bee 2")
  })
}

test "whatever fails, an entry is saved whole or not at all" with scenarios {
  with_tool(() => {
    _ = run("new Novel 400 pages")
    check_all_or_nothing(options, input: "log 1")
  })
}

test "a reader that goes away ends the tool with 141" with scenarios {
  with_tool(() => {
    process = start_command(options, has_piped_output: true)
    process.close_output()
    process.type_text("help\n")
    expect process.wait_for_exit(1m) == 141
  })
}

test "an example can be played with, but isn't saved" with scenarios {
  with_tool(() => {
    expect run("log 5").answer.contains("Saga stands at 250 of 400 pages. Saga is made up")
    expect read_file("stone-logbook.json") is none
    expect run("list").answer.contains("Saga 245 400 pages")
  })
}

test "on arrival the record curls into a stone" with scenarios {
  with_tool(() => {
    expect run("new Novel 10 pages\nlog 9\nstone").answer.contains("no stone yet")
    expect run("log 1").answer.contains("THE STONE OF NOVEL")
    expect not run("log 1").answer.contains("THE STONE OF NOVEL")
    expect run("novel").answer.contains("THE STONE OF NOVEL")
  })
}

test "waves and storms trace back to their entries" with scenarios {
  with_tool(() => {
    _ = run("new Novel 99 pages\n2026-05-12 20\n2026-05-26 5\n2026-05-14 -3 a fire")
    expect run("storms").answer.ends_with("▲ 1 2026-05-14 3 #3 a fire")
    expect run("waves").answer.ends_with(
      "2026-05-12 to 2026-05-17 20 3 17 #1 #3 2026-05-18 to 2026-05-24 0 0 17 2026-05-25 to 2026-05-31 5 0 22 #2 2026-06-01 0 0 22"
    )
  })
}

test "an abandoned voyage keeps its entries, and can be raised" with scenarios {
  with_tool(() => {
    expect run("new Novel 99 pages\nlog 40\nabandon").answer.ends_with("stands at 40 of 99 pages.")
    expect run(each("log 1", "abandon", "erase Novel", "forecast")).exit_code == 1
    expect run("stone").answer.contains("40 pages · abandoned 2026-06-01")
    expect run("raise\nlog 1").answer.ends_with("stands at 41 of 99 pages.")
  })
}

test "only an empty voyage can be erased, and an arrived one can't be abandoned" with scenarios {
  with_tool(() => {
    expect run("new Nvoel 9\nerase Nvoel\nnew Novel 9\nlog 9").exit_code == 0
    expect not run("list").answer.contains("Nvoel")
    expect run("abandon").answer.contains("has arrived")
  })
}

test "made-up stones aren't counted with the user's own" with scenarios {
  with_tool(() => {
    expect run("shore").answer
      .contains("900 ashore + 130 on the seabed + 245 at sea = 1,275 pages.")
    expect run("new Novel 9 pages\nlog 4\nabandon\nshore").answer.contains("0 at sea = 4 pages.")
    expect run("examples").answer.contains("= 1,275 pages.")
  })
}

test "a stone is sized against the others of its own unit and its own book" with scenarios {
  with_tool(() => {
    _ = run("new Loan 9000 dollars\nlog 9000\nnew Epic 9000 pages\nlog 5000\nnew Tale 10 pages\n10")
    expect run("stone Tale").answer.contains("10 pages would be 54 columns across. Time")
    expect run("stone Sonnets").answer.contains("400 pages would be 54 columns across. Time")

    _ = run("new Memoir 999 Pages\nlog 90\nabandon")
    expect run("stone Tale").answer
      .contains("90 pages would be 54 columns across. This one is enlarged")
  })
}

test "at a terminal, every line is whole, and the prompt names the open voyage" with scenarios {
  with_tool(() => {
    process = start_command(options, has_terminal: true)
    process.type_text("new Novel 9\nfly\nquit\n")
    expect process.wait_for_exit(1m) == 0
    expect process.terminal_output().contains("Novel is open. What next?")
    expect process.terminal_output().ends_with("\n")
  })
}

test "a logbook that can't be read, or is too large to add up, isn't taken for empty"
    with scenarios {
  with_tool(() => {
    _ = run("new Novel 400 pages\nlog 777\nlog 777")
    saved = read_file("stone-logbook.json") else panic("the logbook was saved")
    write_file("stone-logbook.json", saved.replace("777", "777000000000000"))
    oversized = run("shore")
    expect oversized.exit_code == 2 and oversized.stderr.contains("quadrillion")

    write_file("folder/file", "")
    unreadable = run("shore", "--logbook folder")
    expect unreadable.exit_code == 2 and unreadable.stderr.contains("can't be read")
  })
}

test "a refusal leaves an example as it was too" with scenarios {
  with_tool(() => {
    expect run("log 1000000000000000").answer.contains("quadrillion")
    expect run("log 1000000000000000\nlist").answer.contains("Saga 245 400 pages")
  })
}

// Returns how many columns the last waterline takes, with a margin on each side.
fn shore_width(output: Str) -> Int? {
  output.lines().last_where(line => line.starts_with(" ≈")).map(line => line.count("≈") + 2)
}

test "the width is the one that was asked for, or else COLUMNS, or else 80" with scenarios {
  (arguments, input, columns) = each(
    ("", "shore", 80),
    ("COLUMNS=44", "shore", 44),
    ("COLUMNS=3", "shore", 20),
    ("COLUMNS=44 --width 33", "shore", 33),
    ("--width 33", "width 57\nshore", 57),
    ("COLUMNS=44 --width 33", "width auto\nshore", 44),
  )
  with_tool(() => { expect shore_width(run(input, arguments).stdout) == columns })
}

test "a terminal that's narrowed gets narrower pictures of the same sums" with scenarios {
  with_tool(() => {
    process = start_command("{options} --color off", has_terminal: true)
    wait(1s)
    process.resize(30, 24)
    process.type_text("shore\nquit\n")
    expect process.wait_for_exit(1m) == 0
    output = process.terminal_output()
    expect shore_width(output) == 30
    expect squeeze(output).contains("245 at sea = 1,275 pages.")
  })
}

test "an entry gets the day that it's typed on, in a session that's left open" with scenarios {
  with_tool(() => {
    process = start_command("")
    process.type_text("new Novel 9\nlog 1\n")
    wait(24h)
    process.type_text("log 2\nquit\n")
    expect process.wait_for_exit(1m) == 0
    expect process.stdout().contains("+1 on 2027-03-01")
    expect process.stdout().contains("+2 on 2027-03-02")
  })
}

test "part of an amount or a date isn't taken for the note" with scenarios {
  doubt = "That could be read in two ways. Write it as in `log 2026-06-01 1,200 a note`."
  with_tool(() => {
    write_logbook("Card", 9000, "dollars")
    expect_turns(1, [
      ("log 1 200", doubt),
      ("2026-05-03 -1 200,50 car repair", doubt),
      ("log 3 Jan 2026 40", doubt),
      ("log 31 january 40", doubt),
      (
        "log 300 March 2026 payment",
        "Entry #1: +300 on 2026-06-01. Card stands at 300 of 9,000 dollars.",
      ),
      ("log 5 may be refunded", "Entry #2: +5 on 2026-06-01. Card stands at 305 of 9,000 dollars."),
      ("log 20 3rd payment", "Entry #3: +20 on 2026-06-01. Card stands at 325 of 9,000 dollars."),
      ("log 40 2026-05-03", "Entry #4: +40 on 2026-05-03. Card stands at 365 of 9,000 dollars."),
    ])
  })
}

test "a voyage can't sink on an impossible day" with scenarios {
  too_early = "Walk has an entry on 2026-05-26, and can't be abandoned before then."
  sunk = "The lashings are cut, and the stone goes down. On Yap, it would still count."
  with_tool(() => {
    write_logbook("Walk", 80, "km", [("2026-05-18", 5), ("2026-05-26", 5)])
    expect_turns(1, [
      ("abandon 2026-06-02", "Walk can't be abandoned on a day that hasn't come."),
      ("abandon 2020-01-01", too_early),
      ("abandon 2026-05-25", too_early),
      ("abandon 2026-05-26", "{sunk} Walk stands at 10 of 80 km."),
      ("raise", "The stone is raised, and the raft sails on. Walk stands at 10 of 80 km."),
      (
        "log 2026-06-10 5",
        "Entry #3: +5 on 2026-06-10. Walk stands at 15 of 80 km. Entry #3 is dated after today. If it's a slip, `strike` it out.",
      ),
      ("abandon", "{sunk} Walk stands at 15 of 80 km."),
    ])
  })
}

test "a logbook that has an impossible day already still opens" with scenarios {
  date = each("2062-01-01", "2020-01-01")
  with_tool(() => {
    _ = run("new Walk 80 km\nlog 2026-02-02 5\nabandon")
    saved = read_file("stone-logbook.json") else panic("the logbook was saved")
    write_file("stone-logbook.json", saved.replace("2026-06-01", date))
    expect run("stone").answer.contains("5 km · abandoned {date}")
    expect run("goal 90\nraise").exit_code == 0
  })
}

test "an example's entry can be amended, but isn't saved" with scenarios {
  with_tool(() => {
    expect run("log 5\namend 39 6").answer
      .contains("Saga stands at 251 of 400 pages. Saga is made up")
    expect read_file("stone-logbook.json") is none
  })
}

test "in the help, a command that's too long for its column has its meaning below" with scenarios {
  with_tool(() => {
    expect run("help").has_lines([
      "amend N [DATE] AMOUNT [NOTE]",
      "                          correct an entry; a date or note left out stays",
      "strike N                  take out a mistaken entry, or a range such as 7-12",
    ])
  })
}

test "a logbook has nothing new in it until an amendment changes an entry" with scenarios {
  with_tool(() => {
    write_logbook("Novel", 400, "pages", [("2026-02-02", 12)])
    expect run("log 5\namend 1 12").exit_code == 0
    expect read_file("stone-logbook.json") is some(saved) and not saved.contains("earlier")
  })
}

test "`list`, `shore`, `compare`, `examples` and `help` ignore a number or a date" with scenarios {
  line = each("list", "voyages", "shore", "compare Almanac", "examples", "help")
  with_tool(() => {
    expect run(line).exit_code == 0
    expect run("{line} {each("3", "2026-05-04")}").answer == run(line).answer
  })
}
