// The helpers that run the real main on a simulated machine, and the tests of its terminal and its
// pipes. The tests of each other subject have a file in scenes/.
import server/scenarios { CommandResult, run_command, start_command, wait, write_file }
import ./helpers { squeeze }

// Today is a Monday. A test that needs another day says why.
pub const options = "--today 2026-06-01"

pub fn with_tool(scene: fn()) { scenarios.run(main, autostart: false, scene) }

// All that came of one run. Its greeting and its answers are squeezed, and have no rules in their
// headings, so that it doesn't matter where their lines break.
pub data Transcript {
  exit_code: Int,
  stdout: Text,
  stderr: Text,
  greeting: Text,
  turns: List<(Text, Text)>,  // These are the lines as they were echoed, each with its answer.
  answer: Text,               // This is the last line's.
}

// Starts the tool, pipes these lines in, and waits for it to end.
pub fn run(input: [u8], arguments: Str = options) -> Transcript {
  CommandResult { exit_code, stdout, stderr } = run_command(arguments, input: input)
  parts = stdout.split_text("\n > ").map(part => part.replace("─", ""))
  turns = parts[1..].map(part => {
    (line, answer) = part.cut('\n')
    (Text(line), squeeze(answer else ""))
  })

  answer = if turns.last() is some((_, last)) { last } else { "" }
  Transcript { exit_code, stdout, stderr, greeting: squeeze(parts[0]), turns, answer }
}

// Says whether these lines were printed together, space for space.
pub fn Transcript.has_lines(self, lines: [Str]) -> Bool {
  @stdout.contains("\n {lines.join("\n ")}\n")
}

// Runs the lines of these turns, and expects just their answers.
pub fn expect_turns(exit_code: Int, turns: [(Text, Text)]) {
  transcript = run(turns.map(((line, _)) => line).join("\n"))
  expect transcript.turns == turns
  expect transcript.exit_code == exit_code
}

// Writes a logbook of one voyage, with no word of which was changed last, as older ones have none.
pub fn write_logbook(name: Str, goal: Int, unit: Str, log: [(Str, Int)] = []) {
  var entries = List<Text>()
  for index, (date, amount) in log {
    entries.push(
      "\{\"number\": {index + 1}, \"date\": \"{date}\", \"amount\": {amount}, \"note\": \"\"}"
    )
  }

  write_file(
    "stone-logbook.json",
    "\{\"voyages\": [\{\"name\": \"{name}\", \"goal\": {goal}, \"unit\": \"{unit}\", \"entries\": [{entries.join(", ")}]}]}\n",
  )
}

test "a reader that goes away ends the tool with 141" with scenarios {
  with_tool(() => {
    process = start_command(options, has_piped_output: true)
    process.close_output()
    process.type_text("help\n")
    expect process.wait_for_exit(1m) == 141
  })
}

test "at a terminal, every line is whole, and the prompt names the open voyage" with scenarios {
  with_tool(() => {
    process = start_command(options, has_terminal: true)
    process.type_text("new Novel 9\nfly\nquit\n")
    expect process.wait_for_exit(1m) == 0
    expect process.terminal_output().contains("Novel is open. What next?")
    expect process.terminal_output().ends_with("\n")
  })
}

// Returns how many columns the last waterline takes, with a margin on each side.
fn shore_width(output: Str) -> Int? {
  output.lines().last_where(line => line.starts_with(" ≈")).map(line => line.count("≈") + 2)
}

test "the width is the one that was asked for, or else COLUMNS, or else 80" with scenarios {
  (arguments, input, columns) = each(
    ("", "shore", 80),
    ("COLUMNS=44", "shore", 44),
    ("COLUMNS=3", "shore", 20),
    ("COLUMNS=44 --width 33", "shore", 33),
    ("--width 33", "width 57\nshore", 57),
    ("COLUMNS=44 --width 33", "width auto\nshore", 44),
  )
  with_tool(() => { expect shore_width(run(input, arguments).stdout) == columns })
}

test "a terminal that's narrowed gets narrower pictures of the same sums" with scenarios {
  with_tool(() => {
    process = start_command("{options} --color off", has_terminal: true)
    wait(1s)
    process.resize(30, 24)
    process.type_text("shore\nquit\n")
    expect process.wait_for_exit(1m) == 0
    output = process.terminal_output()
    expect shore_width(output) == 30
    expect squeeze(output).contains("245 at sea = 1,275 pages.")
  })
}
