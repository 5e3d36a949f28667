// The conversation: reads a line, carries it out, and prints the answer.
import cli
import colors { ColorSupport }
import io
import system
import terminal
import time { Date }
import unix { Stream }
import zone
import ./examples
import ./logbook { Refusal }
import ./page { Columns, Page }
import ./session { Session }
import ./storage

// Whatever a command does, the only way to change a file is to update the logbook.
claim never uses files except [files.read, storage.update]

// Draws a long effort as a sea crossing, and carves its history into a stone disc. It reads
// commands from standard input, and `help` lists them.
data Options {
  logbook: cli.File?,       // keep voyages in this file, and not in stone-logbook.json
  width: Columns?,          // draw this many columns wide
  today: Date?,             // take this as today's date
  color: Coloring = :auto,  // draw in chalk on slate
}

type Coloring = auto | always | off

Options is cli.Cli {
  logbook as "--logbook FILE", today as "--today DATE", color as "--color"
}

fn color_support(coloring: Coloring) -> ColorSupport {
  match coloring {
    :auto => terminal.palette(:output)
    :always => :true_color
    :off => :plain
  }
}

// The terminal is measured for each answer, since it may have been resized.
fn new_page(session: Session) -> Page {
  if session.columns is some(columns) { return Page.new(columns) }

  measured = match Terminal.size(:output) {
    :ok(columns, _) if columns > 0 => columns
    else => Env.get("COLUMNS")?.to_int() else 80
  }

  Page.new(measured.clamp(20, 1000))
}

fn local_today() -> Date { zone.local(system.time_zone()).to_local(Clock.now()).date }

fn print(page: Page, support: ColorSupport) { io.write_stdout(page.render(support)) }

// The prompt is a whole line, so that pasting several commands can't push a picture out of line.
fn prompt(session: Session) -> Page {
  var page = new_page(session)
  page.say("{session.open else "No voyage"} is open. What next?", :faint)
  page
}

// Returns how many lines were refused.
fn converse(edit session: Session, options: Options, is_typed: Bool) -> Int {
  support = color_support(options.color)
  var greeting = new_page(session)
  session.greet(edit greeting)
  greeting.blank()
  print(greeting, support)

  var input = io.stdin(), refusals = 0
  loop {
    if is_typed { print(prompt(session), support) }
    line = input.read_line() else return refusals
    if line.trim().is_empty() { continue }

    session.today = options.today else local_today()
    var page = new_page(session)

    // Commands from a pipe are echoed, so that the output reads as the same conversation.
    if not is_typed { page.say("> {line.utf8_lossy()}", :faint) }
    goes_on = session.answer(line, edit page) catch refusal {
      page.say(refusal.reason, :storm)
      refusals += 1
      true
    }

    if not goes_on { return refusals }
    page.blank()
    print(page, support)
  }
}

fn main() -> u8 {
  options = cli.read<Options>("stone") catch e { return cli.report(e) }
  is_typed = Terminal.is_terminal(:input)
  refusals = {
    today = options.today else local_today()
    var session = Session {
      path: options.logbook?.path() else "stone-logbook.json",
      today,
      columns: options.width,
      examples: examples.made_up(today),
    }

    converse(edit session, options, is_typed)
  } catch e {
    return match e {
      Refusal(refusal) => io.report(2, "stone: {system.unquoted_line(refusal.reason)}")
      zone.UnknownZone(unknown) => io.report(2, "stone: {unknown}")
      io.Error(failure) if failure.reason is :closed => 141
      io.Error(failure) => io.report(2, "stone: {failure}")
    }
  }

  // A script needs to know that a line was refused, but a person has already seen it.
  if refusals > 0 and not is_typed { 1 } else { 0 }
}
