// Reads entries from CSV, whose columns are a date, an amount and an optional note.
import csv
import io
import system
import time { Date }
import unicode
import ./amounts
import ./logbook { Draft, Refusal }

// The name comes from the person at the keyboard, who may name any file of theirs.
pub fn read_file(name: Str) -> List<Draft> {
  path = if name.strip_prefix("~/") is some(rest) and Env.get("HOME") is some(home) {
    system.any_path("{home}/{rest}")
  } else {
    system.any_path(name)
  }

  text = io.read_text(path) catch e { fail Refusal { reason: "That file can't be read: {e}" } }
  drafts = parse(text)
  if drafts.is_empty() { fail Refusal { reason: "That file has no entries." } }
  drafts
}

// One bad row refuses them all, so that a file is never half logged.
pub fn parse(text: Str) -> List<Draft> {
  var reader = csv.reader(text, csv.guess_separator(text)), drafts = List<Draft>()
  var is_first = true, has_note_column = false
  loop {
    has_row = reader.next() catch e { fail Refusal { reason: "Nothing was logged: {e}" } }
    if not has_row { return drafts }

    cells = reader.row.map(cell => unicode.trim(cell))
    if cells.all(cell => cell.is_empty()) { continue }
    if is_first and not cells.any(cell => cell.bytes.any(byte => byte.is_digit())) {
      has_note_column = cells.size > 2
    } else {
      drafts.push(parse_row(cells, has_note_column) catch problem {
        fail Refusal { reason: "Nothing was logged: line {reader.line} {problem.reason}" }
      })
    }

    is_first = false
  }
}

fn parse_row(cells: [Str], has_note_column: Bool) -> Draft {
  if not (2 <= cells.size <= 3) {
    fail Refusal { reason: "should have a date, an amount and perhaps a note." }
  }

  date = Date.parse(cells[0])
    else fail Refusal { reason: "has `{cells[0]}` where a date such as 2027-01-31 should be." }
  amount = amounts.read(cells[1])
    else fail Refusal { reason: "has `{cells[1]}` where an amount such as 12.5 should be." }

  // Without this, an unquoted 1,200 would be logged as 1, with a note.
  note = cells.get(2) else ""
  if not has_note_column and amounts.read(note) is not none {
    fail Refusal { reason: "has a number for a note. If it's part of the amount, drop the comma." }
  }

  Draft { date, amount, note: unicode.words(note).join(" ") }
}
