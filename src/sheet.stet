// Reads entries from CSV, whose columns are a date, an amount and an optional note.
import csv { Separator }
import io
import system
import time { Date }
import unicode
import ./amounts
import ./logbook { Draft, Refusal, Row }

const separators: [Separator; 4] = [',', ';', '\t', '|']
const padding = ascii_set(" \"")

// The name comes from the person at the keyboard, who may name any file of theirs.
pub fn read_file(name: Str) -> List<Draft> {
  path = if name.strip_prefix("~/") is some(rest) and Env.get("HOME") is some(home) {
    system.any_path("{home}/{rest}")
  } else {
    system.any_path(name)
  }

  text = io.read_text(path) catch e { fail Refusal { reason: "That file can't be read: {e}" } }
  drafts = parse(text)
  if drafts.is_empty() { fail Refusal { reason: "That file has no entries." } }
  drafts
}

// A row's cells, before they're read.
data RawRow { line: Int, cells: List<Text> }

pub fn parse(text: Str) -> List<Draft> {
  separator = separator_of(text)
  var rows = read_rows(text, separator)
  has_header = rows.first() is some(first) and not first.cells.any(cell => has_digit(cell))

  // If rows may leave off their notes, a third cell could be the rest of an amount.
  has_note_column = has_header and rows.all(row => row.cells.size > 2)
  if has_header { _ = rows.remove(0) }

  rows.map(row => parse_row(row, separator, has_note_column) catch problem {
    fail logbook.refusal_of_sheet(row.line, problem.reason)
  })
}

// The separator is whatever follows the first row's date. With no date to go by, the sheet will be
// refused, and a guess is good enough to say why.
fn separator_of(text: Str) -> Separator {
  for line in text.trim_prefix("\u{feff}").split('\n') {
    for separator in separators {
      (first, rest) = line.cut(separator)
      if rest is not none and Date.parse(first.trim_chars(padding)) is not none { return separator }
    }
  }

  csv.guess_separator(text)
}

fn has_digit(text: Str) -> Bool { text.bytes.any(byte => byte.is_digit()) }

// Returns the rows that aren't blank.
fn read_rows(text: Str, separator: Separator) -> List<RawRow> {
  var reader = csv.reader(text, separator), rows = List<RawRow>()
  loop {
    has_row = reader.next() catch e { fail Refusal { reason: "Nothing was logged: {e}" } }
    if not has_row { return rows }
    if reader.row.any(cell => not unicode.trim(cell).is_empty()) {
      rows.push(RawRow { line: reader.line, cells: reader.row })
    }
  }
}

fn parse_row(row: RawRow, separator: Separator, has_note_column: Bool) -> Draft {
  cells = row.cells
  if not (2 <= cells.size <= 3) {
    fail Refusal { reason: "should have a date, an amount and perhaps a note." }
  }

  (day, written, note) = (unicode.trim(cells[0]), unicode.trim(cells[1]), cells.get(2) else "")
  date = Date.parse(day)
    else fail Refusal { reason: "has `{day}` where a date such as 2027-01-31 should be." }
  figure = amounts.read(written)
    else fail Refusal { reason: "has `{written}` where an amount such as 12.5 should be." }

  // Sheets use semicolons where the comma is the decimal mark.
  if separator == ';'
      and amounts.read(with_marks_swapped(written)) is some(other)
      and other != figure {
    fail Refusal {
      reason: "has `{written}`, whose mark could set off thousands or decimals. Save the sheet with commas between its cells, and a decimal point.",
    }
  }

  if not has_note_column and amounts.read(unicode.trim(note)) is not none {
    fail Refusal { reason: "has a number for a note. If it's part of the amount, drop the comma." }
  }

  if not has_note_column and separator == ',' and could_continue(written, note) {
    fail Refusal {
      reason: "could have an amount that's cut at its comma. Drop that comma, or put a space before the note.",
    }
  }

  Draft {
    row: Row { date, figure, note: unicode.words(note).join(" ") },
    sign: amounts.sign_of(written),
    line: row.line,
  }
}

fn with_marks_swapped(amount: Str) -> Text {
  amount.split(',').map(part => part.replace(".", ",")).join(".")
}

// Says whether the note's first digits would make one amount with this, as in `1,200 car repair`.
fn could_continue(amount: Str, note: Str) -> Bool {
  digits = note.bytes.find_where(byte => not byte.is_digit()) else note.size
  amounts.read("{amount},{note.first_bytes(digits)}") is not none
}
