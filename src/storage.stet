// The logbook's file. Each command reads it afresh, so several terminals can share one.
import io
import json
import ./logbook { Logbook, Refusal }

pub fn load(path: Path) -> Logbook {
  saved = io.read(path) catch e {
    if e.reason is :missing { return Logbook {} }
    fail Refusal { reason: "The logbook can't be read: {e}" }
  }

  decode(saved)
}

// Saves what `change` makes of the logbook, and returns it as it was before and after. If
// `change` fails, nothing is saved.
pub fn update(path: Path, change: readonly fn(edit Logbook) fails Refusal) -> (Logbook, Logbook) {
  var before = Logbook {}, book = Logbook {}
  io.update(path, contents => {
    before = if contents is some(saved) { decode(saved) } else { Logbook {} }
    book = before
    change(edit book)
    book.check_size()
    "{json.pretty(json.encode(book))}\n".into_bytes()
  }) catch io.Error(e) {
    // A save can still fail after the new file has taken the old one's place.
    if book != before and not holds(path, before) {
      fail Refusal {
        reason: "That may have been saved, so look before you type it again. The disk failed: {e}",
      }
    }

    fail Refusal { reason: "The logbook can't be saved: {e}" }
  }

  (before, book)
}

// Returns false if it can't tell.
fn holds(path: Path, book: Logbook) -> Bool {
  (load(path) catch _ { return false }) == book
}

fn decode(saved: [u8]) -> Logbook {
  if saved.is_empty() { return Logbook {} }

  book = json.decode_saved<Logbook>(saved) catch e {
    fail Refusal { reason: "The logbook is damaged, and has been left as it is: {e}" }
  }

  book.check_size()
  book
}
