// Works out which voyage is meant by a name, by the start of one, or by none.
import unicode
import ./logbook { Logbook, Refusal, Voyage }

// All that a name could mean.
pub data Scope { own: read Logbook, examples: read Logbook, open: Text? }

pub data Found { voyage: Voyage, is_example: Bool }

// Finds a voyage by its name or the start of it. No name means the voyage that's open. The user's
// own come before the examples.
pub fn Scope.find(self, name: Str) -> Found {
  wanted = if not name.is_empty() {
    Text(name)
  } else {
    @open else fail Refusal { reason: "No voyage is open. Type one's name, or `list` to see them." }
  }

  if @own.find(wanted) is not none {
    return Found { voyage: @own.voyage(wanted), is_example: false }
  }

  if by_start(@own, name) is some(voyage) { return Found { voyage, is_example: false } }
  if @examples.find(wanted) is not none {
    return Found { voyage: @examples.voyage(wanted), is_example: true }
  }

  voyage = by_start(@examples, name) else fail logbook.no_voyage(wanted)
  Found { voyage, is_example: true }
}

fn by_start(book: Logbook, name: Str) -> Voyage? {
  start = unicode.name_key(name)
  if start.is_empty() { return none }

  matches = book.voyages.filter(voyage => unicode.name_key(voyage.name).starts_with(start))
  if matches.size > 1 {
    fail Refusal { reason: "`{name}` could be {matches.map(voyage => voyage.name).join(" or ")}." }
  }

  matches.first()
}

// Tries each place where the first name could end, and takes the one that leaves the most whole
// names. A single name is compared with the open voyage.
pub fn Scope.find_pair(self, words: [Text]) -> (Voyage, Voyage)? {
  var best: (Voyage, Voyage)? = none, most_whole = -1
  for split in reverse 0..words.size {
    (left, right) = two_names(@own, words, split)
    first = @find(left) catch _ { continue }
    second = @find(right) catch _ { continue }

    // A single name that's whole is as good as two.
    is_right_whole = logbook.is_same_name(second.voyage.name, right)
    is_left_whole = if left.is_empty() {
      is_right_whole
    } else {
      logbook.is_same_name(first.voyage.name, left)
    }

    whole = Int(is_left_whole) + Int(is_right_whole)
    if first.voyage.name != second.voyage.name and whole > most_whole {
      best = (first.voyage, second.voyage)
      most_whole = whole
    }
  }

  best
}

// Drops a comma or a joining word from between the names, unless it's part of a whole one.
fn two_names(own: Logbook, words: [Text], split: Size) -> (Text, Text) {
  var left = words[..split].join(" "), right = words[split..].join(" ")
  if own.find(left) is none { left = left.trim_suffix(",") }
  if words[split..] is ["and" | "with" | "vs", _, ..] and own.find(right) is none {
    right = words[split + 1..].join(" ")
  }

  (left, right)
}

// Names the voyage that was last begun or changed. If the logbook doesn't say, the one that moved
// last is the likeliest to be wanted.
pub fn first_open(book: Logbook) -> Text? {
  if book.last_changed is some(name) and book.find(name) is not none { return name }

  latest = book.voyages.max_by(voyage => {
    (
      voyage.abandoned is none,
      voyage.entries.map(entry => Int(entry.day())).max() else Int.min_value(),
    )
  })

  latest?.name
}
