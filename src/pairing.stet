// Pairs an import's rows with the entries that stand for them, so that a sheet can be imported
// again after it has grown. An amended entry matches several rows, so the one that it stands for
// may have to change, to make room for a later row.
import ./logbook { Draft, Record, Row }

data Pairing {
  matches: Map<Row, List<Size>>,   // These are the positions of the entries that match each row.
  rows: List<Row?>,                // This is the row that each entry stands for.
  passed: Map<Row, Size> = Map(),  // So many of a row's first matches are known to be taken.
  full: Set<Row> = Set(),          // No room can be made for another of any of these.
}

// `entry` stands for `row`, and would take the row of the step at `from` if another took this one.
data Step { row: Row, entry: Size, from: Size }

// Says that each entry stands for at most one row, which it has held, and that no row has more
// entries than drafts.
spec fn is_pairing(rows: [Row?], entries: [Record], drafts: [Draft]) -> Bool {
  rows.size == entries.size
    and (every index, entry in entries {
      if rows[index] is some(row) { entry.has_held(row) }
    })
    and every row: Row {
      rows.count(each => each == row) <= drafts.count(draft => draft.row() == row)
    }
}

pub spec fn is_largest(rows: [Row?], entries: [Record], drafts: [Draft]) -> Bool {
  is_pairing(rows, entries, drafts) and every other: List<Row?> {
    if is_pairing(other, entries, drafts) {
      other.count(each => each is not none) <= rows.count(each => each is not none)
    }
  }
}

// Leaves out as many drafts as can each be paired with an entry of its own, and the earliest that
// can.
pub fn not_yet_logged(entries: [Record], drafts: [Draft]) -> List<Draft> {
  claim result.size <= drafts.size
  claim any skipped: List<Row?> {
    is_largest(skipped, entries, drafts) and every row: Row {
      result.count(draft => draft.row() == row)
        == drafts.count(draft => draft.row() == row) - skipped.count(each => each == row)
    }
  }

  var pairing = Pairing { matches: matches_of(entries), rows: List.filled(entries.size, none) }
  var fresh = List<Draft>()
  for draft in drafts {
    if not pairing.add(draft.row()) { fresh.push(draft) }
  }

  fresh
}

fn matches_of(entries: [Record]) -> Map<Row, List<Size>> {
  var matches = Map<Row, List<Size>>()
  for index, entry in entries {
    for row in entry.rows() { matches.get_or_insert(row, []).push(index) }
  }

  matches
}

// Returns false if the row can't be paired unless an earlier one loses its entry.
fn Pairing.add(edit self, row: Row) -> Bool {
  entries = @matches.get(row) else return false
  edit passed = @passed.get_or_insert(row, 0)
  while passed < entries.size {
    entry = entries[passed]
    passed += 1
    if @rows[entry] is none {
      @rows[entry] = row
      return true
    }
  }

  not @full.has(row) and @make_room(row)
}

// Searches for a chain of entries that ends at a free one, each of which can take the row of the
// one before.
fn Pairing.make_room(edit self, row: Row) -> Bool {
  var steps: List<Step> = [Step { row, entry: 0, from: 0 }]  // The first has no entry yet.
  var reached = Set.of([row]), at = 0
  while at < steps.size {
    for entry in @matches.get(steps[at].row) else [] {
      held = @rows[entry] else {
        hand_on(edit @rows, steps, at, entry)
        return true
      }

      if not @full.has(held) and reached.add(held) {
        steps.push(Step { row: held, entry, from: at })
      }
    }

    at += 1
  }

  @full.add_all(reached)
  false
}

// Gives the free entry the row of the step at `last`, and so on back to the first step.
fn hand_on(edit rows: List<Row?>, steps: [Step], last: Size, free: Size) {
  var at = last, entry = free
  while at > 0 {
    rows[entry] = steps[at].row
    entry = steps[at].entry
    at = steps[at].from
  }

  rows[entry] = steps[0].row
}
