// Pairs an import's rows with the entries that stand for them, so that a sheet can be imported
// again after it has grown. An amended entry matches several rows, so the one that it stands for
// may have to change, to make room for a later row.
part proofs/pairing

import ./logbook { Draft, ReadingKind, Record, Row }

type Pairing {
  matches: Map<Row, List<Size>>,   // These are the positions of the entries that match each row.
  rows: List<Row?>,                // This is the row that each entry stands for.
  passed: Map<Row, Size> = Map(),  // So many of a row's first matches are known to be taken.
  full: Set<Row> = Set(),          // No room can be made for another of any of these.
}
  claim every row: Row, entry: Int {
    if is_match(@matches, row, entry) { entry < @rows.size }
  }
  claim are_matched(@rows, @matches)
  claim are_spent(@full, @rows, @matches)

// Says that each entry stands for at most one row, which it matches, and that no row has more
// entries than drafts.
spec fn is_pairing(rows: [Row?], entries: [Record], drafts: [Draft], kind: ReadingKind?) -> Bool {
  rows.size == entries.size
    and (every index, entry in entries {
      if rows[index] is some(row) { entry.matches(row, kind) }
    })
    and every row: Row {
      rows.count(each => each == row) <= drafts.count(draft => draft.row == row)
    }
}

pub spec fn is_largest(
  rows: [Row?],
  entries: [Record],
  drafts: [Draft],
  kind: ReadingKind?,
) -> Bool {
  is_pairing(rows, entries, drafts, kind) and every other: List<Row?> {
    if is_pairing(other, entries, drafts, kind) {
      other.count(each => each is not none) <= rows.count(each => each is not none)
    }
  }
}

// Leaves out as many drafts as can each be paired with an entry of its own, and the earliest that
// can.
pub fn not_yet_logged(entries: [Record], drafts: [Draft], kind: ReadingKind?) -> List<Draft> {
  claim result.size <= drafts.size
  claim any skipped: List<Row?> {
    is_largest(skipped, entries, drafts, kind) and every row: Row {
      result.count(draft => draft.row == row)
        == drafts.count(draft => draft.row == row) - skipped.count(each => each == row)
    }
  }

  var pairing = Pairing {
    matches: matches_of(entries, kind),
    rows: List.filled(entries.size, none),
  }

  var fresh = List<Draft>()
  for index, draft in drafts {
    invariant fresh.size <= index
    invariant every row: Row {
      fresh.count(each => each.row == row) + pairing.rows.count(each => each == row)
        == drafts[..index].count(each => each.row == row)
    }

    invariant every row: Row {
      if fresh.count(each => each.row == row) > 0 { pairing.has_no_room(row) }
    }

    if not pairing.add(draft.row) { fresh.push(draft) }
  }

  prove is_pairing(pairing.rows, entries, drafts, kind)
  prove every other: List<Row?> {
    if is_pairing(other, entries, drafts, kind) {
      other.count(each => each is not none) <= pairing.rows.count(each => each is not none)
    }
  } by {
    none_is_larger(pairing, other, entries, drafts, kind)
  }

  prove is_largest(pairing.rows, entries, drafts, kind)

  fresh
}

fn matches_of(entries: [Record], kind: ReadingKind?) -> Map<Row, List<Size>> {
  claim lists_matches(result, entries, kind)

  var matches = Map<Row, List<Size>>()
  for index, entry in entries {
    invariant lists_matches(matches, entries[..index], kind)

    rows = entry.rows(kind)
    for done, row in rows {
      invariant every each: Row, at: Int {
        is_match(matches, each, at)
          == ((0 <= at < index and entries[at].matches(each, kind))
            or (at == index and rows[..done].has(each)))
      }

      matches.get_or_insert(row, []).push(index)
    }
  }

  matches
}

// Returns false if the row can't be paired unless an earlier one loses its entry.
fn Pairing.add(edit self, row: Row) -> Bool {
  claim if result {
    has_one_more(old @rows, row, @rows)
  } else {
    @rows == old @rows and @has_no_room(row)
  }

  claim @rows.size == (old @rows).size, identical(@matches, old @matches)
  claim every other: Row {
    if (old @full).has(other) { @full.has(other) }
  }

  entries = @matches.get(row) else return false
  edit passed = @passed.get_or_insert(row, 0)
  while passed < entries.size {
    entry = entries[passed]
    passed += 1
    if @rows[entry] is none {
      @rows[entry] = row
      return true
    }
  }

  not @full.has(row) and @make_room(row)
}

// `entry` stands for `row`, and would take the row of the step at `from` if another took this one.
data Step { row: Row, entry: Size, from: Size }

// Searches for a chain of entries that ends at a free one, each of which can take the row of the
// one before.
fn Pairing.make_room(edit self, row: Row) -> Bool {
  proved require not @full.has(row)
  claim if result {
    has_one_more(old @rows, row, @rows)
  } else {
    @rows == old @rows and @full.has(row)
  }

  claim @rows.size == (old @rows).size, identical(@matches, old @matches)
  claim every other: Row {
    if (old @full).has(other) { @full.has(other) }
  }

  var steps: List<Step> = [Step { row, entry: 0, from: 0 }]  // The first has no entry yet.
  var reached = Set.of([row]), at = 0
  while at < steps.size {
    invariant 0 <= at <= steps.size and steps.size > 0 and steps[0].row == row
    invariant @are_linked(steps)
    invariant are_rows_of(reached, steps)
    invariant every done in 0..at { @are_seen(@matches.get(steps[done].row) else [], reached) }

    spec wanted = steps[at].row
    entries = @matches.get(steps[at].row) else []
    for index, entry in entries {
      invariant at < steps.size and steps[0].row == row and steps[at].row == wanted
      invariant @are_linked(steps)
      invariant are_rows_of(reached, steps)
      invariant every done in 0..at { @are_seen(@matches.get(steps[done].row) else [], reached) }
      invariant @are_seen(entries[..index], reached)

      held = @rows[entry] else {
        @hand_on(steps, at, entry)
        return true
      }

      if not @full.has(held) and reached.add(held) {
        steps.push(Step { row: held, entry, from: at })
      }
    }

    at += 1
  }

  @full.add_all(reached)
  false
}

// Gives the free entry the row of the step at `last`, and so on back to the first step.
fn Pairing.hand_on(edit self, steps: [Step], last: Size, free: Size) {
  proved require last < steps.size, free < @rows.size, @rows[free] is none
  proved require @are_linked(steps), is_match(@matches, steps[last].row, free)
  claim has_one_more(old @rows, steps[0].row, @rows)
  claim @rows.size == (old @rows).size,
    identical(@matches, old @matches),
    identical(@full, old @full)

  var at = last, entry = free
  while at > 0 {
    invariant is_match(@matches, steps[at].row, entry) and not is_among(@rows[entry], @full)
    invariant every before in 1..=at {
      steps[before].entry != entry and @rows[steps[before].entry] == steps[before].row
    }

    @rows[entry] = steps[at].row
    entry = steps[at].entry
    at = steps[at].from
  }

  @rows[entry] = steps[0].row
}
