// The terms and lemmas that show that a pairing is a largest one.
part of pairing

spec fn is_match(matches: Map<Row, List<Size>>, row: Row, entry: Int) -> Bool {
  matches.get(row) is some(entries) and any each in entries { each == entry }
}

spec fn are_matched(rows: [Row?], matches: Map<Row, List<Size>>) -> Bool {
  every entry, held in rows {
    if held is some(row) { is_match(matches, row, entry) }
  }
}

spec fn is_among(held: Row?, rows: Set<Row>) -> Bool { held is some(row) and rows.has(row) }

// Says that every entry that matches one of the full rows already stands for one of them.
spec fn are_spent(full: Set<Row>, rows: [Row?], matches: Map<Row, List<Size>>) -> Bool {
  every row: Row {
    every entry, held in rows {
      if full.has(row) and is_match(matches, row, entry) { is_among(held, full) }
    }
  }
}

spec fn has_one_more(before: [Row?], row: Row, after: [Row?]) -> Bool {
  every other: Row {
    after.count(each => each == other) == before.count(each => each == other) + Int(other == row)
  }
}

spec fn lists_matches(
  matches: Map<Row, List<Size>>,
  entries: [Record],
  kind: ReadingKind?,
) -> Bool {
  every row: Row, index: Int {
    is_match(matches, row, index)
      == (0 <= index < entries.size and entries[index].matches(row, kind))
  }
}

spec fn Pairing.has_no_room(self, row: Row) -> Bool { @full.has(row) or not @matches.has(row) }

// Says that each step after the first has a row of its own, and leads back to an earlier step.
spec fn Pairing.are_linked(self, steps: [Step]) -> Bool {
  (every step in steps { not @full.has(step.row) }) and every at in 1..steps.size {
    step = steps[at]
    step.from < at
      and step.entry < @rows.size
      and @rows[step.entry] == step.row
      and is_match(@matches, steps[step.from].row, step.entry)
      and every before in 0..at { steps[before].row != step.row }
  }
}

// Says that the search has seen what each of these entries stands for.
spec fn Pairing.are_seen(self, entries: [Size], reached: Set<Row>) -> Bool {
  every entry in entries {
    entry < @rows.size and (is_among(@rows[entry], @full) or is_among(@rows[entry], reached))
  }
}

spec fn are_rows_of(reached: Set<Row>, steps: [Step]) -> Bool {
  every row: Row {
    reached.has(row) == any step in steps { step.row == row }
  }
}

// No pairing has more of the full rows, whose entries are all spent on them, or of the other rows,
// whose drafts are all paired.
proof fn none_is_larger(
  pairing: Pairing,
  other: [Row?],
  entries: [Record],
  drafts: [Draft],
  kind: ReadingKind?,
) {
  require pairing.rows.size == entries.size, lists_matches(pairing.matches, entries, kind)
  require is_pairing(other, entries, drafts, kind)
  require every row: Row {
    pairing.has_no_room(row)
      or pairing.rows.count(each => each == row) == drafts.count(draft => draft.row == row)
  }

  claim other.count(each => each is not none) <= pairing.rows.count(each => each is not none)

  fewer_by_place(other, pairing.rows, pairing.full)
  prove every row: Row {
    if not pairing.matches.has(row) { other.count(each => each == row) == 0 }
  }

  fewer_by_row(other, pairing.rows, pairing.full)
  count_apart(other, pairing.full)
  count_apart(pairing.rows, pairing.full)
}

spec fn is_outside(held: Row?, rows: Set<Row>) -> Bool { held is some(row) and not rows.has(row) }

proof fn count_apart(rows: [Row?], full: Set<Row>) {
  claim rows.count(each => each is not none)
    == rows.count(each => is_among(each, full)) + rows.count(each => is_outside(each, full))
}

proof fn fewer_by_place(a: [Row?], b: [Row?], full: Set<Row>) {
  require a.size == b.size,
    every index, held in a {
      if is_among(held, full) { is_among(b[index], full) }
    }

  claim a.count(each => is_among(each, full)) <= b.count(each => is_among(each, full))

  if a.size > 0 { fewer_by_place(a[..a.size - 1], b[..b.size - 1], full) }
}

proof fn fewer_by_row(a: [Row?], b: [Row?], full: Set<Row>) {
  require every row: Row {
    full.has(row) or a.count(each => each == row) <= b.count(each => each == row)
  }

  claim a.count(each => is_outside(each, full)) <= b.count(each => is_outside(each, full))

  if a.last() is some(held) {
    if held is some(row) and not full.has(row) {
      if b.find_where(each => each == row) is some(index) {
        fewer_by_row(a[..a.size - 1], b.with_item_at(index, none), full)
      }
    } else {
      fewer_by_row(a[..a.size - 1], b, full)
    }
  }
}
