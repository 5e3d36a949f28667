// What a voyage's entries come to: its sums, its storms, its calms and its fate. Nothing here knows
// how wide the terminal is.
import ./amounts { Amount }
import ./calendar { Day, Span, monday }
import ./logbook { Goal, Rhythm, Voyage, is_same_name }
import ./tally { Entry }

// Setbacks that are at most this many days apart belong to one storm.
const storm_gap = 7

// Storms are numbered from 1, in order of time. Gains made meanwhile don't reduce the loss.
pub data Storm {
  number: Int,
  span: Span,
  loss: Amount,
  eye: Entry,  // This is its heaviest setback.
}

pub type Fate = at_sea | arrived(Day) | abandoned(Day)

// Only `of` makes one, so every picture can rely on these claims.
pub type Survey {
  pub readonly name: Text,
  pub readonly goal: Goal,
  pub readonly unit: Text,
  pub readonly rhythm: Rhythm,
  pub readonly entries: List<Entry>,
  pub readonly span: Span,
  pub readonly total: Amount,
  pub readonly storms: List<Storm>,
  pub readonly calms: List<Span>,
  pub readonly fate: Fate,
  pub readonly today: Day,  // Entries may be dated after it.
}
  claim is_by_date(@entries)
  claim tally.are_true_to_figures(@entries)
  claim every entry in @entries { @span.first <= entry.day() <= @span.last }

  // A pace is measured over the span, so it has no days to spare at either end.
  claim if @entries.first() is some(first) {
    @span.first == first.day()
      and @span.last == max(@fate.day(@today), @entries[@entries.size - 1].day())
  }
  claim @total == @entries.sum(entry => entry.amount)
  claim if @fate is not :abandoned(_) { (@fate is :arrived(_)) == (@total >= @goal) }
  claim @storms.sum(storm => storm.loss) == @entries.sum(entry => entry.loss())
  claim every storm in @storms {
    is_true_to(storm, @entries) and is_unbroken(storm.span, @entries)
  }
  claim are_apart(@storms)
  claim every calm in @calms { is_idle(calm, @entries) and is_whole_weeks_of(calm, @span) }
  claim every calm in @calms { calm.last <= @today }
  claim every calm in @calms { calm.days() >= 7 * @rhythm }

spec fn Fate.day(self, today: Day) -> Day {
  match self {
    :at_sea => today
    :arrived(day) | :abandoned(day) => day
  }
}

spec fn is_by_date(entries: [Entry]) -> Bool {
  every later in 0..entries.size {
    every earlier in 0..later { entries[earlier].day() <= entries[later].day() }
  }
}

// Says that the storm took just what its days lost, and that its eye is their heaviest setback.
spec fn is_true_to(storm: Storm, entries: [Entry]) -> Bool {
  storm.loss == entries.sum(entry => if storm.span.has(entry.day()) { entry.loss() } else { 0 })
    and entries.has(storm.eye)
    and storm.span.has(storm.eye.day())
    and 0 < storm.eye.loss() <= storm.loss
    and every entry in entries {
      if storm.span.has(entry.day()) { entry.loss() <= storm.eye.loss() }
    }
}

// Says that the days begin and end with a setback, and never go a whole week without one.
spec fn is_unbroken(span: Span, entries: [Entry]) -> Bool {
  has_setback(entries, span.last, span.last)
    and every day in span.first..=span.last { has_setback(entries, max(day - 6, span.first), day) }
}

spec fn has_setback(entries: [Entry], first: Int, last: Int) -> Bool {
  any entry in entries { entry.amount < 0 and first <= entry.day() <= last }
}

// Says that the storms are numbered in order of time, with more than a week between them.
spec fn are_apart(storms: [Storm]) -> Bool {
  every later, storm in storms {
    storm.number == later + 1
      and every earlier in 0..later { storms[earlier].span.last + 7 < storm.span.first }
  }
}

spec fn is_idle(calm: Span, entries: [Entry]) -> Bool {
  every entry in entries {
    if calm.has(entry.day()) { entry.amount == 0 }
  }
}

// Day 4 was a Monday.
spec fn is_whole_weeks_of(calm: Span, span: Span) -> Bool {
  span.first <= calm.first
    and calm.last <= span.last
    and (calm.first - 4) % 7 == 0
    and (calm.last - 3) % 7 == 0
}

pub fn of(voyage: Voyage, today: Day) -> Survey {
  claim result.total.units == tally.total_of(voyage.entries)
  claim if tally.are_plain(voyage.entries) {
    result.total == voyage.entries.sum(entry => entry.figure)
  }

  claim tally.is_ordering(result.entries.map(entry => entry.record()), voyage.entries)
  claim result.name == voyage.name, result.goal == voyage.goal, result.unit == voyage.unit
  claim result.today == today, result.rhythm == (voyage.rhythm else 1)
  claim (result.fate is :abandoned(_)) == (voyage.abandoned is not none)

  // Silence counts: a voyage at sea runs on to today.
  claim if result.fate is :at_sea { result.span.last >= today }

  entries = tally.entries_of(voyage.entries)
  fate = fate_of(voyage, entries)
  span = span_of(entries, fate, today)
  rhythm = voyage.rhythm else 1
  Survey {
    name: voyage.name,
    goal: voyage.goal,
    unit: voyage.unit,
    rhythm,
    entries,
    span,
    total: entries.sum(entry => entry.amount),
    storms: find_storms(entries),
    calms: find_lulls(entries, span, today).filter(lull => lull.days() >= 7 * rhythm),
    fate,
    today,
  }
}

// A rhythm never changes a sum or hides a setback. It only drops the calms that are too short, and
// keeps the others whole.
pub proof fn rhythm_only_drops_short_calms(voyage: Voyage, rhythm: Rhythm, today: Day) {
  claim if of(Voyage { ..voyage, rhythm: none }, today) returns weekly {
    if of(Voyage { ..voyage, rhythm }, today) returns slower {
      slower.entries == weekly.entries
        and slower.total == weekly.total
        and slower.storms == weekly.storms
        and slower.span == weekly.span
        and slower.fate == weekly.fate
        and slower.calms == weekly.calms.filter(calm => calm.days() >= 7 * rhythm)
    }
  }
}

fn fate_of(voyage: Voyage, entries: [Entry]) -> Fate {
  claim (result is :abandoned(_)) == (voyage.abandoned is not none)
  claim if voyage.abandoned is none {
    (result is :arrived(_)) == (entries.sum(entry => entry.amount) >= voyage.goal)
  }

  if voyage.abandoned is some(date) { return :abandoned(date.day_number()) }

  var total: Amount = 0, fate = Fate.at_sea
  for entry in entries {
    total += entry.amount
    if total < voyage.goal {
      fate = :at_sea
    } else if fate is :at_sea {
      fate = :arrived(entry.day())
    }
  }

  fate
}

// A voyage at sea runs on to today, so that silence shows as flat water.
fn span_of(entries: [Entry], fate: Fate, today: Day) -> Span {
  end = match fate {
    :at_sea => today
    :arrived(day) | :abandoned(day) => day
  }

  first = entries.first() else return Span { first: end, last: end }
  Span { first: first.day(), last: max(end, entries[entries.size - 1].day()) }
}

fn find_storms(entries: [Entry]) -> List<Storm> {
  proved require is_by_date(entries)
  claim result.sum(storm => storm.loss) == entries.sum(entry => entry.loss())
  claim every storm in result { is_true_to(storm, entries) }
  claim every storm in result { is_unbroken(storm.span, entries) }
  claim are_apart(result)

  var storms = List<Storm>()
  for done, entry in entries {
    invariant are_apart(storms)
    invariant every storm in storms { is_true_to(storm, entries[..done]) }
    invariant every each in entries[..done] {
      if each.amount < 0 {
        storms.last() is some(latest) and each.day() <= latest.span.last
      }
    }

    invariant every each in entries[done..] {
      if storms.last() is some(latest) { latest.span.last <= each.day() }
    }

    if entry.amount >= 0 { continue }

    var storm = Storm {
      number: storms.size + 1,
      span: Span { first: entry.day(), last: entry.day() },
      loss: entry.loss(),
      eye: entry,
    }

    if storms.last() is some(latest) and entry.day() - latest.span.last <= storm_gap {
      span = Span { first: latest.span.first, last: entry.day() }
      eye = if entry.amount < latest.eye.amount { entry } else { latest.eye }
      storm = Storm { number: latest.number, span, loss: latest.loss + storm.loss, eye }
      _ = storms.pop()
    }

    storms.push(storm)
  }

  storms
}

// A lull is one or more whole weeks, from Monday to Sunday, in which nothing moved. A week that has
// a day after today isn't one yet. It's a calm if it's at least as long as the voyage's rhythm.
fn find_lulls(entries: [Entry], span: Span, today: Day) -> List<Span> {
  proved require is_by_date(entries)
  proved require every entry in entries { span.first <= entry.day() <= span.last }
  claim every lull in result { is_idle(lull, entries) }
  claim every lull in result { is_whole_weeks_of(lull, span) and lull.last <= today }

  last = min(span.last, today)
  unfinished_week = monday(last) + if last == monday(last) + 6 { 7 } else { 0 }
  var lulls = List<Span>(), idle_from = monday(span.first)
  if idle_from < span.first { idle_from += 7 }

  for done, entry in entries {
    invariant every each in entries[..done] { each.amount == 0 or each.day() < idle_from }

    if entry.amount == 0 { continue }
    week = monday(entry.day())
    idle_until = min(week, unfinished_week)
    if idle_from < idle_until { lulls.push(Span { first: idle_from, last: idle_until - 1 }) }
    idle_from = week + 7
  }

  if idle_from < unfinished_week {
    lulls.push(Span { first: idle_from, last: unfinished_week - 1 })
  }

  lulls
}

// The worst setback is the storm that lost the most, or the earliest of those that tie.
pub fn Survey.worst(self) -> Storm? {
  claim (result is none) == @storms.is_empty()
  claim if result is some(worst) {
    @storms.has(worst) and every storm in @storms { storm.loss <= worst.loss }
  }

  claim if result is some(worst) {
    every storm in @storms {
      if storm.loss == worst.loss { worst.number <= storm.number }
    }
  }

  @storms.min_by(storm => -storm.loss.units)
}

// A voyage leaves a stone, ashore or on the seabed, if it ends with anything to show.
pub fn Survey.has_stone(self) -> Bool { @fate is not :at_sea and @total > 0 }

// Returns the greatest total in this unit that has left a stone, or 0 if none has.
pub fn largest_stone(voyages: [Survey], unit: Str) -> Amount {
  claim result >= 0
  claim every voyage in voyages {
    if voyage.fate is not :at_sea and is_same_name(voyage.unit, unit) { voyage.total <= result }
  }

  claim result == 0 or any voyage in voyages {
    voyage.fate is not :at_sea and is_same_name(voyage.unit, unit) and voyage.total == result
  }

  stones = voyages.filter(voyage => voyage.has_stone() and is_same_name(voyage.unit, unit))
  stones.map(voyage => voyage.total).max() else 0
}

pub fn Survey.longest_calm(self) -> Span? { @calms.min_by(calm => -calm.days()) }
pub fn Survey.idle_weeks(self) -> Int { @calms.sum(calm => calm.weeks()) }
pub fn Survey.gained(self) -> Amount { @entries.sum(entry => entry.gain()) }
pub fn Survey.lost(self) -> Amount { @entries.sum(entry => entry.loss()) }

// Returns the total as it stood when this day began.
pub fn Survey.total_before(self, day: Int) -> Amount {
  @entries.sum(entry => if entry.day() < day { entry.amount } else { 0 })
}

// Return the highest and the lowest that the total has ever been.
pub fn Survey.farthest(self) -> Amount { @extremes().1 }
pub fn Survey.lowest(self) -> Amount { @extremes().0 }

fn Survey.extremes(self) -> (Amount, Amount) {
  var total: Amount = 0, low: Amount = 0, high: Amount = 0
  for entry in @entries {
    total += entry.amount
    low = min(low, total)
    high = max(high, total)
  }

  (low, high)
}

// Writes an amount with the voyage's unit.
pub fn Survey.measure(self, amount: Amount) -> Text { "{amounts.exact(amount)} {@unit}" }
