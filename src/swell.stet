// Gathers entries into waves. This is the only place where the terminal's width touches a sum.
import ./amounts { Amount }
import ./calendar { Span }
import ./survey { Survey }
import ./tally { Entry }

// Gains and losses are kept apart, so that good days can't cancel a setback out of the picture.
pub data Wave { gain: Amount = 0, loss: Amount = 0 }

pub type Stride = Int where 1 <= it <= 10_000_000

// Each wave covers `stride` days, counted from `start`, and only the days in `span`.
pub data Swell { span: Span, grain: Grain, start: Int, stride: Stride, waves: List<Wave> }

// Says that the waves cover these days, that each holds just the gains and losses of its own, and
// that together they hold them all.
pub spec fn Swell.shows(self, entries: [Entry], span: Span) -> Bool {
  inside = entries.filter(entry => span.first <= entry.day() <= span.last)
  end = @start + @waves.size * @stride
  @span == span
    and @start <= span.first < @start + @stride
    and end - @stride <= span.last < end
    and @waves.sum(wave => wave.gain) == inside.sum(entry => entry.gain())
    and @waves.sum(wave => wave.loss) == inside.sum(entry => entry.loss())
    and every index, wave in @waves {
      wave.gain == inside.sum(e => if is_in_wave(e, index, @start, @stride) { e.gain() } else { 0 })
        and wave.loss
          == inside.sum(e => if is_in_wave(e, index, @start, @stride) { e.loss() } else { 0 })
    }
}

// Says that the waves show a whole voyage, in weeks from Monday to Sunday, and lose none of it.
pub spec fn Swell.shows_all(self, voyage: Survey) -> Bool {
  @shows(voyage.entries, voyage.span)
    and (@start - 4) % 7 == 0
    and @stride % 7 == 0
    and @waves.sum(wave => wave.gain) == voyage.entries.sum(entry => entry.gain())
    and @waves.sum(wave => wave.loss) == voyage.entries.sum(entry => entry.loss())
    and @waves.sum(wave => wave.gain) - @waves.sum(wave => wave.loss) == voyage.total
}

pub table Grain | days: Int {
  daily         | 1
  weekly        | 7
}

// Returns the first day of the first wave.
fn Grain.start(self, span: Span) -> Int {
  match self {
    :daily => span.first
    :weekly => calendar.monday(span.first)
  }
}

// Returns the fewest whole days or weeks that a wave can cover, if `room` waves have to do.
fn Grain.stride(self, span: Span, room: Int) -> Stride {
  require room >= 1
  claim result % @days == 0
  claim (result - @days) * room <= span.last - @start(span) < result * room

  (span.last - @start(span) + 1).ceil_div(@days * room) * @days
}

fn of(entries: [Entry], span: Span, grain: Grain, stride: Stride) -> Swell {
  proved require stride % grain.days == 0
  claim result.shows(entries, span)
  claim result.stride == stride, result.start == grain.start(span)

  start = grain.start(span)
  inside = entries.filter(entry => span.has(entry.day()))
  Swell {
    span,
    grain,
    start,
    stride,
    waves: gather(inside, start, stride, (span.last - start) / stride + 1),
  }
}

// Returns the finest waves of these days, if there's room for only so many.
pub fn of_days(entries: [Entry], span: Span, room: Int) -> Swell {
  require room >= 1
  claim result.shows(entries, span), result.waves.size <= room

  of(entries, span, :daily, Grain.daily.stride(span, room))
}

// Returns the finest waves of a whole voyage, if there's room for only so many.
pub fn of_voyage(voyage: Survey, room: Int) -> Swell {
  require room >= 1
  claim result.shows_all(voyage), result.waves.size <= room

  // Weeks are only merged when they don't fit.
  claim (result.stride - 7) * room <= voyage.span.last - result.start

  of(voyage.entries, voyage.span, :weekly, Grain.weekly.stride(voyage.span, room))
}

// Returns the waves of two voyages, in which a wave covers as many weeks in one as in the other.
pub fn of_pair(first: Survey, second: Survey, room: Int) -> (Swell, Swell) {
  require room >= 1
  claim result.0.shows_all(first), result.0.waves.size <= room
  claim result.1.shows_all(second), result.1.waves.size <= room
  claim result.0.stride == result.1.stride

  stride = max(Grain.weekly.stride(first.span, room), Grain.weekly.stride(second.span, room))
  (of(first.entries, first.span, :weekly, stride), of(second.entries, second.span, :weekly, stride))
}

// However the days are merged, and whatever was won beside it, a setback has a trough as deep.
pub proof fn no_setback_is_hidden(swell: Swell, voyage: Survey, entry: Entry) {
  require swell.shows_all(voyage), voyage.entries.has(entry)
  claim swell.waves.get(swell.index_of(entry.day())) is some(wave) and wave.loss >= entry.loss()
}

spec fn is_in_wave(entry: Entry, index: Int, start: Int, stride: Int) -> Bool {
  start + index * stride <= entry.date.day_number() < start + (index + 1) * stride
}

fn gather(entries: [Entry], start: Int, stride: Stride, count: Size) -> List<Wave> {
  require every entry in entries { start <= entry.day() < start + count * stride }
  claim result.size == count

  // However many days a wave covers, the waves add up to the entries.
  claim result.sum(wave => wave.gain) == entries.sum(entry => entry.gain())
  claim result.sum(wave => wave.loss) == entries.sum(entry => entry.loss())

  // Each wave holds the entries of its own days, and no others.
  claim every index, wave in result {
    wave.gain == entries.sum(e => if is_in_wave(e, index, start, stride) { e.gain() } else { 0 })
  }

  claim every index, wave in result {
    wave.loss == entries.sum(e => if is_in_wave(e, index, start, stride) { e.loss() } else { 0 })
  }

  var waves = List.filled(count, Wave {})
  for entry in entries {
    index = (entry.day() - start) / stride
    waves[index] = Wave {
      gain: waves[index].gain + entry.gain(),
      loss: waves[index].loss + entry.loss(),
    }
  }

  waves
}

pub fn Swell.index_of(self, day: Int) -> Int { (day - @start) / @stride }

pub fn Swell.span_of(self, index: Int) -> Span {
  // The dates that label a wave are the days whose entries it holds.
  claim every entry: Entry {
    result.has(entry.day())
      == (@span.has(entry.day()) and is_in_wave(entry, index, @start, @stride))
  }

  first = @start + index * @stride
  Span { first: max(first, @span.first), last: min(first + @stride - 1, @span.last) }
}

pub fn Swell.highest(self) -> Amount { @waves.map(wave => wave.gain).max() else 0 }
pub fn Swell.deepest(self) -> Amount { @waves.map(wave => wave.loss).max() else 0 }

// Says whether the last wave lacks a whole day or week that the others have.
fn Swell.is_cut_short(self) -> Bool { @span_of(@waves.size - 1).days() <= @stride - @grain.days }

// Returns what a legend has to add after the period of these swells' waves, if anything.
pub fn period_caveat(swells: [Swell]) -> Str {
  if swells.any(swell => swell.is_cut_short()) { ", apart from a shorter last one" } else { "" }
}

// Says how long each wave is, as in "week" or "3 days".
pub fn Swell.period(self) -> Text {
  match @stride {
    1 => "day"
    7 => "week"
    else => if @stride % 7 == 0 {
      "{(@stride / 7).with_commas()} weeks"
    } else {
      "{@stride.with_commas()} days"
    }
  }
}
