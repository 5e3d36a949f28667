// Gathers entries into waves. This is the only place where the terminal's width touches a sum.
import ./amounts { Amount }
import ./calendar { Span }
import ./logbook { Entry }

// Gains and losses are kept apart, so that good days can't cancel a setback out of the picture.
pub data Wave { gain: Amount = 0, loss: Amount = 0 }

pub type Stride = Int where 1 <= it <= 10_000_000

// Each wave covers `stride` days, counted from `start`, and only the days in `span`.
pub data Swell { span: Span, start: Int, stride: Stride, waves: List<Wave> }

pub table Grain | days: Int {
  daily         | 1
  weekly        | 7
}

// Returns the first day of the first wave.
fn Grain.start(self, span: Span) -> Int {
  match self {
    :daily => span.first
    :weekly => calendar.monday(span.first)
  }
}

// Returns the fewest whole days or weeks that a wave can cover, if `room` waves have to do.
pub fn Grain.stride(self, span: Span, room: Int) -> Stride {
  require room >= 1

  (span.last - @start(span) + 1).ceil_div(@days * room) * @days
}

pub fn of(entries: [Entry], span: Span, grain: Grain, stride: Stride) -> Swell {
  start = grain.start(span)
  inside = entries.filter(entry => span.has(entry.day()))
  Swell {
    span,
    start,
    stride,
    waves: gather(inside, start, stride, (span.last - start) / stride + 1),
  }
}

spec fn is_in_wave(entry: Entry, index: Int, start: Int, stride: Int) -> Bool {
  start + index * stride <= entry.date.day_number() < start + (index + 1) * stride
}

fn gather(entries: [Entry], start: Int, stride: Stride, count: Size) -> List<Wave> {
  require every entry in entries { start <= entry.day() < start + count * stride }
  claim result.size == count

  // However many days a wave covers, the waves add up to the entries.
  claim result.sum(wave => wave.gain) == entries.sum(entry => entry.gain())
  claim result.sum(wave => wave.loss) == entries.sum(entry => entry.loss())

  // Each wave holds the entries of its own days, and no others.
  claim every index, wave in result {
    wave.gain == entries.sum(e => if is_in_wave(e, index, start, stride) { e.gain() } else { 0 })
  }

  claim every index, wave in result {
    wave.loss == entries.sum(e => if is_in_wave(e, index, start, stride) { e.loss() } else { 0 })
  }

  var waves = List.filled(count, Wave {})
  for entry in entries {
    index = (entry.day() - start) / stride
    waves[index] = Wave {
      gain: waves[index].gain + entry.gain(),
      loss: waves[index].loss + entry.loss(),
    }
  }

  waves
}

pub fn Swell.index_of(self, day: Int) -> Int { (day - @start) / @stride }

pub fn Swell.span_of(self, index: Int) -> Span {
  first = @start + index * @stride
  Span { first: max(first, @span.first), last: min(first + @stride - 1, @span.last) }
}

pub fn Swell.highest(self) -> Amount { @waves.map(wave => wave.gain).max() else 0 }
pub fn Swell.deepest(self) -> Amount { @waves.map(wave => wave.loss).max() else 0 }

// Says how long each wave is, as in "week" or "3 days".
pub fn Swell.period(self) -> Text {
  match @stride {
    1 => "day"
    7 => "week"
    else => if @stride % 7 == 0 {
      "{(@stride / 7).with_commas()} weeks"
    } else {
      "{@stride.with_commas()} days"
    }
  }
}
