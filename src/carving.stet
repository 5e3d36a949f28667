// The measurements of a disc: how large it is, and how deep each stretch of time is cut.
import ./amounts { Amount }
import ./calendar { Span }
import ./survey { Storm, Survey }

// Returns the square of a disc's radius, if a total of `largest` has `frame` for that square. Holes
// are all in proportion, so the area goes by this.
pub fn radius_squared(total: Amount, largest: Amount, frame: Size) -> Size {
  require 0 <= total <= largest, largest > 0
  claim result * largest.units <= frame * total.units < (result + 1) * largest.units

  frame.mul_div(total.units, largest.units, :floor) else panic("a share fits")
}

// Depths are in thousandths of the way from the rim to the hole.
pub const calm_depth = 200
pub const storm_depth = 300  // Every storm starts this deep.
pub const full_depth = 1000

// Returns the loss that would cut to the hole. It's at least a tenth of the total, so that a
// trifling storm doesn't look like a disaster for being the only one.
pub fn full_loss(voyage: Survey) -> Amount {
  claim result > 0 and every storm in voyage.storms { storm.loss <= result }
  claim 10 * result.units >= voyage.total.units

  // It's no more than that, so a worst storm that took a tenth of the total reaches the hole.
  claim result == 0.001
    or 10 * (result.units - 1) < voyage.total.units
    or any storm in voyage.storms { storm.loss == result }

  max(voyage.worst()?.loss else 0, max(voyage.total.div(10, :ceiling), 0.001))
}

pub fn depth(loss: Amount, full: Amount) -> Int {
  require 0 <= loss <= full, full > 0
  claim calm_depth < result <= full_depth

  // The caption's scale is true: 30% for the least loss, rising evenly to 100%.
  claim (result - 300) * full.units <= 700 * loss.units < (result - 299) * full.units

  share =
    (full_depth - storm_depth).mul_div(loss.units, full.units, :floor) else panic("a share fits")
  storm_depth + share
}

pub proof fn worse_is_never_shallower(lesser: Amount, greater: Amount, full: Amount) {
  require 0 <= lesser <= greater <= full, full > 0
  claim depth(lesser, full) <= depth(greater, full)
}

// A stretch of the rim. Its ends and its deepest point are in turns, clockwise from the top.
pub data Cut { from: F64, to: F64, deepest: F64, depth: Int, storm: Storm? }

// The rim holds the voyage's whole weeks, from its first Monday to its last Sunday.
pub fn turn(span: Span, day: Int) -> F64 {
  F64(day - calendar.monday(span.first)) / F64(span.weeks() * 7)
}

// Says that the cut runs from the start of the first of these days to the end of the last.
spec fn Cut.spans(self, days: Span, voyage: Survey) -> Bool {
  identical(@from, turn(voyage.span, days.first))
    and identical(@to, turn(voyage.span, days.last + 1))
}

pub fn cuts(voyage: Survey) -> List<Cut> {
  // There's one cut for each calm and each storm, on its own days, and there are no others.
  claim result.size == voyage.calms.size + voyage.storms.size
  claim every index, calm in voyage.calms {
    cut = result[index]
    cut.storm is none and cut.spans(calm, voyage) and cut.depth == 200
  }

  claim every index, storm in voyage.storms {
    cut = result[voyage.calms.size + index]
    cut.storm == storm
      and cut.spans(storm.span, voyage)
      and cut.depth == depth(storm.loss, full_loss(voyage))
  }

  // Nothing is cut deeper than the worst storm, which reaches the hole if it took a tenth.
  claim if voyage.worst() is some(worst) {
    any deepest in result {
      deepest.storm == worst
        and (every cut in result { cut.depth <= deepest.depth })
        and (deepest.depth == 1000) == (10 * worst.loss.units >= voyage.total.units)
    }
  }

  (span, full) = (voyage.span, full_loss(voyage))
  calms = voyage.calms.map(calm => {
    (from, to) = (turn(span, calm.first), turn(span, calm.last + 1))
    Cut { from, to, deepest: (from + to) / 2.0, depth: calm_depth, storm: none }
  })

  storms = voyage.storms.map(storm => Cut {
    from: turn(span, storm.span.first),
    to: turn(span, storm.span.last + 1),
    deepest: (turn(span, storm.eye.day()) + turn(span, storm.eye.day() + 1)) / 2.0,
    depth: depth(storm.loss, full),
    storm,
  })

  calms + storms
}
