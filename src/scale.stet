// Turns amounts into lengths.
import ./amounts { Amount }

// Returns how many dots stand for `amount`, if `full` takes `dots`. This rounds up, so that the
// smallest setback still leaves a mark beside the largest gain.
pub fn length(amount: Amount, full: Amount, dots: Int) -> Int {
  require amount >= 0, full > 0, dots >= 1
  claim (result - 1) * full.units < amount.units * dots <= result * full.units
  claim (result >= 1) == (amount > 0)

  amount.units.mul_div(dots, full.units, :ceiling) else panic("no mark is far beyond its scale")
}

// Returns where `value` lies on a line from `low` to `high`. This rounds down, so that a raft never
// touches land before it has arrived.
pub fn position(value: Amount, low: Amount, high: Amount, steps: Int) -> Int {
  require low <= value <= high, low < high, steps >= 1
  claim 0 <= result <= steps
  claim (result == steps) == (value == high)
  claim result * (high.units - low.units) <= steps * (value.units - low.units)
  claim steps * (value.units - low.units) < (result + 1) * (high.units - low.units)

  (value - low).units.mul_div(steps, (high - low).units, :floor) else panic("a share fits")
}

// A vertical scale, on which each row of text stands for `step`, both above zero and below it.
pub data Axis { step: Amount, rows_up: Int, rows_down: Int }

// Says that neither amount runs off the axis.
pub spec fn Axis.holds(self, highest: Amount, deepest: Amount) -> Bool {
  @step > 0
    and highest.units <= @step.units * @rows_up
    and deepest.units <= @step.units * @rows_down
}

// Returns the finest axis with round steps that holds both amounts in this many rows, with at most
// `most_up` of them above zero.
pub fn Axis.new(highest: Amount, deepest: Amount, rows: Int, most_up: Int) -> Axis {
  require highest >= 0, deepest >= 0, rows >= 2, most_up >= 1
  claim result.holds(highest, deepest)
  claim result.rows_up + result.rows_down <= rows, result.rows_up <= most_up

  if highest == 0 and deepest == 0 { return Axis { step: 1, rows_up: 1, rows_down: 0 } }

  var power = 1
  loop {
    for tenths in [10, 15, 20, 25, 30, 40, 50, 60, 80] {
      if power == 1 and tenths % 10 != 0 { continue }
      step = if power == 1 { tenths / 10 } else { power / 10 * tenths }
      axis = Axis.with_step(Amount.units(step), highest, deepest)
      if axis.rows_up + axis.rows_down <= rows and axis.rows_up <= most_up { return axis }
    }

    power *= 10
  }
}

pub fn Axis.with_step(step: Amount, highest: Amount, deepest: Amount) -> Axis {
  claim result.step == step, if step > 0 { result.holds(highest, deepest) }

  Axis {
    step,
    rows_up: highest.units.ceil_div(step.units),
    rows_down: deepest.units.ceil_div(step.units),
  }
}

// Writes a round number briefly, as in 1.5k. It drops only zeros, so the label is exact.
pub fn label(amount: Amount) -> Text {
  var units = amount.units, suffix = ""
  for larger in ["k", "M", "B", "T", "Q"] {
    if units.abs() < 1_000_000 or units % 1000 != 0 { break }
    units /= 1000
    suffix = larger
  }

  "{Amount.units(units).text().without_trailing_zeros()}{suffix}"
}

expect length(0.001, 1_000_000, 4) == 1
expect position(99.999, 0, 100, 60) == 59
expect Axis(61, 95, 8, 5) == Axis { step: 25, rows_up: 3, rows_down: 4 }
expect label(-1500) == "-1.5k"
expect label(0.025) == "0.025"
expect label(2_500_000) == "2.5M"
expect label(3_000_000_000) == "3B"
expect label(-40_000_000_000_000) == "-40T"
expect label(amounts.most) == "1Q"

test "an axis holds its amounts, with short labels" (a: amounts.Bounded, b: amounts.Bounded) {
  axis = Axis(a.abs(), b.abs(), 10, 5)
  expect axis.step * axis.rows_up >= a.abs() and axis.step * axis.rows_down >= b.abs()
  for row in -axis.rows_down..=axis.rows_up { expect label(axis.step * row).size <= 6 }
}
