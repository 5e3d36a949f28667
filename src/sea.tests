// These tests read each kind of sea by its own axis and legend, and add up the log for themselves.
import ./compare
import ./crossing
import ./helpers { Sample, day, days, log_of, read_sea, survey_of, words_of }
import ./zoom

type Log = List<(Int, Amount)>

// Returns how many days the legend says that a wave covers.
fn stride_of(page: Page) -> Int {
  text = words_of(page)
  rest = text.cut_text("Each wave is ").1 else panic("there's a legend")
  [count, unit, ..] = rest.words().list() else panic("the legend gives a period")
  (count.to_int() else 1) * if unit.starts_with("week") { 7 } else { 1 }
}

// What a sea should show: the days `first` to `last` of the log, in waves that are counted from
// the day `start`.
data Wanted { log: Log, start: Int, first: Int, last: Int, stride: Int }

fn Wanted.count(self) -> Int { (@last - @start) / @stride + 1 }

fn Wanted.amounts(self, wave: Int) -> List<Amount> {
  own = @log.filter(((at, _)) => @first <= at <= @last and (at - @start) / @stride == wave)
  own.map(((_, amount)) => amount)
}

// A voyage in these tests is still at sea, on the day of its last entry.
fn whole_voyage(log: Log, stride: Int) -> Wanted {
  offsets = log.map(((at, _)) => at)
  (some(first), some(last)) = (offsets.min(), offsets.max()) else panic("there's an entry")
  Wanted { log, start: first / 7 * 7, first, last, stride }
}

fn at_sea(log: Log) -> Survey { survey_of(log, goal: amounts.most) }

// The page's width is shared among `slots` waves, after a margin and the axis.
fn expect_sea(text: Str, wanted: Wanted, slots: Int, width: Int) {
  picture = read_sea(text)
  edges = List.filled_by(slots + 1, wave => 16 + wave * (width - 7) * 2 / slots)
  for wave in 0..wanted.count() {
    gain = wanted.amounts(wave).filter(amount => amount > 0).sum()
    loss = -wanted.amounts(wave).filter(amount => amount < 0).sum()
    [height, depth] = [gain, loss].map(size => (size.units * 4).ceil_div(picture.step.units))
      else panic("there are two")

    // Rain falls on a wave that lost something, and stops a row above it.
    own = picture.dots.filter(((x, _)) => edges[wave] <= x < edges[wave + 1]).map(((_, up)) => up)
    expect own.filter(up => loss == 0 or up <= height + 4).max() == height
    expect own.min() == -depth
  }

  expect_dates(text, wanted, edges)
}

fn expect_dates(text: Str, wanted: Wanted, edges: [Int]) {
  row = text.lines().first_where(line => line.contains("╵")) else panic("the sea has dates")
  var column = 0
  for index, label in row.split_text("╵").list() {
    if index > 0 {
      wave = edges.find_where(edge => edge / 2 == column - 1) else panic("a date is at an edge")
      date = day(max(wanted.start + wave * wanted.stride, wanted.first))
      in_words = calendar.in_words(date.day_number())
      if in_words.size < (edges[edges.size - 1] - edges[0]) / 2 {
        expect in_words.starts_with(label.trim())
      } else {
        expect label.trim() == "{date}"
      }
    }

    column += label.size + 1
  }
}

test "at any width, a chart's waves, troughs and dates are the log's" (
  one: Sample,
  others: List<Sample>,
  extra: u8,
) {
  log = log_of([one] + others)
  var page = Page.new(20 + Int(extra) / 2)
  crossing.draw(edit page, at_sea(log))
  wanted = whole_voyage(log, stride_of(page))
  expect_sea(page.render(:plain), wanted, wanted.count(), page.width)
}

test "at any width, a zoom shows its own days and no others" (
  samples: List<Sample>,
  ends: (u8, u8),
  extra: u8,
) {
  log = log_of(samples) + [(0, 1), (255, 1)]
  (first, last) = (Int(min(ends.0, ends.1)), Int(max(ends.0, ends.1)))
  var page = Page.new(20 + Int(extra) / 2)
  zoom.draw(edit page, at_sea(log), :days(days(first, last)))
  wanted = Wanted { log, start: first, first, last, stride: stride_of(page) }
  expect_sea(page.render(:plain), wanted, wanted.count(), page.width)
}

test "at any width, both seas of a comparison are drawn to the one legend" (
  ones: (Sample, Sample),
  others: (List<Sample>, List<Sample>),
  extra: u8,
) {
  logs = [log_of([ones.0] + others.0), log_of([ones.1] + others.1)]
  var page = Page.new(20 + Int(extra) / 4)
  compare.draw(edit page, at_sea(logs[0]), at_sea(logs[1]))

  text = page.render(:plain)
  seas = text.split_text("Novel, in pages").list()[1..]
  wanted = logs.map(log => whole_voyage(log, stride_of(page)))
  slots = max(wanted[0].count(), wanted[1].count())
  for index in 0..2 { expect_sea(seas[index], wanted[index], slots, page.width) }
}
