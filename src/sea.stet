// Draws a swell: gains as waves above the waterline, and losses as troughs below it, under cloud
// and rain.
import time { Date }
import ./amounts { Amount }
import ./calendar { Day }
import ./canvas { Canvas }
import ./page { Page }
import ./scale { Axis }
import ./survey { Storm, Survey }
import ./swell { Swell }

pub const gutter = 7  // The axis and its labels take these columns.
const sky_rows = 2

// Seas that are drawn in the same frame can be compared by eye. `slots` waves fill the width.
pub data Frame { axis: Axis, slots: Int, columns: Int }

// Returns how many waves fit on the page.
pub fn room(page: Page) -> Int { page.width - gutter }

// Returns a frame that holds any of these swells, with at most `rows_up` rows of waves.
pub fn Frame.new(page: Page, swells: [Swell], rows_up: Int = 5) -> Frame {
  highest = swells.map(swell => swell.highest()).max() else 0
  deepest = swells.map(swell => swell.deepest()).max() else 0
  Frame {
    axis: Axis(highest, deepest, rows: rows_up * 2, most_up: rows_up),
    slots: swells.map(swell => swell.waves.size).max() else 1,
    columns: room(page),
  }
}

// The waterline runs through the middle of its row, so each tick is level with what it measures.
fn Frame.water_row(self) -> Int { sky_rows + @axis.rows_up }
fn Frame.waterline(self) -> Int { @water_row() * 4 + 1 }
fn Frame.storm_row(self) -> Int { @water_row() + @axis.rows_down + 1 }
fn Frame.left_dot(self, index: Int) -> Int { gutter * 2 + index * @columns * 2 / @slots }
fn Frame.width(self, index: Int) -> Int { @left_dot(index + 1) - @left_dot(index) }
fn Frame.crest(self, index: Int) -> Int { @width(index) * 3 / 5 }
fn Frame.crest_dot(self, index: Int) -> Int { @left_dot(index) + @crest(index) }

pub fn draw(edit page: Page, voyage: Survey, swell: Swell, frame: Frame) {
  storms = voyage.storms.filter(storm => swell.span.has(storm.eye.day()))
  date_row = frame.storm_row() + if storms.is_empty() { 0 } else { 1 }
  var canvas = Canvas(page.width, date_row + 1)
  draw_axis(edit canvas, frame.axis, frame.water_row())
  draw_water(edit canvas, swell, frame)
  draw_weather(edit canvas, swell, frame)
  mark_storms(edit canvas, storms, voyage.worst(), swell, frame)
  write_dates(edit canvas, swell, frame, date_row)
  canvas.show(edit page)
}

pub fn draw_axis(edit canvas: Canvas, axis: Axis, zero_row: Int) {
  for row in -axis.rows_down..=axis.rows_up {
    canvas.write(0, zero_row - row, "{scale.label(axis.step * row).pad_start(gutter - 1)}┤", :faint)
  }
}

// Returns the height of each wave in dots, of which there are 4 to a row.
fn Frame.heights(self, sizes: [Amount]) -> List<Int> {
  sizes.map(size => scale.length(size, @axis.step, 4))
}

fn draw_water(edit canvas: Canvas, swell: Swell, frame: Frame) {
  heights = frame.heights(swell.waves.map(wave => wave.gain))
  surface = outline(heights, frame)
  for offset, height in surface {
    x = gutter * 2 + offset

    // The outline is solid down to its lower neighbor, and the body is hatched.
    neighbor = min(surface[max(offset - 1, 0)], surface[min(offset + 1, surface.size - 1)])
    for up in 0..=height {
      if up == height or up > neighbor {
        canvas.dot(x, frame.waterline() - up, :chalk)
      } else if (x + up) % 2 == 0 {
        canvas.dot(x, frame.waterline() - up, :water)
      }
    }
  }

  for index, height in heights { draw_curl(edit canvas, frame, index, height) }

  for offset, depth in outline(frame.heights(swell.waves.map(wave => wave.loss)), frame) {
    for down in 1..=depth {
      canvas.dot(gutter * 2 + offset, frame.waterline() + down, :storm)
    }
  }
}

// A wave with room for it breaks forward, level with its crest.
fn draw_curl(edit canvas: Canvas, frame: Frame, index: Int, height: Int) {
  reach = min(frame.width(index) - frame.crest(index) - 1, height / 4)
  if reach < 2 { return }

  x = frame.crest_dot(index)
  for ahead in 1..reach { canvas.dot(x + ahead, frame.waterline() - height, :chalk) }
  canvas.dot(x + reach, frame.waterline() - height + 1, :chalk)
}

// Returns the height of the water at each dot across. Each wave reaches its own height at its
// crest and nowhere exceeds it, and a wave of no height is flat.
fn outline(heights: [Int], frame: Frame) -> List<Int> {
  var line = List<Int>()
  for index, height in heights {
    (width, crest) = (frame.width(index), frame.crest(index))
    before = hollow(min(height, heights.get(index - 1) else 0), width)
    after = hollow(min(height, heights.get(index + 1) else 0), width)

    // The back of a wave is rounded, and its face is hollow.
    for x in 0..=crest {
      line.push(height - (height - before) * (crest - x) * (crest - x + 1) / (crest * (crest + 1)))
    }

    for x in crest + 1..width {
      line.push(after + (height - after) * (width - x).pow(3) / (width - crest).pow(3))
    }
  }

  line
}

// Returns how high the water stands between two waves, given the lower one's height.
fn hollow(height: Int, width: Int) -> Int { max(height / 2, height - width) }

const cloud = """
  ......###.....
  ..##.#####.#..
  .############.
  ##############
  .############.
  """

fn draw_weather(edit canvas: Canvas, swell: Swell, frame: Frame) {
  for index, wave in swell.waves {
    if wave.loss == 0 { continue }
    canvas.stamp(cloud, frame.crest_dot(index) - 7, 4, :faint)
    for x in frame.left_dot(index)..frame.left_dot(index + 1) {
      top = frame.waterline() - scale.length(wave.gain, frame.axis.step, 4)
      for y in 8..top - 4 {
        if (x + y) % 4 == 0 and (y + x / 2) % 5 < 3 { canvas.dot(x, y, :storm) }
      }
    }
  }
}

// The worst storm is marked first, so it has its mark however little room there is.
fn mark_storms(edit canvas: Canvas, storms: [Storm], worst: Storm?, swell: Swell, frame: Frame) {
  for storm in storms.sorted_by(storm => -storm.loss.units) {
    column = frame.crest_dot(swell.index_of(storm.eye.day())) / 2
    is_worst = storm.number == worst?.number

    // In a crowded sea, long labels would push the other storms' marks out.
    is_brief = not is_worst and storms.size > 6
    mark_storm(
      edit canvas,
      storm,
      if is_worst { "▲" } else { "△" },
      column,
      frame.storm_row(),
      is_brief,
    )
  }
}

// Writes the mark in this column, with as much of a label as has room on either side.
pub fn mark_storm(
  edit canvas: Canvas,
  storm: Storm,
  mark: Str,
  column: Int,
  row: Int,
  is_brief: Bool = false,
) {
  texts = ["storm {storm.number}: {amounts.exact(-storm.loss)}", "{storm.number}"]
  is_labeled = texts[if is_brief { 1 } else { 0 }..].any(text => {
    canvas.label(column, row, "{mark} {text}", :storm)
      or canvas.label(column - text.size - 1, row, "{text} {mark}", :storm)
  })

  if not is_labeled { _ = canvas.label(column, row, mark, :storm) }
}

// Dates the left end of a time scale, and returns what it wrote. The narrowest page has room for
// 2026-09-30, but not for 30 Sep 2026.
pub fn write_first_date(edit canvas: Canvas, day: Day, row: Int) -> Text {
  in_words = calendar.in_words(day)
  text = if gutter + in_words.size < canvas.columns { in_words } else { calendar.iso(day) }
  canvas.write(gutter, row, "╵{text}", :faint)
  text
}

// Each date stands at the left edge of the wave that starts on it.
fn write_dates(edit canvas: Canvas, swell: Swell, frame: Frame, row: Int) {
  var year = Date.from_day_number(swell.span.first).year
  var free_from = gutter + max(write_first_date(edit canvas, swell.span.first, row).size + 3, 11)
  for index in 1..swell.waves.size {
    day = swell.span_of(index).first
    column = frame.left_dot(index) / 2
    this_year = Date.from_day_number(day).year
    text = if year == this_year { calendar.day_and_month(day) } else { calendar.in_words(day) }
    if column >= free_from and canvas.label(column, row, "╵{text}", :faint) {
      year = this_year
      free_from = column + max(text.size + 3, 11)
    }
  }
}

// Says how to read these seas, which have the same stride.
pub fn legend(swells: [Swell], unit: Str) -> Text {
  first = swells[0]
  period = if first.stride is 1 | 7 { "one {first.period()}" } else { first.period() }
  "Each wave is {period}{swell.period_caveat(swells)}: {unit} won rise above the line, and {unit} lost sink below it."
}
