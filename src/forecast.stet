// Draws the total so far, and carries it on toward the goal at each pace.
import ./amounts { Amount }
import ./calendar { Day }
import ./canvas { Canvas }
import ./crossing
import ./ledger
import ./logbook { Refusal }
import ./pace { Landfall, Pace }
import ./page { Column, Page }
import ./scale { Axis }
import ./sea { gutter }
import ./survey { Survey }

data Outlook { letter: Text, pace: Pace, landfall: Landfall }

pub fn draw(edit page: Page, voyage: Survey) {
  if voyage.fate is not :at_sea {
    fail Refusal { reason: "{voyage.name} isn't at sea: it's {ledger.standing(voyage)}." }
  }

  if voyage.entries.is_empty() {
    fail Refusal { reason: "{voyage.name} has no entries yet, so it has no pace to go by." }
  }

  remaining = voyage.goal - voyage.total
  outlooks = reckon(voyage)
  page.heading("Landfall for {voyage.name}", ledger.progress(voyage))
  page.blank()
  draw_courses(edit page, voyage, outlooks)
  page.blank()
  page.tabulate(
    [
      Column { title: "Pace" },
      Column { title: "A week", align: :right },
      Column { title: "Landfall" },
    ],
    outlooks.map(outlook => [
      "{outlook.letter}  {outlook.pace.title}",
      amounts.exact(outlook.pace.weekly()),
      describe(outlook.landfall, voyage.today),
    ]),
  )

  page.blank()
  if voyage.worst() is some(worst) { crossing.tell_worst(edit page, voyage, worst) }
  page.say(
    "From {calendar.in_words(voyage.span.last)}, there are {voyage.measure(remaining)} to go. The solid line is the total so far, and the dotted ones are only reckonings.",
    :faint,
  )
  if voyage.span.days() < 28 {
    page.say(
      "With {voyage.span.days().with_noun("day", "days")} to go by, this is hardly more than a guess.",
      :faint,
    )
  }
}

fn reckon(voyage: Survey) -> List<Outlook> {
  require voyage.fate is :at_sea
  claim not result.is_empty()
  claim every outlook in result { outlook.pace.was_made_by(voyage) }

  // Kept up from the voyage's last day, the pace reaches the goal by the day that's promised.
  claim every outlook in result {
    if outlook.landfall is :on(day) {
      (day - voyage.span.last) * outlook.pace.distance.units
        >= (voyage.goal.units - voyage.total.units) * outlook.pace.days
    }
  }

  // And it hasn't on the day before.
  claim every outlook in result {
    if outlook.landfall is :on(day) {
      (day - 1 - voyage.span.last) * outlook.pace.distance.units
        < (voyage.goal.units - voyage.total.units) * outlook.pace.days
    }
  }

  paces = pace.paces(voyage)
  List.filled_by(paces.size, index => Outlook {
    letter: ["A", "B", "C"][index],
    pace: paces[index],
    landfall: paces[index].landfall(voyage.span.last, voyage.goal - voyage.total),
  })
}

fn describe(landfall: Landfall, today: Day) -> Text {
  match landfall {
    :on(day) => "{calendar.in_words(day)}, in {(day - today).with_noun("day", "days")}"
    :past_the_calendar => "after the year 9999"
    :no_headway => "never, at this pace"
  }
}

// The chart's two scales. Time runs from the day `first` for `days`, which take `dots` across.
data Plot { axis: Axis, first: Day, days: Int, dots: Int }

fn Plot.x(self, day: Int) -> Int { gutter * 2 + (day - @first) * (@dots - 1) / @days }

fn Plot.y(self, total: Amount) -> Int {
  @axis.rows_up * 4 + 1 - total.units.sign() * scale.length(total.abs(), @axis.step, 4)
}

fn plot_for(voyage: Survey, outlooks: [Outlook], dots: Int) -> Plot {
  // A distant landfall runs off the edge, so that it doesn't squeeze the past out of sight.
  last = voyage.span.last
  latest = outlooks
    .filter_map(outlook => if outlook.landfall is :on(day) { some(Int(day)) } else { none })
    .max()
  end = min(latest else (last + voyage.span.days()), last + max(3 * voyage.span.days(), 90))
  Plot {
    axis: Axis(max(voyage.goal, voyage.farthest()), -voyage.lowest(), 10, 10),
    first: voyage.span.first,
    days: end - voyage.span.first,
    dots,
  }
}

fn draw_courses(edit page: Page, voyage: Survey, outlooks: [Outlook]) {
  // Three letters may follow the raft, even if it's in the last column.
  plot = plot_for(voyage, outlooks, (sea.room(page) - 3) * 2)
  storm_row = plot.axis.rows_up + plot.axis.rows_down + 1
  date_row = storm_row + if voyage.storms.is_empty() { 0 } else { 1 }
  var canvas = Canvas(page.width, date_row + 2)
  sea.draw_axis(edit canvas, plot.axis, plot.axis.rows_up)
  for x in gutter * 2..page.width * 2 {
    if x % 4 < 2 { canvas.dot(x, plot.y(voyage.goal), :palm) }
  }

  draw_wake(edit canvas, voyage, plot)
  canvas.write(gutter, plot.y(voyage.goal) / 4, "Yap", :palm)
  canvas.write(plot.x(voyage.span.last) / 2, plot.y(voyage.total) / 4, "◆", :bright)
  for outlook in outlooks {
    draw_reckoning(edit canvas, voyage, outlook, plot, storm_row * 4 - 1)
  }

  // The fall itself may be less than a dot, or lie under a letter.
  if voyage.worst() is some(worst) {
    sea.mark_storm(edit canvas, worst, "▲", plot.x(worst.eye.day()) / 2, storm_row)
  }

  _ = sea.write_first_date(edit canvas, voyage.span.first, date_row)
  if Day.of(plot.first + plot.days) is some(end) {
    text = "{calendar.in_words(end)}╵"
    column = plot.x(end) / 2 + 1 - text.char_count()
    if not canvas.label(column, date_row, text, :faint) {
      canvas.write(column, date_row + 1, text, :faint)
    }
  }

  if voyage.span.has(voyage.today) {
    _ = canvas.label(plot.x(voyage.today) / 2, date_row, "╵now", :bright)
  }

  canvas.show(edit page)
}

// Every entry is a step, so gains can't cancel a setback however many days share its dot.
fn draw_wake(edit canvas: Canvas, voyage: Survey, plot: Plot) {
  var x = plot.x(voyage.span.first), total: Amount = 0, falls = List<(Int, Int, Int)>()
  for entry in voyage.entries {
    (next_x, from, to) = (plot.x(entry.day()), plot.y(total), plot.y(total + entry.amount))
    for along in x..next_x { canvas.dot(along, from, :chalk) }
    for y in to..=from { canvas.dot(next_x, y, :chalk) }
    if entry.amount < 0 { falls.push((next_x, from, to)) }
    x = next_x
    total += entry.amount
  }

  for along in x..=plot.x(voyage.span.last) { canvas.dot(along, plot.y(total), :chalk) }
  for (fall_x, from, to) in falls {
    for y in from..=to { canvas.dot(fall_x, y, :storm) }
  }
}

// The line ends at the goal or at the chart's edge, where its letter goes.
fn draw_reckoning(edit canvas: Canvas, voyage: Survey, outlook: Outlook, plot: Plot, bottom: Int) {
  rows_a_day = F64(outlook.pace.distance) / F64(outlook.pace.days) / F64(plot.axis.step)
  rise = rows_a_day * 4.0 * F64(plot.days) / F64(plot.dots - 1)
  (start_x, start_y) = (plot.x(voyage.span.last), plot.y(voyage.total))
  edge = plot.first + plot.days
  last_x = plot.x(if outlook.landfall is :on(day) { min(day, edge) } else { edge })

  var end = (start_x, start_y)
  for x in start_x..=last_x {
    y = (F64(start_y) - rise * F64(x - start_x)).round().to_int_clamped(plot.y(voyage.goal), bottom)
    end = (x, y)
    if y == bottom { break }
    if (x - start_x) % 2 == 0 { canvas.dot(x, y, :water) }
  }

  // Lines that end together have their letters side by side.
  var column = end.0 / 2
  while canvas.has_letter(column, end.1 / 4) { column += 1 }
  canvas.write(column, end.1 / 4, outlook.letter, :bright)
}
