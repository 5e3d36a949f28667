// One stone, as large as the page allows, with dates around its rim.
import math { tau }
import ./amounts { Amount }
import ./calendar { Day }
import ./canvas { Canvas }
import ./carving
import ./crossing
import ./disc { Disc }
import ./ledger
import ./page { Ink, Page }
import ./survey { Survey }
import ./swell

const largest_radius = 56

// `largest` is the greatest total of any stone in this unit, and would fill the page.
pub fn draw(edit page: Page, voyage: Survey, largest: Amount) {
  margin = if page.width >= 56 { 12 } else { 2 }
  frame = min(page.width - 2 * margin, largest_radius)

  (times, shown) = enlarge(voyage.total, largest)
  radius = disc.radius_for(shown, largest, frame)

  var canvas = Canvas(page.width, frame / 2 + 5)
  stone = Disc { x: F64(page.width), y: F64(canvas.rows * 2), radius }
  disc.draw(edit canvas, voyage, stone)
  label_rim(edit canvas, voyage, stone)

  page.heading(
    "The stone of {voyage.name}",
    "{voyage.measure(voyage.total)} · {ledger.standing(voyage)}",
  )
  page.blank()
  canvas.show(edit page)
  page.blank()
  crossing.tell(edit page, voyage)
  page.blank()
  enlarged = if times > 1 {
    " This one is enlarged to {times.with_commas()} times its width."
  } else {
    ""
  }

  page.say(
    "Area follows the total: {voyage.measure(largest)} would be {frame} columns across.{enlarged}",
    :faint,
  )
  explain(edit page, voyage, radius)
}

// A stone that would be too small to read is enlarged, and the caption says by how much. Returns
// how many times its width it's drawn, and the total that would have that area.
fn enlarge(total: Amount, largest: Amount) -> (Int, Amount) {
  require 0 < total <= largest
  claim result.0 >= 1, result.1.units == total.units * result.0 * result.0
  claim (result.0 > 1) == (9 * total.units <= largest.units)

  // It ends up large enough to read, and never outgrows the page.
  claim result.1 <= largest, 9 * result.1.units > largest.units

  var times = 1, shown = total
  while shown.units <= largest.units / 9 {
    times *= 2
    shown *= 4
  }

  (times, shown)
}

fn explain(edit page: Page, voyage: Survey, radius: F64) {
  waves = disc.waves(voyage, radius)
  period = "{waves.period()}{swell.period_caveat([waves])}"
  page.say(
    "Time runs clockwise from the top, through the weeks of {voyage.span.text()}. The waves curl around the hole, one to each {period}, and the tallest is {voyage.measure(waves.highest())}.",
    :faint,
  )

  if not voyage.calms.is_empty() {
    page.say(
      "Each calm is a flat notch, {carving.calm_depth / 10}% of the way to the hole.",
      :faint,
    )
  }

  if not voyage.storms.is_empty() {
    page.say(
      "Each storm is a gash, {carving.storm_depth / 10}% of the way for the least loss, and all the way for {voyage.measure(carving.full_loss(voyage))}.",
      :faint,
    )
    page.say(
      "A gash cuts away any wave in its path. Uncut, the tallest reaches {disc.highest_wave_in_words} of the way from the hole to the rim.",
      :faint,
    )
  }
}

// The worst storm is labeled first, and then whatever else has room.
fn label_rim(edit canvas: Canvas, voyage: Survey, stone: Disc) {
  for cut in carving.cuts(voyage).sorted_by(cut => -(cut.storm?.loss else 0).units) {
    storm = cut.storm else continue
    mark = if storm.number == voyage.worst()?.number { "▲" } else { "△" }
    texts = ["{mark} {storm.number}: {amounts.exact(-storm.loss)}", "{mark} {storm.number}", mark]
    _ = texts.any(text => label_at(edit canvas, stone, cut.deepest, text, :storm))
  }

  // The top of the rim is a Monday, which may be before the first entry.
  start = calendar.monday(voyage.span.first)
  if Day.of(start) is some(top) {
    _ = label_at(edit canvas, stone, 0.0, "{calendar.in_words(top)} →", :bright)
  }

  for eighth in 1..8 {
    day = start + voyage.span.weeks() * 7 * eighth / 8
    if not voyage.span.has(day) { continue }
    text = if voyage.span.days() > 365 {
      calendar.in_words(day)
    } else {
      calendar.day_and_month(day)
    }

    _ = label_at(edit canvas, stone, F64(eighth) / 8.0, text, :faint)
  }
}

// Writes the text just outside the rim, running away from the stone.
fn label_at(edit canvas: Canvas, stone: Disc, turn: F64, text: Str, ink: Ink) -> Bool {
  size = text.char_count()
  across = (turn * tau).sin()
  [3.0, 5.0, 7.0].any(gap => {
    (x, y) = stone.point(turn, stone.radius + gap)
    shift = if across > 0.15 { 0 } else if across < -0.15 { size - 1 } else { size / 2 }
    canvas.label(x.floor_div(2) - shift, y.floor_div(4), text, ink)
  })
}
