// Lines up every stone. Each unit has a beach of its own, since pages and dollars share no scale.
import unicode
import ./amounts { Amount }
import ./canvas { Canvas, grain }
import ./disc { Disc }
import ./ledger
import ./page { Ink, Page }
import ./survey { Survey }

data Sums { ashore: Amount = 0, seabed: Amount = 0, at_sea: Amount = 0 }

fn sums_by_fate(voyages: [Survey]) -> Sums {
  // Every voyage is counted once, and the abandoned ones are counted on the seabed.
  claim result.ashore + result.seabed + result.at_sea == voyages.sum(voyage => voyage.total)
  claim result.seabed == voyages.sum(v => if v.fate is :abandoned(_) { v.total } else { 0 })
  claim result.ashore == voyages.sum(v => if v.fate is :arrived(_) { v.total } else { 0 })
  claim result.at_sea == voyages.sum(v => if v.fate is :at_sea { v.total } else { 0 })

  var sums = Sums {}
  for voyage in voyages {
    match voyage.fate {
      :arrived(_) => sums.ashore += voyage.total
      :abandoned(_) => sums.seabed += voyage.total
      :at_sea => sums.at_sea += voyage.total
    }
  }

  sums
}

fn beaches(voyages: [Survey]) -> Map<Text, List<Survey>> {
  // Every voyage has a beach, which holds all the voyages in its unit and no others.
  claim every voyage in voyages { result.has(unicode.name_key(voyage.unit)) }
  claim every unit, beach in result {
    not beach.is_empty() and beach == voyages.filter(v => unicode.name_key(v.unit) == unit)
  }

  voyages.group_by(voyage => unicode.name_key(voyage.unit))
}

pub fn draw(edit page: Page, voyages: [Survey]) {
  for index, beach in beaches(voyages).values() {
    if index > 0 { page.blank() }
    draw_beach(edit page, beach)
  }
}

fn draw_beach(edit page: Page, voyages: [Survey]) {
  sums = sums_by_fate(voyages)
  in_all = voyages[0].measure(sums.ashore + sums.seabed + sums.at_sea)
  page.heading("The shore of {voyages[0].unit}", "{in_all} in all")
  page.blank()

  by_end = voyages.sorted_by(voyage => voyage.span.last)
  landed = by_end.filter(voyage => voyage.fate is :arrived(_))
  sunk = by_end.filter(voyage => voyage.fate is :abandoned(_))
  gauge = Gauge(voyages, min(page.width - 3, (page.width / 4).clamp(24, 32)))
  if landed.is_empty() { page.say("No stone stands here yet.") }
  line_up(edit page, landed, gauge, :palm)

  page.line("≈".repeat(page.width), :water)
  for voyage in by_end {
    if voyage.fate is :at_sea {
      page.say("◆ {voyage.name} is still at sea, at {ledger.progress(voyage)}.", :water)
    }
  }

  if not sunk.is_empty() {
    page.line("  ~    ".repeat(page.width / 7), :deep)
    line_up(edit page, sunk, gauge, :deep)
  }

  page.blank()
  page.say(
    "{amounts.exact(sums.ashore)} ashore + {amounts.exact(sums.seabed)} on the seabed + {amounts.exact(sums.at_sea)} at sea = {in_all}."
  )
  gauge.explain(edit page, voyages)
}

// The scale that a set of stones shares: a total of `largest` is `columns` across.
pub data Gauge { largest: Amount, columns: Int }

pub fn Gauge.new(voyages: [Survey], columns: Int) -> Gauge {
  Gauge { largest: survey.largest_stone(voyages, voyages[0].unit), columns }
}

fn Gauge.radius(self, voyage: Survey) -> F64 {
  if voyage.has_stone() { disc.radius_for(voyage.total, @largest, @columns) } else { 0.0 }
}

fn Gauge.is_pebble(self, voyage: Survey) -> Bool {
  voyage.has_stone() and @radius(voyage) < disc.least_radius
}

pub fn Gauge.explain(self, edit page: Page, voyages: [Survey]) {
  if @largest == 0 { return }
  page.say(
    "Area follows the total: {voyages[0].measure(@largest)} is {@columns} columns across. ▲ is a stone's worst setback, and its deepest cut.",
    :faint,
  )
  if voyages.any(voyage => @is_pebble(voyage)) {
    page.say("A pebble is too small to draw to this scale.", :faint)
  }
}

// A stone's place in a row, and the three lines that go under it.
data Berth { voyage: read Survey, radius: F64, width: Int, labels: List<Text> }

fn Berth.new(voyage: Survey, gauge: Gauge) -> Berth {
  radius = gauge.radius(voyage)
  labels: List<Text> = [
    if gauge.is_pebble(voyage) { "{voyage.name} (pebble)" } else { voyage.name },
    voyage.measure(voyage.total),
    if voyage.worst() is some(worst) { "▲ {amounts.exact(-worst.loss)}" } else { "no storm" },
  ]

  widest = labels.map(label => unicode.display_width(label)).max() else 0
  Berth { voyage, radius, width: max(disc.whole(radius) + 1, widest) + 2, labels }
}

// Stands the stones in as many rows as they need, on ground of this color.
pub fn line_up(edit page: Page, voyages: [Survey], gauge: Gauge, ground: Ink) {
  var row = List<Berth>()
  for voyage in voyages {
    berth = Berth(voyage, gauge)
    if not row.is_empty() and row.sum(placed => placed.width) + berth.width > page.width {
      draw_row(edit page, row, ground)
      page.blank()
      row.clear()
    }

    row.push(berth)
  }

  if not row.is_empty() { draw_row(edit page, row, ground) }
}

fn draw_row(edit page: Page, berths: [Berth], ground: Ink) {
  used = berths.sum(berth => berth.width)
  spare = max(page.width - used, 0) / berths.size
  var canvas =
    Canvas(page.width, berths.map(berth => disc.whole(berth.radius) / 2 + 2).max() else 1)
  floor = (canvas.rows - 1) * 4

  var left = 0
  for berth in berths {
    width = min(berth.width + spare, page.width)
    if berth.voyage.has_stone() {
      stone = Disc {
        x: F64(left * 2 + width),
        y: F64(floor) - max(berth.radius, 1.5),
        radius: berth.radius,
      }

      disc.draw(edit canvas, berth.voyage, stone)
    }

    left += width
  }

  for x in 0..page.width * 2 {
    for down, chance in [100, 45, 15] {
      if grain(x, down) < chance { canvas.dot(x, floor + down, ground) }
    }
  }

  canvas.show(edit page)
  inks: [Ink; 3] = [:bright, :chalk, :storm]
  for index, ink in inks {
    if used > page.width {
      page.say(berths[0].labels[index], ink)
    } else {
      page.line(
        berths.map(berth => unicode.center(berth.labels[index], berth.width + spare)).join(""),
        ink,
      )
    }
  }
}
