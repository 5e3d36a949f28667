import ./helpers { day, dots_of, fits, survey_of, voyage_of, words_of }
import ./logbook
import ./survey

fn landed(name: Str, total: logbook.Goal, unit: Str = "pages") -> Survey {
  helpers.landed(name, [(0, total)], unit)
}

fn sunk(name: Str, log: [(Int, Amount)]) -> Survey {
  survey.of(logbook.Voyage { ..voyage_of(log), name, abandoned: day(9) }, day(9).day_number())
}

fn shore_at(columns: Int, voyages: [Survey]) -> Page {
  var page = Page.new(columns)
  draw(edit page, voyages)
  page
}

test "at any width, every voyage is shown and counted" {
  page = shore_at(each(20, 21, 33, 50, 80, 200), [
    landed("Alpha", 400),
    landed("Beta", 9000, "dollars"),
    landed("石貨", 0.5, "Pages"),
    sunk("Gamma", [(0, 60), (1, -17)]),
    sunk("Delta", [(0, -3)]),
    survey_of([(0, 7)]),
  ])

  text = words_of(page)
  expect fits(page)
  for part in [
    "Alpha",
    "Beta",
    "石貨 (pebble)",
    "Gamma",
    "▲ -17",
    "Delta",
    "Novel is still at sea",
  ] {
    expect text.contains(part)
  }

  expect text.contains("400.50 ashore + 40 on the seabed + 7 at sea = 447.50 pages.")
  expect text.contains("9,000 ashore + 0 on the seabed + 0 at sea = 9,000 dollars.")
}

test "a quarter of the total is half as wide" {
  text = shore_at(80, [landed("Large", 400), landed("Small", 100)]).render(:plain)
  dots = dots_of(text.lines())
  sand = dots.first_where(((x, _)) => x == 2)?.1 else panic("the sand reaches the margin")
  across = Set.of(dots.filter(((_, y)) => y < sand - 3).map(((x, _)) => x))
  expect across.count(x => x < 90) == 48 and across.count(x => x >= 90) == 24
}

test "the stones on the seabed are drawn too, to the same scale, below the water" {
  text = shore_at(80, [sunk("Gamma", [(0, 25)]), landed("Alpha", 100)]).render(:plain)
  (above, some(below)) = text.cut_text("≈") else panic("there's a waterline")
  expect above.contains("Alpha") and not above.contains("Gamma")
  expect below.contains("Gamma") and not below.contains("Alpha")
  expect below.contains("100 pages is 24 columns across")
  expect [above, below].map(part => dots_across(part)) == [48, 24]
}

// Measures what stands on the ground, leaving out the three rows of dots that touch it.
fn dots_across(picture: Str) -> Int {
  dots = dots_of(picture.lines())
  ground = dots.first_where(((x, _)) => x == 2)?.1 else panic("the ground reaches the margin")
  Set.of(dots.filter(((_, y)) => y < ground - 3).map(((x, _)) => x)).size
}

test "a stone stands over its own name, however many rows there are" {
  totals = [("Aa", 400), ("Bb", 100), ("Cc", 225), ("Dd", 400), ("Ee", 25)]
  text =
    shore_at(each(30, 60, 90), totals.map(((name, n)) => landed(name, Amount(n)))).render(:plain)
  rows = text.split_text("no storm\n").list()
  for (name, total) in totals {
    lines = (rows.first_where(row => row.contains(name)) else panic("a stone is missing")).lines()
    column = lines.filter_map(line => line.find_bytes(name))[0]
    dots = dots_of(lines)
    ground = dots.first_where(((x, _)) => x == 2)?.1 else panic("the ground reaches the margin")
    over = dots.filter_map(((x, y)) => if x / 2 == column and y < ground { some(y) } else { none })
    height = ground - (over.min() else panic("nothing stands over {name}"))
    expect (height - 48 * (total * 400).isqrt() / 400).abs() <= 1
  }
}

test "a stone is labeled with its total and the whole of its worst storm" {
  text = words_of(shore_at(each(20, 80), [helpers.landed("Epic", helpers.eventful)]))
  expect text.contains("Epic 112 pages ▲ -17 ≈")
}
