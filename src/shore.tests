import ./helpers { day, dots_of, fits, survey_of, voyage_of, words_of }
import ./logbook
import ./survey

fn landed(name: Str, total: logbook.Goal, unit: Str = "pages") -> Survey {
  helpers.landed(name, [(0, total)], unit)
}

fn sunk(name: Str, log: [(Int, Amount)]) -> Survey {
  survey.of(logbook.Voyage { ..voyage_of(log), name, abandoned: day(9) }, day(9).day_number())
}

fn shore_at(columns: Int, voyages: [Survey]) -> Page {
  var page = Page.new(columns)
  draw(edit page, voyages)
  page
}

test "at any width, every voyage is shown and counted" {
  page = shore_at(each(20, 21, 33, 50, 80, 200), [
    landed("Alpha", 400),
    landed("Beta", 9000, "dollars"),
    landed("石貨", 0.5, "Pages"),
    sunk("Gamma", [(0, 60), (1, -17)]),
    sunk("Delta", [(0, -3)]),
    survey_of([(0, 7)]),
  ])

  text = words_of(page)
  expect fits(page)
  for part in [
    "Alpha",
    "Beta",
    "石貨 (pebble)",
    "Gamma",
    "▲ -17",
    "Delta",
    "Novel is still at sea",
  ] {
    expect text.contains(part)
  }

  expect text.contains("400.50 ashore + 40 on the seabed + 7 at sea = 447.50 pages.")
  expect text.contains("9,000 ashore + 0 on the seabed + 0 at sea = 9,000 dollars.")
}

test "a quarter of the total is half as wide" {
  text = shore_at(80, [landed("Large", 400), landed("Small", 100)]).render(:plain)
  dots = dots_of(text.lines())
  sand = dots.first_where(((x, _)) => x == 2)?.1 else panic("the sand reaches the margin")
  across = Set.of(dots.filter(((_, y)) => y < sand - 3).map(((x, _)) => x))
  expect across.count(x => x < 90) == 48 and across.count(x => x >= 90) == 24
}
