// Which idle weeks are calms, and how a voyage's rhythm changes that.
import server/scenarios { write_file }
import ./importing { imported }
import /src/main { expect_turns, run, with_tool, write_logbook }

test "weeks that haven't happened aren't called idle" with scenarios {
  with_tool(() => {
    write_logbook("Walk", 80, "km", [("2026-05-04", 5), ("2026-05-11", 5), ("2026-08-03", 5)])

    // This needs a today in the middle of its week.
    expect run("", "--today 2026-06-03").greeting.contains(
      [
        "Out of harbor 14 weeks, with 15 km won and 0 lost. Yap lies 65 ahead.",
        "No storm has touched it.",
        "The water lay flat for 2 weeks in all. The longest calm was 2026-05-18 to 2026-05-31.",
      ].join(" ")
    )
  })
}

test "a rhythm is from 1 to 52 weeks, and can be set on a voyage that has ended" with scenarios {
  usage = "Give a rhythm from 1 to 52 weeks, as in `rhythm 5`."
  with_tool(() => {
    expect run("new Card 9,000 dollars\nleft 9,100\nabandon").exit_code == 0
    expect_turns(1, [
      ("rhythm 0", usage),
      ("rhythm 53", usage),
      ("rhythm 1.5", usage),
      ("rhythm", usage),
      ("rhythm 2 months", usage),
      ("rhythm 52", "The rhythm is now 52 weeks. Card stands at -100 of 9,000 dollars."),
      ("rhythm 1", "The rhythm is now 1 week. Card stands at -100 of 9,000 dollars."),
    ])
  })
}

const statements = """
  date,figure,note
  2025-09-25,8700,
  2025-10-25,8400,
  2025-11-25,9300,car repair
  2025-12-25,8900,
  2026-02-03,8500,paid late
  2026-02-25,8100,
  2026-03-25,7700,
  2026-04-25,7300,
  2026-05-25,6800,
  """

test "a monthly card's only calm is its late payment, and its rhythm is saved" with scenarios {
  with_tool(() => {
    write_logbook("Card", 9000, "dollars")
    write_file("statements.csv", statements)
    expect_turns(0, [
      (
        "import left statements.csv",
        imported("9 entries", "0", "Card stands at 2,200 of 9,000 dollars."),
      ),
      ("rhythm Card 5", "The rhythm is now 5 weeks. Card stands at 2,200 of 9,000 dollars."),
    ])
    expect run("forecast").has_lines([
      "A  the whole voyage      61.60  13 Jul 2028, in 773 days",
      "B  the last 20 weeks       105  29 Aug 2027, in 454 days",
      "C  with no more storms   86.80  2 Dec 2027, in 549 days",
    ])
    expect run("chart").has_lines([
      "The water lay flat for 5 weeks in all. The longest calm was 2025-12-29 to",
      "2026-02-01.",
      "Its rhythm is 5 weeks, so shorter lulls aren't calms.",
      "Each wave is one week: dollars won rise above the line, and dollars lost sink",
    ])
    expect run("rhythm 6\nchart").has_lines([
      "Out of harbor 37 weeks, with 3,100 dollars won and 900 lost. Yap lies 6,800",
      "ahead.",
      "▲ The worst setback was storm 1, which took 900 dollars (2025-11-25): “car",
      "repair”.",
      "Its rhythm is 6 weeks, so shorter lulls aren't calms.",
    ])
  })
}

test "a short lull is no calm on a stone or in a comparison" with scenarios {
  with_tool(() => {
    _ = run("new Walk 9 km\n2026-01-05 4\n2026-01-26 5")
    expect not run("rhythm 1\nstone").answer.contains("rhythm")
    expect run("rhythm 2\nstone").answer.contains("Each calm is a flat notch")
    expect run("compare Almanac").answer.contains("Idle weeks 2 0")

    stone = run("rhythm 3\nstone").answer
    expect stone.contains("touched it. Its rhythm is 3 weeks, so shorter lulls aren't calms. Area")
    expect not stone.contains("notch")
    expect run("compare Almanac").answer.contains("Idle weeks 0 0")
  })
}
