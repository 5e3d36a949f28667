// The commands that only look. The pictures are measured by the tests beside their own modules.
import server/scenarios
import /src/main { run, with_tool }

test "waves and storms trace back to their entries" with scenarios {
  with_tool(() => {
    _ = run("new Novel 99 pages\n2026-05-12 20\n2026-05-26 5\n2026-05-14 -3 a fire")
    expect run("storms").answer.ends_with("▲ 1 2026-05-14 3 #3 a fire")
    expect run("waves").answer.ends_with(
      "2026-05-12 to 2026-05-17 20 3 17 #1 #3 2026-05-18 to 2026-05-24 0 0 17 2026-05-25 to 2026-05-31 5 0 22 #2 2026-06-01 0 0 22"
    )
  })
}

test "a stone is sized against the others of its own unit and its own book" with scenarios {
  with_tool(() => {
    _ = run("new Loan 9000 dollars\nlog 9000\nnew Epic 9000 pages\nlog 5000\nnew Tale 10 pages\n10")
    expect run("stone Tale").answer.contains("10 pages would be 54 columns across. Time")
    expect run("stone Sonnets").answer.contains("400 pages would be 54 columns across. Time")

    _ = run("new Memoir 999 Pages\nlog 90\nabandon")
    expect run("stone Tale").answer
      .contains("90 pages would be 54 columns across. This one is enlarged")
  })
}

const five_voyages = """
  new Novel 400 pages
  2026-01-05 150
  2026-01-20 -40 a lost chapter
  2026-02-16 290
  new Long essay 100 Pages
  2026-03-02 60
  2026-03-09 40
  new Play 200 pages
  2026-03-02 50
  2026-03-10 -14
  abandon 2026-03-22
  new Walk 80 km
  2026-05-04 5
  new Memoir 300 pages
  2026-04-07 80
  2026-04-21 -24 a false start
  2026-05-12 28
  """

test "the shore counts every voyage once, on the beach of its unit" with scenarios {
  with_tool(() => {
    _ = run(five_voyages)
    shore = run("width 60\nshore").answer
    expect shore.starts_with("THE SHORE OF PAGES 620 pages in all")
    expect shore.contains("Novel Long essay 400 pages 100 Pages ▲ -40 no storm")
    expect shore.contains("◆ Memoir is still at sea, at 84 of 300 pages.")
    expect shore.contains(
      "Play 36 pages ▲ -14 500 ashore + 36 on the seabed + 84 at sea = 620 pages."
    )
    expect shore.contains("THE SHORE OF KM 5 km in all No stone stands here yet.")
    expect shore.ends_with("0 ashore + 0 on the seabed + 5 at sea = 5 km.")
  })
}

test "a comparison says whether its seas share their scales, and sums up each" with scenarios {
  with_tool(() => {
    _ = run(five_voyages)
    alike = run("width 60\ncompare novel and long")
    expect alike.answer.contains("Both seas have the same scales.")
    expect alike.has_lines([
      "               Novel              Long essay",
      "Total          400 of 400 pages   100 of 100 Pages",
      "Now            ashore 2026-02-16  ashore 2026-03-09",
      "Weeks          7                  2",
      "Won            440                100",
      "Lost           40                 0",
      "Storms         1                  0",
      "Worst setback  40                 none",
      "Idle weeks     4                  0",
    ])

    unlike = run("width 60\ncompare Walk 2026-05-04").answer
    expect unlike.starts_with("MEMOIR AND WALK")
    expect unlike.contains("the units differ, so heights can't be compared.")
  })
}

test "a forecast gives the same days at the least width" with scenarios {
  with_tool(() => {
    _ = run(five_voyages)
    expect run("forecast").has_lines([
      "A  the whole voyage      10.50  23 Oct 2026, in 144 days",
      "B  the last 4 weeks          7  3 Jan 2027, in 216 days",
      "C  with no more storms   13.50  21 Sep 2026, in 112 days",
    ])
    expect run("width 20\nlandfall").answer.contains(
      [
        "Pace A the whole voyage A week 10.50 · Landfall 23 Oct 2026, in 144 days",
        "Pace B the last 4 weeks A week 7 · Landfall 3 Jan 2027, in 216 days",
        "Pace C with no more storms A week 13.50 · Landfall 21 Sep 2026, in 112 days",
        "▲ The worst setback was storm 1, which took 24 pages",
      ].join(" ")
    )
    expect run("width 20\nstorms").answer
      == "THE STORMS OF MEMOIR 24 pages lost Storm ▲ 1 Days 2026-04-21 · Lost 24 · Heaviest #2 a false start"
    expect run("width 19").answer
      == "Give a width from 20 to 1000, or `auto` to follow the terminal."
  })
}

test "in the help, a command that's too long for its column has its meaning below" with scenarios {
  with_tool(() => {
    expect run("help").has_lines([
      "amend N [DATE] AMOUNT [NOTE]",
      "                          correct an entry; a date or note left out stays",
      "strike N                  take out a mistaken entry, or a range such as 7-12",
    ])
  })
}

test "`list`, `shore`, `compare`, `examples` and `help` ignore a number or a date" with scenarios {
  line = each("list", "voyages", "shore", "compare Almanac", "examples", "help")
  with_tool(() => {
    expect run(line).exit_code == 0
    expect run("{line} {each("3", "2026-05-04")}").answer == run(line).answer
  })
}
