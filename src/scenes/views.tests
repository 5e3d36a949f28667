// The commands that only look. The pictures are measured by the tests beside their own modules.
import server/scenarios
import /src/main { run, with_tool }

test "waves and storms trace back to their entries" with scenarios {
  with_tool(() => {
    _ = run("new Novel 99 pages\n2026-05-12 20\n2026-05-26 5\n2026-05-14 -3 a fire")
    expect run("storms").answer.ends_with("▲ 1 2026-05-14 3 #3 a fire")
    expect run("waves").answer.ends_with(
      "2026-05-12 to 2026-05-17 20 3 17 #1 #3 2026-05-18 to 2026-05-24 0 0 17 2026-05-25 to 2026-05-31 5 0 22 #2 2026-06-01 0 0 22"
    )
  })
}

test "a stone is sized against the others of its own unit and its own book" with scenarios {
  with_tool(() => {
    _ = run("new Loan 9000 dollars\nlog 9000\nnew Epic 9000 pages\nlog 5000\nnew Tale 10 pages\n10")
    expect run("stone Tale").answer.contains("10 pages would be 54 columns across. Time")
    expect run("stone Sonnets").answer.contains("400 pages would be 54 columns across. Time")

    _ = run("new Memoir 999 Pages\nlog 90\nabandon")
    expect run("stone Tale").answer
      .contains("90 pages would be 54 columns across. This one is enlarged")
  })
}

test "in the help, a command that's too long for its column has its meaning below" with scenarios {
  with_tool(() => {
    expect run("help").has_lines([
      "amend N [DATE] AMOUNT [NOTE]",
      "                          correct an entry; a date or note left out stays",
      "strike N                  take out a mistaken entry, or a range such as 7-12",
    ])
  })
}

test "`list`, `shore`, `compare`, `examples` and `help` ignore a number or a date" with scenarios {
  line = each("list", "voyages", "shore", "compare Almanac", "examples", "help")
  with_tool(() => {
    expect run(line).exit_code == 0
    expect run("{line} {each("3", "2026-05-04")}").answer == run(line).answer
  })
}
