// Putting an entry or a reading right. What an amendment means to an import is in importing.tests.
import server/scenarios { check_concurrent, read_file, write_file }
import /src/main { expect_turns, options, run, with_tool, write_logbook }

test "an amended entry keeps its number, and the date or the note that's left out" with scenarios {
  stands = "Novel stands at 14 of 400 pages."
  with_tool(() => {
    write_logbook("Novel", 400, "pages")
    _ = run("2026-05-04 12 chapter one\n2026-05-11 90 chapter two\n2026-05-18 7 chapter three")
    expect_turns(0, [
      ("amend 2 9", "Entry #2 is now +9 on 2026-05-11. Novel stands at 28 of 400 pages."),
      ("amend #3 -7 cut the prologue", "Entry #3 is now -7 on 2026-05-18. {stands}"),
      ("amend Novel 1 12 2026-05-12", "Entry #1 is now +12 on 2026-05-12. {stands}"),
      ("amend 2 9", "Entry #2 is now +9 on 2026-05-11. {stands}"),
    ])
    expect run("entries").has_lines([
      "Entry  Date        Amount  Total  Note",
      "   #2  2026-05-11      +9      9  chapter two",
      "   #1  2026-05-12     +12     21  chapter one",
      "   #3  2026-05-18      -7     14  cut the prologue",
    ])
    expect run("storms").has_lines(["▲ 1    2026-05-18     7  #3 cut the prologue"])
  })
}

test "an amended reading stays one, and only the others are said to count differently"
    with scenarios {
  stands = "Novel stands at 4,000 of 80,000 words."
  counts = """
    new Novel 80,000 words
    log 2026-05-11 500 that morning
    total 2026-05-11 3,000
    total 2026-05-20 26,000 the first draft
    total 2026-05-27 4,000
    """
  with_tool(() => {
    _ = run(counts)
    expect_turns(0, [
      (
        "amend 1 800",
        "Entry #1 is now +800 on 2026-05-11. {stands} Reading #2 now counts as +2,200.",
      ),
      (
        "amend 3 2,600",
        "Reading #3 is now -400 on 2026-05-20. {stands} Reading #4 now counts as +1,400.",
      ),
      (
        "amend 3 2026-05-04 2,600",
        "Reading #3 is now +2,600 on 2026-05-04. {stands} 2 readings now count differently.",
      ),
      (
        "amend 4 4,100",
        "Reading #4 is now +1,100 on 2026-05-27. Novel stands at 4,100 of 80,000 words.",
      ),
    ])
    expect run("entries").has_lines([
      "Entry  Date        Amount  Total  Reading      Note",
      "   #3  2026-05-04  +2,600  2,600  total 2,600  the first draft",
      "   #1  2026-05-11    +800  3,400               that morning",
      "   #2  2026-05-11    -400  3,000  total 3,000",
      "   #4  2026-05-27  +1,100  4,100  total 4,100",
    ])
  })
}

test "an amended `left` reading keeps the goal that it was first logged under" with scenarios {
  with_tool(() => {
    write_file("card.csv", "date,figure,note\n2026-01-25,8735,January\n2026-02-25,8740,February\n")
    _ = run("new Card 9,000 dollars\nimport left card.csv\ngoal 9,500")
    expect_turns(0, [
      (
        "amend 2 $8,470",
        "Reading #2 is now +265 on 2026-02-25. Card stands at 530 of 9,500 dollars.",
      ),
      ("storms", "THE STORMS OF CARD 0 dollars lost No storm has touched it."),
    ])
    expect run("entries").has_lines([
      "Entry  Date        Amount  Total  Reading     Note",
      "   #1  2026-01-25    +265    265  left 8,735  January",
      "   #2  2026-02-25    +265    530  left 8,470  February",
    ])
  })
}

test "an amendment is refused as an entry is, but first for a number that's not there"
    with scenarios {
  usage = "Write that as in `amend 7 2026-06-01 12 a note`."
  missing = "Card has no such entry. Type `entries` to see their numbers."
  foreign = "`€40` is in euros, but Card is in dollars."
  ahead = "A reading can't be dated after today."
  with_tool(() => {
    _ = run("new Card 9,000 dollars\nleft 2026-01-25 8,735\nlog 2026-02-10 -35 late fee")
    saved = read_file("stone-logbook.json")
    expect_turns(1, [
      ("amend", usage),
      ("amend 2", usage),
      ("amend 2 2026-02-11", usage),
      ("amend 1-2 40", usage),
      (
        "amend 2 1 200",
        "That could be read in two ways. Write it as in `amend 7 2026-06-01 1,200 a note`.",
      ),
      ("amend 3 €40", missing),
      ("amend 0 40", missing),
      ("amend 2 €40", foreign),
      ("amend 1 2026-06-02 8,735", ahead),
      (
        "amend 2 -999,999,999,999,736",
        "A logbook's amounts can't come to more than a quadrillion.",
      ),
    ])
    expect read_file("stone-logbook.json") == saved

    _ = run("abandon")
    expect_turns(1, [
      ("amend 3 -30", missing),
      ("amend 1 2026-06-02 €40", foreign),
      ("amend 1 2026-06-02 40", ahead),
      ("amend 2 -30", "Card rests on the seabed. Type `raise` to sail it again."),
    ])
    expect run("raise\namend 2 -999,999,999,999,735").exit_code == 0
  })
}

test "an amended entry that ends up ahead is warned of, and its voyage is open next time"
    with scenarios {
  warning = "Entry #2 is dated after today. If it's a slip, `strike` it out."
  with_tool(() => {
    write_logbook("Novel", 400, "pages", [("2026-05-04", 12), ("2026-05-11", 9)])
    _ = run("new Walk 500 km")
    expect_turns(0, [
      (
        "amend Nov 2 2026-06-03 9",
        "Entry #2 is now +9 on 2026-06-03. Novel stands at 21 of 400 pages. {warning}",
      ),
      ("amend 2 8", "Entry #2 is now +8 on 2026-06-03. Novel stands at 20 of 400 pages. {warning}"),
      ("amend 1 12", "Entry #1 is now +12 on 2026-05-04. Novel stands at 20 of 400 pages."),
      ("log Walk 8", "Entry #1: +8 on 2026-06-01. Walk stands at 8 of 500 km."),
      (
        "amend Novel 2 yesterday -5 lost a scene",
        "Entry #2 is now -5 on 2026-05-31. Novel stands at 7 of 400 pages.",
      ),
    ])

    greeting = run("").greeting
    expect greeting.contains("Out of harbor 5 weeks, with 12 pages won and 5 lost.")
    expect greeting.contains("which took 5 pages (2026-05-31): “lost a scene”.")
    expect greeting.contains("The longest calm was 2026-05-11 to 2026-05-24.")
    expect_turns(0, [("log 3", "Entry #3: +3 on 2026-06-01. Novel stands at 10 of 400 pages.")])
  })
}

test "a reading that's ahead of a clock that was set back can be amended, but not moved ahead"
    with scenarios {
  set_back = "--today 2026-03-01"
  receipt = "Reading #1 is now +6 on 2026-06-01. Walk stands at 6 of 80 km."
  with_tool(() => {
    _ = run("new Walk 80 km\ntotal 5")
    expect run(each("amend 1 6", "amend 1 2026-06-01 6"), set_back).answer == receipt
    expect run("amend 1 2026-05-31 6", set_back).answer == "A reading can't be dated after today."
  })
}

test "an amendment can bring a voyage ashore, or put it back to sea" with scenarios {
  with_tool(() => {
    expect run("new Novel 90 pages\nlog 9\namend 1 90").answer.contains("THE STONE OF NOVEL")
    expect not run("amend 1 95").answer.contains("THE STONE OF NOVEL")
    expect run("amend 1 9\nlist").answer.ends_with("Novel 9 90 pages 1 0 at sea")
  })
}

test "one terminal can amend an entry while another amends or strikes it" with scenarios {
  other = each("amend 1 yesterday 8 recounted", "strike 1")
  with_tool(() => {
    _ = run("new Novel 400 pages\nlog 90 a start\ntotal 100")
    check_concurrent(options, options, first_input: "amend 1 9", second_input: other)
  })
}
