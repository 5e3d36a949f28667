// Readings, which say where the total stood or how much was left.
import server/scenarios { check_concurrent, read_file, write_file }
import /src/main { expect_turns, options, run, with_tool, write_logbook }

test "a reading counts as whatever brings the total there" with scenarios {
  with_tool(() => {
    write_logbook("Novel", 80_000, "words")
    expect_turns(0, [
      (
        "total 2026-05-04 1,200 chapter one",
        "Reading #1: +1,200 on 2026-05-04. Novel stands at 1,200 of 80,000 words.",
      ),
      (
        "total 3,000 2026-05-11",
        "Reading #2: +1,800 on 2026-05-11. Novel stands at 3,000 of 80,000 words.",
      ),
      (
        "log 2026-05-11 100 that evening",
        "Entry #3: +100 on 2026-05-11. Novel stands at 3,100 of 80,000 words.",
      ),
      (
        "total Novel 2026-05-20 2,600 cut the prologue",
        "Reading #4: -500 on 2026-05-20. Novel stands at 2,600 of 80,000 words.",
      ),
      ("total 2,600", "Reading #5: 0 on 2026-06-01. Novel stands at 2,600 of 80,000 words."),
    ])
  })
}

test "a reading is refused as an entry is, or if it's dated ahead" with scenarios {
  with_tool(() => {
    write_logbook("Card", 9000, "dollars")
    expect_turns(1, [
      ("left 2026-06-02 8,000", "A reading can't be dated after today."),
      ("left €8,000", "`€8,000` is in euros, but Card is in dollars."),
      (
        "left 8 000",
        "That could be read in two ways. Write it as in `left 2026-06-01 1,200 a note`.",
      ),
      ("total", "Write that as in `total 2026-06-01 12 a note`."),
      (
        "total 2026-05-01 -600,000,000,000,000",
        "Reading #1: -600,000,000,000,000 on 2026-05-01. Card stands at -600,000,000,000,000 of 9,000 dollars.",
      ),
      ("total 0", "A logbook's amounts can't come to more than a quadrillion."),
      ("strike 1", "Struck 1 entry from the log. Card stands at 0 of 9,000 dollars."),
      ("left 9,100", "Reading #1: -100 on 2026-06-01. Card stands at -100 of 9,000 dollars."),
      (
        "abandon",
        "The lashings are cut, and the stone goes down. On Yap, it would still count. Card stands at -100 of 9,000 dollars.",
      ),
      ("left 8,000", "Card rests on the seabed. Type `raise` to sail it again."),
    ])
  })
}

test "the limit goes by what readings count as, and not by their figures" with scenarios {
  most = "1,000,000,000,000,000"
  with_tool(() => {
    expect run("left -{most}").answer.contains("quadrillion")
    expect run("new Vast {most}\n{"total {most}\n".repeat(10)}").exit_code == 0

    saved = read_file("stone-logbook.json")
    expect run(each("left -{most}", "log yesterday -0.001", "total yesterday -1")).answer
      .contains("quadrillion")
    expect read_file("stone-logbook.json") == saved
    expect run("log yesterday 5\nstrike 1").exit_code == 0
  })
}

test "a reading can bring a voyage ashore, or put it back to sea" with scenarios {
  with_tool(() => {
    expect run("new Card 90 dollars\nleft yesterday 0").answer.contains("THE STONE OF CARD")
    expect run("abandon").answer.contains("has arrived")
    expect run("left 95\nlist").answer.ends_with("Card -5 90 dollars 2 1 at sea")
    expect run("abandon").exit_code == 0
  })
}

const word_counts = """
  new Novel 80,000 words
  total 2026-05-04 1,200 chapter one
  total 3,000 2026-05-11
  log 2026-05-11 100 that evening
  total Novel 2026-05-20 2,600 cut the prologue
  total 2,600
  """

test "a table has a column of readings just when it lists one" with scenarios {
  with_tool(() => {
    _ = run(word_counts)
    expect run("entries").has_lines([
      "Entry  Date        Amount  Total  Reading      Note",
      "   #1  2026-05-04  +1,200  1,200  total 1,200  chapter one",
      "   #2  2026-05-11  +1,800  3,000  total 3,000",
      "   #3  2026-05-11    +100  3,100               that evening",
      "   #4  2026-05-20    -500  2,600  total 2,600  cut the prologue",
      "   #5  2026-06-01       0  2,600  total 2,600",
    ])
    expect run("zoom").has_lines([
      "Entry  Date        Amount  Total  Reading      Note",
      "   #4  2026-05-20    -500  2,600  total 2,600  cut the prologue",
    ])
    expect run("zoom").has_lines([
      "The storm found the raft at 3,100, and took 500 words in 1 day. That ground",
      "has not been regained.",
    ])
    expect run("log 2026-05-25 7\nzoom 2026-05-21 2026-05-31")
      .has_lines(["Entry  Date        Amount  Total  Note", "   #6  2026-05-25      +7  2,607"])
  })
}

test "the next reading takes up the difference, and the answer says so" with scenarios {
  stands = "Novel stands at 2,600 of 80,000 words."
  with_tool(() => {
    _ = run(word_counts)

    greeting = run("").greeting
    expect greeting.contains("Out of harbor 5 weeks, with 3,100 words won and 500 lost.")
    expect greeting.contains("The longest calm was 2026-05-25 to 2026-05-31.")
    expect_turns(0, [
      (
        "log 2026-05-08 -400 lost a scene",
        "Entry #6: -400 on 2026-05-08. {stands} Reading #2 now counts as +2,200.",
      ),
      (
        "total 2026-05-15 2,450",
        "Reading #7: -650 on 2026-05-15. {stands} Reading #4 now counts as +150.",
      ),
      ("strike 2", "Struck 1 entry from the log. {stands} Reading #7 now counts as +1,550."),
      ("strike 3", "Struck 1 entry from the log. {stands} Reading #7 now counts as +1,650."),
      (
        "storms",
        "THE STORMS OF NOVEL 400 words lost Storm Days Lost Heaviest ▲ 1 2026-05-08 400 #6 lost a scene",
      ),
      ("strike 1-4", "Struck 2 entries from the log. {stands} 2 readings now count differently."),
      ("log 2026-05-01 0", "Entry #8: 0 on 2026-05-01. {stands}"),
    ])
  })
}

test "a changed reading is told before any warning" with scenarios {
  with_tool(() => {
    write_file("both.csv", "2026-05-01,1\n2026-07-01,1")
    expect run("total 250\nimport both.csv").answer
      .contains("400 pages. Reading #39 now counts as +4. Saga is made up")
    expect run("new Walk 80 km\ntotal 1\nimport both.csv").answer
      .contains("2 of 80 km. Reading #1 now counts as 0. Entry #3 is dated after today.")
  })
}

test "one terminal can log a reading while another logs an earlier entry" with scenarios {
  with_tool(() => {
    _ = run("new Novel 400 pages")
    check_concurrent(options, options, first_input: "total 9", second_input: "log yesterday 2")
  })
}
