// Logging and striking plain entries.
import server/scenarios { start_command, wait }
import /src/main { expect_turns, run, with_tool, write_logbook }

test "entries are kept from one run to the next" with scenarios {
  with_tool(() => {
    expect run("new Novel 400 pages\nlog 2026-05-11 12.5 a start").answer
      == "Entry #1: +12.50 on 2026-05-11. Novel stands at 12.50 of 400 pages."
    expect run("log 2026-05-10 -2").answer
      == "Entry #2: -2 on 2026-05-10. Novel stands at 10.50 of 400 pages."
    expect run("entries nov").answer
      .ends_with("#2 2026-05-10 -2 -2 #1 2026-05-11 +12.50 10.50 a start")
    expect run("strike 2").answer
      == "Struck 1 entry from the log. Novel stands at 12.50 of 400 pages."
    expect run("goal 50\nlist").answer.ends_with("Novel 12.50 50 pages 4 0 at sea")
  })
}

test "an entry that's dated ahead is logged with a warning" with scenarios {
  with_tool(() => {
    expect run("new Novel 9\nlog 2062-03-01 1").answer.contains("after today")
  })
}

test "part of an amount or a date isn't taken for the note" with scenarios {
  doubt = "That could be read in two ways. Write it as in `log 2026-06-01 1,200 a note`."
  with_tool(() => {
    write_logbook("Card", 9000, "dollars")
    expect_turns(1, [
      ("log 1 200", doubt),
      ("2026-05-03 -1 200,50 car repair", doubt),
      ("log 3 Jan 2026 40", doubt),
      ("log 31 january 40", doubt),
      (
        "log 300 March 2026 payment",
        "Entry #1: +300 on 2026-06-01. Card stands at 300 of 9,000 dollars.",
      ),
      ("log 5 may be refunded", "Entry #2: +5 on 2026-06-01. Card stands at 305 of 9,000 dollars."),
      ("log 20 3rd payment", "Entry #3: +20 on 2026-06-01. Card stands at 325 of 9,000 dollars."),
      ("log 40 2026-05-03", "Entry #4: +40 on 2026-05-03. Card stands at 365 of 9,000 dollars."),
    ])
  })
}

test "an entry gets the day that it's typed on, in a session that's left open" with scenarios {
  with_tool(() => {
    process = start_command("")
    process.type_text("new Novel 9\nlog 1\n")
    wait(24h)
    process.type_text("log 2\nquit\n")
    expect process.wait_for_exit(1m) == 0
    expect process.stdout().contains("+1 on 2027-03-01")
    expect process.stdout().contains("+2 on 2027-03-02")
  })
}

test "a bare amount or a pasted row is an entry, as one after `add` is" with scenarios {
  with_tool(() => {
    write_logbook("Novel", 400, "pages")
    expect_turns(0, [
      ("12 a start", "Entry #1: +12 on 2026-06-01. Novel stands at 12 of 400 pages."),
      ("2026-05-04 -3 cut a scene", "Entry #2: -3 on 2026-05-04. Novel stands at 9 of 400 pages."),
      ("2026-05-11,7,pasted", "Entry #3: +7 on 2026-05-11. Novel stands at 16 of 400 pages."),
      ("add yesterday 4", "Entry #4: +4 on 2026-05-31. Novel stands at 20 of 400 pages."),
    ])
    expect run("weeks").has_lines([
      "Days                      Won  Lost  Total  Entries",
      "2026-05-04 to 2026-05-10    0     3     -3  #2",
      "2026-05-11 to 2026-05-17    7     0      4  #3",
      "2026-05-18 to 2026-05-24    0     0      4",
      "2026-05-25 to 2026-05-31    4     0      8  #4",
      "2026-06-01                 12     0     20  #1",
    ])
  })
}
