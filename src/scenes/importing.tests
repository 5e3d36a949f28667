// Importing a sheet of entries or of readings, and importing it again.
import server/scenarios { check_concurrent, read_file, write_file }
import /src/helpers
import /src/main { expect_turns, options, run, with_tool, write_logbook }

// Returns the receipt of an import.
pub fn imported(added: Str, skipped: Str, stands: Str) -> Text {
  "Imported {added}, and skipped {skipped} that the log already had. {stands}"
}

test "a file is imported whole, and only once" with scenarios {
  with_tool(() => {
    write_file("my pages.csv", "date,pages\n2026-01-05,7\n2026-01-09,-2\n")
    write_file("bad.csv", "2026-01-10,1\n2026-01-11,many\n")
    expect run("new Novel 99 pages\nimport my pages.csv").answer.starts_with("Imported 2 entries")
    expect run(each("import bad.csv", "import missing.csv", "import")).exit_code == 1
    expect run("import 'my pages.csv'").answer
      == imported("0 entries", "2", "Novel stands at 5 of 99 pages.")
  })
}

test "a sheet that leaves room for doubt, or has no rows, is refused with the reason"
    with scenarios {
  with_tool(() => {
    write_logbook("Card", 9000, "dollars")
    write_file("euro.csv", "Datum;Euro\n2026-04-25;1.500\n")
    write_file("cut.csv", "2026-04-25,1,200 car repair\n")
    write_file("empty.csv", "date,amount\n")
    expect_turns(1, [
      (
        "import euro.csv",
        "Nothing was logged: line 2 has `1.500`, whose mark could set off thousands or decimals. Save the sheet with commas between its cells, and a decimal point.",
      ),
      (
        "import cut.csv",
        "Nothing was logged: line 1 could have an amount that's cut at its comma. Drop that comma, or put a space before the note.",
      ),
      ("import empty.csv", "That file has no entries."),
    ])
  })
}

test "an import's receipt sets off the thousands in both of its counts" with scenarios {
  stands = "Trip stands at 1,000 of 5,000 km."
  with_tool(() => {
    write_file("days.csv", List.filled_by(1000, back => "{helpers.day(-back)},1\n").join(""))
    expect run("new Trip 5,000 km\nimport days.csv").answer
      == imported("1,000 entries", "0", stands)
    expect run("import days.csv").answer == imported("0 entries", "1,000", stands)
  })
}

test "statements are imported once, though the goal moves between them" with scenarios {
  march = "2026-03-25,8200.5,\n2026-02-25,8470,\n2026-01-25,8735,\n"
  with_tool(() => {
    write_logbook("Card", 9000, "dollars")
    write_file("march.csv", "date,figure,note\n{march}")
    write_file("april.csv", "date,figure,note\n2026-04-25,8400,\n{march}")
    write_file("left out.csv", "date,figure,note\n2026-02-10,-35,late fee\n2026-03-25,269.5,\n")
    expect_turns(0, [
      (
        "import left march.csv",
        imported("3 entries", "0", "Card stands at 799.50 of 9,000 dollars."),
      ),
      ("goal 9,500", "The goal has moved. Card stands at 799.50 of 9,500 dollars."),
      ("import left april.csv", imported("1 entry", "3", "Card stands at 1,100 of 9,500 dollars.")),
      (
        "import \"left out.csv\"",
        imported(
          "2 entries",
          "0",
          "Card stands at 1,100 of 9,500 dollars. 2 readings now count differently.",
        ),
      ),
      (
        "left $8,100 paid early",
        "Reading #7: +300 on 2026-06-01. Card stands at 1,400 of 9,500 dollars.",
      ),
    ])
    expect run("entries").has_lines([
      "Entry  Date         Amount   Total  Reading        Note",
      "   #1  2026-01-25     +265     265  left 8,735",
      "   #5  2026-02-10      -35     230                 late fee",
      "   #2  2026-02-25     +300     530  left 8,470",
      "   #3  2026-03-25  +269.50  799.50  left 8,200.50",
      "   #6  2026-03-25  +269.50   1,069",
      "   #4  2026-04-25      +31   1,100  left 8,400",
      "   #7  2026-06-01     +300   1,400  left 8,100     paid early",
    ])
  })
}

test "a reading never matches a plain entry, or one of the other kind" with scenarios {
  stands = "Saga stands at"
  with_tool(() => {
    write_logbook("Saga", 400, "pages")
    write_file("totals", "date,figure,note\n2026-05-04,40,\n")
    write_file(
      "counts.csv",
      "date,figure,note\n2026-05-04,40,\n2026-05-11,70,\n2026-05-11,65,recount\n",
    )
    expect_turns(0, [
      ("import totals", imported("1 entry", "0", "{stands} 40 of 400 pages.")),
      ("entries", "SAGA 40 of 400 pages Entry Date Amount Total Note #1 2026-05-04 +40 40"),
      ("import totals counts.csv", imported("3 entries", "0", "{stands} 65 of 400 pages.")),
      ("import totals counts.csv", imported("0 entries", "3", "{stands} 65 of 400 pages.")),
      (
        "strike 1",
        "Struck 1 entry from the log. Saga stands at 65 of 400 pages. Reading #2 now counts as +40.",
      ),
    ])
    expect run("entries").has_lines([
      "Entry  Date        Amount  Total  Reading   Note",
      "   #2  2026-05-04     +40     40  total 40",
      "   #3  2026-05-11     +30     70  total 70",
      "   #4  2026-05-11      -5     65  total 65  recount",
    ])
    expect_turns(0, [
      (
        "import left counts.csv",
        imported("3 entries", "0", "{stands} 335 of 400 pages. Reading #3 now counts as -290."),
      ),
    ])
  })
}

test "a sheet of readings is refused for a malformed row, then a sign, then a date" with scenarios {
  mixed = "date,balance\n2026-06-25,7700\n2026-05-25,€8000\n"
  with_tool(() => {
    write_logbook("Card", 9000, "dollars")
    write_file("ahead.csv", "date,balance\n2026-05-25,8000\n2026-06-25,7700\n2026-07-25,7400\n")
    write_file("mixed.csv", mixed)
    write_file("torn.csv", "{mixed}2026-04-25\n")
    saved = read_file("stone-logbook.json")
    expect_turns(1, [
      ("import left ahead.csv", "Nothing was logged: line 3 is dated after today."),
      ("import left mixed.csv", "Nothing was logged: line 3 is in euros, but Card is in dollars."),
      (
        "import totals torn.csv",
        "Nothing was logged: line 4 should have a date, an amount and perhaps a note.",
      ),
    ])
    expect read_file("stone-logbook.json") == saved
  })
}

test "a newest-first sheet of readings is taken from the bottom up, but refused from the top"
    with scenarios {
  may = "2026-05-11,8000\n2026-05-11,8500\n2026-05-04,8800\n"
  with_tool(() => {
    write_logbook("Card", 9000, "dollars")
    write_file("bank.csv", "date,balance\n{may}")
    write_file("next.csv", "date,balance\n2026-05-18,7600\n2026-05-18,7900\n{may}")
    write_file("one day.csv", "date,balance\n2026-05-25,7500\n2026-05-25,7400\n")
    write_file("ahead.csv", "date,balance\n2026-07-25,7000\n2026-06-25,7200\n2026-05-25,7400\n")
    write_file("mixed.csv", "2026-05-27,€7000\n2026-05-26,£7200\n")
    expect_turns(1, [
      (
        "import left bank.csv",
        imported("3 entries", "0", "Card stands at 1,000 of 9,000 dollars."),
      ),
      ("storms", "THE STORMS OF CARD 0 dollars lost No storm has touched it."),
      (
        "amend 3 8,050",
        "Reading #3 is now +450 on 2026-05-11. Card stands at 950 of 9,000 dollars.",
      ),
      (
        "import left next.csv",
        imported("2 entries", "3", "Card stands at 1,400 of 9,000 dollars."),
      ),
      (
        "import left one day.csv",
        imported("2 entries", "0", "Card stands at 1,600 of 9,000 dollars."),
      ),
      ("import left ahead.csv", "Nothing was logged: line 2 is dated after today."),
      ("import left mixed.csv", "Nothing was logged: line 1 is in euros, but Card is in dollars."),
    ])
    expect run("entries").has_lines([
      "Entry  Date        Amount  Total  Reading     Note",
      "   #1  2026-05-04    +200    200  left 8,800",
      "   #2  2026-05-11    +300    500  left 8,500",
      "   #3  2026-05-11    +450    950  left 8,050",
      "   #4  2026-05-18    +150  1,100  left 7,900",
      "   #5  2026-05-18    +300  1,400  left 7,600",
      "   #6  2026-05-25    +100  1,500  left 7,500",
      "   #7  2026-05-25    +100  1,600  left 7,400",
    ])
  })
}

test "an amended row isn't imported again, in this run or a later one, until it's struck"
    with scenarios {
  stands = "Novel stands at 38 of 400 pages."
  with_tool(() => {
    write_logbook("Novel", 400, "pages")
    write_file("first.csv", "2026-05-04,12,one\n2026-05-11,90,two\n")
    write_file("grown.csv", "2026-05-04,12,one\n2026-05-11,90,two\n2026-05-18,7,three\n")
    write_file("half.csv", "2026-05-04,12,one\n2026-05-11,9,two\n2026-05-18,7,three\n")
    write_file("right.csv", "2026-05-04,12,the opening\n2026-05-11,19,two\n2026-05-18,7,three\n")
    expect_turns(0, [
      ("import first.csv", imported("2 entries", "0", "Novel stands at 102 of 400 pages.")),
      ("amend 2 9", "Entry #2 is now +9 on 2026-05-11. Novel stands at 21 of 400 pages."),
      (
        "amend 1 12 the opening",
        "Entry #1 is now +12 on 2026-05-04. Novel stands at 21 of 400 pages.",
      ),
      ("import grown.csv", imported("1 entry", "2", "Novel stands at 28 of 400 pages.")),
    ])
    expect_turns(0, [
      ("amend 2 19", "Entry #2 is now +19 on 2026-05-11. {stands}"),
      ("import grown.csv", imported("0 entries", "3", stands)),
      ("import half.csv", imported("0 entries", "3", stands)),
      ("import right.csv", imported("0 entries", "3", stands)),
      ("strike 2", "Struck 1 entry from the log. Novel stands at 19 of 400 pages."),
      ("import grown.csv", imported("1 entry", "2", "Novel stands at 109 of 400 pages.")),
    ])
    expect run("entries").has_lines([
      "Entry  Date        Amount  Total  Note",
      "   #1  2026-05-04     +12     12  the opening",
      "   #4  2026-05-11     +90    102  two",
      "   #3  2026-05-18      +7    109  three",
    ])
  })
}

test "an entry that was amended to be like another stands for just one row" with scenarios {
  first = "2026-05-04,10\n2026-05-05,10\n2026-05-11,10\n2026-05-11,10\n"
  stands = "Walk stands at 40 of 500 km."
  with_tool(() => {
    write_logbook("Walk", 500, "km")
    write_file("first.csv", first)
    write_file("right.csv", "2026-05-05,10\n2026-05-06,10\n2026-05-11,10\n2026-05-12,10\n")
    write_file("grown.csv", "{first}2026-05-12,10\n")
    expect_turns(0, [
      ("import first.csv", imported("4 entries", "0", stands)),
      ("amend 2 2026-05-06 10", "Entry #2 is now +10 on 2026-05-06. {stands}"),
      ("amend 1 2026-05-05 10", "Entry #1 is now +10 on 2026-05-05. {stands}"),
      ("amend 3 2026-05-12 10", "Entry #3 is now +10 on 2026-05-12. {stands}"),
      ("import first.csv", imported("0 entries", "4", stands)),
      ("import right.csv", imported("0 entries", "4", stands)),
      ("import grown.csv", imported("1 entry", "4", "Walk stands at 50 of 500 km.")),
    ])
    expect run("entries").has_lines([
      "Entry  Date        Amount  Total  Note",
      "   #1  2026-05-05     +10     10",
      "   #2  2026-05-06     +10     20",
      "   #4  2026-05-11     +10     30",
      "   #3  2026-05-12     +10     40",
      "   #5  2026-05-12     +10     50",
    ])
  })
}

test "an amended reading isn't overridden by its old figure" with scenarios {
  with_tool(() => {
    write_file("counts.csv", "2026-02-02,1500")
    expect run(
      "new Novel 9,000 words\nimport totals counts.csv\namend 1 150\nimport totals counts.csv"
    ).answer == imported("0 entries", "1", "Novel stands at 150 of 9,000 words.")
  })
}

test "one terminal can amend an imported entry while another imports its sheet again"
    with scenarios {
  with_tool(() => {
    write_file("pages.csv", "2026-02-02,90\n")
    _ = run("new Novel 400 pages\nimport pages.csv")
    write_file("pages.csv", "2026-02-02,90\n2026-02-09,7\n")
    check_concurrent(options, options, first_input: "amend 1 9", second_input: "import pages.csv")
  })
}
