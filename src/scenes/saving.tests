// The logbook's file, through refusals, damage, crashes and several terminals at once.
import server/scenarios { check_all_or_nothing, check_concurrent, read_file, write_file }
import /src/main { expect_turns, options, run, with_tool, write_logbook }
import ./importing { imported }

test "a refused command changes nothing, and a script learns of it" with scenarios {
  line = each(
    "log 1,5",
    "log Nobody 3",
    "log No 3",
    "new novel 5",
    "strike 9",
    "log 1000000000000000",
    "fly 3",
  )
  with_tool(() => {
    expect run("new Notes 9\nnew Novel 400 pages\nlog 5").exit_code == 0
    saved = read_file("stone-logbook.json")
    expect run(line).exit_code == 1
    expect read_file("stone-logbook.json") == saved
  })
}

test "a damaged logbook is reported and left alone" with scenarios {
  with_tool(() => {
    write_file("stone-logbook.json", "\{\"voyages\": [")
    result = run("new Novel 400 pages")
    expect result.exit_code == 2 and result.stderr.contains("damaged")
    expect read_file("stone-logbook.json") == "\{\"voyages\": ["
  })
}

test "a logbook that can't be read, or is too large to add up, isn't taken for empty"
    with scenarios {
  with_tool(() => {
    _ = run("new Novel 400 pages\nlog 777\nlog 777")
    saved = read_file("stone-logbook.json") else panic("the logbook was saved")
    write_file("stone-logbook.json", saved.replace("777", "777000000000000"))
    oversized = run("shore")
    expect oversized.exit_code == 2 and oversized.stderr.contains("quadrillion")

    write_file("folder/file", "")
    unreadable = run("shore", "--logbook folder")
    expect unreadable.exit_code == 2 and unreadable.stderr.contains("can't be read")
  })
}

test "a logbook has nothing new in it until an amendment changes an entry" with scenarios {
  with_tool(() => {
    write_logbook("Novel", 400, "pages", [("2026-02-02", 12)])
    expect run("log 5\namend 1 12").exit_code == 0
    expect read_file("stone-logbook.json") is some(saved) and not saved.contains("earlier")
  })
}

test "whatever fails, an entry is saved whole or not at all" with scenarios {
  with_tool(() => {
    _ = run("new Novel 400 pages")
    check_all_or_nothing(options, input: "log 1")
  })
}

test "two terminals can log at once" with scenarios {
  with_tool(() => {
    _ = run("new Novel 400 pages")
    check_concurrent(options, options, first_input: "log 1", second_input: "log 2")
  })
}

test "two terminals can change different voyages at once" with scenarios {
  with_tool(() => {
    _ = run("new Ant 9\nnew Bee 9\nnew Cat 9")
    check_concurrent(options, options, first_input: "log Ant 1", second_input: "log Bee 2")
  })
}

// This has every field that a logbook can have.
const full_logbook = """
  \{"voyages": [
    \{"name": "Card", "goal": 9500, "unit": "dollars", "rhythm": 5, "entries": [
      \{"number": 1, "date": "2026-01-25", "amount": 8735, "note": "",
        "reading": \{"kind": "left", "goal": 9000}},
      \{"number": 2, "date": "2026-02-10", "amount": -35, "note": "late fee"},
      \{"number": 3, "date": "2026-02-25", "amount": 8470, "note": "February",
        "reading": \{"kind": "left", "goal": 9000},
        "earlier": [
          \{"date": "2026-02-25", "amount": 8740, "note": ""},
          \{"date": "2026-02-25", "amount": 8470, "note": ""}]}]},
    \{"name": "Walk", "goal": 80, "unit": "km", "abandoned": "2026-05-10", "entries": [
      \{"number": 1, "date": "2026-05-04", "amount": 5, "note": ""}]}],
  "last_changed": "Card"}
  """

test "a logbook is written back in the form that it was read in" with scenarios {
  with_tool(() => {
    write_file("stone-logbook.json", full_logbook)
    expect run("rhythm 5").exit_code == 0
    saved = read_file("stone-logbook.json") else panic("the logbook was saved")
    expect saved.words().list().join("").replace(".000", "") == full_logbook.words().list().join("")
  })
}

test "all that a logbook has saved counts in a later run" with scenarios {
  stands = "Card stands at 1,300 of 9,500 dollars."
  with_tool(() => {
    write_file("stone-logbook.json", full_logbook)
    write_file("bank.csv", "date,balance\n2026-03-25,8200\n2026-02-25,8740\n2026-01-25,8735\n")
    expect run("").greeting.contains("2026-03-02 to 2026-05-31. Its rhythm is 5 weeks")
    expect_turns(0, [
      ("import left bank.csv", imported("1 entry", "2", stands)),
      (
        "amend 2 2026-03-01 -35",
        "Entry #2 is now -35 on 2026-03-01. {stands} 2 readings now count differently.",
      ),
    ])
    expect run("entries").has_lines([
      "Entry  Date        Amount  Total  Reading     Note",
      "   #1  2026-01-25    +265    265  left 8,735",
      "   #3  2026-02-25    +265    530  left 8,470  February",
      "   #2  2026-03-01     -35    495              late fee",
      "   #4  2026-03-25    +805  1,300  left 8,200",
    ])
    expect run("list").has_lines([
      "Card    1,300  9,500 dollars     20       1  at sea",
      "Walk        5  80 km              1       0  abandoned 2026-05-10",
    ])
  })
}
