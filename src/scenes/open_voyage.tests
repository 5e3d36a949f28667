// Which voyage is open: as a run begins, and after a line is refused.
import server/scenarios { read_file, write_file }
import /src/main { expect_turns, run, with_tool, write_logbook }

test "a run opens on the voyage that was last begun or changed" with scenarios {
  with_tool(() => {
    write_logbook("Novel", 400, "pages", [("2026-05-01", 30)])
    expect run("").greeting.contains("NOVEL 30 of 400 pages · at sea")
    expect_turns(0, [
      (
        "new Walk 80 km",
        "Walk puts to sea, with 80 km to go. Log its entries as in `log 12` or `log 2026-06-01 -3 a bad day`.",
      ),
    ])

    expect run("").greeting.contains("WALK 0 of 80 km · at sea")
    expect_turns(1, [
      ("log 3", "Entry #1: +3 on 2026-06-01. Walk stands at 3 of 80 km."),
      ("log Novel 2026-05-02 10", "Entry #2: +10 on 2026-05-02. Novel stands at 40 of 400 pages."),
      ("storms Walk", "THE STORMS OF WALK 0 km lost No storm has touched it."),
      ("strike Walk 9", "Walk has no such entry. Type `entries` to see their numbers."),
    ])

    expect run("").greeting.contains("NOVEL 40 of 400 pages · at sea")
    expect_turns(0, [("log 5", "Entry #3: +5 on 2026-06-01. Novel stands at 45 of 400 pages.")])
  })
}

test "whatever I change is open next time, though I look elsewhere or am refused" with scenarios {
  change = each(
    "new Cat 9",
    "log Cat 2026-01-01 1",
    "Cat\n2026-01-01,1",
    "Cat\nimport new.csv",
    "Cat\nimport old.csv",
    "Cat\nimport left new.csv",
    "total Cat 1",
    "left Cat 5",
    "amend Cat 1 2",
    "amend Cat 1 1",
    "strike Cat 1",
    "goal Cat 9",
    "rhythm Cat 1",
    "abandon Cat",
    "raise Cat",
  )
  with_tool(() => {
    write_file("new.csv", "2026-01-02,1")
    write_file("old.csv", "2026-01-01,1")
    if change != "new Cat 9" { _ = run("new Cat 9\n2026-01-01 1") }
    if change == "raise Cat" { _ = run("abandon") }
    expect run("new Bee 9\nnew Ant 9\nlog 1\n{change}").exit_code == 0

    saved = read_file("stone-logbook.json")
    _ = run("log Saga 1\nabandon Saga\nnew Ant 9\nstrike Ant 7\nraise Ant\nerase Ant\nshow Ant")
    expect read_file("stone-logbook.json") == saved
    expect run("erase Bee").exit_code == 0
    expect run("entries").answer.starts_with("CAT")
  })
}

test "with none changed last, the voyage with the latest entry is open, unless it's abandoned"
    with scenarios {
  with_tool(() => {
    _ = run("new Ant 99\n2026-01-01 1\nnew Bee 99\n2026-02-01 2\nnew Cat 99\n2026-01-15 3")
    _ = run("new Dog 9\nerase dog")
    expect run("entries").answer.starts_with("BEE")
    _ = run("abandon Bee\nnew Dog 9\nerase dog")
    expect run("entries").answer.starts_with("CAT")
  })
}

test "a refused line leaves no voyage open just when it may have meant another" with scenarios {
  closed = "No voyage is open. Type one's name, or `list` to see them."
  with_tool(() => {
    _ = run("new Walk 80 km\nnew Quit smoking 90 days\nnew Novel 400 pages")
    expect_turns(1, [
      ("zoom storm 9", "Novel has no storm 9. Type `storms` to list them."),
      (
        "log 1,5",
        "`1,5` isn't an amount. Write one as in 12, -3.5 or 1,200, with up to three places.",
      ),
      (
        "compare Wlak",
        "Name two different voyages, as in `compare Almanac Odyssey`. `list` shows yours.",
      ),
      ("erase Wlak", "You have no voyage called exactly Wlak."),
      ("log 1", "Entry #1: +1 on 2026-06-01. Novel stands at 1 of 400 pages."),
      ("zoom Walk storm 9", "Walk has no storm 9. Type `storms` to list them."),
      ("log 1", closed),
      ("log Novel 2", "Entry #2: +2 on 2026-06-01. Novel stands at 3 of 400 pages."),
      ("hepl", "`hepl` isn't a command, or one voyage's name. Try `help` or `list`."),
      ("log 1", closed),
      ("log Novel 3", "Entry #3: +3 on 2026-06-01. Novel stands at 6 of 400 pages."),
      ("new Walk 5", "There's already a voyage called Walk."),
      ("log 1", closed),
      ("erase Walk", "Walk never sailed, and is forgotten."),
      ("log Novel 4", "Entry #4: +4 on 2026-06-01. Novel stands at 10 of 400 pages."),
      ("erase Novel", "Novel has entries, so it can't be erased. It can be abandoned."),
    ])
  })
}

test "entries that were meant for one voyage never land in another" with scenarios {
  switch = each("new Walk 2027 80 km", "new Novel 5", "show Wlak", "stone Odyssey")
  with_tool(() => {
    _ = run("new Novel 99 pages")
    result = run("{switch}\nlog 7")
    expect result.exit_code == 1 and not result.stdout.contains("Entry #")
    expect run("list").answer.contains("Novel 0 99 pages")
  })
}

test "after a refused line that names another voyage, an entry doesn't land in the one before"
    with scenarios {
  line: List<u8> = each(
    concat(["forecast Walk"]),
    concat(["log Walk 1,5"]),
    concat(["amend Walk 1 5"]),
    concat(["Wlak"]),
    concat(["new Caf", [u8(0xe9)], " 5"]),
  )
  with_tool(() => {
    _ = run(concat(["new Walk 80 km\nnew Novel 99 pages\n", line, "\nlog 7"]))
    expect run("list").answer.contains("Novel 0 99 pages")
  })
}

test "a view refuses a number or a date, and the voyage stays open unless one was named"
    with scenarios {
  refusal = "takes no number or date. To look closer, use `zoom`."
  with_tool(() => {
    write_logbook("Novel", 400, "pages")
    expect_turns(1, [
      ("chart 2026-03-01 2026-03-10", "`chart` {refusal}"),
      ("weeks 3", "`weeks` {refusal}"),
      ("log 4", "Entry #1: +4 on 2026-06-01. Novel stands at 4 of 400 pages."),
      ("entries Novel today", "`entries` {refusal}"),
      ("log 4", "No voyage is open. Type one's name, or `list` to see them."),
    ])
  })
}

test "an erased voyage isn't left open" with scenarios {
  with_tool(() => {
    expect run("new Saga 9 km\nerase saga\nlog 1").answer.starts_with("No voyage is open.")
  })
}
