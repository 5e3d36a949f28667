// How a voyage ends: ashore, on the seabed or erased.
import server/scenarios { read_file, write_file }
import /src/main { expect_turns, run, with_tool, write_logbook }

test "on arrival the record curls into a stone" with scenarios {
  with_tool(() => {
    expect run("new Novel 10 pages\nlog 9\nstone").answer.contains("no stone yet")
    expect run("log 1").answer.contains("THE STONE OF NOVEL")
    expect not run("log 1").answer.contains("THE STONE OF NOVEL")
    expect run("novel").answer.contains("THE STONE OF NOVEL")
  })
}

test "an abandoned voyage keeps its entries, and can be raised" with scenarios {
  with_tool(() => {
    expect run("new Novel 99 pages\nlog 40\nabandon").answer.ends_with("stands at 40 of 99 pages.")
    expect run(each("log 1", "abandon", "erase Novel", "forecast")).exit_code == 1
    expect run("stone").answer.contains("40 pages · abandoned 2026-06-01")
    expect run("raise\nlog 1").answer.ends_with("stands at 41 of 99 pages.")
  })
}

test "only an empty voyage can be erased, and an arrived one can't be abandoned" with scenarios {
  with_tool(() => {
    expect run("new Nvoel 9\nerase Nvoel\nnew Novel 9\nlog 9").exit_code == 0
    expect not run("list").answer.contains("Nvoel")
    expect run("abandon").answer.contains("has arrived")
  })
}

test "a voyage can't sink on an impossible day" with scenarios {
  too_early = "Walk has an entry on 2026-05-26, and can't be abandoned before then."
  sunk = "The lashings are cut, and the stone goes down. On Yap, it would still count."
  with_tool(() => {
    write_logbook("Walk", 80, "km", [("2026-05-18", 5), ("2026-05-26", 5)])
    expect_turns(1, [
      ("abandon 2026-06-02", "Walk can't be abandoned on a day that hasn't come."),
      ("abandon 2020-01-01", too_early),
      ("abandon 2026-05-25", too_early),
      ("abandon 2026-05-26", "{sunk} Walk stands at 10 of 80 km."),
      ("raise", "The stone is raised, and the raft sails on. Walk stands at 10 of 80 km."),
      (
        "log 2026-06-10 5",
        "Entry #3: +5 on 2026-06-10. Walk stands at 15 of 80 km. Entry #3 is dated after today. If it's a slip, `strike` it out.",
      ),
      ("abandon", "{sunk} Walk stands at 15 of 80 km."),
    ])
  })
}

test "a logbook that has an impossible day already still opens" with scenarios {
  date = each("2062-01-01", "2020-01-01")
  with_tool(() => {
    _ = run("new Walk 80 km\nlog 2026-02-02 5\nabandon")
    saved = read_file("stone-logbook.json") else panic("the logbook was saved")
    write_file("stone-logbook.json", saved.replace("2026-06-01", date))
    expect run("stone").answer.contains("5 km · abandoned {date}")
    expect run("goal 90\nraise").exit_code == 0
  })
}

test "README's voyage goes from `new` to its stone" with scenarios {
  lines = """
    new Novel 100 pages
    log 2026-03-02 40 a fine start
    log 2026-03-20 -15 cut the prologue
    log 30
    chart
    log 45
    stone
    """
  with_tool(() => {
    transcript = run(lines)
    expect transcript.exit_code == 0
    expect transcript.turns[4].1.starts_with("NOVEL 55 of 100 pages · at sea")
    expect transcript.turns[5].1.contains("THE STONE OF NOVEL")
    expect transcript.answer.starts_with("THE STONE OF NOVEL 100 pages · ashore")
    expect transcript.answer.contains("▲ 1: -15")
  })
}
