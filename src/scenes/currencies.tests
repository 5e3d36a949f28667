// Currency signs, which have to agree with a voyage's unit.
import server/scenarios { read_file, write_file }
import /src/main { expect_turns, run, with_tool, write_logbook }

test "a goal's currency sign gives the unit, even after a plus" with scenarios {
  (sign, unit, other) = each(("$", "dollars", "€"), ("€", "euros", "£"), ("£", "pounds", "$"))
  with_tool(() => {
    expect run("new Trip {each("", "+")}{sign}5,000").answer
      .starts_with("Trip puts to sea, with 5,000 {unit} to go.")
    expect run("log {other}5").answer.ends_with("but Trip is in {unit}.")
  })
}

test "euros aren't added to dollars" with scenarios {
  with_tool(() => {
    write_logbook("Card", 9000, "dollars")
    write_file("mixed.csv", "date,amount\n2026-01-05,$40\n2026-01-06,-£3\n2026-01-07,€40\n")
    expect_turns(1, [
      ("log €40", "`€40` is in euros, but Card is in dollars."),
      ("import mixed.csv", "Nothing was logged: line 3 is in pounds, but Card is in dollars."),
      ("goal £8,000", "`£8,000` is in pounds, but Card is in dollars."),
      ("log $40", "Entry #1: +40 on 2026-06-01. Card stands at 40 of 9,000 dollars."),
      ("new Trip $500 Euros", "`$500` is in dollars, but Trip is in Euros."),
      (
        "new Trip $500 pesos",
        "Trip puts to sea, with 500 pesos to go. Log its entries as in `log 12` or `log 2026-06-01 -3 a bad day`.",
      ),
      ("log -$5", "Entry #1: -5 on 2026-06-01. Trip stands at -5 of 500 pesos."),
    ])
  })
}

test "however an amount comes in, it's refused just when it's in another currency" with scenarios {
  (unit, own_sign) =
    each(("dollars", "$"), ("Euros", "€"), ("POUNDS", "£"), ("pesos", ""), ("US dollars", ""))
  sign = each("$", "€", "£")

  // Each _ is where the sign goes. A row in old.csv has been logged already.
  line = each(
    "log _5",
    "yesterday -_5 a fee",
    "2026-01-06,+_5",
    "import new.csv",
    "import old.csv",
    "import totals new.csv",
    "total _5",
    "left _5",
    "amend 1 _6",
    "goal _50",
    "new Trip _50 {unit}",
  )
  with_tool(() => {
    _ = run("new Card 90 {unit}\n2026-01-05 5")
    before = read_file("stone-logbook.json") else panic("the logbook was saved")
    outcomes = ["", sign].map(written => {
      write_file("stone-logbook.json", before)
      write_file("new.csv", "2026-01-06,1\n2026-01-07,-{written}5\n2026-01-08,1")
      write_file("old.csv", "2026-01-05,{written}5")
      (run(line.replace("_", written)).exit_code, read_file("stone-logbook.json"))
    })

    // An amount that's accepted does just what it would with no sign.
    expect outcomes[0].0 == 0
    expect outcomes[1]
      == if own_sign is "" or own_sign == sign { outcomes[0] } else { (1, some(before)) }
  })
}

test "a pasted row or an example's entry is refused for its sign too" with scenarios {
  with_tool(() => {
    expect run("log Overdraft £5").answer == "`£5` is in pounds, but Overdraft is in dollars."
    expect run("new Card €90\n2026-01-05,$5").answer
      == "Nothing was logged: line 1 is in dollars, but Card is in euros."
  })
}
