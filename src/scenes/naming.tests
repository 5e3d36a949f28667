// Which voyage a name means, typed alone or after a command.
import server/scenarios { read_file }
import /src/examples
import /src/help
import /src/helpers
import /src/main { run, with_tool, write_logbook }

test "a voyage called Quit smoking is opened by its name" with scenarios {
  with_tool(() => {
    _ = run("new Quit smoking 90 days\nnew Novel 99 pages\nQuit smoking\nlog 1")
    expect run("list").answer.contains("Quit smoking 1 90 days")
  })
}

test "whatever command it begins with, a name alone opens its voyage and changes nothing"
    with scenarios {
  word = each(help.commands.map(((usage, _)) => usage.cut(' ').0.trim_suffix(",")))
  with_tool(() => {
    _ = run("new debt 9\nnew {word} debt 9 km")
    saved = read_file("stone-logbook.json")
    expect run("debt\n{word} Debt\nentries").answer.starts_with("{word.upper_ascii()} DEBT")
    expect read_file("stone-logbook.json") == saved
  })
}

test "`quit` ends the run, unless more words make it the start of a name" with scenarios {
  with_tool(() => {
    _ = run("new Quit smoking 90 days\nnew Novel 400 pages")
    expect run("quit smok\nlog 1").answer.ends_with("Quit smoking stands at 1 of 90 days.")

    saved = read_file("stone-logbook.json")
    expect run("{each("quit", "exit", "q")}\nlog 9").exit_code == 0
    expect read_file("stone-logbook.json") == saved
  })
}

test "a command's word wins over a name that's just that word, and `show` reaches the name"
    with scenarios {
  with_tool(() => {
    _ = run("new List 5 lists\nnew Novel 400 pages")
    expect run("List").answer.starts_with("YOUR VOYAGES")
    expect run("List\nlog 1").answer.ends_with("Novel stands at 1 of 400 pages.")
    expect run("show List\nlog 1").answer.ends_with("List stands at 1 of 5 lists.")
  })
}

test "a name that begins with # opens its voyage, and any other such line is passed over"
    with scenarios {
  with_tool(() => {
    write_logbook("Novel", 400, "pages")
    input =
      "new #100DaysOfCode 100 days\nlog Novel 5\n#100\n# a remark\nlog 2\n#100daysofcode\nlog 1"
    result = run(input)
    expect result.exit_code == 0
    expect result.stdout.contains("> #100\n\n > # a remark\n\n > log 2\n Entry #2")
    expect result.stdout.contains("> #100daysofcode\n #100DAYSOFCODE")
    expect run("list").has_lines([
      "Novel               7  400 pages      1       0  at sea",
      "#100DaysOfCode      1  100 days       1       0  at sea",
    ])
  })
}

test "`zoom` shows the voyage that's named, though its name ends in storm" with scenarios {
  voyages = """
    new Roof 100 dollars
    log 2026-01-04 -1
    new Roof storm 100 dollars
    log 2026-01-11 -50
    new Perfect pitch 50 lessons
    log 2026-01-20 -2
    new Perfect storm 400 pages
    log 2026-01-18 -8
    """
  with_tool(() => {
    _ = run(voyages)
    expect run("zoom Roof storm").answer.starts_with("ROOF STORM, STORM 1 OF 1")
    expect run("zoom Roof storm\nlog 7").answer
      .ends_with("Roof storm stands at -43 of 100 dollars.")
    expect run("zoom Perfect storm").answer.starts_with("PERFECT STORM, STORM 1 OF 1")
    expect run("zoom Perfect storm 1").answer.starts_with("PERFECT STORM, STORM 1 OF 1")
    expect run("zoom Perfect pitch storm 1").answer.starts_with("PERFECT PITCH, STORM 1 OF 1")
  })
}

test "a voyage of the user's own hides an example of the same name" with scenarios {
  with_tool(() => {
    expect run("new Saga 9 km\nlog saga 1").answer.ends_with("Saga stands at 1 of 9 km.")
    expect not run("list").answer.contains("Odyssey")
  })
}

test "the start of the user's own voyage comes before an example's whole name" with scenarios {
  with_tool(() => {
    expect run("new Overdraft repayment 900 dollars\nlog Overdraft 50").answer
      .ends_with("Overdraft repayment stands at 50 of 900 dollars.")
  })
}

test "every start of a voyage's name reaches it, whichever example it's like" with scenarios {
  example = each(examples.made_up(helpers.day(0)).voyages.map(voyage => voyage.name))
  name = "{example} two"
  with_tool(() => {
    lines = List.filled_by(name.size, last => "log {name[..last + 1]} 1")
    expect run("new {name} 99 km\n{lines.join("\n")}").exit_code == 0
    expect run("list").answer.contains("{name} {name.size} 99 km")
  })
}

test "names of several words can be compared" with scenarios {
  with_tool(() => {
    _ = run("new Car loan 9\nnew Long walk home 9")
    line = each("compare car loan long walk home", "compare car and long", "compare Car loan, Long")
    expect run(line).answer.starts_with("CAR LOAN AND LONG WALK HOME")
    expect run("car\ncompare Odyssey").answer.starts_with("CAR LOAN AND ODYSSEY")
    expect run(each("compare", "compare car car", "compare car boat")).exit_code == 1
  })
}

test "`compare` takes whole names before the starts of others" with scenarios {
  with_tool(() => {
    _ = run("new Debt 5\nnew Debt card 5\nnew Car loan 5\nnew Loan 5\nnew With love 5\nnew Novel 5")
    expect run("compare Debt Car loan").answer.starts_with("DEBT AND CAR LOAN")
    expect run("compare Debt Car lo").answer.starts_with("DEBT AND CAR LOAN")
    expect run("compare Car loan").answer.starts_with("NOVEL AND CAR LOAN")
    expect run("compare Debt with love").answer.starts_with("DEBT AND WITH LOVE")
    expect run("compare car lo").answer.starts_with("CAR LOAN AND LOAN")
  })
}
