// The logbook's file, through refusals, damage, crashes and several terminals at once.
import server/scenarios { check_all_or_nothing, check_concurrent, read_file, write_file }
import /src/main { options, run, with_tool, write_logbook }

test "a refused command changes nothing, and a script learns of it" with scenarios {
  line = each(
    "log 1,5",
    "log Nobody 3",
    "log No 3",
    "new novel 5",
    "strike 9",
    "log 1000000000000000",
    "fly 3",
  )
  with_tool(() => {
    expect run("new Notes 9\nnew Novel 400 pages\nlog 5").exit_code == 0
    saved = read_file("stone-logbook.json")
    expect run(line).exit_code == 1
    expect read_file("stone-logbook.json") == saved
  })
}

test "a damaged logbook is reported and left alone" with scenarios {
  with_tool(() => {
    write_file("stone-logbook.json", "\{\"voyages\": [")
    result = run("new Novel 400 pages")
    expect result.exit_code == 2 and result.stderr.contains("damaged")
    expect read_file("stone-logbook.json") == "\{\"voyages\": ["
  })
}

test "a logbook that can't be read, or is too large to add up, isn't taken for empty"
    with scenarios {
  with_tool(() => {
    _ = run("new Novel 400 pages\nlog 777\nlog 777")
    saved = read_file("stone-logbook.json") else panic("the logbook was saved")
    write_file("stone-logbook.json", saved.replace("777", "777000000000000"))
    oversized = run("shore")
    expect oversized.exit_code == 2 and oversized.stderr.contains("quadrillion")

    write_file("folder/file", "")
    unreadable = run("shore", "--logbook folder")
    expect unreadable.exit_code == 2 and unreadable.stderr.contains("can't be read")
  })
}

test "a logbook has nothing new in it until an amendment changes an entry" with scenarios {
  with_tool(() => {
    write_logbook("Novel", 400, "pages", [("2026-02-02", 12)])
    expect run("log 5\namend 1 12").exit_code == 0
    expect read_file("stone-logbook.json") is some(saved) and not saved.contains("earlier")
  })
}

test "whatever fails, an entry is saved whole or not at all" with scenarios {
  with_tool(() => {
    _ = run("new Novel 400 pages")
    check_all_or_nothing(options, input: "log 1")
  })
}

test "two terminals can log at once" with scenarios {
  with_tool(() => {
    _ = run("new Novel 400 pages")
    check_concurrent(options, options, first_input: "log 1", second_input: "log 2")
  })
}

test "two terminals can change different voyages at once" with scenarios {
  with_tool(() => {
    _ = run("new Ant 9\nnew Bee 9\nnew Cat 9")
    check_concurrent(options, options, first_input: "log Ant 1", second_input: "log Bee 2")
  })
}
