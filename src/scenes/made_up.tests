// The examples, which can be played with but are never saved or counted.
import server/scenarios { read_file }
import /src/main { expect_turns, run, with_tool }

test "an example can be played with, but isn't saved" with scenarios {
  with_tool(() => {
    expect run("log 5").answer.contains("Saga stands at 250 of 400 pages. Saga is made up")
    expect read_file("stone-logbook.json") is none
    expect run("list").answer.contains("Saga 245 400 pages")
  })
}

test "an example's entry can be amended, but isn't saved" with scenarios {
  with_tool(() => {
    expect run("log 5\namend 39 6").answer
      .contains("Saga stands at 251 of 400 pages. Saga is made up")
    expect read_file("stone-logbook.json") is none
  })
}

test "a refusal leaves an example as it was too" with scenarios {
  with_tool(() => {
    expect run("log 1000000000000000").answer.contains("quadrillion")
    expect run("log 1000000000000000\nlist").answer.contains("Saga 245 400 pages")
  })
}

test "made-up stones aren't counted with the user's own" with scenarios {
  with_tool(() => {
    expect run("shore").answer
      .contains("900 ashore + 130 on the seabed + 245 at sea = 1,275 pages.")
    expect run("new Novel 9 pages\nlog 4\nabandon\nshore").answer.contains("0 at sea = 4 pages.")
    expect run("examples").answer.contains("= 1,275 pages.")
  })
}

test "once the user has a voyage, an example is only changed by a line that names it"
    with scenarios {
  with_tool(() => {
    _ = run("new Novel 9 pages")
    expect_turns(1, [
      (
        "log Saga 1",
        "Entry #39: +1 on 2026-06-01. Saga stands at 246 of 400 pages. Saga is made up, so this isn't saved. `new` begins your own.",
      ),
      (
        "log 1",
        "The open voyage, Saga, is made up. Open one of your own first, as in `show Novel`.",
      ),
    ])
  })
}
