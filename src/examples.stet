// Made-up voyages. They're dated back from today, so that one is always at sea.
import time { Date }
import ./amounts { Amount }
import ./calendar { Day, monday }
import ./logbook { Goal, Logbook, Record, Voyage }

data Tale {
  name: Text,
  goal: Goal,
  unit: Text,
  weeks_ago: Int,
  gains: List<Int>,                       // There's one for each week.
  setbacks: List<(Int, Int, Text)> = [],  // Each is a day of the voyage, a loss and a note.
  is_abandoned: Bool = false,
}

// The voyage that's open when there's no other.
pub const first_shown = "Saga"

const tales: List<Tale> = [
  Tale {
    name: "Saga",
    goal: 400,
    unit: "pages",
    weeks_ago: 22,
    gains: [9, 16, 24, 19, 11, 0, 0, 0, 8, 21, 30, 17, 6, 4, 13, 0, 0, 12, 23, 34, 27, 20],
    setbacks: [
      (30, 7, "the prologue goes"),
      (86, 12, "the editor's letter arrives"),
      (88, 19, "the second narrator is cut"),
      (92, 11, "and her sister with her"),
    ],
  },
  Tale {
    name: "Almanac",
    goal: 400,
    unit: "pages",
    weeks_ago: 150,
    gains: [
      14, 17, 19, 16, 15, 18, 20, 17, 14, 16, 19, 18, 15, 14, 17, 20, 18, 16, 15, 17, 19, 16, 14,
      16,
    ],
  },
  Tale {
    name: "Odyssey",
    goal: 400,
    unit: "pages",
    weeks_ago: 118,
    gains: [
      22, 38, 45, 31, 12, 5, 0, 0, 0, 0, 9, 18, 33, 41, 26, 8, 3, 0, 0, 0, 14, 29, 20, 11, 37, 52,
      61, 44,
    ],
    setbacks: [
      (32, 14, "chapter three was a mistake"),
      (37, 22, "so was chapter four"),
      (106, 58, "the laptop drowns"),
      (109, 24, "the backup is a month old"),
      (113, 13, "the notebook is illegible"),
      (163, 28, "a false ending"),
    ],
  },
  Tale {
    name: "Sonnets",
    goal: 100,
    unit: "pages",
    weeks_ago: 80,
    gains: [4, 9, 15, 11, 0, 0, 6, 13, 19, 8, 10, 14],
    setbacks: [(66, 9, "nine that didn't scan")],
  },
  Tale {
    name: "Libretto",
    goal: 300,
    unit: "pages",
    weeks_ago: 62,
    gains: [28, 35, 30, 22, 17, 9, 0, 12, 6, 0, 0, 3, 0, 0, 0, 0],
    setbacks: [(58, 32, "the composer leaves for Lisbon")],
    is_abandoned: true,
  },
  Tale {
    name: "Overdraft",
    goal: 6000,
    unit: "dollars",
    weeks_ago: 100,
    gains: [
      300, 320, 450, 300, 280, 600, 310, 0, 0, 150, 300, 340, 520, 300, 120, 0, 260, 410, 380, 700,
      350, 420, 560, 360,
    ],
    setbacks: [(47, 1150, "the gearbox"), (102, 420, "a root canal"), (104, 160, "and its crown")],
  },
]

pub fn made_up(today: Date) -> Logbook {
  // A date at the very start of the calendar has no room behind it.
  this_week = monday(max(today.day_number(), -700_000))
  Logbook { voyages: tales.map(tale => tell(tale, this_week - 7 * tale.weeks_ago)) }
}

fn tell(tale: Tale, start: Int) -> Voyage {
  var log = List<(Int, Int, Text)>()
  for week, gain in tale.gains {
    if gain == 0 { continue }
    log.push((week * 7 + week % 3, gain / 3, ""))
    log.push((week * 7 + 4 + week % 2, gain - gain / 3, ""))
  }

  for (day, loss, note) in tale.setbacks { log.push((day, -loss, note)) }
  log.sort_by(((day, _, _)) => day)

  var voyage = Voyage { name: tale.name, goal: tale.goal, unit: tale.unit }
  for index, (day, amount, note) in log {
    date = Date.from_day_number(start + day)
    voyage.entries.push(Record { number: index + 1, date, figure: Amount(amount), note })
  }

  if tale.is_abandoned {
    voyage.abandoned = Date.from_day_number(start + 7 * tale.gains.size - 1)
  }

  voyage
}

test "the examples have the totals that they boast of, on any day" (today: Date) {
  expect made_up(today).voyages.map(voyage => voyage.total()) == [245, 400, 400, 100, 130, 6000]
}
