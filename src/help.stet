import ./page { Page, Run }

pub const commands: List<(Text, Text)> = [
  ("new NAME GOAL UNIT", "begin a voyage, as in `new Novel 400 pages`"),
  ("log [DATE] AMOUNT [NOTE]", "add an entry; an amount below zero is a setback"),
  ("total [DATE] N [NOTE]", "add a reading, which says that the total stood at N"),
  ("left [DATE] N [NOTE]", "add a reading, which says that N was left to go"),
  ("import FILE", "log a CSV of date, amount and note in the open voyage"),
  ("import totals FILE", "log each row of a CSV as a `total` reading"),
  ("import left FILE", "log each row of a CSV as a `left` reading"),
  ("amend N [DATE] AMOUNT [NOTE]", "correct an entry; a date or note left out stays"),
  ("strike N", "take out a mistaken entry, or a range such as 7-12"),
  ("goal AMOUNT", "move the goal"),
  ("rhythm N", "log about every N weeks; shorter lulls aren't calms"),
  ("abandon [DATE]", "let a voyage sink, still counted; `raise` undoes it"),
  ("erase NAME", "remove a voyage that has no entries"),
  ("show NAME", "open a voyage and show it; so does its name alone"),
  ("chart", "draw the crossing"),
  ("stone", "show the disc of a voyage that has ended"),
  ("zoom [N]", "look into the worst storm, or storm N, day by day"),
  ("zoom DATE DATE", "look into any run of days"),
  ("forecast", "reckon the day of landfall"),
  ("compare NAME NAME", "set two voyages side by side"),
  ("shore", "line up every stone, with the seabed below"),
  ("storms, waves, entries", "list what stands behind the chart's marks"),
  ("list", "list the voyages"),
  ("examples", "line up the made-up voyages"),
  ("width N", "draw N columns wide; `auto` follows the terminal"),
  ("quit", "leave; each entry was saved as you made it"),
]

const usage_width = 26

pub fn write(edit page: Page) {
  page.heading("Commands", "")
  has_columns = page.width - usage_width >= 30
  for (usage, meaning) in commands {
    if has_columns and usage.size < usage_width {
      page.hang(Run { text: usage.pad_end(usage_width), ink: :bright }, meaning)
    } else {
      page.say(usage, :bright)
      page.say(meaning, indent: if has_columns { usage_width } else { 2 })
    }
  }

  page.blank()
  page.say(
    "A command acts on the open voyage, unless you name another right after it, as in `log Novel 3`. Dates are written 2027-01-31, today or yesterday.",
    :faint,
  )
}
