# Notes

## Rules that must always hold
1. Nothing that I log is lost or counted twice, and a command that's refused, or that only
   looks, changes nothing that's saved.
2. Narrowing the terminal never changes a sum.
3. Narrowing the terminal never hides my worst setback, and good days never cancel it out of the
   picture.
4. Every wave, storm and cut comes from my own entries, and is as large as its scale says.
5. A disc's area follows its total, and my hardest stretch is cut deepest.
6. What I abandoned is still counted.
7. A forecast never promises landfall sooner than the pace that it names would bring it.
8. No calm holds a day after today.
9. The running total at each reading is the one that it set, whatever else I log, import, amend or
   strike, and in whatever order.
10. No reading changes the amount of a plain entry.
11. A rhythm never changes a sum or hides a setback.
12. Amending touches only the entry that I name. Every other keeps the date, figure and note that I
    gave it.
13. An amended entry keeps its number and its kind.
14. Importing a sheet again never counts an amended row twice, and never skips a row that no entry
    stands for.
15. A sheet of readings over several days gives the same entries, newest first or oldest first.
16. Wherever a command takes a name, a voyage's whole name means that voyage.

## Other rules
- An amount has at most three decimal places, and is never rounded. A goal, or all of a logbook's
  amounts together with their signs ignored, can be at most a quadrillion. A reading counts toward
  that by its amount, and not by its figure.
- A new voyage with no unit is in the currency whose sign its goal bears, or else in "units".
- A plain entry's amount is a change, and not a running total. One that's dated after today is
  logged and counted, with a warning. A forecast then goes on from that entry's day.
- A reading's amount is whatever brings the total to the one that it set, with entries going by date
  and then by number. A `left` reading keeps the goal that stood when it was logged, whatever its
  date. One that's dated after today is refused, though a foreign sign is named first.
- An amendment is refused for how it's written, then for a number that the voyage lacks, and then as
  an entry is: for its sign, a reading's date, the seabed and the limit, in that order. The entry's
  number is digits alone, perhaps after `#`.
- A reading that's already dated after today, as when the clock was set back, can be amended on the
  day that it has, with no warning. It can't be moved to another day after today.
- Weeks run from Monday to Sunday. A calm is a run of whole weeks in which nothing moved, at least
  as long as the voyage's rhythm. A reading that counts as 0 moves nothing. A voyage at sea runs on
  to today. A week that has a day after today is never part of a calm, though it has its wave.
- A comparison's "Idle weeks" are those of the calms. A voyage with no entries has no story, so its
  chart doesn't tell its rhythm.
- Hard stretches are storms and calms, and any storm is cut deeper than any calm. A week of great
  effort is a tall wave, and not a hardship.
- Arrival isn't final. A voyage has arrived while its total is at or above its goal, so a later
  setback, or a higher goal, puts it back to sea.
- Totals in different units have no common scale, so each unit gets its own beach and its own
  labeled scale.
- The raft's course ends at the goal, or at the total if that's more. Ground that was lost beyond
  that end isn't marked on it.
- Setbacks at most seven days apart are one storm, whose loss isn't reduced by gains made meanwhile.
  The worst setback is the storm that lost most, or the earliest of those that tie. If the heaviest
  single entry is in another storm, the caption tells that too.
- When weeks don't fit, each wave covers several, and the legend says how many, and whether a
  last one is shorter. Pictures are 20 to 1000 columns wide. Without a terminal, the width is
  COLUMNS, or else 80.
- A disc's area is that of its outline, which cuts never break. Its waves and cuts are on its own
  scale: a storm reaches the hole if it's the worst and took at least a tenth of the total. A gash
  cuts away any wave in its path, so a stone with a storm says how far the tallest would reach.
- A disc's rim holds whole weeks, so the date at its top is the Monday of the first one.
- Shown alone, a stone with a ninth of the largest one's total or less is enlarged, and says so. On
  the shore, one too small to draw is labeled a pebble. A wreck with a total of zero or less has no
  disc, but is listed and counted.
- A forecast's pace for a week is rounded up, so that keeping to it is enough for the date beside it.
- An abandoned voyage takes no entries until it's raised, and an arrived one can't be abandoned.
  Only a voyage with no entries can be erased.
- A voyage can't be abandoned on a day after today, or before one of its entries, leaving out those
  that are dated after today. A logbook that already has such a date still opens.
- If the disk fails so late in a save that the logbook may have changed, the answer says so, and
  counts as a refusal for the exit code.
- An import is all or nothing. A row of readings only matches a reading of its own kind, by its
  figure, and a plain row never matches a reading. A row in another currency, or a reading that's
  dated after today, refuses the import even if it would be skipped. A malformed row is named first,
  then one in another currency, and then a reading that's dated after today. Of several that are
  alike in that, the one nearest the top is named, whichever way up the sheet is taken.
- After `import`, the word `totals` or `left`, in any case, asks for readings if more follows it. So
  a file whose name begins with that word and a space needs quotes.
- A row is refused if its amount could be read in two ways: 42,195 or 1.500 between semicolons, or
  `1,200 words` between commas. But if there's a header, and it and every row have a third cell,
  that cell is always a note.
- A name is one or more words that aren't numbers or dates. Case doesn't matter, and its start will
  do, except for `erase`. Typed alone, a whole name opens its voyage even if it begins with a
  command, as `Quit smoking` does, or with `#`. Any other line that begins with `#` is passed over.
  A command's word wins over a name that's just that word, so such a name needs `show`. With quotes,
  a name can have `today` or `yesterday` in it, and it then needs them after any command.
- `show`, `chart`, `stone`, `forecast`, `storms`, `waves` and `entries`, however they're spelled,
  are refused if they're given a number or a date. `list`, `shore`, `compare`, `examples` and `help`
  ignore one.
- `zoom Novel storm 2` means `zoom Novel 2`, unless a voyage's whole name is Novel storm.
- If the words after `compare` can name two different voyages in several ways, a way with only whole
  names comes first, then one with a whole name and a start, and then the one whose first name is
  longest. A comma, `and`, `with` or `vs` between them is dropped, unless it's part of a whole name.
- A run opens on my voyage that was last begun or changed, in any run on that logbook. An accepted
  `new`, entry, reading, `import`, `amend`, `strike`, `goal`, `rhythm`, `abandon` or `raise` counts,
  even an import or an amendment that changes nothing. If that voyage was erased, or the logbook
  doesn't name one, the voyage with the latest entry is open, with abandoned ones last. A build from
  before this rule won't open a logbook that names one, and leaves it as it is.
- A build from before readings and rhythms won't open a logbook that has either, and leaves it as it
  is. The same goes for a build from before amendments were remembered, once one has changed an
  entry.
- No voyage is open after a refused line that would have opened one or that's no command at all, or
  once the open one is erased, so that later entries can't land in the wrong one. So after a slip
  such as `hepl`, or a pasted header row, the voyage has to be named again. The same goes for a line
  that could be a name, if the logbook can't be read just then.
- Examples are never saved, or counted with the user's own, and a voyage whose name begins with
  one's name hides it. Once the user has a voyage, a command only changes an example if it names it.
