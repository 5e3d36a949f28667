# Notes

## Rules that must always hold
1. Nothing that I log is lost or counted twice, and a command that's refused, or that only
   looks, changes nothing that's saved.
2. Narrowing the terminal never changes a sum or hides my worst setback, and good days never cancel
   that setback out of the picture.
3. Every wave, storm and cut comes from my own entries, and is as large as its scale says.
4. A disc's area follows its total, and my hardest stretch is cut deepest.
5. What I abandoned is still counted.
6. A forecast never promises landfall sooner than the pace that it names would bring it.
7. No calm holds a day after today.
8. The running total at each reading is the one that it set, whatever else I log, import, amend or
   strike, and in whatever order. No reading changes the amount of a plain entry.
9. A rhythm never changes a sum or hides a setback.
10. Amending touches only the entry that I name, which keeps its number and its kind. Every other
    keeps the date, figure and note that I gave it.
11. Importing a sheet again never counts an amended row twice, and never skips a row that no entry
    stands for.
12. A sheet of readings over several days gives the same entries, newest first or oldest first.
13. Wherever a command takes a name, a voyage's whole name means that voyage.

## Other rules
These are the ones that neither SPEC.md nor README.md gives.

### Entries
- An amount has at most three decimal places, and is never rounded. A goal can be at most a
  quadrillion. The logbook's limit ignores the amounts' signs, and counts a reading by its amount,
  and not by its figure.
- A new voyage with no unit is in the currency whose sign its goal bears, or else in "units".
- A plain entry that's dated after today is logged and counted, with a warning.
- Of several faults in an entry or an amendment, the first of these is named: how it's written, an
  entry number that the voyage lacks, a foreign sign, a reading's date, the seabed, and the limit.
- In `amend`, the entry's number is digits alone, perhaps after `#`. A reading that's already dated
  after today, as when the clock was set back, can be amended on the day that it has, with no
  warning.

### Imports
- An import is all or nothing. A row in another currency, or a reading that's dated after today,
  refuses it even if that row would be skipped. Faults are named in the same order as an entry's,
  and of several alike, the one nearest the top, whichever way up the sheet is taken.
- A row is refused if its amount could be read in two ways: 42,195 or 1.500 between semicolons, or
  `1,200 words` between commas. But if there's a header, and it and every row have a third cell,
  that cell is always a note.
- After `import`, the word `totals` or `left` can be in any case. With nothing after it, it's a
  file's name.

### Names and commands
- A name is one or more words that aren't numbers or dates. Case doesn't matter, and its start will
  do, except for `erase`. With quotes, a name can have `today` or `yesterday` in it, and it then
  needs them after any command.
- Typed alone, a whole name opens its voyage even if it begins with a command, as `Quit smoking`
  does, or with `#`. Any other line that begins with `#` is passed over.
- `zoom Novel storm 2` means `zoom Novel 2`, unless a voyage's whole name is Novel storm.
- If the words after `compare` can name two different voyages in several ways, a way with only whole
  names comes first, then one with a whole name and a start, and then the one whose first name is
  longest. A comma, `and`, `with` or `vs` between them is dropped, unless it's part of a whole name.
- `show`, `chart`, `stone`, `forecast`, `storms`, `waves` and `entries`, however they're spelled,
  are refused if they're given a number or a date. `list`, `shore`, `compare`, `examples` and `help`
  ignore one.
- Examples are never counted with my own voyages, and a voyage whose name begins with one's name
  hides it. Once I have a voyage, a command only changes an example if it names it.

### The open voyage
- The voyage that a run opens on is the one that was last begun or changed in any run on that
  logbook. An accepted `new`, entry, reading, `import`, `amend`, `strike`, `goal`, `rhythm`,
  `abandon` or `raise` counts, even an import or an amendment that changes nothing. If that voyage
  was erased, or the logbook doesn't name one, the voyage with the latest entry is open, with
  abandoned ones last.
- No voyage is open after a refused line that would have opened one or that's no command at all, or
  once the open one is erased, so that later entries can't land in the wrong one. So after a slip
  such as `hepl`, or a pasted header row, the voyage has to be named again. The same goes for a line
  that could be a name, if the logbook can't be read just then.

### A voyage's story
- Weeks run from Monday to Sunday. A reading that counts as 0 moves nothing, so it doesn't end a
  calm. A week that has a day after today still has its wave. A comparison's "Idle weeks" are those
  of the calms.
- A voyage with no entries has no story, so its chart doesn't tell its rhythm.
- Hard stretches are storms and calms. A week of great effort is a tall wave, and not a hardship.
- If the heaviest single entry isn't in the worst storm, the caption tells of it too.
- An arrived voyage can't be abandoned. But arrival isn't final, so a later setback, or a higher
  goal, puts it back to sea.

### Pictures
- Pictures are 20 to 1000 columns wide. Without a terminal, the width is COLUMNS, or else 80.
- When weeks don't fit, each wave covers several, and the legend says how many, and whether a last
  one is shorter.
- The raft's course ends at the total if that's more than the goal. Ground that was lost beyond its
  end isn't marked on it.
- A disc's area is that of its outline, which cuts never break. Its waves and cuts are on its own
  scale. A gash cuts away any wave in its path, so a stone with a storm says how far the tallest
  would reach.
- A disc's rim holds whole weeks, so the date at its top is the Monday of the first one.
- Shown alone, a stone with a ninth of the largest one's total or less is enlarged, and says so. On
  the shore, each beach has its own labeled scale, and a stone that's too small to draw is labeled a
  pebble. A wreck with a total of zero or less has no disc, but is listed and counted.

### The logbook's file
- A save that may or may not have happened counts as a refusal for the exit code.
- A logbook opens even if a voyage in it was abandoned on a day that `abandon` would refuse.
- An older build won't open a logbook that has something that it doesn't know of, and leaves it as
  it is. That can be the name of the voyage that was last changed, a reading, a rhythm, or what an
  entry held before an amendment changed it.
