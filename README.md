# What the Stone Cost

What the Stone Cost is a terminal program for keeping track of a long effort, such as writing a book
or paying off a debt. You give it a goal and dated amounts, and it draws the effort as a voyage
across the sea. Each week is a wave, idle spells are calms, and setbacks are storms.

When you reach the goal, the voyage is carved into a stone disc that stands beside your others. Time
runs clockwise around it, calms are flat notches, and storms are gashes. So two equal totals can
make very different stones.

```text
 SAGA ─────────────────────────────────────────────── 245 of 400 pages · at sea
                                              ⣦⡀                        ⣀⣤⣄⢀⣤⣄⡀
  ⢀⣀                                    ⢠⣴⣶⣦⡄ ⣿⣿⣦⡀                     ⠘⢡⠖⠻⡿⠓⢦⠙
 ⠰⣿⣿⣿⣦⣶⡄                                ⢻⣿⣤⣿⡟ ⡿⠿⠿⠛                        ⢰⠃
 ⣀⣼⣿⣯⣼⣿⣄                                ⢤⣬⣭⣥⣤⣤⣧⣤⣤⡤                     ⣀⣤⣶⣿⣶⣶⣤⣄
  Palau      ┬≈≈≈≈≈≈≈≈≈≈≈≈┬≈≈≈≈≈≈≈≈≈≈≈≈┬≈≈≈≈◆·······┬············┬        Yap
             0           100          200  245     300          400

                  ⣠⣶⣴⣿⣷⣴⣄                  ⣠⣶⣴⣿⣷⣴⣿⣷⣴⣄
                  ⠈⠉⠉⠉⠉⠉⠁                  ⠈⠉⠉⠉⠉⠉⠉⠉⠉⠁
     40┤             ⢀⠔                      ⢁⠄⢀⠔⠁
     32┤            ⠐⢁⠄                ⢀⡤⡀   ⠁ ⢀⠔⠁⠐                ⢰⡏⠂ ⣀
     24┤       ⣴⠢ ⣀⡀⠔⠁              ⢀⡤⡀⡸⡇    ⠁⠐⢁⠄⢀⠔             ⢠⡖⠄⡮⣇ ⡼⡇⠁⢀⣀
     16┤    ⣴⠢⢰⡻⡄⢰⣻⠈ ⣀              ⡼⣇ ⡯⣣ ⡰⣻⠑ ⠐⠁  ⠔ ⣠        ⢀⡀ ⡮⡣⣀⡯⡪⡲⡫⣣ ⡮⡇⠁
      8┤⢠⡻⣀⡸⡪⡳⡪⡪⡪⡫⡪⡣⡼⣺           ⡰⣆⣀⡯⡪⡫⡪⡪⡲⡫⡺⡄⢀⣤ ⢀⣀ ⢰⡻⡀      ⢠⡫⡣⡤⡫⡪⡪⡪⡪⡪⡪⡪⡫⡪⣇
      0┤⠊⠊⠊⠊⠊⠊⠊⠊⠊⠊⠊⠊⢪⣮⠗⠒⠒⠒⠒⠒⠒⠒⠒⠒⠒⠋⠊⠊⠊⠊⠊⠊⠊⠊⠊⠊⠊⢫⣮⣯⣯⣮⠏⠋⠊⠓⠒⠒⠒⠒⠒⠒⠊⠊⠊⠊⠊⠊⠊⠊⠊⠊⠊⠊⠊⠊⠊⠒⠒⠒⠒
     -8┤             ⠛                       ⢸⣿⡏⠹⣿
    -16┤                                     ⠘⣿
    -24┤                                      ⣿
    -32┤                                      ⠘
                     △ storm 1: -7            ▲ storm 2: -42
        ╵3 Aug 2026    ╵7 Sep      ╵5 Oct       ╵2 Nov      ╵30 Nov     ╵28 Dec

             ⣀⣤⣴⢶⣾⣿⣿⠛⣿⣿⣷⡶⣦⣤⣀                        ⣀⣤⣴⡖⣾⣿⣿⠛⣿⣿⡷⢲⣦⣤⣀
         ⢀⣤⣖⢻⣿⣿⣿⣼⣿⣿⣿⣶⣾⣿⣿⣧⣿⣿⣿⡟⣲⣤⡀                ⢀⣤⣶⣿⡱⣿⣿⣷⣿⣿⣿⣶⣿⣿⣿⣮⣿⢿⢏⣿⣶⣤⡀
       ⢀⣴⣿⣿⣿⣶⣿⣿⣿⣿⣿⣿⣿⣿⣿⣿⣿⣿⣿⣿⣿⣶⣿⣿⣿⣦⡀            ⢀⣴⣯⡹⣿⣿⣿⣿⡟⠻⣿⣿⣿⣿⣿⣿⣿⣿⣿⣿⣽⣾⣿⣏⣽⣦⡀
     ⢀⣴⣿⣷⣽⣿⣿⣿⣿⣿⣿⠿⣿⢓⠽⣿⣟⢻⡿⢋⠝⣿⢿⠻⣿⣿⣯⣾⣿⢦⡀        ⢀⡴⣿⣿⣿⣿⣿⣿⡿⠿⣇⢕⢜⡟⠹⣿⣷⣿⣿⣿⣿⣟⣿⣿⣿⣿⣿⣿⠟⣦⡀
    ⢀⡞⠿⣿⣿⣿⠿⣿⣿⢉⢝⢏⢔⢌⢕⢕⣿⢔⢅⢕⢕⢕⢕⢕⢵⣿⣿⣿⣿⣿⠿⢳⡀      ⢀⡞⠁⠈⠻⣿⣿⣿⣿⣷⣕⢝⢕⢕⢕⢕⣿⣿⡿⢕⢹⢏⢬⣿⣿⣿⣿⣿⣷⣿⡿⢳⡀
   ⢀⣾⣿⣷⣿⣿⣷⡐⢕⢜⢖⢕⢕⢕⢕⢕⢕⢌⢕⢕⢕⢕⢕⢕⢑⢍⠍⣻⣿⣿⣿⣾⣿⣷⡀    ⢀⣞⣀⣀  ⠙⠿⣿⣿⡍⢕⢕⢕⢕⢕⢕⠼⢄⢕⢕⢔⠕⠞⣿⣿⣿⣿⣿⡿⠋  ⢳⡀
   ⣼⠟⢿⣿⣿⣿⢋⢍⢗⢕⢕⢕⢕⢕⢕⢕⢕⢕⢕⢕⢕⢕⢕⢕⢕⢕⢙⠛⢿⣿⣻⣿⡿⠿⣧    ⣼⣿⣿⣿⣿⣿⣶⣦⣼⣿⣿⣷⣕⢕⢕⢕⢕⢕⢕⢕⢕⢕⢕⣵⣿⣿⣿⠿⠋     ⣧
  ⢠⣿⣿⣿⣿⣿⣿⣷⠕⢕⢕⢕⢕⢕⢕⡵⠓⠉⠉⠉⠓⢕⢕⢕⢕⢕⢕⢕⢅⢿⠿⣿⣿⣿⣿⣿⡄  ⢠⣷⣶⣿⣿⣿⣿⣿⣿⣿⣿⠟⢻⢉⢕⡵⠓⠉⠉⠉⠓⢕⢕⢭⣾⣿⣿⣷⣶⣶⣾⣿⣿⠁ ⢸⡄
  ⢸⡿⠿⣾⣿⣿⣿⣔⢕⢕⢕⢕⢕⢕⢵⠁     ⠈⣗⢕⢕⢕⢕⢕⢕⠕⣅⣼⣿⡿⠿⢿⡇  ⢸⡿⠿⣿⣿⣿⣿⣿⣿⣏⣝⢕⢕⢕⢵⠁     ⠈⡗⣼⣿⣿⣿⣿⣿⣿⣿⣿⣿  ⢸⡇
  ⢸⣷⣦⣿⣿⣿⡟⢝⢔⢕⢕⢕⢕⢕⢽⡀     ⢀⢗⢕⢕⢕⢕⢕⢕⢕⢝⠝⢿⣿⣶⣾⡇  ⢸⣷⣶⣿⣿⣿⣿⣿⣿⣿⣿⣯⣴⣵⠹⡀     ⢀⠇⣿⣿⣿⣿⣿⡿⣿⣿⣿⣿  ⢸⡇
  ⠘⣿⣿⣿⣿⣿⣿⢖⢇⢕⢕⢕⢕⢕⢕⢕⢤⣀⣀⣀⢤⢞⢕⢕⢕⢕⢕⢕⢕⠳⣷⣶⣿⣿⣿⣿⠃  ⠘⡿⠿⠛⢿⣿⣿⣿⣿⣿⣿⣷⣿⣿⣧⡑⢤⣀⣀⣀⢤⢞⢸⣿⣿⣿⣟⣿⣿⣿⣿⣿⡿  ⢸⠃
   ⢻⣶⣾⣿⣿⣇⣑⣑⢑⢕⢕⢕⢕⢕⢕⢕⢕⢕⢕⢕⢕⢕⢕⢕⢕⢕⢵⣵⣥⣿⢟⣟⣷⣶⡟    ⢻  ⠘⣿⣿⣿⡿⢿⣿⣿⣿⣿⣿⣷⡞⢸⢕⢕⢕⢕⢲⣿⣿⣿⣿⣿⣿⣿⣿⣿⠃  ⡟
   ⠈⢿⣿⡿⣿⣿⡟⢕⢕⢕⢑⢕⢕⢕⢕⢕⢕⢕⢕⢕⢕⢕⢕⢕⢧⣥⣼⣿⣿⣿⣿⢿⣿⡿⠁    ⠈⢧  ⠐⣿⣿⣿⣿⣾⣿⣿⣿⣿⡟ ⣟⢕⢕⢕⠝⣾⣿⣾⣿⣿⣿⣿⣿⣿⠃  ⡼⠁
    ⠈⢧⣶⣿⣿⣷⣷⣾⡏⠕⣵⣏⢕⢕⢑⢕⢕⢕⢕⢕⢕⠤⣑⣁⣿⣿⣿⣿⣿⣿⣶⡼⠁      ⠈⢧⡀ ⠈⢿⣿⣿⣿⣿⣿⣿⠟ ⢠⣷⣧⢕⢰⣡⣿⣿⣯⣿⣿⣿⣿⣿⠁ ⢀⡼⠁
     ⠈⠻⣿⡿⣻⣿⣿⣿⣿⣿⣿⣶⣷⣖⣡⣦⢕⠕⣶⣕⠕⣿⣿⣿⣿⣿⣟⢿⣿⠟⠁        ⠈⠳⣄  ⠙⢿⣿⣿⡿⠋  ⢸⣿⣿⣦⣿⣿⣿⣿⣿⣿⣿⣿⣿⣿⣿⣦⠞⠁
       ⠈⠻⣿⣿⣿⠿⣿⣿⣿⣿⣿⣿⣿⣿⣷⣵⣿⣿⣶⣿⣿⠿⣿⣯⣿⠟⠁            ⠈⠳⣄⣰⣿⣿⠟⠁   ⣼⣿⣿⣿⣿⣿⣿⣿⣿⣿⣿⣿⣏⣻⠟⠁
         ⠈⠛⠯⣼⣿⣿⣿⢛⣿⣿⣿⠿⣿⣿⣿⡟⣿⣿⣿⣧⠽⠛⠁                ⠈⠛⠿⣅⡀    ⣿⣿⠿⣿⣿⣿⢟⣿⣿⣎⣿⠿⠛⠁
             ⠉⠛⠻⠾⢿⣿⣿⣤⣿⣿⡿⠷⠟⠛⠉                        ⠉⠓⠲⠦⢤⣿⣿⣤⣿⣿⡿⠼⠟⠛⠉
 ⠉⠟⠋⠙⠋⠛⠛⠛⠛⠉⠋⠍⠛⠉⠉⠹⠍⠍⠛⠉⠋⠙⠋⠋⠙⠉⠉⠋⠉⠋⠋⠙⠙⠫⠙⠙⠛⠟⠉⠛⠋⠋⠋⠋⠉⠙⠉⠟⠛⠉⠋⠉⠉⠻⠻⠭⠉⠛⠋⠉⠙⠙⠉⠙⠉⠻⠙⠉⠉⠟⠏⠛⠋⠙⠉⠛⠻⠋
                 Almanac                                Odyssey
                400 pages                              400 pages
                no storm                                 ▲ -95
```

## Keeping a voyage
Build the program and start it. Your terminal needs a font with Braille characters.

    stet release -o out/stone
    out/stone

Then type these lines, which take a voyage from its start to its stone:

    new Novel 100 pages
    log 2026-03-02 40 a fine start
    log 2026-03-20 -15 cut the prologue
    log 30
    chart
    log 45
    stone

`new` begins a voyage with a name, a goal and a unit, and opens it. Each `log` adds an entry to the
open voyage, on the date that you give or else today, and an amount below zero is a setback. `chart`
draws the crossing so far, with the raft at 55 pages. The last entry reaches the goal, so the voyage
comes ashore and its stone is carved. `stone` shows it again whenever you like.

You can leave out `log`. A bare amount, such as `12` or `yesterday -3 a bad day`, is an entry. So is
a row that's pasted from a sheet, such as `2026-05-11,7,a note`.

If your entries are in a spreadsheet, `import FILE` logs a CSV file whose columns are a date, an
amount and an optional note. `amend` corrects a mistaken entry, and `strike` takes one out. `help`
lists all the commands, and `quit` leaves.

Each entry is saved at once in the logbook, which is stone-logbook.json in the current folder, or
the file that `--logbook FILE` names. The next run opens on the voyage that you last began or
changed. To open another, type its name, or put it right after a command, as in `log Novel 3`.

## Looking around
Until you have a voyage, the program opens on a made-up one, so you can try these at once:

    stone Odyssey
    zoom
    compare Almanac Odyssey
    forecast Saga
    shore

`zoom` looks into the worst storm, `forecast` reckons the day of landfall, and `shore` lines up
every stone. `waves`, `storms` and `entries` trace each mark to its entries. If you give up on a
voyage, `abandon` sends it to the seabed, where it's still counted, and `raise` brings it back.

The other options are `--width N`, `--today DATE` and `--color auto|always|off`. Commands can be
piped in, as in `echo shore | out/stone --width 120`. The exit code is then 1 if any was refused.
It's 2 if the program can't start, or can't read its input or write its output.

## Other spellings
Some commands have spellings that `help` doesn't list.

| Command | Also spelled |
|-|-|
| `log` | `add` |
| `raise` | `resume` |
| `show` | `open` |
| `chart` | `crossing` |
| `stone` | `disc` |
| `zoom` | `storm` |
| `forecast` | `landfall` |
| `waves` | `weeks` |
| `shore` | `seabed`, `stones` |
| `list` | `voyages` |
| `examples` | `example`, `demo`, `shore examples` |
| `help` | `?` |
| `quit` | `exit`, `q` |

A command's word, in any spelling, wins over a name that's just that word. So to open a voyage
that's called List, Resume or Demo, use `show`, as in `show Resume`.

## Readings and rhythm
If you have a word count or a balance, and not a change, log a reading. `total 1,200` says where the
total stood, and `left 8,735` says how much remained. Each takes a name, a date and a note as `log`
does, but can't be dated after today. Here is a debt that's kept from its statements:

    new Card 9,000 dollars
    rhythm 5
    left 2026-01-25 8,735
    left 2026-02-25 8,470
    left 2026-03-25 8,900 car repair
    entries

A reading counts as whatever brings the total there from the entries before it:

```text
 Entry  Date        Amount  Total  Reading     Note
    #1  2026-01-25    +265    265  left 8,735
    #2  2026-02-25    +265    530  left 8,470
    #3  2026-03-25    -430    100  left 8,900  car repair
```

Entries go by date, and within a day by number. So if you log, import, amend or strike an earlier
one, the next reading takes up the difference. **An entry that's logged after its own day's reading
adds to it,** so don't log what that reading already includes. A `left` reading is taken from the
goal as it stands when you log it, whatever its date, and no later `goal` moves it.

`import totals FILE` and `import left FILE` log each row of a CSV file as a reading, and skip those
that are logged already. If a plain file's name begins with one of those words, put it in quotes, as
in `import "left out.csv"`.

A sheet of readings whose first row is dated later than its last is taken from the bottom up, and
numbered so. Any other sheet, and every plain one, is taken from the top. **The program can't tell
the order of a sheet of one day,** so put that day's latest reading last.

`rhythm 5` says that you log about every five weeks. Fewer idle weeks in a row than that are then no
calm, and the forecast's recent pace covers four times as many. It can be from 1 to 52, and is 1
until you set it.

## Putting an entry right
`amend [NAME] N [DATE] AMOUNT [NOTE]` corrects entry N, which you can also write as `#N`. `entries`
lists the numbers. What follows N is read and refused as it is for `log`, but a date or a note that
you leave out stays as it was:

    amend 2 9
    amend #3 -7 cut the prologue
    amend Novel 1 2026-05-12 12

The entry keeps its number, and takes its place by date and then by number. A note can be replaced,
but to be rid of one, `strike` the entry and log it again.

A reading stays a reading of its own kind, with AMOUNT as its new figure, and can't be moved to
after today. A `left` reading keeps the goal that it was first logged under.

## Importing a sheet again
An import skips the rows that your entries stand for, so you can import a sheet again once it has
grown. An entry matches a row whose date, figure and note it holds now, or held before any of its
amendments. A plain row only matches a plain entry, and a row of readings only a reading of its own
kind. Each entry stands for one row at most, and as many rows are skipped as can be paired so. If
that leaves a choice, the rows that are taken first are skipped.

This goes only by what entries have held, and not by which sheet they came from, so it has limits:
- A struck entry matches nothing, so its row comes back unless you take it out of the sheet.
- A row that you change in the sheet is a new row, unless you amend its entry to agree.
- If a sheet has both an entry's old row and its new one, that entry stands for just one of them,
  and the other is logged.
- A row of another sheet can be skipped if it's just like one that an entry holds or held, even an
  entry that you typed.
- An older logbook still opens, but what was amended before amendments were remembered can't be
  known. Such an entry doesn't match its old row, so put that row right in the sheet.

## Entries that are refused
A typed entry is refused in two cases where part of its amount or its date could be taken for the
note. A bare number here is digits, perhaps with commas or points.
- The word right after the amount is a bare number, as in `log 1 200`.
- The amount is digits alone, from 1 to 31, and is followed by a month and a bare number, as in
  `log 3 Jan 2026 40`. A month is its English name or the first three letters, in any case.

Nothing else is caught, so `log 3 Sept 2026 40` logs 3 today, with the rest as its note. To begin a
note with a number, put the date between the amount and the note, as in `log 3 today 200 words`.

Nothing is ever converted. If a voyage's unit is `dollars`, `euros` or `pounds`, in any case, an
entry, a row or a goal that bears one of the other two signs ($, € or £) is refused. With any other
unit, the sign is ignored.

## What's proved
A proof holds for every input, where a test only tries some. The proofs here cover how the logbook
changes, and the numbers behind the pictures. They begin once your command has been read, and end
before anything is drawn or saved.

**Your entries are safe.**
- Logging adds just the entries that you gave, and leaves the others as they were. Striking takes
  out just the ones that you numbered.
- An import skips a row only if an entry of the same kind holds it or once did, and each entry
  stands for one row at most. It skips as many rows as it can that way, and logs all the rest.
- Amending changes only the entry that you name, and only in what you gave. The entry keeps its
  number and its kind, a reading keeps its goal, and an import still knows its old rows.
- Abandoning a voyage keeps every entry, and only a voyage with no entries can be erased.
- A change touches only the voyage that it's for, and a voyage that refuses one is left as it was.
- The logbook remembers which voyage you last began or changed, until you erase that one.
- The logbook is the only file that the program changes, and a command saves it at most once. A
  command that only looks, or that changes a made-up voyage, doesn't save it at all.

**A change is refused just when it should be.**
- A voyage in one currency refuses an entry, an amendment, a row or a goal that bears another's
  sign. Finding the sign is only tested, and in `log 50 €` it's taken for the note.
- A reading can't be logged on a day after today, or moved to one.
- A voyage on the seabed takes no entries and no amendments.
- A voyage can't be abandoned on a day after today, or before an entry that's dated today or
  earlier. One that's at sea can always be abandoned today.
- A voyage accepts every change that the rules allow, unless it has run out of entry numbers. The
  limit of a quadrillion, or a save that fails, can still refuse the change after that.

**The sums, storms and calms come from your entries.**
- A voyage's total is the sum of its entries. Unless you've abandoned it, it has arrived just when
  that total is at or above its goal.
- A plain entry counts as just what you gave. At each reading, the running total is the one that the
  reading set, whatever else you've logged. A reading keeps the goal that stood when you logged it.
- Entries go by date, and within a day by number, unless the file's numbers were put out of order by
  hand.
- Every setback is in a storm, and setbacks at most a week apart are in the same one. A storm's loss
  is all that its days lost, whatever was won meanwhile. The worst storm is the one that lost most,
  or the earliest if they tie.
- A voyage lasts from its first entry to the day that it ended, or to today if it's at sea. If it
  has a later entry than that, it lasts until that entry.
- A calm is a run of the voyage's whole weeks in which nothing moved. It's at least as long as the
  rhythm, and has no day after today.
- Setting a rhythm only drops the calms that are shorter than it. The other calms, the entries, the
  total, the storms, the voyage's days and how it ended all stay as they were.

**No width loses a gain or hides a setback.**
- At any width, the waves of a chart, a disc or a comparison take in every entry of the voyage, and
  those of a zoom take in every entry of its days.
- A wave holds just its own days' gains and losses, and keeps the two apart. So good days can't
  cancel a setback out of it.
- A chart's waves fit the page. In a comparison, a wave covers as many weeks in one sea as in the
  other.
- A scale has room for the amounts that it's made for. It measures a wave to within a dot, and the
  raft's place to within a column, and it never rounds a loss to nothing.
- The raft is at the end of its course just when the total has reached the goal. Until then, the end
  of the course stands for the goal.

**A stone's size and cuts are true to scale.**
- A disc's area is in proportion to its total, rounded down, on a scale that's set by the largest
  stone in the same unit. A stone that's enlarged to twice its width gets four times the area.
- Each calm and each storm makes one cut. A storm's depth follows its loss on the scale that the
  caption gives, and any storm is cut deeper than any calm.
- Nothing is cut deeper than the worst storm, which reaches the hole if it took at least a tenth of
  the total.
- On the shore, each unit has a beach with all of its voyages and no others. The beach's sums count
  each voyage once, as ashore, on the seabed or at sea.

**A forecast promises no more than its pace.**
- Each pace comes from the voyage's own entries. It takes all of them, or those of the last weeks,
  or just the gains for "with no more storms".
- Landfall is the first day on which that pace would cover what remains.
- The last weeks end today, and landfall is counted from today. But if an entry is dated after
  today, both go by the latest entry's day.
- The amount that's given for a week is rounded up, by less than 0.01.

## What's only tested
- The pictures are tested to measure the right amounts on the right scale, and to show those
  numbers. The tests read back every wave, trough and date of a chart, a zoom and a comparison at
  many widths. They also read a disc's area, waves, cuts and dates, the raft's course, and the
  forecast's lines, dates, letters and worst setback.
- The sums in captions and tables are tested, and so is the wording of receipts and warnings. That
  includes which readings are said to count differently.
- The reading of commands, amounts, currency signs and CSV files is tested. So is refusing an entry
  that could be read in two ways, or a number or a date that a view has no use for.
- Tests check which refusal comes first, and which line or entry it names.
- Tests check which voyage is open, and which voyage a name means, yours or a made-up one. They give
  each command names that overlap, or that have `#`, `storm` or `and` in them. They also compare
  several runs in a row with a plain model, down to each saved entry.
- Tests check that every idle week is found, which day a voyage is said to have arrived or sunk on,
  and which names or units count as the same.
- The order in which an import takes and numbers its rows is tested, and that decides between one
  day's readings. So is the rule that it skips the earliest rows when it has a choice.
- Saving and loading are tested with crashes, and with several terminals at once. A refusal leaves
  the file as it was, or else, if the disk failed late in the save, says that it may have been
  saved.

## What's checked as it runs
So that no sum can overflow, a logbook's amounts can't come to more than a quadrillion. That's
checked whenever the logbook is read or changed, and the check is proved to refuse just the logbooks
that are over the limit.

It isn't proved that the program never crashes. But a script puts 100,000 entries, and amounts near
that limit, through every view. It also puts 200,000 readings through an import, a strike, an
amendment, a chart and a forecast.

To run the proofs and the tests, use `stet prove` and `stet test --scripts`. The tests of the whole
program are in src/scenes, with a file for each subject, and the rest are beside their modules.
