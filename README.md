# What the Stone Cost

A terminal tool that draws a long effort as a sea crossing, and on arrival carves it into a stone
disc. Each week is a wave, idle spells are flat water, and setbacks are storms. On the disc, time
runs clockwise, calms are flat notches and storms are gashes.

```text
 SAGA ─────────────────────────────────────────────── 245 of 400 pages · at sea
                                              ⣦⡀                        ⣀⣤⣄⢀⣤⣄⡀
  ⢀⣀                                    ⢠⣴⣶⣦⡄ ⣿⣿⣦⡀                     ⠘⢡⠖⠻⡿⠓⢦⠙
 ⠰⣿⣿⣿⣦⣶⡄                                ⢻⣿⣤⣿⡟ ⡿⠿⠿⠛                        ⢰⠃
 ⣀⣼⣿⣯⣼⣿⣄                                ⢤⣬⣭⣥⣤⣤⣧⣤⣤⡤                     ⣀⣤⣶⣿⣶⣶⣤⣄
  Palau      ┬≈≈≈≈≈≈≈≈≈≈≈≈┬≈≈≈≈≈≈≈≈≈≈≈≈┬≈≈≈≈◆·······┬············┬        Yap
             0           100          200  245     300          400

                  ⣠⣶⣴⣿⣷⣴⣄                  ⣠⣶⣴⣿⣷⣴⣿⣷⣴⣄
                  ⠈⠉⠉⠉⠉⠉⠁                  ⠈⠉⠉⠉⠉⠉⠉⠉⠉⠁
     40┤             ⢀⠔                      ⢁⠄⢀⠔⠁
     32┤            ⠐⢁⠄                ⢀⡤⡀   ⠁ ⢀⠔⠁⠐                ⢰⡏⠂ ⣀
     24┤       ⣴⠢ ⣀⡀⠔⠁              ⢀⡤⡀⡸⡇    ⠁⠐⢁⠄⢀⠔             ⢠⡖⠄⡮⣇ ⡼⡇⠁⢀⣀
     16┤    ⣴⠢⢰⡻⡄⢰⣻⠈ ⣀              ⡼⣇ ⡯⣣ ⡰⣻⠑ ⠐⠁  ⠔ ⣠        ⢀⡀ ⡮⡣⣀⡯⡪⡲⡫⣣ ⡮⡇⠁
      8┤⢠⡻⣀⡸⡪⡳⡪⡪⡪⡫⡪⡣⡼⣺           ⡰⣆⣀⡯⡪⡫⡪⡪⡲⡫⡺⡄⢀⣤ ⢀⣀ ⢰⡻⡀      ⢠⡫⡣⡤⡫⡪⡪⡪⡪⡪⡪⡪⡫⡪⣇
      0┤⠊⠊⠊⠊⠊⠊⠊⠊⠊⠊⠊⠊⢪⣮⠗⠒⠒⠒⠒⠒⠒⠒⠒⠒⠒⠋⠊⠊⠊⠊⠊⠊⠊⠊⠊⠊⠊⢫⣮⣯⣯⣮⠏⠋⠊⠓⠒⠒⠒⠒⠒⠒⠊⠊⠊⠊⠊⠊⠊⠊⠊⠊⠊⠊⠊⠊⠊⠒⠒⠒⠒
     -8┤             ⠛                       ⢸⣿⡏⠹⣿
    -16┤                                     ⠘⣿
    -24┤                                      ⣿
    -32┤                                      ⠘
                     △ storm 1: -7            ▲ storm 2: -42
        ╵3 Aug 2026    ╵7 Sep      ╵5 Oct       ╵2 Nov      ╵30 Nov     ╵28 Dec

             ⣀⣤⣴⢶⣾⣿⣿⠛⣿⣿⣷⡶⣦⣤⣀                        ⣀⣤⣴⡖⣾⣿⣿⠛⣿⣿⡷⢲⣦⣤⣀
         ⢀⣤⣖⢻⣿⣿⣿⣼⣿⣿⣿⣶⣾⣿⣿⣧⣿⣿⣿⡟⣲⣤⡀                ⢀⣤⣶⣿⡱⣿⣿⣷⣿⣿⣿⣶⣿⣿⣿⣮⣿⢿⢏⣿⣶⣤⡀
       ⢀⣴⣿⣿⣿⣶⣿⣿⣿⣿⣿⣿⣿⣿⣿⣿⣿⣿⣿⣿⣿⣶⣿⣿⣿⣦⡀            ⢀⣴⣯⡹⣿⣿⣿⣿⡟⠻⣿⣿⣿⣿⣿⣿⣿⣿⣿⣿⣽⣾⣿⣏⣽⣦⡀
     ⢀⣴⣿⣷⣽⣿⣿⣿⣿⣿⣿⠿⣿⢓⠽⣿⣟⢻⡿⢋⠝⣿⢿⠻⣿⣿⣯⣾⣿⢦⡀        ⢀⡴⣿⣿⣿⣿⣿⣿⡿⠿⣇⢕⢜⡟⠹⣿⣷⣿⣿⣿⣿⣟⣿⣿⣿⣿⣿⣿⠟⣦⡀
    ⢀⡞⠿⣿⣿⣿⠿⣿⣿⢉⢝⢏⢔⢌⢕⢕⣿⢔⢅⢕⢕⢕⢕⢕⢵⣿⣿⣿⣿⣿⠿⢳⡀      ⢀⡞⠁⠈⠻⣿⣿⣿⣿⣷⣕⢝⢕⢕⢕⢕⣿⣿⡿⢕⢹⢏⢬⣿⣿⣿⣿⣿⣷⣿⡿⢳⡀
   ⢀⣾⣿⣷⣿⣿⣷⡐⢕⢜⢖⢕⢕⢕⢕⢕⢕⢌⢕⢕⢕⢕⢕⢕⢑⢍⠍⣻⣿⣿⣿⣾⣿⣷⡀    ⢀⣞⣀⣀  ⠙⠿⣿⣿⡍⢕⢕⢕⢕⢕⢕⠼⢄⢕⢕⢔⠕⠞⣿⣿⣿⣿⣿⡿⠋  ⢳⡀
   ⣼⠟⢿⣿⣿⣿⢋⢍⢗⢕⢕⢕⢕⢕⢕⢕⢕⢕⢕⢕⢕⢕⢕⢕⢕⢕⢙⠛⢿⣿⣻⣿⡿⠿⣧    ⣼⣿⣿⣿⣿⣿⣶⣦⣼⣿⣿⣷⣕⢕⢕⢕⢕⢕⢕⢕⢕⢕⢕⣵⣿⣿⣿⠿⠋     ⣧
  ⢠⣿⣿⣿⣿⣿⣿⣷⠕⢕⢕⢕⢕⢕⢕⡵⠓⠉⠉⠉⠓⢕⢕⢕⢕⢕⢕⢕⢅⢿⠿⣿⣿⣿⣿⣿⡄  ⢠⣷⣶⣿⣿⣿⣿⣿⣿⣿⣿⠟⢻⢉⢕⡵⠓⠉⠉⠉⠓⢕⢕⢭⣾⣿⣿⣷⣶⣶⣾⣿⣿⠁ ⢸⡄
  ⢸⡿⠿⣾⣿⣿⣿⣔⢕⢕⢕⢕⢕⢕⢵⠁     ⠈⣗⢕⢕⢕⢕⢕⢕⠕⣅⣼⣿⡿⠿⢿⡇  ⢸⡿⠿⣿⣿⣿⣿⣿⣿⣏⣝⢕⢕⢕⢵⠁     ⠈⡗⣼⣿⣿⣿⣿⣿⣿⣿⣿⣿  ⢸⡇
  ⢸⣷⣦⣿⣿⣿⡟⢝⢔⢕⢕⢕⢕⢕⢽⡀     ⢀⢗⢕⢕⢕⢕⢕⢕⢕⢝⠝⢿⣿⣶⣾⡇  ⢸⣷⣶⣿⣿⣿⣿⣿⣿⣿⣿⣯⣴⣵⠹⡀     ⢀⠇⣿⣿⣿⣿⣿⡿⣿⣿⣿⣿  ⢸⡇
  ⠘⣿⣿⣿⣿⣿⣿⢖⢇⢕⢕⢕⢕⢕⢕⢕⢤⣀⣀⣀⢤⢞⢕⢕⢕⢕⢕⢕⢕⠳⣷⣶⣿⣿⣿⣿⠃  ⠘⡿⠿⠛⢿⣿⣿⣿⣿⣿⣿⣷⣿⣿⣧⡑⢤⣀⣀⣀⢤⢞⢸⣿⣿⣿⣟⣿⣿⣿⣿⣿⡿  ⢸⠃
   ⢻⣶⣾⣿⣿⣇⣑⣑⢑⢕⢕⢕⢕⢕⢕⢕⢕⢕⢕⢕⢕⢕⢕⢕⢕⢕⢵⣵⣥⣿⢟⣟⣷⣶⡟    ⢻  ⠘⣿⣿⣿⡿⢿⣿⣿⣿⣿⣿⣷⡞⢸⢕⢕⢕⢕⢲⣿⣿⣿⣿⣿⣿⣿⣿⣿⠃  ⡟
   ⠈⢿⣿⡿⣿⣿⡟⢕⢕⢕⢑⢕⢕⢕⢕⢕⢕⢕⢕⢕⢕⢕⢕⢕⢧⣥⣼⣿⣿⣿⣿⢿⣿⡿⠁    ⠈⢧  ⠐⣿⣿⣿⣿⣾⣿⣿⣿⣿⡟ ⣟⢕⢕⢕⠝⣾⣿⣾⣿⣿⣿⣿⣿⣿⠃  ⡼⠁
    ⠈⢧⣶⣿⣿⣷⣷⣾⡏⠕⣵⣏⢕⢕⢑⢕⢕⢕⢕⢕⢕⠤⣑⣁⣿⣿⣿⣿⣿⣿⣶⡼⠁      ⠈⢧⡀ ⠈⢿⣿⣿⣿⣿⣿⣿⠟ ⢠⣷⣧⢕⢰⣡⣿⣿⣯⣿⣿⣿⣿⣿⠁ ⢀⡼⠁
     ⠈⠻⣿⡿⣻⣿⣿⣿⣿⣿⣿⣶⣷⣖⣡⣦⢕⠕⣶⣕⠕⣿⣿⣿⣿⣿⣟⢿⣿⠟⠁        ⠈⠳⣄  ⠙⢿⣿⣿⡿⠋  ⢸⣿⣿⣦⣿⣿⣿⣿⣿⣿⣿⣿⣿⣿⣿⣦⠞⠁
       ⠈⠻⣿⣿⣿⠿⣿⣿⣿⣿⣿⣿⣿⣿⣷⣵⣿⣿⣶⣿⣿⠿⣿⣯⣿⠟⠁            ⠈⠳⣄⣰⣿⣿⠟⠁   ⣼⣿⣿⣿⣿⣿⣿⣿⣿⣿⣿⣿⣏⣻⠟⠁
         ⠈⠛⠯⣼⣿⣿⣿⢛⣿⣿⣿⠿⣿⣿⣿⡟⣿⣿⣿⣧⠽⠛⠁                ⠈⠛⠿⣅⡀    ⣿⣿⠿⣿⣿⣿⢟⣿⣿⣎⣿⠿⠛⠁
             ⠉⠛⠻⠾⢿⣿⣿⣤⣿⣿⡿⠷⠟⠛⠉                        ⠉⠓⠲⠦⢤⣿⣿⣤⣿⣿⡿⠼⠟⠛⠉
 ⠉⠟⠋⠙⠋⠛⠛⠛⠛⠉⠋⠍⠛⠉⠉⠹⠍⠍⠛⠉⠋⠙⠋⠋⠙⠉⠉⠋⠉⠋⠋⠙⠙⠫⠙⠙⠛⠟⠉⠛⠋⠋⠋⠋⠉⠙⠉⠟⠛⠉⠋⠉⠉⠻⠻⠭⠉⠛⠋⠉⠙⠙⠉⠙⠉⠻⠙⠉⠉⠟⠏⠛⠋⠙⠉⠛⠻⠋
                 Almanac                                Odyssey
                400 pages                              400 pages
                no storm                                 ▲ -95
```

## Running it
Build it with `stet release -o out/stone`, and run `out/stone`. It needs a font with Braille
characters. It opens on a made-up voyage, so you can try these at once:

    stone Odyssey
    zoom
    compare Almanac Odyssey
    forecast Saga
    shore

To keep your own, where an amount below zero is a setback:

    new Novel 100 pages
    log 2026-11-02 40 a fine start
    log 2026-11-20 -15 cut the prologue
    log 30
    chart
    log 45

A typed entry is refused in two cases where part of its amount or its date could be taken for the
note. A bare number here is digits, perhaps with commas or points.
- The word right after the amount is a bare number, as in `log 1 200`.
- The amount is digits alone, from 1 to 31, and is followed by a month and a bare number, as in
  `log 3 Jan 2026 40`. A month is its English name or the first three letters, in any case.

Nothing else is caught, so `log 3 Sept 2026 40` logs 3 today, with the rest as its note. To begin a
note with a number, put the date between the amount and the note, as in `log 3 today 200 words`.

Nothing is ever converted. If a voyage's unit is `dollars`, `euros` or `pounds`, in any case, an
entry, a row or a goal that bears one of the other two signs ($, € or £) is refused. With any other
unit, the sign is ignored.

`import FILE` logs a CSV file of date, amount and an optional note. `waves`, `storms` and `entries`
trace each mark to its entries, `abandon` sends a voyage to the seabed, and `help` lists the rest.

Each entry is saved at once in stone-logbook.json, in the current folder, or in the file that
`--logbook FILE` names. The next run opens on the voyage that you last began or changed.

The other options are `--width N`, `--today DATE` and `--color auto|always|off`. Commands can be
piped in, as in `echo shore | out/stone --width 120`. The exit code is then 1 if any was refused.
It's 2 if the program can't start, or can't read its input or write its output.

## Readings and rhythm
If you have a word count or a balance, and not a change, log a reading. `total 1,200` says where the
total stood, and `left 8,735` says how much remained. Each takes a name, a date and a note as `log`
does, but can't be dated after today. Here is a debt that's kept from its statements:

    new Card 9,000 dollars
    rhythm 5
    left 2026-01-25 8,735
    left 2026-02-25 8,470
    left 2026-03-25 8,900 car repair
    entries

A reading counts as whatever brings the total there from the entries before it:

```text
 Entry  Date        Amount  Total  Reading     Note
    #1  2026-01-25    +265    265  left 8,735
    #2  2026-02-25    +265    530  left 8,470
    #3  2026-03-25    -430    100  left 8,900  car repair
```

Entries go by date, and within a day by number. So if you log, import, amend or strike an earlier
one, the next reading takes up the difference. **An entry that's logged after its own day's reading
adds to it,** so don't log what that reading already includes. A `left` reading is taken from the
goal as it stands when you log it, and no later `goal` moves it.

`import totals FILE` and `import left FILE` log each row of a CSV file as a reading, and skip those
that are logged already. If a plain file's name begins with one of those words, put it in quotes, as
in `import "left out.csv"`.

A sheet of readings whose first row is dated later than its last is taken from the bottom up, and
numbered so. Any other sheet, and every plain one, is taken from the top. **The program can't tell
the order of a sheet of one day,** so put that day's latest reading last.

`rhythm 5` says that you log about every five weeks. Fewer idle weeks in a row than that are then no
calm, and the forecast's recent pace covers four times as many. It can be from 1 to 52, and is 1
until you set it.

## Putting an entry right
`amend [NAME] N [DATE] AMOUNT [NOTE]` corrects entry N, which you can also write as `#N`. `entries`
lists the numbers. What follows N is read and refused as it is for `log`, but a date or a note that
you leave out stays as it was:

    amend 2 9
    amend #3 -7 cut the prologue
    amend Novel 1 2026-05-12 12

The entry keeps its number, and takes its place by date and then by number. A note can be replaced,
but to be rid of one, `strike` the entry and log it again.

A reading stays a reading of its own kind, with AMOUNT as its new figure, and can't be moved to
after today. A `left` reading keeps the goal that it was first logged under.

## Importing a sheet again
An import skips the rows that your entries stand for, so you can import a sheet again once it has
grown. An entry matches a row whose date, figure and note it holds now, or held before any of its
amendments. Each entry stands for one row at most, and as many rows are skipped as can be paired so.
If that leaves a choice, the rows that are taken first are skipped.

This goes only by what entries have held, and not by which sheet they came from, so it has limits:
- A struck entry matches nothing, so its row comes back unless you take it out of the sheet.
- A row that you change in the sheet is a new row, unless you amend its entry to agree.
- If a sheet has both an entry's old row and its new one, that entry stands for just one of them,
  and the other is logged.
- A row of another sheet can be skipped if it's just like one that an entry holds or held, even an
  entry that you typed.
- An older logbook still opens, but what was amended before amendments were remembered can't be
  known. Such an entry doesn't match its old row, so put that row right in the sheet.

## What's proved
The proofs cover the logbook's changes and the numbers behind the pictures. They start once a
command has been read, and stop before anything is drawn or written out.

**The logbook**
- Logging adds just the entries that it's given, and leaves the old ones as they were. Striking
  takes out just the numbers named.
- An import skips a row only for an entry of its own that has held that row's kind, date, figure and
  note. No other pairing would skip more rows, and the rest are all logged.
- Amending touches only the entry that's named. That one gets the figure, and any date or note, that
  it's given, and keeps the rest: its number, its kind and a reading's goal. It goes on matching
  each row that it has held. A reading is never moved to after today, and nothing is amended on the
  seabed.
- A change touches only the voyage that's named. The voyage accepts it whenever the rules allow,
  unless entry numbers run out, and is left as it was if it refuses. The quadrillion limit or a failed
  save can still refuse it after that.
- Abandoning keeps every entry, and only an empty voyage can be erased.
- The logbook names the voyage that was last begun or changed, until that one is erased.
- An amount with one currency's sign is refused by a voyage in another, as an entry, an amendment, a
  row or a goal. Finding the sign is only tested, and in `log 50 €` it's taken for the note.
- A new reading that's dated after today is refused. One that's logged keeps the goal that stood at the
  time.
- A voyage is never abandoned on a day after today, or before an entry that's dated today or
  earlier. One that's at sea can always be abandoned today.
- No file is changed except by updating the logbook, which a command does at most once. One that
  only looks, or that changes an example, never does.

**A voyage**
- Its total is the sum of its entries. Unless it's abandoned, it has arrived just when that total is
  at or above its goal.
- The running total at each reading is the one that it set, whatever else is in the logbook, and a
  plain entry counts as just what was given. Entries go by date, and within a day by number, unless
  the file's numbers were put out of order by hand.
- Setbacks at most a week apart are one storm, and each storm's loss is that of its own days.
  Together they hold every setback. The worst lost most, and is the earliest of any that tie.
- Its days run from its first entry to the day that it ended, or to today if it's at sea. If its last
  entry is later than that, they run on to that entry.
- A calm is whole weeks of those days, nothing moved during it, and it holds no day after today. It's
  at least as long as the rhythm.
- A rhythm leaves the entries, the total, the storms, the days and the fate as they were. It drops
  just the calms that are shorter than itself, and keeps the others whole.

**Waves**
- At any width, the waves of a chart, a disc or a comparison take in all of the voyage's entries,
  and a zoom's take in all of its days'. Each holds just its own days' gains and losses, kept apart,
  so the wave that holds a setback has lost at least that much.
- A chart's waves fit the page, and a comparison's two seas get waves of the same length.
- A scale has room for the amounts that it's made for. It measures a wave to within a dot, and a
  place on the raft's course to within a column. No loss rounds to nothing.
- The raft is at the end of its course just when its total has reached the goal, and until then the
  goal is that end.

**Stones**
- A disc's area is in proportion to its total, rounded down. The largest stone, which sets the scale,
  is found among those of the same unit. A stone that's enlarged to twice its width gets four times
  the area, and so on.
- Each calm and each storm has one cut. A storm's depth follows its whole loss on the stated scale,
  and is deeper than a calm's. Nothing is deeper than the worst storm, which reaches the hole if it
  took at least a tenth of the total.
- Each unit's beach has all of its voyages and no others, and its tally counts each once: ashore, on
  the seabed or at sea.

**Forecasts**
- Each pace comes from the voyage's own entries: all of them, those of its last weeks, or just its
  gains for "with no more storms". Its landfall is the first day on which that pace covers what
  remains.
- The last weeks end today, and landfall is reckoned from today. But if any entry is dated after
  today, both go by the latest entry's day.
- The amount for a week is rounded up, by less than 0.01.

## What's only tested
- That each picture measures the right amounts on the right scale, and shows those numbers. The tests
  read the dots and labels back: every wave, trough and date of a chart, a zoom and a comparison at
  many widths; a disc's area, waves, cuts and dates, and where on the rim a day falls; the raft's
  course; and the forecast's lines, dates, letters and worst setback.
- That the captions and tables give the right sums.
- Reading commands, amounts, their signs and CSV, and refusing an entry that could be read in two
  ways, or a number or a date that a view has no use for.
- Choosing the voyage that a run opens on, and the voyage and the book that a command means. Several
  runs in a row are compared with a plain model, down to each saved entry. Names that overlap, or
  that have `#`, `storm` or `and` in them, are given to each command that takes one.
- Receipts and their warnings, which refusal comes first and which line or entry it names, and which
  readings are said to count differently.
- That every idle week is found, which day a voyage is shown to have arrived or sunk on, and which
  names or units count as the same.
- The order in which an import takes and numbers its rows, which decides between one day's readings,
  and that it skips the earliest rows when it has a choice.
- Saving and loading, with crashes and with several terminals at once. A refusal leaves the file as
  it was, or else, if the disk failed late in the save, says that it may have been saved.

## What's checked as it runs
The limit that keeps sums from overflowing is checked whenever the logbook is read or changed. The
check is proved to refuse just the logbooks that are over it. It isn't proved that nothing panics,
but a script puts 100,000 entries and amounts near that limit through every view, and 200,000
readings through an import, a strike, an amendment, a chart and a forecast.
