# What the Stone Cost

A terminal tool that draws a long effort as a sea crossing, and on arrival carves it into a stone
disc. Each week is a wave, idle spells are flat water, and setbacks are storms. On the disc, time
runs clockwise, calms are flat notches and storms are gashes.

```text
 SAGA ─────────────────────────────────────────────── 245 of 400 pages · at sea
                                              ⣦⡀                        ⣀⣤⣄⢀⣤⣄⡀
  ⢀⣀                                    ⢠⣴⣶⣦⡄ ⣿⣿⣦⡀                     ⠘⢡⠖⠻⡿⠓⢦⠙
 ⠰⣿⣿⣿⣦⣶⡄                                ⢻⣿⣤⣿⡟ ⡿⠿⠿⠛                        ⢰⠃
 ⣀⣼⣿⣯⣼⣿⣄                                ⢤⣬⣭⣥⣤⣤⣧⣤⣤⡤                     ⣀⣤⣶⣿⣶⣶⣤⣄
  Palau      ┬≈≈≈≈≈≈≈≈≈≈≈≈┬≈≈≈≈≈≈≈≈≈≈≈≈┬≈≈≈≈◆·······┬············┬        Yap
             0           100          200  245     300          400

                  ⣠⣶⣴⣿⣷⣴⣄                  ⣠⣶⣴⣿⣷⣴⣿⣷⣴⣄
                  ⠈⠉⠉⠉⠉⠉⠁                  ⠈⠉⠉⠉⠉⠉⠉⠉⠉⠁
     40┤             ⢀⠔                      ⢁⠄⢀⠔⠁
     32┤            ⠐⢁⠄                ⢀⡤⡀   ⠁ ⢀⠔⠁⠐                ⢰⡏⠂ ⣀
     24┤       ⣴⠢ ⣀⡀⠔⠁              ⢀⡤⡀⡸⡇    ⠁⠐⢁⠄⢀⠔             ⢠⡖⠄⡮⣇ ⡼⡇⠁⢀⣀
     16┤    ⣴⠢⢰⡻⡄⢰⣻⠈ ⣀              ⡼⣇ ⡯⣣ ⡰⣻⠑ ⠐⠁  ⠔ ⣠        ⢀⡀ ⡮⡣⣀⡯⡪⡲⡫⣣ ⡮⡇⠁
      8┤⢠⡻⣀⡸⡪⡳⡪⡪⡪⡫⡪⡣⡼⣺           ⡰⣆⣀⡯⡪⡫⡪⡪⡲⡫⡺⡄⢀⣤ ⢀⣀ ⢰⡻⡀      ⢠⡫⡣⡤⡫⡪⡪⡪⡪⡪⡪⡪⡫⡪⣇
      0┤⠊⠊⠊⠊⠊⠊⠊⠊⠊⠊⠊⠊⢪⣮⠗⠒⠒⠒⠒⠒⠒⠒⠒⠒⠒⠋⠊⠊⠊⠊⠊⠊⠊⠊⠊⠊⠊⢫⣮⣯⣯⣮⠏⠋⠊⠓⠒⠒⠒⠒⠒⠒⠊⠊⠊⠊⠊⠊⠊⠊⠊⠊⠊⠊⠊⠊⠊⠒⠒⠒⠒
     -8┤             ⠛                       ⢸⣿⡏⠹⣿
    -16┤                                     ⠘⣿
    -24┤                                      ⣿
    -32┤                                      ⠘
                     △ storm 1: -7            ▲ storm 2: -42
        ╵3 Aug 2026    ╵7 Sep      ╵5 Oct       ╵2 Nov      ╵30 Nov     ╵28 Dec

             ⣀⣤⣴⢶⣾⣿⣿⠛⣿⣿⣷⡶⣦⣤⣀                        ⣀⣤⣴⡖⣾⣿⣿⠛⣿⣿⡷⢲⣦⣤⣀
         ⢀⣤⣖⢻⣿⣿⣿⣼⣿⣿⣿⣶⣾⣿⣿⣧⣿⣿⣿⡟⣲⣤⡀                ⢀⣤⣶⣿⡱⣿⣿⣷⣿⣿⣿⣶⣿⣿⣿⣮⣿⢿⢏⣿⣶⣤⡀
       ⢀⣴⣿⣿⣿⣶⣿⣿⣿⣿⣿⣿⣿⣿⣿⣿⣿⣿⣿⣿⣿⣶⣿⣿⣿⣦⡀            ⢀⣴⣯⡹⣿⣿⣿⣿⡟⠻⣿⣿⣿⣿⣿⣿⣿⣿⣿⣿⣽⣾⣿⣏⣽⣦⡀
     ⢀⣴⣿⣷⣽⣿⣿⣿⣿⣿⣿⠿⣿⢓⠽⣿⣟⢻⡿⢋⠝⣿⢿⠻⣿⣿⣯⣾⣿⢦⡀        ⢀⡴⣿⣿⣿⣿⣿⣿⡿⠿⣇⢕⢜⡟⠹⣿⣷⣿⣿⣿⣿⣟⣿⣿⣿⣿⣿⣿⠟⣦⡀
    ⢀⡞⠿⣿⣿⣿⠿⣿⣿⢉⢝⢏⢔⢌⢕⢕⣿⢔⢅⢕⢕⢕⢕⢕⢵⣿⣿⣿⣿⣿⠿⢳⡀      ⢀⡞⠁⠈⠻⣿⣿⣿⣿⣷⣕⢝⢕⢕⢕⢕⣿⣿⡿⢕⢹⢏⢬⣿⣿⣿⣿⣿⣷⣿⡿⢳⡀
   ⢀⣾⣿⣷⣿⣿⣷⡐⢕⢜⢖⢕⢕⢕⢕⢕⢕⢌⢕⢕⢕⢕⢕⢕⢑⢍⠍⣻⣿⣿⣿⣾⣿⣷⡀    ⢀⣞⣀⣀  ⠙⠿⣿⣿⡍⢕⢕⢕⢕⢕⢕⠼⢄⢕⢕⢔⠕⠞⣿⣿⣿⣿⣿⡿⠋  ⢳⡀
   ⣼⠟⢿⣿⣿⣿⢋⢍⢗⢕⢕⢕⢕⢕⢕⢕⢕⢕⢕⢕⢕⢕⢕⢕⢕⢕⢙⠛⢿⣿⣻⣿⡿⠿⣧    ⣼⣿⣿⣿⣿⣿⣶⣦⣼⣿⣿⣷⣕⢕⢕⢕⢕⢕⢕⢕⢕⢕⢕⣵⣿⣿⣿⠿⠋     ⣧
  ⢠⣿⣿⣿⣿⣿⣿⣷⠕⢕⢕⢕⢕⢕⢕⡵⠓⠉⠉⠉⠓⢕⢕⢕⢕⢕⢕⢕⢅⢿⠿⣿⣿⣿⣿⣿⡄  ⢠⣷⣶⣿⣿⣿⣿⣿⣿⣿⣿⠟⢻⢉⢕⡵⠓⠉⠉⠉⠓⢕⢕⢭⣾⣿⣿⣷⣶⣶⣾⣿⣿⠁ ⢸⡄
  ⢸⡿⠿⣾⣿⣿⣿⣔⢕⢕⢕⢕⢕⢕⢵⠁     ⠈⣗⢕⢕⢕⢕⢕⢕⠕⣅⣼⣿⡿⠿⢿⡇  ⢸⡿⠿⣿⣿⣿⣿⣿⣿⣏⣝⢕⢕⢕⢵⠁     ⠈⡗⣼⣿⣿⣿⣿⣿⣿⣿⣿⣿  ⢸⡇
  ⢸⣷⣦⣿⣿⣿⡟⢝⢔⢕⢕⢕⢕⢕⢽⡀     ⢀⢗⢕⢕⢕⢕⢕⢕⢕⢝⠝⢿⣿⣶⣾⡇  ⢸⣷⣶⣿⣿⣿⣿⣿⣿⣿⣿⣯⣴⣵⠹⡀     ⢀⠇⣿⣿⣿⣿⣿⡿⣿⣿⣿⣿  ⢸⡇
  ⠘⣿⣿⣿⣿⣿⣿⢖⢇⢕⢕⢕⢕⢕⢕⢕⢤⣀⣀⣀⢤⢞⢕⢕⢕⢕⢕⢕⢕⠳⣷⣶⣿⣿⣿⣿⠃  ⠘⡿⠿⠛⢿⣿⣿⣿⣿⣿⣿⣷⣿⣿⣧⡑⢤⣀⣀⣀⢤⢞⢸⣿⣿⣿⣟⣿⣿⣿⣿⣿⡿  ⢸⠃
   ⢻⣶⣾⣿⣿⣇⣑⣑⢑⢕⢕⢕⢕⢕⢕⢕⢕⢕⢕⢕⢕⢕⢕⢕⢕⢕⢵⣵⣥⣿⢟⣟⣷⣶⡟    ⢻  ⠘⣿⣿⣿⡿⢿⣿⣿⣿⣿⣿⣷⡞⢸⢕⢕⢕⢕⢲⣿⣿⣿⣿⣿⣿⣿⣿⣿⠃  ⡟
   ⠈⢿⣿⡿⣿⣿⡟⢕⢕⢕⢑⢕⢕⢕⢕⢕⢕⢕⢕⢕⢕⢕⢕⢕⢧⣥⣼⣿⣿⣿⣿⢿⣿⡿⠁    ⠈⢧  ⠐⣿⣿⣿⣿⣾⣿⣿⣿⣿⡟ ⣟⢕⢕⢕⠝⣾⣿⣾⣿⣿⣿⣿⣿⣿⠃  ⡼⠁
    ⠈⢧⣶⣿⣿⣷⣷⣾⡏⠕⣵⣏⢕⢕⢑⢕⢕⢕⢕⢕⢕⠤⣑⣁⣿⣿⣿⣿⣿⣿⣶⡼⠁      ⠈⢧⡀ ⠈⢿⣿⣿⣿⣿⣿⣿⠟ ⢠⣷⣧⢕⢰⣡⣿⣿⣯⣿⣿⣿⣿⣿⠁ ⢀⡼⠁
     ⠈⠻⣿⡿⣻⣿⣿⣿⣿⣿⣿⣶⣷⣖⣡⣦⢕⠕⣶⣕⠕⣿⣿⣿⣿⣿⣟⢿⣿⠟⠁        ⠈⠳⣄  ⠙⢿⣿⣿⡿⠋  ⢸⣿⣿⣦⣿⣿⣿⣿⣿⣿⣿⣿⣿⣿⣿⣦⠞⠁
       ⠈⠻⣿⣿⣿⠿⣿⣿⣿⣿⣿⣿⣿⣿⣷⣵⣿⣿⣶⣿⣿⠿⣿⣯⣿⠟⠁            ⠈⠳⣄⣰⣿⣿⠟⠁   ⣼⣿⣿⣿⣿⣿⣿⣿⣿⣿⣿⣿⣏⣻⠟⠁
         ⠈⠛⠯⣼⣿⣿⣿⢛⣿⣿⣿⠿⣿⣿⣿⡟⣿⣿⣿⣧⠽⠛⠁                ⠈⠛⠿⣅⡀    ⣿⣿⠿⣿⣿⣿⢟⣿⣿⣎⣿⠿⠛⠁
             ⠉⠛⠻⠾⢿⣿⣿⣤⣿⣿⡿⠷⠟⠛⠉                        ⠉⠓⠲⠦⢤⣿⣿⣤⣿⣿⡿⠼⠟⠛⠉
 ⠉⠟⠋⠙⠋⠛⠛⠛⠛⠉⠋⠍⠛⠉⠉⠹⠍⠍⠛⠉⠋⠙⠋⠋⠙⠉⠉⠋⠉⠋⠋⠙⠙⠫⠙⠙⠛⠟⠉⠛⠋⠋⠋⠋⠉⠙⠉⠟⠛⠉⠋⠉⠉⠻⠻⠭⠉⠛⠋⠉⠙⠙⠉⠙⠉⠻⠙⠉⠉⠟⠏⠛⠋⠙⠉⠛⠻⠋
                 Almanac                                Odyssey
                400 pages                              400 pages
                no storm                                 ▲ -95
```

## Running it
Build it with `stet release -o out/stone`, and run `out/stone`. It needs a font with Braille
characters. It opens on a made-up voyage, so you can try these at once:

    stone Odyssey
    zoom
    compare Almanac Odyssey
    forecast Saga
    shore

To keep your own, where an amount below zero is a setback:

    new Novel 100 pages
    log 2026-11-02 40 a fine start
    log 2026-11-20 -15 cut the prologue
    log 30
    chart
    log 45

A typed entry is refused in two cases where part of its amount or its date could be taken for the
note. A bare number here is digits, perhaps with commas or points.
- The word right after the amount is a bare number, as in `log 1 200`.
- The amount is digits alone, from 1 to 31, and is followed by a month and a bare number, as in
  `log 3 Jan 2026 40`. A month is its English name or the first three letters, in any case.

Nothing else is caught, so `log 3 Sept 2026 40` logs 3 today, with the rest as its note. To begin a
note with a number, put the date between the amount and the note, as in `log 3 today 200 words`.

Nothing is ever converted. If a voyage's unit is `dollars`, `euros` or `pounds`, in any case, an
entry, a row or a goal that bears one of the other two signs ($, € or £) is refused. With any other
unit, the sign is ignored.

`import FILE` logs a CSV file of date, amount and an optional note. `waves`, `storms` and `entries`
trace each mark to its entries, `abandon` sends a voyage to the seabed, and `help` lists the rest.

Each entry is saved at once in stone-logbook.json, in the current folder, or in the file that
`--logbook FILE` names. The next run opens on the voyage that you last began or changed.

The other options are `--width N`, `--today DATE` and `--color auto|always|off`. Commands can be
piped in, as in `echo shore | out/stone --width 120`. The exit code is then 1 if any was refused.
It's 2 if the program can't start, or can't read its input or write its output.

## What's proved
The proofs cover the logbook's changes and the numbers behind the pictures. They start once a
command has been read, and stop before anything is drawn or written out.

**The logbook**
- Logging adds just the entries that it's given, and leaves the old ones as they were. Striking
  takes out just the numbers named. After an import, each row is there as often as it's in the file,
  or as often as it was already, whichever is more.
- A change touches only the voyage that's named, and is accepted whenever the rules allow it, unless
  entry numbers run out. If it's refused, the logbook in memory is as it was. Abandoning keeps every
  entry, and only an empty voyage can be erased.
- The logbook names the voyage that was last begun or changed, until that one is erased.
- An amount that was read with one currency's sign is refused by a voyage in another, as an entry, a
  row or a goal.
- A voyage is never abandoned on a day after today, or before an entry that's dated today or
  earlier. One that's at sea can always be abandoned today.
- No file is changed except by updating the logbook, which a command does at most once. One that
  only looks, or that changes an example, never does.

**A voyage**
- Its total is the sum of its entries. Unless it's abandoned, it has arrived just when that total is
  at or above its goal.
- Setbacks at most a week apart are one storm, and each storm's loss is that of its own days.
  Together they hold every setback. The worst lost most, and is the earliest of any that tie.
- Its days run from its first entry to its last, or on to the day that it ended, which is today for
  one at sea.
- A calm is whole weeks of those days, nothing moved during it, and it holds no day after today.

**Waves**
- At any width, the waves of a chart, a disc or a comparison take in all of the voyage's entries,
  and a zoom's take in all of its days'. Each holds just its own days' gains and losses, kept apart,
  so the wave that holds a setback has lost at least that much.
- A chart's waves fit the page, and a comparison's two seas get waves of the same length.
- An axis holds the amounts that it's made for. An amount's length on it is true within a dot, and
  no loss rounds to nothing. A total's place on a given course is true within a column.
- The raft is at the end of its course just when its total has reached the goal, and until then the
  goal is that end.

**Stones**
- A disc's squared radius is in proportion to the total that it's given, rounded down. An enlarged
  stone's total is multiplied by the square of its enlargement, and the largest stone is found among
  those of the same unit.
- Each calm and each storm has one cut. A storm's depth follows its whole loss on the stated scale,
  and is deeper than a calm's. Nothing is deeper than the worst storm, which reaches the hole if it
  took a tenth of the total.
- Each unit's beach has all of its voyages and no others, and its tally counts each once: ashore, on
  the seabed or at sea.

**Forecasts**
- Each pace is one that the voyage made, over the days that its title names. Its landfall is the
  first day on which that pace covers what remains, and is never before the goal would be reached.
- The amount for a week is never less than the pace, and less than a hundredth more.

## What's only tested
- That the pictures show those numbers. The tests read the dots and labels back: every wave, trough
  and date of a chart, a zoom and a comparison at many widths; a disc's area, waves, cuts and dates,
  and where on the rim a day falls; the raft's course; and the forecast's lines, dates, letters
  and worst setback.
- That the captions and tables give the right sums.
- Reading commands, amounts, their signs and CSV, and refusing an entry that could be read in two
  ways.
- Choosing the voyage that a run opens on, and the voyage and the book that a command means. Several
  runs in a row are compared with a plain model, down to each saved entry.
- Which line or entry a refusal names.
- That every idle week is found, which day a voyage arrived on, and which names or units count as
  the same.
- Saving and loading, with crashes and with several terminals at once. A refusal leaves the file as
  it was, or else, if the disk failed late in the save, says that it may have been saved.

## What's checked as it runs
The limit that keeps sums from overflowing is checked whenever the logbook is read or changed. The
check is proved to refuse just the logbooks that are over it. It isn't proved that nothing panics,
but a script puts 100,000 entries and amounts near that limit through every view.
