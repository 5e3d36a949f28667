# What the Stone Cost

A terminal tool that draws a long effort as a sea crossing, and on arrival carves it into a stone
disc. Each week is a wave, idle spells are flat water, and setbacks are storms. On the disc, time
runs clockwise, calms are flat notches and storms are gashes.

```text
 SAGA ─────────────────────────────────────────────── 245 of 400 pages · at sea
                                              ⣦⡀                        ⣀⣤⣄⢀⣤⣄⡀
  ⢀⣀                                    ⢠⣴⣶⣦⡄ ⣿⣿⣦⡀                     ⠘⢡⠖⠻⡿⠓⢦⠙
 ⠰⣿⣿⣿⣦⣶⡄                                ⢻⣿⣤⣿⡟ ⡿⠿⠿⠛                        ⢰⠃
 ⣀⣼⣿⣯⣼⣿⣄                                ⢤⣬⣭⣥⣤⣤⣧⣤⣤⡤                     ⣀⣤⣶⣿⣶⣶⣤⣄
  Palau      ┬≈≈≈≈≈≈≈≈≈≈≈≈┬≈≈≈≈≈≈≈≈≈≈≈≈┬≈≈≈≈◆·······┬············┬        Yap
             0           100          200  245     300          400

                  ⣠⣶⣴⣿⣷⣴⣄                  ⣠⣶⣴⣿⣷⣴⣿⣷⣴⣄
                  ⠈⠉⠉⠉⠉⠉⠁                  ⠈⠉⠉⠉⠉⠉⠉⠉⠉⠁
     40┤             ⢀⠔                      ⢁⠄⢀⠔⠁
     32┤            ⠐⢁⠄                ⢀⡤⡀   ⠁ ⢀⠔⠁⠐                ⢰⡏⠂ ⣀
     24┤       ⣴⠢ ⣀⡀⠔⠁              ⢀⡤⡀⡸⡇    ⠁⠐⢁⠄⢀⠔             ⢠⡖⠄⡮⣇ ⡼⡇⠁⢀⣀
     16┤    ⣴⠢⢰⡻⡄⢰⣻⠈ ⣀              ⡼⣇ ⡯⣣ ⡰⣻⠑ ⠐⠁  ⠔ ⣠        ⢀⡀ ⡮⡣⣀⡯⡪⡲⡫⣣ ⡮⡇⠁
      8┤⢠⡻⣀⡸⡪⡳⡪⡪⡪⡫⡪⡣⡼⣺           ⡰⣆⣀⡯⡪⡫⡪⡪⡲⡫⡺⡄⢀⣤ ⢀⣀ ⢰⡻⡀      ⢠⡫⡣⡤⡫⡪⡪⡪⡪⡪⡪⡪⡫⡪⣇
      0┤⠊⠊⠊⠊⠊⠊⠊⠊⠊⠊⠊⠊⢪⣮⠗⠒⠒⠒⠒⠒⠒⠒⠒⠒⠒⠋⠊⠊⠊⠊⠊⠊⠊⠊⠊⠊⠊⢫⣮⣯⣯⣮⠏⠋⠊⠓⠒⠒⠒⠒⠒⠒⠊⠊⠊⠊⠊⠊⠊⠊⠊⠊⠊⠊⠊⠊⠊⠒⠒⠒⠒
     -8┤             ⠛                       ⢸⣿⡏⠹⣿
    -16┤                                     ⠘⣿
    -24┤                                      ⣿
    -32┤                                      ⠘
                     △ storm 1: -7            ▲ storm 2: -42
        ╵3 Aug 2026    ╵7 Sep      ╵5 Oct       ╵2 Nov      ╵30 Nov     ╵28 Dec

             ⣀⣤⣴⢶⣾⣿⣿⠛⣿⣿⣷⡶⣦⣤⣀                        ⣀⣤⣴⡖⣾⣿⣿⠛⣿⣿⡷⢲⣦⣤⣀
         ⢀⣤⣖⢻⣿⣿⣿⣼⣿⣿⣿⣶⣾⣿⣿⣧⣿⣿⣿⡟⣲⣤⡀                ⢀⣤⣶⣿⡱⣿⣿⣷⣿⣿⣿⣶⣿⣿⣿⣮⣿⢿⢏⣿⣶⣤⡀
       ⢀⣴⣿⣿⣿⣶⣿⣿⣿⣿⣿⣿⣿⣿⣿⣿⣿⣿⣿⣿⣿⣶⣿⣿⣿⣦⡀            ⢀⣴⣯⡹⣿⣿⣿⣿⡟⠻⣿⣿⣿⣿⣿⣿⣿⣿⣿⣿⣽⣾⣿⣏⣽⣦⡀
     ⢀⣴⣿⣷⣽⣿⣿⣿⣿⣿⣿⠿⣿⢓⠽⣿⣟⢻⡿⢋⠝⣿⢿⠻⣿⣿⣯⣾⣿⢦⡀        ⢀⡴⣿⣿⣿⣿⣿⣿⡿⠿⣇⢕⢜⡟⠹⣿⣷⣿⣿⣿⣿⣟⣿⣿⣿⣿⣿⣿⠟⣦⡀
    ⢀⡞⠿⣿⣿⣿⠿⣿⣿⢉⢝⢏⢔⢌⢕⢕⣿⢔⢅⢕⢕⢕⢕⢕⢵⣿⣿⣿⣿⣿⠿⢳⡀      ⢀⡞⠁⠈⠻⣿⣿⣿⣿⣷⣕⢝⢕⢕⢕⢕⣿⣿⡿⢕⢹⢏⢬⣿⣿⣿⣿⣿⣷⣿⡿⢳⡀
   ⢀⣾⣿⣷⣿⣿⣷⡐⢕⢜⢖⢕⢕⢕⢕⢕⢕⢌⢕⢕⢕⢕⢕⢕⢑⢍⠍⣻⣿⣿⣿⣾⣿⣷⡀    ⢀⣞⣀⣀  ⠙⠿⣿⣿⡍⢕⢕⢕⢕⢕⢕⠼⢄⢕⢕⢔⠕⠞⣿⣿⣿⣿⣿⡿⠋  ⢳⡀
   ⣼⠟⢿⣿⣿⣿⢋⢍⢗⢕⢕⢕⢕⢕⢕⢕⢕⢕⢕⢕⢕⢕⢕⢕⢕⢕⢙⠛⢿⣿⣻⣿⡿⠿⣧    ⣼⣿⣿⣿⣿⣿⣶⣦⣼⣿⣿⣷⣕⢕⢕⢕⢕⢕⢕⢕⢕⢕⢕⣵⣿⣿⣿⠿⠋     ⣧
  ⢠⣿⣿⣿⣿⣿⣿⣷⠕⢕⢕⢕⢕⢕⢕⡵⠓⠉⠉⠉⠓⢕⢕⢕⢕⢕⢕⢕⢅⢿⠿⣿⣿⣿⣿⣿⡄  ⢠⣷⣶⣿⣿⣿⣿⣿⣿⣿⣿⠟⢻⢉⢕⡵⠓⠉⠉⠉⠓⢕⢕⢭⣾⣿⣿⣷⣶⣶⣾⣿⣿⠁ ⢸⡄
  ⢸⡿⠿⣾⣿⣿⣿⣔⢕⢕⢕⢕⢕⢕⢵⠁     ⠈⣗⢕⢕⢕⢕⢕⢕⠕⣅⣼⣿⡿⠿⢿⡇  ⢸⡿⠿⣿⣿⣿⣿⣿⣿⣏⣝⢕⢕⢕⢵⠁     ⠈⡗⣼⣿⣿⣿⣿⣿⣿⣿⣿⣿  ⢸⡇
  ⢸⣷⣦⣿⣿⣿⡟⢝⢔⢕⢕⢕⢕⢕⢽⡀     ⢀⢗⢕⢕⢕⢕⢕⢕⢕⢝⠝⢿⣿⣶⣾⡇  ⢸⣷⣶⣿⣿⣿⣿⣿⣿⣿⣿⣯⣴⣵⠹⡀     ⢀⠇⣿⣿⣿⣿⣿⡿⣿⣿⣿⣿  ⢸⡇
  ⠘⣿⣿⣿⣿⣿⣿⢖⢇⢕⢕⢕⢕⢕⢕⢕⢤⣀⣀⣀⢤⢞⢕⢕⢕⢕⢕⢕⢕⠳⣷⣶⣿⣿⣿⣿⠃  ⠘⡿⠿⠛⢿⣿⣿⣿⣿⣿⣿⣷⣿⣿⣧⡑⢤⣀⣀⣀⢤⢞⢸⣿⣿⣿⣟⣿⣿⣿⣿⣿⡿  ⢸⠃
   ⢻⣶⣾⣿⣿⣇⣑⣑⢑⢕⢕⢕⢕⢕⢕⢕⢕⢕⢕⢕⢕⢕⢕⢕⢕⢕⢵⣵⣥⣿⢟⣟⣷⣶⡟    ⢻  ⠘⣿⣿⣿⡿⢿⣿⣿⣿⣿⣿⣷⡞⢸⢕⢕⢕⢕⢲⣿⣿⣿⣿⣿⣿⣿⣿⣿⠃  ⡟
   ⠈⢿⣿⡿⣿⣿⡟⢕⢕⢕⢑⢕⢕⢕⢕⢕⢕⢕⢕⢕⢕⢕⢕⢕⢧⣥⣼⣿⣿⣿⣿⢿⣿⡿⠁    ⠈⢧  ⠐⣿⣿⣿⣿⣾⣿⣿⣿⣿⡟ ⣟⢕⢕⢕⠝⣾⣿⣾⣿⣿⣿⣿⣿⣿⠃  ⡼⠁
    ⠈⢧⣶⣿⣿⣷⣷⣾⡏⠕⣵⣏⢕⢕⢑⢕⢕⢕⢕⢕⢕⠤⣑⣁⣿⣿⣿⣿⣿⣿⣶⡼⠁      ⠈⢧⡀ ⠈⢿⣿⣿⣿⣿⣿⣿⠟ ⢠⣷⣧⢕⢰⣡⣿⣿⣯⣿⣿⣿⣿⣿⠁ ⢀⡼⠁
     ⠈⠻⣿⡿⣻⣿⣿⣿⣿⣿⣿⣶⣷⣖⣡⣦⢕⠕⣶⣕⠕⣿⣿⣿⣿⣿⣟⢿⣿⠟⠁        ⠈⠳⣄  ⠙⢿⣿⣿⡿⠋  ⢸⣿⣿⣦⣿⣿⣿⣿⣿⣿⣿⣿⣿⣿⣿⣦⠞⠁
       ⠈⠻⣿⣿⣿⠿⣿⣿⣿⣿⣿⣿⣿⣿⣷⣵⣿⣿⣶⣿⣿⠿⣿⣯⣿⠟⠁            ⠈⠳⣄⣰⣿⣿⠟⠁   ⣼⣿⣿⣿⣿⣿⣿⣿⣿⣿⣿⣿⣏⣻⠟⠁
         ⠈⠛⠯⣼⣿⣿⣿⢛⣿⣿⣿⠿⣿⣿⣿⡟⣿⣿⣿⣧⠽⠛⠁                ⠈⠛⠿⣅⡀    ⣿⣿⠿⣿⣿⣿⢟⣿⣿⣎⣿⠿⠛⠁
             ⠉⠛⠻⠾⢿⣿⣿⣤⣿⣿⡿⠷⠟⠛⠉                        ⠉⠓⠲⠦⢤⣿⣿⣤⣿⣿⡿⠼⠟⠛⠉
 ⠉⠟⠋⠙⠋⠛⠛⠛⠛⠉⠋⠍⠛⠉⠉⠹⠍⠍⠛⠉⠋⠙⠋⠋⠙⠉⠉⠋⠉⠋⠋⠙⠙⠫⠙⠙⠛⠟⠉⠛⠋⠋⠋⠋⠉⠙⠉⠟⠛⠉⠋⠉⠉⠻⠻⠭⠉⠛⠋⠉⠙⠙⠉⠙⠉⠻⠙⠉⠉⠟⠏⠛⠋⠙⠉⠛⠻⠋
                 Almanac                                Odyssey
                400 pages                              400 pages
                no storm                                 ▲ -95
```

## Running it
Build it with `stet release -o out/stone`, and run `out/stone`. It needs a font with Braille
characters. It opens on a made-up voyage, so you can try these at once:

    stone Odyssey
    zoom
    compare Almanac Odyssey
    forecast Saga
    shore

To keep your own, where an amount below zero is a setback:

    new Novel 100 pages
    log 2026-11-02 40 a fine start
    log 2026-11-20 -15 cut the prologue
    log 30
    chart
    log 45

`import FILE` logs a CSV file of date, amount and an optional note. `waves`, `storms` and `entries`
trace each mark to its entries, `abandon` sends a voyage to the seabed, and `help` lists the rest.

Each entry is saved at once in stone-logbook.json, in the current folder, or in the file that
`--logbook FILE` names. The other options are `--width N`, `--today DATE` and
`--color auto|always|off`. Commands can be piped in, as in `echo shore | out/stone --width 120`.
The exit code is then 1 if any was refused. It's 2 if the program can't start.

## What's proved
These are about the arithmetic behind the pictures.
- Logging changes the total by exactly what was logged, and abandoning a voyage keeps its entries.
- However many days a wave covers, it holds just those days' gains and losses, kept apart, and the
  waves add up to the entries that they were given.
- The storms' losses add up to all the setbacks, and no storm lost more than the one called worst.
- A wave's height or a trough's depth is true to its scale within a dot, and no loss rounds to
  nothing.
- A disc's squared radius is in proportion to its total, rounded down. A storm's depth follows the
  stated scale, so it's deeper than a calm, and never shallower than a lesser storm.
- A beach's tally counts each of its voyages once, with the abandoned ones on the seabed.
- A date that a forecast gives is the first day on which that pace covers what remains.

## What's only tested
- That the printed pictures and captions show those numbers. The tests read the dots back to find
  the worst setback at many widths, and to measure waves, discs and cuts.
- Reading commands, amounts and CSV; grouping setbacks into storms; finding calms, arrivals and
  paces; and sorting voyages onto beaches.
- Saving, with crashes and with several terminals at once, and that a refusal changes nothing.

The limit that keeps sums from overflowing is checked whenever the logbook is read or changed.
