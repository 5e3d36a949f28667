# Reviews

## 2027-01-06, at e84be14
Each input below starts from an empty logbook, with `--today 2027-01-06`.

### Bugs, worst first
**1. A name that begins with `#` doesn't open its voyage, and the next entry lands in another.**

    new #100DaysOfCode 100 days
    new Novel 400 pages
    #100DaysOfCode
    log 1

- Right: #100DaysOfCode stands at 1, and Novel at 0. `new` took the name, and both `help` and
  NOTES.md say that a whole name, typed alone, opens its voyage.
- Seen: the third line gets no answer. Then "Entry #1: +1 on 2027-01-06. Novel stands at 1 of 400
  pages." That's saved, and the exit code is 0. It happens at a terminal too.

**2. `zoom` loses the last word of a name that ends in "storm", and can open another voyage.**

    new Roof 100 dollars
    log 2027-01-01 -1
    new Roof storm 100 dollars
    log 2027-01-01 -50
    zoom Roof storm
    log 7

- Right: the zoom shows the loss of 50, and the 7 goes to Roof storm, whose whole name was given.
  `zoom Roof Storm` does show that loss, and NOTES.md says that case doesn't matter.
- Seen: "ROOF, STORM 1 OF 1", with the loss of 1, and then "Roof stands at 6 of 100 dollars."
- Likewise, with voyages called Perfect pitch and Perfect storm, `zoom Perfect storm` is refused,
  even in quotes: "`Perfect` could be Perfect pitch or Perfect storm."

**3. `compare`, given two whole names, can compare two other voyages.** This needs names that overlap.

    new Debt 5
    new Debt card 5
    new Car loan 5
    new Loan 5
    compare Debt Car loan

- Right: Debt and Car loan, since those are just the names that were typed.
- Seen: "DEBT CARD AND LOAN".

### For the owner to decide
These follow the rules as they're written, or no rule covers them, but each could hurt a user.
1. **Importing a sheet again brings back any row that was amended.** Import `2026-05-11,90`, amend it
   to 9, and import the sheet again once it has grown: both the 9 and the 90 now count. Just adding
   a note with `amend` gets a row counted twice. With `import totals`, the old figure overrides the
   amended one: 1,500 amended to 150 is back at 1,500. The only sign is the count in the receipt.
   Should an amended entry still match its row, given the rule that nothing is counted twice?
2. **A currency sign after a space isn't seen.** In a voyage of dollars, `log €50` and `log 50€` are
   refused, but `log 50 €` adds 50 dollars with the note "€". `amend` does the same.
3. **A first reading counts as one day's work.** With a goal of 80,000, `total 2026-12-01 40,000` and
   `total 41,000` give a whole-voyage pace of 7,756.76 a week, and landfall in 36 days, though only
   1,000 were written in the last 36. Should a voyage be able to start from a balance?
4. **Two readings on one day can go in backward,** which gives the wrong total and a storm that never
   happened. A newest-first sheet with `2026-05-11,8000` above `2026-05-11,8500` ends with 8,500
   left. And after `total 2026-05-11 150`, a sheet with 100 and then 150 on that day ends at 100.
5. **Some amounts and dates are still misread with no warning.** Under the header `date,amount,note`,
   `2026-01-01,1,200` logs 1. With no header, `2026-01-01,12,5 km` logs 12. Between tabs, `42,195` is
   forty-two thousand. Typed, `log 1 200km` logs 1, `amend 1 3 Sept 2026 40` makes the entry 3, and
   `amend 1 5 today was hard` moves it to today. An amendment's receipt doesn't say what it replaced.
6. **Ditto marks in a sheet's notes swallow a row.** `2026-01-01,5,"` and then `2026-01-02,6,"` are
   one entry of 5, with the second row as its note. That is valid CSV.
7. **One entry that's dated ahead moves the whole forecast.** With 200 pages in the past three weeks
   and 1 dated 2027-12-30, "the last 4 weeks" are those up to that day, at 0.25 pages a week.
8. **The program's own output can log an entry.** With Novel ashore at 100 pages, piping the output
   of `shore` back in makes it 200, as the labels "Novel" and "100 pages" are taken for commands.
   Neither `help` nor README.md says that a bare amount is an entry.
9. **A logbook that's cut to no bytes opens as a new one,** with no word of damage.

### What else was tried, and held
- 1,500 random sessions of entries, readings, amendments, strikes, goals and rhythms, each reopened
  and compared with a separate model: every amount and running total, the worst storm, idle weeks,
  the day of arrival and the whole voyage's landfall.
- 1,500 random sessions through every view, with years from 0 to 9999, amounts from 0.001 to a
  quadrillion, widths from 20 to 1000, wide letters and control characters. Nothing panicked.
- Malformed amendments, amounts, dates and sheets; a logbook that's cut short or reached through a
  symbolic link; and six runs logging and amending at once, which lost nothing.
- 200,000 entries, and as many readings, over 2,000 years: no command that was tried took 3 s at
  width 1000. Pasting 3,650 rows, a line at a time, took 19 s.

The pictures were only looked at, and not measured dot by dot.

## 2027-01-06, at e56c806
A second look at the same code, mostly at the pictures, the terminal and files. Each input starts
from an empty logbook, with `--today 2027-01-06 --width 80`. The findings above aren't repeated.

### Bugs
**1. A one-day storm can wipe out a disc's tallest wave, which makes the disc's scale false.**

    new Novel 300 pages
    log 2024-01-01 50
    log 2024-10-09 -100
    log 2024-10-10 300
    log 2026-12-28 50
    stone

- Right: the wave that the caption gives the scale by can be seen on the disc. SPEC.md asks for
  "honest labeled scales", and rule 4 of NOTES.md says that every wave is as large as its scale says.
- Seen: "the tallest is 300 pages", but that wave isn't there, only the gash. The tallest that's
  drawn is of 50 pages, so a reader takes it for six times what it is. The sums in words are right.
- With 150 for each of the three gains, and a goal of 350, the disc is the same, dot for dot, as that
  of a 200-page voyage with no entry on 2024-10-10. A width of 200 doesn't help.

### For the owner to decide
These follow the rules as they're written, or no rule covers them, but each could hurt a user.
1. **Some command words aren't in `help` or README.md, and they win over a voyage's name.** With a
   voyage called Resume, and an abandoned Novel open, typing `Resume` raises Novel, and saves that.
   With one called Demo, `Demo` shows the examples, and the next entry lands in the voyage that was
   open before. NOTES.md says that such a name needs `show`, but `new` gives no warning.
2. **A second sheet loses any row that's like one in the first.** If two accounts' sheets each have
   `2026-01-01,100`, importing both counts 100, and not 200. The receipt says that the log "already
   had" it. A row that was struck, on the other hand, comes back with the next import.
3. **A late statement, after the goal has moved, makes a storm that never happened.** With a goal of
   9,000, log `left 2026-01-25 8,735` and `left 2026-03-25 8,200`, and then `goal 12,000` and
   `left 2026-02-25 8,470`. The balance only ever fell, but the worst setback is now 2,730.
4. **A balance that's written below zero, as banks write a debt, pays it off.** With a goal of 9,000,
   `left -8,735` brings the voyage ashore at 17,735.
5. **The shore can add unlike things.** 5 logged in `new Weight 20 pounds` and 1,000 in
   `new Debt £5,000` make "1,005 pounds in all". `new A $500 saved` and `new B €500 saved` are summed
   too, and A accepts `log €7`.
6. **A sheet's third column of numbers is taken for notes.** Under `date,written,cut`, the rows
   `2026-01-01,500,200` and `2026-01-02,0,300` come to 500, with no setback and no warning.
7. **A stray word can choose the voyage.** With Novel open, `log on 2026-05-11 12` goes to Online
   course, as do the entries after it. With Book and Book-2, `show Book 2` opens Book.
8. **Daily readings that wobble make storms that last for months.** Losing 20 kg steadily over 200
   days, on scales that are off by up to 0.6, gave a "worst setback" of 15.30 kg over 99 days. Two
   gashes took away much of the disc.
9. **A zoom that cuts through a storm labels it oddly.** With -50 on 2026-11-28 and -40 on 2026-12-03,
   November's trough of 50 is labeled "storm 1: -90", and December's has no mark at all.
10. **A struck entry's number can be given out again,** if it was the highest. So `strike 2`, `log 3`
    and `strike 2` again takes out the new entry, and the receipt doesn't say what went.
11. **An import warns of only its first row that's dated after today.** Striking that one, as the
    warning suggests, leaves the others in the total.

### What else was tried, and held
- 2,000 random voyages at widths from 20 to 200, with the output read back and compared with a
  separate model: the dots of each wave and trough of the chart, each disc's width and height, and the
  reach of its worst gash. The worst storm was marked on every chart, forecast and disc, and each
  forecast had its letters. 21 narrow discs had no date on the rim, though the caption gives the span.
- A terminal that was resized between commands, down to 10 columns, and a dozen settings of TZ.
- 21 kinds of space and invisible character in commands, names and notes. Nothing panicked.
- Sheets with a byte-order mark and CRLF were read. Those with bare CRs, stray or unclosed quotes,
  UTF-16 or Latin-1 were refused whole.
- A logbook that's moved or replaced during a run, a folder, another program's JSON or a dangling
  link, and output to a full disk. A save keeps the file's permissions, but not its hard links.
- 500 voyages, 20,000 storms on one disc, and a note of 900 KB: each run took under 3 s.

The colors weren't checked. The raft's course, the shore and the forecast's lines weren't measured.
