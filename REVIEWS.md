# Reviews

## 2027-01-06, at e84be14
Each input below starts from an empty logbook, with `--today 2027-01-06`.

### Bugs, worst first
**1. A name that begins with `#` doesn't open its voyage, and the next entry lands in another.**

    new #100DaysOfCode 100 days
    new Novel 400 pages
    #100DaysOfCode
    log 1

- Right: #100DaysOfCode stands at 1, and Novel at 0. `new` took the name, and both `help` and
  NOTES.md say that a whole name, typed alone, opens its voyage.
- Seen: the third line gets no answer. Then "Entry #1: +1 on 2027-01-06. Novel stands at 1 of 400
  pages." That's saved, and the exit code is 0. It happens at a terminal too.

**2. `zoom` loses the last word of a name that ends in "storm", and can open another voyage.**

    new Roof 100 dollars
    log 2027-01-01 -1
    new Roof storm 100 dollars
    log 2027-01-01 -50
    zoom Roof storm
    log 7

- Right: the zoom shows the loss of 50, and the 7 goes to Roof storm, whose whole name was given.
  `zoom Roof Storm` does show that loss, and NOTES.md says that case doesn't matter.
- Seen: "ROOF, STORM 1 OF 1", with the loss of 1, and then "Roof stands at 6 of 100 dollars."
- Likewise, with voyages called Perfect pitch and Perfect storm, `zoom Perfect storm` is refused,
  even in quotes: "`Perfect` could be Perfect pitch or Perfect storm."

**3. `compare`, given two whole names, can compare two other voyages.** This needs names that overlap.

    new Debt 5
    new Debt card 5
    new Car loan 5
    new Loan 5
    compare Debt Car loan

- Right: Debt and Car loan, since those are just the names that were typed.
- Seen: "DEBT CARD AND LOAN".

### For the owner to decide
These follow the rules as they're written, or no rule covers them, but each could hurt a user.
1. **Importing a sheet again brings back any row that was amended.** Import `2026-05-11,90`, amend it
   to 9, and import the sheet again once it has grown: both the 9 and the 90 now count. Just adding
   a note with `amend` gets a row counted twice. With `import totals`, the old figure overrides the
   amended one: 1,500 amended to 150 is back at 1,500. The only sign is the count in the receipt.
   Should an amended entry still match its row, given the rule that nothing is counted twice?
2. **A currency sign after a space isn't seen.** In a voyage of dollars, `log €50` and `log 50€` are
   refused, but `log 50 €` adds 50 dollars with the note "€". `amend` does the same.
3. **A first reading counts as one day's work.** With a goal of 80,000, `total 2026-12-01 40,000` and
   `total 41,000` give a whole-voyage pace of 7,756.76 a week, and landfall in 36 days, though only
   1,000 were written in the last 36. Should a voyage be able to start from a balance?
4. **Two readings on one day can go in backward,** which gives the wrong total and a storm that never
   happened. A newest-first sheet with `2026-05-11,8000` above `2026-05-11,8500` ends with 8,500
   left. And after `total 2026-05-11 150`, a sheet with 100 and then 150 on that day ends at 100.
5. **Some amounts and dates are still misread with no warning.** Under the header `date,amount,note`,
   `2026-01-01,1,200` logs 1. With no header, `2026-01-01,12,5 km` logs 12. Between tabs, `42,195` is
   forty-two thousand. Typed, `log 1 200km` logs 1, `amend 1 3 Sept 2026 40` makes the entry 3, and
   `amend 1 5 today was hard` moves it to today. An amendment's receipt doesn't say what it replaced.
6. **Ditto marks in a sheet's notes swallow a row.** `2026-01-01,5,"` and then `2026-01-02,6,"` are
   one entry of 5, with the second row as its note. That is valid CSV.
7. **One entry that's dated ahead moves the whole forecast.** With 200 pages in the past three weeks
   and 1 dated 2027-12-30, "the last 4 weeks" are those up to that day, at 0.25 pages a week.
8. **The program's own output can log an entry.** With Novel ashore at 100 pages, piping the output
   of `shore` back in makes it 200, as the labels "Novel" and "100 pages" are taken for commands.
   Neither `help` nor README.md says that a bare amount is an entry.
9. **A logbook that's cut to no bytes opens as a new one,** with no word of damage.

### What else was tried, and held
- 1,500 random sessions of entries, readings, amendments, strikes, goals and rhythms, each reopened
  and compared with a separate model: every amount and running total, the worst storm, idle weeks,
  the day of arrival and the whole voyage's landfall.
- 1,500 random sessions through every view, with years from 0 to 9999, amounts from 0.001 to a
  quadrillion, widths from 20 to 1000, wide letters and control characters. Nothing panicked.
- Malformed amendments, amounts, dates and sheets; a logbook that's cut short or reached through a
  symbolic link; and six runs logging and amending at once, which lost nothing.
- 200,000 entries, and as many readings, over 2,000 years: no command that was tried took 3 s at
  width 1000. Pasting 3,650 rows, a line at a time, took 19 s.

The pictures were only looked at, and not measured dot by dot.
