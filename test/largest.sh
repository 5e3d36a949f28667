#!/bin/sh
# Puts a long log, the ends of the calendar and the largest amounts through every view.
set -eu

expect_text() {
  tr -s ' \n' '  ' < "$1" | grep -qF -- "$2" || { echo "expected '$2' in $1"; exit 1; }
}

# There are 100,000 entries over 50 years. Each ten come to 25, and one of them is a setback.
awk 'BEGIN {
  for (i = 0; i < 100000; i++) {
    day = int(i / 6)
    printf "%d-%02d-%02d,%d\n", 1970 + int(day / 336), int(day / 28) % 12 + 1, day % 28 + 1,
      i % 10 == 9 ? -2 : 3
  }
}' > long.csv

"$PROGRAM" --today 2027-01-06 > out <<'END'
new Long 300000 steps
import long.csv
new Vast 1,000,000,000,000,000 steps
log 0000-01-01 499,999,999,000,000.001
log 5000-06-15 -499,999,999,000,000
log 9999-12-31 0.001
END

for width in 20 1000; do
  for name in Long Vast; do
    printf '%s\n' "show $name" forecast zoom 'zoom 0000-01-01 9999-12-31' waves storms entries \
      abandon stone shore 'compare Saga' raise |
      "$PROGRAM" --today 2027-01-06 --width "$width" > "$name"
  done

  expect_text Long '250,000 of 300,000 steps'
  expect_text Vast 'which took 499,999,999,000,000 steps'
  expect_text Vast '= 250,000.002 steps'
done

# The same rows, as 100,000 readings of each kind. The last row's figure is -2. Each day's readings
# come after its plain entries, and once those are struck, its first reading counts differently.
# Then the last reading is amended to come first, which leaves one with a figure of 3 at the end.
# They need a logbook of their own, since Vast has used up the first one's quadrillion.
"$PROGRAM" --today 2027-01-06 --logbook readings.json > out <<'END'
new Long 300000 steps
import long.csv
rhythm 52
import totals long.csv
import left long.csv
goal 400000
import left long.csv
strike 1-100000
amend 300000 1969-12-31 7
chart
forecast
entries
END

expect_text out 'skipped 0 that the log already had. Long stands at -2 of 300,000 steps.'
expect_text out 'skipped 100,000 that the log already had. Long stands at 300,002 of 400,000 steps.'
expect_text out '300,002 of 400,000 steps. 16,667 readings now count differently.'
expect_text out '#300000 is now +299,993 on 1969-12-31. Long stands at 299,997 of 400,000 steps.'
expect_text out 'Reading #100001 now counts as -299,990.'
expect_text out 'the last 208 weeks'

# The same readings, newest first, are numbered from the bottom. Either way up, none is counted
# twice after an amendment.
awk '{ rows[NR] = $0 } END { for (i = NR; i > 0; i--) print rows[i] }' long.csv > newest.csv
"$PROGRAM" --today 2027-01-06 --logbook newest.json > out <<'END'
new Long 300000 steps
import totals newest.csv
amend 100000 5
import totals newest.csv
import totals long.csv
END

expect_text out 'skipped 0 that the log already had. Long stands at -2 of 300,000 steps.'
expect_text out 'skipped 100,000 that the log already had. Long stands at 5 of 300,000 steps. >'
tail -n 3 out > last
expect_text last 'skipped 100,000 that the log already had. Long stands at 5 of 300,000 steps.'
