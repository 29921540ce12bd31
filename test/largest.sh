#!/bin/sh
# Runs the built program, $PROGRAM, on the longest sentence that the dates allow, with and without
# orders, on a crowded weekend, and on sessions of many cases.
set -eu
examples=$(dirname "$0")/../examples

# Every weekend from the year 1 to 9999 is served, but for one in each century, which is closed.
python3 - <<'END'
from datetime import date

fridays = range(date(1, 1, 5).toordinal(), date(9999, 12, 25).toordinal(), 7)
closed = fridays[::5218]
with open("calendar", "w") as calendar:
    for friday in closed:
        print("closure", date.fromordinal(friday), file=calendar)

days = 2 * (len(fridays) - len(closed))
with open("longest", "w") as case:
    print(f"sentence-days {days}\nblock-days 2\nstart 0001-01-05", file=case)
    print("report-time 18:00\ngrace-minutes 30", file=case)
    for friday in fridays:
        print(f"in {date.fromordinal(friday)} 18:00\nout {date.fromordinal(friday + 2)} 18:00", file=case)

# Here nobody comes, and every weekend has an order of each kind. The latest come first.
with open("ordered", "w") as case:
    print(f"sentence-days {days + len(fridays)}\nblock-days 2\nstart 0001-01-05", file=case)
    print("report-time 18:00\ngrace-minutes 30", file=case)
    for friday in reversed(fridays):
        named, monday = date.fromordinal(friday), date.fromordinal(friday + 3)
        for ruling in f"report {named} 21:00", f"restore {named}", f"excuse {named}", "credit 1":
            print("order", monday, ruling, file=case)

with open("expected_ordered", "w") as expected:
    print(f"Days served:   {days + len(fridays)} ({len(fridays)} by credit)", file=expected)
    print("Days left:     0\nLast weekend:  9999-12-24 to 9999-12-26 (complete)", file=expected)

with open("expected", "w") as expected:
    print(f"Days served:   {days}\nDays left:     0", file=expected)
    print("Last weekend:  9999-12-24 to 9999-12-26 (complete)", file=expected)
END

"$PROGRAM" --calendar calendar --as-of 9999-12-31T00:00 longest > out
sed -n 4,6p out | diff expected -
[ "$(grep -c postponed out)" -eq "$(wc -l < calendar)" ]

"$PROGRAM" --calendar calendar --as-of 9999-12-31T00:00 ordered > out
sed -n 4,6p out | diff expected_ordered -
[ "$(grep -c '^Order of' out)" -eq "$(grep -c '^order' ordered)" ]
restored=$(grep -c ' restored ' out)
[ "$(grep -c ', applied$' out)" -eq $((2 * restored)) ]
[ "$(grep -c ' 21:00, applied$' out)" -eq "$restored" ]

# Each check-in is now late by the case's time, and on time by its weekend's order.
sed 's/^in \(.*\) 18:00$/in \1 21:30\norder \1 report \1 21:00/' longest > retimed
"$PROGRAM" --calendar calendar --as-of 9999-12-31T00:00 retimed > out
sed -n 4,6p out | diff expected -
[ "$(grep -c ', no effect$' out)" -eq "$(wc -l < calendar)" ]

# One more closed weekend is one too many.
echo 'closure 9999-12-26' >> calendar
code=0
"$PROGRAM" --calendar calendar --as-of 9999-12-31T00:00 longest > out 2> err || code=$?
[ "$code" = 1 ]
grep -q "aren't enough open weekends" err

# One weekend has 200,000 entries, which would take minutes if each were compared with the rest.
{
  cat "$examples/dana.txt"
  yes 'in 2027-01-08 17:55' | head -n 100000
  yes 'out 2027-01-10 18:00' | head -n 100000
} > crowded
"$PROGRAM" --calendar "$examples/calendar.txt" --as-of 2027-02-01T09:00 crowded > out
grep -qx 'Days served:   4' out

# The calendar comes through a pipe, which can be read only once, and serves every case.
cp "$examples/dana.txt" dana
cat "$examples/calendar.txt" |
  "$PROGRAM" --calendar /dev/stdin --as-of 2027-02-01T09:00 $(yes dana | head -n 2000) > out
[ "$(grep -c 'postponed to 2027-01-29' out)" -eq 2000 ]

# A closure with no end refuses 100 cases. Trying each weekend that's left would take minutes.
refuses_quickly() {
  code=0
  timeout 20 "$PROGRAM" --calendar "$1" --as-of 2027-02-01T09:00 $(yes "$2" | head -n 100) \
    > out 2> err || code=$?
  [ "$code" = 1 ]
  [ ! -s out ]
  [ "$(grep -c "aren't enough open weekends before the year 10000" err)" -eq 100 ]
}

echo 'closure 2027-01-20..9999-12-31 Fire' > endless
refuses_quickly endless dana

# So does a long calendar, whose closures overlap.
yes 'closure 2027-01-20..9999-12-31 Fire' | head -n 20000 > long
yes 'holiday 12-25' | head -n 20000 >> long
refuses_quickly long dana
