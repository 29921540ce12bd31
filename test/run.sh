#!/bin/sh
# Runs the built program, $PROGRAM, on README.md's example, the real clock and a full disk.
set -eu
cp -R "$(dirname "$0")/../examples" .

"$PROGRAM" --calendar examples/calendar.txt --as-of 2027-02-01T09:00 examples/dana.txt > out
diff - out <<'END'
examples/dana.txt, as of 2027-02-01 09:00
Sentence:      9 days, 2 for each block
Check-in:      Friday 18:00, with 30 minutes of grace
Days served:   4
Days left:     5
Last weekend:  2027-02-19 to 2027-02-21 (projected)

Friday      Status                   Days  Details
2027-01-08  served                      2  in Fri 17:55, out Sun 18:00
2027-01-15  forfeited, late             0  in Fri 18:42, out Sun 18:00
2027-01-22  postponed to 2027-01-29     0  closure: Boiler repairs
2027-01-29  served                      2  in Fri 18:30, out Sun 18:05
2027-02-05  scheduled                   0
2027-02-12  scheduled                   0
2027-02-19  scheduled                   0
END

# Without --as-of, the time is the local one. The minute may turn while the program runs.
export TZ=JST-9
before=$(date '+%Y-%m-%d %H:%M')
"$PROGRAM" --calendar examples/calendar.txt - < examples/dana.txt > out
after=$(date '+%Y-%m-%d %H:%M')
grep -qx -e "standard input, as of $before" -e "standard input, as of $after" out

# A time zone that can't be found is refused, and isn't taken for UTC.
code=0
TZ=Nowhere/Land "$PROGRAM" --calendar examples/calendar.txt examples/dana.txt > out 2> err || code=$?
[ "$code" = 2 ]
[ ! -s out ]
grep -q Nowhere/Land err

# A report that can't be written isn't lost in silence. Not every system has /dev/full.
if [ -c /dev/full ]; then
  code=0
  "$PROGRAM" --calendar examples/calendar.txt examples/dana.txt > /dev/full 2> err || code=$?
  [ "$code" = 3 ]
  grep -q 'the output is incomplete' err
fi
