# Dana Reyes
sentence-days  9
block-days     2
start          2027-01-08
report-time    18:00
grace-minutes  30

in   2027-01-08 17:55
out  2027-01-10 18:00
in   2027-01-15 18:42
out  2027-01-17 18:00
in   2027-01-29 18:30
out  2027-01-31 18:05
