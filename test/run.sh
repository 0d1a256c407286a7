#!/bin/sh
# Runs the built program, $PROGRAM, on a desk that's larger than any real one: 150 currencies with
# 100 years of holidays, all 11,175 of their pairs, and a term for every day of 30 years.
set -eu

scratch=$(mktemp -d)
trap 'rm -rf "$scratch"' EXIT
cd "$scratch"

awk 'BEGIN {
  time = "{\"time\": \"17:00\", \"zone\": \"America/New_York\"}"
  printf "{\"calendars\": {"
  for (c = 1; c <= 150; c++) {
    printf "%s\"C%d\": {\"cutoff\": %s, \"weekend\": [\"sat\", \"sun\"],", (c > 1 ? "," : ""), c, time
    printf "\"covers\": {\"first\": \"2020-01-01\", \"last\": \"2119-12-31\"}, \"holidays\": {"
    for (m = 0; m < 1200; m++)
      printf "%s\"%d-%02d-%02d\": \"Feast\"", (m ? "," : ""), 2020 + m / 12, 1 + m % 12, 1 + c % 28
    print "}}"
  }
  printf "}, \"pairs\": {"
  for (a = 1; a <= 150; a++) for (b = a + 1; b <= 150; b++) {
    printf "%s\"C%d/C%d\": ", (pairs++ ? "," : ""), a, b
    printf "{\"delays\": {\"C%d\": 2, \"C%d\": 2}, \"rollover\": %s}\n", a, b, time
  }
  print "}}"
}' > desk.json

"$PROGRAM" desk.json C1/C2 $(seq -f '%gD' 11000) --at 2027-01-07T12:00:00Z > out

# C1 and C2 are closed on the 2nd and 3rd of each month.
awk '
  /^TERM / { in_table = 1 }
  in_table && $3 ~ /^[0-9]+-[0-9]+-[0-9]+$/ {
    rows++
    steps += $5
    if ($2 ~ /Sat|Sun/ || $3 ~ /-0[23]$/) closed++
  }
  /^Days from first to last: / { span = $NF }
  END { print rows, closed + 0, steps, span }
' out > totals
echo "11001 0 11000 11000" | diff - totals

# With day_roll, each of those terms settles in the month of its plain date, which is ODD days away.
sed 's|"C1/C2": {|&"day_roll": "modified_following", |' desk.json > modified.json
"$PROGRAM" modified.json C1/C2 $(seq -f '%gD' 11000) --at 2027-01-07T12:00:00Z > out

awk '
  /^TERM / { in_table = 1 }
  in_table && $3 ~ /^[0-9]+-[0-9]+-[0-9]+$/ {
    rows++
    if ($2 ~ /Sat|Sun/ || $3 ~ /-0[23]$/) closed++
    if (substr($3, 9) - $6 < 1) left++
    if (($6 ~ /^-/) != ($0 ~ /kept in month/)) mislabeled++
  }
  END { print rows, closed + 0, left + 0, mislabeled + 0 }
' out > totals
echo "11001 0 0 0" | diff - totals

# Every day, month and IMM date of the 90 years from 2028 is either placed or closed.
awk 'BEGIN {
  split("31 28 31 30 31 30 31 31 30 31 30 31", days)
  for (y = 2028; y < 2118; y++) for (m = 1; m <= 12; m++) {
    printf "%d-%02d\n", y, m
    if (m % 3 == 0) print "IMM" (4 + ++imm)
    last = days[m] + (m == 2 && y % 4 == 0 && y != 2100)
    for (d = 1; d <= last; d++) printf "%d-%02d-%02d\n", y, m, d
  }
}' > terms
"$PROGRAM" desk.json C1/C2 $(cat terms) --at 2027-01-07T12:00:00Z > out

awk '
  / is (on [0-9]+Y|day [0-9]+ of [0-9]+ from [0-9]+[MY] to [0-9]+Y)$/ { print $1 }
  /^No [-0-9]+: banks are closed for / { print substr($2, 1, 10) }
' out | sort > answered
sort terms | diff - answered
grep -q '^2117-12 is day 354 of 365 from 90Y to 91Y$' out

# Without --at, the ladder is for the present.
before=$(date -u +%F)
"$PROGRAM" desk.json C149/C150 > out
grep -q -e "^C149/C150 at $before " -e "^C149/C150 at $(date -u +%F) " out
