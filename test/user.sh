#!/bin/sh
# Adds the library to a new project, as a user would, and runs programs that import it.
set -eu

library=$PWD
scratch=$(mktemp -d)
trap 'rm -rf "$scratch"' EXIT

stet new "$scratch/user" tool empty
cd "$scratch/user"
stet add "$library" fx/ladder
cp "$library/examples/desk.json" src/

# Runs one of the examples as the new project's main. There the library's name has its scope.
run_example() {
  sed 's|^import ladder|import fx/ladder|' "$library/examples/$1" > src/main.stet
  stet run src/main.stet > printed
}

run_example three_months.stet
diff - printed <<'END'
SPOT settles on 2027-03-31, 0 days from spot
3M settles on 2027-06-30, 91 days from spot
END

run_example broken_dates.stet
diff - printed <<'END'
IMM1 is 19/33 of the way from 2027-05-28 to 2027-06-30
2027-10 is 29/92 of the way from 2027-09-30 to 2027-12-31
Offer 2027-06-01 instead of 2027-05-31
END

run_example by_hand.stet
diff - printed <<'END'
Independence Day holds up spot
Pay USD within 30 minutes
USD/CAD at 2027-07-02 19:30:00 UTC
Trade date Fri 2027-07-02, rolls in 1h 30m
Same-day payment: 30m left (USD 30m SOON, CAD 30m SOON)

TERM  SETTLES         DAYS  STEP  ODD  CUTOFF     MOVED BY
SPOT  Tue 2027-07-06     0     0   +3  USD 4d 0h  weekend; USD Independence Day (5 Jul)

Days from first to last: 0
No 1M: the USD calendar doesn't cover 2027-08-06
END
