#!/bin/sh
# Runs the built program, $PROGRAM, on many branches and on the largest numbers.
set -eu

awk 'BEGIN {
  print "branch,members,minimum,cap"
  for (i = 1; i <= 1000; i++) printf "B%d,%d,1,40\n", i, 20 + 900000 / i + i * 7919 % 500
}' > many.csv
"$PROGRAM" --size 5000 many.csv > out
grep -Eq '^Total +[0-9,]+( +5,000){5}$' out
[ "$(grep -c '^B[0-9]' out)" = 2000 ]

# Every branch is in the tie.
awk 'BEGIN { print "branch,members"; for (i = 1; i <= 1000; i++) printf "B%d,50\n", i }' > equal.csv
"$PROGRAM" --size 1500 equal.csv > out
[ "$(grep -c 'are tied for 500 places' out)" = 5 ]

# The memberships add up to 2^63 - 1, and the council is one smaller than that. D'Hondt ties,
# since every branch's last place is at exactly one member a place.
printf 'branch,members\nA,4611686018427387904\nB,4611686018427387902\nC,1\n' > huge.csv
"$PROGRAM" --size 9223372036854775806 huge.csv > out
whole=' +9,223,372,036,854,775,806'
tied=' +9,223,372,036,854,775,804 \+ 2 tied'
grep -Eq "^Total +9,223,372,036,854,775,807$whole$tied$whole$whole$whole\$" out
