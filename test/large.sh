#!/bin/sh
# Runs the built program, $PROGRAM, on many branches and on the largest numbers.
set -eu

awk 'BEGIN {
  print "branch,members,minimum,cap"
  for (i = 1; i <= 1000; i++) printf "B%d,%d,1,40\n", i, 20 + 900000 / i + i * 7919 % 500
}' > many.csv
"$PROGRAM" --size 5000 many.csv > out
grep -Eq '^Total +[0-9,]+( +5,000){5}$' out
[ "$(grep -c '^B[0-9]' out)" = 2000 ]

# Every branch is in the tie.
awk 'BEGIN { print "branch,members"; for (i = 1; i <= 1000; i++) printf "B%d,50\n", i }' > equal.csv
"$PROGRAM" --size 1500 equal.csv > out
[ "$(grep -c 'are tied for 500 places' out)" = 5 ]

# The memberships add up to 2^63 - 1, and the council is one smaller than that. D'Hondt ties,
# since every branch's last place is at exactly one member a place.
printf 'branch,members\nA,4611686018427387904\nB,4611686018427387902\nC,1\n' > huge.csv
"$PROGRAM" --size 9223372036854775806 huge.csv > out
whole=' +9,223,372,036,854,775,806'
tied=' +9,223,372,036,854,775,804 \+ 2 tied'
grep -Eq "^Total +9,223,372,036,854,775,807$whole$tied$whole$whole$whole\$" out

# A final list doesn't wait for margins, which would take many minutes here. B1 keeps 1,001 of its
# places, and the other 20,000 branches get one each and are tied for 5,000 more.
awk 'BEGIN {
  print "branch,members,held"
  for (i = 1; i <= 20001; i++) printf "B%d,50,%d\n", i, i == 1 ? 1002 : 2
}' > sitting.csv
winners=$(awk 'BEGIN { for (i = 2; i <= 5001; i++) printf "--winner b%d\n", i }')
"$PROGRAM" --size 26001 --max-loss 1 --final largest-remainder $winners sitting.csv > out
grep -qx 'B1,50,1002,1001,-1,' out
[ "$(grep -c ',50,2,2,0,won$' out)" = 5000 ]
[ "$(grep -c ',50,2,1,-1,lost$' out)" = 15000 ]

# Of 20,000 branches at 1 or 2, every fourth holds its tied place, which leaves one to draw.
awk 'BEGIN {
  print "branch,members,held"
  for (i = 1; i <= 20000; i++) printf "B%d,50,%d\n", i, i % 4 == 0 ? 2 : 1
}' > holders.csv
"$PROGRAM" --size 25001 --final dhondt --keep-held --winner B1 holders.csv > out
grep -qx 'B1,50,1,2,1,won' out
[ "$(grep -c ',50,2,2,0,kept$' out)" = 5000 ]
[ "$(grep -c ',50,1,1,0,lost$' out)" = 14999 ]

# Any number of blank rows may come above the header and below it, and they're all counted.
awk 'BEGIN {
  for (i = 1; i <= 200000; i++) print " ; ;"
  print "branch;members"
  for (i = 1; i <= 200000; i++) print " "
  print "A;5\nB;3"
}' > sparse.csv
"$PROGRAM" --size 4 --final dhondt sparse.csv > out
printf 'branch,members,held,places,change,lot\nA,5,,3,,\nB,3,,1,,\n' | cmp - out
echo 'a;1' >> sparse.csv
code=0
"$PROGRAM" --size 4 --final dhondt sparse.csv 2> err || code=$?
[ "$code" = 2 ]
grep -qx 'apportion: line 400004: a is listed twice' err
