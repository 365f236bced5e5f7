#!/bin/sh
# Closes a register of two million assets, which takes many pieces.
set -eu

awk 'BEGIN {
  print "id,department,cost,salvage,start,life,method,rate,accumulated,charge,closed"
  split("straight, declining,40 digits,", methods, " ")
  for (n = 0; n < 2000000; n++) {
    cost = 100 + (n * 7919) % 999983
    printf "A%d,D%d,%d.%02d,%d,%d-%02d-01,%d,%s,%d,,2026-12\n", n, n % 500, cost, n % 97, cost / 10,
      2020 + n % 7, 1 + n % 12, 12 + n % 229, methods[1 + n % 3], cost / 3
  }
}' > in.csv

"$PROGRAM" in.csv --month 2027-01 --out simd > summary
"$PROGRAM" in.csv --month 2027-01 --out plain --plain > /dev/null
diff -r simd plain

# Every asset is still there, in order, and the charges add up to what was reported.
test "$(cut -d, -f1-6 in.csv | cksum)" = "$(cut -d, -f1-6 simd/register.csv | cksum)"
cents=$(awk -F, 'NR > 1 { sub(/\./, "", $10); sum += $10 } END { printf "%.0f", sum }' simd/register.csv)
test "$(tr -d . < summary)" = "2027-01: charged $cents on 2,000,000 assets"

# In whole units too, all three files have the charges that were reported. A charge only has cents if
# it takes its asset to the leftover value.
"$PROGRAM" in.csv --month 2027-01 --out whole --whole > summary
"$PROGRAM" in.csv --month 2027-01 --out whole-plain --whole --plain > /dev/null
diff -r whole whole-plain
sum() { tr -d . < "whole/$3" | awk -F, "NR > 1 && $1 { sum += \$$2 } END { printf \"%.0f\", sum }"; }
rounded=$(sum 1 10 register.csv)
test "$(tr -d . < summary)" = "2027-01: charged $rounded on 2,000,000 assets"
test "$(sum 1 6 departments.csv)" = "$rounded"
test "$(sum '$6 == "Depreciation expense"' 7 journal.csv)" = "$rounded"
tr -d . < whole/register.csv | awk -F, 'NR > 1 && $10 % 100 && $3 - $9 != 100 * $4 { exit 1 }'
rm -r whole whole-plain

# Takes part of a message, and then the inputs and options. That run has to be refused with the
# message, and leave nothing behind.
expect_refusal() {
  message=$1
  shift
  code=0
  "$PROGRAM" "$@" --month 2027-01 --out refused 2> err || code=$?
  test "$code" = 1
  grep -qF "$message" err
  test -z "$(ls -A | grep refused)"
}

with_last_row() { cat in.csv; echo "$1"; }

# A mistake in a pipe's last row is found.
with_last_row 'B,D,1,2,2027-01-01,1,straight,,0,,' |
  expect_refusal 'line 2000002: salvage is more than cost' /dev/stdin
with_last_row 'A7,D,1,0,2027-01-01,1,straight,,0,,' |
  expect_refusal 'more than one asset has the id A7' /dev/stdin

# Each typing mistake has the right line, far into either file, with SIMD or without.
awk 'BEGIN {
  print "action,id,department,cost,salvage,start,life,method,rate,proceeds"
  for (n = 0; n < 500000; n++) printf "buy,B%d,D,900,0,2022-02-09,60,straight,,\n", n
}' > bought.csv

# Takes a file, the rows to put in as its line 400,001, and how the message goes on.
try_typo() {
  { head -n 400000 "$1"; printf "$2"; tail -n +400001 "$1"; } > typo.csv
  if [ "$1" = in.csv ]; then inputs=typo.csv; else inputs='in.csv --changes typo.csv'; fi
  for option in '' --plain; do
    expect_refusal "\"typo.csv\", line 400001: $3" $inputs $option
  done
}

try_typo in.csv 'B,",1,0,2027-01-01,1,digits,,0,,\nC,",1,0,2027-01-01,1,digits,,0,,\n' 'a quoted cell'
try_typo in.csv 'B,D,1,0,2027-01-01,1,declining,0.99,0,,\n' 'rate is'
try_typo in.csv 'A7 ,D,1,0,2027-01-01,1,digits,,0,,\n' 'id is'
try_typo bought.csv 'move,A1,",,,,,,,\nmove,A2,",,,,,,,\n' 'a quoted cell'
try_typo bought.csv 'buy,C,D,1,0,2027-01-01,1,switched,0.99,\n' 'rate is'
try_typo bought.csv 'buy,C,D,1,0,2022-01-31,60,digits,,\n' 'start is'
try_typo bought.csv 'move,A1,"D ",,,,,,,\n' 'department is'
rm bought.csv typo.csv

# A file isn't kept in memory as a pipe is, so its pieces are read again to compare their ids.
with_last_row 'A1234567,D,1,0,2027-01-01,1,straight,,0,,' > repeated.csv
expect_refusal 'more than one asset has the id A1234567' repeated.csv
rm repeated.csv

# With its ids in no order and many changes, a file gives the same results as a pipe.
awk -F, -v OFS=, 'NR > 1 { $1 = sprintf("A%d", (NR - 2) * 7919 % 2000000) } 1' in.csv > mixed.csv
awk 'BEGIN {
  print "action,id,department,cost,salvage,start,life,method,rate,proceeds"
  for (n = 0; n < 20000; n++) {
    printf "buy,B%d,D%d,900,0,2027-01-09,36,straight,,\n", n, n % 700
    if (n % 2) printf "sell,A%d,,,,,,,,50\n", n * 97
    else printf "revise,A%d,,,,,48,,,\n", n * 97
  }
}' > changes.csv

"$PROGRAM" mixed.csv --month 2027-01 --changes changes.csv --out mixed > summary
cat mixed.csv | "$PROGRAM" /dev/stdin --month 2027-01 --changes changes.csv --out piped > /dev/null
diff -r mixed piped
grep -qF 'on 2,010,000 assets' summary
test "$(grep -c ',sale,.*,Equipment,' mixed/journal.csv)" = 10000
rm -r mixed.csv mixed piped plain

# Moving every asset changes no charge. The company's totals stay too, but for equal moves in and out.
awk -F, 'NR == 1 { print "action,id,department,cost,salvage,start,life,method,rate,proceeds" }
  NR > 1 { printf "move,%s,D%d,,,,,,,\n", $1, (substr($2, 2) + 1 + NR % 300) % 700 }' in.csv > moves.csv
"$PROGRAM" in.csv --month 2027-01 --changes moves.csv --out moved > summary
test "$(tr -d . < summary)" = "2027-01: charged $cents on 2,000,000 assets"
test "$(cut -d, -f1,3- simd/register.csv | cksum)" = "$(cut -d, -f1,3- moved/register.csv | cksum)"
test "$(cut -d, -f3 moves.csv | cksum)" = "$(cut -d, -f2 moved/register.csv | cksum)"
total() { tr -d . < "$1/departments.csv" | awk -F, "NR > 1 { sum += \$$2 } END { printf \"%.0f\", sum }"; }
for column in 2 3 4 5 6 7 10 11 12 13; do
  test "$(total simd $column)" = "$(total moved $column)"
done
test "$(total moved 8)" = "$(total simd 3)"
test "$(total moved 9)" = "$(total simd 3)"
test "$(grep -c ',move,' moved/journal.csv)" = 8000000
