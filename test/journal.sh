#!/bin/sh
# Compares a journal of 1.7 million lines (100 MB) with one that's written here. The rows are short
# and every one is bought or sold, so each piece has about as many entries as a piece can.
set -eu

awk 'BEGIN {
  count = 250000
  departments = 100000
  terms = "id,department,cost,salvage,start,life,method,rate"
  print terms ",accumulated,charge,closed" > "in.csv"
  print "action," terms ",proceeds" > "changes.csv"
  print "entry,date,kind,department,id,account,debit,credit"

  # Each purchase is charged in full in its first month.
  for (n = 0; n < count; n++) {
    department = sprintf("D%05d", n % departments)
    cost = 1 + n % 97
    charged[department] += cost
    print "buy,P" n "," department "," cost ",0,2027-01-01,1,digits,," > "changes.csv"
    start = ++entry ",2027-01-31,purchase," department ",P" n
    print start ",Equipment," cost ".00,"
    print start ",Accounts payable,," cost ".00"
  }

  for (n = 0; n < count; n++) {
    print "S" n ",Ops,9,0,2026-01-01,9,digits,,2,,2026-12" > "in.csv"
    print "sell,S" n ",,,,,,,,3" > "changes.csv"
    start = ++entry ",2027-01-31,sale,Ops,S" n
    print start ",Accounts receivable,3.00,"
    print start ",Accumulated depreciation,2.00,"
    print start ",Loss on sale,4.00,"
    print start ",Equipment,,9.00"
  }

  for (n = 0; n < departments; n++) {
    department = sprintf("D%05d", n)
    start = ++entry ",2027-01-31,depreciation," department ","
    print start ",Depreciation expense," charged[department] ".00,"
    print start ",Accumulated depreciation,," charged[department] ".00"
  }
}' > expected.csv

"$PROGRAM" in.csv --month 2027-01 --changes changes.csv --out jan > summary
cmp expected.csv jan/journal.csv

# The totals and the register have the same charges as the journal.
sum() { awk -F, "NR > 1 && $1 { sum += \$$2 } END { printf \"%.2f\", sum }" "jan/$3"; }
charged=$(sum '$6 == "Depreciation expense"' 7 journal.csv)
test "$(sum 1 6 departments.csv)" = "$charged"
test "$(sum 1 10 register.csv)" = "$charged"
test "$(cat summary)" = "2027-01: charged $charged on 250,000 assets"
