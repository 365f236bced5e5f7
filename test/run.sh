#!/bin/sh
# Tests the output and exit codes of the built program, $PROGRAM. It runs in an empty folder.
set -eu

# Runs a command, saves what it prints in the files out and err, and checks its exit code.
expect_exit() {
  expected_code=$1
  shift
  code=0
  "$@" > out 2> err || code=$?
  if [ "$code" != "$expected_code" ]; then
    echo "$*: expected exit code $expected_code, but got $code: $(cat err)"
    exit 1
  fi
}

expect_text() {
  grep -qF -- "$2" "$1" || { echo "expected '$2' in $1, but got: $(cat "$1")"; exit 1; }
}

cat > in.csv <<'END'
id,department,cost,salvage,start,life,method,rate,accumulated,charge,closed
D1,Office,1200.00,0,2026-01-05,24,straight,,600.00,,2026-12
END

expect_exit 0 "$PROGRAM" in.csv --month 2027-01 --out jan
expect_text jan/register.csv 'D1,Office,1200.00,0,2026-01-05,24,straight,,650.00,50.00,2027-01'

# The register may come through a pipe, and the folder may be named with a slash.
cat in.csv | expect_exit 0 "$PROGRAM" /dev/stdin --month 2027-01 --out piped/
diff -r jan piped

expect_exit 1 "$PROGRAM" jan/register.csv --month 2027-01 --out again
expect_text err 'line 2: closed is'
test ! -e again

expect_exit 2 "$PROGRAM" missing --month 2027-01 --out again
expect_text err 'no such file or folder'

expect_exit 3 "$PROGRAM" in.csv --month 2027-01 --out jan
expect_text err "can't save \"jan\": it already exists"

# The limit lets the message be written, but not the results.
{ cat in.csv; seq -f 'A%g,Office,1,0,2027-01-01,1,straight,,0,,' 1000; } > register.csv
(ulimit -f 8; expect_exit 3 "$PROGRAM" register.csv --month 2027-01 --out limited/)
expect_text err "can't save \"limited/\": it's too large"
test ! -e limited

expect_exit 0 "$PROGRAM" --help
expect_text out usage
