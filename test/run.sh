#!/bin/sh
# Tests the output and exit codes of the built program, $PROGRAM. It runs in an empty folder.
set -eu

# Runs a command, saves what it prints in the files out and err, and checks its exit code.
expect_exit() {
  expected_code=$1
  shift
  code=0
  "$@" > out 2> err || code=$?
  if [ "$code" != "$expected_code" ]; then
    echo "$*: expected exit code $expected_code, but got $code: $(cat err)"
    exit 1
  fi
}

expect_text() {
  grep -qF -- "$2" "$1" || { echo "expected '$2' in $1, but got: $(cat "$1")"; exit 1; }
}

# 50,000 months of daily values, laid out as in GHCN-Daily, come back byte for byte.
format='(A11,I4,I2.2,A4,31(F5.1,3A1))'
awk 'BEGIN {
  for (month = 0; month < 50000; month++) {
    printf "USC00011084%04d%02dTMAX", 1900 + month % 120, 1 + month % 12
    for (day = 0; day < 30; day++) printf "%5d  6", (month * 31 + day) % 801 - 400
    print "-9999   "
  }
}' > daily
expect_exit 0 "$PROGRAM" read "$format" daily --missing -9999
expect_text err 'cells left empty: 50000 missing'
mv out daily.csv
expect_exit 0 "$PROGRAM" write "$format" daily.csv --missing -9999 --implied
cmp daily out
expect_exit 1 "$PROGRAM" check "$format" daily --missing -9999 --summary
expect_text out '50,000  missing'

# With only CRs between them they're one line of 13 MB, which stops read with a short message.
tr '\n' '\r' < daily > one_line
expect_exit 1 "$PROGRAM" read "$format" one_line --missing -9999
expect_text err 'line 1: there'
[ "$(wc -c < err)" -lt 200 ]

# Two copies that are joined after a Ctrl-Z are read up to the join.
{ cat daily; printf '\032'; cat daily; } > joined
expect_exit 1 "$PROGRAM" read "$format" joined --missing -9999 --ignore extra
expect_text err 'line 50001: the line starts with a Ctrl-Z'
cmp daily.csv out

# One record that holds a quarter-degree grid of the globe comes back byte for byte too.
awk 'BEGIN { for (n = 1; n <= 1036800; n++) printf "%8.2f%s", n % 9000 / 100, n % 10 ? "" : "\n" }' > grid
"$PROGRAM" read '(10F8.2)' --values 1036800 grid | "$PROGRAM" write '(10F8.2)' --values 1036800 > out
cmp grid out

# Its opening mark shifts the first line's ten values for splitting, and a Ctrl-Z touches the last.
printf '\357\273\277%s\032' "$(cat grid)" > marked
expect_exit 1 "$PROGRAM" check '(10F8.2)' --values 1036800 marked --summary
expect_text out '11 of 1,036,800 values flagged'

# 20,000 blocks of up to 9 years, and then one of 500,000, come back byte for byte.
awk 'BEGIN {
  for (station = 0; station <= 20000; station++) {
    years = station < 20000 ? station % 10 : 500000
    printf "%6d%7d%7d\n", station, 1901, 1900 + years
    for (year = 1901; year <= 1900 + years; year++) printf "%7d%5.1f\n", year, year % 300 / 10
  }
}' > stations
set -- '(I7,F5.1)' --lead '(I6,2I7)' --count field_2..field_3
"$PROGRAM" read "$@" stations | "$PROGRAM" write "$@" > out
cmp stations out
sed '$d' stations > short
expect_exit 1 "$PROGRAM" check "$@" short
expect_text err 'line 110001: the file ends after 499999 of 500000 records'

# With --round, the grid comes back after a script has left a little noise in each number.
awk '{ for (n = 1; n <= NF; n++) printf "%s%s", NR + n == 2 ? "" : ",", $n "0000000000001" }' grid > noisy
expect_exit 0 "$PROGRAM" write '(10F8.2)' --values 1036800 --no-header --round noisy
expect_text err 'numbers rounded: 1036800'
cmp grid out

# Rounding carries through ten million nines.
{ head -c 10000000 /dev/zero | tr '\0' 9; echo .5; } > nines
expect_exit 0 "$PROGRAM" write '(I10000001)' --no-header --round nines
{ printf 1; head -c 10000000 /dev/zero | tr '\0' 0; echo; } | cmp - out

# The widest field that a format may have.
echo 1.5 > cell
expect_exit 0 "$PROGRAM" write '(F100000000.1)' --no-header cell
mv out wide
expect_exit 0 "$PROGRAM" read '(F100000000.1)' --no-header wide
cmp cell out

expect_exit 2 "$PROGRAM" read '(I4)' missing
expect_text err 'no such file or folder'

expect_exit 0 "$PROGRAM" --help
expect_text out usage
