#!/bin/sh
# Tests the output and exit codes of the built program, $PROGRAM. It runs in an empty folder.
set -eu

# Runs a command, saves what it prints in the files out and err, and checks its exit code.
expect_exit() {
  expected_code=$1
  shift
  code=0
  "$@" > out 2> err || code=$?
  if [ "$code" != "$expected_code" ]; then
    echo "$*: expected exit code $expected_code, but got $code: $(cat err)"
    exit 1
  fi
}

expect_text() {
  grep -qF -- "$2" "$1" || { echo "expected '$2' in $1, but got: $(cat "$1")"; exit 1; }
}

cat > budget.json <<'END'
{"town": "Alder", "rate_decimals": 2, "classes": [{"name": "Home"}],
 "funds": [{"name": "General", "needs": 1000.01}]}
END
printf 'parcel,class,value,exemptions\n1,Home,100000,\n' > parcels.csv

expect_exit 0 "$PROGRAM" rates budget.json parcels.csv
expect_text out 'General  10.01  $1,000.01  $1,001.00    $0.99'

expect_exit 2 "$PROGRAM" rates budget.json missing
expect_text err 'no such file or folder'

expect_exit 3 sh -c '"$PROGRAM" rates budget.json parcels.csv > /dev/full'
expect_text err 'the output is incomplete'

expect_exit 0 "$PROGRAM" --help
expect_text out usage

example=$(dirname "$0")/../example

# README.md has the whole of this file, as an indented block.
expect_in_readme() {
  case $(cat "$example/../README.md") in
    *"$(sed 's/^./    &/' "$1")"*) ;;
    *) echo "README.md doesn't show this: $(cat "$1")"; exit 1 ;;
  esac
}

# Its first example runs as shown.
expect_in_readme "$example/small.json"
expect_in_readme "$example/small.csv"
for command in rates bills; do
  expect_exit 0 "$PROGRAM" "$command" "$example/small.json" "$example/small.csv"
  expect_text out '1 Oak St'
  expect_in_readme out
done

# The larger examples that it links to.
expect_exit 0 "$PROGRAM" rates "$example/budget.json" "$example/parcels.csv"
expect_text out 'Total    14.66  $88,350.00  $88,478.46  $128.46'
expect_text out 'Residential       $3,745.31  +$254.76'
expect_exit 0 "$PROGRAM" rates "$example/districts.json" "$example/districts.csv"
expect_text out 'Streetlights  Village       $451,800.00   1.00     $450.00     $451.80    $1.80'
expect_text out 'Village + North Fire        3  19.23'
