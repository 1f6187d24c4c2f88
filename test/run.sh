#!/bin/sh
# Tests the output and exit codes of the built program, $PROGRAM. It runs in an empty folder.
set -eu

# Rates these files, saves what's printed in the files out and err, and checks the exit code.
expect_exit() {
  expected_code=$1
  shift
  code=0
  "$PROGRAM" --network network.csv --caps caps.csv --zone UTC "$@" > out 2> err || code=$?
  if [ "$code" != "$expected_code" ]; then
    echo "$*: expected exit code $expected_code, but got $code: $(cat err)"
    exit 1
  fi
}

expect_text() {
  grep -qF -- "$2" "$1" || { echo "expected '$2' in $1, but got: $(cat "$1")"; exit 1; }
}

printf 'from,to,min_seconds,prices\nA,B,60,3\n' > network.csv
printf 'vehicle,cap\n*,2.50\n' > caps.csv
printf 'vehicle,gantry,time\nCAR,B,2027-01-05T08:01:00Z\nCAR,A,2027-01-05T08:00:00Z\n' > passages.csv
expect_exit 0 passages.csv
expect_text out 'observed,,3.00,0.50,2.50'

expect_exit 1 caps.csv
expect_text err 'no column called gantry'

expect_exit 2 missing
expect_text err 'no such file or folder'

expect_exit 0 --help
expect_text out usage

# A bill that couldn't be written mustn't look like a success.
if [ -e /dev/full ]; then
  ln -sf /dev/full out
  expect_exit 3 passages.csv
  printf 'vehicle,day,charged\n' > sent.csv
  expect_exit 3 --report adjustments --billed sent.csv passages.csv
fi
