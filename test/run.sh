#!/bin/sh
# Runs the built program, $PROGRAM, on real files and with the real Python.
set -eu

# Runs a command, saves what it prints in the files out and err, and checks its exit code.
expect_exit() {
  expected_code=$1
  shift
  code=0
  "$PROGRAM" "$@" --terms terms.csv --options options.csv > out 2> err || code=$?
  if [ "$code" != "$expected_code" ]; then
    echo "$*: expected exit code $expected_code, but got $code: $(cat err)"
    exit 1
  fi
}

expect_text() {
  grep -qF -- "$2" "$1" || { echo "expected '$2' in $1, but got: $(cat "$1")"; exit 1; }
}

# The reports are for days in the past, so that the real clock can't change their answers.
cat > terms.csv <<END
id,tenant,suites,start,end,signed
L1,Ash,400,2011-07-01,2016-06-30,2011-03-01
L2,Birch,410,2010-10-01,2015-09-30,2010-06-15
END
cat > options.csv <<END
id,kind,under,depends_on,suites,start,months,end,opens_months,closes_months,granted,exercised,waived
A1,expansion,L1,,410,2016-07-01,60,,12,6,,,
B1,renewal,L2,,,,36,,12,6,,,
END

expect_exit 0 windows --as-of 2015-03-31
expect_text out '2014-09-30 to 2015-03-31  live, open now'
expect_exit 0 windows --as-of 2015-03-31 --month-end same-day
expect_text out '2014-09-30 to 2015-03-30  lapsed with no notice'

expect_exit 1 clashes --as-of 2015-03-31
expect_text out 'Needs a waiver from Birch (renewal option B1)'
expect_exit 0 clashes --as-of 2015-04-01

expect_exit 0 suites --as-of 2015-03-31
expect_text out '2021-07-01 onward'

expect_exit 1 offer 410 --from 2015-10-01 --until 2016-06-30 --as-of 2015-03-31
expect_exit 0 offer 410 --from 2015-10-01 --until 2016-06-30 --as-of 2015-04-01
expect_text out 'safe to offer'

# A report that couldn't be written mustn't look like one that found no clash.
if [ -w /dev/full ]; then
  code=0
  "$PROGRAM" clashes --terms terms.csv --options options.csv --as-of 2015-04-01 > /dev/full 2> err || code=$?
  [ "$code" = 3 ] || { echo "expected exit code 3 for lost output, but got $code"; exit 1; }
  expect_text err 'output was lost'
fi

rm options.csv
expect_exit 2 windows
expect_text err 'no such file or folder'
