#!/bin/sh
# Tests the output and exit codes of the built program, $PROGRAM. It runs in an empty folder.
set -eu

# Runs a command, saves what it prints in the files out and err, and checks its exit code.
expect_exit() {
  expected_code=$1
  shift
  code=0
  "$@" > out 2> err || code=$?
  if [ "$code" != "$expected_code" ]; then
    echo "$*: expected exit code $expected_code, but got $code: $(cat err)"
    exit 1
  fi
}

expect_text() {
  grep -qF -- "$2" "$1" || { echo "expected '$2' in $1, but got: $(cat "$1")"; exit 1; }
}

cp "$(dirname "$0")/../examples/coaster.json" job.json

expect_exit 0 "$PROGRAM" job.json
expect_text out 'Found an order for 6 pours'

sed 's/"max_list": 3.0/"max_list": 1/' job.json | expect_exit 1 "$PROGRAM" -
expect_text out 'Proved that no order works'

sed 's/0\.3}/2.5}/' job.json | expect_exit 1 "$PROGRAM" --max-tries 0 -
expect_text out 'too big to fit anywhere'

expect_exit 2 "$PROGRAM" missing.json
expect_text err 'no such file or folder'

expect_exit 3 "$PROGRAM" --max-tries 1 job.json
expect_text out 'Gave up'

expect_exit 0 "$PROGRAM" "$(dirname "$0")/../examples/bulk_carrier.json"
expect_text out 'Found an order for 28 pours'

expect_exit 0 "$PROGRAM" "$(dirname "$0")/../examples/bulk_carrier_in_ballast.json"
expect_text out 'Found an order for 28 pours and 7 discharges'

# These use up the first search's default tries, and each answer has to come within ten seconds of
# processor time. That's for the code that ships, and $PROGRAM is only optimized under --thorough.
stet build "$(dirname "$0")/../src/main.stet" -o optimized
examples="$(dirname "$0")/../examples"
in_ten_seconds() (ulimit -t 10 && exec ./optimized "$@")

for job in wing_tanks tight_berth; do
  expect_exit 0 in_ten_seconds "$examples/$job.json"
  in_ten_seconds "$examples/$job.json" | cmp - out
  expect_exit 3 in_ten_seconds --max-tries 1000 "$examples/$job.json"
done

# Whichever wing tank goes first lists her too far.
sed 's/"max_list": 4/"max_list": 2/' "$examples/wing_tanks.json" | expect_exit 3 in_ten_seconds -

if [ -w /dev/full ]; then
  expect_exit 4 sh -c '"$PROGRAM" job.json > /dev/full'
  expect_text err 'the output is incomplete'
fi
