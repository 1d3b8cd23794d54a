#!/bin/sh
# Tests the output and exit codes of the built program, $PROGRAM. It runs in an empty folder.
set -eu

# Runs the program, saves what it prints in the files out and err, and checks its exit code.
expect_exit() {
  expected_code=$1
  shift
  code=0
  "$PROGRAM" "$@" > out 2> err || code=$?
  if [ "$code" != "$expected_code" ]; then
    echo "$*: expected exit code $expected_code, but got $code: $(cat err)"
    exit 1
  fi
}

expect_text() {
  grep -qF -- "$2" "$1" || { echo "expected '$2' in $1, but got: $(head "$1")"; exit 1; }
}

expect_exit 0 --help
expect_text out usage
expect_text out '2^8 * 3^4 * 5'
expect_text out '100 times --max-divisors'

expect_exit 0 totient 4
grep '^[0-9]' out | cut -d' ' -f1 | tr '\n' ' ' > numbers
expect_text numbers '5 8 10 12 '

expect_exit 1 totient 14
expect_text out 'There is no solution.'

expect_exit 2 sum twelve
expect_text err 'TARGET must be a whole number'

# The product of 2^89 - 1 and 2^107 - 1 is out of reach, and the program has to say so in good time.
expect_exit 3 sum 100433627766186892221372630609062766858404681029709092356097
expect_text out "wasn't split"

# 20! is the totient of eight billion numbers, and the first come without a wait for the rest.
"$PROGRAM" totient 2432902008176640000 | head -n 3 > out
expect_text out 'Found 8389371542 solutions.'
expect_text out '2432902011297772771 = 1510913251 * 1610219521'

# A full disk ends the run with a message, whatever the verdict and however long the list.
expect_lost_output() {
  code=0
  timeout 20 "$PROGRAM" "$@" > /dev/full 2> err || code=$?
  [ "$code" = 101 ] || { echo "$* on a full disk: expected exit code 101, but got $code"; exit 1; }
  expect_text err 'preimage: output was lost'
}

expect_lost_output totient 14
expect_lost_output sum 147573952589676412927 --effort 0
expect_lost_output totient 2432902008176640000
expect_lost_output count 1606938044258990275541962092341162602522202993782792835301376  # 2^200
