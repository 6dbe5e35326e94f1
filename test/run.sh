#!/bin/sh
# Tests the output and exit codes of the built program, $PROGRAM. It runs in an empty folder.
set -eu

# Runs a command, saves what it prints in the files out and err, and checks its exit code.
expect_exit() {
  expected_code=$1
  shift
  code=0
  "$@" > out 2> err || code=$?
  if [ "$code" != "$expected_code" ]; then
    echo "$*: expected exit code $expected_code, but got $code: $(cat err)"
    exit 1
  fi
}

expect_text() {
  grep -qF -- "$2" "$1" || { echo "expected '$2' in $1, but got: $(cat "$1")"; exit 1; }
}

expect_exit 0 "$PROGRAM" --log
expect_text out 'serial 68, 2,817 km'

expect_exit 2 "$PROGRAM" --dead bell
expect_text err 'has to be one of'

expect_exit 0 "$PROGRAM" --help
expect_text out usage
expect_text out '--short ground@display'
expect_text out 'With --quick'
expect_text out '20th round'
expect_text out '(1 to 200000)'

expect_exit 2 "$PROGRAM" --rounds 200001
expect_text err '--rounds: must be at most 200000'
test ! -s out

# A million polls.
expect_exit 1 "$PROGRAM" --rounds 200000 --dead display
expect_text out 'battery  200000 of 200000 replies good'
expect_text out 'from 200,000 polls: #4, #9, ..., #999999'
test "$(grep -c '^[A-Z]' out)" = 1

# A million polls, over the five runs of a search.
expect_exit 1 "$PROGRAM" --rounds 70000 --rise 40@motor --dead battery --locate
expect_text out 'run 5    70000 of 70000 echoes good, from #980001, as far as the battery'
expect_text out 'Echo failed with it, in 140,000 polls: #840001, #840002, ..., #980000'
expect_text out 'Evidence, from 980,000 polls: #1, #2, ..., #980000'
test "$(grep -c '^[A-Z]' out)" = 3

# Eight of the motor's replies are out of step, though it has no twin.
expect_exit 1 "$PROGRAM" --garble motor --drift motor=-20 --rounds 50000
expect_text out 'from 50,000 polls: #2, #7, ..., #249997'
test "$(grep -c '^[A-Z]' out)" = 1

# --quick would take hours over these if it judged all the polls afresh after each round. The first
# is a sound bicycle, and the second has a suspicion from its 387th round on.
expect_exit 0 "$PROGRAM" --rounds 200000
mv out plain
expect_exit 0 "$PROGRAM" --rounds 200000 --quick
cmp plain out

expect_exit 1 "$PROGRAM" --rounds 200000 --quick --unplug motor --drift battery=-11 --seed 11
expect_text out 'stopped after 195283 of 200000 rounds'
expect_text out 'from 3 polls: #387, #164177, #195283'
