#!/bin/sh
# Tests the output and exit codes of the built program, $PROGRAM. It runs in an empty folder.
set -eu

# Runs a command, saves what it prints in the files out and err, and checks its exit code.
expect_exit() {
  expected_code=$1
  shift
  code=0
  "$@" > out 2> err || code=$?
  if [ "$code" != "$expected_code" ]; then
    echo "$*: expected exit code $expected_code, but got $code: $(cat err)"
    exit 1
  fi
}

expect_text() {
  grep -qF -- "$2" "$1" || { echo "expected '$2' in $1, but got: $(cat "$1")"; exit 1; }
}

expect_exit 2 "$PROGRAM" missing
expect_text err 'no such file or folder'

expect_exit 0 "$PROGRAM" --help
expect_text out usage

cat > plan <<PLAN
type pumper
center Valley
center Hills
station Oak in Valley
station Pine in Hills
road Oak to Pine takes 12
engine E1 pumper at Oak
engine E2 pumper at Pine
district Town needs 1 pumper at Oak
fire Ridge needs 1 pumper at 5 past Oak from 10 to 90
PLAN

# The same seed gives the same run, and another seed gives another.
expect_exit 0 "$PROGRAM" plan --loss 50 --seed 7
expect_text out 'cover Town'
mv out first
expect_exit 0 "$PROGRAM" --loss 50 --seed 7 < plan
diff first out
expect_exit 0 "$PROGRAM" plan --loss 50 --seed 8
if cmp -s first out; then echo "the seed made no difference"; exit 1; fi

expect_exit 1 "$PROGRAM" plan --loss 100

# The latest and longest service that a plan can have, with another that has to wait for it.
printf 'service E1 at 1000000 takes 1000000\nservice E1 at 1000000 takes 20000\n' >> plan
expect_exit 0 "$PROGRAM" plan --loss 0 --repeats 0 --delay 1
expect_text out '1000000  2000001  2020001    2020002  service'
expect_text out 'The run ended at minute 2020015, with every crew at home.'
