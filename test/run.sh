#!/bin/sh
# Tests the output and exit codes of the built program, $PROGRAM. It runs in an empty folder.
set -eu

# Runs a command, saves what it prints in the files out and err, and checks its exit code.
expect_exit() {
  expected_code=$1
  shift
  code=0
  "$@" > out 2> err || code=$?
  if [ "$code" != "$expected_code" ]; then
    echo "$*: expected exit code $expected_code, but got $code: $(cat err)"
    exit 1
  fi
}

expect_text() {
  grep -qF -- "$2" "$1" || { echo "expected '$2' in $1, but got: $(cat "$1")"; exit 1; }
}

cat > network <<'END'
site a
site b
link north a b capacity 10 delay 1ms
link south a b capacity 10 delay 2ms
circuit bank a b demand 4 max-delay 2ms
END
expect_exit 0 "$PROGRAM" network
expect_text out 'circuit bank: protected'

expect_exit 2 "$PROGRAM" missing
expect_text err 'no such file or folder'

# A report that was lost must never pass for one in which all is protected.
if [ -w /dev/full ]; then
  expect_exit 3 sh -c '"$PROGRAM" network > /dev/full'
  expect_text err 'the report is incomplete'
  expect_exit 3 sh -c '"$PROGRAM" --paths network > /dev/full'
  expect_text err 'the list of paths is incomplete'
fi

# A plan is recorded by adding to the very file that's being read.
expect_exit 0 sh -c '"$PROGRAM" --paths network >> network'
expect_exit 0 "$PROGRAM" network
expect_text out '  kept     working and backup'

expect_exit 0 "$PROGRAM" --help
expect_text out usage
