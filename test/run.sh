#!/bin/sh
# Tests the output and exit codes of the built program, $PROGRAM. It runs in an empty folder.
set -eu

# Runs a command, saves what it prints in the files out and err, and checks its exit code.
expect_exit() {
  expected_code=$1
  shift
  code=0
  "$@" > out 2> err || code=$?
  if [ "$code" != "$expected_code" ]; then
    echo "$*: expected exit code $expected_code, but got $code: $(cat err)"
    exit 1
  fi
}

expect_text() {
  grep -qF -- "$2" "$1" || { echo "expected '$2' in $1, but got: $(cat "$1")"; exit 1; }
}

examples=$(dirname "$0")/../examples

expect_exit 0 "$PROGRAM" boxes "$examples/draft.json"
diff "$examples/draft.boxes.txt" out

expect_exit 1 "$PROGRAM" check "$examples/draft.json"
diff "$examples/draft.check.txt" out

expect_exit 0 "$PROGRAM" check "$examples/amended.json"

expect_exit 1 "$PROGRAM" compare "$examples/draft.json" "$examples/amended.json"
diff "$examples/compare.txt" out

expect_exit 1 "$PROGRAM" compare --renamed "Flat 2=Flat 3" --renamed "Flat 3=Flat 4" \
  "$examples/amended.json" "$examples/renumbered.json"
diff "$examples/renumbered.compare.txt" out

expect_exit 1 "$PROGRAM" check --walls 30 "$examples/inner_faces.json"
diff "$examples/inner_faces.check.txt" out

# A report that couldn't be written mustn't pass for a clean one.
if [ -w /dev/full ]; then
  expect_exit 3 sh -c '"$0" check "$1" > /dev/full' "$PROGRAM" "$examples/amended.json"
fi

expect_exit 2 "$PROGRAM" boxes missing
expect_text err 'no such file or folder'

expect_exit 0 "$PROGRAM" --help
expect_text out usage
