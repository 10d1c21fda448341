#!/bin/sh
# Tests the output and exit codes of the built program, on the files in examples/.
set -eu
. "$(dirname "$0")/helpers.lib"

expect_text() {
  grep -qF -- "$2" "$1" || { echo "expected '$2' in $1, but got: $(cat "$1")"; exit 1; }
}

examples=$(dirname "$0")/../examples

run 0 boxes "$examples/draft.json"
diff "$examples/draft.boxes.txt" out

run 1 check "$examples/draft.json"
diff "$examples/draft.check.txt" out

run 0 check "$examples/amended.json"

run 1 compare "$examples/draft.json" "$examples/amended.json"
diff "$examples/compare.txt" out

run 1 compare --renamed "Flat 2=Flat 3" --renamed "Flat 3=Flat 4" \
  "$examples/amended.json" "$examples/renumbered.json"
diff "$examples/renumbered.compare.txt" out

run 1 check --walls 30 "$examples/inner_faces.json"
diff "$examples/inner_faces.check.txt" out

# README.md shows these two reports, each below its command.
expect_shown() {
  awk -v command="\$ tmp/register $1" '/^```/ { is_in = 0 } is_in; $0 == command { is_in = 1 }' \
    "$examples/../README.md" | diff - out
}

run 1 check "$examples/small.json"
expect_shown "check examples/small.json"

run 1 compare "$examples/small.json" "$examples/small_amended.json"
expect_shown "compare examples/small.json examples/small_amended.json"

run 0 check "$examples/small_amended.json"

# A report that couldn't be written mustn't pass for a clean one.
if [ -w /dev/full ]; then
  code=0
  "$PROGRAM" check "$examples/amended.json" > /dev/full 2> err || code=$?
  [ "$code" = 3 ] || { echo "a full disk ended with $code, not 3: $(cat err)"; exit 1; }
fi

run 2 boxes missing
expect_text err 'no such file or folder'

run 0 --help
expect_text out usage
