# What the scripts share. Each starts in an empty folder, with the built program's path in $PROGRAM.

# The processor time that one run may take. None needs more than about three seconds.
max_seconds=15

# Writes a plan from lines of "OWNER x0 x1 y0 y1 z0 z1". OWNER is `-` for the building, and each
# unit's lines come together. If the argument is 1, x and y are swapped.
as_plan() {
  cat > parts
  awk -v swapped="${1:-0}" '
    function corner(x, y) { return swapped ? "[" y "," x "]" : "[" x "," y "]" }
    function part() {
      return sprintf("{\"floor\":%d,\"ceiling\":%d,\"outline\":[%s,%s,%s,%s]}", $6, $7,
        corner($2, $4), corner($3, $4), corner($3, $5), corner($2, $5))
    }
    NR == FNR && $1 == "-" { print (parts++ ? "," : "{\"building\":[") part() }
    NR != FNR && $1 != "-" {
      if ($1 == unit) printf ","
      else printf "%s{\"name\":\"%s\",\"kind\":\"apartment\",\"parts\":[", unit ? "]}," : "],\"units\":[", $1
      unit = $1
      print part()
    }
    END { print "]}]}" }' parts parts
}

# Takes the exit code to expect, and the program's arguments. What it prints goes in the files out
# and err.
run() {
  expected_code=$1
  shift
  code=0
  (ulimit -t $max_seconds; exec "$PROGRAM" "$@") > out 2> err || code=$?
  if [ "$code" != "$expected_code" ]; then
    echo "$*: ended with $code, not $expected_code: $(cat err)" >&2
    exit 1
  fi
}

# Takes how many lines of the last run's output have to match a pattern, and the pattern.
expect_lines() {
  count=$(grep -cE -- "$2" out || true)
  [ "$count" = "$1" ] || { echo "expected $1 lines like '$2', but got $count"; exit 1; }
}

# Calls a function with 0 and with 1 at the same time, each in a folder of its own.
either_way_round() {
  mkdir as_drawn swapped
  (cd as_drawn; "$1" 0) &
  first=$!
  (cd swapped; "$1" 1) &
  second=$!
  failed=0
  wait $first || { echo "failed as drawn"; failed=1; }
  wait $second || { echo "failed with x and y swapped"; failed=1; }
  return $failed
}
