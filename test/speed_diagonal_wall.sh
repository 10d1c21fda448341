#!/bin/sh
# Checks a diagonal wall in steps of 1 cm, which is one outline with 100,000 corners.
set -eu
. "$(dirname "$0")/helpers.lib"

awk 'BEGIN {
  n = 50000
  printf "{\"building\":[{\"floor\":0,\"ceiling\":1,\"outline\":[[0,0],[%d,0],[%d,%d],[0,%d]]}],", n, n, n, n
  printf "\"units\":[{\"name\":\"A\",\"kind\":\"common\",\"parts\":[{\"floor\":0,\"ceiling\":1,\"outline\":[[0,0]"
  for (y = 0; y < n; y++) printf ",[%d,%d],[%d,%d]", n - y, y, n - y, y + 1
  printf ",[0,%d]]}]}]}\n", n
}' > steps.json

run 1 check steps.json
expect_lines 1 '^  Singly claimed +1250\.025000$'
expect_lines 1 '^  Pocket 1, next to "A": 1249\.975000 m'
