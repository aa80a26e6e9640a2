#!/bin/sh
# Checks how small the copies of 10,000 sample pearls are. It starts in an empty folder.
set -eu

# It takes the catalog's tolerance, the copy's, and the percentage of the size that it may have.
expect_saving() {
  "$PROGRAM" sample --count 10000 | "$PROGRAM" pack - -o "lot$1" -t "$1"
  "$PROGRAM" lighten "lot$1" -o "copy$2" -t "$2"
  test "$(wc -c < "copy$2")" -le "$(($(wc -c < "lot$1") * $3 / 100))"
  "$PROGRAM" sheet "lot$1" | sed "1s/--tolerance $1 /--tolerance $2 /" > expected
  "$PROGRAM" sheet "copy$2" | cmp - expected
}

expect_saving 5 20 30
expect_saving 20 50 85
