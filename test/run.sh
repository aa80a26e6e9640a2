#!/bin/sh
# Runs the built program, $PROGRAM, in an empty folder.
set -eu

# Scans and catalogs depend on the order of the points.
"$PROGRAM" points > points
test "$(wc -l < points)" -eq 10242
