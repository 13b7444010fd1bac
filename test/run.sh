#!/bin/sh
# Tests the output and exit codes of the built program, $PROGRAM. It runs in an empty folder.
set -eu

examples=$(dirname "$0")/../examples

"$PROGRAM" "$examples/small.json" | grep -q Wren
"$PROGRAM" --help | grep -q usage

code=0
echo '{}' | "$PROGRAM" - 2> err || code=$?
test "$code" = 1
