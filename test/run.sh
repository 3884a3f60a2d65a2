#!/bin/sh
# Tests the output and exit codes of the built program, $PROGRAM.
set -eu

"$PROGRAM" solve 2 4 | grep -q 'B=4'
"$PROGRAM" --help | grep -q usage
