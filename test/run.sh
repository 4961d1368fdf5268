#!/bin/sh
# Runs the built program, $PROGRAM, on the example.
set -e

examples=$(dirname "$0")/../examples
"$PROGRAM" "$examples/policy.json" "$examples/cold-climb.csv" > report
diff "$examples/cold-climb.txt" report
