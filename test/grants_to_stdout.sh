#!/bin/sh
# Sends the grants to the file that standard output goes to, which takes real redirections.
set -e

examples=$(dirname "$0")/../examples
play() { "$PROGRAM" "$examples/policy.json" "$examples/cold-climb.csv" --grants "$1"; }

play grants.csv > report
cat grants.csv "$examples/cold-climb.txt" > both

play out.txt > out.txt
cmp both out.txt
