#!/bin/sh
# Sends the grants to the file that standard output goes to, which takes real redirections.
set -e

examples=$(dirname "$0")/../examples
play() { "$PROGRAM" "$examples/policy.json" "$examples/cold-climb.csv" --grants "$1"; }

play grants.csv > report
cat grants.csv "$examples/cold-climb.txt" > both

play out.txt > out.txt
cmp both out.txt

# Whatever names that file, it gets the grants and then the report, and keeps what `>>` keeps.
ln -s out.txt soft
ln out.txt hard
cat report both > appended
for name in /dev/stdout /dev/fd/1 out.txt ./out.txt "$PWD/out.txt" soft hard; do
  play "$name" > out.txt
  cmp both out.txt

  cat report > out.txt
  play "$name" >> out.txt
  cmp appended out.txt
done

# A pipe gets both only if it's named, and any other file gets just the grants.
play /dev/stdout | cmp both -
play out.txt | cmp report -
cmp grants.csv out.txt

cat report > out.txt
play out.txt > /dev/null
cmp grants.csv out.txt
