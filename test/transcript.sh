#!/bin/sh
# Runs each command in transcript.txt, and checks that the built program prints just what follows it.
set -eu

transcript=$(dirname "$0")/transcript.txt
sed -n 's/^\$ moths //p' "$transcript" > commands
while read -r words; do
  echo "\$ moths $words"
  "$PROGRAM" $words
done < commands > out
diff "$transcript" out
