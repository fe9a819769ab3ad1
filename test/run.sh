#!/bin/sh
# Runs the built program, $PROGRAM, in an empty folder.
set -eu

printf 'cat\ntiger\n' > words.txt
"$PROGRAM" words.txt | grep -q TIGER
"$PROGRAM" --help | grep -q usage
