#!/bin/sh
# Tries the built program, $PROGRAM. It runs in an empty folder.
set -e

printf 'servers alpha\nfile AUDIT 1200\n' > batch
"$PROGRAM" batch > out
grep -q '^AUDIT  *1,200 ' out
