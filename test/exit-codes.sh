#!/bin/sh
# Checks the exit codes that only a real machine shows: for lost output, and for too little memory.
set -e

# Checks the exit code of a run of this batch, whose output goes to $3.
expect_exit_code() {
  printf "$2" > small
  code=0
  "$PROGRAM" small > "$3" 2> errors || code=$?
  test "$code" = "$1"
}

if [ -w /dev/full ]; then expect_exit_code 3 'servers a\n' /dev/full; fi
expect_exit_code 102 'servers a\nfile HUGE 72057594037927936\n' output
