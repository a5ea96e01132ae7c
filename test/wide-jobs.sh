#!/bin/sh
# Checks that a limit or a crash adds little to the time of a job of 12,000 steps that each use 40
# files. Each run needs a second or two, and one that compared the steps in pairs would need minutes.
set -e

# Writes a job whose step number s has the lines that the awk code $1 prints, and then for each of
# the 40 files, those that $2 prints. Any step in $3 comes before them.
write_job() {
  awk -v first="$3" 'BEGIN {
    print "servers a b\nwindow 100h\ngroup M 1"
    for (f = 0; f < 40; f++) print "file BANK.RATES.R" f " 1"
    print "job J\n" first
    for (s = 0; s < 12000; s++) {
      print "step S" s " 1s"
      '"$1"'
      for (f = 0; f < 40; f++) { file = "BANK.RATES.R" f; '"$2"' }
    }
  }' > batch
  echo "$1; $2"
  timeout 20 "$PROGRAM" batch > calm
}

expect_quick_limit() {
  awk '{ print } /^group/ { print "limit M 1" }' batch > limited
  timeout 20 "$PROGRAM" limited > story
  cmp calm story
}

expect_quick_crash() {
  timeout 20 "$PROGRAM" batch crash:J.S11999 > story
  grep -q 'Recovery plan' story
  sed -n '/^Final catalog/,$p' calm > expected
  sed -n '/^Final catalog/,$p' story | cmp - expected
}

# These are ways to use temporary files,
own='print "create &&T" s " 1"'
chains='print "create &&T" s " 1"; if (s > 1) print "read &&T" (s - 2)'
shared='if (s % 2) print "read &&T"'

# and these are ways to use the 40.
reads='print "read " file'
one_writer='print (s == 11998 ? "append " file " 1" : "read " file)'
two_teams='if (s % 2 == f % 2) print "append " file " 1"'

write_job "$own" "$reads"
expect_quick_limit

for temporaries in "$chains" "$shared"; do
  for files in "$reads" "$one_writer" "$two_teams"; do
    write_job "$temporaries" "$files" 'step FIRST 1s\ncreate &&T 1'
    expect_quick_limit
    expect_quick_crash
  done
done

# This cleanup has 240,000 files, and mustn't search the kept steps for each one's length.
write_job "$shared" 'print "create " file "-" s " 1"' 'step FIRST 1s\ncreate &&T 1'
expect_quick_crash
