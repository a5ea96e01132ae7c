#!/bin/sh
# Checks that a plan which repeats a step or two takes about as long to make as to print, however
# long the job is. Each run needs a second or two, and one whose plans compared every pair of steps
# would need over a minute.
set -e

# A job's steps pass temporary files along in runs of $1. They all append to one file.
write_job() {
  awk -v run="$1" 'BEGIN {
    print "window 100h\nservers alpha beta\nfile AUDIT 0\njob J"
    for (i = 0; i < 12000; i++) {
      print "step S" i " 1s\ncreate &&T" i " 10\nappend AUDIT 1"
      if (i % run > 0) print "read &&T" (i - 1)
    }
  }' > batch
}

# Strikes 150 steps in the middle of the job with the fault $2.
expect_quick_plans() {
  echo "runs of $1, with $2"
  write_job "$1"
  timeout 30 "$PROGRAM" batch $(seq -f "$2:J.S%g" 6001 6150) > story
  test "$(grep -c 'Recovery plan' story)" = 150
  grep -q '^AUDIT  *12,000 ' story
}

expect_quick_plans 12000 lose-notice
for run in 1 3; do
  for fault in lose-notice crash cut-off; do expect_quick_plans "$run" "$fault"; done
done
