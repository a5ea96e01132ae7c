#!/bin/sh
# Checks that the built program, $PROGRAM, recovers from faults in nights with very many records,
# checkpoints, jobs or steps. It starts in an empty folder.
set -e

# Checks that a batch recovers from these faults, and ends with the catalog of a calm night.
expect_recovery() {
  "$PROGRAM" "$1" > calm
  "$PROGRAM" "$@" > stormy
  grep -q 'Recovery plan' stormy
  sed -n '/^Final catalog/,$p' calm > expected
  sed -n '/^Final catalog/,$p' stormy > actual
  cmp expected actual
}

cat > large-files <<'END'
servers alpha beta
file AUDIT 1000000
group MASTER 10000000
job POSTING
  step SORT 10m
    read MASTER(0)
    create &&SORTED 10000000
  step UPDATE 1h
    read &&SORTED
    create MASTER(+1) 10000000
    append AUDIT 1000000
END
expect_recovery large-files crash:POSTING.UPDATE cut-off:POSTING.UPDATE lose-notice:POSTING.UPDATE
grep -q '^AUDIT  *2,000,000 ' actual

cat > many-checkpoints <<'END'
servers alpha beta
window 201h
file LEDGER 1000000
job INTEREST
  step ACCRUE 200h
    checkpoint 1s
    read LEDGER
    append LEDGER 10000000
    create TOTALS 7
END
expect_recovery many-checkpoints crash:INTEREST.ACCRUE cut-off:INTEREST.ACCRUE lose-notice:INTEREST.ACCRUE
grep -q 'resume ACCRUE from checkpoint 719999 of 719999' stormy
grep -v checkpoint many-checkpoints > no-checkpoints
"$PROGRAM" no-checkpoints | cmp - calm

awk 'BEGIN {
  print "window 100h\nfile AUDIT 0\ngroup MASTER 1000"
  for (i = 0; i < 50; i++) print "servers s" i
  for (i = 0; i < 2000; i++) {
    print "job J" i "\nstep A 10s\nread MASTER(0)\ncreate &&T 100"
    print "step B 10s\nread &&T\ncreate MASTER(+1) 1000\nappend AUDIT 10"
  }
}' > many-jobs
expect_recovery many-jobs --crash-every 1h --loss 10 --duplicates 10 --late 5
grep -q '^MASTER.G2001 ' actual

# With a limit, the same night leaves just the newest of those generations.
grep '^MASTER' actual | tail -n 500 > newest
awk '{ print } /^group/ { print "limit MASTER 500" }' many-jobs > limited
expect_recovery limited --crash-every 1h --loss 10 --duplicates 10 --late 5
grep '^MASTER' actual | cmp - newest
test "$(grep -c 'roll off' stormy)" = 1501

awk 'BEGIN {
  print "servers alpha beta\nfile AUDIT 0\njob J\nstep S0 1s\ncreate &&T0 10"
  for (i = 1; i < 3000; i++) {
    print "step S" i " 1s\nread &&T" (i - 1) "\ncreate &&T" i " 10\nappend AUDIT 1"
  }
}' > many-steps
expect_recovery many-steps crash:J.S2999
grep -q 'restart at S0 on beta' stormy

# The first of those steps displaces a generation that it has to read again, 3,000 steps later.
awk '{ print }
  /^file/ { print "group DAY 10\nlimit DAY 1" }
  /^step S0 / { print "read DAY(0)\ncreate DAY(+1) 10" }' many-steps > long-need
expect_recovery long-need crash:J.S2999
grep -A 1 'J.S2999 finished' stormy | grep -q 'roll off DAY.G0001'
