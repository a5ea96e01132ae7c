#!/bin/sh
# Checks that a large file costs little to read again. Each night needs a second or two, and one that
# went through every record at each read would need minutes.
set -e

# Runs the batch with these faults, and checks that the catalog has the line $1.
expect_quick_night() {
  line=$1
  shift
  echo "a night that leaves $line"
  timeout 30 "$PROGRAM" batch "$@" > story
  grep -q "^$line" story
}

awk 'BEGIN {
  print "servers a b c\ngroup MASTER 100000000"
  for (i = 0; i < 500; i++) print "job J" i "\nstep S 1m\nread MASTER(0)\ncreate R" i " 10"
}' > batch
expect_quick_night 'R499  *10  b0cb3a4628dc19e7'

# Here each read follows an append to the file, or a cut back to a length that nobody has read.
for file in LEDGER '&&LEDGER'; do
  awk -v file="$file" 'BEGIN {
    print "window 100h\nservers a\njob J\nstep FIRST 1m\ncreate " file " 100000000"
    for (i = 0; i < 500; i++) {
      print "step A" i " 1m\nappend " file " 1000\ncheckpoint 7s"
      print "step B" i " 1m\nread " file "\nappend " file " 1000\ncreate R" i " 10"
    }
  }' > batch
  expect_quick_night 'R499  *10 ' $(seq -f 'lose-notice:J.A%g' 0 499) $(seq -f 'lose-notice:J.B%g' 0 499)
done
