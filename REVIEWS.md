# Reviews

## 2027-01-08, after limits were added
One bug, of speed. No wrong catalog or panic was found.

### Bug: jobs that read one large file take minutes
Each of 500 one-minute jobs reads the same master file, which nothing changes:

    awk 'BEGIN {
      print "servers a b c\ngroup MASTER 100000000"
      for (i = 0; i < 500; i++) print "job J" i "\nstep S 1m\nread MASTER(0)\ncreate R" i " 10"
    }' > reads.batch
    tmp/main reads.batch

It should take seconds. README.md says that "a night with 10,000 jobs, or with files of 100 million records, takes a few seconds", and this night fits the default window.

It took 202 s, printing nothing until the end. It takes 1.4 s with just the first job, 1 s without the `read` lines, and 20 s with 10 million records.

### For the owner to decide
NOTES.md names each of these, so they aren't counted as bugs. The worst is first.

1. **One fault and a closed window can leave a group with no generations.** Run this with `crash:J.PRINT`:

       servers a b
       window 1h
       group MASTER 10000
       limit MASTER 1
       job J
         step LOAD 30m
           create MASTER(+1) 10050
           create &&T 10
         step PRINT 20m
           read &&T

   LOAD rolls off G0001, the recovery removes G0002, and the window closes while LOAD repeats. The final catalog is empty, so the bank has no master in the morning. The exit code is the usual 1, and no line warns that the group is empty. A generation that an earlier, complete job made is lost in the same way. It isn't only a limit of 1, as NOTES.md suggests: with a limit of 3 and a LOAD that creates three, `cut-off:J.PRINT` lost all six. Should an old generation stay until the new one can't be undone?

2. **A generation may roll off later than the ticket says, and after a newer one.** With `group M 10000` and `limit M 1`, step A reads `M(0)` and creates `&&T`, B creates `M(+1)`, C creates `M(+2)`, and D reads `&&T`. Nothing rolls off under B, and only G0002 does under C. If the window closes during D, the catalog has G0001 and G0003, even with no fault. That's the price of letting A repeat. Is it wanted?

3. **A batch whose lines end in CR alone can succeed without running anything.** `printf 'servers a\rjob J\rstep S 1s\rcreate X 5\r'` is read as one list of servers, so it prints an empty catalog and exits with 0. Should a lone CR be refused?

### What was tried
- The 16 given cases, which all match.
- 12,000 random batches with limits, checkpoints and temporary files, against a separate model. The 543 that used a generation after it rolled off were refused at the right line.
- The other batches ran through 57,285 nights with scripted and random faults. Each that finished had the calm night's catalog, whose checksums are the same without limits and checkpoints. In the 25,051 whose window closed, the files and their lengths agreed with the printed steps, removals and roll-offs.
- The edges of `limit`, names that look like generations, huge durations, a byte order mark, CR LF, text that isn't UTF-8, an empty batch, a doubled one, a link, a folder, and the program's own output as its batch.
- 10,000 limited groups in 10,000 jobs, a job of 12,000 steps that each displace a generation, a simulated year, and 99% of messages lost, late and repeated. Each took at most 3 s.
- Five deliberate slips in a scratch copy, to check what README.md calls proved. The proofs caught the one that forgot the limits when a job ended. All claims still held with the other four: half the batch's window, wrong numbers for a limited group's starting generations, `Limits.is_empty` reversed so that a job's needs are never worked out, and a roll-off reported when there was none. README.md now lists those as only tested.

## 2027-01-08, a second look
Two bugs, both of speed, and both only in a very large job. No wrong catalog or panic was found. The program hasn't changed since the review above, so its bug is still there: 50 of those jobs took 22 s.

### Bug 1: an unused limit makes a long job take minutes
Each of 12,000 steps reads the same 40 small files, and has a temporary file of its own. No step uses the limited group:

    awk 'BEGIN {
      print "servers a b\ngroup M 1\nlimit M 1"
      for (f = 0; f < 40; f++) print "file BANK.RATES.R" f " 1"
      print "job J"
      for (s = 0; s < 12000; s++) {
        print "step S" s " 1s\ncreate &&T" s " 1"
        for (f = 0; f < 40; f++) print "read BANK.RATES.R" f
      }
    }' > limited.batch
    tmp/main limited.batch

It should take a few seconds. README.md says that 12,000 steps "take half a second", or "about five times as long in a batch with a limit", and this night fits the default window.

It took 109 s. Without the `limit` line, it prints the same in 0.4 s. With 5, 10 and 20 files it took 3 s, 11 s and 34 s. A job of 255 steps and 100 files took 0.4 s.

### Bug 2: one crash in a long job takes over a minute
This batch has no limit. Every second step reads the first one's temporary file:

    awk 'BEGIN {
      print "servers a b"
      for (f = 0; f < 40; f++) print "file BANK.RATES.R" f " 1"
      print "job J\nstep FIRST 1s\ncreate &&T 1"
      for (s = 0; s < 12000; s++) {
        print "step S" s " 1s"
        if (s % 2) print "read &&T"
        for (f = 0; f < 40; f++) print "read BANK.RATES.R" f
      }
    }' > crashed.batch
    tmp/main crashed.batch crash:J.S11999

It should take about a second, by the same sentence of README.md, since only half of the steps repeat, once.

It took 66 s. It takes 0.6 s with no fault, and 0.5 s with `lose-notice:J.S11999`.

### For the owner to decide
1. **A second server can make a night miss its window.** Run this with `cut-off:J.POST`:

       servers a b
       window 11h
       job J
         step SORT 4h
           create &&T 10
         step POST 4h
           read &&T
           create OUT 10

   The controller gives up on a's temporary file at 06:25:58, and a is back with it at 06:27:01. So SORT repeats on b, and the window closes with no OUT. With `servers a` alone, SORT is kept and the night finishes. NOTES.md names the roll call's one minute. Should it wait longer when hours of work are at stake?

2. **Every step takes longer than its duration, and neither README.md nor NOTES.md says so.** Each takes at least a second more, so 715 one-minute jobs, which add up to 11h55m, miss the 12h window with no fault. Each permanent file adds its messages too: a `1m` step that creates 100 files takes 1m06s, and one that creates 1,000 takes 4m12s. The given cases have the extra second, so it isn't counted as a bug. Should the instructions mention it?

### What was tried
- 60,000 random nights, with jobs of up to 25 steps, fractions of a second in durations, up to 30 scripted faults, and reboots from 1s to 1h. They printed about 800,000 plans. Every final catalog matched a separate model of the steps that the report left finished, checksums included, even in the 27,735 nights whose window closed. In each finished night with no random faults, every scripted fault caused exactly one recovery.
- Both tickets' "prints just what it does today", against builds from before each ticket. The output and the exit code were the same in all 26,615 of those nights with no `limit`, and in all 6,645 with no `checkpoint` either.
- 20,000 damaged batches, with a line dropped, repeated or swapped, an odd word, or the end cut off. Each ran, or was refused with one printable line, and never for a later line than its first mistake. Those with no `limit` printed what the older build does, apart from the one new message.
- The command line: the edges of each option, and faults that are misspelled or hold control characters. Also a batch from a pipe that stalls, one of 300 MB, one whose name isn't UTF-8, and output that's closed or full.
- Memory with files of 100 million records, which stays near 8 bytes a record when they're appended to, created under faults or rolled off.
- A step with 40,000 files, 12,000 generations that all stay for a restart, and a year of crashes. Each took at most about 5 s. 10,000 jobs on 1,000 servers took 4 s, or 12 s with crashes.
