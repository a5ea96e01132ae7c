# Reviews

## 2027-01-08, after limits were added
One bug, of speed. No wrong catalog or panic was found.

### Bug: jobs that read one large file take minutes
Each of 500 one-minute jobs reads the same master file, which nothing changes:

    awk 'BEGIN {
      print "servers a b c\ngroup MASTER 100000000"
      for (i = 0; i < 500; i++) print "job J" i "\nstep S 1m\nread MASTER(0)\ncreate R" i " 10"
    }' > reads.batch
    tmp/main reads.batch

It should take seconds. README.md says that "a night with 10,000 jobs, or with files of 100 million records, takes a few seconds", and this night fits the default window.

It took 202 s, printing nothing until the end. It takes 1.4 s with just the first job, 1 s without the `read` lines, and 20 s with 10 million records.

### For the owner to decide
NOTES.md names each of these, so they aren't counted as bugs. The worst is first.

1. **One fault and a closed window can leave a group with no generations.** Run this with `crash:J.PRINT`:

       servers a b
       window 1h
       group MASTER 10000
       limit MASTER 1
       job J
         step LOAD 30m
           create MASTER(+1) 10050
           create &&T 10
         step PRINT 20m
           read &&T

   LOAD rolls off G0001, the recovery removes G0002, and the window closes while LOAD repeats. The final catalog is empty, so the bank has no master in the morning. The exit code is the usual 1, and no line warns that the group is empty. A generation that an earlier, complete job made is lost in the same way. It isn't only a limit of 1, as NOTES.md suggests: with a limit of 3 and a LOAD that creates three, `cut-off:J.PRINT` lost all six. Should an old generation stay until the new one can't be undone?

2. **A generation may roll off later than the ticket says, and after a newer one.** With `group M 10000` and `limit M 1`, step A reads `M(0)` and creates `&&T`, B creates `M(+1)`, C creates `M(+2)`, and D reads `&&T`. Nothing rolls off under B, and only G0002 does under C. If the window closes during D, the catalog has G0001 and G0003, even with no fault. That's the price of letting A repeat. Is it wanted?

3. **A batch whose lines end in CR alone can succeed without running anything.** `printf 'servers a\rjob J\rstep S 1s\rcreate X 5\r'` is read as one list of servers, so it prints an empty catalog and exits with 0. Should a lone CR be refused?

### What was tried
- The 16 given cases, which all match.
- 12,000 random batches with limits, checkpoints and temporary files, against a separate model. The 543 that used a generation after it rolled off were refused at the right line.
- The other batches ran through 57,285 nights with scripted and random faults. Each that finished had the calm night's catalog, whose checksums are the same without limits and checkpoints. In the 25,051 whose window closed, the files and their lengths agreed with the printed steps, removals and roll-offs.
- The edges of `limit`, names that look like generations, huge durations, a byte order mark, CR LF, text that isn't UTF-8, an empty batch, a doubled one, a link, a folder, and the program's own output as its batch.
- 10,000 limited groups in 10,000 jobs, a job of 12,000 steps that each displace a generation, a simulated year, and 99% of messages lost, late and repeated. Each took at most 3 s.
- Five deliberate slips in a scratch copy, to check what README.md calls proved. The proofs caught the one that forgot the limits when a job ended. All claims still held with the other four: half the batch's window, wrong numbers for a limited group's starting generations, `Limits.is_empty` reversed so that a job's needs are never worked out, and a roll-off reported when there was none. README.md now lists those as only tested.
