# Notes

## Open questions about the spec
- **Can the controller or the shared files fail?** The spec only says that servers do. So the controller and the store never crash, though any message to or from them may be lost.
- **Does every step after the restart step repeat?** On a mainframe it does, but the spec speaks of working out which steps must. So a finished step is kept unless its files tie it to one that repeats.
- **Must a restart be on another machine?** It is whenever another answers, with one exception. If the old server is still up and has temporary files that the job needs, the job stays there, since moving would repeat finished steps.
- **Do jobs overlap?** "A chain" is taken to mean one job at a time, in order, with nothing else writing to the files that night.
- **What if the chain can never finish?** The spec doesn't say. The batch has a window, and when it closes the controller removes partial output and stops.
- **May an unfinished night leave a gap in a group?** A restart can remove (+1), to repeat its step, and keep a later step's (+2). If the window closes before (+1) is made again, the catalog has G0001 and G0003 but no G0002, so the next night would have no (-1). The spec doesn't say, and finished work is kept. The alternative is to repeat the step that made (+2) whenever the one that made (+1) repeats.
- **How large may a batch be?** The spec gives no limit, so none is set, and a mistyped number of records can use up the machine's memory. The alternative is to refuse a batch above some total.

## Rules that must always hold
1. A restarted job reads the same generations as its first attempt.
2. No record is posted twice or lost: a partial append is cut back to its recorded length, and a partly written new file is removed, before the step repeats.
3. If a temporary file died with its server, the restart goes back far enough to recreate it.
4. A finished step is repeated if its work can't stand, and only then.
5. A server that was given up on can't change the files after the cleanup, however late its messages come.
6. Whatever fails, a batch that finishes leaves the same files as a night with no failures.

## Other rules
- A step without a completion notice is undone and repeated, even if it did finish. A notice that comes after the controller has given up is ignored.
- A step that read the output of a repeated step repeats too, since a real program might not write the same thing twice.
- A server that doesn't answer a recovery's roll call within a minute counts as having lost its temporary files. If no server answers, the roll call goes on until one does or the window closes.
- Jobs go to the servers in turn, passing over any that doesn't answer within ten seconds.
- A plan lists all of the interrupted step's permanent outputs, whether or not it got as far as writing them.
- When the window closes, finished steps' output stays, even from a job that isn't complete, and no more steps are ordered. The last cleanup may go on past the window.
- The closing is reported on a whole second, once the window has ended and no cleanup is under way. A notice that comes before then still counts.
- A batch is refused before it starts if a step would use a file that doesn't exist, create one that does, or create (+2) before (+1).
- A step names a file once, except that it may both read it and append to it. It reads before it writes.
- A line ends with LF or CR LF. A CR alone counts as a space.
- Files and groups are declared before the first job. Generations are numbered from G0001, and never expire.
- Names are case-sensitive, and made of letters, digits, `_` and `-`. A permanent file's may also have dots, but can't end like a generation's, as in `.G0001`.
