# Notes

## Open questions about the spec
None.

## Rules that must always hold
1. A restarted job reads the same generations as its first attempt.
2. No record is posted twice or lost. Before a step repeats, a partial append is cut back to its recorded length, and a partly written new file is removed. Before it resumes, each output is cut back to its length at the checkpoint.
3. If a temporary file died with its server, the restart goes back far enough to recreate it.
4. A finished step repeats if its work can't stand, and only then, even if it comes after the restart step. Its work can't stand if it wrote a lost temporary file that's still needed, or if an earlier step has to run and the two share a file that either changes. That includes reading a repeated step's output, since a real program might not write the same thing twice.
5. A server that was given up on can't change the files after the cleanup, however late its messages come.
6. Whatever fails, a batch that finishes leaves the same files as a night with no failures and no checkpoints. So a resumed step writes exactly the records that an uninterrupted one would, even if it reads a file that it also appends to.
7. A step never resumes from a checkpoint unless all of that checkpoint's records are in its files, and nothing that it read has been made again since.
8. When a night finishes, a group with a limit has its newest generations, as many as the limit allows, and no others.
9. However a night ends, each group has at least as many generations as it had when the night's last job began.

## Other rules

### The batch
- A batch's size has no limit.
- Files and groups are declared before the first job.
- Names are case-sensitive, and made of letters, digits, `_` and `-`. A permanent file's may also have dots, but can't end like a generation's, as in `.G0001`.
- A step names a file once, except that it may both read it and append to it. It reads before it writes.
- A batch is refused before it starts if a step would use a file that doesn't exist, create one that does, or create (+2) before (+1).
- Generations are numbered from G0001.

### The night
- The controller and the store never crash, though any message to or from them may be lost.
- Jobs run one at a time, in order, and nothing else writes to the files that night.
- Jobs go to the servers in turn, passing over any that doesn't answer within ten seconds.

### Recovery
- A step without a completion notice is undone and repeated, or resumed from its checkpoint, even if it did finish. A notice or word of a checkpoint that comes after the controller has given up is ignored.
- If no server answers a roll call, it goes on until one does or the window closes.
- A restart is on another server whenever one answers, unless the old one is still up and moving would repeat a finished step or cost a checkpoint.
- A plan lists all of the interrupted step's permanent outputs, whether or not it got as far as writing them.

### The window
- When the window closes, finished steps' output stays, even from a job that isn't complete, and no more steps are ordered. The undone steps' files are listed in the order of the steps.
- The closing is reported on a whole second, once the window has ended and no cleanup or rolling off is under way. A notice that comes before then still counts. The last cleanup may go on past the window.

### Checkpoints
- Word of a checkpoint is sent once, when its records are in the files, and breaks a silence as a heartbeat does.
- A step writes at each quarter of the way from one checkpoint to the next, or to its end. If the store can't keep up, a step with checkpoints catches up in larger writes, and only sends word of the latest checkpoint that they reach.
- If several files make a checkpoint fall, the plan names the first that the step lists. A file that's listed twice counts from its first line.
- A step that's interrupted again before its next checkpoint resumes from the same one. A finished step that has to repeat starts from its beginning.
- If an earlier step is interrupted while a later one waits to resume, the plan shows the waiting step's `resume` line again, and none of its files.

### Limits
- A limit is written in digits, and has to fit in a signed 64-bit number.
- A generation counts from when the step that creates it finishes, until it rolls off or a restart removes it. It can roll off before it's safe itself.
- A restart needs a generation if it would run a step that reads or appends to it, without creating it again first.
- An unfinished night may leave a gap in a group. A restart may remove (+1) and keep a later step's (+2), with or without a limit, and a generation that stays for a restart doesn't stop newer ones from rolling off.
- A batch may not use a displaced generation even if that would stay for a restart, or until a newer one is safe. Nor may it create that generation a second time.
- If a repeated step creates a generation that had rolled off, it rolls off again, with another line. A plan lists a job's generations as usual, even those that have rolled off.
- The store removes the generations before the next step is ordered or the job is complete, even if that goes on past the window.
