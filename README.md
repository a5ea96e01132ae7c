# overnight

Simulates a bank's overnight chain of jobs on servers that fail. When a server crashes or a completion notice is lost, the controller works out which steps must repeat or can resume from a checkpoint, removes partial output and reassigns the job. The command prints each recovery plan, and then the final file catalog.

## Running it
Build it with `stet build`, and then:

    tmp/main examples/bank.batch
    tmp/main examples/bank.batch crash:POSTING.UPDATE
    tmp/main examples/bank.batch lose-notice:POSTING.CHECK cut-off:POSTING.UPDATE
    tmp/main examples/bank.batch --crash-every 1h --loss 30 --duplicates 20 --late 10 --seed 1

All four end with the same catalog, checksums included. The second prints this on the way, where `*` marks what the simulation did:

    00:44:03  * alpha crashes
    00:45:00  no word of POSTING.UPDATE from alpha
    00:46:00  Recovery plan for POSTING, attempt 2
                alpha doesn't answer, so its temporary files count as lost
                restart at SORT on beta
                repeat SORT: UPDATE needs &&SORTED
                keep   FEES
                repeat CHECK: it used &&SORTED after SORT
                repeat UPDATE: no completion notice came
                cut    AUDIT back to 5,000 records
                remove MASTER.G0004
                TRANS(0) is still TRANS.G0002
                MASTER(-1) is still MASTER.G0002
                MASTER(0) is still MASTER.G0003
                MASTER(+1) is still MASTER.G0004

| Fault | What happens |
|-|-|
| `crash:JOB.STEP` | The server crashes three fifths of the way through the time that the step has left, and reboots with an empty disk after `--reboot` (5m). |
| `lose-notice:JOB.STEP` | The step finishes, but the controller never hears so. |
| `cut-off:JOB.STEP` | At that same point, the server's messages are held up for 3 minutes, while it carries on. |

Name a step again to strike its next run too. `--help` lists the random faults. The exit code is 0 if the chain finished, 1 if its window closed first, 2 for a mistake in the command or the batch file, and 3 if output was lost. A closed pipe, as with `| head`, ends it quietly with 141.

## The batch file
It has one statement on each line, and `#` starts a comment. A line must end with LF or CR LF, though the last needs no ending. Any other CR is a mistake, even in a comment, and is reported with its line, counted by LF. See [examples/bank.batch](examples/bank.batch).

| Statement | Meaning |
|-|-|
| `servers NAME...` | The servers that can run jobs. |
| `window DURATION` | How long the batch may take. It's 12h if left out. |
| `file NAME RECORDS` | A file that exists at the start. |
| `group NAME [RECORDS...]` | A generation group, and the size of each generation so far, oldest first. |
| `limit GROUP N` | How many generations that group [keeps](#limits). A group may have one such line, after its own and before the first job. N is at least 1, and at least as many as the group starts with. |
| `job NAME` | The next job in the chain. |
| `step NAME DURATION` | That job's next step, and how long it takes. |
| `read FILE`, `create FILE RECORDS`, `append FILE RECORDS` | What that step does. |
| `checkpoint DURATION` | How often that step takes a [checkpoint](#checkpoints). A step may have one such line, anywhere among its lines. It's at least 1s, and shorter than the step. |

FILE is a plain name, a temporary file such as `&&SORTED`, or a generation. `MASTER(0)` is the newest when the job first starts, `MASTER(-1)` is the one before, and `MASTER(+1)` is a new one. A temporary file is on its server's own disk, and lasts for one job.

Records are held in memory, at 8 bytes each, and a server holds a job's temporary files until it starts another. The report is held there too, until the night ends. If the system refuses the memory, the exit code is 102.

A night with 10,000 jobs, or with files of 100 million records, takes a few seconds, and so does a simulated year on three servers. A large file costs little to read again. The time for one job grows with the square of its steps: 12,000 take about a second, even if each uses 40 files, and 48,000 take several. A limit adds little to that, and a crash adds about the time of the steps that repeat. A million checkpoints take about a second.

## Checkpoints
An interrupted step starts again from nothing, unless it has taken a checkpoint. In [examples/checkpoints.batch](examples/checkpoints.batch), a four-hour step takes one every half hour:

    step UPDATE 4h
      checkpoint 30m
      read SORTED
      read MASTER(0)
      create MASTER(+1) 10050
      append AUDIT 2400

Crash it, and the night still meets its six-hour window:

    tmp/main examples/checkpoints.batch crash:POSTING.UPDATE

    02:45:58  Recovery plan for POSTING, attempt 2
                alpha doesn't answer, so its temporary files count as lost
                restart at UPDATE on beta
                keep   SORT
                resume UPDATE from checkpoint 4 of 7
                cut    MASTER.G0004 back to 5,025 records
                cut    AUDIT back to 6,200 records
                TRANS(0) is still TRANS.G0002
                MASTER(0) is still MASTER.G0003
                MASTER(+1) is still MASTER.G0004

A step takes none at its very end, so this one has 7. By each, it has written the same fraction of each output as it has used of its time, rounded down. Taking one costs no time and prints nothing. The step resumes from the highest that the controller heard of, takes only the time that's left, and leaves the same records as if it had never stopped.

**A step that relies on temporary files loses its checkpoint with its server.** If the example used `&&SORTED`, the plan would say `repeat UPDATE: its checkpoint depends on &&SORTED`, and UPDATE would start from its beginning. So give a long step permanent files. A checkpoint also falls if an earlier step has to repeat, and the two share a file that either changes. Otherwise it's kept while earlier steps repeat. A job stays on a server that's still up if moving would cost it a checkpoint.

When the window closes, a step that hasn't finished is wholly undone, whatever checkpoint it has.

## Limits
A group keeps everything, unless it has a limit. A generation rolls off when its group has enough newer, safe ones to fill the limit, and no restart could need it. Its line goes under the first `finished` line at which both are true, and the others keep their numbers. A batch is refused before it starts if it would use a generation after the step that creates the last of those newer ones. [examples/limits.batch](examples/limits.batch) has these groups:

    group MASTER 9800 9900 10000
    group TRANS 2400
    limit MASTER 3
    limit TRANS 1

SORT creates `TRANS(+1)`, and UPDATE creates `MASTER(+1)`:

    tmp/main examples/limits.batch

    00:10:01  POSTING.SORT finished
    00:50:02  POSTING.UPDATE finished
                roll off MASTER.G0001
                roll off TRANS.G0001

**A generation stays for as long as a restart could need it.** SORT reads TRANS.G0001 to make `&&SORTED`, and would have to again if UPDATE's server crashed. So it only rolls off once UPDATE has finished. None stays past the end of the job.

**A new generation is *safe* once its step has finished, and no further faults could make that step repeat.** Those that were there when the job began are safe. That same crash would remove SORT's TRANS.G0002, so it can't take TRANS.G0001's place until UPDATE has finished, even on a night with no faults.

So if the window closes, the unfinished job's groups may have more generations than their limits, but never fewer than they had when it began.

## The nodes
They share nothing but [messages](src/messages.stet), which [night](src/night.stet) carries over a simulated [network](src/network.stet).
- The [controller](src/controller.stet) pins a job's generations, orders one step at a time, and records lengths and checkpoints in a [journal](src/journal.stet). After a minute's silence it calls the roll, [plans a restart](src/restart.stet), has the store clean up, and reassigns the job. After each step, it has the store remove the generations that are over their [limits](src/limits.stet) and that the job no longer [needs](src/needs.stet).
- Each [server](src/server.stet) runs a step, sends heartbeats and word of its [checkpoints](src/checkpoints.stet), and then sends one completion notice.
- The [store](src/store.stet) holds the permanent files. Once it has done a cleanup, it refuses every older order's requests.

## What's proved
Each proof is about one node, for any message that it could get, and for calls that return. None says that the nodes add up to a correct night.

An *order* tells a server to run one step. A server's *life* lasts from a start to the next crash. A *ticket* is the rising number that the controller puts on each roll call, order and cleanup, and that the replies carry. The *controller's catalog* is its own record of the files, whereas the final catalog is printed from the store.

**Generations**
- When a job opens, all of its relative names are counted from the highest-numbered generations in the controller's catalog. It then stays pinned to those files until the next job opens.
- Every order has the job's first unfinished step, just as it was pinned, and is for the life of the server that holds the job. A server only begins a step on a new order for its present life.
- The names that a plan reports as "is still" are the job's relative names, each with the file that it was pinned to.
- A disk answers a read with the checksum of just the file that was named, as it is now, though it reuses the work of earlier reads. How a record is mixed into a checksum is only tested.

**Lengths**
- A disk creates, appends, cuts back and removes exactly as it's asked, changes no other file, and answers a write with the length that it left.
- The controller's catalog starts with the batch's lengths, and a job opens with the catalog's. A step only finishes on its own notice, whose lengths are recorded. A job only ends once all have, and then the last length recorded for each permanent file goes in the catalog.
- A recovery's cleanup lists just the permanent files that the interrupted step or a repeated one writes, each with the length that the kept steps recorded, or for removal if there's none. If the interrupted step is to resume, its files have their lengths in its checkpoint instead. The controller asks nothing else of the store but the closing cleanup and rolling off, and orders nothing until the store has answered.
- An order has the recorded length of each temporary file that its step reads or appends to, or the length in its checkpoint for one that a resumed step writes. The server cuts them back before the step touches any file.

**Which steps repeat**
- A restart never keeps a step that wrote a lost temporary file which is still needed. Nor does it keep one that comes after a step that has to run, if they share a file that either changes. It picks the fewest steps that meet those two rules.
- A roll call starts with no answers. A recovery gives the job to the latest life in which a server answered that roll call. If that isn't where it was running, no step that's left to run counts on a temporary file from before.
- A finished step is only undone if the job's server didn't answer from the same life, and a step that's left to run counted on a temporary file. Closing the window undoes none.
- The plan that's reported has the cleanup that's sent, and the server that's chosen. It says "keep" for just the steps that still count as finished, "resume" for just those that still hold a checkpoint, with its number, and "repeat" for just the others that have run. Each reason for repeating a finished step names a file that it really shares with another step that runs.

**Checkpoints**
- A step only comes to hold a checkpoint to resume from when the controller gives up on its run. It's the highest that came under that run's ticket. A step that finishes no longer holds one.
- A step never holds a checkpoint while an earlier step is left to run, if they share a file that either changes.
- A restart drops a checkpoint for just that reason, or because its step writes a temporary file and those are lost. The plan names the first such file that the step lists. Every other checkpoint is kept as it was, and all are if the job's server answered from the same life.
- A recovery's cleanup touches no file of a step that's to resume, except to cut an output to its length in the checkpoint.
- An order has the checkpoint that its step holds, and the server begins the step with that one.
- The arithmetic for which checkpoint is due, and for how many records are written by then, is exact. That a running step follows them is only tested.

**Limits**
- When a step finishes, the generations that it created start to count toward their limits. One stops counting when it rolls off, or a recovery's cleanup removes it.
- When a step finishes, the generations that count and were waiting for that step become safe, and no others do.
- When a step finishes, a generation that counts rolls off if there are enough newer, safe ones to fill the limit, and the job no longer needs it. Nothing else does. If any roll off, just those are reported, and the store is asked to remove no others.
- A group that rolls a generation off is left with enough safe ones to fill its limit. A file with no limit never rolls off.
- A job needs a generation while an unfinished step reads or appends to it, and needs none once all of its steps have finished.
- Once a job no longer needs a generation, no restart uses it without creating it again first. Until the step that a new generation waits for has finished, a crash makes the generation's own step run, and after that none does. Both assume that steps first finish in their order, and are only undone for lost temporary files, and the second that just one step creates the generation. That a night keeps to this is only tested.

**The window**
- The controller orders no step once the window has closed, and doesn't close it early.
- The closing cleanup wholly undoes the interrupted step and each one that holds a checkpoint. The order of its lines is only tested.
- It only ends the night as finished if no job is open or waiting, and as out of time after the closing cleanup.

**Late messages**
- The controller ignores a reply to any roll call, order or cleanup but the current one.
- A server's requests, heartbeats, checkpoints and notices carry the ticket of the last order that it began, which only a newer order changes. It answers a roll call with its present life.
- The store carries out a new request exactly. A repeated one, or one that's older than one it has served, changes nothing.

## What's only tested
- That the nodes add up to a correct night. Made-up batches, with and without checkpoints, run through crashes, cut-offs and lost, repeated and late messages, some until their window closes. An [audit](src/audit.tests) follows each night letter by letter:
  - It works out each plan for itself, by [trying every choice](src/keeping.tests) of steps to keep, and compares that with the printed lines.
  - It checks that the orders and the cleanup that follow are what was printed.
  - After each step and each cleanup, it compares every record in the store with a [model](src/model.tests) of one machine that never fails.
- How long the program takes, and which reason a plan gives for a step that has several true ones.
- That a running step uses just the files in its order, and that its notice has the lengths that the disks gave.
- That word of a checkpoint is only sent once its records are in the files, and has their lengths. That a resumed step takes the time that's left, and writes what an uninterrupted one would.
- That a batch with no `checkpoint` line prints what it did before there were checkpoints, and likewise for `limit`.
- That a finished night leaves each limited group just its newest generations, and that no night leaves a group with fewer than when its last job began. Those depend on each limit being the batch's, and on the generations that count being those in the store, from the start of the night.
- That the controller notices that a batch has limits. Only then does it work out what each job needs, and which step each new generation waits for, which the proved rules about those rely on.
- That a generation with enough newer, safe ones stays no longer than a restart could need it, which the audit works out by trying a crash in each step that's left.
- That a step which rolls nothing off has no `roll off` line, and that a batch is refused if it would use a generation that has rolled off.
- That a server which was given up on is shut out. Each node's part is proved: the server keeps its old ticket, the cleanup has a newer one, and the store then refuses the old.
- That the controller's window is the batch's, and that all of the batch's jobs open, in order. Also which server's turn it is, and how long the controller waits.
- Reading the batch file, the simulated network, the exit code, and putting the report into words, including how many checkpoints a step has, and what it says of the old server and of the steps that a closed window left unfinished.
- That the nodes keep sending what they should, so that the chain finishes. With enough faults, its window closes first.

It's checked on every call that a file exists when it's read or appended to, and is long enough when it's cut back. That includes cutting it back to a checkpoint. It's also checked that a notice with the current ticket comes during a step, and a store's answer during a cleanup or a rolling off.
