# overnight

This program simulates a bank's overnight chain of jobs, on servers that sometimes fail. You describe the jobs in a batch file, and say what should go wrong. It works out which steps have to repeat, removes their partial output and restarts the job. It prints each recovery plan, and then a catalog of the files that are left in the morning. The servers, the files and the clock are all simulated, so a night takes a moment.

## A first night
This is the whole of [examples/posting.batch](examples/posting.batch):

    servers alpha beta
    file AUDIT 50
    group MASTER 90 95

    job POSTING
      step SORT 10m
        create &&SORTED 24
      step UPDATE 40m
        read &&SORTED
        read MASTER(0)
        create MASTER(+1) 100
        append AUDIT 24

It has two servers, and one job whose two steps take 10 and 40 minutes. The number after a file counts its records. There are three kinds of file:
- `AUDIT` is a plain file. It's *permanent*, which means that it's kept in a store that all the servers share.
- `MASTER` is a *group* of permanent files, called its *generations*, and it starts with two. `MASTER(0)` is the newest when the job first starts, `MASTER(-1)` is the one before that, and `MASTER(+1)` is a new one.
- `&&SORTED` is *temporary*. It's kept on one server's own disk, and lasts for one job.

Build the program, and run that batch with a crash in its second step:

    stet build
    tmp/main examples/posting.batch crash:POSTING.UPDATE

It prints this, where `*` shows what the simulation did:

    00:00:00  POSTING starts on alpha
                MASTER(0) is MASTER.G0002
                MASTER(+1) is MASTER.G0003
    00:10:01  POSTING.SORT finished
    00:34:01  * alpha crashes
    00:34:58  no word of POSTING.UPDATE from alpha
    00:35:58  Recovery plan for POSTING, attempt 2
                alpha doesn't answer, so its temporary files count as lost
                restart at SORT on beta
                repeat SORT: UPDATE needs &&SORTED
                repeat UPDATE: no completion notice came
                remove MASTER.G0003
                cut    AUDIT back to 50 records
                MASTER(0) is still MASTER.G0002
                MASTER(+1) is still MASTER.G0003
    00:39:01  * alpha is back, with an empty disk
    00:45:59  POSTING.SORT finished
    01:26:00  POSTING.UPDATE finished
    01:26:00  POSTING is complete

    Final catalog
    FILE          RECORDS  CHECKSUM
    AUDIT              74  9426420efec7ea0d
    MASTER.G0001       90  4584a68429ec82ff
    MASTER.G0002       95  1d613392654df11a
    MASTER.G0003      100  e73192b75f5fc3af

The crash lost `&&SORTED`, so the job went back to SORT, on the other server. Before that, the half-written master was removed, and AUDIT was cut back so that no record was posted twice. The catalog is the same as on a night with no crash, checksums included.

## Faults
| Fault | What happens |
|-|-|
| `crash:JOB.STEP` | The server crashes three fifths of the way through the time that the step has left, and reboots with an empty disk after `--reboot` (5m). |
| `lose-notice:JOB.STEP` | The step finishes, but the controller never hears so. |
| `cut-off:JOB.STEP` | At that same point, the server's messages are held up for 3 minutes, while it carries on. |

You can give several faults, and name a step again to strike its next run too. There are also random faults, which `--help` lists. A seed always gives the same night. These commands run a larger batch, [examples/bank.batch](examples/bank.batch):

    tmp/main examples/bank.batch lose-notice:POSTING.CHECK cut-off:POSTING.UPDATE
    tmp/main examples/bank.batch --crash-every 1h --loss 30 --duplicates 20 --late 10 --seed 1

The exit code is 0 if the chain finished, 1 if its [window](#the-window) closed first, 2 for a mistake in the command or the batch file, 3 if output was lost, and 102 if the system refused the memory. A closed pipe, as with `| head`, ends it quietly with 141.

## The batch file
A batch file has one statement on each line, and `#` starts a comment. A line must end with LF or CR LF, though the last needs no ending. Any other CR is a mistake, even in a comment, and is reported with its line, counted by LF.

| Statement | Meaning |
|-|-|
| `servers NAME...` | The servers that can run jobs. |
| `window DURATION` | How long the batch may take. It's 12h if left out. |
| `file NAME RECORDS` | A file that exists at the start. |
| `group NAME [RECORDS...]` | A generation group, and the size of each generation so far, oldest first. |
| `limit GROUP N` | How many generations that group [keeps](#limits). A group may have one such line, after its own and before the first job. N is at least 1, and at least as many as the group starts with. |
| `job NAME` | The next job in the chain. |
| `step NAME DURATION` | That job's next step, and how long it takes. |
| `read FILE`, `create FILE RECORDS`, `append FILE RECORDS` | What that step does. |
| `checkpoint DURATION` | How often that step takes a [checkpoint](#checkpoints). A step may have one such line, anywhere among its lines. It's at least 1s, and shorter than the step. |

FILE is a plain name, a generation such as `MASTER(0)`, or a temporary file such as `&&SORTED`.

## The window
The *window* is the time that the night is allowed. When it closes, the chain stops, and each step that hasn't finished is wholly undone, even if it has a checkpoint. Besides a crash, two things can cost you the window.

**A step takes longer than its duration.** Its messages add about a second, and more if it has many permanent files. A `1m` step that creates 1,000 files takes over four minutes.

**A cut-off can cost a job its temporary files, although its server never crashed.** After a minute with no word from a server, there's a *roll call*, which gives each server one more minute to answer. A cut-off lasts for three. So if another server has answered, the job moves there, and repeats the steps that made the temporary files that it still needs. In the first example, `cut-off:POSTING.UPDATE` costs just as much time as the crash does.

## Checkpoints
An interrupted step starts again from nothing, unless it has taken a checkpoint. In [examples/checkpoints.batch](examples/checkpoints.batch), a four-hour step takes one every half hour:

    step UPDATE 4h
      checkpoint 30m
      read SORTED
      read MASTER(0)
      create MASTER(+1) 10050
      append AUDIT 2400

Crash it, and the night still meets its six-hour window:

    tmp/main examples/checkpoints.batch crash:POSTING.UPDATE

    02:45:58  Recovery plan for POSTING, attempt 2
                alpha doesn't answer, so its temporary files count as lost
                restart at UPDATE on beta
                keep   SORT
                resume UPDATE from checkpoint 4 of 7
                cut    MASTER.G0004 back to 5,025 records
                cut    AUDIT back to 6,200 records
                TRANS(0) is still TRANS.G0002
                MASTER(0) is still MASTER.G0003
                MASTER(+1) is still MASTER.G0004

A step takes none at its very end, so this one has 7. By each, it has written the same fraction of each output as it has used of its time, rounded down. Taking one costs no time and prints nothing. The step resumes from the highest that the controller heard of, takes only the time that's left, and leaves the same records as if it had never stopped.

**A step that relies on temporary files loses its checkpoint with its server.** If the example used `&&SORTED`, the plan would say `repeat UPDATE: its checkpoint depends on &&SORTED`, and UPDATE would start from its beginning. So give a long step permanent files. A checkpoint also falls if an earlier step has to repeat, and the two share a file that either changes. Otherwise it's kept while earlier steps repeat. A job stays on a server that's still up if moving would cost it a checkpoint.

## Limits
A group keeps everything, unless it has a limit. A generation rolls off when its group has enough newer, safe ones to fill the limit, and no restart could need it. Its line goes under the first `finished` line at which both are true, and the others keep their numbers. A batch is refused before it starts if it would use a generation after the step that creates the last of those newer ones. [examples/limits.batch](examples/limits.batch) has these groups:

    group MASTER 9800 9900 10000
    group TRANS 2400
    limit MASTER 3
    limit TRANS 1

SORT creates `TRANS(+1)`, and UPDATE creates `MASTER(+1)`:

    tmp/main examples/limits.batch

    00:10:01  POSTING.SORT finished
    00:50:02  POSTING.UPDATE finished
                roll off MASTER.G0001
                roll off TRANS.G0001

**A generation stays for as long as a restart could need it.** SORT reads TRANS.G0001 to make `&&SORTED`, and would have to again if UPDATE's server crashed. So it only rolls off once UPDATE has finished. None stays past the end of the job.

**A new generation is *safe* once its step has finished, and no further faults could make that step repeat.** Those that were there when the job began are safe. That same crash would remove SORT's TRANS.G0002, so it can't take TRANS.G0001's place until UPDATE has finished, even on a night with no faults.

So if the window closes, the unfinished job's groups may have more generations than their limits, but never fewer than they had when it began.

## Time and memory
Records are held in memory, at 8 bytes each, and a server holds a job's temporary files until it starts another. The report is held there too, until the night ends.

A night with 10,000 jobs, or with files of 100 million records, takes a few seconds, and so does a simulated year on three servers. A large file costs little to read again. The time for one job grows with the square of its steps: 12,000 take about a second, even if each uses 40 files, and 48,000 take several. A limit adds little to that, and a crash adds about the time of the steps that repeat. A million checkpoints take about a second.

## What's proved, and what's only tested
The program has three kinds of node: a *controller* that orders the steps, the servers that run them, and the store. Each proof is about one node, for any message that it could get, and for calls that return. **That the nodes add up to a correct night is only tested.** [SPEC.md](SPEC.md) makes three promises.

1. **A restarted job reads the same generations as its first attempt.** It's proved that a job's generations are chosen once, counting from the newest that the controller knows of, and that every order for a step names those same files. It's also proved that a server begins the step that it was given, and that a disk reads the file that it's asked for. That a running step asks for just the files in its order is only tested.
2. **Partial appends are cut back to their recorded length before repeating.** It's proved that the controller records the lengths in each completion notice, asks for exactly the right cuts and removals, and orders nothing until the store has answered. It's also proved that the store does as it's asked, and that a server cuts its temporary files back before a step begins. That a notice has the true lengths is only tested. So is that the old server can't write afterward, though each node's part in shutting it out is proved.
3. **If a temporary file died with its server, the restart goes back far enough to recreate it.** It's proved that once a job has moved, or the controller has learned of a reboot, no step that's left to run counts on a temporary file from before. It's also proved that a restart repeats each later step that shares a changed file with one that runs, and no more steps than it must. That a crash is noticed, and that the job then goes on to finish, is only tested.

These are proved too:
- **A plan is true.** It has the server, the steps and the cleanup that are then used, and a true reason for each step that repeats. Putting it into words is only tested, as is which reason it gives if there are several.
- **A message that's out of date changes nothing.** The controller ignores replies to anything but what it last asked for, and the store refuses a request that's older than one it has served.
- **A step only resumes from a checkpoint that still stands,** which is the highest that was heard of, and no checkpoint is dropped in a restart without cause. That its records were really written by then, and that the step goes on to write the same as an uninterrupted one, is only tested.
- **A generation rolls off just when it has enough newer, safe ones and the job no longer needs it.** No restart then misses it, or removes a safe one. That assumes that steps first finish in their order, that they're only undone for lost temporary files, and that one step creates each generation. Those assumptions are only tested. So are that the controller follows the batch's limits and counts the generations that the store has, and that no night leaves a group short.
- **No step is ordered once the window has closed,** and the closing undoes just the unfinished steps. That the controller's window is the batch's is only tested.

Reading the batch file, running every job in order, the servers' turns, the waits, the simulated network, the exit codes and the program's speed are only tested. It's checked on every call that a file exists when it's read or appended to, and is long enough when it's cut back. `stet prove --list-claims` prints exactly what's proved.

The main tests run made-up batches through crashes, cut-offs and lost, repeated and late messages. An [audit](src/audit.tests) follows each night, and works out each plan for itself by [trying every choice](src/keeping.tests) of steps to keep. After each step and each cleanup, it compares every record in the store with a [model](src/model.tests) of one machine that never fails.

## Finding your way in the code
The nodes share nothing but [messages](src/messages.stet), which [night](src/night.stet) carries over a simulated [network](src/network.stet).
- The [controller](src/controller.stet) pins a job's [generations](src/generations.stet), orders one step at a time, and records lengths and checkpoints in a [journal](src/journal.stet).
  - After a silence, it makes a [plan](src/plans.stet). That [finds the steps](src/restart.stet) that are [forced](src/forcing.stet) to run, the [checkpoints](src/checkpoints.stet) that fall, and the [cleanup](src/cleanups.stet) for the store.
  - After each step, it rolls off the generations that [safe](src/safety.stet) ones have put over their [limits](src/limits.stet), unless the job still [needs](src/needs.stet) them. Both depend on how long each step is [at risk of repeating](src/repeat_risk.stet).
- Each [server](src/server.stet) does a step's [work](src/work.stet), sends heartbeats and word of its checkpoints, and then sends one completion notice.
- The [store](src/store.stet) holds the permanent [files](src/files.stet). Once it has done a cleanup, it refuses every older order's requests.

A module's tests are beside it, the whole command's are in [src/command](src/command), and the scripts in [test](test) try the built program. To check everything, run `stet prove --thorough`, and then `stet test --thorough --scripts`.
