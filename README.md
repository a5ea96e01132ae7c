# overnight

Simulates a bank's overnight chain of jobs on servers that fail. When a server crashes or a completion notice is lost, the controller works out which steps must repeat, removes their output and reassigns the job. The command prints each recovery plan, and then the final file catalog.

## Running it
Build it with `stet build`, and then:

    tmp/main examples/bank.batch
    tmp/main examples/bank.batch crash:POSTING.UPDATE
    tmp/main examples/bank.batch lose-notice:POSTING.CHECK cut-off:POSTING.UPDATE
    tmp/main examples/bank.batch --crash-every 1h --loss 30 --duplicates 20 --late 10 --seed 1

All four end with the same catalog, checksums included. The second prints this on the way, where `*` marks what the simulation did:

    00:44:03  * alpha crashes
    00:45:00  no word of POSTING.UPDATE from alpha
    00:46:00  Recovery plan for POSTING, attempt 2
                alpha doesn't answer, so its temporary files count as lost
                restart at SORT on beta
                repeat SORT: UPDATE needs &&SORTED
                keep   FEES
                repeat CHECK: it used &&SORTED after SORT
                repeat UPDATE: no completion notice came
                cut    AUDIT back to 5,000 records
                remove MASTER.G0004
                TRANS(0) is still TRANS.G0002
                MASTER(-1) is still MASTER.G0002
                MASTER(0) is still MASTER.G0003
                MASTER(+1) is still MASTER.G0004

| Fault | What happens |
|-|-|
| `crash:JOB.STEP` | The server crashes partway through the step, and reboots with an empty disk after `--reboot` (5m). |
| `lose-notice:JOB.STEP` | The step finishes, but the controller never hears so. |
| `cut-off:JOB.STEP` | Partway through, the server's messages are held up for 3 minutes, while it carries on. |

Name a step again to strike its next run too. `--help` lists the random faults. The exit code is 0 if the chain finished, 1 if its window closed first, 2 for a mistake in the command or the batch file, and 3 if output was lost.

## The batch file
It has one statement on each line, and `#` starts a comment. See [examples/bank.batch](examples/bank.batch).

| Statement | Meaning |
|-|-|
| `servers NAME...` | The servers that can run jobs. |
| `window DURATION` | How long the batch may take. It's 12h if left out. |
| `file NAME RECORDS` | A file that exists at the start. |
| `group NAME [RECORDS...]` | A generation group, and the size of each generation so far, oldest first. |
| `job NAME` | The next job in the chain. |
| `step NAME DURATION` | That job's next step, and how long it takes. |
| `read FILE`, `create FILE RECORDS`, `append FILE RECORDS` | What that step does. |

FILE is a plain name, a temporary file such as `&&SORTED`, or a generation. `MASTER(0)` is the newest when the job first starts, `MASTER(-1)` is the one before, and `MASTER(+1)` is a new one. A temporary file is on its server's own disk, and lasts for one job.

Records are held in memory, at 8 bytes each, and a batch that doesn't fit ends with exit code 102. A night with 10,000 jobs, or with files of 100 million records, takes a few seconds.

## The nodes
They share nothing but [messages](src/messages.stet), which [night](src/night.stet) carries over a simulated [network](src/network.stet).
- The [controller](src/controller.stet) pins a job's generations, orders one step at a time, and records lengths in a [journal](src/journal.stet). After a minute's silence it calls the roll, [plans a restart](src/restart.stet), has the store clean up, and reassigns the job.
- Each [server](src/server.stet) runs a step, sends heartbeats, and then sends one completion notice.
- The [store](src/store.stet) holds the permanent files. Once it has done a cleanup, it refuses every older order's requests.

## What's proved
These are about one node at a time, for calls that return.
- Pinning counts all of a job's relative names from the same newest generation, and the controller's copy of the pinned job doesn't change until the next job opens.
- A restart never keeps a step that wrote a lost temporary file which is still needed. Nor does it keep one that comes after a step that has to run, if they share a file that either changes. It picks the fewest steps that meet those two rules.
- The planned cleanup lists every permanent file that the interrupted step or a repeated one writes, with the length that the kept steps recorded, or for removal if there's none.
- The store carries out a new cleanup exactly: each listed file is removed or keeps just its first records, and no other changes. A repeated request, or one that's older than one it has served, changes nothing.

## What's only tested
- That the nodes add up to a correct night. Made-up batches run through crashes, cut-offs and lost, repeated and late messages, and every record is compared with a [model](src/model.tests) of one machine that never fails. The same goes for nights whose window closes early.
- That the controller tells rightly whether temporary files were lost, sends the pinned step and the planned cleanup, and waits for the store before it reassigns.
- Which generation is the newest, cutting back temporary files, reading the batch file, and the report.
- That the chain finishes. With enough faults, its window closes first.

It's checked on every call that a file exists when it's read or appended to, and is long enough when it's cut back.
