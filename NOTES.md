# Notes

## Open questions about the spec
- **Can the controller or the shared files fail?** The spec only says that servers do. So the controller and the store never crash, though any message to or from them may be lost.
- **Does every step after the restart step repeat?** On a mainframe it does, but the spec speaks of working out which steps must. So a finished step is kept unless its files tie it to one that repeats.
- **Do jobs overlap?** "A chain" is taken to mean one job at a time, in order, with nothing else writing to the files that night.
- **What if the chain can never finish?** The spec doesn't say. The batch has a window, and when it closes the controller removes partial output and stops.

## Rules that must always hold
1. A restarted job reads the same generations as its first attempt.
2. No record is posted twice or lost: a partial append is cut back to its recorded length, and a partly written new file is removed, before the step repeats.
3. If a temporary file died with its server, the restart goes back far enough to recreate it.
4. A finished step is repeated if its work can't stand, and only then.
5. A server that was given up on can't change the files after the cleanup, however late its messages come.
6. Whatever fails, a batch that finishes leaves the same files as a night with no failures.
