# Notes

## Open questions
None.

## Rules that must always hold
1. The contributions, the unknown load and the signed remainder add up to the machine's displayed load, exactly, in hundredths.
2. Load from before watching began only fades, and is never put down to a service.
3. Each runnable or uninterruptible thread counts once, for one service. A sleeping thread adds nothing.
4. A service's average rises and fades as the kernel's does, and never shows more threads than the service was seen to have.
5. No forecast falls below what the services left running used in the last 30 seconds, unless the figure is already lower, and then it doesn't fall. None goes below zero, and stopping a service never looks worse than leaving it running.
6. Load that's called fading memory does fade in "if nothing stops".
7. "Now" and "last 30s" hold nothing from before the last 30 seconds, however the program was held up.
8. Watching changes nothing on the machine, and a process that ends or can't be read doesn't end the watch.

## Other rules
- Threads are sampled once for each of the kernel's updates, just after it. While the figures don't change, updates are timed by the clock instead. A process that starts and ends between two samples is never seen.
- A sample reads the newest processes and threads first, so that those that serve a single request are still there. One that ends before it's read goes to the remainder, as many do if they last only a millisecond or so.
- "Last 30s" is the mean of the samples that were taken in that time, so it rests on fewer at the start and after a pause.
- If the program is held up, as by Ctrl-Z or a full pipe, the services get nothing for the updates that it missed. That load goes to the remainder, and every later report says how many were missed.
- After a hold-up of more than 30 seconds, or one that leaves the number of updates in doubt, nothing is sampled or reported until the next update.
- After a shorter one, as on a machine that's short of CPU, the first sample stands for the latest update, though it's taken late. The machine's "now" is then an estimate across the gap, and the sample leaves "last 30s" when the start of the gap does.
- A service with no process is reported as idle, with a note, and is picked up when one appears. A `pid:` that doesn't exist at the start is refused.
- A `pid:` doesn't carry over to a later process with the same id, and a descendant stops counting once it's orphaned.
- The kernel keeps 15 bytes of a name, so longer names that start alike match the same processes.
- The program never counts its own threads toward a service.
- A thread frozen by the version 1 cgroup freezer shows as D, though the kernel doesn't count it. It gives its service a share and the remainder the opposite, and that share counts as ongoing activity.
- In a container, the load is usually the host's, so processes outside the container are in the remainder.
