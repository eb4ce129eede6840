# Notes

## Open questions
- **What is a service?** SPEC.md doesn't say. Here it's a label with the processes that the user picks by name, by process id or by systemd unit.
- **What does the rest of the machine do if one service stops?** Nobody can know. The forecast supposes that it stays as busy as it was in the last 30 seconds.
- **What is "only a fading memory"?** Both readings are shown: the load from before watching began, and how far each figure is above the number of threads that were active in the last 30 seconds.

## Rules that must always hold
1. The contributions, the unknown load and the signed remainder add up to the machine's displayed load, exactly, in hundredths.
2. Load from before watching began only fades, and is never put down to a service.
3. Each runnable or uninterruptible thread counts once, for one service. A sleeping thread adds nothing.
4. A service's average rises and fades as the kernel's does, and never shows more threads than the service was seen to have.
5. A forecast never goes below zero, and stopping a service never looks worse than leaving it running.
6. Watching changes nothing on the machine, and a process that ends or can't be read doesn't end the watch.

## Other rules
- Threads are sampled once for each of the kernel's updates, just after it. A process that starts and ends between two samples is never seen.
- If the program is held up, as by Ctrl-Z or a full pipe, the services get nothing for the updates that it missed. That load goes to the remainder, and every later report says how many were missed. In the first report afterward, the machine's "now" is an estimate across the gap.
- A service with no process is reported as idle, with a note, and is picked up when one appears. A `pid:` that doesn't exist at the start is refused.
- A `pid:` doesn't carry over to a later process with the same id, and a descendant stops counting once it's orphaned.
- The kernel keeps 15 bytes of a name, so longer names that start alike match the same processes.
- The program never counts its own threads toward a service.
- A thread frozen by the version 1 cgroup freezer shows as D, though the kernel doesn't count it. It gives its service a share and the remainder the opposite.
- In a container, the load is usually the host's, so processes outside the container are in the remainder.
