# Notes

## Rules that must always hold
1. The contributions, the unknown load and the signed remainder add up to the machine's displayed load, exactly, in hundredths.
2. Load from before watching began only fades, and is never put down to a service.
3. Each runnable or uninterruptible thread counts once, for one service. A sleeping thread adds nothing.
4. A service's average rises and fades as the kernel's does, and never shows more threads than the service was seen to have.
5. No forecast falls below what the services left running used in the last 30 seconds, unless the figure is already lower, and then it doesn't fall. None goes below zero, and stopping a service never looks worse than leaving it running.
6. Load that's called fading memory does fade in "if nothing stops".
7. "Now" and "last 30s" hold nothing from more than 30 seconds before the report's time, however the program was held up. The one exception is that "last 30s" may reach back 35 seconds, but only while the report has the note about estimates.
8. Watching changes nothing on the machine, and a process that ends or can't be read doesn't end the watch.
9. If the machine has had the same number of active threads for 30 seconds, or since watching began, its "now" and "last 30s" show that number, or the report says that they're estimates.
10. A program that's held up at every update still goes on reporting, so long as rule 7 lets it.
11. No service or pick is said to have no process when it matches a living one that was read, other than whyload itself.
12. A summary's six times add up to its length, and each of its columns adds up to the machine's load, exactly.
13. For the same watch, the summary is the same whatever `--every` is, and agrees with the reports of `--every 5s`.
14. Memory doesn't grow with the length of the watch.
15. A service that `--top` shows has the same figures and forecasts as it would without `--top`.
16. The verdict and the summary are the same with `--top` as without it.
17. The verdict is never `short of CPU` while the machine's own "last 30s" is within the CPUs.
18. While "last 30s" includes threads that were read over 5 seconds after their sample's time, the report has the note about estimates.

## Other rules
- Threads are sampled once for each of the kernel's updates, just after it. While the figures don't change, updates are timed by the clock instead. A process that starts and ends between two samples is never seen.
- A sample reads the newest processes and threads first, so that those that serve a single request are still there. One that ends before it's read goes to the remainder, as many do if they last only a millisecond or so.
- A sample sleeps for 50 µs after about every 50 µs of reading threads, within README.md's limits, but not between listing a process's threads and reading its eight newest.
- "Last 30s" is the mean of the samples that were taken in that time, so it rests on fewer at the start and after a pause.
- Once an update has been missed, as after Ctrl-Z or a full pipe, every later report says how many were.
- A hold-up is more than 5 seconds between two readings of the figures, from the start of one to the end of the next. The figures are steady if they haven't changed since the start, or didn't change at the last update counted.
- After a hold-up of more than 30 seconds, one during which steady figures changed, or one that otherwise leaves the number of updates in doubt, nothing is sampled or reported until the next update.
- It waits at most twice in a row for a doubtful count, as that could go on forever (rule 10). The third time, unless the hold-up may have been over 30 seconds, it takes a sample, and the machine's count is an estimate.
- After any other hold-up, as on a machine that's short of CPU, the first sample stands for the latest update, though it's taken late. It leaves "last 30s" when the start of the gap does.
- The machine's count is an estimate if its sample follows a hold-up, or it spans more than one update. While "last 30s" includes one, the report's last note says so.
- It's also one if the update that was waited for is seen over half a second late, while the count of updates may still be one short. "Last 30s" could then hold a sample that's one update too old (rule 9).
- A sample is an estimate too if it ends over 5 seconds after the reading of its figures began. It's still used, and has the same notes and effect on the verdict.
- A read of a process that times out, as in a long pause, is tried once more before the process counts as unreadable.
- A report's time is when its figures were read, even if it's printed later.
- The notes on a service's processes, and on unreadable ones, are about the latest sample alone.
- The notes on a service's picks come in the order typed, after its own note and before the next service's. A pick that's typed twice gets two. Control characters are replaced, as in a label.
- If any service is picked by unit, a process whose control group can't be read counts as unreadable. The notes treat it as in no unit, so a service that picks it by name or `pid:` isn't called missing.
- A service with no process is reported as idle, with a note, and is picked up when one appears. A `pid:` that doesn't exist at the start is refused.
- For the notes, a zombie whose threads have all ended is no process, though its `pid:` is accepted. If it has other threads that can't be read, they're taken to be living.
- A `pid:` doesn't carry over to a later process with the same id.
- The program never counts its own threads toward a service.
- In a container, the load is usually the host's, so processes outside the container are in the remainder.
- A report's verdict is the first of README.md's five that fits. It goes by the "last 30s" column and the 1-minute figure as displayed, whatever `--forecast` says, and equal isn't above.
- The CPUs are those that /proc/stat lists at the start, unless `--cpus` is given. A mistake in a service, or a missing /proc, is reported ahead of CPUs that can't be counted.
- With `--summary`, a watch that ends by `--count`, Ctrl-C, SIGTERM or SIGHUP prints one summary of every sample, and exits as it would have without. One that fails, or whose output is closed, prints none.
- A sample that a signal cuts short is dropped. The updates since the last sample are then missed, as when `kill` follows Ctrl-Z, unless there's just one, which was about to be sampled and is left out of the summary.
- With `--summary`, a signal waits up to 10 seconds for the output to be read, and then ends the program without the rest. A second Ctrl-C ends it at once.
- With `--top N`, each report shows the N services whose two "1 min" figures, as displayed, add up to the most, whatever `--forecast` says. They come busiest first, and on a tie in the order that they were named. The notes are still about every service, in that named order.
- Like `--count` and `--cpus`, `--top` exits with 2 for a number that doesn't fit in 63 bits.
- "Other services" is the sum of the displayed figures of the services that are left out, so the remainder is the same as without `--top`. Its two rows appear together, if any of their ten figures isn't 0.00, and it has no forecast.
