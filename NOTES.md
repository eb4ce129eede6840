# Notes

## Rules that must always hold
1. In each column of a report or a summary, the contributions, the unknown load and the signed remainder add up to the machine's displayed load, exactly, in hundredths.
2. Load from before watching began only fades, and is never put down to a service.
3. Each runnable or uninterruptible thread counts once, for one service. A sleeping thread adds nothing.
4. A service's average rises and fades as the kernel's does, and never shows more threads than the service was seen to have.
5. No forecast falls below what the services left running used in the last 30 seconds, unless the figure is already lower, and then it doesn't fall. None goes below zero, and stopping a service never looks worse than leaving it running.
6. Load that's called fading memory does fade in "if nothing stops".
7. However the program was held up, "now" and "last 30s" hold nothing from over 30 seconds before the report's time, and no threads that were read over 5 seconds after their sample's time. Only while the report has the note about estimates may they hold such threads, or "last 30s" reach back 35 seconds.
8. If the machine has had the same number of active threads for 30 seconds, or since watching began, its "now" and "last 30s" show that number, or the report says that they're estimates.
9. A program that's held up at every update still goes on reporting, so long as rule 7 lets it.
10. The verdict is never `short of CPU` while the machine's own "last 30s" is within the CPUs.
11. No service or pick is said to have no process when it matches a living one that was read, other than whyload itself.
12. A summary's six times add up to its length. For the same watch, it's the same whatever `--every` is, and agrees with the reports of `--every 5s`.
13. `--top` changes neither the verdict, the summary, the remainder, nor the figures and forecasts of a service that it shows.
14. Watching changes nothing on the machine, and a process that ends or can't be read doesn't end the watch.
15. Memory doesn't grow with the length of the watch.

## Other rules
- While the figures don't change, updates are timed by the clock. A report's time is when its figures were read, even if it's printed later.
- A sample reads the newest processes and threads first. It sleeps for 50 µs after about every 50 µs of reading threads, but not between listing a process's threads and reading its eight newest.
- A hold-up is more than 5 seconds between two readings of the figures, from the start of one to the end of the next. The figures are steady if they haven't changed since the start, or didn't change at the last update counted.
- The program waits for the next update after a hold-up of over 30 seconds, one during which steady figures changed, or one that otherwise leaves the number of updates in doubt. It waits at most twice in a row, unless the hold-up may have been over 30 seconds.
- The machine's count is an estimate if it follows any other hold-up, spans more than one update, or would have been the third wait. It's also one if the update that was waited for is seen over half a second late, while the count of updates may still be one short. Its sample stands for the latest update, and leaves "last 30s" when the start of the gap does.
- A read of a process that times out is tried once more before the process counts as unreadable.
- If any service is picked by unit, a process whose control group can't be read is unreadable, and the notes treat it as in no unit.
- A zombie's `pid:` is accepted, and its other threads are taken to be living if they can't be read. A `pid:` doesn't carry over to a later process with the same id.
- A report's notes on services and unreadable processes are about its latest sample alone. Services come in the order named, each with its own note and then those on its picks, in the order typed. A pick that's typed twice gets two. The note about estimates is last.
- A control character in a label or a pick is shown as U+FFFD.
- A mistake in a service, or a missing /proc, is reported ahead of CPUs that can't be counted. A number that doesn't fit in 63 bits is a mistake in the command line.
- A sample that a signal cuts short is dropped. The updates since the last sample are then missed, unless there's just one, which is left out of the summary.
- With `--summary`, a signal waits up to 10 seconds for the output to be read, and then ends the program without the rest. A second Ctrl-C ends it at once.
- "Other services" adds up displayed figures, and has no forecast.
