# whyload: what the load average means

During an online exam, a server's load average can be frightening although the server feels fine. That number doesn't only count threads that want a CPU. It also counts those that are waiting, often for a disk, and it fades slowly after the work has ended.

`whyload` watches the services that you name on a Linux machine. It tells you whether the load matters, who contributed to it, how much is only a fading memory, and how it would fall if one service stopped. It needs no root unless /proc hides other users' processes.

## Watching an exam
Build it, and try it for a minute. Here `yes`, which keeps one CPU busy, stands in for the exam.

    stet release -o out/whyload
    timeout 70 yes > /dev/null &
    out/whyload --summary --every 1m --count 1 exam=yes

It first prints a legend, which is left out here, and then a report and a summary.

    2027-01-09 17:07:00 UTC, after watching for 1m00s
    Verdict for 4 CPUs: calm

    Service          Threads           now  last 30s  1 min  5 min  15 min
    exam             runnable         1.00      1.00   0.63   0.18    0.06
    exam             uninterruptible  0.00      0.00   0.00   0.00    0.00
    Before watching  unknown          0.00      0.00   0.14   0.73    0.69
    Remainder        unexplained      0.00      0.00   0.00  +0.01   +0.01
    Machine's load                    1.00      1.00   0.77   0.92    0.76
      of which       fading memory                     0.00   0.00    0.00

    The 1 min figure   now  in 30s  in 1m  in 2m  in 5m  in 15m
    if nothing stops  0.77    0.86   0.92   0.97   1.00    1.00
    if exam stops     0.77    0.47   0.28   0.10   0.01    0.00

    Summary of 1m00s on 4 CPUs

    Service          Threads          mean  peak
    exam             runnable         1.00  0.63
    exam             uninterruptible  0.00  0.00
    Before watching  unknown          0.00  0.14
    Remainder        unexplained      0.00  0.00
    Machine's load                    1.00  0.77

    The 1 min figure peaked at 2027-01-09 17:07:00 UTC.

    Verdict         time  longest  from
    short of CPU   0m00s
    unexplained    0m00s
    waiting        0m00s
    fading memory  0m00s
    calm           1m00s    1m00s  2027-01-09 17:06:05 UTC
    missed         0m00s

The report's two `exam` rows will be about the same for you. The times, the CPUs and the other figures will differ, and so may the verdict, since they depend on what else your machine has been doing.

For a real exam, name your own services and leave out `--count`, as in `out/whyload --summary 'exams=php*' mysqld > exam.log`. Follow it with `tail -f exam.log` in another terminal, and press Ctrl-C in the first when the exam ends. Don't use `| tee`, even with `-i`. If the terminal closes, as when an SSH connection drops, `tee` ends too, and the summary is lost.

### The verdict
The verdict is the first of these that fits. It goes by the "last 30s" column and the 1-minute figure as they're displayed, and equal isn't above.

| Verdict | When | What it means |
|-|-|-|
| `short of CPU` | The services' runnable threads together are above the CPUs, and so is the machine's load. | Work is queuing for a CPU. Add CPUs, or give the busiest service less to do. |
| `unexplained` | Those threads, plus the remainder if it's positive, are above the CPUs, or the column includes an estimate. | A shortage of CPU can't be ruled out. If a positive remainder lasts, name more services. |
| `waiting` | The ongoing activity is above the CPUs. | Threads are waiting, often for a disk. More CPUs won't help. |
| `fading memory` | The 1-minute figure is above the CPUs. | The cause has passed, and the figure will fall by itself. |
| `calm` | None of these fits. | There's nothing to do. |

### The summary
A summary covers every sample, whether or not it was reported. It's printed when the watch ends by `--count`, Ctrl-C, SIGTERM or SIGHUP, but not if the watch fails or its output is closed. If there was no sample, it says just that.

- **mean** is the plain mean of the samples, and **peak** is the "1 min" column when the machine's figure was first at its highest.
- **time** is 5 seconds for each sample that had that verdict, or was missed.
- **longest** is the verdict's longest spell, the earliest on a tie, and **from** is when it began. A missed sample breaks a spell.
- Its notes name the services that never had a process of their own, and the picks that never matched. They also count the samples that had an estimate or an unreadable process.

### The rest of a report
The kernel updates its averages every 5 seconds, and whyload samples the services' threads about a tenth of a second later.

- **Runnable** threads are using a CPU or queuing for one, and **uninterruptible** ones are waiting. Sleeping threads add nothing.
- **now** is the latest sample, and **last 30s** is the mean of those in that time. The other three columns are the averages that `uptime` shows.
- **Before watching** is what's left of the load that was there at the start. Nobody knows whose it was.
- **Remainder** is everything else: processes that you didn't name, threads that changed between the kernel's look and whyload's, and rounding, of which the kernel's can reach 0.09. It's negative if whyload saw more than the kernel did.
- **The ongoing activity** is all the services' threads in "last 30s", plus that column's remainder if it's positive.
- **Fading memory** is how far a figure is above the ongoing activity.
- **The forecasts** head for the ongoing activity, less the threads of the service that stops. They suppose that the rest stay as busy.

### Choosing services
Each argument is one service, written `[LABEL=]PICK[,PICK...]`. A process belongs to the first service that picks it, even if it starts later. Whyload never counts itself.

| Pick | Processes |
|-|-|
| `mysqld` | Those with that name, as `ps -e` shows it. Linux keeps 15 bytes of a name, so names that share those match alike. |
| `'php*'` | Those whose name starts that way. |
| `pid:1234` | That process, which has to exist at the start, and its descendants. An orphan leaves, so pick a daemon that detaches by name or unit. |
| `unit:nginx` | Those in that systemd service, or in another unit such as `unit:user.slice`. A unit of that name in a container or a user's session matches too. |

If a service has no process of its own, a note says whether none was found, or they're all counted under an earlier service. If only some of its picks match a process, in any service, a note names the others. A zombie whose threads have all ended is no process.

### Options
| Option | What it does |
|-|-|
| `--summary` | Sums up the watch when it ends. |
| `--every 1m` | Reports that often, in steps of 5s. The default is 5s. |
| `--count 3` | Stops after that many reports. Without it, whyload runs until you stop it. |
| `--forecast 5` | Forecasts the 5-minute or, with 15, the 15-minute figure in place of the 1-minute one. It changes nothing else. |
| `--cpus 8` | Judges the load by that many CPUs. The default is all that were online at the start. If they can't be counted, you have to give it. |
| `--top 3` | Shows only that many services in each report's tables, busiest first. |

`--count`, `--cpus` and `--top` take a whole number, at least 1. For `--top`, each report adds up each service's two displayed "1 min" figures, and a tie goes to the one that you named first. If those left out have any load, two **Other services** rows give their total, which can include a service that has only just become busy. Every service is still watched, so no figure, forecast, verdict, note or summary changes.

Whyload exits with 2 for a mistake in the command line, and with 1 if it can't go on, as when there's no /proc. `--summary` doesn't change the exit status.

### Limits
- **A sample is a single look.** Threads that always run or wait are counted exactly, but work in short bursts isn't. For services with a true load of 1 to 2 on 4 CPUs, "now" was anywhere from 0 to 5, and "last 30s" was off by up to 2. A mean over a minute was within 1.00, and usually 0.30, though it's worse on a virtual machine with a busy host. So trust a verdict that lasts.
- **Bursts make the ongoing activity err high,** as do threads frozen by the version 1 cgroup freezer, which the kernel doesn't count. The forecasts are then too high, and the fading memory too low.
- **Sampling can make threads queue,** so whyload sleeps briefly between reads. It doesn't if over 100 threads are runnable, if it took over 50 ms to get a CPU back, or after a sample's first second, which covers some 25,000 threads. A service that wakes often can then be given 5 to 15 runnable threads too many.
- **Some load goes to the remainder.** That includes a process or a thread that ends before it's read, as many do if they last only a millisecond, and one that can't be read. In a container, it usually includes the rest of the host.
- **Whyload can be held up,** as by Ctrl-Z or a shortage of CPU. The load of a missed update goes to the remainder, as up to two thirds of it did with 1,000 runnable threads on 4 CPUs, and every later report counts the missed samples.
- **Estimates can be far off.** After a hold-up of over 5 seconds, whyload either waits for the next update or estimates the machine's threads, and 40 can then show as 24 or 69. A sample that ends over 5 seconds after its report's time is an estimate too, and can show load that began much later. A note says so while "last 30s" includes an estimate, and only then may that column reach back 35 seconds.
- **The verdict doesn't see that a service is confined to fewer CPUs,** as by `taskset` or a control group. Its threads can be queuing while the verdict is `calm`.
- **On a steady machine,** a service's first busy sample can come one update early, which moves some load to it from the remainder until it fades.

## What's proved
The proofs start from what was read out of /proc, and end at the numbers for a report or a summary.

**Sampling**
- The program writes no file, runs no other program, signals no other process and uses no network.
- Only the states R and D count as load. Every process that could be read is considered, and each thread that's read counts once, for the first service that picks its process.
- A process that ends or can't be read doesn't make a sample fail.
- A pick by name or `pid:` is recorded as found if it matches a process that was seen to be living.

**Keeping in step with the kernel**
- A change in the figures always counts as an update, and the count never gets ahead of a kernel that updates at a steady period of up to 5.01 seconds.
- Each report has the latest figures that were read, and takes in every counted update and each sample once. Nothing is sampled while the count is in doubt, or for more than six updates at once.
- If the kernel updates steadily every 5 to 5.01 seconds, the machine's number of threads either comes from readings that are at most one update apart, or is marked as an estimate. For one update it's exact, given our transcription of the kernel's arithmetic.
- A sample that ends over 5 seconds after its figures is marked as an estimate. A mark lasts just as long as "last 30s" includes its sample.

**The columns**
- Each column adds up to the machine's load exactly, in hundredths, with or without `--top`. For the three averages, that load is the kernel's figure.
- "Before watching" is the load at the start, faded once for each update. It never grows.
- A service's averages start at zero, and follow the kernel's formula on its own samples alone. They never show more threads than it was seen to have.
- "Now" is the latest sample, and "last 30s" is the mean of the samples that rest on the last six updates alone.
- `--top` chooses the busiest services by the "1 min" column, in the order described above.

**Forecasts and verdicts**
- A forecast is what the kernel's formula makes of the present figure as it heads for the activity that's left. It never overshoots, and covers about 63% of the way in the average's own 1, 5 or 15 minutes.
- It never falls below what the services left running used in the last 30 seconds, unless the figure is already lower. Stopping a service never gives a higher forecast than stopping nothing.
- Fading memory is as described above, and is just what fades in "if nothing stops". Neither it nor a forecast can crash the program.
- The verdict follows the table above. So it's never `short of CPU` while the machine's "last 30s" is within the CPUs, and never `calm` or `fading memory` while that's above them or includes an estimate.

**The summary**
- At most one is printed. It covers every sample, and its length leaves out at most one counted update.
- Its six times add up to its length, with each sample under its own verdict. Its means and its peak are as described above, and both columns add up to the machine's load.

## What's only tested
- **Reading the machine** is only tested. That covers listing processes and threads, parsing their files, whether a pick matches, counting the CPUs, and keeping each count with its service until a sample ends. Units and unreadable processes were tried only on a simulated /proc.
- **So is timing:** how soon a sample follows an update, how little it disturbs the threads, and that it catches short-lived ones. That also covers how far the count of updates falls behind, when it's in doubt, and how good an estimate is.
- **So is all that's printed:** that the options take effect, that reports come when they're due, that every number is in its place, and which notes appear. That also covers the times of day, the summary's longest spells, its agreement with the reports, and what happens at a signal.
- **The constants in the kernel's formula** are only compared with a model of the kernel.

The rest of the program isn't proved never to crash. It checks each sample as it runs, and stops if there are more threads than Linux allows (4,194,304). That its memory doesn't grow during a watch was only measured by hand, as were the figures under "Limits".

`stet prove --thorough` checks the proofs, and `stet test --thorough --scripts` runs the tests. Those in src/scenarios/ run the whole program on a simulated machine, with a file for each subject, and those in test/ use real threads and signals. slow/real_bursts.py compares whyload with the scheduler's own figures, and is run by hand on an idle machine.
