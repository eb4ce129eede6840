# whyload: what the load average means

Linux's load average is a fading average of the threads that are runnable or in an uninterruptible wait, often for a disk. `whyload` samples the services that you name, keeps the same kind of average for each service and state, and shows who contributed, how much is only a fading memory, and how the figure would fall if one service stopped. Each report says whether the load matters, and `--summary` sums up a whole watch. It only reads, and needs no root unless /proc hides other users' processes.

    stet release -o out/whyload
    out/whyload --every 1m --count 1 'exams=php*' mysqld

    2027-03-01 09:00:59 UTC, after watching for 1m00s
    Verdict for 4 CPUs: waiting

    Service          Threads            now  last 30s  1 min  5 min  15 min
    exams            runnable          2.00      2.00   1.27   0.36    0.13
    exams            uninterruptible   0.00      0.00   0.00   0.00    0.00
    mysqld           runnable          1.00      1.00   0.63   0.18    0.06
    mysqld           uninterruptible   6.00      6.00   3.80   1.09    0.38
    Before watching  unknown           0.00      0.00   1.47   3.27    3.75
    Remainder        unexplained      +1.00     +1.00  +0.63  +0.19   +0.06
    Machine's load                    10.00     10.00   7.80   5.09    4.38
      of which       fading memory                      0.00   0.00    0.00

    The 1 min figure   now  in 30s  in 1m  in 2m  in 5m  in 15m
    if nothing stops  7.80    8.67   9.19   9.70   9.99   10.00
    if exams stops    7.80    7.88   7.93   7.97   8.00    8.00
    if mysqld stops   7.80    5.91   4.76   3.65   3.03    3.00

Here most of the load is the database waiting, and only a few threads want a CPU.

## Choosing services
Each argument is one service, written `[LABEL=]PICK[,PICK...]`. A process belongs to the first service that picks it. If a service has none of its own, a note says whether its processes are all counted under an earlier service, or none was found. If only some of its picks match a process, a note names each of the others as you typed it, so that a mistyped one doesn't go unnoticed. A pick matches even if the process went to an earlier service. For these notes and the summary's, a zombie whose threads have all ended is no process.

| Pick | Processes |
|-|-|
| `mysqld` | those with that name, as `ps -e` shows it |
| `'php*'` | those whose name starts that way |
| `pid:1234` | that process and its descendants |
| `unit:nginx` | those in that systemd service, or in another unit such as `unit:user.slice` |

It reports every 5 seconds until Ctrl-C. `--every 1m` reports less often, `--count 3` stops after three reports, and `--forecast 5` or `15` forecasts that average in place of the 1-minute one. It exits with 2 for a mistake in the command line, and with 1 if it can't go on, as when there's no /proc.

## Showing only the busiest
With `--top 3`, each report shows only the three busiest services, busiest first, both in its first table and in its forecasts. The number is a whole one, at least 1. If you named no more services than that, all are shown, still busiest first.

- **Busiest** goes by the "1 min" column as it's displayed, with a service's two figures added together, whatever `--forecast` says. On a tie, the one that you named first comes first.
- Each report chooses afresh. Every service is watched all along, so one that's shown has the same figures and forecasts as without `--top`.
- If the services that are left out have any load, in any column, two **Other services** rows give their total in each state, so that the columns still add up. A service that has only just become busy can be there, until its "1 min" figures catch up.
- The verdict, the notes and the summary are the same as without `--top`, and cover every service.

## The verdict
The line under a report's heading says whether the load matters. It's for the CPUs that were online at the start, even if whyload is confined to fewer. `--cpus 8` gives the number instead, as you must if it can't be read.

The verdict is the first of these that fits. It goes by the "last 30s" column and the 1-minute figure as they're displayed, whatever `--forecast` says. Equal isn't above.

| Verdict | When | What it means |
|-|-|-|
| `short of CPU` | The services' runnable threads together are above the CPUs, and so is the machine's load. | Work is queuing for a CPU. Add CPUs, or give the busiest service less to do. |
| `unexplained` | The services' runnable threads, plus the remainder if it's positive, are above the CPUs, or the column includes an estimate. | A shortage of CPU can't be ruled out. If it lasts, name more services, unless a note says that whyload was held up, or a negative remainder shows that it saw more than the kernel did. |
| `waiting` | The ongoing activity is above the CPUs. | There are enough CPUs, but threads are waiting, often for a disk. More CPUs won't help. |
| `fading memory` | The 1-minute figure is above the CPUs. | The cause has passed, and the figure will fall by itself. |
| `calm` | None of these. | There's nothing to do. |

## Reading a report
- **now** and **last 30s** are plain numbers of threads. The other three columns are the figures that `uptime` shows. Each column adds up to the machine's load.
- **Before watching** is what's left of the load that was there at the start. Nobody knows whose it was. It falls to a third in about 1, 5 or 15 minutes.
- **Remainder** is everything else: processes that you didn't name, threads that ended or changed state between the kernel's look and ours about a tenth of a second later, and rounding, of which the kernel's own can reach 0.09. It's negative if we saw more than the kernel did. If it stays large, name more services.
- **The ongoing activity** comes from the "last 30s" column, as it's displayed. It's all the services' threads, in both states, plus the remainder if that's positive. A negative remainder takes nothing away.
- **Fading memory** is how far a figure is above the ongoing activity, or 0.00. That much will go away by itself if nothing changes.
- **The forecasts** suppose that whatever isn't stopped stays as busy. "If nothing stops" heads for the ongoing activity, and "if X stops" heads for that less X's threads.

Samples can't settle the future. The ongoing activity errs high when work comes in short bursts, or when a service shows threads that the kernel doesn't count. The forecasts are then too high, and the fading memory too low.

If the program is held up for more than 5 seconds, as by Ctrl-Z or a shortage of CPU, the figures can't always tell how many updates it missed. It then either waits for the next update, or estimates the machine's threads, and a note says so for as long as "last 30s" includes the estimate. It waits at most twice in a row, unless it's held up for more than about 30 seconds at a time. **Such an estimate can be far off:** 40 threads can show as 24 or 69, and the remainder, the fading memory and the forecasts are then off too.

## How far off a service's figures can be
A sample looks at each thread once. Threads that wake during it can queue behind whyload for a CPU, and would be counted as runnable, so it sleeps briefly between reads to let them run. A sample of 1,000 threads then takes about 40 ms.

These were measured against the scheduler's own figures, on 4 CPUs, with services of 100 to 2,000 threads that wake for 20 µs to 1 ms at a time and have a true load of 1 to 2. They aren't guarantees.
- **A mean over a minute or more** was within 1.00 of the true load, on either side, and usually within 0.30. The error is larger on a virtual machine whose host keeps taking its CPUs away.
- **"Now" is a single look,** and was anywhere from 0 to 5. "Last 30s" is only six looks, and can be off by 1 or 2, so trust a verdict that lasts over one that doesn't.
- **Threads that always run or wait** are counted exactly.
- **A process or a thread that's started for each request** can end before it's read, as many do if they last only a millisecond or so. Their load then goes to the remainder.
- **It doesn't sleep on an overloaded machine,** where that would make it miss samples, or after a sample's first second, which covers some 25,000 threads. Overloaded means that over 100 threads are runnable, or that it took over 50 ms to get a CPU back. A service that wakes briefly and often can then be given 5 to 15 runnable threads too many, which shows as a negative remainder.

## The summary
With `--summary`, one summary follows the reports when the watch ends by `--count`, Ctrl-C, SIGTERM or SIGHUP. The exit status is the same as without it. It covers every sample, whatever `--every` is.

    Summary of 3m00s on 4 CPUs

    Service          Threads           mean   peak
    web              runnable          2.83   5.25
    web              uninterruptible   0.00   0.00
    db               runnable          0.00   0.00
    db               uninterruptible   2.00   3.68
    Before watching  unknown           0.00   0.00
    Remainder        unexplained      +0.34  +0.64
    Machine's load                     5.17   9.57

    The 1 min figure peaked at 2027-03-01 09:00:57 UTC.

    Verdict         time  longest  from
    short of CPU   0m40s    0m40s  2027-03-01 09:00:47 UTC
    unexplained    0m00s
    waiting        0m30s    0m30s  2027-03-01 09:00:17 UTC
    fading memory  0m35s    0m35s  2027-03-01 09:01:27 UTC
    calm           1m15s    1m00s  2027-03-01 09:02:02 UTC
    missed         0m00s

- **mean** is the plain mean of all the samples, and **peak** is the "1 min" column at the first sample where the machine's figure was highest.
- **time** is 5 seconds for each sample with that verdict, or for each one that was missed. The six add up to the summary's length.
- **longest** is the verdict's longest unbroken spell, the earliest on a tie, and **from** is when it began. A missed sample breaks a spell.
- **Notes** name each service that never had a process of its own, and each pick that never matched though another of its service's did. They also count the samples that had an estimate, or a process that couldn't be read.

If there was no sample, it says just that. A watch that fails, or whose output is closed, has no summary.

**For a long watch, use `> exam.log`,** and follow it with `tail -f exam.log` in another terminal. If the terminal closes, as when an SSH connection drops, the hangup ends every program in a pipeline. So with `| tee exam.log`, even with `-i`, nothing is left to write the summary to the log.

## Limits
- A sample's threads may be read up to 5 seconds after the report's time, with no note. One that ends any later, after a pause or on an overloaded machine, is still used, but is an estimate in the notes, the verdict and the summary. It can show load that began long after the report's time.
- After a hold-up, "last 30s" may reach back 35 seconds, but only while the report has the note about estimates.
- A missed update gives the services nothing, so their load then goes to the remainder, as a third to two thirds of it did with 1,000 runnable threads on 4 cores.
- The verdict doesn't see that a service is confined to fewer CPUs, as by `taskset` or a control group. Its threads can be queuing for those while the verdict is `calm`.
- The kernel keeps 15 bytes of a process's name, so names that share their first 15 bytes match alike.
- `unit:` also matches a unit of that name inside a container or a user's session.
- An orphan leaves its `pid:`, so a daemon that detaches should be picked by name or unit.
- On a steady machine, a service's first busy sample can come one update early, which moves some load from the remainder to the service until it fades.
- Threads that are frozen by the version 1 cgroup freezer count as uninterruptible, and as ongoing activity, though the kernel leaves them out.

## What's proved
The proofs start from what was read out of /proc, and end at the numbers for a report. These are only tested: listing the processes and threads, reading and parsing the right files, acting on the options, and printing each report when it's due, with every number in its place.

**Sampling**
- Only the states R and D count as load. In a sample, no process has its threads read twice, each thread that was found for it is read once, and the services' counts add up to exactly the R and D threads that were read.
- Every process that could be read is considered, apart from this program. Its threads are added to the first service that picks it, and to no other. Whether a pick matches a process is only tested, and so is keeping each count with its service until the sample is finished.
- A pick by name or `pid:` is always marked as found if it matches a process, other than this program, that was seen to be living or to have a living thread. A zombie with no other thread marks nothing. The same for `unit:`, that a pick which matches nothing isn't marked, and which notes are printed, are only tested.
- A process that ends or can't be read doesn't make a sample fail. That short-lived processes and threads are read before they end is only tested, and so is how little a sample disturbs the threads that it counts.
- The program writes no file, runs no other program, sends no signal to another process and uses no network.

**Keeping in step**
- A change in the kernel's figures always counts as an update, and the count never gets ahead of a kernel that updates at a steady period of up to 5.01 seconds. How far it falls behind is only tested.
- The watch starts from the kernel's figures. Each report has the latest figures that were read, and takes in every counted update and each sample once.
- If more than six updates are counted at once, as after a pause, or the program doubts how many there were, nothing is reported until a later update. Unchanged figures are only trusted if the kernel's latest update left them so. When else it doubts a count, and a report's time, are only tested.
- Unless the machine's number of threads is marked as an estimate, it comes from two readings that are at most one update apart, if the kernel updates steadily every 5 to 5.01 seconds. The mark stays for just as long as "last 30s" includes that estimate. Printing the note is only tested, and so is that an unchanging number of threads is either shown or called an estimate.
- A sample that ends over 5 seconds after its figures were read is marked as an estimate too, and is still used. That a sample normally follows its update by about a tenth of a second is only tested.
- The number of threads that the kernel counted on the whole machine is recovered exactly from two successive 1-minute figures, given our transcription of the kernel's arithmetic. The estimate across a short pause is only tested.

**The columns**
- In each column, the services' shares, the unknown load and the remainder add up to the total exactly, in hundredths. For the three averages, that total is the kernel's figure.
- "Before watching" is the load at the start, faded once for each update. It never grows.
- A service's averages start at zero, and come from its own samples alone. A sample stands for one update, and a missed update gives it nothing. No average shows more threads than the service was seen to have in that state.
- Each update follows the kernel's formula, to within a millionth of a thread. That its three constants are exactly the kernel's is only tested.
- "Now" is the latest sample. "Last 30s" is the mean of the samples from the last six updates, to the nearest hundredth, leaving out any estimate that reaches further back. Neither has any load from before watching.

**The busiest services**
- `--top N` chooses N services, or all if there are fewer, by the "1 min" column. They're in order, busiest first and then as named, and none that's left out is ahead of one that's chosen.
- In each column, the chosen services, the other services' total, the unknown load and the remainder add up to the machine's load exactly.
- That the report prints this choice, with the "Other services" rows whenever they're needed and the right total for each state, is only tested. So is that `--top` changes no figure, forecast, verdict, note or summary.

**Forecasts and fading memory**
- Both are worked out from one of the kernel's figures and the "last 30s" column, and neither calculation can crash. That it's the figure that `--forecast` names, and that each row gets the right service and each heading the right time, is only tested.
- A forecast is exactly what the kernel's formula makes of the present figure, as it heads for the ongoing activity less the stopped service's threads. Rising or falling, it never overshoots, and covers 62% to 64% of the way in the average's own 1, 5 or 15 minutes, give or take a hundredth.
- It never falls below what the services left running used in the last 30 seconds, unless the figure is already lower, and then it doesn't fall. Stopping a service never gives a higher forecast than stopping nothing.
- Fading memory is exactly how far a figure is above the ongoing activity, or zero. If there is any, "if nothing stops" fades just that much by the kernel's formula, and keeps the rest of the figure.

**Verdicts**
- A verdict is the first of the five that fits the "last 30s" column and the 1-minute figure. Counting the CPUs, and that the reports and the summary are given that number, are only tested.
- It's never `short of CPU` while the machine's load in that column is within the CPUs.
- It's `short of CPU` or `unexplained` whenever the column includes an estimate, or the machine's threads less those seen waiting are above the CPUs.
- It's only `fading memory` or `calm` if the machine's threads in that column, and the 1-minute figure less its fading memory, are both within the CPUs.

**The summary**
- At most one is printed. It covers every sample, reported or not, and its length leaves out at most one counted update.
- Its six times add up to its length. Each sample is under its own verdict, and each update with no sample is under "missed". Both of its columns add up to the machine's load, exactly.
- Its means are those of all the samples, to the nearest hundredth. Its peak is the "1 min" column at the earliest sample with the highest figure.
- The longest spells, the times of day, the notes, and what happens at a signal are only tested. So is that the printed summary agrees with the printed reports, whatever `--every` is.

## What's only tested, or checked at run time
Whole reports are tested against a model of the kernel, and the choice of processes against a plain count on generated machines. test/real_load.py puts real running, sleeping and uninterruptible threads in front of the built program, and test/real_signals.py sends it real signals. slow/real_bursts.py, which is run by hand on an idle machine, compares it with the scheduler's own figures, and watches an overloaded machine. That memory doesn't grow with the length of the watch was only measured by hand. Picking by systemd unit, and processes that can't be read, are tested only on a simulated /proc. The notes on what the watch couldn't see are only tested.

Apart from the forecasts and the fading memory, the program isn't proved never to crash. It checks each sample at run time, and stops if there are more threads than Linux allows (4,194,304). It's also denied every file but /proc and the time zone's, and can't write any.
