# whyload: what the load average means

Linux's load average is a fading average of the threads that are runnable or in an uninterruptible wait, often for a disk. `whyload` samples the services that you name, keeps the same kind of average for each service and state, and shows who contributed, how much is only a fading memory, and how the figure would fall if one service stopped. It only reads, and needs no root unless /proc hides other users' processes.

    stet release -o out/whyload
    out/whyload --every 1m --count 1 'exams=php*' mysqld

    2027-03-01 09:00:59 UTC, after watching for 1m00s

    Service          Threads            now  last 30s  1 min  5 min  15 min
    exams            runnable          2.00      2.00   1.27   0.36    0.13
    exams            uninterruptible   0.00      0.00   0.00   0.00    0.00
    mysqld           runnable          1.00      1.00   0.63   0.18    0.06
    mysqld           uninterruptible   6.00      6.00   3.80   1.09    0.38
    Before watching  unknown           0.00      0.00   1.47   3.27    3.75
    Remainder        unexplained      +1.00     +1.00  +0.63  +0.19   +0.06
    Machine's load                    10.00     10.00   7.80   5.09    4.38
      of which       fading memory                      0.00   0.00    0.00

    The 1 min figure   now  in 30s  in 1m  in 2m  in 5m  in 15m
    if nothing stops  7.80    8.67   9.19   9.70   9.99   10.00
    if exams stops    7.80    7.88   7.93   7.97   8.00    8.00
    if mysqld stops   7.80    5.91   4.76   3.65   3.03    3.00

Here most of the load is the database waiting, and only a few threads want a CPU.

## Choosing services
Each argument is one service, written `[LABEL=]PICK[,PICK...]`. A process belongs to the first service that picks it.

| Pick | Processes |
|-|-|
| `mysqld` | those with that name, as `ps -e` shows it |
| `'php*'` | those whose name starts that way |
| `pid:1234` | that process and its descendants |
| `unit:nginx` | those in that systemd service, or in another unit such as `unit:user.slice` |

It reports every 5 seconds until Ctrl-C. `--every 1m` reports less often, `--count 3` stops after three reports, and `--forecast 5` or `15` forecasts that average in place of the 1-minute one. It exits with 2 for a mistake in the command line, and with 1 if it can't go on, as when there's no /proc.

## Reading a report
- **now** and **last 30s** are plain numbers of threads. The other three columns are the figures that `uptime` shows. Each column adds up to the machine's load.
- **Before watching** is what's left of the load that was there at the start. Nobody knows whose it was. It falls to a third in about 1, 5 or 15 minutes.
- **Remainder** is everything else: processes that you didn't name, threads that changed state between the kernel's look and ours about a tenth of a second later, and rounding, of which the kernel's own can reach 0.09. It's negative if we saw more than the kernel did. If it stays large, name more services.
- **The ongoing activity** comes from the "last 30s" column, as it's displayed. It's all the services' threads, in both states, plus the remainder if that's positive. A negative remainder takes nothing away.
- **Fading memory** is how far a figure is above the ongoing activity, or 0.00. That much will go away by itself if nothing changes.
- **The forecasts** suppose that whatever isn't stopped stays as busy. "If nothing stops" heads for the ongoing activity, and "if X stops" heads for that less X's threads.

Samples can't settle the future. The ongoing activity errs high when work comes in short bursts, or when a service shows threads that the kernel doesn't count. The forecasts are then too high, and the fading memory too low.

## What's proved
These are about the calculations. Reading /proc, feeding them and printing their answers are only tested.
- In each column, the services' shares, the unknown load and the remainder add up to the total exactly, in hundredths. For the three averages, that total is the kernel's figure.
- Every service starts at zero, and the earlier load starts as unknown. At each update the unknown load shrinks until it's gone, and a service's average depends only on its old value and its own thread count, and doesn't exceed the larger of them.
- Each update follows the kernel's formula, to within a millionth of a thread.
- Only the states R and D count as load, and each such thread of a process adds exactly one. Finding the threads, and choosing their service, are only tested.
- The number of threads that the kernel counted on the whole machine is recovered exactly from two successive 1-minute figures, given our transcription of the kernel's arithmetic.
- A forecast lies between the present figure and the ongoing activity less the stopped service's threads. It never falls below what the services left running used in the last 30 seconds, unless the figure is already lower, and then it doesn't fall. Stopping a service never gives a higher forecast than stopping nothing.
- Fading memory is exactly how far a figure is above the ongoing activity, or zero. If there is any, "if nothing stops" fades just that much by the kernel's formula, and keeps the rest of the figure.

## What's only tested, or checked at run time
Keeping in step with the kernel, catching up after a pause, the 30-second means and the forecasts' other values are tested, mostly against a model of the kernel. test/real_load.py puts real running, sleeping and uninterruptible threads in front of the built program. Picking by systemd unit, and processes that can't be read, are tested only on a simulated /proc.

At run time, the program is denied every file but /proc and the time zone's, and can't write any.
