# Reviews

## 2027-01-09, at 5730b37
One bug was found. Everything here was seen in the built program, on a real kernel with 4 CPUs.

### Bug: a pause during a sample puts later load in an earlier report, with no note
**Input.** Db has 6 uninterruptible threads, web only sleeps, and crowd has 20,000 sleeping threads, so that a sample is long enough to hit. Web and db were started before crowd. Run `whyload --summary --count 3 web db crowd`.

1. At 13:40:43, send it SIGSTOP while it's taking its second sample. (`syscr` in its /proc/PID/io is then climbing fast.)
2. Db ends during the pause. At 13:41:28, web starts 20 runnable threads.
3. At 13:41:43, send SIGCONT.

**Right answer.** A report dated 13:40:43 has web at 0.00, db at 6.00 and the verdict `waiting`. Failing that, there's no such report, or it has a note. NOTES.md says that threads are sampled just after the update, and README.md that after a hold-up of over 5 seconds the program either waits for the next update or says that it's estimating.

**What it did.** It printed this, with no note at all:

    2027-01-09 13:40:43 UTC, after watching for 0m10s
    Verdict for 4 CPUs: short of CPU

    Service          Threads             now  last 30s  1 min  5 min  15 min
    web              runnable          20.00     10.00   1.60   0.33    0.11
    ...
    db               uninterruptible    0.00      3.00   0.44   0.10    0.03
    ...
    Remainder        unexplained      -14.00     -7.00  -1.12  -0.23   -0.08
    Machine's load                      6.00      6.00  13.74  91.90   78.84

So web is blamed 45 seconds before it did anything, and "last 30s" is the mean of two looks that were 65 seconds apart. The summary also had `short of CPU` from 13:40:43, and no note. The next report noted 12 missed samples, but nothing about this one.

Ctrl-Z seldom lands in a sample, which takes a few tenths of a second even here. But overload stretches a sample too. With 1,000 runnable php processes and 1,000 idle ones, php was killed at 13:49:15, and the report dated 13:49:13 showed it with 0.00 now and a remainder of +1000.00. The next two verdicts were `unexplained`, with no note about estimates.

### For the owner to decide
- **A wrong pick goes unnoticed if another of the service's picks matches.** With 1 waiting thread in nginx and 5 in php-fpm, `'web=nginx, php-fpm'` (with a space), `web=nginx,phpfpm` and `web=pid:123,456` (where 456 is taken as a name) each gave web 1.00 and the remainder +5.00. The verdict was `unexplained`, with no note. Should a pick that matches nothing have one?
- **`--top` can hide the service that the verdict is about.** Db had 20 waiting threads for 40 seconds and ended, and then web started 16 runnable ones. `--top 1 web db` said `short of CPU` and showed only db, while web was an unnamed part of "Other services". That's the ticket's rule, and README.md mentions it.
- **A service that's confined to fewer CPUs isn't called short of them.** Three runnable threads pinned to one CPU got `fading memory`, "its cause has passed", though two were always queuing. README.md only speaks of whyload itself being confined.
- **Names that share their first 15 bytes match the same processes.** `exam-service-world`, which didn't exist, was given the load of `exam-service-worker`, with no note. Only NOTES.md says so.

Three limits in README.md showed up as it describes them. With 1,000 runnable processes, 8 of 12 samples were missed. Estimates after a pause gave 21 to 27 threads for a machine that had 20 or 29. An orphan's 5 threads moved from its `pid:` to the remainder.

### Tried, and found right
- Odd values for each option, 13 settings of TZ, a full or closed output, appending to a file, `nohup`, 8 file descriptors, and one whyload piped into another.
- Process names with brackets, a line break, Hindi, over 15 bytes, or bytes that aren't UTF-8 (which only a prefix can pick), and a process whose first thread has ended.
- 20,000 sleeping threads and 3,000 idle processes, among thousands of short-lived ones a second. No process was called unreadable, and the waiting threads were exact.
- 100 and 400 runnable processes, with no sample missed. SIGTERM still gave the summary within 4 seconds with 3,000 of them, or with 100 at `nice -n 19`.
- 17 watches side by side for 200 seconds. Twelve were paused at random for 1 to 37 seconds, and one had a reader that stalled for 130. Every report's columns added up, and the machine's "now" matched an unpaused watch's unless it was called an estimate. The summary was the same with `--top 1` and with `--every 1m`.

Not tried: `unit:` with real units, hidden processes, the cgroup freezer and a suspended machine.

## 2027-01-09, at 3a3017e
One new bug was found, in the built program, on a real kernel with 4 CPUs. The code hasn't changed since the review above, so its bug and its questions are still open.

### Bug: a machine that's over half idle is called `short of CPU` for a whole watch
**Input.** One job keeps a CPU busy: `yes > /dev/null`. Web has 1,000 threads, each of which works for 20 µs about every 25 ms. Build it from this with `gcc -O1 -pthread web.c -o web`:

    #include <pthread.h>
    #include <stdlib.h>
    #include <time.h>
    #include <unistd.h>
    long us(void) {
      struct timespec t;
      clock_gettime(CLOCK_THREAD_CPUTIME_ID, &t);
      return t.tv_sec * 1000000 + t.tv_nsec / 1000;
    }
    void *serve(void *id) {
      for (unsigned seed = (long)id;; usleep(12500 + rand_r(&seed) % 25000))
        for (long end = us() + 20; us() < end;) {}
    }
    int main(void) {
      pthread_t t;
      for (long i = 0; i < 1000; i++) pthread_create(&t, 0, serve, (void *)i);
      sleep(200);
    }

Start both, and run `whyload --summary --count 36 web yes`.

**Right answer.** Web has about 1.2 runnable threads, and the verdict is `calm`, at least in most reports. Over those three minutes:
- Web's /proc/PID/task/\*/schedstat gave a mean of 0.97 threads running and 0.26 queuing.
- /proc/stat had the CPUs 55% idle.
- The kernel counted a mean of 2.42 threads on the whole machine, and its 1-minute figure stayed between 1.71 and 2.71.

**What it did.** It gave web six times its load. All 36 reports said `short of CPU`, for which README.md's advice is "Add CPUs", and none had a note. The last one forecast that the steady figure of 2.66 would reach 9.45 in five minutes. The summary had:

    web              runnable          7.33   7.21
    yes              runnable          1.00   0.95
    Remainder        unexplained      -5.91  -5.56
    Machine's load                     2.42   2.71
    ...
    short of CPU   3m00s    3m00s  2027-01-09 14:30:26 UTC

README.md warns that short bursts make the forecasts too high, but it has no such warning for a service's own figures or the verdict. And the error doesn't average out: a server that feels fine is the case that SPEC.md is about.

It happened in every run with this load, also in a release build and at `nice -n 19`. These variants had the busy threads inside web, and most ran for a minute:

| Load | True mean (schedstat) | whyload's mean | `short of CPU` |
|-|-|-|-|
| as above | 2.24 | 8.11 | 36 of 36 |
| the same, with web and whyload both on CPUs 0 to 2 | 2.63 | 16.00 | 12 of 12 |
| the same, with web on CPUs 0 to 2 and whyload on CPU 3 | 2.56 | 2.92 | 3 of 12 |
| the same, unpinned, with no busy thread | 1.10 | 0.67 | 0 of 12 |
| 2 busy threads, and 2,000 that work for 100 µs every 300 ms | 3.01 | 5.17 | 12 of 12 |
| 1 busy thread, and 1,000 that work for 1 ms every 700 ms | 2.81 | 2.33 | 0 of 12 |

So the excess depends on whether whyload shares CPUs with the threads that it's counting.

### For the owner to decide
- **A service that has died looks idle until its parent reaps it.** With its only process a zombie from before the watch began, a service had rows of 0.00, and no note in the report or the summary. Should a zombie count as the service's process?
- **`| tee -i exam.log` loses the summary when the terminal closes,** as when an SSH connection drops, since the hangup ends `tee` too. The log had the reports and no summary. `> exam.log` kept it. README.md offers the two alike, for Ctrl-C, so should it recommend the second for a long exam?

### Tried, and found right
- Ending `--summary` by `timeout` with each of the three signals, by two signals together, and at five points inside a sample of 8,000 processes.
- In a real terminal: Ctrl-C, Ctrl-S for 70 seconds, `stty tostop`, a hangup, and Ctrl-Z followed by `bg`, `kill` or a hangup. Output to a socket, and to a full nonblocking pipe.
- 90 reports of a changing load with `--forecast 5`. A separate script recomputed the services' averages, "last 30s", the verdicts, the forecasts and the summary's spells from the "now" column, and checked the totals against /proc/loadavg. All agreed, and memory stayed at 2.4 MB.
- A `pid:` whose id really was given to a new, busy process. Kernel threads, by name and by `pid:2`. The clocks going back during a watch.
- Twelve threads doing synchronous writes to a real disk, which were `waiting` in 26 of 28 reports. A thread or a process for each 3 ms request. Waiting threads in a process that starts thousands of others a second.
- Errors, and a stall of 20 seconds, injected by strace into the reading of one process. The watch went on, with notes.

Still not tried, since this machine's rules or setup don't allow it: `unit:` with real units, a /proc that hides processes, the cgroup freezer, CPU quotas and a suspended machine.
