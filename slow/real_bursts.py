#!/usr/bin/env python3
# Compares the built program with the scheduler's own figures, for a service of many threads that
# wake briefly and often, and then watches an overloaded machine. It takes four minutes, and needs
# gcc and an otherwise idle machine with 4 CPUs. Run it with the program's path in PROGRAM.
import glob
import os
import subprocess
import tempfile
import time
from contextlib import contextmanager

# Each of 1,000 threads works for 20 µs, and then sleeps for 12.5 to 37.5 ms.
web_source = """
#include <pthread.h>
#include <stdlib.h>
#include <time.h>
#include <unistd.h>
long micros(void) {
  struct timespec now;
  clock_gettime(CLOCK_THREAD_CPUTIME_ID, &now);
  return now.tv_sec * 1000000 + now.tv_nsec / 1000;
}
void *serve(void *id) {
  for (unsigned seed = (long)id;; usleep(12500 + rand_r(&seed) % 25000))
    for (long end = micros() + 20; micros() < end;) {}
}
int main(void) {
  pthread_t thread;
  for (long id = 0; id < 1000; id++) pthread_create(&thread, 0, serve, (void *)id);
  sleep(240);
}
"""

# It sleeps at first, so that the rest can be started.
php_source = """
#include <unistd.h>
int main(void) {
  alarm(120);
  sleep(3);
  for (;;) {}
}
"""


def build(folder, name, source):
    path = f"{folder}/{name}"
    subprocess.run(["gcc", "-O1", "-pthread", "-xc", "-", "-o", path], input=source, text=True, check=True)
    return path


@contextmanager
def running(commands):
    children = [subprocess.Popen(command, stdout=subprocess.DEVNULL) for command in commands]
    try:
        time.sleep(4)
        yield children
    finally:
        for child in children:
            child.terminate()
        for child in children:
            child.wait()


def watch(count, *services):
    command = [os.environ["PROGRAM"], "--summary", "--count", str(count), *services]
    output = subprocess.run(command, check=True, stdout=subprocess.PIPE, text=True).stdout
    reports, summary = output.split("\nSummary")
    print(f"Summary{summary}")
    return reports, summary


def first_runnable_cells(text, label):
    rows = [line.split() for line in text.splitlines()]
    return [float(row[2]) for row in rows if row[:2] == [label, "runnable"]]


def seconds_running_or_queuing(pid):
    paths = glob.glob(f"/proc/{pid}/task/*/schedstat")
    return sum(int(word) for path in paths for word in open(path).read().split()[:2]) / 1e9


def seconds_stolen():
    return int(open("/proc/stat").readline().split()[8]) / os.sysconf("SC_CLK_TCK")


def a_half_idle_machine_is_calm(web):
    with running([[web], ["timeout", "240", "yes"]]) as (service, _):
        stolen_before = seconds_stolen()
        began, before = time.monotonic(), seconds_running_or_queuing(service.pid)
        reports, summary = watch(36, "web", "yes")
        true_mean = (seconds_running_or_queuing(service.pid) - before) / (time.monotonic() - began)

    # A virtual machine isn't "otherwise idle" if its host keeps taking the CPUs away.
    print(f"The scheduler gave web {true_mean:.2f} threads.")
    print(f"The host took {seconds_stolen() - stolen_before:.0f} seconds of CPU time.\n")
    [mean] = first_runnable_cells(summary, "web")
    assert abs(mean - true_mean) <= 1
    assert reports.count("CPUs: calm") > 18


def an_overloaded_machine_loses_no_sample(php):
    with running([[php]] * 400):
        reports, summary = watch(12, "php")

    assert first_runnable_cells(reports, "php") == [400] * 12
    assert reports.count("CPUs: short of CPU") == 12
    assert "Note:" not in reports + summary


with tempfile.TemporaryDirectory() as folder:
    a_half_idle_machine_is_calm(build(folder, "web", web_source))
    an_overloaded_machine_loses_no_sample(build(folder, "php", php_source))
