#!/usr/bin/env python3
# Checks how the built program ends with --summary, since an exit code can't tell "ended by SIGINT"
# from "exited with 130".
import fcntl
import os
import signal
import subprocess
import time
from concurrent.futures import ThreadPoolExecutor

stops = [signal.SIGINT, signal.SIGTERM, signal.SIGHUP]

# Otherwise the program would inherit any that the caller of this script ignores.
for stop in stops:
    signal.signal(stop, signal.SIG_DFL)


def start(*services):
    command = [os.environ["PROGRAM"], "--summary", *services]
    return subprocess.Popen(command, stdout=subprocess.PIPE, text=True)


def read_until(tool, start_of_line):
    assert any(line.startswith(start_of_line) for line in tool.stdout), "the output ended"


def ends_by(stop):
    tool = start("web")
    read_until(tool, "Verdict for")
    tool.send_signal(stop)
    assert tool.stdout.read().count("Summary of") == 1
    assert tool.wait() == -stop


def keeps_the_summary_in_a_file_if_the_terminal_closes():
    # Opening the terminal makes it the new session's own.
    window, terminal = os.openpty()
    open("exam.log", "w").close()
    line = f'exec "$PROGRAM" --summary web < {os.ttyname(terminal)} > exam.log'
    tool = subprocess.Popen(line, shell=True, start_new_session=True)
    while tool.poll() is None and "Verdict for" not in open("exam.log").read():
        time.sleep(0.1)
    os.close(window)
    assert tool.wait(timeout=30) == -signal.SIGHUP
    assert open("exam.log").read().count("Summary of") == 1


def ends_quietly_if_the_reader_leaves():
    tool = start("web")
    read_until(tool, "Load is")
    tool.stdout.close()
    assert tool.wait() == 141


def stuck_in_a_report():
    # One report of this many services is more than a pipe and Python's buffer can hold.
    tool = start(*[f"service{number}" for number in range(1000)])
    fcntl.fcntl(tool.stdout, fcntl.F_SETPIPE_SZ, 65536)
    read_until(tool, "Verdict for")
    tool.terminate()
    return tool


def waits_for_a_slow_reader():
    tool = stuck_in_a_report()
    time.sleep(3)
    output = tool.stdout.read()
    report, summary = output.split("\n\nSummary of")
    assert "Note: no process was found for service999." in report
    assert "Note: no process was ever counted for service999.\n" in summary
    assert tool.wait() == -signal.SIGTERM


def ends_though_nobody_reads():
    assert stuck_in_a_report().wait(timeout=30) == -signal.SIGTERM


with ThreadPoolExecutor(7) as pool:
    checks = [pool.submit(ends_by, stop) for stop in stops]
    others = [
        keeps_the_summary_in_a_file_if_the_terminal_closes,
        ends_quietly_if_the_reader_leaves,
        waits_for_a_slow_reader,
        ends_though_nobody_reads,
    ]
    for check in checks + [pool.submit(other) for other in others]:
        check.result()
