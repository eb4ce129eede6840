#!/usr/bin/env python3
# Puts known threads in front of the real kernel, and checks the built program's reports. It makes
# no assumption about what else the machine is doing.
import ctypes
import hashlib
import os
import signal
import subprocess
import threading
import time


def start(work):
    pid = os.fork()
    if pid == 0:
        os.setpgid(0, 0)
        signal.alarm(60)
        try:
            work()
            time.sleep(60)
        finally:
            os._exit(0)
    return pid


def spin_two_threads():
    # This call runs for a long time without Python's global lock.
    os.nice(19)
    for _ in range(2):
        threading.Thread(target=hashlib.pbkdf2_hmac, args=("sha512", b"a", b"b", 2**31 - 1)).start()


def wait_uninterruptibly():
    # The parent of a vfork is in state D until its child runs a program, and this child is stuck
    # opening a pipe.
    os.posix_spawn("/bin/true", ["true"], {}, file_actions=[(os.POSIX_SPAWN_OPEN, 0, "pipe", os.O_RDONLY, 0)])


def sleep_in_a_crowd():
    threading.stack_size(256 * 1024)
    for _ in range(1000):
        threading.Thread(target=time.sleep, args=(60,)).start()


def die():
    os._exit(0)


def end_the_first_thread():
    threading.Thread(target=time.sleep, args=(60,)).start()
    ctypes.CDLL(None).pthread_exit(None)


def states(pid):
    folder = f"/proc/{pid}/task"
    stats = [open(f"{folder}/{thread}/stat").read() for thread in os.listdir(folder)]
    return "".join(sorted(stat.rsplit(") ", 1)[1][0] for stat in stats))


os.mkfifo("pipe")
works = (spin_two_threads, wait_uninterruptibly, sleep_in_a_crowd, die, end_the_first_thread)
pids = [start(work) for work in works]
try:
    deadline = time.monotonic() + 30
    while [states(pid) for pid in pids] != ["RRS", "D", "S" * 1001, "Z", "SZ"]:
        assert time.monotonic() < deadline, "the threads didn't reach their states"
        time.sleep(0.1)
    labels = ("busy", "stuck", "crowd", "dead", "headless")
    services = [f"{label}=pid:{pid}" for label, pid in zip(labels, pids)]
    command = [os.environ["PROGRAM"], "--every", "15s", "--count", "1", *services]
    output = subprocess.run(command, check=True, stdout=subprocess.PIPE, text=True, timeout=25).stdout
finally:
    for pid in pids:
        os.killpg(pid, signal.SIGKILL)
        os.waitpid(pid, 0)

print(output)
lines = output.splitlines()
top = next(at for at, line in enumerate(lines) if line.startswith("Service"))
rows = [[int(word.replace(".", "")) for word in line.split()[-5:]] for line in lines[top + 1 : top + 14]]

nothing = [0, 0, 0, 0, 0]
assert rows[0:2] == [[200, 200, 44, 10, 3], nothing], "busy"
assert rows[2:4] == [nothing, [100, 100, 22, 5, 2]], "stuck"
assert rows[4:6] == [nothing, nothing], "crowd"
assert rows[6:10] == [nothing] * 4, "dead and headless"
assert [line for line in lines if "no process" in line] == ["Note: no process was found for dead."]
assert [sum(column) for column in zip(*rows[:12])] == rows[12], "the columns don't add up"
assert rows[12][0] >= 300, "the kernel counted fewer threads than were put there"
