#!/usr/bin/env python3
"""Leaves things at the --publish file of the built program, $PROGRAM, and at its draft.

Whatever it is, the collector has to go on sampling and saving its books, stop when it's told to,
and write no file elsewhere. It starts in an empty folder.
"""
import concurrent.futures
import contextlib
import fcntl
import os
import signal
import subprocess
import time

from harness import count_this_script, publish_command, wait_for_file, wait_until

# Stet's runtime names a draft after its file, with the 64-bit FNV-1a hash of that name, so this is
# the draft of every web.prom. If that changed, the cases that expect 1 at the draft would fail.
DRAFT = ".web.prom.ef16710b668a9d57.saving~"
PATIENCE = 5


def held(take):
    def leave(path, _victim):
        file = open(path, "x+")
        take(file)
        return file

    return leave


def huge_file(path, _victim):
    with open(path, "x") as file:
        file.truncate(1 << 40)


# Each has a way to leave it, and the exit codes when it's at the file and at the draft.
OBSTACLES = {
    "shared_lock": (held(lambda file: fcntl.lockf(file, fcntl.LOCK_SH)), 0, 1),
    "exclusive_lock": (held(lambda file: fcntl.lockf(file, fcntl.LOCK_EX)), 0, 1),
    "flock": (held(lambda file: fcntl.flock(file, fcntl.LOCK_EX)), 0, 0),
    "lease": (held(lambda file: fcntl.fcntl(file, fcntl.F_SETLEASE, fcntl.F_WRLCK)), 1, 1),
    "pipe": (lambda path, _: os.mkfifo(path), 1, 1),
    "folder": (lambda path, _: os.mkdir(path), 1, 1),
    "link": (lambda path, victim: os.symlink(victim, path), 1, 1),
    "hard_link": (lambda path, victim: os.link(victim, path), 0, 0),
    "huge_file": (huge_file, 1, 0),
}


def read(path):
    with open(path, "rb") as file:
        return file.read()


@contextlib.contextmanager
def between_saves(collector, out):
    folder = f"/proc/{collector.pid}"
    while True:
        collector.send_signal(signal.SIGSTOP)
        wait_until(lambda: read(f"{folder}/stat").split()[2] == b"T", "it didn't freeze", PATIENCE)
        opened = [os.readlink(f"{folder}/fd/{number}") for number in os.listdir(f"{folder}/fd")]
        if not any(path.startswith(os.path.realpath(out)) for path in opened):
            break
        collector.send_signal(signal.SIGCONT)
        time.sleep(0.01)
    yield
    collector.send_signal(signal.SIGCONT)


def check_exit(collector, code):
    message = collector.communicate(timeout=PATIENCE)[1]
    assert collector.returncode == code, (collector.returncode, message)
    assert ("out/web.prom" in message) == (code == 1), message


def try_obstacle(case, name, leave, code):
    out, victim = f"{case}/out", os.path.abspath(f"{case}/conf")
    os.makedirs(out)
    with open(victim, "w") as file:
        file.write("# settings\n")

    with contextlib.ExitStack() as cleanup:

        def start(*options):
            command = publish_command(f"{case}/data", f"{out}/web.prom", *options)
            collector = subprocess.Popen(command, stderr=subprocess.PIPE, text=True)
            cleanup.callback(collector.kill)
            return collector

        collector = start("--interval", "100ms", "--save-every", "100ms")
        wait_for_file(f"{out}/web.prom", PATIENCE)
        with between_saves(collector, out):
            if name != DRAFT:
                os.remove(f"{out}/{name}")
            holder = leave(f"{out}/{name}", victim)

        # The books have the time of their last sample.
        for _ in range(3):
            books = read(f"{case}/data/books")
            wait_until(lambda: read(f"{case}/data/books") != books, "it stopped saving", PATIENCE)
        collector.terminate()
        check_exit(collector, code)
        check_exit(start("--once"), code)

        if holder:
            holder.close()
        elif code == 1:
            (os.rmdir if os.path.isdir(f"{out}/{name}") else os.remove)(f"{out}/{name}")
        check_exit(start("--once"), 0)

    assert read(victim) == b"# settings\n"
    assert os.listdir(out) == ["web.prom"] and sorted(os.listdir(case)) == ["conf", "data", "out"]


signal.signal(signal.SIGIO, signal.SIG_IGN)  # This asks for a lease to be given up.
count_this_script()

with concurrent.futures.ThreadPoolExecutor(6) as pool:
    tries = {}
    for kind, (leave, *codes) in OBSTACLES.items():
        for place, name, code in zip(["file", "draft"], ["web.prom", DRAFT], codes):
            case = f"{kind}_at_{place}"
            tries[case] = pool.submit(try_obstacle, case, name, leave, code)

failures = [f"{case}: {done.exception()!r}" for case, done in tries.items() if done.exception()]
assert not failures, "\n".join(failures)
