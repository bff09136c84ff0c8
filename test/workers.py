#!/usr/bin/env python3
"""Runs the built program, $PROGRAM, on real processes. It starts in an empty folder.

The totals are compared with what wait4 reports, which the kernel adds up separately from /proc.
"""
import os
import random
import subprocess
import sys
import time

from harness import BURN, PROGRAM, read_totals, sample, total, write_rules

TAG = f"counters-test-{os.getpid()}"

# A worker runs each line that it's sent, and then answers with an empty one.
WORKER = BURN + """
import os, queue, sys, threading, time
def nap(times):
    for _ in range(times): time.sleep(0.0001)
def serve(jobs):
    while True:
        jobs.get()()
        jobs.task_done()
def new_thread():
    jobs = queue.Queue()
    threading.Thread(target=serve, args=[jobs], daemon=True).start()
    return jobs
def load(role):
    os.execv(sys.executable, [sys.executable, "-c", "print(flush=True); input()", role])
for line in sys.stdin:
    exec(line)
    print(flush=True)
"""


def start_worker():
    command = [sys.executable, "-c", WORKER, f"{TAG}-web"]
    return subprocess.Popen(command, stdin=subprocess.PIPE, stdout=subprocess.PIPE, text=True)


def tell(worker, line):
    print(line, file=worker.stdin, flush=True)
    assert worker.stdout.readline() == "\n"


def sample_listed(folder, workers):
    pids = "".join(f"{worker.pid}\n" for worker in workers)
    return sample(folder, "--pids", "/dev/stdin", stdin=pids)


def finish(worker, folder):
    """Kills the worker, and samples it as a zombie and again when it has gone."""
    worker.kill()
    os.waitid(os.P_PID, worker.pid, os.WEXITED | os.WNOWAIT)
    last = sample(folder)
    usage = os.wait4(worker.pid, 0)[2]
    gone = sample(folder)
    assert all(gone[series] == amount for series, amount in last.items() if "gaps" not in series)
    return gone, usage


def check_time_and_faults(totals, usage):
    seconds = total(totals, "cpu_seconds", "web") + total(totals, "cpu_seconds", "batch")
    # User and system time are each rounded down to a hundredth.
    assert -0.001 < usage.ru_utime + usage.ru_stime - seconds < 0.025, (seconds, usage)
    faults = total(totals, "page_faults", "web") + total(totals, "page_faults", "batch")
    assert faults == usage.ru_minflt + usage.ru_majflt, (faults, usage)


def test_threads():
    worker = start_worker()
    tell(worker, "burn(0.2); nap(300)")
    sample("threads")
    tell(worker, "jobs = new_thread(); jobs.put(lambda: (burn(0.2), nap(2000))); jobs.join()")
    sample("threads")
    totals, usage = finish(worker, "threads")
    check_time_and_faults(totals, usage)
    assert 2000 < total(totals, "context_switches", "web") <= usage.ru_nvcsw + usage.ru_nivcsw
    assert not any("worker_departed" in series for series in totals), totals


def test_a_helper_ends_with_its_worker():
    """A zombie has no stack address to show that the helper didn't load a program."""
    worker = start_worker()
    tell(worker, "jobs = new_thread(); jobs.put(lambda: nap(500)); jobs.join()")
    sample("helper")
    tell(worker, "nap(600)")
    totals, usage = finish(worker, "helper")
    counted = totals['service_context_switches_total{service="web",kind="voluntary"}']
    # Only the few switches that the helper makes as it ends can't be seen.
    assert usage.ru_nvcsw - 20 <= counted <= usage.ru_nvcsw, (counted, usage)
    assert not any("main_thread_unsure" in series for series in totals), totals


def test_a_thread_loads_another_program():
    worker = start_worker()
    tell(worker, "burn(0.3); jobs = new_thread(); jobs.put(lambda: nap(2000)); jobs.join()")
    before = sample("load")
    tell(worker, f"jobs.put(lambda: load('{TAG}-batch')); jobs.join()")
    sample("load")
    totals, usage = finish(worker, "load")
    check_time_and_faults(totals, usage)
    for metric in ["cpu_seconds", "page_faults", "context_switches"]:
        assert total(totals, metric, "web") == total(before, metric, "web") > 0
    assert total(totals, "page_faults", "batch") > 0
    switches = total(totals, "context_switches", "web") + total(totals, "context_switches", "batch")
    assert switches <= usage.ru_nvcsw + usage.ru_nivcsw, (switches, usage)


def test_a_worker_is_left_off_the_list():
    worker = start_worker()
    tell(worker, "burn(0.2)")
    first = sample_listed("list", [worker])
    tell(worker, "burn(0.2)")
    unlisted = sample_listed("list", [])
    assert total(unlisted, "cpu_seconds", "web") == total(first, "cpu_seconds", "web")
    tell(worker, "burn(0.2)")
    sample_listed("list", [worker])
    totals, usage = finish(worker, "list")
    check_time_and_faults(totals, usage)
    assert total(totals, "coverage_gaps", "web") == 0, totals


def test_turnover_and_kills():
    """A reader watches while workers are replaced and the collector is killed again and again."""
    seen, faults = sample("kills"), 0
    for _ in range(15):
        command = [PROGRAM, "rules.json", "kills", "--interval", "5ms", "--save-every", "20ms"]
        collector = subprocess.Popen(command)
        try:
            worker = start_worker()
            print("burn(5)", file=worker.stdin, flush=True)
            end = time.monotonic() + random.uniform(0, 0.3)
            while time.monotonic() < end:
                now = read_totals("kills")
                assert all(now[series] >= amount for series, amount in seen.items()), (seen, now)
                seen = now
                time.sleep(0.002)
            worker.kill()
            usage = os.wait4(worker.pid, 0)[2]
            faults += usage.ru_minflt + usage.ru_majflt
        finally:
            collector.kill()
        assert collector.wait() == -9
    assert total(seen, "page_faults", "web") <= total(sample("kills"), "page_faults", "web") <= faults


def test_many_threads():
    worker = start_worker()
    tell(worker, "threading.stack_size(1 << 16); pool = [new_thread() for _ in range(2000)]")
    tell(worker, "[(jobs.put(lambda: nap(3)), jobs.join()) for jobs in pool]")
    sample("many")
    totals, usage = finish(worker, "many")
    check_time_and_faults(totals, usage)
    assert 2000 < total(totals, "context_switches", "web") <= usage.ru_nvcsw + usage.ru_nivcsw
    assert totals['service_coverage_gaps_total{service="web",reason="thread_departed"}'] == 2000


write_rules([{"service": name, "command": f"* {TAG}-{name}"} for name in ["web", "batch"]])

test_threads()
test_a_helper_ends_with_its_worker()
test_a_thread_loads_another_program()
test_a_worker_is_left_off_the_list()
test_turnover_and_kills()
test_many_threads()
