#!/usr/bin/env python3
"""Runs the built program, $PROGRAM, on a real runner and its jobs. It starts in an empty folder.

The totals are compared with what getrusage reports for the runner's children.
"""
import ctypes
import json
import os
import random
import subprocess
import sys
import time

from harness import BURN, PROGRAM, sample, total, write_pids, write_rules

TAG = os.getpid()
PTRACE_SEIZE, WAIT_FOR_THREADS = 0x4206, 0x40000000

# A runner evaluates each line that it's sent, and answers with the result.
RUNNER = BURN + """
import concurrent.futures, ctypes, json, os, random, resource, signal, sys, threading, time
def rename(name): ctypes.CDLL(None).prctl(15, f"{name}{sys.argv[1]}".encode())
def adopt_orphans(): ctypes.CDLL(None).prctl(36, 1)
# A child is born with its thread's name. With the runner's, a sample could count it as a runner.
def start(name, work):
    with concurrent.futures.ThreadPoolExecutor() as pool: return pool.submit(fork, name, work).result()
def fork(name, work):
    rename(name)
    pid = os.fork()
    if pid == 0:
        work()
        os._exit(0)
    return pid
def in_shells(depth, work):
    if depth == 0: return start("job", work)
    return start("sh", lambda: os.waitpid(in_shells(depth - 1, work), 0))
def churn(seconds):
    end, running = time.monotonic() + seconds, 0
    while time.monotonic() < end:
        in_shells(random.randrange(3), lambda: burn(random.choice([0.002, 0.02, 0.1])))
        running += 1
        if running == 3:
            os.wait()
            running -= 1
    reap_all()
def reap_all():
    try:
        while True: os.wait()
    except ChildProcessError: pass
def reaped():
    usage = resource.getrusage(resource.RUSAGE_CHILDREN)
    return usage.ru_utime + usage.ru_stime, usage.ru_minflt + usage.ru_majflt
gate, opener = os.pipe()
def wait_at_gate(): os.read(gate, 1)
def open_gate(count): os.write(opener, b"x" * count)
done, reporter = os.pipe()
def report_pid(): os.write(reporter, b"%d" % os.getpid())
def reported_pid(): return int(os.read(done, 20))
rename("run")
for line in sys.stdin: print(json.dumps(eval(line)), flush=True)
"""


class Runner:
    def __enter__(self):
        command = [sys.executable, "-c", RUNNER, str(TAG)]
        self.process = subprocess.Popen(
            command, stdin=subprocess.PIPE, stdout=subprocess.PIPE, text=True
        )
        self.ask("0")
        return self

    def __exit__(self, *_):
        self.process.kill()
        self.process.wait()

    def tell(self, line):
        print(line, file=self.process.stdin, flush=True)

    def answer(self):
        return json.loads(self.process.stdout.readline())

    def ask(self, line):
        self.tell(line)
        return self.answer()


def check_exact(runner, folder):
    seconds, faults = runner.ask("reaped()")
    sample(folder)
    totals = sample(folder)
    # User and system time are each rounded down to a hundredth.
    assert -0.001 < seconds - total(totals, "cpu_seconds", "jobs") < 0.021, (seconds, totals)
    assert total(totals, "page_faults", "jobs") == faults, (faults, totals)
    assert not any("children_unsure" in series for series in totals), totals


def churn_with_kills(runner, folder):
    sample(folder)
    runner.tell("churn(4)")
    command = [PROGRAM, "rules.json", folder, "--interval", "15ms", "--save-every", "50ms"]
    for _ in range(10):
        collector = subprocess.Popen(command)
        time.sleep(random.uniform(0.2, 0.5))
        collector.kill()
        assert collector.wait() == -9
    runner.answer()


def test_churn_and_kills():
    """Jobs in up to two shells come and go, while the collector is killed again and again."""
    for folder in ["churn1", "churn2", "churn3"]:
        with Runner() as runner:
            churn_with_kills(runner, folder)
            totals = sample(folder)
            if 'service_coverage_gaps_total{service="jobs",reason="joined_late"}' not in totals:
                return check_exact(runner, folder)

            # On a busy machine, about one run in a hundred leaves a job's past out, with this note.
            # Its totals may be short, so the exact check needs another run.
            seconds, faults = runner.ask("reaped()")
            assert total(totals, "cpu_seconds", "jobs") < seconds + 0.001, (seconds, totals)
            assert total(totals, "page_faults", "jobs") <= faults, (faults, totals)
    raise AssertionError(f"a job joined late in every run: {totals}")


def test_an_orphan_comes_back_to_the_runner():
    with Runner() as runner:
        runner.ask("adopt_orphans()")
        job = "lambda: (burn(0.1), wait_at_gate(), burn(0.05))"
        shell = runner.ask(f"start('sh', lambda: (start('job', {job}), time.sleep(60)))")
        time.sleep(0.3)
        sample("orphan")
        runner.ask(f"os.kill({shell}, 9), os.waitpid({shell}, 0), open_gate(1), reap_all()")
        check_exact(runner, "orphan")


def test_an_orphan_is_reaped_while_a_debugger_holds_its_parent():
    with Runner() as runner:
        runner.ask("adopt_orphans()")
        work = "lambda: (burn(1), report_pid(), time.sleep(60))"
        idle = "threading.Thread(target=time.sleep, args=[60]).start(), report_pid(), time.sleep(60)"
        master = runner.ask(f"start('master', lambda: (start('work', {work}), wait_at_gate(), {idle}))")
        worker = runner.ask("reported_pid()")
        runner.ask("open_gate(1), reported_pid()")
        threads = [int(name) for name in os.listdir(f"/proc/{master}/task") if int(name) != master]
        for thread in threads:
            assert ctypes.CDLL(None).ptrace(PTRACE_SEIZE, thread, None, None) == 0
        sample("held")

        os.kill(master, 9)
        while open(f"/proc/{worker}/stat").read().split()[3] == str(master):
            time.sleep(0.01)
        runner.ask(f"os.kill({worker}, 9), os.waitpid({worker}, 0)")
        for number in range(4):
            if number == 2:
                for thread in threads:
                    os.waitpid(thread, WAIT_FOR_THREADS)
                runner.ask("reap_all()")
            totals = sample("held")
            faults = runner.ask("reaped()")[1]
            assert total(totals, "cpu_seconds", "workers") > 0.97, totals
            assert total(totals, "cpu_seconds", "jobs") < 0.1, totals
            assert sum(total(totals, "page_faults", name) for name in ["jobs", "workers"]) == faults


def test_a_runner_that_ignores_its_children_for_a_while():
    with Runner() as runner:
        runner.ask("int(signal.signal(signal.SIGCHLD, signal.SIG_IGN))")
        runner.ask("start('job', lambda: (burn(0.1), wait_at_gate()))")
        time.sleep(0.3)
        counted = total(sample("ignored"), "page_faults", "jobs")
        runner.ask("open_gate(1), reap_all()")
        sample("ignored")
        runner.ask("int(signal.signal(signal.SIGCHLD, signal.SIG_DFL))")
        runner.ask("start('job', lambda: burn(0.1)), reap_all()")
        totals = sample("ignored")
        assert total(totals, "page_faults", "jobs") == counted + runner.ask("reaped()")[1]


def test_many_jobs_leave_nothing_in_the_books():
    with Runner() as runner:
        runner.ask("[in_shells(1, wait_at_gate) for _ in range(500)]")
        sample("many")

        # The list keeps other tests' threads out of these books.
        write_pids(runner.process.pid)
        sample("listed", "--pids", "pids")
        busy = os.path.getsize("listed/books")

        runner.ask("open_gate(500), reap_all()")
        check_exact(runner, "many")
        totals = sample("listed", "--pids", "pids")
        assert total(totals, "page_faults", "jobs") == runner.ask("reaped()")[1]
        assert os.path.getsize("listed/books") < busy - 500 * 100


write_rules([
    {"service": "runner", "name": f"run{TAG}", "children": "jobs"},
    {"service": "jobs", "name": f"job{TAG}"},
    {"service": "workers", "name": f"work{TAG}"},
])

test_churn_and_kills()
test_an_orphan_comes_back_to_the_runner()
test_an_orphan_is_reaped_while_a_debugger_holds_its_parent()
test_a_runner_that_ignores_its_children_for_a_while()
test_many_jobs_leave_nothing_in_the_books()
