"""What the Python scripts share. It isn't run itself, since it has no #! line."""
import json
import os
import subprocess
import time

PROGRAM = os.environ["PROGRAM"]

# Source for the processes that the scripts start. It uses processor time and takes page faults.
BURN = """
import time
def burn(seconds):
    end = time.process_time() + seconds
    while time.process_time() < end: bytearray(1 << 20)
"""


def write_rules(rules, path="rules.json"):
    with open(path, "w") as file:
        json.dump(rules, file)


def write_pids(pid):
    with open("pids", "w") as file:
        print(pid, file=file)


def read_totals(folder):
    with open(f"{folder}/totals.prom") as report:
        lines = [line.rsplit(" ", 1) for line in report if "_total{" in line]
    return {series: float(amount) for series, amount in lines}


def sample(folder, *options, stdin=None):
    command = [PROGRAM, "rules.json", folder, "--once", *options]
    subprocess.run(command, input=stdin, text=True, check=True)
    return read_totals(folder)


def total(totals, metric, service):
    prefix = f'service_{metric}_total{{service="{service}"'
    return sum(amount for series, amount in totals.items() if series.startswith(prefix))


def count_this_script():
    """Makes this script the only process that `publish_command` follows, in the service "web"."""
    write_rules([{"service": "web"}])
    write_pids(os.getpid())


def publish_command(folder, file, *options, rules="rules.json"):
    return [PROGRAM, rules, folder, "--pids", "pids", "--publish", file, *options]


def wait_until(condition, complaint, seconds):
    end = time.monotonic() + seconds
    while not condition():
        assert time.monotonic() < end, complaint
        time.sleep(0.005)


def wait_for_file(path, seconds):
    wait_until(lambda: os.path.exists(path), f"{path} didn't appear", seconds)
