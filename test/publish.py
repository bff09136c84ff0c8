#!/usr/bin/env python3
"""Runs the built program, $PROGRAM, with --publish on real disks. It starts in an empty folder."""
import contextlib
import ctypes
import os
import struct
import subprocess
import tempfile
import time

from harness import PROGRAM, count_this_script, publish_command, wait_for_file, write_rules

PATIENCE = 60
OFTEN = ["--interval", "10ms", "--save-every", "10ms"]
IN_MOVED_TO, IN_CREATE = 0x80, 0x100


def run_once(folder, file, rules="rules.json", umask=0o022):
    command = publish_command(folder, file, "--once", rules=rules)
    return subprocess.run(command, stderr=subprocess.PIPE, text=True, umask=umask, timeout=PATIENCE)


@contextlib.contextmanager
def collecting(folder, file):
    command = publish_command(folder, file, *OFTEN)
    collector = subprocess.Popen(command, stderr=subprocess.PIPE, text=True)
    try:
        wait_for_file(file, PATIENCE)
        yield
        assert collector.poll() is None
        collector.terminate()
        assert collector.communicate(timeout=PATIENCE)[1] == "" and collector.returncode == 0
    finally:
        collector.kill()


def read_whole_report(file):
    with open(file) as report:
        lines = report.readlines()
    assert lines[0].startswith("# HELP service_cpu_seconds_total"), lines
    assert lines[-1].startswith("service_last_sample_timestamp") and lines[-1].endswith("\n"), lines
    return lines


def watch_names(folder):
    """Gives each name that appears in the folder from now on, however briefly."""
    libc = ctypes.CDLL(None)
    watch = libc.inotify_init()
    assert libc.inotify_add_watch(watch, folder.encode(), IN_CREATE | IN_MOVED_TO) >= 0

    def names():
        while True:
            events = os.read(watch, 1 << 16)
            while events:
                size = struct.unpack_from("iIII", events)[3]
                yield events[16 : 16 + size].rstrip(b"\0").decode()
                events = events[16 + size :]

    return names()


def test_a_shared_folder():
    os.mkdir("shared")
    with open("shared/disk.prom", "w") as other:
        other.write("disk_free_bytes 12\n")
    names = watch_names("shared")
    with collecting("data1", "shared/a.prom"), collecting("data2", "shared/b.prom"):
        saves = {"a.prom": 0, "b.prom": 0}
        while min(saves.values()) < 20:
            name = next(names)
            if name.endswith(".prom"):
                assert name in saves, name
                saves[name] += 1
                read_whole_report(f"shared/{name}")
    assert sorted(os.listdir("shared")) == ["a.prom", "b.prom", "disk.prom"]
    assert open("shared/disk.prom").read() == "disk_free_bytes 12\n"


def test_another_file_system():
    with tempfile.TemporaryDirectory(dir="/dev/shm") as out:
        assert os.stat(out).st_dev != os.stat(".").st_dev
        file = f"{out}/web.prom"
        with collecting("data3", file):
            for _ in range(1000):
                read_whole_report(file)
                time.sleep(0.0005)
            os.remove(file)
            wait_for_file(file, PATIENCE)
            read_whole_report(file)


def test_names_and_permissions():
    os.mkdir("out")
    for umask, name in [(0o022, "a b"), (0o027, "x" * 250 + ".prom"), (0o002, "\udcff.prom")]:
        assert run_once("data4", f"out/{name}", umask=umask).returncode == 0
        read_whole_report(f"out/{name}")
        assert os.stat(f"out/{name}").st_mode & 0o777 == 0o666 & ~umask
    assert sorted(os.listdir("data4")) == ["books", "lock"]


def test_refusals():
    os.mkfifo("fifo")
    os.symlink("nowhere", "link")
    for file in ["nowhere/web.prom", "nowhere/", "fifo", "link"]:
        refused = run_once("data5", file)
        assert refused.returncode == 1 and file in refused.stderr, refused
    assert not os.path.exists("nowhere")
    assert run_once("data5", "").returncode == 2


def test_a_file_of_comments():
    """One that's up to 16 MiB longer than the report is replaced, and a longer one is refused."""
    for mebibytes, code in [(15, 0), (17, 1)]:
        comments = "# other comment\n" * (mebibytes << 16)
        with open("comments.prom", "w") as file:
            file.write(comments)
        run = run_once("data7", "comments.prom")
        assert run.returncode == code and ("comments.prom" in run.stderr) == (code == 1), run
        if code == 0:
            report = "".join(read_whole_report("comments.prom"))
            assert '{service="web",mode="user"}' in report and "# other comment" not in report
        else:
            assert open("comments.prom").read() == comments


def test_many_services():
    write_rules([{"service": f"s{n}", "name": f"s{n}"} for n in range(5000)], "many.json")
    for _ in range(2):
        assert run_once("data6", "many.prom", "many.json").returncode == 0
    assert len(read_whole_report("many.prom")) > 6 * 5000


count_this_script()

assert "--publish FILE" in subprocess.check_output([PROGRAM, "--help"], text=True)
test_a_shared_folder()
test_another_file_system()
test_names_and_permissions()
test_refusals()
test_a_file_of_comments()
test_many_services()
