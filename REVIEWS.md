# Reviews

## 2027-01-07, of f030f92
One bug was found. The built program was tried on real processes, against the kernel's own totals:
- **Counting:** random trees of processes with orphans and subreapers, while the collector was killed
  again and again; a reused number; threads that come and go, load a program or outlive the main one;
  and 3,000 processes, 10,000 threads and 1,000 rules (1.3 s). No total dropped or passed what was
  used, and those runs were exact or had a note.
- **Files:** odd service names, rules and options; a `--publish` file with an odd name, or that's cut
  short, locked, a link or in a folder that's replaced; umasks; and lost or older books.
- **Not tried:** power cuts, containers, `hidepid`, other users and a real scraper.

### Bug: what a process reaps just before it loads another program is lost, with no note
A start script runs a job, and then loads the server. Both are in one service:

    echo '[{"service": "web", "name": "start.sh", "children": "setup"},
           {"service": "web", "name": "server"}]' > rules.json
    cp /bin/sleep server
    printf '#!/bin/sh\nsleep 1.2\ntimeout 0.5 yes >/dev/null\nexec ./server 6\n' > start.sh
    chmod +x start.sh
    ./start.sh & timeout 5 tmp/main rules.json data
    cat data/totals.prom

**The right answer** is about 0.5 s for `setup`, or else a note. The script was sampled, and it reaped
the job while its first matching rule had `children`. README.md says that such a service gets all of
the child's use by the second sample after that. Rule 9 in NOTES.md allows one exception without a
note, and that's for orphans.

**The program** published 0.00 s and no page faults for `setup`, 0.00 s for `web`, and no note of any
kind, while Linux showed 0.49 s reaped. If the server's rule has `"children": "requests"`, then
`requests` gets it all, and no note tells of that either. If the server is in another service, it's
still lost. The two services then get `changed_service`, which says that the use went to where the
process ended up, and `setup` gets no note.

### For the owner to decide
Each of these was seen. Most are limits that README.md or NOTES.md gives, at least in part.
1. **Totals drop with no note** if the books are lost and the `--publish` file has gone too, as from
   /run at a reboot, or if an older copy of the folder is put back. Both took 0.49 s to 0.00.
2. **A link planted at the `--publish` file** gets a file elsewhere created, or replaced if it's empty
   or has only comments, as many files in /etc do. One planted during a run also got the folder's
   `lock` overwritten. That matters if the collector is root and others can write in that folder.
3. **A lock on the `--publish` draft stops the collector.** README.md says that it waits for a frozen
   collector. Meanwhile it doesn't sample or save, and SIGTERM doesn't end it. Any program that can
   write in the folder can do the same, by making and locking `.NAME.….saving~`, whose name is always
   the same. A read lock on a draft that was left behind is enough. Should that be a failed save?
4. **The limit on orphans is wider than README.md's "if both feed one `children` service".** There's
   also no note when the ancestor that reaps the orphan feeds none, as process 1 usually doesn't. A
   runner reaped 1.00 s of other work in the interval in which a shell and its orphan ended. The
   orphan had been counted for 0.49 s, so `jobs` got only 0.51 s, with no `children_unsure`.
5. **A `children` service can be short with no note of its own.** A runner that reaps 0.5 s and then
   exits leaves `jobs` at 0.00. The only note is `worker_departed`, for the runner's service.
6. **A process can avoid being counted by renaming itself in a loop.** One that did so for 4 s was
   unreadable meanwhile. Another process came and went, so its 4.00 s were then left out for good,
   with `joined_late`.
7. **Two collectors in one scraper's folder publish the same series,** even if their services differ:
   `service_last_sample_timestamp_seconds`, and the gaps with no `service`. A scraper that merges its
   files may refuse those.
8. **A `totals.prom` or `books` that's a link out of the folder stops a start,** with exit 1 and "access
   is denied", though README.md speaks of such links as allowed. A link at `totals.prom` does so even
   with `--publish`.
9. **Two more things stop a start:** any reader's shared lock on the folder, and a `--publish` file
   that's cut short in the middle of a total's line, until it's removed.

## 2027-01-07, of 3dccbf9
Two more bugs were found, both in reaped use. This review looked where the last one hadn't:
- **Counting:** parents that are slow to end or are under a debugger, `children` added to existing
  books, discarded children, a thread for each request, and a chain of 3,000 processes that ends at once.
- **Input:** names that resemble /proc's own syntax or aren't UTF-8, each wildcard, a command line of
  1.8 MB, odd `--pids` text, and a `--pids` file whose folder or link is replaced.
- **The daemon:** a minute at `--interval 1ms` under churn (4 MB, and neither descriptors nor books
  grew), 150 kills (no draft was left), running out of descriptors or file size, SIGSTOP and `nohup`.
- **Still not tried:** power cuts, reboots, containers, `hidepid`, other users and a real scraper.

### Bug 1: an orphan is counted twice if it's reaped while its threaded parent is still ending
A master with threads has a worker. Both are killed, here while gdb is attached to the master:

    echo '[{"service": "runner", "name": "runner", "children": "jobs"},
           {"service": "workers", "name": "worker"}]' > rules.json
    cat > tree.py <<'END'
    import ctypes, os, threading, time
    prctl = ctypes.CDLL(None).prctl
    prctl(36, 1)  # The runner adopts orphans, as process 1 does.
    if (master := os.fork()) == 0:
        os.setpgid(0, 0)
        if os.fork() == 0:
            prctl(15, b"worker")
            while time.process_time() < 2: sum(range(9999))
        else:
            threading.Thread(target=time.sleep, args=[60]).start()
        time.sleep(60)
    prctl(15, b"runner"); print(master, flush=True); time.sleep(6)
    os.killpg(master, 9); os.wait(); os.wait()
    print("reaped", os.times().children_user); time.sleep(5)
    END
    python3 tree.py > out & sleep 1
    sleep 8 | gdb -q -p "$(cat out)" > /dev/null &
    timeout 11 tmp/main rules.json data; wait
    cat out data/totals.prom

**The right answer** is 2.0 s for `workers` and about 0.0 s for `jobs`, since Linux shows 2.0 s reaped
in all. Rule 2 in NOTES.md says that no use is counted twice, and SPEC.md that each increase is
credited once. README.md only allows it for a process that's hidden, and none is.

**The program** published 2.0 s for `workers` and 2.0 s for `jobs`, in every run. So all that the
worker ever used is counted again, and stays in the total. Once gdb lets go, `jobs` gets a
`children_unsure` note, which says the opposite: that some use was left out.

It doesn't take a debugger. With no gdb, and a master that had several threads and 4 GiB to free,
a run at `--interval 100ms` gave 2.00 s and 2.02 s, of 2.13 s reaped. That's a race, and was seen once
in 45 runs of that kind, 15 of them at 100 ms and the rest at 1 s.

### Bug 2: after `children` is added, what a process used before it joined a service is lost
A start script works in no service, and then loads the server. `children` is added while the server
runs, and the runner reaps it after that:

    echo '[{"service": "runner", "name": "runner"}, {"service": "web", "name": "server"}]' > old.json
    sed 's/"runner"}/"runner", "children": "jobs"}/' old.json > new.json
    cp /bin/sh runner; cp /bin/sleep server
    job='i=0; while [ $i -lt 999999 ]; do i=$((i + 1)); done'
    ./runner -c 'sh -c "$0"; times; sleep 4' "$job; sleep 2; exec ./server 5" &
    timeout 6 tmp/main old.json data; timeout 5 tmp/main new.json data
    cat data/totals.prom

**The right answer** is the script's 0.7 s for `jobs`, or else a `children_unsure` note. No service had
been given that time, and it was reaped after the first new sample, so the rule on older books doesn't
cover it. README.md promises that note wherever reaped use is left out on a guess, and rule 9 in
NOTES.md asks for one too. NOTES.md's line on older books is only about a process that's in no service.

**The program** published 0.00 s or 0.01 s for `jobs`, with no note, and 0.00 s for the others. `web` has
`changed_service` and `worker_departed`, but it has the same two when both runs use new.json, and then
`jobs` gets 0.73 s.

### For the owner to decide
Each of these was seen. They're numbered on from the last review's.

10. **Rule 9 has a second silent exception.** If a middle process discards its children with
    `SA_NOCLDWAIT`, and it and a counted child end in one interval, the child's use is deducted from
    other work. `jobs` got 0.50 s of the 1.00 s reaped, with no `children_unsure`. A process that
    ignores SIGCHLD gives the same total, but with the note.
11. **A rule that can't be what was meant is accepted.** `"name": null` or `"user": null`, as a template
    may write, matches every process. A `name` of more than 15 bytes, such as `a-very-long-program`,
    doesn't match that program. Use that has gone to the wrong service can't be taken back.
12. **A half-written `--pids` list adds a stranger's whole past, with no note.** One sample that read
    `1` put process 1's 3.00 s in a service for good. README.md advises a rename, but doesn't give the cost.
13. **A worker that's first seen as a zombie skips its `command` rule.** Its 0.70 s went to a later
    rule's service. The `service_unsure` note names neither of the two.
14. **Swapping in a copy of the folder during a run shows a drop,** as README.md says: 2.05 s, then 0.00
    until the next save. Rule 1 in NOTES.md says that a power cut is the only exception.
