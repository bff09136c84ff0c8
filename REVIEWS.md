# Reviews

## 2027-01-07, of f030f92
One bug was found. The built program was tried on real processes, against the kernel's own totals:
- **Counting:** random trees of processes with orphans and subreapers, while the collector was killed
  again and again; a reused number; threads that come and go, load a program or outlive the main one;
  and 3,000 processes, 10,000 threads and 1,000 rules (1.3 s). No total dropped or passed what was
  used, and those runs were exact or had a note.
- **Files:** odd service names, rules and options; a `--publish` file with an odd name, or that's cut
  short, locked, a link or in a folder that's replaced; umasks; and lost or older books.
- **Not tried:** power cuts, containers, `hidepid`, other users and a real scraper.

### Bug: what a process reaps just before it loads another program is lost, with no note
A start script runs a job, and then loads the server. Both are in one service:

    echo '[{"service": "web", "name": "start.sh", "children": "setup"},
           {"service": "web", "name": "server"}]' > rules.json
    cp /bin/sleep server
    printf '#!/bin/sh\nsleep 1.2\ntimeout 0.5 yes >/dev/null\nexec ./server 6\n' > start.sh
    chmod +x start.sh
    ./start.sh & timeout 5 tmp/main rules.json data
    cat data/totals.prom

**The right answer** is about 0.5 s for `setup`, or else a note. The script was sampled, and it reaped
the job while its first matching rule had `children`. README.md says that such a service gets all of
the child's use by the second sample after that. Rule 9 in NOTES.md allows one exception without a
note, and that's for orphans.

**The program** published 0.00 s and no page faults for `setup`, 0.00 s for `web`, and no note of any
kind, while Linux showed 0.49 s reaped. If the server's rule has `"children": "requests"`, then
`requests` gets it all, and no note tells of that either. If the server is in another service, it's
still lost. The two services then get `changed_service`, which says that the use went to where the
process ended up, and `setup` gets no note.

### For the owner to decide
Each of these was seen. Most are limits that README.md or NOTES.md gives, at least in part.
1. **Totals drop with no note** if the books are lost and the `--publish` file has gone too, as from
   /run at a reboot, or if an older copy of the folder is put back. Both took 0.49 s to 0.00.
2. **A link planted at the `--publish` file** gets a file elsewhere created, or replaced if it's empty
   or has only comments, as many files in /etc do. One planted during a run also got the folder's
   `lock` overwritten. That matters if the collector is root and others can write in that folder.
3. **A lock on the `--publish` draft stops the collector.** README.md says that it waits for a frozen
   collector. Meanwhile it doesn't sample or save, and SIGTERM doesn't end it. Any program that can
   write in the folder can do the same, by making and locking `.NAME.….saving~`, whose name is always
   the same. A read lock on a draft that was left behind is enough. Should that be a failed save?
4. **The limit on orphans is wider than README.md's "if both feed one `children` service".** There's
   also no note when the ancestor that reaps the orphan feeds none, as process 1 usually doesn't. A
   runner reaped 1.00 s of other work in the interval in which a shell and its orphan ended. The
   orphan had been counted for 0.49 s, so `jobs` got only 0.51 s, with no `children_unsure`.
5. **A `children` service can be short with no note of its own.** A runner that reaps 0.5 s and then
   exits leaves `jobs` at 0.00. The only note is `worker_departed`, for the runner's service.
6. **A process can avoid being counted by renaming itself in a loop.** One that did so for 4 s was
   unreadable meanwhile. Another process came and went, so its 4.00 s were then left out for good,
   with `joined_late`.
7. **Two collectors in one scraper's folder publish the same series,** even if their services differ:
   `service_last_sample_timestamp_seconds`, and the gaps with no `service`. A scraper that merges its
   files may refuse those.
8. **A `totals.prom` or `books` that's a link out of the folder stops a start,** with exit 1 and "access
   is denied", though README.md speaks of such links as allowed. A link at `totals.prom` does so even
   with `--publish`.
9. **Two more things stop a start:** any reader's shared lock on the folder, and a `--publish` file
   that's cut short in the middle of a total's line, until it's removed.
