# Notes

## Rules that must always hold
1. A published total never goes down, even after a crash or a restart. There are three exceptions:
   - A power cut after a new published file has been renamed into place, and before its folder has
     been synced, can bring back the file from one save earlier, until the collector starts.
   - If the books are lost or rolled back, and no published file is left that's ahead of them, lower
     totals are published, with no note. That's so if an older copy of the folder is put back.
   - If a copy of the folder is swapped in during a run, its older totals show until the next save.
     In the cases that README.md gives, a save that's under way can also land in the copy.
2. No use is counted twice, whether it's read from a worker, from its ancestors or from both, even
   across kills and restarts, and however long a parent takes to end. No increase that's known to be
   new is left out. There's one exception, under `hidepid`. Use can be counted twice if a process
   stays hidden until it's reaped, and it either was orphaned meanwhile or had reaped counted
   processes before `children` was added.
3. An increase goes to the first service whose rule matches, and to no other. It stays there when
   the worker leaves or loads another program. What a process has reaped goes only to the `children`
   service of its first matching rule.
4. A process that gets an old process number starts a separate account, even if the old process
   ended while it was left off the `--pids` list.
5. A worker that's left off the `--pids` list and then listed again loses none of its processor time
   or page faults, even across restarts.
6. Where the collector sees that it has missed something, the published file says so.
7. All the time and page faults that a parent with `children` reaps are in some service's totals by
   the second sample after that, unless a note or README.md's rule on older books says otherwise. A
   `children` service that's short, or may have another's use, has a note. These exceptions get none:
   - An orphan shows the same numbers as a shell that reaped its job. The ancestor that really reaped
     it feeds the same `children` service, or none.
   - A process discards a counted child with `SA_NOCLDWAIT`, and both end in one interval.
   - The parent had `children` only under a program that no sample saw.
   - A process changes between having a `children` service and having none. What it reaped in that
     interval may be due to the ancestor that later reaps it, or may wrongly go there. Only the
     process's own `children` service gets the note, and the ancestor's doesn't.
   - The parent goes before it's sampled again. The only note is then its own service's
     `worker_departed`.
8. The books don't grow with the number of workers that have come and gone.
9. While a collector lives, a second one on the same folder is refused, whether or not `lock` is
   still there. An earlier build and this one keep each other out as long as it is.
10. The published file is replaced atomically, whether it's `totals.prom` or the `--publish` file. A
    reader never finds it half written, or missing because of a save.
11. The collector changes no other file in the `--publish` file's folder, and none that it published
    at an earlier place. Nothing else that it puts in that folder has a name that ends in `.prom`,
    even for a moment.
12. Whatever others leave at the `--publish` file or its draft, and whenever they do, the collector
    follows no symbolic link there and writes no file elsewhere. It goes on sampling and saving its
    books, and stops when it's told to.

## Other rules

### Processes and threads
- A process or thread that's first seen after one that's no older has left can't be told from one
  that was counted before, dropped out of sight and came back. It's counted from that first reading,
  with a `joined_late` note. That's mostly seen when an old process is first added to the `--pids`
  file, for a thread that began while its process was unlisted, or with an interval below 10 ms,
  which is the step of the kernel's start times.
- A reading that's below an earlier one adds nothing until it passes that one.
- An unlisted process counts as gone once it has been reaped, or its number has a new owner. So a
  zombie keeps its account, and so does a process that can't be read, with no note.
- Linux also hides the command line of a process that's loading a program. A condition on what's
  hidden is taken to hold only for the service that the process was last in. So a zombie stays in
  that service if the rest of its rule holds, and otherwise goes to the first rule that's sure to
  match.
- Linux keeps context switches only for each thread, and a thread that loads a program takes the
  main thread's number. So when the main thread may have been replaced, its switches are counted
  from the highest reading that they could be continuing, or from zero if there's none. That can
  leave out some of one interval's switches, where the other choice would count some twice.
- No thread has replaced the main one if another thread from the last sample is still there, if the
  main one has loaded a program and its stack's random address is the same, or if the process's other
  threads, past and present, have had fewer minor faults than the main one had. Nor has one that had
  more switches of either kind.
- A sample is noted as late if it begins more than two intervals after the last one.

### Reaped use
- What a process was seen to reap while its rule had no `children` isn't added if it later gets a
  rule that has. It can still be counted when that process is reaped.
- A past that's left out as `joined_late` includes what the process had reaped. A process that's in
  no service gets no such note, so none of its past is left out when it's reaped.
- The rule on older books holds even if the machine has restarted since they were saved. They're
  taken to show that a process has stayed where it is if its service has no `changed_service` note
  or, for one that's in no service, if none has. Otherwise all that they had read of it is left out
  when it's reaped, with a `children_unsure` note.
- A parent that was read as a zombie gets no `worker_departed` note. If some of what it reaped then
  goes to no service, its `children` service gets a `children_unsure` note.
- Where any ancestor may have reaped an orphan, what it was counted for is deducted from what each
  living one has reaped in that interval, as far as that goes, nearest first. Once one has held it
  all, the others that feed the same `children` service are spared. If none has, the first process
  of each container is tried too, since it gets the orphans of `docker exec`. Each service that gave
  some up gets a `children_unsure` note, unless the nearest ancestor held it all and no other
  `children` service gave up any.
- A counted child that doesn't turn up in its living parent's total is deducted from what that
  parent reaps later, since it may only be hidden. That isn't done if the parent ignores SIGCHLD.
- If what's hidden could decide the `children` service of a process that has reaped something, it
  keeps the one that it had where it can, with a `service_unsure` note.
- A change of `children` service is also noted if what the process has reaped can't be sorted out
  yet, as when a child is unreadable. But if only the rules have changed, the new ones decide, with
  no note. The process is taken to have changed too if that can't be told, as after an upgrade or
  when the rules begin or cease to use `command` and `cgroup`.
- `children_unsure` is noted when the service would have got the use, so behind a wrapper it waits
  until the wrapper is reaped.

### Saving and publishing
- A service whose rules are removed stays in the published file, with its last totals.
- A kill loses what departed workers used since the last save. None of that had been published.
- A collector whose lock or folder was replaced exits if the books there are ahead of its own, since
  they may have been published at another place.
- `--publish -` is a wrong option. A name that begins with a dash is written as `./-name`.
- A `--publish` file that's already there keeps its own permissions. A new one gets those of any new
  file, and not those of a file at an earlier place.
- A save fails if the `--publish` file is over 16 MiB longer than the new text, or keeps changing
  while it's read.
- No sample is taken while a save waits for another program, so there may be a `samples_delayed`
  note. The limit of a second on that wait doesn't limit how long the disk may take.
