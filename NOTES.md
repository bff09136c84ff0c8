# Notes

## Open question
When a process changes between having a `children` service and having none, what it reaped in that
interval may be due to the ancestor that later reaps it, or may wrongly go there. Should that
ancestor's `children` service get a note too? For now it doesn't, to keep the rule simple: only the
services on the two sides of the change do.

## Rules that must always hold
1. A published total never goes down, even after a crash or a restart. There are three exceptions:
   - A power cut after a new published file has been renamed into place, and before its folder has
     been synced, can bring back the file from one save earlier, until the collector starts
     (README.md, "After a power cut").
   - If the books are lost or rolled back, and no published file is left that's ahead of them, lower
     totals are published, with no note. That's so if an older copy of the folder is put back.
   - If a copy of the folder is swapped in during a run, its older totals show until the next save.
2. No use is counted twice, whether it's read from a worker, from its ancestors or from both, even
   across kills and restarts, and however long a parent takes to end. No increase that's known to be
   new is left out.
3. An increase goes to the first service whose rule matches, and to no other. What a process has
   reaped goes only to the `children` service of its first matching rule.
4. What a worker has used stays with its service when it leaves or loads another program.
5. A process that gets an old process number starts a separate account, even if the old process
   ended while it was left off the `--pids` list.
6. Where the collector sees that it has missed something, the published file says so.
7. While a collector lives, a second one on the same folder is refused, whether or not `lock` is
   still there. An earlier build and this one keep each other out as long as it is.
8. A worker that's left off the `--pids` list and then listed again loses none of its processor time
   or page faults, even across restarts.
9. All the time and page faults that a parent with `children` reaps are in some service's totals by
   the second sample after that, unless a note or the rule on older books says otherwise. A
   `children` service that's short, or may have another's use, has a note. These exceptions get none
   (README.md, "Short-lived workers"):
   - An orphan shows the same numbers as a shell that reaped its job. The ancestor that really reaped
     it feeds the same `children` service, or none.
   - A process discards a counted child with `SA_NOCLDWAIT`, and both end in one interval.
   - The parent had `children` only under a program that no sample saw.
   - The service is an ancestor's, as in the open question above.

   If the parent goes before it's sampled again, the only note is its own service's
   `worker_departed`.
10. The books don't grow with the number of workers that have come and gone.
11. A reader never finds the published file half written, whether it's `totals.prom` or the
    `--publish` file.
12. In the folder of the `--publish` file, other files are left alone, and nothing else that the
    collector puts there has a name that ends in `.prom`, even for a moment. A file that was
    published at an earlier place is left as it is.
13. A symbolic link at the `--publish` file is never followed, whenever it's planted.
14. Whatever others leave at the `--publish` file or its draft, the collector goes on sampling and
    saving its books, stops when it's told to, and writes no file elsewhere.

## Other rules
- The published file is replaced atomically, so once it's there a reader never finds it missing.
- A `--publish` file that's already there keeps its own permissions. A new one gets those of any new
  file, and not those of a file at an earlier place.
- The `--publish` file is never replaced while it has a total that's above the books' or isn't in
  them, or any other line but a comment. That counts as a failure to write it, at any save. So does
  a file that's over 16 MiB longer than the new text, or that keeps changing while it's read.
- No sample is taken during a save's wait for another program, so there may be a `samples_delayed`
  note. That second doesn't limit how long the disk may take.
- With `--publish`, books that are behind a `totals.prom` from an earlier run are still refused.
- A `--publish` file that's the folder's `books` or `lock` is refused, with exit 1.
- A collector whose lock or folder was replaced exits if the books there are ahead of its own, since
  they may have been published at another place.
- `--publish -` is a wrong option. A name that begins with a dash is written as `./-name`.
- The given processes are every process in /proc, or, with `--pids`, those that the file lists.
- An unlisted process counts as gone once it has been reaped, or its number has a new owner. So a
  zombie keeps its account, and so does a process that can't be read, with no note.
- Use from before a process was first seen counts. So the first totals include the past of the
  processes that are already running.
- A worker that starts and ends between two samples is never noted, and is only counted through an
  ancestor with `children`.
- The use between the two samples on either side of a change of service all goes to the service that
  matches at the later one, and both services get a note.
- Linux keeps context switches only for each thread, and a thread that loads a program takes the
  main thread's number. So when the main thread may have been replaced, its switches are counted
  from the highest reading that they could be continuing, or from zero if there's none. That can
  leave out some of one interval's switches, where the other choice would count some twice.
- No thread has replaced the main one if another thread from the last sample is still there, if the
  main one has loaded a program and its stack's random address is the same, or if the process's other
  threads, past and present, have had fewer minor faults than the main one had. Nor has one that had
  more switches of either kind.
- A process or thread that's first seen after one that's no older has left can't be told from one
  that was counted before, dropped out of sight and came back. It's counted from that first reading,
  with a `joined_late` note. That's mostly seen when an old process is first added to the `--pids`
  file, for a thread that began while its process was unlisted, or with an interval below 10 ms,
  which is the step of the kernel's start times.
- Linux hides the command line of a process that's exiting or loading a program, and an exiting
  one's cgroups too, except in cgroup v2. A condition on what's hidden is taken to hold only for the
  service that the process was last in. So a zombie stays in that service if the rest of its rule
  holds, and otherwise goes to the first rule that's sure to match. If what's hidden could decide its
  service, there's a `service_unsure` note.
- A reading that's below an earlier one adds nothing until it passes that one.
- A process's own totals leave out its children, which are matched on their own.
- What a process was seen to reap while its rule had no `children` isn't added if it later gets a
  rule that has. It can still be counted when that process is reaped.
- A past that's left out as `joined_late` includes what the process had reaped. A process that's in
  no service gets no such note, so none of its past is left out when it's reaped.
- The rule on older books holds even if the machine has restarted since they were saved.
- Older books don't say how much of a process's use was outside any service. It has stayed where it
  is if its service has no `changed_service` note or, for one that's in no service, if none has.
  Otherwise all that they had read of it is left out when it's reaped, with a `children_unsure` note.
- What a parent with `children` reaps after its last sample is covered by its `worker_departed`
  note. If it was read as a zombie, and so has none, there's a `children_unsure` note.
- A counted child that doesn't turn up in its living parent's total is deducted from what that
  parent reaps later, since it may only be hidden. That isn't done if the parent ignores SIGCHLD.
- If what's hidden could decide the `children` service of a process that has reaped something, it
  keeps the one that it had where it can, with a `service_unsure` note.
- If a process's `children` service changes only because the rules have, the new ones decide, with
  no note. It's noted as usual if the process has changed too, or if that can't be told, as after an
  upgrade or when the rules begin or cease to use `command` and `cgroup`.
- A change of `children` service is also noted if what the process has reaped can't be sorted out
  yet, as when a child is unreadable.
- `children_unsure` is noted when the service would have got the use, so behind a wrapper it waits
  until the wrapper is reaped.
- A service whose rules are removed stays in the published file, with its last totals.
- A sample is noted as late if it begins more than two intervals after the last one.
- A kill loses what departed workers used since the last save. None of that had been published.
