# Notes

## Open questions
- **Which are the "given processes"?** Taken to be every process in /proc, or, with `--pids`, those
  that a file lists.
- **Who gets the use between the two samples on either side of a change of service?** The kernel
  doesn't say when the change came. It all goes to the service that matches at the later sample,
  which is when the increase is observed, and both services get a note.
- **Does use from before a process was first seen count?** Yes, or a short-lived worker would lose
  most of its use. So the first totals include the past of the processes that are already running.

## Rules that must always hold
1. A published total never goes down, even after a crash or a restart.
2. No use is counted twice, and no increase that was seen is left out.
3. An increase goes to the first service whose rule matches, and to no other.
4. What a worker has used stays with its service when it leaves or loads another program.
5. A process that gets an old process number starts a separate account.
6. Where the collector knows that it may have missed something, the published file says so.

## Other rules
- Linux keeps context switches only for each thread, and a thread that loads a program takes the
  main thread's number. So when a process with several threads may have loaded a program, its main
  thread's switches are counted from the highest reading that they could be continuing. That can
  leave out some of one interval's switches, where the other choice would count some twice.
