// What one look at the machine's processes is asked for, and what it found.
import ./counts { Count, Counts }
import ./ledger { TaskId }
import ./rules { Description }

pub data Request {
  // The numbers of the processes to read, or none for all of them.
  given: Set<Int>? = none,
  // Reading a command line takes a lock on the process's memory, so details are worth leaving out
  // where no rule asks for them.
  with_details: Bool = false,
  // A census reads the `stat` file of every process.
  with_census: Bool = false,
  // Those that aren't given aren't read, except to see whether they're still there.
  known_processes: List<TaskId> = [],
  // The numbers of the other threads that each process had at its last reading.
  known_threads: Map<Int, List<Int>> = Map(),
}

pub data Sample {
  // The kernel's random name for this boot.
  boot: Text,
  time: Moment,
  processes: List<Process> = [],
  // The numbers of processes that are there, but couldn't be read this time.
  unreadable: Set<Int> = Set(),
  // Processes that were read before, and haven't gone, but weren't asked for this time.
  unlisted: Set<TaskId> = Set(),
  // This is only taken if a rule has `children`. Then each of `processes` is in it.
  census: Census? = none,
}

// Linux adds up a process's time and faults, but keeps its switches only for each thread. So
// `reading` has the time and faults of the whole process, and the switches of its main thread.
pub data Process {
  id: TaskId,
  description: Description,
  reading: Counts,
  other_threads: List<Thread> = [],
  // A number that changes whenever the process loads a program, or none if there's no telling.
  load_stamp: u64? = none,
  // The main thread's own part of the minor faults in `reading`, or none if that wasn't read.
  main_faults: Count? = none,
  // It has exited and is waiting for its parent, so this reading is its last.
  has_exited: Bool = false,
  // What it has reaped. This is later than the census, so it may include processes that are in
  // that.
  reaped: Counts = Counts {},
  leads_container: Bool = false,
}

pub data Thread { id: TaskId, switches: Counts }

// Every process on the machine, listed or not, with what it has reaped.
//
// A process that's missing had gone before any of these readings, so its use is in that of whoever
// reaped it. One that's here is in no other's reading. That isn't known of one that's leaving or
// unreadable.
pub data Census { relatives: Map<TaskId, Relative> = Map(), unreadable: Set<Int> = Set() }

pub data Relative {
  parent: Int,
  reaped: Counts,
  // All its threads have begun to exit, so its children may have become orphans.
  is_ending: Bool = false,
  ignores_children: Bool = false,
  // It was being reaped as the census was taken, and may have reaped more than this says.
  is_leaving: Bool = false,
}
