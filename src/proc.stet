// Takes a sample from /proc. A process is read from several files, and between any two of them it
// may exit, load another program or give its number to another process.
import io
import ./counts { Count }
import ./ledger { TaskId }
import ./proc_formats { Stat }
import ./rules { Description, Details }
import ./samples { Census, Process, Relative, Request, Sample, Thread }

// How often a process that changes while it's being read is tried, before it waits for next time.
const attempts = 3

// The files of a process couldn't be parsed, or weren't all about the same program.
data Inconsistent {}

pub fn sample(time: Moment, request: Request) -> Sample {
  var found = Sample { boot: io.read_text("/proc/sys/kernel/random/boot_id").trim(), time }
  present = numbers_in("/proc")
  if request.with_census { found.census = take_census(present) }
  for number in present {
    if request.given is some(numbers) and not numbers.has(number) { continue }
    known: [Int] = request.known_threads.get(number) else []
    if read_steadily(number, request.with_details, known) is some(process) {
      add_process(edit found, process)
    } else if not is_gone("/proc/{number}") {
      found.unreadable.add(number)
    }
  }

  if request.given is some(numbers) {
    for process in request.known_processes {
      if not numbers.has(process.number) and not has_left(process) { found.unlisted.add(process) }
    }
  }

  found
}

// A process that the census missed has to wait. If it were counted with no known parent, its use
// could be counted again when it's reaped.
fn add_process(edit found: Sample, take process: Process) {
  if found.census is some(census) and not census.relatives.has(process.id) {
    if census.unreadable.has(process.id.number) { found.unreadable.add(process.id.number) }
    return
  }

  found.processes.push(process)
}

// A process that goes during a look may or may not be in its parent's reading. So this looks until
// the processes are those of the look before, and if they never are, says which were leaving.
fn take_census(numbers: [Int]) -> Census {
  var census = look_at(numbers)
  for attempt in 1..=attempts {
    earlier = replace(edit census, look_at(numbers))
    left = earlier.relatives.keys().filter(id => not census.relatives.has(id))
    if not left.is_empty() and attempt < attempts { continue }

    for id in left {
      census.relatives[id] = Relative { ..earlier.relatives[id], is_leaving: true }
    }

    census.unreadable.add_all(earlier.unreadable)
    break
  }

  census
}

// Reads each process after its parent, so one that's found isn't yet in any ancestor's reading.
fn look_at(numbers: [Int]) -> Census {
  var census = Census {}, begun = Set.of([0]), waiting = List<Int>()
  for first in numbers {
    if begun.add(first) { waiting.push(first) }
    while waiting.pop() is some(number) {
      stat = read_stat_steadily(number) else {
        if not is_gone("/proc/{number}") { census.unreadable.add(number) }
        continue
      }

      if begun.add(stat.parent) {
        waiting.extend([number, stat.parent])
      } else {
        census.relatives[TaskId { number, started: stat.started }] = relative_of(number, stat)
      }
    }
  }

  census
}

// Linux marks a process as dead, then adds its use to its parent's, and then takes it out of /proc.
fn relative_of(number: Int, stat: Stat) -> Relative {
  Relative {
    parent: stat.parent,
    reaped: stat.reaped,
    is_ending: stat.is_exiting and (stat.thread_count == 1 or not has_running_thread(number)),
    ignores_children: stat.ignores_children,
    is_leaving: stat.state is :dead,
  }
}

// Linux passes an exiting thread's children to one that isn't exiting, if there is one. Otherwise
// they're orphans at once, however long the other threads take to end.
fn has_running_thread(process: Int) -> Bool {
  threads = numbers_in("/proc/{process}/task") catch _ { return false }
  threads.any(thread => {
    stat = read_stat("/proc/{process}/task/{thread}") catch _ { return false }
    not stat.is_exiting
  })
}

fn read_stat_steadily(number: Int) -> Stat? {
  for _ in 0..attempts {
    stat = read_stat("/proc/{number}") catch _ { continue }
    if stat.thread_count > 0 { return stat }
  }

  none
}

// A zombie hasn't, since it could yet be listed and give its last reading.
fn has_left(process: TaskId) -> Bool {
  folder: Path = "/proc/{process.number}"
  stat = read_stat(folder) catch _ { return is_gone(folder) }
  stat.started != process.started
}

fn numbers_in(folder: Path) -> List<Int> { io.list_names(folder).filter_map(name => name.to_int()) }

// A read of a task that has just exited can fail in several ways, so this looks for its folder.
fn is_gone(task: Path) -> Bool {
  not (io.exists(task) catch _ { true })
}

fn read_steadily(number: Int, with_details: Bool, known_threads: [Int]) -> Process? {
  for _ in 0..attempts {
    return read_process(number, with_details, known_threads) catch _ { continue }
  }

  none
}

fn read_process(number: Int, with_details: Bool, known_threads: [Int]) -> Process {
  folder: Path = "/proc/{number}"
  before = read_stat(folder)
  other_threads = if before.thread_count > 1 {
    read_other_threads(folder, number, known_threads)
  } else {
    []
  }

  status = read_status(folder)

  // This comes after the switches and before the process's faults, so that it can't vouch for a
  // main thread that had been replaced by then.
  main_faults = read_main_faults(folder, number, before)

  // A process can outlive its main thread, and then only the others have its details.
  details = if not with_details {
    none
  } else if before.is_exiting and other_threads.first() is some(thread) {
    read_thread_details("{folder}/task/{thread.id.number}")
  } else {
    read_details(folder, before)
  }

  // If the number has gone to a thread, its stat file repeats the counts of that thread's process.
  after = read_stat(folder)
  if status.process_number != number or not is_same_program(before, after) { fail Inconsistent {} }

  // If a thread took over from the main one after it was read, its switches are in `status` too.
  // That ends all the other threads, so one that's still there rules it out, as a stamp does.
  if load_stamp(after) is none
      and not other_threads.is_empty()
      and not other_threads.any(thread => is_still_there(folder, thread.id)) {
    fail Inconsistent {}
  }

  Process {
    id: TaskId { number, started: after.started },
    description: Description { name: after.name, user: status.user, details },
    reading: after.usage.plus(status.switches),
    other_threads,
    load_stamp: load_stamp(after),
    main_faults,
    has_exited: before.has_exited(),
    reaped: after.reaped,
    leads_container: status.leads_container,
  }
}

fn is_same_program(before: Stat, after: Stat) -> Bool {
  before.started == after.started
    and before.name == after.name
    and before.stack_address == after.stack_address
    and before.is_exiting == after.is_exiting
    and after.thread_count > 0
}

// Each program that's loaded gets its stack at a random address, unless that's turned off.
fn load_stamp(stat: Stat) -> u64? {
  // A thread takes over from the main one before it gets its new stack, and may sleep in between.
  if not stat.has_loaded { return none }
  if stat.is_randomized and stat.stack_address != 0 { stat.stack_address } else { none }
}

// Saves a read where a process has one thread, and its stamp can say whether that was replaced.
fn read_main_faults(process: Path, main_thread: Int, stat: Stat) -> Count? {
  has_stamp = load_stamp(stat) is not none
  if stat.is_kernel_thread or (stat.thread_count == 1 and has_stamp) { return none }
  read_stat("{process}/task/{main_thread}").usage.minor_faults
}

fn read_other_threads(process: Path, main_thread: Int, known: [Int]) -> List<Thread> {
  // If a thread ends during the listing, Linux can skip others, so the known ones are tried anyway.
  var numbers = Set.of(numbers_in("{process}/task"))
  numbers.extend(known)

  var threads = List<Thread>()
  for number in numbers {
    if number == main_thread { continue }
    folder: Path = "{process}/task/{number}"
    thread = read_thread(folder, number) catch e {
      if is_gone(folder) { continue }
      fail e
    }

    threads.push(thread)
  }

  threads
}

fn read_thread(folder: Path, number: Int) -> Thread {
  id = TaskId { number, started: read_stat(folder).started }
  Thread { id, switches: read_status(folder).switches }
}

// For a moment after a takeover, the old main thread is dead and has the new one's old number.
fn is_still_there(process: Path, thread: TaskId) -> Bool {
  stat = read_stat("{process}/task/{thread.number}") catch _ { return false }
  stat.started == thread.started and stat.state is not :dead
}

fn read_thread_details(thread: Path) -> Details {
  before = read_stat(thread)
  details = read_details(thread, before)

  // If it has started to exit meanwhile, cgroup v1 may have shown "/" in place of its cgroups.
  if read_stat(thread).is_exiting != before.is_exiting { fail Inconsistent {} }
  details
}

// The command line isn't there while a task exits or loads a program. A kernel thread never has
// one.
fn read_details(task: Path, stat: Stat) -> Details {
  // A kernel that's built without cgroups has no such file.
  cgroups = io.read("{task}/cgroup") catch io.Error { reason: :missing, .. } { [] }
  command = if stat.is_exiting { List<u8>() } else { io.read("{task}/cmdline") }
  is_shown = stat.is_kernel_thread or not command.is_empty()
  Details {
    command: if is_shown { proc_formats.parse_command(command) } else { none },
    cgroups: proc_formats.parse_cgroups(cgroups, stat.is_exiting),
  }
}

fn read_stat(task: Path) -> Stat {
  proc_formats.parse_stat(io.read("{task}/stat")) else fail Inconsistent {}
}

fn read_status(task: Path) -> proc_formats.Status {
  proc_formats.parse_status(io.read("{task}/status")) else fail Inconsistent {}
}
