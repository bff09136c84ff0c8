// Parses the files that /proc has for each task, as proc(5) describes them.
import ./counts { Count, Counts }

// What's used of a `stat` file. For a process, the times and faults include all of its threads,
// even those that have ended, and leave out its children.
pub data Stat {
  name: List<u8>,
  started: Int,
  usage: Counts,
  // The time and faults of the children that the process has reaped, with all that they had reaped.
  reaped: Counts,
  // The parent's number, which is 0 if it has none in this /proc.
  parent: Int,
  // This is 0 in the moment when a process is reaped, and its counts then read as 0 too.
  thread_count: Int,
  state: State,
  is_exiting: Bool,
  is_kernel_thread: Bool,
  // It's 0 if this user may not see it, or the process is exiting.
  stack_address: u64,
  is_randomized: Bool,
  // Whether this very task has loaded a program since it was made.
  has_loaded: Bool,
  // It ignores SIGCHLD, so Linux discards its children as they exit, along with their use.
  ignores_children: Bool,
}

// A process outlives its main thread, which is a zombie until the others have ended too.
pub fn Stat.has_exited(self) -> Bool { @state is :zombie and @thread_count == 1 }

pub type State = zombie | dead | other

table state_of(letter: u8) -> State {
  'Z'  => :zombie
  'X'  => :dead
  else => :other
}

// What's used of a `status` file. The switches are those of one thread, even for a process.
pub data Status {
  process_number: Int,
  user: Int,
  switches: Counts,
  // It's process 1 in a container that's below this /proc.
  leads_container: Bool = false,
}

// PF_EXITING, PF_FORKNOEXEC, PF_KTHREAD and PF_RANDOMIZE, from the kernel's sched.h.
const exiting_flag: u64 = 0x4
const not_loaded_flag: u64 = 0x40
const kernel_thread_flag: u64 = 0x20_0000
const randomized_flag: u64 = 0x40_0000

// SIGCHLD is signal 17.
const child_signal_bit: u64 = 1 << 16

pub fn parse_stat(contents: [u8]) -> Stat? {
  // The name isn't escaped, so it may have spaces, newlines and parentheses of its own.
  (head, some(tail)) = contents.cut_last(')') else return none
  (_, some(name)) = head.cut('(') else return none
  fields = tail.words().list()
  flags = try (try field(fields, 9)).to_u64()

  Stat {
    name,
    started: try count(field(fields, 22)),
    usage: Counts {
      minor_faults: try count(field(fields, 10)),
      major_faults: try count(field(fields, 12)),
      user_ticks: try count(field(fields, 14)),
      system_ticks: try count(field(fields, 15)),
    },
    reaped: Counts {
      minor_faults: try count(field(fields, 11)),
      major_faults: try count(field(fields, 13)),
      user_ticks: try count(field(fields, 16)),
      system_ticks: try count(field(fields, 17)),
    },
    parent: try count(field(fields, 4)),
    thread_count: try count(field(fields, 20)),
    state: state_of(try (try field(fields, 3)).first()),
    is_exiting: (flags & exiting_flag) != 0,
    is_kernel_thread: (flags & kernel_thread_flag) != 0,
    stack_address: try (try field(fields, 28)).to_u64(),
    is_randomized: (flags & randomized_flag) != 0,
    has_loaded: (flags & not_loaded_flag) == 0,
    ignores_children: field(fields, 33)?.to_u64() is some(ignored)
      and (ignored & child_signal_bit) != 0,
  }
}

// Takes the number that proc(5) gives a field. The first one after the name is 3.
fn field(after_name: [[u8]], number: Size) -> [u8]? { after_name.get(number - 3) }

fn count(digits: [u8]?) -> Count? { Count.of(try (try digits).to_int()) }

pub fn parse_status(contents: [u8]) -> Status? {
  Status {
    process_number: try count(value(contents, "\nTgid:", 0)),
    user: try count(value(contents, "\nUid:", 1)),  // The effective user follows the real one.
    switches: Counts {
      voluntary_switches: try count(value(contents, "\nvoluntary_ctxt_switches:", 0)),
      involuntary_switches: try count(value(contents, "\nnonvoluntary_ctxt_switches:", 0)),
    },
    leads_container: leads_container(contents),
  }
}

// The line has the process's number in each namespace, from that of this /proc down to its own.
fn leads_container(status: [u8]) -> Bool {
  rest = status.cut_bytes("\nNStgid:\t").1 else return false
  rest.cut('\n').0.ends_with("\t1")
}

// Returns one of the words that follow a label. A label begins with a newline, which the kernel
// escapes in a name here, so a process can't forge one.
fn value(status: [u8], label: [u8], index: Size) -> [u8]? {
  rest = try status.cut_bytes(label).1
  rest.cut('\n').0.words().get(index)
}

// Returns the arguments with a space between each two.
pub fn parse_command(contents: [u8]) -> List<u8> { contents.trim_chars("\0").replace("\0", " ") }

// Returns the task's path in each hierarchy, from lines such as "0::/system.slice/web.service".
//
// An exiting task keeps its path only in hierarchy 0, which is cgroup v2, and that may have been
// removed. The others show "/" wherever it was, so they give none.
pub fn parse_cgroups(contents: [u8], is_exiting: Bool) -> List<List<u8>?> {
  var paths = List<List<u8>?>()
  for line in contents.split('\n') {
    (hierarchy, some(rest)) = line.cut(':') else continue
    path = rest.cut(':').1 else continue
    if not is_exiting {
      paths.push(copy path)
    } else if hierarchy == "0".bytes {
      paths.push(copy (path.strip_suffix(" (deleted)") else path))
    } else {
      paths.push(none)
    }
  }

  paths
}
