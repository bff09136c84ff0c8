// Writes the files that /proc would have for a task, for the tests of other modules.
import system { At, FakeDisk }
import ./counts { Counts }

// PF_EXITING, PF_FORKNOEXEC, PF_KTHREAD and PF_RANDOMIZE, from the kernel's sched.h. They're given
// again here, so that a slip in proc_formats.stet isn't repeated. Each new task has
// `not_loaded_flag` until it has loaded a program, so a forked worker has it too.
pub const exiting_flag = 0x4
pub const not_loaded_flag = 0x40
pub const kernel_thread_flag = 0x20_0000
pub const randomized_flag = 0x40_0000

// In a mask of signals, this is SIGCHLD.
const child_signal_bit = 0x1_0000

pub data FakeTask {
  number: Int,
  // For a thread other than the main one, this is the number of its process.
  thread_of: Int? = none,
  parent: Int = 1,
  name: Text = "worker",
  command: Text = "worker\0--busy\0",
  cgroups: Text = "0::/work\n",
  user: Int = 33,
  started: Int = 100,
  ticks: Int = 0,
  switches: Int = 0,
  // The task's own minor faults, and those of all the other threads that its process has had.
  faults: Int = 0,
  others_faults: Int = 0,
  reaped: Counts = Counts {},
  thread_count: Int = 1,
  state: Char = 'S',
  is_zombie: Bool = false,
  flags: Int = 0,
  stack_address: Int = 4096,
  ignores_children: Bool = false,
  leads_container: Bool = false,
}

pub const boot_file = "/proc/sys/kernel/random/boot_id"

pub fn FakeTask.folder(self) -> Text {
  if @thread_of is some(process) { "/proc/{process}/task/{@number}" } else { "/proc/{@number}" }
}

pub fn FakeTask.stat(self) -> Text {
  (state, flags) = if @is_zombie { ('Z', exiting_flag) } else { (@state, @flags) }
  ignored = if @ignores_children { child_signal_bit } else { 0 }
  "{@number} ({@name}) {state} {@parent} 1 1 0 -1 {flags} {@faults + @others_faults} "
    + "{@reaped.minor_faults} 0 {@reaped.major_faults} {@ticks} 0 {@reaped.user_ticks} "
    + "{@reaped.system_ticks} 20 0 {@thread_count} 0 {@started} 0 0 0 0 0 {@stack_address} 0 0 0 0 {ignored} 0\n"
}

pub fn FakeTask.status(self) -> Text {
  "Name:\t{@name}\nTgid:\t{@thread_of else @number}\nUid:\t1\t{@user}\t2\t3\n"
    + (if @leads_container { "NStgid:\t{@number}\t1\n" } else { "" })
    + "voluntary_ctxt_switches:\t{@switches}\nnonvoluntary_ctxt_switches:\t0\n"
}

// Returns each file's path and contents.
pub fn FakeTask.files(self) -> List<(Text, Text)> {
  var files: List<(Text, Text)> = [
    ("{@folder()}/stat", @stat()),
    ("{@folder()}/status", @status()),
    ("{@folder()}/cmdline", if @is_zombie { "" } else { @command }),
    ("{@folder()}/cgroup", @cgroups),
  ]

  if @thread_of is none {
    main_thread = FakeTask { ..self, thread_of: @number, others_faults: 0 }
    files.push(("{main_thread.folder()}/stat", main_thread.stat()))
  }

  files
}

// A disk whose /proc has no tasks yet.
pub fn booted_disk() -> FakeDisk {
  var disk = FakeDisk.new()
  disk.files[boot_file] = "first\n".bytes
  disk
}

with Fs, Disk, FileInfo, FileControl = booted_disk()

// Writes the task into the /proc of the test's FakeDisk.
pub fn add_to_proc(task: FakeTask) {
  for (path, contents) in task.files() { Fs.files[path] = contents.bytes }
}

// What /proc shows once this many calls have been made to it.
pub data Stage { from_call: Int, tasks: List<FakeTask> }

pub data ChangingProc { stages: List<Stage> = [], calls_made: Int = 0 }

fn ChangingProc.next_view(edit self) -> Map<Text, Text> {
  stage = @stages.last_where(each => each.from_call <= @calls_made) else panic("one is from 0")
  var view = Map.of_pairs(stage.tasks.flat_map(task => task.files()))
  view[boot_file] = "first"
  @calls_made += 1
  view
}

fn path_of(at: At) -> Text {
  :path(path) = at else panic("/proc is read by path")
  path.display()
}

pub ChangingProc is Fs {
  fn read(edit self, at: At, _max_bytes: Int) -> Fs.read {
    view = @next_view()
    :ok(copy (view.get(path_of(at)) else return :failed(:missing)).bytes)
  }

  fn list(edit self, at: At) -> Fs.list {
    view = @next_view()
    names = view.filter_map((path, _) => copy (try path.strip_prefix("{path_of(at)}/")).cut('/').0)
    :ok(Set.of(names).keys().sorted())
  }

  fn stat_path(edit self, at: At) -> Fs.stat_path {
    if @next_view().has("{path_of(at)}/stat") {
      Fs.stat_path(:path("."))
    } else {
      :failed(:missing)
    }
  }

  forward begin, write, list_with_stat, prefetch, mkdir, mkdir_above, rename, remove
}
