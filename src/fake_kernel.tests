// A pretend kernel whose processes start, exit and are reaped, and a collector that samples it.
import bytes
import ./books { Books }
import ./counts { Counts }
import ./fake_proc { ChangingProc, FakeTask, Stage, exiting_flag }
import ./gaps { Gap, Reason }
import ./proc
import ./rules { Rule }

pub data Kernel { tasks: Map<Int, FakeTask>, now: Int = 0 }

pub fn Kernel.new() -> Kernel {
  Kernel { tasks: Map.of_pairs([(1, FakeTask { number: 1, parent: 0, name: "init", started: 0 })]) }
}

pub fn Kernel.start(edit self, number: Int, name: Str, parent: Int = 1) {
  @now += 1
  @tasks[number] = FakeTask { number, name, parent, started: @now }
}

// Each tick comes with 50 minor faults and a switch.
pub fn Kernel.work(edit self, number: Int, ticks: Int) {
  edit task = @tasks[number]
  task.ticks += ticks
  task.faults += 50 * ticks
  task.switches += ticks
}

// What /proc shows of a process that has begun to exit, and whose children have become orphans.
pub type Ending = zombie | held_by_debugger | main_thread_frees_memory | other_thread_frees_memory

pub fn Kernel.is_running(self, number: Int) -> Bool {
  not @tasks[number].is_zombie and @tasks[number].flags != exiting_flag
}

// Ends the main thread, and leaves another.
pub fn Kernel.leave_thread(edit self, number: Int, flags: Int = 0, is_zombie: Bool = false) {
  @tasks[number] = FakeTask { ..@tasks[number], is_zombie: true, thread_count: 2 }
  @tasks[100 + number] = FakeTask {
    number: 100 + number,
    thread_of: number,
    started: @tasks[number].started,
    flags,
    is_zombie,
  }
}

pub fn Kernel.exit(edit self, number: Int, orphans_to: Int = 1, ending: Ending = :zombie) {
  @tasks.retain((_, task) => task.thread_of != number)
  @tasks[number].thread_count = 1
  match ending {
    :zombie => @tasks[number].is_zombie = true
    :held_by_debugger => @leave_thread(number, exiting_flag, is_zombie: true)
    :main_thread_frees_memory => @tasks[number].flags = exiting_flag
    :other_thread_frees_memory => @leave_thread(number, exiting_flag)
  }

  for _, edit task in @tasks {
    if task.parent == number { task.parent = orphans_to }
  }
}

// Adds a process's use to its parent's. It's still in /proc, and is marked as dead.
pub fn Kernel.collect(edit self, number: Int) {
  @tasks[number] = FakeTask { ..@tasks[number], is_zombie: false, state: 'X' }
  task = copy @tasks[number]
  edit parent = @tasks[task.parent]
  own = Counts { user_ticks: task.ticks, minor_faults: task.faults }
  parent.reaped = parent.reaped.plus(own).plus(task.reaped)
}

pub fn Kernel.remove(edit self, number: Int) { _ = @tasks.swap_remove(number) }

// Has a process use `ticks` more, exit and be reaped.
pub fn Kernel.finish(edit self, number: Int, ticks: Int = 0, orphans_to: Int = 1) {
  @work(number, ticks)
  @exit(number, orphans_to)
  @collect(number)
  @remove(number)
}

// Runs a job that no sample sees.
pub fn Kernel.run_job(edit self, parent: Int, ticks: Int) {
  @start(99, "job", parent)
  @finish(99, ticks)
}

pub fn Kernel.stage(self, from_call: Int = 0) -> Stage {
  Stage { from_call, tasks: @tasks.values() }
}

pub data Watcher { rules: List<Rule>, listed: List<Int>? = none, books: Books = Books.new() }

// Takes a sample, and returns how many calls to /proc that took.
pub fn Watcher.see_stages(edit self, stages: [Stage]) -> Int {
  with Fs = ChangingProc { stages } {
    request = @books.request(@rules, @listed.map(numbers => Set.of(numbers)))
    @books.enter(proc.sample(Moment.epoch(), request), @rules)
    Fs.calls_made
  }
}

// Takes a sample, and restarts.
pub fn Watcher.see(edit self, kernel: Kernel) {
  _ = @see_stages([kernel.stage()])
  @books = bytes.try_decode<Books>(bytes.encode(@books)) else panic("the books read back")
}

pub fn Watcher.ticks(self, service: Str) -> Int { @books.ledger.total(service).user_ticks }

pub fn Watcher.note_count(self, service: Text?, reason: Reason) -> Int {
  @books.gaps.count(Gap { service, reason })
}

// A note that names no service is listed as "any".
pub fn Watcher.services_with(self, reason: Reason) -> List<Text> {
  @books.gaps.notes.keys()
    .filter(gap => gap.reason == reason)
    .map(gap => copy (gap.service else "any"))
    .sorted()
}
