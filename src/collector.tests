// Tasks that are missing from a list, and are still there.
import ./counts { Counts }
import ./fake_proc { FakeTask, add_to_proc, booted_disk }
import ./gaps { Gap, Reason }

with Fs, Disk, FileInfo, FileControl = booted_disk()

fn new_collector() -> Collector {
  plan = Plan {
    rules: [Rule { service: "all" }],
    pids_file: none,
    interval: 1s,
    save_every: 1s,
    once: false,
  }

  now = Clock.monotonic()
  Collector { plan, store: store.open("data"), books: Books.new(), sampled_at: now, saved_at: now }
}

// Samples process 7, which has these other threads. Its listing leaves out those that are
// `skipped`, as Linux can when another thread ends meanwhile.
fn Collector.see(edit self, main_switches: Int, threads: [FakeTask], skipped: [Int] = []) {
  Fs.files.retain((path, _) => not path.starts_with("/proc/7/"))
  Fs.folders.retain((path, _) => not path.starts_with("/proc/7/"))
  main = FakeTask { number: 7, switches: main_switches, thread_count: 1 + threads.size }
  for task in threads + [main] { add_to_proc(task) }

  if not threads.is_empty() {
    listed = threads.filter(thread => not skipped.has(thread.number))
    Fs.list.answer_next(:ok(["7"]))
    Fs.list.answer_next(:ok((listed + [main]).map(task => "{task.number}")))
  }

  @sample()
}

fn Collector.switches(self) -> Int { @books.ledger.total("all").voluntary_switches }

fn Collector.note_count(self, service: Text?, reason: Reason) -> Int {
  @books.gaps.count(Gap { service, reason })
}

fn thread(number: Int, switches: Int, started: Int = 100) -> FakeTask {
  FakeTask { number, thread_of: 7, switches, started }
}

test "a thread that a listing skips loses nothing, and isn't said to have ended" {
  var collector = new_collector()
  collector.see(0, [thread(9, 100)])
  collector.see(0, [thread(9, 200)], skipped: [9])
  collector.see(0, [thread(9, 300)])
  expect collector.switches() == 300 and collector.books.gaps.notes.is_empty()
}

test "a thread that a listing skips, and that then loads a program, is counted once" {
  var collector = new_collector()
  collector.see(10, [thread(9, 1000)])
  collector.see(10, [thread(9, 1000)], skipped: [9])
  collector.see(1005, [])
  expect collector.switches() == 1015
}

// What happens to one of three threads before a sample. Ending one that has ended starts another
// with the same number.
type Event = work(amount: u8, is_skipped: Bool) | end_or_start

test "whichever known threads are skipped, each switch and each departure is counted once" (
  rounds: List<[Event; 3]>,
) {
  var collector = new_collector(), running = Map<Int, FakeTask>(), switches = 0, ended = 0
  for now, events in rounds {
    var skipped = List<Int>()
    for at, event in events {
      number = 8 + at
      match event {
        :work(amount, is_skipped) => if edit running.get(number) is some(task) {
          task.switches += amount
          switches += amount
          if is_skipped { skipped.push(number) }
        }
        :end_or_start => if running.swap_remove(number) is none {
          running[number] = thread(number, 0, started: 100 + now)
        } else {
          ended += 1
        }
      }
    }

    collector.see(0, running.values(), skipped)
    expect collector.switches() == switches
      and collector.note_count("all", :thread_departed) == ended
  }
}

type Program = web | db | shell

fn Program.service(self) -> Text? {
  if self is :shell { none } else { copy @name }
}

// What happens to one of three process numbers before a sample.
type Change = work(u8) | load(Program) | become_zombie | leave | start(Program)

data Round { changes: [(Change, Bool); 3], restarts: Bool }

data Running { program: Program, task: FakeTask, last_read: Reading? = none }

data Reading { service: Text?, used: Counts, was_zombie: Bool }

// A pretend machine, and what the books should say of it.
type Machine {
  now: Int = 0,
  running: Map<Int, Running> = Map(),
  latest_closed: Int = 0,
  totals: Map<Text, Counts> = Map.of_pairs([("web", Counts {}), ("db", Counts {})]),
  notes: Map<Gap, Int> = Map(),
}

fn Machine.note(edit self, service: Text?, reason: Reason) {
  if service is not none { @notes.increment(Gap { service, reason }) }
}

// Returns the process that has gone, if one has.
fn Machine.change(edit self, number: Int, change: Change) -> Running? {
  @now += 1
  if change is :leave { return @running.swap_remove(number) }
  if change is :start(program) {
    gone = @running.swap_remove(number)
    @running[number] = Running { program, task: FakeTask { number, started: @now, ticks: 1 } }
    return gone
  }

  if edit @running.get(number) is some(process) and not process.task.is_zombie {
    if change is :load(program) { process.program = program }
    amount = if change is :work(n) { Int(n) } else { 1 }
    process.task.ticks += amount
    process.task.faults += 2 * amount
    process.task.switches += 3 * amount
    process.task.is_zombie = change is :become_zombie
  }

  none
}

fn Machine.read(edit self, number: Int) {
  process = @running.get(number) else return
  task = process.task
  service = process.program.service()
  used = Counts {
    user_ticks: task.ticks,
    minor_faults: task.faults,
    voluntary_switches: task.switches,
  }

  var new_use = used
  if process.last_read is some(last) {
    new_use = used.above(last.used)
    if last.service != service {
      for either in [last.service, service] { @note(either, :changed_service) }
    }
  } else if task.started <= @latest_closed {
    new_use = Counts {}
    @note(service, :joined_late)
  }

  if service is some(name) { @totals[name] = @totals[name].plus(new_use) }
  @running[number].last_read = Reading { service, used, was_zombie: task.is_zombie }
}

fn Machine.close_account(edit self, gone: Running) {
  last = gone.last_read else return
  if not last.was_zombie { @note(last.service, :worker_departed) }
  @latest_closed = max(@latest_closed, gone.task.started)
}

fn Machine.show(self) {
  for number in 1..=3 { io.remove_tree("/proc/{number}") }
  for _, process in @running {
    add_to_proc(FakeTask { ..process.task, name: process.program.name })
  }
}

test "whatever the lists leave out, the totals, the notes and the open accounts are exact" (
  rounds: List<Round>,
) {
  var collector = new_collector(), machine = Machine {}
  collector.plan.pids_file = "pids"
  collector.plan.rules = [Rule { service: "web", name: "web" }, Rule { service: "db", name: "db" }]
  for number in 1..=3 { _ = machine.change(number, :start(Program.all[number - 1])) }

  for round in rounds {
    var departed = List<Running>(), listed = List<Int>()
    for at, (change, is_listed) in round.changes {
      if machine.change(at + 1, change) is some(gone) { departed.push(gone) }
      if is_listed { listed.push(at + 1) }
    }

    for number in listed { machine.read(number) }
    for gone in departed { machine.close_account(gone) }

    if round.restarts {
      collector.save()
      collector.books = collector.store.load()
    }

    machine.show()
    Fs.files["pids"] = listed.map(number => "{number}\n").join("").bytes
    collector.sample()

    kept = collector.books
    expect kept.ledger.totals == machine.totals
    expect Map.of_pairs(kept.gaps.notes.map((gap, note) => (gap, note.count))) == machine.notes
    expect kept.ledger.marks.size == machine.running.count((_, each) => each.last_read is not none)
  }
}
