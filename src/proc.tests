import ./counts { Counts }
import ./fake_proc {
  FakeTask, add_to_proc, booted_disk, kernel_thread_flag, not_loaded_flag, randomized_flag,
}

with Fs, Disk, FileInfo, FileControl = booted_disk()

// Has the next sample's first read of a process give this task's stat file.
fn begin_with_stat_of(task: FakeTask) {
  Fs.read.answer_next(:ok("first\n".bytes))
  Fs.read.answer_next(:ok(task.stat().bytes))
}

fn only_process(with_details: Bool = true) -> Process {
  found = sample(Moment.epoch(), Request { with_details })
  expect found.boot == "first" and found.processes.size == 1 and found.unreadable.is_empty()
  found.processes[0]
}

test "a process is read with its threads" {
  add_to_proc(FakeTask { number: 7, ticks: 30, switches: 4, thread_count: 2 })
  add_to_proc(FakeTask { number: 7, thread_of: 7, ticks: 10, switches: 4 })
  add_to_proc(FakeTask { number: 9, thread_of: 7, started: 120, ticks: 20, switches: 5 })
  details = Details { command: "worker --busy".bytes, cgroups: [copy "/work".bytes] }
  expect only_process() == Process {
    id: TaskId { number: 7, started: 100 },
    description: Description { name: "worker".bytes, user: 33, details },
    reading: Counts { user_ticks: 30, voluntary_switches: 4 },
    other_threads: [
      Thread { id: TaskId { number: 9, started: 120 }, switches: Counts { voluntary_switches: 5 } },
    ],
    main_faults: 0,
  }

  expect only_process(with_details: false).description.details is none
}

test "the stack's address only stamps a load if it's random and can be seen" {
  (flags, stack_address, expected) =
    each((randomized_flag, 4096, some(u64(4096))), (randomized_flag, 0, none), (0, 4096, none))
  add_to_proc(FakeTask { number: 7, flags, stack_address })
  expect only_process().load_stamp == expected
}

test "a task that hasn't loaded a program has no stamp, since it could be doing so" {
  add_to_proc(FakeTask {
    number: 7,
    flags: randomized_flag | not_loaded_flag,
    state: each('S', 'R'),
  })

  expect only_process().load_stamp is none
}

test "a zombie has its last reading and its cgroup v2, and no other details" {
  add_to_proc(FakeTask { number: 7, ticks: 30, is_zombie: true, cgroups: "4:cpu:/\n0::/work\n" })
  zombie = only_process()
  expect zombie.has_exited and zombie.reading.user_ticks == 30
  expect zombie.description.details
    == Details { command: none, cgroups: [none, copy "/work".bytes] }
}

test "a process whose main thread has ended is described by another thread" {
  add_to_proc(FakeTask { number: 7, is_zombie: true, thread_count: 2 })
  add_to_proc(FakeTask { number: 9, thread_of: 7 })
  process = only_process()
  expect not process.has_exited
  expect process.description.details is some(details) and details.command == "worker --busy".bytes
}

test "only a kernel thread's empty command line is believed" {
  is_kernel_thread = each(false, true)
  add_to_proc(FakeTask {
    number: 2,
    command: "",
    flags: if is_kernel_thread { kernel_thread_flag } else { 0 },
  })

  expect only_process().description.details is some(details)
    and (details.command is not none) == is_kernel_thread
}

test "a process that's replaced while it's being read is read again" {
  task = FakeTask { number: 7 }
  add_to_proc(task)
  begin_with_stat_of(
    each(
      FakeTask { ..task, started: 50 },
      FakeTask { ..task, name: "sh" },
      FakeTask { ..task, stack_address: 8192 },
    )
  )
  expect only_process().id.started == 100
  expect Fs.read.calls.size == 1 + 2 * 6
}

test "a process that can't be read is listed, and doesn't stop the others" {
  add_to_proc(FakeTask { number: 7 })
  add_to_proc(FakeTask { number: 8 })
  match each(0..3) {
    0 => Fs.denied = ["/proc/8/status"]
    1 => Fs.files["/proc/8/stat"] = "8 (worker) S".bytes
    else => Fs.files["/proc/8/status"] = FakeTask { number: 8, thread_of: 7 }.status().bytes
  }

  found = sample(Moment.epoch(), Request { with_details: true })
  expect found.processes.map(process => process.id.number) == [7]
  expect found.unreadable.keys() == [8]
}

test "a process or a thread that has gone since it was listed is left out" {
  add_to_proc(FakeTask { number: 7, thread_count: 2 })
  Fs.list.answer_next(:ok(["7", "8"]))
  Fs.list.answer_next(:ok(["7", "9"]))
  expect only_process().other_threads.is_empty()
}

test "a known process that isn't given is unlisted, until it's sure to have left" {
  known = [7, 8, 9, 10, 11, 12].map(number => TaskId { number, started: 100 })
  for number in [7, 8, 9, 13] { add_to_proc(FakeTask { number }) }
  Fs.denied = ["/proc/9/stat"]
  add_to_proc(FakeTask { number: 10, is_zombie: true })
  add_to_proc(FakeTask { number: 11, started: 200 })

  for_all = Request { with_details: true, known_processes: known }
  found = sample(Moment.epoch(), Request { ..for_all, given: Set.of([7]) })
  expect found.processes.map(process => process.id.number) == [7] and found.unreadable.is_empty()
  expect found.unlisted.map(process => process.number) == [8, 9, 10]
  expect sample(Moment.epoch(), for_all).unlisted.is_empty()
}

fn census_of(found: Sample) -> Census { found.census else panic("one was asked for") }

fn id(number: Int) -> TaskId { TaskId { number, started: 100 } }

// Has the next reads of /proc give these tasks' stat files.
fn answer_with(tasks: [FakeTask]) {
  for task in tasks { Fs.read.answer_next(:ok(task.stat().bytes)) }
}

test "a census has every process, listed or not, and is only taken if it's asked for" {
  add_to_proc(FakeTask { number: 7, parent: 0, reaped: Counts { user_ticks: 5 } })
  add_to_proc(FakeTask { number: 8, parent: 7, is_zombie: true })
  add_to_proc(FakeTask { number: 9, parent: 7, state: 'X' })
  request = Request { given: Set.of([7]) }
  expect sample(Moment.epoch(), request).census is none
  expect census_of(sample(Moment.epoch(), Request { ..request, with_census: true })) == Census {
    relatives: Map.of_pairs([
      (id(7), Relative { parent: 0, reaped: Counts { user_ticks: 5 } }),
      (id(8), Relative { parent: 7, reaped: Counts {}, is_ending: true }),
      (id(9), Relative { parent: 7, reaped: Counts {}, is_leaving: true }),
    ]),
  }
}

test "a process is read after its parent, even if that has a higher number or wasn't listed" {
  for (number, parent) in [(7, 9), (8, 0), (9, 8)] { add_to_proc(FakeTask { number, parent }) }
  expect look_at(each([7, 8, 9], [7, 8, 8])).relatives.keys() == [id(8), id(9), id(7)]
}

test "a census looks again if a process goes, and in the end says which were leaving" {
  tasks = [7, 8, 9, 10].map(number => FakeTask { number, parent: 0 })
  add_to_proc(tasks[0])

  // Each look finds one fewer, for as long as this lasts.
  looks = each(1..=attempts)
  for look in 0..looks {
    answer_with(tasks[..4 - look])
    for _ in 0..look * attempts { Fs.read.answer_next(:failed(:missing)) }
  }

  found = take_census([7, 8, 9, 10]).relatives.map((task, each) => (task.number, each.is_leaving))
  expect found == if looks == attempts { [(7, false), (8, true)] } else { [(7, false)] }
}

test "a process that the census missed isn't counted yet" {
  add_to_proc(FakeTask { number: 7, parent: 0 })
  Fs.read.answer_next(:ok("first\n".bytes))
  is_unreadable = each(false, true)
  if is_unreadable {
    answer_with(List.filled(2 * attempts, FakeTask { number: 7, thread_count: 0 }))
  } else {
    answer_with(List.filled(2, FakeTask { number: 7, parent: 0, started: 50 }))
  }

  found = sample(Moment.epoch(), Request { with_census: true })
  expect found.processes.is_empty() and found.unreadable.has(7) == is_unreadable
}
