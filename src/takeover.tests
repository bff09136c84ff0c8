// Has a thread load a program, or start to exit, at each point in the reading of its process.
import system { FakeDisk }
import ./books { Books }
import ./fake_proc { ChangingProc, FakeTask, Stage, exiting_flag, not_loaded_flag, randomized_flag }
import ./gaps { Gap }
import ./proc
import ./rules { Rule }

with Fs, Disk, FileInfo, FileControl = FakeDisk.new()

// A task's flags, after and before it has loaded a program.
const has_loaded = randomized_flag
const not_loaded = randomized_flag | not_loaded_flag

// Takes a sample, and returns the total of voluntary switches.
fn see(edit kept: Books, stages: [Stage]) -> Int {
  with Fs = ChangingProc { stages } {
    rule_list: List<Rule> = [Rule { service: "all" }]
    kept.enter(proc.sample(Moment.epoch(), kept.request(rule_list)), rule_list)
    expect stages.size > 1 or Fs.calls_made < calls_to_try
  }

  kept.ledger.total("all").voluntary_switches
}

const calls_to_try = 16

test "a thread that takes over while its process is being read is counted once" {
  main = FakeTask {
    number: 7,
    switches: each(10, 5000),
    faults: 900,
    others_faults: 10,
    thread_count: 3,
    flags: has_loaded,
    stack_address: 0,
  }

  (loader_number, other_number) = each((8, 9), (9, 8))
  loader = FakeTask {
    ..main,
    number: loader_number,
    thread_of: 7,
    switches: 1000,
    faults: 5,
    others_faults: 0,
  }

  other = FakeTask { ..loader, number: other_number, switches: 20 }
  running = Stage { from_call: 0, tasks: [main, loader, other] }

  // Linux swaps the two threads' numbers, and then lets go of the old main thread.
  loaded = FakeTask { ..main, switches: 1005, faults: 2000, others_faults: 905, thread_count: 1 }
  swapped: List<FakeTask> = [
    FakeTask { ..loaded, thread_count: 2 },
    FakeTask { ..loader, switches: main.switches, state: 'X' },
  ]

  was_seen = each(false, true)
  swapped_at = each(0..calls_to_try)
  for loaded_at in swapped_at..=calls_to_try {
    var kept = Books.new()
    if was_seen { _ = see(edit kept, [running]) }
    _ = see(edit kept, [
      running,
      Stage { from_call: swapped_at, tasks: swapped },
      Stage { from_call: loaded_at, tasks: [loaded] },
    ])

    total = see(edit kept, [Stage { from_call: 0, tasks: [FakeTask { ..loaded, switches: 1007 }] }])

    // The other two are only left out if they ended before any sample had them.
    ended = total - 1007
    expect ended == main.switches + 20 or (not was_seen and ended == 0)
  }
}

test "a thread that has taken over, and still has the old program's stack, is counted once" {
  main = FakeTask { number: 7, switches: 10, thread_count: 2, flags: each(has_loaded, not_loaded) }
  loader = FakeTask { ..main, number: 9, thread_of: 7, switches: 1000, flags: not_loaded }
  loading = FakeTask { number: 7, switches: 1005, flags: not_loaded, state: each('R', 'D', 'S') }
  loaded = FakeTask { number: 7, switches: 1007, flags: has_loaded, stack_address: 8192 }

  var kept = Books.new()
  expect see(edit kept, [Stage { from_call: 0, tasks: [main, loader] }]) == 1010
  expect see(edit kept, [Stage { from_call: 0, tasks: [loading] }]) == 1015
  expect see(edit kept, [Stage { from_call: 0, tasks: [loaded] }]) == 1017
}

// A stage may be over within a few calls to /proc, or last for several samples.
type Calls = Int where 0 <= it <= 150

const calls_per_sample = 50

test "a thread that loads a program is counted once, whatever state each stage is seen in" (
  stages: [(Calls, u8); 4],
  was_forked: Bool,
  is_stack_hidden: Bool,
  is_main_ahead: Bool,
) {
  main = FakeTask {
    number: 7,
    switches: if is_main_ahead { 5000 } else { 10 },
    faults: 900,
    others_faults: 5,
    thread_count: 2,
    flags: if was_forked { not_loaded } else { has_loaded },
    stack_address: if is_stack_hidden { 0 } else { 4096 },
  }

  loader = FakeTask {
    ..main,
    number: 9,
    thread_of: 7,
    switches: 1000,
    faults: 5,
    others_faults: 0,
    flags: not_loaded,
  }

  in_charge = FakeTask {
    ..loader,
    number: 7,
    thread_of: none,
    switches: 1005,
    others_faults: 900,
    thread_count: 1,
  }

  views: [List<FakeTask>; 4] = [
    [
      FakeTask { ..in_charge, thread_count: 2 },
      FakeTask { ..loader, switches: main.switches, state: 'X' },
    ],
    [in_charge],
    [FakeTask { ..in_charge, stack_address: 0 }],
    [FakeTask { ..in_charge, flags: has_loaded, stack_address: main.stack_address * 2 }],
  ]

  running = Stage { from_call: 0, tasks: [main, loader] }
  var timeline: List<Stage> = [running], begins = 0
  for at, (delay, state) in stages {
    var tasks = copy views[at]
    tasks[0].state = ['R', 'S', 'D', 'T', 't', 'I'][state % 6]
    begins += delay
    timeline.push(Stage { from_call: begins, tasks })
  }

  var kept = Books.new(), total = see(edit kept, [running])
  for elapsed in 0..=begins + calls_per_sample by calls_per_sample {
    total =
      see(edit kept, timeline.map(stage => Stage { ..stage, from_call: stage.from_call - elapsed }))
  }

  expect total == main.switches + 1005
}

// Takes a sample for rules that go by the cgroup, and returns how many calls that took.
fn see_cgroups(edit kept: Books, stages: [Stage]) -> Int {
  with Fs = ChangingProc { stages } {
    rule_list: List<Rule> = [Rule { service: "web", cgroup: "/web" }, Rule { service: "other" }]
    kept.enter(proc.sample(Moment.epoch(), kept.request(rule_list)), rule_list)
    Fs.calls_made
  }
}

// A process in /web under cgroup v1, which shows "/" for each thread that has started to exit.
fn web_process(ticks: Int, has_main_ended: Bool, is_exiting: Bool) -> List<FakeTask> {
  last = FakeTask {
    number: 7,
    ticks,
    flags: if is_exiting { exiting_flag } else { 0 },
    cgroups: if is_exiting { "4:cpu:/\n" } else { "4:cpu:/web\n" },
  }

  if not has_main_ended { return [last] }
  [
    FakeTask { ..last, is_zombie: true, thread_count: 2, cgroups: "4:cpu:/\n" },
    FakeTask { ..last, number: 9, thread_of: 7 },
  ]
}

test "the / that cgroup v1 shows for an exiting thread never passes for its cgroup" {
  (has_main_ended, was_seen) = (each(true, false), each(true, false))
  var before = Books.new()
  if was_seen {
    _ = see_cgroups(edit before, [
      Stage { from_call: 0, tasks: web_process(100, has_main_ended, is_exiting: false) },
    ])
  }

  running = Stage { from_call: 0, tasks: web_process(150, has_main_ended, is_exiting: false) }
  exiting = web_process(150, has_main_ended, is_exiting: true)
  var undisturbed = copy before
  for exits_at in 0..=see_cgroups(edit undisturbed, [running]) {
    var kept = copy before
    _ = see_cgroups(edit kept, [running, Stage { from_call: exits_at, tasks: exiting }])
    ticks = ["web", "other"].map(service => kept.ledger.total(service).user_ticks)
    guesses = kept.gaps.count(Gap { service: none, reason: :service_unsure })

    // Only a process that has no earlier service can be put in the wrong one, and that's noted.
    expect ticks == if was_seen or guesses == 0 { [150, 0] } else { [0, 150] }
    if exits_at == 0 { expect guesses == 1 }
  }
}
