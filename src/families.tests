// These tests sample a pretend /proc. Times are in ticks, of 0.01 s each.
import system { FakeDisk }
import ./fake_kernel { Ending, Kernel, Watcher }
import ./fake_proc { FakeTask, Stage }
import ./rules { Rule, ServiceName }
import ./samples { Sample }

with Fs, Disk, FileInfo, FileControl = FakeDisk.new()

const runner_rule = Rule { service: "runner", name: "runner", children: "jobs" }
const usual_rules: List<Rule> = [runner_rule, Rule { service: "jobs", name: "job" }]

const runner = 13
const shell = 15
const job = 20

// A runner, which has been sampled once.
fn with_runner(rule_list: [Rule] = usual_rules) -> (Kernel, Watcher) {
  var kernel = Kernel.new(), watcher = Watcher { rules: rule_list }
  kernel.start(runner, "runner")
  watcher.see(kernel)
  (kernel, watcher)
}

fn after_fifty_jobs(rule_list: [Rule]) -> Watcher {
  var (kernel, watcher) = with_runner(rule_list)
  for _ in 0..50 { kernel.run_job(runner, 2) }
  for _ in 0..2 { watcher.see(kernel) }
  watcher
}

test "jobs that no sample saw give their time and faults, but no switches" {
  watcher = after_fifty_jobs(usual_rules)
  expect watcher.books.ledger.total("jobs") == Counts { user_ticks: 100, minor_faults: 5000 }
  expect watcher.books.ledger.total("runner").is_zero() and watcher.books.gaps.notes.is_empty()
}

test "only the first matching rule can name the children's service, which may be its own" {
  behind = after_fifty_jobs([Rule { service: "first", name: "runner" }] + usual_rules)
  expect behind.ticks("jobs") == 0 and behind.ticks("first") == 0
  expect after_fifty_jobs([Rule { service: "ci", name: "runner", children: "ci" }]).ticks("ci")
    == 100
}

test "what was counted stays where it is, and the rest goes to the children's service" {
  var (kernel, watcher) = with_runner([runner_rule, Rule { service: "db", name: "db" }])
  for (number, name, ticks) in [(20, "db", 100), (21, "cc", 200)] {
    kernel.start(number, name, runner)
    kernel.work(number, ticks)
  }

  watcher.see(kernel)
  kernel.finish(20, 50)
  kernel.finish(21, 25)
  watcher.see(kernel)
  expect watcher.ticks("db") == 100 and watcher.ticks("jobs") == 275
}

test "a child that was in a service for a while gives all that it used outside it" {
  var (kernel, watcher) = with_runner([runner_rule, Rule { service: "db", name: "db" }])
  kernel.start(job, "sh", runner)
  for (name, ticks) in [("sh", 1), ("db", 20), ("cc", 300)] {
    kernel.tasks[job].name = name
    kernel.work(job, ticks)
    watcher.see(kernel)
  }

  kernel.finish(job, 4000)
  watcher.see(kernel)
  expect watcher.ticks("db") == 20 and watcher.ticks("jobs") == 4301
}

// Starts a shell and its job under `parent`, and samples the job at 100.
fn start_in_shell(edit kernel: Kernel, edit watcher: Watcher, parent: Int = runner) {
  kernel.start(shell, "sh", parent)
  kernel.start(job, "job", shell)
  kernel.work(job, 100)
  watcher.see(kernel)
}

test "a shell that reaps its job and is then reaped is exact, whichever of them are listed" {
  var (kernel, watcher) = with_runner()
  watcher.listed = each<List<Int>?>(none, [runner, job], [runner])
  start_in_shell(edit kernel, edit watcher)
  kernel.finish(job, 40)
  if each(false, true) { watcher.see(kernel) }
  kernel.finish(shell, 10)
  watcher.see(kernel)
  expect watcher.ticks("jobs") == 150 and watcher.services_with(:children_unsure) == []
}

test "a job that's reaped at any point in a sample is counted once" {
  (number, in_shell) = (each(11, 20), each(false, true))
  var (kernel, before) = with_runner()
  if in_shell { kernel.start(shell, "sh", runner) }
  kernel.start(number, "job", if in_shell { shell } else { runner })
  kernel.work(number, 100)
  before.see(kernel)

  running = kernel.stage()
  kernel.work(number, 30)
  kernel.collect(number)
  dead = kernel.stage()
  kernel.remove(number)
  if in_shell { kernel.finish(shell) }

  var undisturbed = copy before
  lingers = each(0, 1, 1000)
  for at in 0..=undisturbed.see_stages([running]) {
    var watcher = copy before
    _ = watcher.see_stages([running, Stage { ..dead, from_call: at }, kernel.stage(at + lingers)])
    expect watcher.ticks("jobs") is 100 | 130
    for _ in 0..2 {
      watcher.see(kernel)
      expect watcher.ticks("jobs") == 130 and watcher.services_with(:children_unsure) == []
    }
  }
}

test "a job that's reaped during a sample doesn't hold up what was reaped before it" {
  var (kernel, before) = with_runner()
  kernel.start(job, "job", runner)
  kernel.work(job, 1000)
  before.see(kernel)
  kernel.run_job(runner, 7)
  running = kernel.stage()
  kernel.finish(job)

  var undisturbed = copy before
  for at in 0..=undisturbed.see_stages([running]) {
    var watcher = copy before
    _ = watcher.see_stages([running, kernel.stage(at)])
    expect watcher.ticks("jobs") == 1007
  }
}

test "what's reaped before the parent is seen, or while it's unlisted, counts when it's read" {
  var kernel = Kernel.new(), watcher = Watcher { rules: usual_rules, listed: [job] }
  kernel.start(runner, "runner")
  kernel.run_job(runner, 5)
  if each(false, true) { watcher.listed = [runner, job] }
  watcher.see(kernel)

  watcher.listed = [job]
  before = watcher.ticks("jobs")
  kernel.run_job(runner, 30)
  watcher.see(kernel)
  expect watcher.ticks("jobs") == before
  watcher.listed = [runner]
  watcher.see(kernel)
  expect watcher.ticks("jobs") == 35
}

test "what's reaped under a rule with no children waits until the parent is reaped" {
  var (kernel, watcher) =
    with_runner(usual_rules + [Rule { service: "ci", name: "make", children: "ci" }])
  kernel.start(shell, "sh", runner)
  kernel.run_job(shell, 100)
  watcher.see(kernel)
  kernel.run_job(shell, 20)
  kernel.tasks[shell].name = "make"
  watcher.see(kernel)
  expect watcher.ticks("ci") == 20 and watcher.ticks("jobs") == 0

  kernel.run_job(shell, 3)
  kernel.finish(shell)
  watcher.see(kernel)
  expect watcher.ticks("ci") == 20 and watcher.ticks("jobs") == 103
}

const setup_rule = Rule { service: "web", name: "setup", children: "prep" }
const server_rule = Rule { service: "web", name: "server" }

// A start script that was sampled, and has reaped a job of 50 since.
fn with_start_script(rule_list: [Rule]) -> (Kernel, Watcher) {
  var kernel = Kernel.new(), watcher = Watcher { rules: rule_list }
  kernel.start(shell, "setup")
  watcher.see(kernel)
  kernel.run_job(shell, 50)
  (kernel, watcher)
}

test "what a script reaps just before it loads another program is noted on both sides" {
  (later_rules, requests) = each<(List<Rule>, Int)>(
    ([server_rule], 0),
    ([Rule { ..server_rule, service: "db" }], 0),
    ([], 0),
    ([Rule { ..server_rule, children: "requests" }], 50),
  )

  var (kernel, watcher) = with_start_script([setup_rule] + later_rules)
  kernel.tasks[shell].name = "server"
  for _ in 0..2 { watcher.see(kernel) }
  expect watcher.ticks("prep") == 0 and watcher.note_count("prep", :children_unsure) == 1
  expect watcher.ticks("requests") == requests
    and watcher.note_count("requests", :children_unsure) == if requests > 0 { 1 } else { 0 }
}

test "an ancestor that gets what a script reaped before it loaded a program has no note" {
  var (kernel, watcher) = with_runner([runner_rule, setup_rule, server_rule])
  kernel.start(shell, "setup", runner)
  watcher.see(kernel)
  kernel.run_job(shell, 50)
  kernel.tasks[shell].name = "server"
  for _ in 0..2 { watcher.see(kernel) }
  expect watcher.books.ledger.total("prep").is_zero()
    and watcher.books.ledger.total("jobs").is_zero()

  kernel.finish(shell)
  for _ in 0..2 { watcher.see(kernel) }
  expect watcher.books.ledger.total("jobs") == Counts { user_ticks: 50, minor_faults: 2500 }
  expect watcher.books.ledger.total("prep").is_zero()
  expect watcher.note_count("jobs", :children_unsure) == 0
    and watcher.note_count("prep", :children_unsure) == 1
}

test "a script that loads a program is noted even if all that it reaped was deducted on a guess" {
  rule_list = [setup_rule, server_rule, Rule { service: "workers", name: "worker" }]
  var kernel = Kernel.new(), watcher = Watcher { rules: rule_list }
  (script, worker) = (10, 20)
  kernel.start(script, "setup")
  kernel.start(shell, "sh", script)
  kernel.start(worker, "worker", shell)
  kernel.work(worker, 100)
  watcher.see(kernel)

  kernel.finish(shell, orphans_to: 1)
  kernel.finish(worker)
  kernel.run_job(script, 50)
  kernel.tasks[script].name = "server"
  for _ in 0..2 { watcher.see(kernel) }
  expect watcher.books.ledger.total("workers")
    == Counts { user_ticks: 100, minor_faults: 5000, voluntary_switches: 100 }
  expect watcher.books.ledger.total("prep").is_zero()
    and watcher.note_count("prep", :children_unsure) == 1
}

test "a load leaves no doubt if both rules have the same `children`, or a sample came first" {
  children = each<Text?>("prep", none)
  var (kernel, watcher) = with_start_script([setup_rule, Rule { ..server_rule, children }])
  if children is none {
    for _ in 0..2 { watcher.see(kernel) }
  }

  kernel.tasks[shell].name = "server"
  for _ in 0..2 { watcher.see(kernel) }
  expect watcher.ticks("prep") == 50 and watcher.services_with(:children_unsure) == []
}

test "a script that has reaped nothing uncounted leaves no doubt when it loads a program" {
  var kernel = Kernel.new(), watcher = Watcher { rules: usual_rules + [setup_rule] }
  kernel.start(shell, "setup")
  kernel.start(job, "job", shell)
  kernel.work(job, 50)
  watcher.see(kernel)
  if each(false, true) { kernel.finish(job) }
  kernel.tasks[shell].name = "runner"
  watcher.see(kernel)
  expect watcher.ticks("jobs") == 50 and watcher.services_with(:children_unsure) == []
}

test "new rules decide who gets what was reaped since the last sample, with no note" {
  var (kernel, watcher) = with_start_script([
    runner_rule,
    Rule { ..setup_rule, children: each<ServiceName?>("prep", none) },
  ])
  watcher.rules = [Rule { ..setup_rule, children: "requests" }]
  watcher.see(kernel)
  expect watcher.ticks("requests") == 50 and watcher.services_with(:children_unsure) == []
}

test "a change of `children` service by user, command line or cgroup is noted, as one by name is" {
  var (kernel, watcher) =
    with_start_script([Rule { ..setup_rule, user: 33, command: "worker *", cgroup: "/work" }])
  edit script = kernel.tasks[shell]
  match each(0..3) {
    0 => script.user = 34
    1 => script.command = "server\0"
    else => script.cgroups = "0::/other\n"
  }

  watcher.see(kernel)
  expect watcher.ticks("prep") == 0 and watcher.services_with(:children_unsure) == ["prep"]
}

test "a past that's left out as joined_late stays out, with what was reaped in it" {
  var (kernel, watcher) = with_runner()
  (name, expected, notes) = each(("job", 4, 1), ("runner", 4, 1), ("sh", 234, 0))
  kernel.start(shell, name, runner)
  kernel.work(shell, 200)
  kernel.run_job(shell, 30)
  kernel.start(job, "cc")
  watcher.listed = [runner, job]
  watcher.see(kernel)
  kernel.finish(job)
  watcher.see(kernel)

  watcher.listed = [runner, shell]
  watcher.see(kernel)
  kernel.finish(shell, 4)
  watcher.see(kernel)
  expect watcher.ticks("jobs") == expected and watcher.services_with(:joined_late).size == notes
}

test "a job or a runner that can't be read for a while is counted once" {
  var (kernel, watcher) = with_runner()
  start_in_shell(edit kernel, edit watcher)
  kernel.finish(job, 40)
  var before = copy kernel
  kernel.finish(shell, 10)

  // The shell's folder is still there in the first case, though it has been reaped.
  var garbled = copy kernel
  unreadable = each(shell, runner)
  garbled.tasks[unreadable] = FakeTask { ..before.tasks[unreadable], thread_count: 0 }
  for _ in 0..2 { watcher.see(garbled) }
  expect watcher.ticks("jobs") == if unreadable == shell { 150 } else { 100 }
  watcher.see(kernel)
  expect watcher.ticks("jobs") == 150
}

test "after a reboot, all that a parent has reaped is new" {
  var (kernel, watcher) = with_runner()
  kernel.run_job(runner, 30)
  watcher.see(kernel)
  watcher.books.enter(
    Sample { boot: "other", time: Moment.epoch(), census: Census {} },
    usual_rules,
  )
  watcher.see(kernel)
  expect watcher.ticks("jobs") == 60
}

test "the books don't grow as workers come and go" {
  var (kernel, watcher) = with_runner()
  for _ in 0..5 {
    start_in_shell(edit kernel, edit watcher)
    kernel.finish(job)
    kernel.finish(shell)
    watcher.see(kernel)
    expect watcher.books.families?.members.size == 2 and watcher.books.ledger.marks.size == 2
  }
}

const rules_without_children: List<Rule> = [
  Rule { service: "runner", name: "runner" },
  Rule { service: "jobs", name: "job" },
]

test "what even an unlisted shell reaped before `children` was added stays out" {
  var (kernel, watcher) = with_runner(each(usual_rules, rules_without_children))
  watcher.listed = [runner, job]
  watcher.rules = rules_without_children
  start_in_shell(edit kernel, edit watcher)
  expect watcher.books.families is none
  kernel.finish(job, 40)
  kernel.run_job(runner, 500)

  watcher.rules = usual_rules
  is_unreadable = each(false, true)
  var at_first = copy kernel
  if is_unreadable { at_first.tasks[shell].thread_count = 0 }
  for view in [at_first, at_first, kernel] { watcher.see(view) }
  kernel.run_job(shell, 3)
  kernel.finish(shell, 10)
  watcher.see(kernel)
  expect watcher.ticks("jobs") == 113
    and watcher.services_with(:children_unsure).has("jobs") == is_unreadable
}

test "a job that's reaped at any point in the first sample with `children` isn't counted again" {
  var (kernel, before) = with_runner(rules_without_children)
  start_in_shell(edit kernel, edit before)
  if each(false, true) { kernel.finish(job) }
  running = kernel.stage()
  if kernel.tasks.has(job) { kernel.finish(job) }
  kernel.finish(shell)

  before.rules = usual_rules
  var undisturbed = copy before
  for at in 0..=undisturbed.see_stages([running]) {
    var watcher = copy before, later = copy kernel
    _ = watcher.see_stages([running, kernel.stage(at)])
    later.run_job(runner, 7)
    watcher.see(later)
    expect watcher.ticks("jobs") == 107
  }
}

test "a process that older books may have counted in another service is left out, with a note" {
  var (kernel, watcher) = with_runner(rules_without_children)
  kernel.start(job, "job", runner)
  kernel.work(job, 100)
  watcher.see(kernel)
  kernel.tasks[job].name = "cc"
  kernel.work(job, 20)
  watcher.see(kernel)

  watcher.rules = usual_rules
  watcher.see(kernel)
  kernel.finish(job, 3)
  watcher.see(kernel)
  expect watcher.ticks("jobs") == 103 and watcher.services_with(:children_unsure) == ["jobs"]
}

test "use from before a process joined its service is left out and noted, if `children` came later" {
  had_children = each(false, true)
  rule_list = [runner_rule, server_rule]
  var (kernel, watcher) = with_runner(rule_list)
  if not had_children { watcher.rules[0].children = none }
  kernel.start(job, "sh", runner)
  for (name, ticks) in [("sh", 70), ("server", 0), ("server", 30)] {
    kernel.tasks[job].name = name
    kernel.work(job, ticks)
    watcher.see(kernel)
  }

  watcher.rules = rule_list
  watcher.see(kernel)
  kernel.finish(job)
  for _ in 0..2 { watcher.see(kernel) }
  expect watcher.ticks("web") == 30
  expect (watcher.ticks("jobs"), watcher.note_count("jobs", :children_unsure))
    == if had_children { (70, 0) } else { (0, 1) }
}

test "a move between other services casts no doubt on what older books counted" {
  var (kernel, watcher) = with_runner(rules_without_children + [server_rule])
  start_in_shell(edit kernel, edit watcher)
  kernel.tasks[shell].name = "server"
  watcher.see(kernel)

  watcher.rules = usual_rules + [server_rule]
  watcher.see(kernel)
  kernel.finish(job, 3)
  kernel.finish(shell)
  watcher.see(kernel)
  expect watcher.ticks("jobs") == 103 and watcher.services_with(:children_unsure) == []
}

test "a runner that older books had in no service casts no doubt on its children" {
  var (kernel, watcher) = with_runner([Rule { service: "jobs", name: "job" }])
  kernel.work(runner, 5)
  kernel.start(job, "sh", runner)
  watcher.see(kernel)
  kernel.tasks[job].name = "job"
  watcher.see(kernel)

  watcher.rules = usual_rules
  watcher.see(kernel)
  kernel.finish(job, 3)
  watcher.see(kernel)
  expect watcher.ticks("jobs") == 3 and watcher.services_with(:children_unsure) == []
}

test "older books leave out what was reaped, even if the machine has restarted since" {
  var kernel = Kernel.new(), watcher = Watcher { rules: usual_rules }
  watcher.books.enter(Sample { boot: "other", time: Moment.epoch() }, rules_without_children)
  kernel.start(runner, "runner")
  kernel.run_job(runner, 30)
  watcher.see(kernel)
  expect watcher.ticks("jobs") == 0
}

const boss = 5

// A boss above the runner, whose shell has a job that has been sampled at 100.
fn with_boss(boss_rule: Rule) -> (Kernel, Watcher) {
  var kernel = Kernel.new(), watcher = Watcher { rules: usual_rules + [boss_rule] }
  kernel.start(boss, "boss")
  kernel.start(runner, "runner", boss)
  start_in_shell(edit kernel, edit watcher)
  (kernel, watcher)
}

const strays_rule = Rule { service: "boss", name: "boss", children: "strays" }

test "an orphan that a higher ancestor reaps isn't counted again, and the doubt is noted" {
  var (kernel, watcher) = with_boss(strays_rule)
  (other_work, expected) = each((0, 100), (200, 210))
  kernel.run_job(runner, other_work)
  kernel.finish(shell, 10, orphans_to: boss)
  kernel.finish(job, 50)
  watcher.see(kernel)
  expect watcher.ticks("jobs") == expected and watcher.ticks("strays") == 50
  expect watcher.services_with(:children_unsure) == ["jobs", "strays"]

  // The doubt costs nothing after that interval.
  kernel.run_job(runner, 7)
  watcher.see(kernel)
  expect watcher.ticks("jobs") == expected + 7
}

test "an orphan that shows the same numbers as a shell that reaped its job gets no note" {
  var (kernel, watcher) = with_boss(Rule { service: "boss", name: "boss", children: "jobs" })
  if each(true, false) {
    kernel.finish(shell, 10, orphans_to: boss)
    kernel.finish(job, 50)
    kernel.run_job(runner, 200)
  } else {
    kernel.finish(job, 50)
    kernel.finish(shell, 10)
    kernel.run_job(runner, 50)
    kernel.run_job(boss, 150)
  }

  watcher.see(kernel)
  expect watcher.ticks("jobs") == 360 and watcher.services_with(:children_unsure) == []
}

test "an orphan that process 1 reaps, or a job that's discarded as its shell ends, gets no note" {
  var (kernel, watcher) = with_runner()
  start_in_shell(edit kernel, edit watcher)
  is_discarded = each(false, true)
  if is_discarded { kernel.remove(job) }
  kernel.finish(shell)
  if not is_discarded { kernel.finish(job) }
  kernel.run_job(runner, 200)
  watcher.see(kernel)
  expect watcher.ticks("jobs") == 200 and watcher.services_with(:children_unsure) == []
}

test "an orphan that was sampled under its new parent leaves no doubt" {
  var (kernel, watcher) = with_boss(strays_rule)
  kernel.finish(shell, 10, orphans_to: boss)
  watcher.see(kernel)
  kernel.finish(job, 50)
  watcher.see(kernel)
  expect watcher.ticks("jobs") == 110 and watcher.ticks("strays") == 50
  expect watcher.services_with(:children_unsure) == []
}

test "a zombie's child may have been reaped as an orphan" {
  var (kernel, watcher) = with_boss(strays_rule)
  kernel.exit(shell, orphans_to: boss)
  kernel.finish(job, 50)
  watcher.see(kernel)
  expect watcher.ticks("jobs") == 100 and watcher.ticks("strays") == 50
}

test "an orphan isn't counted again while its parent is still ending, however long that takes" {
  var (kernel, watcher) = with_runner([runner_rule, Rule { service: "workers", name: "job" }])
  start_in_shell(edit kernel, edit watcher)
  kernel.exit(shell, orphans_to: runner, ending: each(Ending.all))
  kernel.finish(job)
  for sample in 0..4 {
    if sample == 2 { kernel.finish(shell) }
    watcher.see(kernel)
    expect watcher.books.ledger.total("jobs").is_zero() and watcher.ticks("workers") == 100
  }
}

test "a job that was unreadable when its parent went may have been reaped as an orphan" {
  var (kernel, watcher) = with_boss(strays_rule)
  kernel.finish(shell, orphans_to: boss)
  kernel.tasks[job].thread_count = 0
  watcher.see(kernel)
  kernel.finish(job, 50)
  watcher.see(kernel)
  expect watcher.ticks("jobs") == 100 and watcher.ticks("strays") == 50
}

test "a parent that outlives its main thread leaves no doubt about who reaped its child" {
  var (kernel, watcher) = with_boss(strays_rule)
  kernel.leave_thread(runner)
  kernel.finish(job)
  watcher.see(kernel)
  kernel.finish(shell, 10)
  kernel.run_job(boss, 500)
  watcher.see(kernel)
  expect watcher.ticks("jobs") == 110 and watcher.ticks("strays") == 500
  expect watcher.services_with(:children_unsure) == []
}

test "an orphan isn't counted again if an ancestor is unreadable when it goes" {
  var (kernel, watcher) = with_boss(strays_rule)
  kernel.finish(shell, orphans_to: boss)
  kernel.finish(job, 50)
  var garbled = copy kernel
  garbled.tasks[each(runner, boss)].thread_count = 0
  for view in [garbled, garbled, kernel] { watcher.see(view) }
  expect watcher.ticks("jobs") == 100 and watcher.ticks("strays") == 50
}

test "an orphan that leaves the runner's family costs it one interval at most, with a note" {
  var (kernel, watcher) = with_runner()
  start_in_shell(edit kernel, edit watcher)
  kernel.finish(shell, 10)
  kernel.finish(job, 50)
  watcher.see(kernel)
  kernel.run_job(runner, 7)
  watcher.see(kernel)
  expect watcher.ticks("jobs") == 107 and watcher.services_with(:children_unsure) == ["jobs"]
}

test "a shell that reaps its job is exact under a busy ancestor that feeds no other service" {
  (children, expected) = each<(Text?, Int)>((none, 150), ("jobs", 650))
  var (kernel, watcher) = with_boss(Rule { ..strays_rule, children })
  for busy in [1, boss] { kernel.run_job(busy, 500) }
  kernel.finish(job, 40)
  kernel.finish(shell, 10)
  watcher.see(kernel)
  expect watcher.ticks("jobs") == expected and watcher.services_with(:children_unsure) == []
}

test "a shell that reaps its job is exact behind a wrapper that lives on" {
  var (kernel, watcher) = with_runner()
  kernel.start(12, "make", runner)
  start_in_shell(edit kernel, edit watcher, parent: 12)
  kernel.run_job(runner, 200)
  kernel.finish(job, 40)
  kernel.finish(shell, 10)
  watcher.see(kernel)
  expect watcher.ticks("jobs") == 300
  kernel.finish(12, 3)
  watcher.see(kernel)
  expect watcher.ticks("jobs") == 353 and watcher.services_with(:children_unsure) == []
}

test "a runner that's reaped leaves what it hadn't been credited for to its own parent" {
  var (kernel, watcher) = with_boss(strays_rule)
  kernel.finish(job, 40)
  kernel.finish(shell, 10)
  watcher.see(kernel)
  kernel.run_job(runner, 7)
  kernel.finish(runner, 1)
  watcher.see(kernel)
  expect watcher.ticks("jobs") == 150 and watcher.ticks("strays") == 8
  expect watcher.services_with(:children_unsure) == []
}

test "a parent that ignores SIGCHLD passes nothing on, and costs later jobs nothing" {
  var (kernel, watcher) = with_runner()
  start_in_shell(edit kernel, edit watcher)
  kernel.tasks[shell].ignores_children = true
  kernel.remove(job)
  watcher.see(kernel)
  kernel.run_job(runner, 200)
  kernel.finish(shell, 10)
  watcher.see(kernel)
  expect watcher.ticks("jobs") == 310 and watcher.services_with(:children_unsure) == []
}

test "use that's left out for a job which may have been discarded is noted" {
  var (kernel, watcher) = with_runner()
  start_in_shell(edit kernel, edit watcher)

  // SA_NOCLDWAIT discards children too, and /proc doesn't show it.
  kernel.tasks[shell].ignores_children = each(false, true)
  watcher.see(kernel)
  kernel.remove(job)
  if not kernel.tasks[shell].ignores_children { watcher.see(kernel) }
  kernel.run_job(each(runner, shell), 200)
  if each(false, true) and not kernel.tasks[shell].reaped.is_zero() { watcher.see(kernel) }
  kernel.finish(shell, 10)
  watcher.see(kernel)
  expect watcher.ticks("jobs") == 210 and watcher.services_with(:children_unsure) == ["jobs"]
}

test "a job that drops out of sight before it's reaped isn't counted again" {
  var (kernel, watcher) = with_runner()
  kernel.start(job, "job", runner)
  kernel.work(job, 100)
  watcher.see(kernel)
  var hidden = copy kernel
  hidden.remove(job)
  for _ in 0..3 { watcher.see(hidden) }
  kernel.finish(job, 50)
  watcher.see(kernel)
  expect watcher.ticks("jobs") == 150
}

test "a job under a shell that's never readable isn't counted again" {
  var (kernel, watcher) = with_runner()
  kernel.start(shell, "sh", runner)
  kernel.start(job, "job", shell)
  kernel.work(job, 100)
  kernel.tasks[shell].thread_count = 0
  is_invisible = each(false, true)
  for _ in 0..2 {
    var view = copy kernel
    if is_invisible { view.remove(shell) }
    watcher.see(view)
    if kernel.tasks.has(job) { kernel.finish(job, 40) }
  }

  kernel.finish(shell, 10)
  watcher.see(kernel)
  expect watcher.ticks("jobs") == 150
}

test "a job that's unreadable from when `children` is added isn't counted again" {
  var (kernel, watcher) = with_runner(rules_without_children)
  kernel.start(job, "job", runner)
  kernel.work(job, 100)
  watcher.see(kernel)
  kernel.tasks[job].thread_count = 0
  watcher.rules = usual_rules
  watcher.see(kernel)
  kernel.finish(job, 75)
  watcher.see(kernel)
  expect watcher.ticks("jobs") == 175
}

test "a shell that came into a container from outside leaves its orphans to process 1" {
  var kernel = Kernel.new(), watcher = Watcher { rules: usual_rules }
  kernel.tasks[1].name = "runner"
  start_in_shell(edit kernel, edit watcher, parent: 0)
  is_orphaned = each(true, false)
  if is_orphaned { kernel.exit(shell) }
  kernel.finish(job, 50)
  kernel.remove(shell)
  kernel.run_job(1, 200)
  watcher.see(kernel)
  expect watcher.ticks("jobs") == if is_orphaned { 350 } else { 200 }
  expect watcher.services_with(:children_unsure) == ["jobs"]
}

test "an orphan that a container's first process reaps isn't counted again, seen from outside" {
  var (kernel, watcher) = with_runner()
  kernel.tasks[runner].leads_container = true
  start_in_shell(edit kernel, edit watcher, parent: 1)
  is_orphaned = each(true, false)
  if is_orphaned { kernel.exit(shell, orphans_to: runner) }
  kernel.finish(job, 50)
  kernel.finish(shell)
  kernel.run_job(runner, 200)
  watcher.see(kernel)
  expect watcher.ticks("jobs") == if is_orphaned { 350 } else { 300 }
  expect watcher.services_with(:children_unsure).has("jobs") == is_orphaned
}

test "a job that came in from outside, or is under an unseen process 1, costs the runner nothing" {
  var (kernel, watcher) = with_runner()
  parent = each(0, 1)
  if parent == 0 { kernel.tasks[1].name = "runner" } else { kernel.remove(1) }
  kernel.start(job, "job", parent)
  kernel.work(job, 100)
  watcher.see(kernel)
  kernel.remove(job)
  kernel.run_job(if parent == 0 { 1 } else { runner }, 200)
  watcher.see(kernel)
  expect watcher.ticks("jobs") == 300 and watcher.services_with(:children_unsure) == []
}

test "what a runner reaps just before it exits is counted or noted, at whatever point that is" {
  var (kernel, before) = with_runner()
  running = kernel.stage()
  kernel.run_job(runner, 7)
  kernel.exit(runner)
  zombie = kernel.stage()
  kernel.finish(runner)

  var undisturbed = copy before
  for at in 0..=undisturbed.see_stages([running]) {
    var watcher = copy before
    _ = watcher.see_stages([running, Stage { ..zombie, from_call: at }])
    watcher.see(kernel)
    notes = watcher.services_with(:children_unsure) + watcher.services_with(:worker_departed)
    expect watcher.ticks("jobs") == 7 or not notes.is_empty()
    if at == 0 { expect watcher.ticks("jobs") == 7 and notes.is_empty() }
  }
}

test "what a runner reaps just before it exits needs no note if another runner reaps it in turn" {
  var (kernel, before) = with_runner()
  kernel.start(shell, "runner", runner)
  before.see(kernel)
  running = kernel.stage()
  kernel.run_job(shell, 7)
  kernel.exit(shell)
  zombie = kernel.stage()
  kernel.finish(shell)

  var undisturbed = copy before
  for at in 0..=undisturbed.see_stages([running]) {
    var watcher = copy before
    _ = watcher.see_stages([running, Stage { ..zombie, from_call: at }])
    watcher.see(kernel)
    expect watcher.ticks("jobs") == 7 and watcher.services_with(:children_unsure) == []
  }
}

test "a zombie keeps its children's service, which is noted as a guess" {
  rule_list =
    ["a", "b"].map(pool => Rule { service: "runner", command: "run {pool}", children: "{pool}" })
  var kernel = Kernel.new(), watcher = Watcher { rules: rule_list + [Rule { service: "runner" }] }
  kernel.start(runner, "runner")
  pool = each("a", "b", "c")
  kernel.tasks[runner].command = "run\0{pool}\0"
  watcher.see(kernel)
  kernel.run_job(runner, 7)
  kernel.exit(runner)
  watcher.see(kernel)
  for service in ["a", "b"] {
    expect watcher.ticks(service) == if service == pool { 7 } else { 0 }
  }

  expect watcher.services_with(:service_unsure) == ["any"]
}
