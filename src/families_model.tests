// Runs the books against a pretend kernel that knows who has really reaped what.
import system { FakeDisk }
import ./fake_kernel { Ending, Kernel, Watcher }
import ./fake_proc { Stage }
import ./ledger { TaskId }
import ./rules { Rule }

with Fs, Disk, FileInfo, FileControl = FakeDisk.new()

table Program | service: Str? | children: Str? {
  runner      | "runner"      | "jobs"
  job         | "jobs"        | none
  db          | "db"          | none
  sh          | none          | none
  boss        | "boss"        | "strays"
}

const rule_list: List<Rule> = [
  Rule { service: "runner", name: "runner", children: "jobs" },
  Rule { service: "jobs", name: "job" },
  Rule { service: "db", name: "db" },
  Rule { service: "boss", name: "boss", children: "strays" },
]

const services = ["runner", "jobs", "db", "boss", "strays"]

// All the processes are under this runner, which is a subreaper. Their numbers are on both sides.
const top = 5

// A u8 picks one of the processes that the step can apply to.
type Step =
  | start(parent: u8, number: u8, Program)
  | work(u8, ticks: u8)
  | load(u8, Program)
  | exit(u8, subreaper: u8, Ending)
  | finish(u8)
  | finish_with_parent(u8)

type Steps = List<(Step, u8)> where it.size <= 6

// Each bit of `unlisted` can leave a process off the list.
data Round { steps: Steps, unlisted: u16? }

type Rounds = List<Round> where it.size <= 8

// The ticks in a process that no service has been given.
data Uncounted {
  own: Int = 0,
  reaped: Int = 0,
  own_passed_over: Int = 0,
  reaped_passed_over: Int = 0,
}

type World {
  kernel: Kernel = Kernel.new(),
  allows_orphans: Bool,
  allows_bosses: Bool,
  uncounted: Map<Int, Uncounted> = Map(),
  totals: Map<Text, Int> = Map(),
  used: Int = 0,
  last_read_as: Map<Int, Program> = Map(),
  // The services on each side of a change, where uncounted use was reaped in the same interval.
  doubted: Set<Text> = Set(),
  has_changed_children: Bool = false,
  had_children: Bool = true,
}

fn World.start(edit self, number: Int, program: Program, parent: Int) {
  @kernel.start(number, "sh", parent)
  @uncounted[number] = Uncounted {}
  _ = @last_read_as.swap_remove(number)
  @load(number, program)
  @work(number, 1 + number)
}

fn World.load(edit self, number: Int, program: Program) {
  if @allows_bosses or program is not :boss { @kernel.tasks[number].name = program.name }
}

fn World.program_of(self, number: Int) -> Program {
  Program.from_name(@kernel.tasks[number].name) else panic("it's one of them")
}

fn World.work(edit self, number: Int, ticks: Int) {
  @kernel.work(number, ticks)
  @uncounted[number].own += ticks
  @used += ticks
}

fn World.children_of(self, parent: Int) -> List<Int> {
  @uncounted.keys().filter(number => @kernel.tasks[number].parent == parent)
}

// Ends a process, after all its descendants, and has each reaped by its parent.
fn World.finish(edit self, number: Int) {
  for child in @children_of(number) { @finish(child) }
  if @kernel.is_running(number) { @work(number, 3) }
  left = @uncounted.swap_remove(number) else panic("it's running")
  @uncounted[@kernel.tasks[number].parent].reaped += left.own
    + left.reaped
    + left.own_passed_over
    + left.reaped_passed_over
  @kernel.finish(number)
}

fn World.exit(edit self, number: Int, subreaper: u8, ending: Ending) {
  if not @allows_orphans {
    for child in @children_of(number) { @finish(child) }
  }

  var ancestors: List<Int> = [@kernel.tasks[number].parent]
  while ancestors[0] != top { ancestors.insert(0, @kernel.tasks[ancestors[0]].parent) }
  @kernel.exit(number, ancestors[subreaper % ancestors.size], ending)
}

fn pick(numbers: [Int], choice: u8) -> Int? {
  if numbers.is_empty() { none } else { numbers[numbers.size - 1 - choice % numbers.size] }
}

fn World.take_step(edit self, step: Step) {
  others = @uncounted.keys().filter(number => number != top)
  running = others.filter(number => @kernel.is_running(number))
  free = [2, 3, 4, 6, 7, 8, 9].filter(number => not others.has(number))
  match step {
    :start(parent, choice, program) => if pick(free, choice) is some(number) {
      @start(number, program, pick([top] + running, parent) else top)
    }
    :work(choice, ticks) => if pick(running, choice) is some(number) { @work(number, ticks) }
    :load(choice, program) => if pick(running, choice) is some(number) {
      before = @program_of(number)
      @load(number, program)
      if @program_of(number).children != before.children { @has_changed_children = true }
    }
    :exit(choice, subreaper, ending) => if pick(running, choice) is some(number) {
      @exit(number, subreaper, ending)
    }
    :finish(choice) => if pick(others, choice) is some(number) { @finish(number) }
    :finish_with_parent(choice) => if pick(others, choice) is some(number) {
      parent = @kernel.tasks[number].parent
      @finish(if parent == top { number } else { parent })
    }
  }
}

// Credits a process that's read, as README.md says: its own use goes to its service, and what it
// has reaped to its `children` service. It asks the books only whether the process joined late.
fn World.read(edit self, number: Int, watcher: Watcher) {
  task = @kernel.tasks[number]
  program = @program_of(number)
  edit left = @uncounted[number]
  if program.service is some(service) {
    if watcher.books.ledger.may_have_closed(TaskId { number, started: task.started }) {
      left = Uncounted {}
    }

    @totals.get_or_insert(service, 0) += replace(edit left.own, 0)
  } else {
    left.own_passed_over += replace(edit left.own, 0)
  }

  reaped = replace(edit left.reaped, 0)
  if reaped > 0 and @last_read_as.get(number) is some(last) and last.children != program.children {
    for side in [last, program] {
      if side.children is some(service) { @doubted.add(service) }
    }
  }

  @last_read_as[number] = program
  if program.children is some(service) {
    @totals.get_or_insert(service, 0) += reaped
  } else {
    left.reaped_passed_over += reaped
  }
}

fn World.sample(edit self, edit watcher: Watcher, unlisted: u16? = none) {
  // Nothing that was reaped up to the first sample with `children` is ever added.
  has_children = rules.need_census(watcher.rules)
  if not replace(edit @had_children, has_children) or not has_children {
    for _, edit left in @uncounted { (left.reaped, left.reaped_passed_over) = (0, 0) }
  }

  listed = @uncounted.keys().filter(number => ((unlisted else 0) >> number) % 2 == 0)
  for number in listed { @read(number, watcher) }
  watcher.listed = if unlisted is none { none } else { listed }
  watcher.see(@kernel)
}

// A line of three processes under the runner, which has been sampled.
fn new_world(allows_orphans: Bool, allows_bosses: Bool, line: [Program; 3]) -> (World, Watcher) {
  var world = World { allows_orphans, allows_bosses }, watcher = Watcher { rules: rule_list }
  world.start(top, :runner, 1)
  for at, (number, parent) in [(7, top), (3, 7), (8, 3)] { world.start(number, line[at], parent) }
  world.sample(edit watcher)
  (world, watcher)
}

fn World.expect_exact_or_noted(self, watcher: Watcher) {
  for service in services {
    (found, expected) = (watcher.ticks(service), @totals.get(service) else 0)
    expect found == expected
      or (found < expected and watcher.services_with(:children_unsure).has(service))
    expect watcher.books.ledger.total(service).minor_faults == 50 * found
  }
}

test "if parents reap their own children, each total is exact, or is short and says so" (
  line: [Program; 3],
  rounds: Rounds,
  allows_bosses: Bool,
) {
  set_time_limit(120s)
  var (world, watcher) = new_world(false, allows_bosses, line)
  for round in rounds {
    for (step, _) in round.steps { world.take_step(step) }
    world.sample(edit watcher, round.unlisted)
    unsure = Set.of(watcher.services_with(:children_unsure))
    expect unsure.has_all(world.doubted) and (allows_bosses or unsure == world.doubted)
    world.expect_exact_or_noted(watcher)
  }
}

test "whatever happened before `children` was added, each total is exact, or is short and says so" (
  line: [Program; 3],
  earlier: Rounds,
  later: Rounds,
) {
  set_time_limit(120s)
  var (world, watcher) = new_world(false, false, line)
  without_children = rule_list.map(rule => Rule { ..rule, children: none })
  for (rounds, rules_now) in [(earlier, without_children), (later, rule_list)] {
    watcher.rules = rules_now
    world.sample(edit watcher)
    for round in rounds {
      for (step, _) in round.steps { world.take_step(step) }
      world.sample(edit watcher, round.unlisted)
      world.expect_exact_or_noted(watcher)
    }
  }

  for child in world.children_of(top) { world.finish(child) }
  world.sample(edit watcher)
  world.expect_exact_or_noted(watcher)
}

test "however a parent ends, and whoever reaps its orphan, no service gets more than its due" (
  line: [Program; 3],
) {
  set_time_limit(120s)
  var (world, watcher) = new_world(true, true, line)
  (parent, orphan, subreaper) = each((7, 3, 0), (3, 8, 0), (3, 8, 1))
  world.exit(parent, u8(subreaper), each(Ending.all))
  if each(false, true) { world.sample(edit watcher) }
  for number in [orphan, parent] {
    world.finish(number)
    for _ in 0..2 {
      world.sample(edit watcher)
      world.expect_exact_or_noted(watcher)
    }
  }
}

fn all_ticks(watcher: Watcher) -> Int { services.sum(service => watcher.ticks(service)) }

test "whoever reaps, and whenever in a sample, no use is counted twice or lost without a note" (
  line: [Program; 3],
  rounds: Rounds,
  allows_orphans: Bool,
  allows_bosses: Bool,
) {
  set_time_limit(120s)
  var (world, watcher) = new_world(allows_orphans, allows_bosses, line)
  for round in rounds {
    var stages: List<Stage> = [world.kernel.stage()], at = 0
    for (step, delay) in round.steps {
      world.take_step(step)
      at += delay % 12
      stages.push(world.kernel.stage(at))
    }

    _ = watcher.see_stages(stages)
    expect all_ticks(watcher) <= world.used
  }

  for child in world.children_of(top) { world.finish(child) }
  watcher.see(world.kernel)
  expect all_ticks(watcher) <= world.used
  notes = watcher.services_with(:children_unsure) + watcher.services_with(:joined_late)
  expect all_ticks(watcher) == world.used or not notes.is_empty()
  expect allows_orphans
    or allows_bosses
    or world.has_changed_children
    or watcher.services_with(:children_unsure).is_empty()
}

// This goes by the rule that really matched at the reaping, which no sample can see.
test "whenever a process reaps and loads a program, each children service is right or has a note" (
  before: Program,
  after: Program,
  reaps_first: Bool,
  delay: u8,
  has_unreadable_child: Bool,
  gains_a_rule: Bool,
) {
  set_time_limit(120s)
  var kernel = Kernel.new(), at_first = Watcher { rules: rule_list }
  kernel.start(top, before.name)
  kernel.start(7, "db", top)
  kernel.work(7, 1000)
  at_first.see(kernel)

  if gains_a_rule { at_first.rules.push(Rule { service: "web", name: "web" }) }
  if has_unreadable_child { kernel.tasks[7].thread_count = 0 }
  var stages: List<Stage> = [kernel.stage()]
  for reaps in [reaps_first, not reaps_first] {
    if reaps { kernel.run_job(top, 50) } else { kernel.tasks[top].name = after.name }
    stages.push(kernel.stage())
  }

  kernel.tasks[7].thread_count = 1
  owner = if reaps_first { before.children } else { after.children }
  var undisturbed = copy at_first
  for at in 0..=undisturbed.see_stages(stages[..1]) {
    var watcher = copy at_first
    (stages[1].from_call, stages[2].from_call) = (at, at + delay)
    _ = watcher.see_stages(stages)
    for _ in 0..2 { watcher.see(kernel) }

    unsure = watcher.services_with(:children_unsure)
    for service in ["jobs", "strays"] {
      due = if owner == service { 50 } else { 0 }
      expect watcher.ticks(service) == due or unsure.has(service)
    }

    expect before.children != after.children or unsure.is_empty()
  }
}
