// Runs the books against a pretend machine that knows what each process has really used.
import ./books { Books }
import ./counts { Counter, Counts }
import ./ledger { TaskId }
import ./rules { Description, Rule }
import ./samples { Process, Sample, Thread }

table Program | service: Str {
  web         | "web"
  webjob      | "web"
  job         | "batch"
  shell       | "none"
}

const two_services: List<Rule> = [
  Rule { service: "web", name: "web*" },
  Rule { service: "batch", name: "*job" },
]

// There are few numbers, so that they're often reused.
type Number = Int where 1 <= it <= 3

type Step =
  | replace_process(Number, Program)
  | exit(Number)
  | become_zombie(Number)
  | hide_stack(Number, Bool)
  | load_in_thread(Number)
  | load(Number, Program)
  | replace_thread(Number)
  | work(Number, Counter, u8)
  | work_in_thread(Number, Counter, u8)
  | reboot
  | sample

data Task {
  started: Int,
  used: List<Int> = List.filled(6, 0),
  unseen: List<Int> = List.filled(6, 0),
  own_faults: Int = 0,
}

data Running {
  program: Program,
  main: Task,
  thread: Task? = none,
  loads: u64 = 0,
  is_zombie: Bool = false,
  hides_stack: Bool = false,
  last_seen: Sighting? = none,
}

data Sighting { stamp: u64?, main: Task, thread: Task? }

fn Running.stamp(self) -> u64? {
  if @is_zombie or @hides_stack { none } else { @loads }
}

const switch_counters = [Int(Counter.voluntary_switches), Int(Counter.involuntary_switches)]

fn Running.load(edit self, program: Program) {
  @program = program
  @thread = none
  @loads += 1
}

fn Running.take_over(edit self) {
  thread = @thread.take() else return
  @load(@program)
  @main.own_faults = thread.own_faults
  for at in switch_counters {
    (@main.used[at], @main.unseen[at]) = (thread.used[at], thread.unseen[at])
  }
}

// A thread's time and faults are its process's too.
fn Running.work_in_thread(edit self, counter: Counter, amount: u8) {
  if edit @thread is some(thread) {
    if counter.is_per_thread { thread.work(counter, amount) } else { @main.work(counter, amount) }
    if counter is :minor_faults { thread.own_faults += amount }
  }
}

// The threads of the last sample that could be the main one now, for all that a sample shows.
fn Running.possible_pasts(self) -> List<Task> {
  seen = @last_seen else return []
  var pasts: List<Task> = [seen.main]
  if seen.thread is some(thread)
      and @thread?.started != thread.started
      and (@stamp() is none or @stamp() != seen.stamp)
      and @main.own_faults + seen.main.own_faults <= @main.used[Int(Counter.minor_faults)] {
    pasts.push(thread)
  }

  pasts.filter(past => switch_counters.all(at => past.used[at] <= @main.used[at]))
}

// Only what's new in every possible past is known to be new. Returns how much that leaves out.
fn Running.drop_doubtful_switches(edit self, at: Int) -> Int {
  really_new = @main.unseen[at]
  for past in @possible_pasts() {
    @main.unseen[at] = min(@main.unseen[at], @main.used[at] - past.used[at])
  }

  really_new - @main.unseen[at]
}

type Machine {
  now: Int = 0,
  boots: Int = 0,
  running: Map<Int, Running> = Map(),
  // What samples have seen of each service's use.
  seen: Map<(Text, Counter), Int> = Map(),
}

fn Task.work(edit self, counter: Counter, amount: u8) {
  @used[Int(counter)] += amount
  @unseen[Int(counter)] += amount
}

fn Task.counts(self) -> Counts { Counts.by(counter => @used[Int(counter)]) }

fn Machine.if_alive(edit self, number: Number, change: fn(edit Running)) {
  if edit @running.get(number) is some(p) and not p.is_zombie { change(edit p) }
}

fn Machine.take_step(edit self, step: Step) {
  @now += 1
  match step {
    :replace_process(number, program) => @running[number] = Running {
      program,
      main: Task { started: @now },
    }
    :exit(number) => _ = @running.swap_remove(number)
    :become_zombie(number) => @if_alive(number, (edit p) => {
      p.is_zombie = true
      p.thread = none
    })
    :hide_stack(number, hides) => @if_alive(number, (edit p) => p.hides_stack = hides)
    :load(number, program) => @if_alive(number, (edit p) => p.load(program))
    :load_in_thread(number) => @if_alive(number, (edit p) => p.take_over())
    :replace_thread(number) => {
      thread = Task { started: @now }
      @if_alive(number, (edit p) => p.thread = thread)
    }
    :work(number, counter, amount) => @if_alive(number, (edit p) => {
      p.main.work(counter, amount)
      if counter is :minor_faults { p.main.own_faults += amount }
    })
    :work_in_thread(number, counter, amount) =>
      @if_alive(number, (edit p) => p.work_in_thread(counter, amount))
    :reboot => self = Machine { boots: @boots + 1, seen: @seen }
    :sample => for _, edit p in @running {
      for at in switch_counters {
        @seen.get_or_insert(("none", Counter.all[at]), 0) += p.drop_doubtful_switches(at)
      }

      p.last_seen = Sighting { stamp: p.stamp(), main: p.main, thread: p.thread }
      see(edit @seen, p.program, edit p.main)
      if edit p.thread is some(thread) { see(edit @seen, p.program, edit thread) }
    }
  }
}

fn see(edit seen: Map<(Text, Counter), Int>, program: Program, edit task: Task) {
  for counter in Counter.all {
    seen.get_or_insert((program.service, counter), 0) += replace(edit task.unseen[Int(counter)], 0)
  }
}

fn Machine.sample(self) -> Sample {
  processes = @running.map((number, p) => {
    var other_threads = List<Thread>()
    if p.thread is some(thread) {
      id = TaskId { number: number + 10, started: thread.started }
      other_threads.push(Thread { id, switches: thread.counts() })
    }

    Process {
      id: TaskId { number, started: p.main.started },
      description: Description { name: p.program.name.bytes, user: 0, details: none },
      reading: p.main.counts(),
      other_threads,
      load_stamp: p.stamp(),
      main_faults: p.main.own_faults,
      has_exited: p.is_zombie,
    }
  })

  Sample { boot: "boot {@boots}", time: Moment.epoch(), processes }
}

fn Machine.seen_of(self, service: Str, counter: Counter) -> Int {
  @seen.get((service, counter)) else 0
}

// The steps start on a machine that has processes, so that most of them do something.
fn busy_machine() -> Machine {
  var machine = Machine {}
  for number in 1..=3 {
    machine.take_step(:replace_process(number, Program.all[number]))
    machine.take_step(:replace_thread(number))
  }

  machine
}

fn check_exact_totals(steps: [Step]) {
  var machine = busy_machine(), kept = Books.new()
  for step in steps {
    machine.take_step(step)
    if step is not :sample { continue }
    kept.enter(machine.sample(), two_services)
    for service in ["web", "batch"] {
      for counter in Counter.all {
        expect kept.ledger.total(service).get(counter) == machine.seen_of(service, counter)
      }
    }
  }
}

test "each total is exactly what the samples have seen of its service" (rounds: List<List<Step>>) {
  check_exact_totals(rounds.flat_map(steps => steps + [:sample]))
}

// Generated steps seldom line up like this, so it tries a helper that's behind the main thread,
// level with it and ahead of it in each count.
test "the totals are exact however a helper thread ends" {
  ending = each(Step.become_zombie(1), :load(1, :web), :load_in_thread(1), :replace_thread(1))
  var first: List<Step> = [:hide_stack(1, each(false, true))], second = List<Step>()
  for counter in [Counter.minor_faults, :voluntary_switches, :involuntary_switches] {
    first.extend([:work(1, counter, 2), :work_in_thread(1, counter, each(1, 2, 4, 5))])
    second.push(:work(1, counter, 2))
  }

  check_exact_totals(first + [:sample] + second + [ending, :sample])
}

// A process may be missing from a sample and still be running, a crash takes the books back to the
// last save, and a thread that loads a program takes the place of the main one.
type Mishap = hidden(Number) | unreadable(Number) | unlisted(Number) | unsaved | takeover(Number)

test "whatever is missed, nothing is counted twice" (rounds: List<(List<Step>, Mishap?)>) {
  var machine = busy_machine(), saved = Books.new()
  everything = [Rule { service: "all" }]
  for (steps, mishap) in rounds {
    for step in steps + [:sample] { machine.take_step(step) }
    if mishap is some(:takeover(number)) and edit machine.running.get(number) is some(p) {
      p.take_over()
    }

    var sample = machine.sample(), kept = copy saved
    if mishap is some(:unlisted(number)) and machine.running.get(number) is some(p) {
      sample.unlisted.add(TaskId { number, started: p.main.started })
    }

    if mishap is some(:hidden(number) | :unreadable(number) | :unlisted(number)) {
      sample.processes.retain(process => process.id.number != number)
    }

    if mishap is some(:unreadable(number)) { sample.unreadable.add(number) }

    kept.enter(sample, everything)
    for counter in Counter.all {
      seen = ["web", "batch", "none"].sum(service => machine.seen_of(service, counter))
      expect kept.ledger.total("all").get(counter) <= seen
    }

    if mishap is not some(:unsaved) { saved = kept }
  }
}
