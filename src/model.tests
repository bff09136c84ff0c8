// Runs the books against a pretend machine that knows what each process has really used.
import ./books { Books }
import ./counts { Counter, Counts }
import ./ledger { TaskId }
import ./rules { Description, Rule }
import ./samples { Process, Sample, Thread }

table Program | service: Str {
  web         | "web"
  webjob      | "web"
  job         | "batch"
  shell       | "none"
}

const two_services: List<Rule> = [
  Rule { service: "web", name: "web*" },
  Rule { service: "batch", name: "*job" },
]

// There are few numbers, so that they're often reused.
type Number = Int where 1 <= it <= 3

type Step =
  | replace_process(Number, Program)
  | exit(Number)
  | load(Number, Program)
  | replace_thread(Number)
  | work(Number, Counter, u8)
  | work_in_thread(Number, u8)
  | reboot
  | sample

data Task {
  started: Int,
  used: List<Int> = List.filled(6, 0),
  unseen: List<Int> = List.filled(6, 0),
}

data Running {
  program: Program,
  main: Task,
  thread: Task? = none,
  loads: u64 = 0,
  // The number of loads and the other thread, as of the last sample.
  last_seen: (u64, Task?) = (0, none),
}

fn Running.load(edit self, program: Program) {
  @program = program
  @thread = none
  @loads += 1
}

// After a load, only what's above the lost thread's switches is surely new (NOTES.md). Returns how
// many that leaves out.
fn Running.drop_doubtful_switches(edit self) -> Int {
  (loads, some(lost)) = @last_seen else return 0
  at = Int(Counter.voluntary_switches)
  if loads == @loads or lost.used[at] > @main.used[at] { return 0 }
  doubtful = max(@main.unseen[at] - (@main.used[at] - lost.used[at]), 0)
  @main.unseen[at] -= doubtful
  doubtful
}

type Machine {
  now: Int = 0,
  boots: Int = 0,
  running: Map<Int, Running> = Map(),
  // What samples have seen of each service's use.
  seen: Map<(Text, Counter), Int> = Map(),
}

fn Task.work(edit self, counter: Counter, amount: u8) {
  @used[Int(counter)] += amount
  @unseen[Int(counter)] += amount
}

fn Task.counts(self) -> Counts { Counts.by(counter => @used[Int(counter)]) }

fn Machine.take_step(edit self, step: Step) {
  @now += 1
  match step {
    :replace_process(number, program) => @running[number] = Running {
      program,
      main: Task { started: @now },
    }
    :exit(number) => _ = @running.swap_remove(number)
    :load(number, program) => if edit @running.get(number) is some(p) { p.load(program) }
    :replace_thread(number) => if edit @running.get(number) is some(p) {
      p.thread = Task { started: @now }
    }
    :work(number, counter, amount) => if edit @running.get(number) is some(p) {
      p.main.work(counter, amount)
    }
    :work_in_thread(number, amount) => if edit @running.get(number) is some(p)
        and edit p.thread is some(thread) {
      thread.work(:voluntary_switches, amount)
    }
    :reboot => self = Machine { boots: @boots + 1, seen: @seen }
    :sample => for _, edit p in @running {
      @seen.get_or_insert(("none", :voluntary_switches), 0) += p.drop_doubtful_switches()
      p.last_seen = (p.loads, p.thread)
      see(edit @seen, p.program, edit p.main)
      if edit p.thread is some(thread) { see(edit @seen, p.program, edit thread) }
    }
  }
}

fn see(edit seen: Map<(Text, Counter), Int>, program: Program, edit task: Task) {
  for counter in Counter.all {
    seen.get_or_insert((program.service, counter), 0) += replace(edit task.unseen[Int(counter)], 0)
  }
}

fn Machine.sample(self) -> Sample {
  processes = @running.map((number, p) => {
    var other_threads = List<Thread>()
    if p.thread is some(thread) {
      id = TaskId { number: number + 10, started: thread.started }
      other_threads.push(Thread { id, switches: thread.counts() })
    }

    Process {
      id: TaskId { number, started: p.main.started },
      description: Description { name: p.program.name.bytes, user: 0, details: none },
      reading: p.main.counts(),
      other_threads,
      load_stamp: p.loads,
    }
  })

  Sample { boot: "boot {@boots}", time: Moment.epoch(), processes }
}

fn Machine.seen_of(self, service: Str, counter: Counter) -> Int {
  @seen.get((service, counter)) else 0
}

// The steps start on a machine that has processes, so that most of them do something.
fn busy_machine() -> Machine {
  var machine = Machine {}
  for number in 1..=3 {
    machine.take_step(:replace_process(number, Program.all[number]))
    machine.take_step(:replace_thread(number))
  }

  machine
}

test "each total is exactly what the samples have seen of its service" (rounds: List<List<Step>>) {
  var machine = busy_machine(), kept = Books.new()
  for step in rounds.flat_map(steps => steps + [:sample]) {
    machine.take_step(step)
    if step is not :sample { continue }
    kept.enter(machine.sample(), two_services)
    for service in ["web", "batch"] {
      for counter in Counter.all {
        expect kept.ledger.total(service).get(counter) == machine.seen_of(service, counter)
      }
    }
  }
}

// A process may be missing from a sample and still be running, a crash takes the books back to the
// last save, and a thread that loads a program takes the place of the main one.
type Mishap = hidden(Number) | unreadable(Number) | unsaved | takeover(Number)

fn Running.take_over(edit self) {
  thread = @thread.take() else return
  @load(@program)
  for counter in [Counter.voluntary_switches, Counter.involuntary_switches] {
    @main.used[Int(counter)] = thread.used[Int(counter)]
  }
}

test "whatever is missed, nothing is counted twice" (rounds: List<(List<Step>, Mishap?)>) {
  var machine = busy_machine(), saved = Books.new()
  everything = [Rule { service: "all" }]
  for (steps, mishap) in rounds {
    for step in steps + [:sample] { machine.take_step(step) }
    if mishap is some(:takeover(number)) and edit machine.running.get(number) is some(p) {
      p.take_over()
    }

    var sample = machine.sample(), kept = copy saved
    if mishap is some(:hidden(number) | :unreadable(number)) {
      sample.processes.retain(process => process.id.number != number)
    }

    if mishap is some(:unreadable(number)) { sample.unreadable.add(number) }

    kept.enter(sample, everything)
    for counter in Counter.all {
      seen = ["web", "batch", "none"].sum(service => machine.seen_of(service, counter))
      expect kept.ledger.total("all").get(counter) <= seen
    }

    if mishap is not some(:unsaved) { saved = kept }
  }
}
