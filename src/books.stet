// Follows the processes from one sample to the next, enters their readings in the ledger, and notes
// what the samples may have missed.
import bytes { Bytes }
import ./counts { Count, Counts }
import ./gaps { Gap, Gaps, Interval, Reason, keeps_counts }
import ./ledger { Ledger, TaskId, keeps_totals }
import ./rules { Rule }
import ./samples { Process, Sample }

pub type Books {
  pub readonly ledger: Ledger = Ledger.new(),
  pub readonly gaps: Gaps = Gaps.new(),
  pub readonly sampled_at: Moment? = none,
  boot: Text? = none,
  // Processes that are in no service are followed too, since they may join one.
  workers: Map<TaskId, Worker> = Map(),
}
  claim every method { follows(self, old self) }

pub Books is Bytes { is_saved = true }

pub spec fn follows(later: Books, earlier: Books) -> Bool {
  opaque
  keeps_totals(earlier.ledger, later.ledger) and keeps_counts(earlier.gaps, later.gaps)
}

proof fn follows_itself(kept: Books) {
  about follows(kept, kept)
  claim follows(kept, kept)
}

proof fn follows_in_turn(last: Books, middle: Books, first: Books) {
  about follows(last, middle), follows(middle, first)
  claim if follows(last, middle) and follows(middle, first) { follows(last, first) }
}

// A process as it was at its last reading.
data Worker {
  service: Text?,
  other_threads: List<TaskId>,
  load_stamp: u64?,
  has_exited: Bool,
  main_faults: Count? = none,
}

// What has turned up so far in one sample.
data Findings { departed: List<TaskId> = [], gaps: List<Gap> = [] }

// A process that's in no service leaves no gap in any total.
fn Findings.note(edit self, service: Text?, reason: Reason) {
  if service is not none { @gaps.push(Gap { service, reason }) }
}

pub fn Books.new() -> Books { Books {} }

// Notes that no sample was taken between the last one and `until`.
pub fn Books.note_pause(edit self, reason: Reason, until: Moment) {
  from = @sampled_at else return
  @gaps.add(Gap { service: none, reason }, Interval { from, to: until })
}

pub fn Books.enter(edit self, sample: Sample, rule_list: [Rule]) {
  for rule in rule_list { @ledger.add_service(rule.service) }
  if @boot != sample.boot {
    @note_pause(:machine_rebooted, sample.time)
    @boot = sample.boot
    @workers.clear()
    @ledger.forget_tasks()
  }

  var unseen = replace(edit @workers, Map()), findings = Findings {}
  for process in sample.processes {
    @enter_process(process, unseen.swap_remove(process.id), rule_list, edit findings)
  }

  @enter_absences(unseen, sample.unreadable, edit findings)

  // This comes last, because a new task that's older than a closed one isn't credited from zero.
  for task in findings.departed { @ledger.close(task) }

  interval = Interval { from: @sampled_at else sample.time, to: sample.time }
  for gap in findings.gaps { @gaps.add(gap, interval) }
  @sampled_at = sample.time
}

fn Books.enter_process(
  edit self,
  process: Process,
  earlier: Worker?,
  rule_list: [Rule],
  edit findings: Findings,
) {
  // Only the service of the first matching rule gains anything.
  claim every name: Text {
    if rules.service_for(rule_list, process.description, earlier?.service) != name {
      @ledger.total(name) == (old @ledger).total(name)
    }
  }

  service = rules.service_for(rule_list, process.description, earlier?.service)
  now = Worker {
    service,
    other_threads: process.other_threads.map(thread => thread.id),
    load_stamp: process.load_stamp,
    has_exited: process.has_exited,
    main_faults: process.main_faults,
  }

  if earlier is some(worker) {
    if worker.service != service {
      findings.note(worker.service, :changed_service)
      findings.note(service, :changed_service)
    }

    lost = worker.lost_threads(now)
    for _ in lost { findings.note(worker.service, :thread_departed) }
    findings.departed.extend(lost)
    if worker.may_have_loaded(now, lost) {
      suspects: [TaskId] = if worker.has_same_main_thread(process) {
        []
      } else {
        worker.other_threads
      }

      if @ledger.allow_for_takeover(process.id, process.reading, suspects) {
        findings.note(service, :main_thread_unsure)
      }
    }
  }

  @record(process.id, process.reading, service, edit findings)
  for thread in process.other_threads {
    @record(thread.id, thread.switches, service, edit findings)
  }

  @workers[process.id] = now
}

fn Books.record(edit self, task: TaskId, reading: Counts, service: Text?, edit findings: Findings) {
  if @ledger.may_have_closed(task) { findings.note(service, :joined_late) }
  @ledger.record(task, reading, service)
  if @ledger.marks[task] != reading { findings.note(service, :reading_fell) }
}

// A worker that isn't in the sample has departed, unless it's there and couldn't be read.
fn Books.enter_absences(
  edit self,
  absent: Map<TaskId, Worker>,
  unreadable: Set<Int>,
  edit findings: Findings,
) {
  var strangers = copy unreadable
  for id, worker in absent {
    if unreadable.has(id.number) {
      _ = strangers.swap_remove(id.number)
      findings.note(worker.service, :process_unreadable)
      @workers[id] = worker
    } else {
      if not worker.has_exited { findings.note(worker.service, :worker_departed) }
      findings.departed.push(id)
      findings.departed.extend(worker.other_threads)
    }
  }

  for _ in strangers {
    findings.gaps.push(Gap { service: none, reason: :process_unreadable })
  }
}

fn Worker.lost_threads(self, now: Worker) -> List<TaskId> {
  present = Set.of(now.other_threads)
  @other_threads.filter(thread => not present.has(thread))
}

// Whether the process may have loaded a program, which changes its stamp and ends its other
// threads.
fn Worker.may_have_loaded(self, now: Worker, lost: [TaskId]) -> Bool {
  (now.load_stamp is none or now.load_stamp != @load_stamp) and lost.size == @other_threads.size
}

// The faults of a main thread that's replaced stay in its process's total. So it hasn't been, if
// all the other threads that there have been had fewer than it did.
fn Worker.has_same_main_thread(self, now: Process) -> Bool {
  @main_faults is some(had)
    and now.main_faults is some(own)
    and now.reading.minor_faults - own < had
}
