// Follows the processes from one sample to the next, enters their readings in the ledger, and notes
// what the samples may have missed.
import bytes { Bytes }
import ./counts { Count, Counter, Counts }
import ./families { Families, Past }
import ./gaps { Gap, Gaps, Interval, Reason, keeps_counts }
import ./ledger {
  Ledger, TaskId, forgets_nothing, gain, has_reached, increase, keeps_totals, remembers,
}
import ./members { Shares, Sighting }
import ./rules { Rule }
import ./samples { Census, Process, Request, Sample, Thread }

part books_children, books_spec

pub type Books {
  pub readonly ledger: Ledger = Ledger.new(),
  pub readonly gaps: Gaps = Gaps.new(),
  pub readonly sampled_at: Moment? = none,
  boot: Text? = none,
  // Processes that are in no service are followed too, since they may join one.
  workers: Map<TaskId, Worker> = Map(),
  // This is none unless the last sample's rules had `children`.
  pub readonly families: Families? = none,
}
  claim every method { follows(self, old self) }
  // Only a reboot lets a task that has been credited be credited from zero again.
  claim every method {
    if @boot == old @boot { forgets_nothing(old @ledger, @ledger) }
  }

pub Books is Bytes { is_saved = true }

pub spec fn follows(later: Books, earlier: Books) -> Bool {
  opaque
  keeps_totals(earlier.ledger, later.ledger) and keeps_counts(earlier.gaps, later.gaps)
}

proof fn follows_itself(kept: Books) {
  about follows(kept, kept)
  claim follows(kept, kept)
}

proof fn follows_in_turn(last: Books, middle: Books, first: Books) {
  about follows(last, middle), follows(middle, first)
  claim if follows(last, middle) and follows(middle, first) { follows(last, first) }
}

// A process as it was at its last reading.
data Worker {
  service: Text?,
  other_threads: List<TaskId>,
  load_stamp: u64?,
  has_exited: Bool,
  main_faults: Count? = none,
  description_checksum: u32? = none,
}

// What has turned up so far in one sample.
data Findings { departed: List<TaskId> = [], gaps: List<Gap> = [] }

// A process that's in no service leaves no gap in any total.
fn Findings.note(edit self, service: Text?, reason: Reason) {
  if service is not none { @gaps.push(Gap { service, reason }) }
}

pub fn Books.new() -> Books { Books {} }

// Says what the next sample has to read for these books and rules.
pub fn Books.request(self, rule_list: [Rule], take given: Set<Int>? = none) -> Request {
  Request {
    given,
    with_details: rules.need_details(rule_list),
    with_census: rules.need_census(rule_list),
    known_processes: @workers.keys(),
    known_threads: @known_threads(),
  }
}

fn Books.known_threads(self) -> Map<Int, List<Int>> {
  var known = Map<Int, List<Int>>()
  for process, worker in @workers {
    for thread in worker.other_threads {
      known.get_or_insert(process.number, []).push(thread.number)
    }
  }

  known
}

// Notes that no sample was taken between the last one and `until`.
pub fn Books.note_pause(edit self, reason: Reason, until: Moment) {
  claim identical(self, Books { ..old self, gaps: @gaps })

  from = @sampled_at else return
  @gaps.add(Gap { service: none, reason }, Interval { from, to: until })
}

pub fn Books.enter(edit self, sample: Sample, rule_list: [Rule]) {
  // Each service gains exactly the new use of the processes that match it first, and its share of
  // what has been reaped.
  claim if old @boot == sample.boot and are_apart(old @workers, sample.processes) {
    every name: Text, counter: Counter {
      gain(old @ledger, @ledger, name, counter)
        == owed(old @ledger, old @workers, sample.processes, rule_list, name, counter)
          + share_of((old self).reaping(sample, rule_list).shares.credits, name, counter)
    }
  }

  // In the first sample of a boot, all of their use is new.
  claim if old @boot != sample.boot and are_apart(old @workers, sample.processes) {
    every name: Text, counter: Counter {
      gain(old @ledger, @ledger, name, counter)
        == all_use(sample.processes, rule_list, name, counter) + share_of(
          in_new_boot(old self, sample).reaping(sample, rule_list).shares.credits,
          name,
          counter,
        )
    }
  }

  // A process that's in the sample keeps its accounts, and what was read can't be credited again.
  claim if are_apart(old @workers, sample.processes) {
    every process in sample.processes {
      if shares_no_task(old @workers, process) { is_entered(@ledger, process) }
    }
  }

  claim if are_apart(old @workers, sample.processes) {
    every process in sample.processes { is_followed(@workers, process) }
  }

  // One that's unlisted or couldn't be read is left just as it was, along with its threads.
  claim if old @boot == sample.boot {
    every id: TaskId, task: TaskId {
      if (old @workers).has(id) and is_unread(old @workers, sample, id, task) {
        @workers.get(id) == (old @workers).get(id)
          and @ledger.marks.get(task) == (old @ledger).marks.get(task)
      }
    }
  }

  // Any other that's missing from the sample is no longer followed, and its account is closed.
  claim every id: TaskId {
    if (old @workers).has(id) and has_departed(sample, id) {
      not @workers.has(id) and (old @boot != sample.boot or not @ledger.marks.has(id))
    }
  }

  claim @boot == sample.boot

  if @boot != sample.boot { @begin_boot(sample) }
  Reaping { families: followed, shares } = @reaping(sample, rule_list)
  @families = followed
  @add_services(rule_list)

  prove if old @boot == sample.boot {
    every name: Text, counter: Counter {
      owed(@ledger, @workers, sample.processes, rule_list, name, counter)
        == owed(old @ledger, old @workers, sample.processes, rule_list, name, counter)
    }
  } by {
    totals_are_ignored(@ledger, old @ledger, @workers, sample.processes, rule_list)
  }

  prove if old @boot != sample.boot {
    every name: Text, counter: Counter {
      owed(@ledger, @workers, sample.processes, rule_list, name, counter)
        == all_use(sample.processes, rule_list, name, counter)
    }
  } by {
    all_is_owed_at_first(@ledger, @workers, sample.processes, rule_list)
  }

  var findings = Findings {}
  unseen = @enter_processes(sample.processes, rule_list, edit findings)
  @enter_absences(unseen, sample.unreadable, sample.unlisted, edit findings)

  prove if are_apart(old @workers, sample.processes) {
    every process in sample.processes {
      every task: TaskId {
        if shares_no_task(old @workers, process) and has_task(process, task) {
          not findings.departed.has(task)
        }
      }
    }
  }

  // This comes after the readings, because a new task that's older than a closed one isn't credited
  // from zero.
  @close_accounts(findings.departed)
  @credit_children(shares.credits)
  for service in shares.unsure {
    findings.gaps.push(Gap { service, reason: :children_unsure })
  }

  @note_gaps(findings.gaps, sample.time)
}

fn Books.add_services(edit self, rule_list: [Rule]) {
  claim identical(@ledger.marks, (old @ledger).marks)
    and @ledger.latest_closed == (old @ledger).latest_closed
  claim every name: Text, counter: Counter { gain(old @ledger, @ledger, name, counter) == 0 }

  for rule in rule_list {
    @ledger.add_service(rule.service)
    if rule.children is some(service) { @ledger.add_service(service) }
  }
}

fn Books.begin_boot(edit self, first: Sample) {
  proved require @boot != first.boot
  claim identical(@ledger.totals, (old @ledger).totals)
  claim every task: TaskId { not remembers(@ledger, task) and not @workers.has(task) }

  @note_pause(:machine_rebooted, first.time)
  @boot = first.boot
  @workers.clear()
  @ledger.forget_tasks()

  // Books that weren't following the families still count as older books.
  if @families is not none { @families = Families.new() }
}

fn Books.close_accounts(edit self, departed: [TaskId]) {
  claim identical(@ledger.totals, (old @ledger).totals)
  claim every task: TaskId {
    departed.has(task) or @ledger.marks.get(task) == (old @ledger).marks.get(task)
  }

  claim every task in departed { not @ledger.marks.has(task) }

  for task in departed { @ledger.close(task) }
}

fn Books.note_gaps(edit self, found: [Gap], time: Moment) {
  interval = Interval { from: @sampled_at else time, to: time }
  for gap in found { @gaps.add(gap, interval) }
  @sampled_at = time
}

// Returns the workers that aren't among the processes.
fn Books.enter_processes(
  edit self,
  processes: [Process],
  rule_list: [Rule],
  edit findings: Findings,
) -> Map<TaskId, Worker> {
  claim if are_apart(old @workers, processes) {
    every name: Text, counter: Counter {
      gain(old @ledger, @ledger, name, counter)
        == owed(old @ledger, old @workers, processes, rule_list, name, counter)
    }
  }

  claim if are_apart(old @workers, processes) {
    every process in processes {
      is_entered(@ledger, process) and is_followed(@workers, process)
    }
  }

  claim every id: TaskId {
    result.get(id)
      == if any process in processes { process.id == id } { none } else { (old @workers).get(id) }
  }

  claim every task: TaskId {
    @ledger.marks.get(task) == (old @ledger).marks.get(task)
      or any process in processes { has_task(process, task) }
  }

  claim every id: TaskId {
    if @workers.has(id) {
      any process in processes { process.id == id }
    }
  }

  claim every task in findings.departed {
    (old findings.departed).has(task)
      or any process in processes { has_lost((old @workers).get(process.id), process, task) }
  }

  var unseen = replace(edit @workers, Map())
  for at, process in processes {
    invariant every id: TaskId {
      unseen.get(id)
        == if any done in 0..at { processes[done].id == id } {
          none
        } else {
          (old @workers).get(id)
        }
    }

    invariant every task: TaskId {
      @ledger.marks.get(task) == (old @ledger).marks.get(task)
        or any done in 0..at { has_task(processes[done], task) }
    }

    invariant if are_apart(old @workers, processes) {
      every name: Text, counter: Counter {
        gain(old @ledger, @ledger, name, counter)
          == owed(old @ledger, old @workers, processes[..at], rule_list, name, counter)
      }
    }

    invariant if are_apart(old @workers, processes) {
      every done in 0..at {
        is_entered(@ledger, processes[done]) and is_followed(@workers, processes[done])
      }
    }

    earlier = unseen.swap_remove(process.id)
    prove every done in 0..=at { has_task(processes[done], processes[done].id) }
    prove if are_apart(old @workers, processes) {
      earlier == (old @workers).get(process.id) and has_distinct_tasks(process)
    }

    prove if are_apart(old @workers, processes) {
      every counter: Counter {
        new_use(@ledger, earlier, process, counter)
          == new_use(old @ledger, earlier, process, counter)
      }
    } by {
      other_accounts_are_ignored(@ledger, old @ledger, earlier, process)
    }

    prove every name: Text, counter: Counter {
      owed(old @ledger, old @workers, processes[..at + 1], rule_list, name, counter)
        == owed(old @ledger, old @workers, processes[..at], rule_list, name, counter)
          + if rules.service_for(
            rule_list,
            process.description,
            (old @workers).get(process.id)?.service,
          ) == name {
            new_use(old @ledger, (old @workers).get(process.id), process, counter)
          } else {
            0
          }
    }

    @enter_process(process, earlier, rule_list, edit findings)
  }

  unseen
}

fn Books.enter_process(
  edit self,
  process: Process,
  earlier: Worker?,
  rule_list: [Rule],
  edit findings: Findings,
) {
  // The service of the first matching rule gains all that's new, and no other gains anything.
  claim every name: Text, counter: Counter {
    if rules.service_for(rule_list, process.description, earlier?.service) != name {
      gain(old @ledger, @ledger, name, counter) == 0
    } else if has_distinct_tasks(process) {
      gain(old @ledger, @ledger, name, counter) == new_use(old @ledger, earlier, process, counter)
    } else {
      true
    }
  }

  claim is_entered(@ledger, process) and is_followed(@workers, process)
  claim every id: TaskId {
    id == process.id or @workers.get(id) == (old @workers).get(id)
  }

  claim @ledger.latest_closed == (old @ledger).latest_closed
  claim every task: TaskId {
    has_task(process, task) or @ledger.marks.get(task) == (old @ledger).marks.get(task)
  }

  claim every task in findings.departed {
    (old findings.departed).has(task) or has_lost(earlier, process, task)
  }

  service = service_of(process, earlier, rule_list)
  now = Worker {
    service,
    other_threads: process.other_threads.map(thread => thread.id),
    load_stamp: process.load_stamp,
    has_exited: process.has_exited,
    main_faults: process.main_faults,
    description_checksum: process.description.checksum(),
  }

  // A zombie that has been read before has no more use to put in the wrong service.
  if earlier?.has_exited != true and is_either_service_unsure(rule_list, process) {
    findings.gaps.push(Gap { service: none, reason: :service_unsure })
  }

  var may_have_loaded = false
  if earlier is some(worker) {
    if worker.service != service {
      findings.note(worker.service, :changed_service)
      findings.note(service, :changed_service)
    }

    lost = worker.lost_threads(now)
    for _ in lost { findings.note(worker.service, :thread_departed) }
    findings.departed.extend(lost)
    may_have_loaded = worker.may_have_loaded(now, lost)
  }

  spec before = @ledger
  if may_have_loaded and earlier is some(worker) {
    suspects: [TaskId] = if worker.has_same_main_thread(process) {
      []
    } else {
      worker.other_threads
    }

    if @ledger.allow_for_takeover(process.id, process.reading, suspects) {
      findings.note(service, :main_thread_unsure)
    }
  }

  prove every counter: Counter {
    increase(@ledger, process.id, process.reading, counter)
      == main_increase(before, earlier, process, counter)
  }

  @record(process.id, process.reading, service, edit findings)
  prove every name: Text, counter: Counter {
    gain(before, @ledger, name, counter)
      == if service == name { main_increase(before, earlier, process, counter) } else { 0 }
  }

  prove if has_distinct_tasks(process) {
    every counter: Counter {
      threads_increase(@ledger, process.other_threads, counter)
        == threads_increase(before, process.other_threads, counter)
    }
  }

  @record_threads(process.other_threads, service, edit findings)
  @workers[process.id] = now
}

fn service_of(process: Process, earlier: Worker?, rule_list: [Rule]) -> Text? {
  rules.service_for(rule_list, process.description, earlier?.service)
}

fn Books.record_threads(edit self, threads: [Thread], service: Text?, edit findings: Findings) {
  claim if are_distinct(threads) {
    every name: Text, counter: Counter {
      gain(old @ledger, @ledger, name, counter)
        == if service == name { threads_increase(old @ledger, threads, counter) } else { 0 }
    }
  }

  claim every name: Text, counter: Counter {
    service == name or gain(old @ledger, @ledger, name, counter) == 0
  }

  claim every thread in threads { has_reached(@ledger, thread.id, thread.switches) }
  claim only_raises(old @ledger, @ledger, threads) and findings.departed == old findings.departed

  for at, thread in threads {
    invariant only_raises(old @ledger, @ledger, threads[..at])
      and findings.departed == old findings.departed
    invariant every done in threads[..at] { has_reached(@ledger, done.id, done.switches) }
    invariant every name: Text, counter: Counter {
      service == name or gain(old @ledger, @ledger, name, counter) == 0
    }

    invariant if are_distinct(threads) {
      every name: Text, counter: Counter {
        gain(old @ledger, @ledger, name, counter)
          == if service == name { threads_increase(old @ledger, threads[..at], counter) } else { 0 }
      }
    }

    prove if are_distinct(threads) {
      @ledger.marks.get(thread.id) == (old @ledger).marks.get(thread.id)
    }

    @record(thread.id, thread.switches, service, edit findings)
  }
}

fn Books.record(edit self, task: TaskId, reading: Counts, service: Text?, edit findings: Findings) {
  if @ledger.may_have_closed(task) { findings.note(service, :joined_late) }
  @ledger.record(task, reading, service)
  if @ledger.marks[task] != reading { findings.note(service, :reading_fell) }
}

// A worker that isn't in the sample has departed, unless it's there, and is unlisted or couldn't be
// read.
fn Books.enter_absences(
  edit self,
  absent: Map<TaskId, Worker>,
  unreadable: Set<Int>,
  unlisted: Set<TaskId>,
  edit findings: Findings,
) {
  claim every id: TaskId { absent.has(id) or @workers.get(id) == (old @workers).get(id) }
  claim every id, worker in absent {
    if unreadable.has(id.number) or unlisted.has(id) { @workers.get(id) == worker }
  }

  claim every id: TaskId {
    unreadable.has(id.number) or unlisted.has(id) or @workers.get(id) == (old @workers).get(id)
  }

  claim every id, _ in absent {
    unreadable.has(id.number) or unlisted.has(id) or findings.departed.has(id)
  }

  claim every task in findings.departed {
    (old findings.departed).has(task) or any id: TaskId {
      absent.has(id)
        and not unreadable.has(id.number)
        and not unlisted.has(id)
        and (task == id or had_thread(absent.get(id), task))
    }
  }

  var strangers = copy unreadable
  for id, worker in absent {
    if unreadable.has(id.number) {
      _ = strangers.swap_remove(id.number)
      findings.note(worker.service, :process_unreadable)
      @workers[id] = worker
    } else if unlisted.has(id) {
      @workers[id] = worker
    } else {
      if not worker.has_exited { findings.note(worker.service, :worker_departed) }
      findings.departed.push(id)
      findings.departed.extend(worker.other_threads)
    }
  }

  for _ in strangers {
    findings.gaps.push(Gap { service: none, reason: :process_unreadable })
  }
}

fn Worker.lost_threads(self, now: Worker) -> List<TaskId> {
  claim every thread in result {
    @other_threads.has(thread) and not now.other_threads.has(thread)
  }

  claim (result.size == @other_threads.size)
    == every thread in @other_threads { not now.other_threads.has(thread) }

  present = Set.of(now.other_threads)
  @other_threads.filter(thread => not present.has(thread))
}

// Whether the process may have loaded a program, which changes its stamp and ends its other
// threads.
fn Worker.may_have_loaded(self, now: Worker, lost: [TaskId]) -> Bool {
  (now.load_stamp is none or now.load_stamp != @load_stamp) and lost.size == @other_threads.size
}

// The faults of a main thread that's replaced stay in its process's total. So it hasn't been, if
// all the other threads that there have been had fewer than it did.
fn Worker.has_same_main_thread(self, now: Process) -> Bool {
  @main_faults is some(had)
    and now.main_faults is some(own)
    and now.reading.minor_faults - own < had
}
