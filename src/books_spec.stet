// The terms of the claims about a whole sample.
part of books

// What `service` is owed for these processes, given the ledger and the workers before the sample.
spec fn owed(
  before: Ledger,
  workers: Map<TaskId, Worker>,
  processes: [Process],
  rule_list: [Rule],
  service: Text,
  counter: Counter,
) -> Int {
  last = processes.last() else return 0
  earlier = workers.get(last.id)
  owed(before, workers, processes[..processes.size - 1], rule_list, service, counter)
    + if rules.service_for(rule_list, last.description, earlier?.service) == service {
      new_use(before, earlier, last, counter)
    } else {
      0
    }
}

// The books that `reaping` goes by in the first sample of a boot. A claim only uses this to name
// the shares that `reaping` gives, which it takes as they come. `all_use` doesn't depend on it.
spec fn in_new_boot(before: Books, first: Sample) -> Books {
  var after = copy before
  if before.boot != first.boot { after.begin_boot(first) }
  after
}

// All that the processes of `service` have ever used.
spec fn all_use(processes: [Process], rule_list: [Rule], service: Text, counter: Counter) -> Int {
  last = processes.last() else return 0
  all_use(processes[..processes.size - 1], rule_list, service, counter)
    + if rules.service_for(rule_list, last.description, none) == service {
      whole_reading(last, counter)
    } else {
      0
    }
}

spec fn is_in_a_service(workers: Map<TaskId, Worker>, process: Process, rule_list: [Rule]) -> Bool {
  rules.service_for(rule_list, process.description, workers.get(process.id)?.service) is not none
}

spec fn whole_reading(process: Process, counter: Counter) -> Int {
  process.reading.get(counter) + process.other_threads.sum(thread => thread.switches.get(counter))
}

spec fn new_use(before: Ledger, earlier: Worker?, process: Process, counter: Counter) -> Int {
  opaque
  main_increase(before, earlier, process, counter)
    + threads_increase(before, process.other_threads, counter)
}

spec fn threads_increase(before: Ledger, threads: [Thread], counter: Counter) -> Int {
  threads.sum(thread => increase(before, thread.id, thread.switches, counter))
}

spec fn main_increase(before: Ledger, earlier: Worker?, process: Process, counter: Counter) -> Int {
  if counter.is_per_thread
      and before.marks.has(process.id)
      and earlier is some(worker)
      and could_have_loaded(worker, process) {
    process.reading.get(counter) - ledger.highest_continued(
      before.marks,
      process.id,
      suspects_of(worker, process),
      process.reading,
      counter,
    )
  } else {
    increase(before, process.id, process.reading, counter)
  }
}

// A load changes the stamp, and ends all the other threads.
spec fn could_have_loaded(worker: Worker, process: Process) -> Bool {
  not (process.load_stamp is some(stamp) and worker.load_stamp == stamp)
    and every thread in process.other_threads { not worker.other_threads.has(thread.id) }
}

// After a takeover, the process's faults include those of both its main threads.
spec fn suspects_of(worker: Worker, process: Process) -> [TaskId] {
  if worker.main_faults is some(had)
      and process.main_faults is some(own)
      and had + own > process.reading.minor_faults {
    []
  } else {
    worker.other_threads
  }
}

spec fn has_task(process: Process, task: TaskId) -> Bool {
  task == process.id or any thread in process.other_threads { thread.id == task }
}

spec fn had_thread(earlier: Worker?, task: TaskId) -> Bool {
  earlier is some(worker) and worker.other_threads.has(task)
}

// Each of the process's tasks has an account, and these readings have nothing more to give it.
spec fn is_entered(after: Ledger, process: Process) -> Bool {
  has_reached(after, process.id, process.reading)
    and every thread in process.other_threads { has_reached(after, thread.id, thread.switches) }
}

// The next sample is compared with the process as it is now.
spec fn is_followed(workers: Map<TaskId, Worker>, process: Process) -> Bool {
  workers.get(process.id) is some(worker)
    and worker.other_threads == process.other_threads.map(thread => thread.id)
    and worker.load_stamp == process.load_stamp
    and worker.main_faults == process.main_faults
}

// No account was closed, no mark fell, and only these threads' marks moved.
spec fn only_raises(before: Ledger, after: Ledger, threads: [Thread]) -> Bool {
  after.latest_closed == before.latest_closed
    and (every task: TaskId {
      if before.marks.get(task) is some(mark) { has_reached(after, task, mark) }
    })
    and every task: TaskId {
      after.marks.get(task) == before.marks.get(task) or any thread in threads { thread.id == task }
    }
}

// The next four say what the claims assume of the kernel: a number and a start time name one task,
// which never moves to another process.
spec fn has_distinct_tasks(process: Process) -> Bool {
  are_distinct(process.other_threads)
    and every thread in process.other_threads { thread.id != process.id }
}

spec fn are_distinct(threads: [Thread]) -> Bool {
  every at, thread in threads {
    every other in 0..at { threads[other].id != thread.id }
  }
}

spec fn are_apart(workers: Map<TaskId, Worker>, processes: [Process]) -> Bool {
  every at, process in processes {
    has_distinct_tasks(process) and every other in 0..at {
      every task: TaskId {
        if has_task(processes[other], task) {
          not has_task(process, task) and not had_thread(workers.get(process.id), task)
        }
      }
    }
  }
}

spec fn was_only_in(workers: Map<TaskId, Worker>, process: TaskId, task: TaskId) -> Bool {
  (task == process or not workers.has(task)) and every id: TaskId {
    if had_thread(workers.get(id), task) { id == process and task != process }
  }
}

// Whether a sample says nothing about this task, except that its process is unlisted or couldn't
// be read.
spec fn is_unread(
  workers: Map<TaskId, Worker>,
  sample: Sample,
  process: TaskId,
  task: TaskId,
) -> Bool {
  (sample.unreadable.has(process.number) or sample.unlisted.has(process))
    and was_only_in(workers, process, task)
    and every other in sample.processes { other.id != process and not has_task(other, task) }
}

spec fn has_departed(sample: Sample, process: TaskId) -> Bool {
  not sample.unreadable.has(process.number)
    and not sample.unlisted.has(process)
    and every other in sample.processes { other.id != process }
}

spec fn shares_no_task(workers: Map<TaskId, Worker>, process: Process) -> Bool {
  every task: TaskId {
    if has_task(process, task) { was_only_in(workers, process.id, task) }
  }
}

spec fn has_lost(earlier: Worker?, process: Process, task: TaskId) -> Bool {
  had_thread(earlier, task) and every thread in process.other_threads { thread.id != task }
}

// A process's new use depends only on the accounts of the tasks that it has or had.
proof fn other_accounts_are_ignored(a: Ledger, b: Ledger, earlier: Worker?, process: Process) {
  require a.latest_closed == b.latest_closed
  require every task: TaskId {
    if has_task(process, task) or had_thread(earlier, task) {
      a.marks.get(task) == b.marks.get(task)
    }
  }

  claim every counter: Counter {
    new_use(a, earlier, process, counter) == new_use(b, earlier, process, counter)
  } by {
    // A takeover only looks at the marks of the threads that the process had.
    if earlier is some(worker) {
      other_marks_are_ignored(
        a.marks,
        b.marks,
        process.id,
        suspects_of(worker, process),
        process.reading,
        counter,
      )
    }
  }
}

proof fn other_marks_are_ignored(
  a: Map<TaskId, Counts>,
  b: Map<TaskId, Counts>,
  main: TaskId,
  suspects: [TaskId],
  reading: Counts,
  counter: Counter,
) {
  require a.get(main) == b.get(main), every thread in suspects { a.get(thread) == b.get(thread) }

  claim ledger.highest_continued(a, main, suspects, reading, counter)
    == ledger.highest_continued(b, main, suspects, reading, counter)

  if suspects.size > 0 {
    other_marks_are_ignored(a, b, main, suspects[..suspects.size - 1], reading, counter)
  }
}

proof fn totals_are_ignored(
  a: Ledger,
  b: Ledger,
  workers: Map<TaskId, Worker>,
  processes: [Process],
  rule_list: [Rule],
) {
  require identical(a.marks, b.marks), a.latest_closed == b.latest_closed

  claim every name: Text, counter: Counter {
    owed(a, workers, processes, rule_list, name, counter)
      == owed(b, workers, processes, rule_list, name, counter)
  }

  if processes.last() is some(last) {
    totals_are_ignored(a, b, workers, processes[..processes.size - 1], rule_list)
  }
}

proof fn all_is_owed_at_first(
  empty: Ledger,
  workers: Map<TaskId, Worker>,
  processes: [Process],
  rule_list: [Rule],
) {
  require every task: TaskId { not remembers(empty, task) and not workers.has(task) }

  claim every name: Text, counter: Counter {
    owed(empty, workers, processes, rule_list, name, counter)
      == all_use(processes, rule_list, name, counter)
  }

  if processes.last() is some(last) {
    all_is_owed_at_first(empty, workers, processes[..processes.size - 1], rule_list)
    prove every counter: Counter {
      new_use(empty, none, last, counter) == whole_reading(last, counter)
    }
  }
}
