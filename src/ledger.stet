// The arithmetic of the books. Each task has an account with a mark, which is the reading that it
// has been credited up to. A total only ever has increases added to it, so closing an account
// leaves the task's last reading banked in the total.
import bytes { Bytes }
import ./counts { Count, Counter, Counts }

// A process or a thread. The kernel reuses numbers, so the start time, in clock ticks since the
// boot, is part of its identity.
pub data TaskId { number: Int, started: Int }

pub type Ledger {
  pub readonly totals: Map<Text, Counts> = Map(),
  pub readonly marks: Map<TaskId, Counts> = Map(),
  // The latest start time of any closed account. A task can drop out of sight and come back, and
  // this keeps it from being credited again, without a list of every task that there has been.
  pub readonly latest_closed: Int? = none,
}
  claim every method { keeps_totals(old self, self) }

pub Ledger is Bytes

// No service is dropped, and none of its totals goes down.
pub spec fn keeps_totals(before: Ledger, after: Ledger) -> Bool {
  every service, was in before.totals {
    after.totals.get(service) is some(now)
      and every counter: Counter { now.get(counter) >= was.get(counter) }
  }
}

pub fn Ledger.new() -> Ledger { Ledger {} }

// Starts a service at zero, if it's new, so that it's published before it has any process.
pub fn Ledger.add_service(edit self, service: Str) {
  claim every name: Text { @total(name) == (old self).total(name) }
  claim identical(@marks, old @marks) and @latest_closed == old @latest_closed

  if not @totals.has(service) { @totals[service] = Counts {} }
}

pub fn Ledger.total(self, service: Str) -> Counts { @totals.get(service) else Counts {} }

// Whether the task has no account, but might have had one.
pub fn Ledger.may_have_closed(self, task: TaskId) -> Bool {
  not @marks.has(task) and @latest_closed is some(latest) and task.started <= latest
}

// How far `reading` is above the task's mark, or above zero if it has no account.
pub fn Ledger.unrecorded(self, task: TaskId, reading: Counts) -> Counts {
  reading.above(@marks.get(task) else Counts {})
}

// Credits `service` with how far `reading` is above the task's mark. With no service, the mark
// still moves, so that a service which the task joins later doesn't get this use.
pub fn Ledger.record(edit self, task: TaskId, reading: Counts, service: Text?) {
  claim every name: Text, counter: Counter {
    gain(old self, self, name, counter)
      == if service == name { increase(old self, task, reading, counter) } else { 0 }
  }

  claim @marks.get(task) is some(mark) and every counter: Counter {
    mark.get(counter)
      == max(reading.get(counter), ((old @marks).get(task) else Counts {}).get(counter))
  }

  claim every other: TaskId {
    other == task or @marks.get(other) == (old @marks).get(other)
  }

  claim @latest_closed == old @latest_closed

  // What may have been credited before is left out for good.
  if @may_have_closed(task) { @marks[task] = reading }
  credit = @unrecorded(task, reading)
  @marks.get_or_insert(task, Counts {}).add(credit)
  if service is some(name) { @totals[name] = @total(name).plus(credit) }
}

// Credits `service` with use that's in no task's reading any more.
pub fn Ledger.credit(edit self, service: Str, amount: Counts) {
  claim every name: Text, counter: Counter {
    gain(old self, self, name, counter) == if service == name { amount.get(counter) } else { 0 }
  }

  claim identical(@marks, old @marks) and @latest_closed == old @latest_closed

  @totals[service] = @total(service).plus(amount)
}

pub spec fn gain(before: Ledger, after: Ledger, service: Text, counter: Counter) -> Int {
  (after.totals.get(service) else Counts {}).get(counter)
    - (before.totals.get(service) else Counts {}).get(counter)
}

// A task that's new for certain is credited from zero, whichever task had its number before.
pub spec fn increase(before: Ledger, task: TaskId, reading: Counts, counter: Counter) -> Int {
  if before.marks.get(task) is some(mark) {
    max(reading.get(counter) - mark.get(counter), 0)
  } else if remembers(before, task) {
    0
  } else {
    reading.get(counter)
  }
}

// Whether the task is safe from being credited from zero.
pub spec fn remembers(kept: Ledger, task: TaskId) -> Bool {
  kept.marks.has(task) or (kept.latest_closed is some(latest) and task.started <= latest)
}

pub spec fn forgets_nothing(before: Ledger, after: Ledger) -> Bool {
  every task: TaskId {
    if remembers(before, task) { remembers(after, task) }
  }
}

pub spec fn has_reached(kept: Ledger, task: TaskId, reading: Counts) -> Bool {
  kept.marks.get(task) is some(mark)
    and every counter: Counter { mark.get(counter) >= reading.get(counter) }
}

// When a thread other than the main one loads a program, Linux ends all the others, and gives it
// the main thread's number and start time. It keeps its own switches, so those in `reading` may
// continue from the mark of `main` or of any of `suspects`. Nothing says which, so this takes the
// highest that's possible. Returns whether that moved the mark.
pub fn Ledger.allow_for_takeover(
  edit self,
  main: TaskId,
  reading: Counts,
  suspects: [TaskId],
) -> Bool {
  claim identical(@totals, old @totals)

  claim @latest_closed == old @latest_closed and @marks.has(main) == (old @marks).has(main)
  claim if (old @marks).has(main) {
    every counter: Counter {
      if counter.is_per_thread {
        @marks[main].get(counter) == highest_continued(old @marks, main, suspects, reading, counter)
      }
    }
  }

  // Whichever thread it was, what it has been credited for won't be credited again.
  claim if (old @marks).has(main) {
    every thread: TaskId, counter: Counter {
      if (thread == main or suspects.has(thread))
          and counter.is_per_thread
          and (old @marks).get(thread) is some(mark)
          and could_become(mark, reading) {
        mark.get(counter) <= @marks[main].get(counter) <= reading.get(counter)
      }
    }
  }

  claim if (old @marks).get(main) is some(mark) {
    every counter: Counter {
      counter.is_per_thread or @marks[main].get(counter) == mark.get(counter)
    }
  }

  claim every other: TaskId {
    other == main or @marks.get(other) == (old @marks).get(other)
  }

  own = @marks.get(main) else return false
  moved = Counts.by(counter => if counter.is_per_thread {
    @highest_possible(main, suspects, reading, counter)
  } else {
    own.get(counter)
  })

  @marks[main] = moved
  moved != own
}

// If no mark is possible, the reading is from a thread that was never seen, and all of it is new.
fn Ledger.highest_possible(
  self,
  main: TaskId,
  suspects: [TaskId],
  reading: Counts,
  counter: Counter,
) -> Count {
  claim result == highest_continued(@marks, main, suspects, reading, counter)

  var highest = @mark_if_possible(main, reading).get(counter)
  for at, thread in suspects {
    invariant highest == highest_continued(@marks, main, suspects[..at], reading, counter)

    highest = max(highest, @mark_if_possible(thread, reading).get(counter))
  }

  highest
}

fn Ledger.mark_if_possible(self, thread: TaskId, reading: Counts) -> Counts {
  mark = @marks.get(thread) else Counts {}
  excess = mark.above(reading)
  if excess.voluntary_switches == 0 and excess.involuntary_switches == 0 { mark } else { Counts {} }
}

// A thread's switches of either kind never fall.
pub spec fn could_become(mark: Counts, reading: Counts) -> Bool {
  mark.voluntary_switches <= reading.voluntary_switches
    and mark.involuntary_switches <= reading.involuntary_switches
}

// How much of `reading` has been credited already, if it's from `thread`.
pub spec fn continued(
  marks: Map<TaskId, Counts>,
  thread: TaskId,
  reading: Counts,
  counter: Counter,
) -> Int {
  if marks.get(thread) is some(mark) and could_become(mark, reading) {
    mark.get(counter)
  } else {
    0
  }
}

pub spec fn highest_continued(
  marks: Map<TaskId, Counts>,
  main: TaskId,
  suspects: [TaskId],
  reading: Counts,
  counter: Counter,
) -> Int {
  claim result >= continued(marks, main, reading, counter)
  claim if counter.is_per_thread { result <= reading.get(counter) }
  claim every thread in suspects { result >= continued(marks, thread, reading, counter) }

  // No more is left out than one of the threads may really have been credited for.
  claim result == continued(marks, main, reading, counter)
    or any thread in suspects { result == continued(marks, thread, reading, counter) }

  last = suspects.last() else return continued(marks, main, reading, counter)
  max(
    highest_continued(marks, main, suspects[..suspects.size - 1], reading, counter),
    continued(marks, last, reading, counter),
  )
}

pub fn Ledger.close(edit self, task: TaskId) {
  claim identical(@totals, old @totals)
  claim @may_have_closed(task)

  // It casts no doubt on a task that started later.
  claim every other: TaskId {
    if other.started > task.started { @may_have_closed(other) == (old self).may_have_closed(other) }
  }

  claim every other: TaskId {
    if (old self).may_have_closed(other) { @may_have_closed(other) }
  }

  claim every other: TaskId {
    other == task or @marks.get(other) == (old @marks).get(other)
  }

  _ = @marks.swap_remove(task)
  @latest_closed = max(@latest_closed else task.started, task.started)
}

// After a reboot, numbers and start times begin again, and no task has been seen before.
pub fn Ledger.forget_tasks(edit self) {
  claim identical(@totals, old @totals)
  claim every task: TaskId { not @marks.has(task) and not @may_have_closed(task) }

  @marks.clear()
  @latest_closed = none
}

// The harm that `record` must never do: a reading that's seen again is credited again. It isn't,
// even if the task has changed service, or its account was closed in between.
pub fn is_credited_once(
  take ledger: Ledger,
  task: TaskId,
  reading: Counts,
  services: (Text?, Text?),
  closes: Bool,
) -> ProofOnly<Bool> {
  claim result

  var once = ledger
  once.record(task, reading, services.0)
  var twice = copy once
  if closes { twice.close(task) }
  twice.record(task, reading, services.1)
  proof_only(
    every name: Text,
    counter: Counter {
      twice.total(name).get(counter) == once.total(name).get(counter)
    },
  )
}
