// Follows the processes from one sample to the next, and enters their readings in the ledger.
import ./ledger { Ledger, TaskId, keeps_totals }
import ./rules { Rule }
import ./samples { Process, Sample }

pub type Books {
  pub readonly ledger: Ledger = Ledger.new(),
  boot: Text? = none,
  // Processes that are in no service are followed too, since they may join one.
  workers: Map<TaskId, Worker> = Map(),
}
  claim every method { keeps_totals(old @ledger, @ledger) }

// A process as it was at its last reading.
data Worker { service: Text?, other_threads: List<TaskId>, load_stamp: u64? }

pub fn Books.new() -> Books { Books {} }

pub fn Books.enter(edit self, sample: Sample, rule_list: [Rule]) {
  for rule in rule_list { @ledger.add_service(rule.service) }
  if @boot != sample.boot {
    @boot = sample.boot
    @workers.clear()
    @ledger.forget_tasks()
  }

  var unseen = replace(edit @workers, Map()), departed = List<TaskId>()
  for process in sample.processes {
    departed.append(@enter_process(process, unseen.swap_remove(process.id), rule_list))
  }

  for id, worker in unseen {
    if sample.unreadable.has(id.number) {
      @workers[id] = worker
    } else {
      departed.push(id)
      departed.extend(worker.other_threads)
    }
  }

  // This comes last, because a new task that's older than a closed one isn't credited from zero.
  for task in departed { @ledger.close(task) }
}

// Returns the threads that the process has lost since it was `earlier`.
fn Books.enter_process(
  edit self,
  process: Process,
  earlier: Worker?,
  rule_list: [Rule],
) -> List<TaskId> {
  // Only the service of the first matching rule gains anything.
  claim every name: Text {
    if rules.service_for(rule_list, process.description, earlier?.service) != name {
      @ledger.total(name) == (old @ledger).total(name)
    }
  }

  service = rules.service_for(rule_list, process.description, earlier?.service)
  other_threads = process.other_threads.map(thread => thread.id)
  present = Set.of(other_threads)
  lost = (earlier?.other_threads else []).filter(thread => not present.has(thread))
  if earlier is some(worker) and worker.may_have_loaded(process, lost) {
    _ = @ledger.allow_for_takeover(process.id, process.reading, lost)
  }

  @ledger.record(process.id, process.reading, service)
  for thread in process.other_threads { @ledger.record(thread.id, thread.switches, service) }
  @workers[process.id] = Worker { service, other_threads, load_stamp: process.load_stamp }
  lost
}

// Whether the process may have loaded a program, which changes its stamp and ends its other
// threads.
fn Worker.may_have_loaded(self, now: Process, lost: [TaskId]) -> Bool {
  (now.load_stamp is none or now.load_stamp != @load_stamp) and lost.size == @other_threads.size
}
