// What a sample adds for the children that its processes have reaped.
part of books

data Reaping { families: Families? = none, shares: Shares = Shares {} }

// This goes by the books as they are in the sample's boot, before its readings are entered.
fn Books.reaping(self, sample: Sample, rule_list: [Rule]) -> Reaping {
  claim if sample.census is none { result.shares.credits.is_empty() }

  census = sample.census else return Reaping {}
  var followed = @families else @new_families(census)
  shares = followed.enter(census, sample.processes.map(process => @sighting(process, rule_list)))
  Reaping { families: followed, shares }
}

fn Books.new_families(self, census: Census) -> Families {
  if @sampled_at is none { Families.new() } else { Families.from_older_books(census, @pasts()) }
}

// A mark moves even while its process is in no service. So it only says what was counted if the
// process has never joined or left one, and either would have been noted for that service.
fn Books.pasts(self) -> List<Past> {
  any_has_moved = @gaps.notes.any((gap, _) => gap.reason is :changed_service)
  @workers.filter_map((id, worker) => {
    may_have_moved = if worker.service is none {
      any_has_moved
    } else {
      @gaps.count(Gap { service: worker.service, reason: :changed_service }) > 0
    }

    if worker.service is none and not may_have_moved { return none }
    counted = (try @ledger.marks.get(id)).without_switches()
    Past { id, counted, is_counted_a_guess: may_have_moved and not counted.is_zero() }
  })
}

// Foresees what `enter_process` will do with the process. If the two disagreed, its use would be
// lost or counted twice when it's reaped, so this is claimed in the same terms as that.
fn Books.sighting(self, process: Process, rule_list: [Rule]) -> Sighting {
  claim every counter: Counter {
    result.counted.get(counter)
      == if counter.is_per_thread or not is_in_a_service(@workers, process, rule_list) {
        0
      } else if result.is_past_left_out {
        process.reading.get(counter)
      } else {
        increase(@ledger, process.id, process.reading, counter)
      }
  }

  claim result.is_past_left_out
    == (is_in_a_service(@workers, process, rule_list)
      and not @ledger.marks.has(process.id)
      and remembers(@ledger, process.id))

  earlier = @workers.get(process.id)
  is_in_service = service_of(process, earlier, rule_list) is not none
  earlier_children = @families?.children_service(process.id)
  children_service =
    rules.children_service_for(rule_list, process.description, earlier?.service, earlier_children)

  // If the process is as it was, then it's the rules that have changed, and the new ones decide.
  has_moved = earlier_children != children_service
    and earlier is some(worker)
    and worker.description_checksum != process.description.checksum()

  Sighting {
    id: process.id,
    counted: if is_in_service {
      @ledger.unrecorded(process.id, process.reading).without_switches()
    } else {
      Counts {}
    },
    children_service,
    rival_services: if has_moved {
      [earlier_children, children_service].filter_map(service => service)
    } else {
      []
    },
    reaped: process.reaped,
    has_exited: process.has_exited,
    leads_container: process.leads_container,
    is_past_left_out: is_in_service and @ledger.may_have_closed(process.id),
  }
}

// A guess at the `children` service only matters for a process that has reaped something.
fn is_either_service_unsure(rule_list: [Rule], process: Process) -> Bool {
  rules.is_service_guess(rule_list, process.description)
    or (rules.need_census(rule_list)
      and not process.reaped.is_zero()
      and rules.is_children_guess(rule_list, process.description))
}

fn Books.credit_children(edit self, credits: Map<Text, Counts>) {
  claim every name: Text, counter: Counter {
    gain(old @ledger, @ledger, name, counter) == share_of(credits, name, counter)
  }

  claim identical(@ledger.marks, (old @ledger).marks)
    and @ledger.latest_closed == (old @ledger).latest_closed

  for service, amount in credits {
    invariant every name: Text, counter: Counter {
      gain(old @ledger, @ledger, name, counter)
        == if _rest.has(name) { 0 } else { share_of(credits, name, counter) }
    }

    @ledger.credit(service, amount)
  }
}

spec fn share_of(credits: Map<Text, Counts>, service: Text, counter: Counter) -> Int {
  (credits.get(service) else Counts {}).get(counter)
}
