import ./counts { Counts }
import ./ledger { TaskId }
import ./rules { Description, Rule, ServiceName }
import ./samples { Process, Sample }

// Enters a sample in which one process, of the given service, has this reading.
fn see(edit kept: Books, service: ServiceName, reading: Counts, started: Int = 0) {
  description = Description { name: [], user: 0, details: none }
  processes: List<Process> = [Process { id: TaskId { number: 7, started }, description, reading }]
  time = Moment.from_seconds(1_800_000_000 + started)
  kept.enter(Sample { boot: "first", time, processes }, [Rule { service }])
}

fn report_of(service: ServiceName, reading: Counts) -> Text {
  var kept = Books.new()
  see(edit kept, service, reading)
  render(kept)
}

const expected: [u8] = embed "../test/expected.prom"

test "the report has each total, and a note for each kind of gap" {
  var kept = Books.new()
  see(edit kept, "web", Counts.by(counter => 1201 + Int(counter)))
  kept.note_pause(:collector_stopped, Moment.from_seconds(1_800_000_060))
  see(edit kept, "batch", Counts { user_ticks: 7, system_ticks: 50 }, started: 60)
  expect render(kept) == expected.utf8_lossy()
}

test "a service's name can't break out of its label" {
  expect report_of("a\"} 1\n\\", Counts {}).contains(`{service="a\"} 1\n\\",mode="user"} 0.00`)
}

test "a report follows another only if no total is lower or gone" (
  service: ServiceName,
  earlier: Counts,
  later: Counts,
) {
  before = report_of(service, earlier)
  expect follows(report_of(service, later), before)
    == Counter.all.all(counter => later.get(counter) >= earlier.get(counter))
  expect follows(before, before)
  expect not follows(report_of("{service}2", earlier), before)
}

test "nothing follows a file that isn't a report" {
  expect not follows(report_of("web", Counts {}), "Dear diary,\n")
}

test "each report follows the one before" (readings: List<(Bool, u16, u8)>) {
  var kept = Books.new()
  for (is_web, amount, started) in readings {
    before = render(kept)
    see(edit kept, if is_web { "web" } else { "batch" }, Counts.by(_ => amount), started % 3)
    expect follows(render(kept), before)
  }
}
