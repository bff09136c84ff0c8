const worker = TaskId { number: 7, started: 100 }

fn ticks(count: u16) -> Counts { Counts { user_ticks: count } }

test "a departed worker's last reading stays in the total" {
  var ledger = Ledger {}
  ledger.record(worker, ticks(30), "web")
  ledger.record(worker, ticks(50), "web")
  ledger.close(worker)
  ledger.record(TaskId { number: 8, started: 200 }, ticks(5), "web")
  expect ledger.total("web") == ticks(55)
}

test "a reused number starts a separate account" {
  var ledger = Ledger {}
  ledger.record(worker, ticks(50), "web")
  ledger.record(TaskId { ..worker, started: 101 }, ticks(each(3, 70)), "batch")
  expect ledger.total("web") == ticks(50)
  expect ledger.total("batch") == ledger.marks[TaskId { ..worker, started: 101 }]
}

test "a reading that dips and recovers is credited once" {
  var ledger = Ledger {}
  for count in [50, 40, 50, 52] { ledger.record(worker, ticks(u16(count)), "web") }
  expect ledger.total("web") == ticks(52)
}

test "use outside any service isn't given to the one that a task joins" {
  var ledger = Ledger {}
  ledger.record(worker, ticks(50), none)
  ledger.record(worker, ticks(60), "web")
  expect ledger.total("web") == ticks(10)
}

test "a task that comes back after its account was closed is counted from then on" {
  var ledger = Ledger {}
  ledger.record(worker, ticks(50), "web")
  ledger.close(worker)
  ledger.record(worker, ticks(60), "web")
  ledger.record(worker, ticks(61), "web")
  expect ledger.total("web") == ticks(51)
}

test "after a reboot, the same number and start time are another task" {
  var ledger = Ledger {}
  ledger.record(worker, ticks(50), "web")
  if each(false, true) { ledger.close(worker) }
  ledger.forget_tasks()
  ledger.record(worker, ticks(20), "web")
  expect ledger.total("web") == ticks(70)
}
