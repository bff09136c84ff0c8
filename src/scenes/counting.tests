// Which service gets a process's use.
import server/scenarios { write_file }
import ../fake_proc { FakeTask, randomized_flag }
import ../main { with_machine }
import ./machine { cpu, gap_count, published, reap, sample_once, show, switches, web }

test "totals carry on across runs, as workers are replaced and change service" with scenarios {
  with_machine(() => {
    show(web(7, 500))
    sample_once()
    expect cpu("web") == "5.00"
      and cpu("batch") == "0.00"
      and gap_count("collector_stopped") is none

    show(web(7, 20, started: 200))
    sample_once()
    expect cpu("web") == "5.20" and gap_count("worker_departed") == "1"

    show(FakeTask { number: 7, name: "job", ticks: 50, started: 200 })
    sample_once()
    reap(7)
    sample_once()
    expect cpu("web") == "5.20" and cpu("batch") == "0.30" and gap_count("collector_stopped") == "3"
  })
}

test "a rule for one user takes no other user's processes" with scenarios {
  with_machine(() => {
    write_file("rules.json", `[{"service": "web", "user": 33}, {"service": "other"}]`)
    for user in [32, 33, 34, 1000] { show(FakeTask { number: user, user, ticks: 100 }) }
    sample_once()
    expect cpu("web") == "1.00" and cpu("other") == "3.00"
  })
}

test "a name of more than 15 bytes is accepted, and only what Linux leaves of it matches"
    with scenarios {
  with_machine(() => {
    write_file(
      "rules.json",
      `[{"service": "long", "name": "background-worker"}, {"service": "cut", "name": "background-work"}]`,
    )
    show(FakeTask { number: 7, name: "background-work", command: "background-worker\0", ticks: 50 })
    sample_once()
    expect cpu("long") == "0.00" and cpu("cut") == "0.50"
  })
}

test "a null in a rule counts as left out" with scenarios {
  with_machine(() => {
    write_file(
      "rules.json",
      `[{"service": "all", "name": null, "children": null}, {"service": "web", "name": "web"}]`,
    )
    show(web(7, 50))
    sample_once()
    expect cpu("all") == "0.50" and cpu("web") == "0.00"
    expect published().count(`mode="user"`) == 2  // There's no other service.
  })
}

test "a children service is published from the start" with scenarios {
  with_machine(() => {
    write_file("rules.json", `[{"service": "runner", "name": "runner", "children": "jobs"}]`)
    sample_once()
    expect cpu("runner") == "0.00" and cpu("jobs") == "0.00"
  })
}

test "a zombie's last reading goes to the service that it was in" with scenarios {
  with_machine(() => {
    show(web(7, 10))
    sample_once()
    show(FakeTask { ..web(7, 15), is_zombie: true })
    sample_once()
    reap(7)
    sample_once()
    expect cpu("web") == "0.15" and gap_count("worker_departed") is none
    expect gap_count("process_unreadable") is none
  })
}

test "a worker with no command line is still matched by its cgroup" with scenarios {
  with_machine(() => {
    write_file("rules.json", `[{"service": "web", "cgroup": "/work"}, {"service": "other"}]`)
    zombie = FakeTask { ..web(7, 15), is_zombie: true }
    show(
      each(
        zombie,
        FakeTask { ..zombie, cgroups: "0::/work (deleted)\n" },
        FakeTask { ..web(7, 15), command: "" },
      )
    )

    sample_once()
    expect cpu("web") == "0.15" and cpu("other") == "0.00" and gap_count("service_unsure") is none
  })
}

test "a zombie whose service depends on its lost command line is noted, once" with scenarios {
  with_machine(() => {
    if each(false, true) {
      show(web(7, 10))
      sample_once()
    }

    show(FakeTask { number: 7, name: each("web", "job"), ticks: 15, is_zombie: true })
    sample_once()
    sample_once()
    expect gap_count("service_unsure") == "1"
  })
}

test "a helper thread that simply ends costs the main one nothing, even with no stamp"
    with scenarios {
  with_machine(() => {
    worker = FakeTask { ..web(7, 0), faults: 1930, flags: randomized_flag }
    show(FakeTask { ..worker, switches: 3, others_faults: 5, thread_count: 2 })
    show(FakeTask { number: 9, thread_of: 7, switches: 502, faults: 5 })
    sample_once()

    // With 1930 faults in threads that have ended, the old main thread could be one of them.
    (others_faults, expected, note_count) =
      each((6, "1106", "none"), (1929, "1106", "none"), (1930, "607", "1"))
    reap(9, thread_of: 7)
    is_zombie = each(false, true)
    show(FakeTask { ..worker, switches: 604, others_faults, stack_address: 0, is_zombie })
    sample_once()
    expect switches("web") == expected
      and (gap_count("main_thread_unsure") else "none") == note_count
  })
}
