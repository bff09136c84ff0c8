// These tests run the real main on a simulated machine, whose /proc they fill themselves.
import server/scenarios {
  CommandResult, main_host, read_file, remove_file, run_command, set_disk_fault, wait, write_file,
}
import ./fake_proc { FakeTask, boot_file }
import ./scenes/machine {
  cpu, gap_count, once, reap, sample_once, show, start_collector, switches, value_of, web,
}

const web_and_batch =
  `[{"service": "web", "command": "web *"}, {"service": "batch", "name": "job"}]`

// Runs `scene` on a machine that has the rules above in rules.json, and no processes.
pub fn with_machine(scene: fn()) {
  files: [(Str, [u8])] = [("rules.json", web_and_batch), (boot_file, "first\n")]
  scenarios.run(main, autostart: false, files: files, scene)
}

test "totals carry on across runs, as workers are replaced and change service" with scenarios {
  with_machine(() => {
    show(web(7, 500))
    sample_once()
    expect cpu("web") == "5.00"
      and cpu("batch") == "0.00"
      and gap_count("collector_stopped") is none

    show(web(7, 20, started: 200))
    sample_once()
    expect cpu("web") == "5.20" and gap_count("worker_departed") == "1"

    show(FakeTask { number: 7, name: "job", ticks: 50, started: 200 })
    sample_once()
    reap(7)
    sample_once()
    expect cpu("web") == "5.20" and cpu("batch") == "0.30" and gap_count("collector_stopped") == "3"
  })
}

test "a rule for one user takes no other user's processes" with scenarios {
  with_machine(() => {
    write_file("rules.json", `[{"service": "web", "user": 33}, {"service": "other"}]`)
    for user in [32, 33, 34, 1000] { show(FakeTask { number: user, user, ticks: 100 }) }
    sample_once()
    expect cpu("web") == "1.00" and cpu("other") == "3.00"
  })
}

test "a zombie's last reading goes to the service that it was in" with scenarios {
  with_machine(() => {
    show(web(7, 10))
    sample_once()
    show(FakeTask { ..web(7, 15), is_zombie: true })
    sample_once()
    reap(7)
    sample_once()
    expect cpu("web") == "0.15" and gap_count("worker_departed") is none
    expect gap_count("process_unreadable") is none
  })
}

test "a worker with no command line is still matched by its cgroup" with scenarios {
  with_machine(() => {
    write_file("rules.json", `[{"service": "web", "cgroup": "/work"}, {"service": "other"}]`)
    zombie = FakeTask { ..web(7, 15), is_zombie: true }
    show(
      each(
        zombie,
        FakeTask { ..zombie, cgroups: "0::/work (deleted)\n" },
        FakeTask { ..web(7, 15), command: "" },
      )
    )

    sample_once()
    expect cpu("web") == "0.15" and cpu("other") == "0.00" and gap_count("service_unsure") is none
  })
}

test "a zombie whose service depends on its lost command line is noted, once" with scenarios {
  with_machine(() => {
    if each(false, true) {
      show(web(7, 10))
      sample_once()
    }

    show(FakeTask { number: 7, name: each("web", "job"), ticks: 15, is_zombie: true })
    sample_once()
    sample_once()
    expect gap_count("service_unsure") == "1"
  })
}

test "a helper thread that simply ends costs the main one nothing, even with no stamp"
    with scenarios {
  with_machine(() => {
    worker = FakeTask { ..web(7, 0), faults: 1930, flags: 0x40_0000 }
    show(FakeTask { ..worker, switches: 3, others_faults: 5, thread_count: 2 })
    show(FakeTask { number: 9, thread_of: 7, switches: 502, faults: 5 })
    sample_once()

    // With 1930 faults in threads that have ended, the old main thread could be one of them.
    (others_faults, expected, doubts) =
      each((6, "1106", "none"), (1929, "1106", "none"), (1930, "607", "1"))
    reap(9, thread_of: 7)
    is_zombie = each(false, true)
    show(FakeTask { ..worker, switches: 604, others_faults, stack_address: 0, is_zombie })
    sample_once()
    expect switches("web") == expected and (gap_count("main_thread_unsure") else "none") == doubts
  })
}

test "rules that are missing or wrong are refused" with scenarios {
  with_machine(() => {
    expect run_command("none.json data")
      == CommandResult { exit_code: 2, stderr: "counters: \"none.json\": no such file or folder\n" }
    write_file("rules.json", `[{"service": "web", "nmae": "x"}]`)
    misspelled = run_command(once)
    expect misspelled.exit_code == 2 and misspelled.stderr.contains("line 1: nmae isn't allowed")
  })
}

test "a children service is published from the start" with scenarios {
  with_machine(() => {
    write_file("rules.json", `[{"service": "runner", "name": "runner", "children": "jobs"}]`)
    sample_once()
    expect cpu("runner") == "0.00" and cpu("jobs") == "0.00"
  })
}

test "a children service with no proper name is refused, and nothing is published" with scenarios {
  with_machine(() => {
    write_file("rules.json", "[\{\"service\": \"runner\", \"children\": {each(`""`, "7")}}]")
    expect run_command(once).exit_code == 2 and read_file("data/totals.prom") is none
  })
}

test "it samples each second, publishes every ten, and does both once more when stopped"
    with scenarios {
  with_machine(() => {
    show(web(7, 100))
    collecting = start_collector()
    show(web(8, 30, started: 200))
    wait(1s)
    reap(8)
    wait(8s)
    expect cpu("web") == "1.00"
    wait(2s)
    expect cpu("web") == "1.30"

    show(web(7, 105))
    collecting.signal(each(:term, :int, :hup))
    expect collecting.wait_for_exit(100ms) == 0
    expect cpu("web") == "1.35"
      and collecting.stderr() == ""
      and gap_count("samples_delayed") is none
  })
}

test "while the books can't be saved, nothing is published and nothing is lost" with scenarios {
  with_machine(() => {
    show(web(7, 100))
    collecting = start_collector()
    show(web(7, 150))
    set_disk_fault(each(:full, :error))
    wait(25s)
    expect cpu("web") == "1.00" and collecting.stderr().contains("couldn't save")
    set_disk_fault(:ok)
    reap(7)
    wait(10s)
    expect cpu("web") == "1.50"
  })
}

test "failed samples are noted and logged once, and close no account" with scenarios {
  with_machine(() => {
    show(web(7, 100))
    collecting = start_collector("--save-every 1s")
    remove_file(boot_file)
    wait(3s)
    expect gap_count("sample_failed") == "3" and collecting.stderr().lines().size == 1
    write_file(boot_file, "first\n")
    show(web(7, 150))
    wait(1s)
    expect cpu("web") == "1.50" and gap_count("worker_departed") is none
  })
}

test "a collector that was held up notes it" with scenarios {
  with_machine(() => {
    _ = start_collector("--save-every 1s")
    main_host().pause(1m)
    wait(2m)
    expect gap_count("samples_delayed") == "1"
  })
}

test "an interval of 0 is refused" with scenarios {
  with_machine(() => expect run_command("{once} --interval 0s").exit_code == 2)
}

test "only the given processes are followed, and one that's given again isn't recounted"
    with scenarios {
  with_machine(() => {
    show(web(7, 100))
    show(web(8, 1000, started: 200))
    write_file("pids", "7 7\n9\n")
    _ = start_collector("--pids pids --save-every 1s")
    expect cpu("web") == "1.00"

    for (pids, expected) in [("7\n8\n", "11.00"), ("", "11.00"), ("7", "11.00")] {
      write_file("pids", pids)
      wait(1s)
      expect cpu("web") == expected
    }

    show(web(7, 101))
    wait(1s)
    expect cpu("web") == "11.01" and gap_count("joined_late") is none
  })
}

fn with_web_and_db(scene: fn()) {
  with_machine(() => {
    write_file("rules.json", `[{"service": "web", "name": "web"}, {"service": "db", "name": "db"}]`)
    scene()
  })
}

// Samples the listed processes in a run of its own, and returns web's time.
fn sample_listed(pids: Str) -> Text? {
  write_file("pids", pids)
  expect run_command("{once} --pids pids") == CommandResult {}
  cpu("web")
}

test "a worker that's missing from one list loses nothing, and leaves no note" with scenarios {
  with_web_and_db(() => {
    for (ticks, pids, expected) in [(100, "7", "1.00"), (200, "", "1.00"), (300, "7", "3.00")] {
      show(web(7, ticks))
      expect sample_listed(pids) == expected
    }

    expect gap_count("worker_departed") is none and gap_count("joined_late") is none
  })
}

test "an unlisted worker loses nothing when a younger one leaves" with scenarios {
  with_web_and_db(() => {
    show(web(7, 100))
    show(web(8, 50, started: 200))
    expect sample_listed("7 8") == "1.50"
    reap(8)
    show(web(7, 200))
    expect sample_listed("") == "1.50"
    show(web(7, 300))
    expect sample_listed("7") == "3.50"
    expect gap_count("worker_departed") == "1" and gap_count("joined_late") is none
  })
}

test "the number of a worker that ended while unlisted starts a separate account" with scenarios {
  with_web_and_db(() => {
    show(web(7, 100))
    expect sample_listed("7") == "1.00" and sample_listed("") == "1.00"
    expect gap_count("worker_departed") is none
    show(web(7, 25, started: 200))
    if each(false, true) { expect sample_listed("") == "1.00" }
    expect sample_listed("7") == "1.25" and gap_count("worker_departed") == "1"
  })
}

test "what a worker used while unlisted goes to the service that matches when it's back"
    with scenarios {
  with_web_and_db(() => {
    show(web(7, 100))
    expect sample_listed("7") == "1.00" and sample_listed("") == "1.00"
    show(FakeTask { number: 7, name: "db", ticks: 250 })
    expect sample_listed("7") == "1.00" and cpu("db") == "1.50"
    for service in ["web", "db"] {
      expect value_of("service=\"{service}\",reason=\"changed_service\"}") == "1"
    }
  })
}

test "a list of processes that's wrong or missing stops a start, but not a run" with scenarios {
  with_machine(() => {
    show(web(7, 100))
    write_file("pids", "7 eight")
    refused = run_command("rules.json data --pids pids")
    expect refused.exit_code == 1 and refused.stderr.contains("other than process numbers")

    write_file("pids", "7")
    _ = start_collector("--pids pids --save-every 1s")
    if each(false, true) { remove_file("pids") } else { write_file("pids", "-7") }
    wait(1s)
    expect gap_count("sample_failed") == "1" and gap_count("worker_departed") is none
  })
}
