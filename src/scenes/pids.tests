// The --pids option.
import server/scenarios { CommandResult, remove_file, run_command, wait, write_file }
import ../fake_proc { FakeTask }
import ../main { with_machine }
import ./machine { cpu, gap_count, once, reap, show, start_collector, value_of, web }

test "only the given processes are followed, and one that's given again isn't recounted"
    with scenarios {
  with_machine(() => {
    show(web(7, 100))
    show(web(8, 1000, started: 200))
    write_file("pids", "7 7\n9\n")
    _ = start_collector("--pids pids --save-every 1s")
    expect cpu("web") == "1.00"

    for (pids, expected) in [("7\n8\n", "11.00"), ("", "11.00"), ("7", "11.00")] {
      write_file("pids", pids)
      wait(1s)
      expect cpu("web") == expected
    }

    show(web(7, 101))
    wait(1s)
    expect cpu("web") == "11.01" and gap_count("joined_late") is none
  })
}

test "a list of processes that's wrong or missing stops a start, but not a run" with scenarios {
  with_machine(() => {
    show(web(7, 100))
    write_file("pids", "7 eight")
    refused = run_command("rules.json data --pids pids")
    expect refused.exit_code == 1 and refused.stderr.contains("other than process numbers")

    write_file("pids", "7")
    _ = start_collector("--pids pids --save-every 1s")
    if each(false, true) { remove_file("pids") } else { write_file("pids", "-7") }
    wait(1s)
    expect gap_count("sample_failed") == "1" and gap_count("worker_departed") is none
  })
}

fn with_web_and_db(scene: fn()) {
  with_machine(() => {
    write_file("rules.json", `[{"service": "web", "name": "web"}, {"service": "db", "name": "db"}]`)
    scene()
  })
}

// Samples the listed processes in a run of its own, and returns web's time.
fn sample_listed(pids: Str) -> Text? {
  write_file("pids", pids)
  expect run_command("{once} --pids pids") == CommandResult {}
  cpu("web")
}

test "a worker that's missing from one list loses nothing, and leaves no note" with scenarios {
  with_web_and_db(() => {
    for (ticks, pids, expected) in [(100, "7", "1.00"), (200, "", "1.00"), (300, "7", "3.00")] {
      show(web(7, ticks))
      expect sample_listed(pids) == expected
    }

    expect gap_count("worker_departed") is none and gap_count("joined_late") is none
  })
}

test "an unlisted worker loses nothing when a younger one leaves" with scenarios {
  with_web_and_db(() => {
    show(web(7, 100))
    show(web(8, 50, started: 200))
    expect sample_listed("7 8") == "1.50"
    reap(8)
    show(web(7, 200))
    expect sample_listed("") == "1.50"
    show(web(7, 300))
    expect sample_listed("7") == "3.50"
    expect gap_count("worker_departed") == "1" and gap_count("joined_late") is none
  })
}

test "the number of a worker that ended while unlisted starts a separate account" with scenarios {
  with_web_and_db(() => {
    show(web(7, 100))
    expect sample_listed("7") == "1.00" and sample_listed("") == "1.00"
    expect gap_count("worker_departed") is none
    show(web(7, 25, started: 200))
    if each(false, true) { expect sample_listed("") == "1.00" }
    expect sample_listed("7") == "1.25" and gap_count("worker_departed") == "1"
  })
}

test "what a worker used while unlisted goes to the service that matches when it's back"
    with scenarios {
  with_web_and_db(() => {
    show(web(7, 100))
    expect sample_listed("7") == "1.00" and sample_listed("") == "1.00"
    show(FakeTask { number: 7, name: "db", ticks: 250 })
    expect sample_listed("7") == "1.00" and cpu("db") == "1.50"
    for service in ["web", "db"] {
      expect value_of("service=\"{service}\",reason=\"changed_service\"}") == "1"
    }
  })
}
