// A collector that keeps running, through delays and failures.
import server/scenarios { main_host, remove_file, set_disk_fault, wait, write_file }
import ../fake_proc { boot_file }
import ../main { with_machine }
import ./machine { cpu, gap_count, reap, show, start_collector, web }

test "it samples each second, publishes every ten, and does both once more when stopped"
    with scenarios {
  with_machine(() => {
    show(web(7, 100))
    collecting = start_collector()
    show(web(8, 30, started: 200))
    wait(1s)
    reap(8)
    wait(8s)
    expect cpu("web") == "1.00"
    wait(2s)
    expect cpu("web") == "1.30"

    show(web(7, 105))
    collecting.signal(each(:term, :int, :hup))
    expect collecting.wait_for_exit(100ms) == 0
    expect cpu("web") == "1.35"
      and collecting.stderr() == ""
      and gap_count("samples_delayed") is none
  })
}

test "a collector that was held up notes it" with scenarios {
  with_machine(() => {
    _ = start_collector("--save-every 1s")
    main_host().pause(1m)
    wait(2m)
    expect gap_count("samples_delayed") == "1"
  })
}

test "failed samples are noted and logged once, and close no account" with scenarios {
  with_machine(() => {
    show(web(7, 100))
    collecting = start_collector("--save-every 1s")
    remove_file(boot_file)
    wait(3s)
    expect gap_count("sample_failed") == "3" and collecting.stderr().lines().size == 1
    write_file(boot_file, "first\n")
    show(web(7, 150))
    wait(1s)
    expect cpu("web") == "1.50" and gap_count("worker_departed") is none
  })
}

test "while the books can't be saved, nothing is published and nothing is lost" with scenarios {
  with_machine(() => {
    show(web(7, 100))
    collecting = start_collector()
    show(web(7, 150))
    set_disk_fault(each(:full, :error))
    wait(25s)
    expect cpu("web") == "1.00" and collecting.stderr().contains("couldn't save")
    set_disk_fault(:ok)
    reap(7)
    wait(10s)
    expect cpu("web") == "1.50"
  })
}
