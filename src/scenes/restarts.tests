// What's kept across kills, power cuts, failing disks and upgrades.
import io
import server/scenarios {
  main_host, power_loss, read_file_bytes, remove_file, run_command, wait, write_file,
}
import ../counts { Counts }
import ../fake_proc { FakeTask, boot_file, randomized_flag }
import ../main { with_machine }
import ../report
import ./machine {
  cpu, gap_count, once, published, reap, sample_once, show, start_collector, switches, web,
}

test "after a kill, it catches up with the workers that are left, and notes the gap"
    with scenarios {
  with_machine(() => {
    show(web(7, 100))
    collecting = start_collector()
    show(web(7, 150))
    wait(3s)
    collecting.signal(:kill)
    show(web(7, 170))
    wait(1m)
    expect cpu("web") == "1.00"
    _ = start_collector()
    expect cpu("web") == "1.70" and gap_count("collector_stopped") == "1"
  })
}

test "a reader never sees a total drop, wherever a running collector is killed" with scenarios {
  with_machine(() => {
    show(web(7, 100))
    sample_once()
    var seen = published()

    // A power cut could also take back the pretend /proc. Those are left to the test "whatever
    // fails, no total goes down and nothing is counted twice".
    simulate(only: [:crash], () => {
      collecting = start_collector("--save-every 2s")
      for step in 1..=4 {
        show(web(7, 100 + step))
        wait(1s)
        expect report.follows(published(), seen)
        seen = published()
      }

      collecting.signal(:kill)
    })

    sample_once()
    expect report.follows(published(), seen) and cpu("web") == "1.04"
  })
}

test "whatever fails, no total goes down and nothing is counted twice" with scenarios {
  with_machine(() => {
    show(web(7, 100))
    show(web(8, 1000))
    sample_once()
    first = published()

    show(web(7, 110))
    show(web(8, 1001))
    _ = simulate(() => run_command(once))
    second = published()
    expect report.follows(second, first)

    // If the books had fallen behind what was published, this would leave no way to catch up.
    power_loss()
    show(web(7, 110))
    reap(8)
    sample_once()
    expect report.follows(published(), second)
    expect cpu("web") is "11.10" | "11.11"  // The last tick of 8 is lost if no save had it.
  })
}

test "totals that a power cut took back are restored, even if no sample can be taken"
    with scenarios {
  with_machine(() => {
    show(web(7, 100))
    sample_once()
    older = published()
    show(web(7, 110))
    sample_once()
    newer = published()

    write_file("data/totals.prom", older)
    expect run_command("{once} --pids not_there_yet").exit_code == 1
    expect published() == newer
  })
}

test "books that are missing, older or damaged are refused, and nothing changes" with scenarios {
  with_machine(() => {
    show(web(7, 10))
    sample_once()
    older = read_file_bytes("data/books") else panic("the books were saved")
    show(web(7, 20))
    sample_once()
    before = published()

    fault = each(0..3)
    if fault == 0 { remove_file("data/books") }
    if fault > 0 {
      write_file("data/books", if fault == 1 { older } else { older[1..] })
    }

    left = read_file_bytes("data/books")
    refused = run_command(once)
    expect refused.exit_code == 1
    expect refused.stderr.contains(if fault == 2 { "are damaged" } else { "is ahead of the books" })
    expect published() == before and read_file_bytes("data/books") == left
  })
}

test "an older copy of the whole folder is accepted, and lowers the totals" with scenarios {
  with_machine(() => {
    show(web(7, 50))
    sample_once()
    main_host().run_function(() => {
      io.make_folders("backup")
      for name in io.list_names("data") { io.copy_file("data/{name}", "backup/{name}") }
    })

    show(web(7, 100))
    sample_once()
    expect cpu("web") == "1.00"
    reap(7)
    main_host().run_function(() => {
      io.remove_tree("data")
      io.rename("backup", "data")
    })

    sample_once()
    expect cpu("web") == "0.50"
  })
}

const runner_and_jobs = `[{"service": "runner", "name": "runner", "children": "jobs"}, {"service": "jobs", "name": "job"}]`

fn runner(reaped_ticks: Int) -> FakeTask {
  FakeTask { number: 10, name: "runner", started: 1, reaped: Counts { user_ticks: reaped_ticks } }
}

fn job(ticks: Int) -> FakeTask {
  FakeTask { number: 20, parent: 10, name: "job", started: 3, ticks }
}

test "what's reaped while the collector is down is counted once" with scenarios {
  with_machine(() => {
    write_file("rules.json", runner_and_jobs)
    show(runner(0))
    show(job(100))
    start_collector().signal(:kill)
    wait(1s)
    expect cpu("jobs") == "1.00"

    reap(20)
    show(runner(250))
    for _ in 0..2 {
      collecting = start_collector()
      expect cpu("jobs") == "2.50" and cpu("runner") == "0.00"
      collecting.signal(:kill)
      wait(1s)
    }
  })
}

test "whatever fails, what has been reaped is counted once" with scenarios {
  with_machine(() => {
    write_file("rules.json", runner_and_jobs)
    show(runner(0))
    show(job(100))
    sample_once()
    reap(20)
    show(runner(250))
    _ = simulate(() => run_command(once))
    before = published()
    sample_once()
    expect report.follows(published(), before) and cpu("jobs") == "2.50"
  })
}

// The first build wrote these files. Never write them again: add another folder for a new layout.
const earlier_books: [u8] = embed "../../test/earlier/1/books"
const earlier_totals: [u8] = embed "../../test/earlier/1/totals.prom"

// The folder and the running processes, as that build left them.
fn with_earlier_build(scene: fn()) {
  with_machine(() => {
    write_file("data/books", earlier_books)
    write_file("data/totals.prom", earlier_totals)
    write_file(boot_file, "second\n")
    show(FakeTask { ..web(7, 100), switches: 10, thread_count: 2, flags: randomized_flag })
    show(FakeTask { number: 9, thread_of: 7, started: 120, switches: 1000 })
    show(FakeTask { number: 20, name: "job", ticks: 30, started: 200, switches: 3 })
    show(FakeTask { number: 40, name: "sh", ticks: 70, started: 400 })
    scene()
  })
}

test "an upgrade keeps every total and note, and counts nothing again" with scenarios {
  with_earlier_build(() => {
    before = published()
    if each(false, true) { remove_file("data/totals.prom") }
    sample_once()
    notes = "# HELP service_coverage_gaps_total"
    expect published().cut_text(notes).0 == before.cut_text(notes).0
    expect report.follows(published(), before) and gap_count("machine_rebooted") == "1"
  })
}

test "after an upgrade, each account carries on from its mark" with scenarios {
  with_earlier_build(() => {
    expect cpu("web") == "11.47" and switches("web") == "1260"
    show(web(40, 71, started: 400))  // It was in no service.
    show(web(30, 40, started: 300))  // Its account was closed.
    show(FakeTask { number: 9, thread_of: 7, started: 120, switches: 1005 })
    sample_once()
    expect cpu("web") == "11.48" and switches("web") == "1265"
  })
}

// The last build without `children` wrote these. They have 3.00 s for jobs, of which 1.00 s is from
// job 20. Process 30 was in no service, and had used 2.00 s.
const books_without_children: [u8] = embed "../../test/earlier/2/books"

test "with older books, nothing that was reaped before the first sample is added" with scenarios {
  with_machine(() => {
    write_file("rules.json", runner_and_jobs)
    has_older_books = each(true, false)
    if has_older_books { write_file("data/books", books_without_children) }
    show(runner(500))
    show(job(100))
    show(FakeTask { number: 30, parent: 10, name: "cc", started: 4, ticks: 200 })
    for _ in 0..2 { sample_once() }
    expect cpu("jobs") == if has_older_books { "3.00" } else { "6.00" }

    reap(20)
    show(runner(675))
    sample_once()
    expect cpu("jobs") == if has_older_books { "3.75" } else { "6.75" }

    reap(30)
    show(runner(900))
    sample_once()
    expect cpu("jobs") == if has_older_books { "6.00" } else { "9.00" }
    expect gap_count("children_unsure") is none
  })
}
