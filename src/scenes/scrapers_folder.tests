// What other programs and collectors can do in the folder of the --publish file.
import file_details
import io
import system { OpenFile }
import unix { FileInfo }
import server/scenarios {
  CommandResult, main_host, read_file, read_file_bytes, remove_file, run_command, start_command,
  wait, write_file,
}
import ./machine {
  cpu, freeze_at_each_point, names_in, once, publish_once, publish_round_operations, reap,
  replace_folder, show, start_collector, to_out, web, with_scraper,
}

test "another program's file isn't taken for the --publish file" with scenarios {
  with_scraper(() => {
    write_file("out/disk.prom", "disk_free_bytes 12\n")
    file = each("out/disk.prom", "rules.json")
    before = read_file(file)
    refused = run_command("{once} --publish {file}")
    expect refused.exit_code == 1 and refused.stderr.contains(file) and read_file(file) == before
  })
}

test "a --publish file with a line that's cut short is refused, and left as it is" with scenarios {
  with_scraper(() => {
    cut_line = `service_cpu_seconds_total{service="web",mo`
    write_file("out/web.prom", cut_line)
    refused = run_command("{once} {to_out}")
    expect refused.exit_code == 1 and refused.stderr.contains("out/web.prom")
    expect read_file("out/web.prom") == cut_line
  })
}

test "a --publish file that's removed at any point in a save makes no save fail" with scenarios {
  with_scraper(() => {
    collecting = start_collector("{to_out} --interval 1m")
    _ = freeze_at_each_point(publish_round_operations, () => remove_file("out/web.prom"))
    wait(1m)
    expect cpu("web", "out/web.prom") == "1.00" and collecting.stderr() == ""
  })
}

fn plant_link(target: Path) {
  main_host().run_function(() => {
    io.remove("out/web.prom")
    file_details.make_symlink(target, "out/web.prom")
  })
}

fn planted_link() -> Text? {
  target =
    main_host().run_function(() => file_details.link_target("out/web.prom") catch _ { List<u8>() })
  if target.is_empty() { none } else { target.utf8_lossy() }
}

test "a link at the --publish file is refused, and it and its target are left alone"
    with scenarios {
  with_scraper(() => {
    main_host().run_function(() => io.make_folders("etc"))
    if each(true, false) { write_file("etc/conf", "# settings\n") }
    before = read_file("etc/conf")
    plant_link("../etc/conf")
    refused = run_command("{once} {to_out}")
    expect refused.exit_code == 1 and refused.stderr.contains("out/web.prom")
    expect read_file("etc/conf") == before and planted_link() == "../etc/conf"
    expect names_in("out") == ["web.prom"]
  })
}

test "a link among the folders above the --publish file is followed" with scenarios {
  with_scraper(() => {
    main_host().run_function(() => file_details.make_symlink("out", "via"))
    publish_once("via/other.prom")
    expect cpu("web", "out/other.prom") == "1.00"
  })
}

test "a link that's planted between saves fails each of them, until it's removed" with scenarios {
  with_scraper(() => {
    write_file("out/disk.prom", "disk_free_bytes 12\n")
    (target, victim, contents) = each<(Path, Str, Str)>(
      ("disk.prom", "out/disk.prom", "disk_free_bytes 12\n"),
      ("../data/lock", "data/lock", ""),
    )

    (options, time_planted, time_to_recover) = each(
      (to_out, 11s, 10s),
      ("--publish out/web.prom --interval 50ms --save-every 50ms", 1s, 100ms),
    )
    collecting = start_collector(options)
    wait(25ms)
    plant_link(target)
    wait(time_planted)
    expect read_file(victim) == contents and planted_link() == target.display()
    expect collecting.stderr().contains("will try again: \"out/web.prom\": it's a symbolic link")

    main_host().run_function(() => io.remove("out/web.prom"))
    wait(time_to_recover)
    expect planted_link() is none and cpu("web", "out/web.prom") == "1.00"
  })
}

test "whenever a link is planted, and wherever it leads, no file elsewhere is written"
    with scenarios {
  set_time_limit(120s)
  with_scraper(() => {
    _ = start_collector("{to_out} --interval 1m")
    main_host().run_function(() => io.make_folders("etc"))
    match each(0..3) {
      0 => remove_file("out/web.prom")
      1 => write_file("etc/conf", "# settings\n")
      else => write_file("etc/conf", read_file("out/web.prom") else "")
    }

    before = (names_in("etc"), read_file("etc/conf"))
    _ = freeze_at_each_point(publish_round_operations, () => plant_link("../etc/conf"))
    wait(1m)
    expect (names_in("etc"), read_file("etc/conf")) == before and names_in("out") == ["web.prom"]
  })
}

// Creates the draft of the --publish file, and holds a lock on it until the result is dropped.
fn lock_draft() -> (OpenFile, OpenFile) {
  main_host().run_function(() => {
    :ok(folder) = FileInfo.open_parent("out/web.prom", :manage) else panic("it's there")
    :ok(draft) = Disk.draft_in_turn(folder, "web.prom", :writable, none) else panic("it's free")
    (draft, folder)
  })
}

// A second web process uses 1.00 s, idles for 5 s and exits.
fn run_a_brief_worker() {
  wait(1s)
  show(web(8, 100, started: 200))
  wait(5s)
  reap(8)
}

const busy_options = "--publish out/web.prom --interval 100ms --save-every 1s"

test "while the draft is locked, the collector goes on sampling" with scenarios {
  with_scraper(() => {
    collecting = start_collector(busy_options)
    lock = lock_draft()
    run_a_brief_worker()
    wait(3s)
    expect cpu("web", "out/web.prom") == "1.00"
    _ = take lock
    wait(1200ms)
    expect cpu("web", "out/web.prom") == "2.00"
    expect collecting.stderr().contains("will try again: \"out/web.prom\"")
  })
}

test "while the draft is locked, the collector saves its books and stops when it's told to"
    with scenarios {
  with_scraper(() => {
    collecting = start_collector(busy_options)
    lock = lock_draft()
    run_a_brief_worker()
    collecting.signal(:term)
    expect collecting.wait_for_exit(2500ms) == 1
    expect collecting.stderr().contains("counters: \"out/web.prom\"")

    refused = start_command("{once} {to_out}")
    expect refused.wait_for_exit(1200ms) == 1 and refused.stderr().contains("out/web.prom")
    _ = take lock
    publish_once()
    expect cpu("web", "out/web.prom") == "2.00"
  })
}

test "a collector with new books can't take over another's --publish file" with scenarios {
  with_scraper(() => {
    _ = start_collector(to_out)
    before = read_file("out/web.prom")
    refused = run_command("rules.json other --once {to_out}")
    expect refused.exit_code == 1 and refused.stderr.contains("isn't this collector's")
    expect read_file("out/web.prom") == before
  })
}

test "collectors share the scraper's folder, wherever one of them is held up" with scenarios {
  with_scraper(() => {
    write_file("out/disk.prom", "disk_free_bytes 12\n")
    first = start_collector("--publish out/a.prom --interval 1m")
    second = start_command("rules.json data2 --publish out/b.prom --interval 1h")
    wait(1s)
    _ = freeze_at_each_point(publish_round_operations, () => {
      expect run_command("rules.json data3 --once --publish out/c.prom") == CommandResult {}
      expect names_in("out").filter(name => name.ends_with(".prom"))
        == ["a.prom", "b.prom", "c.prom", "disk.prom"]
      expect cpu("web", "out/a.prom") == "1.00"
    })

    expect [first, second].all(one => one.exit_code() is none and one.stderr() == "")
    expect cpu("web", "out/a.prom") == "1.00" and cpu("web", "out/b.prom") == "1.00"
    expect read_file("out/disk.prom") == "disk_free_bytes 12\n"
  })
}

test "a frozen collector doesn't lower what another has published at the same file" with scenarios {
  with_scraper(() => {
    _ = start_collector("{to_out} --interval 1m")
    second = freeze_at_each_point(publish_round_operations, () => {
      replace_folder()
      show(web(8, 500, started: 200))
      started = start_command("{once} {to_out}")
      wait(1s)  // It has finished by now, unless the first has its turn at the file.
      started
    }) else return

    expect second.exit_code() == 0 and cpu("web", "out/web.prom") == "6.00"
    reap(8)
    wait(2m)
    expect cpu("web", "out/web.prom") == "6.00"
  })
}

test "a frozen collector holds another up for a second at most, and then finishes its own save"
    with scenarios {
  with_scraper(() => {
    first = start_collector("{to_out} --interval 1m")
    main_host().run_function(() => io.make_folders("other"))
    write_file("other/books", read_file_bytes("data/books") else [])
    _ = freeze_at_each_point(publish_round_operations, () => {
      if names_in("out") != ["web.prom"] {  // The first has its draft.
        second = start_command("rules.json other --once {to_out}")
        expect second.wait_for_exit(1200ms) == 1 and second.stderr().contains("out/web.prom")
      }

      wait(5s)
    })

    expect first.stderr() == ""
  })
}
