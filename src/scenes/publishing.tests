// The --publish option, where nothing else gets in the way.
import file_details
import io
import server/scenarios {
  CommandResult, main_host, power_loss, read_file, read_file_bytes, remove_file, run_command, wait,
  write_file,
}
import ../report
import ./machine {
  cpu, names_in, once, publish_once, published, reap, sample_once, saved_files, show,
  start_collector, to_out, web, with_scraper,
}

fn mode_of(file: Path) -> Int? {
  main_host().run_function(() => file_details.metadata(file, true)?.mode)
}

test "--publish puts the totals in its file, with the usual permissions, and not in the folder"
    with scenarios {
  with_scraper(() => {
    (umask, mode) = each((0o022, 0o644), (0o007, 0o660))
    main_host().edit_disk(disk => disk.default_umask = umask)
    publish_once()
    expect cpu("web", "out/web.prom") == "1.00"
    expect names_in("data") == ["books", "lock"] and names_in("out") == ["web.prom"]

    expect run_command("rules.json plain --once") == CommandResult {}
    expect mode_of("out/web.prom") == mode and mode_of("plain/totals.prom") == mode

    main_host().run_function(() => file_details.chmod("out/web.prom", 0o640))
    publish_once()
    expect mode_of("out/web.prom") == 0o640
  })
}

test "the --publish file may have any name, and may be in the folder" with scenarios {
  with_scraper(() => {
    file = each("web", "out/books", "out/.web.txt", "data/web.prom", "data/totals.prom")
    for _ in 0..2 { publish_once(file) }
    expect cpu("web", file) == "1.00"
  })
}

test "a dash isn't a --publish file, but a name can begin with one" with scenarios {
  with_scraper(() => {
    // The simulated machine has `data` from the start, so this names another folder.
    before = names_in(".")
    expect run_command("rules.json new --once --publish -").exit_code == 2
    expect names_in(".") == before
    publish_once("./-x")
    expect cpu("web", "-x") == "1.00"
  })
}

test "--publish can be added, changed and dropped, and earlier files are left as they are"
    with scenarios {
  with_scraper(() => {
    sample_once()
    first = published()
    expect cpu("web") == "1.00"

    show(web(7, 150))
    publish_once()
    second = read_file("out/web.prom")
    expect cpu("web", "out/web.prom") == "1.50" and published() == first

    show(web(7, 160))
    publish_once("out/other.prom")
    expect cpu("web", "out/other.prom") == "1.60" and published() == first

    show(web(7, 175))
    sample_once()
    expect cpu("web") == "1.75" and read_file("out/web.prom") == second
  })
}

test "the --publish file is written every ten seconds, and once more at a stop" with scenarios {
  with_scraper(() => {
    collecting = start_collector(to_out)
    show(web(7, 130))
    wait(9s)
    expect cpu("web", "out/web.prom") == "1.00"
    wait(2s)
    expect cpu("web", "out/web.prom") == "1.30"

    show(web(7, 135))
    collecting.signal(:term)
    expect collecting.wait_for_exit(100ms) == 0 and cpu("web", "out/web.prom") == "1.35"
  })
}

test "a --publish file that's removed is back after the next save" with scenarios {
  with_scraper(() => {
    collecting = start_collector(to_out)
    remove_file("out/web.prom")
    wait(11s)
    expect cpu("web", "out/web.prom") == "1.00" and collecting.stderr() == ""
  })
}

test "a --publish file that can't be written stops a start, and its folder isn't made"
    with scenarios {
  with_scraper(() => {
    expect run_command("{once} --publish nowhere/web.prom") == CommandResult {
      exit_code: 1,
      stderr: "counters: \"nowhere/web.prom\": no such file or folder\n",
    }

    expect not names_in(".").has("nowhere")
    expect run_command("{once} --publish out")
      == CommandResult { exit_code: 1, stderr: "counters: \"out\": it's a folder\n" }
    expect run_command("{once} --publish=").exit_code == 2
  })
}

test "the --publish file can't be the books or the lock, however it's spelled" with scenarios {
  with_scraper(() => {
    has_books = each(false, true)
    if has_books { sample_once() }
    before = saved_files()
    name = each("books", "lock")
    main_host().run_function(() => {
      file_details.make_symlink("../data/books", "out/books")
      file_details.make_symlink("../data/lock", "out/lock")
      file_details.make_symlink("data", "alias")
    })

    file = each("data/{name}", "./out/../data/{name}", "alias/{name}", "out/{name}")
    refused = run_command("{once} --publish {file}")
    expect refused.exit_code == 1
    if file == "out/books" and not has_books {
      expect refused.stderr.contains("it's a symbolic link")  // It leads nowhere so far.
    } else {
      expect refused.stderr.contains("the collector's books or its lock")
    }

    expect saved_files() == before
  })
}

test "a failure to publish is logged and tried again, but ends the last save with 1"
    with scenarios {
  with_scraper(() => {
    collecting = start_collector(to_out)
    main_host().run_function(() => io.remove_tree("out"))
    show(web(7, 150))
    wait(11s)
    expect collecting.exit_code() is none and collecting.stderr().contains("out/web.prom")

    main_host().run_function(() => io.make_folders("out"))
    wait(10s)
    expect cpu("web", "out/web.prom") == "1.50"

    main_host().run_function(() => io.remove_tree("out"))
    collecting.signal(:term)
    expect collecting.wait_for_exit(1s) == 1
    expect collecting.stderr().ends_with("counters: \"out/web.prom\": no such file or folder\n")
  })
}

test "books that are behind the --publish file, or an earlier totals.prom, are refused"
    with scenarios {
  with_scraper(() => {
    publish_once()
    older = read_file_bytes("data/books") else panic("the books were saved")
    show(web(7, 150))
    (file, message) = each(
      ("out/web.prom", "\"out/web.prom\": it's ahead of the books"),
      ("data/totals.prom", "data: totals.prom is ahead of the books"),
    )

    if file == "out/web.prom" { publish_once() } else { sample_once() }
    if each(false, true) { remove_file("data/books") } else { write_file("data/books", older) }
    before = (saved_files(), read_file("out/web.prom"))
    refused = run_command("{once} {to_out}")
    expect refused.exit_code == 1 and refused.stderr.contains(message)
    expect (saved_files(), read_file("out/web.prom")) == before

    for path in ["data/books", "data/totals.prom", "out/web.prom"] { remove_file(path) }
    publish_once()
  })
}

test "a --publish file that's behind the books is restored, even if no sample can be taken"
    with scenarios {
  with_scraper(() => {
    publish_once()
    older = read_file_bytes("out/web.prom") else panic("it was published")
    show(web(7, 110))
    publish_once()

    write_file("out/web.prom", older)
    expect run_command("{once} {to_out} --pids not_there_yet").exit_code == 1
    expect cpu("web", "out/web.prom") == "1.10" and read_file("data/totals.prom") is none
  })
}

test "whatever fails, no total in the --publish file goes down" with scenarios {
  with_scraper(() => {
    main_host().edit_disk(disk => disk.mount("out"))
    show(web(8, 1000))
    publish_once()
    first = read_file("out/web.prom") else ""

    show(web(8, 1001))
    _ = simulate(() => run_command("{once} {to_out}"))
    second = read_file("out/web.prom") else ""
    expect report.follows(second, first)
    expect names_in("out").filter(name => name.ends_with(".prom")) == ["web.prom"]

    power_loss()
    reap(8)
    publish_once()
    expect report.follows(read_file("out/web.prom") else "", second)
    expect cpu("web", "out/web.prom") is "11.00" | "11.01"
  })
}
