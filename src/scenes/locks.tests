// One collector at a time has the folder, whatever is removed from it or put in its place.
import io
import tasks
import server/scenarios {
  HostProcess, main_host, read_file, read_file_bytes, run_command, wait, write_file,
}
import ../main { with_machine }
import ../report
import ./machine {
  cpu, freeze_at, freeze_at_each_point, once, publish_once, published, reap, refused_as_second,
  remove_lock, replace_folder, round_operations, sample_once, saved_files, show, start_collector,
  to_out, web, with_scraper,
}

test "a second collector can't use the same folder" with scenarios {
  with_machine(() => {
    _ = start_collector()
    expect run_command(once) == refused_as_second
  })
}

test "another program's shared lock on the folder keeps a collector out, until it's released"
    with scenarios {
  with_machine(() => {
    show(web(7, 50))
    sample_once()
    before = saved_files()
    lock = main_host().run_function(() => io.lock("data/", 0s, shared: true))
    expect run_command(once) == refused_as_second and saved_files() == before
    _ = take lock
    sample_once()
  })
}

test "two runs at once count nothing twice" with scenarios {
  with_machine(() => {
    show(web(7, 100))
    results = simulate(only: [], () => tasks.map_index(2, _ => run_command(once)))
    expect results.all(run => run.exit_code == 0 or run.stderr.contains("another collector"))
    expect cpu("web") == "1.00"
  })
}

test "a frozen collector keeps a second one out when its lock is removed" with scenarios {
  with_machine(() => {
    show(web(7, 60))
    first = start_collector("--interval 1m")
    show(web(7, 61))
    _ = freeze_at_each_point(round_operations, () => {
      remove_lock()
      show(web(7, 79))
      before = saved_files()
      expect run_command(once) == refused_as_second and saved_files() == before
    })

    show(web(7, 80))
    wait(1m)
    expect cpu("web") == "0.80" and first.exit_code() is none and first.stderr() == ""
    first.signal(:kill)
    wait(1s)
    sample_once()
  })
}

// Empties the folder, and puts copies of its files back.
fn replace_files() {
  files = ["data/books", "data/totals.prom"].map(path => (path, read_file_bytes(path) else []))
  main_host().edit_disk(disk => {
    disk.files.retain((path, _) => not path.starts_with("data/"))
  })

  for (path, contents) in files { write_file(path, contents) }
}

test "a collector whose lock was removed takes it again, and carries on" with scenarios {
  with_machine(() => {
    show(web(7, 100))
    first = start_collector()
    match each(0..3) {
      0 => remove_lock()
      1 => replace_files()
      else => replace_folder()
    }

    show(web(7, 150))
    wait(11s)
    expect cpu("web") == "1.50" and first.exit_code() is none and first.stderr() == ""
    expect read_file("data/lock") is not none
    if each(false, true) { remove_lock() }
    expect run_command(once) == refused_as_second
  })
}

test "with --publish, a collector takes a new lock or folder, and carries on" with scenarios {
  with_scraper(() => {
    collecting = start_collector(to_out)
    match each(0..3) {
      0 => remove_lock()
      1 => replace_folder()
      else => {
        remove_lock()
        write_file("data/books", "damaged")
      }
    }

    show(web(7, 150))
    wait(11s)
    expect cpu("web", "out/web.prom") == "1.50" and collecting.stderr() == ""
    expect run_command("{once} {to_out}") == refused_as_second
  })
}

test "a collector whose folder was replaced doesn't publish over another's totals" with scenarios {
  with_machine(() => {
    show(web(7, 100))
    first = start_collector()
    replace_folder()
    show(web(8, 500, started: 200))
    sample_once()
    reap(8)
    wait(1m)
    expect cpu("web") == "6.00"
    expect first.wait_for_exit(1s) == 1 and first.stderr().contains("another collector")
  })
}

test "a collector whose folder was replaced gives way to one that published elsewhere"
    with scenarios {
  with_scraper(() => {
    first = start_collector(each("", "--publish out/first.prom"))
    saved = read_file_bytes("data/books") else panic("the books were saved")
    main_host().run_function(() => io.rename("data", "old"))
    write_file("data/books", saved)
    show(web(8, 500, started: 200))
    publish_once()
    reap(8)
    wait(1m)
    expect first.exit_code() == 1 and first.stderr().contains("another collector")

    publish_once()
    expect cpu("web", "out/web.prom") == "6.00"
  })
}

test "a frozen collector's save doesn't land in a folder that has replaced its own" with scenarios {
  with_machine(() => {
    show(web(7, 60))
    first = start_collector("--interval 1m")
    second_saved = freeze_at_each_point(round_operations, () => {
      replace_folder()
      show(web(8, 500, started: 200))
      sample_once()
      reap(8)
      saved_files()
    }) else return

    wait(1m)
    expect saved_files() == second_saved and cpu("web") == "5.60"
    expect first.exit_code() == 1 and first.stderr().contains("another collector")
  })
}

type Chore =
  | remove_lock
  | replace_files
  | replace_folder
  | start
  | run_once
  | stop_newest
  | replace_worker

type Chores = List<Chore> where it.size <= 10

// Someone who does chores while a collector runs, and who watches the totals.
type Operator { collectors: List<HostProcess>, seen: Text, workers: Int = 0 }

fn Operator.new(options: Str) -> Operator {
  first = start_collector(options)
  Operator { collectors: [first], seen: published() }
}

fn Operator.look(edit self) {
  expect report.follows(published(), @seen)
  @seen = published()
}

fn Operator.perform(edit self, chores: [Chore]) {
  for chore in chores {
    match chore {
      :remove_lock => remove_lock()
      :replace_files => replace_files()
      :replace_folder => replace_folder()
      :start => @collectors.push(start_collector("--save-every 2s"))
      :run_once => _ = run_command(once)
      :stop_newest => if @collectors.pop() is some(newest) { newest.signal(:term) }
      :replace_worker => {
        @workers += 1
        show(web(7, 100, started: 100 + @workers))
      }
    }

    for _ in 0..3 {
      wait(400ms)
      @look()
    }
  }
}

fn Operator.finish(edit self) {
  @perform([:replace_worker])
  for collector in @collectors { collector.signal(:term) }
  wait(1s)
  sample_once()
  @look()
}

test "no total drops, whatever is done to the folder between saves" (chores: Chores)
    with scenarios {
  set_time_limit(120s)
  with_machine(() => {
    var operator = Operator.new("--save-every 2s")
    operator.perform(chores)
    operator.finish()
  })
}

type Operation = Int where 1 <= it <= round_operations

test "no total drops, whatever is done while a collector is frozen at any point" (
  operation: Operation,
  chores: Chores,
) with scenarios {
  set_time_limit(120s)
  with_machine(() => {
    at_first = Operator.new("--interval 1m")
    var operator = freeze_at(operation, round_operations, () => {
      var busy = copy at_first
      busy.perform(chores + [:replace_worker, :run_once])
      busy
    }) else at_first

    operator.look()
    operator.finish()
  })
}
