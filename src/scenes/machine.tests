// What the scenes share: changing the simulated machine's /proc, running the collector on it, and
// reading what that has published. Times are in ticks, of 0.01 s each.
import io
import sim
import server/scenarios {
  CommandResult, HostProcess, main_host, read_file, read_file_bytes, run_command, start_command,
  wait, write_file,
}
import ../fake_proc { FakeTask }
import ../main { with_machine }

// A process that `with_machine` puts in the service "web".
pub fn web(number: Int, ticks: Int, started: Int = 100) -> FakeTask {
  FakeTask { number, name: "web", command: "web\0--serve\0", ticks, started }
}

// Starts a process, or changes it.
pub fn show(task: FakeTask) {
  for (path, contents) in task.files() { write_file(path, contents) }
}

// The folders have to go too, or the task would still be there, and only be unreadable.
pub fn reap(number: Int, thread_of: Int? = none) {
  folder = "{FakeTask { number, thread_of }.folder()}/"
  main_host().edit_disk(disk => {
    disk.files.retain((path, _) => not path.starts_with(folder))
    disk.folders.retain((path, _) => not "{path}/".starts_with(folder))
  })
}

pub const once = "rules.json data --once"

pub const to_out = "--publish out/web.prom"

// One web process has used 1.00 s, and `out` is an empty folder.
pub fn with_scraper(scene: fn()) {
  with_machine(() => {
    write_file("rules.json", `[{"service": "web", "name": "web"}]`)
    show(web(7, 100))
    main_host().run_function(() => io.make_folders("out"))
    scene()
  })
}

pub fn sample_once() { expect run_command(once) == CommandResult {} }

pub fn publish_once(file: Str = "out/web.prom") {
  expect run_command("{once} --publish {file}") == CommandResult {}
}

// Starts the collector, and waits until halfway between its first two samples.
pub fn start_collector(options: Str = "") -> HostProcess {
  collecting = start_command("rules.json data {options}".trim())
  wait(500ms)
  collecting
}

pub fn published() -> Text { read_file("data/totals.prom") else "" }

pub fn value_of(series: Str, file: Str = "data/totals.prom") -> Text? {
  text = try read_file(file)
  copy try text.cut_text("{series} ").1?.cut('\n').0
}

pub fn cpu(service: Str, file: Str = "data/totals.prom") -> Text? {
  value_of("_seconds_total\{service=\"{service}\",mode=\"user\"}", file)
}

pub fn switches(service: Str) -> Text? {
  value_of("_switches_total\{service=\"{service}\",kind=\"voluntary\"}")
}

pub fn gap_count(reason: Str) -> Text? { value_of("reason=\"{reason}\"}") }

pub fn saved_files() -> List<List<u8>?> {
  ["data/books", "data/totals.prom"].map(path => read_file_bytes(path))
}

pub fn names_in(folder: Path) -> List<Text> {
  main_host().run_function(() => io.list_names(folder))
}

pub fn remove_lock() {
  main_host().edit_disk(disk => _ = disk.files.swap_remove("data/lock"))
}

// Puts a copy of the folder in its place, as a move to another disk would.
pub fn replace_folder() {
  files = ["data/books", "data/totals.prom"].map(path => (path, read_file_bytes(path) else []))
  main_host().run_function(() => io.rename("data", "data.{Clock.now().ms()}"))
  for (path, contents) in files { write_file(path, contents) }
}

pub const refused_as_second = CommandResult {
  exit_code: 1,
  stderr: "counters: data: another collector is using it\n",
}

// More file operations than one sample and one save take, without and with --publish.
pub const round_operations = 40
pub const publish_round_operations = 60

// Waits through the second round of a collector that was just started with `--interval 1m`. It's
// frozen before that round's `operation`th file operation while `meanwhile` runs, which has to take
// under 30 s. Returns none if the round had fewer. It has to have fewer than `limit`, or a test
// that tries each number up to that would leave some points out.
pub fn freeze_at<T: Owned>(operation: Int, limit: Int, meanwhile: fn() -> T) -> T? {
  (_, outcome) = sim.pause_at_file_operation(operation, 1m, () => wait(90s), _ => meanwhile())
  if operation == limit { expect outcome is none }
  outcome
}

pub fn freeze_at_each_point<T: Owned>(limit: Int, meanwhile: fn() -> T) -> T? {
  freeze_at(each(1..=limit), limit, meanwhile)
}
