// counters RULES FOLDER [--publish FILE] [--pids FILE] [--interval DURATION]
//   [--save-every DURATION] [--once]
//
// Samples the machine's processes, and publishes each service's totals in FOLDER/totals.prom, or in
// the --publish file.
import cli
import io
import sockets
import ./collector
import ./locked_folder
import ./places
import ./refusals { BlockedPublish, FatalRefusal }
import ./rules
import ./store

// Nothing is published until the same books have been saved, and there's no other way to write.
claim before places.Place.publish(_, _, published) {
  last store.Store.save(_, saved) returned _ and identical(saved, published)
}

// No total in the books that are saved is below one that this run has loaded or saved.
claim before store.Store.save(_, saved) { collector.follows_all_so_far(saved) }

claim never uses files except [
  files.read,
  locked_folder.open,
  locked_folder.lock_folder,
  locked_folder.lock_file,
  store.Store.save,
  places.Place.publish,
]

// Keeps per-service totals that never run backward.
data Options {
  rules: cli.File,           // a JSON list of rules, such as [{"service": "web", "name": "nginx"}]
  folder: cli.File,          // where to keep the books and publish totals.prom
  publish: cli.File?,        // publish at this file, in place of totals.prom in FOLDER
  pids: cli.File?,           // follow only the processes that this file lists at each sample
  interval: Period = 1s,     // how long to wait between samples
  save_every: Period = 10s,  // how often to save the books and publish
  once: Bool,                // take one sample, publish and exit
}

Options is cli.Cli {
  rules as "RULES"
  folder as "FOLDER"
  publish as "--publish FILE"
  pids as "--pids FILE"
  interval as "--interval DURATION"
  save_every as "--save-every DURATION"
}

type Period = Duration where it > 0s, "has to be above 0"

fn main() -> u8 {
  options = cli.read<Options>("counters") catch e { return cli.report(e) }
  source = io.read(options.rules.path()) catch e { return io.report(2, "counters: {e}") }
  plan = collector.Plan {
    rules: rules.parse(source) catch e { return io.report(2, "counters: {options.rules}: {e}") },
    pids_file: options.pids?.path(),
    interval: options.interval,
    save_every: options.save_every,
    once: options.once,
  }

  sockets.receive_signals([:int, :term, :hup], signals => {
    collector.run(options.folder.path(), options.publish?.path(), plan, signals)
  }) catch e {
    return match e {
      FatalRefusal(refusal) => io.report(1, "counters: {options.folder}: {refusal.message}")
      BlockedPublish(blocked) => io.report(1, "counters: {blocked}")
      collector.BadPidsFile(bad) => io.report(1, "counters: {bad}")
      io.Error(failure) => io.report(1, "counters: {failure}")
    }
  }

  0
}
