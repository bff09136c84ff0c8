// counters RULES FOLDER
//
// Samples the machine's processes, and publishes each service's totals in FOLDER/totals.prom.
import cli
import io
import ./proc
import ./rules { Rule }
import ./store { Store }

// Nothing is published until the same books have been saved, and there's no other way to write.
claim before store.Store.publish(_, published) {
  last store.Store.save(_, saved) returned _ and identical(saved, published)
}

claim never uses files except [files.read, store.open, store.Store.save, store.Store.publish]

// Keeps per-service totals that never run backward.
data Options {
  rules: cli.File,   // a JSON list of rules, such as [{"service": "web", "name": "nginx"}]
  folder: cli.File,  // where to keep the books and publish totals.prom
}

Options is cli.Cli { rules as "RULES", folder as "FOLDER" }

fn collect(folder: Path, rule_list: [Rule]) {
  kept_in = store.open(folder)
  var kept = kept_in.load()
  kept.note_pause(:collector_stopped, Clock.now())
  kept.enter(proc.sample(Clock.now(), rules.need_details(rule_list)), rule_list)
  kept_in.save_and_publish(kept)
}

fn main() -> u8 {
  options = cli.read<Options>("counters") catch e { return cli.report(e) }
  source = io.read(options.rules.path()) catch e { return io.report(2, "counters: {e}") }
  rule_list = rules.parse(source) catch e { return io.report(2, "counters: {options.rules}: {e}") }
  collect(options.folder.path(), rule_list) catch e {
    return match e {
      store.Refusal(refusal) => io.report(1, "counters: {options.folder}: {refusal.message}")
      io.Error(failure) => io.report(1, "counters: {failure}")
    }
  }

  0
}
