// The loop that samples, saves and publishes.
import file_details
import io
import sockets
import ./books { Books }
import ./proc
import ./refusals { BlockedPublish, FatalRefusal }
import ./rules { Rule }
import ./store { Store }

pub data Plan {
  rules: List<Rule>,
  pids_file: Path?,
  interval: Duration,
  save_every: Duration,
  once: Bool,
}

pub data BadPidsFile {}

pub BadPidsFile is Shown {
  fn text(self) -> LogLine { "the --pids file has something other than process numbers" }
}

type Collector {
  plan: Plan,
  store: Store,
  books: Books,
  sampled_at: MonotonicTime,
  saved_at: MonotonicTime,
  is_failing: Bool = false,
}
  claim every method { books.follows(@books, old @books) }

pub spec fn follows_all_so_far(kept: Books) -> Bool {
  Store.load returned _
    and (every Store.load(_) returned loaded { books.follows(kept, loaded) })
    and every Store.save(_, saved) returned _ { books.follows(kept, saved) }
}

// Runs until a signal comes. A failure in the first round or in the last save ends the run, and so
// does a `FatalRefusal`, as when another collector has the folder.
pub fn run(folder: Path, publish_file: Path?, plan: Plan, signals: sockets.SignalQueue) {
  opened = store.open(folder, publish_file)
  start = Clock.monotonic()
  var collector = Collector {
    plan,
    books: opened.load(),
    store: opened,
    sampled_at: start,
    saved_at: start,
  }

  collector.store.catch_up(collector.books)
  collector.books.note_pause(:collector_stopped, Clock.now())
  collector.sample()
  collector.save()
  if plan.once { return }

  // The whole interval is a rest, so slow samples can't take over a processor.
  while signals.next(wait: plan.interval) is none {
    // The books only move forward, even in a round whose sample or save fails.
    invariant follows_all_so_far(collector.books)

    collector.sample_or_note()
    if Clock.monotonic() - collector.saved_at >= plan.save_every {
      collector.save() catch e {
        match e {
          io.Error(failure) => note_failed_save("{failure}")
          BlockedPublish(blocked) => note_failed_save("{blocked}")
          FatalRefusal(refusal) => fail refusal
        }
      }
    }
  }

  collector.sample_or_note()
  collector.save()
}

fn note_failed_save(why: LogLine) {
  Log.line("couldn't save and publish, and will try again: {why}")
}

fn Collector.sample(edit self) {
  start = Clock.monotonic()
  given = if @plan.pids_file is some(path) { read_pids(path, @plan.once) } else { none }
  found = proc.sample(Clock.now(), @books.request(@plan.rules, given))
  if start - @sampled_at > @plan.interval * 2 { @books.note_pause(:samples_delayed, found.time) }
  @books.enter(found, @plan.rules)
  @sampled_at = start
}

// A pipe can only be read once. After that it would seem to list no process.
fn read_pids(path: Path, once: Bool) -> Set<Int> {
  listing = if once { io.read(path) } else { file_details.open_regular_file(path).read_all() }
  var pids = Set<Int>()
  for word in listing.words() { pids.add(word.parse_digits(10) else fail BadPidsFile {}) }

  pids
}

// A failed sample says nothing about who has departed, so it leaves every account as it is.
fn Collector.sample_or_note(edit self) {
  @sample() catch e {
    if not @is_failing { Log.line("can't take samples, and will keep trying: {e}") }
    @is_failing = true
    @books.note_pause(:sample_failed, Clock.now())
    return
  }

  @is_failing = false
}

fn Collector.save(edit self) {
  @saved_at = Clock.monotonic()
  @store.renew_locks(@books)
  @store.save_and_publish(@books)
}
