// Notes on where the totals may fall short of what was really used, or put it in the wrong service.
import bytes { Bytes }

pub table Reason     | explanation: Str {
  collector_stopped  | "the collector wasn't running, so it missed workers that came and went"
  samples_delayed    | "a sample was late, so more short-lived workers may have been missed"
  sample_failed      | "a sample couldn't be taken, and the collector's log says why"
  machine_rebooted   | "the machine restarted, and use since the last save before that is lost"
  process_unreadable | "a process couldn't be read, and loses its use if it leaves before it can be"
  worker_departed    | "a worker left, and what it used after its last sample is unknown"
  thread_departed    | "a thread ended, and its switches after its last sample are unknown"
  changed_service    | "a process joined or left, and that interval's use all went to where it ended up"
  joined_late        | "a process or thread may have been counted before, so its past was left out"
  main_thread_unsure | "a main thread may have been replaced, so some switches were left out"
  reading_fell       | "a reading was below an earlier one, and isn't counted until it passes that"
  service_unsure     | "a process's command line or cgroup was hidden, so its service was guessed"
  children_unsure    | "some use that was reaped may have been left out, or given to the wrong service"
}

// A gap with no service may affect any of them.
pub data Gap { service: Text?, reason: Reason }

// The time between two samples. The first sample's begins when it ends.
pub data Interval { from: Moment, to: Moment }

// There's one note for each kind of gap, so the notes don't grow as workers come and go.
pub data Note { count: Int, latest: Interval }

pub type Gaps { pub readonly notes: Map<Gap, Note> = Map() }
  claim every method { keeps_counts(old self, self) }

pub Gaps is Bytes

// The counts are published as totals too, so none is dropped or goes down.
pub spec fn keeps_counts(before: Gaps, after: Gaps) -> Bool {
  every gap, was in before.notes { after.notes.get(gap) is some(now) and now.count >= was.count }
}

pub fn Gaps.new() -> Gaps { Gaps {} }

pub fn Gaps.count(self, gap: Gap) -> Int { @notes.get(gap)?.count else 0 }

pub fn Gaps.add(edit self, gap: Gap, during: Interval) {
  @notes[gap] = Note { count: @count(gap) + 1, latest: during }
}
