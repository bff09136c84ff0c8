// The six things that are counted, for a process, a thread or a service.

// Linux keeps some counts for a whole process, and others only for each of its threads.
pub table Counter      | is_per_thread: Bool {
  user_ticks           | false
  system_ticks         | false
  minor_faults         | false
  major_faults         | false
  voluntary_switches   | true
  involuntary_switches | true
}

pub type Count = Int where 0 <= it

pub data Counts {
  user_ticks: Count = 0,
  system_ticks: Count = 0,
  minor_faults: Count = 0,
  major_faults: Count = 0,
  voluntary_switches: Count = 0,
  involuntary_switches: Count = 0,
}

pub fn Counts.get(self, counter: Counter) -> Count {
  match counter {
    :user_ticks => @user_ticks
    :system_ticks => @system_ticks
    :minor_faults => @minor_faults
    :major_faults => @major_faults
    :voluntary_switches => @voluntary_switches
    :involuntary_switches => @involuntary_switches
  }
}

// Builds the counts from a function that gives each of them.
pub fn Counts.by(count: fn(Counter) -> Count) -> Counts {
  Counts {
    user_ticks: count(:user_ticks),
    system_ticks: count(:system_ticks),
    minor_faults: count(:minor_faults),
    major_faults: count(:major_faults),
    voluntary_switches: count(:voluntary_switches),
    involuntary_switches: count(:involuntary_switches),
  }
}

pub fn Counts.plus(self, other: Counts) -> Counts {
  claim every counter: Counter { result.get(counter) == @get(counter) + other.get(counter) }

  Counts.by(counter => @get(counter) + other.get(counter))
}

pub fn Counts.add(edit self, other: Counts) { self = @plus(other) }

// How far each count is above the same count in `mark`, which is 0 if it isn't above it.
pub fn Counts.above(self, mark: Counts) -> Counts {
  claim every counter: Counter {
    result.get(counter) == max(@get(counter) - mark.get(counter), 0)
  }

  Counts.by(counter => max(@get(counter) - mark.get(counter), 0))
}

// As much of each count as fits in `limit`.
pub fn Counts.up_to(self, limit: Counts) -> Counts {
  claim every counter: Counter {
    result.get(counter) == min(@get(counter), limit.get(counter))
  }

  Counts.by(counter => min(@get(counter), limit.get(counter)))
}

pub fn Counts.without_switches(self) -> Counts {
  Counts.by(counter => if counter.is_per_thread { 0 } else { @get(counter) })
}

pub fn Counts.is_zero(self) -> Bool { self == Counts {} }

test "each counter has a field of its own" {
  counts = Counts.by(counter => Int(counter))
  for counter in Counter.all { expect counts.get(counter) == Int(counter) }
}
