// What has become of the use that one process has reaped. Linux only gives a running total of that.
// Each increase is first searched for use that has been counted already, and the rest is handed
// out.
import bytes { Bytes }
import ./counts { Counter, Counts }

pub type Tally {
  // The highest reading so far.
  pub readonly mark: Counts = Counts {},
  // This part may still hold use that was counted before it was reaped.
  pub readonly fresh: Counts = Counts {},
  // This part holds none, and is waiting until the process's rule is known.
  pub readonly unclaimed: Counts = Counts {},
  // This part is in some service's totals, or has been left out for good.
  pub readonly counted: Counts = Counts {},
}
  // What's counted stays counted, and nothing is counted that Linux didn't report.
  claim every method {
    every counter: Counter {
      @counted.get(counter) >= (old @counted).get(counter)
        and passed_over(self, counter) >= passed_over(old self, counter)
    }
  }

pub Tally is Bytes

// The rest of the mark, which can only be counted when the process is itself reaped.
pub spec fn passed_over(tally: Tally, counter: Counter) -> Int {
  tally.mark.get(counter)
    - tally.fresh.get(counter)
    - tally.unclaimed.get(counter)
    - tally.counted.get(counter)
}

pub fn Tally.new() -> Tally { Tally {} }

// The part of the mark that's known to hold nothing more to deduct.
pub fn Tally.searched(self) -> Counts { @mark.above(@fresh) }

pub fn Tally.read(edit self, reading: Counts) {
  claim every counter: Counter {
    @mark.get(counter) == max((old @mark).get(counter), reading.get(counter))
  }

  increase = reading.above(@mark)
  @mark = @mark.plus(increase)
  @fresh = @fresh.plus(increase)
}

// Takes use that was counted before it was reaped out of what's fresh. Returns as much as was
// there.
pub fn Tally.deduct(edit self, amount: Counts) -> Counts {
  found = amount.up_to(@fresh)
  @fresh = @fresh.above(found)
  @counted = @counted.plus(found)
  found
}

// Ends the search, except for `held`, which may yet have to be deducted.
pub fn Tally.release(edit self, held: Counts) {
  @unclaimed = @unclaimed.plus(@fresh.above(held))
  @fresh = @fresh.up_to(held)
}

pub fn Tally.hand_out(edit self) -> Counts {
  claim every counter: Counter {
    result.get(counter) == @counted.get(counter) - (old @counted).get(counter)
  }

  @counted = @counted.plus(@unclaimed)
  replace(edit @unclaimed, Counts {})
}

pub fn Tally.pass_over(edit self) { @unclaimed = Counts {} }

// The two harms: use that was counted before it was reaped is handed out again, or some that wasn't
// is lost. Neither happens, whatever is held back at first, and however often a reading is
// repeated.
pub fn hands_out_the_rest(reaped: Counts, counted: Counts, held: Counts) -> ProofOnly<Bool> {
  claim result

  var tally = Tally.new()
  tally.read(reaped)
  tally.release(held.plus(counted))
  early = tally.hand_out()
  tally.read(reaped)
  _ = tally.deduct(counted)
  tally.release(Counts {})
  late = tally.hand_out()
  proof_only(
    every counter: Counter {
      early.get(counter) + late.get(counter) == max(reaped.get(counter) - counted.get(counter), 0)
    }
  )
}

test "an increase is handed out once, less what's deducted, held back or passed over" {
  var tally = Tally.new()
  tally.read(Counts { user_ticks: 100, minor_faults: 5 })
  expect tally.deduct(Counts { user_ticks: 30, minor_faults: 9 })
    == Counts { user_ticks: 30, minor_faults: 5 }
  tally.release(Counts { user_ticks: 20 })
  expect tally.hand_out() == Counts { user_ticks: 50 } and tally.hand_out().is_zero()

  tally.read(Counts { user_ticks: 90 })
  tally.release(Counts {})
  tally.pass_over()
  expect tally.hand_out().is_zero() and tally.counted.user_ticks == 80
}
