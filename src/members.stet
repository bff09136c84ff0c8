// What's kept about one process while its family is followed, and how sure that is.
//
// A service gets a `children_unsure` note in one of three ways:
// - Some of what a process reaped is left out on a guess, which `doubt` records as `may_be_short`.
//   That stays with the process, and passes to an ancestor by `inherit` when it goes, until
//   `share_out` finds a `children` service to note it for. `is_erratic` and `is_counted_a_guess`
//   give no note themselves. They say that a deduction which is still to come will be a guess.
// - A zombie goes while it `is_unfinished`, and no ancestor has a `children` service to take the
//   rest. `Families.left_short` finds those, and the note is for the zombie's own.
// - A process changes its `children` service while it `has_use_at_stake`. `Families.enter` notes
//   that for the services on both sides.
import bytes { Bytes }
import ./counts { Counts }
import ./ledger { TaskId }
import ./samples { Relative }
import ./tallies { Tally }

pub type Member {
  pub parent: Parent = :hidden,
  // The part of its own time and faults that's in some service's totals, or was left out for good.
  counted: Counts = Counts {},
  // Older books may not really have counted all of that.
  is_counted_a_guess: Bool = false,
  pub reaped: Tally = Tally.new(),
  // Counted use of children that have gone, which is yet to be deducted from `reaped`.
  awaited: Counts = Counts {},
  // It ignores its children, or one didn't turn up in its reading. So what's deducted for them may
  // be other use.
  is_erratic: Bool = false,
  // Counted use of descendants that have gone, which this process or any ancestor may have reaped.
  pub unplaced: Counts = Counts {},
  // The `children` of the rule that it last matched.
  pub readonly children_service: Text? = none,
  // It gets the orphans of processes that came into its container, and aren't its descendants.
  pub readonly leads_container: Bool = false,
  // Some use was left out on a guess, and no service has had the note yet.
  may_be_short: Bool = false,
  // It was read as a zombie, so it will go with no note, but not all that it reaped was handed out.
  pub readonly is_unfinished: Bool = false,
}

pub Member is Bytes

pub type Parent =
  | known(TaskId)
  // Its parent went while it was unreadable, so it's now under this ancestor or a higher one.
  | at_or_above(TaskId)
  // Its parent is outside this /proc, as after `docker exec`, so its orphans go to process 1.
  | outside(first_process: TaskId)
  // Its parent can't be read, and could be under any older process.
  | hidden
  | nobody

pub fn Parent.id(self) -> TaskId? {
  match self {
    :known(id) | :at_or_above(id) | :outside(id) => id
    :hidden | :nobody => none
  }
}

// What the books made of a process that was read in full.
pub data Sighting {
  id: TaskId,
  // The time and faults that this sample adds to its own service, or leaves out for good.
  counted: Counts,
  children_service: Text?,
  // If it has changed its `children` service since it was last read, these are the ones on each
  // side. Nothing says which of them it had when it reaped.
  rival_services: List<Text>,
  // All that it has reaped. This is later than the census.
  reaped: Counts,
  has_exited: Bool,
  leads_container: Bool,
  is_past_left_out: Bool,
}

// What one sample gives to the `children` services.
pub data Shares { credits: Map<Text, Counts> = Map(), unsure: Set<Text> = Set() }

pub fn Member.new(parent: Parent = :hidden) -> Member { Member { parent } }

pub fn Member.with_past(counted: Counts, is_counted_a_guess: Bool) -> Member {
  Member { counted, is_counted_a_guess }
}

pub fn Member.see(edit self, sighting: Sighting) {
  @counted.add(sighting.counted)
  @children_service = sighting.children_service
  @leads_container = sighting.leads_container
}

// The counted use that's in the process's own readings, and so in that of whoever reaps it.
fn Member.carried(self) -> Counts { @counted.plus(@reaped.counted) }

pub fn Member.all_counted(self) -> Counts { @carried().plus(@awaited).plus(@unplaced) }

// Records that `left_out` was taken to have been counted already, though it may be other use.
pub fn Member.doubt(edit self, left_out: Counts) {
  if not left_out.is_zero() { @may_be_short = true }
}

fn Member.may_have_discarded(self) -> Bool { @is_erratic and not @awaited.is_zero() }

// Whether its descendants' use may never reach its ancestors.
pub fn Member.may_lose_use(self) -> Bool { @is_erratic or @parent is :outside(_) }

// Takes on the counted use and the doubt of a descendant that has gone, as have any processes
// between the two. `may_be_lost_between` says that one of those `may_lose_use`.
pub fn Member.inherit(edit self, gone: Member, is_parent: Bool, may_be_lost_between: Bool) {
  // One that came into a container is reaped outside it, so only its orphans can come here.
  is_reaped_outside = gone.parent is :outside(_)
  if is_parent { @awaited.add(gone.carried()) }
  orphaned = if is_parent or is_reaped_outside {
    gone.awaited.plus(gone.unplaced)
  } else {
    gone.all_counted()
  }

  // If this use never arrives, it's deducted from other use.
  @unplaced.add(orphaned)
  if gone.may_have_discarded() or is_reaped_outside or may_be_lost_between { @doubt(orphaned) }

  if (gone.may_be_short or gone.is_counted_a_guess) and not is_reaped_outside {
    @may_be_short = true
  }
}

pub fn Member.read(edit self, relative: Relative) {
  @reaped.read(relative.reaped)

  // Its children may have outlived it, and been reaped as orphans.
  if relative.is_ending {
    if @may_have_discarded() { @doubt(@awaited) }
    @unplaced.add(replace(edit @awaited, Counts {}))
  }

  found = @reaped.deduct(@awaited)
  @awaited = @awaited.above(found)
  was_erratic = replace(edit @is_erratic, relative.ignores_children or not @awaited.is_zero())
  if was_erratic or @is_erratic { @doubt(found) }

  // Otherwise the rest is still awaited, since a child that's only hidden can be reaped later.
  if relative.ignores_children { @awaited = Counts {} }
}

pub fn Member.leave_out_past(edit self, relative: Relative) {
  @read(relative)
  @reaped.release(Counts {})
  _ = @reaped.hand_out()
}

// Deducts use that this process may or may not have reaped, and returns as much as it held. If its
// reading isn't up to date, the use is awaited until it is, and this returns none.
pub fn Member.give_up(edit self, amount: Counts, is_up_to_date: Bool) -> Counts? {
  if not is_up_to_date {
    @await_on_a_guess(amount)
    return none
  }

  found = @reaped.deduct(amount)
  @doubt(found)
  found
}

pub fn Member.await_on_a_guess(edit self, amount: Counts) {
  @awaited.add(amount)
  @is_erratic = true
}

// Whether some of what it has reaped is left for a later sample. That's either held back, or was
// reaped after the census, so that only the sighting shows it.
fn Member.has_unsearched_use(self, sighting: Sighting) -> Bool {
  sighting.reaped != @reaped.searched()
}

// Whether it may have reaped use that's still uncounted. If not, it doesn't matter which `children`
// service it had at the time.
pub fn Member.has_use_at_stake(self, sighting: Sighting) -> Bool {
  has_use_to_hand_out = not sighting.is_past_left_out and not @reaped.unclaimed.is_zero()
  has_use_to_hand_out or @has_unsearched_use(sighting) or @may_be_short
}

// Gives its `children` service what it has reaped, with a note if that may be short.
pub fn Member.share_out(edit self, sighting: Sighting, edit shares: Shares) {
  @is_unfinished = sighting.has_exited and @has_unsearched_use(sighting)
  if sighting.is_past_left_out { _ = @reaped.hand_out() }
  service = sighting.children_service else {
    @reaped.pass_over()
    return
  }

  shares.credits.get_or_insert(service, Counts {}).add(@reaped.hand_out())
  if replace(edit @may_be_short, false) { shares.unsure.add(service) }
}
