// Follows counted use up the tree of processes as they're reaped, so that each `children` service
// can be given what its processes have reaped, less what some service has had already.
import bytes { Bytes }
import ./counts { Counts }
import ./ledger { TaskId }
import ./samples { Census, Relative }
import ./tallies { Tally }

// Every living process is a member, since any of them may reap one that was counted.
pub type Families {
  members: Map<TaskId, Member> = Map(),
  // The numbers of processes whose past is to be left out, and that haven't been readable so far.
  unread_pasts: Set<Int> = Set(),
}

pub Families is Bytes

data Member {
  parent: Parent = :hidden,
  // The part of its own time and faults that's in some service's totals, or was left out for good.
  counted: Counts = Counts {},
  // Older books may not really have counted all of that.
  is_counted_a_guess: Bool = false,
  reaped: Tally = Tally.new(),
  // Counted use of children that have gone, which is yet to be deducted from `reaped`.
  awaited: Counts = Counts {},
  // It ignores its children, or one didn't turn up in its reading. So what's deducted for them may
  // be other use.
  is_erratic: Bool = false,
  // Counted use of descendants that have gone, which this process or any ancestor may have reaped.
  unplaced: Counts = Counts {},
  // The `children` of the rule that it last matched.
  children_service: Text? = none,
  // It gets the orphans of processes that came into its container, and aren't its descendants.
  leads_container: Bool = false,
  // Some use was left out on a guess. That's noted for the service that would have got it.
  may_be_short: Bool = false,
  // It was read as a zombie, so it will go with no note, but not all that it reaped was handed out.
  is_unfinished: Bool = false,
}

type Parent =
  | known(TaskId)
  // Its parent went while it was unreadable, so it's now under this ancestor or a higher one.
  | at_or_above(TaskId)
  // Its parent is outside this /proc, as after `docker exec`, so its orphans go to process 1.
  | outside(first_process: TaskId)
  // Its parent can't be read, and could be under any older process.
  | hidden
  | nobody

fn Parent.id(self) -> TaskId? {
  match self {
    :known(id) | :at_or_above(id) | :outside(id) => id
    :hidden | :nobody => none
  }
}

fn parent_of(id: TaskId, relative: Relative, numbers: Map<Int, TaskId>) -> Parent {
  if numbers.get(relative.parent) is some(parent) { return :known(parent) }
  if relative.parent == 0 and numbers.get(1) is some(first) and first != id {
    return :outside(first)
  }

  // Process 1 is never reaped, so it needn't be seen.
  if relative.parent > 1 { :hidden } else { :nobody }
}

// What books that weren't following the families may have counted of a process.
pub data Past { id: TaskId, counted: Counts, is_counted_a_guess: Bool }

// What the books made of a process that was read in full.
pub data Sighting {
  id: TaskId,
  // The time and faults that this sample adds to its own service, or leaves out for good.
  counted: Counts,
  children_service: Text?,
  // If it has changed its `children` service since it was last read, these are the ones on each
  // side. Nothing says which of them it had when it reaped.
  rival_services: List<Text>,
  // All that it has reaped. This is later than the census.
  reaped: Counts,
  has_exited: Bool,
  leads_container: Bool,
  is_past_left_out: Bool,
}

// What one sample gives to the `children` services.
pub data Shares { credits: Map<Text, Counts> = Map(), unsure: Set<Text> = Set() }

pub fn Families.new() -> Families { Families {} }

// Starts to follow processes that have been counted for a while. Any of what they've reaped so far
// may have been counted, so all of it is left out.
pub fn Families.from_older_books(census: Census, pasts: [Past]) -> Families {
  var found = Families { unread_pasts: census.unreadable }
  for past in pasts {
    if has_gone(census, past.id) { continue }
    found.members[past.id] = Member {
      counted: past.counted,
      is_counted_a_guess: past.is_counted_a_guess,
    }
  }

  for id, relative in census.relatives {
    found.members.get_or_insert(id, Member {}).leave_out_past(relative)
    _ = found.unread_pasts.swap_remove(id.number)
  }

  found.relink(census, found.living_by_number(census))
  found
}

pub fn Families.children_service(self, id: TaskId) -> Text? {
  try @members.get(id)?.children_service
}

pub fn Families.enter(edit self, census: Census, sightings: [Sighting]) -> Shares {
  // The old links stay until the end, since it's the earlier ancestors that may have reaped.
  numbers = @living_by_number(census)
  for id, relative in census.relatives {
    if not @members.has(id) {
      @members[id] = Member { parent: parent_of(id, relative, numbers) }
    }
  }

  for sighting in sightings {
    edit member = @members[sighting.id]
    member.counted.add(sighting.counted)
    member.children_service = sighting.children_service
    member.leads_container = sighting.leads_container
  }

  var shares = Shares {}
  for id in @members.keys() {
    if not has_gone(census, id) { continue }
    if @left_short(id, census) is some(service) { shares.unsure.add(service) }
    @pass_up(id, census)
  }

  @leave_out_unread_pasts(census)
  steady = census.relatives.keys().filter(id => is_steady(census, id))
  for id in steady { @members[id].read(census.relatives[id]) }
  for id in steady { @place(id, census) }
  held = @held_back(census)
  for id in steady { @members[id].reaped.release(held.get(id) else Counts {}) }

  @relink(census, numbers)
  for sighting in sightings { @members[sighting.id].share_out(sighting, edit shares) }
  shares
}

fn has_gone(census: Census, id: TaskId) -> Bool {
  not census.relatives.has(id) and not census.unreadable.has(id.number)
}

// Whether the process is sure to be in no other's reading, and its own reading is up to date.
fn is_steady(census: Census, id: TaskId) -> Bool {
  census.relatives.get(id) is some(relative) and not relative.is_leaving
}

fn Families.living_by_number(self, census: Census) -> Map<Int, TaskId> {
  unread = @members.keys().filter(id => census.unreadable.has(id.number))
  Map.of(unread + census.relatives.keys(), id => (id.number, id))
}

// Returns the ancestors, nearest first, with any that have just gone.
fn Families.ancestors(self, id: TaskId) -> List<TaskId> {
  // A number that's reused during a census could link a process to its own descendant.
  var line = Set<TaskId>(), above = @members[id].parent.id()
  while above is some(ancestor) and ancestor != id and line.add(ancestor) {
    above = @members[ancestor].parent.id()
  }

  line.keys()
}

fn Families.living_ancestors(self, id: TaskId, census: Census) -> List<TaskId> {
  @ancestors(id).filter(ancestor => not has_gone(census, ancestor))
}

// Returns the `children` service of a zombie that has gone with use that nobody else will be given.
fn Families.left_short(self, id: TaskId, census: Census) -> Text? {
  if not @members[id].is_unfinished { return none }
  has_heir = @living_ancestors(id, census).any(ancestor => @children_service(ancestor) is not none)
  if has_heir { none } else { @children_service(id) }
}

// The counted use that's in the process's own readings, and so in that of whoever reaps it.
fn Member.carried(self) -> Counts { @counted.plus(@reaped.counted) }

fn Member.all_counted(self) -> Counts { @carried().plus(@awaited).plus(@unplaced) }

fn Member.may_have_discarded(self) -> Bool { @is_erratic and not @awaited.is_zero() }

// Leaves the counted use of a process that has gone with its nearest ancestor that hasn't.
fn Families.pass_up(edit self, id: TaskId, census: Census) {
  gone = @members[id]
  line = @ancestors(id)
  nearest_at = line.find_where(ancestor => not has_gone(census, ancestor)) else {
    if @members[line.last() else id].parent is :hidden { @await_anywhere(id, gone.all_counted()) }
    return
  }

  nearest = line[nearest_at]
  orphaned = match gone.parent {
    :known(parent) if parent == nearest => {
      @members[nearest].awaited.add(gone.carried())
      gone.awaited.plus(gone.unplaced)
    }
    :outside(_) => gone.awaited.plus(gone.unplaced)
    else => gone.all_counted()
  }

  // If this use never reaches `nearest`, it's deducted from other use.
  may_miss = gone.may_have_discarded()
    or gone.parent is :outside(_)
    or line[..nearest_at].any(between => {
      @members[between].is_erratic or @members[between].parent is :outside(_)
    })

  edit heir = @members[nearest]
  heir.unplaced.add(orphaned)
  if may_miss and not orphaned.is_zero() { heir.may_be_short = true }
  if (gone.may_be_short or gone.is_counted_a_guess) and gone.parent is not :outside(_) {
    heir.may_be_short = true
  }
}

fn Families.await_anywhere(edit self, gone: TaskId, amount: Counts) {
  if amount.is_zero() { return }
  for id, edit member in @members {
    if member.children_service is not none and id.started <= gone.started and id != gone {
      member.await_on_a_guess(amount)
    }
  }
}

fn Member.read(edit self, relative: Relative) {
  @reaped.read(relative.reaped)

  // Its children may have outlived it, and been reaped as orphans.
  if relative.is_ending {
    if @may_have_discarded() { @may_be_short = true }
    @unplaced.add(replace(edit @awaited, Counts {}))
  }

  found = @reaped.deduct(@awaited)
  @awaited = @awaited.above(found)
  was_erratic = replace(edit @is_erratic, relative.ignores_children or not @awaited.is_zero())
  if not found.is_zero() and (was_erratic or @is_erratic) { @may_be_short = true }

  // Otherwise the rest is still awaited, since a child that's only hidden can be reaped later.
  if relative.ignores_children { @awaited = Counts {} }
}

// Deducts the use that any of `nearest` and its ancestors may have reaped from each of them in
// turn, as far as their increases go. Those that feed the same service needn't be told apart, so
// once one has held it all, the rest of them are spared. `nearest` has to be steady.
fn Families.place(edit self, nearest: TaskId, census: Census) {
  amount = replace(edit @members[nearest].unplaced, Counts {})
  if amount.is_zero() { return }

  line = [nearest] + @living_ancestors(nearest, census)
  services = @services_fed(line)
  var settled = List<Text?>(), is_contested = false
  at_nearest = @members[nearest].reaped.deduct(amount)
  if at_nearest == amount { settled.push(services[0]) }
  for at in 1..line.size {
    (id, service) = (line[at], services[at])
    if settled.has(service) { continue }
    found = @members[id].give_up(amount, is_steady(census, id))
    if found == amount { settled.push(service) }

    // One that isn't steady may yet give some up.
    if service is not none and found?.is_zero() != true { is_contested = true }
  }

  if settled.is_empty() { @place_in_containers(amount, line, census) }

  // The ordinary case is a shell that reaped its job, and was then reaped by `nearest`.
  is_ordinary = at_nearest == amount and not is_contested
  if not is_ordinary and not at_nearest.is_zero() { @members[nearest].may_be_short = true }
}

// Use that no ancestor holds may have gone to the first process of a container.
fn Families.place_in_containers(edit self, amount: Counts, tried: [TaskId], census: Census) {
  for id, edit member in @members {
    if not member.leads_container or member.children_service is none or tried.has(id) { continue }
    _ = member.give_up(amount, is_steady(census, id))
  }
}

// Returns the service that each of a line of ancestors feeds, which is the first `children` service
// at or above it.
fn Families.services_fed(self, line: [TaskId]) -> List<Text?> {
  var services = List<Text?>(), service: Text? = none
  for id in line.reversed() {
    service = @members[id].children_service else service
    services.push(service)
  }

  services.reversed()
}

// Deducts use that this process may or may not have reaped, and returns as much as it held. If its
// reading isn't up to date, the use is awaited until it is, and this returns none.
fn Member.give_up(edit self, amount: Counts, is_up_to_date: Bool) -> Counts? {
  if not is_up_to_date {
    @await_on_a_guess(amount)
    return none
  }

  found = @reaped.deduct(amount)
  if not found.is_zero() { @may_be_short = true }
  found
}

fn Member.await_on_a_guess(edit self, amount: Counts) {
  @awaited.add(amount)
  @is_erratic = true
}

fn Member.leave_out_past(edit self, relative: Relative) {
  @read(relative)
  @reaped.release(Counts {})
  _ = @reaped.hand_out()
}

fn Families.leave_out_unread_pasts(edit self, census: Census) {
  for id, relative in census.relatives {
    if not @unread_pasts.swap_remove(id.number) { continue }
    edit member = @members[id]
    member.leave_out_past(relative)
    if not relative.reaped.is_zero() { member.may_be_short = true }
  }

  @unread_pasts.retain(number => census.unreadable.has(number))
}

// A process that's leaving or unreadable may be in an ancestor's reading already. Returns how much
// each has to hold back until that's known.
fn Families.held_back(self, census: Census) -> Map<TaskId, Counts> {
  var held = Map<TaskId, Counts>()
  for id, member in @members {
    if has_gone(census, id) or is_steady(census, id) { continue }
    for ancestor in @ancestors(id) {
      held.get_or_insert(ancestor, Counts {}).add(member.all_counted())
    }
  }

  held
}

// Drops those that have gone, and links the others to their present parents.
fn Families.relink(edit self, census: Census, numbers: Map<Int, TaskId>) {
  for id in @members.keys() {
    if has_gone(census, id) or census.relatives.has(id) { continue }
    nearest = @living_ancestors(id, census).first()
    edit member = @members[id]
    if member.parent.id() != nearest {
      member.parent = if nearest is some(ancestor) { :at_or_above(ancestor) } else { :hidden }
    }
  }

  for id, relative in census.relatives { @members[id].parent = parent_of(id, relative, numbers) }
  @members.retain((id, _) => not has_gone(census, id))
}

fn Member.share_out(edit self, sighting: Sighting, edit shares: Shares) {
  // What's held back, or was reaped after the census, is left for a later sample.
  has_more = sighting.reaped != @reaped.mark.above(@reaped.fresh)
  @is_unfinished = sighting.has_exited and has_more
  if sighting.is_past_left_out { _ = @reaped.hand_out() }
  if not @reaped.unclaimed.is_zero() or has_more or @may_be_short {
    shares.unsure.extend(sighting.rival_services)
  }

  service = sighting.children_service else {
    @reaped.pass_over()
    return
  }

  shares.credits.get_or_insert(service, Counts {}).add(@reaped.hand_out())
  if replace(edit @may_be_short, false) { shares.unsure.add(service) }
}
