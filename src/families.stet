// Follows counted use up the tree of processes as they're reaped, so that each `children` service
// can be given what its processes have reaped, less what some service has had already.
import bytes { Bytes }
import ./counts { Counts }
import ./ledger { TaskId }
import ./members { Member, Parent, Shares, Sighting }
import ./samples { Census, Relative }

// Every living process is a member, since any of them may reap one that was counted.
pub type Families {
  members: Map<TaskId, Member> = Map(),
  // The numbers of processes whose past is to be left out, and that haven't been readable so far.
  unread_pasts: Set<Int> = Set(),
}

pub Families is Bytes

fn parent_of(id: TaskId, relative: Relative, numbers: Map<Int, TaskId>) -> Parent {
  if numbers.get(relative.parent) is some(parent) { return :known(parent) }
  if relative.parent == 0 and numbers.get(1) is some(first) and first != id {
    return :outside(first)
  }

  // Process 1 is never reaped, so it needn't be seen.
  if relative.parent > 1 { :hidden } else { :nobody }
}

// What books that weren't following the families may have counted of a process.
pub data Past { id: TaskId, counted: Counts, is_counted_a_guess: Bool }

pub fn Families.new() -> Families { Families {} }

// Starts to follow processes that have been counted for a while. Any of what they've reaped so far
// may have been counted, so all of it is left out.
pub fn Families.from_older_books(census: Census, pasts: [Past]) -> Families {
  var found = Families { unread_pasts: census.unreadable }
  for past in pasts {
    if has_gone(census, past.id) { continue }
    found.members[past.id] = Member.with_past(past.counted, past.is_counted_a_guess)
  }

  for id, relative in census.relatives {
    found.members.get_or_insert(id, Member.new()).leave_out_past(relative)
    _ = found.unread_pasts.swap_remove(id.number)
  }

  found.relink(census, found.living_by_number(census))
  found
}

pub fn Families.children_service(self, id: TaskId) -> Text? {
  try @members.get(id)?.children_service
}

pub fn Families.enter(edit self, census: Census, sightings: [Sighting]) -> Shares {
  // The old links stay until the end, since it's the earlier ancestors that may have reaped.
  numbers = @living_by_number(census)
  for id, relative in census.relatives {
    if not @members.has(id) { @members[id] = Member.new(parent_of(id, relative, numbers)) }
  }

  for sighting in sightings { @members[sighting.id].see(sighting) }

  var shares = Shares {}
  for id in @members.keys() {
    if not has_gone(census, id) { continue }
    if @left_short(id, census) is some(service) { shares.unsure.add(service) }
    @pass_up(id, census)
  }

  @leave_out_unread_pasts(census)
  steady = census.relatives.keys().filter(id => is_steady(census, id))
  for id in steady { @members[id].read(census.relatives[id]) }
  for id in steady { @place(id, census) }
  held = @held_back(census)
  for id in steady { @members[id].reaped.release(held.get(id) else Counts {}) }

  @relink(census, numbers)
  for sighting in sightings {
    edit member = @members[sighting.id]
    if member.has_use_at_stake(sighting) { shares.unsure.extend(sighting.rival_services) }
    member.share_out(sighting, edit shares)
  }

  shares
}

fn has_gone(census: Census, id: TaskId) -> Bool {
  not census.relatives.has(id) and not census.unreadable.has(id.number)
}

// Whether the process is sure to be in no other's reading, and its own reading is up to date.
fn is_steady(census: Census, id: TaskId) -> Bool {
  census.relatives.get(id) is some(relative) and not relative.is_leaving
}

fn Families.living_by_number(self, census: Census) -> Map<Int, TaskId> {
  unread = @members.keys().filter(id => census.unreadable.has(id.number))
  Map.of(unread + census.relatives.keys(), id => (id.number, id))
}

// Returns the ancestors, nearest first, with any that have just gone.
fn Families.ancestors(self, id: TaskId) -> List<TaskId> {
  // A number that's reused during a census could link a process to its own descendant.
  var line = Set<TaskId>(), above = @members[id].parent.id()
  while above is some(ancestor) and ancestor != id and line.add(ancestor) {
    above = @members[ancestor].parent.id()
  }

  line.keys()
}

fn Families.living_ancestors(self, id: TaskId, census: Census) -> List<TaskId> {
  @ancestors(id).filter(ancestor => not has_gone(census, ancestor))
}

// Returns the `children` service of a zombie that has gone with use that nobody else will be given.
fn Families.left_short(self, id: TaskId, census: Census) -> Text? {
  if not @members[id].is_unfinished { return none }
  has_heir = @living_ancestors(id, census).any(ancestor => @children_service(ancestor) is not none)
  if has_heir { none } else { @children_service(id) }
}

// Leaves the counted use of a process that has gone with its nearest ancestor that hasn't.
fn Families.pass_up(edit self, id: TaskId, census: Census) {
  gone = @members[id]
  line = @ancestors(id)
  nearest_at = line.find_where(ancestor => not has_gone(census, ancestor)) else {
    if @members[line.last() else id].parent is :hidden { @await_anywhere(id, gone.all_counted()) }
    return
  }

  nearest = line[nearest_at]
  is_parent = gone.parent == :known(nearest)
  may_be_lost_between = line[..nearest_at].any(between => @members[between].may_lose_use())
  @members[nearest].inherit(gone, is_parent, may_be_lost_between)
}

fn Families.await_anywhere(edit self, gone: TaskId, amount: Counts) {
  if amount.is_zero() { return }
  for id, edit member in @members {
    if member.children_service is not none and id.started <= gone.started and id != gone {
      member.await_on_a_guess(amount)
    }
  }
}

// Deducts the use that any of `nearest` and its ancestors may have reaped from each of them in
// turn, as far as their increases go. Those that feed the same service needn't be told apart, so
// once one has held it all, the rest of them are spared. `nearest` has to be steady.
fn Families.place(edit self, nearest: TaskId, census: Census) {
  amount = replace(edit @members[nearest].unplaced, Counts {})
  if amount.is_zero() { return }

  line = [nearest] + @living_ancestors(nearest, census)
  services = @services_fed(line)
  var settled = List<Text?>(), is_contested = false
  at_nearest = @members[nearest].reaped.deduct(amount)
  if at_nearest == amount { settled.push(services[0]) }
  for at in 1..line.size {
    (id, service) = (line[at], services[at])
    if settled.has(service) { continue }
    found = @members[id].give_up(amount, is_steady(census, id))
    if found == amount { settled.push(service) }

    // One that isn't steady may yet give some up.
    if service is not none and found?.is_zero() != true { is_contested = true }
  }

  if settled.is_empty() { @place_in_containers(amount, line, census) }

  // The ordinary case is a shell that reaped its job, and was then reaped by `nearest`.
  is_ordinary = at_nearest == amount and not is_contested
  if not is_ordinary { @members[nearest].doubt(at_nearest) }
}

// Use that no ancestor holds may have gone to the first process of a container.
fn Families.place_in_containers(edit self, amount: Counts, tried: [TaskId], census: Census) {
  for id, edit member in @members {
    if not member.leads_container or member.children_service is none or tried.has(id) { continue }
    _ = member.give_up(amount, is_steady(census, id))
  }
}

// Returns the service that each of a line of ancestors feeds, which is the first `children` service
// at or above it.
fn Families.services_fed(self, line: [TaskId]) -> List<Text?> {
  var services = List<Text?>(), service: Text? = none
  for id in line.reversed() {
    service = @members[id].children_service else service
    services.push(service)
  }

  services.reversed()
}

fn Families.leave_out_unread_pasts(edit self, census: Census) {
  for id, relative in census.relatives {
    if not @unread_pasts.swap_remove(id.number) { continue }
    edit member = @members[id]
    member.leave_out_past(relative)
    member.doubt(relative.reaped)
  }

  @unread_pasts.retain(number => census.unreadable.has(number))
}

// A process that's leaving or unreadable may be in an ancestor's reading already. Returns how much
// each has to hold back until that's known.
fn Families.held_back(self, census: Census) -> Map<TaskId, Counts> {
  var held = Map<TaskId, Counts>()
  for id, member in @members {
    if has_gone(census, id) or is_steady(census, id) { continue }
    for ancestor in @ancestors(id) {
      held.get_or_insert(ancestor, Counts {}).add(member.all_counted())
    }
  }

  held
}

// Drops those that have gone, and links the others to their present parents.
fn Families.relink(edit self, census: Census, numbers: Map<Int, TaskId>) {
  for id in @members.keys() {
    if has_gone(census, id) or census.relatives.has(id) { continue }
    nearest = @living_ancestors(id, census).first()
    edit member = @members[id]
    if member.parent.id() != nearest {
      member.parent = if nearest is some(ancestor) { :at_or_above(ancestor) } else { :hidden }
    }
  }

  for id, relative in census.relatives { @members[id].parent = parent_of(id, relative, numbers) }
  @members.retain((id, _) => not has_gone(census, id))
}
