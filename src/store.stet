// The collector's folder, which has its books, and the published totals, which may be elsewhere.
import file_details
import io
import ./books { Books }
import ./books_format { decode, encode }
import ./refusals { BlockedPublish, FatalRefusal }
import ./report
import ./shared_file { SharedFile }

const private_mode = 0o600

// Only comments can make a --publish file that's covered longer than the new report. Anyone can
// leave a sparse file there that wouldn't fit in memory, so this is all that's allowed for them.
const max_extra_bytes = 16 << 20

// The kernel releases the locks however the collector ends, so they're never stale. The one on the
// folder itself holds whatever is removed from it. Earlier builds only know the one on `lock`.
pub type Store { folder: Path, publish_file: Path?, locked: LockedFolder, file_lock: io.Lock }

// Saves go through `handle`, so one that's held up can't land in a folder that has replaced this.
type LockedFolder { handle: io.Folder, lock: io.Lock }

// The folder's lock always comes first, so that a collector which is refused can't get a new `lock`
// file ahead of the one that's running.
pub fn open(folder: Path, publish_file: Path? = none) -> Store {
  io.make_folders(folder)
  locked = lock_folder(folder)
  file_lock = lock_file(folder)  // A link is only seen to lead to `lock` once that's there.
  if publish_file is some(file)
      and (io.is_within(file, "{folder}/books") or io.is_within(file, "{folder}/lock")) {
    fail BlockedPublish { file: file.display(), problem: :own }
  }

  Store { folder, publish_file, locked, file_lock }
}

fn lock_folder(folder: Path) -> LockedFolder {
  handle = io.Folder.open_to_edit(folder)
  lock = handle.lock(0s) catch io.Error { reason: :busy, .. } { fail FatalRefusal.in_use }
  LockedFolder { handle, lock }
}

fn lock_file(folder: Path) -> io.Lock {
  io.lock("{folder}/lock", 0s) catch io.Error { reason: :busy, .. } { fail FatalRefusal.in_use }
}

// A lock keeps nobody out once what it's on has been removed or replaced. This takes the new ones,
// unless another collector has one or has got ahead of `kept` meanwhile.
pub fn Store.renew_locks(edit self, kept: Books) {
  new_folder = if is_on(@locked.lock, @folder) { none } else { lock_folder(@folder) }
  new_file_lock = if is_on(@file_lock, "{@folder}/lock") { none } else { lock_file(@folder) }
  if new_folder is none and new_file_lock is none { return }

  if not @is_covered_by(kept) or @has_books_ahead_of(kept) { fail FatalRefusal.overtaken }
  if take new_folder is some(locked) { @locked = locked }
  if take new_file_lock is some(lock) { @file_lock = lock }
}

// Another collector may have published at a file of its own, and then only its books show that.
fn Store.has_books_ahead_of(self, kept: Books) -> Bool {
  contents = read_if_there("{@folder}/books") else return false
  decode(contents) is some(other) and not report.follows(report.render(kept), report.render(other))
}

fn is_on(lock: io.Lock, path: Path) -> Bool {
  held = file_details.metadata_of(lock.file)
  io.stat(path) is some(named) and named.device == held.device and named.inode == held.inode
}

// Refuses books that would lower a published total, as when they've been removed or replaced by
// an older copy.
pub fn Store.load(self) -> Books {
  saved = read_if_there("{@folder}/books")
  kept = if saved is some(contents) {
    decode(contents) else fail FatalRefusal.damaged_books
  } else {
    Books.new()
  }

  if not @is_covered_by(kept) { fail FatalRefusal.books_behind }
  if @publish_file is some(file) { _ = read_if_covered(SharedFile.locate(file), kept) }
  kept
}

// Whether these books have all that's in totals.prom. That's asked with --publish too, since what
// was published there before the option was added mustn't drop either.
fn Store.is_covered_by(self, kept: Books) -> Bool {
  covers(kept, read_if_there("{@folder}/totals.prom"))
}

// Whether publishing these books would lower nothing that's in `published`.
fn covers(kept: Books, published: List<u8>?) -> Bool {
  published is not some(text) or report.follows(report.render(kept), text.utf8_lossy())
}

// Publishes books that are ahead of the published file, as after a crash, without waiting for a
// sample, which may fail or hang. They're saved again first, since a killed run may not have synced
// them.
pub fn Store.catch_up(self, kept: Books) {
  published = match @publish_file {
    some(file) => read_if_covered(SharedFile.locate(file), kept)
    none => read_if_there("{@folder}/totals.prom")
  }

  if published is some(text) and text != report.render(kept).bytes { @save_and_publish(kept) }
}

// The books reach the disk first, so whatever a reader has seen is still in them after a crash.
pub fn Store.save_and_publish(self, kept: Books) {
  @save(kept)
  @publish(kept)
}

// The books are private, since they have the addresses of other users' stacks.
fn Store.save(self, kept: Books) {
  claim if succeeds { io.Folder.save returned _ or io.save_private returned _ }
  claim before io.Folder.save(_, _, contents, _, durable) { durable and decode(contents) == kept }
  claim before io.save_private(_, contents) { decode(contents) == kept }

  // A handle can neither follow a link nor make a file private that isn't.
  if file_details.metadata_in(@locked.handle, "books") is some(file) and file.mode != private_mode {
    io.save_private("{@folder}/books", encode(kept))
  } else {
    @locked.handle.save("books", encode(kept), private_mode)
  }
}

fn Store.publish(self, kept: Books) {
  claim if succeeds {
    io.Folder.save returned _ or io.save returned _ or SharedFile.replace returned _
  }

  claim before io.Folder.save(_, _, text, _, durable) {
    durable and text == report.render(kept).bytes
  }

  claim before io.save(_, text, durable) { durable and text == report.render(kept).bytes }
  claim before SharedFile.replace(_, text, _) { text == report.render(kept).bytes }

  // With --publish, totals.prom is left as it is.
  claim if @publish_file is not none { io.Folder.save never called and io.save never called }

  if @publish_file is some(file) {
    publish_at(file, kept)
  } else if @locked.handle.stat("totals.prom")?.kind is some(:link) {
    // A handle can't follow a link.
    io.save("{@folder}/totals.prom", report.render(kept))
  } else {
    @locked.handle.save("totals.prom", report.render(kept))
  }
}

// The folder's lock doesn't cover this file, so it may have another collector's higher totals.
fn publish_at(path: Path, kept: Books) {
  claim before Disk.publish(_, _, _) { last SharedFile.read returned found and covers(kept, found) }

  file = SharedFile.locate(path)
  file.replace(report.render(kept), () => _ = read_if_covered(file, kept))
}

fn read_if_covered(file: SharedFile, kept: Books) -> List<u8>? {
  claim if succeeds { covers(kept, result) }

  published = file.read(report.render(kept).size + max_extra_bytes)
  if not covers(kept, published) {
    fail BlockedPublish { file: file.path.display(), problem: :ahead }
  }

  published
}

fn read_if_there(path: Path) -> List<u8>? {
  io.read(path) catch io.Error { reason: :missing, .. } { return none }
}
