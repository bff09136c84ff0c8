// The collector's folder, which has its books, and the published totals, which may be elsewhere.
import file_details
import io
import ./books { Books }
import ./books_format { decode, encode }
import ./locked_folder { LockedFolder }
import ./refusals { BlockedPublish, FatalRefusal }
import ./report
import ./shared_file { SharedFile }

const private_mode = 0o600

// Only comments can make a --publish file that's covered longer than the new report. Anyone can
// leave a sparse file there that wouldn't fit in memory, so this is all that's allowed for them.
const max_extra_bytes = 16 << 20

pub type Store { folder: LockedFolder, publish_file: Path? }

pub fn open(folder: Path, publish_file: Path? = none) -> Store {
  locked = locked_folder.open(folder)

  // This comes after the locks, because a link is only seen to lead to `lock` once that's there.
  if publish_file is some(file)
      and (io.is_within(file, "{folder}/books") or io.is_within(file, "{folder}/lock")) {
    fail BlockedPublish { file: file.display(), problem: :own }
  }

  Store { folder: locked, publish_file }
}

// Locks a folder or a `lock` file that has been replaced, unless another collector has it or has
// got ahead of `kept` meanwhile.
pub fn Store.renew_locks(edit self, kept: Books) {
  folder = copy @folder.path
  @folder.renew_locks(() => {
    if is_totals_prom_ahead(folder, kept) or are_saved_books_ahead(folder, kept) {
      fail FatalRefusal.overtaken
    }
  })
}

// Another collector may have published at a file of its own, and then only its books show that.
fn are_saved_books_ahead(folder: Path, kept: Books) -> Bool {
  contents = read_if_there("{folder}/books") else return false
  decode(contents) is some(other) and not report.follows(report.render(kept), report.render(other))
}

// Refuses books that would lower a published total, as when they've been removed or replaced by
// an older copy.
pub fn Store.load(self) -> Books {
  saved = read_if_there("{@folder.path}/books")
  kept = if saved is some(contents) {
    decode(contents) else fail FatalRefusal.damaged_books
  } else {
    Books.new()
  }

  if is_totals_prom_ahead(@folder.path, kept) { fail FatalRefusal.books_behind }
  if @publish_file is some(file) { _ = read_if_covered(SharedFile.locate(file), kept) }
  kept
}

// This is asked with --publish too, since what was published in totals.prom before the option was
// added mustn't drop either.
fn is_totals_prom_ahead(folder: Path, kept: Books) -> Bool {
  not covers(kept, read_if_there("{folder}/totals.prom"))
}

// Whether publishing these books would lower nothing that's in `published`.
fn covers(kept: Books, published: List<u8>?) -> Bool {
  published is not some(text) or report.follows(report.render(kept), text.utf8_lossy())
}

// Publishes books that are ahead of the published file, as after a crash, without waiting for a
// sample, which may fail or hang. They're saved again first, since a killed run may not have synced
// them.
pub fn Store.catch_up(self, kept: Books) {
  published = match @publish_file {
    some(file) => read_if_covered(SharedFile.locate(file), kept)
    none => read_if_there("{@folder.path}/totals.prom")
  }

  if published is some(text) and text != report.render(kept).bytes { @save_and_publish(kept) }
}

// The books reach the disk first, so whatever a reader has seen is still in them after a crash.
pub fn Store.save_and_publish(self, kept: Books) {
  @save(kept)
  @publish(kept)
}

// The books are private, since they have the addresses of other users' stacks.
fn Store.save(self, kept: Books) {
  claim if succeeds { io.Folder.save returned _ or io.save_private returned _ }
  claim before io.Folder.save(_, _, contents, _, durable) { durable and decode(contents) == kept }
  claim before io.save_private(_, contents) { decode(contents) == kept }

  // A handle can neither follow a link nor make a file private that isn't.
  if file_details.metadata_in(@folder.handle, "books") is some(file) and file.mode != private_mode {
    io.save_private("{@folder.path}/books", encode(kept))
  } else {
    @folder.handle.save("books", encode(kept), private_mode)
  }
}

fn Store.publish(self, kept: Books) {
  claim if succeeds {
    io.Folder.save returned _ or io.save returned _ or SharedFile.replace returned _
  }

  claim before io.Folder.save(_, _, text, _, durable) {
    durable and text == report.render(kept).bytes
  }

  claim before io.save(_, text, durable) { durable and text == report.render(kept).bytes }
  claim before SharedFile.replace(_, text, _) { text == report.render(kept).bytes }

  // With --publish, totals.prom is left as it is.
  claim if @publish_file is not none { io.Folder.save never called and io.save never called }

  if @publish_file is some(file) {
    publish_at(file, kept)
  } else if @folder.handle.stat("totals.prom")?.kind is some(:link) {
    // A handle can't follow a link.
    io.save("{@folder.path}/totals.prom", report.render(kept))
  } else {
    @folder.handle.save("totals.prom", report.render(kept))
  }
}

// The folder's lock doesn't cover this file, so it may have another collector's higher totals.
fn publish_at(path: Path, kept: Books) {
  claim before Disk.publish(_, _, _) { last SharedFile.read returned found and covers(kept, found) }

  file = SharedFile.locate(path)
  file.replace(report.render(kept), () => _ = read_if_covered(file, kept))
}

fn read_if_covered(file: SharedFile, kept: Books) -> List<u8>? {
  claim if succeeds { covers(kept, result) }

  published = file.read(report.render(kept).size + max_extra_bytes)
  if not covers(kept, published) {
    fail BlockedPublish { file: file.path.display(), problem: :ahead }
  }

  published
}

fn read_if_there(path: Path) -> List<u8>? {
  io.read(path) catch io.Error { reason: :missing, .. } { return none }
}
