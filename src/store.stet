// Loads, saves and publishes the books, in an order that lets no published total drop.
import file_details
import io
import ./books { Books }
import ./books_format { decode, encode }
import ./locked_folder { LockedFolder, read_if_there }
import ./places { Place }
import ./refusals { FatalRefusal }
import ./report

const private_mode = 0o600

pub type Store { folder: LockedFolder, place: Place }

pub fn open(path: Path, publish_file: Path? = none) -> Store {
  folder = locked_folder.open(path)
  place = places.choose(folder, publish_file)
  Store { folder, place }
}

// Refuses books that are behind totals.prom, as when they've been removed or replaced by an older
// copy.
pub fn Store.load(self) -> Books {
  saved = read_if_there("{@folder.path}/books")
  kept = if saved is some(contents) {
    decode(contents) else fail FatalRefusal.damaged_books
  } else {
    Books.new()
  }

  if is_totals_prom_ahead(@folder.path, kept) { fail FatalRefusal.books_behind }
  kept
}

// Publishes books that are ahead of the published file, as after a crash, without waiting for a
// sample, which may fail or hang. They're saved again first, since a killed run may not have synced
// them. Books that are behind the --publish file are refused here, before anything is written.
pub fn Store.catch_up(self, kept: Books) {
  published = @place.read(@folder, kept)
  if published is some(text) and text != report.render(kept).bytes { @save_and_publish(kept) }
}

// The books reach the disk first, so whatever a reader has seen is still in them after a crash.
pub fn Store.save_and_publish(self, kept: Books) {
  @save(kept)
  @place.publish(@folder, kept)
}

// The books are private, since they have the addresses of other users' stacks.
fn Store.save(self, kept: Books) {
  claim if succeeds { io.Folder.save returned _ or io.save_private returned _ }
  claim before io.Folder.save(_, _, contents, _, durable) { durable and decode(contents) == kept }
  claim before io.save_private(_, contents) { decode(contents) == kept }

  // A handle can neither follow a link nor make a file private that isn't.
  if file_details.metadata_in(@folder.handle, "books") is some(file) and file.mode != private_mode {
    io.save_private("{@folder.path}/books", encode(kept))
  } else {
    @folder.handle.save("books", encode(kept), private_mode)
  }
}

// Locks a folder or a `lock` file that has been replaced, unless another collector has it or has
// got ahead of `kept` meanwhile.
pub fn Store.renew_locks(edit self, kept: Books) {
  folder = copy @folder.path
  @folder.renew_locks(() => {
    if is_totals_prom_ahead(folder, kept) or are_saved_books_ahead(folder, kept) {
      fail FatalRefusal.overtaken
    }
  })
}

// This is asked with --publish too, since what was published in totals.prom before the option was
// added mustn't drop either.
fn is_totals_prom_ahead(folder: Path, kept: Books) -> Bool {
  places.is_ahead(read_if_there("{folder}/totals.prom"), kept)
}

// Another collector may have published at a file of its own, and then only its books show that.
fn are_saved_books_ahead(folder: Path, kept: Books) -> Bool {
  contents = read_if_there("{folder}/books") else return false
  decode(contents) is some(other) and not report.follows(report.render(kept), report.render(other))
}
