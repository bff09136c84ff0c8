// A file in a folder that others can write to. The saves of std/io follow a link at the file's
// name, so this works on that one name in its open folder, where no link is ever followed.
import io
import system { FsError, OpenFile }
import tasks
import unix { FileInfo }

// How long other programs' locks and leases can hold up one save, in all.
const longest_wait = 1s

pub type SharedFile {
  pub readonly path: Path,
  folder: OpenFile,
  name: List<u8>,
  deadline: MonotonicTime,
}

// Links among the folders above it are followed. Each save needs a new call, which starts its
// clock.
pub fn SharedFile.locate(path: Path) -> SharedFile {
  if path.display().ends_with("/") { fail io.error(path, :is_folder) }
  name = path.name() else fail io.error(path, :is_folder)
  match FileInfo.open_parent(path, :manage) {
    :ok(folder) => SharedFile {
      path,
      folder,
      name: name.bytes,
      deadline: Clock.monotonic() + longest_wait,
    }
    :failed(reason) => fail io.error(path, reason)
  }
}

// Returns none if it's missing. Anything but a regular file is refused.
pub fn SharedFile.read(self, max_bytes: Int) -> List<u8>? {
  match tasks.limit_waits(@time_left(), () => Disk.open(@folder.entry(@name), :read, :default)) {
    :ok(opened) => io.File.of(opened, @path.display()).read_all(max_bytes)
    :failed(:missing) => none
    :failed(reason) => fail @error(reason)
  }
}

// Replaces the file atomically and durably, unless `check` fails. That's called just before the
// rename, while no other collector can replace it.
pub fn SharedFile.replace<E>(self, contents: [u8], check: fn() fails E | io.Error) {
  claim before io.File.add(_, written) { written == contents }
  claim before io.File.sync(_) { io.File.add returned _ }
  claim before Disk.publish(_, _, _) { io.File.sync returned _ }
  claim before io.sync_parent(_) { Disk.publish returned :done }
  claim if succeeds { io.sync_parent returned _ }

  // The deadline is only for other programs, so a slow disk doesn't fail the save.
  draft = tasks.limit_waits(@time_left(), () => @take_turn())
  {
    draft.add(contents)
    draft.sync()
    check()
    @put_in_place(draft)
  } catch e {
    _ = Disk.unlink(draft.handle)
    fail e
  }

  io.sync_parent(@path)
}

fn SharedFile.time_left(self) -> Duration { max(@deadline - Clock.monotonic(), 0s) }

// Returns an empty draft with the file's permissions. Only one can be open at a time.
fn SharedFile.take_turn(self) -> io.File {
  loop {
    match Disk.draft_in_turn(@folder, @name, :writable, none) {
      :ok(draft) => return io.File.of(draft, @path.display())
      :failed(:busy) if tasks.sleep(10ms) is :woke => {}
      :failed(reason) => fail @error(reason)
    }
  }
}

// A save that has been canceled needn't finish, since the old file is still whole. And the draft is
// of no more use once it has the file's name, so it may be closed.
fn SharedFile.put_in_place(self, draft: io.File) {
  match Disk.publish(draft.handle, even_if_canceled: false, stays_open: false) {
    :done => {}
    :failed(reason) => fail @error(reason)
    else => fail @error(:other)
  }
}

// The ports only say that a link is denied.
fn SharedFile.error(self, reason: FsError) -> io.Error {
  is_link = FileInfo.stat(@folder.entry(@name), false) is :ok(found) and found.kind is :link
  io.error(@path, if is_link { :link } else { reason })
}
