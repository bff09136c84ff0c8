// The collector's folder, with the two locks that keep other collectors out. The kernel releases
// them however the collector ends, so they're never stale.
import file_details
import io
import ./refusals { FatalRefusal }

pub type LockedFolder {
  pub readonly path: Path,
  // Saves go through this, so one that's held up can't land in a folder that has replaced this one.
  pub readonly handle: io.Folder,
  // This is on the folder itself, so it holds whatever is removed from it.
  folder_lock: io.Lock,
  // This is on the file `lock`, which is all that earlier builds know of.
  file_lock: io.Lock,
}

// The folder's lock always comes first, so that a collector which is refused can't get a new `lock`
// file ahead of the one that's running.
pub fn open(path: Path) -> LockedFolder {
  io.make_folders(path)
  (handle, folder_lock) = lock_folder(path)
  LockedFolder { path, handle, folder_lock, file_lock: lock_file(path) }
}

// A lock keeps nobody out once what it's on has been removed or replaced. This takes the new ones,
// and then calls `check`, since another collector may have had the folder meanwhile. If that fails,
// it keeps the old ones.
pub fn LockedFolder.renew_locks(edit self, check: fn() fails FatalRefusal | io.Error) {
  new_folder = if is_on(@folder_lock, @path) { none } else { lock_folder(@path) }
  new_file_lock = if is_on(@file_lock, "{@path}/lock") { none } else { lock_file(@path) }
  if new_folder is none and new_file_lock is none { return }

  check()
  if take new_folder is some((handle, lock)) { (@handle, @folder_lock) = (handle, lock) }
  if take new_file_lock is some(lock) { @file_lock = lock }
}

fn lock_folder(path: Path) -> (io.Folder, io.Lock) {
  handle = io.Folder.open_to_edit(path)
  lock = handle.lock(0s) catch io.Error { reason: :busy, .. } { fail FatalRefusal.in_use }
  (handle, lock)
}

fn lock_file(folder: Path) -> io.Lock {
  io.lock("{folder}/lock", 0s) catch io.Error { reason: :busy, .. } { fail FatalRefusal.in_use }
}

fn is_on(lock: io.Lock, path: Path) -> Bool {
  held = file_details.metadata_of(lock.file)
  io.stat(path) is some(named) and named.device == held.device and named.inode == held.inode
}

pub fn read_if_there(path: Path) -> List<u8>? {
  io.read(path) catch io.Error { reason: :missing, .. } { return none }
}
