// The two places where the totals can be published.
import io
import ./books { Books }
import ./locked_folder { LockedFolder, read_if_there }
import ./refusals { BlockedPublish }
import ./report
import ./shared_file { SharedFile }

// Unless a --publish file is ahead, only comments can make it longer than the new report. Anyone
// can leave a sparse file there that wouldn't fit in memory, so this is all that's allowed for
// them.
const max_extra_bytes = 16 << 20

pub type Place =
  // It's in the collector's folder, so the locks keep other collectors from writing it.
  | totals_prom
  // The locks don't cover the --publish file, so it's checked whenever it's read or replaced.
  | publish_file(Path)

pub fn choose(folder: LockedFolder, publish_file: Path?) -> Place {
  claim if succeeds { (result is :totals_prom) == (publish_file is none) }

  file = publish_file else return :totals_prom

  // A link is only seen to lead to `lock` once that's there, as it is in a locked folder.
  if io.is_within(file, "{folder.path}/books") or io.is_within(file, "{folder.path}/lock") {
    fail BlockedPublish { file: file.display(), problem: :own }
  }

  :publish_file(file)
}

// Returns what was last published here, if anything. Fails if it's a --publish file that's ahead of
// `kept`.
pub fn Place.read(self, folder: LockedFolder, kept: Books) -> List<u8>? {
  match self {
    :totals_prom => read_if_there("{folder.path}/totals.prom")
    :publish_file(path) => read_unless_ahead(SharedFile.locate(path), kept)
  }
}

pub fn Place.publish(self, folder: LockedFolder, kept: Books) {
  claim if succeeds {
    io.Folder.save returned _ or io.save returned _ or SharedFile.replace returned _
  }

  claim before io.Folder.save(_, _, text, _, durable) {
    durable and text == report.render(kept).bytes
  }

  claim before io.save(_, text, durable) { durable and text == report.render(kept).bytes }
  claim before SharedFile.replace(_, text, _) { text == report.render(kept).bytes }

  // With --publish, totals.prom is left as it is.
  claim if self is :publish_file(_) { io.Folder.save never called and io.save never called }

  match self {
    :totals_prom => replace_totals_prom(folder, kept)
    :publish_file(path) => replace_unless_ahead(SharedFile.locate(path), kept)
  }
}

fn replace_totals_prom(folder: LockedFolder, kept: Books) {
  // A handle can't follow a link.
  if folder.handle.stat("totals.prom")?.kind is some(:link) {
    io.save("{folder.path}/totals.prom", report.render(kept))
  } else {
    folder.handle.save("totals.prom", report.render(kept))
  }
}

fn replace_unless_ahead(file: SharedFile, kept: Books) {
  claim before Disk.publish(_, _, _) {
    last SharedFile.read returned found and not is_ahead(found, kept)
  }

  file.replace(report.render(kept), () => _ = read_unless_ahead(file, kept))
}

fn read_unless_ahead(file: SharedFile, kept: Books) -> List<u8>? {
  claim if succeeds { not is_ahead(result, kept) }

  published = file.read(report.render(kept).size + max_extra_bytes)
  if is_ahead(published, kept) {
    fail BlockedPublish { file: file.path.display(), problem: :ahead }
  }

  published
}

// Whether publishing `kept` in its place would lower or lose anything that's in `published`.
pub fn is_ahead(published: List<u8>?, kept: Books) -> Bool {
  published is some(text) and not report.follows(report.render(kept), text.utf8_lossy())
}
