// Why the collector may refuse to start, save or publish, though no file operation has failed.

// The folder can't be used without risking a total. This ends the run, whenever it's found.
pub table FatalRefusal | message: LogLine {
  in_use               | "another collector is using it"
  damaged_books        | "the books are damaged, or are from a newer version"
  books_behind         | "totals.prom is ahead of the books. Restore them, or remove it to let totals drop"
  overtaken            | "this collector's lock was removed, and another collector has published since"
}

// The --publish file mustn't be replaced as it is. Like an `io.Error`, this ends the run only at
// its start or its last save. Any other save is tried again.
pub data BlockedPublish { file: Text, problem: FileProblem }

pub table FileProblem | message: LogLine {
  ahead               | "it's ahead of the books, or isn't this collector's. If it is, restore the books, or remove it to let totals drop"
  own                 | "it's the collector's books or its lock"
}

pub BlockedPublish is Shown {
  fn text(self) -> LogLine { "{@file}: {@problem.message}" }
}
