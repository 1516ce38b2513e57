// After a restore, two ledgers may each have made a batch with one number, and the statements in
// the other's would look unsent to this one. Such a batch is foreign, and shows by a part's file
// that gives another submission than the ledger has for that part.
part of folder

spec fn has_seen_no_foreign_batch(ledger: Ledger) -> Bool {
  every index, part in ledger.parts { has_seen_part_is_not_foreign(ledger, index, part) }
}

spec fn has_seen_part_is_not_foreign(ledger: Ledger, index: Int, part: Part) -> Bool {
  any Folder.submission_in(_, file) returned found {
    file == part_file(part.batch, index + 1)
      and (found is none or found == ledger.submission_of(part).bytes)
  }
}

fn Folder.refuse_foreign_batches(self, ledger: Ledger) {
  claim if succeeds { has_seen_no_foreign_batch(ledger) }

  for index, part in ledger.parts {
    found = @submission_in(part_file(part.batch, index + 1)) else continue
    if found != ledger.submission_of(part).bytes {
      fail FolderProblem.foreign_batch(batch_name(part.batch), part_name(index + 1))
    }
  }
}

// Returns none if there's no such file, or it doesn't begin with a PART record.
fn Folder.submission_in(self, file: Str) -> List<u8>? {
  opened = @files.open(file) catch io.Error {
    reason: :missing | :not_folder | :is_folder | :not_file | :link,
    ..,
  } {
    return none
  }

  var reader = opened.into_reader()
  first_line = try reader.read_line()
  copy try layout.submission_in(first_line)
}
