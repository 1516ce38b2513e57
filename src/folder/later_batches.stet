// A batch gets its name only once a saved ledger has it, so a batch that's later than the ledger's
// last shows that this isn't the latest ledger.
part of folder

spec fn has_no_batch_after(names: [Text], last: Int) -> Bool {
  every batch: Int {
    batch < 1 or batch <= last or not names.has(batch_name(batch))
  }
}

fn Folder.refuse_batches_after(self, last: Int) {
  later = @files.list_names().filter(name => is_batch_after(name, last))
  if later.min_by(name => (name.size, name[..])) is some(earliest) {
    fail FolderProblem.out_of_date(earliest)
  }
}

// Only a number that's spelled as `batch_name` would spell it counts, however large it is.
fn is_batch_after(name: Str, last: Int) -> Bool {
  digits = name.strip_prefix("batch-") else return false
  if digits.get(0) is not some('1'..='9') or not digits.bytes.all(c => c.is_digit()) {
    return false
  }

  batch = digits.to_int() else return true
  batch > last
}
