// A submission's folder, which holds the ledger and a folder of parts for each batch.
//
// A batch is written under a hidden name, then the ledger is saved, and only then is the batch
// renamed. So nobody can send a part that the ledger doesn't know of. A batch is never written
// again either, so parts that have been sent and moved away don't come back.
import io
import ./dividing { Transmission }
import ./layout
import ./ledger { Ledger }
import ./ledger_file
import ./part { Part }

const ledger_name = "ledger"

// These files hold tax ids and pay, so only their owner may read them.
const file_mode = 0o600
const folder_mode = 0o700

// Other runs wait for as long as this exists.
pub type Folder { files: io.Folder, lock: io.Lock }

pub type FolderProblem = damaged | out_of_date(batch: Text) | other_batch(batch: Text, part: Text)

pub fn FolderProblem.message(self) -> Text {
  match self {
    :damaged => "the ledger is damaged, or was saved by a newer version"
    :out_of_date(batch) =>
      "it has {batch}, which may have been sent, and no ledger that knows of it"
    :other_batch(batch, part) => "it has {batch}, which may have been sent, and whose {part} has another submission than the ledger's"
  }
}

pub fn Folder.open(path: Path) -> Folder {
  files = io.Folder.open_to_edit(path)
  lock = files.lock()
  Folder { files, lock }
}

pub fn Folder.open_or_create(path: Path) -> Folder {
  io.make_folders(path)
  Folder.open(path)
}

// Returns none if nothing has been divided here. Finishes the work of a run that was interrupted
// after it had saved the ledger.
pub fn Folder.load(self) -> Ledger? {
  claim before Folder.publish(_, _) { io.Folder.sync returned _ }
  claim if succeeds and result is not none { io.Folder.sync returned _ }

  // A ledger only ever comes from a file whose checksum is right.
  claim if succeeds and result is not none {
    last io.Folder.read(path: ledger_name) returned saved and ledger_file.is_intact(saved)
  }

  // Nothing is finished or returned unless the ledger knows of every batch that the folder has.
  claim before Folder.publish(_, batch) {
    last io.Folder.list_names(_, "") returned names and has_no_batch_after(names, batch)
  }

  claim if succeeds {
    last io.Folder.list_names(_, "") returned names
      and has_no_batch_after(names, result?.last_batch() else 0)
  }

  // A batch with an answered part has gone already, so it never appears again.
  claim before Folder.publish(_, batch) {
    last ledger_file.decode returned some(loaded)
      and every part in loaded.parts { part.batch != batch or part.acknowledgment is none }
  }

  // A batch that's finished here has the ledger's own parts, and no more files than that.
  claim before Folder.publish(_, batch) {
    last ledger_file.decode returned some(loaded) and has_read_only_own_parts(loaded, batch)
  }

  // Nothing is changed or returned if a part's file gives another submission than the ledger's.
  claim before Folder.settle_hidden(_, loaded) { has_seen_no_other_submission(loaded) }
  claim if succeeds and result is some(loaded) { has_seen_no_other_submission(loaded) }

  saved = @files.read(ledger_name) catch io.Error { reason: :missing, .. } {
    @refuse_batches_after(0)
    return none
  }

  ledger = ledger_file.decode(saved) else fail FolderProblem.damaged
  @refuse_other_submissions(ledger)
  @refuse_batches_after(ledger.last_batch())

  // That run may not have synced it, and nothing may rely on a ledger that could still be lost.
  @files.sync()
  if @files.exists(hidden_name(ledger.last_batch())) { @settle_hidden(ledger) }
  ledger
}

// A hidden copy of the ledger's last batch may be an interrupted run's, or come from a backup. If
// the batch has appeared already, the copy has to go, or it would appear once that was moved away.
// Other parts under that name are left alone, since they may be all there is of another ledger's.
fn Folder.settle_hidden(self, ledger: Ledger) {
  batch = ledger.last_batch()
  is_answered = ledger.parts.any(part => part.batch == batch and part.acknowledgment is not none)
  if is_answered or @files.exists(batch_name(batch)) {
    @files.remove_tree(hidden_name(batch))
  } else if @is_own_hidden_batch(ledger) {
    @publish(batch)
  }
}

// The hidden folder has the parts of the ledger's last batch, byte for byte, and nothing else.
fn Folder.is_own_hidden_batch(self, ledger: Ledger) -> Bool {
  claim if succeeds and result { has_read_only_own_parts(ledger, ledger.last_batch()) }

  batch = ledger.last_batch()
  hidden = hidden_name(batch)
  if @files.stat(hidden)?.kind != :folder { return false }
  if @files.list(hidden).size != ledger.parts.count(part => part.batch == batch) { return false }

  for index, part in ledger.parts {
    invariant every done in 0..index {
      ledger.parts[done].batch != batch or has_read_part(ledger, done)
    }

    if part.batch != batch { continue }

    file = hidden_file(batch, index + 1)
    if @files.stat(file)?.kind != :file or @files.read(file) != ledger.part_text(index).bytes {
      return false
    }
  }

  true
}

spec fn has_read_only_own_parts(ledger: Ledger, batch: Int) -> Bool {
  batch == ledger.last_batch()
    and (any io.Folder.list(_, path) returned entries {
      path == hidden_name(batch) and entries.size == ledger.parts.count(part => part.batch == batch)
    })
    and every index, part in ledger.parts { part.batch != batch or has_read_part(ledger, index) }
}

spec fn has_read_part(ledger: Ledger, index: Int) -> Bool {
  any io.Folder.read(_, path) returned contents {
    path == hidden_file(ledger.last_batch(), index + 1) and ledger.has_bytes(index, contents)
  }
}

spec fn has_seen_no_other_submission(ledger: Ledger) -> Bool {
  every index, part in ledger.parts { has_seen_own_submission(ledger, index, part) }
}

spec fn has_seen_own_submission(ledger: Ledger, index: Int, part: Part) -> Bool {
  any Folder.submission_in(_, file) returned found {
    file == part_file(part.batch, index + 1)
      and (found is none or found == ledger.submission_of(part).bytes)
  }
}

// After a restore, two ledgers may each have made a batch with one number. The statements in the
// other's would look unsent to this one.
fn Folder.refuse_other_submissions(self, ledger: Ledger) {
  claim if succeeds { has_seen_no_other_submission(ledger) }

  for index, part in ledger.parts {
    found = @submission_in(part_file(part.batch, index + 1)) else continue
    if found != ledger.submission_of(part).bytes {
      fail FolderProblem.other_batch(batch_name(part.batch), part_name(index + 1))
    }
  }
}

// Returns none if there's no such file, or it doesn't begin with a PART record.
fn Folder.submission_in(self, file: Str) -> List<u8>? {
  opened = @files.open(file) catch io.Error {
    reason: :missing | :not_folder | :is_folder | :not_file | :link,
    ..,
  } {
    return none
  }

  var reader = opened.into_reader()
  first_line = try reader.read_line()
  copy try layout.submission_in(first_line)
}

spec fn has_no_batch_after(names: [Text], last: Int) -> Bool {
  every batch: Int {
    batch < 1 or batch <= last or not names.has(batch_name(batch))
  }
}

// A batch gets its name only once a saved ledger has it, so a later one shows that this isn't the
// latest ledger.
fn Folder.refuse_batches_after(self, last: Int) {
  later = @files.list_names().filter(name => is_batch_after(name, last))
  if later.min_by(name => (name.size, name[..])) is some(earliest) {
    fail FolderProblem.out_of_date(earliest)
  }
}

// Only a number that's spelled as `batch_name` would spell it counts, however large it is.
fn is_batch_after(name: Str, last: Int) -> Bool {
  digits = name.strip_prefix("batch-") else return false
  if digits.get(0) is not some('1'..='9') or not digits.bytes.all(c => c.is_digit()) {
    return false
  }

  batch = digits.to_int() else return true
  batch > last
}

// Saves a ledger whose last batch is new, and that batch's parts.
pub fn Folder.save_with_batch(self, ledger: Ledger, parts: [Transmission]) {
  proved require ledger.ends_with(ledger.parts.size - parts.size, parts)
  claim before Folder.save(_, _) { Folder.write_hidden returned _ }
  claim before Folder.publish(_, _) { Folder.save returned _ }

  // `load` goes by exact names, but a disk that ignores case may have this one spelled another way.
  batch = ledger.last_batch()
  if @files.exists(batch_name(batch)) { fail FolderProblem.out_of_date(batch_name(batch)) }

  @write_hidden(batch, parts)
  @save(ledger)
  @publish(batch)
}

pub fn Folder.save(self, ledger: Ledger) {
  claim if succeeds { io.Folder.save(path: ledger_name, durable: true) returned _ }

  @files.save(ledger_name, ledger_file.encode(ledger), mode: file_mode)
}

fn Folder.write_hidden(self, batch: Int, parts: [Transmission]) {
  claim if succeeds { io.Folder.sync_tree(path: hidden_name(batch)) returned _ }

  hidden = hidden_name(batch)
  @files.remove_tree(hidden)  // An interrupted run may have left other parts there.
  @files.make_folders(hidden, mode: folder_mode)
  for part in parts {
    @files.save(hidden_file(batch, part.number), part.text, mode: file_mode, durable: false)
  }

  @files.sync_tree(hidden)
}

fn Folder.publish(self, batch: Int) { @files.rename_new(hidden_name(batch), batch_name(batch)) }

// Where a part is, inside the submission's folder.
pub fn part_file(batch: Int, number: Int) -> Text { "{batch_name(batch)}/{part_name(number)}" }

fn hidden_file(batch: Int, number: Int) -> Text { "{hidden_name(batch)}/{part_name(number)}" }
fn part_name(number: Int) -> Text { "part-{number.zero_pad(4)}.txt" }
fn batch_name(batch: Int) -> Text { "batch-{batch}" }
fn hidden_name(batch: Int) -> Text { ".unfinished-{batch}" }
