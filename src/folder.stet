// A submission's folder, which holds the ledger and a folder of parts for each batch.
//
// A batch is written under a hidden name, then the ledger is saved, and only then is the batch
// renamed. So nobody can send a part that the ledger doesn't know of. A batch is never written
// again either, so parts that have been sent and moved away don't come back.
import io
import ./dividing { Transmission }
import ./layout
import ./ledger { Ledger }
import ./ledger_file
import ./part { Part }

part folder/foreign_batches, folder/hidden_batches, folder/later_batches

const ledger_name = "ledger"

// These files hold tax ids and pay, so only their owner may read them.
const file_mode = 0o600
const folder_mode = 0o700

// Other runs wait for as long as this exists.
pub type Folder { files: io.Folder, lock: io.Lock }

pub type FolderProblem = damaged | out_of_date(batch: Text) | foreign_batch(batch: Text, part: Text)

pub fn FolderProblem.message(self) -> Text {
  match self {
    :damaged => "the ledger is damaged, or was saved by a newer version"
    :out_of_date(batch) =>
      "it has {batch}, which may have been sent, and no ledger that knows of it"
    :foreign_batch(batch, part) => "it has {batch}, which may have been sent, and whose {part} has another submission than the ledger's"
  }
}

pub fn Folder.open(path: Path) -> Folder {
  files = io.Folder.open_to_edit(path)
  lock = files.lock()
  Folder { files, lock }
}

pub fn Folder.open_or_create(path: Path) -> Folder {
  io.make_folders(path)
  Folder.open(path)
}

// Reads the ledger, checks the folder against it, and only then may change the folder:
//
// 1. It refuses a damaged ledger.
// 2. It refuses a foreign batch, which is one that another ledger made.
// 3. It refuses a batch that's later than the ledger's last, or any batch if there's no ledger.
// 4. It syncs the folder, and may publish or remove a hidden copy of the ledger's last batch.
//
// Returns none if nothing has been divided here.
pub fn Folder.load(self) -> Ledger? {
  claim before Folder.publish(_, _) { io.Folder.sync returned _ }
  claim if succeeds and result is not none { io.Folder.sync returned _ }

  // A ledger only ever comes from a file whose checksum is right.
  claim if succeeds and result is not none {
    last io.Folder.read(path: ledger_name) returned saved and ledger_file.is_intact(saved)
  }

  // Nothing is finished or returned unless the ledger knows of every batch that the folder has.
  claim before Folder.publish(_, batch) {
    last io.Folder.list_names(_, "") returned names and has_no_batch_after(names, batch)
  }

  claim if succeeds {
    last io.Folder.list_names(_, "") returned names
      and has_no_batch_after(names, result?.last_batch() else 0)
  }

  // A batch with an answered part has gone already, so it never appears again.
  claim before Folder.publish(_, batch) {
    last ledger_file.decode returned some(loaded)
      and every part in loaded.parts { part.batch != batch or part.acknowledgment is none }
  }

  // A batch that's finished here has the ledger's parts, byte for byte, and no more files.
  claim before Folder.publish(_, batch) {
    last ledger_file.decode returned some(loaded) and has_read_exact_batch(loaded, batch)
  }

  // Nothing is changed or returned if a part's file gives another submission than the ledger's.
  claim before Folder.settle_hidden(_, loaded) { has_seen_no_foreign_batch(loaded) }
  claim if succeeds and result is some(loaded) { has_seen_no_foreign_batch(loaded) }

  saved = @files.read(ledger_name) catch io.Error { reason: :missing, .. } {
    @refuse_batches_after(0)
    return none
  }

  ledger = ledger_file.decode(saved) else fail FolderProblem.damaged
  @refuse_foreign_batches(ledger)
  @refuse_batches_after(ledger.last_batch())
  @finish_earlier_run(ledger)
  ledger
}

// An earlier run may have been interrupted after it had saved this ledger, and before it had synced
// it or published its batch.
fn Folder.finish_earlier_run(self, ledger: Ledger) {
  @files.sync()  // Nothing may rely on a ledger that could still be lost.
  if @files.exists(hidden_name(ledger.last_batch())) { @settle_hidden(ledger) }
}

// Saves a ledger whose last batch is new, and that batch's parts.
pub fn Folder.save_with_batch(self, ledger: Ledger, parts: [Transmission]) {
  proved require ledger.ends_with(ledger.parts.size - parts.size, parts)
  claim before Folder.save(_, _) { Folder.write_hidden returned _ }
  claim before Folder.publish(_, _) { Folder.save returned _ }

  // `load` goes by exact names, but a disk that ignores case may have this one spelled another way.
  batch = ledger.last_batch()
  if @files.exists(batch_name(batch)) { fail FolderProblem.out_of_date(batch_name(batch)) }

  @write_hidden(batch, parts)
  @save(ledger)
  @publish(batch)
}

pub fn Folder.save(self, ledger: Ledger) {
  claim if succeeds { io.Folder.save(path: ledger_name, durable: true) returned _ }

  @files.save(ledger_name, ledger_file.encode(ledger), mode: file_mode)
}

// Where a part is, inside the submission's folder.
pub fn part_file(batch: Int, number: Int) -> Text { "{batch_name(batch)}/{part_name(number)}" }

fn part_name(number: Int) -> Text { "part-{number.zero_pad(4)}.txt" }
fn batch_name(batch: Int) -> Text { "batch-{batch}" }
