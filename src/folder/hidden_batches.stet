// A batch is hidden from when it's written until the ledger that has it is saved. This file writes
// and publishes one, and settles one that an earlier run has left.
part of folder

fn hidden_name(batch: Int) -> Text { ".unfinished-{batch}" }
fn hidden_file(batch: Int, number: Int) -> Text { "{hidden_name(batch)}/{part_name(number)}" }

fn Folder.write_hidden(self, batch: Int, parts: [Transmission]) {
  claim if succeeds { io.Folder.sync_tree(path: hidden_name(batch)) returned _ }

  hidden = hidden_name(batch)
  @files.remove_tree(hidden)  // An interrupted run may have left other parts there.
  @files.make_folders(hidden, mode: folder_mode)
  for part in parts {
    @files.save(hidden_file(batch, part.number), part.text, mode: file_mode, durable: false)
  }

  @files.sync_tree(hidden)
}

fn Folder.publish(self, batch: Int) { @files.rename_new(hidden_name(batch), batch_name(batch)) }

// A hidden copy of the ledger's last batch may be an interrupted run's, or come from a backup. If
// the batch has appeared already, the copy has to go, or it would appear once that was moved away.
// Other parts under that name are left alone, since they may be all there is of another ledger's.
fn Folder.settle_hidden(self, ledger: Ledger) {
  batch = ledger.last_batch()
  is_answered = ledger.parts.any(part => part.batch == batch and part.acknowledgment is not none)
  if is_answered or @files.exists(batch_name(batch)) {
    @files.remove_tree(hidden_name(batch))
  } else if @is_hidden_batch_exact(ledger) {
    @publish(batch)
  }
}

// The hidden folder has the parts of the ledger's last batch, byte for byte, and nothing else.
fn Folder.is_hidden_batch_exact(self, ledger: Ledger) -> Bool {
  claim if succeeds and result { has_read_exact_batch(ledger, ledger.last_batch()) }

  batch = ledger.last_batch()
  hidden = hidden_name(batch)
  if @files.stat(hidden)?.kind != :folder { return false }
  if @files.list(hidden).size != ledger.parts.count(part => part.batch == batch) { return false }

  for index, part in ledger.parts {
    invariant every done in 0..index {
      ledger.parts[done].batch != batch or has_read_exact_part(ledger, done)
    }

    if part.batch != batch { continue }

    file = hidden_file(batch, index + 1)
    if @files.stat(file)?.kind != :file or @files.read(file) != ledger.part_text(index).bytes {
      return false
    }
  }

  true
}

spec fn has_read_exact_batch(ledger: Ledger, batch: Int) -> Bool {
  batch == ledger.last_batch()
    and (any io.Folder.list(_, path) returned entries {
      path == hidden_name(batch) and entries.size == ledger.parts.count(part => part.batch == batch)
    })
    and every index, part in ledger.parts {
      part.batch != batch or has_read_exact_part(ledger, index)
    }
}

spec fn has_read_exact_part(ledger: Ledger, index: Int) -> Bool {
  any io.Folder.read(_, path) returned contents {
    path == hidden_file(ledger.last_batch(), index + 1) and ledger.has_bytes(index, contents)
  }
}
