// A follow-up's rules about copies.
part of corrections

// A correction is, but for its reference, a statement that the receiver has accepted or may accept.
pub data Repeat { correction: Statement, other_reference: Text }

// The correction changes its statement into a copy of `other`, which is accepted or may yet be.
spec fn repeats(
  ledger: Ledger,
  current: Map<Text, Sending>,
  correction: Statement,
  other: Str,
) -> Bool {
  (current.get(other)?.standing is some(:accepted | :unacknowledged))
    and on_file(ledger, current, correction.employee.reference) != correction
    and is_copy_of(on_file(ledger, current, other), correction)
}

// The correction is a copy of `other`, which is accepted or may yet be, as that was last sent or as
// `file` gives it.
spec fn copies(
  ledger: Ledger,
  current: Map<Text, Sending>,
  file: [Statement],
  correction: Statement,
  other: Str,
) -> Bool {
  (current.get(other)?.standing is some(:accepted | :unacknowledged))
    and (is_copy_of(on_file(ledger, current, other), correction) or any given in file {
      given.employee.reference == other and is_copy_of(given, correction)
    })
}

spec fn is_copy(
  ledger: Ledger,
  current: Map<Text, Sending>,
  file: [Statement],
  correction: Statement,
) -> Bool {
  any other, _ in current { copies(ledger, current, file, correction, other) }
}

proof fn filed_are_copies(ledger: Ledger, current: Map<Text, Sending>, file: [Statement]) {
  require identical(current, ledger.current())
  claim every statement in file {
    is_copy(ledger, current, file, statement) or not ledger.has_filed(statement)
  }
}

// For each rejected reference that `file` gives as a copy, the first sent of those that it copies.
fn find_originals(
  ledger: Ledger,
  current: Map<Text, Sending>,
  file: [Statement],
) -> Map<Text, Text> {
  proved require have_distinct_references(file)
  claim every statement in file {
    result.has(statement.employee.reference)
      == (is_rejected(current, statement) and is_copy(ledger, current, file, statement))
  }

  var tax_ids = Set<Text>()
  for statement in file {
    if is_rejected(current, statement) { tax_ids.add(statement.employee.tax_id) }
  }

  prove every statement in file {
    tax_ids.has(statement.employee.tax_id) or not is_rejected(current, statement)
  }

  filed = filed_contents(ledger, current, file, tax_ids)
  var originals = Map<Text, Text>()
  if filed.is_empty() { return originals }

  for index, statement in file {
    invariant every at, other in file {
      originals.has(other.employee.reference)
        == (at < index and is_rejected(current, other) and filed.has(content_of(other)))
    }

    if is_rejected(current, statement) and filed.get(content_of(statement)) is some(original) {
      originals[statement.employee.reference] = original
    }
  }

  originals
}

fn is_rejected(current: Map<Text, Sending>, statement: Statement) -> Bool {
  current.get(statement.employee.reference)?.standing == :rejected
}

// What the accepted and unacknowledged statements say, as last sent and as `file` gives them, with
// the first sent that says each. Keeping to these tax ids saves copying nearly every statement.
fn filed_contents(
  ledger: Ledger,
  current: Map<Text, Sending>,
  file: [Statement],
  tax_ids: Set<Text>,
) -> Map<Statement, Text> {
  proved require have_distinct_references(file)
  claim every statement in file {
    if tax_ids.has(statement.employee.tax_id) {
      result.has(content_of(statement)) == is_copy(ledger, current, file, statement)
    }
  }

  var given = Map<Text, Int>()
  for index, statement in file {
    invariant every reference, at in given {
      0 <= at < index and file[at].employee.reference == reference
    }

    invariant every at in 0..index {
      given.get(file[at].employee.reference) == at or not tax_ids.has(file[at].employee.tax_id)
    }

    if tax_ids.has(statement.employee.tax_id) { given[statement.employee.reference] = index }
  }

  var filed = Map<Statement, Text>()
  for reference, sending in current {
    invariant every content, original in filed {
      current.has(original) and copies(ledger, current, file, content, original)
    }

    invariant every done, _ in current {
      _rest.has(done) or every statement in file {
        filed.has(content_of(statement))
          or not tax_ids.has(statement.employee.tax_id)
          or not copies(ledger, current, file, statement, done)
      }
    }

    if sending.standing is :rejected | :withdrawn { continue }

    sent = ledger.statement(sending)
    prove on_file(ledger, current, reference) == sent

    if tax_ids.has(sent.employee.tax_id) { _ = filed.get_or_insert(content_of(sent), reference) }
    if given.get(reference) is some(index) {
      _ = filed.get_or_insert(content_of(file[index]), reference)
    }
  }

  filed
}

// Two statements may have had one subject from the start, as when a placeholder stands for unknown
// tax ids. Renumbering those changes no subject, so they're told apart by all that they say.
fn refuse_repeats(ledger: Ledger, current: Map<Text, Sending>, to_send: [Statement]) {
  claim if succeeds {
    every correction in to_send {
      every other, _ in current { not repeats(ledger, current, correction, other) }
    }
  }

  claim if fails Repeat(found) {
    to_send.has(found.correction)
      and repeats(ledger, current, found.correction, found.other_reference)
  }

  var changed = Map<Statement, Statement>(), tax_ids = Set<Text>()
  for index, correction in to_send {
    invariant every content, edited in changed {
      to_send.has(edited)
        and content == content_of(edited)
        and on_file(ledger, current, edited.employee.reference) != edited
    }

    invariant every done in to_send[..index] {
      on_file(ledger, current, done.employee.reference) == done
        or (changed.has(content_of(done)) and tax_ids.has(done.employee.tax_id))
    }

    if correction == ledger.statement(current[correction.employee.reference]) { continue }

    changed[content_of(correction)] = correction
    tax_ids.add(correction.employee.tax_id)
  }

  for other_reference, sending in current {
    invariant every done, _ in current {
      _rest.has(done)
        or every correction in to_send { not repeats(ledger, current, correction, done) }
    }

    other = ledger.statement(sending)
    prove on_file(ledger, current, other_reference) == other

    if sending.standing is :rejected | :withdrawn { continue }

    // Testing the tax id first saves copying nearly every statement.
    if not tax_ids.has(other.employee.tax_id) { continue }
    if changed.get(content_of(other)) is some(correction) {
      fail Repeat { correction, other_reference }
    }
  }
}

fn content_of(take statement: Statement) -> Statement {
  statement.employee.reference = ""
  statement
}
