// A follow-up's rules about copies. A copy is the same, but for its reference, as a statement
// that's accepted or unacknowledged, which is its original.
//
// - A correction that has an original is left out.
// - A correction that changes its statement into a copy of one that was sent refuses its file.
part of corrections

// `other` is an original of the correction, as `other` was last sent.
spec fn is_original_as_sent(
  ledger: Ledger,
  current: Map<Text, Sending>,
  other: Str,
  correction: Statement,
) -> Bool {
  (current.get(other)?.standing is some(:accepted | :unacknowledged))
    and is_copy_of(on_file(ledger, current, other), correction)
}

// `other` is an original of the correction, as `file` gives `other`.
spec fn is_original_as_given(
  current: Map<Text, Sending>,
  file: [Statement],
  other: Str,
  correction: Statement,
) -> Bool {
  (current.get(other)?.standing is some(:accepted | :unacknowledged)) and any given in file {
    given.employee.reference == other and is_copy_of(given, correction)
  }
}

spec fn has_original(
  ledger: Ledger,
  current: Map<Text, Sending>,
  file: [Statement],
  correction: Statement,
) -> Bool {
  any other, _ in current {
    is_original_as_sent(ledger, current, other, correction)
      or is_original_as_given(current, file, other, correction)
  }
}

proof fn receiver_has_only_originals(
  ledger: Ledger,
  current: Map<Text, Sending>,
  file: [Statement],
) {
  require identical(current, ledger.current())
  claim every statement in file {
    has_original(ledger, current, file, statement) or not ledger.is_with_receiver(statement)
  }
}

// All that a statement says but its reference, so that a Map can look up its copies.
data Content {
  employer: read Employer,
  period: Period,
  tax_id: Str,
  name: Str,
  wages: Money,
  withheld: Money,
  details: [Detail],
}

fn content_of(statement: Statement) -> Content {
  Statement { employer, period, employee, details } = statement
  Employee { tax_id, name, wages, withheld, .. } = employee
  Content { employer, period, tax_id, name, wages, withheld, details }
}

// What the possible originals say, each with the first sent of the references that say it.
// `as_given` has a content only if its reference is earlier than any that `as_sent` has for that.
data Originals { as_sent: Map<Content, Str>, as_given: Map<Content, Str> }

// The reference of the correction's original. If it has several, this is the first sent.
fn Originals.reference_for(self, correction: Statement) -> Str? {
  if @as_sent.is_empty() and @as_given.is_empty() { return none }

  content = content_of(correction)
  @as_given.get(content) else @as_sent.get(content)
}

spec fn says_as_sent(
  ledger: Ledger,
  current: Map<Text, Sending>,
  other: Str,
  content: Content,
) -> Bool {
  (current.get(other)?.standing is some(:accepted | :unacknowledged))
    and on_file(ledger, current, other) is some(sent)
    and content_of(sent) == content
}

// These show just which of the file's rejected references have originals, and which as sent.
spec fn Originals.are_for(
  self,
  ledger: Ledger,
  current: Map<Text, Sending>,
  file: [Statement],
) -> Bool {
  (every content, other in @as_sent { says_as_sent(ledger, current, other, content) })
    and every correction in file {
      if is_rejected(current, correction) {
        (@reference_for(correction) is not none) == has_original(ledger, current, file, correction)
          and every other, _ in current {
            @as_sent.has(content_of(correction))
              or not is_original_as_sent(ledger, current, other, correction)
          }
      }
    }
}

fn Originals.find(
  ledger: Ledger,
  current: Map<Text, Sending>,
  file: [Statement],
  rejected: [read Statement],
) -> Originals {
  proved require have_distinct_references(file)
  proved require every statement in file {
    rejected.has(statement) or not is_rejected(current, statement)
  }

  claim result.are_for(ledger, current, file)

  // An original has its copy's tax id, and keeping to those saves indexing nearly every statement.
  var tax_ids = Set<Text>()
  for statement in rejected { tax_ids.add(statement.employee.tax_id) }

  prove every statement in file {
    tax_ids.has(statement.employee.tax_id) or not is_rejected(current, statement)
  }

  indexes = indexes_with(file, tax_ids)
  var as_sent = Map<Content, Str>(), as_given = Map<Content, Str>()
  for reference, sending in current {
    invariant every content, other in as_sent { says_as_sent(ledger, current, other, content) }

    invariant every content, other in as_given {
      (current.get(other)?.standing is some(:accepted | :unacknowledged)) and any given in file {
        given.employee.reference == other and content_of(given) == content
      }
    }

    invariant every done, _ in current {
      _rest.has(done) or every statement in file {
        as_sent.has(content_of(statement))
          or not tax_ids.has(statement.employee.tax_id)
          or not is_original_as_sent(ledger, current, done, statement)
      }
    }

    invariant every done, _ in current {
      _rest.has(done) or every statement in file {
        as_sent.has(content_of(statement))
          or as_given.has(content_of(statement))
          or not tax_ids.has(statement.employee.tax_id)
          or not is_original_as_given(current, file, done, statement)
      }
    }

    if sending.standing is :rejected | :withdrawn { continue }

    sent = ledger.statement(sending)
    prove on_file(ledger, current, reference) == sent

    if tax_ids.has(sent.employee.tax_id) { _ = as_sent.get_or_insert(content_of(sent), reference) }

    given = content_of(file[indexes.get(reference) else continue])
    if not as_sent.has(given) { _ = as_given.get_or_insert(given, reference) }
  }

  Originals { as_sent, as_given }
}

// Where `file` has each statement with one of these tax ids, by reference.
fn indexes_with(file: [Statement], tax_ids: Set<Text>) -> Map<Text, Int> {
  proved require have_distinct_references(file)
  claim every reference, at in result {
    0 <= at < file.size and file[at].employee.reference == reference
  }

  claim every at, statement in file {
    result.get(statement.employee.reference) == at or not tax_ids.has(statement.employee.tax_id)
  }

  var indexes = Map<Text, Int>()
  for index, statement in file {
    if tax_ids.has(statement.employee.tax_id) { indexes[statement.employee.reference] = index }
  }

  indexes
}

// A correction has made its statement a copy of one that's accepted or unacknowledged.
pub data ChangedIntoCopy { correction: Statement, other_reference: Text }

spec fn changes_into_copy_of(
  ledger: Ledger,
  current: Map<Text, Sending>,
  correction: Statement,
  other: Str,
) -> Bool {
  on_file(ledger, current, correction.employee.reference) != correction
    and is_original_as_sent(ledger, current, other, correction)
}

// Two statements may have had one subject from the start, as when a placeholder stands for unknown
// tax ids. Renumbering those changes no subject, so they're told apart by all that they say.
fn refuse_changes_into_copies(
  ledger: Ledger,
  current: Map<Text, Sending>,
  originals: Originals,
  due: [Statement],
) {
  proved require every content, other in originals.as_sent {
    says_as_sent(ledger, current, other, content)
  }

  proved require every correction in due {
    every other, _ in current {
      originals.as_sent.has(content_of(correction))
        or not is_original_as_sent(ledger, current, other, correction)
    }
  }

  claim if succeeds {
    every correction in due {
      every other, _ in current { not changes_into_copy_of(ledger, current, correction, other) }
    }
  }

  claim if fails ChangedIntoCopy(found) {
    due.has(found.correction)
      and changes_into_copy_of(ledger, current, found.correction, found.other_reference)
  }

  if originals.as_sent.is_empty() { return }

  var changed = Map<Content, Int>()
  for index, correction in due {
    invariant every content, at in changed {
      0 <= at < index
        and content == content_of(due[at])
        and on_file(ledger, current, due[at].employee.reference) != due[at]
    }

    invariant every done in due[..index] {
      on_file(ledger, current, done.employee.reference) == done or changed.has(content_of(done))
    }

    if correction != ledger.statement(current[correction.employee.reference]) {
      changed[content_of(correction)] = index
    }
  }

  for content, other_reference in originals.as_sent {
    if changed.get(content) is some(index) {
      fail ChangedIntoCopy { correction: due[index], other_reference }
    }
  }
}
