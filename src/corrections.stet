// Chooses what goes into a follow-up. A file of corrections may hold anything from one statement to
// the whole filing.
import ./ledger { Ledger, Sending, on_file, was_always_rejected }
import ./selection { Omission, Renumbered, Selection, SubjectTaken }
import ./statements {
  Detail, Employee, Employer, Money, Period, Statement, Subject, has_subject_of,
  have_distinct_references, is_copy_of, subject_of,
}
import ./vacated_names

part corrections/copies, corrections/names, corrections/subjects

// The statement that the correction replaces was rejected, and it differs or is to go unchanged.
spec fn is_due(
  ledger: Ledger,
  current: Map<Text, Sending>,
  correction: Statement,
  sends_unchanged: Bool,
) -> Bool {
  current.get(correction.employee.reference)?.standing == :rejected
    and (sends_unchanged or on_file(ledger, current, correction.employee.reference) != correction)
}

pub fn select(ledger: Ledger, corrections: [Statement], sends_unchanged: Bool) -> Selection {
  proved require have_distinct_references(corrections)
  claim if succeeds { have_distinct_references(result.to_send) }
  claim if succeeds {
    every statement in result.to_send {
      corrections.has(statement)
        and was_always_rejected(ledger.parts, statement.employee.reference)
        and not ledger.withdrawals.has(statement.employee.reference)
    }
  }

  // Every correction that's due and isn't a copy is sent, in its order, and nothing else is.
  spec due =
    corrections.filter(correction => is_due(ledger, ledger.current(), correction, sends_unchanged))
  spec sent =
    due.filter(correction => not has_original(ledger, ledger.current(), corrections, correction))
  claim if succeeds { result.to_send == sent }

  // Nobody goes again under another reference.
  claim if succeeds {
    every statement in result.to_send { not ledger.is_with_receiver(statement) }
  } by {
    receiver_has_only_originals(ledger, ledger.current(), corrections)
  }

  claim if succeeds {
    every correction in result.to_send {
      every other, _ in ledger.current() {
        not takes_subject_of(ledger, ledger.current(), result.to_send, correction, other)
      }
    }
  }

  // A file that looks renumbered is refused, even if what shows that would be left out as a copy.
  claim if succeeds {
    every correction in due {
      every other, _ in ledger.current() {
        not takes_subject_of(ledger, ledger.current(), due, correction, other)
          and not changes_into_copy_of(ledger, ledger.current(), correction, other)
      }
    }
  }

  claim if succeeds {
    every from in corrections {
      every to in corrections { not is_renumbering(ledger, ledger.current(), from, to) }
    }
  }

  // Nothing else is refused.
  claim if fails SubjectTaken(found) {
    (due.has(found.statement)
        and takes_subject_of(ledger, ledger.current(), due, found.statement, found.other_reference))
      or (sent.has(found.statement)
        and takes_subject_of(
          ledger,
          ledger.current(),
          sent,
          found.statement,
          found.other_reference,
        ))
  }

  claim if fails ChangedIntoCopy(found) {
    due.has(found.correction)
      and changes_into_copy_of(ledger, ledger.current(), found.correction, found.other_reference)
  }

  claim if fails Renumbered(found) {
    corrections.has(found.statement) and any from in corrections {
      from.employee.reference == found.old_reference
        and is_renumbering(ledger, ledger.current(), from, found.statement)
    }
  }

  current = ledger.current()
  rejected = find_rejected(current, corrections)
  originals = Originals.find(ledger, current, corrections, rejected)
  candidates = find_due(ledger, current, rejected, sends_unchanged)
  prove candidates == due by {
    only_rejected_are_due(ledger, current, corrections, rejected, sends_unchanged)
    prove candidates
      == corrections.filter(correction => is_due(ledger, current, correction, sends_unchanged))
  }

  // These count the copies too, since one may be the sign of a renumbering.
  refuse_taken_subjects(ledger, current, candidates)
  refuse_changes_into_copies(ledger, current, originals, candidates)
  refuse_renumbering(ledger, current, corrections)

  due_count = candidates.size
  var to_send = candidates
  to_send.retain(correction => originals.reference_for(correction) is none)
  prove to_send == sent by {
    filter_same(
      due,
      correction => originals.reference_for(correction) is none,
      correction => not has_original(ledger, current, corrections, correction),
    )
  }

  // A copy that's left out keeps its old subject, which another correction may be taking.
  if to_send.size < due_count { refuse_taken_subjects(ledger, current, to_send) }

  omitted = corrections.filter_map(correction => {
    (correction, try why_omitted(ledger, current, originals, correction, sends_unchanged))
  })

  Selection { to_send, omitted }
}

fn is_rejected(current: Map<Text, Sending>, statement: Statement) -> Bool {
  current.get(statement.employee.reference)?.standing == :rejected
}

// Most of a whole export doesn't stand rejected, so the later steps start from these.
fn find_rejected(current: Map<Text, Sending>, corrections: [Statement]) -> List<read Statement> {
  proved require have_distinct_references(corrections)
  claim have_distinct_references(result)
  claim identical(result, corrections.filter(correction => is_rejected(current, correction)))

  var rejected = List<read Statement>()
  for correction in corrections {
    if is_rejected(current, correction) { rejected.push(correction) }
  }

  rejected
}

fn find_due(
  ledger: Ledger,
  current: Map<Text, Sending>,
  rejected: [read Statement],
  sends_unchanged: Bool,
) -> List<Statement> {
  proved require have_distinct_references(rejected)
  proved require every correction in rejected { is_rejected(current, correction) }
  claim have_distinct_references(result)
  claim result
    == rejected.filter(correction => is_due(ledger, current, correction, sends_unchanged))

  var due = List<Statement>()
  for correction in rejected {
    if sends_unchanged or correction != ledger.statement(current[correction.employee.reference]) {
      due.push(correction)
    }
  }

  due
}

proof fn only_rejected_are_due(
  ledger: Ledger,
  current: Map<Text, Sending>,
  corrections: [Statement],
  rejected: [read Statement],
  sends_unchanged: Bool,
) {
  require rejected == corrections.filter(correction => is_rejected(current, correction))
  claim rejected.filter(correction => is_due(ledger, current, correction, sends_unchanged))
    == corrections.filter(correction => is_due(ledger, current, correction, sends_unchanged))

  if corrections.size > 0 {
    last = corrections.size - 1
    earlier = if is_rejected(current, corrections[last]) {
      rejected.size - 1
    } else {
      rejected.size
    }

    only_rejected_are_due(
      ledger,
      current,
      corrections[..last],
      rejected[..earlier],
      sends_unchanged,
    )
  }
}

// Returns none for a correction that's sent, or that's just what the receiver has already.
fn why_omitted(
  ledger: Ledger,
  current: Map<Text, Sending>,
  originals: Originals,
  correction: Statement,
  sends_unchanged: Bool,
) -> Omission? {
  sending = current.get(correction.employee.reference) else return :unknown
  is_changed = correction != ledger.statement(sending)
  match sending.standing {
    :rejected if originals.reference_for(correction) is some(original) => :copy_of(original)
    :rejected => if is_changed or sends_unchanged { none } else { :unchanged }
    :accepted => if is_changed { :accepted } else { none }
    :unacknowledged => if is_changed { :unacknowledged } else { none }
    :withdrawn => :withdrawn
  }
}
