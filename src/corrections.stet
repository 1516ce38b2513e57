// Chooses what goes into a follow-up. A file of corrections may hold anything from one statement to
// the whole filing.
import ./ledger { Ledger, Sending, on_file, was_always_rejected }
import ./selection { Omission, Renumbered, Selection, SubjectTaken }
import ./statements {
  Employee, Statement, Subject, has_subject_of, have_distinct_references, is_copy_of, subject_of,
}
import ./vacated_names

part corrections/copies, corrections/names, corrections/subjects

// The statement that the correction replaces was rejected, and it differs or is to go unchanged.
spec fn is_due(
  ledger: Ledger,
  current: Map<Text, Sending>,
  correction: Statement,
  sends_unchanged: Bool,
) -> Bool {
  current.get(correction.employee.reference)?.standing == :rejected
    and (sends_unchanged or on_file(ledger, current, correction.employee.reference) != correction)
}

pub fn select(ledger: Ledger, corrections: [Statement], sends_unchanged: Bool) -> Selection {
  proved require have_distinct_references(corrections)
  claim if succeeds { have_distinct_references(result.to_send) }
  claim if succeeds {
    every statement in result.to_send {
      corrections.has(statement)
        and was_always_rejected(ledger.parts, statement.employee.reference)
        and not ledger.withdrawals.has(statement.employee.reference)
    }
  }

  // Every correction that's due and isn't a copy is sent, in its order, and nothing else is.
  spec due =
    corrections.filter(correction => is_due(ledger, ledger.current(), correction, sends_unchanged))
  spec sent =
    due.filter(correction => not is_copy(ledger, ledger.current(), corrections, correction))
  claim if succeeds { result.to_send == sent }

  // Nobody goes again under another reference.
  claim if succeeds {
    every statement in result.to_send { not ledger.has_filed(statement) }
  } by {
    filed_are_copies(ledger, ledger.current(), corrections)
  }

  claim if succeeds {
    every correction in result.to_send {
      every other, _ in ledger.current() {
        not takes_subject_of(ledger, ledger.current(), result.to_send, correction, other)
      }
    }
  }

  // A file that looks renumbered is refused, even if what shows that would be left out as a copy.
  claim if succeeds {
    every correction in due {
      every other, _ in ledger.current() {
        not takes_subject_of(ledger, ledger.current(), due, correction, other)
          and not repeats(ledger, ledger.current(), correction, other)
      }
    }
  }

  claim if succeeds {
    every from in corrections {
      every to in corrections { not is_renumbering(ledger, ledger.current(), from, to) }
    }
  }

  // Nothing else is refused.
  claim if fails SubjectTaken(found) {
    (due.has(found.statement)
        and takes_subject_of(ledger, ledger.current(), due, found.statement, found.other_reference))
      or (sent.has(found.statement)
        and takes_subject_of(
          ledger,
          ledger.current(),
          sent,
          found.statement,
          found.other_reference,
        ))
  }

  claim if fails Repeat(found) {
    due.has(found.correction)
      and repeats(ledger, ledger.current(), found.correction, found.other_reference)
  }

  claim if fails Renumbered(found) {
    corrections.has(found.statement) and any from in corrections {
      from.employee.reference == found.old_reference
        and is_renumbering(ledger, ledger.current(), from, found.statement)
    }
  }

  current = ledger.current()
  originals = find_originals(ledger, current, corrections)
  Selection { to_send, omitted } =
    take sort_out(ledger, current, corrections, originals, sends_unchanged)

  // The copies are taken out only after these checks, since one may be the sign of a renumbering.
  refuse_taken_subjects(ledger, current, to_send)
  refuse_repeats(ledger, current, to_send)
  refuse_renumbering(ledger, current, corrections)
  if originals.is_empty() {
    prove every statement in to_send { not is_copy(ledger, current, corrections, statement) }
    prove sent == due
    return Selection { to_send, omitted }
  }

  var rest = to_send
  rest.retain(correction => not originals.has(correction.employee.reference))
  prove rest == sent by {
    filter_same(
      due,
      correction => not originals.has(correction.employee.reference),
      correction => not is_copy(ledger, current, corrections, correction),
    )
  }

  // A copy that's left out keeps its old subject, which another correction may be taking.
  refuse_taken_subjects(ledger, current, rest)
  Selection { to_send: rest, omitted }
}

// Says why each correction is left out, if it is. Those that are due still include the copies.
fn sort_out(
  ledger: Ledger,
  current: Map<Text, Sending>,
  corrections: [Statement],
  originals: Map<Text, Text>,
  sends_unchanged: Bool,
) -> Selection {
  proved require have_distinct_references(corrections)
  claim have_distinct_references(result.to_send)
  claim result.to_send
    == corrections.filter(correction => is_due(ledger, current, correction, sends_unchanged))

  var to_send = List<Statement>(), omitted = List<(Statement, Omission)>()
  for correction in corrections {
    sending = current.get(correction.employee.reference) else {
      omitted.push((correction, :unknown))
      continue
    }

    is_changed = correction != ledger.statement(sending)
    match sending.standing {
      :rejected => {
        if is_changed or sends_unchanged { to_send.push(correction) }
        if originals.get(correction.employee.reference) is some(original) {
          omitted.push((correction, :copy_of(original)))
        } else if not is_changed and not sends_unchanged {
          omitted.push((correction, :unchanged))
        }
      }
      :accepted => if is_changed { omitted.push((correction, :accepted)) }
      :unacknowledged => if is_changed { omitted.push((correction, :unacknowledged)) }
      :withdrawn => omitted.push((correction, :withdrawn))
    }
  }

  Selection { to_send, omitted }
}
