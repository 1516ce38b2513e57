// A follow-up's rule about subjects: a correction may not take another statement's.
part of corrections

spec fn subject_on_file(ledger: Ledger, sendings: Map<Text, Sending>, reference: Str) -> Subject? {
  statement = on_file(ledger, sendings, reference) else return none
  subject_of(statement)
}

// Statements that were first sent with one subject share its mistakes, so a correction may keep
// them together. It has to keep its name, or it could be the other one renumbered.
spec fn may_join(
  ledger: Ledger,
  current: Map<Text, Sending>,
  first_sendings: Map<Text, Sending>,
  correction: Statement,
  other: Str,
) -> Bool {
  on_file(ledger, current, correction.employee.reference)?.employee.name == correction.employee.name
    and subject_on_file(ledger, first_sendings, correction.employee.reference)
      == subject_on_file(ledger, first_sendings, other)
}

// The correction changes its subject to one that `other` has once `to_send` has been sent. A
// withdrawn statement no longer has any.
spec fn takes_subject_of(
  ledger: Ledger,
  current: Map<Text, Sending>,
  to_send: [Statement],
  correction: Statement,
  other: Str,
) -> Bool {
  other != correction.employee.reference
    and current.get(other)?.standing != :withdrawn
    and not has_subject_of(on_file(ledger, current, correction.employee.reference), correction)
    and not may_join(ledger, current, ledger.first_sendings(), correction, other)
    and if to_send.any(sent => sent.employee.reference == other) {
      to_send.any(sent => sent.employee.reference == other and has_subject_of(sent, correction))
    } else {
      has_subject_of(on_file(ledger, current, other), correction)
    }
}

// If a new export has renumbered its references, a rejected reference may now be on somebody who
// was accepted. So a correction may change its subject only to one that no other statement has,
// apart from those that it may join and those that are withdrawn.
fn refuse_taken_subjects(ledger: Ledger, current: Map<Text, Sending>, to_send: [Statement]) {
  proved require have_distinct_references(to_send)
  proved require every correction in to_send {
    current.get(correction.employee.reference)?.standing != :withdrawn
  }

  claim if succeeds {
    every correction in to_send {
      every other, _ in current {
        not takes_subject_of(ledger, current, to_send, correction, other)
      }
    }
  }

  claim if fails SubjectTaken(found) {
    to_send.has(found.statement)
      and takes_subject_of(ledger, current, to_send, found.statement, found.other_reference)
  }

  moved = with_new_subjects(ledger, current, to_send)
  if moved.is_empty() { return }

  first_sendings = ledger.first_sendings()
  arrivals = first_arrivals(ledger, current, first_sendings, moved)
  for reference, sending in current {
    invariant every done, sent in current {
      _rest.has(done)
        or moved.has(done)
        or sent.standing == :withdrawn
        or every _, correction in moved {
          not has_subject_of(on_file(ledger, current, done), correction)
            or may_join(ledger, current, first_sendings, correction, done)
        }
    }

    if moved.has(reference) or sending.standing == :withdrawn { continue }
    if arrivals.get(subject_of(ledger.statement(sending))) is some(first) {
      check_may_join(ledger, current, first_sendings, first, reference)
    }
  }
}

// The corrections that change their subjects, by reference.
fn with_new_subjects(
  ledger: Ledger,
  current: Map<Text, Sending>,
  to_send: [Statement],
) -> Map<Text, Statement> {
  proved require have_distinct_references(to_send)
  claim every reference, correction in result {
    to_send.has(correction)
      and correction.employee.reference == reference
      and not has_subject_of(on_file(ledger, current, reference), correction)
  }

  claim every correction in to_send {
    result.get(correction.employee.reference) == correction
      or has_subject_of(on_file(ledger, current, correction.employee.reference), correction)
  }

  var moved = Map<Text, Statement>()
  for correction in to_send {
    reference = correction.employee.reference
    if subject_of(correction) != subject_of(ledger.statement(current[reference])) {
      moved[reference] = correction
    }
  }

  moved
}

// The first correction to move to each subject. It stands for the rest, which were first sent with
// the same subject as it was.
fn first_arrivals(
  ledger: Ledger,
  current: Map<Text, Sending>,
  first_sendings: Map<Text, Sending>,
  moved: Map<Text, Statement>,
) -> Map<Subject, Statement> {
  proved require every reference, correction in moved { correction.employee.reference == reference }
  claim if succeeds {
    every subject, first in result {
      moved.get(first.employee.reference) == first and subject_of(first) == subject
    }
  }

  claim if succeeds {
    every reference, correction in moved {
      result.get(subject_of(correction)) is some(first)
        and (first == correction
          or (may_join(ledger, current, first_sendings, correction, first.employee.reference)
            and may_join(ledger, current, first_sendings, first, reference)))
    }
  }

  claim if fails SubjectTaken(found) {
    moved.get(found.statement.employee.reference) == found.statement
      and found.other_reference != found.statement.employee.reference
      and has_subject_of(moved.get(found.other_reference), found.statement)
      and not may_join(ledger, current, first_sendings, found.statement, found.other_reference)
  }

  var arrivals = Map<Subject, Statement>()
  for reference, correction in moved {
    invariant every subject, first in arrivals {
      moved.get(first.employee.reference) == first
        and subject_of(first) == subject
        and not _rest.has(first.employee.reference)
    }

    first = arrivals.get(subject_of(correction)) else {
      arrivals[subject_of(correction)] = correction
      continue
    }

    check_may_join(ledger, current, first_sendings, correction, first.employee.reference)
    check_may_join(ledger, current, first_sendings, first, reference)
  }

  arrivals
}

fn check_may_join(
  ledger: Ledger,
  current: Map<Text, Sending>,
  first_sendings: Map<Text, Sending>,
  correction: Statement,
  other_reference: Str,
) {
  claim succeeds == may_join(ledger, current, first_sendings, correction, other_reference)
  claim if fails SubjectTaken(found) {
    found == SubjectTaken { statement: correction, other_reference }
  }

  Employee { reference, name, .. } = correction.employee
  is_renamed = name != ledger.statement(current[reference]).employee.name
  first_subject = subject_of(ledger.statement(first_sendings[reference]))
  if is_renamed or first_subject != subject_of(ledger.statement(first_sendings[other_reference])) {
    fail SubjectTaken { statement: correction, other_reference }
  }
}
