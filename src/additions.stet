// Chooses what `add` sends. Its file may hold anything from one statement to a whole export.
import ./ledger { Ledger, Sending, on_file }
import ./selection { Omission, Renumbered, Selection, SubjectTaken }
import ./statements { Statement, Subject, has_subject_of, have_distinct_references, subject_of }
import ./vacated_names

// The statement has the subject of `other` as it was last sent, and that isn't withdrawn.
spec fn takes_subject_of(
  ledger: Ledger,
  current: Map<Text, Sending>,
  statement: Statement,
  other: Str,
) -> Bool {
  current.get(other)?.standing != :withdrawn
    and has_subject_of(on_file(ledger, current, other), statement)
}

// `from` has a known reference, and no longer the name that this was last sent with.
spec fn gives_up(ledger: Ledger, current: Map<Text, Sending>, from: Statement, name: Str) -> Bool {
  on_file(ledger, current, from.employee.reference)?.employee.name == name
    and from.employee.name != name
}

pub fn select(ledger: Ledger, offered: [Statement]) -> Selection {
  proved require have_distinct_references(offered)
  claim if succeeds { have_distinct_references(result.to_send) }

  // Every statement with a new reference is sent, in its order, and nothing else is.
  spec new = offered.filter(statement => not ledger.current().has(statement.employee.reference))
  claim if succeeds { result.to_send == new }
  claim if succeeds {
    every statement in result.to_send {
      not ledger.withdrawals.has(statement.employee.reference) and every part in ledger.parts {
        every sent in part.statements { sent.employee.reference != statement.employee.reference }
      }
    }
  }

  // Nobody goes again under another reference.
  claim if succeeds {
    every statement in result.to_send { not ledger.is_with_receiver(statement) }
  }

  claim if succeeds {
    every statement in result.to_send {
      (every other, _ in ledger.current() {
        not takes_subject_of(ledger, ledger.current(), statement, other)
      })
        and every from in offered {
          not gives_up(ledger, ledger.current(), from, statement.employee.name)
        }
    }
  }

  // Nothing else is refused.
  claim if fails SubjectTaken(found) {
    new.has(found.statement)
      and takes_subject_of(ledger, ledger.current(), found.statement, found.other_reference)
  }

  claim if fails Renumbered(found) {
    new.has(found.statement) and any from in offered {
      from.employee.reference == found.old_reference
        and gives_up(ledger, ledger.current(), from, found.statement.employee.name)
    }
  }

  current = ledger.current()
  var to_send = List<Statement>(), omitted = List<(Statement, Omission)>()
  for statement in offered {
    sending = current.get(statement.employee.reference) else {
      to_send.push(statement)
      continue
    }

    if sending.standing == :withdrawn {
      omitted.push((statement, :withdrawn))
    } else if statement != ledger.statement(sending) {
      omitted.push((statement, :not_new))
    }
  }

  refuse_taken_subjects(ledger, current, to_send)
  refuse_renumbering(ledger, current, offered, to_send)
  Selection { to_send, omitted }
}

// If a new export has renumbered its references, a new one may be on somebody who has been sent.
fn refuse_taken_subjects(ledger: Ledger, current: Map<Text, Sending>, new: [Statement]) {
  claim if succeeds {
    every statement in new {
      every other, _ in current { not takes_subject_of(ledger, current, statement, other) }
    }
  }

  claim if fails SubjectTaken(found) {
    new.has(found.statement)
      and takes_subject_of(ledger, current, found.statement, found.other_reference)
  }

  var first_with = Map<Subject, Int>()
  for index, statement in new {
    invariant every subject, at in first_with { 0 <= at < index and subject_of(new[at]) == subject }
    invariant every done in new[..index] { first_with.has(subject_of(done)) }

    _ = first_with.get_or_insert(subject_of(statement), index)
  }

  for other_reference, sending in current {
    invariant every done, _ in current {
      _rest.has(done)
        or every statement in new { not takes_subject_of(ledger, current, statement, done) }
    }

    if sending.standing == :withdrawn { continue }
    if first_with.get(subject_of(ledger.statement(sending))) is some(index) {
      fail SubjectTaken { statement: new[index], other_reference }
    }
  }
}

// Somebody who was both renumbered and changed looks like a newcomer. But the rest of the file
// shows that their name has left its reference.
fn refuse_renumbering(
  ledger: Ledger,
  current: Map<Text, Sending>,
  offered: [Statement],
  new: [Statement],
) {
  claim if succeeds {
    every statement in new {
      every from in offered { not gives_up(ledger, current, from, statement.employee.name) }
    }
  }

  claim if fails Renumbered(found) {
    new.has(found.statement) and any from in offered {
      from.employee.reference == found.old_reference
        and gives_up(ledger, current, from, found.statement.employee.name)
    }
  }

  vacated = vacated_names.find(ledger, current, offered)
  old_references = Map.of(vacated, left => (left.name, left.reference))
  for statement in new {
    if old_references.get(statement.employee.name) is some(old_reference) {
      fail Renumbered { statement, old_reference }
    }
  }
}
