// Chooses what goes into a follow-up. A file of corrections may hold anything from one statement to
// the whole filing.
import ./ledger { Ledger, Sending, was_always_rejected }
import ./statements { Period, Statement, have_distinct_references }

// Why a statement that the user may have meant to send is left out.
pub table Omission | message: Str {
  unchanged        | "it's the same as the one that was rejected (--unchanged sends it anyway)"
  accepted         | "it has changed, but was already accepted"
  unacknowledged   | "it has changed, but its part hasn't been acknowledged"
  unknown          | "the filing has no statement with this reference"
}

pub data Selection { to_send: List<Statement>, omitted: List<(Statement, Omission)> }

// A correction would give one person a second statement for the same employer and period.
pub data Duplicate { correction: Statement, other_reference: Text }

// A correction is, but for its reference, a statement that the receiver has accepted or may accept.
pub data Repeat { correction: Statement, other_reference: Text }

// The statement that the correction replaces was rejected, and it differs or is to go unchanged.
spec fn is_due(
  ledger: Ledger,
  current: Map<Text, Sending>,
  correction: Statement,
  sends_unchanged: Bool,
) -> Bool {
  current.get(correction.employee.reference) is some(sending)
    and sending.standing == :rejected
    and (sends_unchanged or ledger.sent_as(sending) != correction)
}

pub fn select(ledger: Ledger, corrections: [Statement], sends_unchanged: Bool) -> Selection {
  proved require have_distinct_references(corrections)
  claim if succeeds { have_distinct_references(result.to_send) }
  claim if succeeds {
    every statement in result.to_send {
      corrections.has(statement) and was_always_rejected(ledger.parts, statement.employee.reference)
    }
  }

  // Every correction that's due is sent, in its order, and nothing else is.
  claim if succeeds {
    result.to_send == corrections.filter(
      correction => is_due(ledger, ledger.current(), correction, sends_unchanged)
    )
  }

  current = ledger.current()
  var to_send = List<Statement>(), omitted = List<(Statement, Omission)>()
  for correction in corrections {
    sending = current.get(correction.employee.reference) else {
      omitted.push((correction, :unknown))
      continue
    }

    is_changed = correction != ledger.statement(sending)
    match sending.standing {
      :rejected if is_changed or sends_unchanged => to_send.push(correction)
      :rejected => omitted.push((correction, :unchanged))
      :accepted => if is_changed { omitted.push((correction, :accepted)) }
      :unacknowledged => if is_changed { omitted.push((correction, :unacknowledged)) }
    }
  }

  refuse_duplicates(ledger, current, to_send)
  refuse_repeats(ledger, current, to_send)
  Selection { to_send, omitted }
}

// Who and what a statement is about, as the receiver sees it.
data Subject { employer_id: Text, period: Period, tax_id: Text }

fn subject_of(statement: Statement) -> Subject {
  Subject {
    employer_id: statement.employer.id,
    period: statement.period,
    tax_id: statement.employee.tax_id,
  }
}

// If a new export has renumbered its references, a rejected reference may now be on somebody who
// was accepted. So a correction may change its subject only to one that no other statement has.
fn refuse_duplicates(ledger: Ledger, current: Map<Text, Sending>, to_send: [Statement]) {
  moved = to_send.filter(correction => {
    sending = current[correction.employee.reference]
    subject_of(correction) != subject_of(ledger.statement(sending))
  })

  moved_references = Set.of(moved.map(correction => correction.employee.reference))

  var references = Map<Subject, Text>()
  for reference, sending in current {
    if not moved_references.has(reference) {
      references[subject_of(ledger.statement(sending))] = reference
    }
  }

  for correction in moved {
    if references.get(subject_of(correction)) is some(other_reference) {
      fail Duplicate { correction, other_reference }
    }

    references[subject_of(correction)] = correction.employee.reference
  }
}

// Two statements may have had one subject from the start, as when a placeholder stands for unknown
// tax ids. Renumbering those changes no subject, so they're told apart by all that they say.
fn refuse_repeats(ledger: Ledger, current: Map<Text, Sending>, to_send: [Statement]) {
  var changed = Map<Statement, Statement>(), tax_ids = Set<Text>()
  for correction in to_send {
    if correction == ledger.statement(current[correction.employee.reference]) { continue }

    changed[content_of(correction)] = correction
    tax_ids.add(correction.employee.tax_id)
  }

  for other_reference, sending in current {
    other = ledger.statement(sending)

    // Testing the tax id first saves copying nearly every statement.
    if sending.standing == :rejected or not tax_ids.has(other.employee.tax_id) { continue }
    if changed.get(content_of(other)) is some(correction) {
      fail Repeat { correction, other_reference }
    }
  }
}

fn content_of(take statement: Statement) -> Statement {
  statement.employee.reference = ""
  statement
}
