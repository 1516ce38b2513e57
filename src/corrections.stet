// Chooses what goes into a follow-up. A file of corrections may hold anything from one statement to
// the whole filing.
import ./ledger { Ledger, Sending, on_file, was_always_rejected }
import ./selection { Omission, Renumbered, Selection, SubjectTaken }
import ./statements {
  Employee, Statement, Subject, has_subject_of, have_distinct_references, is_copy_of, subject_of,
}
import ./vacated_names

// A correction is, but for its reference, a statement that the receiver has accepted or may accept.
pub data Repeat { correction: Statement, other_reference: Text }

// The statement that the correction replaces was rejected, and it differs or is to go unchanged.
spec fn is_due(
  ledger: Ledger,
  current: Map<Text, Sending>,
  correction: Statement,
  sends_unchanged: Bool,
) -> Bool {
  current.get(correction.employee.reference)?.standing == :rejected
    and (sends_unchanged or on_file(ledger, current, correction.employee.reference) != correction)
}

spec fn subject_on_file(ledger: Ledger, sendings: Map<Text, Sending>, reference: Str) -> Subject? {
  statement = on_file(ledger, sendings, reference) else return none
  subject_of(statement)
}

// Statements that were first sent with one subject share its mistakes, so a correction may keep
// them together. It has to keep its name, or it could be the other one renumbered.
spec fn may_join(
  ledger: Ledger,
  current: Map<Text, Sending>,
  filed: Map<Text, Sending>,
  correction: Statement,
  other: Str,
) -> Bool {
  on_file(ledger, current, correction.employee.reference)?.employee.name == correction.employee.name
    and subject_on_file(ledger, filed, correction.employee.reference)
      == subject_on_file(ledger, filed, other)
}

// The correction changes its subject to one that `other` has once `to_send` has been sent. A
// withdrawn statement no longer has any.
spec fn takes_subject_of(
  ledger: Ledger,
  current: Map<Text, Sending>,
  to_send: [Statement],
  correction: Statement,
  other: Str,
) -> Bool {
  other != correction.employee.reference
    and current.get(other)?.standing != :withdrawn
    and not has_subject_of(on_file(ledger, current, correction.employee.reference), correction)
    and not may_join(ledger, current, ledger.first_sendings(), correction, other)
    and if to_send.any(sent => sent.employee.reference == other) {
      to_send.any(sent => sent.employee.reference == other and has_subject_of(sent, correction))
    } else {
      has_subject_of(on_file(ledger, current, other), correction)
    }
}

// The correction changes its statement into a copy of `other`, which is accepted or may yet be.
spec fn repeats(
  ledger: Ledger,
  current: Map<Text, Sending>,
  correction: Statement,
  other: Str,
) -> Bool {
  (current.get(other)?.standing is some(:accepted | :unacknowledged))
    and on_file(ledger, current, correction.employee.reference) != correction
    and is_copy_of(on_file(ledger, current, other), correction)
}

// The correction is a copy of `other`, which is accepted or may yet be, as that was last sent or as
// `file` gives it.
spec fn copies(
  ledger: Ledger,
  current: Map<Text, Sending>,
  file: [Statement],
  correction: Statement,
  other: Str,
) -> Bool {
  (current.get(other)?.standing is some(:accepted | :unacknowledged))
    and (is_copy_of(on_file(ledger, current, other), correction) or any given in file {
      given.employee.reference == other and is_copy_of(given, correction)
    })
}

spec fn is_copy(
  ledger: Ledger,
  current: Map<Text, Sending>,
  file: [Statement],
  correction: Statement,
) -> Bool {
  any other, _ in current { copies(ledger, current, file, correction, other) }
}

proof fn filed_are_copies(ledger: Ledger, current: Map<Text, Sending>, file: [Statement]) {
  require identical(current, ledger.current())
  claim every statement in file {
    is_copy(ledger, current, file, statement) or not ledger.has_filed(statement)
  }
}

// The name that was under the reference of `from` has left it, and is new under that of `to`. Just
// one of the two references stands rejected, so a follow-up would send the wrong person.
spec fn is_renumbering(
  ledger: Ledger,
  current: Map<Text, Sending>,
  from: Statement,
  to: Statement,
) -> Bool {
  on_file(ledger, current, from.employee.reference)?.employee.name == to.employee.name
    and from.employee.name != to.employee.name
    and on_file(ledger, current, to.employee.reference)?.employee.name != to.employee.name
    and (current.get(from.employee.reference)?.standing == :rejected)
      != (current.get(to.employee.reference)?.standing == :rejected)
}

pub fn select(ledger: Ledger, corrections: [Statement], sends_unchanged: Bool) -> Selection {
  proved require have_distinct_references(corrections)
  claim if succeeds { have_distinct_references(result.to_send) }
  claim if succeeds {
    every statement in result.to_send {
      corrections.has(statement)
        and was_always_rejected(ledger.parts, statement.employee.reference)
        and not ledger.withdrawals.has(statement.employee.reference)
    }
  }

  // Every correction that's due and isn't a copy is sent, in its order, and nothing else is.
  spec due =
    corrections.filter(correction => is_due(ledger, ledger.current(), correction, sends_unchanged))
  spec sent =
    due.filter(correction => not is_copy(ledger, ledger.current(), corrections, correction))
  claim if succeeds { result.to_send == sent }

  // Nobody goes again under another reference.
  claim if succeeds {
    every statement in result.to_send { not ledger.has_filed(statement) }
  } by {
    filed_are_copies(ledger, ledger.current(), corrections)
  }

  claim if succeeds {
    every correction in result.to_send {
      every other, _ in ledger.current() {
        not takes_subject_of(ledger, ledger.current(), result.to_send, correction, other)
      }
    }
  }

  // A file that looks renumbered is refused, even if what shows that would be left out as a copy.
  claim if succeeds {
    every correction in due {
      every other, _ in ledger.current() {
        not takes_subject_of(ledger, ledger.current(), due, correction, other)
          and not repeats(ledger, ledger.current(), correction, other)
      }
    }
  }

  claim if succeeds {
    every from in corrections {
      every to in corrections { not is_renumbering(ledger, ledger.current(), from, to) }
    }
  }

  // Nothing else is refused.
  claim if fails SubjectTaken(found) {
    (due.has(found.statement)
        and takes_subject_of(ledger, ledger.current(), due, found.statement, found.other_reference))
      or (sent.has(found.statement)
        and takes_subject_of(
          ledger,
          ledger.current(),
          sent,
          found.statement,
          found.other_reference,
        ))
  }

  claim if fails Repeat(found) {
    due.has(found.correction)
      and repeats(ledger, ledger.current(), found.correction, found.other_reference)
  }

  claim if fails Renumbered(found) {
    corrections.has(found.statement) and any from in corrections {
      from.employee.reference == found.old_reference
        and is_renumbering(ledger, ledger.current(), from, found.statement)
    }
  }

  current = ledger.current()
  originals = find_originals(ledger, current, corrections)
  Selection { to_send, omitted } =
    take sort_out(ledger, current, corrections, originals, sends_unchanged)

  // The copies are taken out only after these checks, since one may be the sign of a renumbering.
  refuse_taken_subjects(ledger, current, to_send)
  refuse_repeats(ledger, current, to_send)
  refuse_renumbering(ledger, current, corrections)
  if originals.is_empty() {
    prove every statement in to_send { not is_copy(ledger, current, corrections, statement) }
    prove sent == due
    return Selection { to_send, omitted }
  }

  var rest = to_send
  rest.retain(correction => not originals.has(correction.employee.reference))
  prove rest == sent by {
    filter_same(
      due,
      correction => not originals.has(correction.employee.reference),
      correction => not is_copy(ledger, current, corrections, correction),
    )
  }

  // A copy that's left out keeps its old subject, which another correction may be taking.
  refuse_taken_subjects(ledger, current, rest)
  Selection { to_send: rest, omitted }
}

// Says why each correction is left out, if it is. Those that are due still include the copies.
fn sort_out(
  ledger: Ledger,
  current: Map<Text, Sending>,
  corrections: [Statement],
  originals: Map<Text, Text>,
  sends_unchanged: Bool,
) -> Selection {
  proved require have_distinct_references(corrections)
  claim have_distinct_references(result.to_send)
  claim result.to_send
    == corrections.filter(correction => is_due(ledger, current, correction, sends_unchanged))

  var to_send = List<Statement>(), omitted = List<(Statement, Omission)>()
  for correction in corrections {
    sending = current.get(correction.employee.reference) else {
      omitted.push((correction, :unknown))
      continue
    }

    is_changed = correction != ledger.statement(sending)
    match sending.standing {
      :rejected => {
        if is_changed or sends_unchanged { to_send.push(correction) }
        if originals.get(correction.employee.reference) is some(original) {
          omitted.push((correction, :copy_of(original)))
        } else if not is_changed and not sends_unchanged {
          omitted.push((correction, :unchanged))
        }
      }
      :accepted => if is_changed { omitted.push((correction, :accepted)) }
      :unacknowledged => if is_changed { omitted.push((correction, :unacknowledged)) }
      :withdrawn => omitted.push((correction, :withdrawn))
    }
  }

  Selection { to_send, omitted }
}

// For each rejected reference that `file` gives as a copy, the first sent of those that it copies.
fn find_originals(
  ledger: Ledger,
  current: Map<Text, Sending>,
  file: [Statement],
) -> Map<Text, Text> {
  proved require have_distinct_references(file)
  claim every statement in file {
    result.has(statement.employee.reference)
      == (is_rejected(current, statement) and is_copy(ledger, current, file, statement))
  }

  var tax_ids = Set<Text>()
  for statement in file {
    if is_rejected(current, statement) { tax_ids.add(statement.employee.tax_id) }
  }

  prove every statement in file {
    tax_ids.has(statement.employee.tax_id) or not is_rejected(current, statement)
  }

  filed = filed_contents(ledger, current, file, tax_ids)
  var originals = Map<Text, Text>()
  if filed.is_empty() { return originals }

  for index, statement in file {
    invariant every at, other in file {
      originals.has(other.employee.reference)
        == (at < index and is_rejected(current, other) and filed.has(content_of(other)))
    }

    if is_rejected(current, statement) and filed.get(content_of(statement)) is some(original) {
      originals[statement.employee.reference] = original
    }
  }

  originals
}

fn is_rejected(current: Map<Text, Sending>, statement: Statement) -> Bool {
  current.get(statement.employee.reference)?.standing == :rejected
}

// What the accepted and unacknowledged statements say, as last sent and as `file` gives them, with
// the first sent that says each. Keeping to these tax ids saves copying nearly every statement.
fn filed_contents(
  ledger: Ledger,
  current: Map<Text, Sending>,
  file: [Statement],
  tax_ids: Set<Text>,
) -> Map<Statement, Text> {
  proved require have_distinct_references(file)
  claim every statement in file {
    if tax_ids.has(statement.employee.tax_id) {
      result.has(content_of(statement)) == is_copy(ledger, current, file, statement)
    }
  }

  var given = Map<Text, Int>()
  for index, statement in file {
    invariant every reference, at in given {
      0 <= at < index and file[at].employee.reference == reference
    }

    invariant every at in 0..index {
      given.get(file[at].employee.reference) == at or not tax_ids.has(file[at].employee.tax_id)
    }

    if tax_ids.has(statement.employee.tax_id) { given[statement.employee.reference] = index }
  }

  var filed = Map<Statement, Text>()
  for reference, sending in current {
    invariant every content, original in filed {
      current.has(original) and copies(ledger, current, file, content, original)
    }

    invariant every done, _ in current {
      _rest.has(done) or every statement in file {
        filed.has(content_of(statement))
          or not tax_ids.has(statement.employee.tax_id)
          or not copies(ledger, current, file, statement, done)
      }
    }

    if sending.standing is :rejected | :withdrawn { continue }

    sent = ledger.statement(sending)
    prove on_file(ledger, current, reference) == sent

    if tax_ids.has(sent.employee.tax_id) { _ = filed.get_or_insert(content_of(sent), reference) }
    if given.get(reference) is some(index) {
      _ = filed.get_or_insert(content_of(file[index]), reference)
    }
  }

  filed
}

// If a new export has renumbered its references, a rejected reference may now be on somebody who
// was accepted. So a correction may change its subject only to one that no other statement has,
// apart from those that it may join and those that are withdrawn.
fn refuse_taken_subjects(ledger: Ledger, current: Map<Text, Sending>, to_send: [Statement]) {
  proved require have_distinct_references(to_send)
  proved require every correction in to_send {
    current.get(correction.employee.reference)?.standing != :withdrawn
  }

  claim if succeeds {
    every correction in to_send {
      every other, _ in current {
        not takes_subject_of(ledger, current, to_send, correction, other)
      }
    }
  }

  claim if fails SubjectTaken(found) {
    to_send.has(found.statement)
      and takes_subject_of(ledger, current, to_send, found.statement, found.other_reference)
  }

  moved = with_new_subjects(ledger, current, to_send)
  if moved.is_empty() { return }

  filed = ledger.first_sendings()
  arrivals = first_arrivals(ledger, current, filed, moved)
  for reference, sending in current {
    invariant every done, sent in current {
      _rest.has(done)
        or moved.has(done)
        or sent.standing == :withdrawn
        or every _, correction in moved {
          not has_subject_of(on_file(ledger, current, done), correction)
            or may_join(ledger, current, filed, correction, done)
        }
    }

    if moved.has(reference) or sending.standing == :withdrawn { continue }
    if arrivals.get(subject_of(ledger.statement(sending))) is some(first) {
      check_may_join(ledger, current, filed, first, reference)
    }
  }
}

// The corrections that change their subjects, by reference.
fn with_new_subjects(
  ledger: Ledger,
  current: Map<Text, Sending>,
  to_send: [Statement],
) -> Map<Text, Statement> {
  proved require have_distinct_references(to_send)
  claim every reference, correction in result {
    to_send.has(correction)
      and correction.employee.reference == reference
      and not has_subject_of(on_file(ledger, current, reference), correction)
  }

  claim every correction in to_send {
    result.get(correction.employee.reference) == correction
      or has_subject_of(on_file(ledger, current, correction.employee.reference), correction)
  }

  var moved = Map<Text, Statement>()
  for correction in to_send {
    reference = correction.employee.reference
    if subject_of(correction) != subject_of(ledger.statement(current[reference])) {
      moved[reference] = correction
    }
  }

  moved
}

// The first correction to move to each subject. It stands for the rest, which were filed like it.
fn first_arrivals(
  ledger: Ledger,
  current: Map<Text, Sending>,
  filed: Map<Text, Sending>,
  moved: Map<Text, Statement>,
) -> Map<Subject, Statement> {
  proved require every reference, correction in moved { correction.employee.reference == reference }
  claim if succeeds {
    every subject, first in result {
      moved.get(first.employee.reference) == first and subject_of(first) == subject
    }
  }

  claim if succeeds {
    every reference, correction in moved {
      result.get(subject_of(correction)) is some(first)
        and (first == correction
          or (may_join(ledger, current, filed, correction, first.employee.reference)
            and may_join(ledger, current, filed, first, reference)))
    }
  }

  claim if fails SubjectTaken(found) {
    moved.get(found.statement.employee.reference) == found.statement
      and found.other_reference != found.statement.employee.reference
      and has_subject_of(moved.get(found.other_reference), found.statement)
      and not may_join(ledger, current, filed, found.statement, found.other_reference)
  }

  var arrivals = Map<Subject, Statement>()
  for reference, correction in moved {
    invariant every subject, first in arrivals {
      moved.get(first.employee.reference) == first
        and subject_of(first) == subject
        and not _rest.has(first.employee.reference)
    }

    first = arrivals.get(subject_of(correction)) else {
      arrivals[subject_of(correction)] = correction
      continue
    }

    check_may_join(ledger, current, filed, correction, first.employee.reference)
    check_may_join(ledger, current, filed, first, reference)
  }

  arrivals
}

fn check_may_join(
  ledger: Ledger,
  current: Map<Text, Sending>,
  filed: Map<Text, Sending>,
  correction: Statement,
  other_reference: Str,
) {
  claim succeeds == may_join(ledger, current, filed, correction, other_reference)
  claim if fails SubjectTaken(found) {
    found == SubjectTaken { statement: correction, other_reference }
  }

  Employee { reference, name, .. } = correction.employee
  is_renamed = name != ledger.statement(current[reference]).employee.name
  first_subject = subject_of(ledger.statement(filed[reference]))
  if is_renamed or first_subject != subject_of(ledger.statement(filed[other_reference])) {
    fail SubjectTaken { statement: correction, other_reference }
  }
}

// Two statements may have had one subject from the start, as when a placeholder stands for unknown
// tax ids. Renumbering those changes no subject, so they're told apart by all that they say.
fn refuse_repeats(ledger: Ledger, current: Map<Text, Sending>, to_send: [Statement]) {
  claim if succeeds {
    every correction in to_send {
      every other, _ in current { not repeats(ledger, current, correction, other) }
    }
  }

  claim if fails Repeat(found) {
    to_send.has(found.correction)
      and repeats(ledger, current, found.correction, found.other_reference)
  }

  var changed = Map<Statement, Statement>(), tax_ids = Set<Text>()
  for index, correction in to_send {
    invariant every content, edited in changed {
      to_send.has(edited)
        and content == content_of(edited)
        and on_file(ledger, current, edited.employee.reference) != edited
    }

    invariant every done in to_send[..index] {
      on_file(ledger, current, done.employee.reference) == done
        or (changed.has(content_of(done)) and tax_ids.has(done.employee.tax_id))
    }

    if correction == ledger.statement(current[correction.employee.reference]) { continue }

    changed[content_of(correction)] = correction
    tax_ids.add(correction.employee.tax_id)
  }

  for other_reference, sending in current {
    invariant every done, _ in current {
      _rest.has(done)
        or every correction in to_send { not repeats(ledger, current, correction, done) }
    }

    other = ledger.statement(sending)
    prove on_file(ledger, current, other_reference) == other

    if sending.standing is :rejected | :withdrawn { continue }

    // Testing the tax id first saves copying nearly every statement.
    if not tax_ids.has(other.employee.tax_id) { continue }
    if changed.get(content_of(other)) is some(correction) {
      fail Repeat { correction, other_reference }
    }
  }
}

fn content_of(take statement: Statement) -> Statement {
  statement.employee.reference = ""
  statement
}

// A statement that was both renumbered and changed looks like any other correction. But the rest of
// its file shows that a name has left one reference for another.
fn refuse_renumbering(ledger: Ledger, current: Map<Text, Sending>, corrections: [Statement]) {
  claim if succeeds {
    every from in corrections {
      every to in corrections { not is_renumbering(ledger, current, from, to) }
    }
  }

  claim if fails Renumbered(found) {
    corrections.has(found.statement) and any from in corrections {
      from.employee.reference == found.old_reference
        and is_renumbering(ledger, current, from, found.statement)
    }
  }

  vacated = vacated_names.find(ledger, current, corrections)
  if vacated.is_empty() { return }

  old_references = Map.of(vacated, left => ((left.name, left.is_rejected), left.reference))
  for index, to in corrections {
    invariant every done in corrections[..index] {
      every from in corrections { not is_renumbering(ledger, current, from, done) }
    }

    sending = current.get(to.employee.reference)
    if sending is some(sent) and ledger.statement(sent).employee.name == to.employee.name {
      continue
    }

    is_rejected = sending?.standing == :rejected
    if old_references.get((to.employee.name, not is_rejected)) is some(old_reference) {
      fail Renumbered { statement: to, old_reference }
    }
  }
}
