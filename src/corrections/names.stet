// A follow-up's rule about names: none may move between a rejected reference and one that isn't.
part of corrections

// The name that was under the reference of `from` has left it, and is new under that of `to`. Just
// one of the two references stands rejected, so a follow-up would send the wrong person.
spec fn is_renumbering(
  ledger: Ledger,
  current: Map<Text, Sending>,
  from: Statement,
  to: Statement,
) -> Bool {
  on_file(ledger, current, from.employee.reference)?.employee.name == to.employee.name
    and from.employee.name != to.employee.name
    and on_file(ledger, current, to.employee.reference)?.employee.name != to.employee.name
    and (current.get(from.employee.reference)?.standing == :rejected)
      != (current.get(to.employee.reference)?.standing == :rejected)
}

// A statement that was both renumbered and changed looks like any other correction. But the rest of
// its file shows that a name has left one reference for another.
fn refuse_renumbering(ledger: Ledger, current: Map<Text, Sending>, corrections: [Statement]) {
  claim if succeeds {
    every from in corrections {
      every to in corrections { not is_renumbering(ledger, current, from, to) }
    }
  }

  claim if fails Renumbered(found) {
    corrections.has(found.statement) and any from in corrections {
      from.employee.reference == found.old_reference
        and is_renumbering(ledger, current, from, found.statement)
    }
  }

  vacated = vacated_names.find(ledger, current, corrections)
  if vacated.is_empty() { return }

  old_references = Map.of(vacated, left => ((left.name, left.is_rejected), left.reference))
  for index, to in corrections {
    invariant every done in corrections[..index] {
      every from in corrections { not is_renumbering(ledger, current, from, done) }
    }

    sending = current.get(to.employee.reference)
    if sending is some(sent) and ledger.statement(sent).employee.name == to.employee.name {
      continue
    }

    is_rejected = sending?.standing == :rejected
    if old_references.get((to.employee.name, not is_rejected)) is some(old_reference) {
      fail Renumbered { statement: to, old_reference }
    }
  }
}
