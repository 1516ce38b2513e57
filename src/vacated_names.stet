// Finds the names that a file takes off their references, which is the sign of an export that has
// renumbered them. `follow-up` and `add` each have their own rule for where such a name may go.
import ./ledger { Ledger, Sending, on_file }
import ./statements { Statement }

// A name that has left this reference, and whether that stands rejected.
pub data Vacated { name: Str, reference: Str, is_rejected: Bool }

pub spec fn vacated_by(ledger: Ledger, current: Map<Text, Sending>, from: Statement) -> Vacated? {
  reference = from.employee.reference
  name = on_file(ledger, current, reference)?.employee.name else return none
  if name == from.employee.name { return none }
  Vacated { name, reference, is_rejected: current.get(reference)?.standing == :rejected }
}

// The names that `file` replaces, in its order.
pub fn find(ledger: Ledger, current: Map<Text, Sending>, file: [Statement]) -> List<Vacated> {
  claim every from in file {
    if vacated_by(ledger, current, from) is some(left) { result.has(left) }
  }

  claim every left in result {
    any from in file { vacated_by(ledger, current, from) == left }
  }

  var vacated = List<Vacated>()
  for from in file {
    reference = from.employee.reference
    sending = current.get(reference) else continue
    name = ledger.statement(sending).employee.name
    if name == from.employee.name { continue }

    vacated.push(Vacated { name, reference, is_rejected: sending.standing == :rejected })
  }

  vacated
}
