// Works out where each reference stands, from all the parts that it was sent in.
part of ledger

// One time that a statement was sent, as indexes into the ledger's parts and that part's
// statements.
pub data Sending { part: Size, index: Size, standing: Standing }

pub fn Ledger.statement(self, sending: Sending) -> read Statement {
  @parts[sending.part].statements[sending.index]
}

// The statement that these sendings have for this reference, if they have one.
pub spec fn on_file(ledger: Ledger, sendings: Map<Text, Sending>, reference: Str) -> Statement? {
  sending = sendings.get(reference) else return none
  part = ledger.parts.get(sending.part) else return none
  part.statements.get(sending.index)
}

// Each time that a statement with this reference was sent, the receiver rejected it. That's also
// true of a new reference.
pub spec fn was_always_rejected(parts: [Part], reference: Str) -> Bool {
  every part in parts {
    every index, statement in part.statements {
      statement.employee.reference != reference or part.standings().get(index) == :rejected
    }
  }
}

// The receiver has accepted a statement with this reference.
pub spec fn was_accepted(parts: [Part], reference: Str) -> Bool {
  any part in parts {
    any index, statement in part.statements {
      statement.employee.reference == reference and part.standings().get(index) == :accepted
    }
  }
}

// Under some reference, the receiver has accepted this statement or may yet accept it.
pub spec fn Ledger.is_with_receiver(self, statement: Statement) -> Bool {
  any _, sending in @current() {
    (sending.standing is :accepted | :unacknowledged)
      and is_copy_of(@parts.get(sending.part)?.statements.get(sending.index), statement)
  }
}

spec fn is_place_of(parts: [Part], sending: Sending, reference: Str) -> Bool {
  sending.part < parts.size
    and sending.index < parts[sending.part].statements.size
    and parts[sending.part].statements[sending.index].employee.reference == reference
}

spec fn is_sending_of(parts: [Part], sending: Sending, reference: Str) -> Bool {
  is_place_of(parts, sending, reference)
    and parts[sending.part].standings()[sending.index] == sending.standing
}

// The statement at these indexes has a sending in `current`. If that was rejected then so was this
// one, which came no later.
spec fn is_covered(parts: [Part], current: Map<Text, Sending>, part: Int, index: Int) -> Bool {
  sent = parts.get(part) else return false
  statement = sent.statements.get(index) else return false
  sending = current.get(statement.employee.reference) else return false
  sending.standing != :rejected
    or (sent.standings()[index] == :rejected
      and (part < sending.part or (part == sending.part and index <= sending.index)))
}

// The sending that counts for each reference, in the order first sent, and where it stands today.
pub fn Ledger.current(self) -> Map<Text, Sending> {
  claim every reference, sending in result { is_place_of(@parts, sending, reference) }
  claim every part in @parts {
    every statement in part.statements { result.has(statement.employee.reference) }
  }

  claim every reference, _ in @withdrawals { result.has(reference) }
  claim every reference, sending in result {
    (sending.standing == :withdrawn) == @withdrawals.has(reference)
  }

  claim every reference, sending in result {
    sending.standing == :withdrawn
      or (sending.standing == :rejected) == was_always_rejected(@parts, reference)
  }

  claim every reference, sending in result {
    sending.standing != :accepted or was_accepted(@parts, reference)
  }

  claim every _, sending in result {
    sending.standing != :unacknowledged or @parts[sending.part].acknowledgment is none
  }

  claim every part_index, part in @parts {
    every index in 0..part.statements.size { is_covered(@parts, result, part_index, index) }
  }

  var current = @last_sendings()
  spec answered = current
  for reference, _ in @withdrawals {
    invariant every known, _ in answered { current.has(known) }
    invariant every done, _ in @withdrawals { _rest.has(done) or current.has(done) }
    invariant every known, sending in current {
      answered.get(known) is some(was)
        and sending
          == if @withdrawals.has(known) and not _rest.has(known) {
            Sending { ..was, standing: :withdrawn }
          } else {
            was
          }
    }

    current[reference].standing = :withdrawn
  }

  current
}

// Where the receiver has left each reference. A later sending takes the place only of a rejected
// one.
fn Ledger.last_sendings(self) -> Map<Text, Sending> {
  claim every reference, sending in result { is_sending_of(@parts, sending, reference) }
  claim every _, sending in result { sending.standing != :withdrawn }
  claim every part in @parts {
    every statement in part.statements { result.has(statement.employee.reference) }
  }

  claim every reference, sending in result {
    (sending.standing == :rejected) == was_always_rejected(@parts, reference)
  }

  claim every reference, sending in result {
    sending.standing != :accepted or was_accepted(@parts, reference)
  }

  claim every _, sending in result {
    sending.standing != :unacknowledged or @parts[sending.part].acknowledgment is none
  }

  // A correction is compared with the latest statement that was rejected.
  claim every part_index, part in @parts {
    every index in 0..part.statements.size { is_covered(@parts, result, part_index, index) }
  }

  var current = Map<Text, Sending>()
  for part_index, part in @parts {
    invariant every done in 0..part_index {
      every index in 0..@parts[done].statements.size { is_covered(@parts, current, done, index) }
    }

    for index, standing in part.standings() {
      reference = part.statements[index].employee.reference
      if current.get(reference) is some(earlier) and earlier.standing != :rejected { continue }
      current[reference] = Sending { part: part_index, index, standing }
    }
  }

  current
}

// How each reference came into the folder, with the filing or by `add`.
pub fn Ledger.first_sendings(self) -> Map<Text, Sending> {
  claim every reference, sending in result { is_sending_of(@parts, sending, reference) }
  claim every part_index, part in @parts {
    every statement in part.statements {
      result.get(statement.employee.reference) is some(first) and first.part <= part_index
    }
  }

  var first = Map<Text, Sending>()
  for part_index, part in @parts {
    for index, standing in part.standings() {
      reference = part.statements[index].employee.reference
      _ = first.get_or_insert(reference, Sending { part: part_index, index, standing })
    }
  }

  first
}
