// Records that rejected statements have been given up on.
part of ledger

// Why a reference can't be withdrawn.
pub table Obstacle | message: Str {
  unknown          | "the filing has no statement with this reference"
  accepted         | "it was accepted"
  unacknowledged   | "its part hasn't been acknowledged"
}

pub data NotRejected { reference: Text, obstacle: Obstacle }

// Gives up on all of these statements, or on none. One that's withdrawn already keeps its reason.
pub fn Ledger.withdraw(edit self, references: [Text], reason: Str) {
  claim succeeds == every reference in references {
    (old self).current().get(reference)?.standing is some(:rejected | :withdrawn)
  }

  claim @parts == old @parts
  claim if fails { identical(@withdrawals, old @withdrawals) }
  claim if succeeds {
    every reference: Text {
      if references.has(reference) and not (old @withdrawals).has(reference) {
        @withdrawals.get(reference) == reason and was_always_rejected(@parts, reference)
      } else {
        @withdrawals.get(reference) == (old @withdrawals).get(reference)
      }
    }
  }

  current = @current()
  for reference in references {
    sending = current.get(reference) else fail NotRejected { reference, obstacle: :unknown }
    match sending.standing {
      :accepted => fail NotRejected { reference, obstacle: :accepted }
      :unacknowledged => fail NotRejected { reference, obstacle: :unacknowledged }
      :rejected | :withdrawn => {}
    }
  }

  for index, reference in references {
    invariant every other: Text {
      @withdrawals.get(other)
        == if references[..index].has(other) and not (old @withdrawals).has(other) {
          reason
        } else {
          (old @withdrawals).get(other)
        }
    }

    if not @withdrawals.has(reference) { @withdrawals[reference] = reason }
  }
}
