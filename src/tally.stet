// Where a whole filing stands, as `status` reports it.
import ./ledger { Ledger, Sending, was_accepted, was_always_rejected }
import ./part { Part, Standing }
import ./statements { Statement, Totals }

pub data Tally { current: Map<Text, Sending>, rows: Rows, is_complete: Bool }

pub data Rows { accepted: Totals, rejected: Totals, unacknowledged: Totals, all: Totals }

pub fn Tally.of(ledger: Ledger) -> Tally {
  claim if result.is_complete { is_all_accepted(ledger) } else { has_work_left(ledger) }

  // `current` has one sending for each reference, so a statement that was sent again counts once.
  claim identical(result.current, ledger.current())
  claim result.rows.are_of(ledger.parts, result.current.values())

  current = ledger.current()
  rows = Rows.of(ledger, current.values())
  is_complete = current.all((_, sending) => sending.standing is :accepted | :withdrawn)
  Tally { current, rows, is_complete }
}

// The statements that these sendings stand for.
spec fn statements_at(parts: [Part], sendings: [Sending]) -> [Statement] {
  sendings.flat_map(sending => {
    if parts.get(sending.part)?.statements.get(sending.index) is some(statement) {
      [statement]
    } else {
      []
    }
  })
}

spec fn with_standing(sendings: [Sending], standing: Standing) -> [Sending] {
  sendings.filter(sending => sending.standing == standing)
}

// The statements that make up the total.
pub spec fn counted(parts: [Part], sendings: [Sending]) -> [Statement] {
  statements_at(parts, sendings.filter(sending => sending.standing != :withdrawn))
}

fn Rows.of(ledger: Ledger, sendings: [Sending]) -> Rows {
  claim result.are_of(ledger.parts, sendings)

  var accepted = Totals {}, rejected = Totals {}, unacknowledged = Totals {}, all = Totals {}
  for index, sending in sendings {
    invariant Rows { accepted, rejected, unacknowledged, all }.are_of(
      ledger.parts,
      sendings[..index],
    )

    statement = ledger.statement(sending)
    match sending.standing {
      :accepted => accepted = accepted.plus(statement)
      :rejected => rejected = rejected.plus(statement)
      :unacknowledged => unacknowledged = unacknowledged.plus(statement)
      :withdrawn => continue
    }

    all = all.plus(statement)
  }

  Rows { accepted, rejected, unacknowledged, all }
}

spec fn Rows.are_of(self, parts: [Part], sendings: [Sending]) -> Bool {
  @accepted.are_of(statements_at(parts, with_standing(sendings, :accepted)))
    and @rejected.are_of(statements_at(parts, with_standing(sendings, :rejected)))
    and @unacknowledged.are_of(statements_at(parts, with_standing(sendings, :unacknowledged)))
    and @all.are_of(counted(parts, sendings))
}

// Each statement that was ever sent has been accepted, as it was or as it was corrected, unless
// it's withdrawn.
pub spec fn is_all_accepted(ledger: Ledger) -> Bool {
  opaque
  every part in ledger.parts {
    every statement in part.statements {
      was_accepted(ledger.parts, statement.employee.reference)
        or ledger.withdrawals.has(statement.employee.reference)
    }
  }
}

// A part is waiting for its answer, or a statement for its correction.
pub spec fn has_work_left(ledger: Ledger) -> Bool {
  opaque
  any part in ledger.parts {
    part.acknowledgment is none or any statement in part.statements {
      was_always_rejected(ledger.parts, statement.employee.reference)
        and not ledger.withdrawals.has(statement.employee.reference)
    }
  }
}
