// Where a whole filing stands, as `status` reports it.
import ./ledger { Ledger, Sending }
import ./part { Part, Standing }
import ./statements { Statement, Totals }

pub data Tally { accepted: Totals, rejected: Totals, unacknowledged: Totals, all: Totals }

// The statements that these sendings stand for.
spec fn statements_at(parts: [Part], sendings: [Sending]) -> [Statement] {
  sendings.flat_map(sending => {
    if parts.get(sending.part)?.statements.get(sending.index) is some(statement) {
      [statement]
    } else {
      []
    }
  })
}

spec fn with_standing(sendings: [Sending], standing: Standing) -> [Sending] {
  sendings.filter(sending => sending.standing == standing)
}

// `current` has one sending for each reference, so a statement that was sent again counts once.
pub fn Tally.of(ledger: Ledger, current: Map<Text, Sending>) -> Tally {
  proved require identical(current, ledger.current())
  claim result.is_of(ledger.parts, current.values())

  var accepted = Totals {}, rejected = Totals {}, unacknowledged = Totals {}, all = Totals {}
  sendings = current.values()
  for index, sending in sendings {
    invariant Tally { accepted, rejected, unacknowledged, all }.is_of(
      ledger.parts,
      sendings[..index],
    )

    statement = ledger.statement(sending)
    match sending.standing {
      :accepted => accepted = accepted.plus(statement)
      :rejected => rejected = rejected.plus(statement)
      :unacknowledged => unacknowledged = unacknowledged.plus(statement)
    }

    all = all.plus(statement)
  }

  Tally { accepted, rejected, unacknowledged, all }
}

spec fn Tally.is_of(self, parts: [Part], sendings: [Sending]) -> Bool {
  @accepted.are_of(statements_at(parts, with_standing(sendings, :accepted)))
    and @rejected.are_of(statements_at(parts, with_standing(sendings, :rejected)))
    and @unacknowledged.are_of(statements_at(parts, with_standing(sendings, :unacknowledged)))
    and @all.are_of(statements_at(parts, sendings))
}
