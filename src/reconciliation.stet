// The way from the source's totals to today's, as `reconcile` reports it.
import ./ledger { Ledger, Sending }
import ./statements { Statement, Totals }

pub data Reconciliation {
  source: Totals = Totals {},
  changes: List<Change> = [],
  total: Totals = Totals {},
}

// `last` is the reference's last sending, which has the name to show.
pub data Change { kind: Kind, last: Sending, totals: Totals }
pub type Kind = added | corrected | withdrawn

// No part has a statement under this employer's id.
pub data UnknownEmployer { id: Text }

// If an employer's id is given, only what was sent under that id counts.
pub fn Reconciliation.of(ledger: Ledger, employer: Text?) -> Reconciliation {
  claim fails
    == (employer is some(id) and every part in ledger.parts {
      every statement in part.statements { statement.employer.id != id }
    })

  claim if succeeds { result.adds_up() }

  if employer is some(id)
      and not ledger.parts.any(part => part.statements.any(sent => sent.employer.id == id)) {
    fail UnknownEmployer { id }
  }

  first_sendings = ledger.first_sendings()
  var rows = Reconciliation {}
  for last in ledger.current().values() {
    invariant rows.adds_up()

    statement = ledger.statement(last)
    first = first_sendings[statement.employee.reference]
    as_first_sent = share(ledger.statement(first), employer)
    as_last_sent = share(statement, employer)
    if ledger.parts[first.part].batch == 1 {
      rows.source.add(as_first_sent)
    } else {
      rows.note(:added, last, as_first_sent)
    }

    rows.note(:corrected, last, as_last_sent.minus(as_first_sent))
    if last.standing == :withdrawn {
      rows.note(:withdrawn, last, Totals {}.minus(as_last_sent))
    } else {
      rows.total.add(as_last_sent)
    }
  }

  rows
}

spec fn Reconciliation.adds_up(self) -> Bool {
  @total.statements == @source.statements + @changes.sum(change => change.totals.statements)
    and @total.wages == @source.wages + @changes.sum(change => change.totals.wages)
    and @total.withheld == @source.withheld + @changes.sum(change => change.totals.withheld)
    and @total.details == @source.details + @changes.sum(change => change.totals.details)
}

fn Reconciliation.note(edit self, kind: Kind, last: Sending, totals: Totals) {
  if totals != (Totals {}) { @changes.push(Change { kind, last, totals }) }
}

// What this statement adds to the employer's totals, or to everybody's.
fn share(statement: Statement, employer: Text?) -> Totals {
  if employer is none or employer == statement.employer.id {
    Totals {}.plus(statement)
  } else {
    Totals {}
  }
}
