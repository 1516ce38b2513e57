// The way from the source's totals to today's, as `reconcile` reports it.
import ./ledger { Ledger, Sending }
import ./statements { Statement, Totals, detail_cents, wage_cents, withheld_cents }
import ./tally { Tally, counted }

pub data Reconciliation {
  source: Totals = Totals {},
  changes: List<Change> = [],
  total: Totals = Totals {},
}

// `last` is the reference's last sending, which has the name to show.
pub data Change { kind: Kind, last: Sending, totals: Totals }
pub type Kind = added | corrected | withdrawn

// If an employer's id is given, only what was sent under that id counts.
pub fn Reconciliation.of(ledger: Ledger, employer: Text?) -> Reconciliation {
  claim result.adds_up()
  claim result.total.are_of(under(employer, counted(ledger.parts, ledger.current().values())))

  first_sendings = ledger.first_sendings()
  last_sendings = ledger.current().values()
  var rows = Reconciliation {}
  for index, last in last_sendings {
    invariant rows.adds_up()
    invariant rows.total.are_of(under(employer, counted(ledger.parts, last_sendings[..index])))

    statement = ledger.statement(last)

    // The total gains just this statement's share, unless it's withdrawn.
    spec gained = if last.standing == :withdrawn { [] } else { under(employer, [statement]) }
    prove under(employer, counted(ledger.parts, last_sendings[..index + 1]))
      == under(employer, counted(ledger.parts, last_sendings[..index])) + gained

    first = first_sendings[statement.employee.reference]
    as_first_sent = share(ledger.statement(first), employer)
    as_last_sent = share(statement, employer)
    if ledger.parts[first.part].batch == 1 {
      rows.source.add(as_first_sent)
    } else {
      rows.note(:added, last, as_first_sent)
    }

    prove rows.adds_up_with(as_first_sent)  // The rows now have the statement as it began,
    rows.note(:corrected, last, as_last_sent.minus(as_first_sent))
    prove rows.adds_up_with(as_last_sent)  // and now as it ended.

    if last.standing == :withdrawn {
      rows.note(:withdrawn, last, Totals {}.minus(as_last_sent))
    } else {
      rows.total.add(as_last_sent)
    }
  }

  rows
}

spec fn Reconciliation.adds_up(self) -> Bool { @adds_up_with(Totals {}) }

// The source and the changes come to the total, once `pending` has been added to that.
spec fn Reconciliation.adds_up_with(self, pending: Totals) -> Bool {
  @source.statements + @changes.sum(change => change.totals.statements)
      == @total.statements + pending.statements
    and @source.wages + @changes.sum(change => change.totals.wages) == @total.wages + pending.wages
    and @source.withheld + @changes.sum(change => change.totals.withheld)
      == @total.withheld + pending.withheld
    and @source.details + @changes.sum(change => change.totals.details)
      == @total.details + pending.details
}

fn Reconciliation.note(edit self, kind: Kind, last: Sending, totals: Totals) {
  if totals != (Totals {}) { @changes.push(Change { kind, last, totals }) }
}

// What this statement adds to the employer's totals, or to everybody's.
fn share(statement: Statement, employer: Text?) -> Totals {
  claim result.are_of(under(employer, [statement]))

  if employer is none or employer == statement.employer.id {
    Totals {}.plus(statement)
  } else {
    Totals {}
  }
}

spec fn under(employer: Text?, statements: [Statement]) -> [Statement] {
  id = employer else return statements
  statements.filter(statement => statement.employer.id == id)
}

pub proof fn total_is_that_of_status(ledger: Ledger) {
  claim if Reconciliation.of(ledger, none) returns reconciled {
    if Tally.of(ledger) returns status { reconciled.total == status.rows.all }
  }
}

// The employers' totals add up to the whole, if each is what `Reconciliation.of` claims it to be.
pub proof fn employers_add_up(
  ledger: Ledger,
  sendings: [Sending],
  ids: [Text],
  totals: [Totals],
  whole: Totals,
) {
  require every part in ledger.parts { has_each_employer_once(ids, part.statements) }

  spec all = counted(ledger.parts, sendings)

  require totals.size == ids.size
    and every index, id in ids { totals[index].are_of(under(id, all)) }
  require whole.are_of(under(none, all))

  claim whole.statements == totals.sum(each => each.statements)
    and whole.wages == totals.sum(each => each.wages)
    and whole.withheld == totals.sum(each => each.withheld)
    and whole.details == totals.sum(each => each.details)

  sum_by_employer(all, ids, _ => 1, totals, each => each.statements)
  sum_by_employer(all, ids, wage_cents, totals, each => each.wages)
  sum_by_employer(all, ids, withheld_cents, totals, each => each.withheld)
  sum_by_employer(all, ids, detail_cents, totals, each => each.details)
}

spec fn has_each_employer_once(ids: [Text], statements: [Statement]) -> Bool {
  every statement in statements { ids.count(id => id == statement.employer.id) == 1 }
}

// In a grid of employers by statements, each statement's figure is in just one cell.
proof fn sum_by_employer(
  statements: [Statement],
  ids: [Text],
  figure: fn(Statement) -> Int,
  totals: [Totals],
  column: fn(Totals) -> Int,
) {
  require has_each_employer_once(ids, statements) and totals.size == ids.size
  require every index, id in ids { column(totals[index]) == under(id, statements).sum(figure) }
  claim totals.sum(column) == statements.sum(figure)

  prove every one in statements {
    figure(one) == ids.sum(id => if one.employer.id == id { figure(one) } else { 0 })
  } by {
    sum_of_matches(ids, one.employer.id, figure(one))
  }

  sum_by_rows_or_columns(
    ids,
    statements,
    (id, one) => if one.employer.id == id { figure(one) } else { 0 },
    id => under(id, statements).sum(figure),
    figure,
  )
}

proof fn sum_of_matches(ids: [Text], wanted: Text, amount: Int) {
  claim ids.sum(id => if wanted == id { amount } else { 0 })
    == amount * ids.count(id => id == wanted)
}
