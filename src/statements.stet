// What a filing is made of: statements, and the control totals over them.
import time

pub type Money = Decimal(2)

pub data Employer { id: Text, name: Text }
pub data Period { start: time.Date, end: time.Date }

// `reference` is the provider's own name for the statement. It's the one thing that a correction
// can't change, so a wrong tax id, employer or period can be corrected too.
pub data Employee { reference: Text, tax_id: Text, name: Text, wages: Money, withheld: Money }
pub data Detail { code: Text, amount: Money }

// A statement carries its own context, so it means the same in whichever part it ends up.
pub data Statement { employer: Employer, period: Period, employee: Employee, details: List<Detail> }

pub spec fn have_distinct_references(statements: [Statement]) -> Bool {
  every a in 0..statements.size {
    every b in 0..a {
      statements[a].employee.reference != statements[b].employee.reference
    }
  }
}

// Who and what a statement is about, as the receiver sees it.
pub data Subject { employer_id: Text, period: Period, tax_id: Text }

pub fn subject_of(statement: Statement) -> Subject {
  Subject {
    employer_id: statement.employer.id,
    period: statement.period,
    tax_id: statement.employee.tax_id,
  }
}

pub spec fn has_subject_of(statement: Statement?, other: Statement) -> Bool {
  statement is some(one)
    and one.employer.id == other.employer.id
    and one.period == other.period
    and one.employee.tax_id == other.employee.tax_id
}

// The two are the same, but for their references.
pub spec fn is_copy_of(statement: Statement?, other: Statement) -> Bool {
  statement is some(one)
    and one.employer == other.employer
    and one.period == other.period
    and one.details == other.details
    and Employee { ..one.employee, reference: other.employee.reference } == other.employee
}

// The amounts are in cents, and wide enough that no filing can overflow them.
pub data Totals { statements: Int = 0, wages: i128 = 0, withheld: i128 = 0, details: i128 = 0 }

// The totals are exactly those of these statements.
pub spec fn Totals.are_of(self, statements: [Statement]) -> Bool {
  @statements == statements.size
    and @wages == statements.sum(wage_cents)
    and @withheld == statements.sum(withheld_cents)
    and @details == statements.sum(detail_cents)
}

pub spec fn wage_cents(statement: Statement) -> Int { statement.employee.wages.units }
pub spec fn withheld_cents(statement: Statement) -> Int { statement.employee.withheld.units }

pub spec fn detail_cents(statement: Statement) -> Int {
  statement.details.sum(detail => detail.amount.units)
}

pub fn Totals.plus(self, statement: Statement) -> Totals {
  claim result.statements == @statements + 1
    and result.wages == @wages + wage_cents(statement)
    and result.withheld == @withheld + withheld_cents(statement)
    and result.details == @details + detail_cents(statement)

  var details = @details
  for detail in statement.details { details += detail.amount.units }

  Totals {
    statements: @statements + 1,
    wages: @wages + statement.employee.wages.units,
    withheld: @withheld + statement.employee.withheld.units,
    details,
  }
}

pub fn Totals.add(edit self, other: Totals) {
  @statements += other.statements
  @wages += other.wages
  @withheld += other.withheld
  @details += other.details
}

pub fn Totals.minus(self, other: Totals) -> Totals {
  Totals {
    statements: @statements - other.statements,
    wages: @wages - other.wages,
    withheld: @withheld - other.withheld,
    details: @details - other.details,
  }
}

pub fn Totals.of(statements: [Statement]) -> Totals {
  claim result.are_of(statements)

  var totals = Totals {}
  for statement in statements { totals = totals.plus(statement) }
  totals
}

// The count and the amounts, as they're written in a TOTAL record or a report.
pub fn Totals.fields(self) -> List<Text> {
  ["{@statements}", cents_text(@wages), cents_text(@withheld), cents_text(@details)]
}

fn cents_text(cents: i128) -> Text {
  sign = if cents < 0 { "-" } else { "" }
  "{sign}{cents.abs() / 100}.{Int(cents.abs() % 100).zero_pad(2)}"
}
