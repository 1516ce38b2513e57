// Statements and a ledger for the tests of every module.
import time
import ./acknowledgments { Acknowledgment, Fault }
import ./filing { Filing }
import ./ledger { Ledger }
import ./statements { Detail, Employee, Employer, Money, Period, Statement }

pub fn acme() -> Employer { Employer { id: "11-111", name: "Acme Tools" } }
pub fn bolt() -> Employer { Employer { id: "22-222", name: "Bolt Café" } }

pub fn first_half() -> Period { Period { start: date(1, 1), end: date(6, 30) } }
pub fn second_half() -> Period { Period { start: date(7, 1), end: date(12, 31) } }

fn date(month: Int, day: Int) -> time.Date {
  time.Date.of(2026, month, day) else panic("the samples use real dates")
}

// Each detail is 1.25, and 0.10 is withheld.
pub fn sample(
  name: Str,
  employer: Employer = acme(),
  period: Period = first_half(),
  wages: Money = 100,
  details: Size = 0,
) -> Statement {
  Statement {
    employer,
    period,
    employee: Employee { reference: "r{name}", tax_id: "t{name}", name, wages, withheld: 0.10 },
    details: List.filled(details, Detail { code: "TIPS", amount: 1.25 }),
  }
}

pub fn originals() -> List<Statement> { ["Ann", "Ben", "Cyd", "Dee"].map(name => sample(name)) }

// Ann is accepted, Ben and Cyd are rejected, and Dee's part is unacknowledged.
pub fn answered_ledger(take statements: List<Statement> = originals()) -> Ledger {
  var ledger = Ledger.start(Filing { id: "F1", year: 2026, statements }, "", 220, :lf).0
  expect ledger.parts.map(part => part.statements.size) == [3, 1]

  faults = [Size(5), 6].map(position => Fault { position, code: "E1", message: "" })
  submission = ledger.heading.submission
  ledger.acknowledge(Acknowledgment { submission, part: 1, verdict: :partial, faults })
  ledger
}

pub fn with_reference(take statement: Statement, reference: Str) -> Statement {
  statement.employee.reference = reference
  statement
}
