// Statements for the tests of every module.
import time
import ./statements { Detail, Employee, Employer, Money, Period, Statement }

pub fn acme() -> Employer { Employer { id: "11-111", name: "Acme Tools" } }
pub fn bolt() -> Employer { Employer { id: "22-222", name: "Bolt Café" } }

pub fn first_half() -> Period { Period { start: date(1, 1), end: date(6, 30) } }
pub fn second_half() -> Period { Period { start: date(7, 1), end: date(12, 31) } }

fn date(month: Int, day: Int) -> time.Date {
  time.Date.of(2026, month, day) else panic("the samples use real dates")
}

// Each detail is 1.25, and 0.10 is withheld.
pub fn sample(
  name: Str,
  employer: Employer = acme(),
  period: Period = first_half(),
  wages: Money = 100,
  details: Size = 0,
) -> Statement {
  Statement {
    employer,
    period,
    employee: Employee { reference: "r{name}", tax_id: "t{name}", name, wages, withheld: 0.10 },
    details: List.filled(details, Detail { code: "TIPS", amount: 1.25 }),
  }
}
