// The records of a part, in the order in which they're sent.
import ./statements { Detail, Employee, Employer, Period, Statement, Totals }

// What the first record of every part says, apart from the part's number.
pub data Heading { submission: Text, year: Size }

// The records between a part's header and its totals.
pub type Record = employer(Employer) | period(Period) | employee(Employee) | detail(Detail)

// The records that add `statement` to a part which holds `earlier`: the headers that aren't in
// force already, and then its own records.
pub fn records_for(earlier: [Statement], statement: Statement) -> List<Record> {
  var records = List<Record>()
  if starts_employer(earlier, statement) { records.push(:employer(statement.employer)) }
  if starts_period(earlier, statement) { records.push(:period(statement.period)) }
  records.push(:employee(statement.employee))
  for detail in statement.details { records.push(:detail(detail)) }
  records
}

fn starts_employer(earlier: [Statement], statement: Statement) -> Bool {
  previous = earlier.last() else return true
  previous.employer != statement.employer
}

// A new employer ends the period, so it's restated even if its dates are the same.
fn starts_period(earlier: [Statement], statement: Statement) -> Bool {
  previous = earlier.last() else return true
  previous.employer != statement.employer or previous.period != statement.period
}

pub fn header_line(heading: Heading, number: Int) -> Text {
  "PART|{heading.submission}|{number}|{heading.year}\n"
}

pub fn total_line(totals: Totals) -> Text { "TOTAL|{totals.fields().join("|")}\n" }

pub fn lines_of(records: [Record]) -> Text {
  var text = ""
  for record in records { text.add(record.line()) }
  text
}

fn Record.line(self) -> Text {
  match self {
    :employer(employer) => "EMPLOYER|{employer.id}|{employer.name}\n"
    :period(period) => "PERIOD|{period.start}|{period.end}\n"
    :employee(Employee { reference, tax_id, name, wages, withheld }) =>
      "EMPLOYEE|{reference}|{tax_id}|{name}|{wages}|{withheld}\n"
    :detail(detail) => "DETAIL|{detail.code}|{detail.amount}\n"
  }
}
