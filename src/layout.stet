// The records of a part, in the order in which they're sent.
import ./statements { Detail, Employee, Employer, Period, Statement, Totals }

// What the first record of every part says, apart from the part's number.
pub data Heading { submission: Text, year: Size }

// The records between a part's header and its totals.
pub type Record = employer(Employer) | period(Period) | employee(Employee) | detail(Detail)

// The records that add `statement` to a part which holds `earlier`: the headers that aren't in
// force already, and then its own records.
pub fn records_for(earlier: [Statement], statement: Statement) -> List<Record> {
  var records = List<Record>()
  if starts_employer(earlier, statement) { records.push(:employer(statement.employer)) }
  if starts_period(earlier, statement) { records.push(:period(statement.period)) }
  records.push(:employee(statement.employee))
  for detail in statement.details { records.push(:detail(detail)) }
  records
}

fn starts_employer(earlier: [Statement], statement: Statement) -> Bool {
  previous = earlier.last() else return true
  previous.employer != statement.employer
}

// A new employer ends the period, so it's restated even if its dates are the same.
fn starts_period(earlier: [Statement], statement: Statement) -> Bool {
  previous = earlier.last() else return true
  previous.employer != statement.employer or previous.period != statement.period
}

pub fn header_line(heading: Heading, number: Int) -> Text {
  "PART|{heading.submission}|{number}|{heading.year}\n"
}

pub fn total_line(totals: Totals) -> Text { "TOTAL|{totals.fields().join("|")}\n" }

pub fn lines_of(records: [Record]) -> Text {
  var text = ""
  for record in records { text.add(record.line()) }
  text
}

fn Record.line(self) -> Text {
  match self {
    :employer(employer) => "EMPLOYER|{employer.id}|{employer.name}\n"
    :period(period) => "PERIOD|{period.start}|{period.end}\n"
    :employee(Employee { reference, tax_id, name, wages, withheld }) =>
      "EMPLOYEE|{reference}|{tax_id}|{name}|{wages}|{withheld}\n"
    :detail(detail) => "DETAIL|{detail.code}|{detail.amount}\n"
  }
}

// Positions count a part's records from 1, as the receiver does.
pub const header_position = 1

// The positions of the headers that are in force for a statement, and of its own records.
pub data Placement { employer: Int, period: Int, first: Int, last: Int }

// Where each of a part's statements is, and where its TOTAL record is.
pub data Placements { statements: List<Placement>, total: Int }

pub fn place(statements: [Statement]) -> Placements {
  var placed = List<Placement>(), employer = 0, period = 0, last = header_position
  for index, statement in statements {
    if starts_employer(statements[..index], statement) {
      last += 1
      employer = last
    }

    if starts_period(statements[..index], statement) {
      last += 1
      period = last
    }

    first = last + 1
    last = first + statement.details.size
    placed.push(Placement { employer, period, first, last })
  }

  Placements { statements: placed, total: last + 1 }
}

// The positions at which an error affects this statement: its own records, the headers that it
// takes its meaning from, and the two records that stand for the whole part.
pub fn Placement.positions(self, total: Int) -> List<Int> {
  var positions: List<Int> = [header_position, @employer, @period]
  for position in @first..@last + 1 { positions.push(position) }
  positions.push(total)
  positions
}
