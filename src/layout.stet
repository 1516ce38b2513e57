// The records of a part, in the order in which they're sent.
import ./statements { Detail, Employee, Employer, Period, Statement, Totals }

// What the first record of every part says, apart from the part's number.
pub data Heading { submission: Text, year: Size }

// What follows each record of a part.
pub table LineEnds | text: Str {
  lf               | "\n"
  crlf             | "\r\n"
}

// The records between a part's header and its totals.
pub type Record = employer(Employer) | period(Period) | employee(Employee) | detail(Detail)

// All the records of a part that holds these statements, from position 2 on.
pub spec fn records_of(statements: [Statement]) -> [Record] {
  last = statements.last() else return []
  earlier = statements[..statements.size - 1]
  records_of(earlier) + headers_for(earlier, last) + own_records(last)
}

pub spec fn headers_for(earlier: [Statement], statement: Statement) -> [Record] {
  previous = earlier.last() else return [:employer(statement.employer), :period(statement.period)]
  if previous.employer != statement.employer {
    return [:employer(statement.employer), :period(statement.period)]
  }

  if previous.period != statement.period { [:period(statement.period)] } else { [] }
}

pub spec fn own_records(statement: Statement) -> [Record] {
  [Record.employee(statement.employee)] + statement.details.map(detail => Record.detail(detail))
}

// The records that add `statement` to a part which holds `earlier`: the headers that aren't in
// force already, and then its own records.
pub fn records_for(earlier: [Statement], statement: Statement) -> List<Record> {
  claim result == headers_for(earlier, statement) + own_records(statement)

  var records = List<Record>()
  if starts_employer(earlier, statement) { records.push(:employer(statement.employer)) }
  if starts_period(earlier, statement) { records.push(:period(statement.period)) }
  records.push(:employee(statement.employee))
  for detail in statement.details { records.push(:detail(detail)) }
  records
}

fn starts_employer(earlier: [Statement], statement: Statement) -> Bool {
  previous = earlier.last() else return true
  previous.employer != statement.employer
}

// A new employer ends the period, so it's restated even if its dates are the same.
fn starts_period(earlier: [Statement], statement: Statement) -> Bool {
  previous = earlier.last() else return true
  previous.employer != statement.employer or previous.period != statement.period
}

pub fn header_text(heading: Heading, number: Int) -> Text {
  "PART|{heading.submission}|{number}|{heading.year}"
}

// The submission that a line gives, if it begins as a PART record does.
pub fn submission_in(line: [u8]) -> [u8]? {
  (submission, some(_)) = (try line.strip_prefix("PART|")).cut('|') else return none
  submission
}

pub fn total_text(totals: Totals) -> Text { "TOTAL|{totals.fields().join("|")}" }

// A record's text, as it's sent. This doesn't use the table, so that the table is checked too.
pub spec fn line(text: Str, line_ends: LineEnds) -> [u8] {
  text.bytes + if line_ends == :crlf { "\r\n".bytes } else { "\n".bytes }
}

pub spec fn bytes_of(records: [Record], line_ends: LineEnds) -> [u8] {
  records.flat_map(record => line(record.text(), line_ends))
}

pub fn lines_of(records: [Record], line_ends: LineEnds) -> Text {
  claim result.bytes == bytes_of(records, line_ends)

  var text = ""
  for record in records {
    text.add(record.text())
    text.add(line_ends.text)
  }

  text
}

// A part's bytes are its header, its statements' records and its totals, each with these line ends.
pub spec fn part_bytes(
  heading: Heading,
  number: Int,
  statements: [Statement],
  totals: Totals,
  line_ends: LineEnds,
) -> [u8] {
  line(header_text(heading, number), line_ends)
    + bytes_of(records_of(statements), line_ends)
    + line(total_text(totals), line_ends)
}

// Spells out a part whose statements are already settled.
pub fn part_text(
  heading: Heading,
  number: Int,
  statements: [Statement],
  line_ends: LineEnds,
) -> Text {
  claim result.bytes == part_bytes(heading, number, statements, Totals.of(statements), line_ends)

  var text = header_text(heading, number) + line_ends.text
  for index, statement in statements {
    invariant text.bytes
      == line(header_text(heading, number), line_ends)
        + bytes_of(records_of(statements[..index]), line_ends)

    text.add(lines_of(records_for(statements[..index], statement), line_ends))
  }

  text.add(total_text(Totals.of(statements)) + line_ends.text)
  text
}

fn Record.text(self) -> Text {
  match self {
    :employer(employer) => "EMPLOYER|{employer.id}|{employer.name}"
    :period(period) => "PERIOD|{period.start}|{period.end}"
    :employee(Employee { reference, tax_id, name, wages, withheld }) =>
      "EMPLOYEE|{reference}|{tax_id}|{name}|{wages}|{withheld}"
    :detail(detail) => "DETAIL|{detail.code}|{detail.amount}"
  }
}

// Positions count a part's records from 1, as the receiver does.
pub const header_position = 1

// The positions of the headers that are in force for a statement, and of its own records.
pub data Placement { employer: Int, period: Int, first: Int, last: Int }

// Where each of a part's statements is, and where its TOTAL record is.
pub data Placements { statements: List<Placement>, total: Int }

// A receiver that reads `records` finds this statement at this placement: its records are together,
// and the last EMPLOYER and the last PERIOD before them are its own.
pub spec fn is_placed(records: [Record], statement: Statement, at: Placement) -> Bool {
  2 <= at.employer < at.period < at.first <= at.last <= records.size + 1
    and records[at.first - 2..at.last - 1] == own_records(statement)
    and records[at.employer - 2] == :employer(statement.employer)
    and records[at.period - 2] == :period(statement.period)
    and (every index in at.employer - 1..at.last - 1 { records[index] is not :employer(_) })
    and (every index in at.period - 1..at.last - 1 { records[index] is not :period(_) })
}

// The position is one of the statement's own records, or a header that's in force for it.
pub spec fn Placement.depends_on(self, position: Int) -> Bool {
  position == @employer or position == @period or @first <= position <= @last
}

spec fn keeps_clear_of(one: Placement, other: Placement) -> Bool {
  every position in other.first..=other.last { not one.depends_on(position) }
}

pub fn place(statements: [Statement]) -> Placements {
  claim result.statements.size == statements.size
  claim result.total == records_of(statements).size + 2
  claim every index in 0..statements.size {
    is_placed(records_of(statements), statements[index], result.statements[index])
  }

  // No error is lost: each record affects somebody.
  claim every position in 2..result.total {
    any at in result.statements { at.depends_on(position) }
  }

  // An error in one person's records never affects another.
  claim every a in 0..statements.size {
    every b in 0..statements.size {
      a == b or keeps_clear_of(result.statements[a], result.statements[b])
    }
  }

  var placed = List<Placement>(), employer = 0, period = 0, last = header_position
  for index, statement in statements {
    invariant placed.size == index and last == records_of(statements[..index]).size + 1
    invariant every done in 0..index {
      is_placed(records_of(statements[..index]), statements[done], placed[done])
    }

    invariant if index > 0 {
      placed[index - 1].employer == employer
        and placed[index - 1].period == period
        and placed[index - 1].last == last
    }

    if starts_employer(statements[..index], statement) {
      last += 1
      employer = last
    }

    if starts_period(statements[..index], statement) {
      last += 1
      period = last
    }

    first = last + 1
    last = first + statement.details.size
    placed.push(Placement { employer, period, first, last })
  }

  Placements { statements: placed, total: last + 1 }
}

// The positions at which an error affects this statement: its own records, the headers that it
// takes its meaning from, and the two records that stand for the whole part.
pub fn Placement.positions(self, total: Int) -> List<Int> {
  claim every position: Int {
    result.has(position) == (position == 1 or @depends_on(position) or position == total)
  }

  var positions: List<Int> = [header_position, @employer, @period]
  for position in @first..@last + 1 { positions.push(position) }
  positions.push(total)
  positions
}
