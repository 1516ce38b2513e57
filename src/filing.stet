// Reads a year-end filing, or a file of corrections, which has the same format.
import time
import ./lines { BadRecord, Malformed, id_field, number_field, text_field }
import ./statements {
  Detail, Employee, Employer, Money, Period, Statement, Totals, have_distinct_references,
}

pub data Filing { id: Text, year: Size, statements: List<Statement> }

// The records that have been read so far, and the headers that apply to the next one.
type Reader {
  filing: Filing? = none,
  employer: Employer? = none,
  period: Period? = none,
  is_in_statement: Bool = false,
  references: Set<Text> = Set(),
  has_ended: Bool = false,
}
  claim if @filing is some(filing) {
    have_distinct_references(filing.statements)
      and every statement in filing.statements { @references.has(statement.employee.reference) }
  }

pub fn parse(contents: [u8]) -> Filing {
  claim if succeeds { have_distinct_references(result.statements) }

  var reader = Reader {}
  last_line = lines.each_record(contents, fields => reader.read(fields))
  if reader.has_ended and take reader.filing is some(filing) { return filing }
  fail Malformed { line: last_line, problem: "the file ends without a TOTAL record" }
}

fn Reader.read(edit self, fields: [Str]) {
  if @has_ended {
    fail BadRecord { problem: "nothing may follow the TOTAL record" }
  }

  edit filing = @filing else {
    ["FILING", id, year] = fields else fail misshapen("FILING")
    @filing = Filing {
      id: id_field(id, "filing id"),
      year: number_field(year, "tax year"),
      statements: [],
    }

    return
  }

  match fields {
    ["EMPLOYER", id, name] => {
      @employer = Employer { id: id_field(id, "employer id"), name: text_field(name, "name") }
      @period = none  // One employer's period never carries over to the next.
    }
    ["PERIOD", start, end] => {
      if @employer is none {
        fail BadRecord { problem: "a PERIOD needs an EMPLOYER before it" }
      }

      @period = read_period(start, end)
    }
    ["EMPLOYEE", reference, tax_id, name, wages, withheld] => {
      (some(employer), some(period)) = (@employer, @period)
        else fail BadRecord { problem: "an EMPLOYEE needs an EMPLOYER and a PERIOD before it" }
      employee = Employee {
        reference: id_field(reference, "reference"),
        tax_id: id_field(tax_id, "tax id"),
        name: text_field(name, "name"),
        wages: read_amount(wages),
        withheld: read_amount(withheld),
      }

      if @references.has(reference) {
        fail BadRecord { problem: "an earlier statement has the reference {reference} too" }
      }

      @references.add(reference)
      filing.statements.push(Statement { employer, period, employee, details: [] })
    }
    ["DETAIL", code, amount] => {
      if not @is_in_statement {
        fail BadRecord { problem: "a DETAIL must follow an EMPLOYEE or another DETAIL" }
      }

      detail = Detail { code: id_field(code, "code"), amount: read_amount(amount) }
      filing.statements[filing.statements.size - 1].details.push(detail)
    }
    ["TOTAL", _, _, _, _] => {
      actual = Totals.of(filing.statements).fields().join("|")
      if fields[1..].join("|") != actual {
        fail BadRecord { problem: "the totals are wrong: the records add up to TOTAL|{actual}" }
      }

      @has_ended = true
    }
    ["FILING", ..] => fail BadRecord { problem: "a file has only one FILING record" }
    else => fail misshapen(fields[0])
  }

  @is_in_statement = fields[0] is "EMPLOYEE" | "DETAIL"
}

fn misshapen(kind: Str) -> BadRecord { BadRecord { problem: "expected {shape_of(kind)}" } }

table shape_of(kind: Str) -> Str {
  "FILING"   => "FILING|id|tax year"
  "EMPLOYER" => "EMPLOYER|id|name"
  "PERIOD"   => "PERIOD|first day|last day"
  "EMPLOYEE" => "EMPLOYEE|reference|tax id|name|wages|withheld"
  "DETAIL"   => "DETAIL|code|amount"
  "TOTAL"    => "TOTAL|statements|wages|withheld|details"
  else       => "an EMPLOYER, PERIOD, EMPLOYEE, DETAIL or TOTAL record"
}

fn read_period(start: Str, end: Str) -> Period {
  period = Period { start: read_date(start), end: read_date(end) }
  if period.end < period.start {
    fail BadRecord { problem: "the period ends before it starts" }
  }

  period
}

fn read_date(field: Str) -> time.Date {
  time.Date.read(field) else fail BadRecord { problem: "{field} isn't a date such as 2026-12-31" }
}

// Only one spelling is taken, so that 1250 can't be mistaken for either cents or whole units.
fn read_amount(field: Str) -> Money {
  if Money.read(field) is some(amount) and amount.text() == field { return amount }
  fail BadRecord { problem: "{field} isn't an amount such as 1250.00" }
}
