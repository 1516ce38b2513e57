// Divides statements into parts that fit a limit.
import ./layout { Heading, LineEnds }
import ./statements { Statement, Totals, detail_cents, wage_cents, withheld_cents }

// A finished part. Only this module can make one.
pub type Transmission {
  pub readonly number: Int,
  pub readonly statements: List<Statement>,
  pub readonly totals: Totals,
  pub readonly text: Text,
}

// A statement that doesn't fit in a part by itself, and the size that such a part would have.
pub data TooLarge { statement: Statement, size: Int, limit: Int }

// The size of a part that holds just this statement.
spec fn size_alone(
  statement: Statement,
  heading: Heading,
  number: Int,
  line_ends: LineEnds,
) -> Int {
  layout.line(layout.header_text(heading, number), line_ends).size
    + layout.bytes_of(layout.records_of([statement]), line_ends).size
    + layout.line(layout.total_text(Totals {}.plus(statement)), line_ends).size
}

// Its text is its header, its statements' records and its totals, and each has these line ends.
pub spec fn Transmission.is_written_with(self, heading: Heading, line_ends: LineEnds) -> Bool {
  @text.bytes == layout.part_bytes(heading, @number, @statements, @totals, line_ends)
}

// Keeps the statements in order, and starts a new part only when the next one doesn't fit. The
// parts are numbered from `first_number`, and `limit` counts every byte of one.
pub fn divide(
  statements: [Statement],
  heading: Heading,
  first_number: Int,
  limit: Int,
  line_ends: LineEnds,
) -> List<Transmission> {
  // Each statement is in one part, whole, and in its order.
  claim if succeeds { result.flat_map(part => part.statements) == statements }
  claim if succeeds {
    every index, part in result {
      part.number == first_number + index and part.statements.size > 0 and part.text.size <= limit
    }
  }

  // Each part's text is its header, its statements' records and the totals of those statements.
  claim if succeeds {
    every part in result {
      part.totals.are_of(part.statements) and part.is_written_with(heading, line_ends)
    }
  }

  // The parts' totals add up to the source's.
  claim if succeeds {
    result.sum(part => part.totals.statements) == statements.size
      and result.sum(part => part.totals.wages) == statements.sum(wage_cents)
      and result.sum(part => part.totals.withheld) == statements.sum(withheld_cents)
      and result.sum(part => part.totals.details) == statements.sum(detail_cents)
  }

  // Nothing is refused but a statement that doesn't fit by itself in one of the batch's parts.
  claim if fails TooLarge(large) {
    statements.has(large.statement) and any number: Int {
      first_number <= number < first_number + statements.size
        and size_alone(large.statement, heading, number, line_ends) > limit
    }
  }

  var parts = List<Transmission>(), start = 0
  while start < statements.size {
    invariant 0 <= start <= statements.size
    invariant parts.flat_map(part => part.statements) == statements[..start]

    part = fill_part(statements[start..], heading, first_number + parts.size, limit, line_ends)
    start += part.statements.size
    parts.push(part)
  }

  parts
}

// Makes a part from as many of the first statements as fit.
fn fill_part(
  waiting: [Statement],
  heading: Heading,
  number: Int,
  limit: Int,
  line_ends: LineEnds,
) -> Transmission {
  require waiting.size > 0
  claim if succeeds {
    0 < result.statements.size <= waiting.size
      and result.statements == waiting[..result.statements.size]
      and result.totals.are_of(result.statements)
      and result.number == number
      and result.text.size <= limit
      and result.is_written_with(heading, line_ends)
  }

  claim if fails TooLarge(large) {
    large.statement == waiting[0]
      and size_alone(large.statement, heading, number, line_ends) > limit
  }

  var text = layout.header_text(heading, number) + line_ends.text, totals = Totals {}, count = 0
  while count < waiting.size {
    invariant totals.are_of(waiting[..count])
    invariant text.bytes
      == layout.line(layout.header_text(heading, number), line_ends)
        + layout.bytes_of(layout.records_of(waiting[..count]), line_ends)
    invariant count == 0
      or text.size + layout.total_text(totals).size + line_ends.text.size <= limit

    statement = waiting[count]
    lines = layout.lines_of(layout.records_for(waiting[..count], statement), line_ends)

    // The TOTAL record gets longer as its amounts do, so it's measured again each time.
    new_totals = totals.plus(statement)
    size = text.size + lines.size + layout.total_text(new_totals).size + line_ends.text.size
    if size > limit {
      if count == 0 { fail TooLarge { statement, size, limit } }
      break
    }

    text.add(lines)
    totals = new_totals
    count += 1
  }

  text.add(layout.total_text(totals) + line_ends.text)
  Transmission { number, statements: copy waiting[..count], totals, text }
}
