// Makes batches: the first from a whole filing, and later ones for `follow-up` and `add`.
part of ledger

// Divides a whole filing, as the first batch. `source` is the file that it was read from.
pub fn Ledger.start(
  filing: Filing,
  source: [u8],
  limit: Limit,
  line_ends: LineEnds,
) -> (Ledger, List<Transmission>) {
  proved require have_distinct_references(filing.statements)
  claim if succeeds {
    result.1.flat_map(part => part.statements) == filing.statements
      and result.0.withdrawals.is_empty()
      and result.0.line_ends == line_ends
      and result.0.ends_with(0, result.1)
      and every part in result.1 { part.text.size <= limit }
  }

  submission = first_submission(filing.id, source, limit, line_ends)
  heading = Heading { submission, year: filing.year }
  var ledger = Ledger { filing_id: filing.id, heading, limit, parts: [], line_ends }
  batch = ledger.add_batch(filing.statements, none, limit, line_ends)
  (ledger, batch)
}

// Divides corrected or added statements, as a new batch. Its limit and its line ends are kept for
// later ones.
pub fn Ledger.send(
  edit self,
  statements: [Statement],
  limit: Limit,
  line_ends: LineEnds,
) -> List<Transmission> {
  proved require have_distinct_references(statements)
  proved require every statement in statements {
    was_always_rejected(@parts, statement.employee.reference)
      and not @withdrawals.has(statement.employee.reference)
      and not @is_with_receiver(statement)
  }

  claim if succeeds {
    result.flat_map(part => part.statements) == statements
      and @line_ends == line_ends
      and @ends_with((old @parts).size, result)
      and every part in result { part.text.size <= limit }
  }

  claim if fails { @line_ends == old @line_ends }

  batch = @add_batch(statements, @next_submission(statements, limit, line_ends), limit, line_ends)
  @limit = limit
  @line_ends = line_ends
  batch
}

fn Ledger.add_batch(
  edit self,
  statements: [Statement],
  submission: Text?,
  limit: Limit,
  line_ends: LineEnds,
) -> List<Transmission> {
  heading = Heading { ..@heading, submission: submission else @heading.submission }
  transmissions = dividing.divide(statements, heading, @parts.size + 1, limit, line_ends)
  batch = @last_batch() + 1
  for transmission in transmissions {
    @parts.push(Part { batch, statements: transmission.statements, submission })
  }

  transmissions
}

// The parts after the first `earlier` are these, under the numbers and the submission that their
// PART records give, with the ledger's line ends, and none is acknowledged.
pub spec fn Ledger.ends_with(self, earlier: Int, batch: [Transmission]) -> Bool {
  earlier >= 0 and @parts.size == earlier + batch.size and every index, sent in batch {
    sent.number == earlier + index + 1
      and carries(sent, @heading_of(@parts[earlier + index]), @line_ends)
      and @parts[earlier + index].statements == sent.statements
      and @parts[earlier + index].acknowledgment is none
  }
}

// It's opaque since a part's whole spelling, if it showed, would slow the proof that `send` keeps
// the ledger's history.
spec fn carries(sent: Transmission, heading: Heading, line_ends: LineEnds) -> Bool {
  opaque
  sent.is_written_with(heading, line_ends)
}
