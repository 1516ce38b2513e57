// Each batch has its own submission, which is the filing's id and a stamp.
part of ledger

// A position only means something in the division that it came from. With this stamp, an
// acknowledgment can't be applied to another draft of the filing, or to one with another limit or
// other line ends.
fn first_submission(filing_id: Str, source: [u8], limit: Limit, line_ends: LineEnds) -> Text {
  var hash = sha256.Sha256.new()

  // Earlier builds hashed the limit and an LF, so this form keeps their stamps.
  hash.add("{limit}{line_ends.text}")
  hash.add(source)
  stamped(filing_id, hash)
}

// A ledger that's restored from a backup uses its part numbers again, so a batch from `follow-up`
// or `add` is stamped with what its parts say. Every stamp is as long as the first, and so the
// parts divide in the same way.
fn Ledger.next_submission(
  self,
  statements: [Statement],
  limit: Limit,
  line_ends: LineEnds,
) -> Text {
  var hash = sha256.Sha256.new()
  for part in dividing.divide(statements, @heading, @parts.size + 1, limit, line_ends) {
    hash.add(part.text)
  }

  stamped(@filing_id, hash)
}

fn stamped(filing_id: Str, hash: sha256.Sha256) -> Text {
  "{filing_id}-{codec.hex(hash.digest()[..4])}"
}
