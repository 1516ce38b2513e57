// Spells a part of the last batch again, so that a file can be compared with what was handed out.
part of ledger

// These are the bytes of the part at this index, if that's in the last batch.
pub spec fn Ledger.has_bytes(self, index: Int, contents: [u8]) -> Bool {
  opaque
  part = @parts.get(index) else return false
  totals = Totals.of(part.statements)
  contents == layout.part_bytes(@heading_of(part), index + 1, part.statements, totals, @line_ends)
}

// The text of the part at this index. It has to be in the last batch, whose line ends are known.
pub fn Ledger.part_text(self, index: Int) -> Text {
  require @parts.get(index)?.batch == @last_batch()
  claim @has_bytes(index, result.bytes)

  layout.part_text(@heading_of(@parts[index]), index + 1, @parts[index].statements, @line_ends)
}
