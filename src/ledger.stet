// What has been handed out for sending, and what the receiver has said of it. It's the only state
// that the program keeps.
import bytes { Bytes }
import codec
import sha256
import ./acknowledgments { Acknowledgment }
import ./dividing { Transmission }
import ./filing { Filing }
import ./layout { Heading }
import ./part { Part, Standing }
import ./statements { Statement }

pub type Limit = Int where it >= 1

pub type Ledger {
  pub readonly filing_id: Text,
  pub readonly heading: Heading,
  pub readonly limit: Limit,
  pub readonly parts: List<Part>,  // Parts are numbered from 1, across all the batches.
}

pub Ledger is Bytes { is_saved = true }

// Divides a whole filing, as the first batch. `source` is the file that it was read from.
pub fn Ledger.start(filing: Filing, source: [u8], limit: Limit) -> (Ledger, List<Transmission>) {
  heading = Heading { submission: "{filing.id}-{stamp(source, limit)}", year: filing.year }
  var ledger = Ledger { filing_id: filing.id, heading, limit, parts: [] }
  batch = ledger.add_batch(filing.statements, limit)
  (ledger, batch)
}

// A position only means something in the division that it came from. With this in the submission's
// id, an acknowledgment can't be applied to another draft of the filing, or to one with another
// limit.
fn stamp(source: [u8], limit: Limit) -> Text {
  var hash = sha256.Sha256.new()
  hash.add("{limit}\n")
  hash.add(source)
  codec.hex(hash.digest()[..4])
}

// Batches are numbered from 1.
pub fn Ledger.last_batch(self) -> Int { @parts.last()?.batch else 0 }

// Divides corrected statements, as a new batch. Its limit is kept for later ones.
pub fn Ledger.resend(edit self, statements: [Statement], limit: Limit) -> List<Transmission> {
  batch = @add_batch(statements, limit)
  @limit = limit
  batch
}

fn Ledger.add_batch(edit self, statements: [Statement], limit: Limit) -> List<Transmission> {
  transmissions = dividing.divide(statements, @heading, @parts.size + 1, limit)
  batch = @last_batch() + 1
  for transmission in transmissions {
    @parts.push(Part { batch, statements: transmission.statements })
  }

  transmissions
}

// Why an acknowledgment can't be the answer to the part that it names.
pub type Mismatch =
  | other_submission
  | unknown_part
  | unknown_record(position: Int, records: Int)
  | already_answered

// Records the receiver's answer to a part. The same answer may come again, but never another.
pub fn Ledger.acknowledge(edit self, acknowledgment: Acknowledgment) {
  if acknowledgment.submission != @heading.submission { fail Mismatch.other_submission }
  index = acknowledgment.part - 1
  part = @parts.get(index) else fail Mismatch.unknown_part
  if part.acknowledgment is some(earlier) {
    if earlier != acknowledgment { fail Mismatch.already_answered }
    return
  }

  // An error that points at nothing was meant for somebody, who would be taken as accepted.
  records = layout.place(part.statements).total
  for fault in acknowledgment.faults {
    if not (1 <= fault.position <= records) {
      fail Mismatch.unknown_record(fault.position, records)
    }
  }

  @parts[index].acknowledgment = acknowledgment
}

// One time that a statement was sent, as indexes into the ledger's parts and that part's
// statements.
pub data Sending { part: Size, index: Size, standing: Standing }

// The sending that counts for each reference. A later one takes the place only of a rejected one.
pub fn Ledger.current(self) -> Map<Text, Sending> {
  var current = Map<Text, Sending>()
  for part_index, part in @parts {
    for index, standing in part.standings() {
      reference = part.statements[index].employee.reference
      if current.get(reference) is some(earlier) and earlier.standing != :rejected { continue }
      current[reference] = Sending { part: part_index, index, standing }
    }
  }

  current
}

pub fn Ledger.statement(self, sending: Sending) -> read Statement {
  @parts[sending.part].statements[sending.index]
}
