// What has been handed out for sending. It's the only state that the program keeps.
import bytes { Bytes }
import codec
import sha256
import ./dividing { Transmission }
import ./filing { Filing }
import ./layout { Heading }
import ./part { Part }
import ./statements { Statement }

pub type Limit = Int where it >= 1

pub type Ledger {
  pub readonly filing_id: Text,
  pub readonly heading: Heading,
  pub readonly limit: Limit,
  pub readonly parts: List<Part>,  // Parts are numbered from 1, across all the batches.
}

pub Ledger is Bytes { is_saved = true }

// Divides a whole filing, as the first batch. `source` is the file that it was read from.
pub fn Ledger.start(filing: Filing, source: [u8], limit: Limit) -> (Ledger, List<Transmission>) {
  heading = Heading { submission: "{filing.id}-{stamp(source, limit)}", year: filing.year }
  var ledger = Ledger { filing_id: filing.id, heading, limit, parts: [] }
  batch = ledger.add_batch(filing.statements, limit)
  (ledger, batch)
}

// A position only means something in the division that it came from. With this in the submission's
// id, an acknowledgment can't be applied to another draft of the filing, or to one with another
// limit.
fn stamp(source: [u8], limit: Limit) -> Text {
  var hash = sha256.Sha256.new()
  hash.add("{limit}\n")
  hash.add(source)
  codec.hex(hash.digest()[..4])
}

// Batches are numbered from 1.
pub fn Ledger.last_batch(self) -> Int { @parts.last()?.batch else 0 }

fn Ledger.add_batch(edit self, statements: [Statement], limit: Limit) -> List<Transmission> {
  transmissions = dividing.divide(statements, @heading, @parts.size + 1, limit)
  batch = @last_batch() + 1
  for transmission in transmissions {
    @parts.push(Part { batch, statements: transmission.statements })
  }

  transmissions
}
