// What has been handed out for sending, what the receiver has said of it, and what has been given
// up on. It's the only state that the program keeps.
import bytes { Bytes }
import codec
import sha256
import ./acknowledgments { Acknowledgment }
import ./dividing { Transmission }
import ./filing { Filing }
import ./layout { Heading, LineEnds }
import ./part { Part, Standing }
import ./statements { Statement, Totals, have_distinct_references, is_copy_of }

part ledger/answers
part ledger/batches
part ledger/spelling
part ledger/stamps
part ledger/standings
part ledger/withdrawals

pub type Limit = Int where it >= 1

pub type Ledger {
  pub readonly filing_id: Text,
  pub readonly heading: Heading,  // This is the first batch's.
  pub readonly limit: Limit,
  pub readonly parts: List<Part>,  // Parts are numbered from 1, across all the batches.
  // Reasons by reference, in the order withdrawn.
  pub readonly withdrawals: Map<Text, Text> = Map(),
  pub readonly line_ends: LineEnds = :lf,  // These are the last batch's.
}
  claim every method { keeps_history(old self, self) }
  claim every method except [send] { @line_ends == old @line_ends }
  claim every method except [add_batch] {
    if (old self).withdrew_only_rejected() { @withdrew_only_rejected() }
  }

// The receiver hasn't accepted a withdrawn statement, and has none that it could yet accept.
pub spec fn Ledger.withdrew_only_rejected(self) -> Bool {
  every reference, _ in @withdrawals { was_always_rejected(@parts, reference) }
}

// What was sent is never changed or forgotten, and nor is an acknowledgment or a withdrawal.
pub spec fn keeps_history(before: Ledger, after: Ledger) -> Bool {
  before.heading == after.heading
    and (every reference, reason in before.withdrawals {
      after.withdrawals.get(reference) == reason
    })
    and before.parts.size <= after.parts.size
    and every index, part in before.parts {
      after.parts[index].statements == part.statements
        and after.parts[index].submission == part.submission
        and after.parts[index].batch == part.batch
        and (part.acknowledgment is none or after.parts[index] == part)
    }
}

pub Ledger is Bytes { is_saved = true }

// The submission in a part's PART record.
pub fn Ledger.submission_of(self, part: Part) -> Str { part.submission else @heading.submission }

// Batches are numbered from 1.
pub fn Ledger.last_batch(self) -> Int { @parts.last()?.batch else 0 }

fn Ledger.heading_of(self, part: Part) -> Heading {
  Heading { ..@heading, submission: @submission_of(part) }
}

pub fn Ledger.has_employer(self, id: Str) -> Bool {
  @parts.any(part => part.statements.any(statement => statement.employer.id == id))
}
