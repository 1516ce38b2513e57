// What has been handed out for sending, what the receiver has said of it, and what has been given
// up on. It's the only state that the program keeps.
import bytes { Bytes }
import codec
import sha256
import ./acknowledgments { Acknowledgment }
import ./dividing { Transmission }
import ./filing { Filing }
import ./layout { Heading, LineEnds }
import ./part { Part, Standing }
import ./statements { Statement, Totals, have_distinct_references, is_copy_of }

pub type Limit = Int where it >= 1

pub type Ledger {
  pub readonly filing_id: Text,
  pub readonly heading: Heading,  // This is the first batch's.
  pub readonly limit: Limit,
  pub readonly parts: List<Part>,  // Parts are numbered from 1, across all the batches.
  // Reasons by reference, in the order withdrawn.
  pub readonly withdrawals: Map<Text, Text> = Map(),
  pub readonly line_ends: LineEnds = :lf,  // These are the last batch's.
}
  claim every method { keeps_history(old self, self) }
  claim every method except [send] { @line_ends == old @line_ends }
  claim every method except [add_batch] {
    if (old self).withdrew_only_rejected() { @withdrew_only_rejected() }
  }

// The receiver hasn't accepted a withdrawn statement, and has none that it could yet accept.
spec fn Ledger.withdrew_only_rejected(self) -> Bool {
  every reference, _ in @withdrawals { was_always_rejected(@parts, reference) }
}

// What was sent is never changed or forgotten, and nor is an acknowledgment or a withdrawal.
pub spec fn keeps_history(before: Ledger, after: Ledger) -> Bool {
  before.heading == after.heading
    and (every reference, reason in before.withdrawals {
      after.withdrawals.get(reference) == reason
    })
    and before.parts.size <= after.parts.size
    and every index, part in before.parts {
      after.parts[index].statements == part.statements
        and after.parts[index].submission == part.submission
        and after.parts[index].batch == part.batch
        and (part.acknowledgment is none or after.parts[index] == part)
    }
}

pub Ledger is Bytes { is_saved = true }

// Divides a whole filing, as the first batch. `source` is the file that it was read from.
pub fn Ledger.start(
  filing: Filing,
  source: [u8],
  limit: Limit,
  line_ends: LineEnds,
) -> (Ledger, List<Transmission>) {
  proved require have_distinct_references(filing.statements)
  claim if succeeds {
    result.1.flat_map(part => part.statements) == filing.statements
      and result.0.withdrawals.is_empty()
      and result.0.line_ends == line_ends
      and result.0.ends_with(0, result.1)
      and every part in result.1 { part.text.size <= limit }
  }

  submission = first_submission(filing.id, source, limit, line_ends)
  heading = Heading { submission, year: filing.year }
  var ledger = Ledger { filing_id: filing.id, heading, limit, parts: [], line_ends }
  batch = ledger.add_batch(filing.statements, none, limit, line_ends)
  (ledger, batch)
}

// A position only means something in the division that it came from. With this stamp, an
// acknowledgment can't be applied to another draft of the filing, or to one with another limit or
// other line ends.
fn first_submission(filing_id: Str, source: [u8], limit: Limit, line_ends: LineEnds) -> Text {
  var hash = sha256.Sha256.new()
  hash.add("{limit}{line_ends.text}")
  hash.add(source)
  stamped(filing_id, hash)
}

// A ledger that's restored from a backup uses its part numbers again, so a follow-up is stamped
// with what its parts say. Every stamp is as long as the first, and so the parts divide in the same
// way.
fn Ledger.next_submission(
  self,
  statements: [Statement],
  limit: Limit,
  line_ends: LineEnds,
) -> Text {
  var hash = sha256.Sha256.new()
  for part in dividing.divide(statements, @heading, @parts.size + 1, limit, line_ends) {
    hash.add(part.text)
  }

  stamped(@filing_id, hash)
}

fn stamped(filing_id: Str, hash: sha256.Sha256) -> Text {
  "{filing_id}-{codec.hex(hash.digest()[..4])}"
}

// The submission in a part's PART record.
pub fn Ledger.submission_of(self, part: Part) -> Str { part.submission else @heading.submission }

// Batches are numbered from 1.
pub fn Ledger.last_batch(self) -> Int { @parts.last()?.batch else 0 }

// The parts after the first `earlier` are these, under the numbers and the submission that their
// PART records give, with the ledger's line ends, and none is acknowledged.
pub spec fn Ledger.ends_with(self, earlier: Int, batch: [Transmission]) -> Bool {
  earlier >= 0 and @parts.size == earlier + batch.size and every index, sent in batch {
    sent.number == earlier + index + 1
      and carries(sent, @heading_of(@parts[earlier + index]), @line_ends)
      and @parts[earlier + index].statements == sent.statements
      and @parts[earlier + index].acknowledgment is none
  }
}

fn Ledger.heading_of(self, part: Part) -> Heading {
  Heading { ..@heading, submission: @submission_of(part) }
}

// These are the bytes of the part at this index, if that's in the last batch.
pub spec fn Ledger.has_bytes(self, index: Int, contents: [u8]) -> Bool {
  opaque
  part = @parts.get(index) else return false
  totals = Totals.of(part.statements)
  contents == layout.part_bytes(@heading_of(part), index + 1, part.statements, totals, @line_ends)
}

// The text of the part at this index. It has to be in the last batch, whose line ends are known.
pub fn Ledger.part_text(self, index: Int) -> Text {
  require @parts.get(index)?.batch == @last_batch()
  claim @has_bytes(index, result.bytes)

  layout.part_text(@heading_of(@parts[index]), index + 1, @parts[index].statements, @line_ends)
}

spec fn carries(sent: Transmission, heading: Heading, line_ends: LineEnds) -> Bool {
  opaque
  sent.is_written_with(heading, line_ends)
}

// Each time that a statement with this reference was sent, the receiver rejected it. That's also
// true of a new reference.
pub spec fn was_always_rejected(parts: [Part], reference: Str) -> Bool {
  every part in parts {
    every index, statement in part.statements {
      statement.employee.reference != reference or part.standings().get(index) == :rejected
    }
  }
}

// The receiver has accepted a statement with this reference.
pub spec fn was_accepted(parts: [Part], reference: Str) -> Bool {
  any part in parts {
    any index, statement in part.statements {
      statement.employee.reference == reference and part.standings().get(index) == :accepted
    }
  }
}

// Under some reference, the receiver has accepted this statement or may yet accept it.
pub spec fn Ledger.is_with_receiver(self, statement: Statement) -> Bool {
  any _, sending in @current() {
    (sending.standing is :accepted | :unacknowledged)
      and is_copy_of(@parts.get(sending.part)?.statements.get(sending.index), statement)
  }
}

// Divides corrected or added statements, as a new batch. Its limit and its line ends are kept for
// later ones.
pub fn Ledger.send(
  edit self,
  statements: [Statement],
  limit: Limit,
  line_ends: LineEnds,
) -> List<Transmission> {
  proved require have_distinct_references(statements)
  proved require every statement in statements {
    was_always_rejected(@parts, statement.employee.reference)
      and not @withdrawals.has(statement.employee.reference)
      and not @is_with_receiver(statement)
  }

  claim if succeeds {
    result.flat_map(part => part.statements) == statements
      and @line_ends == line_ends
      and @ends_with((old @parts).size, result)
      and every part in result { part.text.size <= limit }
  }

  claim if fails { @line_ends == old @line_ends }

  batch = @add_batch(statements, @next_submission(statements, limit, line_ends), limit, line_ends)
  @limit = limit
  @line_ends = line_ends
  batch
}

fn Ledger.add_batch(
  edit self,
  statements: [Statement],
  submission: Text?,
  limit: Limit,
  line_ends: LineEnds,
) -> List<Transmission> {
  heading = Heading { ..@heading, submission: submission else @heading.submission }
  transmissions = dividing.divide(statements, heading, @parts.size + 1, limit, line_ends)
  batch = @last_batch() + 1
  for transmission in transmissions {
    @parts.push(Part { batch, statements: transmission.statements, submission })
  }

  transmissions
}

// Why an acknowledgment can't be the answer to the part that it names.
pub type Mismatch =
  | other_submission(expected: Text)
  | unknown_part
  | unknown_record(position: Int, records: Int)
  | already_answered

// It gives its part's submission, and it repeats that part's answer, or is the first and names only
// records that the part has.
spec fn Ledger.can_take(self, answer: Acknowledgment) -> Bool {
  part = @parts.get(answer.part - 1) else return false
  answer.submission == @submission_of(part) and match part.acknowledgment {
    some(earlier) => earlier == answer
    none => every fault in answer.faults {
      1 <= fault.position <= layout.records_of(part.statements).size + 2
    }
  }
}

// Records the receiver's answer to a part. The same answer may come again, but never another.
pub fn Ledger.acknowledge(edit self, acknowledgment: Acknowledgment) {
  claim succeeds == (old self).can_take(acknowledgment)
  claim if fails { @parts == old @parts }
  claim @parts.size == (old @parts).size
  claim every index, part in @parts {
    index == acknowledgment.part - 1 or part == (old @parts)[index]
  }

  claim if succeeds {
    @parts.get(acknowledgment.part - 1) is some(part)
      and acknowledgment.submission == @submission_of(part)
      and part.acknowledgment == acknowledgment
  }

  index = acknowledgment.part - 1
  part = @parts.get(index) else {
    is_ours = @parts.any(sent => @submission_of(sent) == acknowledgment.submission)
    fail if is_ours {
      Mismatch.unknown_part
    } else {
      Mismatch.other_submission(@heading.submission)
    }
  }

  expected = @submission_of(part)
  if acknowledgment.submission != expected { fail Mismatch.other_submission(expected) }
  if part.acknowledgment is some(earlier) {
    if earlier != acknowledgment { fail Mismatch.already_answered }
    return
  }

  // An error that points at nothing was meant for somebody, who would be taken as accepted.
  records = layout.place(part.statements).total
  for fault in acknowledgment.faults {
    if not (1 <= fault.position <= records) {
      fail Mismatch.unknown_record(fault.position, records)
    }
  }

  @parts[index].acknowledgment = acknowledgment
}

// Why a reference can't be withdrawn.
pub table Obstacle | message: Str {
  unknown          | "the filing has no statement with this reference"
  accepted         | "it was accepted"
  unacknowledged   | "its part hasn't been acknowledged"
}

pub data NotRejected { reference: Text, obstacle: Obstacle }

// Gives up on all of these statements, or on none. One that's withdrawn already keeps its reason.
pub fn Ledger.withdraw(edit self, references: [Text], reason: Str) {
  claim succeeds == every reference in references {
    (old self).current().get(reference)?.standing is some(:rejected | :withdrawn)
  }

  claim @parts == old @parts
  claim if fails { identical(@withdrawals, old @withdrawals) }
  claim if succeeds {
    every reference: Text {
      if references.has(reference) and not (old @withdrawals).has(reference) {
        @withdrawals.get(reference) == reason and was_always_rejected(@parts, reference)
      } else {
        @withdrawals.get(reference) == (old @withdrawals).get(reference)
      }
    }
  }

  current = @current()
  for reference in references {
    sending = current.get(reference) else fail NotRejected { reference, obstacle: :unknown }
    match sending.standing {
      :accepted => fail NotRejected { reference, obstacle: :accepted }
      :unacknowledged => fail NotRejected { reference, obstacle: :unacknowledged }
      :rejected | :withdrawn => {}
    }
  }

  for index, reference in references {
    invariant every other: Text {
      @withdrawals.get(other)
        == if references[..index].has(other) and not (old @withdrawals).has(other) {
          reason
        } else {
          (old @withdrawals).get(other)
        }
    }

    if not @withdrawals.has(reference) { @withdrawals[reference] = reason }
  }
}

// One time that a statement was sent, as indexes into the ledger's parts and that part's
// statements.
pub data Sending { part: Size, index: Size, standing: Standing }

spec fn is_place_of(parts: [Part], sending: Sending, reference: Str) -> Bool {
  sending.part < parts.size
    and sending.index < parts[sending.part].statements.size
    and parts[sending.part].statements[sending.index].employee.reference == reference
}

spec fn is_sending_of(parts: [Part], sending: Sending, reference: Str) -> Bool {
  is_place_of(parts, sending, reference)
    and parts[sending.part].standings()[sending.index] == sending.standing
}

// The statement at these indexes has a sending in `current`. If that was rejected then so was this
// one, which came no later.
spec fn is_covered(parts: [Part], current: Map<Text, Sending>, part: Int, index: Int) -> Bool {
  sent = parts.get(part) else return false
  statement = sent.statements.get(index) else return false
  sending = current.get(statement.employee.reference) else return false
  sending.standing != :rejected
    or (sent.standings()[index] == :rejected
      and (part < sending.part or (part == sending.part and index <= sending.index)))
}

// The sending that counts for each reference, in the order first sent, and where it stands today.
pub fn Ledger.current(self) -> Map<Text, Sending> {
  claim every reference, sending in result { is_place_of(@parts, sending, reference) }
  claim every part in @parts {
    every statement in part.statements { result.has(statement.employee.reference) }
  }

  claim every reference, _ in @withdrawals { result.has(reference) }
  claim every reference, sending in result {
    (sending.standing == :withdrawn) == @withdrawals.has(reference)
  }

  claim every reference, sending in result {
    sending.standing == :withdrawn
      or (sending.standing == :rejected) == was_always_rejected(@parts, reference)
  }

  claim every reference, sending in result {
    sending.standing != :accepted or was_accepted(@parts, reference)
  }

  claim every _, sending in result {
    sending.standing != :unacknowledged or @parts[sending.part].acknowledgment is none
  }

  claim every part_index, part in @parts {
    every index in 0..part.statements.size { is_covered(@parts, result, part_index, index) }
  }

  var current = @last_sendings()
  spec answered = current
  for reference, _ in @withdrawals {
    invariant every known, _ in answered { current.has(known) }
    invariant every done, _ in @withdrawals { _rest.has(done) or current.has(done) }
    invariant every known, sending in current {
      answered.get(known) is some(was)
        and sending
          == if @withdrawals.has(known) and not _rest.has(known) {
            Sending { ..was, standing: :withdrawn }
          } else {
            was
          }
    }

    current[reference].standing = :withdrawn
  }

  current
}

// Where the receiver has left each reference. A later sending takes the place only of a rejected
// one.
fn Ledger.last_sendings(self) -> Map<Text, Sending> {
  claim every reference, sending in result { is_sending_of(@parts, sending, reference) }
  claim every _, sending in result { sending.standing != :withdrawn }
  claim every part in @parts {
    every statement in part.statements { result.has(statement.employee.reference) }
  }

  claim every reference, sending in result {
    (sending.standing == :rejected) == was_always_rejected(@parts, reference)
  }

  claim every reference, sending in result {
    sending.standing != :accepted or was_accepted(@parts, reference)
  }

  claim every _, sending in result {
    sending.standing != :unacknowledged or @parts[sending.part].acknowledgment is none
  }

  // A correction is compared with the latest statement that was rejected.
  claim every part_index, part in @parts {
    every index in 0..part.statements.size { is_covered(@parts, result, part_index, index) }
  }

  var current = Map<Text, Sending>()
  for part_index, part in @parts {
    invariant every done in 0..part_index {
      every index in 0..@parts[done].statements.size { is_covered(@parts, current, done, index) }
    }

    for index, standing in part.standings() {
      reference = part.statements[index].employee.reference
      if current.get(reference) is some(earlier) and earlier.standing != :rejected { continue }
      current[reference] = Sending { part: part_index, index, standing }
    }
  }

  current
}

// How each reference came into the folder, with the filing or by `add`.
pub fn Ledger.first_sendings(self) -> Map<Text, Sending> {
  claim every reference, sending in result { is_sending_of(@parts, sending, reference) }
  claim every part_index, part in @parts {
    every statement in part.statements {
      result.get(statement.employee.reference) is some(first) and first.part <= part_index
    }
  }

  var first = Map<Text, Sending>()
  for part_index, part in @parts {
    for index, standing in part.standings() {
      reference = part.statements[index].employee.reference
      _ = first.get_or_insert(reference, Sending { part: part_index, index, standing })
    }
  }

  first
}

// The statement that these sendings have for this reference, if they have one.
pub spec fn on_file(ledger: Ledger, sendings: Map<Text, Sending>, reference: Str) -> Statement? {
  sending = sendings.get(reference) else return none
  part = ledger.parts.get(sending.part) else return none
  part.statements.get(sending.index)
}

pub fn Ledger.has_employer(self, id: Str) -> Bool {
  @parts.any(part => part.statements.any(statement => statement.employer.id == id))
}

pub fn Ledger.statement(self, sending: Sending) -> read Statement {
  @parts[sending.part].statements[sending.index]
}
