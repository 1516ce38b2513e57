// Records the receiver's answers.
part of ledger

// Why an acknowledgment can't be the answer to the part that it names.
pub type Mismatch =
  | other_submission(expected: Text)
  | unknown_part
  | unknown_record(position: Int, records: Int)
  | already_answered

// It gives its part's submission, and it repeats that part's answer, or is the first and names only
// records that the part has.
spec fn Ledger.can_take(self, answer: Acknowledgment) -> Bool {
  part = @parts.get(answer.part - 1) else return false
  answer.submission == @submission_of(part) and match part.acknowledgment {
    some(earlier) => earlier == answer
    none => every fault in answer.faults {
      1 <= fault.position <= layout.records_of(part.statements).size + 2
    }
  }
}

// Records the receiver's answer to a part. The same answer may come again, but never another.
pub fn Ledger.acknowledge(edit self, acknowledgment: Acknowledgment) {
  claim succeeds == (old self).can_take(acknowledgment)
  claim if fails { @parts == old @parts }
  claim @parts.size == (old @parts).size
  claim every index, part in @parts {
    index == acknowledgment.part - 1 or part == (old @parts)[index]
  }

  claim if succeeds {
    @parts.get(acknowledgment.part - 1) is some(part)
      and acknowledgment.submission == @submission_of(part)
      and part.acknowledgment == acknowledgment
  }

  index = acknowledgment.part - 1
  part = @parts.get(index) else {
    is_ours = @parts.any(sent => @submission_of(sent) == acknowledgment.submission)
    fail if is_ours {
      Mismatch.unknown_part
    } else {
      Mismatch.other_submission(@heading.submission)
    }
  }

  expected = @submission_of(part)
  if acknowledgment.submission != expected { fail Mismatch.other_submission(expected) }
  if part.acknowledgment is some(earlier) {
    if earlier != acknowledgment { fail Mismatch.already_answered }
    return
  }

  // An error that points at nothing was meant for somebody, who would be taken as accepted.
  records = layout.place(part.statements).total
  for fault in acknowledgment.faults {
    if not (1 <= fault.position <= records) {
      fail Mismatch.unknown_record(fault.position, records)
    }
  }

  @parts[index].acknowledgment = acknowledgment
}
