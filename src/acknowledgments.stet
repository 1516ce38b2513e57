// Reads the receiver's acknowledgments. A file has one or more, each about one part.
import ./lines { BadRecord, Malformed, id_field, number_field }

pub table Verdict | word: Str {
  accepted        | "ACCEPTED"  // Every statement is accepted.
  partial         | "PARTIAL"   // The statements that no error points at are accepted.
  rejected        | "REJECTED"  // No statement is accepted.
}

// `position` counts a part's records from 1, which is its PART record.
pub data Fault { position: Size, code: Text, message: Text }

// The faults are sorted, so a repeat is equal to the original in whatever order it lists them.
pub data Acknowledgment { submission: Text, part: Size, verdict: Verdict, faults: List<Fault> }

type Reader { finished: List<Acknowledgment> = [], unfinished: Acknowledgment? = none }

// A lost ERROR record would look like an acceptance, so an acknowledgment counts only if it has an
// END with the right number of errors.
pub fn parse(contents: [u8]) -> List<Acknowledgment> {
  var reader = Reader {}
  last_line = lines.each_record(contents, fields => reader.read(fields))
  if reader.unfinished is not none or reader.finished.is_empty() {
    fail Malformed { line: last_line, problem: "the file ends without an END record" }
  }

  reader.finished
}

fn Reader.read(edit self, fields: [Str]) {
  var current = @unfinished.take() else {
    @unfinished = read_header(fields)
    return
  }

  match fields {
    // The message is the rest of the line, so it may have a | in it.
    ["ERROR", position, code, _, ..] => {
      message = fields[3..].join("|")
      current.faults.push(Fault { position: number_field(position, "position"), code, message })
      @unfinished = current
    }
    ["END", count] => {
      check_faults(current, number_field(count, "number of errors"))
      current.faults.sort_by(fault => (fault.position, fault.code[..], fault.message[..]))
      @finished.push(current)
    }
    else => fail BadRecord { problem: "expected ERROR|position|code|message or END|errors" }
  }
}

fn read_header(fields: [Str]) -> Acknowledgment {
  ["ACK", submission, part, word] = fields
    else fail BadRecord { problem: "expected ACK|submission|part|verdict" }
  verdict = Verdict.all.first_where(verdict => verdict.word == word)
    else fail BadRecord { problem: "the verdict must be ACCEPTED, PARTIAL or REJECTED" }

  Acknowledgment {
    submission: id_field(submission, "submission"),
    part: number_field(part, "part"),
    verdict,
    faults: [],
  }
}

fn check_faults(acknowledgment: Acknowledgment, declared: Size) {
  count = acknowledgment.faults.size
  if count != declared {
    fail BadRecord {
      problem: "END counts {declared.with_noun("error", "errors")}, and not {count}",
    }
  }

  match acknowledgment.verdict {
    :accepted => if count > 0 {
      fail BadRecord { problem: "an ACCEPTED part can't have errors" }
    }
    :partial => if count == 0 { fail BadRecord { problem: "a PARTIAL part needs an error" } }
    :rejected => {}
  }
}
