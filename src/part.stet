// A part that has been handed out for sending, and what the receiver has said of it.
import ./acknowledgments { Acknowledgment }
import ./layout
import ./statements { Statement }

pub data Part {
  batch: Int,
  statements: List<Statement>,
  acknowledgment: Acknowledgment? = none,
  // This is none if the part carries the first batch's, as an earlier build's follow-ups did too.
  submission: Text? = none,
}

// A part gives only the first three. It's the ledger that knows what has been withdrawn.
pub type Standing = accepted | rejected | unacknowledged | withdrawn

spec fn accepts(answer: Acknowledgment, placed: layout.Placements, index: Int) -> Bool {
  answer.verdict != :rejected
    and 0 <= index < placed.statements.size
    and every fault in answer.faults {
      fault.position != 1
        and fault.position != placed.total
        and not placed.statements[index].depends_on(fault.position)
    }
}

// The standing of each statement in this part. It's worked out from what was sent and what was
// heard, and never stored, so it can't disagree with them.
pub fn Part.standings(self) -> List<Standing> {
  claim result.size == @statements.size and not result.has(:withdrawn)
  claim every standing in result { (standing == :unacknowledged) == (@acknowledgment is none) }
  claim if @acknowledgment is some(answer) {
    every index in 0..@statements.size {
      (result[index] == :accepted) == accepts(answer, layout.place(@statements), index)
    }
  }

  acknowledgment = @acknowledgment else return List.filled(@statements.size, :unacknowledged)
  if acknowledgment.verdict == :rejected { return List.filled(@statements.size, :rejected) }

  var faulty = Set<Int>()
  for fault in acknowledgment.faults { faulty.add(fault.position) }
  prove every fault in acknowledgment.faults { faulty.has(fault.position) }
  prove every position in faulty {
    any fault in acknowledgment.faults { fault.position == position }
  }

  placed = layout.place(@statements)
  var standings = List<Standing>()
  for index, placement in placed.statements {
    invariant standings.size == index
    invariant every done in 0..index {
      (standings[done] is :accepted | :rejected)
        and (standings[done] == :accepted) == accepts(acknowledgment, placed, done)
    }

    is_affected = placement.positions(placed.total).any(position => faulty.has(position))
    standings.push(if is_affected { :rejected } else { :accepted })
  }

  standings
}
