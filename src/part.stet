// A part that has been handed out for sending, and what the receiver has said of it.
import ./acknowledgments { Acknowledgment }
import ./layout
import ./statements { Statement }

pub data Part { batch: Int, statements: List<Statement>, acknowledgment: Acknowledgment? = none }

pub type Standing = accepted | rejected | unacknowledged

// The standing of each statement in this part. It's worked out from what was sent and what was
// heard, and never stored, so it can't disagree with them.
pub fn Part.standings(self) -> List<Standing> {
  acknowledgment = @acknowledgment else return List.filled(@statements.size, :unacknowledged)
  if acknowledgment.verdict == :rejected { return List.filled(@statements.size, :rejected) }

  var faulty = Set<Int>()
  for fault in acknowledgment.faults { faulty.add(fault.position) }

  placed = layout.place(@statements)
  var standings = List<Standing>()
  for placement in placed.statements {
    is_affected = placement.positions(placed.total).any(position => faulty.has(position))
    standings.push(if is_affected { :rejected } else { :accepted })
  }

  standings
}
