// What the commands print.
import printf
import unicode
import ./acknowledgments { Fault }
import ./dividing { Transmission }
import ./folder
import ./layout { Placement }
import ./ledger { Ledger }
import ./part { Part }
import ./statements { Statement, Totals }

// Lists the parts of the ledger's last batch.
pub fn new_batch(ledger: Ledger, parts: [Transmission]) -> Text {
  var rows: List<List<Text>> = [["part", "bytes", "statements", "wages", "withheld", "details"]]
  var totals = Totals {}
  for part in parts {
    file = folder.part_file(ledger.last_batch(), part.number)
    rows.push([file, "{part.text.size}"] + part.totals.fields())
    for statement in part.statements { totals = totals.plus(statement) }
  }

  rows.push(["total", ""] + totals.fields())
  "Submission {ledger.heading.submission}: {parts.size.with_noun("part", "parts")} to send\n"
    + unicode.format_table(rows, [:left, :right, :right, :right, :right, :right])
}

// Says what the receiver made of a part, and names the people that it rejected.
pub fn answer(ledger: Ledger, number: Int) -> Text {
  part = ledger.parts[number - 1]
  standings = part.standings()
  accepted = standings.count(standing => standing == :accepted)
  rejected = standings.count(standing => standing == :rejected)
  "Part {number}: {accepted} accepted, {rejected} rejected\n"
    + rejections(part, number, index => standings[index] == :rejected)
}

// Names each statement whose index is listed, with the errors that affect it.
fn rejections(part: Part, number: Int, is_listed: fn(Int) -> Bool) -> Text {
  acknowledgment = part.acknowledgment else return ""
  faults_at = acknowledgment.faults.group_by(fault => Int(fault.position))
  placed = layout.place(part.statements)
  var text = ""
  for index, statement in part.statements {
    if not is_listed(index) { continue }

    Statement { employer, period, .. } = statement
    text.add("  {person(statement)}, {employer.name}, {period.start} to {period.end}\n")
    if acknowledgment.verdict == :rejected { text.add("    part {number} was rejected whole\n") }

    placement = placed.statements[index]
    for position in placement.positions(placed.total) {
      for fault in faults_at.get(position) else continue {
        record = record_name(statement, placement, position)
        text.add("    part {number}, record {position} ({record}): {fault_text(fault)}\n")
      }
    }
  }

  text
}

// The position is one of those that affect the statement.
fn record_name(statement: Statement, placement: Placement, position: Int) -> Text {
  if position == layout.header_position { return "PART" }
  if position == placement.employer { return "EMPLOYER" }
  if position == placement.period { return "PERIOD" }
  if position == placement.first { return "EMPLOYEE" }
  if position > placement.last { return "TOTAL" }
  "DETAIL {statement.details[position - placement.first - 1].code}"
}

fn fault_text(fault: Fault) -> Text {
  printf.replace_control_chars("{fault.code} {fault.message}".trim())
}

pub fn person(statement: Statement) -> Text {
  "{statement.employee.name} ({statement.employee.reference})"
}
