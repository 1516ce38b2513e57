// What the commands print.
import printf
import unicode
import ./acknowledgments { Fault }
import ./dividing { Transmission }
import ./folder
import ./layout { Placement }
import ./ledger { Ledger, Sending }
import ./part { Part }
import ./reconciliation { Reconciliation }
import ./selection { Omission }
import ./statements { Statement, Totals }
import ./tally { Rows, Tally }

// Lists the parts of the ledger's last batch.
pub fn new_batch(ledger: Ledger, parts: [Transmission]) -> Text {
  var rows: List<List<Text>> = [["part", "bytes", "statements", "wages", "withheld", "details"]]
  var totals = Totals {}
  for part in parts {
    file = folder.part_file(ledger.last_batch(), part.number)
    rows.push([file, "{part.text.size}"] + part.totals.fields())
    for statement in part.statements { totals = totals.plus(statement) }
  }

  rows.push(["total", ""] + totals.fields())
  submission = ledger.submission_of(ledger.parts[ledger.parts.size - 1])
  "Submission {submission}: {parts.size.with_noun("part", "parts")} to send\n"
    + unicode.format_table(rows, [:left, :right, :right, :right, :right, :right])
}

// An interrupted run may have made a batch without saying so, so this lists the open parts.
pub fn no_batch(ledger: Ledger) -> Text { "No new parts\n" + unacknowledged_parts(ledger) }

// Says what a batch has left out, and how much still needs a follow-up.
pub fn left_out(ledger: Ledger, omitted: [(Statement, Omission)]) -> Text {
  lines = omitted.map(((statement, why)) => "  {person(statement)}: {why.message()}\n")
  section("Left out", lines.join("")) + still_rejected(ledger.current())
}

// Lists these withdrawn references once each, and says how much still needs a follow-up.
pub fn withdrawal(ledger: Ledger, references: [Text]) -> Text {
  current = ledger.current()
  withdrawn(ledger, current, Set.of(references).keys()) + still_rejected(current)
}

fn withdrawn(ledger: Ledger, current: Map<Text, Sending>, references: [Text]) -> Text {
  lines = references.map(reference => {
    "  {person(ledger.statement(current[reference]))}: {ledger.withdrawals[reference]}\n"
  })

  section("Withdrawn", lines.join(""))
}

fn still_rejected(current: Map<Text, Sending>) -> Text {
  rejected = current.count((_, sending) => sending.standing == :rejected)
  "Still rejected: {rejected.with_noun("statement", "statements")}\n"
}

// Says what the receiver made of a part, and names the people that it rejected.
pub fn answer(ledger: Ledger, number: Int) -> Text {
  part = ledger.parts[number - 1]
  standings = part.standings()
  accepted = standings.count(standing => standing == :accepted)
  rejected = standings.count(standing => standing == :rejected)
  "Part {number}: {accepted} accepted, {rejected} rejected\n"
    + rejections(part, number, index => standings[index] == :rejected)
}

// Lists what's still open and what was withdrawn, and divides the filing's totals by standing.
pub fn status(ledger: Ledger, tally: Tally) -> Text {
  var rejected = ""
  for part_index, part in ledger.parts {
    rejected.add(rejections(part, part_index + 1, index => {
      tally.current.get(part.statements[index].employee.reference)
        == Sending { part: part_index, index, standing: :rejected }
    }))
  }

  "Submission {ledger.heading.submission}\n"
    + section("Rejected", rejected)
    + unacknowledged_parts(ledger)
    + withdrawn(ledger, tally.current, ledger.withdrawals.keys())
    + totals_by_standing(tally.rows)
}

// Lists each change between the source's totals and today's.
pub fn changes(ledger: Ledger, reconciled: Reconciliation) -> Text {
  var rows: List<List<Text>> = [
    ["change", "statements", "wages", "withheld", "details"],
    ["source"] + reconciled.source.fields(),
  ]
  for change in reconciled.changes {
    rows.push(
      ["{change.kind.name} {person(ledger.statement(change.last))}"] + change.totals.fields()
    )
  }

  rows.push(["total"] + reconciled.total.fields())
  "Submission {ledger.heading.submission}\n"
    + unicode.format_table(rows, [:left, :right, :right, :right, :right])
}

fn unacknowledged_parts(ledger: Ledger) -> Text {
  var lines = ""
  for index, part in ledger.parts {
    if part.acknowledgment is not none { continue }

    count = part.statements.size.with_noun("statement", "statements")
    lines.add("  {folder.part_file(part.batch, index + 1)}: {count}\n")
  }

  section("Unacknowledged", lines)
}

fn totals_by_standing(totals: Rows) -> Text {
  rows: List<List<Text>> = [
    ["standing", "statements", "wages", "withheld", "details"],
    ["accepted"] + totals.accepted.fields(),
    ["rejected"] + totals.rejected.fields(),
    ["unacknowledged"] + totals.unacknowledged.fields(),
    ["total"] + totals.all.fields(),
  ]
  unicode.format_table(rows, [:left, :right, :right, :right, :right])
}

fn section(title: Str, lines: Str) -> Text {
  if lines.is_empty() { "" } else { "{title}:\n{lines}" }
}

// Names each statement whose index is listed, with the errors that affect it.
fn rejections(part: Part, number: Int, is_listed: fn(Int) -> Bool) -> Text {
  acknowledgment = part.acknowledgment else return ""
  faults_at = acknowledgment.faults.group_by(fault => Int(fault.position))
  placed = layout.place(part.statements)
  var text = ""
  for index, statement in part.statements {
    if not is_listed(index) { continue }

    Statement { employer, period, .. } = statement
    text.add("  {person(statement)}, {employer.name}, {period.start} to {period.end}\n")
    if acknowledgment.verdict == :rejected { text.add("    part {number} was rejected whole\n") }

    placement = placed.statements[index]
    for position in placement.positions(placed.total) {
      for fault in faults_at.get(position) else continue {
        record = record_name(statement, placement, position)
        text.add("    part {number}, record {position} ({record}): {fault_text(fault)}\n")
      }
    }
  }

  text
}

// The position is one of those that affect the statement.
fn record_name(statement: Statement, placement: Placement, position: Int) -> Text {
  if position == layout.header_position { return "PART" }
  if position == placement.employer { return "EMPLOYER" }
  if position == placement.period { return "PERIOD" }
  if position == placement.first { return "EMPLOYEE" }
  if position > placement.last { return "TOTAL" }
  "DETAIL {statement.details[position - placement.first - 1].code}"
}

fn fault_text(fault: Fault) -> Text {
  printf.replace_control_chars("{fault.code} {fault.message}".trim())
}

pub fn person(statement: Statement) -> Text {
  "{statement.employee.name} ({statement.employee.reference})"
}
