// What the commands print.
import unicode
import ./dividing { Transmission }
import ./folder
import ./ledger { Ledger }
import ./statements { Statement, Totals }

// Lists the parts of the ledger's last batch.
pub fn new_batch(ledger: Ledger, parts: [Transmission]) -> Text {
  var rows: List<List<Text>> = [["part", "bytes", "statements", "wages", "withheld", "details"]]
  var totals = Totals {}
  for part in parts {
    file = folder.part_file(ledger.last_batch(), part.number)
    rows.push([file, "{part.text.size}"] + part.totals.fields())
    for statement in part.statements { totals = totals.plus(statement) }
  }

  rows.push(["total", ""] + totals.fields())
  "Submission {ledger.heading.submission}: {parts.size.with_noun("part", "parts")} to send\n"
    + unicode.format_table(rows, [:left, :right, :right, :right, :right, :right])
}

pub fn person(statement: Statement) -> Text {
  "{statement.employee.name} ({statement.employee.reference})"
}
