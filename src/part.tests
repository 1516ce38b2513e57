import ./acknowledgments { Fault, Verdict }
import ./samples { bolt, sample, second_half }

// The records are 1 PART, 2 Acme, 3 first half, 4 Ann, 5 and 6 her details, 7 Ben, 8 second half,
// 9 Cy, 10 Bolt, 11 second half, 12 Di, 13 Acme, 14 first half, 15 Ed, 16 his detail and 17 TOTAL.
fn unacknowledged() -> Part {
  statements: List<Statement> = [
    sample("Ann", details: 2),
    sample("Ben"),
    sample("Cy", period: second_half()),
    sample("Di", bolt(), second_half()),
    sample("Ed", details: 1),
  ]
  Part { batch: 1, statements }
}

fn answered(verdict: Verdict, positions: [Size]) -> Part {
  faults = positions.map(position => Fault { position, code: "E1", message: "wrong" })
  acknowledgment = Acknowledgment { submission: "F1", part: 1, verdict, faults }
  Part { ..unacknowledged(), acknowledgment }
}

fn Part.names(self, wanted: Standing) -> Text {
  var names = List<Text>()
  for index, standing in @standings() {
    if standing == wanted { names.push(@statements[index].employee.name) }
  }

  names.join(" ")
}

const everyone = "Ann Ben Cy Di Ed"

table affected_by(position: Int) -> Str {
  2       => "Ann Ben Cy"
  3       => "Ann Ben"
  4..=6   => "Ann"
  7       => "Ben"
  8..=9   => "Cy"
  10..=12 => "Di"
  13..=16 => "Ed"
  else    => everyone
}

test "an error rejects the statements that depend on its record" {
  position = each(1..18)
  expect answered(:partial, [Size(position)]).names(:rejected) == affected_by(position)
}

test "several errors may be in any order, and at the same record" {
  part = answered(:partial, [16, 5, 16, 6])
  expect part.names(:rejected) == "Ann Ed" and part.names(:accepted) == "Ben Cy Di"
}

expect layout.place(unacknowledged().statements).total == 17
expect unacknowledged().names(:unacknowledged) == everyone
expect answered(:accepted, []).names(:accepted) == everyone
expect answered(:rejected, []).names(:rejected) == everyone
expect answered(:rejected, [7]).names(:rejected) == everyone
