// A model of the provider's export and of the receiver, for generated tests. It works on the text
// of the files alone, and uses nothing of the program's.

pub type Amount = Decimal(2)
pub type DetailCount = Int where 0 <= it <= 3

pub data Person { is_at_bolt: Bool, is_second_half: Bool, cents: i32, details: DetailCount }

// A statement as the lines that give it its meaning: its employer, its period and its own records.
pub fn Person.lines(self, reference: Int) -> List<Text> {
  amount = Amount.units(@cents)
  var lines: List<Text> = [
    if @is_at_bolt { "EMPLOYER|2|Bolt Café" } else { "EMPLOYER|1|Acme" },
    if @is_second_half { "PERIOD|2026-07-01|2026-12-31" } else { "PERIOD|2026-01-01|2026-06-30" },
    "EMPLOYEE|{reference}|t{reference}|Person|{amount}|0.07",
  ]
  for number in 0..@details { lines.push("DETAIL|D{number}|{amount}") }
  lines
}

pub fn export(people: [Person]) -> Text {
  var lines = List<Text>()
  for reference, person in people { lines.append(person.lines(reference)) }
  "FILING|F|2026\n{lines.map(line => "{line}\n").join("")}TOTAL|{totals(lines).join("|")}\n"
}

pub fn totals(lines: [Text]) -> List<Text> {
  count = lines.count(line => line.starts_with("EMPLOYEE|"))
  [
    "{count}",
    column(lines, "EMPLOYEE|", 4),
    column(lines, "EMPLOYEE|", 5),
    column(lines, "DETAIL|", 2),
  ]
}

fn column(lines: [Text], kind: Str, field: Int) -> Text {
  var sum: Amount = 0
  for line in lines.filter(line => line.starts_with(kind)) {
    sum += Amount.read(line.split('|').list()[field]) else panic("not an amount: {line}")
  }

  sum.text()
}

// A statement that the receiver has read, and the position of each of its lines.
pub data Received { reference: Int, lines: List<Text>, positions: List<Int> }

pub data ReceivedPart { submission: Text, records: Int, statements: List<Received> }

// Reads a part by itself, as the receiver would, and checks its totals.
pub fn receive(text: Str, number: Int) -> ReceivedPart {
  lines = text.lines().map(line => "{line}")
  submission = lines[0].split('|').list()[1]
  expect lines[0] == "PART|{submission}|{number}|2026"
  expect lines.last() == "TOTAL|{totals(lines).join("|")}"

  var statements = List<Received>(), employer: Int? = none, period: Int? = none
  for position in 2..lines.size {
    line = lines[position - 1]
    match line.split('|').list() {
      ["EMPLOYER", ..] => {
        employer = position
        period = none
      }
      ["PERIOD", ..] => period = position
      ["EMPLOYEE", reference, ..] => {
        positions: List<Int> = [
          employer else panic("no employer"),
          period else panic("no period"),
          position,
        ]
        statements.push(Received {
          reference: reference.to_int() else panic("not a reference"),
          lines: positions.map(at => lines[at - 1]),
          positions,
        })
      }
      else => {
        edit statement = statements[statements.size - 1]
        statement.lines.push(line)
        statement.positions.push(position)
      }
    }
  }

  expect not statements.is_empty()
  ReceivedPart { submission, records: lines.size, statements }
}
