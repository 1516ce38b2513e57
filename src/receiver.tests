// A model of the provider's export and of the receiver, for generated tests. It works on the text
// of the files alone, and uses nothing of the program's.

pub type Amount = Decimal(2)
pub type TaxId = Int where 0 <= it <= 4  // With so few, people often share one.
pub type DetailCount = Int where 0 <= it <= 3

pub table Name | spelled: Str {
  ann          | "Ann Archer"
  zoe          | "Zoë Ng"
  cy           | "Cy"
}

pub data Person {
  name: Name,
  tax_id: TaxId,
  is_at_bolt: Bool,
  is_second_half: Bool,
  wages: i32,
  withheld: i32,
  details: DetailCount,
}

// A statement as the lines that give it its meaning: its employer, its period and its own records.
pub fn Person.lines(self, reference: Int) -> List<Text> {
  (wages, withheld) = (Amount.units(@wages), Amount.units(@withheld))
  var lines: List<Text> = [
    if @is_at_bolt { "EMPLOYER|2|Bolt Café" } else { "EMPLOYER|1|Acme" },
    if @is_second_half { "PERIOD|2026-07-01|2026-12-31" } else { "PERIOD|2026-01-01|2026-06-30" },
    "EMPLOYEE|{reference}|t{@tax_id}|{@name.spelled}|{wages}|{withheld}",
  ]
  for number in 0..@details {
    lines.push("DETAIL|D{number}|{Amount.units(@wages / 7 + number)}")
  }

  lines
}

// A filing in which every statement has headers of its own.
pub fn export(statements: [List<Text>]) -> Text {
  with_totals("FILING|F|2026", statements.flat_map(lines => lines))
}

// The part that holds these statements, with each header only where it's needed.
pub fn part_text(submission: Str, number: Int, statements: [List<Text>]) -> Text {
  var lines = List<Text>()
  for index, statement in statements {
    previous = statements.get(index - 1) else ["", ""]
    in_force = if previous[0] != statement[0] {
      0
    } else if previous[1] != statement[1] {
      1
    } else {
      2
    }

    lines.extend(statement[in_force..])
  }

  with_totals("PART|{submission}|{number}|2026", lines)
}

fn with_totals(header: Str, lines: [Text]) -> Text {
  "{header}\n{lines.map(line => "{line}\n").join("")}TOTAL|{totals(lines).join("|")}\n"
}

pub fn totals(lines: [Text]) -> List<Text> {
  count = lines.count(line => line.starts_with("EMPLOYEE|"))
  [
    "{count}",
    column(lines, "EMPLOYEE|", 4),
    column(lines, "EMPLOYEE|", 5),
    column(lines, "DETAIL|", 2),
  ]
}

fn column(lines: [Text], kind: Str, field: Int) -> Text {
  var sum: Amount = 0
  for line in lines.filter(line => line.starts_with(kind)) {
    sum += Amount.read(line.split('|').list()[field]) else panic("not an amount: {line}")
  }

  sum.text()
}

// A statement that the receiver has read, and the position of each of its lines.
pub data Received { reference: Int, lines: List<Text>, positions: List<Int> }

pub data ReceivedPart { submission: Text, lines: List<Text>, statements: List<Received> }

// Reads a part by itself, as the receiver would, and checks its totals.
pub fn receive(text: Str, number: Int) -> ReceivedPart {
  lines = text.lines().map(line => "{line}")
  submission = lines[0].split('|').list()[1]
  expect lines[0] == "PART|{submission}|{number}|2026"
  expect lines.last() == "TOTAL|{totals(lines).join("|")}"

  var statements = List<Received>(), employer: Int? = none, period: Int? = none
  for position in 2..lines.size {
    line = lines[position - 1]
    match line.split('|').list() {
      ["EMPLOYER", ..] => {
        employer = position
        period = none
      }
      ["PERIOD", ..] => period = position
      ["EMPLOYEE", reference, ..] => {
        positions: List<Int> = [
          employer else panic("no employer"),
          period else panic("no period"),
          position,
        ]
        statements.push(Received {
          reference: reference.to_int() else panic("not a reference"),
          lines: positions.map(at => lines[at - 1]),
          positions,
        })
      }
      else => {
        edit statement = statements[statements.size - 1]
        statement.lines.push(line)
        statement.positions.push(position)
      }
    }
  }

  expect not statements.is_empty()
  ReceivedPart { submission, lines, statements }
}

// What the receiver says of a part. Each error is a position and a code.
pub data Answer { errors: List<(Int, Text)>, rejects_all: Bool }

pub fn Answer.text(self, submission: Str, number: Int) -> Text {
  verdict = if @rejects_all {
    "REJECTED"
  } else if @errors.is_empty() {
    "ACCEPTED"
  } else {
    "PARTIAL"
  }

  errors = @errors.map(((position, code)) => "ERROR|{position}|{code}|see {code}\n").join("")
  "ACK|{submission}|{number}|{verdict}\n{errors}END|{@errors.size}\n"
}

// The errors that affect one of a part's statements, in the order of their records.
pub fn Answer.errors_for(self, part: ReceivedPart, statement: Received) -> List<(Int, Text)> {
  @errors
    .filter(((at, _)) => at == 1 or at == part.lines.size or statement.positions.has(at))
    .sorted()
}

pub fn Answer.rejects(self, part: ReceivedPart, statement: Received) -> Bool {
  @rejects_all or not @errors_for(part, statement).is_empty()
}
