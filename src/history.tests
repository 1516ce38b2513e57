// Takes the program through a generated history, and compares what it writes and prints with a
// model. Like the receiver's, this model uses nothing of the program's.
import server/scenarios { CommandResult, read_file, run_command, write_file }
import ./receiver { Answer, Person, Received, ReceivedPart }

pub type People = List<Person> where 1 <= it.size <= 12
pub type FirstLimit = Int where 260 <= it <= 700  // Any Person fits in the smallest.

pub type Step =
  | answer(part: u8, positions: List<u8>, rejects_all: Bool)
  | correct(edits: List<(u8, Person)>, sends_unchanged: Bool)

pub type Steps = List<Step> where it.size <= 12

// Main has to be running as a scenario.
pub fn check(people: People, limit: FirstLimit, steps: [Step]) {
  var model = Model { limit, people }
  write_file("export", receiver.export(people))
  expect run_command("split out export --limit {limit}").exit_code == 0
  model.receive_batch(numbers_below(people.size))
  model.check_status()

  for step in steps {
    match step {
      :answer(part, positions, rejects_all) => model.answer(part, positions, rejects_all)
      :correct(edits, sends_unchanged) => model.correct(edits, sends_unchanged)
    }

    model.check_status()
  }
}

// The last time that somebody's statement was sent.
data Sent { part: Int, statement: Received }

// What the provider and the receiver each know. A person's reference is their index in `people`,
// and a part's number is one more than its index.
type Model {
  limit: Int,
  people: List<Person>,
  sent: Map<Int, Sent> = Map(),
  parts: List<ReceivedPart> = [],
  files: List<Text> = [],
  answers: Map<Int, Answer> = Map(),
  batches: Int = 0,
}

fn Model.standing(self, reference: Int) -> Str {
  Sent { part, statement } = @sent[reference]
  answer = @answers.get(part) else return "unacknowledged"
  if answer.rejects(@parts[part], statement) { "rejected" } else { "accepted" }
}

// Expects the next batch to hold just these people's statements, in order.
fn Model.receive_batch(edit self, expected: [Int]) {
  var received = List<List<Text>>()
  loop {
    file = "batch-{@batches + 1}/part-{(@parts.size + 1).zero_pad(4)}.txt"
    text = read_file("out/{file}") else break
    expect text.size <= @limit
    part = receiver.receive(text, @parts.size + 1)
    for statement in part.statements {
      received.push(statement.lines)
      @sent[statement.reference] = Sent { part: @parts.size, statement }
    }

    @parts.push(part)
    @files.push(file)
  }

  expect received == expected.map(reference => @people[reference].lines(reference))
  if not received.is_empty() { @batches += 1 }
}

fn Model.answer(edit self, choice: Int, choices: [u8], rejects_all: Bool) {
  open = numbers_below(@parts.size).filter(index => not @answers.has(index))
  if open.is_empty() { return }

  index = open[choice % open.size]
  part = @parts[index]
  errors = numbers_below(min(choices.size, 3))
    .map(number => (1 + Int(choices[number]) % part.lines.size, "E{9 - number}"))
  @answers[index] = Answer { errors, rejects_all }
  write_file("answer", @answers[index].text(part.submission, index + 1))
  expect run_command("ack out answer") == CommandResult { stdout: @answer_report(index) }
}

fn Model.answer_report(self, index: Int) -> Text {
  part = @parts[index]
  rejected = part.statements.filter(statement => @answers[index].rejects(part, statement))
  "Part {index + 1}: {part.statements.size - rejected.size} accepted, {rejected.size} rejected\n"
    + rejected.map(statement => @blame(index, statement)).join("")
}

// What's printed for a rejected statement: whose it is, and under that the errors that affect it.
fn Model.blame(self, index: Int, statement: Received) -> Text {
  (part, answer, lines) = (@parts[index], @answers[index], statement.lines)
  period = "{field(lines[1], 1)} to {field(lines[1], 2)}"
  var text = "  {person(lines)}, {field(lines[0], 2)}, {period}\n"
  if answer.rejects_all { text.add("    part {index + 1} was rejected whole\n") }

  for (position, code) in answer.errors_for(part, statement) {
    line = part.lines[position - 1]
    kind = if line.starts_with("DETAIL") { "DETAIL {field(line, 1)}" } else { field(line, 0) }
    text.add("    part {index + 1}, record {position} ({kind}): {code} see {code}\n")
  }

  text
}

fn Model.correct(edit self, edits: [(u8, Person)], sends_unchanged: Bool) {
  for (choice, edited) in edits { @people[Int(choice) % @people.size] = edited }
  write_file("export", receiver.export(@people))
  flag = if sends_unchanged { " --unchanged" } else { "" }
  expect run_command("follow-up out export{flag}").exit_code == 0

  @receive_batch(numbers_below(@people.size).filter(reference => {
    @standing(reference) == "rejected"
      and (sends_unchanged
        or @people[reference].lines(reference) != @sent[reference].statement.lines)
  }))
}

fn Model.check_status(self) {
  var rejected = ""
  for index, part in @parts {
    for statement in part.statements {
      if @sent[statement.reference].part == index and @standing(statement.reference) == "rejected" {
        rejected.add(@blame(index, statement))
      }
    }
  }

  everyone = @sent.keys()
  var table = "standing statements wages withheld details\n"
  for standing in ["accepted", "rejected", "unacknowledged"] {
    table.add(@row(standing, everyone.filter(reference => @standing(reference) == standing)))
  }

  expect run_unaligned("status out") == CommandResult {
    exit_code: if everyone.all(reference => @standing(reference) == "accepted") { 0 } else { 3 },
    stdout: "Submission {@parts[0].submission}\n{section("Rejected", rejected)}{@open_parts()}"
      + table
      + @row("total", everyone),
  }
}

fn Model.row(self, title: Str, references: [Int]) -> Text {
  lines = references.flat_map(reference => @sent[reference].statement.lines)
  "{title} {receiver.totals(lines).join(" ")}\n"
}

fn Model.open_parts(self) -> Text {
  var lines = ""
  for index, part in @parts {
    if not @answers.has(index) {
      lines.add("  {@files[index]}: {counted(part.statements.size)}\n")
    }
  }

  section("Unacknowledged", lines)
}

// Runs a command, and leaves one space between the cells of its table.
fn run_unaligned(command: Str) -> CommandResult {
  var result = run_command(command), stdout = ""
  for line in result.stdout.lines() {
    stdout.add(if line.starts_with(" ") { "{line}\n" } else { "{line.words().list().join(" ")}\n" })
  }

  result.stdout = stdout
  result
}

fn section(title: Str, lines: Str) -> Text {
  if lines == "" { "" } else { "{title}:\n{lines}" }
}

fn counted(statements: Int) -> Text { statements.with_noun("statement", "statements") }
fn person(lines: [Text]) -> Text { "{field(lines[2], 3)} ({field(lines[2], 1)})" }
fn field(line: Str, index: Int) -> Text { line.split('|').list()[index] }
fn numbers_below(count: Int) -> List<Int> { List.filled_by(count, number => number) }
