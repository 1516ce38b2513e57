// Takes the program through a generated history, and compares what it writes and prints with a
// model. Like the receiver's, this model uses nothing of the program's.
import server/scenarios { CommandResult, read_file, run_command, write_file }
import ./receiver { Answer, Person, Received, ReceivedPart }

pub type People = List<Person> where 1 <= it.size <= 12
pub type FirstLimit = Int where 260 <= it <= 700  // Any Person fits in the smallest.

// Each u8 chooses among the parts, records or people that there are at the time.
pub type Reply =
  | first(part: u8, positions: List<u8>, rejects_all: Bool)  // to a part that's still open
  | repeat(part: u8)  // of an earlier answer, with its errors in reverse
  | stray(part: u8, positions: List<u8>, rejects_all: Bool)  // its part or records may not exist

pub type Replies = List<Reply> where 1 <= it.size <= 4

pub type Step =
  | answer(replies: Replies, is_one_file: Bool)
  | correct(edits: List<(u8, Person)>, sends_unchanged: Bool)

pub type Steps = List<Step> where it.size <= 12

// Main has to be running as a scenario.
pub fn check(people: People, limit: FirstLimit, steps: [Step]) {
  var model = Model { limit, people }
  write_file("export", receiver.export(people))
  expect run_command("split out export --limit {limit}").exit_code == 0
  model.receive_batch(numbers_below(people.size))
  model.check_status()

  for step in steps {
    match step {
      :answer(replies, is_one_file) => model.answer(replies, is_one_file)
      :correct(edits, sends_unchanged) => model.correct(edits, sends_unchanged)
    }

    model.check_status()
  }
}

// The last time that somebody's statement was sent.
data Sent { part: Int, statement: Received }

// What the provider and the receiver each know. A person's reference is their index in `people`,
// and a part's number is one more than its index.
type Model {
  limit: Int,
  people: List<Person>,
  sent: Map<Int, Sent> = Map(),
  parts: List<ReceivedPart> = [],
  files: List<Text> = [],
  answers: Map<Int, Answer> = Map(),
  batches: Int = 0,
}

fn Model.standing(self, reference: Int) -> Str {
  Sent { part, statement } = @sent[reference]
  answer = @answers.get(part) else return "unacknowledged"
  if answer.rejects(@parts[part], statement) { "rejected" } else { "accepted" }
}

// Expects the next batch to hold just these people's statements, in order.
fn Model.receive_batch(edit self, expected: [Int]) {
  var received = List<List<Text>>()
  loop {
    file = "batch-{@batches + 1}/part-{(@parts.size + 1).zero_pad(4)}.txt"
    text = read_file("out/{file}") else break
    expect text.size <= @limit
    part = receiver.receive(text, @parts.size + 1)
    for statement in part.statements {
      received.push(statement.lines)
      @sent[statement.reference] = Sent { part: @parts.size, statement }
    }

    @parts.push(part)
    @files.push(file)
  }

  expect received == expected.map(reference => @people[reference].lines(reference))
  if not received.is_empty() { @batches += 1 }
}

// Gives all of the replies to one `ack`, which has to record all of them or none.
fn Model.answer(edit self, replies: [Reply], is_one_file: Bool) {
  before = copy @answers
  var files = Map<Text, Text>(), report = "", refusal: Text? = none
  for number, reply in replies {
    (index, answer) = @choose_answer(reply) else continue
    file = if is_one_file { "answers" } else { "answer{number}" }
    files.get_or_insert(file, "").add(answer.text(@parts[0].submission, index + 1))
    if refusal is not none { continue }

    if @problem_with(index, answer) is some(problem) {
      refusal = "{file}: {problem}"
    } else {
      @answers[index] = answer
      report.add(@answer_report(index))
    }
  }

  if files.is_empty() { return }
  for file, contents in files { write_file(file, contents) }
  result = run_command("ack out {files.keys().join(" ")}")
  if refusal is some(message) {
    expect result == refused(message)
    @answers = before
  } else {
    expect result == CommandResult { stdout: report }
  }
}

// Returns a part's index and the answer to it, or none if no part suits this reply.
fn Model.choose_answer(self, reply: Reply) -> (Int, Answer)? {
  match reply {
    :first(choice, choices, rejects_all) => {
      index = try pick(numbers_below(@parts.size).filter(index => not @answers.has(index)), choice)
      positions = choices.map(at => 1 + Int(at) % @parts[index].lines.size)
      (index, answer_at(positions, rejects_all))
    }
    :repeat(choice) => {
      index = try pick(@answers.keys(), choice)
      (index, Answer { ..@answers[index], errors: @answers[index].errors.reversed() })
    }
    :stray(choice, choices, rejects_all) => {
      index = Int(choice) % (@parts.size + 1)
      records = @parts.get(index)?.lines.size else 0
      (index, answer_at(choices.map(at => Int(at) % (records + 2)), rejects_all))
    }
  }
}

// The codes count down, so that errors at one record aren't already in order.
fn answer_at(positions: [Int], rejects_all: Bool) -> Answer {
  errors = numbers_below(min(positions.size, 3)).map(number => (positions[number], "E{9 - number}"))
  Answer { errors, rejects_all }
}

fn Model.problem_with(self, index: Int, answer: Answer) -> Text? {
  part = @parts.get(index) else return "there is no part {index + 1}"
  if @answers.get(index) is some(earlier) {
    if earlier.rejects_all == answer.rejects_all
        and earlier.errors.sorted() == answer.errors.sorted() {
      return none
    }

    return "part {index + 1} already has a different acknowledgment"
  }

  (position, _) =
    try answer.errors.sorted().first_where(((at, _)) => at < 1 or at > part.lines.size)
  "part {index + 1} has records 1 to {part.lines.size}, and no record {position}"
}

fn Model.answer_report(self, index: Int) -> Text {
  part = @parts[index]
  rejected = part.statements.filter(statement => @answers[index].rejects(part, statement))
  "Part {index + 1}: {part.statements.size - rejected.size} accepted, {rejected.size} rejected\n"
    + rejected.map(statement => @blame(index, statement)).join("")
}

// What's printed for a rejected statement: whose it is, and under that the errors that affect it.
fn Model.blame(self, index: Int, statement: Received) -> Text {
  (part, answer, lines) = (@parts[index], @answers[index], statement.lines)
  period = "{field(lines[1], 1)} to {field(lines[1], 2)}"
  var text = "  {person(lines)}, {field(lines[0], 2)}, {period}\n"
  if answer.rejects_all { text.add("    part {index + 1} was rejected whole\n") }

  for (position, code) in answer.errors_for(part, statement) {
    line = part.lines[position - 1]
    kind = if line.starts_with("DETAIL") { "DETAIL {field(line, 1)}" } else { field(line, 0) }
    text.add("    part {index + 1}, record {position} ({kind}): {code} see {code}\n")
  }

  text
}

fn Model.correct(edit self, edits: [(u8, Person)], sends_unchanged: Bool) {
  for (choice, edited) in edits { @people[Int(choice) % @people.size] = edited }
  write_file("export", receiver.export(@people))
  flag = if sends_unchanged { " --unchanged" } else { "" }
  expect run_command("follow-up out export{flag}").exit_code == 0

  @receive_batch(numbers_below(@people.size).filter(reference => {
    @standing(reference) == "rejected"
      and (sends_unchanged
        or @people[reference].lines(reference) != @sent[reference].statement.lines)
  }))
}

fn Model.check_status(self) {
  var rejected = ""
  for index, part in @parts {
    for statement in part.statements {
      if @sent[statement.reference].part == index and @standing(statement.reference) == "rejected" {
        rejected.add(@blame(index, statement))
      }
    }
  }

  everyone = @sent.keys()
  var table = "standing statements wages withheld details\n"
  for standing in ["accepted", "rejected", "unacknowledged"] {
    table.add(@row(standing, everyone.filter(reference => @standing(reference) == standing)))
  }

  expect run_unaligned("status out") == CommandResult {
    exit_code: if everyone.all(reference => @standing(reference) == "accepted") { 0 } else { 3 },
    stdout: "Submission {@parts[0].submission}\n{section("Rejected", rejected)}{@open_parts()}"
      + table
      + @row("total", everyone),
  }
}

fn Model.row(self, title: Str, references: [Int]) -> Text {
  lines = references.flat_map(reference => @sent[reference].statement.lines)
  "{title} {receiver.totals(lines).join(" ")}\n"
}

fn Model.open_parts(self) -> Text {
  var lines = ""
  for index, part in @parts {
    if not @answers.has(index) {
      lines.add("  {@files[index]}: {counted(part.statements.size)}\n")
    }
  }

  section("Unacknowledged", lines)
}

// Runs a command, and leaves one space between the cells of its table.
fn run_unaligned(command: Str) -> CommandResult {
  var result = run_command(command), stdout = ""
  for line in result.stdout.lines() {
    stdout.add(if line.starts_with(" ") { "{line}\n" } else { "{line.words().list().join(" ")}\n" })
  }

  result.stdout = stdout
  result
}

fn refused(message: Str) -> CommandResult {
  CommandResult { exit_code: 1, stderr: "divider: {message}\n" }
}

fn pick(options: [Int], choice: u8) -> Int? {
  if options.is_empty() { none } else { options[Int(choice) % options.size] }
}

fn section(title: Str, lines: Str) -> Text {
  if lines == "" { "" } else { "{title}:\n{lines}" }
}

fn counted(statements: Int) -> Text { statements.with_noun("statement", "statements") }
fn person(lines: [Text]) -> Text { "{field(lines[2], 3)} ({field(lines[2], 1)})" }
fn field(line: Str, index: Int) -> Text { line.split('|').list()[index] }
fn numbers_below(count: Int) -> List<Int> { List.filled_by(count, number => number) }
