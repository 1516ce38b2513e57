// Takes the program through a generated history, and compares what it writes and prints with a
// model. Like the receiver's, this model uses nothing of the program's.
import codec
import sha256
import server/scenarios { CommandResult, read_file, run_command, write_file }
import ./end_to_end/helpers { refused, unpublish }
import ./receiver { Amount, Answer, Person, Received, ReceivedPart }

pub type People = List<Person> where 1 <= it.size <= 12
pub type Twins = List<u8> where it.size <= 3  // Each chooses somebody whom the filing has again.
pub type FirstLimit = Int where 260 <= it <= 700  // Any Person fits in the smallest.
pub type NewLimit = Int where 130 <= it <= 500  // Most don't fit in the smallest.

// A value of --line-ends.
pub table Ending | spelled: Str {
  lf             | "\n"
  crlf           | "\r\n"
}

// Each u8 chooses among the parts, records or people that there are at the time.
pub type Reply =
  | first(part: u8, positions: List<u8>, rejects_all: Bool)  // to a part that's still open
  | repeat(part: u8)  // of an earlier answer, with its errors in reverse
  | stray(part: u8, positions: List<u8>, rejects_all: Bool)  // its part or records may not exist
  | mislabeled(part: u8, other: u8)  // an acceptance under the submission of any part

pub type Replies = List<Reply> where 1 <= it.size <= 4

// A change to the provider's records.
pub type Edit =
  | wages(who: u8, cents: i32)
  | withheld_for_all(cents: i32)
  | everything(who: u8, Person)
  | renumber(who: u8, other: u8)  // The two exchange references.

// The file holds everybody, or `only` these people in this order, of whom one may be a stranger.
pub data FollowUp {
  edits: List<Edit>,
  only: List<u8>?,
  options: BatchOptions,
  sends_unchanged: Bool,
}

// A run that's interrupted has saved the ledger, and leaves its batch for the next command to
// finish.
pub data BatchOptions { limit: NewLimit?, ending: Ending?, is_interrupted: Bool }

// The file is as for a follow-up, once the newcomers have joined the provider's records.
pub data Addition {
  newcomers: Newcomers,
  edits: List<Edit>,
  only: List<u8>?,
  options: BatchOptions,
}

pub type Newcomers = List<Person> where it.size <= 3

// Each u8 chooses among the rejected and withdrawn people. `anybody` may be accepted, or a
// stranger.
pub data Withdrawal { chosen: Choices, anybody: u8?, reason: u8 }
pub type Choices = List<u8> where 1 <= it.size <= 3

pub type Step =
  | answer(replies: Replies, is_one_file: Bool)
  | correct(FollowUp)
  | add(Addition)
  | withdraw(Withdrawal)

// Everything is checked after each step, so a long history tests the shorter ones too.
pub type Steps = List<Step> where 12 <= it.size <= 24

// Main has to be running as a scenario.
pub fn check(drawn: People, twins: Twins, limit: FirstLimit, ending: Ending?, steps: [Step]) {
  people = drawn + twins.map(choice => drawn[Int(choice) % drawn.size])
  statements = numbers_below(people.size).map(reference => people[reference].lines(reference))
  write_file("export", receiver.export(statements))
  result = run_unaligned("split out export --limit {limit}{ending_option(ending)}")
  submission = result.stdout.first_bytes("Submission F-12345678".size).trim_prefix("Submission ")
  var model = Model { submission, limit, ending: ending else :lf, people }
  report = model.receive_batch(model.divide(statements, limit, model.ending))
  expect result == CommandResult { stdout: report }
  model.check_reports(statements)

  for step in steps {
    match step {
      :answer(replies, is_one_file) => model.answer(replies, is_one_file)
      :correct(follow_up) => model.correct(follow_up)
      :add(addition) => model.add(addition)
      :withdraw(withdrawal) => model.withdraw(withdrawal)
    }

    model.check_reports(statements)
    model.check_parts_unchanged()
  }
}

// The last time that somebody's statement was sent.
data Sent { part: Int, statement: Received }

// What the provider and the receiver each know. A person's reference is their index in `people`,
// and a part's number is one more than its index.
type Model {
  submission: Text,  // This is the first batch's.
  limit: Int,
  ending: Ending,
  people: List<Person>,
  filed: Map<Int, List<Text>> = Map(),  // Each statement as it was first sent.
  sent: Map<Int, Sent> = Map(),
  parts: List<ReceivedPart> = [],
  files: List<Text> = [],
  texts: List<Text> = [],  // What each of those files was written with.
  answers: Map<Int, Answer> = Map(),
  batches: Int = 0,
  reasons: Map<Int, Text> = Map(),
}

fn Model.standing(self, reference: Int) -> Str {
  Sent { part, statement } = @sent.get(reference) else return "unknown"
  if @reasons.has(reference) { return "withdrawn" }

  answer = @answers.get(part) else return "unacknowledged"
  if answer.rejects(@parts[part], statement) { "rejected" } else { "accepted" }
}

fn Model.is_with_receiver(self, reference: Int) -> Bool {
  @standing(reference) is "accepted" | "unacknowledged"
}

// Why the program should refuse a command. It may give any one of these messages.
data Refusal { messages: List<Text> }

// The texts of the next batch's parts. Each takes statements until the next one doesn't fit.
fn Model.divide(self, statements: [List<Text>], limit: Int, ending: Ending) -> List<Text> {
  var texts = List<Text>(), start = 0
  for index, statement in statements {
    grown = receiver.part_text(@submission, @parts.size + texts.size, statements[start..index + 1])
      .replace("\n", ending.spelled)
    if index > 0 and grown.size <= limit {
      texts[texts.size - 1] = grown
      continue
    }

    alone = receiver.part_text(@submission, @parts.size + texts.size + 1, [statement])
      .replace("\n", ending.spelled)
    if alone.size > limit {
      needs = "needs a part of {alone.size} bytes, and the limit is {limit}"
      fail Refusal { messages: ["the statement of {person(statement)} {needs}"] }
    }

    texts.push(alone)
    start = index
  }

  texts
}

// Gives a follow-up's parts a submission of their own, from how they read under the first batch's.
fn Model.restamped(self, texts: [Text]) -> List<Text> {
  stamp = codec.hex(sha256.sha256(texts.join(""))).first_bytes(8)
  texts.map(text => text.replace("PART|{@submission}|", "PART|F-{stamp}|"))
}

// Expects the next batch to be just these parts, and returns what should be printed about it.
fn Model.receive_batch(edit self, texts: [Text]) -> Text {
  var rows = "", all_lines = List<Text>()
  for text in texts {
    expect read_file("out/{@next_file()}") == text
    part = receiver.receive(text, @parts.size + 1)
    for statement in part.statements {
      _ = @filed.get_or_insert(statement.reference, statement.lines)
      @sent[statement.reference] = Sent { part: @parts.size, statement }
    }

    rows.add("{@next_file()} {text.size} {receiver.totals(part.lines).join(" ")}\n")
    all_lines.extend(part.lines)
    @files.push(@next_file())
    @texts.push(text)
    @parts.push(part)
  }

  expect read_file("out/{@next_file()}") is none
  if texts.is_empty() { return "No new parts\n{@open_parts()}" }

  @batches += 1
  "Submission {field(texts[0], 1)}: {texts.size.with_noun("part", "parts")} to send\n"
    + "part bytes statements wages withheld details\n"
    + "{rows}total {receiver.totals(all_lines).join(" ")}\n"
}

// The harm that must never happen, whatever the rules for a follow-up say: the receiver gets a
// statement that it has accepted or may yet accept, under its old reference or another.
fn Model.check_not_resent(self, statement: [Text]) {
  expect @standing(reference_of(statement)) is "rejected" | "unknown"
  for reference, sent in @sent {
    if @is_with_receiver(reference) { expect content(sent.statement.lines) != content(statement) }
  }
}

fn Model.check_parts_unchanged(self) {
  for index, file in @files { expect read_file("out/{file}") == @texts[index] }
}

fn Model.next_file(self) -> Text {
  "batch-{@batches + 1}/part-{(@parts.size + 1).zero_pad(4)}.txt"
}

// Gives all of the replies to one `ack`, which has to record all of them or none.
fn Model.answer(edit self, replies: [Reply], is_one_file: Bool) {
  before = copy @answers
  var files = Map<Text, Text>(), report = "", refusal: Text? = none
  for number, reply in replies {
    (index, answer) = @choose_answer(reply) else continue
    file = if is_one_file { "answers" } else { "answer{number}" }
    submission = @submission_in(reply, index)
    files.get_or_insert(file, "").add(answer.text(submission, index + 1))
    if refusal is not none { continue }

    if @problem_with(index, submission, answer) is some(problem) {
      refusal = "{file}: {problem}"
    } else {
      @answers[index] = answer
      report.add(@answer_report(index))
    }
  }

  if files.is_empty() { return }
  for file, contents in files { write_file(file, contents) }
  result = run_command("ack out {files.keys().join(" ")}")
  if refusal is some(message) {
    expect result == refused(message)
    @answers = before
  } else {
    expect result == CommandResult { stdout: report }
  }
}

// Returns a part's index and the answer to it, or none if no part suits this reply.
fn Model.choose_answer(self, reply: Reply) -> (Int, Answer)? {
  match reply {
    :first(choice, choices, rejects_all) => {
      index = try pick(numbers_below(@parts.size).filter(index => not @answers.has(index)), choice)
      positions = choices.map(at => 1 + Int(at) % @parts[index].lines.size)
      (index, answer_at(positions, rejects_all))
    }
    :repeat(choice) => {
      index = try pick(@answers.keys(), choice)
      (index, Answer { ..@answers[index], errors: @answers[index].errors.reversed() })
    }
    :stray(choice, choices, rejects_all) => {
      index = Int(choice) % (@parts.size + 1)
      records = @parts.get(index)?.lines.size else 0
      (index, answer_at(choices.map(at => Int(at) % (records + 2)), rejects_all))
    }
    :mislabeled(choice, _) => (Int(choice) % (@parts.size + 1), answer_at([], false))
  }
}

// The submission that a reply gives for the part at this index.
fn Model.submission_in(self, reply: Reply, index: Int) -> Text {
  if reply is :mislabeled(_, other) { return @parts[Int(other) % @parts.size].submission }
  @parts.get(index)?.submission else @submission
}

// The codes count down, so that errors at one record aren't already in order.
fn answer_at(positions: [Int], rejects_all: Bool) -> Answer {
  errors = numbers_below(min(positions.size, 3)).map(number => (positions[number], "E{9 - number}"))
  Answer { errors, rejects_all }
}

fn Model.problem_with(self, index: Int, submission: Str, answer: Answer) -> Text? {
  part = @parts.get(index) else return "there is no part {index + 1}"
  if submission != part.submission { return "it answers {submission}, and not {part.submission}" }
  if @answers.get(index) is some(earlier) {
    if earlier.rejects_all == answer.rejects_all
        and earlier.errors.sorted() == answer.errors.sorted() {
      return none
    }

    return "part {index + 1} already has a different acknowledgment"
  }

  (position, _) =
    try answer.errors.sorted().first_where(((at, _)) => at < 1 or at > part.lines.size)
  "part {index + 1} has records 1 to {part.lines.size}, and no record {position}"
}

fn Model.answer_report(self, index: Int) -> Text {
  part = @parts[index]
  rejected = part.statements.filter(statement => @answers[index].rejects(part, statement))
  "Part {index + 1}: {part.statements.size - rejected.size} accepted, {rejected.size} rejected\n"
    + rejected.map(statement => @blame(index, statement)).join("")
}

// What's printed for a rejected statement: whose it is, and under that the errors that affect it.
fn Model.blame(self, index: Int, statement: Received) -> Text {
  (part, answer, lines) = (@parts[index], @answers[index], statement.lines)
  period = "{field(lines[1], 1)} to {field(lines[1], 2)}"
  var text = "  {person(lines)}, {field(lines[0], 2)}, {period}\n"
  if answer.rejects_all { text.add("    part {index + 1} was rejected whole\n") }

  for (position, code) in answer.errors_for(part, statement) {
    line = part.lines[position - 1]
    kind = if line.starts_with("DETAIL") { "DETAIL {field(line, 1)}" } else { field(line, 0) }
    text.add("    part {index + 1}, record {position} ({kind}): {code} see {code}\n")
  }

  text
}

fn Model.correct(edit self, follow_up: FollowUp) {
  people = edited(@people, follow_up.edits)
  statements = write_export(people, follow_up.only)
  command = "follow-up out export{if follow_up.sends_unchanged { " --unchanged" } else { "" }}"
  (due, left_out) = @select(statements, follow_up.sends_unchanged)
  to_send = due.filter(statement => @original_of(statement, statements) is none)
  {
    @refuse_duplicates(due)
    @refuse_renumbering(statements)
    @refuse_duplicates(to_send)
  } catch refusal {
    @expect_refusal(run_with_options(command, follow_up.options), refusal)
    return
  }

  // Nor may the file itself show that what goes is somebody whom the receiver has.
  filed = statements.filter(lines => @is_with_receiver(reference_of(lines)))
  for statement in to_send {
    expect @standing(reference_of(statement)) == "rejected"
    expect not filed.any(lines => content(lines) == content(statement))
  }

  if @send(command, follow_up.options, to_send, left_out) { @people = people }
}

fn Model.add(edit self, addition: Addition) {
  people = edited(@people + addition.newcomers, addition.edits)
  statements = write_export(people, addition.only)
  var new = List<List<Text>>(), left_out = ""
  for statement in statements {
    reference = reference_of(statement)
    if not @sent.has(reference) {
      new.push(statement)
    } else if @reasons.has(reference) {
      left_out.add("  {person(statement)}: it was withdrawn\n")
    } else if statement != @sent[reference].statement.lines {
      left_out.add("  {person(statement)}: it has changed, but isn't new\n")
    }
  }

  messages = new.flat_map(statement => @objections_to_adding(statement, statements))
  if not messages.is_empty() {
    @expect_refusal(run_with_options("add out export", addition.options), Refusal { messages })
  } else if @send("add out export", addition.options, new, left_out) {
    @people = people
  }
}

fn Model.objections_to_adding(self, new: [Text], file: [List<Text>]) -> List<Text> {
  var messages = List<Text>()
  for reference, sent in @sent {
    if subject(sent.statement.lines) == subject(new) and not @reasons.has(reference) {
      same = "the same employer, period and tax id"
      messages.push("{person(new)} would have {same} as statement {reference}")
    }

    if name_of(sent.statement.lines) == name_of(new)
        and file.any(lines => reference_of(lines) == reference and name_of(lines) != name_of(new)) {
      why = "so the references seem to have been renumbered"
      messages.push("{person(new)} has the name that statement {reference} had, {why}")
    }
  }

  messages
}

fn write_export(people: [Person], only: List<u8>?) -> List<List<Text>> {
  chosen = only.map(choices => choices.map(choice => Int(choice) % (people.size + 1)))
  references = Set.of(chosen else numbers_below(people.size)).keys()
  statements = references.map(reference => people[reference % people.size].lines(reference))
  write_file("export", receiver.export(statements))
  statements
}

// Runs a command that should send these statements. Returns false if one of them is too large.
fn Model.send(
  edit self,
  command: Str,
  options: BatchOptions,
  to_send: [List<Text>],
  left_out: Str,
) -> Bool {
  result = run_with_options(command, options)
  limit = options.limit else @limit
  ending = options.ending else @ending
  texts = @restamped(@divide(to_send, limit, ending)) catch refusal {
    @expect_refusal(result, refusal)
    return false
  }

  for statement in to_send { @check_not_resent(statement) }
  report = @receive_batch(texts) + section("Left out", left_out)
  expect result == CommandResult { stdout: report + @still_rejected() }
  if not texts.is_empty() {
    @limit = limit
    @ending = ending
    if options.is_interrupted { unpublish(@batches) }
  }

  true
}

fn run_with_options(command: Str, options: BatchOptions) -> CommandResult {
  limit = options.limit.map(bytes => " --limit {bytes}") else ""
  run_unaligned("{command}{limit}{ending_option(options.ending)}")
}

fn ending_option(ending: Ending?) -> Text {
  ending.map(given => " --line-ends {given.name}") else ""
}

fn Model.expect_refusal(self, result: CommandResult, refusal: Refusal) {
  expect refusal.messages.map(message => refused(message)).has(result)
  expect read_file("out/{@next_file()}") is none
}

fn Model.still_rejected(self) -> Text {
  rejected = @sent.count((reference, _) => @standing(reference) == "rejected")
  "Still rejected: {counted(rejected)}\n"
}

fn edited(take people: List<Person>, edits: [Edit]) -> List<Person> {
  size = people.size
  for change in edits {
    match change {
      :wages(who, cents) => people[Int(who) % size].wages = cents
      :withheld_for_all(cents) => for edit person in people { person.withheld = cents }
      :everything(who, replacement) => people[Int(who) % size] = replacement
      :renumber(who, other) => people.swap(Int(who) % size, Int(other) % size)
    }
  }

  people
}

// The statements that should be sent unless they're copies, and the lines that list those which are
// left out.
fn Model.select(self, statements: [List<Text>], sends_unchanged: Bool) -> (List<List<Text>>, Text) {
  var due = List<List<Text>>(), left_out = ""
  for statement in statements {
    reference = reference_of(statement)
    standing = @standing(reference)
    is_changed = @sent.get(reference)?.statement.lines != statement
    is_due = standing == "rejected" and (is_changed or sends_unchanged)
    if is_due { due.push(statement) }
    if standing == "rejected" and @original_of(statement, statements) is some(original) {
      left_out.add("  {person(statement)}: it's a copy of statement {original}\n")
    } else if not is_due and ((standing is "rejected" | "withdrawn") or is_changed) {
      left_out.add("  {person(statement)}: {why_left_out(standing)}\n")
    }
  }

  (due, left_out)
}

// The first sent that the receiver has, and that's the same as it was last sent or as it's in
// `file`.
fn Model.original_of(self, statement: [Text], file: [List<Text>]) -> Int? {
  for reference, _ in @filed {
    versions =
      file.filter(lines => reference_of(lines) == reference) + [@sent[reference].statement.lines]
    if @is_with_receiver(reference)
        and versions.any(lines => content(lines) == content(statement)) {
      return reference
    }
  }

  none
}

table why_left_out(standing: Str) -> Str {
  "rejected"       => "it's the same as the one that was rejected (--unchanged sends it anyway)"
  "accepted"       => "it has changed, but was already accepted"
  "unacknowledged" => "it has changed, but its part hasn't been acknowledged"
  "withdrawn"      => "it was withdrawn"
  else             => "the filing has no statement with this reference"
}

// Compares each correction with what every other reference would stand for afterward.
fn Model.refuse_duplicates(self, to_send: [List<Text>]) {
  var messages = List<Text>()
  for correction in to_send {
    before = @sent[reference_of(correction)].statement.lines
    for reference, sent in @sent {
      if reference == reference_of(correction) or @reasons.has(reference) { continue }

      other =
        to_send.first_where(lines => reference_of(lines) == reference) else sent.statement.lines
      may_share = name_of(correction) == name_of(before)
        and subject(@filed[reference_of(correction)]) == subject(@filed[reference])
      if subject(correction) != subject(before)
          and subject(correction) == subject(other)
          and not may_share {
        same = "the same employer, period and tax id"
        messages.push("{person(correction)} would have {same} as statement {reference}")
      }

      if correction != before
          and content(correction) == content(other)
          and @is_with_receiver(reference) {
        why = "which has been sent and not rejected"
        messages.push("{person(correction)} would be a copy of statement {reference}, {why}")
      }
    }
  }

  if not messages.is_empty() { fail Refusal { messages } }
}

// Looks for a name that has moved between a rejected reference and any other kind.
fn Model.refuse_renumbering(self, statements: [List<Text>]) {
  rejected = @sent.keys().filter(reference => @standing(reference) == "rejected")
  renamed = statements.filter(lines => @name_sent(reference_of(lines)) != name_of(lines))
  var messages = List<Text>()
  for statement in renamed {
    for reference in renamed.map(lines => reference_of(lines)) {
      if @name_sent(reference) == name_of(statement)
          and rejected.has(reference) != rejected.has(reference_of(statement)) {
        why = "so the references seem to have been renumbered"
        messages.push("{person(statement)} has the name that statement {reference} had, {why}")
      }
    }
  }

  if not messages.is_empty() { fail Refusal { messages } }
}

fn Model.name_sent(self, reference: Int) -> Text? {
  @sent.get(reference).map(sent => name_of(sent.statement.lines))
}

fn Model.withdraw(edit self, withdrawal: Withdrawal) {
  allowed = @sent.keys().filter(reference => not @is_with_receiver(reference))
  var references = withdrawal.chosen.filter_map(choice => pick(allowed, choice))
  if withdrawal.anybody is some(choice) { references.push(Int(choice) % (@people.size + 1)) }
  if references.is_empty() { return }

  operands = references.map(reference => "{reference}").join(" ")
  result = run_command("withdraw out {operands} --reason why-{withdrawal.reason}")
  if references.first_where(reference => not allowed.has(reference)) is some(reference) {
    expect result == refused("can't withdraw {reference}: {why_kept(@standing(reference))}")
    return
  }

  for reference in references {
    _ = @reasons.get_or_insert(reference, "why-{withdrawal.reason}")
  }

  expect result
    == CommandResult { stdout: @withdrawn(Set.of(references).keys()) + @still_rejected() }
}

table why_kept(standing: Str) -> Str {
  "accepted"       => "it was accepted"
  "unacknowledged" => "its part hasn't been acknowledged"
  else             => "the filing has no statement with this reference"
}

fn Model.withdrawn(self, references: [Int]) -> Text {
  lines = references.map(at => "  {person(@sent[at].statement.lines)}: {@reasons[at]}\n")
  section("Withdrawn", lines.join(""))
}

fn Model.check_reports(self, source: [List<Text>]) {
  @check_status()
  for employer in ["", "1", "2"] { @check_reconcile(source, employer) }
}

fn Model.check_status(self) {
  var rejected = ""
  for index, part in @parts {
    for statement in part.statements {
      if @sent[statement.reference].part == index and @standing(statement.reference) == "rejected" {
        rejected.add(@blame(index, statement))
      }
    }
  }

  everyone = @sent.keys().filter(reference => not @reasons.has(reference))
  var table = "standing statements wages withheld details\n"
  for standing in ["accepted", "rejected", "unacknowledged"] {
    table.add(@row(standing, everyone.filter(reference => @standing(reference) == standing)))
  }

  expect run_unaligned("status out") == CommandResult {
    exit_code: if everyone.all(reference => @standing(reference) == "accepted") { 0 } else { 3 },
    stdout: "Submission {@submission}\n{section("Rejected", rejected)}{@open_parts()}"
      + @withdrawn(@reasons.keys())
      + table
      + @row("total", everyone),
  }
}

fn Model.row(self, title: Str, references: [Int]) -> Text {
  lines = references.flat_map(reference => @sent[reference].statement.lines)
  "{title} {receiver.totals(lines).join(" ")}\n"
}

// Each statement's share of the totals is worked out from its lines. "" stands for all employers.
fn Model.check_reconcile(self, source: [List<Text>], employer: Str) {
  result = run_unaligned(
    if employer == "" { "reconcile out" } else { "reconcile out --employer {employer}" }
  )
  if not @parts.any(part => part.statements.any(sent => is_under(employer, sent.lines))) {
    expect result == refused("no part has the employer id {employer}")
    return
  }

  var rows = "", today = List<List<Text>>()
  for reference, first in @filed {
    last = @sent[reference].statement.lines
    var changes = List<(Text, Text)>()
    if reference >= source.size { changes.push(("added", difference(employer, [first], []))) }
    changes.push(("corrected", difference(employer, [last], [first])))
    if @reasons.has(reference) {
      changes.push(("withdrawn", difference(employer, [], [last])))
    } else {
      today.push(last)
    }

    for (kind, figures) in changes {
      if figures != "0 0.00 0.00 0.00" { rows.add("{kind} {person(last)} {figures}\n") }
    }
  }

  expect result == CommandResult {
    stdout: "Submission {@submission}\nchange statements wages withheld details\n"
      + "source {difference(employer, source, [])}\n{rows}total {difference(employer, today, [])}\n",
  }

  // Whatever the rules for each row say, the printed rows have to add up to the printed total.
  printed = result.stdout.lines()[2..]
    .map(line => line.words().list().last_items(4).map(cell => units(cell)))
  for column in 0..4 {
    expect printed[..printed.size - 1].sum(row => row[column]) == printed[printed.size - 1][column]
  }
}

fn is_under(employer: Str, lines: [Text]) -> Bool {
  employer == "" or field(lines[0], 1) == employer
}

// The four figures of the statements in `plus`, less those in `minus`.
fn difference(employer: Str, plus: [List<Text>], minus: [List<Text>]) -> Text {
  added = receiver.totals(plus.filter(lines => is_under(employer, lines)).flat_map(lines => lines))
  taken = receiver.totals(minus.filter(lines => is_under(employer, lines)).flat_map(lines => lines))
  figures = numbers_below(4).map(column => units(added[column]) - units(taken[column]))
  "{figures[0]} {figures[1..].map(cents => Amount.units(cents).text()).join(" ")}"
}

// A count, or an amount in cents.
fn units(figure: Str) -> Int {
  figure.replace(".", "").to_int() else panic("not a figure: {figure}")
}

fn Model.open_parts(self) -> Text {
  var lines = ""
  for index, part in @parts {
    if not @answers.has(index) {
      lines.add("  {@files[index]}: {counted(part.statements.size)}\n")
    }
  }

  section("Unacknowledged", lines)
}

// Runs a command, and leaves one space between the cells of its table.
fn run_unaligned(command: Str) -> CommandResult {
  var result = run_command(command), stdout = ""
  for line in result.stdout.lines() {
    stdout.add(if line.starts_with(" ") { "{line}\n" } else { "{line.words().list().join(" ")}\n" })
  }

  result.stdout = stdout
  result
}

fn pick(options: [Int], choice: u8) -> Int? {
  if options.is_empty() { none } else { options[Int(choice) % options.size] }
}

fn section(title: Str, lines: Str) -> Text {
  if lines == "" { "" } else { "{title}:\n{lines}" }
}

fn counted(statements: Int) -> Text { statements.with_noun("statement", "statements") }
fn name_of(lines: [Text]) -> Text { field(lines[2], 3) }
fn person(lines: [Text]) -> Text { "{name_of(lines)} ({field(lines[2], 1)})" }
fn subject(lines: [Text]) -> Text { "{lines[0]}|{lines[1]}|{field(lines[2], 2)}" }

fn content(lines: [Text]) -> Text {
  lines.join("\n").replace("EMPLOYEE|{reference_of(lines)}|", "")
}

fn reference_of(lines: [Text]) -> Int { field(lines[2], 1).to_int() else panic("not a reference") }
fn field(line: Str, index: Int) -> Text { line.split('|').list()[index] }
fn numbers_below(count: Int) -> List<Int> { List.filled_by(count, number => number) }
