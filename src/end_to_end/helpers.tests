// What the tests of whole commands share. Their folder is `out`, unless they say otherwise.
import io
import server/scenarios { CommandResult, read_file, run_command, write_file }
import ../folder { FolderProblem }
import ../main { with_program }

pub const example: Str = embed "../../example/filing.txt"
pub const example_acks: Str = embed "../../example/acks.txt"
pub const example_corrections: Str = embed "../../example/corrections.txt"
pub const one_submission_ledger: [u8] = embed "../golden/one_submission.ledger"
pub const submission = "PAY26-29115c56"

// This is for the example's corrections in one part.
pub const follow_up_submission = "PAY26-3014d2a2"
pub const split_example = "split out filing --limit 300"
pub const withdraw_ben = "withdraw out S2 --reason 'not ours'"

pub const every_command: List<Text> = [
  "status out",
  "reconcile out",
  "ack out acks",
  withdraw_ben,
  "follow-up out fixed",
  "add out late",
  split_example,
]

pub fn with_example(scene: fn()) {
  late = alone(flo)
  files: [(Str, [u8])] = [
    ("filing", example),
    ("acks", example_acks),
    ("fixed", example_corrections),
    ("late", late),
  ]
  with_program(files, scene)
}

// Runs these commands first, which have to succeed.
pub fn after(commands: [Str], scene: fn()) {
  with_example(() => {
    for command in commands { expect run_command(command).exit_code == 0 }
    scene()
  })
}

// One statement, with its fields as a file spells them.
pub data Payee {
  reference: Text,
  tax_id: Text,
  name: Text,
  wages: Text,
  withheld: Text,
  detail: (Text, Text)? = none,  // a code and an amount
  employer_id: Text = "11-111",
  employer: Text = "Acme Tools",
  first_day: Text = "2026-01-01",
}

// Ann is as in the example's filing, Ben is as in its corrections, and Flo is in neither.
pub const ann = Payee {
  reference: "S1",
  tax_id: "900-01-0001",
  name: "Ann Archer",
  wages: "52000.00",
  withheld: "7800.00",
  detail: ("PENSION", "2600.00"),
}

pub const ben = Payee {
  reference: "S2",
  tax_id: "900-01-0002",
  name: "Ben Okafor",
  wages: "48250.50",
  withheld: "6900.25",
}

pub const flo = Payee {
  reference: "S7",
  tax_id: "900-01-0007",
  name: "Flo Adeyemi",
  wages: "9200.00",
  withheld: "610.50",
}

// A filing of this one statement.
pub fn alone(payee: Payee) -> Text {
  detail = payee.detail.map(((code, amount)) => "DETAIL|{code}|{amount}\n") else ""
  detail_total = payee.detail.map(((_, amount)) => amount) else "0.00"
  """
    FILING|PAY26|2026
    EMPLOYER|{payee.employer_id}|{payee.employer}
    PERIOD|{payee.first_day}|2026-12-31
    EMPLOYEE|{payee.reference}|{payee.tax_id}|{payee.name}|{payee.wages}|{payee.withheld}
    {detail}TOTAL|1|{payee.wages}|{payee.withheld}|{detail_total}

    """
}

pub fn ack_text(part: Int, verdict: Str, positions: [Int] = [], under: Str = submission) -> Text {
  errors = positions.map(position => "ERROR|{position}|E{position}|wrong\n").join("")
  "ACK|{under}|{part}|{verdict}\n{errors}END|{positions.size}\n"
}

pub fn run_ack(contents: Str) -> CommandResult {
  write_file("answer", contents)
  run_command("ack out answer")
}

// The receiver's answer to a part, which repeats what its PART record says.
pub fn answer_to(part: Str, verdict: Str, positions: [Int] = []) -> Text {
  ["PART", carried, number, _] = part.cut('\n').0.split('|').list() else panic("no PART record")
  ack_text(number.to_int() else panic("no part number"), verdict, positions, under: carried)
}

pub fn refused(message: Str) -> CommandResult {
  CommandResult { exit_code: 1, stderr: "divider: {message}\n" }
}

pub fn renumbered(person: Str, old_reference: Str) -> CommandResult {
  why = "so the references seem to have been renumbered"
  refused("{person} has the name that statement {old_reference} had, {why}")
}

pub fn folder_problem(problem: FolderProblem) -> CommandResult {
  CommandResult { exit_code: 2, stderr: "divider: can't use the folder: {problem.message()}\n" }
}

// Each command has to stop, name this batch and change nothing.
pub fn expect_stopped_by(batch: Str) {
  before = all_files()
  for command in every_command {
    result = run_command(command)
    expect result.exit_code == 2 and result.stdout == "" and result.stderr.contains(" {batch},")
  }

  expect all_files() == before
}

// The command has to do what it does in a folder that has nothing but the ledger.
pub fn expect_as_usual(command: Str) {
  write_file("usual/ledger", saved_ledger())
  usual = run_command(command.replace(" out", " usual"))
  expect run_command(command)
    == CommandResult { ..usual, stderr: usual.stderr.replace("usual", "out") }
}

pub fn saved_ledger() -> List<u8> {
  scenarios.read_file_bytes("out/ledger") else panic("split saved it")
}

pub fn part_in(file: Str, folder_name: Str = "out") -> Text {
  read_file("{folder_name}/{file}") else panic("there's no {file}")
}

pub fn all_files() -> Map<Text, List<u8>> {
  scenarios.main_host().edit_disk(disk => copy disk.files)
}

// The files in one of out's folders, by name.
pub type Contents = Map<Text, List<u8>>

pub fn files_in(name: Str) -> Contents {
  var files = Contents()
  for path, contents in all_files() {
    if path.strip_prefix("out/{name}/") is some(file) { files[file] = contents }
  }

  files
}

// Copies these over whatever the folder has, as restoring a backup does.
pub fn copy_into(name: Str, files: Contents) {
  for file, contents in files { write_file("out/{name}/{file}", contents) }
}

pub fn move_away(name: Str) {
  scenarios.main_host().run_function(() => {
    io.remove_tree("out/{name}") catch e { panic("{e}") }
  })
}

// Leaves a batch as its run would have, if that had been killed just after it saved the ledger.
pub fn unpublish(batch: Int) {
  scenarios.main_host().run_function(() => {
    io.rename("out/batch-{batch}", "out/.unfinished-{batch}") catch e { panic("{e}") }
  })
}
