// Tests a folder whose ledger is damaged, or has been restored from a backup.
import server/scenarios { read_file, run_command, write_file }
import ../layout { LineEnds }
import ./helpers {
  ack_text, after, all_files, alone, answer_to, ben, copy_into, every_command, example,
  expect_stopped_by, files_in, folder_problem, follow_up_submission, move_away, part_in, refused,
  run_ack, saved_ledger, split_example, with_example,
}

const unchecked_ledger: [u8] = embed "../golden/unchecked.ledger"

test "no command believes a ledger in which an error has moved to somebody else" with scenarios {
  after([split_example, "ack out acks"], () => {
    var saved = saved_ledger()
    position = (saved.find_bytes("E12") else panic("ack saved it")) + 3  // It follows the code.
    expect saved[position] == 6
    saved[position] = 4
    write_file("out/ledger", saved)

    for command in ["status out", "ack out acks", "follow-up out fixed", split_example] {
      expect run_command(command) == folder_problem(:damaged)
    }

    expect saved_ledger() == saved
    expect read_file("out/batch-2/part-0004.txt") is none
  })
}

test "no command believes a ledger without a checksum, damaged or not" with scenarios {
  after([split_example, "ack out acks"], () => {
    var saved = copy unchecked_ledger
    position = (saved.find_bytes("E12") else panic("it has Ben's error")) + 3
    saved[position] = each(4, 6)  // Record 4 is Ann's, and 6 is Ben's.
    write_file("out/ledger", saved)

    before = all_files()
    for command in every_command { expect run_command(command) == folder_problem(:damaged) }
    expect all_files() == before
  })
}

test "after a restore, an old answer isn't taken for a different part" with scenarios {
  after([split_example, "ack out acks"], () => {
    expect run_ack(ack_text(2, "ACCEPTED")).exit_code == 0
    backup = saved_ledger()
    write_file("ben", alone(ben))
    expect run_command("follow-up out ben").exit_code == 0
    old_answer = answer_to(part_in("batch-2/part-0004.txt"), "ACCEPTED")
    expect run_ack(old_answer).exit_code == 0

    move_away("batch-2")
    write_file("out/ledger", backup)
    expect run_command("follow-up out fixed --limit 400").exit_code == 0
    expect run_ack(old_answer)
      == refused("answer: it answers PAY26-8c96b7a4, and not {follow_up_submission}")
    expect run_command("status out").exit_code == 3
  })
}

// A follow-up of the example, with a draft of Ben's and of Di's tax id. Draft 0 is the filing's.
data Attempt {
  ben_draft: Draft,
  di_draft: Draft,
  is_one_per_part: Bool,
  line_ends: LineEnds? = none,
}

type Draft = Int where 0 <= it <= 2
type Attempts = List<Attempt> where it.size <= 3

// Makes these follow-ups and returns their parts. The receiver rejects each, so that another can
// go.
fn send_attempts(attempts: [Attempt]) -> List<Text> {
  var parts = List<Text>()
  for Attempt { ben_draft, di_draft, is_one_per_part, line_ends } in attempts {
    write_file("draft", example.replace("0O02", "0O{ben_draft}2").replace("0004", "00{di_draft}4"))
    limit = if is_one_per_part { 250 } else { 400 }
    option = line_ends.map(given => " --line-ends {given.name}") else ""
    result = run_command("follow-up out draft --limit {limit}{option}")
    expect result.exit_code == 0
    for file in result.stdout.words().filter(word => word.starts_with("batch-")) {
      parts.push(part_in(file))
      expect run_ack(answer_to(part_in(file), "REJECTED")).exit_code == 0
    }
  }

  parts
}

test "whatever follows a restore, a lost answer counts only for the part that it answered" (
  repeated: Attempts,
  lost: Attempts,
  instead: Attempts,
) with scenarios {
  set_time_limit(120s)
  after([split_example, "ack out acks"], () => {
    expect run_ack(ack_text(2, "ACCEPTED")).exit_code == 0
    backup = saved_ledger()
    sent_twice = send_attempts(repeated)
    sent_once = send_attempts(lost)

    for batch in 2..2 + repeated.size + lost.size { move_away("batch-{batch}") }
    write_file("out/ledger", backup)
    expect send_attempts(repeated) == sent_twice
    remade = send_attempts(instead)
    for part in sent_once {
      is_taken = run_ack(answer_to(part, "REJECTED")).exit_code == 0
      expect remade.has(part) == is_taken
    }
  })
}

test "an older ledger isn't believed beside a later batch" with scenarios {
  after([split_example, "ack out acks"], () => {
    backup = saved_ledger()
    expect run_command("follow-up out fixed").exit_code == 0
    write_file("out/ledger", backup)
    expect_stopped_by("batch-2")
  })
}

test "an older ledger doesn't hand anybody out again if the next batch is gone" with scenarios {
  after([split_example, "ack out acks"], () => {
    backup = saved_ledger()
    expect run_command("follow-up out fixed").exit_code == 0
    expect run_ack(answer_to(part_in("batch-2/part-0004.txt"), "REJECTED")).exit_code == 0
    expect run_command("follow-up out fixed --unchanged").exit_code == 0
    move_away("batch-2")
    write_file("out/ledger", backup)
    _ = run_command("follow-up out fixed")
    expect read_file("out/batch-2/part-0004.txt") is none
    expect_stopped_by("batch-3")
  })
}

test "the earliest later batch is named, however long its number is" with scenarios {
  after([split_example], () => {
    for batch in ["batch-100000000000000000000", "batch-10", "batch-9", "batch-4"] {
      write_file("out/{batch}/part-0006.txt", "sent\n")
      expect_stopped_by(batch)
    }

    expect run_command("status out").stderr
      == "divider: can't use the folder: it has batch-4, which may have been sent, and no ledger that knows of it\n"
  })
}

test "a follow-up isn't saved if a disk that ignores case has its batch's name" with scenarios {
  after([split_example, "ack out acks"], () => {
    scenarios.main_host().edit_disk(disk => { disk.ignores_case = true })
    write_file("out/Batch-2/part-0004.txt", "sent\n")
    before = all_files()
    expect run_command("follow-up out fixed") == folder_problem(:out_of_date("batch-2"))
    expect all_files() == before
  })
}

// Something in the folder that has a batch's number in its name.
data Entry { number: BatchNumber, misspelling: Misspelling? }
type BatchNumber = Int where 0 <= it <= 12
type Entries = List<Entry> where it.size <= 6
type BatchCount = Int where 0 <= it <= 3

table Misspelling | before: Str  | after: Str {
  zipped          | "batch-"     | ".zip"
  sent            | "batch-"     | "-sent/part-0009.txt"
  padded          | "batch-0"    | "/part-0009.txt"
  signed          | "batch-+"    | "/part-0009.txt"
  negative        | "batch--"    | "/part-0009.txt"
  prefixed        | "old-batch-" | "/part-0009.txt"
  nested          | "old/batch-" | "/part-0009.txt"
}

test "a command goes on exactly when the ledger knows of every batch in the folder" (
  known: BatchCount,
  entries: Entries,
  is_interrupted: Bool,
) with scenarios {
  set_time_limit(120s)
  with_example(() => {
    if known > 0 { expect run_command(split_example).exit_code == 0 }
    if known > 1 { expect run_command("ack out acks").exit_code == 0 }
    if known > 2 {
      _ = send_attempts([Attempt { ben_draft: 1, di_draft: 0, is_one_per_part: false }])
    }

    if known > 1 { expect run_command("add out late").exit_code == 0 }

    last_batch = files_in("batch-{known}")  // It has no answers.
    for batch in 1..=known { move_away("batch-{batch}") }
    var later = List<Int>()
    for Entry { number, misspelling } in entries {
      if misspelling is some(other) {
        write_file("out/{other.before}{number}{other.after}", "sent")
      } else if number != known or not is_interrupted {
        write_file("out/batch-{number}/part-0009.txt", "sent")
        if number > known { later.push(number) }
      }
    }

    if is_interrupted and known == 0 { write_file("out/.unfinished-1/part-0001.txt", "unsaved") }
    if is_interrupted { copy_into(".unfinished-{known}", last_batch) }

    if later.min() is some(earliest) {
      expect_stopped_by("batch-{earliest}")
    } else if known == 0 {
      expect run_command(split_example).exit_code == 0
    } else {
      expect every_command.map(command => run_command(command).exit_code) == [3, 0, 0, 0, 0, 0, 1]
      expect (files_in("batch-{known}") == last_batch) == is_interrupted
    }
  })
}
