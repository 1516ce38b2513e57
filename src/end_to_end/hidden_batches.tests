// Tests when a hidden batch appears, whether an interrupted run or a backup has left it.
import server/scenarios { read_file, run_command, write_file }
import ../layout { LineEnds }
import ./helpers {
  Contents, ack_text, after, answer_to, copy_into, every_command, example_corrections,
  expect_as_usual, files_in, follow_up_submission, move_away, one_submission_ledger, part_in,
  run_ack, saved_ledger, split_example, submission, unpublish, with_example,
}

test "a batch that was saved but not yet renamed is finished and listed" with scenarios {
  after([split_example, "ack out acks", "follow-up out fixed"], () => {
    part = part_in("batch-2/part-0004.txt")
    unpublish(2)
    expect run_command("follow-up out fixed").stdout.contains("batch-2/part-0004.txt: 2 statements")
    expect read_file("out/batch-2/part-0004.txt") == part
  })
}

test "parts that were sent and moved away don't come back" with scenarios {
  after([split_example], () => {
    for number in 1..=3 { scenarios.remove_file("out/batch-1/part-000{number}.txt") }
    for command in [split_example, "ack out acks", "follow-up out fixed", "status out"] {
      _ = run_command(command)
    }

    for number in 1..=3 { expect read_file("out/batch-1/part-000{number}.txt") is none }
    expect read_file("out/batch-2/part-0004.txt") is not none
  })
}

test "what an interrupted follow-up left unsaved is never handed out" with scenarios {
  after([split_example, "ack out acks"], () => {
    write_file("out/.unfinished-2/part-0009.txt", "stale")
    expect run_command("status out").exit_code == 3
    expect run_command("follow-up out fixed").exit_code == 0
    expect read_file("out/batch-2/part-0009.txt") is none
  })
}

// Leaves batch 2 as this command would, if it couldn't save the ledger.
fn fail_to_save(command: Str) {
  before = saved_ledger()
  expect run_command(command).exit_code == 0
  unpublish(2)
  write_file("out/ledger", before)
}

test "a backup that once caught a failed run works, and its batch stays away" with scenarios {
  after([split_example, "ack out acks"], () => {
    fail_to_save("follow-up out fixed")
    backup = files_in(".unfinished-2")
    expect backup.keys() == ["part-0004.txt"]
    expect run_command("follow-up out fixed").exit_code == 0
    expect run_ack(ack_text(4, "ACCEPTED", under: follow_up_submission)).exit_code == 0
    usual = run_command("status out")

    copy_into(".unfinished-2", backup)
    if each(true, false) { expect run_command("status out") == usual }
    move_away("batch-2")
    expect run_command("status out") == usual
    expect files_in("batch-2").is_empty()
  })
}

test "a failed run's parts don't appear as a batch that has gone" with scenarios {
  after([split_example, "ack out acks"], () => {
    older = saved_ledger()
    expect run_command("follow-up out fixed --line-ends crlf").exit_code == 0
    newer = saved_ledger()
    move_away("batch-2")
    usual = run_command("status out")

    write_file("out/ledger", older)
    fail_to_save("follow-up out fixed --limit 400")
    write_file("out/ledger", newer)
    expect run_command("status out") == usual
    expect files_in("batch-2").is_empty()
  })
}

test "a command that's interrupted as it clears a backup's hidden batch can be run again"
    with scenarios {
  after([split_example], () => {
    copy_into(".unfinished-1", files_in("batch-1"))
    scenarios.check_all_or_nothing("ack out acks", reads: ["status out"])
  })
}

// Each makes a batch of several parts, but for `add`.
table Maker | arguments: Str                    | batch: Int {
  split     | split_example                     | 1
  follow_up | "follow-up out fixed --limit 250" | 2
  add       | "add out late"                    | 2
}

// Makes the folder's last batch, and returns its files.
fn Maker.make(self, line_ends: LineEnds) -> Contents {
  if @batch > 1 {
    for command in [split_example, "ack out acks"] { expect run_command(command).exit_code == 0 }
  }

  expect run_command("{@arguments} --line-ends {line_ends.name}").exit_code == 0
  files_in("batch-{@batch}")
}

type Whereabouts = in_place | emptied | moved
data Answered { part: u8, is_accepted: Bool }

test "a hidden batch appears only if nothing shows that it has gone, and then just once" (
  maker: Maker,
  line_ends: LineEnds,
  answered: Answered?,
  whereabouts: Whereabouts,
  command: u8,
) with scenarios {
  set_time_limit(120s)
  with_example(() => {
    exact = maker.make(line_ends)
    batch = "batch-{maker.batch}"
    if answered is some(Answered { part, is_accepted }) {
      text = part_in("{batch}/{exact.keys()[Int(part) % exact.size]}")
      expect run_ack(answer_to(text, if is_accepted { "ACCEPTED" } else { "REJECTED" })).exit_code
        == 0
    }

    match whereabouts {
      :in_place => {}
      :emptied => for file, _ in exact { scenarios.remove_file("out/{batch}/{file}") }
      :moved => move_away(batch)
    }

    copy_into(".unfinished-{maker.batch}", exact)
    expect_as_usual(every_command[Int(command) % every_command.size])
    appears = whereabouts == :moved and answered is none
    expect files_in(batch) == if appears or whereabouts == :in_place { exact } else { Contents() }

    move_away(batch)
    expect run_command("reconcile out").exit_code == 0
    expect files_in(batch).is_empty()
  })
}

// How a hidden batch may differ from the ledger's. Each number chooses a part, or a byte of one.
type Flaw =
  | missing(part: u8)
  | cut_short(part: u8, at: u16)
  | changed(part: u8, at: u16)
  | longer(part: u8)
  | other_line_ends(part: u8)
  | renamed(part: u8)
  | folder_for(part: u8)
  | extra_part
  | extra_file

fn with_flaw(take files: Contents, flaw: Flaw) -> Contents {
  names = files.keys()
  choice = match flaw {
    :missing(part) | :longer(part) | :other_line_ends(part) | :renamed(part) | :folder_for(part) =>
      part
    :cut_short(part, _) | :changed(part, _) => part
    :extra_part | :extra_file => 0
  }

  name = names[Int(choice) % names.size]
  var part = files.swap_remove(name) else panic("it's one of them")
  match flaw {
    :missing(_) => {}
    :cut_short(_, at) => files[name] = copy part[..Int(at) % part.size]
    :changed(_, at) => {
      part[Int(at) % part.size] ^= 1
      files[name] = part
    }
    :longer(_) => files[name] = concat([part, "\n"])
    :other_line_ends(_) => files[name] = if part.contains("\r") {
      part.replace("\r", "")
    } else {
      part.replace("\n", "\r\n")
    }
    :renamed(_) => files["part-0009.txt"] = part
    :folder_for(_) => files["{name}/{name}"] = part
    :extra_part | :extra_file => {
      files[if flaw is :extra_part { "part-0009.txt" } else { "notes" }] = part
      files[name] = part
    }
  }

  files
}

test "a hidden batch appears only if it's the ledger's own, whole and byte for byte" (
  maker: Maker,
  line_ends: LineEnds,
  flaw: Flaw,
  command: u8,
) with scenarios {
  set_time_limit(120s)
  with_example(() => {
    flawed = with_flaw(maker.make(line_ends), flaw)
    move_away("batch-{maker.batch}")
    copy_into(".unfinished-{maker.batch}", flawed)
    expect_as_usual(every_command[Int(command) % every_command.size])
    expect files_in("batch-{maker.batch}").is_empty()

    // It may be all that's left of another ledger's batch.
    expect files_in(".unfinished-{maker.batch}") == flawed
  })
}

test "a file with a hidden batch's name doesn't appear as that batch" with scenarios {
  after([split_example], () => {
    move_away("batch-1")
    write_file("out/.unfinished-1", "")
    expect_as_usual("status out")
    expect read_file("out/batch-1") is none
  })
}

test "an earlier build's interrupted follow-up is finished" with scenarios {
  with_example(() => {
    write_file("out/ledger", one_submission_ledger)
    part = example_corrections.replace("FILING|PAY26|", "PART|{submission}|4|")
    write_file("out/.unfinished-2/part-0004.txt", part)
    expect run_command("status out").exit_code == 3
    expect part_in("batch-2/part-0004.txt") == part
  })
}
