// These tests run the real main on a simulated machine.
import file_details
import server/scenarios { CommandResult, read_file, run_command, write_file }
import ./end_to_end/duplicates { after_filing_twice }
import ./end_to_end/helpers {
  Contents, ack_text, after, alone, answer_to, ben, copy_into, every_command, example_corrections,
  expect_as_usual, expect_stopped_by, files_in, folder_problem, follow_up_submission, move_away,
  one_submission_ledger, part_in, run_ack, saved_ledger, split_example, submission, unpublish,
  with_example,
}
import ./history { Ending, FirstLimit, People, Steps, Twins }

// Runs `scene` on a machine that has the program and these files.
pub fn with_program(files: [(Str, [u8])], scene: fn()) {
  scenarios.run(main, autostart: false, files: files, scene)
}

test "a batch that was saved but not yet renamed is finished and listed" with scenarios {
  after([split_example, "ack out acks", "follow-up out fixed"], () => {
    part = part_in("batch-2/part-0004.txt")
    unpublish(2)
    expect run_command("follow-up out fixed").stdout.contains("batch-2/part-0004.txt: 2 statements")
    expect read_file("out/batch-2/part-0004.txt") == part
  })
}

test "parts that were sent and moved away don't come back" with scenarios {
  after([split_example], () => {
    for number in 1..=3 { scenarios.remove_file("out/batch-1/part-000{number}.txt") }
    for command in [split_example, "ack out acks", "follow-up out fixed", "status out"] {
      _ = run_command(command)
    }

    for number in 1..=3 { expect read_file("out/batch-1/part-000{number}.txt") is none }
    expect read_file("out/batch-2/part-0004.txt") is not none
  })
}

test "what an interrupted follow-up left unsaved is never handed out" with scenarios {
  after([split_example, "ack out acks"], () => {
    write_file("out/.unfinished-2/part-0009.txt", "stale")
    expect run_command("status out").exit_code == 3
    expect run_command("follow-up out fixed").exit_code == 0
    expect read_file("out/batch-2/part-0009.txt") is none
  })
}

// Leaves batch 2 as this command would, if it couldn't save the ledger.
fn fail_to_save(command: Str) {
  before = saved_ledger()
  expect run_command(command).exit_code == 0
  unpublish(2)
  write_file("out/ledger", before)
}

test "a backup that once caught a failed run works, and its batch stays away" with scenarios {
  after([split_example, "ack out acks"], () => {
    fail_to_save("follow-up out fixed")
    backup = files_in(".unfinished-2")
    expect backup.keys() == ["part-0004.txt"]
    expect run_command("follow-up out fixed").exit_code == 0
    expect run_ack(ack_text(4, "ACCEPTED", under: follow_up_submission)).exit_code == 0
    usual = run_command("status out")

    copy_into(".unfinished-2", backup)
    if each(true, false) { expect run_command("status out") == usual }
    move_away("batch-2")
    expect run_command("status out") == usual
    expect files_in("batch-2").is_empty()
  })
}

test "a failed run's parts don't appear as a batch that has gone" with scenarios {
  after([split_example, "ack out acks"], () => {
    older = saved_ledger()
    expect run_command("follow-up out fixed --line-ends crlf").exit_code == 0
    newer = saved_ledger()
    move_away("batch-2")
    usual = run_command("status out")

    write_file("out/ledger", older)
    fail_to_save("follow-up out fixed --limit 400")
    write_file("out/ledger", newer)
    expect run_command("status out") == usual
    expect files_in("batch-2").is_empty()
  })
}

test "a command that's interrupted as it clears a backup's hidden batch can be run again"
    with scenarios {
  after([split_example], () => {
    copy_into(".unfinished-1", files_in("batch-1"))
    scenarios.check_all_or_nothing("ack out acks", reads: ["status out"])
  })
}

// Each makes a batch of several parts, but for `add`.
table Maker | arguments: Str                    | batch: Int {
  split     | split_example                     | 1
  follow_up | "follow-up out fixed --limit 250" | 2
  add       | "add out late"                    | 2
}

// Makes the folder's last batch, and returns its files.
fn Maker.make(self, line_ends: LineEnds) -> Contents {
  if @batch > 1 {
    for command in [split_example, "ack out acks"] { expect run_command(command).exit_code == 0 }
  }

  expect run_command("{@arguments} --line-ends {line_ends.name}").exit_code == 0
  files_in("batch-{@batch}")
}

type Whereabouts = in_place | emptied | moved
data Answered { part: u8, is_accepted: Bool }

test "a hidden batch appears only if nothing shows that it has gone, and then just once" (
  maker: Maker,
  line_ends: LineEnds,
  answered: Answered?,
  whereabouts: Whereabouts,
  command: u8,
) with scenarios {
  set_time_limit(120s)
  with_example(() => {
    own = maker.make(line_ends)
    batch = "batch-{maker.batch}"
    if answered is some(Answered { part, is_accepted }) {
      text = part_in("{batch}/{own.keys()[Int(part) % own.size]}")
      expect run_ack(answer_to(text, if is_accepted { "ACCEPTED" } else { "REJECTED" })).exit_code
        == 0
    }

    match whereabouts {
      :in_place => {}
      :emptied => for file, _ in own { scenarios.remove_file("out/{batch}/{file}") }
      :moved => move_away(batch)
    }

    copy_into(".unfinished-{maker.batch}", own)
    expect_as_usual(every_command[Int(command) % every_command.size])
    appears = whereabouts == :moved and answered is none
    expect files_in(batch) == if appears or whereabouts == :in_place { own } else { Contents() }

    move_away(batch)
    expect run_command("reconcile out").exit_code == 0
    expect files_in(batch).is_empty()
  })
}

// How a hidden batch may differ from the ledger's. Each number chooses a part, or a byte of one.
type Flaw =
  | missing(part: u8)
  | cut_short(part: u8, at: u16)
  | changed(part: u8, at: u16)
  | longer(part: u8)
  | other_line_ends(part: u8)
  | renamed(part: u8)
  | folder_for(part: u8)
  | extra_part
  | extra_file

fn with_flaw(take files: Contents, flaw: Flaw) -> Contents {
  names = files.keys()
  choice = match flaw {
    :missing(part) | :longer(part) | :other_line_ends(part) | :renamed(part) | :folder_for(part) =>
      part
    :cut_short(part, _) | :changed(part, _) => part
    :extra_part | :extra_file => 0
  }

  name = names[Int(choice) % names.size]
  var part = files.swap_remove(name) else panic("it's one of them")
  match flaw {
    :missing(_) => {}
    :cut_short(_, at) => files[name] = copy part[..Int(at) % part.size]
    :changed(_, at) => {
      part[Int(at) % part.size] ^= 1
      files[name] = part
    }
    :longer(_) => files[name] = concat([part, "\n"])
    :other_line_ends(_) => files[name] = if part.contains("\r") {
      part.replace("\r", "")
    } else {
      part.replace("\n", "\r\n")
    }
    :renamed(_) => files["part-0009.txt"] = part
    :folder_for(_) => files["{name}/{name}"] = part
    :extra_part | :extra_file => {
      files[if flaw is :extra_part { "part-0009.txt" } else { "notes" }] = part
      files[name] = part
    }
  }

  files
}

test "a hidden batch appears only if it's the ledger's own, whole and byte for byte" (
  maker: Maker,
  line_ends: LineEnds,
  flaw: Flaw,
  command: u8,
) with scenarios {
  set_time_limit(120s)
  with_example(() => {
    flawed = with_flaw(maker.make(line_ends), flaw)
    move_away("batch-{maker.batch}")
    copy_into(".unfinished-{maker.batch}", flawed)
    expect_as_usual(every_command[Int(command) % every_command.size])
    expect files_in("batch-{maker.batch}").is_empty()

    // It may be all that's left of another ledger's batch.
    expect files_in(".unfinished-{maker.batch}") == flawed
  })
}

test "a file with a hidden batch's name doesn't appear as that batch" with scenarios {
  after([split_example], () => {
    move_away("batch-1")
    write_file("out/.unfinished-1", "")
    expect_as_usual("status out")
    expect read_file("out/batch-1") is none
  })
}

test "an earlier build's interrupted follow-up is finished" with scenarios {
  with_example(() => {
    write_file("out/ledger", one_submission_ledger)
    part = example_corrections.replace("FILING|PAY26|", "PART|{submission}|4|")
    write_file("out/.unfinished-2/part-0004.txt", part)
    expect run_command("status out").exit_code == 3
    expect part_in("batch-2/part-0004.txt") == part
  })
}

// The ledger's batch 2 has Ben alone, and the folder's has Ben and Di.
fn after_making_batch_2_twice(scene: fn()) {
  after([split_example, "ack out acks"], () => {
    older = saved_ledger()
    write_file("ben", alone(ben))
    expect run_command("follow-up out ben").exit_code == 0
    newer = saved_ledger()

    move_away("batch-2")
    write_file("out/ledger", older)
    expect run_command("follow-up out fixed").exit_code == 0
    write_file("out/ledger", newer)
    scene()
  })
}

test "a batch that isn't the ledger's stops every command" with scenarios {
  after_making_batch_2_twice(() => expect_stopped_by("batch-2"))
}

test "a batch that isn't the ledger's is named before one that's later than the ledger"
    with scenarios {
  after_making_batch_2_twice(() => {
    write_file("out/batch-3/part-0005.txt", "sent\n")
    expect run_command("status out") == folder_problem(:foreign_batch("batch-2", "part-0004.txt"))
    move_away("batch-2")
    expect_stopped_by("batch-3")
  })
}

test "once the other batch is moved out, somebody who went in it can be withdrawn" with scenarios {
  after_making_batch_2_twice(() => {
    move_away("batch-2")
    expect run_command("withdraw out S4 --reason 'accepted in another batch'").exit_code == 0
    expect run_command("follow-up out fixed").stdout.starts_with("No new parts")
  })
}

test "an interrupted batch isn't lost while another has its name" with scenarios {
  after([split_example, "ack out acks", "follow-up out fixed"], () => {
    own = files_in("batch-2")
    other = restamped(part_in("batch-2/part-0004.txt"), :unknown)
    unpublish(2)
    write_file("out/batch-2/part-0004.txt", other)
    expect_stopped_by("batch-2")
    move_away("batch-2")
    expect run_command("status out").exit_code == 3
    expect files_in("batch-2") == own
  })
}

test "a part that can't be read isn't taken to have been moved away" with scenarios {
  after([split_example], () => {
    scenarios.main_host().edit_disk(disk => { disk.denied = ["out/batch-1/part-0002.txt"] })
    result = run_command("status out")
    expect result.exit_code == 2 and result.stderr.contains("out/batch-1/part-0002.txt")
  })
}

test "of the files that may be put in a folder, only another batch's part stops it" with scenarios {
  after_filing_twice(() => {
    expect run_command("follow-up out export").exit_code == 0
    usual = CommandResult {
      exit_code: 3,
      stdout: """
        Submission PAY26-55412347
        Rejected:
          Ann Archer (S6), Acme Tools, 2026-01-01 to 2026-12-31
            part 1, record 7 (EMPLOYEE): E20 duplicate statement
        Unacknowledged:
          batch-2/part-0002.txt: 1 statement
        standing        statements      wages  withheld  details
        accepted                 2   66100.00   9010.40  5900.15
        rejected                 1   52000.00   7800.00  2600.00
        unacknowledged           1   48250.50   6900.25     0.00
        total                    4  166350.50  23710.65  8500.15

        """,
    }

    own = alone(ben)
      .replace("FILING|PAY26|", "PART|PAY26-598bd0b6|2|")
      .replace("Tools", "Tools Ltd")
    write_file("out/.unfinished-2/part-0002.txt", own)
    expect run_command("status out") == usual

    other = alone(ben).replace("FILING|PAY26|", "PART|PAY26-a343ded0|2|")
    write_file("out/batch-2/part-0002.txt", other)
    expect_stopped_by("batch-2")

    write_file("out/batch-2/part-0002.txt", own.replace("\n", "\r\n"))
    write_file("out/batch-2/receipt.txt", "Sent on 2027-01-07\n")
    expect run_command("status out") == usual
  })
}

// What has become of a part's file.
type Fate =
  | moved
  | rewritten(Spelling)
  | cut_short(at: u8)
  | overwritten(contents: List<u8>)
  | made_a_folder
  | foreign_beside  // Another batch's part is there, under other names.
  | foreign(Stamp, Spelling)

table Spelling | mark: Str  | line_end: Str {
  lf           | ""         | "\n"
  crlf         | ""         | "\r\n"
  cr           | ""         | "\r"
  marked       | "\u{feff}" | "\r\n"
}

fn Spelling.of(self, part: Str) -> Text { "{@mark}{part.replace("\n", @line_end)}" }

// How another submission compares with the part's own.
type Stamp = unknown | longer | shorter | other_batch

fn restamped(part: Str, stamp: Stamp) -> Text {
  own = part.split('|').list()[1]
  other: Text = match stamp {
    :unknown => "PAY26-00000000"
    :longer => "{own}0"
    :shorter => own.first_bytes(own.size - 1)
    :other_batch => if own == submission { follow_up_submission } else { submission }
  }

  part.replace(own, other)
}

fn Fate.befall(self, batch: Int, number: Int) {
  file = "batch-{batch}/part-000{number}.txt"
  path = "out/{file}"
  part = part_in(file)
  match self {
    :moved => scenarios.remove_file(path)
    :rewritten(spelling) => write_file(path, spelling.of(part))
    :cut_short(at) => write_file(path, part.bytes[..Int(at) % 40])
    :overwritten(contents) => write_file(path, concat(["\0", contents]))
    :made_a_folder => {
      scenarios.remove_file(path)
      write_file("{path}/part-000{number}.txt", restamped(part, :unknown))
    }
    :foreign_beside => for other in ["{path}.old", "out/batch-{batch}/part-0009.txt"] {
      write_file(other, restamped(part, :unknown))
    }
    :foreign(stamp, spelling) => write_file(path, spelling.of(restamped(part, stamp)))
  }
}

type PartNumber = Int where 1 <= it <= 6
type Fates = List<(PartNumber, Fate)> where it.size <= 4

test "a command goes on exactly when no part has another submission than the ledger's" (
  fates: Fates,
  has_hidden_batch: Bool,
  command: u8,
) with scenarios {
  set_time_limit(120s)
  after([split_example, "ack out acks", "follow-up out fixed --limit 250", "add out late"], () => {
    if has_hidden_batch { copy_into(".unfinished-3", files_in("batch-3")) }

    var foreign = List<Int>()
    for number, fate in Map.of_pairs(fates) {
      batch = [1, 1, 1, 2, 2, 3][number - 1]
      fate.befall(batch, number)
      if fate is :foreign(_, _) { foreign.push(batch) }
    }

    if foreign.min() is some(earliest) {
      expect_stopped_by("batch-{earliest}")
    } else {
      expect_as_usual(every_command[Int(command) % every_command.size])
    }
  })
}

test "a file or a link in the place of a batch or a part stops nothing" with scenarios {
  after([split_example, "ack out acks", "follow-up out fixed", "add out late"], () => {
    move_away("batch-1")
    write_file("out/batch-1", "sent")
    scenarios.main_host().run_function(() => {
      {
        io.rename("out/batch-2", "out/sent")
        file_details.make_symlink("sent", "out/batch-2")
        io.rename("out/batch-3/part-0005.txt", "out/batch-3/sent")
        file_details.make_symlink("sent", "out/batch-3/part-0005.txt")
      } catch e {
        panic("{e}")
      }
    })

    expect_as_usual("status out")
  })
}

test "any history of commands matches a model" (
  people: People,
  twins: Twins,
  limit: FirstLimit,
  ending: Ending?,
  steps: Steps,
) with scenarios {
  set_time_limit(120s)
  scenarios.run(main, autostart: false, () => history.check(people, twins, limit, ending, steps))
}
