// Tests a folder with a batch that another ledger made.
import file_details
import io
import server/scenarios { CommandResult, run_command, write_file }
import ./duplicates { after_filing_twice }
import ./helpers {
  after, alone, ben, copy_into, every_command, expect_as_usual, expect_stopped_by, files_in,
  folder_problem, follow_up_submission, move_away, part_in, saved_ledger, split_example, submission,
  unpublish,
}

// The ledger's batch 2 has Ben alone, and the folder's has Ben and Di.
fn after_making_batch_2_twice(scene: fn()) {
  after([split_example, "ack out acks"], () => {
    older = saved_ledger()
    write_file("ben", alone(ben))
    expect run_command("follow-up out ben").exit_code == 0
    newer = saved_ledger()

    move_away("batch-2")
    write_file("out/ledger", older)
    expect run_command("follow-up out fixed").exit_code == 0
    write_file("out/ledger", newer)
    scene()
  })
}

test "a batch that isn't the ledger's stops every command" with scenarios {
  after_making_batch_2_twice(() => expect_stopped_by("batch-2"))
}

test "a batch that isn't the ledger's is named before one that's later than the ledger"
    with scenarios {
  after_making_batch_2_twice(() => {
    write_file("out/batch-3/part-0005.txt", "sent\n")
    expect run_command("status out") == folder_problem(:foreign_batch("batch-2", "part-0004.txt"))
    move_away("batch-2")
    expect_stopped_by("batch-3")
  })
}

test "once the other batch is moved out, somebody who went in it can be withdrawn" with scenarios {
  after_making_batch_2_twice(() => {
    move_away("batch-2")
    expect run_command("withdraw out S4 --reason 'accepted in another batch'").exit_code == 0
    expect run_command("follow-up out fixed").stdout.starts_with("No new parts")
  })
}

test "an interrupted batch isn't lost while another has its name" with scenarios {
  after([split_example, "ack out acks", "follow-up out fixed"], () => {
    own = files_in("batch-2")
    other = restamped(part_in("batch-2/part-0004.txt"), :unknown)
    unpublish(2)
    write_file("out/batch-2/part-0004.txt", other)
    expect_stopped_by("batch-2")
    move_away("batch-2")
    expect run_command("status out").exit_code == 3
    expect files_in("batch-2") == own
  })
}

test "a part that can't be read isn't taken to have been moved away" with scenarios {
  after([split_example], () => {
    scenarios.main_host().edit_disk(disk => { disk.denied = ["out/batch-1/part-0002.txt"] })
    result = run_command("status out")
    expect result.exit_code == 2 and result.stderr.contains("out/batch-1/part-0002.txt")
  })
}

test "of the files that may be put in a folder, only another batch's part stops it" with scenarios {
  after_filing_twice(() => {
    expect run_command("follow-up out export").exit_code == 0
    usual = CommandResult {
      exit_code: 3,
      stdout: """
        Submission PAY26-55412347
        Rejected:
          Ann Archer (S6), Acme Tools, 2026-01-01 to 2026-12-31
            part 1, record 7 (EMPLOYEE): E20 duplicate statement
        Unacknowledged:
          batch-2/part-0002.txt: 1 statement
        standing        statements      wages  withheld  details
        accepted                 2   66100.00   9010.40  5900.15
        rejected                 1   52000.00   7800.00  2600.00
        unacknowledged           1   48250.50   6900.25     0.00
        total                    4  166350.50  23710.65  8500.15

        """,
    }

    own = alone(ben)
      .replace("FILING|PAY26|", "PART|PAY26-598bd0b6|2|")
      .replace("Tools", "Tools Ltd")
    write_file("out/.unfinished-2/part-0002.txt", own)
    expect run_command("status out") == usual

    other = alone(ben).replace("FILING|PAY26|", "PART|PAY26-a343ded0|2|")
    write_file("out/batch-2/part-0002.txt", other)
    expect_stopped_by("batch-2")

    write_file("out/batch-2/part-0002.txt", own.replace("\n", "\r\n"))
    write_file("out/batch-2/receipt.txt", "Sent on 2027-01-07\n")
    expect run_command("status out") == usual
  })
}

// What has become of a part's file.
type Fate =
  | moved
  | rewritten(Spelling)
  | cut_short(at: u8)
  | overwritten(contents: List<u8>)
  | made_a_folder
  | foreign_beside  // Another batch's part is there, under other names.
  | foreign(Stamp, Spelling)

table Spelling | mark: Str  | line_end: Str {
  lf           | ""         | "\n"
  crlf         | ""         | "\r\n"
  cr           | ""         | "\r"
  marked       | "\u{feff}" | "\r\n"
}

fn Spelling.of(self, part: Str) -> Text { "{@mark}{part.replace("\n", @line_end)}" }

// How another submission compares with the part's own.
type Stamp = unknown | longer | shorter | other_batch

fn restamped(part: Str, stamp: Stamp) -> Text {
  own = part.split('|').list()[1]
  other: Text = match stamp {
    :unknown => "PAY26-00000000"
    :longer => "{own}0"
    :shorter => own.first_bytes(own.size - 1)
    :other_batch => if own == submission { follow_up_submission } else { submission }
  }

  part.replace(own, other)
}

fn Fate.befall(self, batch: Int, number: Int) {
  file = "batch-{batch}/part-000{number}.txt"
  path = "out/{file}"
  part = part_in(file)
  match self {
    :moved => scenarios.remove_file(path)
    :rewritten(spelling) => write_file(path, spelling.of(part))
    :cut_short(at) => write_file(path, part.bytes[..Int(at) % 40])
    :overwritten(contents) => write_file(path, concat(["\0", contents]))
    :made_a_folder => {
      scenarios.remove_file(path)
      write_file("{path}/part-000{number}.txt", restamped(part, :unknown))
    }
    :foreign_beside => for other in ["{path}.old", "out/batch-{batch}/part-0009.txt"] {
      write_file(other, restamped(part, :unknown))
    }
    :foreign(stamp, spelling) => write_file(path, spelling.of(restamped(part, stamp)))
  }
}

type PartNumber = Int where 1 <= it <= 6
type Fates = List<(PartNumber, Fate)> where it.size <= 4

test "a command goes on exactly when no part has another submission than the ledger's" (
  fates: Fates,
  has_hidden_batch: Bool,
  command: u8,
) with scenarios {
  set_time_limit(120s)
  after([split_example, "ack out acks", "follow-up out fixed --limit 250", "add out late"], () => {
    if has_hidden_batch { copy_into(".unfinished-3", files_in("batch-3")) }

    var foreign = List<Int>()
    for number, fate in Map.of_pairs(fates) {
      batch = [1, 1, 1, 2, 2, 3][number - 1]
      fate.befall(batch, number)
      if fate is :foreign(_, _) { foreign.push(batch) }
    }

    if foreign.min() is some(earliest) {
      expect_stopped_by("batch-{earliest}")
    } else {
      expect_as_usual(every_command[Int(command) % every_command.size])
    }
  })
}

test "a file or a link in the place of a batch or a part stops nothing" with scenarios {
  after([split_example, "ack out acks", "follow-up out fixed", "add out late"], () => {
    move_away("batch-1")
    write_file("out/batch-1", "sent")
    scenarios.main_host().run_function(() => {
      {
        io.rename("out/batch-2", "out/sent")
        file_details.make_symlink("sent", "out/batch-2")
        io.rename("out/batch-3/part-0005.txt", "out/batch-3/sent")
        file_details.make_symlink("sent", "out/batch-3/part-0005.txt")
      } catch e {
        panic("{e}")
      }
    })

    expect_as_usual("status out")
  })
}
