// Tests `--line-ends`.
import server/scenarios { CommandResult, run_command, write_file }
import ../layout { LineEnds }
import ./helpers {
  Payee, after, all_files, alone, answer_to, ben, example, flo, one_submission_ledger, part_in,
  run_ack, split_example, with_example,
}

// How every record of a part ends, or none if they don't all end in one way.
fn line_ends_of(part: Str) -> LineEnds? {
  if not part.ends_with("\n") { return none }
  if not part.contains("\r") { return :lf }
  if part.count("\r\n") == part.count("\n") == part.count("\r") { :crlf } else { none }
}

fn wrong_line_ends() -> CommandResult {
  CommandResult {
    exit_code: 2,
    stderr: "divider: --line-ends has to be one of lf, crlf (see --help)\n",
  }
}

test "a filing that's rejected for its line ends is sent again with CR LF" with scenarios {
  with_example(() => {
    write_file("filing.txt", example)
    expect run_command("split gateway filing.txt --limit 460 --line-ends lf") == CommandResult {
      stdout: """
        Submission PAY26-b1e47f50: 2 parts to send
        part                   bytes  statements      wages  withheld   details
        batch-1/part-0001.txt    341           3  161251.25  24650.35   6850.00
        batch-1/part-0002.txt    266           2   29900.20   2610.40   3300.15
        total                                  5  191151.45  27260.75  10150.15

        """,
    }

    write_file(
      "first.txt",
      """
        ACK|PAY26-b1e47f50|1|REJECTED
        ERROR|1|E01|records must end with CR LF
        END|1
        ACK|PAY26-b1e47f50|2|REJECTED
        ERROR|1|E01|records must end with CR LF
        END|1

        """,
    )
    expect run_command("ack gateway first.txt") == CommandResult {
      stdout: """
        Part 1: 0 accepted, 3 rejected
          Ann Archer (S1), Acme Tools, 2026-01-01 to 2026-12-31
            part 1 was rejected whole
            part 1, record 1 (PART): E01 records must end with CR LF
          Ben Okafor (S2), Acme Tools, 2026-01-01 to 2026-12-31
            part 1 was rejected whole
            part 1, record 1 (PART): E01 records must end with CR LF
          Cy Nguyen (S3), Acme Tools, 2026-01-01 to 2026-12-31
            part 1 was rejected whole
            part 1, record 1 (PART): E01 records must end with CR LF
        Part 2: 0 accepted, 2 rejected
          Di Moreau (S4), Bolt Café, 2026-01-01 to 2026-06-30
            part 2 was rejected whole
            part 2, record 1 (PART): E01 records must end with CR LF
          Ed Silva (S5), Bolt Café, 2026-07-01 to 2026-12-31
            part 2 was rejected whole
            part 2, record 1 (PART): E01 records must end with CR LF

        """,
    }

    expect run_command("follow-up gateway filing.txt --unchanged --line-ends crlf")
      == CommandResult {
        stdout: """
          Submission PAY26-aa6e316c: 2 parts to send
          part                   bytes  statements      wages  withheld   details
          batch-2/part-0003.txt    351           3  161251.25  24650.35   6850.00
          batch-2/part-0004.txt    274           2   29900.20   2610.40   3300.15
          total                                  5  191151.45  27260.75  10150.15
          Still rejected: 0 statements

          """,
      }

    write_file(
      "second.txt",
      """
        ACK|PAY26-aa6e316c|3|PARTIAL
        ERROR|6|E12|tax id is not valid
        END|1
        ACK|PAY26-aa6e316c|4|ACCEPTED
        END|0

        """,
    )
    expect run_command("ack gateway second.txt") == CommandResult {
      stdout: """
        Part 3: 2 accepted, 1 rejected
          Ben Okafor (S2), Acme Tools, 2026-01-01 to 2026-12-31
            part 3, record 6 (EMPLOYEE): E12 tax id is not valid
        Part 4: 2 accepted, 0 rejected

        """,
    }

    expect run_command("add gateway filing.txt --line-ends lf")
      == CommandResult { stdout: "No new parts\nStill rejected: 1 statement\n" }

    write_file("ben.txt", alone(ben))
    expect run_command("follow-up gateway ben.txt") == CommandResult {
      stdout: """
        Submission PAY26-65692fbd: 1 part to send
        part                   bytes  statements     wages  withheld  details
        batch-3/part-0005.txt    170           1  48250.50   6900.25     0.00
        total                                  1  48250.50   6900.25     0.00
        Still rejected: 0 statements

        """,
    }

    at_bolt = Payee { ..flo, employer_id: "22-222", employer: "Bolt Café", first_day: "2026-07-01" }
    write_file("flo.txt", alone(Payee { ..at_bolt, detail: ("TIPS", "410.25") }))
    expect run_command("add gateway flo.txt --line-ends cr") == wrong_line_ends()

    expect run_command("add gateway flo.txt --line-ends lf") == CommandResult {
      stdout: """
        Submission PAY26-5ebe1a63: 1 part to send
        part                   bytes  statements    wages  withheld  details
        batch-4/part-0006.txt    183           1  9200.00    610.50   410.25
        total                                  1  9200.00    610.50   410.25
        Still rejected: 0 statements

        """,
    }

    for (batch, part) in [(1, 1), (1, 2), (4, 6)] {
      expect line_ends_of(part_in("batch-{batch}/part-000{part}.txt", "gateway")) == :lf
    }

    for (batch, part) in [(2, 3), (2, 4), (3, 5)] {
      expect line_ends_of(part_in("batch-{batch}/part-000{part}.txt", "gateway")) == :crlf
    }
  })
}

test "any other line ends are a wrong command line" with scenarios {
  after([split_example, "ack out acks"], () => {
    before = all_files()
    for command in ["split new filing --limit 300", "follow-up out fixed", "add out late"] {
      for value in ["cr", "CRLF", "''", "'lf '", "1"] {
        expect run_command("{command} --line-ends {value}") == wrong_line_ends()
      }
    }

    expect all_files() == before
  })
}

test "the line ends are kept unless a command sends something with others" with scenarios {
  (chosen, other) = each((LineEnds.lf, "crlf"), (LineEnds.crlf, "lf"))
  after(["{split_example} --line-ends {chosen.name}"], () => {
    expect run_ack(answer_to(part_in("batch-1/part-0001.txt"), "REJECTED")).exit_code == 0
    before = all_files()
    for command in [split_example, "follow-up out fixed --limit 99", "add out late --limit 99"] {
      expect run_command("{command} --line-ends {other}").exit_code == 1
    }

    // Other line ends don't make a changed statement, in a part or in the input.
    expect run_command("follow-up out filing --line-ends {other}").stdout
      .starts_with("No new parts")
    expect all_files() == before
    write_file("filing", example.replace("\n", "\r\n"))
    expect run_command("follow-up out filing").stdout.starts_with("No new parts")

    expect run_command("add out late").exit_code == 0
    expect line_ends_of(part_in("batch-2/part-0004.txt")) == chosen
  })
}

test "an answer to the same filing with other line ends is refused" with scenarios {
  // Part 1 has three people with LF, but only two with CR LF.
  after(["split out filing --limit 345", "split other filing --limit 345 --line-ends crlf"], () => {
    part = part_in("batch-1/part-0001.txt", "other")
    expect part_in("batch-1/part-0001.txt").contains("Cy Nguyen") and not part.contains("Cy Nguyen")
    result = run_ack(answer_to(part, "ACCEPTED"))
    expect result.exit_code == 1 and result.stderr.starts_with("divider: answer: it answers PAY26-")
  })
}

test "a folder that an earlier build made goes on with LF" with scenarios {
  with_example(() => {
    write_file("out/ledger", one_submission_ledger)
    expect run_command("add out late").exit_code == 0
    expect line_ends_of(part_in("batch-3/part-0005.txt")) == :lf
  })
}
