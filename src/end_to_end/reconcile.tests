// Tests `reconcile`, with the commands that move the totals.
import server/scenarios { CommandResult, run_command, write_file }
import ../main { with_program }
import ./helpers {
  Payee, after, alone, answer_to, flo, part_in, refused, run_ack, split_example, submission,
}

const closing_filing = """
  FILING|PAY26|2026
  EMPLOYER|11-111|Acme Tools
  PERIOD|2026-01-01|2026-12-31
  EMPLOYEE|S1|900-01-0001|Ann Archer|52000.00|7800.00
  DETAIL|PENSION|2600.00
  EMPLOYEE|S2|900-01-0O02|Ben Okafor|48250.50|6900.25
  EMPLOYEE|S3|900-01-0003|Cy Nguyen|61000.75|9950.10
  DETAIL|PENSION|3050.00
  DETAIL|HEALTH|1200.00
  EMPLOYEE|S6|900-01-0002|Ben Okafor|4020.88|6900.25
  DETAIL|HEALTH|100.00
  EMPLOYER|22-222|Bolt Café
  PERIOD|2026-01-01|2026-06-30
  EMPLOYEE|S4|900-01-0004|Di Moreau|14100.00|1210.40
  DETAIL|TIPS|3300.15
  PERIOD|2026-07-01|2026-12-31
  EMPLOYEE|S5|900-01-0005|Ed Silva|15800.20|1400.00
  TOTAL|6|195172.33|34161.00|10250.15

  """

const closing_acks = """
  ACK|PAY26-e4e2dda8|1|PARTIAL
  ERROR|6|E12|tax id is not valid
  END|1
  ACK|PAY26-e4e2dda8|2|PARTIAL
  ERROR|4|E31|withheld is more than wages
  ERROR|9|E40|tips are more than were reported
  END|2

  """

const closing_export = """
  FILING|PAY26|2026
  EMPLOYER|11-111|Acme Tools
  PERIOD|2026-01-01|2026-12-31
  EMPLOYEE|S1|900-01-0001|Ann Archer|52000.00|7800.00
  DETAIL|PENSION|2700.00
  EMPLOYEE|S2|900-01-0002|Ben Okafor|48250.50|6900.25
  EMPLOYEE|S3|900-01-0003|Cy Nguyen|61000.75|9950.10
  DETAIL|PENSION|3050.00
  DETAIL|HEALTH|1200.00
  EMPLOYEE|S6|900-01-0002|Ben Okafor|4020.88|6900.25
  DETAIL|HEALTH|100.00
  PERIOD|2026-01-01|2026-06-30
  EMPLOYEE|S4|900-01-0004|Di Moreau|14100.00|1210.40
  DETAIL|TIPS|330.15
  EMPLOYER|22-222|Bolt Café
  PERIOD|2026-07-01|2026-12-31
  EMPLOYEE|S5|900-01-0005|Ed Silva|15800.20|1400.00
  EMPLOYEE|S7|900-01-0007|Flo Adeyemi|9200.00|610.50
  DETAIL|TIPS|410.25
  TOTAL|7|204372.33|34771.50|7790.40

  """

test "a filing is closed by withdrawing and adding, and its totals are explained" with scenarios {
  files: [(Str, [u8])] = [
    ("filing.txt", closing_filing),
    ("acks.txt", closing_acks),
    ("export.txt", closing_export),
  ]
  with_program(files, () => {
    expect run_command("split closing filing.txt --limit 400") == CommandResult {
      stdout: """
        Submission PAY26-e4e2dda8: 2 parts to send
        part                   bytes  statements      wages  withheld   details
        batch-1/part-0001.txt    341           3  161251.25  24650.35   6850.00
        batch-1/part-0002.txt    394           3   33921.08   9510.65   3400.15
        total                                  6  195172.33  34161.00  10250.15

        """,
    }

    expect run_command("ack closing acks.txt") == CommandResult {
      stdout: """
        Part 1: 2 accepted, 1 rejected
          Ben Okafor (S2), Acme Tools, 2026-01-01 to 2026-12-31
            part 1, record 6 (EMPLOYEE): E12 tax id is not valid
        Part 2: 1 accepted, 2 rejected
          Ben Okafor (S6), Acme Tools, 2026-01-01 to 2026-12-31
            part 2, record 4 (EMPLOYEE): E31 withheld is more than wages
          Di Moreau (S4), Bolt Café, 2026-01-01 to 2026-06-30
            part 2, record 9 (DETAIL TIPS): E40 tips are more than were reported

        """,
    }

    expect run_command("withdraw closing S6 --reason 'keyed twice'") == CommandResult {
      stdout: """
        Withdrawn:
          Ben Okafor (S6): keyed twice
        Still rejected: 2 statements

        """,
    }

    expect run_command("follow-up closing export.txt --unchanged") == CommandResult {
      stdout: """
        Submission PAY26-13c66b0a: 1 part to send
        part                   bytes  statements     wages  withheld  details
        batch-2/part-0003.txt    266           2  62350.50   8110.65   330.15
        total                                  2  62350.50   8110.65   330.15
        Left out:
          Ann Archer (S1): it has changed, but was already accepted
          Ben Okafor (S6): it was withdrawn
          Flo Adeyemi (S7): the filing has no statement with this reference
        Still rejected: 0 statements

        """,
    }

    expect run_command("add closing export.txt") == CommandResult {
      stdout: """
        Submission PAY26-82a7c371: 1 part to send
        part                   bytes  statements    wages  withheld  details
        batch-3/part-0004.txt    183           1  9200.00    610.50   410.25
        total                                  1  9200.00    610.50   410.25
        Left out:
          Ann Archer (S1): it has changed, but isn't new
          Ben Okafor (S6): it was withdrawn
        Still rejected: 0 statements

        """,
    }

    expect run_command("status closing") == CommandResult {
      exit_code: 3,
      stdout: """
        Submission PAY26-e4e2dda8
        Unacknowledged:
          batch-2/part-0003.txt: 2 statements
          batch-3/part-0004.txt: 1 statement
        Withdrawn:
          Ben Okafor (S6): keyed twice
        standing        statements      wages  withheld  details
        accepted                 3  128800.95  19150.10  6850.00
        rejected                 0       0.00      0.00     0.00
        unacknowledged           3   71550.50   8721.15   740.40
        total                    6  200351.45  27871.25  7590.40

        """,
    }

    expect run_command("reconcile closing") == CommandResult {
      stdout: """
        Submission PAY26-e4e2dda8
        change                     statements      wages  withheld   details
        source                              6  195172.33  34161.00  10250.15
        withdrawn Ben Okafor (S6)          -1   -4020.88  -6900.25   -100.00
        corrected Di Moreau (S4)            0       0.00      0.00  -2970.00
        added Flo Adeyemi (S7)              1    9200.00    610.50    410.25
        total                               6  200351.45  27871.25   7590.40

        """,
    }

    expect run_command("reconcile closing --employer 22-222") == CommandResult {
      stdout: """
        Submission PAY26-e4e2dda8
        change                    statements      wages  withheld   details
        source                             2   29900.20   2610.40   3300.15
        corrected Di Moreau (S4)          -1  -14100.00  -1210.40  -3300.15
        added Flo Adeyemi (S7)             1    9200.00    610.50    410.25
        total                              2   25000.20   2010.50    410.25

        """,
    }
  })
}

test "reconcile follows an added statement through each employer to its withdrawal" with scenarios {
  after([split_example, "add out late"], () => {
    for index, employer in ["33-333", "22-222", ""] {
      part = part_in("batch-{index + 2}/part-000{index + 4}.txt")
      expect run_ack(answer_to(part, "REJECTED")).exit_code == 0
      if employer == "" { break }

      moved = Payee { ..flo, employer_id: employer, name: "Flora Adeyemi", withheld: "610.45" }
      write_file("moved", alone(moved))
      expect run_command("follow-up out moved").exit_code == 0
    }

    expect run_command("withdraw out S7 --reason x").exit_code == 0
    expect run_command("reconcile out") == CommandResult {
      stdout: """
        Submission {submission}
        change                        statements      wages  withheld   details
        source                                 5  191151.45  27260.75  10150.15
        added Flora Adeyemi (S7)               1    9200.00    610.50      0.00
        corrected Flora Adeyemi (S7)           0       0.00     -0.05      0.00
        withdrawn Flora Adeyemi (S7)          -1   -9200.00   -610.45      0.00
        total                                  5  191151.45  27260.75  10150.15

        """,
    }

    expect run_command("reconcile out --employer 33-333") == CommandResult {
      stdout: """
        Submission {submission}
        change  statements  wages  withheld  details
        source           0   0.00      0.00     0.00
        total            0   0.00      0.00     0.00

        """,
    }

    expect run_command("reconcile out --employer 11-11")
      == refused("no part has the employer id 11-11")
  })
}
