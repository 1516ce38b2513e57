// Tests `status`.
import server/scenarios { CommandResult, run_command, write_file }
import ./helpers { ack_text, after, refused, run_ack, split_example, submission, with_example }

test "status lists what's open, and its rows add up to the filing" with scenarios {
  after([split_example, "ack out acks"], () => {
    expect run_command("status out") == CommandResult {
      exit_code: 3,
      stdout: """
        Submission {submission}
        Rejected:
          Ben Okafor (S2), Acme Tools, 2026-01-01 to 2026-12-31
            part 1, record 6 (EMPLOYEE): E12 tax id is not valid
          Di Moreau (S4), Bolt Café, 2026-01-01 to 2026-06-30
            part 3, record 5 (DETAIL TIPS): E40 tips are more than were reported
        Unacknowledged:
          batch-1/part-0002.txt: 1 statement
        standing        statements      wages  withheld   details
        accepted                 2   67800.20   9200.00   2600.00
        rejected                 2   62350.50   8110.65   3300.15
        unacknowledged           1   61000.75   9950.10   4250.00
        total                    5  191151.45  27260.75  10150.15

        """,
    }
  })
}

test "status exits with 0 only once every part is accepted" with scenarios {
  after([split_example], () => {
    for part in [3, 1, 2] {
      expect run_command("status out").exit_code == 3
      expect run_ack(ack_text(part, "ACCEPTED")).exit_code == 0
    }

    expect run_command("status out").exit_code == 0
  })
}

test "a folder without a ledger has no status" with scenarios {
  with_example(() => {
    write_file("other/file", "")
    expect run_command("status other") == refused("no filing has been split into other")
  })
}
