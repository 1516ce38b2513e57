// Tests `follow-up`. Its rules about copies and renumbering are in duplicates.tests.
import server/scenarios { CommandResult, read_file, run_command, write_file }
import ./helpers {
  ack_text, after, answer_to, example, example_acks, example_corrections, follow_up_submission,
  part_in, refused, run_ack, saved_ledger, split_example, submission,
}

test "follow-up sends the corrected statements with their context, once" with scenarios {
  after([split_example, "ack out acks"], () => {
    expect run_command("follow-up out fixed --limit 400") == CommandResult {
      stdout: """
        Submission {follow_up_submission}: 1 part to send
        part                   bytes  statements     wages  withheld  details
        batch-2/part-0004.txt    293           2  62350.50   8110.65   330.15
        total                                  2  62350.50   8110.65   330.15
        Still rejected: 0 statements

        """,
    }

    expect read_file("out/batch-2/part-0004.txt")
      == example_corrections.replace("FILING|PAY26|", "PART|{follow_up_submission}|4|")
    expect run_command("follow-up out fixed --unchanged").stdout.starts_with("No new parts")

    // The old errors don't apply to the new statements, even if they arrive again.
    accepted = ack_text(4, "ACCEPTED", under: follow_up_submission) + ack_text(2, "ACCEPTED")
    expect run_ack(accepted + example_acks).exit_code == 0
    expect run_command("follow-up out fixed --unchanged").stdout.starts_with("No new parts")
    expect run_command("status out") == CommandResult {
      stdout: """
        Submission {submission}
        standing        statements      wages  withheld  details
        accepted                 5  191151.45  27260.75  7180.15
        rejected                 0       0.00      0.00     0.00
        unacknowledged           0       0.00      0.00     0.00
        total                    5  191151.45  27260.75  7180.15

        """,
    }
  })
}

test "follow-up says what it leaves out" with scenarios {
  after([split_example, "ack out acks"], () => {
    write_file("new", example.replace("Ann ", "Anne ").replace("Cy ", "Cyd ").replace("S5", "S6"))
    expect run_command("follow-up out new") == CommandResult {
      stdout: """
        No new parts
        Unacknowledged:
          batch-1/part-0002.txt: 1 statement
        Left out:
          Anne Archer (S1): it has changed, but was already accepted
          Ben Okafor (S2): it's the same as the one that was rejected (--unchanged sends it anyway)
          Cyd Nguyen (S3): it has changed, but its part hasn't been acknowledged
          Di Moreau (S4): it's the same as the one that was rejected (--unchanged sends it anyway)
          Ed Silva (S6): the filing has no statement with this reference
        Still rejected: 2 statements

        """,
    }
  })
}

test "a follow-up's limit is kept for the next one" with scenarios {
  after([split_example, "ack out acks", "follow-up out fixed --limit 250"], () => {
    for number in [4, 5] {
      expect run_ack(answer_to(part_in("batch-2/part-000{number}.txt"), "REJECTED")).exit_code == 0
    }

    expect run_command("follow-up out fixed --unchanged").stdout.contains("2 parts to send")
    expect read_file("out/batch-3/part-0007.txt") is not none
  })
}

test "follow-up changes nothing if it can't use the corrections" with scenarios {
  after([split_example, "ack out acks"], () => {
    before = saved_ledger()
    for header in ["PAY26|2025", "PAY25|2026"] {
      write_file("other", example_corrections.replace("PAY26|2026", header))
      expect run_command("follow-up out other")
        == refused("other doesn't begin with FILING|PAY26|2026")
    }

    write_file("cut", example_corrections.cut_text("TOTAL").0)
    expect run_command("follow-up out cut")
      == refused("cut:8: the file ends without a TOTAL record")

    write_file("renumbered", example_corrections.replace("0002|Ben Okafor", "0001|Ann Archer"))
    expect run_command("follow-up out renumbered")
      == refused("Ann Archer (S2) would have the same employer, period and tax id as statement S1")
    expect run_command("follow-up out fixed --limit 180")
      == refused("the statement of Di Moreau (S4) needs a part of 185 bytes, and the limit is 180")
    expect saved_ledger() == before
  })
}
