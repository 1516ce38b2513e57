// Tests `ack`.
import server/scenarios { CommandResult, run_command, write_file }
import ./helpers {
  ack_text, after, answer_to, example, follow_up_submission, one_submission_ledger, part_in,
  refused, run_ack, saved_ledger, split_example, submission, with_example,
}

test "ack names the people behind each position, and may be repeated" with scenarios {
  after([split_example], () => {
    expected = """
      Part 1: 1 accepted, 1 rejected
        Ben Okafor (S2), Acme Tools, 2026-01-01 to 2026-12-31
          part 1, record 6 (EMPLOYEE): E12 tax id is not valid
      Part 3: 1 accepted, 1 rejected
        Di Moreau (S4), Bolt Café, 2026-01-01 to 2026-06-30
          part 3, record 5 (DETAIL TIPS): E40 tips are more than were reported

      """
    for _ in 0..2 {
      expect run_command("ack out acks") == CommandResult { stdout: expected }
    }
  })
}

test "ack lists an error in a header or the totals for each person under it" with scenarios {
  after([split_example], () => {
    expect run_ack(ack_text(3, "REJECTED", [8, 6, 2, 1])).stdout == """
      Part 3: 0 accepted, 2 rejected
        Di Moreau (S4), Bolt Café, 2026-01-01 to 2026-06-30
          part 3 was rejected whole
          part 3, record 1 (PART): E1 wrong
          part 3, record 2 (EMPLOYER): E2 wrong
          part 3, record 8 (TOTAL): E8 wrong
        Ed Silva (S5), Bolt Café, 2026-07-01 to 2026-12-31
          part 3 was rejected whole
          part 3, record 1 (PART): E1 wrong
          part 3, record 2 (EMPLOYER): E2 wrong
          part 3, record 6 (PERIOD): E6 wrong
          part 3, record 8 (TOTAL): E8 wrong

      """
  })
}

test "the receiver's message can't control the terminal" with scenarios {
  after([split_example], () => {
    result = run_ack(ack_text(2, "PARTIAL", [6]).replace("wrong", "\u{1b}[2J"))
    expect result.stdout.ends_with("record 6 (DETAIL HEALTH): E6 \u{fffd}[2J\n")
  })
}

test "nor can the receiver's code" with scenarios {
  after([split_example], () => {
    result = run_ack(ack_text(2, "PARTIAL", [6]).replace("|E6|", "|\u{1b}[2J|"))
    expect result.stdout.ends_with("record 6 (DETAIL HEALTH): \u{fffd}[2J wrong\n")
  })
}

test "ack records nothing if one answer doesn't fit" with scenarios {
  after([split_example, "ack out acks"], () => {
    before = saved_ledger()
    good = ack_text(2, "ACCEPTED")
    expect run_ack(good + good.replace(submission, "PAY26-00000000"))
      == refused("answer: it answers PAY26-00000000, and not {submission}")
    expect run_ack(good + ack_text(1, "ACCEPTED"))
      == refused("answer: part 1 already has a different acknowledgment")
    expect run_ack(good + "ACK|{submission}|1|ACCEPTED")
      == refused("answer:3: the file ends without an END record")
    for part in [0, 4] {
      expect run_ack(good + ack_text(part, "ACCEPTED"))
        == refused("answer: there is no part {part}")
    }

    for position in [0, 8] {
      expect run_ack(ack_text(2, "PARTIAL", [position]))
        == refused("answer: part 2 has records 1 to 7, and no record {position}")
    }

    expect saved_ledger() == before
  })
}

test "an answer to another division of the same filing is refused" with scenarios {
  after(["split out filing --limit 400"], () => {
    result = run_command("ack out acks")
    expect result.exit_code == 1 and result.stderr.contains("it answers {submission}, and not")
  })
}

test "an answer to another draft of the same size is refused" with scenarios {
  with_example(() => {
    write_file("draft", example.replace("Ann Archer", "Ann Archet"))
    expect run_command("split out draft --limit 300").exit_code == 0
    result = run_command("ack out acks")
    expect result.exit_code == 1 and result.stderr.contains("it answers {submission}, and not")
  })
}

test "each part is answered under its own batch's submission, and one file may have both"
    with scenarios {
  after([split_example, "ack out acks"], () => {
    expect run_ack(ack_text(2, "ACCEPTED")).exit_code == 0
    expect run_command("follow-up out fixed --limit 400").exit_code == 0
    before = saved_ledger()
    expect run_ack(ack_text(4, "ACCEPTED"))
      == refused("answer: it answers {submission}, and not {follow_up_submission}")
    expect run_ack(ack_text(2, "ACCEPTED", under: follow_up_submission))
      == refused("answer: it answers {follow_up_submission}, and not {submission}")
    expect run_ack(ack_text(5, "ACCEPTED", under: follow_up_submission))
      == refused("answer: there is no part 5")
    expect run_ack(ack_text(5, "ACCEPTED", under: "PAY25-00000000"))
      == refused("answer: it answers PAY25-00000000, and not {submission}")
    expect saved_ledger() == before
    expect run_command("status out") == CommandResult {
      exit_code: 3,
      stdout: """
        Submission {submission}
        Unacknowledged:
          batch-2/part-0004.txt: 2 statements
        standing        statements      wages  withheld  details
        accepted                 3  128800.95  19150.10  6850.00
        rejected                 0       0.00      0.00     0.00
        unacknowledged           2   62350.50   8110.65   330.15
        total                    5  191151.45  27260.75  7180.15

        """,
    }

    expect run_ack(ack_text(2, "ACCEPTED") + ack_text(4, "ACCEPTED", under: follow_up_submission))
      == CommandResult {
        stdout: "Part 2: 1 accepted, 0 rejected\nPart 4: 2 accepted, 0 rejected\n",
      }
  })
}

test "an earlier build's follow-up is answered under the submission that it carries"
    with scenarios {
  with_example(() => {
    write_file("out/ledger", one_submission_ledger)  // It has README.md's split, ack and follow-up.
    expect run_ack(ack_text(4, "REJECTED", under: follow_up_submission))
      == refused("answer: it answers {follow_up_submission}, and not {submission}")
    expect run_ack(ack_text(4, "REJECTED")).exit_code == 0

    expect run_command("follow-up out fixed --unchanged").exit_code == 0
    expect run_ack(ack_text(5, "ACCEPTED")).exit_code == 1
    expect run_ack(answer_to(part_in("batch-3/part-0005.txt"), "ACCEPTED")).exit_code == 0
    expect run_ack(ack_text(4, "REJECTED") + ack_text(2, "ACCEPTED")).exit_code == 0
    expect run_command("status out").exit_code == 0
  })
}
