// Tests `withdraw`.
import server/scenarios { CommandResult, read_file, run_command, write_file }
import ./helpers {
  ack_text, after, all_files, alone, ben, part_in, refused, run_ack, split_example, submission,
  with_example, withdraw_ben,
}

test "withdraw lists each reference once, and keeps the first reason and place" with scenarios {
  after([split_example, "ack out acks"], () => {
    expect run_command("withdraw out S4 S4 --reason 'left | in 2025'") == CommandResult {
      stdout: "Withdrawn:\n  Di Moreau (S4): left | in 2025\nStill rejected: 1 statement\n",
    }

    expect run_command("withdraw out S2 S4 S2 --reason 'not ours'") == CommandResult {
      stdout: """
        Withdrawn:
          Ben Okafor (S2): not ours
          Di Moreau (S4): left | in 2025
        Still rejected: 0 statements

        """,
    }

    expect run_command("status out") == CommandResult {
      exit_code: 3,
      stdout: """
        Submission {submission}
        Unacknowledged:
          batch-1/part-0002.txt: 1 statement
        Withdrawn:
          Di Moreau (S4): left | in 2025
          Ben Okafor (S2): not ours
        standing        statements      wages  withheld  details
        accepted                 2   67800.20   9200.00  2600.00
        rejected                 0       0.00      0.00     0.00
        unacknowledged           1   61000.75   9950.10  4250.00
        total                    3  128800.95  19150.10  6850.00

        """,
    }

    expect run_ack(ack_text(2, "ACCEPTED")).exit_code == 0
    expect run_command("status out").exit_code == 0
  })
}

test "one reference that isn't rejected refuses them all" with scenarios {
  after([split_example, "ack out acks"], () => {
    before = all_files()
    expect run_command("withdraw out S2 S1 --reason x")
      == refused("can't withdraw S1: it was accepted")
    expect run_command("withdraw out S2 S3 --reason x")
      == refused("can't withdraw S3: its part hasn't been acknowledged")
    expect run_command("withdraw out S2 S9 --reason x")
      == refused("can't withdraw S9: the filing has no statement with this reference")
    expect all_files() == before

    expect run_command("follow-up out fixed").exit_code == 0
    expect run_command(withdraw_ben)
      == refused("can't withdraw S2: its part hasn't been acknowledged")
  })
}

test "withdraw needs a reference, and a reason that can be printed" with scenarios {
  after([split_example, "ack out acks"], () => {
    before = all_files()
    expect run_command("withdraw out S2").exit_code == 2
    expect run_command("withdraw out --reason x").exit_code == 2
    for reason in ["", "  ", "\u{a0}", "a\tb", "a\n", "\u{1b}[2J", "\u{85}x"] {
      expect run_command("withdraw out S2 --reason '{reason}'") == CommandResult {
        exit_code: 2,
        stderr: "divider: --reason: can't be blank or have a control character (see --help)\n",
      }
    }

    expect all_files() == before
  })
}

test "a withdrawn statement is never sent, changed or not, and ack prints as before"
    with scenarios {
  after([split_example], () => {
    answered = run_command("ack out acks")
    expect run_command(withdraw_ben).exit_code == 0
    expect run_command("ack out acks") == answered

    result = run_command("follow-up out {each("fixed", "filing --unchanged")}")
    expect result.stdout.ends_with(
      "Left out:\n  Ben Okafor (S2): it was withdrawn\nStill rejected: 0 statements\n"
    )
    expect not part_in("batch-2/part-0004.txt").contains("S2")
    expect read_file("out/batch-2/part-0005.txt") is none
  })
}

test "a withdrawal is undone by adding the statement under a new reference" with scenarios {
  after([split_example, "ack out acks", withdraw_ben], () => {
    again = alone(ben).replace("S2|900-01-0002", "S8|900-01-0O02")  // As it was first sent.
    write_file("again", again)
    expect run_command("add out again").exit_code == 0
    expect part_in("batch-2/part-0004.txt").cut('\n').1 == again.cut('\n').1
    expect run_command("status out").stdout.contains("Withdrawn:\n  Ben Okafor (S2): not ours\n")
  })
}

const padded_ledger: [u8] = embed "../golden/padded.ledger"

test "padded ids that an earlier build took can be withdrawn or corrected" with scenarios {
  with_example(() => {
    // It has README.md's split and ack, with Ben's reference and Di's tax id padded.
    write_file("out/ledger", padded_ledger)
    expect run_command("status out").exit_code == 3
    expect run_command("withdraw out 'S2\u{a0}' --reason padded") == CommandResult {
      stdout: "Withdrawn:\n  Ben Okafor (S2\u{a0}): padded\nStill rejected: 1 statement\n",
    }

    expect run_command("follow-up out fixed").stdout.ends_with("Still rejected: 0 statements\n")
    expect run_command("add out fixed").stdout.contains("batch-3/part-0005.txt")
  })
}
