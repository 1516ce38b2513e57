// Tests that nobody goes again under another reference, as a duplicate or by being renumbered.
import server/scenarios { CommandResult, read_file, run_command, write_file }
import ./helpers {
  Payee, after, all_files, alone, ann, answer_to, example, flo, part_in, refused, renumbered,
  run_ack, split_example, with_example,
}

// Ann is in it twice.
const twice_filing = """
  FILING|PAY26|2026
  EMPLOYER|11-111|Acme Tools
  PERIOD|2026-01-01|2026-12-31
  EMPLOYEE|S1|900-01-0001|Ann Archer|52000.00|7800.00
  DETAIL|PENSION|2600.00
  EMPLOYEE|S2|900-01-0O02|Ben Okafor|48250.50|6900.25
  EMPLOYEE|S6|900-01-0001|Ann Archer|52000.00|7800.00
  DETAIL|PENSION|2600.00
  EMPLOYER|22-222|Bolt Café
  PERIOD|2026-01-01|2026-06-30
  EMPLOYEE|S4|900-01-0004|Di Moreau|14100.00|1210.40
  DETAIL|TIPS|3300.15
  TOTAL|4|166350.50|23710.65|8500.15

  """

const twice_acks = """
  ACK|PAY26-55412347|1|PARTIAL
  ERROR|6|E12|tax id is not valid
  ERROR|7|E20|duplicate statement
  END|2

  """

// Ben and Ann's second statement are rejected. The export corrects Ben, and renames their employer.
pub fn after_filing_twice(scene: fn()) {
  with_example(() => {
    write_file("twice", twice_filing)
    write_file("export", twice_filing.replace("Tools", "Tools Ltd").replace("0O02", "0002"))
    expect run_command("split out twice --limit 1000") == CommandResult {
      stdout: """
        Submission PAY26-55412347: 1 part to send
        part                   bytes  statements      wages  withheld  details
        batch-1/part-0001.txt    447           4  166350.50  23710.65  8500.15
        total                                  4  166350.50  23710.65  8500.15

        """,
    }

    expect run_ack(twice_acks) == CommandResult {
      stdout: """
        Part 1: 2 accepted, 2 rejected
          Ben Okafor (S2), Acme Tools, 2026-01-01 to 2026-12-31
            part 1, record 6 (EMPLOYEE): E12 tax id is not valid
          Ann Archer (S6), Acme Tools, 2026-01-01 to 2026-12-31
            part 1, record 7 (EMPLOYEE): E20 duplicate statement

        """,
    }

    scene()
  })
}

test "a rejected duplicate is left out, with or without --unchanged" with scenarios {
  after_filing_twice(() => {
    write_file("twin", alone(Payee { ..ann, reference: "S6" }))
    expect run_command("follow-up out twin{each(" --unchanged", "")}") == CommandResult {
      stdout: """
        No new parts
        Left out:
          Ann Archer (S6): it's a copy of statement S1
        Still rejected: 2 statements

        """,
    }
  })
}

test "a rejected duplicate is left out of an export that changes both" with scenarios {
  after_filing_twice(() => {
    expect run_command("follow-up out export") == CommandResult {
      stdout: """
        Submission PAY26-598bd0b6: 1 part to send
        part                   bytes  statements     wages  withheld  details
        batch-2/part-0002.txt    169           1  48250.50   6900.25     0.00
        total                                  1  48250.50   6900.25     0.00
        Left out:
          Ann Archer (S1): it has changed, but was already accepted
          Ann Archer (S6): it's a copy of statement S1
        Still rejected: 1 statement

        """,
    }

    write_file("twin", alone(Payee { ..ann, reference: "S6" }))
    expect run_command("follow-up out twin --unchanged") == CommandResult {
      stdout: """
        No new parts
        Unacknowledged:
          batch-2/part-0002.txt: 1 statement
        Left out:
          Ann Archer (S6): it's a copy of statement S1
        Still rejected: 1 statement

        """,
    }

    expect run_command("withdraw out S6 --reason twice").stdout.ends_with(": 0 statements\n")
  })
}

test "an invisible space doesn't make a new person" with scenarios {
  after_filing_twice(() => {
    write_file("padded", alone(Payee { ..ann, reference: "S1\u{a0}", tax_id: "900-01-0001\u{a0}" }))
    before = all_files()
    expect run_command("add out padded")
      == refused("padded:4: the reference begins or ends with a space")
    expect all_files() == before
  })
}

test "follow-up refuses an accepted statement under another reference" with scenarios {
  with_example(() => {
    shared = example
      .replace("900-01-0O02", "900-01-0001")
      .replace("DETAIL|PENSION|2600.00\n", "")
      .replace("10150.15", "7550.15")
    write_file("shared", shared)
    expect run_command("split out shared --limit 300").exit_code == 0
    expect run_ack(answer_to(part_in("batch-1/part-0001.txt"), "PARTIAL", [5])).exit_code == 0

    write_file(
      "renumbered",
      shared.replace("S1|", "S0|").replace("S2|", "S1|").replace("S0|", "S2|"),
    )
    expect run_command("follow-up out renumbered") == refused(
      "Ann Archer (S2) would be a copy of statement S1, which has been sent and not rejected"
    )
    expect read_file("out/batch-2/part-0004.txt") is none
  })
}

test "follow-up doesn't resend somebody who was renumbered and changed" with scenarios {
  after([split_example, "ack out acks"], () => {
    // Ann was accepted and Ben was rejected. They've changed places, and both have new tax ids.
    exported = example
      .replace("S1|900-01-0001", "S2|900-01-0011")
      .replace("S2|900-01-0O02", "S1|900-01-0002")
    write_file("renumbered", exported)
    expect run_command("follow-up out renumbered") == renumbered("Ann Archer (S2)", "S1")
    expect read_file("out/batch-2/part-0004.txt") is none
  })
}

test "a newcomer can't take the place of somebody who was rejected" with scenarios {
  after([split_example, "ack out acks"], () => {
    exported = example
      .replace("S2|900-01-0O02", "S2|900-01-0009|Bea Lund|0.00|0.00\nEMPLOYEE|S6|900-01-0002")
      .replace("TOTAL|5", "TOTAL|6")
    write_file("renumbered", exported)
    expect run_command("follow-up out renumbered") == renumbered("Ben Okafor (S6)", "S2")
    expect read_file("out/batch-2/part-0004.txt") is none
  })
}

test "an employer's id can be corrected for people who share a tax id" with scenarios {
  with_example(() => {
    shared = example.replace("900-01-0O02", "unknown").replace("900-01-0003", "unknown")
    write_file("shared", shared)
    expect run_command("split out shared --limit 999").exit_code == 0
    expect run_ack(answer_to(part_in("batch-1/part-0001.txt"), "PARTIAL", [2])).exit_code == 0

    write_file("corrected", shared.replace("11-111", "11-112"))
    result = run_command("follow-up out corrected")
    expect result.stderr == "" and result.stdout.ends_with("Still rejected: 0 statements\n")
  })
}

// Ann and Ben share a placeholder tax id. Ann is accepted, Cy is unacknowledged, and the rest are
// rejected.
fn after_sharing_a_placeholder(scene: fn()) {
  with_example(() => {
    write_file("shared", placeholder_filing())
    expect run_command("split out shared --limit 211")
      == refused("the statement of Cy Nguyen (S3) needs a part of 212 bytes, and the limit is 211")
    expect run_command("split out shared --limit 266") == CommandResult {
      stdout: """
        Submission PAY26-419810dd: 3 parts to send
        part                   bytes  statements      wages  withheld   details
        batch-1/part-0001.txt    245           2  100250.50  14700.25   2600.00
        batch-1/part-0002.txt    212           1   61000.75   9950.10   4250.00
        batch-1/part-0003.txt    266           2   29900.20   2610.40   3300.15
        total                                  5  191151.45  27260.75  10150.15

        """,
    }

    write_file("one", "ACK|PAY26-419810dd|1|PARTIAL\nERROR|6|E12|tax id is not valid\nEND|1\n")
    write_file(
      "three",
      """
        ACK|PAY26-419810dd|3|PARTIAL
        ERROR|2|E05|employer id is not known
        ERROR|6|E07|period is closed
        END|2

        """,
    )
    expect run_command("ack out one three") == CommandResult {
      stdout: """
        Part 1: 1 accepted, 1 rejected
          Ben Okafor (S2), Acme Tools, 2026-01-01 to 2026-12-31
            part 1, record 6 (EMPLOYEE): E12 tax id is not valid
        Part 3: 0 accepted, 2 rejected
          Di Moreau (S4), Bolt Café, 2026-01-01 to 2026-06-30
            part 3, record 2 (EMPLOYER): E05 employer id is not known
          Ed Silva (S5), Bolt Café, 2026-07-01 to 2026-12-31
            part 3, record 2 (EMPLOYER): E05 employer id is not known
            part 3, record 6 (PERIOD): E07 period is closed

        """,
    }

    scene()
  })
}

fn placeholder_filing() -> Text {
  example.replace("900-01-0001", "000-00-0000").replace("900-01-0O02", "000-00-0000")
}

test "people who share a placeholder can't be copied, renumbered or joined by a newcomer"
    with scenarios {
  after_sharing_a_placeholder(() => {
    write_file("copy", alone(Payee { ..ann, reference: "S2", tax_id: "000-00-0000" }))
    write_file("joined", alone(Payee { ..flo, tax_id: "000-00-0000" }))
    write_file(
      "swapped",
      """
        FILING|PAY26|2026
        EMPLOYER|11-111|Acme Tools
        PERIOD|2026-01-01|2026-12-31
        EMPLOYEE|S1|900-01-0002|Ben Okafor|48250.50|6900.25
        EMPLOYEE|S2|900-01-0001|Ann Archer|52000.00|7800.00
        DETAIL|PENSION|2600.00
        TOTAL|2|100250.50|14700.25|2600.00

        """,
    )
    write_file(
      "moved",
      """
        FILING|PAY26|2026
        EMPLOYER|11-111|Acme Tools
        PERIOD|2026-01-01|2026-12-31
        EMPLOYEE|S1|900-01-0007|Flo Adeyemi|9200.00|610.50
        EMPLOYEE|S7|900-01-0001|Ann Archer|52000.00|7800.00
        DETAIL|PENSION|2600.00
        TOTAL|2|61200.00|8410.50|2600.00

        """,
    )

    before = all_files()
    expect run_command("follow-up out copy") == refused(
      "Ann Archer (S2) would be a copy of statement S1, which has been sent and not rejected"
    )
    expect run_command("follow-up out swapped") == renumbered("Ben Okafor (S1)", "S2")
    expect run_command("add out moved") == renumbered("Ann Archer (S7)", "S1")
    expect run_command("add out joined")
      == refused("Flo Adeyemi (S7) would have the same employer, period and tax id as statement S1")
    expect all_files() == before
  })
}

test "an export that still has the placeholder sends just those whose employer it corrects"
    with scenarios {
  after_sharing_a_placeholder(() => {
    exported = placeholder_filing()
      .replace("22-222", "22-223")
      .replace("DETAIL|HEALTH|1200.00\n", "")
      .replace("10150.15", "8950.15")
    write_file("export", exported)
    expect run_command("follow-up out export") == CommandResult {
      stdout: """
        Submission PAY26-229e0a11: 1 part to send
        part                   bytes  statements     wages  withheld  details
        batch-2/part-0004.txt    266           2  29900.20   2610.40  3300.15
        total                                  2  29900.20   2610.40  3300.15
        Left out:
          Ben Okafor (S2): it's the same as the one that was rejected (--unchanged sends it anyway)
          Cy Nguyen (S3): it has changed, but its part hasn't been acknowledged
        Still rejected: 1 statement

        """,
    }
  })
}

test "statements that were added with one tax id can be corrected together" with scenarios {
  after([split_example, "ack out acks"], () => {
    both = alone(Payee { ..flo, employer_id: "11-112", tax_id: "unknown" })
      .replace("TOTAL|1", "EMPLOYEE|S8|unknown|Gus Berg|0.00|0.00\nTOTAL|2")
    write_file("both", both)
    expect run_command("add out both").exit_code == 0
    expect run_ack(answer_to(part_in("batch-2/part-0004.txt"), "REJECTED")).exit_code == 0

    write_file("joined", alone(Payee { ..flo, tax_id: ann.tax_id }))
    expect run_command("follow-up out joined")
      == refused("Flo Adeyemi (S7) would have the same employer, period and tax id as statement S1")
    write_file("both", both.replace("11-112", "11-111"))
    expect run_command("follow-up out both").exit_code == 0
    expect part_in("batch-3/part-0005.txt").ends_with("TOTAL|2|9200.00|610.50|0.00\n")
  })
}
