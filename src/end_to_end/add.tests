// Tests `add`. More of its refusals are in duplicates.tests.
import server/scenarios { CommandResult, run_command, write_file }
import ./helpers {
  Payee, after, all_files, alone, ann, example, flo, part_in, refused, renumbered, split_example,
}

test "add sends a late statement once, and keeps its limit only if it sends" with scenarios {
  after([split_example, "ack out acks"], () => {
    expect run_command("add out late --limit 200").exit_code == 0
    expect part_in("batch-2/part-0004.txt").cut('\n').1 == alone(flo).cut('\n').1
    expect run_command("add out late --limit 999") == CommandResult {
      stdout: """
        No new parts
        Unacknowledged:
          batch-1/part-0002.txt: 1 statement
          batch-2/part-0004.txt: 1 statement
        Still rejected: 2 statements

        """,
    }

    expect run_command("follow-up out fixed").stdout.contains("2 parts to send")
  })
}

test "add changes nothing if it can't use its file" with scenarios {
  after([split_example, "ack out acks"], () => {
    write_file("other", alone(flo).replace("PAY26|2026", each("PAY26|2025", "PAY25|2026")))
    write_file("twice", alone(Payee { ..flo, tax_id: ann.tax_id }))
    write_file(
      "moved",
      example
        .replace("S2|900-01-0O02", "S2|900-01-0009|Bea Lund|0.00|0.00\nEMPLOYEE|S6|900-01-0002")
        .replace("TOTAL|5", "TOTAL|6"),
    )

    before = all_files()
    expect run_command("add out other") == refused("other doesn't begin with FILING|PAY26|2026")
    expect run_command("add out twice")
      == refused("Flo Adeyemi (S7) would have the same employer, period and tax id as statement S1")
    expect run_command("add out moved") == renumbered("Ben Okafor (S6)", "S2")
    expect run_command("add out late --limit 100") == refused(
      "the statement of Flo Adeyemi (S7) needs a part of 162 bytes, and the limit is 100"
    )
    expect all_files() == before
  })
}
